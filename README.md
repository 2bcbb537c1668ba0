# Manual Translation Orders

An HTTP service on Postgres for a documentation team that has its manuals translated. It prices each
ordered passage as new, similar or a repeat, issues change orders when writers edit the original,
matches agencies' deliveries and invoices to the order, and shows what keeps each language from
shipping. An order can also reuse accepted translations, at no charge, and reviewers can take an
acceptance back. NOTES.md has the rules, and the decisions that SPEC.md left open.

## Running it
`stet build` writes tmp/main. It needs `ADMIN_TOKEN` (16 bytes or more) and `DATABASE_URL` (Postgres
14 or later), makes its own tables, and listens on `HOST` and `PORT`, or 127.0.0.1:8080. To try it
on a development database:

    export ADMIN_TOKEN=$(openssl rand -hex 16)
    kit/bin/with-database tmp/main &

Once it's listening, this takes a manual through a job:

    api() { curl -s -X "$2" "127.0.0.1:8080$3" -H "Authorization: Bearer $1" ${4:+--json "$4"}; echo; }
    token() { api $ADMIN_TOKEN POST /accounts/$1/token | cut -d '"' -f 4; }

    api $ADMIN_TOKEN POST /agencies '{"name": "Lingua"}'
    api $ADMIN_TOKEN PUT /agencies/1/rates/de '{"new": 0.20, "similar": 0.10, "repeat": 0.02}'
    api $ADMIN_TOKEN POST /accounts '{"name": "Lena", "role": "agency", "agency_id": 1}'
    api $ADMIN_TOKEN POST /accounts '{"name": "Rolf", "role": "reviewer", "languages": ["de"]}'
    AGENCY=$(token 2) REVIEWER=$(token 3)

    api $ADMIN_TOKEN POST /manuals '{"title": "Press", "passages": [{"key": "a", "text": "Open the red valve."}]}'
    api $ADMIN_TOKEN POST /orders '{"manual_id": 1, "language": "de", "agency_id": 1}'
    api $AGENCY POST /orders/1/deliveries '{"translations": [{"line_id": 1, "text": "Rotes Ventil öffnen."}]}'
    api $ADMIN_TOKEN PUT /manuals/1/passages '{"based_on": 1, "passages": [{"key": "a", "text": "Open the blue valve."}]}'
    api $REVIEWER POST /translations/1/review '{"verdict": "accepted"}'
    api $AGENCY POST /invoices '{"number": "L-1", "total": 0.80, "lines": [{"line_id": 1, "amount": 0.80}]}'
    api $ADMIN_TOKEN GET /manuals/1/readiness/de

The red valve was delivered before the edit, so its invoice is approved. The blue one is added at the
similar rate, and holds the manual up until it's accepted.

To upgrade from a build that lacks the migration `add_inherited_rank`, stop it first. It would misprice
renumbered lines, so it won't start on that database again. If `add_line_standing` hasn't run either,
the upgrade rewrites two tables, and fails if the stored totals, invoices or statuses disagree.

## Routes
A *line* is one passage, in one wording, on one order. "Team" is writers and admins, and an agency
sees only what's its own.

| Route | Who | What it does |
|-|-|-|
| `GET`, `POST /accounts` | admin | Roles are `admin`, `writer`, `reviewer` and `agency` |
| `POST`, `DELETE /accounts/:id/token` | admin | Replaces or revokes a token |
| `POST /agencies`, `PUT /agencies/:id/rates/:language` | admin | Rates are per word |
| `GET /agencies`, `/agencies/:id/rates` | team, agency | |
| `POST /manuals` | team | |
| `PUT /manuals/:id/passages` | team | Replaces all passages, if `based_on` is the latest revision, and issues change orders |
| `GET /manuals`, `/manuals/:id` | team, reviewer | |
| `POST /orders` | team | Orders the passages that aren't yet translated, and takes `"reuse": true` |
| `POST /orders/:id/close` | team | Cancels what's undelivered or rejected, and stops following edits |
| `GET /orders?manual_id=`, `/orders/:id` | team, agency | Has `reuse`, `first_total`, `total`, `accepted`, `billed` and `saved` |
| `GET /orders/:id/lines?status=` | team, agency | Statuses are `ordered`, `delivered`, `rejected`, `accepted` and `cancelled` |
| `GET /orders/:id/change-orders`, `/change-orders/:id` | team, agency | Items are `added`, `cancelled`, `kept`, `restored` or `repriced` |
| `POST /orders/:id/deliveries` | agency | Each item is `received`, or else `not_ordered`, `cancelled`, `in_review` or `already_accepted` |
| `GET /translations/pending` | reviewer | What's waiting in their languages, and whether it's `reused` |
| `POST /translations/:id/review` | reviewer | `accepted`, or `rejected` with a `comment` |
| `POST /translations/:id/take-back` | reviewer | Rejects an accepted translation, with a `comment` |
| `POST /invoices` | agency | It's `approved` or `disputed`. Each charge is `ok`, or else `not_ordered`, `listed_twice`, `cancelled`, `not_accepted`, `already_billed` or `wrong_amount`, and `payable` adds up those that are `ok` |
| `GET /invoices?status=`, `/invoices/:id` | team, agency | |
| `GET /manuals/:id/readiness` | team, reviewer | Whether each ordered language is ready |
| `GET /manuals/:id/readiness/:language` | team, reviewer | The passages that are `not_ordered`, `awaiting_delivery`, `awaiting_review` or `rejected` |
| `GET /manuals/:id/translations/:language` | team, reviewer | The translated manual, with each passage's `translation_id`, or 409 until it's ready |
| `GET /healthz` | anyone | |

A list has `items`, and a `next` to pass as `?after=`. A write that's repeated with the same
`Idempotency-Key` header is done once, apart from those on tokens. An error has an `error`, and often
a `code`.

## Deliveries go first
A delivery that has arrived is dealt with before any edit of its manual, or closing of its order,
that's sent later. Those wait for it, and other writes keep their share of the turns meanwhile.
- **This holds only within one running server.** If you run several copies, send all deliveries, edits
  and closings to the same one.
- **A delivery has arrived once the server has read all of it,** so a stalled upload isn't waited for.
  An edit that comes while a delivery's token is being looked up waits for that, and up to 0.2 s more.
- **A delivery that's refused has been dealt with,** even by a 503 after five minutes in the queue.

## Renumbering
When one edit cancels an undelivered line, and adds one of that wording for the agency on the same
order, the new line takes the old one's place. It has the same kind and price, and counts as just as
early, also in later repricing, so no other line is repriced because of it. If a wording has several,
the cancelled lines are paired, earliest first, with the added ones in the manual's order. A line
that's restored or reused takes no place. The change order still shows `cancelled` and `added`, and a
delivery for the old line is refused.

## Reuse
Place an order with `"reuse": true`, which can't be changed later. Whenever it gains a line, then or
by an edit, the service looks for accepted lines with that exact wording in that language, from any
manual or agency. If there are any, the new line has the kind `reused`, costs 0.00 and carries the
translation of one. The order's `saved` is what its uncancelled reused lines would have cost as
repeats. Restoring an old line still comes first, and a line that's with the agency stays there.

A line's *context* is the wording that was just before it when it was added, or "first in the
manual". Lines from before reuse have none, so the first reuse of one is always reviewed.

| If | The new line takes | And is |
|-|-|-|
| Some of the accepted lines have its context | The latest added of those | `accepted` at once, unless that text has been rejected there |
| None has | The latest added of all | `delivered`, so it holds up shipping and closing until it's reviewed |

- **Once a text is rejected or taken back,** a new reused line with that text, wording, context and
  language starts as `delivered`, in any manual, even if the text has been accepted since.
- **Rejecting** a reused line cancels it. One change order shows that, and adds an `ordered` repeat,
  which shows the reviewer's comment until it's delivered.
- **A passage that has had a translation rejected or taken back,** whether a copy or an agency's, goes
  to the agency. Reuse never fills that key and wording again in that manual and language.
- **An edit** cancels a waiting reused line whose wording goes, and reviewing it then gets 409. An
  accepted one is kept and restored like any other.
- **Agencies** see the reused lines on their own orders. A delivery for one is refused according to
  its status, and a charge for one is `not_ordered`.
- **To have an accepted passage translated again,** take its acceptance back. If it's been billed,
  that takes a new key and an order without reuse instead. If the open order has reuse, close it
  before you change the key, or it will fill the new key too.

## Taking back an acceptance
Any reviewer of the language can send `POST /translations/:id/take-back` with a `comment`, and gets
204. The id is a passage's `translation_id` in the translated manual. Keep that reply while you
proofread, since the first take-back makes the manual get 409 until it's ready again.

The translation then counts as rejected, so new lines don't reuse it, and none shows it as an
`earlier_translation`.
- **An agency's line** becomes `rejected`, and the agency corrects it at the same price, even on a
  closed order. If it won't, close the order (again), which cancels the line so that it can be
  ordered elsewhere. If the manual still has the passage, and has an open order, closing adds it to
  that as an edit would. The reply lists that change order too.
- **A reused line** is cancelled and replaced, as when it's rejected, and its original stands. The
  replacement goes on the manual's open order. If there's none, the passage is `not_ordered` until
  the next, and if the manual no longer has the passage, nothing is ordered.
- **Copies that nobody has reviewed** are taken back with the acceptance that they rest on, in every
  manual, and with the same comment. One stays if a reviewer's acceptance of the same text for that
  wording still stands, which has to be in its context if it skipped review.
- **A copy that a reviewer accepted** stands, and can be reused, until it's taken back itself.
- **Undoing a renumbering can bring the text back.** If b is renamed to c on an order with reuse, c
  has only a copy, and taking that back leaves b's line accepted. Renaming c back to b restores that
  line, which ships with no new review. The manual then shows its id, so it can be taken back too.

| A refusal | Means |
|-|-|
| 400 `comment_needed` | The comment is blank |
| 404 | There's no such translation in the reviewer's languages |
| 409 `not_accepted` | It's waiting, withdrawn, rejected or already taken back |
| 409 `already_billed` | An approved invoice has paid for its line, and that's final. Its copies can still be taken back, one at a time |

## What's proved, and what's tested
**Proved,** of the functions that make each decision, whenever they return an answer. Loading the
right rows, handing them to those functions and saving the answers is only tested.
- A passage is found to be a repeat exactly when its wording came earlier, so no wording is new
  twice. The same goes for a line that's priced again after a cancellation. Each discount names a
  wording, and a repeat names its own. That a similar passage names a like one is only tested.
- A price is the words times the rate, to the nearest cent, and a closer match never costs more.
- When a cancellation changes a line's discount, it's priced again at its own rates. No other line's
  rates or price make any difference to it, and it never becomes reused.
- A passage's context is the wording just before it, or first in the manual.
- On an order with reuse, a passage is reused exactly when an accepted line has its wording, and no
  translation of that passage has been rejected or taken back. Its line costs nothing, and saves the
  price of a repeat.
- A reused passage takes the latest accepted line in the same context, and skips review exactly when
  that text has never been rejected or taken back for that wording and context. If there's no such
  line, it takes the latest of all, and is reviewed. Finding the rejections is only tested.
- Of the lines whose wording has gone, an edit cancels those that are undelivered, or reused and in
  review, once each. It cancels no others, and keeps exactly the rest. For each new wording, it
  either restores the line that's there or adds one, and never both.
- Of one wording's passages that an edit gives to the agency, the first takes the place of its
  earliest undelivered line that the edit cancels, the second that of the next, and so on. None takes
  the place of any other line. Passing on that line's price, and how early it is, is only tested.
- Closing an open order is refused exactly when one of its lines is in review. Otherwise it cancels
  all that's undelivered or rejected, and nothing else.
- A change order's amount is the sum of its items, which are all for its own order. It's exactly what
  the added, cancelled and repriced lines move that order's total by, and each order whose total
  they move gets one.
- A translation is received exactly when its line is undelivered or rejected.
- An invoice is approved exactly when each charge is for an accepted, unbilled line that isn't
  reused, listed once and at its price, and the total is their sum. `payable` is the sum of the
  charges that pass that test. Refusing a number that's been approved before is only tested.
- A passage holds a manual up exactly when it has no accepted line in its exact wording, and the
  reason that's given is true.
- A translated manual has every passage, in order, each with the translation and id for its own key
  and wording. There's such a manual exactly when nothing holds it up, provided that the accepted
  lines are those with an accepted translation, which the database checks.
- A translation qualifies to be taken back exactly when it's accepted and its line is unbilled.
- An unreviewed copy is taken back with it exactly when no reviewer's acceptance of the same text is
  left. For a copy that skipped review, only one in its own context counts. No agency's line goes
  with it, nor any that a reviewer accepted, so the same text may still ship from those.
- Each write takes a database lock before it does its work. That covers the routes that
  `turns.change` adds, which today is all that write. That they all take the same lock, and so take
  turns, is only tested.
- Once it has the lock, a write goes ahead only if the caller's account has the right role, and still
  has the token that it signed in with. It acts for that account's own agency or languages.

**Checked by the database at each commit,** and not proved of the stored rows. src/database.tests
tries to break each.
- Of a wording's uncancelled lines in a language, at most one is new or similar.
- A line is accepted, or in review, exactly when one of its translations is. A rejection is final,
  and an acceptance can only become one. Each verdict, and each taking back, is in the name of a
  reviewer of that language, unless a reused line skipped review.
- Taking back an acceptance leaves no accepted copy of its text in a context where no reviewer's
  acceptance of that stands.
- A reused line's translation is a copy of an earlier line's accepted one, in the same language and
  wording. It starts as accepted only if the two have the same context, and contexts never change.
- A reused line costs nothing and is never billed, and no other line becomes reused.
- A line's status only moves forward, or from rejected to delivered again, unless its acceptance is
  taken back. One that's accepted or in review is cancelled only if it's reused, and a rejected one
  only once its order is closed, which is final.
- An order's total is its first total plus its change orders, and each of those is the sum of its
  items. Its agency, rates and `reuse` never change, nor does its first total, even of 0.00, a
  change order's amount or an item.
- Only accepted lines are billed, each by an approved invoice of its own agency. An approved
  invoice's total is the price of the lines that it billed. An invoice's status and amounts never
  change, and nor do a billed line's price and invoice.

**Only tested:**
- The SQL that loads rows and saves decisions, including that a line gets its own order's rates.
  Random jobs compare the server with a plain model after each step. They have two agencies whose
  rates differ and change, edits, deliveries and invoices of several lines, and translated manuals.
- For reuse, that's loading the accepted lines and the rejections, replacing a rejected line, the
  reviewers' queue, adding up `saved`, and that reuse leaves agencies' lines and prices alone. Most
  of the random jobs ask for it.
- For taking back, it's finding the lines with the same text, saving the rejections, where a
  replacement goes and what it costs, that a reused line earns no discount, and closing again, with
  what that adds to the open order. Some of the random jobs take acceptances back.
- That renumbering undelivered passages changes no order's total. Some of the random jobs renumber
  often, and have agencies deliver the same texts again and again.
- That no edit or closing overtakes a delivery. src/arrivals.tests draws mixes of writes that wait
  together.
- That an agency learns nothing of another's rates, prices or billing, since a proof can't see which
  rows a statement returns. src/privacy.tests plays one job twice, with another agency's rates or
  invoice changed, and compares every route's replies. The two share a language, discounts, and
  earlier and reused translations, and one's cancellations reprice the other's lines. It doesn't
  compare timing, nor a take-back's refusal when the invoice differs. NOTES.md says what that and
  ids give away.
- Signing in, who may read what, counting words, finding similar passages, the reason that's given
  for a dispute or a refused delivery, the action that a change order's item names, and races and
  retries. So is which earlier translation a line shows, and that reads don't wait for writes.
- The largest sizes. Scripts take the built program through a whole job of 10,000 passages and its
  reuse, through renumbering as many and delivering them ahead of an edit, through taking back 20,000
  copies, and through orders of long passages with few different words, while they watch its health
  check.

## Speed
Writes take turns, and reads don't wait for them, however many are waiting. Each account gets its
share of the turns.

On four cores, with 10,000 passages of 17 words on average, an order takes 0.7 s. With 30 languages
on order, editing one passage takes 0.5 s, and rewriting them all takes 45 s, of which the
database's checks are nearly a third. A 12 MB manual takes 3 s to order and 4 s to rewrite, for each
language. A write that runs out of time (5 minutes, or 30 s for a review or an admin's) is rolled
back. Until a long write ends, that can also stop a token from being revoked, so retry after a 503.

Reusing all 10,000 passages takes 1.5 s, and renumbering them about 2 s for each language. Each
reused line stores its own copy of the translation, so reusing the most that the limits allow,
800 MB, takes a minute.

Taking back an acceptance takes a few milliseconds, and 3 s more for each 10,000 copies that go with
it, or 25 s if its text is the longest allowed.
