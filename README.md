# Manual Translation Orders

This is an HTTP service, on Postgres, for a documentation team that has agencies translate its
manuals while writers go on editing them. It works out what each agency is owed, checks invoices
against the work that reviewers have accepted, and shows what keeps a manual from shipping in each
language.

If you're new, read [How a job works](#how-a-job-works) and try [a first job](#a-first-job). After
those come the [routes](#routes), [what's proved and tested](#whats-proved-and-whats-tested), the
[details](#details) of each feature, and [running it in production](#running-it-in-production).

## How a job works
A manual is a list of **passages**, such as its sentences or paragraphs. Each passage has a *key* that
names it, and a text, which is called its *wording*.

A writer places an **order**, which asks one agency to translate one manual into one language. The
order gets a **line** for each passage that needs translating. A line is one passage, in one exact
wording, on one order. The agency delivers a translation for it, a reviewer of that language accepts
or rejects that, and the agency can invoice the line once it's accepted.

A line costs its number of words times one of the agency's **three rates**. Which one depends on what
has already been ordered in that language, for any manual and from any agency.
- The `repeat` rate is for a wording that has been ordered before.
- The `similar` rate is for one that differs from an earlier wording in only a few of its words.
- The `new` rate, also called the full rate, is for any other.

A manual has at most one open order for each language, and that order follows every edit until a
writer closes it. A **change order** records what happened to the order's lines, and how much that
moved its total. A new wording gets a new line. The old wording's line is cancelled if the agency
hasn't delivered it, and is otherwise kept and paid for. Going back to a kept wording restores its
line at no charge, and a line whose discount rested on cancelled work is repriced.

A manual is **ready** in a language once each passage has an accepted translation of its current
wording. An order can also [reuse](#reuse) accepted translations at no charge, and a reviewer who
finds a mistake later can [take an acceptance back](#taking-back-an-acceptance).

## A first job
You need `stet`, `curl` and `openssl`. From the top of the project, build the service and start it on
a new, empty development database:

```sh
stet build
export ADMIN_TOKEN=$(openssl rand -hex 16) URL=http://127.0.0.1:8080
DATA=$(mktemp -d) kit/bin/with-database tmp/main 2> tmp/main.log &
```

Once it prints `ready 8080`, run each command below in the same shell. The replies are shown under
them, with `…` for the parts that don't matter here.

First, the admin adds an agency with its rates for German, and accounts for that agency and a
reviewer. The helper `api` takes a token, a method, a path and a body.

```console
$ api() { curl -sS -X "$2" "$URL$3" -H "Authorization: Bearer $1" ${4:+--json} ${4:+"$4"}; echo; }
$ api $ADMIN_TOKEN POST /agencies '{"name": "Lingua"}'
{"id":1,"name":"Lingua"}
$ api $ADMIN_TOKEN PUT /agencies/1/rates/de '{"new": 0.20, "similar": 0.10, "repeat": 0.02}'
$ api $ADMIN_TOKEN POST /accounts '{"name": "Lena", "role": "agency", "agency_id": 1}'
{"id":2}
$ api $ADMIN_TOKEN POST /accounts '{"name": "Rolf", "role": "reviewer", "languages": ["de"]}'
{"id":3}
$ AGENCY=$(api $ADMIN_TOKEN POST /accounts/2/token | cut -d '"' -f 4)
$ REVIEWER=$(api $ADMIN_TOKEN POST /accounts/3/token | cut -d '"' -f 4)
```

An admin may do all that a writer does, so the admin writes a manual and orders it in German. Its
last passage repeats its first, and so costs less.

```console
$ api $ADMIN_TOKEN POST /manuals '{"title": "Press", "passages": [
    {"key": "a", "text": "Stop the motor."},
    {"key": "b", "text": "Open the red valve."},
    {"key": "c", "text": "Stop the motor."}]}'
{"id":1,"title":"Press","revision":1}
$ api $ADMIN_TOKEN POST /orders '{"manual_id": 1, "language": "de", "agency_id": 1}'
{"id":1,…,"total":1.46,…}
$ api $AGENCY GET /orders/1/lines
{"items":[
  {"id":1,"key":"a","source":"Stop the motor.","words":3,"kind":"new","price":0.60,…},
  {"id":2,"key":"b","source":"Open the red valve.","words":4,"kind":"new","price":0.80,…},
  {"id":3,"key":"c","source":"Stop the motor.","words":3,"kind":"repeat","price":0.06,…}]}
```

The agency delivers all three lines, and then the writer changes the valve's color. The change order
keeps the red valve's line, since that was delivered in time, and adds line 4 at the similar rate.

```console
$ api $AGENCY POST /orders/1/deliveries '{"translations": [
    {"line_id": 1, "text": "Motor abstellen."},
    {"line_id": 2, "text": "Rotes Ventil öffnen."},
    {"line_id": 3, "text": "Motor abstellen."}]}'
{"id":1,"translations":[{"line_id":1,"outcome":"received"},…]}
$ api $ADMIN_TOKEN PUT /manuals/1/passages '{"based_on": 1, "passages": [
    {"key": "a", "text": "Stop the motor."},
    {"key": "b", "text": "Open the blue valve."},
    {"key": "c", "text": "Stop the motor."}]}'
{"revision":2,"change_orders":[{"id":1,"order_id":1,"number":1,"amount":0.40}]}
$ api $AGENCY GET /change-orders/1
{"id":1,…,"items":[
  {"line_id":2,"key":"b","source":"Open the red valve.","action":"kept","amount":0.00},
  {"line_id":4,"key":"b","source":"Open the blue valve.","action":"added","amount":0.40}]}
```

The reviewer accepts the three translations that are waiting, but the blue valve holds the manual up.

```console
$ api $REVIEWER GET /translations/pending
{"items":[
  {"id":1,"line_id":1,…,"source":"Stop the motor.","translation":"Motor abstellen.",…},
  {"id":2,"line_id":2,…,"source":"Open the red valve.","translation":"Rotes Ventil öffnen.",…},
  {"id":3,"line_id":3,…,"source":"Stop the motor.","translation":"Motor abstellen.",…}]}
$ for id in 1 2 3; do api $REVIEWER POST /translations/$id/review '{"verdict": "accepted"}'; done
$ api $ADMIN_TOKEN GET /manuals/1/readiness/de
{"revision":2,"is_ready":false,"blockers":[{"key":"b","reason":"awaiting_delivery"}]}
```

Once that has been delivered and accepted too, the German manual is ready.

```console
$ api $AGENCY POST /orders/1/deliveries '{"translations": [
    {"line_id": 4, "text": "Blaues Ventil öffnen."}]}'
{"id":2,"translations":[{"line_id":4,"outcome":"received"}]}
$ api $REVIEWER POST /translations/4/review '{"verdict": "accepted"}'
$ api $ADMIN_TOKEN GET /manuals/1/translations/de
{"revision":2,"passages":[
  {"key":"a","text":"Motor abstellen.","translation_id":1},
  {"key":"b","text":"Blaues Ventil öffnen.","translation_id":4},
  {"key":"c","text":"Motor abstellen.","translation_id":3}]}
```

Finally, the agency invoices all four lines, including the red valve that the manual no longer has.

```console
$ api $AGENCY POST /invoices '{"number": "L-1", "total": 1.86, "lines": [
    {"line_id": 1, "amount": 0.60}, {"line_id": 2, "amount": 0.80},
    {"line_id": 3, "amount": 0.06}, {"line_id": 4, "amount": 0.40}]}'
{"id":1,…,"status":"approved","total":1.86,"payable":1.86,…}
```

To stop the service and its database, run `kill $!`.

## Routes
Each call but the health check needs a bearer token. "Team" means writers and admins, and an agency
sees only what's its own.

| Route | Who | What it does |
|-|-|-|
| `GET`, `POST /accounts` | admin | Roles are `admin`, `writer`, `reviewer` and `agency` |
| `POST`, `DELETE /accounts/:id/token` | admin | Replaces or revokes a token |
| `POST /agencies`, `PUT /agencies/:id/rates/:language` | admin | Rates are per word |
| `GET /agencies`, `/agencies/:id/rates` | team, agency | Lists the agencies, or one's rates |
| `POST /manuals` | team | Adds a manual, with its passages |
| `PUT /manuals/:id/passages` | team | Replaces all passages, if `based_on` is the latest revision, and issues change orders |
| `GET /manuals`, `/manuals/:id` | team, reviewer | Lists the manuals, or shows one's passages |
| `POST /orders` | team | Orders the passages that aren't yet translated, and takes `"reuse": true` |
| `POST /orders/:id/close` | team | Cancels what's undelivered or rejected, and stops following edits. It's refused while a line is in review |
| `GET /orders?manual_id=`, `/orders/:id` | team, agency | Has `reuse`, `first_total`, `total`, `accepted`, `billed` and `saved` |
| `GET /orders/:id/lines?status=` | team, agency | Statuses are `ordered`, `delivered`, `rejected`, `accepted` and `cancelled` |
| `GET /orders/:id/change-orders`, `/change-orders/:id` | team, agency | Items are `added`, `cancelled`, `kept`, `restored` or `repriced` |
| `POST /orders/:id/deliveries` | agency | Each item is `received`, or else `not_ordered`, `cancelled`, `in_review` or `already_accepted` |
| `GET /translations/pending` | reviewer | What's waiting in their languages, and whether it's `reused` |
| `POST /translations/:id/review` | reviewer | `accepted`, or `rejected` with a `comment` |
| `POST /translations/:id/take-back` | reviewer | Rejects an accepted translation, with a `comment` |
| `POST /invoices` | agency | It's `approved` or `disputed`. Each charge is `ok`, or else `not_ordered`, `listed_twice`, `cancelled`, `not_accepted`, `already_billed` or `wrong_amount`, and `payable` adds up those that are `ok` |
| `GET /invoices?status=`, `/invoices/:id` | team, agency | Lists the invoices, or shows one's charges |
| `GET /manuals/:id/readiness` | team, reviewer | Whether each ordered language is ready |
| `GET /manuals/:id/readiness/:language` | team, reviewer | The passages that are `not_ordered`, `awaiting_delivery`, `awaiting_review` or `rejected` |
| `GET /manuals/:id/translations/:language` | team, reviewer | The translated manual, with each passage's `translation_id`, or 409 until it's ready |
| `GET /healthz` | anyone | Says whether the server is up |

A list has `items`, and a `next` to pass as `?after=`. A write that's repeated with the same
`Idempotency-Key` header is done once, apart from those on tokens. An error has an `error`, and often
a `code`.

## What's proved, and what's tested
`stet prove` checks the proofs, and `stet test --scripts` runs the tests.
- A proof covers the function that makes a decision, whenever that returns an answer. **Loading the
  right rows, handing them to that function and saving its answer is always only tested.**
- The database checks some rules at each commit. They aren't proved of the stored rows, but
  src/database.tests tries to break each.
- Random jobs in src/main.tests compare the server with a plain model after each step. The scripts in
  test/ run the example above and the largest jobs on the built program, and watch its health check.

### The rules that must always hold
[NOTES.md](NOTES.md) gives each of these in full, with its exceptions, under the same number.

1. **A text costs the full rate only once.** It's proved that a passage is a repeat exactly when its
   wording came earlier, also when it's repriced. The database allows a wording only one uncancelled
   line in each language that's new or similar.
2. **Delivered work is paid for.** It's proved that an edit cancels just the outdated lines that are
   undelivered, or reused and in review. So is that closing is refused while a line is in review, and
   cancels just what's undelivered or rejected. The database never cancels an agency's line that's
   accepted or in review, nor a rejected one while its order is open.
3. **Only accepted work is paid for, once.** It's proved that an invoice is approved exactly when each
   charge is for an accepted, unbilled line that isn't reused, listed once and at its price, and the
   total is their sum. The database checks the agency and the total, and that billing is final.
   Refusing a number that's been approved before is only tested.
4. **Only an accepted manual ships.** It's proved that a passage holds a manual up exactly when it has
   no accepted line in its wording, and that otherwise each passage ships in order with its own
   translation. That assumes that lines' statuses match their translations, which the database checks.
5. **Totals add up.** It's proved that a change order's amount is the sum of its items, and is what
   its order's total moves by. The database checks the whole rule, and that an order's agency, rates,
   first total and change orders never change. The action that an item names is only tested.
6. **Agencies are kept apart, and reviewers keep to their languages.** It's proved that a write acts
   for its own account's agency or languages, that a change order has only its own order's items, and
   that no other line's rates or price affect a repricing. The database checks each verdict's reviewer.
   Who may read what, and that replies leak nothing, is only tested. src/privacy.tests doesn't compare
   timing, nor a take-back's refusal when another agency's invoice differs.
7. **A revoked token saves nothing.** It's proved that a write takes a database lock, and then checks
   its token and role. That covers the routes that `turns.change` adds, which today is all that write.
   Signing in, and that all writes take the same lock, are only tested.
8. **Reuse rests on an acceptance.** It's proved which passages are reused, which line each copies,
   and that a copy skips review only in that line's context. So is which copies go with an acceptance
   that's taken back. The database checks each copy against its original, and that a take-back leaves
   none accepted without a reviewer's acceptance. Replacing a rejected copy is only tested.
9. **Nobody is paid for reuse.** It's proved that a reused line costs nothing and is never billed, and
   that repricing makes no line reused. The database checks those too. That reuse earns no discount,
   and leaves agencies' lines and prices alone, is only tested.
10. **A line that's taken back doesn't ship.** The database checks that a rejection is final, and that
    an accepted line has an accepted translation. It's proved that just the accepted, unbilled ones can
    be taken back, and that only unreviewed copies go too. So other lines may still ship the same text.
11. **A rejected text is reviewed again.** It's proved that a copy never skips review if its text was
    rejected or taken back for that wording and context. Finding the rejections is only tested.
12. **Renumbering moves no money.** It's proved which line's place each passage takes. Passing on that
    line's price and how early it is, so that no total changes, is only tested.
13. **Deliveries go first.** This is only tested, by the mixes of waiting writes in src/arrivals.tests.

### Other behavior
It's also proved that:
- A price is the words times the rate, to the nearest cent, and a closer match never costs more.
- Each discount names a wording, a repeat names its own, and a line is repriced at its own rates.
- For each new wording, an edit either restores the line that's there or adds one, and never both.
- A translation is received exactly when its line is undelivered or rejected.
- The reason that's given for a passage holding a manual up is true.
- In a list of passages, each one's context is the wording just before it, or first in the manual.

Anything else is only tested. That includes counting words, finding similar passages and naming a
like one, giving a line its own order's rates, which earlier translation a line shows, the reviewers'
queue, adding up `saved`, closing an order again, the reason for a dispute or a refused delivery,
races, retries, and that reads don't wait for writes.

## Details

### Reuse
Place an order with `"reuse": true`, which can't be changed later. Whenever it gains a line, then or
by an edit, the service looks for accepted lines with that exact wording in that language, from any
manual or agency. If there are any, the new line has the kind `reused`, costs 0.00 and carries a *copy*
of the translation of one. The order's `saved` is what its uncancelled reused lines would have cost as
repeats. Restoring an old line comes first, and a line that's with the agency stays there.

A line's *context* is the wording that was just before it when it was added, or "first in the
manual". Lines from before reuse have none, so the first reuse of one is always reviewed.

| If | The new line takes | And is |
|-|-|-|
| Some of the accepted lines have its context | The latest added of those | `accepted` at once, unless that text has been rejected there |
| None has | The latest added of all | `delivered`, so it holds up shipping and closing until it's reviewed |

- **Once a text is rejected or taken back,** a new reused line with that text, wording, context and
  language starts as `delivered`, in any manual, even if the text has been accepted since.
- **Rejecting** a reused line cancels it. One change order shows that, and adds an `ordered` repeat,
  which shows the reviewer's comment until it's delivered.
- **A passage that has had a translation rejected or taken back,** whether a copy or an agency's, goes
  to the agency. Reuse never fills that key and wording again in that manual and language.
- **An edit** cancels a waiting reused line whose wording goes, and reviewing it then gets 409. An
  accepted one is kept and restored like any other.
- **Agencies** see the reused lines on their own orders. A delivery for one is refused according to
  its status, and a charge for one is `not_ordered`, or `listed_twice` if it's that invoice's second.
- **To have an accepted passage translated again,** take its acceptance back. If it's been billed,
  that takes a new key and an order without reuse instead. If the open order has reuse, close it
  before you change the key, or it will fill the new key too.

### Taking back an acceptance
Any reviewer of the language can send `POST /translations/:id/take-back` with a `comment`, and gets
204. The id is a passage's `translation_id` in the translated manual. Keep that reply while you
proofread, since the first take-back makes the manual get 409 until it's ready again.

The translation then counts as rejected, so new lines don't reuse it, and none shows it as an
`earlier_translation`.
- **An agency's line** becomes `rejected`, and the agency corrects it at the same price, even on a
  closed order. If it won't, close the order (again), which cancels the line so that it can be
  ordered elsewhere. If the manual still has the passage, and has an open order, closing adds it to
  that as an edit would. The reply lists that change order too.
- **A reused line** is cancelled and replaced, as when it's rejected, and its original stands. The
  replacement goes on the manual's open order. If there's none, the passage is `not_ordered` until
  the next, and if the manual no longer has the passage, nothing is ordered.
- **Copies that nobody has reviewed** are taken back with the acceptance that they rest on, in every
  manual, and with the same comment. One stays if a reviewer's acceptance of the same text for that
  wording still stands, which has to be in its context if it skipped review. So one call can hold up
  other manuals, and add repeats to their orders.
- **A copy that a reviewer accepted** stands, and can be reused, until it's taken back itself.
- **Undoing a renumbering can bring the text back.** If b is renamed to c on an order with reuse, c
  has only a copy, and taking that back leaves b's line accepted. Renaming c back to b restores that
  line, which ships with no new review. The manual then shows its id, so it can be taken back too.

| A refusal | Means |
|-|-|
| 400 `comment_needed` | The comment is blank |
| 404 | There's no such translation in the reviewer's languages |
| 409 `not_accepted` | It's waiting, withdrawn, rejected or already taken back |
| 409 `already_billed` | An approved invoice has paid for its line, and that's final, so the translation goes on being reused. Its copies can still be taken back, one at a time |

### Renumbering
Renumbering is giving a passage a new key without changing its wording.

When one edit cancels an undelivered line, and adds one of that wording for the agency on the same
order, the new line takes the old one's place. It has the same kind and price, and counts as just as
early, also in later repricing, so no other line is repriced because of it. If a wording has several,
the cancelled lines are paired, earliest first, with the added ones in the manual's order. A line
that's restored or reused takes no place. The change order still shows `cancelled` and `added`, and a
delivery for the old line is refused.

### Deliveries go first
A delivery that has arrived is dealt with before any edit of its manual, or closing of its order,
that's sent later. Those wait for it. Other writes keep their share of the turns meanwhile, so
later ones may pass them, even from the same account.
- **This holds only within one running server.** If you run several copies, send all deliveries, edits
  and closings to the same one.
- **A delivery has arrived once the server has read all of it,** so a stalled upload isn't waited for.
  An edit that comes while a delivery's token is being looked up waits for that, and up to 0.2 s more.
- **A delivery that's refused has been dealt with,** even by a 503 after five minutes in the queue.

## Running it in production
`stet build` writes the program to tmp/main. It needs `ADMIN_TOKEN` (16 bytes or more) and
`DATABASE_URL` (Postgres 14 or later), and makes its own tables. It listens on `HOST` and `PORT`, or
else on 127.0.0.1:8080. Before you run several copies, read [Deliveries go first](#deliveries-go-first).

### Upgrading
To upgrade from a build that lacks the migration `add_inherited_rank`, stop it first. It would misprice
renumbered lines, so it won't start on that database again. If `add_line_standing` hasn't run either,
the upgrade rewrites two tables, and fails if the stored totals, invoices or statuses disagree.

### Speed
Writes take turns, and reads don't wait for them, however many are waiting. Each account gets its
share of the turns.

On four cores, with 10,000 passages of 17 words on average, an order takes 0.7 s. With 30 languages
on order, editing one passage takes 0.5 s, and rewriting them all takes 45 s, of which the
database's checks are nearly a third. A 12 MB manual takes 3 s to order and 4 s to rewrite, for each
language. A write that runs out of time (5 minutes, or 30 s for a review or an admin's) is rolled
back. Until a long write ends, that can also stop a token from being revoked, so retry after a 503.

Reusing all 10,000 passages takes 1.5 s, and renumbering them about 2 s for each language. Each
reused line stores its own copy of the translation, so reusing the most that the limits allow,
800 MB, takes a minute.

Taking back an acceptance takes a few milliseconds, and 3 s more for each 10,000 copies that go with
it, or 25 s if its text is the longest allowed.
