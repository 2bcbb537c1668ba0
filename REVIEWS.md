# Reviews
Since these reviews, bugs 1 to 3 have been fixed, and so has "Renaming a key can move the full rate".
Of "After renumbering, a take-back misses the original", only renaming back remains, as README.md says.

## 2027-01-08, at d206573
I ran the built program on Postgres, and looked hardest at taking back an acceptance. These held:
- 120 random jobs of 70 steps, with three manuals, two agencies, reuse, take-backs and closing. After
  each step I checked the totals, each unbilled line's kind and what ships.
- Strangers, odd ids and comments, repeated calls, 100 races of two take-backs with an order and
  readers, and killing the server in the middle of a take-back.
- Taking back 30,000 copies (26 s), copies in 1,000 manuals (11 s), rejecting a copy among 150,000
  stored wordings (0.5 s), and full pages of the longest texts.

The cases below start as TICKET.md's do: manual A (a=S, b=O) is on order 1, and its translations TS
and TO have been accepted.

### Bugs
**1. A manual ships the very text that was taken back from it, with no new review.**
- Input: order manual B (a=S, b=O) without reuse. The agency delivers TS and TO again, as it would
  for repeats, and they're accepted. Take back A's b. Close order 1, as README.md advises when the
  agency won't correct it, and order A from another agency with reuse.
- Right: b holds A up until a reviewer accepts something for it. The last verdict on that passage is
  that TO is wrong, and rule 10 is there to keep it from shipping until there's a new acceptance.
  That's what happens when the line that's taken back is a reused one.
- Seen: b gets a line that's `reused` and `accepted` at once, the queue is empty, and A's translated
  manual gets 200 with TO for b. Rule 10 is met only in that the line has a new id.
- Also seen after a plain rejection: leave A alone, reject B's TO from the queue, close B's order and
  order it with reuse. B ships TO.

**2. Closing an order again doesn't let its passage be ordered, if the manual has an open order.**
- Input: close order 1, add a passage c to A, and order that from another agency (order 2). Take back
  b. Its agency won't correct it, so close order 1 again.
- Right: b goes to order 2, or can be ordered. README.md says that closing again "cancels the line so
  that it can be ordered elsewhere", and a reused line's passage does go to the open order.
- Seen: b is `not_ordered`, and `POST /orders` gets 409 `already_ordered`. Order 2 doesn't gain b,
  even at a later edit, and A is still held up once all of order 2 is accepted. The ways out are to
  close order 2, which cancels its undelivered work, or to edit b out of the manual and back in.

### For the owner to decide
The ticket, README.md or NOTES.md allows each of these. I saw each, and each could hurt.
- **After renumbering, a take-back misses the original.** On an order with reuse, rename b to c, and
  take back the id that A now shows. That's only a copy. The original stands, and no translated
  manual shows its id. Until a correction is accepted, renaming c to d ships TO unreviewed, and so
  does a new manual. Even after that, renaming c back to b ships TO in place of the correction.
- **A copy that a reviewer accepted keeps a mistake alive.** After A's TO is taken back, the copy
  still ships, and is shown as an `earlier_translation`. It's a later line than A's b, so a passage in
  a new context is offered TO for review even once A's correction has been accepted.
- **An agency can prevent a take-back by invoicing at once.** The call then gets 409 `already_billed`,
  and new manuals go on shipping the text unreviewed.
- **We pay for an agency's mistake in each copy.** It corrects its own line for nothing, but each
  unreviewed copy becomes a paid repeat, which the correction doesn't fill. One call added about
  800.00 to an order of 10,000 copies, and the reviewer's 204 says nothing of that.
- **That comment reaches other agencies,** on their copies' lines. It also shows them that the
  original was unbilled, although rule 6 says that nothing shows what another has billed.
- **Accepted work can go unpaid after its source has changed.** Reword b, take back TO and close the
  order at once. The agency has had no time to correct it, and loses the 0.80.
- **Nobody may get the full rate.** If a repeat of O has been billed, and A's b is taken back and
  cancelled, the next agency translates b at the repeat rate.
- **One slow order stops all writes for five minutes.** 3,000 grids of 2,400 digits got 503 after
  301 s. Revoking a token meanwhile got 503 too.
- **Other limits.** A passage of 540 Japanese characters is priced as one word. A ready manual of
  800 MB gets 507. Ten disputed invoices of 10,000 charges were all taken, as there's no quota.

## 2027-01-08, at 2367718
The code is the same, so the findings above stand. I ran the built program on Postgres, and looked at
the queue of writes, pricing, invoices and running the service. These held:
- Keys and texts such as `NULL`, `{a,b}` and `\N`, odd whitespace, broken encodings, misspelt fields,
  amounts with exponents or extra places, the largest invoice, and paging through 140 languages.
- Repeating a manual, an order, an edit, a batch and an invoice of 10,000 items with an
  `Idempotency-Key`, and using one key for another path or account, or after an upgrade.
- Upgrading a database through the builds at 099faba and 3659bb0, and then taking back its old lines.
- 150 races of orders, invoices and edits between two copies of the server, stalled uploads, and
  cutting the database's connections during an edit.
- A job of 10,000 passages after a few tiny ones, and on databases of 200,000 to 600,000 lines, apart
  from the slow read below.

The rates, S and O are TICKET.md's.

### Bugs
**3. An edit overtakes a delivery that arrived before it, so the delivered work isn't paid for.**
- Input: order manual A (a=S, b=O), and order a manual of 10,000 passages in six languages. As the
  admin, rewrite all of the large one, which takes about 10 s. A second into that, the agency sends A's
  translations as two batches, a and then b, 0.1 s apart, without waiting for the first reply. Three
  seconds later, while those still wait, a writer changes b to "Open the blue valve."
- Right: b is `received`, and the change order has it `kept`, so it earns 0.80 once it's accepted.
  SPEC.md and rule 2 say that work delivered before its source changed is still paid for. This was at
  the server before the edit was even sent. The same calls on an idle server do keep it.
- Seen: a is `received`, but b is `cancelled`, and its text isn't kept. The change order takes off
  its 0.80, and an invoice for it is disputed, as `cancelled`. Of ten batches for a manual that was
  then rewritten, nine were lost. It happened in all eight tries in which the agency had two or more
  batches waiting, and in none of the five in which each agency had only one.

### For the owner to decide
README.md or NOTES.md allows each of these, or doesn't rule it out. I saw each.
- **Renaming a key can move the full rate to another agency.** A is undelivered. A second agency, whose
  full rate is 0.50, has translated O as a repeat, and its order is closed but unbilled. Rename A's b
  to c. The first agency now gets 0.08 for the same work, in place of 0.80, and its delivery for the
  old line is refused. The second's line goes from 0.08 to 2.00, and its invoice for 0.08 is disputed.
- **A placeholder protects an agency from cancellation.** It delivers "TBD" for b, which is rejected,
  and a writer then removes b. The agency can translate it afterwards, and is paid 0.80 if that's
  accepted. The reviewers' queue doesn't show that the passage has gone.
- **Sending a batch again puts rejected text back in review.** Without an `Idempotency-Key`, the same
  text is `received` as a correction. The line stops showing the comment, the queue doesn't show that
  the text was rejected, and the real correction is refused as `in_review`.
- **An invisible character gets the full rate again.** S, S with a soft hyphen in "motor", and S after
  a byte order mark are each `new`, at 0.60.
- **A copy that skipped review can ship in another context.** Once A is accepted, order B (a=S, b=O)
  with reuse, and then remove its a. B ships TO as its first passage, where no reviewer has seen it.
- **A translated manual can take 16 to 19 s to read, in place of 0.1 s.** That was for 10,000 passages
  just accepted in a new language, on two of four large databases. Where I read it again, it was quick.
