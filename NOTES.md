# Notes

## Rules that must always hold
README.md says what checks each of these, under the same numbers.

1. We pay the full rate for a text only once in each language, whichever manual or agency it's for.
2. Work that an agency delivered before its source changed is still paid for once it's accepted, and
   work that was cancelled before it was delivered costs nothing.
   - Exception: if the acceptance is taken back, and the order is closed before the agency has
     corrected the work, it's unpaid.
3. An invoice is approved only for that agency's accepted work, at the ordered price, and no work
   is paid for twice.
4. A manual is ready in a language only when every current passage has an accepted translation of
   its exact wording.
5. An order's total is always what was first ordered plus its change orders, and each of those is
   the sum of its items.
6. An agency sees only its own orders, rates and invoices, and nothing that it's sent shows what
   another charges or has billed. Only a language's own reviewers judge its translations, or take
   back its acceptances.
   - Exception: an agency that sees an earlier translation or a copy go, or reads the comment on that
     copy, can tell that the original was taken back, and so was unbilled. A reviewer who's refused
     a take-back learns that the line has been billed, but no amount.
   - Exception: ids come from counters that all agencies share, so their gaps may show how busy the
     others are. A discount shows that a like text was ordered before, and losing one shows that it
     was cancelled.
7. Once a token has been revoked or replaced, nothing more is saved with it, even by a request that
   was already waiting.
8. A reused line carries a translation that one of its language's reviewers accepted for that exact
   wording, and skips review only if a reviewer accepted that translation in the same context. An
   acceptance that has been taken back doesn't count.
   - Exception: a line keeps the context that it was added in. If an edit then changes what's before
     its passage, it ships there with no new review.
9. Nobody is paid for a reused line, and reuse never takes away or reprices work already ordered
   from an agency.
10. Once its acceptance is taken back, a line never ships unless a new translation of it is accepted.
11. A rejected or taken-back text, meaning those exact characters, never again skips review for that
    wording, context and language. Each copy that goes with an acceptance counts in its own context.
    - Exception: a rejection on a line that's older than contexts forces no review.
    - Exception: undoing a renumbering restores the original line with no review, even if its copy
      has been taken back.
12. Renumbering undelivered passages changes no order's total.
    - Exception: it may if it restores or reuses a line.
13. No edit or closing cancels work whose delivery had already arrived.
    - Exception: one may if it's sent to another copy of the server, or the delivery is refused.
      README.md gives the exact limits, under "Deliveries go first".

## Other rules

### Texts
- Texts are identical if they match after trimming and Unicode composition (NFC). Case, punctuation,
  inner spacing and invisible characters count, so changing those makes a wording that needs its own
  review.
- Words are what whitespace separates, so originals have to be in a language that has spaces.
- Passages are similar if at most a quarter of the longer one's words are added, removed or
  replaced, ignoring case and the punctuation around words.
- Moving a passage changes no line, and a new key gets it a new line.
- Language tags ignore case, and `pt` and `pt-br` are different languages.

### Prices
- All amounts are in one currency, without tax. Rates have four places, and each line is rounded to
  a cent, with halves going up. The repeat rate has to be below the full rate, with the similar rate
  from one to the other.
- An order keeps the rates that it was placed at, for its change orders too.
- Any earlier line in the language earns a discount, delivered or not, unless it's cancelled or
  reused. So if a reused line outlasts its original, its replacement may not be a repeat.
- If the line with the full rate is cancelled, the earliest remaining line of that text that isn't
  reused takes that over. A billed discount is final, so then nobody may get the full rate.
- Without reuse, an accepted translation doesn't count for the same wording in another passage. That
  is ordered, delivered and reviewed too, at the repeat rate.

### Orders and change orders
- A change order takes effect at once, with no approval. A delivery for a line that it cancelled is
  refused, and the rest of that batch is taken.
- A line that one edit both reprices and keeps or restores has two items in the change order. So has
  a renumbered one whose discount the same edit ends: it's added at the old price, and repriced.
- A line that takes another's place is just as early for `earlier_translation` too. It has its own id
  and context, and reuse's "latest added" goes by when it was really added.
- If closing an order again both reprices the open order's lines and adds to them, one change order
  shows both. The added line is priced as the latest, since it's on another order.

### Reviews and reuse
- Work that an agency has delivered is reviewed against the wording that was ordered, and may be
  corrected, even if its source has changed.
- Any delivery for a rejected line counts as its correction, even one of the rejected text.
- A rejection and the taking back of an acceptance are final.
- A line reuses only what was accepted before its order or edit, and never a line that's added
  with it.
- The line that replaces a rejected reused one takes its context from the manual as it is at the
  rejection. Only that line shows the comment, and not one that a later edit or order adds.
- An agency is shown the accepted translation that one of its discounts rests on, and its source,
  even if another agency made it. If there are several, it's the one that was ordered first. Work
  that was ordered after the line is never shown, and a cancelled line shows none.
- A reused line shows no `earlier_translation`, nor the comment on the translation that it copies.
  It still shows its translation once it's cancelled.

### Invoices
- A disputed invoice bills nothing, and its number can be used again. An approved one's can't.
  Disputed invoices have no quota, and each is kept for good.

### Sizes
- A manual, a batch or an invoice has 1 to 10,000 items, in up to 16 MiB. A passage has up to 5,000
  characters, and its translation 20,000.
- A translated manual is sent in one reply. One of 200 MB works, but the largest that those limits
  allow, 800 MB, gets 507.
- A manual that's too slow to price, such as thousands of long grids of digits, may hold up other
  writes for five minutes and then time out.
