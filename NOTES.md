# Notes

## Open questions
SPEC.md leaves these open. Each has the answer that the service gives today.

- **May an agency tell how busy the others are?** It can. Ids come from counters that all agencies
  share, so the gaps in its own show how many orders, lines, deliveries and invoices the others
  have, though not whose they are or for how much. A discount shows that a like text was ordered
  before, and losing one shows that it was cancelled.
- **Is delivered work paid for if its source changes and a reviewer then rejects it?** A source
  change makes no difference to delivered work. It's still reviewed against the wording that was
  ordered, the agency may still correct it, and it's paid for once it's accepted. If the order is
  closed while it stands rejected, it isn't paid for.
- **Does an accepted translation count for the same wording in another passage?** No. The same
  words can need another translation in another place, so a repeat is ordered, delivered and
  reviewed too, at the repeat rate.
- **Who gets the full rate if the passage that had it is cancelled?** The earliest remaining order
  of that text, by a change order, unless it has been billed already.
- **Is an agency owed the rest if it billed a discount before that was lost?** It isn't paid it. If
  it translates and bills a repeat, and the first passage is then cancelled, nobody gets the full
  rate for that text. The alternative is a further charge that it could bill.
- **How alike is "similar"?** At most a quarter of the longer passage's words are added, removed or
  replaced, ignoring case and the punctuation around words.
- **Can an acceptance or an approval be taken back?** No. To have an accepted passage translated
  again, a writer gives it a new key.
- **Should there be a limit on an agency's disputed invoices?** There's none, and each is kept for
  good, so one agency could fill the database, at some 80,000 rows a second, until its token is
  revoked. The alternative is a daily quota.
- **Should a manual that's too slow to price be refused sooner?** Thousands of long passages that
  use only some ten different words, such as grids of digits, all have to be compared with each
  other. Ordering them can hold up all other writes for five minutes, and then fail. The
  alternative is to stop searching and call the rest new, which could cost discounts.

## Rules that must always hold
1. We pay the full rate for a text only once in each language, whichever manual or agency it's for.
2. Work that an agency delivered before its source changed is still paid for, and work that was
   cancelled before it was delivered costs nothing.
3. An invoice is approved only for that agency's accepted work, at the ordered price, and no work
   is paid for twice.
4. A manual is ready in a language only when every current passage has an accepted translation of
   its exact wording.
5. An order's total is always what was first ordered plus its change orders, and each of those is
   the sum of its items.
6. An agency sees only its own orders, rates and invoices, and nothing that it's sent shows what
   another charges or has billed. Only a language's own reviewers judge its translations.
7. Once a token has been revoked or replaced, nothing more is saved with it, even by a request that
   was already waiting.

## Other rules
- Texts are identical if they match after trimming and Unicode composition (NFC). Case, punctuation
  and inner spacing count, so changing those makes a similar passage that needs its own review.
- Words are what whitespace separates, so originals have to be in a language that has spaces.
- A passage is known by its key. Moving it changes nothing, and giving it a new key orders it again.
- "Earlier" means on any order in that language, delivered or not, unless it was cancelled.
- Language tags ignore case, and `pt` and `pt-br` are different languages.
- All amounts are in one currency, without tax. Rates have four places, and each line is rounded to
  a cent, with halves going up. The repeat rate has to be below the full rate, with the similar rate
  from one to the other.
- An order keeps the rates that it was placed at, for its change orders too.
- A manual has one open order for each language. It follows every edit until it's closed, and can't
  be closed while a delivery is waiting for review.
- Going back to a wording that was delivered restores its line, at no charge.
- A line that one edit both reprices and keeps or restores has two items in the change order.
- A change order takes effect at once, with no approval. A delivery for a line that it cancelled is
  refused, and the rest of that batch is taken.
- An agency is shown the accepted translation that one of its discounts rests on, and its source,
  even if another agency made it. If there are several, it's the one that was ordered first. Work
  that was ordered after the line is never shown, and a cancelled line shows none.
- A disputed invoice bills nothing, and its number can be used again. An approved one's can't.
- A manual, a batch or an invoice has 1 to 10,000 items, in up to 16 MiB. A passage has up to 5,000
  characters, and its translation 20,000.
- A translated manual is sent in one reply. One of 200 MB works, but the largest that those limits
  allow, 800 MB, gets 507.
