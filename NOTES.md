# Notes

## Open questions
SPEC.md leaves these open. Each has the answer that the service gives today.

- **Is delivered work paid for if its source changes and a reviewer then rejects it?** A source
  change makes no difference to delivered work. It's still reviewed against the wording that was
  ordered, the agency may still correct it, and it's paid for once it's accepted.
- **Does an accepted translation count for the same wording in another passage?** No. The same
  words can need another translation in another place, so a repeat is ordered, delivered and
  reviewed too, at the repeat rate.
- **Who gets the full rate if the passage that had it is cancelled?** The earliest remaining order
  of that text, by a change order, unless it has been billed already.
- **How alike is "similar"?** At most a quarter of the longer passage's words are added, removed or
  replaced, ignoring case and the punctuation around words.

## Rules that must always hold
1. We pay the full rate for a text only once in each language, whichever manual or agency it's for.
2. Work that an agency delivered before its source changed is still paid for, and work that was
   cancelled before it was delivered costs nothing.
3. An invoice is approved only for that agency's accepted work, at the ordered price, and no work
   is paid for twice.
4. A manual is ready in a language only when every current passage has an accepted translation of
   its exact wording.
5. An order's total is always what was first ordered plus its change orders.
6. An agency sees only its own orders, rates and invoices, and only a language's own reviewers
   judge its translations.
