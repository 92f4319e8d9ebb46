# Notes

## Open questions
The spec is a short brief, so these were decided without the owner.

- **Which six languages?** Those of the United Nations. One of them is the original, in which every
  amendment is worded, and the other five are translations.
- **How does a late translation say what it translates?** It names a circulated revision of the
  draft, and uses that revision's numbers.
- **What does a reference to a whole article follow?** The paragraphs that the article had when the
  reference was written. It names each article that now holds one of them, so a split or a merger
  can widen it. It's flagged only once all of them are struck out.
- **Does going back to an earlier wording revive its translations?** No. Every rewording is a new
  wording, even if its words are the same, and needs new translations.
- **What does the older module get wrong?** The spec only says that it stores paragraphs by number,
  so it was given the faults that such a module would likely have. README.md lists them.

## Rules that must always hold
1. Every language has exactly the same article and paragraph numbers.
2. A reference follows its paragraph through renumbering.
3. A reference to deleted text is flagged, and never comes to mean other text.
4. A translation of an earlier wording never counts as current, however late it arrives, and never
   displaces a translation of the present wording.
5. An amendment loses no paragraph but those that it strikes out, and reorders none.
6. The comparison lists each reference and translation on which the two disagree, and nothing else.
