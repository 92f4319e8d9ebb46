# Notes

## Open questions
The spec is a short brief, so these were decided without the owner.

- **Which six languages?** Those of the United Nations. One of them is the original, in which every
  amendment is worded, and the other five are translations.
- **How does a late translation say what it translates?** It names a circulated revision of the
  draft, and uses that revision's numbers.
- **What does a reference to a whole article follow?** The paragraphs that the article had when the
  reference was written. It names each article that now holds one of them, so a split or a merger
  can widen it.
- **Does going back to an earlier wording revive its translations?** No. Every rewording is a new
  wording, even if its words are the same, and needs new translations.
- **What does the older module get wrong?** The spec only says that it stores paragraphs by number,
  so it was given the faults that such a module would likely have. README.md lists them.

## Rules that must always hold
1. Every language has exactly the same article and paragraph numbers.
2. A reference follows its paragraph through renumbering.
3. A reference to deleted text is flagged, and never comes to mean other text. Striking out never
   takes an article off a reference without flagging it, in every language that has it.
4. A translation of an earlier wording never counts as current, however late it arrives, and never
   displaces a translation of the present wording.
5. An amendment loses no paragraph but those that it strikes out, and reorders none.
6. The comparison lists each reference and translation on which the two disagree, and nothing else.

## Other rules
- A step that can't be applied stops the run, with its line, and nothing else is printed. A wrong
  reference in the opening articles is reported at the `draft in` line, with its paragraph's number.
- Striking out an article's only paragraph strikes out the article.
- A control character other than a tab is refused, except in a comment.
- A revision's name is one word with no colon, and can be circulated only once.
- A second translation of the same wording replaces the first.
- An outdated translation that's printed is that of the latest wording translated, whichever arrived
  last. Its references still follow their paragraphs.
- Renumbering never outdates a translation, and nor does striking out what it refers to.
- A new wording that's written with `{2, struck}` is marked from the start. `{2.1, struck}` is
  refused, since only a reference to whole articles can be partly struck.
- A translation of a paragraph that has since been struck out is accepted, and never shown.
- If two references of a paragraph read the same in a revision, a translation's are taken to be in
  the same order.
- `flags` lists a reference to deleted text once, by its place in the original.
- `compare` compares references only where both modules hold the same words. It lists one that the
  new module flags as struck even if the old one's number points to nothing.
- Among the translations, `compare` also lists a paragraph for which each module has a different
  current text, and a text that the old module has under a number that the draft doesn't have.
- `--each-step` lists a difference when it arises, in that moment's numbers, and not again while it
  lasts, unless it's such a stray text and its number shifts.
