# Notes

## Open questions
- Should a no-break or an ideographic space count in a paragraph's indent? Today it doesn't, so a line
  that's wrapped and indented further with only such spaces still makes a new paragraph.

## Rules that must always hold
1. Every language has exactly the same article and paragraph numbers.
2. A reference follows its paragraph through renumbering.
3. A reference to deleted text is flagged, and never comes to mean other text. Striking out never
   takes an article off a reference without flagging it, in every language that has it.
4. A reference to an article reads `{struck}` only when all that it covers is struck out, added
   paragraphs included, and it never comes back from that.
5. A translation of an earlier wording never counts as current, however late it arrives, and never
   displaces a translation of the present wording.
6. An amendment loses no paragraph but those that it strikes out, and reorders none.
7. The comparison lists each reference and translation on which the two disagree, and nothing else.
8. A current translation's references read as the translator meant them, or else both `text` and
   `flags` warn of it.
9. A text that isn't in doubt never gets that warning.
10. A comment never becomes part of the treaty, and no paragraph is silently dropped as one.
11. An amendment to a revision acts at the place that it named there, or is refused. It never rewords
    or strikes a wording that the revision didn't have.
12. Its references mean the text that they meant in that revision, or are flagged as deleted.
13. If the draft hasn't been amended since the revision, `of` makes no difference to the result.
14. A restored paragraph says what it said in the revision that it's restored from. It has the same
    words, and its references mean the text that they meant there, or are flagged as deleted.
15. A restoration changes no other paragraph, no paragraph's number and no revision.
16. `flags` lists a reference to whole articles as taking in other text exactly when an article that
    it names holds text that it doesn't cover.
17. A text that carries `[OUTDATED]`, `[NOT TRANSLATED]` or `[CHECK REFERENCES]` never enters the draft.

## Other rules
- One of the six languages is the original, in which every amendment is worded, and the other five
  are translations.
- Going back to earlier words doesn't revive their translations. Every rewording or restoration is a
  new wording, even if its words are the same, and needs new translations.
- A restored text's references aren't read afresh from the revision's numbers. So one that covered
  only part of a merged article there still covers just that part.
- A step that can't be applied stops the run, with its line, and nothing else is printed. A wrong
  reference in the opening articles is reported at the `draft in` line, with its paragraph's number.
- A mistake in an amendment to a revision is reported in that revision's numbers, in the words that
  it would have had without `of`, even if the amendment is overtaken as well.
- So `restore 3.1 from Rev.4 of Rev.3` is refused with "Rev.4 hasn't been circulated" if Rev.4 came
  after Rev.3, even if nothing was amended between them.
- An overtaken amendment's message gives one thing that has changed, in the revision's numbers. It
  calls a restored paragraph reworded.
- A restoration overtakes an amendment even if it went back to the text of that amendment's revision.
- Whether an amendment is overtaken depends on how the draft stands now. So a split that has been
  undone by a merger, or a paragraph that was inserted and struck again, overtakes nothing.
- In finding an amendment's place, an article's paragraphs are just those that the revision had. One
  that was inserted since doesn't stand in for them, though a reference to the article covers it.
- An inserted paragraph's own references cover it just if they cite its article in the revision. All
  other references take it in by its neighbour in today's draft.
- An `insert paragraph` that names an article which has just gone with its only paragraph is refused
  in those words, even if that article was the last, or the insertion has a wrong paragraph number or
  cites what isn't there.
- A line or a text is blank if it has only spaces and invisible characters, such as a right-to-left
  mark. Among visible words, such characters are kept.
- A `#` counts as indented behind any kind of space, such as a no-break one, with or without invisible
  characters. Behind invisible characters alone, its line is refused too, as it's no comment or step.
  But a byte-order mark that begins the file is ignored, even if it's doubled.
- A paragraph's indent is the plain spaces and tabs that begin its line. Any other kind of space, such
  as a no-break or an ideographic one, is part of its text, and so is all that follows.
- A paragraph that begins with `#` can be written only after a step's colon.
- A control character other than a tab is refused, except in a comment or a blank line.
- Lines end with LF or CR LF. Any other line break, such as a lone CR or U+2028, is refused even in a
  comment, unless its line is blank.
- A revision's name is one word with no colon, and can be circulated only once.
- A second translation of the same wording replaces the first, and is judged by its own revision,
  even if that's an earlier one and puts it in doubt.
- An outdated translation that's printed is that of the latest wording translated, whichever arrived
  last. Its references still follow their paragraphs.
- Renumbering never outdates a translation, and nor does striking out what it refers to.
- A new wording that's written with `{2, struck}` is marked from the start. `{2.1, struck}` is
  refused, since only a reference to whole articles can be partly struck.
- A translation of a paragraph that has since been struck out is accepted, and never shown.
- Doubt depends only on how the references read in the translation's revision and how they read now,
  and not on when it arrived or what happened in between. So the warning goes if the two come to read
  the same again, and it's given if just one of them comes to read as struck or partly struck.
- For each paragraph, `flags` lists its references by their numbers, and then its translations that
  are in doubt, outdated and missing, in that order. A reference's line about deleted text comes before
  its line about other text.
- `flags` lists a reference by its place in the original, and not for each language. It leaves out one
  that only an outdated translation has, since that translation is already listed, and must be redone.
- `compare` compares references only where both modules hold the same words. It lists one that the
  new module flags as struck even if the old one's number points to nothing.
- Among the translations, `compare` also lists a paragraph for which each module has a different
  current text, and a text that the old module has under a number that the draft doesn't have.
- `--each-step` lists a difference when it arises, in that moment's numbers, and not again while it
  lasts, unless it's such a stray text and its number shifts. It lasts for as long as the two
  disagree about that paragraph's current text, or about its nth reference, even if they come to
  disagree in another way. So one that only changes its kind isn't listed again.
- `--each-step` may take five to ten minutes on a full-size treaty, which is acceptable.
