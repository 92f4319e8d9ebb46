# Notes

## Rules that must always hold
1. Every language has exactly the same article and paragraph numbers.
2. An amendment loses no paragraph but those that it strikes out, and reorders none.
3. A reference follows its paragraph through renumbering.
4. A reference to deleted text is flagged in every language that has it, and never comes to mean other
   text. Striking out never takes an article off a reference without flagging it. It reads `{struck}`
   only when all that it covers is struck out, added paragraphs included, and never comes back from that.
5. `flags` lists a reference to whole articles as taking in other text exactly when an article that
   it names holds text that it doesn't cover.
6. A translation of an earlier wording never counts as current, however late it arrives, and never
   displaces a translation of the present wording.
7. A current translation's references read as the translator meant them, or else both `text` and
   `flags` warn of it. A text that isn't in doubt never gets that warning.
8. An amendment to a revision acts at the place that it named there, or is refused. It never rewords
   or strikes a wording that the revision didn't have. If the draft hasn't been amended since the
   revision, `of` makes no difference to the result.
9. A restored paragraph has the words that it had in the revision that it's restored from. No other
   paragraph, no number and no revision changes.
10. The references in a restored paragraph, or in an amendment to a revision, mean the text that they
    meant in that revision, or are flagged as deleted.
11. A comment never becomes part of the treaty, and no paragraph is silently dropped as one.
12. A text that carries `[OUTDATED]`, `[NOT TRANSLATED]` or `[CHECK REFERENCES]` never enters the draft.
13. The comparison lists each reference and translation on which the two disagree, and nothing else.

## Other rules
### Reading the record
- Lines end with LF or CR LF. Any other line break, such as a lone CR or U+2028, is refused even in a
  comment, unless its line is blank. A control character other than a tab is refused, except in a
  comment or a blank line.
- A line or a text is blank if it has only spaces and invisible characters, such as a right-to-left
  mark. Among visible words, such characters are kept.
- A `#` counts as indented behind any kind of space, such as a no-break one, with or without invisible
  characters. Behind invisible characters alone, its line is refused too, as it's no comment or step.
  But a byte-order mark that begins the file is ignored, even if it's doubled.
- A paragraph's indent is the plain spaces and tabs that begin its line. Any other kind of space, such
  as a no-break or an ideographic one, is part of its text, and so is all that follows.
- Every amendment is worded in the original language.
- A revision's name is one word with no colon.

### References
- A new wording that's written with `{2, struck}` is marked from the start. `{2.1, struck}` is
  refused, since only a reference to whole articles can be partly struck.
- A paragraph that's inserted with `of` is covered by its own references just if they cite its article
  in the revision. All other references take it in by its neighbour in today's draft.
- A restored reference that covered only part of a merged article still covers just that part.

### Refusals
- A step that can't be applied stops the run, with its line, and nothing else is printed. A wrong
  reference in the opening articles is reported at the `draft in` line, with its paragraph's number.
- An `insert paragraph` that names an article which has just gone with its only paragraph is refused
  in those words, even if that article was the last, or the insertion has a wrong paragraph number or
  cites what isn't there.
- A mistake in a step with `of` is reported as it would have been straight after the circulation, in
  that revision's numbers, even if the step is overtaken as well. So `restore 3.1 from Rev.4 of Rev.3`
  is refused with "Rev.4 hasn't been circulated" if Rev.4 came after Rev.3, even if nothing was
  amended between them.
- Whether an amendment is overtaken depends on how the draft stands now. So a split that has been
  undone by a merger, or a paragraph that was inserted and struck again, overtakes nothing. But a
  restoration does, even if it went back to the text of that amendment's revision.
- In finding an amendment's place, an article's paragraphs are just those that the revision had. One
  that was inserted since doesn't stand in for them, though a reference to the article covers it.
- An overtaken amendment's message gives one thing that has changed, in the revision's numbers. It
  calls a restored paragraph reworded.

### Translations
- A second translation of the same wording replaces the first, and is judged by its own revision,
  even if that's an earlier one and puts it in doubt.
- A translation of a paragraph that has since been struck out is accepted, and never shown.
- Doubt depends only on how the references read in the translation's revision and how they read now,
  and not on when it arrived or what happened in between. So the warning goes if the two come to read
  the same again, and it's given if just one of them comes to read as struck or partly struck.

### What's printed
- For each paragraph, `flags` lists its references by their places in the original, and then its
  translations that are in doubt, outdated and missing, in that order. A reference's line about deleted
  text comes before its line about other text. One that only an outdated translation has is left out.
- `compare` lists a reference that the new module flags as struck even if the old one's number points
  to nothing. It lists differing words, and numbers that only the old module has, among the translations.
- `--each-step` lists a difference when it arises, in that moment's numbers. It isn't listed again for
  as long as the two disagree about that paragraph's current text, or about its nth reference, even if
  they come to disagree in another way. But a number that only the old module has is listed again
  whenever it shifts.
