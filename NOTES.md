# Notes

## Rules that must always hold
1. Every language has exactly the same article and paragraph numbers.
2. An amendment loses no paragraph but those that it strikes out, and reorders none.
3. A reference follows its paragraph through renumbering.
4. A reference to deleted text is flagged in every language that has it, and never comes to mean other
   text. Striking out never takes an article off a reference without flagging it. It reads `{struck}`
   only when all that it covers is struck out, added paragraphs included, and never comes back from that.
5. `flags` lists a reference to whole articles as taking in other text exactly when an article that
   it names holds text that it doesn't cover.
6. A translation of an earlier wording never counts as current, however late it arrives, and never
   displaces a translation of the present wording.
7. A current translation's references read as the translator meant them, or else both `text` and
   `flags` warn of it. A text that isn't in doubt never gets that warning.
8. An amendment to a revision acts at the place that it named there, or is refused. It never rewords
   or strikes a wording that the revision didn't have. If the draft hasn't been amended since the
   revision, `of` makes no difference to the result.
9. A restored paragraph has the words that it had in the revision that it's restored from. No other
   paragraph, no number and no revision changes.
10. The references in a restored paragraph, or in an amendment to a revision, mean the text that they
    meant in that revision, or are flagged as deleted.
11. A comment never becomes part of the treaty, and no paragraph is silently dropped as one.
12. A text that carries `[OUTDATED]`, `[NOT TRANSLATED]` or `[CHECK REFERENCES]` never enters the draft.
13. The comparison lists each reference and translation on which the two disagree, and nothing else.

## Other rules
### Reading the record
- Lines end with LF or CR LF. Any other line break, such as a lone CR or U+2028, is refused even in a
  comment, unless its line is blank. A control character other than a tab is refused, except in a
  comment or a blank line.
- A line or a text is blank if it has only spaces and invisible characters, such as a right-to-left
  mark. Among visible words, such characters are kept.
- A line is refused if its first visible character is a `#` that doesn't begin it, whatever spaces or
  invisible characters come first. But a byte-order mark that begins the file is ignored, even if it's
  doubled. A `#` later in a line is text, even straight after a step's colon.
- An article is refused at the first paragraph whose indent differs from its first paragraph's. Different
  articles may be indented differently. Any other kind of space is part of the text, as is all that follows.
- Braces can't be used for anything but references. A full-width brace, `｛` or `｝`, is refused, and so is
  one of the three warnings anywhere in a text, exactly so written. Other words in square brackets are
  text, and a comment may have any of these.
- Every amendment is worded in the original language. A restoration takes no text.
- A revision's name is one word with no colon.

### Refusals
A step that can't be applied stops the run, with its line, and nothing else is printed. A wrong reference
in the opening articles is reported at the `draft in` line, with its paragraph's number. These are mistakes:
- An amendment names a place that the draft lacks, splits an article before its first paragraph, or cites
  what the draft wouldn't have afterwards.
- An `insert paragraph` without `of` comes straight after a `strike paragraph`, with or without `of`, that
  took an article's only paragraph, and names the number that the article had just before. Translations
  between the two make no difference, but any other step does. This is reported ahead of any other mistake
  in the insertion, even if the article was the last. The message says to enter the insertion first, as the
  article's second paragraph, or else to write `strike article`.
- A restoration's paragraph isn't there, wasn't in the revision that it's restored from, or hasn't been
  reworded or restored since.
- A step names a revision that hasn't been circulated, or circulates a name that's already taken.
- A translation is into the original language, or its revision lacks its paragraph, or it doesn't have just
  the references that its original had there, marked or not as they were there, in any order.
- A step with `of` would have been refused straight after the circulation. It's reported in those words and
  numbers, even if it's overtaken as well. So `restore 3.1 from Rev.4 of Rev.3` is refused with "Rev.4 hasn't
  been circulated" if Rev.4 came after Rev.3, even if nothing was amended between them.

### Amendments to a revision
| Amendment | Where it acts | It's overtaken |
|-|-|-|
| reword, restore or strike a paragraph | on that paragraph, wherever it now stands | if it has been struck, reworded or restored, even in the same words |
| strike an article | on the article that now has exactly its paragraphs | if there's none, or one of them has been reworded or restored |
| split | before the same paragraph, reworded or not | if that is struck, or now begins an article |
| merge | on the articles that hold what's left of the two articles' paragraphs | unless each has some left, all in one article, and those two are neighbours |
| insert an article | as late as it can between the nearest of the revision's paragraphs that still stand on each side, or the draft's start or end | if those two were in different articles, and are now in one |
| insert a paragraph | likewise, but in the article that holds the nearest standing paragraph of its own article before it, or failing that after it | likewise, or if none of its own article's paragraphs stands |

- An article's paragraphs here are just those that the revision had. One that was inserted since doesn't
  stand in for them, though a reference to the article covers it.
- All that counts is how the draft stands now. So a split that has been undone by a merger, or a paragraph
  that was inserted and struck again, overtakes nothing.
- An overtaken amendment's message gives one thing that has changed, in the revision's numbers. It calls a
  restored paragraph reworded.
- Its references are read in the revision as this amendment alone would leave it. Like a restored text's,
  they then follow every step taken since, which never stops the amendment. Once it's made, it's an
  amendment like any other, and it changes no revision.

### References to whole articles
- Such a reference covers the paragraphs that its articles had when it was written, and those added since.
  It names each article that now holds one of them, in order and once each, so a split can widen it. A
  merger doesn't widen what it covers, and nor does restoring its text.
- An inserted paragraph goes with the paragraph just before it in its article, or with the one just after it
  if it's put first. Every such reference that covers that neighbour covers it too, even in a translation
  that's outdated or arrives late. But if it's inserted with `of`, its own references cover it just if they
  cite its article in the revision. An inserted article joins no earlier reference.
- It's marked when striking out removes the last text that it covers in one of the articles that it names at
  that moment. It then reads as the articles that remain and `struck`, once. The mark outdates no translation,
  and stays through every later step in each text that has the reference, outdated and restored ones too.
- A new text can be written with `{struck}`, or with `{2, struck}` to be marked from the start, and is otherwise
  free of the mark. `{2.1, struck}` is refused.

### Translations
- Every rewording or restoration is a new wording, even if its words are old, and revives no translation. Any
  circulated revision may be restored from, and a paragraph may be restored more than once.
- A translation's references stand where the translator put them, and are shown as they read now. Two that
  read the same in its revision are taken in the original's order.
- A translation of a paragraph that has since been struck out is accepted, and never shown.
- Doubt depends only on how the references read now and in the translation's own revision, and not on when it
  arrived or what happened in between. So the warning goes if the two come to read the same again, and it's
  given if just one of them comes to read as struck or partly struck.
- A translation in doubt still counts as current. The original is never in doubt, and an outdated translation
  is marked only as outdated.

### What's printed
- Where there's no current translation, `text` prints that of the latest wording translated, whichever arrived last.
- For each paragraph, `flags` lists its references by their places in the original, and then its
  translations that are in doubt, outdated and missing, in that order. A reference's line about deleted
  text comes before its line about other text. One that only an outdated translation has is left out.
- Only `flags` says that a reference takes in other text, and `compare` takes no notice of doubt.
- `compare` gives the older module each amendment in today's numbers, with its references as they read just
  after it, and a restoration as a rewording.
- `compare` lists a reference that the new module flags as struck even if the old one's number points
  to nothing. It lists differing words, and numbers that only the old module has, among the translations.
- `--each-step` prints a step's heading as written, and a difference in that moment's numbers. That isn't
  listed again for as long as the two disagree about that paragraph's current text, or about its nth
  reference, even if they come to disagree in another way. But a number that only the old module has is
  listed again whenever it shifts.
