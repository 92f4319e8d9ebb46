# Amendments across six languages

A command that follows a treaty's six parallel texts while delegates amend the draft. It keeps the
text store of an older Python module, [legacy/drafting.py](legacy/drafting.py), and takes over the
numbering, cross-references and outdated flags, by giving each paragraph a permanent identity. It
can apply the same amendments to both, and list where they disagree.

## Running it
Building needs Python 3.11 or later and a C compiler. Ship the whole of out/.

    stet release -o out/amendments

    $ out/amendments compare examples/river.txt
    References that point to different places:
      1.2 en: reference 1 is {4.2} in the old module, and {5.1} in the new one
      1.2 fr: reference 1 is {4.2} in the old module, and {5.1} in the new one
      5.1 en: reference 1 is {4} in the old module, and {struck} in the new one
    Translations that only one considers current:
      1.1 fr: current only in the old module
      3.1 fr: current only in the old module
      4.1 fr: current only in the new one

| Command | Prints |
|-|-|
| `compare RECORD` | where the two disagree at the end |
| `compare --each-step RECORD` | before that, the step at which the two began to disagree about each text or reference |
| `text LANGUAGE RECORD` | the amended draft in `ar`, `en`, `es`, `fr`, `ru` or `zh` |
| `flags RECORD` | the original's references that are wholly or partly to deleted text or take in other text, and translations that are in doubt, outdated or missing |

Each run replays the record, and saves nothing. It exits with 1 if `compare` or `flags` lists
anything, with 2 for a mistake in the command line or the record or for an overtaken amendment, with
3 if Python gave back a damaged text or the output was lost, and with 101 if the run crashed, as when
its Python is killed.

With 320 articles in six languages and 1,300 amendments, `text` and `flags` take under a second,
even if every amendment is in a revision's numbers. `compare` takes about 20 seconds, nearly all of
it in the older module. `--each-step` compares everything after every step, so it takes 30 seconds
for 100 articles, and over five minutes for 320.

## The record
A record is a UTF-8 file: the original language, the opening articles, and then what happened, in
order. This one has every kind of step. Blank lines are skipped, and so are comments, which begin
with `#`. A comment must not be indented: an indented line whose first visible character is `#` is
refused. A `#` later in a line is text, even if it's the first thing after a step's colon.

    draft in en
    article 1
      Each indented line is a paragraph.
      This one refers to paragraph {2.1}.
    article 2
      This one refers to article {1}.

    circulate Rev.1
    insert article 1
      A new first article.
    insert paragraph 1.2: A new second paragraph.
    reword 2.1: New words.
    restore 2.1 from Rev.1
    split article 2 before paragraph 2
    merge articles 3 and 4
    strike paragraph 1.1
    strike article 2
    translate 1.2 of Rev.1 into fr: Celui-ci renvoie au paragraphe {2.1}.

- All the paragraphs under one heading must begin with exactly the same spaces and tabs, and the first
  that doesn't is refused. Different articles may be indented differently. Keep each paragraph on one
  line: **a line that's wrapped at the same indent still makes a new paragraph.**
- A reference is `{3.2}` for a paragraph, or `{3}` or `{3, 5}` for articles. One to deleted text is
  printed as `{struck}`, or as `{3, struck}` if some of its articles remain, and can be written that
  way too. Braces can't be used for anything else. A text that has a full-width brace, `｛` or `｝`,
  is refused, though a comment may have one.
- A text, original or translated, is refused if it has `[OUTDATED]`, `[NOT TRANSLATED]` or
  `[CHECK REFERENCES]` anywhere in it, exactly so written, since those are the warnings that `text`
  prints. Other words in square brackets are text, and a comment may have the warnings too.
- An amendment's own number is read in the draft as it stood before. The references in its text are
  read in the draft as it stands after. With `of`, both are read in a revision, as explained below.
- `circulate` names the draft as it stands. A translation says which revision it was made from, and
  uses that revision's numbers, however late it arrives. It must have just the references that its
  original had there, marked or not as they were there, in any order. They're shown as they read now.
  Two that read the same there are taken to be in the original's order, and may come to be
  in doubt.
- Striking an article's only paragraph strikes the article, and its number passes to the next. So an
  `insert paragraph` without `of` is refused if it comes straight after such a `strike paragraph`,
  with or without `of`, and names the number that the article had just before. Translations between
  the two make no difference, but any other step does. To replace the paragraph, enter the insertion
  first, as the article's second paragraph. To strike the article, write `strike article`.

## Amendments to a revision
Any amendment's heading can end with `of` and the name of a circulated revision. It's then entered in
the numbers that the delegates used, whatever has happened to the draft since.

    draft in en
    article 1
      Scope.
    article 2
      Duty.
      Exception.
    article 3
      Disputes.
    circulate Rev.1
    insert article 1 of Rev.1
      Definitions, for article {3}.
    split article 2 before paragraph 2 of Rev.1
    reword 3.1 of Rev.1: Disputes under paragraph {2.2} or article {2}.
    strike article 1 of Rev.1

For this record, `text en` prints:

    Article 1
      1.1 Definitions, for article {2, 3}.

    Article 2
      2.1 Duty.

    Article 3
      3.1 Exception.

    Article 4
      4.1 Disputes under paragraph {3.1} or article {2, 3}.

Its own numbers are the revision's. Its references are read in the revision as this amendment alone
would leave it, so `{3}` in the new article is Rev.1's article 2. They then follow every step taken
since: they're renumbered, take in inserted paragraphs, and are marked and flagged where text was
struck. That never stops the amendment.

| Amendment | Where it acts | It's overtaken |
|-|-|-|
| reword, restore or strike a paragraph | on that paragraph, wherever it now stands | if it has been struck, reworded or restored, even in the same words |
| strike an article | on the article that now has exactly its paragraphs | if there's none, or one of them has been reworded or restored |
| split | before the same paragraph, reworded or not | if that is struck, or now begins an article |
| merge | on the articles that hold what's left of the two articles' paragraphs | unless each has some left, all in one article, and those two are neighbours |
| insert an article | as late as it can between the nearest of the revision's paragraphs that still stand on each side, or the draft's start or end | if those two were in different articles, and are now in one |
| insert a paragraph | likewise, but in the article that holds the nearest standing paragraph of its own article before it, or failing that after it | likewise, or if none of its own article's paragraphs stands |

So several insertions at one place keep the order in which they're entered. But **insertions to a
revision may not keep their order once that place has been struck or split**, and nothing warns of it.

An overtaken amendment stops the run with exit 2. Adding `strike paragraph 3.1 of Rev.1` to the record
above gives:

    amendments: line 15: the amendment is overtaken: the revision's paragraph 3.1 has been reworded

Settle the clash, and enter the result without `of`. An unknown revision, or an amendment that would
have been refused straight after the circulation, is an ordinary mistake, and isn't called overtaken.

Once applied, it's an amendment like any other, and it changes no revision. `compare` gives it to the
older module in today's numbers, with its references as they read just after it, and `--each-step`
prints its heading as written.

## Restoring a paragraph
`restore 3.1 from Rev.1` gives the paragraph that's now 3.1 the text that it had in Rev.1, whatever
its number was there. The paragraph stays where it stands, and the step takes no text.

    draft in en
    article 1
      Duty.
    article 2
      Disputes under article {1} go to arbitration.
    circulate Rev.1
    reword 2.1: Disputes go to the Court.
    insert article 1
      Definitions.
    restore 3.1 from Rev.1

For this record, `text en` ends with:

    Article 3
      3.1 Disputes under article {2} go to arbitration.

- Its references mean what they meant in that revision, and have followed every step since. So
  they're renumbered, take in inserted paragraphs, and are marked and flagged where text was struck.
- It's a new wording, as a rewording is. All of the paragraph's translations are outdated, even those
  of the text that it goes back to, and have to be entered again from a later revision.
- Any circulated revision may be named, and a paragraph may be restored more than once. It's a mistake
  if the paragraph wasn't in that revision, or hasn't been reworded or restored since.
- In `restore 3.1 from Rev.1 of Rev.3`, the number is Rev.3's, and mistakes are judged as they would
  have been straight after Rev.3 was circulated. So Rev.1 has to be the earlier of the two.
- `compare` gives it to the older module as a rewording, with its references as they read now.

## Translations in doubt
After a merger, "Article {2} prevails over article {3}" reads `{2}` twice. A translator may name the
two in the other order, and the record can't say so. If the article is split again, the translation
then says the opposite of the original.

So a translation is *in doubt* when it's current, and two of its references that read the same in
the revision that it was made from don't read the same now. `text` prints `[CHECK REFERENCES]` before
its words, and `flags` prints a line such as `1.1: check the order of references in es, fr`.
- **The program can't tell whether the references really were swapped.** It warns of a right
  translation just as of a wrong one, so someone has to read it.
- To clear the warning, enter the translation again from a revision in which the two read differently.
- It still counts as current, and `compare` takes no notice of the doubt. The original is never in
  doubt, and an outdated translation is marked only as outdated.

## References to whole articles
Such a reference covers the paragraphs that its articles had when it was written, and those added
since. It names each article that now holds one of them, so a split can widen it.
- An inserted paragraph goes with the paragraph just before it in its article, or with the one just
  after it if it's put first. Every reference to whole articles that covers that neighbour covers the
  new paragraph too, from then on, even in a translation that's outdated or arrives late.
- That's so after a merger too, where it may not be what the delegates meant. A paragraph inserted
  where the two articles meet goes with the first of them, and not with the second.
- An inserted article joins no earlier reference.
- When striking out removes the last text that it covers in one of the articles that it names at
  that moment, it's marked. It then reads as the articles that remain and `struck`, once, as in
  `{2, struck}`, or as `{struck}` if nothing is left. A merger marks nothing, and nor does striking a
  paragraph while other text that the reference covers remains in that article.
- The mark stays through every later step, in each text that has the reference, outdated ones too.
  Only a newly written text is free of it, and a restored one isn't. It outdates no translation.
- A merger doesn't widen what it covers, so an article that it names may hold other text too. For as
  long as one does, `flags` prints a line such as `1.1: reference 1 takes in other text after a merger`,
  though `text` and `compare` say nothing of it. The line goes if that other text is split off or
  struck, or the reference is written afresh in today's numbers.

## Where the older module goes wrong
It stores paragraphs by number, and shifts the references when numbers move up or down. But:
- A reference to deleted text keeps its number, and so points to whatever comes to stand there.
- It doesn't understand `{3, struck}`, and never renumbers a reference that's written that way.
- A reference to a paragraph that a split or a merger moves to another article is left behind. So is
  one to the second of two merged articles, and one to a split article keeps only the first part.
- Whatever translation arrives becomes the current one, under the number that it bears, even if that
  number now belongs to another paragraph or to none.

## What's proved
These rules are proved of the Stet code, for every draft and every step. Apart from the one on warnings
and braces, they cover what happens after a step has been read from the record, and before anything is
printed. The next section has the rest.

A *wording* is one version of a paragraph's original text. Each rewording or restoration makes a new
one, even if the words are old. An *edition* is the whole draft in one language, as `text` shows it.

- **Refusals.** A refused step changes nothing, and a mistake is never called overtaken. A step is
  refused in just these cases:
  - An amendment without `of` names a place that the draft lacks, or cites one that it wouldn't have.
  - An `insert paragraph` without `of` names the article that the last step, translations aside, took
    away by striking its only paragraph.
  - An amendment with `of` names an unknown revision, or would have been refused in that revision.
  - An amendment with `of` is overtaken, as the table under "Amendments to a revision" says.
  - A restoration has one of the mistakes above, or names a paragraph or a revision that isn't there.
  - A revision's name is already taken.
  - A translation is into the original language, or its revision, its paragraph or its references
    don't match what was circulated.
- **Amendments to a revision.** One acts where that table says, which is just where it's written if the
  draft hasn't changed since. It never rewords or strikes a wording that the revision didn't have. Each
  of its references is to the paragraphs of the revision that it cited, and to no other paragraph of
  that revision. It changes numbers, other references and translations as any amendment does.
- **Restorations.** The paragraph that's named gets the words that the store gives for its text in that
  revision. It gets that text's references too, in order, with all that they cover and their marks. No
  number, revision or other paragraph changes.
- **Numbers.** Every edition has each paragraph that stands, in order, and under the same number in all
  six languages. An amendment acts at the place that it names. Other articles keep their paragraphs,
  though their numbers may shift. No amendment reorders paragraphs, and one is removed exactly when it
  or its article is struck out.
- **References.** A text that's typed in has just the references that were written, in order. Without
  `of`, they at first read as written. A reference to a paragraph follows it through every later step,
  and reads as its present number. Any reference reads as `{struck}` exactly when all of its text is
  struck out, and it never comes back from that. An edition shows each text's references in that
  text's order, as they read now.
- **References to whole articles.** Without `of`, a newly written one covers just those articles'
  paragraphs. Once it's in the draft, any such reference keeps its paragraphs, and gains just each
  inserted paragraph whose neighbour it covers. It names the articles that now hold that text, in order
  and once each. It's marked exactly when an amendment strikes the last of that text from one of them.
  The mark stays, and shows as in `{2, struck}` for as long as any of the text stands.
- **References to flag.** Each reference in a paragraph's present original is found to take in other
  text exactly when it's to whole articles, and an article that it names holds a paragraph that it
  doesn't cover. It's found to be wholly or partly to deleted text exactly when it reads that way.
- **References in translations.** A translation shares the references of the wording that it
  translates, so these rules hold in every language. Each stands where the translator put it, and two
  that read the same in its revision keep the original's order. No later step changes how a reference
  read in a revision.
- **Translations.** A translation belongs to the wording that its revision had, and changes no other
  text. One of the present wording is current at once. One of an earlier wording never is, and never
  displaces one that is. A rewording or a restoration outdates all of that paragraph's translations for
  good, and nothing else outdates any. An edition shows the current text, or else the translation of
  the latest wording that has one, as outdated, or else none.
- **Doubt.** An edition has a text in doubt exactly when it's a current translation, two of whose
  references read the same in the revision that it was made from, and don't now. Only entering that
  translation again changes which revision it's judged by.
- **Words.** Each text has a place of its own in the store, and a step writes only to the places of the
  texts that it brings. So a late translation can't overwrite that of a newer wording. An edition
  takes each text's words from that text's place.
- **Warnings and braces.** Reading a text fails if it has one of the three warnings or a full-width
  brace. That no text's words hold a warning or a brace is also checked whenever a text is made.
- **The comparison.** In all six languages, it pairs the two modules' texts by number. It finds each of
  these once, and nothing else: a text that only one has as current, two current texts with different
  words, a reference that differs where the words are the same, and a number that only the older module
  has. After a step, `--each-step` picks just the differences about something on which the two had
  agreed before it.

## What's only tested
- Reading the record and the older module's texts, and printing. That includes the rule on indents,
  that other texts are accepted, that `flags` prints all that was found and in what order, the words
  `[CHECK REFERENCES]`, the order of the differences, the messages and the exit statuses.
- That each command replays every step in order, that `compare` gives both modules the same steps,
  and that `--each-step` compares after each one.
- That words come through the store unchanged: that an amendment stores all of its texts, and that
  they're written out, kept and read back correctly. So this part of "a restored paragraph says what
  it said" isn't proved. That a text comes back with the right count of references is checked on
  every read.
- That a valid restoration is made at all, or an edition or a comparison. The proofs would let any of
  them stop the run with exit 3, even if no text was lost or damaged.
- For an amendment to a revision, that it keeps its words, which new paragraphs its references are to
  (its own, or those inserted since), and that they're marked where text has been struck since. So it's
  also only tested that `of` makes no difference to them straight after the circulation.
- The references that the older module is given for a restoration or an amendment to a revision.
- All of the Python.
- That the program doesn't crash. The proofs are about calls that end with an answer or a refusal.

src/model.tests has a plain model, which writes generated sessions in all six languages and predicts
all that `text`, `flags`, `compare` and `--each-step` print. Its translators swap references
freely, and each current translation has to read as it was meant or have both warnings. Its
delegates table amendments against any revision, and it predicts how each is converted or overtaken.
They restore paragraphs too, and restoring them all has to read as if none had been reworded. A
reference has to be flagged as taking in other text just if writing it afresh would change what it
covers. A paragraph that replaces a struck one has to leave the numbers as they were, or be refused.
src/main.tests also tries records with slips in them, and test/large.py runs the full-size treaty.
