# Amendments across six languages

A treaty's secretariat keeps the draft in Arabic, Chinese, English, French, Russian and Spanish while
delegates amend it. This command follows the amendments. It gives every language the same numbers,
keeps each cross-reference pointing at the same text, and says which translations are out of date.

It takes over those jobs from an older Python module, [legacy/drafting.py](legacy/drafting.py), whose
text store it still uses. Its main job is to apply the same amendments to both, and to list where the
two disagree.

## Running it
The command reads a *record*, which is a text file that holds the opening draft and then each step
that followed, in order. Every run replays the whole record, and saves nothing. This record is
[examples/short.txt](examples/short.txt):

    draft in en
    article 1
      Disputes are settled under paragraph {2.2}.
    article 2
      A Commission is established.
      It hears disputes.

    circulate Rev.1
    reword 2.1: A Commission of five members is established.
    split article 2 before paragraph 2
    translate 2.1 of Rev.1 into fr: Il est créé une Commission.

The draft is circulated to the translators as a *revision* named Rev.1. Delegates then reword a
paragraph and split its article, and a French translation of the earlier words arrives late.

To build the command and compare the two modules on that record, run these in the project's folder.
You need Stet, Python 3.11 or later and a C compiler. To use it elsewhere, copy the whole of out/.

    stet release -o out/amendments
    out/amendments compare examples/short.txt

The second prints:

    References that point to different places:
      1.1 en: reference 1 is {2.2} in the old module, and {3.1} in the new one
    Translations that only one considers current:
      2.1 fr: current only in the old module

The older module has left the reference behind, and has taken the late translation for a current one.
[examples/river.txt](examples/river.txt) is a longer record to try.

| Command | What it does |
|-|-|
| `compare RECORD` | It lists where the two modules disagree at the end. |
| `compare --each-step RECORD` | It also gives the step at which each disagreement began. |
| `text LANGUAGE RECORD` | It prints the amended draft in `ar`, `en`, `es`, `fr`, `ru` or `zh`. A paragraph may be marked `[OUTDATED]`, `[NOT TRANSLATED]` or `[CHECK REFERENCES]`. |
| `flags RECORD` | It lists the references and translations that someone has to look at. |

The command exits with 1 if `compare` or `flags` lists anything, and with 2 if the command line or the
record is refused. It exits with 3 if Python gave back a damaged text or the output was lost, and with
101 if the run crashed, as when its Python is killed.

## Writing a record
A record is in UTF-8. Its first line names the original language, and the opening articles follow.
Each paragraph is one indented line, and those of one article must all have the same indent. Blank lines
are skipped, and so are comments, which begin with a `#` that isn't indented. These steps can follow:

| Step | What it does |
|-|-|
| `insert article 2` | It adds an article, whose paragraphs are indented below it. |
| `insert paragraph 2.1: TEXT` | It adds a paragraph. |
| `reword 2.1: TEXT` | It gives a paragraph a new *wording*, which outdates its translations. |
| `restore 2.1 from Rev.1` | It rewords today's 2.1 to the text that it had in Rev.1, whatever its number was there. |
| `split article 2 before paragraph 3` | It begins a new article at that paragraph. |
| `merge articles 2 and 3` | It joins an article to the one before it. |
| `strike article 2` | It removes an article. |
| `strike paragraph 2.1` | It removes a paragraph, and the article too if that was its only one. |
| `circulate Rev.1` | It names the draft as it stands. |
| `translate 2.1 of Rev.1 into fr: TEXT` | It files a translation, in that revision's numbers and with the references that its original had there. |

**References.** A reference is written `{3.2}` for a paragraph, or `{3}` or `{3, 5}` for whole
articles. An amendment's own number is read in the draft as it stood before, and its references in the
draft as it stands after. A reference to deleted text comes to read `{struck}`, or `{3, struck}` if some
of its articles remain. `flags` lists those, and any that takes in other text after a merger.

**Amendments to a revision.** Any of the first eight steps can be entered in the numbers that the
delegates used, as in `reword 3.1 of Rev.1: TEXT` or `strike article 2 of Rev.1`. It then acts on the
same text, wherever that now stands. If a step since then clashes with it, the amendment is *overtaken*
and the run stops. Settle the clash, and enter the result without `of`.

**Translations in doubt.** After a merger, two references can read the same, so the record can't say
which of them a translator put first. If they later read differently, the translation is *in doubt*, and
`text` and `flags` warn of it. To clear that, enter it again from a revision in which they differ.

[NOTES.md](NOTES.md) has the finer rules, such as just when an amendment is overtaken.

## Where the older module goes wrong
It stores paragraphs by number, and shifts the references when numbers move up or down.
- A reference to deleted text keeps its number, and so points to whatever comes to stand there.
- It doesn't understand `{3, struck}`, and never renumbers a reference that's written that way.
- A reference to a paragraph that a split or a merger moves to another article is left behind. So is
  one to the second of two merged articles, and one to a split article keeps only the first part.
- Whatever translation arrives becomes the current one, under the number that it bears, even if that
  number now belongs to another paragraph or to none.

## Limits
These slips in a record aren't refused:
- A line that's wrapped at the same indent makes a new paragraph. Only plain spaces and tabs are indent,
  so the same goes for a line that's indented further with no-break or ideographic spaces.
- Under a commented-out heading, paragraphs with the same indent join the article just above.
- A last line that's cut short is taken as it stands.
- An insertion that's entered twice is made twice, and a repeated `restore` outdates the translations again.
- A translation replaces the last one of that wording, even if it's from an older revision or its number
  was mistyped.

These results may not be what the delegates meant:
- Insertions at one place of a revision may not keep their order once that place has been struck or
  split, and nothing warns of it.
- After a merger, a paragraph that's tabled for an article may be left out of references to that article.
  One that's inserted where the two articles meet goes with the first of them, and not with the second.
- The program can't tell whether a translator really swapped two references. It warns of a right
  translation in doubt just as of a wrong one, so someone has to read it.

With 320 articles in six languages and 1,300 amendments, `text` and `flags` take under a second, and
`compare` takes 10 to 20 seconds. `--each-step` takes five to ten minutes, or more with many translations.
It may run for minutes before it reaches a mistake, so run `flags` first.

## What's proved
`stet prove` proves these rules of the Stet code, for every draft and every step. Apart from the last,
they cover what happens after a step has been read from the record, and before anything is printed.

- A step is refused just when it's overtaken, or has one of the mistakes that NOTES.md lists under
  "Refusals". A refused step changes nothing, and a mistake is never called overtaken.
- Every language has each paragraph that stands, in order and under the same number. An amendment acts
  at the place that it names, reorders nothing, and removes just what it strikes out.
- A new text has just the references that were written, and its translations share them. Each follows
  its text through every later step. It reads `{struck}` exactly when all of that text is struck out, and
  never comes back from that.
- Once it's in the draft, a reference to whole articles gains inserted paragraphs, is marked as partly
  struck, and is found to take in other text just when NOTES.md says.
- An amendment to a revision acts where NOTES.md says, and never rewords or strikes a wording that the
  revision didn't have. Of that revision's paragraphs, its references are to just those that it cited.
- A restored paragraph gets the words that the store gives for its earlier text, and that text's
  references. No number, revision or other paragraph changes.
- A translation of the present wording is current at once. One of an earlier wording never is, and never
  displaces one that is. Only a rewording or a restoration outdates translations, and it does so for good.
- A translation is found to be in doubt exactly when it's current, and two of its references read the
  same in the revision that it was made from and don't now.
- Each text has a place of its own in the store, so a late translation can't overwrite a newer wording's.
- In all six languages, the comparison finds each of these once, and nothing else: a text that only one
  module has as current, two current texts with different words, a reference that differs where the words
  are the same, and a number that only the older module has. After a step, `--each-step` picks just the
  differences about something on which the two had agreed before it.
- Reading a text fails if it has a full-width brace, or one of the three warnings that `text` prints.
  That's also checked whenever a text is made.

## What's only tested
- Reading the record and the older module's texts is otherwise only tested. So is all printing, with its
  order, its messages and the exit statuses.
- It's only tested that each command replays every step in order, that `compare` gives both modules the
  same steps with the right references, and that `--each-step` compares after each one.
- It's only tested that words go through the store unchanged, and so that a restored paragraph says what
  it said. The proofs would let a restoration, `text` or `compare` stop with exit 3 though nothing was lost.
- For an amendment to a revision, it's only tested that it keeps its words, that its references take in
  the right new paragraphs, and that they're marked where text has been struck since.
- All of the Python is only tested, and so is the absence of crashes.

`stet test --thorough --scripts` runs the tests. Those in src/commands/ run the commands on written records.
Those in src/sessions/ generate records in all six languages, and check all that's printed against the
plain model in src/model/. test/large.py runs the built program on full-size treaties.
