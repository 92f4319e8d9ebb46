# Reviews

## 2027-01-07, after `restore` was added
**No bug found.**

### What I tried
- I wrote a model of my own, which isn't committed, and ran 8,500 random records through the built
  program. They had every kind of step, with and without `of`, and about 12,000 restorations. `text`,
  `flags`, `compare` and `--each-step` agreed with it every time, and so did the line of each refusal
  that I sampled, and whether it was called overtaken. All 32 given examples pass.
- Odd records: huge numbers, revisions named `of` and `from`, stray colons and indents, invisible
  characters, text that looks like a step or a warning, an empty draft, and lines entered twice.
- Files: a link, a pipe, a folder, UTF-16, bad UTF-8, a full disk, the C locale, another drafting.py in
  the working folder, and killing the Python during a run.
- Size: with 320 articles, 1,280 amendments to 321 revisions and references to 40 articles each,
  `text` and `flags` take 0.5 s and `compare` 13 s. With 3,200 articles, `text` and `flags` take 2 s.
  Paragraphs of 40 MB, or with 5,000 references, work too. I didn't time `--each-step` at full size.

### For the owner to decide
Each of these follows a written rule, so none is counted as a bug. Each could still hurt, worst first.

1. **A merger changes what a reference says, with no flag.** 1.1 says "No reservation to article {2}".
   After `merge articles 2 and 3` it still reads `{2}`, so a reader takes it to include the former
   article 3. Neither `flags` nor `compare` lists it. And if it said `{2, 3}`, then striking all of the
   former article 3 after the merger leaves `{2}`, with no mark. Should `flags` list these?
2. **Insertions to a revision can come out in the wrong order, with no warning.** R has 1.1 A, 1.2 B
   and 1.3 C. These steps print "After B" ahead of "Before B". With the strike entered last, they don't.

       strike paragraph 1.2 of R
       insert paragraph 1.3 of R: After B.
       insert paragraph 1.2 of R: Before B.

   Nor do insertions at one place always keep their order, as README.md says they do. If R has just
   1.1, these steps give 1.2 Second and 2.1 First, since a paragraph stays with its own article.

       insert paragraph 1.2 of R: First.
       split article 1 before paragraph 2
       insert paragraph 1.2 of R: Second.

3. **A paragraph that's tabled for an article can be left out of references to that article.** In R,
   1.1 cites `{2}`, and article 2 is "Duty". These steps leave New as 3.1 and Duty as 4.1. The
   reference reads `{4}`, unflagged, where the delegates may expect `{3, 4}`.

       insert article 2
         Other.
       merge articles 2 and 3
       insert paragraph 2.1 of R: New.
       split article 2 before paragraph 2
       split article 3 before paragraph 2

4. **A slip in the record can become treaty text.** Under an article's paragraphs, `strike article 2`
   with a space ahead of it is printed as a paragraph, and nothing is struck. If an `insert article`
   heading is commented out, its paragraphs join the article whose text is just above. An insertion
   with `of` that's entered twice is made twice. Each exits with 0.
5. **A late translation can replace a corrected one.** If 1.1 has the same wording in R and in the
   later S, then `translate 1.1 of R` replaces the text from `translate 1.1 of S`, and counts as current.
6. **A restoration that changes no words still outdates the translations.** Reword 1.1, restore it from
   R, circulate and translate it, and enter `restore 1.1 from R` again by mistake. It's accepted, and
   the new translations are all outdated. `flags` does list them. Should it be refused?

## 2027-01-07, a second review of the same code
**No bug found.** I looked where the review above didn't, and didn't repeat its random records.

### What I tried
- The release, built as README.md says, and moved to a folder with spaces and accents in its name. On
  examples/river.txt it prints the same as the plain build.
- The command line and its surroundings: wrong arguments, odd file names, an empty or misleading Python
  environment, closed streams, a link to the program, 24 runs at once, and its output as its record.
- examples/river.txt cut short at every byte. It never crashed, and a refusal printed no results.
- Text as Arabic and Chinese keyboards give it, two records joined, a merge conflict in a record, and
  translations that only the older module keeps, followed through later steps.
- `--each-step` with 320 articles and about 1,300 amendments. It takes 6 minutes, and nearly 10 if each
  paragraph cites a paragraph and three articles, with other runs on the machine. See case 12.
- Other shapes. With 53,000 translations, or references to 319 articles, `text` and `flags` take under
  a second and `compare` 22 s. With 5,000 revisions of one paragraph, each takes 0.2 s at most. With one
  article of 2,000 paragraphs that all cite it, each takes 3 to 9 s.

### For the owner to decide
These are besides the six above, which are still open. None is counted as a bug, since each follows a
written rule or starts from a slip in the record. Worst first:

7. **Replacing an article's only paragraph puts the new one in the next article.** Article 1 is "Old
   duty" and article 2 is "Disputes". These steps print one article, with 1.1 New duty and 1.2
   Disputes, because the strike takes the article with it. A reference to the Disputes article now
   covers the new duty too, and neither `flags` nor `compare` lists it. With `of`, the second step is
   refused as overtaken. Should striking an only paragraph have to be written `strike article`?

       strike paragraph 1.1
       insert paragraph 1.1: New duty.

8. **A mistyped number overwrites another paragraph's translation.** 1.1 and 1.2 are translated, and
   neither has references. 1.2 is reworded, and its new French is entered as `translate 1.1 of S`. That
   replaces 1.1's French, and counts as current. `flags` still asks for 1.2, but once that's entered,
   `flags` and `compare` both exit with 0, and the French has 1.2's text twice. Should replacing a
   current translation be listed?
9. **A reference in full-width braces is plain text.** In a Chinese original, `见第｛2｝条` isn't
   renumbered, and after `strike article 2` it names the former article 3, unflagged. A Chinese input
   method can give those braces. `{1，2}` and `{٢}` are refused. Should `｛2｝` be refused too?
10. **Ordinary editing can change the treaty without a warning.** A long paragraph that's wrapped onto a
    second indented line becomes two, even if that line is indented further, so `{1.2}` can point to
    the second half of 1.1. A last line that's cut short is taken as it stands, though it has no line
    end: `strike article 12` cut to `strike article 1` strikes article 1. Each exits with 0.
11. **A warning that's pasted back in counts as a current translation.** After a rewording, enter
    `translate 1.1 of S into fr: [OUTDATED] Elles peuvent pêcher.`, as copied from `text fr`. `text`
    prints just what it did before, but `flags` no longer lists the French. The same goes for
    `[NOT TRANSLATED]`. Should a text that begins with one of the program's warnings be refused?
12. **`--each-step` can take longer than the ten minutes that were accepted, and can waste them.** Each
    translation is a step, so the full-size treaty takes nearly 13 minutes if it's translated three
    times. And with `strike article 999` as the last line of the 6-minute record, it ran for those 6
    minutes and then printed only that mistake, which `text` finds in 0.1 s.
