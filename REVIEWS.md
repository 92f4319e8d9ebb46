# Reviews

## 2027-01-07, after `restore` was added
**No bug found.**

### What I tried
- I wrote a model of my own, which isn't committed, and ran 8,500 random records through the built
  program. They had every kind of step, with and without `of`, and about 12,000 restorations. `text`,
  `flags`, `compare` and `--each-step` agreed with it every time, and so did the line of each refusal
  that I sampled, and whether it was called overtaken. All 32 given examples pass.
- Odd records: huge numbers, revisions named `of` and `from`, stray colons and indents, invisible
  characters, text that looks like a step or a warning, an empty draft, and lines entered twice.
- Files: a link, a pipe, a folder, UTF-16, bad UTF-8, a full disk, the C locale, another drafting.py in
  the working folder, and killing the Python during a run.
- Size: with 320 articles, 1,280 amendments to 321 revisions and references to 40 articles each,
  `text` and `flags` take 0.5 s and `compare` 13 s. With 3,200 articles, `text` and `flags` take 2 s.
  Paragraphs of 40 MB, or with 5,000 references, work too. I didn't time `--each-step` at full size.

### For the owner to decide
Each of these follows a written rule, so none is counted as a bug. Each could still hurt, worst first.

1. **A merger changes what a reference says, with no flag.** 1.1 says "No reservation to article {2}".
   After `merge articles 2 and 3` it still reads `{2}`, so a reader takes it to include the former
   article 3. Neither `flags` nor `compare` lists it. And if it said `{2, 3}`, then striking all of the
   former article 3 after the merger leaves `{2}`, with no mark. Should `flags` list these?
2. **Insertions to a revision can come out in the wrong order, with no warning.** R has 1.1 A, 1.2 B
   and 1.3 C. These steps print "After B" ahead of "Before B". With the strike entered last, they don't.

       strike paragraph 1.2 of R
       insert paragraph 1.3 of R: After B.
       insert paragraph 1.2 of R: Before B.

   Nor do insertions at one place always keep their order, as README.md says they do. If R has just
   1.1, these steps give 1.2 Second and 2.1 First, since a paragraph stays with its own article.

       insert paragraph 1.2 of R: First.
       split article 1 before paragraph 2
       insert paragraph 1.2 of R: Second.

3. **A paragraph that's tabled for an article can be left out of references to that article.** In R,
   1.1 cites `{2}`, and article 2 is "Duty". These steps leave New as 3.1 and Duty as 4.1. The
   reference reads `{4}`, unflagged, where the delegates may expect `{3, 4}`.

       insert article 2
         Other.
       merge articles 2 and 3
       insert paragraph 2.1 of R: New.
       split article 2 before paragraph 2
       split article 3 before paragraph 2

4. **A slip in the record can become treaty text.** Under an article's paragraphs, `strike article 2`
   with a space ahead of it is printed as a paragraph, and nothing is struck. If an `insert article`
   heading is commented out, its paragraphs join the article whose text is just above. An insertion
   with `of` that's entered twice is made twice. Each exits with 0.
5. **A late translation can replace a corrected one.** If 1.1 has the same wording in R and in the
   later S, then `translate 1.1 of R` replaces the text from `translate 1.1 of S`, and counts as current.
6. **A restoration that changes no words still outdates the translations.** Reword 1.1, restore it from
   R, circulate and translate it, and enter `restore 1.1 from R` again by mistake. It's accepted, and
   the new translations are all outdated. `flags` does list them. Should it be refused?
