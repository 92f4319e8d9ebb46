// Amendments that are entered in a revision's numbers.
import server/scenarios
import ../main { printed, record_of, refused, run_on, with_tool }

test "amendments to a revision are made in today's numbers" with scenarios {
  with_tool(() => {
    record = """
      draft in en
      article 1
        Scope.
      article 2
        Duty.
        Exception.
      article 3
        Disputes.
      circulate Rev.1
      insert article 1 of Rev.1
        Definitions, for article \{3}.
      split article 2 before paragraph 2 of Rev.1
      reword 3.1 of Rev.1: Disputes under paragraph \{2.2} or article \{2}.
      strike article 1 of Rev.1
      """

    expect run_on("text en", record) == printed(0, [
      "Article 1",
      `  1.1 Definitions, for article {2, 3}.`,
      "",
      "Article 2",
      "  2.1 Duty.",
      "",
      "Article 3",
      "  3.1 Exception.",
      "",
      "Article 4",
      `  4.1 Disputes under paragraph {3.1} or article {2, 3}.`,
    ])
  })
}

test "insertions at one place of a revision keep the order in which they're entered"
    with scenarios {
  with_tool(() => {
    record = """
      draft in en
      article 1
        A.
        B.
        C.
      article 2
        D.
      article 3
        E.
      circulate Rev.1
      insert paragraph 1.2 of Rev.1: First after A.
      split article 1 before paragraph 2 of Rev.1
      insert paragraph 1.2 of Rev.1: Second after A, see \{1.3}.
      strike paragraph 1.3 of Rev.1
      insert paragraph 1.4 of Rev.1: After C.
      strike article 2 of Rev.1
      insert article 2 of Rev.1
        In place of D, see \{2.2} and \{4}.
        More.
      circulate Rev.2
      insert article 2 of Rev.1
        Another.
      insert paragraph 4.1 of Rev.2: Before E.
      """

    expect run_on("text en", record) == printed(0, [
      "Article 1",
      "  1.1 A.",
      "  1.2 First after A.",
      `  1.3 Second after A, see {2.1}.`,
      "",
      "Article 2",
      "  2.1 B.",
      "  2.2 After C.",
      "",
      "Article 3",
      `  3.1 In place of D, see {3.2} and {5}.`,
      "  3.2 More.",
      "",
      "Article 4",
      "  4.1 Another.",
      "",
      "Article 5",
      "  5.1 Before E.",
      "  5.2 E.",
    ])
  })
}

test "an amendment's references follow the steps taken since its revision" with scenarios {
  with_tool(() => {
    record = """
      draft in en
      article 1
        Old words.
      article 2
        A.
      article 3
        B.
      article 4
        C.
      circulate Rev.1
      insert paragraph 2.2: After A.
      strike paragraph 2.1
      strike article 3
      reword 1.1 of Rev.1: See \{2}, \{2.1}, \{3}, \{3, 4} and \{4.1}.
      """

    expect run_on("text en", record) == printed(0, [
      "Article 1",
      `  1.1 See {2}, {struck}, {struck}, {3, struck} and {3.1}.`,
      "",
      "Article 2",
      "  2.1 After A.",
      "",
      "Article 3",
      "  3.1 C.",
    ])
  })
}

test "an amendment to a revision outdates translations, and its references are flagged"
    with scenarios {
  with_tool(() => {
    record = """
      draft in en
      article 1
        Old words.
      article 2
        A.
      article 3
        B.
      article 4
        C.
      circulate Rev.1
      translate 1.1 of Rev.1 into fr: Anciens mots.
      merge articles 2 and 3 of Rev.1
      merge articles 3 and 4 of Rev.1
      strike paragraph 2.1 of Rev.1
      strike paragraph 3.1 of Rev.1
      reword 1.1 of Rev.1: See \{2, 4} and \{3}.
      circulate Rev.2
      translate 1.1 of Rev.2 into es: Véanse \{2} y \{struck}.
      translate 1.1 of Rev.1 into ru: Старые слова.
      """

    expect run_on("flags", record) == printed(1, [
      "1.1: reference 2 is to deleted text",
      "1.1: outdated in fr, ru",
      "1.1: not translated into ar, zh",
      "2.1: not translated into ar, es, fr, ru, zh",
    ])
  })
}

test "compare gives the old module a converted amendment, and prints its heading as written"
    with scenarios {
  with_tool(() => {
    record = """
      draft in en
      article 1
        Old words.
      article 2
        A.
        B.
      circulate Rev.1
      insert article 1
        New.
      reword 1.1 of Rev.1: See \{2.2}.
      split article 2 before paragraph 2 of Rev.1
      """

    expect run_on("compare --each-step", record) == printed(1, [
      "After line 11, split article 2 before paragraph 2 of Rev.1:",
      `  2.1 en: reference 1 is {3.2} in the old module, and {4.1} in the new one`,
      "References that point to different places:",
      `  2.1 en: reference 1 is {3.2} in the old module, and {4.1} in the new one`,
    ])
  })
}

table Clash | steps: Str | line: Int | change: Str {
  reworded  | "reword 2.1 of Rev.1: They shall.\ninsert article 1 of Rev.1\n  Terms.\nreword 2.1 of Rev.1: They may." | 10 | "paragraph 2.1 has been reworded"
  enlarged  | "insert paragraph 2.2 of Rev.1: Exception.\nstrike article 2 of Rev.1" | 8 | "article 2 now has other paragraphs too"
  joined    | "merge articles 1 and 2 of Rev.1\ninsert paragraph 2.1 of Rev.1: Purpose." | 8 | "paragraphs 1.1 and 2.1 are now in one article"
}

test "an overtaken amendment stops the run, with its line and what has changed" with scenarios {
  clash = each(Clash.all)
  command = each("text en", "flags", "compare")
  with_tool(() => {
    message = "the amendment is overtaken: the revision's {clash.change}"
    record = record_of([["Scope."], ["Duty."]], ["circulate Rev.1", clash.steps])
    expect run_on(command, record) == refused(clash.line, message)
  })
}

test "a mistake in an amendment to a revision is never called overtaken" with scenarios {
  (step, message) = each(
    ("strike article 2 of Rev.2", "Rev.2 hasn't been circulated"),
    ("strike article 3 of Rev.1", "there's no article 3"),
    ("insert article 4 of Rev.1\n a", "article 4 would leave a gap in the numbers"),
    ("insert paragraph 2.3 of Rev.1: a", "paragraph 2.3 would leave a gap in the numbers"),
    ("split article 2 before paragraph 1 of Rev.1", "paragraph 2.1 already begins an article"),
    (`reword 2.1 of Rev.1: {3}`, `paragraph 2.1 cites {3}, which doesn't exist`),
  )

  with_tool(() => {
    since = "strike article 2\ninsert article 1\n a\ninsert article 1\n b"
    record = record_of([["Scope."], ["Duty."]], ["circulate Rev.1", since, step])
    expect run_on("text en", record) == refused(12, message)
  })
}
