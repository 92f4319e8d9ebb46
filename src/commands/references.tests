// References to whole articles, as the commands print and flag them.
import server/scenarios
import ../main { printed, record_of, refused, run_on, with_tool }

const navigation = "Navigation is free."
const reports = "Each Party shall report."
const commission = "A Commission is established."
const no_reservation = `No reservation may be made to articles {2, 3}.`

test "a reference that loses one of its articles reads as partly struck" with scenarios {
  step = each("strike article 2", "strike paragraph 2.1")
  with_tool(() => {
    record = record_of([[no_reservation], [navigation], [reports], [commission]], [step])
    expect run_on("text en", record) == printed(0, [
      "Article 1",
      `  1.1 No reservation may be made to articles {2, struck}.`,
      "",
      "Article 2",
      "  2.1 Each Party shall report.",
      "",
      "Article 3",
      "  3.1 A Commission is established.",
    ])
  })
}

test "flags tells a partly struck reference from a wholly struck one" with scenarios {
  with_tool(() => {
    record = record_of(
      [
        [`See articles {2, 3, 4}, article {2}, article {4} and articles {2, 3}.`],
        [navigation],
        [reports],
        [commission, "It meets every year."],
      ],
      ["strike article 2", "strike paragraph 2.1", "strike paragraph 2.2"],
    )

    expect run_on("flags", record) == printed(1, [
      "1.1: reference 1 is partly to deleted text",
      "1.1: reference 2 is to deleted text",
      "1.1: reference 4 is to deleted text",
      "1.1: not translated into ar, es, fr, ru, zh",
      "2.1: not translated into ar, es, fr, ru, zh",
    ])
  })
}

test "compare lists a partly struck reference in each language that has it" with scenarios {
  with_tool(() => {
    record = record_of(
      [[no_reservation], [navigation], [reports], [commission]],
      [
        "circulate Rev.1",
        `translate 1.1 of Rev.1 into fr: Aucune réserve aux articles {2, 3}.`,
        "strike article 2",
      ],
    )

    expect run_on("compare", record) == printed(1, [
      "References that point to different places:",
      `  1.1 en: reference 1 is {2} in the old module, and {2, struck} in the new one`,
      `  1.1 fr: reference 1 is {2} in the old module, and {2, struck} in the new one`,
    ])
  })
}

test "a translation gives the mark as its revision had it, and shows it as it is" with scenarios {
  with_tool(() => {
    record = record_of(
      [[no_reservation, `The Commission reviews articles {2, 3}.`], [navigation], [reports]],
      [
        "circulate Rev.1",
        "strike article 2",
        "circulate Rev.2",
        "insert article 2\n  Each Party shall monitor the water.",
        `reword 1.2: The Commission reviews article {3}.`,
        `translate 1.1 of Rev.2 into fr: Aucune réserve aux articles {2, struck}.`,
        `translate 1.2 of Rev.1 into fr: La Commission examine les articles {2, 3}.`,
      ],
    )

    expect run_on("text fr", record) == printed(0, [
      "Article 1",
      `  1.1 Aucune réserve aux articles {3, struck}.`,
      `  1.2 [OUTDATED] La Commission examine les articles {3, struck}.`,
      "",
      "Article 2",
      "  2.1 [NOT TRANSLATED]",
      "",
      "Article 3",
      "  3.1 [NOT TRANSLATED]",
    ])
    expect run_on("text en", record).stdout.contains(`1.2 The Commission reviews article {3}.`)
  })
}

test "a translation that leaves out its revision's mark is refused" with scenarios {
  with_tool(() => {
    record = record_of(
      [[no_reservation], [navigation], [reports], [commission]],
      [
        "strike article 2",
        "circulate Rev.2",
        `translate 1.1 of Rev.2 into fr: Aucune réserve à l'article {2}.`,
      ],
    )

    expect run_on("text fr", record)
      == refused(12, `the translation has a reference to {2} that its original lacks`)
  })
}

test "the mark goes by the articles that a reference names at that moment" with scenarios {
  with_tool(() => {
    record = """
      draft in en
      article 1
        Article \{2} applies.
        Articles \{3, 4} apply.
        Articles \{2, 4} apply.
      article 2
        Navigation is free.
        No toll is charged.
      article 3
        Each Party shall report.
      article 4
        A Commission is established.
      split article 2 before paragraph 2
      strike article 3
      merge articles 3 and 4
      strike paragraph 3.2
      """

    expect run_on("text en", record) == printed(0, [
      "Article 1",
      `  1.1 Article {2, struck} applies.`,
      `  1.2 Articles {3} apply.`,
      `  1.3 Articles {2, struck} apply.`,
      "",
      "Article 2",
      "  2.1 Navigation is free.",
      "",
      "Article 3",
      "  3.1 Each Party shall report.",
    ])
  })
}

test "a reference covers the paragraphs added to its article, even in a late translation"
    with scenarios {
  with_tool(() => {
    record = record_of(
      [
        [`Disputes under article {2} or article {3} go to the Commission.`],
        [navigation],
        [reports],
      ],
      [
        "circulate Rev.1",
        "insert paragraph 2.2: Navigation is open to all Parties.",
        "strike paragraph 2.1",
        "insert paragraph 3.2: Reports are public.",
        "split article 3 before paragraph 2",
        `translate 1.1 of Rev.1 into fr: Les différends relevant de l'article {2} ou de l'article {3} vont à la Commission.`,
      ],
    )

    expect run_on("text fr", record) == printed(0, [
      "Article 1",
      `  1.1 Les différends relevant de l'article {2} ou de l'article {3, 4} vont à la Commission.`,
      "",
      "Article 2",
      "  2.1 [NOT TRANSLATED]",
      "",
      "Article 3",
      "  3.1 [NOT TRANSLATED]",
      "",
      "Article 4",
      "  4.1 [NOT TRANSLATED]",
    ])
  })
}

test "an added paragraph goes with the one before it, or after it if it's first" with scenarios {
  with_tool(() => {
    record = record_of(
      [[`See article {2}, article {3} and paragraph {2.1}.`], [navigation], [reports]],
      [
        "merge articles 2 and 3",
        "insert paragraph 2.1: The river is open.",
        "insert paragraph 2.3: No toll is charged.",
        "split article 2 before paragraph 2",
        "split article 3 before paragraph 2",
        "split article 4 before paragraph 2",
      ],
    )

    expect run_on("text en", record) == printed(0, [
      "Article 1",
      `  1.1 See article {2, 3, 4}, article {5} and paragraph {3.1}.`,
      "",
      "Article 2",
      "  2.1 The river is open.",
      "",
      "Article 3",
      "  3.1 Navigation is free.",
      "",
      "Article 4",
      "  4.1 No toll is charged.",
      "",
      "Article 5",
      "  5.1 Each Party shall report.",
    ])
  })
}

test "flags lists a reference that takes in other text, after any line about deleted text"
    with scenarios {
  with_tool(() => {
    record = record_of(
      [
        [`See article {2}, articles {2, 3}, paragraph {3.1}, articles {3, 4} and article {5}.`],
        [navigation],
        [reports],
        [commission],
        ["Disputes."],
      ],
      [
        "circulate Rev.1",
        `translate 1.1 of Rev.1 into fr: Voir {2}, {2, 3}, {3.1}, {3, 4} et {5}.`,
        "strike article 4",
        "merge articles 2 and 3",
        `reword 3.1: Disputes under article {2}.`,
      ],
    )

    expect run_on("flags", record) == printed(1, [
      "1.1: reference 1 takes in other text after a merger",
      "1.1: reference 4 is partly to deleted text",
      "1.1: reference 4 takes in other text after a merger",
      "1.1: not translated into ar, es, ru, zh",
      "2.1: not translated into ar, es, fr, ru, zh",
      "2.2: not translated into ar, es, fr, ru, zh",
      "3.1: not translated into ar, es, fr, ru, zh",
    ])
  })
}

test "whether a reference takes in other text goes by the draft as it now stands" with scenarios {
  with_tool(() => {
    record = record_of(
      [[`See articles {2} and {4}.`], [navigation], [reports], [commission], ["Disputes."]],
      [
        "circulate Rev.1",
        "merge articles 4 and 5",
        "insert paragraph 4.2: Yearly reports.",
        "strike paragraph 4.3",
        "merge articles 2 and 3",
        "split article 2 before paragraph 2",
        "merge articles 1 and 2",
        `reword 3.1 of Rev.1: Fees under article {2}.`,
        "split article 1 before paragraph 2",
        "merge articles 2 and 3",
      ],
    )

    expect run_on("flags", record) == printed(1, [
      "1.1: reference 1 takes in other text after a merger",
      "1.1: not translated into ar, es, fr, ru, zh",
      "2.1: not translated into ar, es, fr, ru, zh",
      "2.2: reference 1 takes in other text after a merger",
      "2.2: not translated into ar, es, fr, ru, zh",
      "3.1: not translated into ar, es, fr, ru, zh",
      "3.2: not translated into ar, es, fr, ru, zh",
    ])
  })
}
