// Putting a paragraph back to a revision's text.
import server/scenarios
import ../main { printed, record_of, refused, run_on, stopped, with_tool }
import ../text_store { TextStores }

const six_months = "Each Party shall give notice within six months."

// The steps that follow these articles begin at line 9.
const convention: List<List<Text>> = [
  ["This Convention applies to the river."],
  [six_months, "The notice shall be in writing."],
  ["Disputes go to arbitration."],
]

test "a paragraph is restored to a revision's text, and no other changes" with scenarios {
  with_tool(() => {
    notice = `Each Party shall give notice within six months of any works under article {1}.`
    articles: List<List<Text>> = [convention[0], [notice, convention[1][1]], convention[2]]
    record = record_of(articles, [
      "circulate Rev.1",
      "reword 2.1: Each Party shall give notice within three months.",
      "reword 2.1: Each Party may give notice.",
      "reword 2.2: The notice shall be public.",
      "restore 2.1 from Rev.1",
    ])

    expect run_on("text en", record) == printed(0, [
      "Article 1",
      "  1.1 This Convention applies to the river.",
      "",
      "Article 2",
      "  2.1 {notice}",
      "  2.2 The notice shall be public.",
      "",
      "Article 3",
      "  3.1 Disputes go to arbitration.",
    ])
  })
}

test "a restored paragraph gets its own text, whatever its number was" with scenarios {
  with_tool(() => {
    record = record_of(convention, [
      "circulate Rev.1",
      "reword 2.2: The notice shall be public.",
      `reword 3.1: Disputes about paragraph {2.2} go to arbitration.`,
      "insert article 1\n  Definitions.",
      "split article 3 before paragraph 2",
      "restore 4.1 from Rev.1",
    ])

    expect run_on("text en", record) == printed(0, [
      "Article 1",
      "  1.1 Definitions.",
      "",
      "Article 2",
      "  2.1 This Convention applies to the river.",
      "",
      "Article 3",
      "  3.1 {six_months}",
      "",
      "Article 4",
      "  4.1 The notice shall be in writing.",
      "",
      "Article 5",
      `  5.1 Disputes about paragraph {4.1} go to arbitration.`,
    ])
  })
}

test "a paragraph can be restored more than once, and from any revision" with scenarios {
  with_tool(() => {
    record = record_of(convention, [
      "circulate Rev.1",
      "reword 3.1: Disputes go to the Court.",
      "circulate Rev.2",
      "restore 3.1 from Rev.1",
      "circulate Rev.3",
      "restore 3.1 from Rev.2",
      "reword 1.1: This Convention applies to the basin.",
      "restore 1.1 from Rev.3",
    ])

    expect run_on("text en", record) == printed(0, [
      "Article 1",
      "  1.1 This Convention applies to the river.",
      "",
      "Article 2",
      "  2.1 {six_months}",
      "  2.2 The notice shall be in writing.",
      "",
      "Article 3",
      "  3.1 Disputes go to the Court.",
    ])
  })
}

test "compare gives the old module a restoration as a rewording" with scenarios {
  with_tool(() => {
    record = record_of(convention, [
      "circulate Rev.1",
      "reword 2.2: The notice shall be public.",
      `reword 3.1: Disputes about paragraph {2.2} go to arbitration.`,
      "split article 2 before paragraph 2",
      "restore 3.1 from Rev.1",
    ])

    expect run_on("compare", record) == printed(1, [
      "References that point to different places:",
      `  4.1 en: reference 1 is {2.2} in the old module, and {3.1} in the new one`,
    ])
  })
}

test "a restored paragraph's references are flagged, and its translations outdated" with scenarios {
  with_tool(() => {
    record = record_of(
      [[`See article {2} and paragraph {4.1}.`], ["Duty."], ["Fees."], ["Reports."]],
      [
        "circulate Rev.1",
        `translate 1.1 of Rev.1 into fr: Voir l'article {2} et le paragraphe {4.1}.`,
        "reword 1.1: No reference.",
        "merge articles 2 and 3",
        "strike article 3",
        "restore 1.1 from Rev.1",
      ],
    )

    expect run_on("flags", record) == printed(1, [
      "1.1: reference 1 takes in other text after a merger",
      "1.1: reference 2 is to deleted text",
      "1.1: outdated in fr",
      "1.1: not translated into ar, es, ru, zh",
      "2.1: not translated into ar, es, fr, ru, zh",
      "2.2: not translated into ar, es, fr, ru, zh",
    ])
  })
}

test "a mistake in a restoration stops the run, with its line" with scenarios {
  (steps, line, message) = each(
    ("restore 2.3 from Rev.1", 10, "there's no paragraph 2.3"),
    ("restore 2.2 from Rev.2", 10, "Rev.2 hasn't been circulated"),
    (
      "insert paragraph 2.2: The notice shall give reasons.\n"
        + "reword 2.2: The notice may give reasons.\nrestore 2.2 from Rev.1",
      12,
      "paragraph 2.2 wasn't in Rev.1",
    ),
    (
      "reword 2.1: Each Party may give notice.\nrestore 2.2 from Rev.1",
      11,
      "paragraph 2.2 hasn't been reworded or restored since Rev.1",
    ),
  )

  with_tool(() => {
    expect run_on("text en", record_of(convention, ["circulate Rev.1", steps]))
      == refused(line, message)
  })
}

const court = "reword 3.1: Disputes go to the Court."

test "a restoration can be entered in a revision's numbers" with scenarios {
  with_tool(() => {
    record = record_of(convention, [
      "circulate Rev.1",
      court,
      "strike article 1",
      "circulate Rev.2",
      "merge articles 1 and 2 of Rev.2",
      "restore 2.1 from Rev.1 of Rev.2",
    ])

    expect run_on("text en", record) == printed(0, [
      "Article 1",
      "  1.1 {six_months}",
      "  1.2 The notice shall be in writing.",
      "  1.3 Disputes go to arbitration.",
    ])
  })
}

test "--each-step follows a restoration that's entered in a revision's numbers" with scenarios {
  with_tool(() => {
    record = record_of(
      [[`Disputes under paragraph {2.2}.`], ["Duty.", "Exception."]],
      [
        "circulate Rev.1",
        "reword 1.1: Disputes go to the Court.",
        "circulate Rev.2",
        "insert article 1\n  Definitions.",
        "restore 1.1 from Rev.1 of Rev.2",
        `translate 1.1 of Rev.1 into es: Controversias del párrafo {2.2}.`,
        "split article 2 before paragraph 2 of Rev.2",
      ],
    )

    expect run_on("compare --each-step", record) == printed(1, [
      "After line 13, translate 1.1 of Rev.1 into es:",
      "  1.1 es: current only in the old module",
      "After line 14, split article 2 before paragraph 2 of Rev.2:",
      `  2.1 en: reference 1 is {3.2} in the old module, and {4.1} in the new one`,
      "References that point to different places:",
      `  2.1 en: reference 1 is {3.2} in the old module, and {4.1} in the new one`,
      "Translations that only one considers current:",
      "  1.1 es: current only in the old module",
    ])
  })
}

test "a restoration can't go back to a later revision than its own" with scenarios {
  with_tool(() => {
    record = record_of(
      [["Duty."]],
      [
        "circulate Rev.1",
        "reword 1.1: Wider duty.",
        "circulate Rev.2",
        "restore 1.1 from Rev.2 of Rev.1",
      ],
    )

    expect run_on("text en", record) == refused(7, "Rev.2 hasn't been circulated")
  })
}

test "a restoration is overtaken, and overtakes, as a rewording is and does" with scenarios {
  restore = "restore 3.1 from Rev.1 of Rev.2"
  (first, second, change) = each(
    ("reword 3.1 of Rev.2: Disputes go to conciliation.", restore, "reworded"),
    ("strike article 3", restore, "struck out"),
    (restore, restore, "reworded"),
    (restore, "reword 3.1 of Rev.2: a", "reworded"),
    (restore, "strike article 3 of Rev.2", "reworded"),
    ("restore 3.1 from Rev.1", "strike paragraph 3.1 of Rev.1", "reworded"),
  )

  with_tool(() => {
    message = "the amendment is overtaken: the revision's paragraph 3.1 has been {change}"
    record = record_of(convention, ["circulate Rev.1", court, "circulate Rev.2", first, second])
    expect run_on("flags", record) == refused(13, message)
  })
}

test "a restoration's mistakes are judged as its revision was circulated" with scenarios {
  (step, message) = each(
    ("3.1 from Rev.1 of Rev.5", "Rev.5 hasn't been circulated"),
    ("4.1 from Rev.1 of Rev.2", "there's no paragraph 4.1"),
    ("3.1 from Rev.3 of Rev.2", "Rev.3 hasn't been circulated"),
    ("3.1 from Rev.4 of Rev.2", "Rev.4 hasn't been circulated"),
    ("3.2 from Rev.1 of Rev.2", "paragraph 3.2 wasn't in Rev.1"),
    ("1.1 from Rev.1 of Rev.2", "paragraph 1.1 hasn't been reworded or restored since Rev.1"),
    ("3.1 from Rev.2 of Rev.2", "paragraph 3.1 hasn't been reworded or restored since Rev.2"),
  )

  with_tool(() => {
    record = record_of(convention, [
      "circulate Rev.1",
      court,
      "insert paragraph 3.2: a",
      "circulate Rev.2",
      "circulate Rev.3",
      "reword 1.1: b",
      "reword 3.1: c",
      "split article 3 before paragraph 2",
      "reword 4.1: d",
      "circulate Rev.4",
      "restore {step}",
    ])

    expect run_on("text en", record) == refused(19, message)
  })
}

test "a text that Python has lost can't be restored, and stops the run with 3" with scenarios {
  with_tool(() => {
    TextStores.get.answer_next(none)
    record = record_of(convention, ["circulate Rev.1", "reword 1.1: a", "restore 1.1 from Rev.1"])
    expect run_on("flags", record)
      == stopped(3, "the text store lost paragraph 0, wording 1, in en")
  })
}
