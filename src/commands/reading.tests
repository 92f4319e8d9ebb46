// What in a record is taken for text, and what is refused before it can become text.
import server/scenarios
import ../main { printed, refused, run_on, with_tool }

test "an indented note is refused, and doesn't take a paragraph's number" with scenarios {
  command = each("text en", "flags", "compare")
  with_tool(() => {
    record = """
      draft in en
      article 1
        # ask the chair
        Water is shared.
        Costs are shared.
      article 2
        See paragraph \{1.2}.
      """

    expect run_on(command, record) == refused(3, "a comment must not be indented")
  })
}

test "a # later in a line, or after a step's colon, is text" with scenarios {
  with_tool(() => {
    record = """
      draft in en
      article 1
      # ask the chair
        Water is shared at gauge #4.
      insert paragraph 1.2: #5 is the spare gauge.
      """

    expect run_on("text en", record) == printed(0, [
      "Article 1",
      "  1.1 Water is shared at gauge #4.",
      "  1.2 #5 is the spare gauge.",
    ])
  })
}

const other_indent = "its indent differs from that of the article's first paragraph"

test "a wrapped line or a step with a stray space doesn't become a paragraph" with scenarios {
  slip = each("    and restore the river.", " strike article 2")
  command = each("text en", "flags", "compare")
  with_tool(() => {
    record = """
      draft in en
      article 1
        The Parties shall protect
      {slip}
        They shall report.
      article 2
        See paragraph \{1.2}.
      """

    expect run_on(command, record) == refused(4, other_indent)
  })
}

test "an outdated translation can't be pasted back with its warning" with scenarios {
  command = each("text fr", "flags", "compare")
  with_tool(() => {
    record = """
      draft in en
      article 1
        They may fish.
      circulate Rev.1
      translate 1.1 of Rev.1 into fr: Elles peuvent pêcher.
      reword 1.1: They may not fish.
      circulate Rev.2
      translate 1.1 of Rev.2 into fr: [OUTDATED] Elles peuvent pêcher.
      """

    expect run_on(command, record) == refused(8, "the warning [OUTDATED] can't be part of a text")
  })
}

test "a reference in full-width braces is refused" with scenarios {
  command = each("text zh", "flags", "compare")
  with_tool(() => {
    record = """
      draft in zh
      article 1
        见第\u{ff5b}2\u{ff5d}条。
      article 2
        航行自由。
      article 3
        兹设立委员会。
      strike article 2
      """

    expect run_on(command, record)
      == refused(3, "a brace is full-width, so it can't be read as a reference")
  })
}

test "comments may have warnings and braces, and each article its own indent" with scenarios {
  with_tool(() => {
    record = """
      draft in en
      # 1.1 was [OUTDATED] in French, and \u{ff5b}2\u{ff5d} was a slip.
      article 1
          The Parties [shall] [should] replace [outdated] gear.
      # ask the chair

          See article \{2}.
      article 2
      \tReports.
      \tDisputes.
      """

    expect run_on("text en", record) == printed(0, [
      "Article 1",
      "  1.1 The Parties [shall] [should] replace [outdated] gear.",
      `  1.2 See article {2}.`,
      "",
      "Article 2",
      "  2.1 Reports.",
      "  2.2 Disputes.",
    ])
  })
}

test "a record may have a byte-order mark and CR LF, and any original language" with scenarios {
  with_tool(() => {
    lines = [
      "\u{feff}draft in ar",
      "article 1",
      `  انظر المادة {2}.`,
      "article 2",
      "  الملاحة حرة.",
      "circulate Rev.1",
      `translate 1.1 of Rev.1 into ru: См. статью {2}.`,
      "insert article 2",
      "  تعاريف.",
    ]

    expect run_on("text ru", lines.join("\r\n") + "\r\n") == printed(0, [
      "Статья 1",
      `  1.1 См. статью {3}.`,
      "",
      "Статья 2",
      "  2.1 [NOT TRANSLATED]",
      "",
      "Статья 3",
      "  3.1 [NOT TRANSLATED]",
    ])
  })
}

test "only plain spaces and tabs are indent" with scenarios {
  with_tool(() => {
    record = "draft in zh\narticle 1\n  航行自由。\n  \u{3000}\u{3000}不收通行费。\n"
    expect run_on("text zh", record)
      == printed(0, ["第1条", "  1.1 航行自由。", "  1.2 \u{3000}\u{3000}不收通行费。"])
  })
}
