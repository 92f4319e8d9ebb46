// The rule on an insertion that follows the strike of an article's only paragraph.
import server/scenarios { CommandResult }
import ../main { printed, record_of, refused, run_on, with_tool }

fn only_paragraph(line: Int, article: Int) -> CommandResult {
  message = "the last amendment struck the only paragraph of article {article}, and the article "
    + "with it: enter the insertion first, as paragraph {article}.2, "
    + `or write "strike article" if you mean to strike that`
  refused(line, message)
}

test "an article's only paragraph can't be struck and then replaced" with scenarios {
  command = each("text en", "flags", "compare")
  with_tool(() => {
    record = """
      draft in en
      article 1
        Old duty.
      article 2
        Disputes.
      circulate Rev.1
      strike paragraph 1.1
      translate 2.1 of Rev.1 into fr: Différends.
      insert paragraph 1.1: New duty.
      """

    expect run_on(command, record) == only_paragraph(9, 1)
  })
}

test "an only paragraph is replaced if the insertion is entered as the refusal says"
    with scenarios {
  strike = each("strike paragraph 1.1", "strike paragraph 1.1 of Rev.1")
  with_tool(() => {
    record = record_of(
      [["Scope."], ["Duty."]],
      ["circulate Rev.1", "insert paragraph 1.2: New scope.", strike],
    )

    expect run_on("text en", record)
      == printed(0, ["Article 1", "  1.1 New scope.", "", "Article 2", "  2.1 Duty."])
  })
}

test "the vacated article goes by its number just before the strike, even if it was the last"
    with scenarios {
  with_tool(() => {
    struck = record_of(
      [["Scope."], ["Duty."]],
      ["circulate Rev.1", "insert article 1\n  Terms.", "strike paragraph 2.1 of Rev.1"],
    )

    expect run_on("text en", struck + each("insert paragraph 3.1: a", "insert paragraph 3.7: a"))
      == only_paragraph(10, 3)
    expect run_on("text en", struck + "insert paragraph 2.1: a").exit_code == 0
  })
}

test "an insertion stands if it has of, or follows any step but the strike of an only paragraph"
    with scenarios {
  with_tool(() => {
    record = """
      draft in en
      article 1
        A.
      article 2
        B.
      article 3
        C.
      article 4
        D.
      circulate Rev.1
      strike paragraph 1.1 of Rev.1
      insert paragraph 2.1 of Rev.1: Before B.
      strike article 2
      insert paragraph 2.1: Before D.
      insert article 1
        E.
      strike paragraph 1.1
      circulate Rev.2
      insert paragraph 1.3: After B.
      """

    expect run_on("text en", record) == printed(0, [
      "Article 1",
      "  1.1 Before B.",
      "  1.2 B.",
      "  1.3 After B.",
      "",
      "Article 2",
      "  2.1 Before D.",
      "  2.2 D.",
    ])
  })
}

test "a strike with of vacates the article under today's number" with scenarios {
  with_tool(() => {
    record = record_of(
      [["Old duty."], ["Disputes."]],
      [
        "circulate Rev.1",
        "insert article 1\n  Terms.",
        "strike paragraph 1.1 of Rev.1",
        "insert paragraph 2.1: New duty.",
      ],
    )

    expect run_on("compare", record) == only_paragraph(10, 2)
  })
}

test "an insertion stands if a restoration comes between it and the strike" with scenarios {
  with_tool(() => {
    record = record_of(
      [["Old duty."], ["Disputes."]],
      [
        "circulate Rev.1",
        "reword 2.1: Disputes go to the Court.",
        "strike paragraph 1.1",
        "restore 1.1 from Rev.1",
        "insert paragraph 1.1: Talks come first.",
      ],
    )

    expect run_on("text en", record)
      == printed(0, ["Article 1", "  1.1 Talks come first.", "  1.2 Disputes."])
  })
}
