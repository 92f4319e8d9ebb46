// These tests run the real main, and the real Python, on a simulated machine. Those in commands/
// use the same helpers, and each file there tries one subject.
import server/scenarios { CommandResult, run_command, start_command, write_file }
import ./helpers { at }
import ./old_draft { OldDrafts, OldText }
import ./text_store { TextStores }

pub const river: Str = embed "../examples/river.txt"
const short: Str = embed "../examples/short.txt"

pub fn with_tool(scene: fn()) { scenarios.run(main, autostart: false, scene) }

pub fn run_on(command: Str, record: Str) -> CommandResult {
  write_file("record", record)
  run_command("{command} record")
}

// A record in English, whose opening articles have these paragraphs.
pub fn record_of(articles: [List<Text>], steps: [Str]) -> Text {
  var record = "draft in en\n"
  for at, paragraphs in articles {
    record.add("article {at + 1}\n")
    for paragraph in paragraphs { record.add("  {paragraph}\n") }
  }

  record + steps.map(step => "{step}\n").join("")
}

pub fn printed(exit_code: u8, lines: [Str]) -> CommandResult {
  CommandResult { exit_code, stdout: lines.map(line => "{line}\n").join("") }
}

pub fn stopped(exit_code: u8, message: Str) -> CommandResult {
  CommandResult { exit_code, stderr: "amendments: {message}\n" }
}

pub fn refused(line: Int, message: Str) -> CommandResult { stopped(2, "line {line}: {message}") }

test "text prints one language, with its flags" with scenarios {
  with_tool(() => {
    expect run_on("text fr", river) == printed(0, [
      "Article 1",
      "  1.1 [OUTDATED] Les Parties protègent le fleuve.",
      `  1.2 Les différends sont réglés selon le paragraphe {5.1}.`,
      "",
      "Article 2",
      "  2.1 [NOT TRANSLATED]",
      "",
      "Article 3",
      "  3.1 [NOT TRANSLATED]",
      "  3.2 [NOT TRANSLATED]",
      "",
      "Article 4",
      "  4.1 Il est créé une Commission.",
      "",
      "Article 5",
      "  5.1 [NOT TRANSLATED]",
    ])
    expect run_on("text en", river).stdout.ends_with("under article \{struck}.\n")
    expect run_on("text zh", river).stdout.contains("第4条\n  4.1 兹设立委员会。\n")
  })
}

test "flags lists references to deleted text, and translations that are due" with scenarios {
  with_tool(() => {
    expect run_on("flags", river) == printed(1, [
      "1.1: outdated in ar, es, fr, ru",
      "1.1: not translated into zh",
      "1.2: not translated into ar, es, ru, zh",
      "2.1: not translated into ar, es, fr, ru, zh",
      "3.1: not translated into ar, es, fr, ru, zh",
      "3.2: not translated into ar, es, fr, ru, zh",
      "4.1: not translated into ar, es, ru",
      "5.1: reference 1 is to deleted text",
      "5.1: not translated into ar, es, fr, ru, zh",
    ])

    translations = ["ar", "en", "es", "fr", "zh"].map(code => "translate 1.1 of A into {code}: b\n")
    done = "draft in ru\narticle 1\n a\ncirculate A\n" + translations.join("")
    expect run_on("flags", done) == printed(0, [])
  })
}

test "compare lists the references and translations on which the two disagree" with scenarios {
  with_tool(() => {
    expect run_on("compare", river) == printed(1, [
      "References that point to different places:",
      `  1.2 en: reference 1 is {4.2} in the old module, and {5.1} in the new one`,
      `  1.2 fr: reference 1 is {4.2} in the old module, and {5.1} in the new one`,
      `  5.1 en: reference 1 is {4} in the old module, and {struck} in the new one`,
      "Translations that only one considers current:",
      "  1.1 fr: current only in the old module",
      "  3.1 fr: current only in the old module",
      "  4.1 fr: current only in the new one",
    ])

    calm = record_of([[`a {1}`]], ["insert article 1\n b"])
    expect run_on("compare", calm) == printed(0, [])
  })
}

test "the example in README.md prints what's shown there" with scenarios {
  with_tool(() => {
    expect run_on("compare", short) == printed(1, [
      "References that point to different places:",
      `  1.1 en: reference 1 is {2.2} in the old module, and {3.1} in the new one`,
      "Translations that only one considers current:",
      "  2.1 fr: current only in the old module",
    ])
  })
}

test "compare lists differing words, and a number that only the old module has" with scenarios {
  with_tool(() => {
    record = record_of(
      [["Scope."], ["Duty."], ["Disputes."]],
      [
        "circulate Rev.1",
        "reword 1.1: Wider scope.",
        "circulate Rev.2",
        "translate 1.1 of Rev.2 into fr: Champ élargi.",
        "translate 1.1 of Rev.1 into fr: Champ.",
        "strike article 2",
        "translate 3.1 of Rev.1 into es: Controversias.",
      ],
    )

    expect run_on("compare", record) == printed(1, [
      "Translations that only one considers current:",
      "  1.1 fr: each has a different text as current",
      "  2.1 es: current only in the new one",
      "  3.1 es: only the old module has this number",
    ])
  })
}

test "--each-step says where each difference arose, once, in that moment's numbers" with scenarios {
  with_tool(() => {
    history = printed(1, [
      "After line 21, split article 3 before paragraph 2:",
      `  1.2 en: reference 1 is {3.2} in the old module, and {4.1} in the new one`,
      `  1.2 fr: reference 1 is {3.2} in the old module, and {4.1} in the new one`,
      "After line 22, strike article 2:",
      `  3.1 en: reference 1 is {2} in the old module, and {struck} in the new one`,
      "After line 32, translate 1.1 of Rev.1 into fr:",
      "  1.1 fr: current only in the old module",
      "After line 33, translate 3.1 of Rev.1 into fr:",
      "  3.1 fr: current only in the old module",
      "  4.1 fr: current only in the new one",
    ])

    expect run_on("compare --each-step", river)
      == CommandResult { exit_code: 1, stdout: history.stdout + run_on("compare", river).stdout }
  })
}

test "--each-step finds a difference that a later step removes" with scenarios {
  with_tool(() => {
    mended = record_of([[`a {1.2}`, "b"]], ["strike paragraph 1.2", "reword 1.1: a"])
    expect run_on("compare", mended) == printed(0, [])
    expect run_on("compare --each-step", mended) == printed(1, [
      "After line 5, strike paragraph 1.2:",
      `  1.1 en: reference 1 is {1.2} in the old module, and {struck} in the new one`,
    ])
  })
}

table Mistake | step: Str                            | message: Str {
  unreadable  | "strike it"                          | `there's no step like "strike it"`
  no_article  | "strike article 6"                   | "there's no article 6"
  gap         | "insert paragraph 1.4: a"            | "paragraph 1.4 would leave a gap in the numbers"
  reference   | `reword 1.1: {6}`                    | `paragraph 1.1 cites {6}, which doesn't exist`
  revision    | "translate 1.1 of Rev.2 into fr: a"  | "Rev.2 hasn't been circulated"
  split       | "split article 1 before paragraph 1" | "paragraph 1.1 already begins an article"
  original    | "translate 1.1 of Rev.1 into en: a"  | "the original language is changed by an amendment, not by a translation"
}

test "a step that can't be applied stops the run, and nothing is printed" with scenarios {
  mistake = each(Mistake.all)
  command = each("text en", "flags", "compare")
  with_tool(() => {
    expect run_on(command, "{river}{mistake.step}") == refused(34, mistake.message)
  })
}

test "a wrong command line or file exits with 2, and lost output with 3" with scenarios {
  with_tool(() => {
    expect run_command("text en x") == stopped(2, "\"x\": no such file or folder")
    expect run_on("text de", river).exit_code == 2

    write_file("river", river)
    process = start_command("text en river")
    process.close_output()
    expect process.wait_for_exit(1m) == 3
  })
}

test "a text that Python loses or damages stops the run with 3" with scenarios {
  with_tool(() => {
    TextStores.get.answer_next(none)
    expect run_on("text en", river)
      == stopped(3, "the text store lost paragraph 0, wording 2, in en")

    OldDrafts.texts.answer_next([OldText { number: at(1, 2), text: `a {`, is_outdated: false }])
    expect run_on("compare", river) == stopped(3, "the old module damaged 1.2, in ar")
  })
}
