// Records in which a line has been dropped or repeated, or a digit changed.
import server/scenarios
import ../main { river, run_on, with_tool }

// Each pick is taken modulo the number of choices.
type Slip = drop_line(u8) | repeat_line(u8, at: u8) | change_digit(pick: u8, to: u8)

fn slipped(record: Str, slips: [Slip]) -> Text {
  var lines = record.lines().map(line => copy line)
  for slip in slips {
    match slip {
      :drop_line(pick) => lines[Int(pick) % lines.size] = ""
      :repeat_line(pick, at) =>
        lines.insert(Int(at) % lines.size + 1, copy lines[Int(pick) % lines.size])
      :change_digit(pick, to) => {
        text = lines.join("\n")
        digits = List.filled_by(text.size, at => at).filter(at => text[at].is_digit())
        at = digits[Int(pick) % digits.size]
        number = ["1", "2", "3", "4", "5", "6", "0", "9223372036854775807"][Int(to) % 8]
        lines = "{text[..at]}{number}{text[at + 1..]}".split('\n').map(line => copy line)
      }
    }
  }

  lines.join("\n")
}

type Slips = List<Slip> where it.size <= 3

const to_revisions = """
  draft in en
  article 1
    a \{2}
    b
  article 2
    c
  article 3
    d
  article 4
    e
  circulate A
  insert article 1 of A
    f \{1} \{3.1}
  split article 1 before paragraph 2 of A
  insert paragraph 1.2 of A: g \{1.3}
  merge articles 2 and 3 of A
  strike article 4 of A
  strike paragraph 3.1 of A
  reword 2.1 of A: h \{2, 4}
  reword 1.1 of A: i
  circulate B
  restore 2.1 from A of B
  restore 4.1 from A
  """

// The claims don't rule out a panic, and Stet damages no input of a test that calls Python.
test "a record with slips is refused by every command alike, or by none" (slips: Slips)
    with scenarios {
  set_time_limit(120s)
  record = slipped(each(river, to_revisions), slips)
  with_tool(() => {
    edition = run_on("text fr", record)
    if edition.exit_code != 0 {
      expect edition.exit_code == 2 and edition.stdout == ""
      expect edition.stderr.starts_with("amendments: line ")
    }

    for command in ["flags", "compare --each-step"] {
      outcome = run_on(command, record)
      if edition.exit_code != 0 {
        expect outcome == edition
      } else {
        expect outcome.stderr == ""
          and outcome.exit_code == if outcome.stdout == "" { 0 } else { 1 }
      }
    }
  })
}
