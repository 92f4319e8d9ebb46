import ./helpers { at, plainly, text }

fn event(lines: Str) -> Event { Record.parse("draft in en\n{lines}").steps[1].event }

fn complaint(record: Str) -> Text {
  _ = Record.parse(record) catch bad { return "{bad.line}: {bad.message}" }
  "accepted"
}

test "the opening articles are the first step" {
  lines = "\u{feff}# A comment\ndraft in fr\n\narticle 1\n  a: b\n\n  c #\r\narticle  2\n d \n"
  opening: Amendment = :insert_articles(1, [[text("a: b"), text("c #")], [text("d")]])
  expect Record.parse(lines) == Record {
    original: :fr,
    steps: [Step { line: 2, heading: "draft in fr", event: plainly(opening) }],
  }
}

test "each kind of step is read" {
  expect event("insert article 2\n a\n b") == plainly(:insert_articles(2, [[text("a"), text("b")]]))
  expect event("insert paragraph 2.3: a: b") == plainly(:insert_paragraph(at(2, 3), text("a: b")))
  expect event(`reword 2.3:see {1}`) == plainly(:reword(at(2, 3), text(`see {1}`)))
  expect event("split article 2 before paragraph 3") == plainly(:split(at(2, 3)))
  expect event("merge articles 2 and 3") == plainly(:merge(3))
  expect event("strike article 2") == plainly(:strike_article(2))
  expect event("strike paragraph 2.3") == plainly(:strike_paragraph(at(2, 3)))
  expect event("restore 2.3 from A/1")
    == :propose(:restore(Restoration { number: at(2, 3), source: "A/1" }), none)
  expect event("circulate A/1") == :circulate("A/1")
  expect event("translate 2.3 of A/1 into ar: نص") == :receive(Translation {
    revision: "A/1",
    number: at(2, 3),
    language: :ar,
    passage: text("نص"),
  })
}

test "each kind of amendment can name a revision, whatever that's called" {
  (heading, rest) = each(
    ("insert article 2", "\n a\n b"),
    ("insert paragraph 2.3", ": a of B"),
    ("reword 2.3", ":a"),
    ("split article 2 before paragraph 3", ""),
    ("merge articles 2 and 3", ""),
    ("strike article 2", ""),
    ("strike paragraph 2.3", ""),
  )

  revision = each("Rev.1", "of", "3")
  :propose(:amend(amendment), none) = event("{heading}{rest}") else panic("it names no revision")
  expect event("{heading} of {revision}{rest}") == :propose(:amend(amendment), revision)
}

test "a restoration can name a second revision, whatever the two are called" {
  (source, against) = (each("Rev.1", "of", "from"), each("Rev.3", "of", "from"))
  proposal: Proposal = :restore(Restoration { number: at(2, 3), source })
  expect event("restore 2.3 from {source}") == :propose(proposal, none)
  expect event("restore 2.3 from {source} of {against}") == :propose(proposal, against)
}

test "only an amendment ends with a revision, and with just one" {
  heading = each(
    "circulate B of A",
    "translate 1.1 of A",
    "translate 1.1 of A into fr of A",
    "strike article 1 of",
    "strike article 1 of A of A",
    "restore 1.1 of A",
    "restore 1.1 from A of B of B",
    "of A",
  )

  expect complaint("draft in en\n{heading}") == "2: there's no step like \"{heading}\""
}

test "a record has to open properly" {
  expect complaint("") == "1: the record is empty"
  expect complaint(" draft in en") == "1: the first line can't be indented"
  expect complaint("article 1\n a").starts_with("1: a record begins with its original language")
  expect complaint("draft in de") == "1: expected ar, en, es, fr, ru or zh, but found de"
  expect complaint("draft in en\n a") == "1: this step takes no text"
  expect complaint("draft in en\narticle 2\n a") == "2: expected article 1"
}

table Mistake   | lines: Str                   | start: Str {
  unknown       | "delete 1"                   | `2: there's no step like "delete 1"`
  late_opening  | "circulate A\narticle 1"     | `3: there's no step like "article 1"`
  zero          | "strike article 0"           | "2: expected a number from 1 up, but found 0"
  whole_article | "reword 1: a"                | "2: expected a paragraph's number"
  blank         | "reword 1.1: "               | "2: expected a colon"
  two_lines     | "reword 1.1: a\n b"          | "2: expected a colon"
  no_paragraphs | "insert article 1"           | "2: expected no colon"
  stray_text    | "strike article 1\n a"       | "2: this step takes no text"
  restore_colon | "restore 1.1 from A:"        | "2: this step takes no text"
  restore_below | "restore 1.1 from A\n a"     | "2: this step takes no text"
  restore_of    | "restore 1.1 from A of B: a" | "2: this step takes no text"
  restore_whole | "restore 1 from A"           | "2: expected a paragraph's number"
  far_apart     | "merge articles 1 and 3"     | "2: an article can only be merged"
  backwards     | "merge articles 2 and 1"     | "2: an article can only be merged"
  brace         | "article 1\n a\n b }"        | "4: a brace isn't one of a pair"
  reference     | `reword 1.1: {one}`          | `2: {one} isn't a reference like {3.2}`
  control       | "reword 1.1: a\rArticle 9"   | "2: it has a control character"
}

test "a mistake is reported with its line" {
  mistake = each(Mistake.all)
  expect complaint("draft in en\n{mistake.lines}").starts_with(mistake.start)
}

test "a line with only a right-to-left mark is blank, and takes no number" {
  record = Record.parse("draft in ar\narticle 1\n a\n \u{200f}\n b")
  expect record.steps[0].event == plainly(:insert_articles(1, [[text("a"), text("b")]]))
}

test "a translation with only a right-to-left mark has no text" {
  expect complaint("draft in en\ntranslate 1.1 of A into ar: \u{200f}")
    .starts_with("2: expected a colon")
}

// Spaces, joiners, direction marks, embeddings and isolates, the soft hyphen, selectors and
// fillers.
const unseen = " \t\u{a0}\u{2003}\u{202f}\u{3000}\u{200b}\u{200c}\u{200d}\u{2060}\u{feff}"
  + "\u{61c}\u{200e}\u{200f}\u{202a}\u{202b}\u{202c}\u{202d}\u{202e}\u{2066}\u{2067}\u{2068}\u{2069}"
  + "\u{ad}\u{34f}\u{2063}\u{fe0f}\u{3164}\u{e0100}"

fn unseen_run(picks: [u8]) -> Text {
  chars = unseen.char_list()
  picks.map(pick => "{chars[Int(pick) % chars.size]}").join("")
}

fn events(lines: [Str]) -> List<Event> {
  Record.parse(lines.join("\n")).steps.map(step => step.event)
}

const session: List<Str> = [
  "draft in ar",
  "article 1",
  " a",
  " b",
  "circulate A",
  "insert article 1",
  " c",
  "translate 1.1 of A into fr: d",
]

test "a line that shows nothing changes nothing, wherever it is" (picks: List<u8>) {
  line = each("", " ") + unseen_run(picks)
  place = each(0..=session.size)
  expect events(session[..place] + [line[..]] + session[place..]) == events(session)
}

test "a step's text has to show something, and then it's kept whole" (picks: List<u8>) {
  run = unseen_run(picks)
  step = each("reword 1.1", "insert paragraph 1.1", "translate 1.1 of A into ar")
  expect complaint("draft in en\n{step}: {run}").starts_with("2: expected a colon")

  words = "\u{200f}{run}نص{run}\u{200f}"
  expect event("reword 1.1: {words}") == plainly(:reword(at(1, 1), text(words)))
  expect event("insert article 1\n {words}") == plainly(:insert_articles(1, [[text(words)]]))
}

test "a step isn't lost in the comment or the paragraph before it" {
  before = each("# Second session\r", "# Second session\u{2028}", "reword 1.1: a\u{2028}")
  expect complaint("draft in en\n{before}strike article 1\n").starts_with("2: ")
}

// These are all the characters at which Unicode requires a new line.
test "what shows as two lines is read as two, or is refused at the first" {
  ending = each("\n", "\r\n", "\r", "\x0b", "\x0c", "\u{85}", "\u{2028}", "\u{2029}")
  lines = session + ["# A comment", "reword 1.1: e", "strike article 1"]
  cut = each(1..lines.size)
  record = lines[..cut].join("\n") + ending + lines[cut..].join("\n")
  if ending.ends_with("\n") {
    expect events([record]) == events(lines)
  } else {
    expect complaint(record).starts_with("{cut}: ")
  }
}

test "a note is skipped if its # begins the line, and else refused, wherever it is" (
  picks: List<u8>,
) {
  ahead = each("", " ", "\t") + unseen_run(picks)
  note = ahead + each("#", "# ask the chair", `#reword 1.1: {`)
  place = each(0..=session.size)
  record = (session[..place] + [note[..]] + session[place..]).join("\n")
  is_byte_order_mark = place == 0 and ahead is "\u{feff}" | "\u{feff}\u{feff}"
  if ahead.is_empty() or is_byte_order_mark {
    expect events([record]) == events(session)
  } else if ahead.chars.any(char => char.is_space()) {
    expect complaint(record) == "{place + 1}: a comment must not be indented"
  } else {
    expect complaint(record) != "accepted"
  }
}

test "a comment may follow the file's byte-order mark, even a doubled one" {
  marks = "\u{feff}".repeat(each(1, 2))
  expect complaint("{marks}# note\ndraft in en") == "accepted"
  expect complaint("{marks} # note\ndraft in en") == "1: a comment must not be indented"
}

test "no text is taken for a note, or cut short at a #" (picks: List<u8>) {
  run = unseen_run(picks)
  words = each("a", "1.", "(", "نص") + "{run}#{run}4"
  expect event("insert article 1\n {words}") == plainly(:insert_articles(1, [[text(words)]]))

  leading = "#{words}"
  expect event("reword 1.1: {leading}") == plainly(:reword(at(1, 1), text(leading)))
  expect event("insert paragraph 1.1:{leading}")
    == plainly(:insert_paragraph(at(1, 1), text(leading)))
  expect event("translate 1.1 of A into ar: {leading}") is :receive(translation)
    and translation.passage == text(leading)
}

type Blank = space | tab
type Indent = List<Blank> where 1 <= it.size <= 3
type Indents = List<Indent> where 1 <= it.size <= 4

fn indented(indent: Indent) -> Text {
  indent.map(blank => if blank is :tab { "\t" } else { " " }).join("") + "b"
}

test "an article is read if its paragraphs begin alike, and else refused at the first that doesn't" (
  drawn: Indents,
  other: Indent,
) {
  alike = drawn.map(_ => drawn[0])
  indents = each(drawn, alike, alike + [other])
  heading = each("article 2", "insert article 1", "insert article 1 of A")
  between = each("\n", "\r\n", "\n# note\n", "\n \t \n")
  opening = "draft in en\narticle 1\n{indented(other)}\n{heading}\n"
  record = opening + indents.map(indented).join(between)
  if indents.find_where(indent => indent != indents[0]) is some(at) {
    line = 5 + at * between.count("\n")
    expect complaint(record).starts_with("{line}: its indent differs")
  } else {
    expect events([record]) == events([opening + " b\n".repeat(indents.size)])
  }
}

// Each way to enter a text. The text ends line 4 of the record.
const ahead_of_text: List<Str> = [
  "draft in en\narticle 1\n a\n ",
  "draft in en\ninsert article 1\n a\n ",
  "draft in en\ninsert article 1 of A\n a\n ",
  "draft in en\n\n\ninsert paragraph 1.1: ",
  "draft in en\n\n\nreword 1.1:",
  "draft in en\n\n\nreword 1.1 of A: ",
  "draft in en\n\n\ntranslate 1.1 of A into fr: ",
]

// A text with this put in at any one place, even inside a reference.
fn text_with(inserted: Str) -> Text {
  chars = `[é] {1.1} 条{2}`.char_list().map(char => "{char}")
  place = each(0..=chars.size)
  chars[..place].join("") + inserted + chars[place..].join("")
}

test "no text can have a warning anywhere in it, though a comment can" {
  warning = each("[OUTDATED]", "[NOT TRANSLATED]", "[CHECK REFERENCES]")
  words = text_with(warning)
  ahead = each(ahead_of_text)
  expect complaint("{ahead}{words}") == "4: the warning {warning} can't be part of a text"
  expect complaint("{ahead}a\n# {words}") == "accepted"
}

test "no text can have a full-width brace anywhere in it, though a comment can" {
  (left, right) = ("\u{ff5b}", "\u{ff5d}")
  words = text_with(each("{left}", "{right}", "{left}2{right}", "{left}2}", "\{2{right}"))
  ahead = each(ahead_of_text)
  expect complaint("{ahead}{words}").starts_with("4: a brace is full-width")
  expect complaint("{ahead}a\n# {words}") == "accepted"
}

test "other words in square brackets are text" {
  words =
    each("[shall]", "[outdated]", "OUTDATED", "[OUTDATED", "[ OUTDATED ]", "[NOT  TRANSLATED]")
  expect event("reword 1.1: {words}") is :propose(:amend(:reword(_, passage)), none)
    and passage.words == [words]
}
