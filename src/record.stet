// Reads the secretariat's record: the opening draft, and then all that happened to it, in order.
// README.md gives the format, and NOTES.md its finer rules.
import unicode
import ./amendment { Amendment, Article, LaterArticle, Proposal, Restoration, Translation }
import ./language { Language }
import ./passage { Number, Passage, parse_ordinal }

// A step as it's entered.
pub type Event =
  | propose(Proposal, against: Text?)  // the revision that's named after `of`
  | circulate(Text)
  | receive(Translation)

pub data Step { line: Int, heading: Text, event: Event }
pub data Record { original: Language, steps: List<Step> }

pub data BadLine { line: Int, message: Text }

data Line { number: Int, text: Text }

// A line that isn't indented, cut at its first colon, and the indented lines below it.
data Entry { line: Int, heading: Text, after_colon: Text?, below: List<Line> = [] }

fn is_control(char: Char) -> Bool { char is '\0'..='\x08' | '\n'..='\x1f' | '\x7f'..='\u{9f}' }

// An editor may begin a new line at any of these, so what follows one could be meant as a step.
fn is_line_break(char: Char) -> Bool { char is '\n'..='\r' | '\u{85}' | '\u{2028}' | '\u{2029}' }

// `is_blank` won't do, since it takes a direction mark for text.
fn shows_nothing(text: Str) -> Bool {
  text.chars.all(char => char.is_space() or unicode.is_default_ignorable(char))
}

// It could be meant as a comment or as a paragraph, and a wrong guess would shift the numbers.
fn is_indented_comment(line: Str) -> Bool {
  (ahead, some(_)) = line.cut('#') else return false
  shows_nothing(ahead) and ahead.chars.any(char => char.is_space())
}

fn entries(text: Str) -> List<Entry> {
  var found = List<Entry>()
  for index, whole in text.trim_prefix("\u{feff}").lines() {
    line = index + 1
    if shows_nothing(whole) { continue }
    if is_indented_comment(whole) {
      fail BadLine { line, message: "a comment must not be indented" }
    }

    is_comment = whole.starts_with("#")
    if not is_comment and whole.chars.any(is_control) {
      fail BadLine { line, message: "it has a control character" }
    }

    if whole.chars.any(is_line_break) {
      fail BadLine { line, message: "it has a line break other than LF or CR LF" }
    }

    if is_comment { continue }

    if whole[0] is ' ' | '\t' {
      if found.is_empty() {
        fail BadLine { line, message: "the first line can't be indented" }
      }

      found[found.size - 1].below.push(Line { number: line, text: whole })
    } else {
      (heading, after_colon) = whole.cut(':')
      found.push(Entry { line, heading: heading.words().list().join(" "), after_colon })
    }
  }

  found
}

fn Line.indent(self) -> Str { @text[..@text.size - @text.trim_start().size] }

fn Line.passage(self) -> Passage {
  Passage.parse(@text.trim()) catch reason {
    message = match reason {
      :unpaired_brace => "a brace isn't one of a pair"
      :wide_brace => "a brace is full-width, so it can't be read as a reference"
      :unreadable(inside) => "\{{inside}} isn't a reference like " + `{3.2}, {3} or {3, 5}`
      :warning(warning) => "the warning {warning.label} can't be part of a text"
    }

    fail BadLine { line: @number, message }
  }
}

fn Entry.bad(self, message: Str) -> BadLine { BadLine { line: @line, message } }

fn Entry.ordinal(self, word: Str) -> passage.Ordinal {
  parse_ordinal(word) else fail @bad("expected a number from 1 up, but found {word}")
}

fn Entry.number(self, word: Str) -> Number {
  Number.parse(word) else fail @bad("expected a paragraph's number like 3.2, but found {word}")
}

fn Entry.language(self, word: Str) -> Language {
  Language.from_name(word) else fail @bad("expected ar, en, es, fr, ru or zh, but found {word}")
}

fn Entry.refuse_text(self) {
  if @after_colon is not none or not @below.is_empty() { fail @bad("this step takes no text") }
}

fn Entry.paragraph(self) -> Passage {
  if @after_colon is some(text) and not shows_nothing(text) and @below.is_empty() {
    return Line { number: @line, text }.passage()
  }

  fail @bad("expected a colon and then the paragraph's text, all on this line")
}

fn Entry.article(self) -> Article {
  if @after_colon is not none or @below.is_empty() {
    fail @bad("expected no colon, and then an indented line for each paragraph")
  }

  var paragraphs = List<Passage>()
  for line in @below {
    // It may be the rest of a wrapped paragraph, or a step with a stray space.
    if line.indent() != @below[0].indent() {
      message = "its indent differs from that of the article's first paragraph"
      fail BadLine { line: line.number, message }
    }

    paragraphs.push(line.passage())
  }

  paragraphs
}

fn Entry.amendment(self, words: [Str]) -> Amendment {
  match words {
    ["insert", "article", article] => :insert_articles(@ordinal(article), [@article()])
    ["insert", "paragraph", number] => :insert_paragraph(@number(number), @paragraph())
    ["reword", number] => :reword(@number(number), @paragraph())
    ["split", "article", article, "before", "paragraph", paragraph] =>
      :split(Number { article: @ordinal(article), paragraph: @ordinal(paragraph) })
    ["merge", "articles", first, "and", second] => {
      if @ordinal(first) != @ordinal(second) - 1 {
        fail @bad("an article can only be merged with the one after it")
      }

      :merge(LaterArticle(@ordinal(second)))
    }
    ["strike", "article", article] => :strike_article(@ordinal(article))
    ["strike", "paragraph", number] => :strike_paragraph(@number(number))
    else => fail @bad("there's no step like \"{@heading}\"")
  }
}

fn Entry.proposal(self, words: [Str]) -> Proposal {
  match words {
    ["restore", number, "from", source] => :restore(Restoration { number: @number(number), source })
    else => :amend(@amendment(words))
  }
}

fn Entry.event(self) -> Event {
  words = @heading.words().list()
  if words.first() is some("circulate" | "split" | "merge" | "strike" | "restore") {
    @refuse_text()
  }

  match words {
    ["circulate", name] => :circulate(name)
    ["translate", number, "of", revision, "into", language] => :receive(Translation {
      revision,
      number: @number(number),
      language: @language(language),
      passage: @paragraph(),
    })
    [.., "of", revision] => :propose(@proposal(words[..words.size - 2]), revision)
    else => :propose(@proposal(words), none)
  }
}

pub fn Record.parse(text: Str) -> Record {
  all = entries(text)
  first = all.first() else fail BadLine { line: 1, message: "the record is empty" }
  ["draft", "in", code] = first.heading.words().list()
    else fail first.bad("a record begins with its original language, as in \"draft in en\"")
  first.refuse_text()
  original = first.language(code)

  // The opening articles are one insertion, so that they can refer to each other.
  var articles = List<Article>()
  for entry in all[1..] {
    number = entry.heading.strip_prefix("article ") else break
    if entry.ordinal(number) != articles.size + 1 {
      fail entry.bad("expected article {articles.size + 1}")
    }

    articles.push(entry.article())
  }

  later = all[1 + articles.size..]
  opening: Event = :propose(:amend(:insert_articles(1, articles)), none)
  var steps: List<Step> = [Step { line: first.line, heading: first.heading, event: opening }]
  for entry in later {
    steps.push(Step { line: entry.line, heading: entry.heading, event: entry.event() })
  }

  Record { original, steps }
}
