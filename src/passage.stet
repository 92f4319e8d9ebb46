// The text of one paragraph, with the references in it. A reference is written in braces, in the
// same way in every language: {3.2} for a paragraph, {3} or {3, 5} for whole articles,
// {3, struck} for articles of which some have been struck out, and {struck} if nothing is left.

pub type Ordinal = Int where it >= 1

// Where a paragraph stands at one moment. Amendments change it.
pub data Number { article: Ordinal, paragraph: Ordinal }

pub Number is Shown {
  fn text(self) -> Text { "{@article}.{@paragraph}" }
}

// They rise, so that there's just one way to cite a set of articles.
pub type Articles = List<Ordinal>
  where it.size >= 1 and every at in 1..it.size { it[at - 1] < it[at] }

// A reference as it's written or printed, in the numbers of one moment.
pub type Citation =
  | paragraph(Number)
  | articles(Articles)
  | partly_struck(Articles)  // the articles that remain
  | struck

fn listed(articles: [Ordinal]) -> Text { articles.map(article => "{article}").join(", ") }

pub Citation is Shown {
  fn text(self) -> Text {
    inside = match self {
      :paragraph(number) => "{number}"
      :articles(articles) => listed(articles)
      :partly_struck(articles) => "{listed(articles)}, struck"
      :struck => "struck"
    }

    "\{{inside}}"
  }
}

// What `text` may print before a paragraph's words, or in their place.
pub table Warning | label: Str {
  outdated        | "[OUTDATED]"
  missing         | "[NOT TRANSLATED]"
  in_doubt        | "[CHECK REFERENCES]"
}

fn warning_in(text: Str) -> Warning? {
  Warning.all.first_where(warning => text.contains(warning.label))
}

fn has_wide_brace(text: Str) -> Bool { text.contains("\u{ff5b}") or text.contains("\u{ff5d}") }

// A warning among the words would pass for the program's own, and a brace for a reference that's
// being followed.
pub type Words = Text
  where warning_in(it) is none and not (it.has('{') or it.has('}') or has_wide_brace(it))

// Each citation stands between two runs of words, which may be empty.
pub data Passage { words: List<Words>, citations: List<Citation> }
  where words.size == citations.size + 1

pub Passage is Shown {
  fn text(self) -> Text {
    var text = @words[0]
    for at, citation in @citations { text.add("{citation}{@words[at + 1]}") }
    text
  }
}

pub type BadText = unpaired_brace | wide_brace | unreadable(Text) | warning(Warning)

pub fn parse_ordinal(text: Str) -> Ordinal? { Ordinal.of(try text.parse_digits(10)) }

pub fn Number.parse(text: Str) -> Number? {
  (article, paragraph) = text.cut('.')
  Number { article: try parse_ordinal(article), paragraph: try parse_ordinal(try paragraph) }
}

fn parse_articles(text: Str) -> Articles? {
  var articles = List<Ordinal>()
  for digits in text.split(',') { articles.push(try parse_ordinal(digits.trim())) }
  Articles.of(articles)
}

fn Citation.parse(inside: Str) -> Citation? {
  if inside == "struck" { return :struck }
  if Number.parse(inside) is some(number) { return :paragraph(number) }
  if inside.cut_last(',') is (remaining, some(last)) and last.trim() == "struck" {
    return :partly_struck(try parse_articles(remaining))
  }

  :articles(try parse_articles(inside))
}

pub fn Passage.parse(text: Str) -> Passage {
  claim if text.contains("[OUTDATED]")
      or text.contains("[NOT TRANSLATED]")
      or text.contains("[CHECK REFERENCES]") {
    fails
  }

  claim if text.contains("\u{ff5b}") or text.contains("\u{ff5d}") { fails }

  if warning_in(text) is some(warning) { fail BadText.warning(warning) }
  if has_wide_brace(text) { fail BadText.wide_brace }

  var words = List<Words>(), citations = List<Citation>(), rest = text
  loop {
    (before, opened) = rest.cut('{')
    if before.has('}') { fail BadText.unpaired_brace }

    // allow(slow-guard): it only goes through each run of words once more.
    words.push(before)

    reference = opened else return Passage { words, citations }
    (inside, some(after)) = reference.cut('}') else fail BadText.unpaired_brace
    citations.push(Citation.parse(inside.trim()) else fail BadText.unreadable(inside))
    rest = after
  }
}
