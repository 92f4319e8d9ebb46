import ./passage { Number, Ordinal, Passage }

pub fn at(article: Ordinal, paragraph: Ordinal) -> Number { Number { article, paragraph } }

pub fn text(words: Str) -> Passage {
  Passage.parse(words) catch _ { panic("a test's text is valid") }
}
