test "references are found among the words" {
  expect Passage.parse(`见第{3.2}款和{ 4,6 }{struck}`) == Passage {
    words: ["见第", "款和", "", ""],
    citations: [:paragraph(Number { article: 3, paragraph: 2 }), :articles([4, 6]), :struck],
  }
}

test "a list of articles may end with struck, and nothing else may" {
  expect Passage.parse(each(`{4, 6, struck}`, `{ 4,6 ,struck }`)).citations
    == [:partly_struck([4, 6])]

  inside = each(
    "struck, 2",
    "1, struck, 2",
    "1, struck, struck",
    "struck, struck",
    ", struck",
    "1 struck",
    "1.1, struck",
    "2, 1, struck",
    "1, struck,",
  )
  expect Passage.parse("\{{inside}}") fails :unreadable(_)
}

test "square brackets and numbers outside braces are just words" {
  expect Passage.parse("[[5][10] years], 3.2")
    == Passage { words: ["[[5][10] years], 3.2"], citations: [] }
}

test "a brace has to be one of a pair" {
  expect Passage.parse(each(`a {1`, `a } b`, `{1} }`, `{1}{`)) fails :unpaired_brace
}

test "braces have to hold a reference" {
  inside =
    each("", "0", "1.0", "1.", "1.2.3", "-1", "+1", "2, 1", "1, 1", "1,", "1.1, 2", "٣", `{1`)
  expect Passage.parse("\{{inside}}") fails :unreadable(_)
  expect Passage.parse(`{99999999999999999999}`) fails :unreadable(_)
}

test "a passage reads back as it was printed" (number: Number, articles: Set<Ordinal>) {
  rising = articles.keys().sorted()
  cited: Citation = if rising.is_empty() {
    :struck
  } else {
    each(:articles(rising), :partly_struck(rising))
  }

  passage = Passage { words: ["a ", "", " é"], citations: [:paragraph(number), cited] }
  expect Passage.parse("{passage}") == passage
}
