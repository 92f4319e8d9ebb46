import ./helpers { at }

// Article 1 has paragraphs 0, 1 and 2, and article 2 has paragraph 3.
fn sample() -> Outline {
  var outline = Outline.new()
  outline.insert_article(1)
  outline.insert_paragraph(at(1, 2))
  outline.insert_paragraph(at(1, 3))
  outline.insert_article(2)
  outline
}

// Lists the number of each identity that was ever issued.
fn places(outline: Outline) -> Text {
  List
    .filled_by(outline.issued, id => outline.number_of(id).map(n => "{n}") else "struck")
    .join(" ")
}

test "an insertion renumbers what follows it" {
  var outline = sample()
  outline.insert_article(2)
  expect places(outline) == "1.1 1.2 1.3 3.1 2.1"
  outline.insert_paragraph(at(1, 2))
  expect places(outline) == "1.1 1.3 1.4 3.1 2.1 1.2"
  expect outline.numbers() == [at(1, 1), at(1, 2), at(1, 3), at(1, 4), at(2, 1), at(3, 1)]
  expect outline.article(1) == [0, 5, 1, 2] and outline.paragraph(at(3, 1)) == 3
}

test "articles are split and merged" {
  var outline = sample()
  outline.split(at(1, 2))
  expect places(outline) == "1.1 2.1 2.2 3.1"
  outline.merge_into_previous(3)
  expect places(outline) == "1.1 2.1 2.2 2.3"
}

test "what's struck out has no number, even when another paragraph takes its place" {
  var outline = sample()
  outline.strike_paragraph(at(1, 2))
  expect places(outline) == "1.1 struck 1.2 2.1"
  outline.strike_article(1)
  expect places(outline) == "struck struck struck 1.1"
  outline.strike_paragraph(at(1, 1))
  expect outline.sizes == []
  outline.insert_article(1)
  expect places(outline) == "struck struck struck struck 1.1"
}

test "an amendment needs a place that exists" {
  var outline = sample()
  expect outline.insert_article(each(4, Int.max_value())) fails :gap_before_article(_)
  expect outline.insert_paragraph(at(2, 3)) fails :gap_before_paragraph(_)
  expect outline.insert_paragraph(at(3, 1)) fails :no_article(3)
  expect outline.split(at(1, 1)) fails :split_at_start(_)
  expect outline.split(at(1, 4)) fails :no_paragraph(_)
  expect outline.merge_into_previous(3) fails :no_article(3)
  expect outline.strike_article(3) fails :no_article(3)
  expect outline.strike_paragraph(at(2, 2)) fails :no_paragraph(_)
  expect outline == sample()
}
