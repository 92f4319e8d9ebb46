import ./helpers { at }

// Two articles, of two paragraphs each.
fn sample() -> Outline {
  var outline = Outline.new()
  for article in 1..=2 {
    outline.insert_article(article)
    outline.insert_paragraph(at(article, 2))
  }

  outline
}

test "a reference follows its paragraph, until that is struck out" {
  var outline = sample()
  target = Target.of(:paragraph(at(2, 1)), outline)
  outline.merge_into_previous(2)
  expect target.citation(outline) == :paragraph(at(1, 3))
  outline.strike_paragraph(at(1, 3))
  outline.insert_paragraph(at(1, 3))
  expect target.citation(outline) == :struck
}

test "a reference to an article names each article that its paragraphs are now in" {
  var outline = sample(), target = Target.of(:articles([1]), outline)
  outline.split(at(1, 2))
  outline.insert_article(2)
  expect target.citation(outline) == :articles([1, 3])
  change = Change.of(:strike_article(1), outline) else panic("a strike is a change")
  outline.strike_article(1)
  target.follow(change, outline)
  expect target.citation(outline) == :partly_struck([2])
  outline.strike_paragraph(at(2, 1))
  expect target.citation(outline) == :struck
}

test "two articles that are merged are cited once" {
  var outline = sample()
  target = Target.of(:articles([1, 2]), outline)
  outline.merge_into_previous(2)
  expect target.citation(outline) == :articles([1])
}

test "a reference has to name something that exists, or say that it's struck out" {
  expect Target.of(:paragraph(at(1, 3)), sample()) fails :no_paragraph(_)
  expect Target.of(each(:articles([2, 3]), :partly_struck([2, 3])), sample()) fails :no_article(3)
  expect Target.of(:struck, sample()).citation(sample()) == :struck
}
