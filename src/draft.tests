import ./helpers { at }

fn text(words: Str) -> Passage {
  Passage.parse(words) catch _ { panic("a test's text is valid") }
}

// 1.1 refers ahead to 2.1 and 2.2.
fn sample() -> Draft {
  var draft = Draft.new(:en)
  draft.amend(:insert_articles(1, [[text(`{2.1} {2.2}`)], [text("first"), text("second")]]))
  draft
}

fn Draft.cited_by(self, number: Number, language: Language) -> Text {
  text_id = @present(@outline.paragraph(number), language)
  @citations(text_id).map(citation => "{citation}").join(" ")
}

test "references follow their paragraphs through each kind of amendment" {
  var draft = sample()
  draft.amend(:insert_articles(2, [[text("new")]]))
  expect draft.cited_by(at(1, 1), :en) == `{3.1} {3.2}`
  draft.amend(:insert_paragraph(at(3, 2), text("between")))
  expect draft.cited_by(at(1, 1), :en) == `{3.1} {3.3}`
  draft.amend(:split(at(3, 3)))
  expect draft.cited_by(at(1, 1), :en) == `{3.1} {4.1}`
  draft.amend(:merge(3))
  expect draft.cited_by(at(1, 1), :en) == `{2.2} {3.1}`
  draft.amend(:reword(at(2, 2), text("other words")))
  expect draft.cited_by(at(1, 1), :en) == `{2.2} {3.1}`
  draft.amend(:strike_paragraph(at(2, 1)))
  expect draft.cited_by(at(1, 1), :en) == `{2.1} {3.1}`
  draft.amend(:strike_article(2))
  expect draft.cited_by(at(1, 1), :en) == `{struck} {2.1}`
}

test "an inserted text cites the numbers that the insertion leads to" {
  var draft = sample()
  draft.amend(:insert_articles(1, [[text(`{1.2} {3.2}`), text("own")]]))
  draft.amend(:strike_article(2))
  expect draft.cited_by(at(1, 1), :en) == `{1.2} {2.2}`
}

test "an amendment that cites what isn't there changes nothing" {
  var draft = sample()
  expect draft.amend(:insert_articles(1, [[text("fine"), text(`{4}`)]])) fails :no_article(4)
  expect draft.amend(:reword(at(2, 3), text("nowhere"))) fails :no_paragraph(_)
  expect draft == sample()
}
