import ./helpers { at, text }

// 1.1 refers ahead to 2.1 and 2.2.
fn sample() -> Draft {
  var draft = Draft.new(:en)
  draft.amend(:insert_articles(1, [[text(`{2.1} {2.2}`)], [text("first"), text("second")]]))
  draft
}

fn Draft.cited_by(self, number: Number, language: Language) -> Text {
  text_id = @present(@outline.paragraph(number), language)
  @citations(text_id).map(citation => "{citation}").join(" ")
}

test "references follow their paragraphs through each kind of amendment" {
  var draft = sample()
  draft.amend(:insert_articles(2, [[text("new")]]))
  expect draft.cited_by(at(1, 1), :en) == `{3.1} {3.2}`
  draft.amend(:insert_paragraph(at(3, 2), text("between")))
  expect draft.cited_by(at(1, 1), :en) == `{3.1} {3.3}`
  draft.amend(:split(at(3, 3)))
  expect draft.cited_by(at(1, 1), :en) == `{3.1} {4.1}`
  draft.amend(:merge(3))
  expect draft.cited_by(at(1, 1), :en) == `{2.2} {3.1}`
  draft.amend(:reword(at(2, 2), text("other words")))
  expect draft.cited_by(at(1, 1), :en) == `{2.2} {3.1}`
  draft.amend(:strike_paragraph(at(2, 1)))
  expect draft.cited_by(at(1, 1), :en) == `{2.1} {3.1}`
  draft.amend(:strike_article(2))
  expect draft.cited_by(at(1, 1), :en) == `{struck} {2.1}`
}

test "an inserted text cites the numbers that the insertion leads to" {
  var draft = sample()
  draft.amend(:insert_articles(1, [[text(`{1.2} {3.2}`), text("own")]]))
  draft.amend(:strike_article(2))
  expect draft.cited_by(at(1, 1), :en) == `{1.2} {2.2}`
}

test "an amendment that cites what isn't there changes nothing" {
  var draft = sample()
  expect draft.amend(:insert_articles(1, [[text("fine"), text(`{4}`)]])) fails :unknown_reference(
    Number { article: 1, paragraph: 2 },
    :articles([4]),
  )
  expect draft.amend(:reword(at(2, 3), text("nowhere"))) fails :no_paragraph(_)
  expect draft == sample()
}

fn Draft.french(edit self, revision: Str, number: Number, words: Str) -> TextId {
  @receive(Translation { revision, number, language: :fr, passage: text(words) })
}

test "a translation is current until its paragraph is reworded, whatever is renumbered" {
  var draft = sample()
  draft.circulate("A")
  french = draft.french("A", at(2, 2), "second")
  draft.amend(:split(at(2, 2)))
  expect draft.standing(2, :fr) == :current(french) and draft.standing(2, :ru) == :missing
  draft.amend(:reword(at(3, 1), text("second")))
  expect draft.standing(2, :fr) == :outdated(french)
}

test "a late translation isn't current, and doesn't displace a newer one" {
  var draft = sample()
  draft.circulate("A")
  draft.amend(:reword(at(2, 1), text("changed")))
  draft.circulate("B")
  late = draft.french("A", at(2, 1), "premier")
  expect draft.standing(1, :fr) == :outdated(late)
  newer = draft.french("B", at(2, 1), "changé")
  _ = draft.french("A", at(2, 1), "premier")
  expect draft.standing(1, :fr) == :current(newer)

  // Going back to the first words doesn't revive their translation.
  draft.amend(:reword(at(2, 1), text("first")))
  expect draft.standing(1, :fr) == :outdated(newer)
}

test "a translation is read in the numbers of its revision" {
  var draft = sample()
  draft.circulate("A")
  draft.amend(:insert_articles(1, [[text("new")]]))
  draft.amend(:strike_paragraph(at(3, 1)))
  french = draft.french("A", at(1, 1), `{2.2} {2.1}`)
  expect draft.standing(0, :fr) == :current(french) and draft.standing(3, :fr) == :missing
  expect draft.cited_by(at(2, 1), :fr) == `{3.1} {struck}`
}

test "a translation cites an article for the same paragraphs as its original" {
  var draft = sample()
  draft.amend(:reword(at(1, 1), text(`{2}`)))
  draft.amend(:insert_paragraph(at(2, 3), text("third")))
  draft.circulate("A")
  _ = draft.french("A", at(1, 1), `{2}`)
  draft.amend(:split(at(2, 3)))
  expect draft.cited_by(at(1, 1), each(:en, :fr)) == `{2, 3}`
}

test "two references that read the same in a revision keep their order in its translation" {
  var draft = sample()
  draft.amend(:reword(at(1, 1), text(`{1} {2}`)))
  draft.amend(:merge(2))
  draft.circulate("A")
  _ = draft.french("A", at(1, 1), `{1} {1}`)
  draft.amend(:split(at(1, 2)))
  expect draft.cited_by(at(1, 1), each(:en, :fr)) == `{1} {2}`
}

test "an outdated translation covers added paragraphs, whether it came before them or after" {
  var draft = sample()
  is_late = each(false, true)
  draft.amend(:reword(at(1, 1), text(`{2}`)))
  draft.circulate("A")
  if not is_late { _ = draft.french("A", at(1, 1), `{2}`) }
  draft.amend(:reword(at(1, 1), text("no reference")))
  draft.amend(:insert_paragraph(at(2, 1), text("added")))
  draft.amend(:insert_paragraph(at(2, 1), text("added to the added one")))
  draft.amend(:split(at(2, 2)))
  if is_late { _ = draft.french("A", at(1, 1), `{2}`) }
  :outdated(french) = draft.standing(0, :fr) else panic("its paragraph was reworded")
  expect draft.citations(french) == [:articles([2, 3])]
}

test "an inserted article joins no earlier reference, even once it's merged" {
  var draft = sample()
  draft.amend(:reword(at(1, 1), text(`{2}`)))
  draft.amend(:split(at(2, 2)))
  draft.amend(:insert_articles(3, [[text("new"), text("also new")]]))
  expect draft.cited_by(at(1, 1), :en) == `{2, 4}`
  draft.amend(:merge(3))
  draft.amend(:strike_paragraph(at(2, 1)))
  expect draft.cited_by(at(1, 1), :en) == `{3, struck}`
}

test "a paragraph that takes the place of a reference's struck text doesn't revive it" {
  var draft = sample()
  draft.amend(:reword(at(1, 1), text(`{2}`)))
  draft.amend(:merge(2))
  draft.amend(:strike_paragraph(at(1, 2)))
  draft.amend(:strike_paragraph(at(1, 2)))
  draft.amend(:insert_paragraph(at(1, 2), text("first")))
  expect draft.cited_by(at(1, 1), :en) == `{struck}`
}

test "the mark stays through later steps, outdates nothing, and isn't in earlier revisions" {
  var draft = sample()
  draft.amend(:insert_articles(3, [[text("third")], [text("fourth")]]))
  draft.amend(:reword(at(1, 1), text(`{2, 3, 4} {2}`)))
  draft.circulate("A")
  french = draft.french("A", at(1, 1), `{2} {2, 3, 4}`)
  draft.amend(:strike_article(4))
  draft.circulate("B")
  draft.amend(:strike_article(3))
  draft.amend(:split(at(2, 2)))
  draft.amend(:merge(2))
  expect draft.standing(0, :fr) == :current(french)
  expect draft.cited_by(at(1, 1), :fr) == `{1, 2} {1, 2, struck}`

  expect draft.french("A", at(1, 1), `{2, 3, 4, struck} {2}`) fails :extra_reference(_)
  expect draft.french("B", at(1, 1), `{2, 3} {2}`) fails :extra_reference(_)
  _ = draft.french("B", at(1, 1), `{2, 3, struck} {2}`)
  expect draft.cited_by(at(1, 1), each(:en, :fr)) == `{1, 2, struck} {1, 2}`
}

test "a new wording has the mark only if it's written with it" {
  var draft = sample()
  draft.amend(:reword(at(1, 1), text(`{2, struck} {2}`)))
  draft.circulate("A")
  _ = draft.french("A", at(1, 1), `{2} {2, struck}`)
  draft.amend(:split(at(2, 2)))
  expect draft.cited_by(at(1, 1), :en) == `{2, 3, struck} {2, 3}`
  expect draft.cited_by(at(1, 1), :fr) == `{2, 3} {2, 3, struck}`
}

test "a translation that doesn't fit its revision is refused" {
  var draft = sample()
  draft.circulate("A")
  draft.amend(:insert_articles(3, [[text("new")]]))
  expect draft.circulate("A") fails :revision_exists("A")
  expect draft.french("B", at(2, 1), "premier") fails :no_revision("B")
  expect draft.french("A", at(3, 1), "nouveau") fails :no_paragraph(_)
  expect draft.french("A", at(1, 1), `{2.1} {2.1}`) fails :extra_reference(_)
  expect draft.french("A", at(1, 1), `{2.1}`) fails :missing_reference(_)

  english = Translation { revision: "A", number: at(2, 1), language: :en, passage: text("first") }
  expect draft.receive(english) fails :into_original
}

test "a paragraph can't go in an article that has just gone with its only one" {
  var draft = sample()
  draft.circulate("A")
  draft.amend(:strike_paragraph(at(1, 1)))
  _ = draft.french("A", at(2, 1), "premier")
  expect draft.circulate("A") fails :revision_exists(_)
  expect draft.amend(:insert_paragraph(at(1, 1), text("new"))) fails :only_paragraph(1)

  draft.circulate("B")
  expect draft.amend(:insert_paragraph(at(1, 1), text("new"))) succeeds
}

// The sample with a third article, circulated as A.
fn circulated() -> Draft {
  var draft = sample()
  draft.amend(:insert_articles(3, [[text("third")]]))
  draft.circulate("A")
  draft
}

fn Draft.amend_a(edit self, amendment: Amendment) -> Amendment { @amend_revision(amendment, "A") }

test "an amendment to a revision has its references follow every step since" {
  var draft = circulated()
  draft.amend(:insert_paragraph(at(2, 3), text("added")))
  draft.amend(:split(at(2, 3)))
  draft.amend(:strike_paragraph(at(2, 1)))
  draft.amend(:strike_article(4))
  expect draft.amend_a(:reword(at(1, 1), text(`{2} {2.1} {2.2} {2, 3} {3} {1, struck}`)))
    == :reword(at(1, 1), text(`{2, 3} {struck} {2.1} {2, 3, struck} {struck} {1, struck}`))
}

test "a reference to one of two articles that have since been merged covers just that one" {
  var draft = circulated()
  draft.amend(:merge(3))
  expect draft.amend_a(:reword(at(1, 1), text(`{2} {3}`))) == :reword(at(1, 1), text(`{2} {2}`))
  draft.amend(:split(at(2, 3)))
  expect draft.cited_by(at(1, 1), :en) == `{2} {3}`
}

test "a reference takes no notice of what happened before its revision" {
  var draft = sample()
  draft.amend(:insert_paragraph(at(2, 3), text("added")))
  draft.amend(:split(at(2, 3)))
  draft.circulate("A")
  expect draft.amend_a(:reword(at(1, 1), text(`{2}`))) == :reword(at(1, 1), text(`{2}`))
}

test "an insertion's references to itself aren't confused with what was inserted since" {
  var draft = circulated()
  draft.amend(:insert_articles(1, [[text("new"), text("also new")]]))
  draft.amend(:strike_article(1))
  draft.amend(:insert_articles(1, [[text("newer")]]))
  expect draft.amend_a(:insert_articles(2, [[text(`{2.2} {3.1}`), text(`{2}`)]]))
    == :insert_articles(3, [[text(`{3.2} {4.1}`), text(`{3}`)]])
}

test "an inserted paragraph is in its own references as it would have been in the revision" {
  var draft = circulated()
  draft.amend(:reword(at(1, 1), text(`{2} {3}`)))
  draft.amend(:insert_paragraph(at(2, 3), text("moves to article 3")))
  draft.amend(:split(at(2, 3)))
  draft.amend(:merge(4))
  _ = draft.amend_a(:insert_paragraph(at(3, 1), text(`{2} {3}`)))
  draft.amend(:split(at(3, 3)))
  draft.amend(:split(at(3, 2)))
  expect draft.cited_by(at(4, 1), :en) == `{2, 3} {4, 5}`
  expect draft.cited_by(at(1, 1), :en) == `{2, 3, 4} {5}`
}

test "a mistake in an amendment to a revision comes before a clash, and neither changes anything" {
  var draft = circulated()
  draft.amend(:reword(at(3, 1), text("changed")))
  draft.amend(:insert_articles(4, [[text("fourth")]]))
  before = copy draft
  expect draft.amend_a(:reword(at(3, 1), text(`{4}`))) fails :unknown_reference(_, _)
  expect draft.amend_a(:strike_article(4)) fails :no_article(4)
  expect draft.amend_a(:reword(at(3, 1), text(`{3}`))) fails :reworded(_)
  expect draft.amend_revision(:merge(2), "B") fails :no_revision("B")
  expect draft == before
}

fn Draft.restore_from(edit self, source: Str, number: Number) {
  expect @restore(@text_to_restore(Restoration { number, source }, none)) == number
}

test "a restored text's references have followed every step since its revision" {
  var draft = circulated()
  draft.amend(:reword(at(1, 1), text(`{2} {2.1} {2.2} {2, 3} {3}`)))
  draft.circulate("B")
  draft.amend(:reword(at(1, 1), text("no reference")))
  draft.amend(:insert_paragraph(at(2, 3), text("added")))
  draft.amend(:split(at(2, 3)))
  draft.amend(:strike_paragraph(at(2, 1)))
  draft.amend(:strike_article(4))
  draft.restore_from("B", at(1, 1))
  expect draft.cited_by(at(1, 1), :en) == `{2, 3} {struck} {2.1} {2, 3, struck} {struck}`
}

test "a restored reference to part of a merged article still covers just that part" {
  var draft = circulated()
  draft.amend(:reword(at(1, 1), text(`{2} {3}`)))
  draft.amend(:merge(3))
  draft.circulate("B")
  draft.amend(:reword(at(1, 1), text("no reference")))
  draft.restore_from("B", at(1, 1))
  expect draft.cited_by(at(1, 1), :en) == `{2} {2}`
  draft.amend(:split(at(2, 3)))
  expect draft.cited_by(at(1, 1), :en) == `{2} {3}`
}

test "a restoration revives no translation, however late it arrives, and needs a new one" {
  var draft = circulated()
  _ = draft.french("A", at(1, 1), `{2.1} {2.2}`)
  draft.amend(:reword(at(1, 1), text("changed")))
  draft.circulate("B")
  changed = draft.french("B", at(1, 1), "changé")
  draft.restore_from("A", at(1, 1))
  expect draft.standing(0, :fr) == :outdated(changed)
  _ = draft.french("A", at(1, 1), `{2.1} {2.2}`)
  expect draft.standing(0, :fr) == :outdated(changed)

  draft.circulate("C")
  fresh = draft.french("C", at(1, 1), `{2.2} {2.1}`)
  expect draft.standing(0, :fr) == :current(fresh)
}

test "a restoration parts the strike of an only paragraph from an insertion" {
  var draft = circulated()
  draft.amend(:reword(at(3, 1), text("changed")))
  draft.amend(:strike_paragraph(at(1, 1)))
  draft.restore_from("A", at(2, 1))
  expect draft.amend(:insert_paragraph(at(1, 1), text("new"))) succeeds
}
