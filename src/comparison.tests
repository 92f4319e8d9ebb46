import ./helpers { at, text }
import ./old_draft { OldDrafts, OldText }
import ./record { Record }

const opening = """
  draft in en
  article 1
    a \{2.2}
  article 2
    b
    c
  circulate A
  """

fn after(steps: Str) -> List<(Text, Disagreement)> {
  var older = OldDraft.open("en"), newer = Treaty.new(:en)
  for step in Record.parse("{opening}\n{steps}").steps { older.apply(newer.apply(step.event)) }

  differences(older, newer).map(found => ("{found.number} {found.language}", found.disagreement))
}

test "nothing is listed while the two agree" {
  expect after("translate 1.1 of A into fr: A \{2.2}\ninsert article 1\n d\nreword 2.1: e") == []
}

test "a reference that points elsewhere is listed in each language that has it" {
  moved: Disagreement = :reference(1, :paragraph(at(2, 2)), :paragraph(at(3, 1)))
  expect after("translate 1.1 of A into ar: A \{2.2}\nsplit article 2 before paragraph 2")
    == [("1.1 ar", moved), ("1.1 en", moved)]
  expect after("strike paragraph 2.2") == [("1.1 en", :reference(1, :paragraph(at(2, 2)), :struck))]
}

test "a late translation is current only in the older module" {
  expect after("reword 2.1: d\ntranslate 2.1 of A into fr: B") == [("2.1 fr", :only_old_current)]
}

test "a late translation that overwrites a newer one is listed, though both have a current text" {
  steps = "reword 2.1: d\ncirculate B\ntranslate 2.1 of B into fr: D\ntranslate 2.1 of A into fr: B"
  expect after(steps) == [("2.1 fr", :other_words)]
}

test "a translation under the wrong number is listed at both places" {
  expect after("insert paragraph 2.1: d\ntranslate 2.1 of A into fr: B")
    == [("2.1 fr", :only_old_current), ("2.2 fr", :only_new_current)]
  expect after("strike article 1\ntranslate 2.2 of A into fr: C")
    == [("1.2 fr", :only_new_current), ("2.2 fr", :stray)]
}

test "a difference doesn't arise again when it changes its kind, or its paragraph's number" {
  flag = Difference {
    number: at(1, 1),
    language: :fr,
    paragraph: 0,
    disagreement: :only_new_current,
  }

  later = Difference { ..flag, number: at(2, 1), disagreement: :other_words }
  expect arisen([flag], [later]) == []

  stray = Difference { ..flag, paragraph: none, disagreement: :stray }
  shifted = Difference { ..stray, number: at(2, 1) }
  expect arisen([flag, stray], [stray, shifted]) == [shifted]
}

test "references are compared in an outdated text, but not between different texts" {
  expect disagreements(:current(text(`a {1} {2}`)), :outdated(text(`a {1} {3}`)))
    == [:only_old_current, :reference(2, :articles([2]), :articles([3]))]
  expect disagreements(:outdated(text(`a {1}`)), :outdated(text(`b {2}`))) == []
}

test "a damaged text from the older module is reported" {
  OldDrafts.texts.answer_next([OldText { number: at(1, 1), text: `a {`, is_outdated: false }])
  expect after("") fails DamagedText { language: :ar, .. }
}
