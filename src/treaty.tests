import ./helpers { at, plainly, text }
import ./passage { Words }
import ./record { Record }
import ./text_store { TextStores }

fn sample() -> Treaty {
  record = Record.parse("""
    draft in en
    article 1
      See \{2.1}.
    article 2
      Old words.
    circulate A
    reword 2.1: New words.
    insert article 1
      First.
    translate 1.1 of A into fr: Voir \{2.1}.
    translate 2.1 of A into fr: Anciens mots.
    """)

  var treaty = Treaty.new(record.original)
  for step in record.steps { _ = treaty.apply(step.event) }
  treaty
}

test "the words come from the Python store, and the numbers and flags from the draft" {
  expect sample().edition(:fr) == [
    Row { id: 2, number: at(1, 1), content: :missing, is_in_doubt: false },
    Row { id: 0, number: at(2, 1), content: :current(text(`Voir {3.1}.`)), is_in_doubt: false },
    Row { id: 1, number: at(3, 1), content: :outdated(text("Anciens mots.")), is_in_doubt: false },
  ]
  expect sample().edition(:en)[2].content == :current(text("New words."))
}

test "a text that the store loses or damages is reported" {
  treaty = sample()
  TextStores.get.answer_next(each(none, "Voir.", `Voir {`))
  expect treaty.edition(:fr) fails LostText { language: :fr, .. }
}

test "any words come back from the store as they were written" (before: Words, after: Words) {
  passage = Passage { words: [before, after], citations: [:paragraph(at(3, 1))] }
  var treaty = sample()
  _ = treaty.apply(plainly(:reword(at(1, 1), passage)))
  expect treaty.edition(:en)[0].content == :current(passage)
}
