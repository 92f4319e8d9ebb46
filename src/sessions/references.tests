// What becomes of the references in a generated session.
import ../helpers { plainly }
import ../model/moves { Draw, moves_of }
import ../model/session { model_after }
import ../passage { Citation }
import ../record { Record }
import ../report
import ../treaty { Row, Treaty }
import ./common { events, merger, readings, reworded, split_all }

// This looks only at what the program shows before and after each step, and not at the model's
// rule.
test "striking out never shortens a reference unflagged, and a flag stays" (draws: List<Draw>) {
  var treaty = Treaty.new(:en)
  for step in Record.parse(model_after(:en, moves_of(draws)).record()).steps {
    before = readings(treaty.draft)
    _ = treaty.apply(step.event)
    after = readings(treaty.draft)
    for cited, items in before {
      is_shortened = step.heading.starts_with("strike") and after[cited].size < items.size
      if is_shortened or items.has("struck") { expect after[cited].has("struck") }
      if items == ["struck"] { expect after[cited] == items }
    }
  }
}

// Only a merger can leave a reference with part of an article. So without one, no paragraph's
// history may show: what matters is just which articles stand.
test "a reference to an article keeps all of it for as long as it stands" (draws: List<Draw>) {
  var treaty = Treaty.new(:en)
  unmerged = moves_of(draws).filter(move => move is not :amend(:merge(_)))
  for step in Record.parse(model_after(:en, unmerged).record()).steps {
    before = readings(treaty.draft)
    count = treaty.draft.outline.sizes.size
    made = treaty.apply(step.event)
    after = readings(treaty.draft)
    for cited, items in before {
      if made is :amend(:split(number)) and items.has("{number.article}") {
        expect after[cited].has("{number.article}") and after[cited].has("{number.article + 1}")
      }

      is_to_articles = not items[0].has('.')
      if is_to_articles and treaty.draft.outline.sizes.size == count {
        expect after[cited] == items
      }
    }
  }
}

fn Row.citations(self) -> List<Citation> {
  (@content.passage() else panic("the original has every text")).citations
}

// A reader takes a reference to mean what it would if it were written today. This goes only by what
// the program shows, and not by the model's rule.
test "flags lists a reference just when a reader would take it for other text than it covers" (
  draws: List<Draw>,
) {
  record =
    model_after(:en, each([], merger, reworded) + moves_of(draws.first_items(each(4, 40)))).record()
  var meant = Treaty.new(:en), afresh = Treaty.new(:en)
  for event in events(record) {
    _ = meant.apply(event)
    _ = afresh.apply(event)
  }

  flags = report.flags(meant.draft).lines()
  rows = meant.edition(:en)
  for row in rows {
    passage = row.content.passage() else panic("the original has every text")
    _ = afresh.apply(plainly(:reword(row.number, passage)))
  }

  split_all(edit meant)
  split_all(edit afresh)
  understood = afresh.edition(:en)
  for at, row in meant.edition(:en) {
    for nth, covered in row.citations() {
      line = "{rows[at].number}: reference {nth + 1} takes in other text after a merger"
      expect flags.has(line) == (covered != understood[at].citations()[nth])
    }
  }
}
