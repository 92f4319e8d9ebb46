// Generated insertions that follow the strike of a paragraph.
import ../draft { Refusal }
import ../model/moves { Draw, Move, Pick, moves_of }
import ../model/session { model_after }
import ../treaty { Treaty }
import ./common { check_against_model, event_of, events }

// Random moves seldom insert a paragraph just where one was struck.
test "an insertion after a strike is made or refused just as the model predicts" (
  since: List<Draw>,
  struck: Pick,
  between: Draw,
  inserted: Pick,
) {
  // One strike leaves an article with a single paragraph, and the next may be of that.
  strikes: List<Move> = [:amend(:strike_paragraph(0)), :amend(:strike_paragraph(each(0, struck)))]
  pause: List<Move> = each([], [:translate(0, 0, 0, [])], [:table_against(0)], moves_of([between]))
  insertion: Move = :amend(:insert_paragraph(each(0, inserted), inserted, []))
  before = moves_of(since.first_items(each(0, 8)))
  check_against_model(before + strikes + pause + [insertion])
}

// This goes only by what the program shows, and not by the model's rule.
test "a paragraph that replaces a struck one changes no number, or else is refused" (
  draws: List<Draw>,
  pick: Pick,
) {
  model = model_after(:en, moves_of(draws.first_items(each(0, 12))))
  if model.paper.articles.is_empty() { return }
  place = model.paper.pick(pick)
  strike = "strike paragraph {place.number()}" + each("", " of Last")
  translation = each("", `translate 1.2 of R0 into fr: a {1.1}`)
  var treaty = Treaty.new(:en)
  for event in events("{model.record()}\ncirculate Last\n{strike}\n{translation}") {
    _ = treaty.apply(event)
  }

  replacement = event_of("insert paragraph {place.number()}: a")
  if model.paper.articles[place.article].size == 1 {
    expect treaty.apply(replacement) fails Refusal(_)
  } else {
    _ = treaty.apply(replacement)
    expect treaty.draft.outline.numbers() == treaty.draft.revisions["Last"].outline.numbers()
  }
}
