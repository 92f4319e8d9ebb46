// Generated restorations.
import ../amendment { Restoration }
import ../model/moves { Draw, Move, Picks, moves_of }
import ../model/session { model_after }
import ../treaty { Treaty }
import ./common { check_against_model, events, readings, reworded }

test "a restoration is made or refused just as the model predicts" (
  since: List<Draw>,
  picks: Picks,
  later: List<Draw>,
) {
  numbering: List<Move> = each([], [:table_against(2)])
  restorations: List<Move> = picks.flat_map(pick => [:restore(1, pick), :restore(pick, 3)])
  (before, after) = (moves_of(since.first_items(each(4, 12))), moves_of(later.first_items(12)))
  check_against_model(reworded + before + numbering + restorations + after)
}

test "a restored reference to part of an article can be translated once that's split off" {
  check_against_model([
    :amend(:merge(13)),
    :amend(:strike_article(0)),
    :amend(:insert_article(0, [[]])),
    :amend(:insert_article(0, [[], [], []])),
    :amend(:insert_article(0, [[]])),
    :circulate,
    :amend(:strike_article(0)),
    :circulate,
    :amend(:reword(26, [])),
    :restore(0, 0),
    :circulate,
    :amend(:insert_article(0, [[]])),
    :amend(:split(7)),
    :circulate,
    :translate(4, 6, 0, []),
  ])
}

// This goes only by what the program shows, and not by the model's rule.
test "once all is restored, the draft reads as if nothing had been reworded" (draws: List<Draw>) {
  var treaty = Treaty.new(:en), unreworded = Treaty.new(:en)
  for at, event in events(
    model_after(:en, reworded + moves_of(draws.first_items(each(4, 20)))).record()
  ) {
    made = treaty.apply(event)
    is_undone = made is :amend(:reword(number, _))
      and treaty.draft.revisions.get("R1") is some(source)
      and source.outline.order.has(treaty.draft.outline.paragraph(number))
    if is_undone {
      // It may part a strike from an insertion.
      _ = unreworded.apply(:circulate("No rewording {at}"))
    } else if event is not :receive(_) {
      _ = unreworded.apply(event)
    }
  }

  before = copy treaty.draft
  for row in treaty.edition(:en) {
    if not before.revisions["R1"].outline.order.has(row.id) { continue }
    _ = treaty.apply(:propose(:restore(Restoration { number: row.number, source: "R1" }), none))
  }

  expect treaty.edition(:en) == unreworded.edition(:en)
  expect treaty.draft.outline == before.outline and treaty.draft.revisions == before.revisions
}

test "of makes no difference to a restoration straight after the circulation" (draws: List<Draw>) {
  var plain = Treaty.new(:en), tabled = Treaty.new(:en)
  for at, event in events(
    model_after(:en, reworded + [:restore(1, 3)] + moves_of(draws)).record()
  ) {
    var same = copy event
    if event is :propose(:restore(restoration), none) {
      _ = tabled.apply(:circulate("Just now {at}"))
      same = :propose(:restore(restoration), "Just now {at}")
    }

    expect tabled.apply(same) == plain.apply(event)
  }

  expect readings(tabled.draft) == readings(plain.draft)
}
