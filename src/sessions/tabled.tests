// Generated amendments to a revision.
import ../model/moves { Draw, Move, moves_of }
import ../model/session { model_after }
import ../report
import ../treaty { Treaty }
import ./common { check_against_model, events, readings }

// Random moves soon leave little of a revision. These give it longer articles, and more of them.
// One is split off from the paragraph that it was added to, so references mustn't take it in again.
const longer: List<Move> = [
  :amend(:insert_article(1, [[], [], []])),
  :amend(:insert_article(4, [[], []])),
  :amend(:insert_paragraph(0, 2, [])),
  :amend(:split(2)),
  :circulate,
]

test "an amendment to a revision is converted or overtaken just as the model predicts" (
  since: List<Draw>,
  tabled: List<Draw>,
) {
  before = longer + moves_of(since.first_items(each(0, 4, 12)))
  check_against_model(before + [:table_against(1)] + moves_of(tabled))
}

test "the model converts an amendment whose place is past the 256th article" {
  set_time_limit(120s)
  tabled = List.filled(255, Move.amend(:insert_article(163, [[]])))
  check_against_model(longer + [:table_against(1)] + tabled)
}

test "of makes no difference straight after the circulation" (draws: List<Draw>) {
  var plain = Treaty.new(:en), tabled = Treaty.new(:en)
  moves = moves_of(draws)
  in_todays_numbers = moves.filter(move => move is not :table_against(_))
  for at, event in events(model_after(:en, each(moves, in_todays_numbers)).record()) {
    made = plain.apply(event)
    if event is :propose(:amend(amendment), none) {
      _ = tabled.apply(:circulate("Just now {at}"))
      expect tabled.apply(:propose(:amend(amendment), "Just now {at}")) == :amend(amendment)
    } else {
      expect tabled.apply(event) == made
    }

    expect readings(tabled.draft) == readings(plain.draft)
  }

  expect report.flags(tabled.draft) == report.flags(plain.draft)
}
