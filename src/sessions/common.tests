// The tests in this folder run generated sessions through the program. Some compare it with the
// model, and the others look for harm in what it shows, without the model's rule.
import ../draft { Draft, ReferenceId, Refusal, TextId }
import ../helpers { plain_steps, plainly }
import ../model/model { Model, Refused }
import ../model/moves { Move }
import ../model/printing { predict_edition }
import ../model/session { Session }
import ../old_draft { OldDraft }
import ../placement { Overtaken }
import ../record { Event, Record }
import ../report
import ../treaty { Treaty }

// Random moves seldom translate two references that read the same. These make 1.4 have two, and
// translate it into each language, in various orders.
pub const merger: List<Move> = [
  :amend(:merge(0)),
  :circulate,
  :translate(1, 3, 0, []),
  :translate(1, 3, 1, [0]),
  :translate(1, 3, 2, [1]),
  :translate(1, 3, 3, [0, 1]),
  :translate(1, 3, 4, [1, 0]),
]

// Random moves seldom restore anything. These reword each of the opening paragraphs between R1 and
// R2. In R1, some of their references cover just part of an article.
pub const reworded: List<Move> = [
  :amend(:merge(0)),
  :circulate,
  :amend(:reword(0, [])),
  :amend(:reword(1, [:articles(0, [], false)])),
  :amend(:reword(2, [])),
  :amend(:reword(3, [:paragraph(4)])),
  :amend(:reword(4, [:articles(4, [], true)])),
  :circulate,
]

pub fn replay(model: Model) -> (OldDraft, Treaty) {
  var older = OldDraft.open(model.original.name), newer = Treaty.new(model.original)
  for event in events(model.record()) { older.apply(newer.apply(event)) }
  (older, newer)
}

pub fn events(record: Str) -> List<Event> { Record.parse(record).steps.map(step => step.event) }

// Reads one step that isn't part of a record.
pub fn event_of(step: Str) -> Event { events("draft in en\n{step}")[1] }

// Returns the items between the braces of each text's references, in every language and wording.
// They go by identity, since a second translation may put them in another order.
pub fn readings(draft: Draft) -> Map<(TextId, ReferenceId), List<Text>> {
  var found = Map<(TextId, ReferenceId), List<Text>>()
  for text, filed in draft.texts {
    for at, citation in draft.citations(text) {
      printed = "{citation}"
      found[(text, filed.references[at])] =
        printed[1..printed.size - 1].split(',').map(item => "{item.trim()}")
    }
  }

  found
}

// Makes an article of every paragraph, so that each reference shows just what it covers.
pub fn split_all(edit treaty: Treaty) {
  for number in treaty.draft.outline.numbers().reversed() {
    if number.paragraph > 1 { _ = treaty.apply(plainly(:split(number))) }
  }
}

// Checks that the Treaty takes or refuses each step as the model does, and that each reference then
// covers what it does in the model.
pub fn check_against_model(moves: [Move]) {
  Session { model, refused, .. } = Session.of(:en, moves)
  converted = plain_steps(model.converted_record())
  var treaty = Treaty.new(:en)
  for at, event in events(model.record()) {
    expect treaty.apply(event) == converted[at]
    for Refused { step, reason } in refused.get(at) else [] {
      match reason {
        :mistake => expect treaty.apply(event_of(step)) fails Refusal(_)
        :overtaken => expect treaty.apply(event_of(step)) fails Overtaken(_)
      }
    }
  }

  split_all(edit treaty)
  var paper = model.paper
  paper.articles = paper.places().map(place => [paper.at(place)])
  expect report.edition(:en, treaty.edition(:en)) == predict_edition(Model { ..model, paper }, :en)
}
