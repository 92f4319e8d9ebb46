// Turns a list of moves into a record, and the steps that would have to be refused on the way.
import ../language { Language }
import ./model { Model, Refused }
import ./moves { Amendment, Article, Move, Pick }

// Every session begins with something to amend and to translate.
const opening_articles: List<Article> = [
  [[:articles(0, [], false), :paragraph(3)], [:paragraph(0)]],
  [[:paragraph(1)], [:articles(0, [], false), :articles(2, [], false), :paragraph(4)]],
  [[:articles(0, [2], false), :paragraph(2)]],
]

const opening_moves: List<Move> = [
  :circulate,
  :translate(0, 4, 0, [0]),
  :translate(0, 3, 0, [0, 1]),
  :translate(0, 0, 0, []),
  :translate(0, 0, 1, [0]),
  :translate(0, 0, 2, []),
  :translate(0, 0, 3, [0]),
  :translate(0, 0, 4, []),
]

pub data Session {
  model: Model,
  against: Int? = none,                      // the revision whose numbers are in use
  refused: Map<Int, List<Refused>> = Map(),  // by the step that they came straight after
}

fn Session.open(original: Language) -> Session {
  Session { model: Model.open(original, opening_articles) }
}

fn Session.set_aside(edit self, refused: Refused) {
  @refused.get_or_insert(@model.steps.size - 1, []).push(refused)
}

fn Session.amend(edit self, amendment: Amendment) {
  match @against {
    some(which) => @model.amend_revision(amendment, which)
    none => @model.amend(amendment)
  }
}

fn Session.restore_next(edit self, revision: Pick, pick: Pick) {
  places = @model.numbering(@against).places()
  for offset in 0..places.size {
    named = places[(pick + offset) % places.size]
    @model.restore(named, revision % @model.revisions.size, @against) catch refused {
      @set_aside(refused)
      continue
    }

    return
  }
}

// Adds a step to the record, unless the move is impossible or refused, or only chooses a revision.
fn Session.enter(edit self, move: Move) {
  match move {
    :amend(amendment) => @amend(amendment) catch refused { @set_aside(refused) }
    :restore(revision, pick) => @restore_next(revision, pick)

    // An empty draft isn't circulated, so that a revision always has something to pick.
    :circulate => if not @model.paper.articles.is_empty() {
      @model.circulate()
      @against = none
    }
    :table_against(revision) => @against = revision % @model.revisions.size
    :translate(revision, pick, into, swaps) => @model.translate(revision, pick, into, swaps)
  }
}

pub fn Session.of(original: Language, moves: [Move]) -> Session {
  var session = Session.open(original)
  for move in opening_moves + moves { session.enter(move) }
  session
}

pub fn model_after(original: Language, moves: [Move]) -> Model { Session.of(original, moves).model }

// Returns the model after each step of the record.
pub fn history(original: Language, moves: [Move]) -> List<Model> {
  var session = Session.open(original), models: List<Model> = [session.model]
  for move in opening_moves + moves {
    session.enter(move)
    if session.model.steps.size > models.size { models.push(session.model) }
  }

  models
}
