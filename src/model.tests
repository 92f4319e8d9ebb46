// Checks generated sessions against a plain model, written from the spec and README.md. The model
// writes a record and predicts what's printed, and calls none of the program's code.
import ./comparison
import ./draft { Draft, TextId }
import ./language { Language }
import ./old_draft { OldDraft }
import ./record { Record }
import ./report
import ./treaty { Treaty }

// Each pick is taken modulo the number of choices.
type Move =
  | insert_article(u8, Cite)
  | insert_paragraph(u8, u8, Cite)
  | reword(u8, Cite)
  | split(u8)
  | merge(u8)
  | strike_article(u8)
  | strike_paragraph(u8)
  | circulate
  | translate(revision: u8, paragraph: u8)

// A reference to articles also names those of the `others`, and may be written with the mark.
data Cite { pick: u8, is_article: Bool, others: Picks = [], is_marked: Bool = false }
type Picks = List<u8> where it.size <= 2

// A paragraph's name is the line that brought it, and its wording the line that last worded it.
data Paragraph { name: Int, wording: Int }
data Reference { covered: List<Int>, is_article: Bool, is_marked: Bool }
data Place { article: Int, index: Int }

data Paper {
  articles: List<List<Paragraph>> = [],
  references: Map<Int, Reference> = Map(),  // the one that each wording so far has
}

fn Paper.places(self) -> List<Place> {
  var places = List<Place>()
  for article, paragraphs in @articles {
    for index in 0..paragraphs.size { places.push(Place { article, index }) }
  }

  places
}

fn Paper.pick(self, pick: u8) -> Place { @places()[Int(pick) % @places().size] }
fn Paper.at(self, place: Place) -> Paragraph { @articles[place.article][place.index] }
fn Place.number(self) -> Text { "{@article + 1}.{@index + 1}" }

fn Paper.covered(self, reference: Reference) -> List<Place> {
  @places().filter(place => reference.covered.has(@at(place).name))
}

fn Paper.named(self, reference: Reference) -> List<Int> {
  Set.of(@covered(reference).map(place => place.article + 1)).keys()
}

fn Paper.reference(self, paragraph: Paragraph) -> Text {
  reference = @references[paragraph.wording]
  places = @covered(reference)
  if places.is_empty() { return `{struck}` }
  if not reference.is_article { return "\{{places[0].number()}}" }
  mark = if reference.is_marked { ", struck" } else { "" }
  "\{" + @named(reference).map(article => "{article}").join(", ") + mark + "}"
}

// Marks each reference that names fewer articles once these paragraphs are gone.
fn Paper.strike(edit self, struck: [Paragraph]) {
  before = copy self
  for edit article in @articles { article.retain(paragraph => not struck.has(paragraph)) }
  @articles.retain(article => not article.is_empty())
  for wording, reference in before.references {
    if @named(reference).size < before.named(reference).size {
      @references[wording].is_marked = true
    }
  }
}

data Model {
  paper: Paper = Paper {},
  revisions: List<Paper> = [],
  french: List<Paragraph> = [],  // each paragraph that was translated, as the translator saw it
  lines: List<Text> = ["draft in en"],
}

// Gives the paragraph at this place a new wording, and returns its text.
fn Model.word(edit self, place: Place, cite: Cite) -> Text {
  cited = if cite.is_article {
    ([cite.pick] + cite.others).flat_map(pick => @paper.articles[@paper.pick(pick).article])
  } else {
    [@paper.at(@paper.pick(cite.pick))]
  }

  paragraph = Paragraph { name: @paper.at(place).name, wording: @lines.size }
  @paper.articles[place.article][place.index] = paragraph
  @paper.references[paragraph.wording] = Reference {
    covered: cited.map(each_cited => each_cited.name),
    is_article: cite.is_article,
    is_marked: cite.is_marked,
  }

  "wording {paragraph.wording} {@paper.reference(paragraph)}"
}

// Makes the move and returns its step in the record, or none if it isn't possible.
fn Model.make(edit self, move: Move) -> Text? {
  count = @paper.articles.size
  if count == 0 and move is not :insert_article(_, _) { return none }
  fresh = Paragraph { name: @lines.size, wording: 0 }
  match move {
    :insert_article(pick, cite) => {
      article = Int(pick) % (count + 1)
      @paper.articles.insert(article, [fresh])
      "insert article {article + 1}\n {@word(Place { article, index: 0 }, cite)}"
    }
    :insert_paragraph(pick, index, cite) => {
      article = Int(pick) % count
      place = Place { article, index: Int(index) % (@paper.articles[article].size + 1) }
      @paper.articles[article].insert(place.index, fresh)
      neighbour = @paper.articles[article][if place.index == 0 { 1 } else { place.index - 1 }]
      for _, edit reference in @paper.references {
        if reference.is_article and reference.covered.has(neighbour.name) {
          reference.covered.push(fresh.name)
        }
      }

      "insert paragraph {place.number()}: {@word(place, cite)}"
    }
    :reword(pick, cite) => {
      place = @paper.pick(pick)
      "reword {place.number()}: {@word(place, cite)}"
    }
    :split(pick) => {
      place = @paper.pick(pick)
      if place.index == 0 { return none }
      rest = @paper.articles[place.article].split_off(place.index)
      @paper.articles.insert(place.article + 1, rest)
      "split article {place.article + 1} before paragraph {place.index + 1}"
    }
    :merge(pick) => {
      if count < 2 { return none }
      article = Int(pick) % (count - 1)
      next = @paper.articles.remove(article + 1)
      @paper.articles[article].append(next)
      "merge articles {article + 1} and {article + 2}"
    }
    :strike_article(pick) => {
      @paper.strike(@paper.articles[Int(pick) % count])
      "strike article {Int(pick) % count + 1}"
    }
    :strike_paragraph(pick) => {
      place = @paper.pick(pick)
      @paper.strike([@paper.at(place)])
      "strike paragraph {place.number()}"
    }
    :circulate => {
      @revisions.push(@paper)
      "circulate R{@revisions.size - 1}"
    }
    :translate(revision, pick) => {
      if @revisions.is_empty() { return none }
      which = Int(revision) % @revisions.size
      paper = @revisions[which]
      seen = paper.at(paper.pick(pick))
      @french.push(seen)
      words = "version {seen.wording} {paper.reference(seen)}"
      "translate {paper.pick(pick).number()} of R{which} into fr: {words}"
    }
  }
}

fn Model.edition(self, is_french: Bool) -> Text {
  var articles = List<Text>()
  for place in @paper.places() {
    paragraph = @paper.at(place)
    translated = @french.filter(seen => seen.name == paragraph.name)
    text = if not is_french {
      "wording {paragraph.wording} {@paper.reference(paragraph)}"
    } else if translated.max_by(seen => seen.wording) is some(seen) {
      flag = if seen.wording == paragraph.wording { "" } else { "[OUTDATED] " }
      "{flag}version {seen.wording} {@paper.reference(seen)}"
    } else {
      "[NOT TRANSLATED]"
    }

    if place.index == 0 { articles.push("Article {place.article + 1}\n") }
    articles[place.article].add("  {place.number()} {text}\n")
  }

  articles.join("\n")
}

// Every session begins with something to amend and to translate.
const opening: List<Move> = [
  :insert_article(0, Cite { pick: 0, is_article: true }),
  :insert_paragraph(0, 1, Cite { pick: 0, is_article: false }),
  :insert_article(1, Cite { pick: 1, is_article: false }),
  :insert_paragraph(1, 1, Cite { pick: 0, is_article: true }),
  :insert_article(2, Cite { pick: 0, is_article: true, others: [2] }),
  :circulate,
  :translate(0, 4),
]

fn session(moves: [Move]) -> Model {
  var model = Model {}
  for move in opening + moves {
    if model.make(move) is some(line) { model.lines.push(line) }
  }

  model
}

fn Model.replay(self) -> (OldDraft, Treaty) {
  var older = OldDraft.open("en"), newer = Treaty.new(:en)
  for step in Record.parse(@lines.join("\n")).steps {
    newer.apply(step.event)
    older.apply(step.event)
  }

  (older, newer)
}

test "the original and a translation are printed as the model predicts" (moves: List<Move>) {
  model = session(moves)
  (_, newer) = model.replay()
  expect report.edition(:en, newer.edition(:en)) == model.edition(false)
  expect report.edition(:fr, newer.edition(:fr)) == model.edition(true)
}

test "flags lists just the references that the model has as struck" (moves: List<Move>) {
  model = session(moves)
  (_, newer) = model.replay()
  expected = model.paper.places().filter_map(place => {
    reference = model.paper.reference(model.paper.at(place))
    if not reference.contains("struck") { return none }
    extent = if reference == `{struck}` { "" } else { "partly " }
    "{place.number()}: reference 1 is {extent}to deleted text"
  })

  listed = report.flags(newer.draft).lines().filter(line => line.contains("reference")).join("\n")
  expect listed == expected.join("\n")
}

// Each wording has its own words, so two lines are the same just if their texts and flags are.
test "a paragraph is listed just when the old module differs from the model" (moves: List<Move>) {
  model = session(moves)
  (older, newer) = model.replay()
  for language in [Language.en, Language.fr] {
    old_lines = older.texts(language.name)
      .map(text => "  {text.number} {if text.is_outdated { "[OUTDATED] " } else { "" }}{text.text}")
    new_lines = model.edition(language == :fr)
      .lines()
      .filter(line => line.starts_with(" ") and not line.ends_with("]"))
      .map(line => "{line}")
    unshared = old_lines.filter(line => not new_lines.has(line))
      + new_lines.filter(line => not old_lines.has(line))

    // An outdated line only matters if the other side has the same words.
    expected = unshared
      .filter(
        line => not line.contains("[OUTDATED]")
          or unshared.count(other => other.cut('{').0 == line.cut('{').0) > 1
      )
      .map(line => "{line.trim().cut(' ').0}")
    listed = comparison.differences(older, newer).filter(found => found.language == language)
    expect Set.of(listed.map(found => "{found.number}")) == Set.of(expected)
  }
}

// Returns the items between the braces of each text's reference, in every language and wording.
fn readings(draft: Draft) -> Map<TextId, List<Text>> {
  Map.of(draft.texts.keys(), text => {
    printed = "{draft.citations(text)[0]}"
    (text, printed[1..printed.size - 1].split(',').map(item => "{item.trim()}"))
  })
}

// This looks only at what the program shows before and after each step, and not at the model's
// rule.
test "striking out never shortens a reference unflagged, and a flag stays" (moves: List<Move>) {
  var treaty = Treaty.new(:en)
  for step in Record.parse(session(moves).lines.join("\n")).steps {
    before = readings(treaty.draft)
    treaty.apply(step.event)
    after = readings(treaty.draft)
    for text, items in before {
      is_shortened = step.heading.starts_with("strike") and after[text].size < items.size
      if is_shortened or items.has("struck") { expect after[text].has("struck") }
      if items == ["struck"] { expect after[text] == items }
    }
  }
}

// Only a merger can leave a reference with part of an article. So without one, no paragraph's
// history may show: what matters is just which articles stand.
test "a reference to an article keeps all of it for as long as it stands" (moves: List<Move>) {
  var treaty = Treaty.new(:en)
  unmerged = moves.filter(move => move is not :merge(_))
  for step in Record.parse(session(unmerged).lines.join("\n")).steps {
    before = readings(treaty.draft)
    count = treaty.draft.outline.sizes.size
    treaty.apply(step.event)
    after = readings(treaty.draft)
    for text, items in before {
      if step.event is :amend(:split(number)) and items.has("{number.article}") {
        expect after[text].has("{number.article}") and after[text].has("{number.article + 1}")
      }

      is_to_articles = not items[0].has('.')
      if is_to_articles and treaty.draft.outline.sizes.size == count { expect after[text] == items }
    }
  }
}
