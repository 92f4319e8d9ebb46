// Checks generated sessions against a plain model, written from the spec and README.md. The model
// writes a record and predicts what's printed. It calls the program's code only to replay that
// record.
import ./amendment { Restoration }
import ./comparison
import ./placement { Overtaken }
import ./draft { Draft, ReferenceId, Refusal, TextId }
import ./helpers { plain_steps, plainly }
import ./language { Language }
import ./old_draft { OldDraft }
import ./passage { Citation }
import ./record { Event, Record }
import ./report
import ./treaty { Row, Treaty }

// A choice of a place, a revision or a language. It's taken modulo the number of choices, so any
// value will do. It's as wide as a position, since a converted amendment picks today's place.
pub type Pick = Size

pub type Amendment =
  | insert_article(Pick, Article)
  | insert_paragraph(article: Pick, index: Pick, Cites)
  | reword(Pick, Cites)
  | split(Pick)
  | merge(Pick)
  | strike_article(Pick)
  | strike_paragraph(Pick)

pub type Move =
  | amend(Amendment)
  | restore(revision: Pick, paragraph: Pick)  // or the next one that can be restored
  | circulate
  | table_against(revision: Pick)  // amendments are in its numbers, until the next is circulated
  | translate(revision: Pick, paragraph: Pick, language: Pick, swaps: Picks)

// What a test generates. A variant's cases are drawn about equally often, so only one Move in five
// would be an amendment, for all seven kinds together. This makes it three in five.
pub type Draw = move(Move) | amendment(Amendment)

pub fn moves_of(draws: [Draw]) -> List<Move> {
  draws.map(draw => match draw {
    :move(move) => move
    :amendment(amendment) => :amend(amendment)
  })
}

// A reference to articles also names those of the `others`, and may be written with the mark.
pub type Cite = paragraph(Pick) | articles(Pick, others: Picks, is_marked: Bool) | struck
pub type Picks = List<Pick> where it.size <= 2
pub type Cites = List<Cite> where it.size <= 3
pub type Article = List<Cites> where 1 <= it.size <= 3

// Names and wordings are never used twice, and a later wording has a higher number. A restored
// paragraph has an earlier wording's words.
data Paragraph { name: Int, wording: Int, words: Int = 0 }
data Reference { covered: List<Int>, is_article: Bool, is_marked: Bool }
data Place { article: Int, index: Int }

data Paper {
  articles: List<List<Paragraph>> = [],
  references: Map<Int, List<Reference>> = Map(),  // those that each wording so far has
}

fn Paper.places(self) -> List<Place> {
  var places = List<Place>()
  for article, paragraphs in @articles {
    for index in 0..paragraphs.size { places.push(Place { article, index }) }
  }

  places
}

fn Paper.pick(self, pick: Pick) -> Place { @places()[pick % @places().size] }
fn Paper.at(self, place: Place) -> Paragraph { @articles[place.article][place.index] }
fn Place.number(self) -> Text { "{@article + 1}.{@index + 1}" }

fn Paper.covered(self, reference: Reference) -> List<Place> {
  @places().filter(place => reference.covered.has(@at(place).name))
}

fn Paper.named(self, reference: Reference) -> List<Int> {
  Set.of(@covered(reference).map(place => place.article + 1)).keys()
}

fn Paper.reading(self, reference: Reference) -> Text {
  places = @covered(reference)
  if places.is_empty() { return `{struck}` }
  if not reference.is_article { return "\{{places[0].number()}}" }
  mark = if reference.is_marked { ", struck" } else { "" }
  "\{" + @named(reference).map(article => "{article}").join(", ") + mark + "}"
}

fn Paper.readings(self, paragraph: Paragraph) -> List<Text> {
  @references[paragraph.wording].map(reference => @reading(reference))
}

fn Paper.reference(self, cite: Cite) -> Reference {
  cited: List<Paragraph> = match cite {
    :paragraph(pick) => [@at(@pick(pick))]
    :articles(first, others, _) =>
      ([first] + others).flat_map(pick => @articles[@pick(pick).article])
    :struck => []
  }

  Reference {
    covered: cited.map(paragraph => paragraph.name),
    is_article: cite is :articles(_, _, _),
    is_marked: cite is :articles(_, _, true),
  }
}

fn Paper.original(self, paragraph: Paragraph) -> Text {
  "wording {paragraph.words}" + @readings(paragraph).map(reading => " {reading}").join("")
}

// `meant` says which of the original's references the translator put at each place.
data Version { of: Paragraph, language: Language, revision: Int, words: Text, meant: List<Int> }

fn Paper.translated(self, version: Version, order: [Int]) -> Text {
  readings = @readings(version.of)
  version.words + order.map(at => " {readings[at]}").join("")
}

// A translator swaps neighbours, whether or not they read the same.
fn reordered(count: Size, swaps: [Pick]) -> List<Int> {
  var order = List.filled_by(count, at => Int(at))
  if order.size < 2 { return order }
  for pick in swaps {
    at = pick % (order.size - 1)
    order.swap(at, at + 1)
  }

  order
}

// Marks each reference that names fewer articles once these paragraphs are gone.
fn Paper.strike(edit self, struck: [Paragraph]) {
  before = copy self
  for edit article in @articles { article.retain(paragraph => not struck.has(paragraph)) }
  @articles.retain(article => not article.is_empty())
  for wording, references in before.references {
    for at, reference in references {
      if @named(reference).size < before.named(reference).size {
        @references[wording][at].is_marked = true
      }
    }
  }
}

// Takes a reference through one step, going only by the draft before it and after it.
fn Reference.follow(edit self, before: Paper, after: Paper) {
  if after.places().size < before.places().size {
    if after.named(self).size < before.named(self).size { @is_marked = true }
  } else if @is_article and after.articles.size == before.articles.size {
    for at, article in after.articles {
      had = before.articles[at]
      if article.size == had.size { continue }
      index = article.find_where(paragraph => not had.has(paragraph)) else panic("one is new")
      if @covered.has(had[max(index - 1, 0)].name) { @covered.push(article[index].name) }
    }
  }
}

// Where those of the paragraphs that still stand are, reworded or not.
fn Paper.standing(self, paragraphs: [Paragraph]) -> List<Place> {
  @places().filter(place => paragraphs.any(paragraph => paragraph.name == @at(place).name))
}

fn Paper.pick_for(self, place: Place) -> Pick { @places().find(place) else panic("it stands") }

fn Paper.same_wording(self, paragraph: Paragraph) -> Pick? {
  @places().find_where(place => @at(place) == paragraph)
}

fn Paper.holder(self, paragraphs: [Paragraph]) -> Int? {
  [only] = Set.of(@standing(paragraphs).map(place => place.article)).keys() else return none
  only
}

fn Place.is_before(self, other: Place) -> Bool { (@article, @index) < (other.article, other.index) }

// Tries each of the choices, and returns the last that has all of the revision's paragraphs on the
// same side of it as the gap had.
fn Paper.latest_fit(self, then: Paper, gap: Place, choices: [Place]) -> Place? {
  earlier = then.places().filter(place => place.is_before(gap)).map(place => then.at(place))
  later = then.places().filter(place => not place.is_before(gap)).map(place => then.at(place))
  (ahead, behind) = (@standing(earlier), @standing(later))
  if ahead.last() is some(a) and behind.first() is some(b) and a.article == b.article {
    if then.holder([@at(a), @at(b)]) is none { return none }
  }

  choices.last_where(choice => {
    ahead.all(place => place.is_before(choice)) and not behind.any(place => place.is_before(choice))
  })
}

// Returns the amendment that does today what this one did to the revision, or none if it's
// overtaken.
fn Paper.converted(self, amendment: Amendment, then: Paper) -> Amendment? {
  count = then.articles.size
  match amendment {
    :insert_article(pick, paragraphs) => {
      gap = Place { article: pick % (count + 1), index: 0 }
      starts = List.filled_by(@articles.size + 1, article => Place { article, index: 0 })
      :insert_article((try @latest_fit(then, gap, starts)).article, paragraphs)
    }
    :insert_paragraph(pick, at, cites) => {
      own = then.articles[pick % count]
      gap = Place { article: pick % count, index: at % (own.size + 1) }
      article = (try (@standing(own[..gap.index]).last() else @standing(own).first())).article
      inside = List.filled_by(@articles[article].size + 1, index => Place { article, index })
      :insert_paragraph(article, (try @latest_fit(then, gap, inside)).index, cites)
    }
    :reword(pick, cites) => :reword(try @same_wording(then.at(then.pick(pick))), cites)
    :strike_paragraph(pick) => :strike_paragraph(try @same_wording(then.at(then.pick(pick))))
    :strike_article(pick) => :strike_article(try @articles.find(then.articles[pick % count]))
    :split(pick) => {
      place = try @standing([then.at(then.pick(pick))]).first()
      if place.index == 0 { none } else { :split(@pick_for(place)) }
    }
    :merge(pick) => {
      first = pick % (count - 1)
      article = try @holder(then.articles[first])
      if @holder(then.articles[first + 1]) == article + 1 { :merge(article) } else { none }
    }
  }
}

// A step as it's entered, and without `of` or `restore`, as the older module gets it. A Treaty
// can't replay the converted steps, since a reference to part of a merged article reads as one to
// all of it.
data Step { entered: Text, converted: Text, layout: Paper }

// The model fails with a step that the program has to refuse.
data Refused { step: Text, reason: Reason }
type Reason = mistake | overtaken

data Model {
  original: Language,
  paper: Paper = Paper {},
  revisions: List<Paper> = [],
  versions: List<Version> = [],  // in the order that they arrived
  issued: Int = 0,
  steps: List<Step> = [],                      // the opening articles are the first
  circulated_at: List<Int> = [],               // where in `steps` each revision is
  carried: Map<Int, List<Reference>> = Map(),  // for the wordings of an amendment to a revision
}

fn Model.record(self) -> Text { @steps.map(step => step.entered).join("\n") }
fn Model.converted_record(self) -> Text { @steps.map(step => step.converted).join("\n") }

// Notes the step that has just been taken, and the articles as it left them.
fn Model.note(edit self, entered: Text, converted: Text? = none) {
  layout = Paper { articles: @paper.articles }
  @steps.push(Step { entered, converted: converted else entered, layout })
}

fn Model.issue(edit self) -> Int {
  @issued += 1
  @issued
}

// Gives the paragraph at this place a new wording, and returns its text.
fn Model.word(edit self, place: Place, cites: [Cite]) -> Text {
  wording = @issue()
  paragraph = Paragraph { name: @paper.at(place).name, wording, words: wording }
  @paper.articles[place.article][place.index] = paragraph
  @paper.references[paragraph.wording] =
    @carried.get(paragraph.wording) else cites.map(cite => @paper.reference(cite))
  @paper.original(paragraph)
}

// Returns each article's indented lines. All of them are in place before any is worded.
fn Model.insert_articles(edit self, first: Int, articles: [Article]) -> List<Text> {
  for offset, article in articles {
    fresh = article.map(_ => Paragraph { name: @issue(), wording: 0 })
    @paper.articles.insert(first + offset, fresh)
  }

  var bodies = List<Text>()
  for offset, article in articles {
    var body = ""
    for index, cites in article {
      body.add("\n {@word(Place { article: first + offset, index }, cites)}")
    }

    bodies.push(body)
  }

  bodies
}

fn Model.open(original: Language, articles: [Article]) -> Model {
  var model = Model { original }, opening = "draft in {original.name}"
  for at, body in model.insert_articles(0, articles) { opening.add("\narticle {at + 1}{body}") }
  model.note(opening)
  model
}

// Makes the amendment and returns its step in the record, or none if it isn't possible.
fn Model.make(edit self, amendment: Amendment) -> Text? {
  count = @paper.articles.size
  if count == 0 and amendment is not :insert_article(_, _) { return none }
  match amendment {
    :insert_article(pick, paragraphs) => {
      article = pick % (count + 1)
      "insert article {article + 1}{@insert_articles(article, [paragraphs])[0]}"
    }
    :insert_paragraph(pick, index, cites) => {
      fresh = Paragraph { name: @issue(), wording: 0 }
      article = pick % count
      place = Place { article, index: index % (@paper.articles[article].size + 1) }
      @paper.articles[article].insert(place.index, fresh)
      neighbour = @paper.articles[article][if place.index == 0 { 1 } else { place.index - 1 }]
      for _, edit references in @paper.references {
        for edit reference in references {
          if reference.is_article and reference.covered.has(neighbour.name) {
            reference.covered.push(fresh.name)
          }
        }
      }

      "insert paragraph {place.number()}: {@word(place, cites)}"
    }
    :reword(pick, cites) => {
      place = @paper.pick(pick)
      "reword {place.number()}: {@word(place, cites)}"
    }
    :split(pick) => {
      place = @paper.pick(pick)
      if place.index == 0 { return none }
      rest = @paper.articles[place.article].split_off(place.index)
      @paper.articles.insert(place.article + 1, rest)
      "split article {place.article + 1} before paragraph {place.index + 1}"
    }
    :merge(pick) => {
      if count < 2 { return none }
      article = pick % (count - 1)
      next = @paper.articles.remove(article + 1)
      @paper.articles[article].append(next)
      "merge articles {article + 1} and {article + 2}"
    }
    :strike_article(pick) => {
      @paper.strike(@paper.articles[pick % count])
      "strike article {pick % count + 1}"
    }
    :strike_paragraph(pick) => {
      place = @paper.pick(pick)
      @paper.strike([@paper.at(place)])
      "strike paragraph {place.number()}"
    }
  }
}

// A paragraph can't be inserted where an article has just gone with its only paragraph.
// Translations since then make no difference.
fn Model.refuse_vacated(self, amendment: Amendment) {
  :insert_paragraph(pick, index, _) = amendment else return
  last = @steps.find_last_where(step => not step.entered.starts_with("translate"))
    else panic("there's an opening step")
  if not @steps[last].entered.starts_with("strike paragraph") { return }

  (before, now) = (@steps[last - 1].layout.articles, @paper.articles)
  if now.size == before.size { return }
  vacated = before.find_where(article => not now.has(article)) else panic("one has gone")
  if now.is_empty() or pick % now.size == vacated {
    fail Refused { step: "insert paragraph {vacated + 1}.{index % 3 + 1}: a", reason: :mistake }
  }
}

fn Model.amend(edit self, amendment: Amendment) {
  @refuse_vacated(amendment)
  if @make(amendment) is some(step) { @note(step) }
}

fn Model.circulate(edit self) {
  @revisions.push(@paper)
  @circulated_at.push(@steps.size)
  @note("circulate R{@revisions.size - 1}")
}

fn Model.translate(edit self, revision: Pick, pick: Pick, into: Pick, swaps: [Pick]) {
  which = revision % @revisions.size
  paper = @revisions[which]
  seen = paper.at(paper.pick(pick))
  meant = reordered(paper.readings(seen).size, swaps)
  language = Language.all.filter(other => other != @original)[into % 5]
  version = Version { of: seen, language, revision: which, words: "version {@issue()}", meant }
  @versions.push(version)
  number = paper.pick(pick).number()
  text = paper.translated(version, meant)
  @note("translate {number} of R{which} into {language.name}: {text}")
}

fn with_revision(step: Str, name: Str) -> Text {
  heading = step.cut('\n').0.cut(':').0
  "{heading} of {name}{step[heading.size..]}"
}

// Takes references that were read in a revision through each step since.
fn Model.catch_up(self, edit references: List<Reference>, which: Int) {
  for at in @circulated_at[which] + 1..@steps.size {
    for edit reference in references { reference.follow(@steps[at - 1].layout, @steps[at].layout) }
  }
}

fn Model.amend_revision(edit self, amendment: Amendment, which: Int) {
  // The copy issues the same names and wordings as the converted amendment will.
  var alone = Model { original: @original, paper: @revisions[which], issued: @issued }
  step = with_revision(alone.make(amendment) else return, "R{which}")
  converted = @paper.converted(amendment, @revisions[which])
    else fail Refused { step, reason: :overtaken }

  @carried = Map()
  for wording, edit references in alone.paper.references {
    if wording <= @issued { continue }
    @catch_up(edit references, which)
    @carried[wording] = references
  }

  made = @make(converted) else panic("a converted amendment is possible")
  @note(step, converted: made)
}

// The draft in whose numbers a step is entered.
fn Model.numbering(self, against: Int?) -> read Paper {
  if against is some(which) { @revisions[which] } else { @paper }
}

fn Model.restore(edit self, named: Place, source: Int, against: Int?) {
  plain = "restore {named.number()} from R{source}"
  step = if against is some(which) { with_revision(plain, "R{which}") } else { plain }
  paragraph = @numbering(against).at(named)
  mistake = Refused { step, reason: :mistake }
  if against is some(which) and source > which { fail mistake }
  had = @revisions[source].standing([paragraph]).first() else fail mistake
  earlier = @revisions[source].at(had)
  if earlier == paragraph { fail mistake }
  place = @paper.places().first_where(place => @paper.at(place) == paragraph)
    else fail Refused { step, reason: :overtaken }

  restored = Paragraph { ..earlier, wording: @issue() }
  var references = @revisions[source].references[earlier.wording]
  @catch_up(edit references, source)
  @paper.references[restored.wording] = references
  @paper.articles[place.article][place.index] = restored
  @note(step, converted: "reword {place.number()}: {@paper.original(restored)}")
}

// The sort is stable, so this is the last to arrive of the latest wording translated.
fn Model.latest(self, place: Place, language: Language) -> Version? {
  @versions
    .filter(version => version.of.name == @paper.at(place).name and version.language == language)
    .sorted_by(version => version.of.wording)
    .last()
}

// The record can't say which was meant of those that read the same, so they're taken in order.
fn Model.taken(self, version: Version) -> List<Int> {
  then = @revisions[version.revision].readings(version.of)
  List.filled_by(version.meant.size, place => {
    alike = version.meant.filter(at => then[at] == then[version.meant[place]]).sorted()
    alike[version.meant[..place].count(at => alike.has(at))]
  })
}

// Whether two references that read the same in the translation's revision don't now.
fn Model.has_come_apart(self, version: Version) -> Bool {
  then = @revisions[version.revision].readings(version.of)
  now = @paper.readings(version.of)
  version.meant.any(a => version.meant.any(b => then[a] == then[b] and now[a] != now[b]))
}

// What a language has for one paragraph.
data Entry { text: Text, is_outdated: Bool = false, is_in_doubt: Bool = false }

fn Model.entry(self, place: Place, language: Language) -> Entry? {
  paragraph = @paper.at(place)
  if language == @original { return Entry { text: @paper.original(paragraph) } }

  latest = try @latest(place, language)
  Entry {
    text: @paper.translated(latest, @taken(latest)),
    is_outdated: latest.of != paragraph,
    is_in_doubt: latest.of == paragraph and @has_come_apart(latest),
  }
}

table heading(language: Language) -> Str {
  :ar        => "المادة N"
  :en or :fr => "Article N"
  :es        => "Artículo N"
  :ru        => "Статья N"
  :zh        => "第N条"
}

fn Model.edition(self, language: Language) -> Text {
  var articles = List<Text>()
  for place in @paper.places() {
    text = match @entry(place, language) {
      some(entry) if entry.is_outdated => "[OUTDATED] {entry.text}"
      some(entry) if entry.is_in_doubt => "[CHECK REFERENCES] {entry.text}"
      some(entry) => entry.text
      none => "[NOT TRANSLATED]"
    }

    if place.index == 0 {
      articles.push(heading(language).replace("N", "{place.article + 1}") + "\n")
    }

    articles[place.article].add("  {place.number()} {text}\n")
  }

  articles.join("\n")
}

fn Model.flags(self) -> Text {
  var output = ""
  for place in @paper.places() {
    number = place.number()
    for at, reference in @paper.references[@paper.at(place).wording] {
      reading = @paper.reading(reference)
      if reading.contains("struck") {
        extent = if reading == `{struck}` { "" } else { "partly " }
        output.add("{number}: reference {at + 1} is {extent}to deleted text\n")
      }

      named = @paper.named(reference).flat_map(article => @paper.articles[article - 1])
      if reference.is_article and named.size > @paper.covered(reference).size {
        output.add("{number}: reference {at + 1} takes in other text after a merger\n")
      }
    }

    var in_doubt = List<Text>(), outdated = List<Text>(), missing = List<Text>()
    for language in Language.all {
      match @entry(place, language) {
        some(entry) if entry.is_outdated => outdated.push(language.name)
        some(entry) => if entry.is_in_doubt { in_doubt.push(language.name) }
        none => missing.push(language.name)
      }
    }

    if in_doubt.size > 0 {
      output.add("{number}: check the order of references in {in_doubt.join(", ")}\n")
    }

    if outdated.size > 0 { output.add("{number}: outdated in {outdated.join(", ")}\n") }
    if missing.size > 0 {
      output.add("{number}: not translated into {missing.join(", ")}\n")
    }
  }

  output
}

// Every session begins with something to amend and to translate.
const opening_articles: List<Article> = [
  [[:articles(0, [], false), :paragraph(3)], [:paragraph(0)]],
  [[:paragraph(1)], [:articles(0, [], false), :articles(2, [], false), :paragraph(4)]],
  [[:articles(0, [2], false), :paragraph(2)]],
]

const opening_moves: List<Move> = [
  :circulate,
  :translate(0, 4, 0, [0]),
  :translate(0, 3, 0, [0, 1]),
  :translate(0, 0, 0, []),
  :translate(0, 0, 1, [0]),
  :translate(0, 0, 2, []),
  :translate(0, 0, 3, [0]),
  :translate(0, 0, 4, []),
]

// Random moves seldom translate two references that read the same. These make 1.4 have two, and
// translate it into each language, in various orders.
const merger: List<Move> = [
  :amend(:merge(0)),
  :circulate,
  :translate(1, 3, 0, []),
  :translate(1, 3, 1, [0]),
  :translate(1, 3, 2, [1]),
  :translate(1, 3, 3, [0, 1]),
  :translate(1, 3, 4, [1, 0]),
]

data Session {
  model: Model,
  against: Int? = none,                      // the revision whose numbers are in use
  refused: Map<Int, List<Refused>> = Map(),  // by the step that they came straight after
}

fn Session.open(original: Language) -> Session {
  Session { model: Model.open(original, opening_articles) }
}

fn Session.set_aside(edit self, refused: Refused) {
  @refused.get_or_insert(@model.steps.size - 1, []).push(refused)
}

fn Session.amend(edit self, amendment: Amendment) {
  match @against {
    some(which) => @model.amend_revision(amendment, which)
    none => @model.amend(amendment)
  }
}

fn Session.restore_next(edit self, revision: Pick, pick: Pick) {
  places = @model.numbering(@against).places()
  for offset in 0..places.size {
    named = places[(pick + offset) % places.size]
    @model.restore(named, revision % @model.revisions.size, @against) catch refused {
      @set_aside(refused)
      continue
    }

    return
  }
}

// Adds a step to the record, unless the move is impossible or refused, or only chooses a revision.
fn Session.enter(edit self, move: Move) {
  match move {
    :amend(amendment) => @amend(amendment) catch refused { @set_aside(refused) }
    :restore(revision, pick) => @restore_next(revision, pick)

    // An empty draft isn't circulated, so that a revision always has something to pick.
    :circulate => if not @model.paper.articles.is_empty() {
      @model.circulate()
      @against = none
    }
    :table_against(revision) => @against = revision % @model.revisions.size
    :translate(revision, pick, into, swaps) => @model.translate(revision, pick, into, swaps)
  }
}

fn Session.of(original: Language, moves: [Move]) -> Session {
  var session = Session.open(original)
  for move in opening_moves + moves { session.enter(move) }
  session
}

fn model_after(original: Language, moves: [Move]) -> Model { Session.of(original, moves).model }

// Returns the model after each step of the record.
fn history(original: Language, moves: [Move]) -> List<Model> {
  var session = Session.open(original), models: List<Model> = [session.model]
  for move in opening_moves + moves {
    session.enter(move)
    if session.model.steps.size > models.size { models.push(session.model) }
  }

  models
}

fn Model.replay(self) -> (OldDraft, Treaty) {
  var older = OldDraft.open(@original.name), newer = Treaty.new(@original)
  for step in Record.parse(@record()).steps { older.apply(newer.apply(step.event)) }
  (older, newer)
}

// A line of `compare`. It's the same difference for as long as it has the same `subject`.
data Listed { number: (Int, Int), subject: Text, is_reference: Bool = false, line: Text }

// Cuts a text at its braces, so that every second piece is a reference.
fn pieces(text: Str) -> List<Text> { text.replace("}", "\{").split('{').map(piece => copy piece) }

fn Entry.words(self) -> List<Text> { pieces(@text).chunks(2).map(pair => pair[0]) }
fn Entry.readings(self) -> List<Text> { pieces(@text)[1..].chunks(2).map(pair => "\{{pair[0]}}") }

// Returns what's said of one paragraph in one language, by the reference that it's about, if any.
fn complaints(older: Entry?, newer: Entry?) -> List<(Int?, Text)> {
  var found = List<(Int?, Text)>()
  is_old_current = older?.is_outdated == false
  is_new_current = newer?.is_outdated == false
  if is_old_current and not is_new_current { found.push((none, "current only in the old module")) }
  if is_new_current and not is_old_current { found.push((none, "current only in the new one")) }

  (some(a), some(b)) = (older, newer) else return found
  if a.words() == b.words() {
    for at, reading in a.readings() {
      other = b.readings()[at]
      if reading == other { continue }
      found.push(
        (at, "reference {at + 1} is {reading} in the old module, and {other} in the new one")
      )
    }
  } else if is_old_current and is_new_current {
    found.push((none, "each has a different text as current"))
  }

  found
}

fn Model.differences(self, older: OldDraft) -> List<Listed> {
  var listed = List<Listed>()
  for language in Language.all {
    held = Map.of(
      older.texts(language.name),
      text => (
        (Int(text.number.article), Int(text.number.paragraph)),
        Entry { text: text.text, is_outdated: text.is_outdated },
      ),
    )

    for place in @paper.places() {
      number = (place.article + 1, place.index + 1)
      for (reference, complaint) in complaints(held.get(number), @entry(place, language)) {
        listed.push(Listed {
          number,
          subject: "paragraph {@paper.at(place).name} {language.name} {reference else -1}",
          is_reference: reference is not none,
          line: "  {place.number()} {language.name}: {complaint}\n",
        })
      }
    }

    for (article, paragraph), _ in held {
      if @paper.places().has(Place { article: article - 1, index: paragraph - 1 }) { continue }
      line = "  {article}.{paragraph} {language.name}: only the old module has this number\n"
      listed.push(Listed { number: (article, paragraph), subject: line, line })
    }
  }

  listed.sorted_by(difference => difference.number)
}

fn titled(title: Str, listed: [Listed]) -> Text {
  if listed.is_empty() { "" } else { "{title}:\n" + listed.map(found => found.line).join("") }
}

// A record, what `compare` prints for it, and what `--each-step` prints before that.
pub data Prediction { record: Text, at_end: Text, at_each_step: Text }

// What the older module holds is an input here. It comes from the real Python.
pub fn predict_comparison(original: Language, moves: [Move]) -> Prediction {
  whole = model_after(original, moves)
  record = whole.record()
  steps = plain_steps(whole.converted_record())
  var older = OldDraft.open(original.name), listed = List<Listed>(), at_each_step = ""
  for at, model in history(original, moves) {
    older.apply(steps[at])
    known = listed.map(found => found.subject)
    listed = model.differences(older)

    step = model.steps[at].entered
    line = model.record().count("\n") + 1 - step.count("\n")
    title = "After line {line}, {step.cut('\n').0.cut(':').0}"
    at_each_step.add(titled(title, listed.filter(found => not known.has(found.subject))))
  }

  at_end = titled(
    "References that point to different places",
    listed.filter(found => found.is_reference),
  )
    + titled(
      "Translations that only one considers current",
      listed.filter(found => not found.is_reference),
    )
  Prediction { record, at_end, at_each_step }
}

test "each language is printed as the model predicts" (original: Language, draws: List<Draw>) {
  model = model_after(original, each([], merger) + moves_of(draws))
  (_, newer) = model.replay()
  for language in Language.all {
    expect report.edition(language, newer.edition(language)) == model.edition(language)
  }
}

test "flags lists just what the model predicts" (original: Language, draws: List<Draw>) {
  model = model_after(original, each([], merger) + moves_of(draws))
  (_, newer) = model.replay()
  expect report.flags(newer.draft) == model.flags()
}

// This goes by what each translator meant, and not by the model's rule for the warning.
test "a current translation reads as it was meant, or both text and flags warn of it" (
  original: Language,
  draws: List<Draw>,
) {
  model = model_after(original, merger + moves_of(draws))
  (_, newer) = model.replay()
  flags = report.flags(newer.draft).lines()
  for language in Language.all {
    lines = report.edition(language, newer.edition(language)).lines()
    for place in model.paper.places() {
      version = model.latest(place, language) else continue
      if version.of != model.paper.at(place) { continue }
      number = place.number()
      if lines.has("  {number} {model.paper.translated(version, version.meant)}") { continue }

      expect lines.any(line => line.starts_with("  {number} [CHECK REFERENCES] "))
      expect flags.any(line => {
        line.strip_prefix("{number}: check the order of references in ") is some(codes)
          and codes.contains(language.name)
      })
    }
  }
}

// Each wording has its own words, so two lines are the same just if their texts and flags are.
test "a paragraph is listed just when the old module differs from the model" (
  original: Language,
  draws: List<Draw>,
) {
  model = model_after(original, each([], merger) + moves_of(draws))
  (older, newer) = model.replay()
  for language in Language.all {
    old_lines = older.texts(language.name)
      .map(text => "  {text.number} {if text.is_outdated { "[OUTDATED] " } else { "" }}{text.text}")
    new_lines = model.edition(language)
      .lines()
      .filter(line => line.starts_with(" ") and not line.ends_with("]"))
      .map(line => line.replace("[CHECK REFERENCES] ", ""))
    unshared = old_lines.filter(line => not new_lines.has(line))
      + new_lines.filter(line => not old_lines.has(line))

    // An outdated line only matters if the other side has the same words.
    expected = unshared
      .filter(
        line => not line.contains("[OUTDATED]")
          or unshared.count(other => other.cut('{').0 == line.cut('{').0) > 1
      )
      .map(line => "{line.trim().cut(' ').0}")
    listed = comparison.differences(older, newer).filter(found => found.language == language)
    expect Set.of(listed.map(found => "{found.number}")) == Set.of(expected)
  }
}

// Returns the items between the braces of each text's references, in every language and wording.
// They go by identity, since a second translation may put them in another order.
fn readings(draft: Draft) -> Map<(TextId, ReferenceId), List<Text>> {
  var found = Map<(TextId, ReferenceId), List<Text>>()
  for text, filed in draft.texts {
    for at, citation in draft.citations(text) {
      printed = "{citation}"
      found[(text, filed.references[at])] =
        printed[1..printed.size - 1].split(',').map(item => "{item.trim()}")
    }
  }

  found
}

// This looks only at what the program shows before and after each step, and not at the model's
// rule.
test "striking out never shortens a reference unflagged, and a flag stays" (draws: List<Draw>) {
  var treaty = Treaty.new(:en)
  for step in Record.parse(model_after(:en, moves_of(draws)).record()).steps {
    before = readings(treaty.draft)
    _ = treaty.apply(step.event)
    after = readings(treaty.draft)
    for cited, items in before {
      is_shortened = step.heading.starts_with("strike") and after[cited].size < items.size
      if is_shortened or items.has("struck") { expect after[cited].has("struck") }
      if items == ["struck"] { expect after[cited] == items }
    }
  }
}

// Only a merger can leave a reference with part of an article. So without one, no paragraph's
// history may show: what matters is just which articles stand.
test "a reference to an article keeps all of it for as long as it stands" (draws: List<Draw>) {
  var treaty = Treaty.new(:en)
  unmerged = moves_of(draws).filter(move => move is not :amend(:merge(_)))
  for step in Record.parse(model_after(:en, unmerged).record()).steps {
    before = readings(treaty.draft)
    count = treaty.draft.outline.sizes.size
    made = treaty.apply(step.event)
    after = readings(treaty.draft)
    for cited, items in before {
      if made is :amend(:split(number)) and items.has("{number.article}") {
        expect after[cited].has("{number.article}") and after[cited].has("{number.article + 1}")
      }

      is_to_articles = not items[0].has('.')
      if is_to_articles and treaty.draft.outline.sizes.size == count {
        expect after[cited] == items
      }
    }
  }
}

fn events(record: Str) -> List<Event> { Record.parse(record).steps.map(step => step.event) }

// Reads one step that isn't part of a record.
fn event_of(step: Str) -> Event { events("draft in en\n{step}")[1] }

// Makes an article of every paragraph, so that each reference shows just what it covers.
fn split_all(edit treaty: Treaty) {
  for number in treaty.draft.outline.numbers().reversed() {
    if number.paragraph > 1 { _ = treaty.apply(plainly(:split(number))) }
  }
}

fn Row.citations(self) -> List<Citation> {
  (@content.passage() else panic("the original has every text")).citations
}

// A reader takes a reference to mean what it would if it were written today. This goes only by what
// the program shows, and not by the model's rule.
test "flags lists a reference just when a reader would take it for other text than it covers" (
  draws: List<Draw>,
) {
  record =
    model_after(:en, each([], merger, reworded) + moves_of(draws.first_items(each(4, 40)))).record()
  var meant = Treaty.new(:en), afresh = Treaty.new(:en)
  for event in events(record) {
    _ = meant.apply(event)
    _ = afresh.apply(event)
  }

  flags = report.flags(meant.draft).lines()
  rows = meant.edition(:en)
  for row in rows {
    passage = row.content.passage() else panic("the original has every text")
    _ = afresh.apply(plainly(:reword(row.number, passage)))
  }

  split_all(edit meant)
  split_all(edit afresh)
  understood = afresh.edition(:en)
  for at, row in meant.edition(:en) {
    for nth, covered in row.citations() {
      line = "{rows[at].number}: reference {nth + 1} takes in other text after a merger"
      expect flags.has(line) == (covered != understood[at].citations()[nth])
    }
  }
}

// Random moves soon leave little of a revision. These give it longer articles, and more of them.
// One is split off from the paragraph that it was added to, so references mustn't take it in again.
const longer: List<Move> = [
  :amend(:insert_article(1, [[], [], []])),
  :amend(:insert_article(4, [[], []])),
  :amend(:insert_paragraph(0, 2, [])),
  :amend(:split(2)),
  :circulate,
]

// Checks that the Treaty takes or refuses each step as the model does, and that each reference then
// covers what it does in the model.
fn check_against_model(moves: [Move]) {
  Session { model, refused, .. } = Session.of(:en, moves)
  converted = plain_steps(model.converted_record())
  var treaty = Treaty.new(:en)
  for at, event in events(model.record()) {
    expect treaty.apply(event) == converted[at]
    for Refused { step, reason } in refused.get(at) else [] {
      match reason {
        :mistake => expect treaty.apply(event_of(step)) fails Refusal(_)
        :overtaken => expect treaty.apply(event_of(step)) fails Overtaken(_)
      }
    }
  }

  split_all(edit treaty)
  var paper = model.paper
  paper.articles = paper.places().map(place => [paper.at(place)])
  expect report.edition(:en, treaty.edition(:en)) == Model { ..model, paper }.edition(:en)
}

test "an amendment to a revision is converted or overtaken just as the model predicts" (
  since: List<Draw>,
  tabled: List<Draw>,
) {
  before = longer + moves_of(since.first_items(each(0, 4, 12)))
  check_against_model(before + [:table_against(1)] + moves_of(tabled))
}

test "the model converts an amendment whose place is past the 256th article" {
  set_time_limit(120s)
  tabled = List.filled(255, Move.amend(:insert_article(163, [[]])))
  check_against_model(longer + [:table_against(1)] + tabled)
}

test "of makes no difference straight after the circulation" (draws: List<Draw>) {
  var plain = Treaty.new(:en), tabled = Treaty.new(:en)
  moves = moves_of(draws)
  in_todays_numbers = moves.filter(move => move is not :table_against(_))
  for at, event in events(model_after(:en, each(moves, in_todays_numbers)).record()) {
    made = plain.apply(event)
    if event is :propose(:amend(amendment), none) {
      _ = tabled.apply(:circulate("Just now {at}"))
      expect tabled.apply(:propose(:amend(amendment), "Just now {at}")) == :amend(amendment)
    } else {
      expect tabled.apply(event) == made
    }

    expect readings(tabled.draft) == readings(plain.draft)
  }

  expect report.flags(tabled.draft) == report.flags(plain.draft)
}

// Random moves seldom insert a paragraph just where one was struck.
test "an insertion after a strike is made or refused just as the model predicts" (
  since: List<Draw>,
  struck: Pick,
  between: Draw,
  inserted: Pick,
) {
  // One strike leaves an article with a single paragraph, and the next may be of that.
  strikes: List<Move> = [:amend(:strike_paragraph(0)), :amend(:strike_paragraph(each(0, struck)))]
  pause: List<Move> = each([], [:translate(0, 0, 0, [])], [:table_against(0)], moves_of([between]))
  insertion: Move = :amend(:insert_paragraph(each(0, inserted), inserted, []))
  before = moves_of(since.first_items(each(0, 8)))
  check_against_model(before + strikes + pause + [insertion])
}

// This goes only by what the program shows, and not by the model's rule.
test "a paragraph that replaces a struck one changes no number, or else is refused" (
  draws: List<Draw>,
  pick: Pick,
) {
  model = model_after(:en, moves_of(draws.first_items(each(0, 12))))
  if model.paper.articles.is_empty() { return }
  place = model.paper.pick(pick)
  strike = "strike paragraph {place.number()}" + each("", " of Last")
  translation = each("", `translate 1.2 of R0 into fr: a {1.1}`)
  var treaty = Treaty.new(:en)
  for event in events("{model.record()}\ncirculate Last\n{strike}\n{translation}") {
    _ = treaty.apply(event)
  }

  replacement = event_of("insert paragraph {place.number()}: a")
  if model.paper.articles[place.article].size == 1 {
    expect treaty.apply(replacement) fails Refusal(_)
  } else {
    _ = treaty.apply(replacement)
    expect treaty.draft.outline.numbers() == treaty.draft.revisions["Last"].outline.numbers()
  }
}

// Random moves seldom restore anything. These reword each of the opening paragraphs between R1 and
// R2. In R1, some of their references cover just part of an article.
const reworded: List<Move> = [
  :amend(:merge(0)),
  :circulate,
  :amend(:reword(0, [])),
  :amend(:reword(1, [:articles(0, [], false)])),
  :amend(:reword(2, [])),
  :amend(:reword(3, [:paragraph(4)])),
  :amend(:reword(4, [:articles(4, [], true)])),
  :circulate,
]

test "a restoration is made or refused just as the model predicts" (
  since: List<Draw>,
  picks: Picks,
  later: List<Draw>,
) {
  numbering: List<Move> = each([], [:table_against(2)])
  restorations: List<Move> = picks.flat_map(pick => [:restore(1, pick), :restore(pick, 3)])
  (before, after) = (moves_of(since.first_items(each(4, 12))), moves_of(later.first_items(12)))
  check_against_model(reworded + before + numbering + restorations + after)
}

test "a restored reference to part of an article can be translated once that's split off" {
  check_against_model([
    :amend(:merge(13)),
    :amend(:strike_article(0)),
    :amend(:insert_article(0, [[]])),
    :amend(:insert_article(0, [[], [], []])),
    :amend(:insert_article(0, [[]])),
    :circulate,
    :amend(:strike_article(0)),
    :circulate,
    :amend(:reword(26, [])),
    :restore(0, 0),
    :circulate,
    :amend(:insert_article(0, [[]])),
    :amend(:split(7)),
    :circulate,
    :translate(4, 6, 0, []),
  ])
}

// This goes only by what the program shows, and not by the model's rule.
test "once all is restored, the draft reads as if nothing had been reworded" (draws: List<Draw>) {
  var treaty = Treaty.new(:en), unreworded = Treaty.new(:en)
  for at, event in events(
    model_after(:en, reworded + moves_of(draws.first_items(each(4, 20)))).record()
  ) {
    made = treaty.apply(event)
    is_undone = made is :amend(:reword(number, _))
      and treaty.draft.revisions.get("R1") is some(source)
      and source.outline.order.has(treaty.draft.outline.paragraph(number))
    if is_undone {
      // It may part a strike from an insertion.
      _ = unreworded.apply(:circulate("No rewording {at}"))
    } else if event is not :receive(_) {
      _ = unreworded.apply(event)
    }
  }

  before = copy treaty.draft
  for row in treaty.edition(:en) {
    if not before.revisions["R1"].outline.order.has(row.id) { continue }
    _ = treaty.apply(:propose(:restore(Restoration { number: row.number, source: "R1" }), none))
  }

  expect treaty.edition(:en) == unreworded.edition(:en)
  expect treaty.draft.outline == before.outline and treaty.draft.revisions == before.revisions
}

test "of makes no difference to a restoration straight after the circulation" (draws: List<Draw>) {
  var plain = Treaty.new(:en), tabled = Treaty.new(:en)
  for at, event in events(
    model_after(:en, reworded + [:restore(1, 3)] + moves_of(draws)).record()
  ) {
    var same = copy event
    if event is :propose(:restore(restoration), none) {
      _ = tabled.apply(:circulate("Just now {at}"))
      same = :propose(:restore(restoration), "Just now {at}")
    }

    expect tabled.apply(same) == plain.apply(event)
  }

  expect readings(tabled.draft) == readings(plain.draft)
}
