// A plain model, written from the spec and README.md. It writes a record and predicts what's
// printed. The tests in sessions/ check the program against it.
import ./helpers { plain_steps }
import ./language { Language }
import ./old_draft { OldDraft }

// A choice of a place, a revision or a language. It's taken modulo the number of choices, so any
// value will do. It's as wide as a position, since a converted amendment picks today's place.
pub type Pick = Size

pub type Amendment =
  | insert_article(Pick, Article)
  | insert_paragraph(article: Pick, index: Pick, Cites)
  | reword(Pick, Cites)
  | split(Pick)
  | merge(Pick)
  | strike_article(Pick)
  | strike_paragraph(Pick)

pub type Move =
  | amend(Amendment)
  | restore(revision: Pick, paragraph: Pick)  // or the next one that can be restored
  | circulate
  | table_against(revision: Pick)  // amendments are in its numbers, until the next is circulated
  | translate(revision: Pick, paragraph: Pick, language: Pick, swaps: Picks)

// What a test generates. A variant's cases are drawn about equally often, so only one Move in five
// would be an amendment, for all seven kinds together. This makes it three in five.
pub type Draw = move(Move) | amendment(Amendment)

pub fn moves_of(draws: [Draw]) -> List<Move> {
  draws.map(draw => match draw {
    :move(move) => move
    :amendment(amendment) => :amend(amendment)
  })
}

// A reference to articles also names those of the `others`, and may be written with the mark.
pub type Cite = paragraph(Pick) | articles(Pick, others: Picks, is_marked: Bool) | struck
pub type Picks = List<Pick> where it.size <= 2
pub type Cites = List<Cite> where it.size <= 3
pub type Article = List<Cites> where 1 <= it.size <= 3

// Names and wordings are never used twice, and a later wording has a higher number. A restored
// paragraph has an earlier wording's words.
pub data Paragraph { name: Int, wording: Int, words: Int = 0 }
data Reference { covered: List<Int>, is_article: Bool, is_marked: Bool }
pub data Place { article: Int, index: Int }

pub data Paper {
  articles: List<List<Paragraph>> = [],
  references: Map<Int, List<Reference>> = Map(),  // those that each wording so far has
}

pub fn Paper.places(self) -> List<Place> {
  var places = List<Place>()
  for article, paragraphs in @articles {
    for index in 0..paragraphs.size { places.push(Place { article, index }) }
  }

  places
}

pub fn Paper.pick(self, pick: Pick) -> Place { @places()[pick % @places().size] }
pub fn Paper.at(self, place: Place) -> Paragraph { @articles[place.article][place.index] }
pub fn Place.number(self) -> Text { "{@article + 1}.{@index + 1}" }

fn Paper.covered(self, reference: Reference) -> List<Place> {
  @places().filter(place => reference.covered.has(@at(place).name))
}

fn Paper.named(self, reference: Reference) -> List<Int> {
  Set.of(@covered(reference).map(place => place.article + 1)).keys()
}

fn Paper.reading(self, reference: Reference) -> Text {
  places = @covered(reference)
  if places.is_empty() { return `{struck}` }
  if not reference.is_article { return "\{{places[0].number()}}" }
  mark = if reference.is_marked { ", struck" } else { "" }
  "\{" + @named(reference).map(article => "{article}").join(", ") + mark + "}"
}

fn Paper.readings(self, paragraph: Paragraph) -> List<Text> {
  @references[paragraph.wording].map(reference => @reading(reference))
}

fn Paper.reference(self, cite: Cite) -> Reference {
  cited: List<Paragraph> = match cite {
    :paragraph(pick) => [@at(@pick(pick))]
    :articles(first, others, _) =>
      ([first] + others).flat_map(pick => @articles[@pick(pick).article])
    :struck => []
  }

  Reference {
    covered: cited.map(paragraph => paragraph.name),
    is_article: cite is :articles(_, _, _),
    is_marked: cite is :articles(_, _, true),
  }
}

fn Paper.original(self, paragraph: Paragraph) -> Text {
  "wording {paragraph.words}" + @readings(paragraph).map(reading => " {reading}").join("")
}

// `meant` says which of the original's references the translator put at each place.
pub data Version { of: Paragraph, language: Language, revision: Int, words: Text, meant: List<Int> }

pub fn Paper.translated(self, version: Version, order: [Int]) -> Text {
  readings = @readings(version.of)
  version.words + order.map(at => " {readings[at]}").join("")
}

// A translator swaps neighbours, whether or not they read the same.
fn reordered(count: Size, swaps: [Pick]) -> List<Int> {
  var order = List.filled_by(count, at => Int(at))
  if order.size < 2 { return order }
  for pick in swaps {
    at = pick % (order.size - 1)
    order.swap(at, at + 1)
  }

  order
}

// Marks each reference that names fewer articles once these paragraphs are gone.
fn Paper.strike(edit self, struck: [Paragraph]) {
  before = copy self
  for edit article in @articles { article.retain(paragraph => not struck.has(paragraph)) }
  @articles.retain(article => not article.is_empty())
  for wording, references in before.references {
    for at, reference in references {
      if @named(reference).size < before.named(reference).size {
        @references[wording][at].is_marked = true
      }
    }
  }
}

// Takes a reference through one step, going only by the draft before it and after it.
fn Reference.follow(edit self, before: Paper, after: Paper) {
  if after.places().size < before.places().size {
    if after.named(self).size < before.named(self).size { @is_marked = true }
  } else if @is_article and after.articles.size == before.articles.size {
    for at, article in after.articles {
      had = before.articles[at]
      if article.size == had.size { continue }
      index = article.find_where(paragraph => not had.has(paragraph)) else panic("one is new")
      if @covered.has(had[max(index - 1, 0)].name) { @covered.push(article[index].name) }
    }
  }
}

// Where those of the paragraphs that still stand are, reworded or not.
fn Paper.standing(self, paragraphs: [Paragraph]) -> List<Place> {
  @places().filter(place => paragraphs.any(paragraph => paragraph.name == @at(place).name))
}

fn Paper.pick_for(self, place: Place) -> Pick { @places().find(place) else panic("it stands") }

fn Paper.same_wording(self, paragraph: Paragraph) -> Pick? {
  @places().find_where(place => @at(place) == paragraph)
}

fn Paper.holder(self, paragraphs: [Paragraph]) -> Int? {
  [only] = Set.of(@standing(paragraphs).map(place => place.article)).keys() else return none
  only
}

fn Place.is_before(self, other: Place) -> Bool { (@article, @index) < (other.article, other.index) }

// Tries each of the choices, and returns the last that has all of the revision's paragraphs on the
// same side of it as the gap had.
fn Paper.latest_fit(self, then: Paper, gap: Place, choices: [Place]) -> Place? {
  earlier = then.places().filter(place => place.is_before(gap)).map(place => then.at(place))
  later = then.places().filter(place => not place.is_before(gap)).map(place => then.at(place))
  (ahead, behind) = (@standing(earlier), @standing(later))
  if ahead.last() is some(a) and behind.first() is some(b) and a.article == b.article {
    if then.holder([@at(a), @at(b)]) is none { return none }
  }

  choices.last_where(choice => {
    ahead.all(place => place.is_before(choice)) and not behind.any(place => place.is_before(choice))
  })
}

// Returns the amendment that does today what this one did to the revision, or none if it's
// overtaken.
fn Paper.converted(self, amendment: Amendment, then: Paper) -> Amendment? {
  count = then.articles.size
  match amendment {
    :insert_article(pick, paragraphs) => {
      gap = Place { article: pick % (count + 1), index: 0 }
      starts = List.filled_by(@articles.size + 1, article => Place { article, index: 0 })
      :insert_article((try @latest_fit(then, gap, starts)).article, paragraphs)
    }
    :insert_paragraph(pick, at, cites) => {
      own = then.articles[pick % count]
      gap = Place { article: pick % count, index: at % (own.size + 1) }
      article = (try (@standing(own[..gap.index]).last() else @standing(own).first())).article
      inside = List.filled_by(@articles[article].size + 1, index => Place { article, index })
      :insert_paragraph(article, (try @latest_fit(then, gap, inside)).index, cites)
    }
    :reword(pick, cites) => :reword(try @same_wording(then.at(then.pick(pick))), cites)
    :strike_paragraph(pick) => :strike_paragraph(try @same_wording(then.at(then.pick(pick))))
    :strike_article(pick) => :strike_article(try @articles.find(then.articles[pick % count]))
    :split(pick) => {
      place = try @standing([then.at(then.pick(pick))]).first()
      if place.index == 0 { none } else { :split(@pick_for(place)) }
    }
    :merge(pick) => {
      first = pick % (count - 1)
      article = try @holder(then.articles[first])
      if @holder(then.articles[first + 1]) == article + 1 { :merge(article) } else { none }
    }
  }
}

// A step as it's entered, and without `of` or `restore`, as the older module gets it. A Treaty
// can't replay the converted steps, since a reference to part of a merged article reads as one to
// all of it.
data Step { entered: Text, converted: Text, layout: Paper }

// The model fails with a step that the program has to refuse.
pub data Refused { step: Text, reason: Reason }
pub type Reason = mistake | overtaken

pub data Model {
  original: Language,
  paper: Paper = Paper {},
  revisions: List<Paper> = [],
  versions: List<Version> = [],  // in the order that they arrived
  issued: Int = 0,
  steps: List<Step> = [],                      // the opening articles are the first
  circulated_at: List<Int> = [],               // where in `steps` each revision is
  carried: Map<Int, List<Reference>> = Map(),  // for the wordings of an amendment to a revision
}

pub fn Model.record(self) -> Text { @steps.map(step => step.entered).join("\n") }
pub fn Model.converted_record(self) -> Text { @steps.map(step => step.converted).join("\n") }

// Notes the step that has just been taken, and the articles as it left them.
fn Model.note(edit self, entered: Text, converted: Text? = none) {
  layout = Paper { articles: @paper.articles }
  @steps.push(Step { entered, converted: converted else entered, layout })
}

fn Model.issue(edit self) -> Int {
  @issued += 1
  @issued
}

// Gives the paragraph at this place a new wording, and returns its text.
fn Model.word(edit self, place: Place, cites: [Cite]) -> Text {
  wording = @issue()
  paragraph = Paragraph { name: @paper.at(place).name, wording, words: wording }
  @paper.articles[place.article][place.index] = paragraph
  @paper.references[paragraph.wording] =
    @carried.get(paragraph.wording) else cites.map(cite => @paper.reference(cite))
  @paper.original(paragraph)
}

// Returns each article's indented lines. All of them are in place before any is worded.
fn Model.insert_articles(edit self, first: Int, articles: [Article]) -> List<Text> {
  for offset, article in articles {
    fresh = article.map(_ => Paragraph { name: @issue(), wording: 0 })
    @paper.articles.insert(first + offset, fresh)
  }

  var bodies = List<Text>()
  for offset, article in articles {
    var body = ""
    for index, cites in article {
      body.add("\n {@word(Place { article: first + offset, index }, cites)}")
    }

    bodies.push(body)
  }

  bodies
}

fn Model.open(original: Language, articles: [Article]) -> Model {
  var model = Model { original }, opening = "draft in {original.name}"
  for at, body in model.insert_articles(0, articles) { opening.add("\narticle {at + 1}{body}") }
  model.note(opening)
  model
}

// Makes the amendment and returns its step in the record, or none if it isn't possible.
fn Model.make(edit self, amendment: Amendment) -> Text? {
  count = @paper.articles.size
  if count == 0 and amendment is not :insert_article(_, _) { return none }
  match amendment {
    :insert_article(pick, paragraphs) => {
      article = pick % (count + 1)
      "insert article {article + 1}{@insert_articles(article, [paragraphs])[0]}"
    }
    :insert_paragraph(pick, index, cites) => {
      fresh = Paragraph { name: @issue(), wording: 0 }
      article = pick % count
      place = Place { article, index: index % (@paper.articles[article].size + 1) }
      @paper.articles[article].insert(place.index, fresh)
      neighbour = @paper.articles[article][if place.index == 0 { 1 } else { place.index - 1 }]
      for _, edit references in @paper.references {
        for edit reference in references {
          if reference.is_article and reference.covered.has(neighbour.name) {
            reference.covered.push(fresh.name)
          }
        }
      }

      "insert paragraph {place.number()}: {@word(place, cites)}"
    }
    :reword(pick, cites) => {
      place = @paper.pick(pick)
      "reword {place.number()}: {@word(place, cites)}"
    }
    :split(pick) => {
      place = @paper.pick(pick)
      if place.index == 0 { return none }
      rest = @paper.articles[place.article].split_off(place.index)
      @paper.articles.insert(place.article + 1, rest)
      "split article {place.article + 1} before paragraph {place.index + 1}"
    }
    :merge(pick) => {
      if count < 2 { return none }
      article = pick % (count - 1)
      next = @paper.articles.remove(article + 1)
      @paper.articles[article].append(next)
      "merge articles {article + 1} and {article + 2}"
    }
    :strike_article(pick) => {
      @paper.strike(@paper.articles[pick % count])
      "strike article {pick % count + 1}"
    }
    :strike_paragraph(pick) => {
      place = @paper.pick(pick)
      @paper.strike([@paper.at(place)])
      "strike paragraph {place.number()}"
    }
  }
}

// A paragraph can't be inserted where an article has just gone with its only paragraph.
// Translations since then make no difference.
fn Model.refuse_vacated(self, amendment: Amendment) {
  :insert_paragraph(pick, index, _) = amendment else return
  last = @steps.find_last_where(step => not step.entered.starts_with("translate"))
    else panic("there's an opening step")
  if not @steps[last].entered.starts_with("strike paragraph") { return }

  (before, now) = (@steps[last - 1].layout.articles, @paper.articles)
  if now.size == before.size { return }
  vacated = before.find_where(article => not now.has(article)) else panic("one has gone")
  if now.is_empty() or pick % now.size == vacated {
    fail Refused { step: "insert paragraph {vacated + 1}.{index % 3 + 1}: a", reason: :mistake }
  }
}

fn Model.amend(edit self, amendment: Amendment) {
  @refuse_vacated(amendment)
  if @make(amendment) is some(step) { @note(step) }
}

fn Model.circulate(edit self) {
  @revisions.push(@paper)
  @circulated_at.push(@steps.size)
  @note("circulate R{@revisions.size - 1}")
}

fn Model.translate(edit self, revision: Pick, pick: Pick, into: Pick, swaps: [Pick]) {
  which = revision % @revisions.size
  paper = @revisions[which]
  seen = paper.at(paper.pick(pick))
  meant = reordered(paper.readings(seen).size, swaps)
  language = Language.all.filter(other => other != @original)[into % 5]
  version = Version { of: seen, language, revision: which, words: "version {@issue()}", meant }
  @versions.push(version)
  number = paper.pick(pick).number()
  text = paper.translated(version, meant)
  @note("translate {number} of R{which} into {language.name}: {text}")
}

fn with_revision(step: Str, name: Str) -> Text {
  heading = step.cut('\n').0.cut(':').0
  "{heading} of {name}{step[heading.size..]}"
}

// Takes references that were read in a revision through each step since.
fn Model.catch_up(self, edit references: List<Reference>, which: Int) {
  for at in @circulated_at[which] + 1..@steps.size {
    for edit reference in references { reference.follow(@steps[at - 1].layout, @steps[at].layout) }
  }
}

fn Model.amend_revision(edit self, amendment: Amendment, which: Int) {
  // The copy issues the same names and wordings as the converted amendment will.
  var alone = Model { original: @original, paper: @revisions[which], issued: @issued }
  step = with_revision(alone.make(amendment) else return, "R{which}")
  converted = @paper.converted(amendment, @revisions[which])
    else fail Refused { step, reason: :overtaken }

  @carried = Map()
  for wording, edit references in alone.paper.references {
    if wording <= @issued { continue }
    @catch_up(edit references, which)
    @carried[wording] = references
  }

  made = @make(converted) else panic("a converted amendment is possible")
  @note(step, converted: made)
}

// The draft in whose numbers a step is entered.
fn Model.numbering(self, against: Int?) -> read Paper {
  if against is some(which) { @revisions[which] } else { @paper }
}

fn Model.restore(edit self, named: Place, source: Int, against: Int?) {
  plain = "restore {named.number()} from R{source}"
  step = if against is some(which) { with_revision(plain, "R{which}") } else { plain }
  paragraph = @numbering(against).at(named)
  mistake = Refused { step, reason: :mistake }
  if against is some(which) and source > which { fail mistake }
  had = @revisions[source].standing([paragraph]).first() else fail mistake
  earlier = @revisions[source].at(had)
  if earlier == paragraph { fail mistake }
  place = @paper.places().first_where(place => @paper.at(place) == paragraph)
    else fail Refused { step, reason: :overtaken }

  restored = Paragraph { ..earlier, wording: @issue() }
  var references = @revisions[source].references[earlier.wording]
  @catch_up(edit references, source)
  @paper.references[restored.wording] = references
  @paper.articles[place.article][place.index] = restored
  @note(step, converted: "reword {place.number()}: {@paper.original(restored)}")
}

// The sort is stable, so this is the last to arrive of the latest wording translated.
pub fn Model.latest(self, place: Place, language: Language) -> Version? {
  @versions
    .filter(version => version.of.name == @paper.at(place).name and version.language == language)
    .sorted_by(version => version.of.wording)
    .last()
}

// The record can't say which was meant of those that read the same, so they're taken in order.
fn Model.taken(self, version: Version) -> List<Int> {
  then = @revisions[version.revision].readings(version.of)
  List.filled_by(version.meant.size, place => {
    alike = version.meant.filter(at => then[at] == then[version.meant[place]]).sorted()
    alike[version.meant[..place].count(at => alike.has(at))]
  })
}

// Whether two references that read the same in the translation's revision don't now.
fn Model.has_come_apart(self, version: Version) -> Bool {
  then = @revisions[version.revision].readings(version.of)
  now = @paper.readings(version.of)
  version.meant.any(a => version.meant.any(b => then[a] == then[b] and now[a] != now[b]))
}

// What a language has for one paragraph.
data Entry { text: Text, is_outdated: Bool = false, is_in_doubt: Bool = false }

fn Model.entry(self, place: Place, language: Language) -> Entry? {
  paragraph = @paper.at(place)
  if language == @original { return Entry { text: @paper.original(paragraph) } }

  latest = try @latest(place, language)
  Entry {
    text: @paper.translated(latest, @taken(latest)),
    is_outdated: latest.of != paragraph,
    is_in_doubt: latest.of == paragraph and @has_come_apart(latest),
  }
}

table heading(language: Language) -> Str {
  :ar        => "المادة N"
  :en or :fr => "Article N"
  :es        => "Artículo N"
  :ru        => "Статья N"
  :zh        => "第N条"
}

pub fn Model.edition(self, language: Language) -> Text {
  var articles = List<Text>()
  for place in @paper.places() {
    text = match @entry(place, language) {
      some(entry) if entry.is_outdated => "[OUTDATED] {entry.text}"
      some(entry) if entry.is_in_doubt => "[CHECK REFERENCES] {entry.text}"
      some(entry) => entry.text
      none => "[NOT TRANSLATED]"
    }

    if place.index == 0 {
      articles.push(heading(language).replace("N", "{place.article + 1}") + "\n")
    }

    articles[place.article].add("  {place.number()} {text}\n")
  }

  articles.join("\n")
}

pub fn Model.flags(self) -> Text {
  var output = ""
  for place in @paper.places() {
    number = place.number()
    for at, reference in @paper.references[@paper.at(place).wording] {
      reading = @paper.reading(reference)
      if reading.contains("struck") {
        extent = if reading == `{struck}` { "" } else { "partly " }
        output.add("{number}: reference {at + 1} is {extent}to deleted text\n")
      }

      named = @paper.named(reference).flat_map(article => @paper.articles[article - 1])
      if reference.is_article and named.size > @paper.covered(reference).size {
        output.add("{number}: reference {at + 1} takes in other text after a merger\n")
      }
    }

    var in_doubt = List<Text>(), outdated = List<Text>(), missing = List<Text>()
    for language in Language.all {
      match @entry(place, language) {
        some(entry) if entry.is_outdated => outdated.push(language.name)
        some(entry) => if entry.is_in_doubt { in_doubt.push(language.name) }
        none => missing.push(language.name)
      }
    }

    if in_doubt.size > 0 {
      output.add("{number}: check the order of references in {in_doubt.join(", ")}\n")
    }

    if outdated.size > 0 { output.add("{number}: outdated in {outdated.join(", ")}\n") }
    if missing.size > 0 {
      output.add("{number}: not translated into {missing.join(", ")}\n")
    }
  }

  output
}

// Every session begins with something to amend and to translate.
const opening_articles: List<Article> = [
  [[:articles(0, [], false), :paragraph(3)], [:paragraph(0)]],
  [[:paragraph(1)], [:articles(0, [], false), :articles(2, [], false), :paragraph(4)]],
  [[:articles(0, [2], false), :paragraph(2)]],
]

const opening_moves: List<Move> = [
  :circulate,
  :translate(0, 4, 0, [0]),
  :translate(0, 3, 0, [0, 1]),
  :translate(0, 0, 0, []),
  :translate(0, 0, 1, [0]),
  :translate(0, 0, 2, []),
  :translate(0, 0, 3, [0]),
  :translate(0, 0, 4, []),
]

pub data Session {
  model: Model,
  against: Int? = none,                      // the revision whose numbers are in use
  refused: Map<Int, List<Refused>> = Map(),  // by the step that they came straight after
}

fn Session.open(original: Language) -> Session {
  Session { model: Model.open(original, opening_articles) }
}

fn Session.set_aside(edit self, refused: Refused) {
  @refused.get_or_insert(@model.steps.size - 1, []).push(refused)
}

fn Session.amend(edit self, amendment: Amendment) {
  match @against {
    some(which) => @model.amend_revision(amendment, which)
    none => @model.amend(amendment)
  }
}

fn Session.restore_next(edit self, revision: Pick, pick: Pick) {
  places = @model.numbering(@against).places()
  for offset in 0..places.size {
    named = places[(pick + offset) % places.size]
    @model.restore(named, revision % @model.revisions.size, @against) catch refused {
      @set_aside(refused)
      continue
    }

    return
  }
}

// Adds a step to the record, unless the move is impossible or refused, or only chooses a revision.
fn Session.enter(edit self, move: Move) {
  match move {
    :amend(amendment) => @amend(amendment) catch refused { @set_aside(refused) }
    :restore(revision, pick) => @restore_next(revision, pick)

    // An empty draft isn't circulated, so that a revision always has something to pick.
    :circulate => if not @model.paper.articles.is_empty() {
      @model.circulate()
      @against = none
    }
    :table_against(revision) => @against = revision % @model.revisions.size
    :translate(revision, pick, into, swaps) => @model.translate(revision, pick, into, swaps)
  }
}

pub fn Session.of(original: Language, moves: [Move]) -> Session {
  var session = Session.open(original)
  for move in opening_moves + moves { session.enter(move) }
  session
}

pub fn model_after(original: Language, moves: [Move]) -> Model { Session.of(original, moves).model }

// Returns the model after each step of the record.
fn history(original: Language, moves: [Move]) -> List<Model> {
  var session = Session.open(original), models: List<Model> = [session.model]
  for move in opening_moves + moves {
    session.enter(move)
    if session.model.steps.size > models.size { models.push(session.model) }
  }

  models
}

// A line of `compare`. It's the same difference for as long as it has the same `subject`.
data Listed { number: (Int, Int), subject: Text, is_reference: Bool = false, line: Text }

// Cuts a text at its braces, so that every second piece is a reference.
fn pieces(text: Str) -> List<Text> { text.replace("}", "\{").split('{').map(piece => copy piece) }

fn Entry.words(self) -> List<Text> { pieces(@text).chunks(2).map(pair => pair[0]) }
fn Entry.readings(self) -> List<Text> { pieces(@text)[1..].chunks(2).map(pair => "\{{pair[0]}}") }

// Returns what's said of one paragraph in one language, by the reference that it's about, if any.
fn complaints(older: Entry?, newer: Entry?) -> List<(Int?, Text)> {
  var found = List<(Int?, Text)>()
  is_old_current = older?.is_outdated == false
  is_new_current = newer?.is_outdated == false
  if is_old_current and not is_new_current { found.push((none, "current only in the old module")) }
  if is_new_current and not is_old_current { found.push((none, "current only in the new one")) }

  (some(a), some(b)) = (older, newer) else return found
  if a.words() == b.words() {
    for at, reading in a.readings() {
      other = b.readings()[at]
      if reading == other { continue }
      found.push(
        (at, "reference {at + 1} is {reading} in the old module, and {other} in the new one")
      )
    }
  } else if is_old_current and is_new_current {
    found.push((none, "each has a different text as current"))
  }

  found
}

fn Model.differences(self, older: OldDraft) -> List<Listed> {
  var listed = List<Listed>()
  for language in Language.all {
    held = Map.of(
      older.texts(language.name),
      text => (
        (Int(text.number.article), Int(text.number.paragraph)),
        Entry { text: text.text, is_outdated: text.is_outdated },
      ),
    )

    for place in @paper.places() {
      number = (place.article + 1, place.index + 1)
      for (reference, complaint) in complaints(held.get(number), @entry(place, language)) {
        listed.push(Listed {
          number,
          subject: "paragraph {@paper.at(place).name} {language.name} {reference else -1}",
          is_reference: reference is not none,
          line: "  {place.number()} {language.name}: {complaint}\n",
        })
      }
    }

    for (article, paragraph), _ in held {
      if @paper.places().has(Place { article: article - 1, index: paragraph - 1 }) { continue }
      line = "  {article}.{paragraph} {language.name}: only the old module has this number\n"
      listed.push(Listed { number: (article, paragraph), subject: line, line })
    }
  }

  listed.sorted_by(difference => difference.number)
}

fn titled(title: Str, listed: [Listed]) -> Text {
  if listed.is_empty() { "" } else { "{title}:\n" + listed.map(found => found.line).join("") }
}

// A record, what `compare` prints for it, and what `--each-step` prints before that.
pub data Prediction { record: Text, at_end: Text, at_each_step: Text }

// What the older module holds is an input here. It comes from the real Python.
pub fn predict_comparison(original: Language, moves: [Move]) -> Prediction {
  whole = model_after(original, moves)
  record = whole.record()
  steps = plain_steps(whole.converted_record())
  var older = OldDraft.open(original.name), listed = List<Listed>(), at_each_step = ""
  for at, model in history(original, moves) {
    older.apply(steps[at])
    known = listed.map(found => found.subject)
    listed = model.differences(older)

    step = model.steps[at].entered
    line = model.record().count("\n") + 1 - step.count("\n")
    title = "After line {line}, {step.cut('\n').0.cut(':').0}"
    at_each_step.add(titled(title, listed.filter(found => not known.has(found.subject))))
  }

  at_end = titled(
    "References that point to different places",
    listed.filter(found => found.is_reference),
  )
    + titled(
      "Translations that only one considers current",
      listed.filter(found => not found.is_reference),
    )
  Prediction { record, at_end, at_each_step }
}
