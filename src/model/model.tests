// A plain model, written from the spec, README.md and NOTES.md. It takes each kind of step, or
// refuses it, and says what each language then has. It calls none of the code that it checks. The
// tests in ../sessions compare the two.
import ../language { Language }
import ./moves { Amendment, Article, Cite, Pick }
import ./paper { Paper, Paragraph, Place, Reference, Version }

// A step as it's entered, and without `of` or `restore`, as the older module gets it. A Treaty
// can't replay the converted steps, since a reference to part of a merged article reads as one to
// all of it.
pub data Step { entered: Text, converted: Text, layout: Paper }

// The model fails with a step that the program has to refuse.
pub data Refused { step: Text, reason: Reason }
pub type Reason = mistake | overtaken

pub data Model {
  original: Language,
  paper: Paper = Paper {},
  revisions: List<Paper> = [],
  versions: List<Version> = [],  // in the order that they arrived
  issued: Int = 0,
  steps: List<Step> = [],                      // the opening articles are the first
  circulated_at: List<Int> = [],               // where in `steps` each revision is
  carried: Map<Int, List<Reference>> = Map(),  // for the wordings of an amendment to a revision
}

pub fn Model.record(self) -> Text { @steps.map(step => step.entered).join("\n") }
pub fn Model.converted_record(self) -> Text { @steps.map(step => step.converted).join("\n") }

// Notes the step that has just been taken, and the articles as it left them.
fn Model.note(edit self, entered: Text, converted: Text? = none) {
  layout = Paper { articles: @paper.articles }
  @steps.push(Step { entered, converted: converted else entered, layout })
}

fn Model.issue(edit self) -> Int {
  @issued += 1
  @issued
}

// Gives the paragraph at this place a new wording, and returns its text.
fn Model.word(edit self, place: Place, cites: [Cite]) -> Text {
  wording = @issue()
  paragraph = Paragraph { name: @paper.at(place).name, wording, words: wording }
  @paper.articles[place.article][place.index] = paragraph
  @paper.references[paragraph.wording] =
    @carried.get(paragraph.wording) else cites.map(cite => @paper.reference(cite))
  @paper.original(paragraph)
}

// Returns each article's indented lines. All of them are in place before any is worded.
fn Model.insert_articles(edit self, first: Int, articles: [Article]) -> List<Text> {
  for offset, article in articles {
    fresh = article.map(_ => Paragraph { name: @issue(), wording: 0 })
    @paper.articles.insert(first + offset, fresh)
  }

  var bodies = List<Text>()
  for offset, article in articles {
    var body = ""
    for index, cites in article {
      body.add("\n {@word(Place { article: first + offset, index }, cites)}")
    }

    bodies.push(body)
  }

  bodies
}

pub fn Model.open(original: Language, articles: [Article]) -> Model {
  var model = Model { original }, opening = "draft in {original.name}"
  for at, body in model.insert_articles(0, articles) { opening.add("\narticle {at + 1}{body}") }
  model.note(opening)
  model
}

// Makes the amendment and returns its step in the record, or none if it isn't possible.
fn Model.make(edit self, amendment: Amendment) -> Text? {
  count = @paper.articles.size
  if count == 0 and amendment is not :insert_article(_, _) { return none }
  match amendment {
    :insert_article(pick, paragraphs) => {
      article = pick % (count + 1)
      "insert article {article + 1}{@insert_articles(article, [paragraphs])[0]}"
    }
    :insert_paragraph(pick, index, cites) => {
      fresh = Paragraph { name: @issue(), wording: 0 }
      article = pick % count
      place = Place { article, index: index % (@paper.articles[article].size + 1) }
      @paper.articles[article].insert(place.index, fresh)
      neighbour = @paper.articles[article][if place.index == 0 { 1 } else { place.index - 1 }]
      for _, edit references in @paper.references {
        for edit reference in references {
          if reference.is_article and reference.covered.has(neighbour.name) {
            reference.covered.push(fresh.name)
          }
        }
      }

      "insert paragraph {place.number()}: {@word(place, cites)}"
    }
    :reword(pick, cites) => {
      place = @paper.pick(pick)
      "reword {place.number()}: {@word(place, cites)}"
    }
    :split(pick) => {
      place = @paper.pick(pick)
      if place.index == 0 { return none }
      rest = @paper.articles[place.article].split_off(place.index)
      @paper.articles.insert(place.article + 1, rest)
      "split article {place.article + 1} before paragraph {place.index + 1}"
    }
    :merge(pick) => {
      if count < 2 { return none }
      article = pick % (count - 1)
      next = @paper.articles.remove(article + 1)
      @paper.articles[article].append(next)
      "merge articles {article + 1} and {article + 2}"
    }
    :strike_article(pick) => {
      @paper.strike(@paper.articles[pick % count])
      "strike article {pick % count + 1}"
    }
    :strike_paragraph(pick) => {
      place = @paper.pick(pick)
      @paper.strike([@paper.at(place)])
      "strike paragraph {place.number()}"
    }
  }
}

// A paragraph can't be inserted where an article has just gone with its only paragraph.
// Translations since then make no difference.
fn Model.refuse_vacated(self, amendment: Amendment) {
  :insert_paragraph(pick, index, _) = amendment else return
  last = @steps.find_last_where(step => not step.entered.starts_with("translate"))
    else panic("there's an opening step")
  if not @steps[last].entered.starts_with("strike paragraph") { return }

  (before, now) = (@steps[last - 1].layout.articles, @paper.articles)
  if now.size == before.size { return }
  vacated = before.find_where(article => not now.has(article)) else panic("one has gone")
  if now.is_empty() or pick % now.size == vacated {
    fail Refused { step: "insert paragraph {vacated + 1}.{index % 3 + 1}: a", reason: :mistake }
  }
}

pub fn Model.amend(edit self, amendment: Amendment) {
  @refuse_vacated(amendment)
  if @make(amendment) is some(step) { @note(step) }
}

pub fn Model.circulate(edit self) {
  @revisions.push(@paper)
  @circulated_at.push(@steps.size)
  @note("circulate R{@revisions.size - 1}")
}

// A translator swaps neighbours, whether or not they read the same.
fn reordered(count: Size, swaps: [Pick]) -> List<Int> {
  var order = List.filled_by(count, at => Int(at))
  if order.size < 2 { return order }
  for pick in swaps {
    at = pick % (order.size - 1)
    order.swap(at, at + 1)
  }

  order
}

pub fn Model.translate(edit self, revision: Pick, pick: Pick, into: Pick, swaps: [Pick]) {
  which = revision % @revisions.size
  paper = @revisions[which]
  seen = paper.at(paper.pick(pick))
  meant = reordered(paper.readings(seen).size, swaps)
  language = Language.all.filter(other => other != @original)[into % 5]
  version = Version { of: seen, language, revision: which, words: "version {@issue()}", meant }
  @versions.push(version)
  number = paper.pick(pick).number()
  text = paper.translated(version, meant)
  @note("translate {number} of R{which} into {language.name}: {text}")
}

fn with_revision(step: Str, name: Str) -> Text {
  heading = step.cut('\n').0.cut(':').0
  "{heading} of {name}{step[heading.size..]}"
}

// Takes references that were read in a revision through each step since.
fn Model.catch_up(self, edit references: List<Reference>, which: Int) {
  for at in @circulated_at[which] + 1..@steps.size {
    for edit reference in references { reference.follow(@steps[at - 1].layout, @steps[at].layout) }
  }
}

pub fn Model.amend_revision(edit self, amendment: Amendment, which: Int) {
  // The copy issues the same names and wordings as the converted amendment will.
  var alone = Model { original: @original, paper: @revisions[which], issued: @issued }
  step = with_revision(alone.make(amendment) else return, "R{which}")
  converted = @paper.converted(amendment, @revisions[which])
    else fail Refused { step, reason: :overtaken }

  @carried = Map()
  for wording, edit references in alone.paper.references {
    if wording <= @issued { continue }
    @catch_up(edit references, which)
    @carried[wording] = references
  }

  made = @make(converted) else panic("a converted amendment is possible")
  @note(step, converted: made)
}

// The draft in whose numbers a step is entered.
pub fn Model.numbering(self, against: Int?) -> read Paper {
  if against is some(which) { @revisions[which] } else { @paper }
}

pub fn Model.restore(edit self, named: Place, source: Int, against: Int?) {
  plain = "restore {named.number()} from R{source}"
  step = if against is some(which) { with_revision(plain, "R{which}") } else { plain }
  paragraph = @numbering(against).at(named)
  mistake = Refused { step, reason: :mistake }
  if against is some(which) and source > which { fail mistake }
  had = @revisions[source].standing([paragraph]).first() else fail mistake
  earlier = @revisions[source].at(had)
  if earlier == paragraph { fail mistake }
  place = @paper.places().first_where(place => @paper.at(place) == paragraph)
    else fail Refused { step, reason: :overtaken }

  restored = Paragraph { ..earlier, wording: @issue() }
  var references = @revisions[source].references[earlier.wording]
  @catch_up(edit references, source)
  @paper.references[restored.wording] = references
  @paper.articles[place.article][place.index] = restored
  @note(step, converted: "reword {place.number()}: {@paper.original(restored)}")
}

// The sort is stable, so this is the last to arrive of the latest wording translated.
pub fn Model.latest(self, place: Place, language: Language) -> Version? {
  @versions
    .filter(version => version.of.name == @paper.at(place).name and version.language == language)
    .sorted_by(version => version.of.wording)
    .last()
}

// The record can't say which was meant of those that read the same, so they're taken in order.
fn Model.taken(self, version: Version) -> List<Int> {
  then = @revisions[version.revision].readings(version.of)
  List.filled_by(version.meant.size, place => {
    alike = version.meant.filter(at => then[at] == then[version.meant[place]]).sorted()
    alike[version.meant[..place].count(at => alike.has(at))]
  })
}

// Whether two references that read the same in the translation's revision don't now.
fn Model.has_come_apart(self, version: Version) -> Bool {
  then = @revisions[version.revision].readings(version.of)
  now = @paper.readings(version.of)
  version.meant.any(a => version.meant.any(b => then[a] == then[b] and now[a] != now[b]))
}

// What a language has for one paragraph.
pub data Entry { text: Text, is_outdated: Bool = false, is_in_doubt: Bool = false }

pub fn Model.entry(self, place: Place, language: Language) -> Entry? {
  paragraph = @paper.at(place)
  if language == @original { return Entry { text: @paper.original(paragraph) } }

  latest = try @latest(place, language)
  Entry {
    text: @paper.translated(latest, @taken(latest)),
    is_outdated: latest.of != paragraph,
    is_in_doubt: latest.of == paragraph and @has_come_apart(latest),
  }
}
