// The model's draft at one moment: how its references read, and where an amendment to a revision
// acts.
import ../language { Language }
import ./moves { Amendment, Cite, Pick }

// Names and wordings are never used twice, and a later wording has a higher number. A restored
// paragraph has an earlier wording's words.
pub data Paragraph { name: Int, wording: Int, words: Int = 0 }
pub data Reference { covered: List<Int>, is_article: Bool, is_marked: Bool }
pub data Place { article: Int, index: Int }

pub data Paper {
  articles: List<List<Paragraph>> = [],
  references: Map<Int, List<Reference>> = Map(),  // those that each wording so far has
}

pub fn Paper.places(self) -> List<Place> {
  var places = List<Place>()
  for article, paragraphs in @articles {
    for index in 0..paragraphs.size { places.push(Place { article, index }) }
  }

  places
}

pub fn Paper.pick(self, pick: Pick) -> Place { @places()[pick % @places().size] }
pub fn Paper.at(self, place: Place) -> Paragraph { @articles[place.article][place.index] }
pub fn Place.number(self) -> Text { "{@article + 1}.{@index + 1}" }

pub fn Paper.covered(self, reference: Reference) -> List<Place> {
  @places().filter(place => reference.covered.has(@at(place).name))
}

pub fn Paper.named(self, reference: Reference) -> List<Int> {
  Set.of(@covered(reference).map(place => place.article + 1)).keys()
}

pub fn Paper.reading(self, reference: Reference) -> Text {
  places = @covered(reference)
  if places.is_empty() { return `{struck}` }
  if not reference.is_article { return "\{{places[0].number()}}" }
  mark = if reference.is_marked { ", struck" } else { "" }
  "\{" + @named(reference).map(article => "{article}").join(", ") + mark + "}"
}

pub fn Paper.readings(self, paragraph: Paragraph) -> List<Text> {
  @references[paragraph.wording].map(reference => @reading(reference))
}

pub fn Paper.reference(self, cite: Cite) -> Reference {
  cited: List<Paragraph> = match cite {
    :paragraph(pick) => [@at(@pick(pick))]
    :articles(first, others, _) =>
      ([first] + others).flat_map(pick => @articles[@pick(pick).article])
    :struck => []
  }

  Reference {
    covered: cited.map(paragraph => paragraph.name),
    is_article: cite is :articles(_, _, _),
    is_marked: cite is :articles(_, _, true),
  }
}

pub fn Paper.original(self, paragraph: Paragraph) -> Text {
  "wording {paragraph.words}" + @readings(paragraph).map(reading => " {reading}").join("")
}

// `meant` says which of the original's references the translator put at each place.
pub data Version { of: Paragraph, language: Language, revision: Int, words: Text, meant: List<Int> }

pub fn Paper.translated(self, version: Version, order: [Int]) -> Text {
  readings = @readings(version.of)
  version.words + order.map(at => " {readings[at]}").join("")
}

// Marks each reference that names fewer articles once these paragraphs are gone.
pub fn Paper.strike(edit self, struck: [Paragraph]) {
  before = copy self
  for edit article in @articles { article.retain(paragraph => not struck.has(paragraph)) }
  @articles.retain(article => not article.is_empty())
  for wording, references in before.references {
    for at, reference in references {
      if @named(reference).size < before.named(reference).size {
        @references[wording][at].is_marked = true
      }
    }
  }
}

// Takes a reference through one step, going only by the draft before it and after it.
pub fn Reference.follow(edit self, before: Paper, after: Paper) {
  if after.places().size < before.places().size {
    if after.named(self).size < before.named(self).size { @is_marked = true }
  } else if @is_article and after.articles.size == before.articles.size {
    for at, article in after.articles {
      had = before.articles[at]
      if article.size == had.size { continue }
      index = article.find_where(paragraph => not had.has(paragraph)) else panic("one is new")
      if @covered.has(had[max(index - 1, 0)].name) { @covered.push(article[index].name) }
    }
  }
}

// Where those of the paragraphs that still stand are, reworded or not.
pub fn Paper.standing(self, paragraphs: [Paragraph]) -> List<Place> {
  @places().filter(place => paragraphs.any(paragraph => paragraph.name == @at(place).name))
}

fn Paper.pick_for(self, place: Place) -> Pick { @places().find(place) else panic("it stands") }

fn Paper.same_wording(self, paragraph: Paragraph) -> Pick? {
  @places().find_where(place => @at(place) == paragraph)
}

fn Paper.holder(self, paragraphs: [Paragraph]) -> Int? {
  [only] = Set.of(@standing(paragraphs).map(place => place.article)).keys() else return none
  only
}

fn Place.is_before(self, other: Place) -> Bool { (@article, @index) < (other.article, other.index) }

// Tries each of the choices, and returns the last that has all of the revision's paragraphs on the
// same side of it as the gap had.
fn Paper.latest_fit(self, then: Paper, gap: Place, choices: [Place]) -> Place? {
  earlier = then.places().filter(place => place.is_before(gap)).map(place => then.at(place))
  later = then.places().filter(place => not place.is_before(gap)).map(place => then.at(place))
  (ahead, behind) = (@standing(earlier), @standing(later))
  if ahead.last() is some(a) and behind.first() is some(b) and a.article == b.article {
    if then.holder([@at(a), @at(b)]) is none { return none }
  }

  choices.last_where(choice => {
    ahead.all(place => place.is_before(choice)) and not behind.any(place => place.is_before(choice))
  })
}

// Returns the amendment that does today what this one did to the revision, or none if it's
// overtaken.
pub fn Paper.converted(self, amendment: Amendment, then: Paper) -> Amendment? {
  count = then.articles.size
  match amendment {
    :insert_article(pick, paragraphs) => {
      gap = Place { article: pick % (count + 1), index: 0 }
      starts = List.filled_by(@articles.size + 1, article => Place { article, index: 0 })
      :insert_article((try @latest_fit(then, gap, starts)).article, paragraphs)
    }
    :insert_paragraph(pick, at, cites) => {
      own = then.articles[pick % count]
      gap = Place { article: pick % count, index: at % (own.size + 1) }
      article = (try (@standing(own[..gap.index]).last() else @standing(own).first())).article
      inside = List.filled_by(@articles[article].size + 1, index => Place { article, index })
      :insert_paragraph(article, (try @latest_fit(then, gap, inside)).index, cites)
    }
    :reword(pick, cites) => :reword(try @same_wording(then.at(then.pick(pick))), cites)
    :strike_paragraph(pick) => :strike_paragraph(try @same_wording(then.at(then.pick(pick))))
    :strike_article(pick) => :strike_article(try @articles.find(then.articles[pick % count]))
    :split(pick) => {
      place = try @standing([then.at(then.pick(pick))]).first()
      if place.index == 0 { none } else { :split(@pick_for(place)) }
    }
    :merge(pick) => {
      first = pick % (count - 1)
      article = try @holder(then.articles[first])
      if @holder(then.articles[first + 1]) == article + 1 { :merge(article) } else { none }
    }
  }
}
