// Finds where the older module and the Treaty disagree.
import ./language { Language }
import ./old_draft { OldDraft }
import ./outline { ParagraphId }
import ./passage { Citation, Number, Passage }
import ./treaty { Content, Treaty }

pub type Disagreement =
  | only_old_current  // the Treaty's is outdated or missing
  | only_new_current
  | other_words  // each has a current text, which isn't the one that the other has
  | stray        // the older module has a text under a number that the draft doesn't have
  | reference(nth: Int, older: Citation, newer: Citation)

// `paragraph` is none for a stray text.
pub data Difference {
  number: Number,
  language: Language,
  paragraph: ParagraphId?,
  disagreement: Disagreement,
}

// The older module gave back a text whose references can't be read.
pub data DamagedText { number: Number, language: Language }

table currency_disagreement(older: Content, newer: Content) -> Disagreement? {
  :current(a) | :current(b) => if a.words == b.words { none } else { :other_words }
  :current(_) | _           => :only_old_current
  _           | :current(_) => :only_new_current
  _           | _           => none
}

// Both number the draft alike, so two references point to the same place if they read the same.
fn reference_disagreements(older: Passage, newer: Passage) -> List<Disagreement> {
  // Each reference that differs is listed, and no other.
  claim if older.words == newer.words {
    every at, citation in older.citations {
      citation == newer.citations[at]
        or result.has(:reference(at + 1, citation, newer.citations[at]))
    }
  }

  claim every listed in result { listed is :reference(_, a, b) and a != b }
  claim if older == newer { result.is_empty() }

  // The references of two different texts don't correspond.
  if older.words != newer.words { return [] }

  var found = List<Disagreement>()
  for at, citation in older.citations {
    if citation != newer.citations[at] {
      found.push(:reference(at + 1, citation, newer.citations[at]))
    }
  }

  found
}

fn disagreements(older: Content, newer: Content) -> List<Disagreement> {
  claim result.has(:only_old_current) == (older is :current(_) and newer is not :current(_))
  claim result.has(:only_new_current) == (newer is :current(_) and older is not :current(_))

  // The references that differ are all passed on.
  claim if older.passage() is some(a) and newer.passage() is some(b) and a.words == b.words {
    every at, citation in a.citations {
      citation == b.citations[at] or result.has(:reference(at + 1, citation, b.citations[at]))
    }
  }

  // Nothing is listed for a text on which the two agree.
  claim if older == newer { result.is_empty() }

  var found = List<Disagreement>()
  if currency_disagreement(older, newer) is some(disagreement) { found.push(disagreement) }
  if older.passage() is some(a) and newer.passage() is some(b) {
    found.append(reference_disagreements(a, b))
  }

  found
}

fn old_contents(older: OldDraft, language: Language) -> Map<Number, Content> {
  var contents = Map<Number, Content>()
  for text in older.texts(language.name) {
    number = text.number
    passage = Passage.parse(text.text) catch _ { fail DamagedText { number, language } }
    contents[number] = if text.is_outdated { :outdated(passage) } else { :current(passage) }
  }

  contents
}

// Returns the differences in order of number, and then of language.
pub fn differences(older: OldDraft, newer: Treaty) -> List<Difference> {
  var found = List<Difference>()
  for language in Language.all {
    var unmatched = old_contents(older, language)
    for row in newer.edition(language) {
      content = unmatched.swap_remove(row.number) else :missing
      for disagreement in disagreements(content, row.content) {
        found.push(Difference { number: row.number, language, paragraph: row.id, disagreement })
      }
    }

    for number, _ in unmatched {
      found.push(Difference { number, language, paragraph: none, disagreement: :stray })
    }
  }

  found.sort_by(difference => (difference.number.article, difference.number.paragraph))
  found
}

// What a difference is about, in terms that outlast renumbering. A stray text has only its number.
data Subject { paragraph: ParagraphId?, stray: Number?, language: Language, reference: Int? }

fn Difference.subject(self) -> Subject {
  Subject {
    paragraph: @paragraph,
    stray: if @disagreement is :stray { @number } else { none },
    language: @language,
    reference: if @disagreement is :reference(nth, _, _) { nth } else { none },
  }
}

// Returns the differences about something on which the two agreed before.
pub fn arisen(before: [Difference], after: [Difference]) -> List<Difference> {
  known = Set.of(before.map(difference => difference.subject()))
  after.filter(difference => not known.has(difference.subject()))
}
