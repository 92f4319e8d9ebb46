// Finds where the older module and the Treaty disagree.
import ./language { Language }
import ./old_draft { OldDraft, OldText }
import ./outline { ParagraphId }
import ./passage { Citation, Number, Passage }
import ./treaty { Content, Row, Treaty }

pub type Disagreement =
  | only_old_current  // the Treaty's is outdated or missing
  | only_new_current
  | other_words  // each has a current text, which isn't the one that the other has
  | stray        // the older module has a text under a number that the draft doesn't have
  | reference(nth: Int, older: Citation, newer: Citation)

// `paragraph` is none for a stray text.
pub data Difference {
  number: Number,
  language: Language,
  paragraph: ParagraphId?,
  disagreement: Disagreement,
}

// The older module gave back a text whose references can't be read.
pub data DamagedText { number: Number, language: Language }

// Whether the two modules disagree in this way about one paragraph in one language.
spec fn disagree(older: Content, newer: Content, way: Disagreement) -> Bool {
  opaque
  match way {
    :only_old_current => older is :current(_) and newer is not :current(_)
    :only_new_current => newer is :current(_) and older is not :current(_)
    :other_words => older is :current(a) and newer is :current(b) and a.words != b.words
    :stray => false
    :reference(_, _, _) => older is :current(a) | :outdated(a)
      and newer is :current(b) | :outdated(b)
      and cite_differently(a, b, way)
  }
}

spec fn cite_differently(older: Passage, newer: Passage, way: Disagreement) -> Bool {
  way is :reference(nth, a, b)
    and older.words == newer.words
    and a != b
    and older.citations.get(nth - 1) == a
    and newer.citations.get(nth - 1) == b
}

spec fn has_no_repeats<T: Exact>(items: [T]) -> Bool {
  every i, a in items, j, b in items { i == j or a != b }
}

table currency_disagreement(older: Content, newer: Content) -> Disagreement? {
  :current(a) | :current(b) => if a.words == b.words { none } else { :other_words }
  :current(_) | _           => :only_old_current
  _           | :current(_) => :only_new_current
  _           | _           => none
}

// Both number the draft alike, so two references point to the same place if they read the same.
fn reference_disagreements(older: Passage, newer: Passage) -> List<Disagreement> {
  claim every way: Disagreement { result.has(way) == cite_differently(older, newer, way) }
  claim has_no_repeats(result)

  // The references of two different texts don't correspond.
  if older.words != newer.words { return [] }

  var found = List<Disagreement>()
  for at, citation in older.citations {
    invariant every way: Disagreement {
      found.has(way)
        == (cite_differently(older, newer, way) and way is :reference(nth, _, _) and nth <= at)
    }

    if citation != newer.citations[at] {
      found.push(:reference(at + 1, citation, newer.citations[at]))
    }
  }

  found
}

fn disagreements(older: Content, newer: Content) -> List<Disagreement> {
  claim every way: Disagreement { result.has(way) == disagree(older, newer, way) }
  claim has_no_repeats(result)

  // Nothing is listed for a text on which the two agree.
  claim if older == newer { result.is_empty() }

  var found = List<Disagreement>()
  if currency_disagreement(older, newer) is some(disagreement) { found.push(disagreement) }
  if older.passage() is some(a) and newer.passage() is some(b) {
    found.append(reference_disagreements(a, b))
  }

  found
}

// Whether this is the older module's text, with its flag.
spec fn is_read_from(content: Content, text: OldText) -> Bool {
  content is :current(passage) | :outdated(passage)
    and (content is :outdated(_)) == text.is_outdated
    and Passage.parse(text.text) returns parsed
    and parsed == passage
}

fn old_contents(texts: [OldText], language: Language) -> Map<Number, Content> {
  claim if succeeds {
    (every text in texts { result.has(text.number) }) and every number, content in result {
      any text in texts { text.number == number and is_read_from(content, text) }
    }
  }

  var contents = Map<Number, Content>()
  for text in texts {
    number = text.number
    passage = Passage.parse(text.text) catch _ { fail DamagedText { number, language } }
    contents[number] = if text.is_outdated { :outdated(passage) } else { :current(passage) }
  }

  contents
}

// Whether the row differs in this way from what the older module has under its number.
spec fn Difference.is_about(self, row: Row, older: Map<Number, Content>) -> Bool {
  @number == row.number
    and @paragraph == row.id
    and disagree(older.get(@number) else :missing, row.content, @disagreement)
}

spec fn Difference.is_stray(self, older: Map<Number, Content>, rows: [Row]) -> Bool {
  @disagreement is :stray
    and @paragraph is none
    and older.has(@number)
    and every row in rows { row.number != @number }
}

fn differences_in(
  language: Language,
  take older: Map<Number, Content>,
  rows: [Row],
) -> List<Difference> {
  proved require every i, a in rows, j, b in rows { i == j or a.number != b.number }

  claim every difference: Difference {
    result.has(difference)
      == (difference.language == language
        and (difference.is_stray(old older, rows)
          or any row in rows { difference.is_about(row, old older) }))
  }

  claim has_no_repeats(result)

  var found = List<Difference>()
  for at, row in rows {
    invariant every number: Number {
      older.get(number)
        == if rows[..at].any(done => done.number == number) {
          none
        } else {
          (old older).get(number)
        }
    }

    invariant every difference: Difference {
      found.has(difference)
        == (difference.language == language
          and any done in rows[..at] { difference.is_about(done, old older) })
    }

    invariant has_no_repeats(found)

    content = older.swap_remove(row.number) else :missing
    found.append(row_differences(language, content, row))
  }

  found + strays(language, older)
}

fn row_differences(language: Language, older: Content, row: Row) -> List<Difference> {
  claim every difference: Difference {
    result.has(difference)
      == (difference.language == language
        and difference.number == row.number
        and difference.paragraph == row.id
        and disagree(older, row.content, difference.disagreement))
  }

  claim has_no_repeats(result)

  disagreements(older, row.content).map(disagreement => Difference {
    number: row.number,
    language,
    paragraph: row.id,
    disagreement,
  })
}

fn strays(language: Language, unmatched: Map<Number, Content>) -> List<Difference> {
  claim every difference: Difference {
    result.has(difference)
      == (difference.language == language
        and difference.disagreement is :stray
        and difference.paragraph is none
        and unmatched.has(difference.number))
  }

  claim has_no_repeats(result)

  unmatched.keys()
    .map(number => Difference { number, language, paragraph: none, disagreement: :stray })
}

// Returns the differences in order of number, and then of language.
pub fn differences(older: OldDraft, newer: Treaty) -> List<Difference> {
  // Every language is compared, by what each module has in that language.
  claim if succeeds {
    every language: Language { differences_in(language: language) returned _ }
  }

  claim before old_contents(texts, language) {
    last OldDraft.texts(_, name) returned given and name == language.name and given == texts
  }

  claim before differences_in(language, contents, rows) {
    (last old_contents(_, read_in) returned read
        and read_in == language
        and identical(read, contents))
      and last Treaty.edition(_, printed_in) returned edition
      and printed_in == language
      and edition == rows
  }

  // All that's found is listed, and nothing else.
  claim if succeeds {
    every difference: Difference {
      result.has(difference)
        == any differences_in(_, _, _) returned listed { listed.has(difference) }
    }
  }

  claim if succeeds { has_no_repeats(result) }

  var found = List<Difference>()
  for language in Language.all {
    contents = old_contents(older.texts(language.name), language)
    found.append(differences_in(language, contents, newer.edition(language)))
  }

  found.sort_by(difference => (difference.number.article, difference.number.paragraph))
  found
}

// What a difference is about, in terms that outlast renumbering. A stray text has only its number.
data Subject { paragraph: ParagraphId?, stray: Number?, language: Language, reference: Int? }

fn Difference.subject(self) -> Subject {
  Subject {
    paragraph: @paragraph,
    stray: if @disagreement is :stray { @number } else { none },
    language: @language,
    reference: if @disagreement is :reference(nth, _, _) { nth } else { none },
  }
}

// Whether both are about one paragraph's flag or its nth reference, or about one stray number.
spec fn Difference.continues(self, earlier: Difference) -> Bool {
  @language == earlier.language
    and @paragraph == earlier.paragraph
    and match (@disagreement, earlier.disagreement) {
      (:stray, :stray) => @number == earlier.number
      (:reference(a, _, _), :reference(b, _, _)) => a == b
      (:stray | :reference(_, _, _), _) | (_, :stray | :reference(_, _, _)) => false
      else => true
    }
}

// Returns the differences about something on which the two agreed before.
pub fn arisen(before: [Difference], after: [Difference]) -> List<Difference> {
  claim every difference: Difference {
    result.has(difference)
      == (after.has(difference) and not any earlier in before { difference.continues(earlier) })
  }

  known = Set.of(before.map(difference => difference.subject()))
  after.filter(difference => not known.has(difference.subject()))
}
