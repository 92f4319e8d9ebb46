// The new way of keeping the draft. The words stay in the older module's text store, under keys
// that never change, and the numbers, references and flags all come from the Draft.
import ./amendment { Amendment, Translation }
import ./draft { Draft, TextId }
import ./language { Language }
import ./outline { ParagraphId }
import ./passage { Number, Passage }
import ./record { Event }
import ./text_store { TextStore }

pub type Treaty { pub readonly draft: Draft, store: TextStore }

pub type Content = current(Passage) | outdated(Passage) | missing

pub fn Content.passage(self) -> read Passage? {
  match self {
    :current(passage) | :outdated(passage) => passage
    :missing => none
  }
}

// One paragraph of the draft in one language. A translation that's in doubt is still current.
pub data Row { id: ParagraphId, number: Number, content: Content, is_in_doubt: Bool }

// The text store didn't give back what was put in it.
pub data LostText { language: Language, key: Text }

pub fn Treaty.new(original: Language) -> Treaty {
  claim result.draft.original == original and result.draft.vacated is none

  Treaty { draft: Draft.new(original), store: TextStore.open() }
}

fn store_key(text: TextId) -> Text { "paragraph {text.paragraph}, wording {text.wording}" }

// So one text can't overwrite another in the store.
pub proof fn one_key_each(a: TextId, b: TextId) {
  claim if store_key(a) == store_key(b) { a.paragraph == b.paragraph and a.wording == b.wording }
}

fn Treaty.save(edit self, text: TextId, passage: Passage) {
  claim identical(@draft, old @draft)
  claim TextStore.put.calls.size == 1
  claim before TextStore.put(_, language, key, words) {
    language == text.language.name and key == store_key(text) and words == "{passage}"
  }

  @store.put(text.language.name, store_key(text), "{passage}")
}

// The stored text has the numbers that it was written with, so they're replaced by today's.
fn Treaty.load(self, text: TextId) -> Passage {
  claim if succeeds { @draft.reads_as(text, result.citations, @draft.outline) }

  // The words are those that the store gave for this very text.
  claim before TextStore.get(_, language, key) {
    language == text.language.name and key == store_key(text)
  }

  claim if succeeds {
    last TextStore.get returned some(stored)
      and Passage.parse(stored) returns written
      and result.words == written.words
  }

  lost = LostText { language: text.language, key: store_key(text) }
  stored = @store.get(text.language.name, lost.key) else fail lost
  written = Passage.parse(stored) catch _ { fail lost }
  citations = @draft.citations(text)
  if citations.size != written.citations.size { fail lost }
  Passage { words: written.words, citations }
}

fn Treaty.save_texts(edit self, made: Amendment) {
  for (number, passage) in made.new_texts() {
    @save(@draft.present(@draft.outline.paragraph(number), @draft.original), passage)
  }
}

// Whether the passage is the amendment's for the paragraph of which this is the present wording.
spec fn is_brought_by(amendment: Amendment, text: TextId, passage: Passage, draft: Draft) -> Bool {
  text.language == draft.original
    and draft.wordings.get(text.paragraph) == text.wording
    and any number: Number {
      amendment.text_for(number) == passage and draft.outline.names(number, text.paragraph)
    }
}

// A step as it was taken. An amendment to a revision is in today's numbers, and a restoration is a
// rewording.
pub type Converted = amend(Amendment) | circulate(Text) | receive(Translation)

// Takes the step, and returns it as it was taken.
pub fn Treaty.apply(edit self, event: Event) -> Converted {
  claim (succeeds or fails LostText(_)) == match event {
    :propose(proposal, against) => (old @draft).can_make(proposal, against)
    :circulate(name) => not (old @draft.revisions).has(name)
    :receive(translation) => (old @draft).can_receive(translation)
  }

  // Only a restoration needs anything from the store.
  claim if fails LostText(_) { event is :propose(:restore(_), _) }

  // The draft takes just this step, once.
  claim Draft.amend.calls.size
      + Draft.amend_revision.calls.size
      + Draft.text_to_restore.calls.size
      + Draft.circulate.calls.size
      + Draft.receive.calls.size
    == 1
  claim before Draft.amend(_, amendment) { event == :propose(:amend(amendment), none) }
  claim before Draft.amend_revision(_, amendment, name) {
    event == :propose(:amend(amendment), name)
  }

  claim before Draft.text_to_restore(_, restoration, against) {
    event == :propose(:restore(restoration), against)
  }

  claim Draft.restore.calls.size
    == if succeeds and event is :propose(:restore(_), _) { 1 } else { 0 }
  claim before Draft.restore(_, text) {
    last Draft.text_to_restore returned found and found == text
  }

  claim before Draft.circulate(_, name) { event is :circulate(given) and given == name }
  claim before Draft.receive(_, translation) { event == :receive(translation) }

  // It's the treaty's own draft that takes it, and nothing else changes that draft.
  claim before Draft.amend(draft, _) { identical(draft, old @draft) }
  claim before Draft.amend_revision(draft, _, _) { identical(draft, old @draft) }
  claim before Draft.text_to_restore(draft, _, _) { identical(draft, old @draft) }
  claim before Draft.restore(draft, _) { identical(draft, old @draft) }
  claim before Draft.circulate(draft, _) { identical(draft, old @draft) }
  claim before Draft.receive(draft, _) { identical(draft, old @draft) }
  claim every Draft.amend(draft, _) returned _ { identical(draft, @draft) }
  claim every Draft.amend_revision(draft, _, _) returned _ { identical(draft, @draft) }
  claim every Draft.restore(draft, _) returned _ { identical(draft, @draft) }
  claim every Draft.circulate(draft, _) returned _ { identical(draft, @draft) }
  claim every Draft.receive(draft, _) returned _ { identical(draft, @draft) }
  claim if fails { identical(@draft, old @draft) and Treaty.save never called }

  claim if succeeds {
    match event {
      :propose(:amend(amendment), none) => result == :amend(amendment)
      :propose(:amend(_), some(_)) =>
        last Draft.amend_revision returned made and result == :amend(made)
      :propose(:restore(_), _) => last Draft.restore returned number
        and last Treaty.load returned passage
        and result == :amend(:reword(number, passage))
      :circulate(name) => result == :circulate(name)
      :receive(translation) => result == :receive(translation)
    }
  }

  // A restoration's words are those that the store gives for the text that it goes back to.
  claim before Treaty.load(_, text) { last Draft.text_to_restore returned found and found == text }

  // Words are stored only as the text that the draft took them for.
  claim never uses TextStore.put except [Treaty.save]
  claim before Treaty.save(treaty, text, passage) {
    match event {
      :propose(:amend(amendment), none) => is_brought_by(amendment, text, passage, treaty.draft)
      :propose(:amend(_), some(_)) =>
        last Draft.amend_revision returned made and is_brought_by(made, text, passage, treaty.draft)
      :propose(:restore(_), _) => last Draft.restore returned number
        and last Treaty.load returned loaded
        and is_brought_by(:reword(number, loaded), text, passage, treaty.draft)
      :circulate(_) => false
      :receive(translation) =>
        passage == translation.passage and last Draft.receive returned filed and filed == text
    }
  }

  // Otherwise a second translation of a wording would be shown with the first one's words.
  claim if succeeds and event is :receive(_) { Treaty.save called }

  // And a restored paragraph would have no words at all.
  claim if succeeds and event is :propose(:restore(_), _) { Treaty.save called }

  match event {
    :propose(:amend(amendment), none) => {
      @draft.amend(amendment)
      @save_texts(amendment)
      :amend(amendment)
    }
    :propose(:amend(amendment), some(name)) => {
      made = @draft.amend_revision(amendment, name)
      @save_texts(made)
      :amend(made)
    }
    :propose(:restore(restoration), against) => {
      earlier = @draft.text_to_restore(restoration, against)
      passage = @load(earlier)  // This comes first, so that a lost text changes nothing.
      made: Amendment = :reword(@draft.restore(earlier), passage)
      @save_texts(made)
      :amend(made)
    }
    :circulate(name) => {
      @draft.circulate(name)
      :circulate(name)
    }
    :receive(translation) => {
      text = @draft.receive(translation)
      @save(text, translation.passage)
      :receive(translation)
    }
  }
}

// Whether the row has the references of the latest text in that language, as they read now.
spec fn Row.cites_as(self, draft: Draft, language: Language) -> Bool {
  opaque
  match @content {
    :current(passage) | :outdated(passage) => any text, _ in draft.texts {
      draft.is_latest(text, @id, language)
        and draft.reads_as(text, passage.citations, draft.outline)
    }
    :missing => draft.has_no_text(@id, language)
  }
}

fn Treaty.row(self, id: ParagraphId, number: Number, language: Language) -> Row {
  claim if succeeds { result.cites_as(@draft, language) }
  claim if succeeds {
    result.id == id
      and result.number == number
      and (result.content is :current(_)) == @draft.is_current(id, language)
      and result.is_in_doubt == @draft.is_in_doubt(id, language)
  }

  // Its words are those of that same text.
  claim before Treaty.load(_, text) { @draft.is_latest(text, id, language) }
  claim if succeeds and result.content is :current(passage) | :outdated(passage) {
    last Treaty.load returned loaded and loaded == passage
  }

  content: Content = match @draft.standing(id, language) {
    :current(text) => :current(@load(text))
    :outdated(text) => :outdated(@load(text))
    :missing => :missing
  }

  Row { id, number, content, is_in_doubt: @draft.is_in_doubt(id, language) }
}

// Returns the whole draft in one language.
pub fn Treaty.edition(self, language: Language) -> List<Row> {
  // Whatever the language, it has each paragraph that stands, in order, under the shared number.
  claim if succeeds {
    result.size == @draft.outline.order.size and every at, row in result {
      row.id == @draft.outline.order[at] and @draft.outline.names(row.number, row.id)
    }
  }

  claim if succeeds {
    every i, a in result, j, b in result { i == j or a.number != b.number }
  }

  // Just the texts of present wordings are shown as current.
  claim if succeeds {
    every row in result {
      (row.content is :current(_)) == @draft.is_current(row.id, language)
    }
  }

  claim if succeeds {
    every row in result { row.is_in_doubt == @draft.is_in_doubt(row.id, language) }
  }

  claim if succeeds {
    every row in result { row.cites_as(@draft, language) }
  }

  // So the claims on a row's words hold here too.
  claim if succeeds {
    every row in result {
      any Treaty.row(_, _, _, asked) returned made { asked == language and made == row }
    }
  }

  var rows = List<Row>()
  numbers = @draft.outline.numbers()
  for at, number in numbers {
    invariant rows.size == at

    rows.push(@row(@draft.outline.order[at], number, language))
  }

  rows
}
