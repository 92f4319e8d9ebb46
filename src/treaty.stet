// The new way of keeping the draft. The words stay in the older module's text store, under keys
// that never change, and the numbers, references and flags all come from the Draft.
import ./draft { Draft, TextId }
import ./language { Language }
import ./outline { ParagraphId }
import ./passage { Number, Passage }
import ./record { Event }
import ./text_store { TextStore }

pub type Treaty { pub readonly draft: Draft, store: TextStore }

pub type Content = current(Passage) | outdated(Passage) | missing

pub fn Content.passage(self) -> read Passage? {
  match self {
    :current(passage) | :outdated(passage) => passage
    :missing => none
  }
}

// One paragraph of the draft in one language.
pub data Row { id: ParagraphId, number: Number, content: Content }

// The text store didn't give back what was put in it.
pub data LostText { language: Language, key: Text }

pub fn Treaty.new(original: Language) -> Treaty {
  Treaty { draft: Draft.new(original), store: TextStore.open() }
}

fn store_key(text: TextId) -> Text { "paragraph {text.paragraph}, wording {text.wording}" }

fn Treaty.save(edit self, text: TextId, passage: Passage) {
  @store.put(text.language.name, store_key(text), "{passage}")
}

// The stored text has the numbers that it was written with, so they're replaced by today's.
fn Treaty.load(self, text: TextId) -> Passage {
  lost = LostText { language: text.language, key: store_key(text) }
  stored = @store.get(text.language.name, lost.key) else fail lost
  written = Passage.parse(stored) catch _ { fail lost }
  citations = @draft.citations(text)
  if citations.size != written.citations.size { fail lost }
  Passage { words: written.words, citations }
}

pub fn Treaty.apply(edit self, event: Event) {
  match event {
    :amend(amendment) => {
      @draft.amend(amendment)
      for (number, passage) in amendment.new_texts() {
        @save(@draft.present(@draft.outline.paragraph(number), @draft.original), passage)
      }
    }
    :circulate(name) => @draft.circulate(name)
    :receive(translation) => {
      text = @draft.receive(translation)
      @save(text, translation.passage)
    }
  }
}

fn Treaty.row(self, id: ParagraphId, number: Number, language: Language) -> Row {
  claim if succeeds {
    result.id == id
      and result.number == number
      and (result.content is :current(_)) == @draft.is_current(id, language)
  }

  content: Content = match @draft.standing(id, language) {
    :current(text) => :current(@load(text))
    :outdated(text) => :outdated(@load(text))
    :missing => :missing
  }

  Row { id, number, content }
}

// Returns the whole draft in one language.
pub fn Treaty.edition(self, language: Language) -> List<Row> {
  // Whatever the language, it has each paragraph that stands, in order, under the shared number.
  claim if succeeds {
    result.size == @draft.outline.order.size and every at, row in result {
      row.id == @draft.outline.order[at] and @draft.outline.names(row.number, row.id)
    }
  }

  // Just the texts of present wordings are shown as current.
  claim if succeeds {
    every row in result {
      (row.content is :current(_)) == @draft.is_current(row.id, language)
    }
  }

  var rows = List<Row>()
  numbers = @draft.outline.numbers()
  for at, number in numbers {
    invariant rows.size == at

    rows.push(@row(@draft.outline.order[at], number, language))
  }

  rows
}
