// All that's known about the draft apart from its words, which are in the text store.
import ./amendment { Amendment }
import ./language { Language }
import ./outline { Outline, ParagraphId }
import ./passage { Citation, Number, Passage }
import ./reference { Target }

// One wording of one paragraph, in one language. A paragraph's wordings are counted from 1.
pub data TextId { paragraph: ParagraphId, wording: Size, language: Language }

pub type Draft {
  pub readonly original: Language,
  pub readonly outline: Outline,
  pub readonly wordings: List<Size> = [],  // each paragraph's present wording, by its identity
  pub readonly texts: Map<TextId, List<Target>> = Map(),  // what each text refers to, in order
}
  claim @wordings.size == @outline.issued

  // No text is filed under a wording that's still to come.
  claim every text, _ in @texts {
    text.paragraph < @wordings.size and text.wording <= @wordings[text.paragraph]
  }

  // A paragraph never goes back to an earlier wording.
  claim every method {
    @wordings.size >= old @wordings.size
      and every id, wording in old @wordings { @wordings[id] >= wording }
  }

  // A reference in the original never changes its target.
  claim every method {
    @original == old @original and every text, targets in old @texts {
      if text.language == @original { @texts.get(text) == targets }
    }
  }

  // What has been struck out stays struck out.
  claim every method { @outline.revives_nothing_of(old @outline) }

pub fn Draft.new(original: Language) -> Draft { Draft { original, outline: Outline.new() } }

// The paragraph's present wording in this language, whether or not there's such a text yet.
pub fn Draft.present(self, paragraph: ParagraphId, language: Language) -> TextId {
  TextId { paragraph, wording: @wordings[paragraph], language }
}

// Returns how a text's references read now.
pub fn Draft.citations(self, text: TextId) -> List<Citation> {
  @texts[text].map(target => target.citation(@outline))
}

fn renumbered(before: Outline, amendment: Amendment) -> Outline {
  claim if succeeds { result.revives_nothing_of(before) }
  claim if succeeds and amendment is :reword(_, _) { result == before }

  var outline = before
  match amendment {
    :insert_articles(first, articles) => for offset, article in articles {
      invariant outline.revives_nothing_of(before)

      outline.insert_article(first + offset)
      for at in 1..article.size {
        invariant outline.revives_nothing_of(before)

        outline.insert_paragraph(Number { article: first + offset, paragraph: at + 1 })
      }
    }
    :insert_paragraph(number, _) => outline.insert_paragraph(number)
    :reword(_, _) => {}
    :split(number) => outline.split(number)
    :merge(article) => outline.merge_into_previous(article)
    :strike_article(article) => outline.strike_article(article)
    :strike_paragraph(number) => outline.strike_paragraph(number)
  }

  outline
}

data NewWording { paragraph: ParagraphId, targets: List<Target> }

fn NewWording.of(number: Number, passage: Passage, outline: Outline) -> NewWording {
  paragraph = outline.paragraph(number)
  var targets = List<Target>()
  for citation in passage.citations { targets.push(Target.of(citation, outline)) }
  NewWording { paragraph, targets }
}

pub fn Draft.amend(edit self, amendment: Amendment) {
  claim if fails { identical(self, old self) }

  // Everything that can be refused comes before the first change.
  outline = renumbered(@outline, amendment)
  var new_wordings = List<NewWording>()
  for (number, passage) in amendment.new_texts() {
    new_wordings.push(NewWording.of(number, passage, outline))
  }

  @wordings.grow_to(outline.issued, 0)
  @outline = outline
  for new in take new_wordings {
    @wordings[new.paragraph] += 1
    @texts[@present(new.paragraph, @original)] = new.targets
  }
}
