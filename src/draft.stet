// All that's known about the draft apart from its words, which are in the text store. This file has
// the data and the ways to read it, and each kind of step that changes it has a part of its own.
import ./amendment { Amendment, Article, Proposal, Restoration, Translation, paragraph_count }
import ./placement { Overtaken }
import ./language { Language }
import ./outline { Outline, ParagraphId, one_number_each }
import ./passage { Citation, Number, Ordinal, Passage }
import ./reference { Change, Flaw, Target }
import ./renumbering

part amending, proposals, restoration, revisions, tabled, translations, wordings

// One wording of one paragraph, in one language. A paragraph's wordings are counted from 1.
pub data TextId { paragraph: ParagraphId, wording: Size, language: Language }

// A reference belongs to one wording, and is shared by the original and its translations.
pub type ReferenceId = Size

// A text's references, in order, and the revision that it was made from if it's a translation.
pub data Filed { references: List<ReferenceId>, made_from: Text? }

// The draft as it was when it was circulated, and how many changes and revisions came before it.
pub data Revision { outline: Outline, wordings: List<Size>, change_count: Size, position: Size }

// What a language has for a paragraph. An outdated text is that of the latest wording translated.
pub type Standing = current(TextId) | outdated(TextId) | missing

pub type Refusal =
  | revision_exists(Text)
  | no_revision(Text)
  | into_original
  | unknown_reference(Number, Citation)
  | extra_reference(Citation)
  | missing_reference(Citation)
  | not_in_revision(Number, Text)
  | unchanged_since(Number, Text)
  | only_paragraph(article: Ordinal)

pub Refusal is Shown {
  fn text(self) -> Text {
    match self {
      :revision_exists(name) => "{name} has already been circulated"
      :no_revision(name) => "{name} hasn't been circulated"
      :into_original => "the original language is changed by an amendment, not by a translation"
      :unknown_reference(number, cited) => "paragraph {number} cites {cited}, which doesn't exist"
      :extra_reference(cited) =>
        "the translation has a reference to {cited} that its original lacks"
      :missing_reference(cited) => "the translation lacks its original's reference to {cited}"
      :not_in_revision(number, name) => "paragraph {number} wasn't in {name}"
      :unchanged_since(number, name) =>
        "paragraph {number} hasn't been reworded or restored since {name}"
      :only_paragraph(article) => "the last amendment struck the only paragraph of article "
        + "{article}, and the article with it: enter the insertion first, as paragraph "
        + "{article}.2, or write \"strike article\" if you mean to strike that"
    }
  }
}

pub type Draft {
  pub readonly original: Language,
  pub readonly outline: Outline,
  pub readonly wordings: List<Size> = [],  // each paragraph's present wording, by its identity
  pub readonly texts: Map<TextId, Filed> = Map(),
  pub readonly targets: List<Target> = [],  // what each reference refers to, by its identity
  pub readonly revisions: Map<Text, Revision> = Map(),
  pub readonly changes: List<Change> = [],  // all that references have had to follow, in order
  // The number that an article had, if the last step took it away by striking its only paragraph.
  // Translations don't count as steps here.
  pub readonly vacated: Ordinal? = none,
}
  claim @wordings.size == @outline.issued
  claim every target in @targets { target.fits(@outline) }
  claim every _, filed in @texts, id in filed.references { id < @targets.size }

  // No text is filed under a wording that's still to come.
  claim every text, _ in @texts {
    text.paragraph < @wordings.size and 1 <= text.wording <= @wordings[text.paragraph]
  }

  // Nor does a revision hold such a wording.
  claim every _, revision in @revisions {
    revision.wordings.size <= @wordings.size
      and every id, wording in revision.wordings { wording <= @wordings[id] }
  }

  claim every _, revision in @revisions { revision.outline.is_no_later_than(@outline) }
  claim every _, revision in @revisions { revision.position < @revisions.size }

  // Those of its paragraphs that still stand are in the order that it had them in.
  claim every _, revision in @revisions {
    @outline.revives_nothing_of(revision.outline)
      and renumbering.keeps_order(revision.outline, @outline)
  }

  // The changes since a revision add only paragraphs that it didn't have.
  claim every change in @changes {
    if change is :added(id, _) { id < @outline.issued }
  }
  claim every _, revision in @revisions {
    revision.change_count <= @changes.size and every at, change in @changes {
      if at >= revision.change_count and change is :added(id, _) { id >= revision.outline.issued }
    }
  }

  // Each translation was made from a revision that has been circulated, and no original was.
  claim every text, filed in @texts {
    match filed.made_from {
      some(name) => text.language != @original and @revisions.has(name)
      none => text.language == @original
    }
  }

  // A revision never changes once it has been circulated.
  claim every method {
    every name, revision in old @revisions { @revisions.get(name) == revision }
  }

  // Nor does the way that a reference read in it, however late its translations come.
  claim every method {
    every _, revision in old @revisions, id, target in old @targets {
      id < @targets.size and @targets[id].reads_like(target, revision.outline)
    }
  }

  // A paragraph never goes back to an earlier wording.
  claim every method {
    @wordings.size >= old @wordings.size
      and every id, wording in old @wordings { @wordings[id] >= wording }
  }

  // A text in the original keeps its references.
  claim every method {
    @original == old @original and every text, filed in old @texts {
      if text.language == @original { @texts.get(text) == filed }
    }
  }

  // A reference never changes its target, though it may be marked, and may take in a new paragraph.
  claim every method {
    @targets.size >= old @targets.size
      and every id, target in old @targets { @targets[id].continues(target, old @outline) }
  }

  // A mark stays, and a reference that reads as struck does so for good.
  claim every method {
    every id, target in old @targets {
      (if target.is_marked() { @targets[id].is_marked() })
        and if target.is_deleted(old @outline) { @targets[id].is_deleted(@outline) }
    }
  }

  // What has been struck out stays struck out.
  claim every method { @outline.revives_nothing_of(old @outline) }

pub fn Draft.new(original: Language) -> Draft { Draft { original, outline: Outline.new() } }

// The paragraph's present wording in this language, whether or not there's such a text yet.
pub fn Draft.present(self, paragraph: ParagraphId, language: Language) -> TextId {
  TextId { paragraph, wording: @wordings[paragraph], language }
}

pub spec fn Draft.is_current(self, paragraph: ParagraphId, language: Language) -> Bool {
  paragraph < @wordings.size
    and @texts.has(TextId { paragraph, wording: @wordings[paragraph], language })
}

// Whether this is the text of the paragraph's latest wording that the language has.
pub spec fn Draft.is_latest(
  self,
  text: TextId,
  paragraph: ParagraphId,
  language: Language,
) -> Bool {
  @texts.has(text)
    and text.paragraph == paragraph
    and text.language == language
    and every other, _ in @texts {
      if other.paragraph == paragraph and other.language == language {
        other.wording <= text.wording
      }
    }
}

pub spec fn Draft.has_no_text(self, paragraph: ParagraphId, language: Language) -> Bool {
  every text, _ in @texts { text.paragraph != paragraph or text.language != language }
}

pub fn Draft.standing(self, paragraph: ParagraphId, language: Language) -> Standing {
  claim (result is :current(_)) == @is_current(paragraph, language)
  claim if result is :current(text) { text == @present(paragraph, language) }
  claim match result {
    :current(text) | :outdated(text) => @is_latest(text, paragraph, language)
    :missing => @has_no_text(paragraph, language)
  }

  present = @present(paragraph, language)
  if @texts.has(present) { return :current(present) }
  for wording in reverse 1..present.wording {
    earlier = TextId { ..present, wording }
    if @texts.has(earlier) { return :outdated(earlier) }
  }

  :missing
}

// Whether the text's references read like these in that numbering, one for one and in order.
pub spec fn Draft.reads_as(self, text: TextId, cited: [Citation], outline: Outline) -> Bool {
  @texts.get(text) is some(filed)
    and filed.references.size == cited.size
    and every at, id in filed.references { @targets[id].reads_as(cited[at], outline) }
}

// Returns how a text's references read now.
pub fn Draft.citations(self, text: TextId) -> List<Citation> {
  claim @reads_as(text, result, @outline)
  claim result.size == @texts[text].references.size
    and every at, id in @texts[text].references { result[at] == @targets[id].citation(@outline) }

  @texts[text].references.map(id => @targets[id].citation(@outline))
}

// Returns the flaws of each reference that the paragraph now has in the original.
pub fn Draft.flaws(self, paragraph: ParagraphId) -> List<List<Flaw>> {
  claim @texts.get(@present(paragraph, @original)) is some(filed)
    and result.size == filed.references.size
    and every at, id in filed.references { result[at] == @targets[id].flaws(@outline) }

  @texts[@present(paragraph, @original)].references.map(id => @targets[id].flaws(@outline))
}
