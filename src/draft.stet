// All that's known about the draft apart from its words, which are in the text store.
import ./amendment { Amendment, Article, Restoration, Tabled, Translation, paragraph_count }
import ./placement { Overtaken }
import ./language { Language }
import ./outline { Outline, ParagraphId, one_number_each }
import ./passage { Citation, Number, Ordinal, Passage }
import ./reference { Change, Flaw, Target }
import ./renumbering

part restoration, revisions, tabled

// One wording of one paragraph, in one language. A paragraph's wordings are counted from 1.
pub data TextId { paragraph: ParagraphId, wording: Size, language: Language }

// A reference belongs to one wording, and is shared by the original and its translations.
pub type ReferenceId = Size

// A text's references, in order, and the revision that it was made from if it's a translation.
pub data Filed { references: List<ReferenceId>, made_from: Text? }

// The draft as it was when it was circulated, and how many changes and revisions came before it.
pub data Revision { outline: Outline, wordings: List<Size>, change_count: Size, position: Size }

// What a language has for a paragraph. An outdated text is that of the latest wording translated.
pub type Standing = current(TextId) | outdated(TextId) | missing

pub type Refusal =
  | revision_exists(Text)
  | no_revision(Text)
  | into_original
  | unknown_reference(Number, Citation)
  | extra_reference(Citation)
  | missing_reference(Citation)
  | not_in_revision(Number, Text)
  | unchanged_since(Number, Text)
  | only_paragraph(article: Ordinal)

pub Refusal is Shown {
  fn text(self) -> Text {
    match self {
      :revision_exists(name) => "{name} has already been circulated"
      :no_revision(name) => "{name} hasn't been circulated"
      :into_original => "the original language is changed by an amendment, not by a translation"
      :unknown_reference(number, cited) => "paragraph {number} cites {cited}, which doesn't exist"
      :extra_reference(cited) =>
        "the translation has a reference to {cited} that its original lacks"
      :missing_reference(cited) => "the translation lacks its original's reference to {cited}"
      :not_in_revision(number, name) => "paragraph {number} wasn't in {name}"
      :unchanged_since(number, name) =>
        "paragraph {number} hasn't been reworded or restored since {name}"
      :only_paragraph(article) => "the last amendment struck the only paragraph of article "
        + "{article}, and the article with it: enter the insertion first, as paragraph "
        + "{article}.2, or write \"strike article\" if you mean to strike that"
    }
  }
}

pub type Draft {
  pub readonly original: Language,
  pub readonly outline: Outline,
  pub readonly wordings: List<Size> = [],  // each paragraph's present wording, by its identity
  pub readonly texts: Map<TextId, Filed> = Map(),
  pub readonly targets: List<Target> = [],  // what each reference refers to, by its identity
  pub readonly revisions: Map<Text, Revision> = Map(),
  pub readonly changes: List<Change> = [],  // all that references have had to follow, in order
}
  claim @wordings.size == @outline.issued
  claim every target in @targets { target.fits(@outline) }
  claim every _, filed in @texts, id in filed.references { id < @targets.size }

  // No text is filed under a wording that's still to come.
  claim every text, _ in @texts {
    text.paragraph < @wordings.size and 1 <= text.wording <= @wordings[text.paragraph]
  }

  // Nor does a revision hold such a wording.
  claim every _, revision in @revisions {
    revision.wordings.size <= @wordings.size
      and every id, wording in revision.wordings { wording <= @wordings[id] }
  }

  claim every _, revision in @revisions { revision.outline.is_no_later_than(@outline) }
  claim every _, revision in @revisions { revision.position < @revisions.size }

  // Those of its paragraphs that still stand are in the order that it had them in.
  claim every _, revision in @revisions {
    @outline.revives_nothing_of(revision.outline)
      and renumbering.keeps_order(revision.outline, @outline)
  }

  // The changes since a revision add only paragraphs that it didn't have.
  claim every change in @changes {
    if change is :added(id, _) { id < @outline.issued }
  }
  claim every _, revision in @revisions {
    revision.change_count <= @changes.size and every at, change in @changes {
      if at >= revision.change_count and change is :added(id, _) { id >= revision.outline.issued }
    }
  }

  // Each translation was made from a revision that has been circulated, and no original was.
  claim every text, filed in @texts {
    match filed.made_from {
      some(name) => text.language != @original and @revisions.has(name)
      none => text.language == @original
    }
  }

  // A revision never changes once it has been circulated.
  claim every method {
    every name, revision in old @revisions { @revisions.get(name) == revision }
  }

  // Nor does the way that a reference read in it, however late its translations come.
  claim every method {
    every _, revision in old @revisions, id, target in old @targets {
      id < @targets.size and @targets[id].reads_like(target, revision.outline)
    }
  }

  // A paragraph never goes back to an earlier wording.
  claim every method {
    @wordings.size >= old @wordings.size
      and every id, wording in old @wordings { @wordings[id] >= wording }
  }

  // A text in the original keeps its references.
  claim every method {
    @original == old @original and every text, filed in old @texts {
      if text.language == @original { @texts.get(text) == filed }
    }
  }

  // A reference never changes its target, though it may be marked, and may take in a new paragraph.
  claim every method {
    @targets.size >= old @targets.size
      and every id, target in old @targets { @targets[id].continues(target, old @outline) }
  }

  // A mark stays, and a reference that reads as struck does so for good.
  claim every method {
    every id, target in old @targets {
      (if target.is_marked() { @targets[id].is_marked() })
        and if target.is_deleted(old @outline) { @targets[id].is_deleted(@outline) }
    }
  }

  // What has been struck out stays struck out.
  claim every method { @outline.revives_nothing_of(old @outline) }

pub fn Draft.new(original: Language) -> Draft { Draft { original, outline: Outline.new() } }

// The paragraph's present wording in this language, whether or not there's such a text yet.
pub fn Draft.present(self, paragraph: ParagraphId, language: Language) -> TextId {
  TextId { paragraph, wording: @wordings[paragraph], language }
}

pub spec fn Draft.is_current(self, paragraph: ParagraphId, language: Language) -> Bool {
  paragraph < @wordings.size
    and @texts.has(TextId { paragraph, wording: @wordings[paragraph], language })
}

// Whether this is the text of the paragraph's latest wording that the language has.
pub spec fn Draft.is_latest(
  self,
  text: TextId,
  paragraph: ParagraphId,
  language: Language,
) -> Bool {
  @texts.has(text)
    and text.paragraph == paragraph
    and text.language == language
    and every other, _ in @texts {
      if other.paragraph == paragraph and other.language == language {
        other.wording <= text.wording
      }
    }
}

pub spec fn Draft.has_no_text(self, paragraph: ParagraphId, language: Language) -> Bool {
  every text, _ in @texts { text.paragraph != paragraph or text.language != language }
}

pub fn Draft.standing(self, paragraph: ParagraphId, language: Language) -> Standing {
  claim (result is :current(_)) == @is_current(paragraph, language)
  claim if result is :current(text) { text == @present(paragraph, language) }
  claim match result {
    :current(text) | :outdated(text) => @is_latest(text, paragraph, language)
    :missing => @has_no_text(paragraph, language)
  }

  present = @present(paragraph, language)
  if @texts.has(present) { return :current(present) }
  for wording in reverse 1..present.wording {
    earlier = TextId { ..present, wording }
    if @texts.has(earlier) { return :outdated(earlier) }
  }

  :missing
}

// Whether the text's references read like these in that numbering, one for one and in order.
pub spec fn Draft.reads_as(self, text: TextId, cited: [Citation], outline: Outline) -> Bool {
  @texts.get(text) is some(filed)
    and filed.references.size == cited.size
    and every at, id in filed.references { @targets[id].reads_as(cited[at], outline) }
}

// Whether the paragraph's present wording refers to just what the passage cites, in its order.
pub spec fn Draft.is_worded_as(self, paragraph: ParagraphId, passage: Passage) -> Bool {
  opaque
  paragraph < @wordings.size
    and @texts.get(TextId { paragraph, wording: @wordings[paragraph], language: @original })
      is some(filed)
    and filed.references.size == passage.citations.size
    and every at, id in filed.references {
      @targets[id].means(passage.citations[at], @outline)
        and @targets[id].reads_as(passage.citations[at], @outline)
    }
}

// Returns how a text's references read now.
pub fn Draft.citations(self, text: TextId) -> List<Citation> {
  claim @reads_as(text, result, @outline)
  claim result.size == @texts[text].references.size
    and every at, id in @texts[text].references { result[at] == @targets[id].citation(@outline) }

  @texts[text].references.map(id => @targets[id].citation(@outline))
}

// Returns the flaws of each reference that the paragraph now has in the original.
pub fn Draft.flaws(self, paragraph: ParagraphId) -> List<List<Flaw>> {
  claim @texts.get(@present(paragraph, @original)) is some(filed)
    and result.size == filed.references.size
    and every at, id in filed.references { result[at] == @targets[id].flaws(@outline) }

  @texts[@present(paragraph, @original)].references.map(id => @targets[id].flaws(@outline))
}

data NewWording { paragraph: ParagraphId, targets: List<Target> }

spec fn NewWording.means(self, passage: Passage, outline: Outline) -> Bool {
  @targets.size == passage.citations.size and every at, target in @targets {
    target.means(passage.citations[at], outline) and target.reads_as(passage.citations[at], outline)
  }
}

fn NewWording.of(number: Number, passage: Passage, outline: Outline) -> NewWording {
  claim succeeds
    == (outline.has(number)
      and every cited in passage.citations { reference.exists(cited, outline) })
  claim if succeeds { result.means(passage, outline) }
  claim if succeeds {
    outline.names(number, result.paragraph)
      and every target in result.targets { target.fits(outline) }
  }

  paragraph = outline.paragraph(number)
  var targets = List<Target>()
  for citation in passage.citations {
    target = Target.of(citation, outline) catch _ {
      fail Refusal.unknown_reference(number, citation)
    }

    targets.push(target)
  }

  NewWording { paragraph, targets }
}

fn NewWording.all_of(texts: [(Number, Passage)], outline: Outline) -> List<NewWording> {
  claim succeeds == every (number, passage) in texts {
    outline.has(number) and every cited in passage.citations { reference.exists(cited, outline) }
  }

  claim if succeeds {
    result.size == texts.size and every at, (number, passage) in texts {
      outline.names(number, result[at].paragraph) and result[at].means(passage, outline)
    }
  }

  claim if succeeds {
    every new in result, target in new.targets { target.fits(outline) }
  }

  var wordings = List<NewWording>()
  for (number, passage) in texts { wordings.push(NewWording.of(number, passage, outline)) }
  wordings
}

// Whether each wording is of a paragraph of its own, which is the one that's reworded or a new one.
spec fn are_wordings_for(
  wordings: [NewWording],
  amendment: Amendment,
  before: Outline,
  after: Outline,
) -> Bool {
  (every new in wordings, target in new.targets { target.fits(after) })
    and (every i, a in wordings, j, b in wordings { i == j or a.paragraph != b.paragraph })
    and if amendment is :reword(number, _) {
      wordings.size >= 1 and every new in wordings { after.names(number, new.paragraph) }
    } else {
      every new in wordings { new.paragraph >= before.issued }
    }
}

// Returns the wordings that the amendment brings, read in the outline that it leads to.
fn NewWording.for_amendment(
  amendment: Amendment,
  before: Outline,
  after: Outline,
) -> List<NewWording> {
  proved require renumbering.is_renumbered(amendment, before, after)
  proved require amendment is :reword(_, _) or renumbering.has_place(amendment, before)

  claim succeeds == renumbering.is_valid(amendment, before)
  claim if succeeds { are_wordings_for(result, amendment, before, after) }
  claim if succeeds {
    every number: Number {
      if amendment.text_for(number) is some(passage) {
        any new in result {
          after.names(number, new.paragraph) and new.means(passage, after)
        }
      }
    }
  }

  texts = amendment.new_texts()
  prove every (number, passage) in texts {
    if renumbering.has_place(amendment, before) {
      after.has(number) and every cited in passage.citations {
        reference.exists(cited, after) == renumbering.can_cite(amendment, before, cited)
      }
    }
  } by {
    renumbering.has_room_for_texts(amendment, before, after, number)
  }

  wordings = NewWording.all_of(texts, after)

  // Each text has its own number, and so its own paragraph.
  prove every i, a in wordings, j, b in wordings {
    if a.paragraph == b.paragraph { i == j }
  } by {
    one_number_each(after, texts[i].0, texts[j].0, a.paragraph)
  }

  // Otherwise only new paragraphs are worded, so no translation is outdated.
  prove if amendment is not :reword(_, _) {
    every new in wordings { new.paragraph >= before.issued }
  } by {
    // The prover doesn't need this, but it says why.
    renumbering.words_only_new_paragraphs(amendment, before, after)
  }

  wordings
}

fn follow_all(edit targets: List<Target>, change: Change?, before: Outline, after: Outline) {
  proved require reference.accounts_for(change, before, after)
  proved require after.revives_nothing_of(before), after.struck_count() >= before.struck_count()
  proved require if change is some(:struck(_, _)) { after.struck_count() > before.struck_count() }
  proved require if change is some(:added(new, neighbour)) {
    before.issued <= new < after.issued and before.order.has(neighbour)
  }

  proved require every target in targets { target.fits(before) }

  claim targets.size == old targets.size and every target in targets { target.fits(after) }
  claim every id, target in old targets { targets[id].keeps_mark_of(target, before) }
  claim every id, target in old targets {
    targets[id].continues(target, before)
      and targets[id].is_marked() == (target.is_marked() or target.loses_article(before, after))
      and if target.is_deleted(before) { targets[id].is_deleted(after) }
  }

  claim every id, target in old targets, new in before.issued..after.issued {
    targets[id].covers(new)
      == (change is some(:added(added, neighbour)) and added == new and target.covers(neighbour))
  }

  prove every target in targets {
    target.loses_article(before, after)
      == (change is some(:struck(gone, left))
        and (any id in gone { target.covers(id) })
        and not any id in left { target.covers(id) })
  } by {
    reference.loss_shows_in_change(target, change, before, after)
  }

  made = change else return
  for edit target in targets { target.follow(made, after) }
}

fn Draft.adopt(edit self, take new: NewWording) {
  proved require every target in new.targets { target.fits(@outline) }

  claim @outline == old @outline and @targets == old @targets + new.targets
  claim new.paragraph < @wordings.size
    and @wordings == (old @wordings).with_item_at(new.paragraph, old @wordings[new.paragraph] + 1)
  claim every text: TextId {
    if text == @present(new.paragraph, @original) {
      @texts.get(text) is some(filed)
        and filed.references.size == new.targets.size
        and every at, id in filed.references { id == old @targets.size + at }
    } else {
      @texts.get(text) == (old @texts).get(text)
    }
  }

  claim every language: Language {
    @is_current(new.paragraph, language) == (language == @original)
  }

  claim every _, revision in @revisions {
    revision.wordings.get(new.paragraph) != @wordings[new.paragraph]
  }

  @wordings[new.paragraph] += 1
  @texts[@present(new.paragraph, @original)] = Filed {
    references: List.filled_by(new.targets.size, at => @targets.size + at),
    made_from: none,
  }

  @targets.append(new.targets)
}

// Whether this is its paragraph's present wording.
spec fn Draft.has_adopted(self, new: NewWording) -> Bool {
  new.paragraph < @wordings.size
    and @texts.get(TextId {
      paragraph: new.paragraph,
      wording: @wordings[new.paragraph],
      language: @original,
    }) is some(filed)
    and filed.references.size == new.targets.size
    and every at, id in filed.references { @targets[id] == new.targets[at] }
}

fn Draft.adopt_all(edit self, take wordings: List<NewWording>) {
  proved require every new in wordings, target in new.targets { target.fits(@outline) }
  proved require every i, a in wordings, j, b in wordings { i == j or a.paragraph != b.paragraph }

  claim every new in old wordings { @has_adopted(new) }
  claim @outline == old @outline and (old @targets).is_prefix_of(@targets)
  claim every text, filed in old @texts { @texts.get(text) == filed }
  claim every text, _ in @texts { text.language == @original or (old @texts).has(text) }
  claim every id, wording in old @wordings {
    @wordings[id] == wording or any new in old wordings { new.paragraph == id }
  }

  claim every text, _ in @texts {
    (old @texts).has(text) or text.wording > (old @wordings)[text.paragraph]
  }

  claim every new in old wordings { @wordings[new.paragraph] > (old @wordings)[new.paragraph] }

  for new in take wordings { @adopt(new) }
}

// Whether the amendment acted on just the place that it names, and reordered nothing.
spec fn Draft.is_renumbered_by(self, amendment: Amendment, before: Draft) -> Bool {
  renumbering.is_renumbered(amendment, before.outline, @outline)
    and renumbering.keeps_order(before.outline, @outline)
    // Only striking out removes a paragraph, and just one that it names.
    and (every number: Number, id: ParagraphId {
      if before.outline.names(number, id) {
        @outline.order.has(id) != amendment.strikes_out(number)
      }
    })
    and if not amendment.strikes() { @outline.keeps_all_of(before.outline) }
}

// Whether the references that were there have followed the amendment.
spec fn Draft.has_followed(self, amendment: Amendment, before: Draft) -> Bool {
  // One is marked just when striking out takes one of its articles.
  before.targets.size <= @targets.size
    and (every id, target in before.targets {
      @targets[id].is_marked()
        == (target.is_marked() or target.loses_article(before.outline, @outline))
    })
    // It takes in just an inserted paragraph whose neighbour it covers.
    and every id, target in before.targets, new in before.outline.issued..@outline.issued {
      @targets[id].covers(new)
        == (amendment is :insert_paragraph(number, _)
          and @outline.neighbour(number) is some(neighbour)
          and target.covers(neighbour))
    }
}

// Whether the amendment outdated the translations of a paragraph that it reworded, and no others.
spec fn Draft.outdates_just_the_reworded(self, amendment: Amendment, before: Draft) -> Bool {
  // It changes no text that's there, and every paragraph that it doesn't reword keeps its wording.
  // So their translations are as current as they were.
  before.wordings.size <= @wordings.size
    and (every text, filed in before.texts { @texts.get(text) == filed })
    and (every text, _ in @texts { text.language == @original or before.texts.has(text) })
    and (every id, wording in before.wordings {
      (amendment is :reword(number, _) and @outline.names(number, id))
        or (@wordings[id] == wording and every language: Language {
          @is_current(id, language) == before.is_current(id, language)
        })
    })
    // No amendment makes a translation current.
    and (every id: ParagraphId, language: Language {
      if language != @original and @is_current(id, language) { before.is_current(id, language) }
    })
    // A rewording outdates all of the paragraph's translations, and every revision so far.
    and if amendment is :reword(number, _) {
      every id: ParagraphId {
        if @outline.names(number, id) {
          (every language: Language { @is_current(id, language) == (language == @original) })
            and every _, revision in @revisions { revision.wordings.get(id) != @wordings[id] }
        }
      }
    }
}

// All that an amendment does to what was there, however it was entered.
spec fn Draft.is_amended_by(self, amendment: Amendment, before: Draft) -> Bool {
  opaque
  @is_renumbered_by(amendment, before)
    and @has_followed(amendment, before)
    and @outdates_just_the_reworded(amendment, before)
}

pub fn Draft.amend(edit self, amendment: Amendment) {
  claim succeeds == renumbering.is_valid(amendment, old @outline)
  claim if fails { identical(self, old self) }
  claim if succeeds { @is_amended_by(amendment, old self) }

  // Each new wording has the references that were written, one for one and in order.
  claim if succeeds {
    every number: Number {
      if amendment.text_for(number) is some(passage) {
        @outline.paragraph_at(number) is some(id) and @is_worded_as(id, passage)
      }
    }
  }

  // Everything that can be refused comes before the first change.
  outline = renumbering.renumbered(@outline, amendment)
  @enact(amendment, outline, NewWording.for_amendment(amendment, @outline, outline))
}

// Makes an amendment that has been accepted, given the outline and the wordings that it leads to.
fn Draft.enact(
  edit self,
  amendment: Amendment,
  take outline: Outline,
  take new_wordings: List<NewWording>,
) {
  proved require renumbering.has_place(amendment, @outline)
  proved require renumbering.leads_to(amendment, @outline, outline)
  proved require renumbering.is_its_change(
    Change.of(amendment, @outline),
    amendment,
    @outline,
    outline,
  )
  proved require are_wordings_for(new_wordings, amendment, @outline, outline)

  claim succeeds and @outline == old outline
  claim @is_renumbered_by(amendment, old self)
  claim @has_followed(amendment, old self)
  claim @outdates_just_the_reworded(amendment, old self)
  claim every new in old new_wordings { @has_adopted(new) }

  change = Change.of(amendment, @outline)

  // Earlier wordings follow too, since their translations may be shown or still be on the way.
  follow_all(edit @targets, change, @outline, outline)
  prove every _, revision in @revisions, id, target in old @targets {
    @targets[id].reads_like(target, revision.outline)
  } by {
    reference.past_readings_stay(target, @targets[id], revision.outline, @outline)
  }

  if change is some(made) { @changes.push(made) }
  @wordings.grow_to(outline.issued, 0)
  @outline = outline
  @adopt_all(new_wordings)

  prove if amendment is :reword(number, _) {
    @outline.names(number, (old new_wordings)[0].paragraph) and @has_adopted((old new_wordings)[0])
  }
}
