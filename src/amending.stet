// Making an amendment in today's numbers. One to a revision ends here too, once it's converted.
part of draft

// Whether each wording is of a paragraph of its own, which is the one that's reworded or a new one.
spec fn are_wordings_for(
  wordings: [NewWording],
  amendment: Amendment,
  before: Outline,
  after: Outline,
) -> Bool {
  (every new in wordings, target in new.targets { target.fits(after) })
    and (every i, a in wordings, j, b in wordings { i == j or a.paragraph != b.paragraph })
    and if amendment is :reword(number, _) {
      wordings.size >= 1 and every new in wordings { after.names(number, new.paragraph) }
    } else {
      every new in wordings { new.paragraph >= before.issued }
    }
}

// Returns the wordings that the amendment brings, read in the outline that it leads to.
fn NewWording.for_amendment(
  amendment: Amendment,
  before: Outline,
  after: Outline,
) -> List<NewWording> {
  proved require renumbering.is_renumbered(amendment, before, after)
  proved require amendment is :reword(_, _) or renumbering.has_place(amendment, before)

  claim succeeds == renumbering.is_valid(amendment, before)
  claim if succeeds { are_wordings_for(result, amendment, before, after) }
  claim if succeeds {
    every number: Number {
      if amendment.text_for(number) is some(passage) {
        any new in result {
          after.names(number, new.paragraph) and new.means(passage, after)
        }
      }
    }
  }

  texts = amendment.new_texts()
  prove every (number, passage) in texts {
    if renumbering.has_place(amendment, before) {
      after.has(number) and every cited in passage.citations {
        reference.exists(cited, after) == renumbering.can_cite(amendment, before, cited)
      }
    }
  } by {
    renumbering.has_room_for_texts(amendment, before, after, number)
  }

  wordings = NewWording.all_of(texts, after)

  // Each text has its own number, and so its own paragraph.
  prove every i, a in wordings, j, b in wordings {
    if a.paragraph == b.paragraph { i == j }
  } by {
    one_number_each(after, texts[i].0, texts[j].0, a.paragraph)
  }

  // Otherwise only new paragraphs are worded, so no translation is outdated.
  prove if amendment is not :reword(_, _) {
    every new in wordings { new.paragraph >= before.issued }
  } by {
    // The prover doesn't need this, but it says why.
    renumbering.words_only_new_paragraphs(amendment, before, after)
  }

  wordings
}

fn follow_all(edit targets: List<Target>, change: Change?, before: Outline, after: Outline) {
  proved require reference.accounts_for(change, before, after)
  proved require after.revives_nothing_of(before), after.struck_count() >= before.struck_count()
  proved require if change is some(:struck(_, _)) { after.struck_count() > before.struck_count() }
  proved require if change is some(:added(new, neighbour)) {
    before.issued <= new < after.issued and before.order.has(neighbour)
  }

  proved require every target in targets { target.fits(before) }

  claim targets.size == old targets.size and every target in targets { target.fits(after) }
  claim every id, target in old targets { targets[id].keeps_mark_of(target, before) }
  claim every id, target in old targets {
    targets[id].continues(target, before)
      and targets[id].is_marked() == (target.is_marked() or target.loses_article(before, after))
      and if target.is_deleted(before) { targets[id].is_deleted(after) }
  }

  claim every id, target in old targets, new in before.issued..after.issued {
    targets[id].covers(new)
      == (change is some(:added(added, neighbour)) and added == new and target.covers(neighbour))
  }

  prove every target in targets {
    target.loses_article(before, after)
      == (change is some(:struck(gone, left))
        and (any id in gone { target.covers(id) })
        and not any id in left { target.covers(id) })
  } by {
    reference.loss_shows_in_change(target, change, before, after)
  }

  made = change else return
  for edit target in targets { target.follow(made, after) }
}

// Whether the amendment acted on just the place that it names, and reordered nothing.
spec fn Draft.is_renumbered_by(self, amendment: Amendment, before: Draft) -> Bool {
  renumbering.is_renumbered(amendment, before.outline, @outline)
    and renumbering.keeps_order(before.outline, @outline)
    // Only striking out removes a paragraph, and just one that it names.
    and (every number: Number, id: ParagraphId {
      if before.outline.names(number, id) {
        @outline.order.has(id) != amendment.strikes_out(number)
      }
    })
    and if not amendment.strikes() { @outline.keeps_all_of(before.outline) }
}

// Whether the references that were there have followed the amendment.
spec fn Draft.has_followed(self, amendment: Amendment, before: Draft) -> Bool {
  // One is marked just when striking out takes one of its articles.
  before.targets.size <= @targets.size
    and (every id, target in before.targets {
      @targets[id].is_marked()
        == (target.is_marked() or target.loses_article(before.outline, @outline))
    })
    // It takes in just an inserted paragraph whose neighbour it covers.
    and every id, target in before.targets, new in before.outline.issued..@outline.issued {
      @targets[id].covers(new)
        == (amendment is :insert_paragraph(number, _)
          and @outline.neighbour(number) is some(neighbour)
          and target.covers(neighbour))
    }
}

// Whether the amendment outdated the translations of a paragraph that it reworded, and no others.
spec fn Draft.outdates_just_the_reworded(self, amendment: Amendment, before: Draft) -> Bool {
  // It changes no text that's there, and every paragraph that it doesn't reword keeps its wording.
  // So their translations are as current as they were.
  before.wordings.size <= @wordings.size
    and (every text, filed in before.texts { @texts.get(text) == filed })
    and (every text, _ in @texts { text.language == @original or before.texts.has(text) })
    and (every id, wording in before.wordings {
      (amendment is :reword(number, _) and @outline.names(number, id))
        or (@wordings[id] == wording and every language: Language {
          @is_current(id, language) == before.is_current(id, language)
        })
    })
    // No amendment makes a translation current.
    and (every id: ParagraphId, language: Language {
      if language != @original and @is_current(id, language) { before.is_current(id, language) }
    })
    // A rewording outdates all of the paragraph's translations, and every revision so far.
    and if amendment is :reword(number, _) {
      every id: ParagraphId {
        if @outline.names(number, id) {
          (every language: Language { @is_current(id, language) == (language == @original) })
            and every _, revision in @revisions { revision.wordings.get(id) != @wordings[id] }
        }
      }
    }
}

// Whether `vacated` is set just if the amendment struck an article's only paragraph.
spec fn Draft.is_vacated_just_by(self, amendment: Amendment, before: Draft) -> Bool {
  @vacated == match amendment {
    :strike_paragraph(number) if before.outline.size_of(number.article) == 1 => number.article
    else => none
  }
}

// All that an amendment does to what was there, however it was entered.
spec fn Draft.is_amended_by(self, amendment: Amendment, before: Draft) -> Bool {
  opaque
  @is_renumbered_by(amendment, before)
    and @has_followed(amendment, before)
    and @outdates_just_the_reworded(amendment, before)
    and @is_vacated_just_by(amendment, before)
}

spec fn Draft.can_amend(self, amendment: Amendment) -> Bool {
  renumbering.is_valid(amendment, @outline)
    and not (amendment is :insert_paragraph(number, _) and @vacated == number.article)
}

// The article that goes because the amendment strikes its only paragraph.
fn vacated_by(amendment: Amendment, before: Outline) -> Ordinal? {
  :strike_paragraph(number) = amendment else return none
  if before.has(Number { ..number, paragraph: 2 }) { none } else { number.article }
}

// That article's number has passed to the next, so a paragraph that was meant to replace the struck
// one would land there.
fn Draft.refuse_vacated(self, amendment: Amendment) {
  if amendment is :insert_paragraph(number, _) and @vacated == number.article {
    fail Refusal.only_paragraph(number.article)
  }
}

pub fn Draft.amend(edit self, amendment: Amendment) {
  claim succeeds == (old self).can_amend(amendment)
  claim if fails { identical(self, old self) }
  claim if succeeds { @is_amended_by(amendment, old self) }

  // Each new wording has the references that were written, one for one and in order.
  claim if succeeds {
    every number: Number {
      if amendment.text_for(number) is some(passage) {
        @outline.paragraph_at(number) is some(id) and @is_worded_as(id, passage)
      }
    }
  }

  // Everything that can be refused comes before the first change.
  @refuse_vacated(amendment)
  outline = renumbering.renumbered(@outline, amendment)
  @enact(amendment, outline, NewWording.for_amendment(amendment, @outline, outline))
}

// Makes an amendment that has been accepted, given the outline and the wordings that it leads to.
fn Draft.enact(
  edit self,
  amendment: Amendment,
  take outline: Outline,
  take new_wordings: List<NewWording>,
) {
  proved require renumbering.has_place(amendment, @outline)
  proved require renumbering.leads_to(amendment, @outline, outline)
  proved require renumbering.is_its_change(
    Change.of(amendment, @outline),
    amendment,
    @outline,
    outline,
  )
  proved require are_wordings_for(new_wordings, amendment, @outline, outline)

  claim succeeds and @outline == old outline
  claim @is_renumbered_by(amendment, old self)
  claim @has_followed(amendment, old self)
  claim @outdates_just_the_reworded(amendment, old self)
  claim @is_vacated_just_by(amendment, old self)
  claim every new in old new_wordings { @has_adopted(new) }

  change = Change.of(amendment, @outline)

  // Earlier wordings follow too, since their translations may be shown or still be on the way.
  follow_all(edit @targets, change, @outline, outline)
  prove every _, revision in @revisions, id, target in old @targets {
    @targets[id].reads_like(target, revision.outline)
  } by {
    reference.past_readings_stay(target, @targets[id], revision.outline, @outline)
  }

  if change is some(made) { @changes.push(made) }
  @vacated = vacated_by(amendment, @outline)
  @wordings.grow_to(outline.issued, 0)
  @outline = outline
  @adopt_all(new_wordings)

  prove if amendment is :reword(number, _) {
    @outline.names(number, (old new_wordings)[0].paragraph) and @has_adopted((old new_wordings)[0])
  }
}
