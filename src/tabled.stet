// Making an amendment that was tabled against a circulated revision. placement.stet finds its place
// in today's draft, and its references are brought up to date here.
part of draft

// The paragraphs that an amendment adds to a revision take the next identities after the
// revision's. Today those may be in use, so they take the next after the draft's.
fn Draft.reissued(self, id: ParagraphId, revision: Revision) -> ParagraphId {
  if id < revision.outline.issued { id } else { id - revision.outline.issued + @outline.issued }
}

spec fn Draft.descends_from(self, revision: Revision) -> Bool {
  revision.outline.issued <= @outline.issued and every at, change in @changes {
    if at >= revision.change_count and change is :added(id, _) { id >= revision.outline.issued }
  }
}

// Whether `after` adds as many paragraphs to the draft as `alone` adds to the revision, and has
// struck out no fewer than either.
spec fn Draft.is_as_far(self, after: Outline, alone: Outline, revision: Revision) -> Bool {
  after.issued - @outline.issued == alone.issued - revision.outline.issued
    and after.issued >= @outline.issued
    and after.struck_count() >= max(alone.struck_count(), @outline.struck_count())
}

// Takes a reference that was read in the amended revision through all that has happened since.
// Converting its numbers wouldn't do, as today's can't cite just one part of a merged article.
fn Draft.caught_up(self, written: Target, revision: Revision) -> Target {
  proved require @descends_from(revision)

  claim result.keeps_text_of(written, revision.outline)
  claim every alone: Outline, after: Outline {
    if written.fits(alone) and @is_as_far(after, alone, revision) { result.fits(after) }
  }

  var target: Target = match written {
    :paragraph(id) => :paragraph(@reissued(id, revision))
    :articles(covered, marked_at) =>
      :articles(covered.map(id => @reissued(id, revision)), marked_at)
  }

  // No revision has this reference yet, so a mark may as well be dated today.
  for change in @changes[revision.change_count..] { target.follow(change, @outline) }
  target
}

spec fn NewWording.keeps_text_of(self, written: NewWording, revision: Outline) -> Bool {
  @targets.size == written.targets.size
    and every at, target in @targets { target.keeps_text_of(written.targets[at], revision) }
}

fn Draft.carried_forward(self, written: NewWording, revision: Revision) -> NewWording {
  proved require @descends_from(revision)

  claim result.paragraph == @reissued(written.paragraph, revision)
  claim result.keeps_text_of(written, revision.outline)
  claim every alone: Outline, after: Outline {
    if (every target in written.targets { target.fits(alone) })
        and @is_as_far(after, alone, revision) {
      every target in result.targets { target.fits(after) }
    }
  }

  var targets = List<Target>()
  for target in written.targets { targets.push(@caught_up(target, revision)) }
  NewWording { paragraph: @reissued(written.paragraph, revision), targets }
}

// The words of a paragraph's present wording, with its references as they read now.
fn Draft.reread(self, number: Number, passage: Passage) -> Passage {
  Passage { ..passage, citations: @citations(@present(@outline.paragraph(number), @original)) }
}

fn Draft.reread_article(self, article: Ordinal, passages: Article) -> Article {
  claim succeeds
    == every at in 0..passages.size { @outline.has(Number { article, paragraph: at + 1 }) }
  claim if succeeds { result.size == passages.size }

  var reread = List<Passage>()
  for at, passage in passages {
    reread.push(@reread(Number { article, paragraph: at + 1 }, passage))
  }

  reread
}

// Returns the amendment that has just been made, with its references as they read now.
fn Draft.reread_texts(self, made: Amendment) -> Amendment {
  proved require every number: Number {
    if made.text_for(number) is not none { @outline.has(number) }
  }

  claim succeeds and result.acts_like(made)

  match made {
    :insert_articles(first, articles) => {
      var reread = List<Article>()
      for offset, article in articles { reread.push(@reread_article(first + offset, article)) }
      :insert_articles(first, reread)
    }
    :insert_paragraph(number, passage) => :insert_paragraph(number, @reread(number, passage))
    :reword(number, passage) => :reword(number, @reread(number, passage))
    :split(_) | :merge(_) | :strike_article(_) | :strike_paragraph(_) => made
  }
}

// Whether each reference in the paragraph's present wording stems from the one that the passage has
// in its place, as that was read in the amended revision.
pub spec fn Draft.is_worded_from(
  self,
  paragraph: ParagraphId,
  passage: Passage,
  alone: Outline,
  revision: Outline,
) -> Bool {
  opaque
  @present_original(paragraph) is some(filed)
    and filed.references.size == passage.citations.size
    and every at, id in filed.references {
      any written: Target {
        written.means(passage.citations[at], alone)
          and @targets[id].keeps_text_of(written, revision)
      }
    }
}

// Makes an amendment that's read as if it were the only one made to the named revision. Returns it
// in today's numbers, with its references as they then read.
pub fn Draft.amend_revision(edit self, amendment: Amendment, name: Text) -> Amendment {
  require amendment is not :insert_articles(_, [])  // only a record's opening can be empty

  claim succeeds == (old self).can_make(:amend(amendment), name)
  claim if fails { identical(self, old self) }

  // A mistake is never called overtaken, and a clash always is.
  claim if fails {
    (fails Overtaken) == (old self).is_sound(:amend(amendment), name)
  }

  // It acts at the place that it named, and does there what it would in today's numbers.
  claim if succeeds {
    placement.is_placed(result, amendment, @revisions[name], old @outline, old @wordings)
  }

  claim if succeeds { @is_amended_by(result, old self) }

  // No wording is replaced or struck out unless the revision had it.
  claim if succeeds {
    every id in old @outline.order {
      (@outline.order.has(id) and @wordings[id] == (old @wordings)[id])
        or @revisions[name].wordings.get(id) == (old @wordings)[id]
    }
  }

  // Its references mean the text that they meant in the revision, as it alone would leave that.
  claim if succeeds {
    then = @revisions[name].outline
    renumbering.renumbered(then, amendment) returns amended and every number: Number {
      if amendment.text_for(number) is some(passage) {
        result.counterpart(number, amendment) is some(today)
          and @outline.paragraph_at(today) is some(id)
          and @is_worded_from(id, passage, amended, then)
      }
    }
  }

  revision = @revisions.get(name) else fail Refusal.no_revision(name)

  // It's tried on the revision first, so that a mistake is never called overtaken.
  alone = renumbering.renumbered(revision.outline, amendment)
  written = NewWording.for_amendment(amendment, revision.outline, alone)
  placed = placement.placed(amendment, revision, @outline, @wordings)

  outline = renumbering.renumbered(@outline, placed)
  prove every id in @outline.order {
    outline.order.has(id) or revision.wordings.get(id) == @wordings.get(id)
  }

  prove if placed is :reword(number, _) {
    every id: ParagraphId {
      if outline.names(number, id) { revision.wordings.get(id) == @wordings.get(id) }
    }
  }

  prove placed.added_count() == amendment.added_count()
  prove written.is_empty() or @is_as_far(outline, alone, revision)
  var wordings = List<NewWording>()
  for at, new in written {
    invariant wordings.size == at and every nth, carried in wordings {
      carried.paragraph == @reissued(written[nth].paragraph, revision)
        and carried.keeps_text_of(written[nth], revision.outline)
        and every target in carried.targets { target.fits(outline) }
    }

    wordings.push(@carried_forward(new, revision))
  }

  prove every number: Number {
    if placed.text_for(number) is not none { outline.has(number) }
  } by {
    if placed.text_for(number) is not none {
      renumbering.has_room_for_texts(placed, @outline, outline, number)
    }
  }

  prove every number: Number, at, new in written {
    if amendment.text_for(number) is not none and alone.names(number, new.paragraph) {
      placed.counterpart(number, amendment) is some(today)
        and outline.names(today, wordings[at].paragraph)
    }
  } by {
    if amendment is not :reword(_, _)
        and amendment.text_for(number) is not none
        and alone.names(number, new.paragraph) {
      renumbering.issues_alike(
        amendment, revision.outline, alone, placed, @outline, outline, number, new.paragraph,
      )
    }
  }

  spec adopted = wordings
  @enact(placed, outline, wordings)
  prove every at, new in written, passage: Passage {
    if new.means(passage, alone) {
      @is_worded_from(adopted[at].paragraph, passage, alone, (old @revisions)[name].outline)
    }
  }

  made = @reread_texts(placed)
  proof texts_make_no_difference(made, placed, old self, self)
  made
}

proof fn texts_make_no_difference(a: Amendment, b: Amendment, before: Draft, after: Draft) {
  require a.acts_like(b), after.is_amended_by(b, before)

  claim after.is_amended_by(a, before)

  if (a, b) is (:insert_articles(_, these), :insert_articles(_, those)) {
    prove every count in 0..=these.size {
      paragraph_count(these[..count]) == paragraph_count(those[..count])
    }
  }
}
