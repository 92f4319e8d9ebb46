// Making an amendment that was tabled against a circulated revision.
part of draft

// The paragraphs that an amendment adds to a revision take the next identities after the
// revision's. Today those may be in use, so they take the next after the draft's.
fn Draft.reissued(self, id: ParagraphId, revision: Revision) -> ParagraphId {
  if id < revision.outline.issued { id } else { id - revision.outline.issued + @outline.issued }
}

// Takes a reference that was read in the amended revision through all that has happened since.
// Converting its numbers wouldn't do, as today's can't cite just one part of a merged article.
fn Draft.caught_up(self, written: Target, revision: Revision) -> Target {
  var target: Target = match written {
    :paragraph(id) => :paragraph(@reissued(id, revision))
    :articles(covered, marked_at) =>
      :articles(covered.map(id => @reissued(id, revision)), marked_at)
  }

  // No revision has this reference yet, so a mark may as well be dated today.
  for change in @changes[revision.change_count..] { target.follow(change, @outline) }
  target
}

// The words of a paragraph's present wording, with its references as they read now.
fn Draft.reread(self, number: Number, passage: Passage) -> Passage {
  Passage { ..passage, citations: @citations(@present(@outline.paragraph(number), @original)) }
}

fn Draft.reread_article(self, article: Ordinal, passages: Article) -> Article {
  var reread = List<Passage>()
  for at, passage in passages {
    reread.push(@reread(Number { article, paragraph: at + 1 }, passage))
  }

  reread
}

// Returns the amendment that has just been made, with its references as they read now.
fn Draft.reread_texts(self, made: Amendment) -> Amendment {
  match made {
    :insert_articles(first, articles) => {
      var reread = List<Article>()
      for offset, article in articles { reread.push(@reread_article(first + offset, article)) }
      :insert_articles(first, reread)
    }
    :insert_paragraph(number, passage) => :insert_paragraph(number, @reread(number, passage))
    :reword(number, passage) => :reword(number, @reread(number, passage))
    :split(_) | :merge(_) | :strike_article(_) | :strike_paragraph(_) => made
  }
}

// Makes the amendment, and returns it in today's numbers, with its references as they then read.
pub fn Draft.amend_revision(edit self, tabled: Tabled) -> Amendment {
  Tabled { revision: name, amendment } = tabled
  revision = @revisions.get(name) else fail Refusal.no_revision(name)

  // It's tried on the revision first, so that a mistake is never called overtaken.
  alone = renumbering.renumbered(revision.outline, amendment)
  written = NewWording.for_amendment(amendment, revision.outline, alone)
  placed = conversion.placed(amendment, revision, @outline, @wordings)

  wordings = written.map(new => NewWording {
    paragraph: @reissued(new.paragraph, revision),
    targets: new.targets.map(target => @caught_up(target, revision)),
  })

  @enact(placed, renumbering.renumbered(@outline, placed), wordings)
  @reread_texts(placed)
}
