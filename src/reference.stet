// What a reference means. Its numbers are read once, when it's written, and from then on it holds
// identities, so renumbering has nothing to update. Only adding or striking out text does.
import ./amendment { Amendment }
import ./outline { Outline, ParagraphId, one_article_each }
import ./passage { Articles, Citation, Number, Ordinal }
import ./renumbering

// A reference to articles covers the paragraphs that they had when it was written, and those that
// have been added to them since. It's marked once it has lost an article, and `marked_at` is the
// outline's `struck_count` at that moment. So it can still be read in an earlier revision, whose
// outline has a lower count, and none of the added paragraphs.
pub type Target = paragraph(ParagraphId) | articles(covered: List<ParagraphId>, marked_at: Int?)

// Whether everything that's cited is there.
pub spec fn exists(cited: Citation, outline: Outline) -> Bool {
  match cited {
    :paragraph(number) => outline.has(number)
    :articles(articles) | :partly_struck(articles) => every article in articles {
      article <= outline.sizes.size
    }
    :struck => true
  }
}

// Whether the reference is to just the text that's cited, and is marked just if it's written so.
pub spec fn Target.means(self, cited: Citation, outline: Outline) -> Bool {
  opaque
  @is_marked() == (cited is :partly_struck(_)) and match cited {
    :paragraph(number) => self is :paragraph(id) and outline.names(number, id)
    :articles(articles) | :partly_struck(articles) => self is :articles(_, _)
      and every id: ParagraphId {
        @covers(id) == any article in articles { outline.members(article).has(id) }
      }
    :struck => self is :articles(covered, _) and covered.is_empty()
  }
}

pub fn Target.of(citation: Citation, outline: Outline) -> Target {
  claim succeeds == exists(citation, outline)
  claim if succeeds { result.fits(outline) and result.means(citation, outline) }
  claim if succeeds { result.reads_as(citation, outline) } by {
    reads_as_written(result, citation, outline)
  }

  match citation {
    :paragraph(number) => :paragraph(outline.paragraph(number))
    :articles(articles) => :articles(paragraphs_of(articles, outline), none)
    :partly_struck(articles) => :articles(paragraphs_of(articles, outline), outline.struck_count())
    :struck => :articles([], none)
  }
}

fn paragraphs_of(articles: [Ordinal], outline: Outline) -> List<ParagraphId> {
  var ids = List<ParagraphId>()
  for article in articles { ids.extend(outline.article(article)) }
  ids
}

// What an amendment does to the text of an article that's already there.
pub type Change =
  | added(id: ParagraphId, neighbour: ParagraphId)
  | struck(gone: List<ParagraphId>, left: List<ParagraphId>)

pub fn Change.of(amendment: Amendment, before: Outline) -> Change? {
  claim if renumbering.has_place(amendment, before) { succeeds }
  claim if succeeds and amendment is :strike_paragraph(number) {
    result is some(:struck(gone, left))
      and (every id in before.members(number.article) { gone.has(id) or left.has(id) })
      and (every id in gone {
        before.members(number.article).has(id) and before.names(number, id)
      })
      and every id in left {
        before.members(number.article).has(id) and not before.names(number, id)
      }
  }

  match amendment {
    // It goes with the paragraph just before it, or with the one just after it if it's put first.
    :insert_paragraph(number, _) => {
      neighbour = Number { ..number, paragraph: max(number.paragraph - 1, 1) }
      :added(before.issued, before.paragraph(neighbour))
    }
    :strike_article(article) => :struck(before.article(article), [])
    :strike_paragraph(number) => {
      gone = before.paragraph(number)
      :struck([gone], before.article(number.article).filter(id => id != gone))
    }
    :insert_articles(_, _) | :reword(_, _) | :split(_) | :merge(_) => none
  }
}

// Whether the change is all that happened to the text that `before` had.
pub spec fn accounts_for(change: Change?, before: Outline, after: Outline) -> Bool {
  opaque
  some(:struck(gone, left)) = change else return after.keeps_all_of(before)
  any article in 1..=before.sizes.size {
    after.keeps_all_but(article, before)
      and (every id in before.members(article) { gone.has(id) or left.has(id) })
      and (every id in gone { before.members(article).has(id) and not after.order.has(id) })
      and every id in left { before.members(article).has(id) and after.order.has(id) }
  }
}

// So the one article that was changed settles whether a reference has lost any.
pub proof fn loss_shows_in_change(
  target: Target,
  change: Change?,
  before: Outline,
  after: Outline,
) {
  require accounts_for(change, before, after)

  claim target.loses_article(before, after)
    == (change is some(:struck(gone, left))
      and (any id in gone { target.covers(id) })
      and not any id in left { target.covers(id) })
}

pub fn Target.follow(edit self, change: Change, after: Outline) {
  if edit self is :articles(covered, marked_at) {
    match change {
      :added(id, neighbour) => if covered.has(neighbour) { covered.push(id) }
      :struck(gone, left) => {
        loses_article = gone.any(id => covered.has(id)) and not left.any(id => covered.has(id))
        if loses_article and marked_at is none { marked_at = after.struck_count() }
      }
    }
  }
}

// Whether this is the same reference, which has taken in no paragraph that `outline` had issued.
pub spec fn Target.continues(self, earlier: Target, outline: Outline) -> Bool {
  match earlier {
    :paragraph(_) => self == earlier
    :articles(ids, _) => self is :articles(covered, _)
      and (every id in ids { covered.has(id) })
      and every id in covered { ids.has(id) or id >= outline.issued }
  }
}

// Whether, of the paragraphs that the revision knew, it refers to just those that `written` did,
// and has any mark that was written.
pub spec fn Target.keeps_text_of(self, written: Target, revision: Outline) -> Bool {
  match written {
    :paragraph(was) => self is :paragraph(id) and (id == was or min(id, was) >= revision.issued)
    :articles(_, _) => self is :articles(_, _)
      and (every id: ParagraphId {
        if id < revision.issued { @covers(id) == written.covers(id) }
      })
      and if written.is_marked() { @is_marked() }
  }
}

pub spec fn Target.covers(self, id: ParagraphId) -> Bool {
  self is :articles(covered, _) and covered.has(id)
}

// Whether the reference holds only identities that this outline has issued, and no later mark.
pub spec fn Target.fits(self, outline: Outline) -> Bool {
  match self {
    :paragraph(id) => id < outline.issued
    :articles(covered, marked_at) => (every id in covered { id < outline.issued })
      and if marked_at is some(count) { count <= outline.struck_count() }
  }
}

pub spec fn Target.is_marked(self) -> Bool { self is :articles(_, some(_)) }

// Whether the mark is as it was, or else was made after this outline.
pub spec fn Target.keeps_mark_of(self, earlier: Target, outline: Outline) -> Bool {
  (:articles(_, now), :articles(_, then)) = (self, earlier) else return true
  now == then or (then is none and now is some(count) and count > outline.struck_count())
}

// Whether the reference covered text in one of the articles, and none of that text is left.
pub spec fn Target.loses_article(self, before: Outline, after: Outline) -> Bool {
  opaque
  any article in 1..=before.sizes.size {
    (any id in before.members(article) { @covers(id) })
      and not any id in before.members(article) { @covers(id) and after.order.has(id) }
  }
}

// Whether all the text that was referred to has been struck out.
pub spec fn Target.is_deleted(self, outline: Outline) -> Bool {
  match self {
    :paragraph(id) => not outline.order.has(id)
    :articles(ids, _) => every id in ids { not outline.order.has(id) }
  }
}

pub spec fn Target.reads_as(self, cited: Citation, outline: Outline) -> Bool {
  opaque
  match cited {
    :paragraph(number) => self is :paragraph(id) and outline.names(number, id)
    :articles(articles) | :partly_struck(articles) => self is :articles(covered, marked_at)
      and are_holders(articles, covered, outline)
      and (cited is :partly_struck(_))
        == (marked_at is some(count) and count <= outline.struck_count())
    :struck => @is_deleted(outline)
  }
}

pub spec fn Target.reads_like(self, other: Target, outline: Outline) -> Bool {
  opaque
  self == other
    or every cited: Citation { @reads_as(cited, outline) == other.reads_as(cited, outline) }
}

// Returns how the reference reads in this numbering.
pub fn Target.citation(self, outline: Outline) -> Citation {
  // There's no other way to read it.
  claim @reads_as(result, outline)
  claim every cited: Citation {
    if @reads_as(cited, outline) { cited == result }
  } by {
    reads_one_way(self, cited, result, outline)
  }

  claim (result is :struck) == @is_deleted(outline)
  claim if @fits(outline) {
    (result is :partly_struck(_)) == (@is_marked() and not @is_deleted(outline))
  }

  // It names just the articles that hold text which it covers.
  claim if result is :articles(articles) | :partly_struck(articles) {
    self is :articles(covered, _) and are_holders(articles, covered, outline)
  }

  claim if self is :articles(_, _) { result is not :paragraph(_) }
  claim if self is :paragraph(id) and outline.order.has(id) {
    result is :paragraph(number) and outline.names(number, id)
  }

  match self {
    :paragraph(id) => :paragraph(outline.number_of(id) else return :struck)
    :articles(covered, marked_at) => {
      articles = articles_holding(covered, outline)
      if articles.is_empty() { return :struck }
      is_marked = marked_at is some(count) and count <= outline.struck_count()
      if is_marked { :partly_struck(articles) } else { :articles(articles) }
    }
  }
}

// What a drafter has to be told about a reference.
pub type Flaw = deleted | partly_deleted | other_text

// Whether an article that the reference names holds a paragraph that it doesn't cover.
pub spec fn Target.takes_in_other_text(self, outline: Outline) -> Bool {
  opaque
  @citation(outline) is :articles(named) | :partly_struck(named)
    and any article in named, id in outline.members(article) { not @covers(id) }
}

pub fn Target.flaws(self, outline: Outline) -> List<Flaw> {
  claim result.has(:deleted) == @is_deleted(outline)
  claim result.has(:partly_deleted) == (@citation(outline) is :partly_struck(_))
  claim result.has(:other_text) == @takes_in_other_text(outline)

  cited = @citation(outline)
  var flaws = List<Flaw>()
  if cited is :struck { flaws.push(:deleted) }
  if cited is :partly_struck(_) { flaws.push(:partly_deleted) }
  if self is :articles(covered, _) and cited is :articles(named) | :partly_struck(named) {
    if not are_within(named, Set.of(covered), outline) { flaws.push(:other_text) }
  }

  flaws
}

fn are_within(articles: [Ordinal], ids: Set<ParagraphId>, outline: Outline) -> Bool {
  claim result == every article in articles, id in outline.members(article) { ids.has(id) }

  for article in articles {
    members = outline.article(article) catch _ { panic("a reference names articles that stand") }
    if not members.all(id => ids.has(id)) { return false }
  }

  true
}

pub spec fn are_holders(articles: [Ordinal], ids: [ParagraphId], outline: Outline) -> Bool {
  (every id in ids {
    if outline.order.has(id) {
      any article in articles { outline.members(article).has(id) }
    }
  })
    and every article in articles {
      any id in ids { outline.members(article).has(id) }
    }
}

pub fn articles_holding(ids: [ParagraphId], outline: Outline) -> List<Ordinal> {
  claim are_holders(result, ids, outline)
  claim every at in 1..result.size { result[at - 1] < result[at] }
  claim result.is_empty() == every id in ids { not outline.order.has(id) }

  var articles = List<Ordinal>()
  for id in ids {
    number = outline.number_of(id) else continue
    articles.push(number.article)
  }

  articles.sort()
  articles.dedup()
  articles
}

proof fn reads_one_way(target: Target, a: Citation, b: Citation, outline: Outline) {
  require target.reads_as(a, outline), target.reads_as(b, outline)

  claim a == b

  if a is :articles(first) | :partly_struck(first)
      and b is :articles(second) | :partly_struck(second) {
    one_article_each(outline)
    prove every article in first { second.has(article) }
    prove every article in second { first.has(article) }
    same_members_sorted(first, second, (x, y) => x < y)
  }
}

proof fn reads_as_written(target: Target, cited: Citation, outline: Outline) {
  require exists(cited, outline), target.fits(outline), target.means(cited, outline)

  claim target.reads_as(cited, outline)

  if cited is :articles(articles) | :partly_struck(articles) and target is :articles(covered, _) {
    prove every article in articles {
      outline.members(article).size >= 1 and target.covers(outline.members(article)[0])
    }
  }
}

// What happens to a reference after `before` doesn't show in a revision that's no later.
pub proof fn past_readings_stay(
  earlier: Target,
  later: Target,
  revision: Outline,
  before: Outline,
) {
  require later.continues(earlier, before), later.keeps_mark_of(earlier, before)
  require revision.is_no_later_than(before)

  claim later.reads_like(earlier, revision)
}
