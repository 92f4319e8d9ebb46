// What a reference means. Its numbers are read once, when it's written, and from then on it holds
// identities, so renumbering has nothing to update. Only adding or striking out text does.
import ./amendment { Amendment }
import ./outline { Outline, ParagraphId }
import ./passage { Citation, Number, Ordinal }

// A reference to articles covers the paragraphs that they had when it was written, and those that
// have been added to them since. It's marked once it has lost an article, and `marked_at` is the
// outline's `struck_count` at that moment. So it can still be read in an earlier revision, whose
// outline has a lower count, and none of the added paragraphs.
pub type Target = paragraph(ParagraphId) | articles(covered: List<ParagraphId>, marked_at: Int?)

pub fn Target.of(citation: Citation, outline: Outline) -> Target {
  claim if citation is :paragraph(number) {
    if outline.has(number) {
      succeeds and result is :paragraph(id) and outline.names(number, id)
    } else {
      fails
    }
  }

  match citation {
    :paragraph(number) => :paragraph(outline.paragraph(number))
    :articles(articles) => :articles(paragraphs_of(articles, outline), none)
    :partly_struck(articles) => :articles(paragraphs_of(articles, outline), outline.struck_count())
    :struck => :articles([], none)
  }
}

fn paragraphs_of(articles: [Ordinal], outline: Outline) -> List<ParagraphId> {
  var ids = List<ParagraphId>()
  for article in articles { ids.extend(outline.article(article)) }
  ids
}

// What an amendment does to the text of an article that's already there.
pub type Change =
  | added(id: ParagraphId, neighbour: ParagraphId)
  | struck(gone: List<ParagraphId>, left: List<ParagraphId>)

pub fn Change.of(amendment: Amendment, before: Outline) -> Change? {
  match amendment {
    // It goes with the paragraph just before it, or with the one just after it if it's put first.
    :insert_paragraph(number, _) => {
      neighbour = Number { ..number, paragraph: max(number.paragraph - 1, 1) }
      :added(before.issued, before.paragraph(neighbour))
    }
    :strike_article(article) => :struck(before.article(article), [])
    :strike_paragraph(number) => {
      gone = before.paragraph(number)
      :struck([gone], before.article(number.article).filter(id => id != gone))
    }
    :insert_articles(_, _) | :reword(_, _) | :split(_) | :merge(_) => none
  }
}

pub fn Target.follow(edit self, change: Change, after: Outline) {
  if edit self is :articles(covered, marked_at) {
    match change {
      :added(id, neighbour) => if covered.has(neighbour) { covered.push(id) }
      :struck(gone, left) => {
        loses_article = gone.any(id => covered.has(id)) and not left.any(id => covered.has(id))
        if loses_article and marked_at is none { marked_at = after.struck_count() }
      }
    }
  }
}

// Whether this is the same reference, which has taken in no paragraph that `outline` had issued.
pub spec fn Target.continues(self, earlier: Target, outline: Outline) -> Bool {
  match earlier {
    :paragraph(_) => self == earlier
    :articles(ids, _) => self is :articles(covered, _)
      and (every id in ids { covered.has(id) })
      and every id in covered { ids.has(id) or id >= outline.issued }
  }
}

// Whether all the text that was referred to has been struck out.
pub spec fn Target.is_deleted(self, outline: Outline) -> Bool {
  match self {
    :paragraph(id) => not outline.order.has(id)
    :articles(ids, _) => every id in ids { not outline.order.has(id) }
  }
}

// Returns how the reference reads in this numbering.
pub fn Target.citation(self, outline: Outline) -> Citation {
  claim (result is :struck) == @is_deleted(outline)
  claim if self is :paragraph(id) and outline.order.has(id) {
    result is :paragraph(number) and outline.names(number, id)
  }

  match self {
    :paragraph(id) => :paragraph(outline.number_of(id) else return :struck)
    :articles(covered, marked_at) => {
      articles = articles_holding(covered, outline)
      if articles.is_empty() { return :struck }
      is_marked = marked_at is some(count) and count <= outline.struck_count()
      if is_marked { :partly_struck(articles) } else { :articles(articles) }
    }
  }
}

fn articles_holding(ids: [ParagraphId], outline: Outline) -> List<Ordinal> {
  claim result.is_empty() == every id in ids { not outline.order.has(id) }

  var articles = List<Ordinal>()
  for id in ids {
    number = outline.number_of(id) else continue
    articles.push(number.article)
  }

  articles.sort()
  articles.dedup()
  articles
}
