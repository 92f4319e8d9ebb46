// Finds the place in today's draft that an amendment named in a circulated revision.
import ./amendment { Amendment, LaterArticle }
import ./draft { Revision }
import ./outline { Outline, ParagraphId }
import ./passage { Number, Ordinal }
import ./reference

// What has changed since the revision, in that revision's numbers.
pub type Overtaken =
  | struck(Number)
  | reworded(Number)
  | begins_article(Number)
  | joined(Number, Number)
  | emptied(Ordinal)
  | divided(Ordinal)
  | enlarged(Ordinal)
  | merged(LaterArticle)
  | parted(LaterArticle)

pub Overtaken is Shown {
  fn text(self) -> Text {
    change = match self {
      :struck(number) => "paragraph {number} has been struck out"
      :reworded(number) => "paragraph {number} has been reworded"
      :begins_article(number) => "paragraph {number} now begins an article"
      :joined(first, second) => "paragraphs {first} and {second} are now in one article"
      :emptied(article) => "article {article} has had all its paragraphs struck out"
      :divided(article) => "article {article} has been split"
      :enlarged(article) => "article {article} now has other paragraphs too"
      :merged(second) => "articles {second - 1} and {second} have already been merged"
      :parted(second) => "articles {second - 1} and {second} are no longer neighbours"
    }

    "the amendment is overtaken: the revision's {change}"
  }
}

// Returns the amendment with today's numbers for its own. Its texts are left as they were written.
// The revision must have the place that it names.
pub fn placed(
  amendment: Amendment,
  revision: Revision,
  now: Outline,
  wordings: [Size],
) -> Amendment {
  then = revision.outline
  match amendment {
    :insert_articles(first, articles) => :insert_articles(new_article(first, then, now), articles)
    :insert_paragraph(number, passage) =>
      :insert_paragraph(new_paragraph(number, then, now), passage)
    :reword(number, passage) => :reword(untouched(number, revision, now, wordings), passage)
    :split(number) => :split(split_point(number, then, now))
    :merge(second) => :merge(merger(second, then, now))
    :strike_article(article) => :strike_article(untouched_article(article, revision, now, wordings))
    :strike_paragraph(number) => :strike_paragraph(untouched(number, revision, now, wordings))
  }
}

fn followed(number: Number, then: Outline, now: Outline) -> Number {
  now.number_of(then.paragraph(number)) else fail Overtaken.struck(number)
}

fn untouched(number: Number, revision: Revision, now: Outline, wordings: [Size]) -> Number {
  today = followed(number, revision.outline, now)
  id = revision.outline.paragraph(number)
  if wordings[id] != revision.wordings[id] { fail Overtaken.reworded(number) }
  today
}

// The one article that holds all that's left of this one's paragraphs.
fn holder(article: Ordinal, then: Outline, now: Outline) -> Ordinal {
  match reference.articles_holding(then.article(article), now) {
    [] => fail Overtaken.emptied(article)
    [only] => only
    else => fail Overtaken.divided(article)
  }
}

fn untouched_article(
  article: Ordinal,
  revision: Revision,
  now: Outline,
  wordings: [Size],
) -> Ordinal {
  today = holder(article, revision.outline, now)
  had = revision.outline.article(article)
  for at in 0..had.size {
    _ = untouched(Number { article, paragraph: at + 1 }, revision, now, wordings)
  }

  if now.article(today) != had { fail Overtaken.enlarged(article) }
  today
}

fn split_point(number: Number, then: Outline, now: Outline) -> Number {
  today = followed(number, then, now)
  if today.paragraph == 1 { fail Overtaken.begins_article(number) }
  today
}

fn merger(second: LaterArticle, then: Outline, now: Outline) -> LaterArticle {
  earlier = holder(second - 1, then, now)
  later = holder(second, then, now)
  if later == earlier { fail Overtaken.merged(second) }
  if later != earlier + 1 { fail Overtaken.parted(second) }
  later
}

fn last_standing(ids: [ParagraphId], now: Outline) -> ParagraphId? {
  ids.last_where(id => now.order.has(id))
}

fn first_standing(ids: [ParagraphId], now: Outline) -> ParagraphId? {
  ids.first_where(id => now.order.has(id))
}

fn number_in(outline: Outline, id: ParagraphId) -> Number {
  outline.number_of(id) else panic("the paragraph stands")
}

// An insertion at this number has to go before the first of the revision's later paragraphs that
// stands. Returns that paragraph's number today, or none if there's only the draft's end.
fn limit(number: Number, then: Outline, now: Outline) -> Number? {
  gap = then.position(number)
  next = try first_standing(then.order[gap..], now)
  today = number_in(now, next)
  if last_standing(then.order[..gap], now) is some(previous) {
    (first, second) = (number_in(then, previous), number_in(then, next))
    if first.article != second.article and number_in(now, previous).article == today.article {
      fail Overtaken.joined(first, second)
    }
  }

  today
}

fn new_article(article: Ordinal, then: Outline, now: Outline) -> Ordinal {
  limit(Number { article, paragraph: 1 }, then, now)?.article else (now.sizes.size + 1)
}

fn new_paragraph(number: Number, then: Outline, now: Outline) -> Number {
  own = then.article(number.article)
  ahead = number.paragraph - 1
  companion = last_standing(own[..ahead], now)
    else first_standing(own[ahead..], now)
    else fail Overtaken.emptied(number.article)
  article = number_in(now, companion).article
  if limit(number, then, now) is some(next) and next.article == article { return next }
  Number { article, paragraph: now.sizes[article - 1] + 1 }
}
