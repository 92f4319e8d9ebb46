// Finds the place in today's draft that an amendment named in a circulated revision, or what has
// overtaken it. The code comes first, and then the terms of its claims.
import ./amendment { Amendment, LaterArticle }
import ./draft { Revision }
import ./outline { Outline, ParagraphId, one_article_each, one_number_each }
import ./passage { Number, Ordinal }
import ./reference
import ./renumbering

// What has changed since the revision, in that revision's numbers.
pub type Overtaken =
  | struck(Number)
  | reworded(Number)
  | begins_article(Number)
  | joined(Number, Number)
  | emptied(Ordinal)
  | divided(Ordinal)
  | enlarged(Ordinal)
  | merged(LaterArticle)
  | parted(LaterArticle)

pub Overtaken is Shown {
  fn text(self) -> Text {
    change = match self {
      :struck(number) => "paragraph {number} has been struck out"
      :reworded(number) => "paragraph {number} has been reworded"
      :begins_article(number) => "paragraph {number} now begins an article"
      :joined(first, second) => "paragraphs {first} and {second} are now in one article"
      :emptied(article) => "article {article} has had all its paragraphs struck out"
      :divided(article) => "article {article} has been split"
      :enlarged(article) => "article {article} now has other paragraphs too"
      :merged(second) => "articles {second - 1} and {second} have already been merged"
      :parted(second) => "articles {second - 1} and {second} are no longer neighbours"
    }

    "the amendment is overtaken: the revision's {change}"
  }
}

// Returns the amendment with today's numbers for its own. Its texts are left as they were written.
pub fn placed(
  amendment: Amendment,
  revision: Revision,
  now: Outline,
  wordings: [Size],
) -> Amendment {
  proved require renumbering.has_place(amendment, revision.outline)
  proved require amendment is not :insert_articles(_, [])
  proved require renumbering.keeps_order(revision.outline, now)

  claim succeeds == not is_overtaken(amendment, revision, now, wordings)
  claim if fails { fails Overtaken }
  claim if succeeds { is_placed(result, amendment, revision, now, wordings) }
  claim if succeeds {
    renumbering.has_place(result, now) and result.has_texts_of(amendment)
  }

  then = revision.outline
  match amendment {
    :insert_articles(first, articles) => :insert_articles(new_article(first, then, now), articles)
    :insert_paragraph(number, passage) =>
      :insert_paragraph(new_paragraph(number, then, now), passage)
    :reword(number, passage) => :reword(untouched(number, revision, now, wordings), passage)
    :split(number) => :split(split_point(number, then, now))
    :merge(second) => :merge(merger(second, then, now))
    :strike_article(article) => :strike_article(untouched_article(article, revision, now, wordings))
    :strike_paragraph(number) => :strike_paragraph(untouched(number, revision, now, wordings))
  }
}

fn followed(number: Number, then: Outline, now: Outline) -> Number {
  proved require then.has(number)

  claim succeeds == stands(number, then, now)
  claim if fails { fails Overtaken }
  claim if succeeds { is_same(result, number, then, now) }

  now.number_of(then.paragraph(number)) else fail Overtaken.struck(number)
}

// Today's number for a paragraph, which is overtaken unless it still has the revision's wording.
pub fn untouched(number: Number, revision: Revision, now: Outline, wordings: [Size]) -> Number {
  proved require revision.outline.has(number)

  claim succeeds
    == (stands(number, revision.outline, now) and not is_reworded(number, revision, wordings))
  claim if fails { fails Overtaken }
  claim if succeeds { is_same(result, number, revision.outline, now) }

  today = followed(number, revision.outline, now)
  id = revision.outline.paragraph(number)
  if wordings[id] != revision.wordings[id] { fail Overtaken.reworded(number) }
  today
}

// The one article that holds all that's left of this one's paragraphs.
fn holder(article: Ordinal, then: Outline, now: Outline) -> Ordinal {
  proved require article <= then.sizes.size

  claim if fails { fails Overtaken }
  claim if succeeds { result <= now.sizes.size }
  claim every today: Ordinal {
    holds_rest(today, then.members(article), now) == (succeeds and today == result)
  }

  proof one_article_each(now)
  match reference.articles_holding(then.article(article), now) {
    [] => fail Overtaken.emptied(article)
    [only] => only
    else => fail Overtaken.divided(article)
  }
}

fn untouched_article(
  article: Ordinal,
  revision: Revision,
  now: Outline,
  wordings: [Size],
) -> Ordinal {
  proved require article <= revision.outline.sizes.size

  claim if fails { fails Overtaken }
  claim if succeeds {
    result <= now.sizes.size and is_intact(result, article, revision, now, wordings)
  }

  claim if fails {
    every today: Ordinal { not is_intact(today, article, revision, now, wordings) }
  }

  today = holder(article, revision.outline, now)
  had = revision.outline.article(article)
  for at in 0..had.size {
    _ = untouched(Number { article, paragraph: at + 1 }, revision, now, wordings)
  }

  if now.article(today) != had { fail Overtaken.enlarged(article) }
  today
}

fn split_point(number: Number, then: Outline, now: Outline) -> Number {
  proved require then.has(number)

  claim if fails { fails Overtaken }
  claim every point: Number {
    (is_same(point, number, then, now) and point.paragraph > 1) == (succeeds and point == result)
  }

  today = followed(number, then, now)
  if today.paragraph == 1 { fail Overtaken.begins_article(number) }
  today
}

fn merger(second: LaterArticle, then: Outline, now: Outline) -> LaterArticle {
  proved require second <= then.sizes.size

  earlier = holder(second - 1, then, now)
  later = holder(second, then, now)
  if later == earlier { fail Overtaken.merged(second) }
  if later != earlier + 1 { fail Overtaken.parted(second) }
  later
}

// Both of these search a range of the revision's `order`, and return a position in it.
fn last_standing(from: Size, to: Size, then: Outline, now: Outline) -> Size? {
  claim match result {
    some(at) => from <= at < to
      and at < then.order.size
      and now.order.has(then.order[at])
      and none_stands_in(at + 1, to, then, now)
    none => none_stands_in(from, to, then, now)
  }

  from + try then.order[from..to].find_last_where(id => now.order.has(id))
}

fn first_standing(from: Size, to: Size, then: Outline, now: Outline) -> Size? {
  claim match result {
    some(at) => from <= at < to
      and at < then.order.size
      and now.order.has(then.order[at])
      and none_stands_in(from, at, then, now)
    none => none_stands_in(from, to, then, now)
  }

  from + try then.order[from..to].find_where(id => now.order.has(id))
}

fn number_in(outline: Outline, id: ParagraphId) -> Number {
  claim outline.names(result, id) and outline.members(result.article).has(id)

  outline.number_of(id) else panic("the paragraph stands")
}

// A gap is a position in the revision's `order`. Nothing can be put there if the nearest paragraphs
// that stand on each side were in different articles, and are now in one.
fn refuse_closed(gap: Size, then: Outline, now: Outline) {
  claim succeeds == not is_closed(gap, then, now)

  a = then.order[last_standing(0, gap, then, now) else return]
  b = then.order[first_standing(gap, then.order.size, then, now) else return]
  (first, second) = (number_in(then, a), number_in(then, b))
  is_joined =
    first.article != second.article and number_in(now, a).article == number_in(now, b).article
  proof one_article_each(then)
  proof one_article_each(now)
  prove is_joined == (share_article(a, b, now) and not share_article(a, b, then))
  if is_joined { fail Overtaken.joined(first, second) }
}

// Today's number for the first paragraph after the gap that stands. An insertion can't go past it.
fn upper_limit(gap: Size, then: Outline, now: Outline) -> Number? {
  proved require renumbering.keeps_order(then, now)

  claim match result {
    some(today) => is_in_gap(now.place(today), gap, then, now) and any at, id in then.order {
      at >= gap
        and now.names(today, id)
        and now.members(today.article).has(id)
        and none_stands_in(gap, at, then, now)
    }
    none =>
      is_in_gap(now.order.size, gap, then, now) and none_stands_in(gap, then.order.size, then, now)
  }

  number_in(now, then.order[try first_standing(gap, then.order.size, then, now)])
}

fn new_article(article: Ordinal, then: Outline, now: Outline) -> Ordinal {
  proved require article <= then.sizes.size + 1, renumbering.keeps_order(then, now)

  claim succeeds == not is_closed(then.ahead_of(article), then, now)
  claim if succeeds { is_article_placed(result, article, then, now) }

  gap = then.start(article)
  refuse_closed(gap, then, now)
  next = upper_limit(gap, then, now) else return now.sizes.size + 1
  proof open_gap_parts_articles(article, next, then, now)
  next.article
}

fn new_paragraph(number: Number, then: Outline, now: Outline) -> Number {
  proved require then.has_room_for(number), renumbering.keeps_order(then, now)

  claim succeeds
    == not (is_closed(then.place(number), then, now)
      or none_stands(then.members(number.article), now))
  claim if succeeds { is_paragraph_placed(result, number, then, now) }

  (start, gap, end) =
    (then.start(number.article), then.position(number), then.start(number.article + 1))
  companion = last_standing(start, gap, then, now)
    else first_standing(gap, end, then, now)
    else fail Overtaken.emptied(number.article)
  refuse_closed(gap, then, now)
  host = number_in(now, then.order[companion])
  next = upper_limit(gap, then, now)
  if next is some(today) and today.article == host.article { return today }

  // Otherwise the rest of the host's article was added since, so the new paragraph goes last in it.
  prove companion < gap by {
    if next is some(today) and companion >= gap {
      one_number_each(now, today, host, then.order[companion])
    }
  }

  spec limit_place = if next is some(today) { now.place(today) } else { now.order.size }
  prove now.place(host) < limit_place
  prove now.place(host) < now.ahead_of(host.article + 1) <= limit_place
  prove is_in_gap(now.place(host) + 1, gap, then, now)
  Number { ..host, paragraph: now.sizes[host.article - 1] + 1 }
}

spec fn stands(number: Number, then: Outline, now: Outline) -> Bool {
  then.paragraph_at(number) is some(id) and now.order.has(id)
}

spec fn none_stands(ids: [ParagraphId], now: Outline) -> Bool {
  every id in ids { not now.order.has(id) }
}

spec fn none_stands_in(from: Int, to: Int, then: Outline, now: Outline) -> Bool {
  every at, id in then.order {
    if from <= at < to { not now.order.has(id) }
  }
}

// Whether today's number and the revision's are those of one paragraph.
spec fn is_same(today: Number, number: Number, then: Outline, now: Outline) -> Bool {
  then.paragraph_at(number) is some(id) and now.names(today, id)
}

spec fn is_reworded(number: Number, revision: Revision, wordings: [Size]) -> Bool {
  revision.outline.paragraph_at(number) is some(id)
    and wordings.get(id) != revision.wordings.get(id)
}

// Whether some of the paragraphs are left, and all of those are in this article.
spec fn holds_rest(article: Int, ids: [ParagraphId], now: Outline) -> Bool {
  not none_stands(ids, now) and every id in ids {
    if now.order.has(id) { now.members(article).has(id) }
  }
}

// Whether today's article has exactly the paragraphs of the revision's, none of them reworded.
spec fn is_intact(
  today: Int,
  article: Int,
  revision: Revision,
  now: Outline,
  wordings: [Size],
) -> Bool {
  now.members(today) == revision.outline.members(article)
    and every id in revision.outline.members(article) {
      wordings.get(id) == revision.wordings.get(id)
    }
}

spec fn share_article(a: ParagraphId, b: ParagraphId, outline: Outline) -> Bool {
  any article in 1..=outline.sizes.size {
    outline.members(article).has(a) and outline.members(article).has(b)
  }
}

spec fn is_closed(gap: Int, then: Outline, now: Outline) -> Bool {
  opaque
  any i, a in then.order, j, b in then.order {
    i < gap <= j
      and none_stands_in(i + 1, j, then, now)
      and share_article(a, b, now)
      and not share_article(a, b, then)
  }
}

// Whether each of the revision's paragraphs that stands is on the side of this position that it was
// of the gap.
spec fn is_in_gap(position: Int, gap: Int, then: Outline, now: Outline) -> Bool {
  every i, a in then.order, p, b in now.order {
    if a == b { (i < gap) == (p < position) }
  }
}

// Whether this is one of the paragraphs that came after the gap, so that an insertion can't pass
// it.
spec fn is_past_gap(id: ParagraphId, gap: Int, then: Outline) -> Bool {
  any at, other in then.order { at >= gap and other == id }
}

spec fn is_article_placed(today: Int, article: Int, then: Outline, now: Outline) -> Bool {
  opaque
  gap = then.ahead_of(article)
  1 <= today <= now.sizes.size + 1
    and is_in_gap(now.ahead_of(today), gap, then, now)
    and (today == now.sizes.size + 1 or any id in now.members(today) { is_past_gap(id, gap, then) })
}

// Whether this is where the nearest of its own article's paragraphs is that stands before an
// insertion, or failing that after it.
spec fn is_companion(at: Int, number: Number, then: Outline, now: Outline) -> Bool {
  start = then.ahead_of(number.article)
  gap = then.place(number)
  start <= at < then.ahead_of(number.article + 1)
    and if at < gap {
      none_stands_in(at + 1, gap, then, now)
    } else {
      none_stands_in(start, at, then, now)
    }
}

spec fn is_paragraph_placed(today: Number, number: Number, then: Outline, now: Outline) -> Bool {
  opaque
  now.has_room_for(today)
    and is_in_gap(now.place(today), then.place(number), then, now)
    and (if now.paragraph_at(today) is some(id) { is_past_gap(id, then.place(number), then) })
    and any at, id in then.order {
      now.members(today.article).has(id) and is_companion(at, number, then, now)
    }
}

// Whether today's amendment acts at the place that the tabled one named in the revision.
pub spec fn is_placed(
  today: Amendment,
  tabled: Amendment,
  revision: Revision,
  now: Outline,
  wordings: [Size],
) -> Bool {
  then = revision.outline
  match (today, tabled) {
    (:insert_articles(a, _), :insert_articles(b, _)) => is_article_placed(a, b, then, now)
    (:insert_paragraph(a, _), :insert_paragraph(b, _)) => is_paragraph_placed(a, b, then, now)
    (:reword(a, _), :reword(b, _)) | (:strike_paragraph(a), :strike_paragraph(b)) =>
      is_same(a, b, then, now) and not is_reworded(b, revision, wordings)
    (:split(a), :split(b)) => is_same(a, b, then, now)
    (:merge(a), :merge(b)) =>
      holds_rest(a - 1, then.members(b - 1), now) and holds_rest(a, then.members(b), now)
    (:strike_article(a), :strike_article(b)) => is_intact(a, b, revision, now, wordings)
    else => false
  }
}

pub spec fn is_overtaken(
  tabled: Amendment,
  revision: Revision,
  now: Outline,
  wordings: [Size],
) -> Bool {
  opaque
  then = revision.outline
  match tabled {
    :insert_articles(article, _) => is_closed(then.ahead_of(article), then, now)
    :insert_paragraph(number, _) =>
      is_closed(then.place(number), then, now) or none_stands(then.members(number.article), now)
    :reword(number, _) | :strike_paragraph(number) =>
      not stands(number, then, now) or is_reworded(number, revision, wordings)
    :split(number) => not any today: Number {
      is_same(today, number, then, now) and today.paragraph > 1
    }
    :merge(second) => not any today: LaterArticle {
      holds_rest(today - 1, then.members(second - 1), now)
        and holds_rest(today, then.members(second), now)
    }
    :strike_article(article) => not any today: Ordinal {
      is_intact(today, article, revision, now, wordings)
    }
  }
}

// While the gap between two articles is open, the article that holds the next paragraph has none
// from before it.
proof fn open_gap_parts_articles(article: Ordinal, next: Number, then: Outline, now: Outline) {
  require article <= then.sizes.size + 1, renumbering.keeps_order(then, now)
  require not is_closed(then.ahead_of(article), then, now)
  require is_in_gap(now.place(next), then.ahead_of(article), then, now)
  require any at, id in then.order {
    at >= then.ahead_of(article)
      and now.names(next, id)
      and none_stands_in(then.ahead_of(article), at, then, now)
  }

  claim is_in_gap(now.ahead_of(next.article), then.ahead_of(article), then, now)

  gap = then.ahead_of(article)
  if then.order[..gap].find_last_where(id => now.order.has(id)) is some(i)
      and then.order[gap..].find_where(id => now.order.has(id)) is some(offset) {
    j = gap + offset
    (a, b) = (then.order[i], then.order[j])
    prove none_stands_in(i + 1, j, then, now)
    prove every other in 1..=then.sizes.size {
      not (then.members(other).has(a) and then.members(other).has(b))
    } by {
      prove then.ahead_of(other + 1) <= gap or gap <= then.ahead_of(other)
    }

    prove not share_article(a, b, now)
    if now.order.find(a) is some(p) { members_by_position(now, next.article, p) }
  }
}

proof fn members_by_position(outline: Outline, article: Int, at: Int) {
  require 1 <= article <= outline.sizes.size, 0 <= at < outline.order.size

  claim outline.members(article).has(outline.order[at])
    == (outline.ahead_of(article) <= at < outline.ahead_of(article + 1))
}

// So if nothing has been amended since the revision, an amendment is placed just as it's written.
pub proof fn same_place_if_unamended(today: Amendment, tabled: Amendment, revision: Revision) {
  require renumbering.has_place(tabled, revision.outline), tabled is not :insert_articles(_, [])

  spec then = revision.outline
  claim not is_overtaken(tabled, revision, then, revision.wordings)
  claim if is_placed(today, tabled, revision, then, revision.wordings)
      and today.has_texts_of(tabled) {
    today == tabled
  }

  one_article_each(then)
  match (today, tabled) {
    (:reword(a, _), :reword(b, _))
      | (:strike_paragraph(a), :strike_paragraph(b))
      | (:split(a), :split(b)) => if then.paragraph_at(b) is some(id) and then.names(a, id) {
        one_number_each(then, a, b, id)
      }
    (:insert_articles(a, _), :insert_articles(b, _)) => if is_article_placed(a, b, then, then) {
      same_gap(then.ahead_of(a), then.ahead_of(b), then)
      prove if a < b { then.ahead_of(a) < then.ahead_of(a + 1) <= then.ahead_of(b) }
      prove if b < a { then.ahead_of(b) < then.ahead_of(b + 1) <= then.ahead_of(a) }
      prove a == b
    }
    (:insert_paragraph(a, _), :insert_paragraph(b, _)) => if is_paragraph_placed(a, b, then, then) {
      same_gap(then.place(a), then.place(b), then)
      prove every at, id in then.order {
        if is_companion(at, b, then, then) { then.members(b.article).has(id) }
      } by {
        members_by_position(then, b.article, at)
      }

      prove a.article == b.article
      prove a == b
    }
    (:strike_article(_), :strike_article(b)) => {
      prove then.members(b).size >= 1 and then.order.has(then.members(b)[0])
    }
    else => {}
  }

  match tabled {
    :split(number) => prove is_same(number, number, then, then)
    :merge(second) => {
      prove then.members(second - 1).size >= 1 and then.members(second).size >= 1
      prove holds_rest(second - 1, then.members(second - 1), then)
        and holds_rest(second, then.members(second), then)
    }
    :insert_paragraph(number, _) => prove then.members(number.article).size >= 1
    else => {}
  }
}

proof fn same_gap(position: Int, gap: Int, outline: Outline) {
  require 0 <= position <= outline.order.size, 0 <= gap <= outline.order.size
  require is_in_gap(position, gap, outline, outline)

  claim position == gap
}
