// What each amendment does to the numbers. The code comes first, and then the terms of its claims.
import ./amendment { Amendment, Article, paragraph_count }
import ./outline { Outline, ParagraphId }
import ./passage { Citation, Number, Ordinal }
import ./reference { Change }

pub fn renumbered(before: Outline, amendment: Amendment) -> Outline {
  claim succeeds == (amendment is :reword(_, _) or has_place(amendment, before))
  claim if succeeds { leads_to(amendment, before, result) }
  claim if succeeds {
    is_its_change(Change.of(amendment, before), amendment, before, result)
  }

  var outline = before
  match amendment {
    :insert_articles(first, articles) => insert_articles(edit outline, first, articles)
    :insert_paragraph(number, _) => outline.insert_paragraph(number)
    :reword(_, _) => {}
    :split(number) => outline.split(number)
    :merge(article) => outline.merge_into_previous(article)
    :strike_article(article) => outline.strike_article(article)
    :strike_paragraph(number) => outline.strike_paragraph(number)
  }

  outline
}

fn insert_article(edit outline: Outline, article: Ordinal, size: Size) {
  require size >= 1

  claim succeeds == (article <= old outline.sizes.size + 1)
  claim if succeeds { keeps_other_articles(old outline, outline, article, 0, 1) }

  claim if succeeds {
    outline.members(article).size == size
      and outline.issued == old outline.issued + size
      and every nth, id in outline.members(article) { id == old outline.issued + nth }
  }

  claim if succeeds { outline.only_adds_to(old outline) }

  outline.insert_article(article)
  for at in 1..size {
    invariant outline.members(article).size == at
      and outline.issued == old outline.issued + at
      and every nth, id in outline.members(article) { id == old outline.issued + nth }
    invariant outline.only_adds_to(old outline)

    outline.insert_paragraph(Number { article, paragraph: at + 1 })
  }
}

fn insert_articles(edit outline: Outline, first: Ordinal, articles: [Article]) {
  claim succeeds == (articles.is_empty() or first <= old outline.sizes.size + 1)
  claim if succeeds { has_new_articles(old outline, outline, first, articles) }

  claim if succeeds { outline.only_adds_to(old outline) }

  for offset, article in articles {
    invariant has_new_articles(old outline, outline, first, articles[..offset])

    insert_article(edit outline, first + offset, article.size)
  }
}

// Whether the draft has the place that the amendment names.
pub spec fn has_place(amendment: Amendment, before: Outline) -> Bool {
  match amendment {
    :insert_articles(first, articles) => articles.is_empty() or first <= before.sizes.size + 1
    :insert_paragraph(number, _) => before.has_room_for(number)
    :reword(number, _) | :strike_paragraph(number) => before.has(number)
    :split(number) => before.has(number) and number.paragraph > 1
    :merge(article) => article <= before.sizes.size
    :strike_article(article) => article <= before.sizes.size
  }
}

// How many paragraphs an article has once the amendment's texts are in, or 0 if there's none such.
spec fn size_with_texts(amendment: Amendment, before: Outline, article: Int) -> Int {
  match amendment {
    :insert_articles(first, articles) => match articles.get(article - first) {
      some(inserted) => inserted.size
      none => before.size_of(if article < first { article } else { article - articles.size })
    }
    :insert_paragraph(number, _) => before.size_of(article)
      + if article == number.article { 1 } else { 0 }
    :reword(_, _) | :split(_) | :merge(_) | :strike_article(_) | :strike_paragraph(_) =>
      before.size_of(article)
  }
}

// Whether all that a text of the amendment cites will be there afterwards.
pub spec fn can_cite(amendment: Amendment, before: Outline, cited: Citation) -> Bool {
  opaque
  match cited {
    :paragraph(number) => number.paragraph <= size_with_texts(amendment, before, number.article)
    :articles(articles) | :partly_struck(articles) => every article in articles {
      size_with_texts(amendment, before, article) > 0
    }
    :struck => true
  }
}

pub spec fn is_valid(amendment: Amendment, before: Outline) -> Bool {
  has_place(amendment, before) and every number: Number {
    if amendment.text_for(number) is some(passage) {
      every cited in passage.citations { can_cite(amendment, before, cited) }
    }
  }
}

// Whether the amendment takes the draft from one outline to the other.
pub spec fn leads_to(amendment: Amendment, before: Outline, after: Outline) -> Bool {
  is_renumbered(amendment, before, after)
    and keeps_order(before, after)
    and (every number: Number, id: ParagraphId {
      if before.names(number, id) { after.order.has(id) != amendment.strikes_out(number) }
    })
    and after.revives_nothing_of(before)
    and after.issued == before.issued + amendment.added_count()
    and after.struck_count() >= before.struck_count()
    and if amendment.strikes() {
      after.struck_count() > before.struck_count()
    } else {
      after.keeps_all_of(before)
    }
}

// Whether the change is all that references have to follow.
pub spec fn is_its_change(
  change: Change?,
  amendment: Amendment,
  before: Outline,
  after: Outline,
) -> Bool {
  reference.accounts_for(change, before, after) and match amendment {
    :insert_paragraph(number, _) => change is some(:added(id, neighbour))
      and id == before.issued
      and after.neighbour(number) == neighbour
      and before.order.has(neighbour)
    :strike_article(_) | :strike_paragraph(_) => change is some(:struck(_, _))
    :insert_articles(_, _) | :reword(_, _) | :split(_) | :merge(_) => change is none
  }
}

// Whether the amendment was made at the place that it names, and changed no other article.
pub spec fn is_renumbered(amendment: Amendment, before: Outline, after: Outline) -> Bool {
  match amendment {
    :insert_articles(first, articles) => has_new_articles(before, after, first, articles)
    :insert_paragraph(number, _) => has_new_paragraph(before, after, number)
    :reword(_, _) => after == before
    :split(number) => is_split(before, after, number)
    :merge(article) => is_merged(before, after, article)
    :strike_article(article) => lacks_article(before, after, article)
    :strike_paragraph(number) => lacks_paragraph(before, after, number)
  }
}

spec fn has_new_articles(before: Outline, after: Outline, first: Int, articles: [Article]) -> Bool {
  keeps_other_articles(before, after, first, 0, articles.size)
    and after.issued == before.issued + paragraph_count(articles)
    and every offset, article in articles {
      after.members(first + offset).size == article.size
        and every nth, id in after.members(first + offset) {
          id == before.issued + paragraph_count(articles[..offset]) + nth
        }
    }
}

pub spec fn has_new_paragraph(before: Outline, after: Outline, number: Number) -> Bool {
  opaque
  had = before.members(number.article)
  ahead = number.paragraph - 1
  ahead <= had.size
    and after.members(number.article) == had[..ahead] + [before.issued] + had[ahead..]
    and keeps_other_articles(before, after, number.article, 1, 1)
}

pub spec fn is_split(before: Outline, after: Outline, number: Number) -> Bool {
  opaque
  had = before.members(number.article)
  kept = number.paragraph - 1
  kept <= had.size
    and after.members(number.article) == had[..kept]
    and after.members(number.article + 1) == had[kept..]
    and keeps_other_articles(before, after, number.article, 1, 2)
}

pub spec fn is_merged(before: Outline, after: Outline, second: Int) -> Bool {
  opaque
  after.members(second - 1) == before.members(second - 1) + before.members(second)
    and keeps_other_articles(before, after, second - 1, 2, 1)
}

pub spec fn lacks_article(before: Outline, after: Outline, article: Int) -> Bool {
  keeps_other_articles(before, after, article, 1, 0)
}

pub spec fn lacks_paragraph(before: Outline, after: Outline, number: Number) -> Bool {
  opaque
  had = before.members(number.article)
  if had.size == 1 { return lacks_article(before, after, number.article) }
  number.paragraph <= had.size
    and after.members(number.article) == had.without(number.paragraph - 1)
    and keeps_other_articles(before, after, number.article, 1, 1)
}

// From article `first`, `taken` articles have given way to `put` others. Those ahead of them are as
// they were, and those after them have only moved.
pub spec fn keeps_other_articles(
  before: Outline,
  after: Outline,
  first: Int,
  taken: Int,
  put: Int,
) -> Bool {
  opaque
  after.sizes.size == before.sizes.size - taken + put
    and (every article in 1..first { after.members(article) == before.members(article) })
    and every article in (first + taken)..=before.sizes.size {
      after.members(article - taken + put) == before.members(article)
    }
}

// It's enough that both of the outline's lists begin and end as they did.
pub proof fn keeps_both_ends(before: Outline, after: Outline, first: Int, taken: Int, put: Int) {
  require first >= 1, taken >= 0, put >= 0, first - 1 + taken <= before.sizes.size
  require after.sizes.size == before.sizes.size - taken + put
  require after.sizes[..first - 1] == before.sizes[..first - 1]
  require after.sizes[first - 1 + put..] == before.sizes[first - 1 + taken..]
  require after.order[..after.ahead_of(first)] == before.order[..before.ahead_of(first)]
  require after.order[after.ahead_of(first + put)..]
    == before.order[before.ahead_of(first + taken)..]

  claim keeps_other_articles(before, after, first, taken, put)

  prove every article in (first + taken)..=(before.sizes.size + 1) {
    after.ahead_of(article - taken + put) - after.ahead_of(first + put)
      == before.ahead_of(article) - before.ahead_of(first + taken)
  }
}

// The paragraphs that stand both before and after are in the same order.
pub spec fn keeps_order(before: Outline, after: Outline) -> Bool {
  opaque
  every i, a in before.order, j, b in before.order, p, c in after.order, q, d in after.order {
    if a == c and b == d { (i < j) == (p < q) }
  }
}

// So an amendment that was made has the numbers of its texts, and they can cite just what exists.
pub proof fn has_room_for_texts(
  amendment: Amendment,
  before: Outline,
  after: Outline,
  number: Number,
) {
  require has_place(amendment, before), is_renumbered(amendment, before, after)
  require amendment.text_for(number) is not none

  claim after.has(number)
  claim every cited: Citation {
    reference.exists(cited, after) == can_cite(amendment, before, cited)
  }

  prove every article: Ordinal {
    before.size_of(article) == before.members(article).size
      and after.size_of(article) == after.members(article).size
  }

  prove every article: Ordinal {
    after.size_of(article) == size_with_texts(amendment, before, article)
  }
}

pub proof fn words_only_new_paragraphs(amendment: Amendment, before: Outline, after: Outline) {
  require amendment is not :reword(_, _), is_renumbered(amendment, before, after)

  claim every number: Number, id: ParagraphId {
    if amendment.text_for(number) is not none and after.names(number, id) { id >= before.issued }
  }
}

// Wherever an insertion is made, its paragraphs take the next identities in the same order.
pub proof fn issues_alike(
  tabled: Amendment,
  then: Outline,
  alone: Outline,
  placed: Amendment,
  now: Outline,
  after: Outline,
  number: Number,
  id: ParagraphId,
) {
  require tabled is not :reword(_, _), placed.has_texts_of(tabled)
  require is_renumbered(tabled, then, alone), is_renumbered(placed, now, after)
  require tabled.text_for(number) is not none, alone.names(number, id)

  claim id >= then.issued
    and placed.counterpart(number, tabled) is some(today)
    and after.names(today, id - then.issued + now.issued)
}
