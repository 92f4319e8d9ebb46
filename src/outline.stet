// The numbering, which all six languages share. A paragraph is known by a permanent identity, and
// its number is never stored, but worked out from where that identity stands.
import ./passage { Number, Ordinal }
import ./renumbering

// Identities are issued in turn from 0, and never used again.
pub type ParagraphId = Size

pub type Misplaced =
  | no_article(Ordinal)
  | no_paragraph(Number)
  | gap_before_article(Ordinal)
  | gap_before_paragraph(Number)
  | split_at_start(Number)

pub Misplaced is Shown {
  fn text(self) -> Text {
    match self {
      :no_article(article) => "there's no article {article}"
      :no_paragraph(number) => "there's no paragraph {number}"
      :gap_before_article(article) => "article {article} would leave a gap in the numbers"
      :gap_before_paragraph(number) => "paragraph {number} would leave a gap in the numbers"
      :split_at_start(number) => "paragraph {number} already begins an article"
    }
  }
}

type ArticleSize = Size where it >= 1

pub type Outline {
  pub readonly order: List<ParagraphId> = [],  // the paragraphs that stand, first to last
  pub readonly sizes: List<ArticleSize> = [],  // how many of those each article has
  pub readonly issued: Size = 0,
}
  claim @sizes.sum() == @order.size
  claim every id in @order { id < @issued }

  // No paragraph has two numbers.
  claim every id in @order { @order.count(other => other == id) == 1 }

  // A paragraph that has been struck out never comes back, so its identity can't mean other text.
  claim every method { @revives_nothing_of(old self) }

pub spec fn Outline.revives_nothing_of(self, earlier: Outline) -> Bool {
  @issued >= earlier.issued and every id in @order { id >= earlier.issued or earlier.order.has(id) }
}

pub spec fn Outline.keeps_all_of(self, earlier: Outline) -> Bool {
  every id in earlier.order { @order.has(id) }
}

// Whether new paragraphs are the only difference in which paragraphs stand, and in what order.
pub spec fn Outline.only_adds_to(self, earlier: Outline) -> Bool {
  @revives_nothing_of(earlier)
    and @keeps_all_of(earlier)
    and @struck_count() == earlier.struck_count()
    and renumbering.keeps_order(earlier, self)
}

pub spec fn Outline.is_no_later_than(self, other: Outline) -> Bool {
  @issued <= other.issued and @struck_count() <= other.struck_count()
}

pub fn Outline.new() -> Outline { Outline {} }

// How many paragraphs have been struck out so far. Each strike raises it, and nothing lowers it.
pub fn Outline.struck_count(self) -> Int { @issued - @order.size }

// How many paragraphs come before an article.
pub spec fn Outline.ahead_of(self, article: Int) -> Int { @sizes[..article - 1].sum() }

// Where in `order` a number points.
pub spec fn Outline.place(self, number: Number) -> Int {
  @ahead_of(number.article) + number.paragraph - 1
}

pub spec fn Outline.paragraph_at(self, number: Number) -> ParagraphId? {
  if @has(number) { @order.get(@place(number)) } else { none }
}

// Whether this is the paragraph's number.
pub spec fn Outline.names(self, number: Number, id: Int) -> Bool {
  @has(number) and @order.get(@place(number)) is some(found) and found == id
}

pub spec fn Outline.size_of(self, article: Int) -> Int { @sizes.get(article - 1) else 0 }

// Whether a paragraph can be put at this number without leaving a gap.
pub spec fn Outline.has_room_for(self, number: Number) -> Bool {
  number.article <= @sizes.size and number.paragraph <= @sizes[number.article - 1] + 1
}

// An article's paragraphs, or none if there's no such article.
pub spec fn Outline.members(self, article: Int) -> [ParagraphId] {
  if 1 <= article <= @sizes.size { @order[@ahead_of(article)..@ahead_of(article + 1)] } else { [] }
}

// The paragraph just before this one in its article, or the one just after it if it's first.
pub spec fn Outline.neighbour(self, number: Number) -> ParagraphId? {
  opaque
  @members(number.article).get(if number.paragraph == 1 { 1 } else { number.paragraph - 2 })
}

// So two languages can't number a paragraph differently.
pub proof fn one_number_each(outline: Outline, a: Number, b: Number, id: ParagraphId) {
  require outline.names(a, id), outline.names(b, id)

  claim a == b
}

// Paragraph 3.2 is the second of article 3's members, so a claim about those is one about numbers.
pub proof fn numbers_count_members(outline: Outline, number: Number, id: ParagraphId) {
  claim outline.names(number, id)
    == (outline.members(number.article).get(number.paragraph - 1) == id)
  claim outline.names(number, id) == (outline.paragraph_at(number) == id)
}

pub proof fn one_article_each(outline: Outline) {
  claim every a in 1..=outline.sizes.size, id in outline.members(a) { outline.order.has(id) }
  claim every a in 1..=outline.sizes.size, b in 1..=outline.sizes.size, id in outline.members(a) {
    a == b or not outline.members(b).has(id)
  }
}

pub fn Outline.start(self, article: Ordinal) -> Int { @sizes[..article - 1].sum() }

pub fn Outline.has(self, number: Number) -> Bool {
  claim result == (number.paragraph <= @members(number.article).size)

  number.article <= @sizes.size and number.paragraph <= @sizes[number.article - 1]
}

pub fn Outline.position(self, number: Number) -> Int {
  @start(number.article) + number.paragraph - 1
}

pub fn Outline.paragraph(self, number: Number) -> ParagraphId {
  claim succeeds == @has(number)
  claim if succeeds { @names(number, result) and @order.has(result) }

  if not @has(number) { fail Misplaced.no_paragraph(number) }
  @order[@position(number)]
}

pub fn Outline.article(self, article: Ordinal) -> [ParagraphId] {
  claim succeeds == (article <= @sizes.size)
  claim if succeeds { result == @members(article) }

  if article > @sizes.size { fail Misplaced.no_article(article) }
  start = @start(article)
  @order[start..start + @sizes[article - 1]]
}

// Returns none if the paragraph has been struck out.
pub fn Outline.number_of(self, id: ParagraphId) -> Number? {
  claim (result is none) == not @order.has(id)
  claim if result is some(number) { @names(number, id) and @members(number.article).has(id) }

  position = try @order.find(id)
  var start = 0
  for at, size in @sizes {
    if position < start + size {
      return Number { article: at + 1, paragraph: position - start + 1 }
    }

    start += size
  }

  panic("the articles hold every paragraph")
}

// Returns the number of each paragraph in `order`.
pub fn Outline.numbers(self) -> List<Number> {
  claim result.size == @order.size and every at, number in result { @names(number, @order[at]) }

  var numbers = List<Number>()
  for at, size in @sizes {
    invariant numbers.size == @sizes[..at].sum()

    for paragraph in 0..size {
      numbers.push(Number { article: at + 1, paragraph: paragraph + 1 })
    }
  }

  numbers
}

// The new article has one paragraph.
pub fn Outline.insert_article(edit self, article: Ordinal) {
  claim succeeds == (article <= old @sizes.size + 1)
  claim if fails { self == old self }
  claim if succeeds { is_added(old self, self, Number { article, paragraph: 1 }) }
  claim if succeeds {
    @members(article) == [old @issued]
      and renumbering.keeps_other_articles(old self, self, article, 0, 1)
  }

  if article - 1 > @sizes.size { fail Misplaced.gap_before_article(article) }
  @order.insert(@start(article), @issued)
  @sizes.insert(article - 1, 1)
  @issued += 1
  proof renumbering.keeps_both_ends(old self, self, article, 0, 1)
}

pub fn Outline.insert_paragraph(edit self, number: Number) {
  claim succeeds == (old self).has_room_for(number)
  claim if fails { self == old self }
  claim if succeeds { is_added(old self, self, number) }
  claim if succeeds { renumbering.has_new_paragraph(old self, self, number) }

  size = @sizes.get(number.article - 1) else fail Misplaced.no_article(number.article)
  if number.paragraph - 1 > size { fail Misplaced.gap_before_paragraph(number) }
  @order.insert(@position(number), @issued)
  @sizes[number.article - 1] += 1
  @issued += 1
  proof renumbering.keeps_both_ends(old self, self, number.article, 1, 1)
}

// A new paragraph has this number, and the others are all still there, in the same order.
spec fn is_added(before: Outline, after: Outline, number: Number) -> Bool {
  after.names(number, before.issued)
    and after.issued == before.issued + 1
    and after.order.without(after.place(number)) == before.order
    and renumbering.keeps_order(before, after)
}

// This paragraph and the rest of its article become the next article.
pub fn Outline.split(edit self, number: Number) {
  claim succeeds == ((old self).has(number) and number.paragraph > 1)
  claim if succeeds { renumbering.is_split(old self, self, number) }
  claim if fails { self == old self }
  claim @order == old @order and @issued == old @issued

  if not @has(number) { fail Misplaced.no_paragraph(number) }
  if number.paragraph == 1 { fail Misplaced.split_at_start(number) }
  kept = number.paragraph - 1
  @sizes.insert(number.article, @sizes[number.article - 1] - kept)
  @sizes[number.article - 1] = kept
}

// This article's paragraphs join the end of the one before it.
pub fn Outline.merge_into_previous(edit self, article: Ordinal) {
  require article >= 2

  claim succeeds == (article <= old @sizes.size)
  claim if succeeds { renumbering.is_merged(old self, self, article) }
  claim if fails { self == old self }
  claim @order == old @order and @issued == old @issued

  if article > @sizes.size { fail Misplaced.no_article(article) }
  joined = @sizes.remove(article - 1)
  @sizes[article - 2] += joined
}

// Every other article's paragraphs are all still there.
pub spec fn Outline.keeps_all_but(self, article: Int, earlier: Outline) -> Bool {
  every other in 1..=earlier.sizes.size, id in earlier.members(other) {
    other == article or @order.has(id)
  }
}

pub fn Outline.strike_article(edit self, article: Ordinal) {
  claim succeeds == (article <= old @sizes.size)
  claim if succeeds { renumbering.lacks_article(old self, self, article) }
  claim renumbering.keeps_order(old self, self)
  claim if succeeds {
    @keeps_all_but(article, old self)
      and every id in (old self).members(article) { not @order.has(id) }
  }

  claim if fails { self == old self }
  claim @issued == old @issued
  claim if succeeds {
    @order == old (@order[..@ahead_of(article)] + @order[@ahead_of(article + 1)..])
  }

  if article > @sizes.size { fail Misplaced.no_article(article) }
  start = @start(article)
  size = @sizes.remove(article - 1)
  @order.remove_range(start, start + size)
  proof renumbering.keeps_both_ends(old self, self, article, 1, 0)
}

// An article goes with its last paragraph.
pub fn Outline.strike_paragraph(edit self, number: Number) {
  claim succeeds == (old self).has(number)
  claim if succeeds { renumbering.lacks_paragraph(old self, self, number) }
  claim renumbering.keeps_order(old self, self)
  claim if succeeds {
    @keeps_all_but(number.article, old self) and every id in (old self).members(number.article) {
      @order.has(id) != (old self).names(number, id)
    }
  }

  claim if fails { self == old self }
  claim @issued == old @issued
  claim if succeeds { @order == old @order.without(@place(number)) }

  if not @has(number) { fail Misplaced.no_paragraph(number) }
  _ = @order.remove(@position(number))
  if @sizes[number.article - 1] == 1 {
    _ = @sizes.remove(number.article - 1)
    proof renumbering.keeps_both_ends(old self, self, number.article, 1, 0)
  } else {
    @sizes[number.article - 1] -= 1
    proof renumbering.keeps_both_ends(old self, self, number.article, 1, 1)
  }
}
