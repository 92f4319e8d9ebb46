// What a test can have the model do. A move makes sense in any draft, as it names no number.

// A choice of a place, a revision or a language. It's taken modulo the number of choices, so any
// value will do. It's as wide as a position, since a converted amendment picks today's place.
pub type Pick = Size

pub type Amendment =
  | insert_article(Pick, Article)
  | insert_paragraph(article: Pick, index: Pick, Cites)
  | reword(Pick, Cites)
  | split(Pick)
  | merge(Pick)
  | strike_article(Pick)
  | strike_paragraph(Pick)

pub type Move =
  | amend(Amendment)
  | restore(revision: Pick, paragraph: Pick)  // or the next one that can be restored
  | circulate
  | table_against(revision: Pick)  // amendments are in its numbers, until the next is circulated
  | translate(revision: Pick, paragraph: Pick, language: Pick, swaps: Picks)

// What a test generates. A variant's cases are drawn about equally often, so only one Move in five
// would be an amendment, for all seven kinds together. This makes it three in five.
pub type Draw = move(Move) | amendment(Amendment)

pub fn moves_of(draws: [Draw]) -> List<Move> {
  draws.map(draw => match draw {
    :move(move) => move
    :amendment(amendment) => :amend(amendment)
  })
}

// A reference to articles also names those of the `others`, and may be written with the mark.
pub type Cite = paragraph(Pick) | articles(Pick, others: Picks, is_marked: Bool) | struck
pub type Picks = List<Pick> where it.size <= 2
pub type Cites = List<Cite> where it.size <= 3
pub type Article = List<Cites> where 1 <= it.size <= 3
