// What delegates can do to the draft. An amendment's own number is read in the draft as it stood
// before, and the references in its text are read in the draft as it stands after.
import ./language { Language }
import ./passage { Number, Ordinal, Passage }

pub type Article = List<Passage> where it.size >= 1
pub type LaterArticle = Ordinal where it >= 2

pub type Amendment =
  | insert_articles(first: Ordinal, articles: List<Article>)
  | insert_paragraph(Number, Passage)
  | reword(Number, Passage)
  | split(Number)        // a new article begins at this paragraph
  | merge(LaterArticle)  // into the article before it
  | strike_article(Ordinal)
  | strike_paragraph(Number)

pub spec fn Amendment.strikes(self) -> Bool { self is :strike_article(_) | :strike_paragraph(_) }

// Returns each text that the amendment brings, with the number that it has afterwards.
pub fn Amendment.new_texts(self) -> List<(Number, Passage)> {
  match self {
    :insert_articles(first, articles) => {
      var texts = List<(Number, Passage)>()
      for offset, article in articles {
        for at, passage in article {
          texts.push((Number { article: first + offset, paragraph: at + 1 }, passage))
        }
      }

      texts
    }
    :insert_paragraph(number, passage) | :reword(number, passage) => [(number, passage)]
    :split(_) | :merge(_) | :strike_article(_) | :strike_paragraph(_) => []
  }
}

// A translator works from a circulated revision, so the number and the references are that
// revision's, whatever has happened to the draft since.
pub data Translation { revision: Text, number: Number, language: Language, passage: Passage }
