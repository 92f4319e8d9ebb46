// What delegates can do to the draft. An amendment's own number is read in the draft as it stood
// before, and the references in its text are read in the draft as it stands after.
import ./language { Language }
import ./passage { Number, Ordinal, Passage }

pub type Article = List<Passage> where it.size >= 1
pub type LaterArticle = Ordinal where it >= 2

pub type Amendment =
  | insert_articles(first: Ordinal, articles: List<Article>)
  | insert_paragraph(Number, Passage)
  | reword(Number, Passage)
  | split(Number)        // a new article begins at this paragraph
  | merge(LaterArticle)  // into the article before it
  | strike_article(Ordinal)
  | strike_paragraph(Number)

pub spec fn Amendment.strikes(self) -> Bool { self is :strike_article(_) | :strike_paragraph(_) }

pub spec fn Amendment.strikes_out(self, number: Number) -> Bool {
  self == :strike_paragraph(number) or self == :strike_article(number.article)
}

pub spec fn paragraph_count(articles: [Article]) -> Int { articles.sum(article => article.size) }

// How many paragraphs the amendment adds.
pub spec fn Amendment.added_count(self) -> Int {
  match self {
    :insert_articles(_, articles) => paragraph_count(articles)
    :insert_paragraph(_, _) => 1
    :reword(_, _) | :split(_) | :merge(_) | :strike_article(_) | :strike_paragraph(_) => 0
  }
}

// The text that the amendment brings for this number, if any.
pub spec fn Amendment.text_for(self, number: Number) -> Passage? {
  match self {
    :insert_articles(first, articles) =>
      (try articles.get(number.article - first)).get(number.paragraph - 1)
    :insert_paragraph(at, passage) | :reword(at, passage) => if at == number {
      passage
    } else {
      none
    }
    :split(_) | :merge(_) | :strike_article(_) | :strike_paragraph(_) => none
  }
}

// Whether the two are of one kind and bring the same texts, wherever they put them.
pub spec fn Amendment.has_texts_of(self, other: Amendment) -> Bool {
  match (self, other) {
    (:insert_articles(_, a), :insert_articles(_, b)) => a == b
    (:insert_paragraph(_, a), :insert_paragraph(_, b)) | (:reword(_, a), :reword(_, b)) => a == b
    (:split(_), :split(_)) | (:merge(_), :merge(_)) => true
    (:strike_article(_), :strike_article(_)) | (:strike_paragraph(_), :strike_paragraph(_)) => true
    else => false
  }
}

// Whether the two are the same but for what their texts say.
pub spec fn Amendment.acts_like(self, other: Amendment) -> Bool {
  match (self, other) {
    (:insert_articles(a, these), :insert_articles(b, those)) => a == b
      and these.size == those.size
      and every at, article in these { article.size == those[at].size }
    (:insert_paragraph(a, _), :insert_paragraph(b, _)) | (:reword(a, _), :reword(b, _)) => a == b
    else => self == other
  }
}

// Where this amendment puts the text that another like it, made elsewhere, has at this number.
pub spec fn Amendment.counterpart(self, number: Number, other: Amendment) -> Number? {
  match (self, other) {
    (:insert_articles(a, _), :insert_articles(b, _)) => Number {
      ..number,
      article: try Ordinal.of(number.article - b + a),
    }
    (:insert_paragraph(at, _) | :reword(at, _), _) => at
    else => none
  }
}

// Returns each text that the amendment brings, with the number that it has afterwards.
pub fn Amendment.new_texts(self) -> List<(Number, Passage)> {
  claim every i, (a, _) in result, j, (b, _) in result { i == j or a != b }
  claim every (number, passage) in result { @text_for(number) == passage }
  claim every number: Number {
    if @text_for(number) is not none {
      any (listed, _) in result { listed == number }
    }
  }

  match self {
    :insert_articles(first, articles) => {
      var texts = List<(Number, Passage)>()
      for offset, article in articles {
        for at, passage in article {
          invariant every (number, _) in texts {
            number.article < first + offset
              or (number.article == first + offset and number.paragraph <= at)
          }

          invariant every number: Number {
            if @text_for(number) is not none
                and (number.article < first + offset
                  or (number.article == first + offset and number.paragraph <= at)) {
              any (listed, _) in texts { listed == number }
            }
          }

          texts.push((Number { article: first + offset, paragraph: at + 1 }, passage))
        }
      }

      texts
    }
    :insert_paragraph(number, passage) | :reword(number, passage) => [(number, passage)]
    :split(_) | :merge(_) | :strike_article(_) | :strike_paragraph(_) => []
  }
}

// Gives a paragraph the text that it had in the `source` revision. Once that text has been found,
// it's a rewording.
pub data Restoration { number: Number, source: Text }

// What can be entered either in today's numbers, or against a circulated revision and in its
// numbers.
pub type Proposal = amend(Amendment) | restore(Restoration)

// A translator works from a circulated revision, so the number and the references are that
// revision's, whatever has happened to the draft since.
pub data Translation { revision: Text, number: Number, language: Language, passage: Passage }
