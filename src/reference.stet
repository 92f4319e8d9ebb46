// What a reference means. Its numbers are read once, when it's written, and from then on it holds
// identities, so renumbering has nothing to update.
import ./outline { Outline, ParagraphId }
import ./passage { Citation, Ordinal }

pub type Target =
  | paragraph(ParagraphId)
  | articles(List<ParagraphId>)  // the paragraphs that they had when the reference was written

pub fn Target.of(citation: Citation, outline: Outline) -> Target {
  claim if citation is :paragraph(number) {
    if outline.has(number) {
      succeeds and result is :paragraph(id) and outline.names(number, id)
    } else {
      fails
    }
  }

  match citation {
    :paragraph(number) => :paragraph(outline.paragraph(number))
    :articles(articles) => {
      var ids = List<ParagraphId>()
      for article in articles { ids.extend(outline.article(article)) }
      :articles(ids)
    }
    :struck => :articles([])
  }
}

// Whether all the text that was referred to has been struck out.
pub spec fn Target.is_deleted(self, outline: Outline) -> Bool {
  match self {
    :paragraph(id) => not outline.order.has(id)
    :articles(ids) => every id in ids { not outline.order.has(id) }
  }
}

// Returns how the reference reads in this numbering.
pub fn Target.citation(self, outline: Outline) -> Citation {
  claim (result is :struck) == @is_deleted(outline)
  claim if self is :paragraph(id) and outline.order.has(id) {
    result is :paragraph(number) and outline.names(number, id)
  }

  match self {
    :paragraph(id) => :paragraph(outline.number_of(id) else return :struck)
    :articles(ids) => {
      articles = articles_holding(ids, outline)
      if articles.is_empty() { :struck } else { :articles(articles) }
    }
  }
}

// The articles come out in order, because no amendment reorders paragraphs.
fn articles_holding(ids: [ParagraphId], outline: Outline) -> List<Ordinal> {
  claim result.is_empty() == every id in ids { not outline.order.has(id) }

  var articles = List<Ordinal>()
  for id in ids {
    number = outline.number_of(id) else continue
    if articles.last() != number.article { articles.push(number.article) }
  }

  articles
}
