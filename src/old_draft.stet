// The older module's own numbering, references and flags. old_draft.py answers the port.
import ./passage { Number, Ordinal }
import ./treaty { Converted }

pub data OldText { number: Number, text: Text, is_outdated: Bool }

pub foreign type OldDraft

pub port OldDrafts {
  OldDraft.open(original: Str) -> OldDraft
  OldDraft.insert_articles(edit self, first: Ordinal, articles: [List<Text>])
  OldDraft.insert_paragraph(edit self, number: Number, text: Str)
  OldDraft.reword(edit self, number: Number, text: Str)
  OldDraft.split(edit self, number: Number)
  OldDraft.merge(edit self, article: Ordinal)
  OldDraft.strike_article(edit self, article: Ordinal)
  OldDraft.strike_paragraph(edit self, number: Number)
  OldDraft.file_translation(edit self, language: Str, number: Number, text: Str)
  OldDraft.texts(self, language: Str) readonly -> List<OldText>
}

// The older module checks nothing, so give it only steps that the Treaty has returned.
pub fn OldDraft.apply(edit self, step: Converted) {
  match step {
    :amend(:insert_articles(first, articles)) =>
      @insert_articles(first, articles.map(article => article.map(passage => "{passage}")))
    :amend(:insert_paragraph(number, passage)) => @insert_paragraph(number, "{passage}")
    :amend(:reword(number, passage)) => @reword(number, "{passage}")
    :amend(:split(number)) => @split(number)
    :amend(:merge(article)) => @merge(article)
    :amend(:strike_article(article)) => @strike_article(article)
    :amend(:strike_paragraph(number)) => @strike_paragraph(number)

    // It knows nothing of revisions, so a translation goes under the number that it bears.
    :circulate(_) => {}
    :receive(translation) =>
      @file_translation(translation.language.name, translation.number, "{translation.passage}")
  }
}
