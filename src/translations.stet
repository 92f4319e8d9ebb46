// Filing the translations that are made from a revision, and finding those in doubt.
part of draft

// Those of the references that read like this in that numbering, in order.
pub spec fn Draft.reading_as(
  self,
  ids: [ReferenceId],
  cited: Citation,
  outline: Outline,
) -> [ReferenceId] {
  ids.filter(id => @targets.get(id) is some(target) and target.reads_as(cited, outline))
}

// Whether these are the citations of those references, in any order.
pub spec fn Draft.are_cited(
  self,
  ids: [ReferenceId],
  citations: [Citation],
  outline: Outline,
) -> Bool {
  every cited: Citation {
    citations.count_of(cited) == @reading_as(ids, cited, outline).size
  }
}

pub spec fn Draft.can_receive(self, translation: Translation) -> Bool {
  translation.language != @original
    and @revisions.get(translation.revision) is some(revision)
    and revision.outline.paragraph_at(translation.number) is some(paragraph)
    and revision.wordings.get(paragraph) is some(wording)
    and @texts.get(TextId { paragraph, wording, language: @original }) is some(filed)
    and @are_cited(filed.references, translation.passage.citations, revision.outline)
}

proof fn first_match_moves_ahead(
  draft: Draft,
  used: [ReferenceId],
  unused: [ReferenceId],
  at: Int,
  cited: Citation,
  outline: Outline,
) {
  require 0 <= at < unused.size
  require draft.reading_as([unused[at]], cited, outline).is_empty()
    or draft.reading_as(unused[..at], cited, outline).is_empty()

  claim draft.reading_as(used + [unused[at]], cited, outline)
      + draft.reading_as(unused.without(at), cited, outline)
    == draft.reading_as(used, cited, outline) + draft.reading_as(unused, cited, outline)
}

// A translation takes its references from the original, so that the two can never come to cite
// different places. It may cite them in another order.
fn Draft.translated_references(
  self,
  cited: [Citation],
  original: [ReferenceId],
  outline: Outline,
) -> List<ReferenceId> {
  claim if succeeds { is_permutation(result, original) }
  claim succeeds == @are_cited(original, cited, outline)
  claim if succeeds {
    result.size == cited.size and every at, id in result {
      id < @targets.size and @targets[id].reads_as(cited[at], outline)
    }
  }

  claim if succeeds {
    every any_cited: Citation {
      @reading_as(result, any_cited, outline) == @reading_as(original, any_cited, outline)
    }
  }

  var unused = copy original, references = List<ReferenceId>()
  for done, citation in cited {
    invariant is_permutation(references + unused, original)
    invariant references.size == done and every nth, id in references {
      id < @targets.size and @targets[id].reads_as(cited[nth], outline)
    }

    invariant @are_cited(references, cited[..done], outline)
    invariant every any_cited: Citation {
      @reading_as(references, any_cited, outline) + @reading_as(unused, any_cited, outline)
        == @reading_as(original, any_cited, outline)
    }

    at = unused.find_where(id => @targets[id].citation(outline) == citation)
      else fail Refusal.extra_reference(citation)
    prove every any_cited: Citation {
      @reading_as(references + [unused[at]], any_cited, outline)
          + @reading_as(unused.without(at), any_cited, outline)
        == @reading_as(references, any_cited, outline) + @reading_as(unused, any_cited, outline)
    } by {
      first_match_moves_ahead(self, references, unused, at, any_cited, outline)
    }

    references.push(unused.remove(at))
  }

  if unused.first() is some(left_out) {
    fail Refusal.missing_reference(@targets[left_out].citation(outline))
  }

  references
}

// Files a translation under the wording that it was made from, and returns where.
pub fn Draft.receive(edit self, translation: Translation) -> TextId {
  claim succeeds == (old self).can_receive(translation)
  claim if fails { identical(self, old self) }
  claim identical(self, Draft { ..old self, texts: @texts })
  claim if succeeds {
    @revisions.get(translation.revision) is some(revision)
      and revision.outline.names(translation.number, result.paragraph)
      and revision.wordings.get(result.paragraph) == result.wording
      and result.language == translation.language
      and @texts[result].made_from == translation.revision
  }

  // It has just the references of that wording in the original.
  claim if succeeds {
    is_permutation(
      @texts[result].references,
      @texts[TextId { ..result, language: @original }].references,
    )
  }

  // Each stands where the translator cited it, and two that read the same keep their order.
  claim if succeeds {
    outline = @revisions[translation.revision].outline
    @reads_as(result, translation.passage.citations, outline) and every cited: Citation {
      @reading_as(@texts[result].references, cited, outline)
        == @reading_as(@texts[TextId { ..result, language: @original }].references, cited, outline)
    }
  }

  // It changes no other text, whichever wording it translates.
  claim if succeeds {
    result.language != @original and every other: TextId {
      other == result or @texts.get(other) == (old @texts).get(other)
    }
  }

  // A translation of the present wording counts at once.
  claim if succeeds and result.wording == @wordings[result.paragraph] {
    @is_current(result.paragraph, result.language)
  }

  // One of an earlier wording makes nothing current, and displaces nothing that is.
  claim if succeeds and result.wording != @wordings[result.paragraph] {
    every id in 0..@wordings.size, language: Language {
      @texts.get(@present(id, language)) == (old @texts).get(@present(id, language))
    }
  }

  Translation { revision: name, number, language, passage } = translation
  if language == @original { fail Refusal.into_original }
  revision = @revisions.get(name) else fail Refusal.no_revision(name)
  paragraph = revision.outline.paragraph(number)
  text = TextId { paragraph, wording: revision.wordings[paragraph], language }
  original = @texts[TextId { ..text, language: @original }].references
  references = @translated_references(passage.citations, original, revision.outline)
  @texts[text] = Filed { references, made_from: name }
  text
}

spec fn Draft.read_alike(self, a: ReferenceId, b: ReferenceId, outline: Outline) -> Bool {
  @targets[a].citation(outline) == @targets[b].citation(outline)
}

// Whether the language has a current translation, two of whose references read the same in the
// revision that it was made from, and don't now. The translator may have meant them either way
// round.
pub fn Draft.is_in_doubt(self, paragraph: ParagraphId, language: Language) -> Bool {
  claim result
    == (@texts.get(@present(paragraph, language)) is some(filed)
      and filed.made_from is some(name)
      and any a in filed.references, b in filed.references {
        @read_alike(a, b, @revisions[name].outline) and not @read_alike(a, b, @outline)
      })

  claim if result { language != @original and @is_current(paragraph, language) }

  filed = @texts.get(@present(paragraph, language)) else return false
  revision = @revisions[filed.made_from else return false]
  if filed.references.size < 2 { return false }

  // Each is compared with the first that read as it did.
  var firsts = Map<Citation, ReferenceId>()
  for at, id in filed.references {
    invariant every then, first in firsts {
      filed.references.has(first) and @targets[first].citation(revision.outline) == then
    }

    invariant every done in filed.references[..at] {
      firsts.get(@targets[done].citation(revision.outline)) is some(first)
        and @read_alike(first, done, @outline)
    }

    first = firsts.get_or_insert(@targets[id].citation(revision.outline), id)
    if first != id and @targets[first].citation(@outline) != @targets[id].citation(@outline) {
      return true
    }
  }

  false
}
