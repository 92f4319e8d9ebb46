// Giving a paragraph a new wording, which an amendment or a restoration may do.
part of draft

data NewWording { paragraph: ParagraphId, targets: List<Target> }

spec fn NewWording.means(self, passage: Passage, outline: Outline) -> Bool {
  @targets.size == passage.citations.size and every at, target in @targets {
    target.means(passage.citations[at], outline) and target.reads_as(passage.citations[at], outline)
  }
}

fn NewWording.of(number: Number, passage: Passage, outline: Outline) -> NewWording {
  claim succeeds
    == (outline.has(number)
      and every cited in passage.citations { reference.exists(cited, outline) })
  claim if succeeds { result.means(passage, outline) }
  claim if succeeds {
    outline.names(number, result.paragraph)
      and every target in result.targets { target.fits(outline) }
  }

  paragraph = outline.paragraph(number)
  var targets = List<Target>()
  for citation in passage.citations {
    target = Target.of(citation, outline) catch _ {
      fail Refusal.unknown_reference(number, citation)
    }

    targets.push(target)
  }

  NewWording { paragraph, targets }
}

fn NewWording.all_of(texts: [(Number, Passage)], outline: Outline) -> List<NewWording> {
  claim succeeds == every (number, passage) in texts {
    outline.has(number) and every cited in passage.citations { reference.exists(cited, outline) }
  }

  claim if succeeds {
    result.size == texts.size and every at, (number, passage) in texts {
      outline.names(number, result[at].paragraph) and result[at].means(passage, outline)
    }
  }

  claim if succeeds {
    every new in result, target in new.targets { target.fits(outline) }
  }

  var wordings = List<NewWording>()
  for (number, passage) in texts { wordings.push(NewWording.of(number, passage, outline)) }
  wordings
}

// The original's text of the paragraph's present wording, or none if it has no wording yet.
spec fn Draft.present_original(self, paragraph: ParagraphId) -> Filed? {
  @texts.get(TextId { paragraph, wording: try @wordings.get(paragraph), language: @original })
}

// Whether the paragraph's present wording refers to just what the passage cites, in its order.
pub spec fn Draft.is_worded_as(self, paragraph: ParagraphId, passage: Passage) -> Bool {
  opaque
  @present_original(paragraph) is some(filed)
    and filed.references.size == passage.citations.size
    and every at, id in filed.references {
      @targets[id].means(passage.citations[at], @outline)
        and @targets[id].reads_as(passage.citations[at], @outline)
    }
}

fn Draft.adopt(edit self, take new: NewWording) {
  proved require every target in new.targets { target.fits(@outline) }

  claim @outline == old @outline and @targets == old @targets + new.targets
  claim new.paragraph < @wordings.size
    and @wordings == (old @wordings).with_item_at(new.paragraph, old @wordings[new.paragraph] + 1)
  claim every text: TextId {
    if text == @present(new.paragraph, @original) {
      @texts.get(text) is some(filed)
        and filed.references.size == new.targets.size
        and every at, id in filed.references { id == old @targets.size + at }
    } else {
      @texts.get(text) == (old @texts).get(text)
    }
  }

  claim every language: Language {
    @is_current(new.paragraph, language) == (language == @original)
  }

  claim every _, revision in @revisions {
    revision.wordings.get(new.paragraph) != @wordings[new.paragraph]
  }

  @wordings[new.paragraph] += 1
  @texts[@present(new.paragraph, @original)] = Filed {
    references: List.filled_by(new.targets.size, at => @targets.size + at),
    made_from: none,
  }

  @targets.append(new.targets)
}

// Whether this is its paragraph's present wording.
spec fn Draft.has_adopted(self, new: NewWording) -> Bool {
  @present_original(new.paragraph) is some(filed)
    and filed.references.size == new.targets.size
    and every at, id in filed.references { @targets[id] == new.targets[at] }
}

fn Draft.adopt_all(edit self, take wordings: List<NewWording>) {
  proved require every new in wordings, target in new.targets { target.fits(@outline) }
  proved require every i, a in wordings, j, b in wordings { i == j or a.paragraph != b.paragraph }

  claim every new in old wordings { @has_adopted(new) }
  claim @outline == old @outline and (old @targets).is_prefix_of(@targets)
  claim every text, filed in old @texts { @texts.get(text) == filed }
  claim every text, _ in @texts { text.language == @original or (old @texts).has(text) }
  claim every id, wording in old @wordings {
    @wordings[id] == wording or any new in old wordings { new.paragraph == id }
  }

  claim every text, _ in @texts {
    (old @texts).has(text) or text.wording > (old @wordings)[text.paragraph]
  }

  claim every new in old wordings { @wordings[new.paragraph] > (old @wordings)[new.paragraph] }

  for new in take wordings { @adopt(new) }
}
