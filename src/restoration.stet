// Putting a paragraph back to the text that it had in a circulated revision.
part of draft

// A rewording's text makes no difference to whether it's overtaken, or to what it leaves alone.
spec fn rewording_of(number: Number) -> Amendment {
  :reword(number, Passage { words: [""], citations: [] })
}

// Whether the revision had the paragraph that has this number, and in another wording.
spec fn Revision.words_otherwise(self, number: Number, outline: Outline, wordings: [Size]) -> Bool {
  outline.paragraph_at(number) is some(id)
    and @outline.order.has(id)
    and @wordings.get(id) != wordings.get(id)
}

// Returns the text that the restoration goes back to.
pub fn Draft.text_to_restore(self, restoration: Restoration, against: Text?) -> TextId {
  claim succeeds == @can_make(:restore(restoration), against)

  // A mistake is never called overtaken, and a clash always is.
  claim if fails {
    (fails Overtaken) == @is_sound(:restore(restoration), against)
  }

  // It's the text that the source had for the very paragraph that was named, which still stands.
  claim if succeeds {
    result.language == @original
      and @revisions[restoration.source].wordings.get(result.paragraph) == result.wording
      and @outline.order.has(result.paragraph)
      and match against {
        some(name) => @revisions[name].outline.names(restoration.number, result.paragraph)
        none => @outline.names(restoration.number, result.paragraph)
      }
  }

  // No wording is replaced unless the delegates had it in front of them.
  claim if succeeds and against is some(name) {
    @revisions[name].wordings.get(result.paragraph) == @wordings[result.paragraph]
  }

  Restoration { number, source: name } = restoration
  then = match against {
    some(other) => @revisions.get(other) else fail Refusal.no_revision(other)
    none => @as_revision()
  }

  paragraph = then.outline.paragraph(number)
  source = @revisions.get(name) else fail Refusal.no_revision(name)
  if source.position > then.position { fail Refusal.no_revision(name) }
  if not source.outline.order.has(paragraph) { fail Refusal.not_in_revision(number, name) }

  wording = source.wordings[paragraph]
  if wording == then.wordings[paragraph] { fail Refusal.unchanged_since(number, name) }

  // This comes last, so that a mistake is never called overtaken.
  _ = placement.untouched(number, then, @outline, @wordings)
  TextId { paragraph, wording, language: @original }
}

// Makes an earlier text its paragraph's next wording, and returns that paragraph's number.
pub fn Draft.restore(edit self, earlier: TextId) -> Number {
  claim @outline.names(result, earlier.paragraph)
  claim @is_amended_by(rewording_of(result), old self)

  // The new wording has that text's references, one for one and in order, marks and all.
  claim (old @texts).get(earlier) is some(was)
    and @texts.get(@present(earlier.paragraph, @original)) is some(now)
    and now.references.size == was.references.size
    and every at, id in now.references { @targets[id] == (old @targets)[was.references[at]] }

  // No number, revision or earlier reference changes, and no other paragraph does in any language.
  claim @outline == old @outline and identical(@revisions, old @revisions)
  claim (old @targets).is_prefix_of(@targets)
  claim every text: TextId {
    text.paragraph == earlier.paragraph
      or (@texts.get(text) == (old @texts).get(text)
        and @wordings.get(text.paragraph) == (old @wordings).get(text.paragraph))
  }

  number = @outline.number_of(earlier.paragraph) else panic("the paragraph stands")

  // Its references have followed every step since. Reading them from their numbers wouldn't do, as
  // those can't cite just one part of a merged article.
  targets = @texts[earlier].references.map(id => @targets[id])
  @adopt(NewWording { paragraph: earlier.paragraph, targets })
  @vacated = none
  number
}
