// Putting a paragraph back to the text that it had in a circulated revision.
part of draft

// Returns the text that the restoration goes back to.
pub fn Draft.text_to_restore(self, restoration: Restoration) -> TextId {
  Restoration { number, source: name, against } = restoration
  then = match against {
    some(other) => @revisions.get(other) else fail Refusal.no_revision(other)
    none => @as_revision()
  }

  paragraph = then.outline.paragraph(number)
  source = @revisions.get(name) else fail Refusal.no_revision(name)
  if source.position > then.position { fail Refusal.no_revision(name) }
  if not source.outline.order.has(paragraph) { fail Refusal.not_in_revision(number, name) }

  wording = source.wordings[paragraph]
  if wording == then.wordings[paragraph] { fail Refusal.unchanged_since(number, name) }

  // This comes last, so that a mistake is never called overtaken.
  _ = conversion.untouched(number, then, @outline, @wordings)
  TextId { paragraph, wording, language: @original }
}

// Makes an earlier text its paragraph's next wording, and returns that paragraph's number.
pub fn Draft.restore(edit self, earlier: TextId) -> Number {
  number = @outline.number_of(earlier.paragraph) else panic("the paragraph stands")

  // Its references have followed every step since. Reading them from their numbers wouldn't do, as
  // those can't cite just one part of a merged article.
  targets = @texts[earlier].references.map(id => @targets[id])
  @adopt(NewWording { paragraph: earlier.paragraph, targets })
  number
}
