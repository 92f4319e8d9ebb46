// What `text` and `flags` print for a generated session.
import ../language { Language }
import ../model/moves { Draw, moves_of }
import ../model/printing { predict_edition, predict_flags }
import ../model/session { model_after }
import ../report
import ./common { merger, replay }

test "each language is printed as the model predicts" (original: Language, draws: List<Draw>) {
  model = model_after(original, each([], merger) + moves_of(draws))
  (_, newer) = replay(model)
  for language in Language.all {
    expect report.edition(language, newer.edition(language)) == predict_edition(model, language)
  }
}

test "flags lists just what the model predicts" (original: Language, draws: List<Draw>) {
  model = model_after(original, each([], merger) + moves_of(draws))
  (_, newer) = replay(model)
  expect report.flags(newer.draft) == predict_flags(model)
}

// This goes by what each translator meant, and not by the model's rule for the warning.
test "a current translation reads as it was meant, or both text and flags warn of it" (
  original: Language,
  draws: List<Draw>,
) {
  model = model_after(original, merger + moves_of(draws))
  (_, newer) = replay(model)
  flags = report.flags(newer.draft).lines()
  for language in Language.all {
    lines = report.edition(language, newer.edition(language)).lines()
    for place in model.paper.places() {
      version = model.latest(place, language) else continue
      if version.of != model.paper.at(place) { continue }
      number = place.number()
      if lines.has("  {number} {model.paper.translated(version, version.meant)}") { continue }

      expect lines.any(line => line.starts_with("  {number} [CHECK REFERENCES] "))
      expect flags.any(line => {
        line.strip_prefix("{number}: check the order of references in ") is some(codes)
          and codes.contains(language.name)
      })
    }
  }
}
