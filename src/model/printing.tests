// What the model predicts that `text` and `flags` print.
import ../language { Language }
import ./model { Model }

table heading(language: Language) -> Str {
  :ar        => "المادة N"
  :en or :fr => "Article N"
  :es        => "Artículo N"
  :ru        => "Статья N"
  :zh        => "第N条"
}

pub fn predict_edition(model: Model, language: Language) -> Text {
  var articles = List<Text>()
  for place in model.paper.places() {
    text = match model.entry(place, language) {
      some(entry) if entry.is_outdated => "[OUTDATED] {entry.text}"
      some(entry) if entry.is_in_doubt => "[CHECK REFERENCES] {entry.text}"
      some(entry) => entry.text
      none => "[NOT TRANSLATED]"
    }

    if place.index == 0 {
      articles.push(heading(language).replace("N", "{place.article + 1}") + "\n")
    }

    articles[place.article].add("  {place.number()} {text}\n")
  }

  articles.join("\n")
}

pub fn predict_flags(model: Model) -> Text {
  var output = ""
  for place in model.paper.places() {
    number = place.number()
    for at, reference in model.paper.references[model.paper.at(place).wording] {
      reading = model.paper.reading(reference)
      if reading.contains("struck") {
        extent = if reading == `{struck}` { "" } else { "partly " }
        output.add("{number}: reference {at + 1} is {extent}to deleted text\n")
      }

      named = model.paper.named(reference).flat_map(article => model.paper.articles[article - 1])
      if reference.is_article and named.size > model.paper.covered(reference).size {
        output.add("{number}: reference {at + 1} takes in other text after a merger\n")
      }
    }

    var in_doubt = List<Text>(), outdated = List<Text>(), missing = List<Text>()
    for language in Language.all {
      match model.entry(place, language) {
        some(entry) if entry.is_outdated => outdated.push(language.name)
        some(entry) => if entry.is_in_doubt { in_doubt.push(language.name) }
        none => missing.push(language.name)
      }
    }

    if in_doubt.size > 0 {
      output.add("{number}: check the order of references in {in_doubt.join(", ")}\n")
    }

    if outdated.size > 0 { output.add("{number}: outdated in {outdated.join(", ")}\n") }
    if missing.size > 0 {
      output.add("{number}: not translated into {missing.join(", ")}\n")
    }
  }

  output
}
