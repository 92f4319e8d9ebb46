// What the commands print.
import ./comparison { Difference }
import ./draft { Draft }
import ./language { Language }
import ./passage { Ordinal, Warning }
import ./record { Step }
import ./reference { Flaw }
import ./treaty { Row }

fn heading(language: Language, article: Ordinal) -> Text {
  match language {
    :ar => "المادة {article}"
    :en | :fr => "Article {article}"
    :es => "Artículo {article}"
    :ru => "Статья {article}"
    :zh => "第{article}条"
  }
}

// A paragraph that has no translation keeps its place, so every language shows the same numbers.
pub fn edition(language: Language, rows: [Row]) -> Text {
  var output = ""
  for row in rows {
    if row.number.paragraph == 1 {
      if not output.is_empty() { output.add("\n") }
      output.add("{heading(language, row.number.article)}\n")
    }

    output.add(match row.content {
      :current(passage) if row.is_in_doubt => "  {row.number} {Warning.in_doubt.label} {passage}\n"
      :current(passage) => "  {row.number} {passage}\n"
      :outdated(passage) => "  {row.number} {Warning.outdated.label} {passage}\n"
      :missing => "  {row.number} {Warning.missing.label}\n"
    })
  }

  output
}

fn codes(languages: [Language]) -> Text { languages.map(language => language.name).join(", ") }

table describe_flaw(flaw: Flaw) -> Str {
  :deleted        => "is to deleted text"
  :partly_deleted => "is partly to deleted text"
  :other_text     => "takes in other text after a merger"
}

// Lists what still needs a drafter or a translator. A current translation has its original's
// references, so just the original's are listed.
pub fn flags(draft: Draft) -> Text {
  var output = ""
  for at, number in draft.outline.numbers() {
    id = draft.outline.order[at]
    for nth, flaws in draft.flaws(id) {
      for flaw in flaws {
        output.add("{number}: reference {nth + 1} {describe_flaw(flaw)}\n")
      }
    }

    in_doubt = Language.all.filter(language => draft.is_in_doubt(id, language))
    outdated = Language.all.filter(language => draft.standing(id, language) is :outdated(_))
    missing = Language.all.filter(language => draft.standing(id, language) is :missing)
    if not in_doubt.is_empty() {
      output.add("{number}: check the order of references in {codes(in_doubt)}\n")
    }

    if not outdated.is_empty() { output.add("{number}: outdated in {codes(outdated)}\n") }
    if not missing.is_empty() {
      output.add("{number}: not translated into {codes(missing)}\n")
    }
  }

  output
}

fn describe(difference: Difference) -> Text {
  what = match difference.disagreement {
    :only_old_current => "current only in the old module"
    :only_new_current => "current only in the new one"
    :other_words => "each has a different text as current"
    :stray => "only the old module has this number"
    :reference(nth, older, newer) =>
      "reference {nth} is {older} in the old module, and {newer} in the new one"
  }

  "{difference.number} {difference.language}: {what}"
}

// Lists the references and then the translations, or nothing if there are no differences.
pub fn comparison(differences: [Difference]) -> Text {
  references = differences.filter(difference => difference.disagreement is :reference(_, _, _))
  others = differences.filter(difference => difference.disagreement is not :reference(_, _, _))
  section("References that point to different places", references)
    + section("Translations that only one considers current", others)
}

pub fn arisen(step: Step, differences: [Difference]) -> Text {
  section("After line {step.line}, {step.heading}", differences)
}

fn section(title: Str, differences: [Difference]) -> Text {
  if differences.is_empty() { return "" }
  "{title}:\n" + differences.map(difference => "  {describe(difference)}\n").join("")
}
