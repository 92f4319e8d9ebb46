// What the commands print.
import ./language { Language }
import ./passage { Ordinal }
import ./treaty { Row }

fn heading(language: Language, article: Ordinal) -> Text {
  match language {
    :ar => "المادة {article}"
    :en | :fr => "Article {article}"
    :es => "Artículo {article}"
    :ru => "Статья {article}"
    :zh => "第{article}条"
  }
}

// A paragraph that has no translation keeps its place, so every language shows the same numbers.
pub fn edition(language: Language, rows: [Row]) -> Text {
  var output = ""
  for row in rows {
    if row.number.paragraph == 1 {
      if not output.is_empty() { output.add("\n") }
      output.add("{heading(language, row.number.article)}\n")
    }

    output.add(match row.content {
      :current(passage) => "  {row.number} {passage}\n"
      :outdated(passage) => "  {row.number} [OUTDATED] {passage}\n"
      :missing => "  {row.number} [NOT TRANSLATED]\n"
    })
  }

  output
}
