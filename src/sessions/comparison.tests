// What `compare` finds and prints for a generated session.
import server/scenarios { CommandResult }
import ../comparison
import ../language { Language }
import ../main { run_on, with_tool }
import ../model/differences { predict_comparison }
import ../model/moves { Draw, moves_of }
import ../model/printing { predict_edition }
import ../model/session { model_after }
import ./common { merger, replay }

// Each wording has its own words, so two lines are the same just if their texts and flags are.
test "a paragraph is listed just when the old module differs from the model" (
  original: Language,
  draws: List<Draw>,
) {
  model = model_after(original, each([], merger) + moves_of(draws))
  (older, newer) = replay(model)
  for language in Language.all {
    old_lines = older.texts(language.name)
      .map(text => "  {text.number} {if text.is_outdated { "[OUTDATED] " } else { "" }}{text.text}")
    new_lines = predict_edition(model, language)
      .lines()
      .filter(line => line.starts_with(" ") and not line.ends_with("]"))
      .map(line => line.replace("[CHECK REFERENCES] ", ""))
    unshared = old_lines.filter(line => not new_lines.has(line))
      + new_lines.filter(line => not old_lines.has(line))

    // An outdated line only matters if the other side has the same words.
    expected = unshared
      .filter(
        line => not line.contains("[OUTDATED]")
          or unshared.count(other => other.cut('{').0 == line.cut('{').0) > 1
      )
      .map(line => "{line.trim().cut(' ').0}")
    listed = comparison.differences(older, newer).filter(found => found.language == language)
    expect Set.of(listed.map(found => "{found.number}")) == Set.of(expected)
  }
}

// Each step compares all six languages, so long sessions are left to the other tests.
type Draws = List<Draw> where it.size <= 40

test "compare prints what the model predicts, at the end and at each step" (
  original: Language,
  draws: Draws,
) with scenarios {
  set_time_limit(120s)
  predicted = predict_comparison(original, moves_of(draws))
  with_tool(() => {
    for (command, stdout) in [
      ("compare", predicted.at_end),
      ("compare --each-step", predicted.at_each_step + predicted.at_end),
    ] {
      expect run_on(command, predicted.record)
        == CommandResult { exit_code: if stdout.is_empty() { 0 } else { 1 }, stdout }
    }
  })
}
