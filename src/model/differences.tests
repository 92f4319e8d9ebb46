// What the model predicts that `compare` prints.
import ../helpers { plain_steps }
import ../language { Language }
import ../old_draft { OldDraft }
import ./model { Entry, Model }
import ./moves { Move }
import ./paper { Place }
import ./session { history, model_after }

// A line of `compare`. It's the same difference for as long as it has the same `subject`.
data Listed { number: (Int, Int), subject: Text, is_reference: Bool = false, line: Text }

// Cuts a text at its braces, so that every second piece is a reference.
fn pieces(text: Str) -> List<Text> { text.replace("}", "\{").split('{').map(piece => copy piece) }

fn words_of(entry: Entry) -> List<Text> { pieces(entry.text).chunks(2).map(pair => pair[0]) }

fn readings_of(entry: Entry) -> List<Text> {
  pieces(entry.text)[1..].chunks(2).map(pair => "\{{pair[0]}}")
}

// Returns what's said of one paragraph in one language, by the reference that it's about, if any.
fn complaints(older: Entry?, newer: Entry?) -> List<(Int?, Text)> {
  var found = List<(Int?, Text)>()
  is_old_current = older?.is_outdated == false
  is_new_current = newer?.is_outdated == false
  if is_old_current and not is_new_current { found.push((none, "current only in the old module")) }
  if is_new_current and not is_old_current { found.push((none, "current only in the new one")) }

  (some(a), some(b)) = (older, newer) else return found
  if words_of(a) == words_of(b) {
    for at, reading in readings_of(a) {
      other = readings_of(b)[at]
      if reading == other { continue }
      found.push(
        (at, "reference {at + 1} is {reading} in the old module, and {other} in the new one")
      )
    }
  } else if is_old_current and is_new_current {
    found.push((none, "each has a different text as current"))
  }

  found
}

fn differences(model: Model, older: OldDraft) -> List<Listed> {
  var listed = List<Listed>()
  for language in Language.all {
    held = Map.of(
      older.texts(language.name),
      text => (
        (Int(text.number.article), Int(text.number.paragraph)),
        Entry { text: text.text, is_outdated: text.is_outdated },
      ),
    )

    for place in model.paper.places() {
      number = (place.article + 1, place.index + 1)
      for (reference, complaint) in complaints(held.get(number), model.entry(place, language)) {
        listed.push(Listed {
          number,
          subject: "paragraph {model.paper.at(place).name} {language.name} {reference else -1}",
          is_reference: reference is not none,
          line: "  {place.number()} {language.name}: {complaint}\n",
        })
      }
    }

    for (article, paragraph), _ in held {
      if model.paper.places().has(Place { article: article - 1, index: paragraph - 1 }) { continue }
      line = "  {article}.{paragraph} {language.name}: only the old module has this number\n"
      listed.push(Listed { number: (article, paragraph), subject: line, line })
    }
  }

  listed.sorted_by(difference => difference.number)
}

fn titled(title: Str, listed: [Listed]) -> Text {
  if listed.is_empty() { "" } else { "{title}:\n" + listed.map(found => found.line).join("") }
}

// A record, what `compare` prints for it, and what `--each-step` prints before that.
pub data Prediction { record: Text, at_end: Text, at_each_step: Text }

// What the older module holds is an input here. It comes from the real Python.
pub fn predict_comparison(original: Language, moves: [Move]) -> Prediction {
  whole = model_after(original, moves)
  record = whole.record()
  steps = plain_steps(whole.converted_record())
  var older = OldDraft.open(original.name), listed = List<Listed>(), at_each_step = ""
  for at, model in history(original, moves) {
    older.apply(steps[at])
    known = listed.map(found => found.subject)
    listed = differences(model, older)

    step = model.steps[at].entered
    line = model.record().count("\n") + 1 - step.count("\n")
    title = "After line {line}, {step.cut('\n').0.cut(':').0}"
    at_each_step.add(titled(title, listed.filter(found => not known.has(found.subject))))
  }

  at_end = titled(
    "References that point to different places",
    listed.filter(found => found.is_reference),
  )
    + titled(
      "Translations that only one considers current",
      listed.filter(found => not found.is_reference),
    )
  Prediction { record, at_end, at_each_step }
}
