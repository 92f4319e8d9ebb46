// Replays the record of a treaty's draft, and reports on the result.
import cli
import io
import system
import ./comparison { DamagedText, Difference }
import ./placement { Overtaken }
import ./draft { Refusal }
import ./language { Language }
import ./old_draft { OldDraft }
import ./outline { Misplaced }
import ./record { BadLine, Record, Step }
import ./report
import ./treaty { Converted, LostText, Treaty }

// Follows a treaty's six parallel texts through the amendments in a record.
type Command =
  | compare(record: cli.File, CompareOptions)  // list where the old module and the new one disagree
  | text(language: Language, record: cli.File)  // print the amended draft in one language
  | flags(record: cli.File)  // list references to deleted or other text, and translations due

data CompareOptions {
  each_step: Bool,  // also compare after each step, and say where each difference arose
}

Command is cli.Cli
CompareOptions is cli.Cli { each_step as "--each-step" }

fn read_record(file: cli.File) -> Record { Record.parse(io.read_text(file.path())) }

fn apply(edit amended: Treaty, step: Step) -> Converted {
  amended.apply(step.event) catch e {
    message = match e {
      Misplaced(reason) => "{reason}"
      Refusal(reason) => "{reason}"
      Overtaken(reason) => "{reason}"
      LostText(lost) => fail lost  // The record isn't at fault.
    }

    fail BadLine { line: step.line, message }
  }
}

fn replay(file: cli.File) -> Treaty {
  record = read_record(file)
  var amended = Treaty.new(record.original)
  for step in record.steps { _ = apply(edit amended, step) }
  amended
}

// `has_findings` makes the command exit with 1, as diff does.
data Outcome { output: Text, has_findings: Bool = false }

fn compare(file: cli.File, options: CompareOptions) -> Outcome {
  record = read_record(file)
  var older = OldDraft.open(record.original.name), newer = Treaty.new(record.original)
  var history = "", before = List<Difference>()
  for step in record.steps {
    older.apply(apply(edit newer, step))
    if options.each_step {
      after = comparison.differences(older, newer)
      history.add(report.arisen(step, comparison.arisen(before, after)))
      before = after
    }
  }

  output = history + report.comparison(comparison.differences(older, newer))
  Outcome { output, has_findings: not output.is_empty() }
}

fn run(command: Command) -> Outcome {
  match command {
    :compare(file, options) => compare(file, options)
    :text(language, file) => Outcome {
      output: report.edition(language, replay(file).edition(language)),
    }
    :flags(file) => {
      output = report.flags(replay(file).draft)
      Outcome { output, has_findings: not output.is_empty() }
    }
  }
}

fn complain(exit_code: u8, message: Str) -> u8 {
  io.report(exit_code, "amendments: {system.unquoted_line(message)}")
}

fn main() -> u8 {
  command = cli.read<Command>("amendments") catch e { return cli.report(e) }
  outcome = run(command) catch e {
    return match e {
      io.Error(reason) => complain(2, "{reason}")
      BadLine(bad) => complain(2, "line {bad.line}: {bad.message}")
      DamagedText(text) => complain(3, "the old module damaged {text.number}, in {text.language}")
      LostText(lost) => complain(3, "the text store lost {lost.key}, in {lost.language}")
    }
  }

  io.write_stdout(outcome.output) catch e { return complain(3, "the output is incomplete: {e}") }
  if outcome.has_findings { 1 } else { 0 }
}
