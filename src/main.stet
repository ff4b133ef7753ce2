// pinmark SHEET RECORDING
//
// Only this module reads and writes. The rest of the program takes bytes and returns text.
import cli
import io
import system
import ./feedback
import ./sheets { Sheet }
import ./submissions { Submission }

// Marks the timing in a value change dump against an exercise sheet. Exits with 0 if every
// requirement is met, 1 if not, 2 if an input can't be used, and 3 if output can't be written.
data Options {
  sheet: cli.File,      // the exercise sheet
  recording: cli.File,  // the student's value change dump
}

Options is cli.Cli { sheet as "SHEET", recording as "RECORDING" }

data Stop { exit_code: u8, message: Text }

fn bad_input(message: Str) -> Stop { Stop { exit_code: 2, message } }

fn lost_output(message: Str) -> Stop { Stop { exit_code: 3, message } }

fn read_sheet(file: cli.File) -> Sheet {
  text = io.read_text(file.path()) catch e { fail bad_input(e.unquoted()) }
  sheets.parse(text) catch e { fail bad_input("{file.text()}:{e.line}: {e.message}") }
}

fn mark_file(sheet: Sheet, file: cli.File) -> Submission {
  dump = io.reader(file.path()).read_all() catch e { fail bad_input(e.unquoted()) }
  submissions.mark_dump(sheet, dump) catch e {
    fail bad_input("{file.text()}:{e.line}: {e.message}")
  }
}

fn print(text: Str) {
  io.with_stdout(add => add(text)) catch e { fail lost_output("the feedback was lost: {e}") }
}

// Returns whether the recording meets every requirement.
fn run(options: Options) -> Bool {
  sheet = read_sheet(options.sheet)
  submission = mark_file(sheet, options.recording)
  print(feedback.report(sheet, submission))
  submission.passes()
}

fn main() -> u8 {
  options = cli.read<Options>("pinmark") catch e { return cli.report(e) }
  passes = run(options) catch stop {
    return io.report(stop.exit_code, "pinmark: {system.unquoted_line(stop.message)}")
  }

  if passes { 0 } else { 1 }
}
