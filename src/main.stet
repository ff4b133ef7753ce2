// pinmark SHEET RECORDING [--excerpt FILE]
//
// Only this module reads and writes. The rest of the program takes bytes and returns text.
import cli
import file_details
import io
import system
import ./excerpts
import ./feedback
import ./sheets { Sheet }
import ./submissions { Submission }

// No other route changes a file, so the claims on `run` cover every write.
claim never uses files except [files.read, run]

// Marks the timing in a value change dump against an exercise sheet. Exits with 0 if every
// requirement is met, 1 if not, 2 if an input can't be used, and 3 if output can't be written.
data Options {
  sheet: cli.File,      // the exercise sheet
  recording: cli.File,  // the student's value change dump
  excerpt: cli.File?,   // where to write the excerpt of a failure (default: excerpt.vcd)
}

Options is cli.Cli {
  sheet as "SHEET", recording as "RECORDING", excerpt as "--excerpt FILE"
}

const default_excerpt = "excerpt.vcd"

// Where the excerpt goes, and what the feedback calls that file.
fn Options.excerpt_file(self) -> (Path, Text) {
  if @excerpt is some(file) {
    (file.path(), file.text())
  } else {
    (default_excerpt, default_excerpt)
  }
}

data Stop { exit_code: u8, message: Text } where exit_code is 2 | 3

fn bad_input(message: Str) -> Stop { Stop { exit_code: 2, message } }

fn lost_output(message: Str) -> Stop { Stop { exit_code: 3, message } }

fn no_excerpt(reason: Str) -> Stop { lost_output("no excerpt was written: {reason}") }

fn read_sheet(file: cli.File) -> Sheet {
  claim succeeds or fails Stop { exit_code: 2, .. }

  text = io.read_text(file.path()) catch e { fail bad_input(e.unquoted()) }
  sheets.parse(text) catch e { fail bad_input("{file.text()}:{e.line}: {e.message}") }
}

fn mark_file(sheet: Sheet, file: cli.File) -> Submission {
  claim succeeds or fails Stop { exit_code: 2, .. }
  claim if succeeds {
    any submissions.mark_dump(sheet_used, _) returned marked {
      sheet_used == sheet and marked == result
    }
  }

  dump = io.reader(file.path()).read_all() catch e { fail bad_input(e.unquoted()) }
  submissions.mark_dump(sheet, dump) catch e {
    fail bad_input("{file.text()}:{e.line}: {e.message}")
  }
}

fn print(text: Str) {
  io.with_stdout(add => add(text)) catch e { fail lost_output("the feedback was lost: {e}") }
}

// Also fails, with an io.Error, if the files can't be compared.
fn refuse_to_overwrite(options: Options, excerpt_path: Path) {
  if io.is_same_file(options.sheet.path(), excerpt_path)
      or io.is_same_file(options.recording.path(), excerpt_path) {
    fail bad_input("the excerpt would overwrite an input, so name another file with --excerpt")
  }
}

// A save follows a link, and one may have come with a student's files. The two standard streams are
// links too, but they're the system's own.
fn refuse_link(path: Path) {
  if path.display() is "/dev/stdout" | "/dev/stderr" { return }
  if file_details.metadata(path, follow: false)?.kind == :link {
    fail no_excerpt("{path.display()} is a symbolic link")
  }
}

fn save_excerpt(options: Options, path: Path, dump: Str) {
  refuse_link(path)
  refuse_to_overwrite(options, path)
  io.save(path, dump)
}

// Returns whether the recording meets every requirement.
fn run(options: Options) -> Bool {
  // The only file that's written is one that was found to be neither input.
  claim before io.save(saved, _, _) {
    io.is_same_file(options.sheet.path(), saved) returned false
      and io.is_same_file(options.recording.path(), saved) returned false
  }

  // Its name was seen not to be a link, which could lead to any of the marker's files.
  claim before io.save(saved, _, _) {
    saved.display() is "/dev/stdout" | "/dev/stderr"
      or any file_details.metadata(seen, follow) returned found {
        seen.bytes == saved.bytes and not follow and found?.kind != :link
      }
  }

  claim never uses files except [files.read, io.save]

  // What's written is the excerpt of this submission.
  claim before io.save(_, contents, _) {
    any mark_file(sheet, _) returned submission {
      excerpts.of_first_failure(sheet, submission) is some(excerpt)
        and contents == excerpt.dump().bytes
    }
  }

  // Nobody who fails is left with an older excerpt, and a pass leaves it alone.
  claim if succeeds {
    if result { io.save never called } else { io.save returned _ }
  }

  claim before io.save(saved, _, _) {
    saved.bytes
      == if options.excerpt is some(file) { file.path().bytes } else { "excerpt.vcd".bytes }
  }

  // It's of the recording that was named, against the sheet that was named.
  claim before mark_file(sheet, file) {
    file.path().bytes == options.recording.path().bytes and any read_sheet(named) returned found {
      named.path().bytes == options.sheet.path().bytes and found == sheet
    }
  }

  // The answer is that submission's.
  claim if succeeds {
    any mark_file(_, _) returned submission { result == submission.passes() }
  }

  (excerpt_path, excerpt_name) = options.excerpt_file()

  // A file that can't be looked at is reported when it's read or written, and may never be.
  refuse_to_overwrite(options, excerpt_path) catch io.Error(_) {}

  sheet = read_sheet(options.sheet)
  submission = mark_file(sheet, options.recording)
  print(feedback.report(sheet, submission))

  excerpt = excerpts.of_first_failure(sheet, submission) else return true
  save_excerpt(options, excerpt_path, excerpt.dump()) catch io.Error(e) {
    fail no_excerpt(e.unquoted())
  }

  print(feedback.excerpt_line(excerpt_name, excerpt))
  false
}

fn main() -> u8 {
  // A script that collects marks can tell a pass from a failure, and both from a run that stopped.
  claim every run(_) returned passes {
    result == if passes { 0 } else { 1 }
  }

  claim if run failed _ { result is 2 | 3 }

  // Only --help or a wrong command line gets an exit code without a run.
  claim run called or cli.read failed _

  // A run blames its input exactly when one couldn't be used, or is the excerpt's file.
  claim if run failed _ {
    (result == 2) == (read_sheet failed _ or mark_file failed _ or io.is_same_file returned true)
  }

  options = cli.read<Options>("pinmark") catch e { return cli.report(e) }
  passes = run(options) catch stop {
    return io.report(stop.exit_code, "pinmark: {system.unquoted_line(stop.message)}")
  }

  if passes { 0 } else { 1 }
}
