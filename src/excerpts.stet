// A small dump of the signals that failed first, around that failure.
import ./marking { Mark }
import ./sheets { Requirement, Sheet }
import ./submissions { Submission }
import ./times { Ticks }
import ./vcd_changes { Recording }
import ./waves { Change, Span, Wave }

// Of each signal, an excerpt has at most this many changes up to the failure's start, and after it.
const max_changes_before = 20
const max_changes_after = 100

pub data Excerpt { culprit: Culprit, window: Span, dump: Text }

// Returns none if nothing failed but for signals that have no pin, which leave nothing to show.
pub fn of_first_failure(sheet: Sheet, submission: Submission) -> Excerpt? {
  claim match result {
    some(excerpt) => is_first(excerpt.culprit, submission)
    none => every mark in submission.marks { not can_be_shown(submission, mark) }
  }

  recording = submission.recording
  culprit = try first_failure(submission)
  requirement = submission.marks[culprit.index].requirement
  failure = culprit.span
  signals = requirement.quantity.signals()
  var window = surroundings(failure, requirement, recording)
  for signal in signals {
    window = narrowed(window, failure.from, recording.waves[signal])
  }

  var dump = "$comment The first failure is from #{failure.from} to #{failure.to}. $end\n"
  dump.add("$timescale {times.show_whole(recording.scale)} $end\n$scope module excerpt $end\n")
  var values = List<(Ticks, Text)>()
  for index, signal in signals {
    code = Char(u8('a' + index))
    dump.add("$var wire 1 {code} {sheet.signals[signal].name} $end\n")
    for change in clipped(recording.waves[signal], window) {
      values.push((change.time, "{change.level.letter}{code}\n"))
    }
  }

  dump.add("$upscope $end\n$enddefinitions $end\n")
  add_values(edit dump, values.sorted(), window.to)
  Excerpt { culprit, window, dump }
}

fn add_values(edit dump: Text, values: [(Ticks, Text)], end: Ticks) {
  var now: Ticks? = none
  for (time, value) in values {
    if now != time { dump.add("#{time}\n") }
    now = time
    dump.add(value)
  }

  if now != end { dump.add("#{end}\n") }
}

// A requirement that isn't met, by its place on the sheet, and where it goes wrong.
pub data Culprit { index: Size, span: Span }

// The requirement isn't met, though each of its signals has a pin.
pub spec fn can_be_shown(submission: Submission, mark: Mark) -> Bool {
  not mark.passes() and every signal in mark.requirement.quantity.signals() {
    submission.matches.get(signal) is some(:found(_))
  }
}

// No failure starts earlier, or at the same time in an earlier requirement. Too few measurements is
// a failure of the whole recording, which comes after every other.
pub spec fn is_first(culprit: Culprit, submission: Submission) -> Bool {
  marks = submission.marks
  if culprit.index >= marks.size or not can_be_shown(submission, marks[culprit.index]) {
    return false
  }

  if marks[culprit.index].failures.is_empty() {
    return culprit.span == submission.recording.span and every i in 0..marks.size {
      if can_be_shown(submission, marks[i]) { i >= culprit.index and marks[i].failures.is_empty() }
    }
  }

  marks[culprit.index].failures.any(failure => failure.span == culprit.span)
    and every i in 0..marks.size {
      every failure in marks[i].failures {
        if can_be_shown(submission, marks[i]) {
          culprit.span.from < failure.span.from
            or (culprit.span.from == failure.span.from and culprit.index <= i)
        }
      }
    }
}

fn first_failure(submission: Submission) -> Culprit? {
  claim match result {
    some(culprit) => is_first(culprit, submission)
    none => every mark in submission.marks { not can_be_shown(submission, mark) }
  }

  index = try submission.marks.find_min_by(mark => {
    start = mark.first_failure()?.span.from
    (not has_something_to_show(submission, mark), start is none, start else 0)
  })

  mark = submission.marks[index]
  if not has_something_to_show(submission, mark) { return none }
  Culprit { index, span: mark.first_failure()?.span else submission.recording.span }
}

fn has_something_to_show(submission: Submission, mark: Mark) -> Bool {
  claim result == can_be_shown(submission, mark)

  not mark.passes()
    and mark.requirement.quantity.signals().all(signal => submission.matches[signal] is :found(_))
}

// Enough on each side to show a correct measurement, and the rest that made an edge a press.
fn surroundings(failure: Span, requirement: Requirement, recording: Recording) -> Span {
  debounce = if requirement.quantity is :delay(delay) { delay.debounce } else { 0 }
  expected = times.ticks_to_cover(max(requirement.limits.longest, debounce), recording.scale)
  margin = min(max(expected, failure.length()), recording.span.length()) * 2 + 1
  from = max(failure.from - margin, recording.span.from)
  to = min(failure.to + margin, recording.span.to)
  Span { from: Int(from), to: Int(to) }
}

// Shrinks the window around the failure's start until the wave has few changes in it.
fn narrowed(window: Span, start: Ticks, wave: Wave) -> Span {
  require window.from <= start <= window.to
  claim window.from <= result.from <= start <= result.to <= window.to
  claim if window.from < start { result.from < start }
  claim wave.count_until(result.to) - wave.count_until(result.from) <= 120

  count = wave.count_until(start)
  earliest = wave.changes.get(count - max_changes_before - 1)?.time else window.from
  latest = wave.changes.get(count + max_changes_after - 1)?.time else window.to
  Span { from: max(window.from, earliest), to: min(window.to, latest) }
}

// The level at the window's start, and each change within it.
fn clipped(wave: Wave, window: Span) -> List<Change> {
  inside = wave.changes[wave.count_until(window.from)..wave.count_until(window.to)]
  [Change { time: window.from, level: wave.level_at(window.from) }] + inside
}
