// A small dump of the signals that failed first, around that failure.
import ./marks { Mark }
import ./sheets { Requirement, Sheet }
import ./submissions { Submission }
import ./times { Scale, Ticks }
import ./vcd_changes { Recording }
import ./waves { Change, Span, Wave, has_level }

// Of each signal, an excerpt has at most this many changes up to the failure's start, and after it.
const max_changes_before = 20
const max_changes_after = 100

// A trace also has the level that its window starts with.
const max_trace_size = 1 + max_changes_before + max_changes_after

// No part of a dump's text is longer than these, from which `Clip.dump` proves its limit.
const max_heading_bytes = 200   // its first three lines, with the largest times and scale
const declaration_bytes = 20    // "$var wire 1 a NAME $end\n", besides the name
const max_timestamp_bytes = 22  // "#", an Int of up to 20 characters, and "\n"
const value_bytes = 3           // as in "1a\n"

const blank_dump: Text = "$comment There is no failure to show. $end\n"

// Every marking that fails has one, so that nobody is left with an older student's.
pub type Excerpt =
  | clip(Clip)
  | blank  // Nothing failed but for signals that have no pin, which leave nothing to show.

// A requirement that isn't met, by its place on the sheet, and where it goes wrong.
pub data Culprit { index: Size, span: Span }

// A signal's level at the start of a clip's window, and then its changes.
pub data Trace { name: Text, changes: List<Change> }

// The signals of the requirement that failed first, in a window around that failure.
pub type Clip {
  pub readonly culprit: Culprit,
  pub readonly window: Span,
  pub readonly scale: Scale,
  pub readonly traces: List<Trace>,
}
  claim @traces.size <= 2 and every trace in @traces { trace.changes.size <= max_trace_size }

// The trace has the wave's level at the window's start, each of its changes from there to the
// window's end, and nothing else.
pub spec fn is_faithful(trace: [Change], wave: Wave, window: Span) -> Bool {
  trace.size > 0
    and trace[0].time == window.from
    and has_level(wave.changes, window.from, trace[0].level)
    and trace[1..] == wave.changes[wave.count_until(window.from)..wave.count_until(window.to)]
}

// The window has at most 20 of the wave's changes up to the failure's start, and 100 after it. This
// and `is_full` spell out those numbers, so that a slip in the constants can't change both.
pub spec fn has_few_changes(wave: Wave, window: Span, start: Ticks) -> Bool {
  wave.count_until(start) - wave.count_until(window.from) <= 20
    and wave.count_until(window.to) - wave.count_until(start) <= 100
}

// The window has all the changes after the failure's start that it may have of this wave.
pub spec fn is_full(wave: Wave, window: Span, start: Ticks) -> Bool {
  wave.count_until(window.to) - wave.count_until(start) == 100
}

// The window runs from before the failure to its end, unless a signal is too busy for that.
pub spec fn frames(window: Span, failure: Span, signals: [Size], recording: Recording) -> Bool {
  recording.span.from <= window.from <= failure.from <= window.to <= recording.span.to
    and (window.from < failure.from or window.from == recording.span.from)
    and (window.to >= min(failure.to, recording.span.to)
      or any signal in signals { is_full(recording.waves[signal], window, failure.from) })
    and every signal in signals {
      has_few_changes(recording.waves[signal], window, failure.from)
    }
}

// The traces are these signals as they were recorded, by the sheet's names for them.
pub spec fn are_traces_of(
  traces: [Trace],
  signals: [Size],
  window: Span,
  sheet: Sheet,
  recording: Recording,
) -> Bool {
  traces.size == signals.size and every i in 0..signals.size {
    traces[i].name == sheet.signals[signals[i]].name
      and is_faithful(traces[i].changes, recording.waves[signals[i]], window)
  }
}

// Returns none if the submission passes.
pub fn of_first_failure(sheet: Sheet, submission: Submission) -> Excerpt? {
  claim (result is none) == submission.passes()
  claim match result {
    some(:clip(clip)) => is_first(clip.culprit, submission)
    some(:blank) | none => every mark in submission.marks { not can_be_shown(submission, mark) }
  }

  claim if result is some(:clip(clip)) {
    signals = submission.marks[clip.culprit.index].requirement.signals()
    clip.scale == submission.recording.scale
      and frames(clip.window, clip.culprit.span, signals, submission.recording)
      and are_traces_of(clip.traces, signals, clip.window, sheet, submission.recording)
  }

  if submission.passes() { return none }

  recording = submission.recording
  culprit = first_failure(submission) else return Excerpt.blank
  requirement = submission.marks[culprit.index].requirement
  window = window_around(culprit.span, requirement, recording)
  traces = traces_of(requirement.signals(), window, sheet, recording)
  Excerpt.clip(Clip { culprit, window, scale: recording.scale, traces })
}

pub fn Excerpt.dump(self) -> Text {
  claim if self is :clip(clip) { result == clip.dump() } else { result == blank_dump }

  match self {
    :clip(clip) => clip.dump()
    :blank => blank_dump
  }
}

fn Clip.dump(self) -> Text {
  // This is the limit that README.md gives.
  claim result.size <= 7000 + @traces.sum(trace => trace.name.size)

  failure = @culprit.span
  var dump = "$comment The first failure is from #{failure.from} to #{failure.to}. $end\n"
  dump.add("$timescale {times.show_whole(@scale)} $end\n$scope module excerpt $end\n")
  var values = List<(Ticks, Text)>()
  for index, trace in @traces {
    invariant dump.size
      <= max_heading_bytes
        + declaration_bytes * index
        + @traces[..index].sum(each => each.name.size)
    invariant values.size <= max_trace_size * index
      and values.all(each => each.1.size <= value_bytes)

    code = Char(u8('a' + index))
    dump.add("$var wire 1 {code} {trace.name} $end\n")
    values.append(trace.changes.map(change => (change.time, "{change.level.letter}{code}\n")))
  }

  dump.add("$upscope $end\n$enddefinitions $end\n")
  add_values(edit dump, values.sorted(), @window.to)
  dump
}

fn add_values(edit dump: Text, values: [(Ticks, Text)], end: Ticks) {
  // At worst each value has a timestamp of its own, and one more gives the end.
  claim if values.all(each => each.1.size <= value_bytes) {
    dump.size
      <= (old dump).size + (max_timestamp_bytes + value_bytes) * values.size + max_timestamp_bytes
  }

  var now: Ticks? = none
  for (time, value) in values {
    if now != time { dump.add("#{time}\n") }
    now = time
    dump.add(value)
  }

  if now != end { dump.add("#{end}\n") }
}

// The requirement isn't met, though each of its signals has a pin.
pub spec fn can_be_shown(submission: Submission, mark: Mark) -> Bool {
  not mark.passes() and every signal in mark.requirement.signals() {
    submission.matches.get(signal) is some(:found(_))
  }
}

// No failure starts earlier, or at the same time in an earlier requirement. Too few measurements is
// a failure of the whole recording, which comes after every other.
pub spec fn is_first(culprit: Culprit, submission: Submission) -> Bool {
  marks = submission.marks
  if culprit.index >= marks.size or not can_be_shown(submission, marks[culprit.index]) {
    return false
  }

  if marks[culprit.index].failures.is_empty() {
    return culprit.span == submission.recording.span and every i in 0..marks.size {
      if can_be_shown(submission, marks[i]) { i >= culprit.index and marks[i].failures.is_empty() }
    }
  }

  marks[culprit.index].failures.any(failure => failure.span == culprit.span)
    and every i in 0..marks.size {
      every failure in marks[i].failures {
        if can_be_shown(submission, marks[i]) {
          culprit.span.from < failure.span.from
            or (culprit.span.from == failure.span.from and culprit.index <= i)
        }
      }
    }
}

fn first_failure(submission: Submission) -> Culprit? {
  claim match result {
    some(culprit) => is_first(culprit, submission)
    none => every mark in submission.marks { not can_be_shown(submission, mark) }
  }

  index = try submission.marks.find_min_by(mark => {
    start = mark.first_failure()?.span.from
    (not has_something_to_show(submission, mark), start is none, start else 0)
  })

  mark = submission.marks[index]
  if not has_something_to_show(submission, mark) { return none }
  Culprit { index, span: mark.first_failure()?.span else submission.recording.span }
}

fn has_something_to_show(submission: Submission, mark: Mark) -> Bool {
  claim result == can_be_shown(submission, mark)

  not mark.passes()
    and mark.requirement.signals().all(signal => submission.matches[signal] is :found(_))
}

fn window_around(failure: Span, requirement: Requirement, recording: Recording) -> Span {
  claim frames(result, failure, requirement.signals(), recording)

  var window = surroundings(failure, requirement, recording)
  for signal in requirement.signals() {
    window = narrowed(window, failure.from, recording.waves[signal])
  }

  window
}

// Enough on each side to show a correct measurement, and the rest that made an edge a press or
// started a stretch.
fn surroundings(failure: Span, requirement: Requirement, recording: Recording) -> Span {
  settle = requirement.settle else 0
  rest = if requirement.quantity is :delay(delay, _) { delay.debounce } else { settle }
  longest = requirement.quantity.limits()?.longest else 0
  expected = times.ticks_to_cover(max(longest, rest), recording.scale)
  longest_span = min(max(expected, failure.length()), recording.span.length())

  // Twice that leaves room for a whole measurement, even one that doesn't adjoin the failure. The
  // extra tick shows the level before the failure's first edge, even if `longest_span` is 0.
  margin = longest_span * 2 + 1
  from = max(failure.from - margin, recording.span.from)
  to = min(failure.to + margin, recording.span.to)
  Span { from: Int(from), to: Int(to) }
}

// Shrinks the window around the failure's start until the wave has few changes in it.
fn narrowed(window: Span, start: Ticks, wave: Wave) -> Span {
  require window.from <= start <= window.to
  claim window.from <= result.from <= start <= result.to <= window.to
  claim if window.from < start { result.from < start }
  claim has_few_changes(wave, result, start)
  claim result.to == window.to or is_full(wave, result, start)

  count = wave.count_until(start)
  earliest = wave.changes.get(count - max_changes_before - 1)?.time else window.from
  latest = wave.changes.get(count + max_changes_after - 1)?.time else window.to
  Span { from: max(window.from, earliest), to: min(window.to, latest) }
}

fn traces_of(signals: [Size], window: Span, sheet: Sheet, recording: Recording) -> List<Trace> {
  claim are_traces_of(result, signals, window, sheet, recording)

  signals.map(signal => Trace {
    name: sheet.signals[signal].name,
    changes: clipped(recording.waves[signal], window),
  })
}

// The level at the window's start, and each change within it.
fn clipped(wave: Wave, window: Span) -> List<Change> {
  claim is_faithful(result, wave, window)
  claim result.size == 1 + wave.count_until(window.to) - wave.count_until(window.from)

  inside = wave.changes[wave.count_until(window.from)..wave.count_until(window.to)]
  [Change { time: window.from, level: wave.level_at(window.from) }] + inside
}
