// The words that a student reads.
import printf
import ./excerpts { Excerpt }
import ./glitches { FilteredRecording }
import ./marks { Failure, Mark }
import ./matching { Match }
import ./sheets { Quantity, Requirement, Sheet, Signal }
import ./submissions { Submission }
import ./times { Limits, Scale, Ticks }

const max_listed_names = 12

pub fn report(sheet: Sheet, submission: Submission) -> Text {
  var lines = List<Text>()
  if sheet.title is some(title) { lines.append([title, ""]) }
  lines.append(signal_lines(sheet, submission))
  lines.push("")

  for mark in submission.marks {
    verdict = if mark.passes() { "PASS" } else { "FAIL" }
    lines.push("{verdict}  {describe(mark.requirement, sheet)}")
    for detail in details(mark, sheet, submission) { lines.push("      {detail}") }
  }

  met = submission.marks.count(mark => mark.passes())
  lines.append([
    "",
    "{met} of {submission.marks.size.with_noun("requirement", "requirements")} met.",
  ])

  // The names come from a student's file, and are shown on someone else's terminal.
  lines.map(line => printf.replace_control_chars(line) + "\n").join("")
}

pub fn excerpt_line(file_name: Str, excerpt: Excerpt) -> Text {
  shown_name = printf.replace_control_chars(file_name)
  match excerpt {
    :clip(clip) => {
      from = show_ticks(clip.window.from, clip.scale)
      to = show_ticks(clip.window.to, clip.scale)
      "{shown_name} shows the first failure, from {from} to {to}.\n"
    }
    :blank => "{shown_name} is blank, since the only failures are for want of a pin.\n"
  }
}

fn signal_lines(sheet: Sheet, submission: Submission) -> List<Text> {
  var lines = List<Text>()
  for index, signal in sheet.signals {
    var line = "{signal.name}: {describe_match(submission.matches[index], signal)}"
    if submission.matches[index] is :found(_) and signal.glitch_threshold is some(threshold) {
      ignored = submission.filtered.signals[index].glitches.with_noun("glitch", "glitches")
      line.add(", ignoring {ignored} shorter than {times.show(threshold)}")
    }

    lines.push(line)
  }

  if submission.matches.has(:missing) {
    paths = submission.variables.map(variable => variable.path)
    lines.push("The recording has {if paths.is_empty() { "no signals" } else { listed(paths) }}.")
  }

  lines
}

fn describe_match(outcome: Match, signal: Signal) -> Text {
  match outcome {
    :found(found) => "recorded as {found.path}"
    :missing => "nothing is named {([signal.name] + signal.other_names).join(" or ")}"
    :ambiguous(paths) => "could be any of {listed(paths)}"
    :not_a_pin(path) => "{path} isn't a single digital pin"
    :shared(path) => "{path} is the same pin as another of the sheet's signals"
  }
}

fn listed(names: [Text]) -> Text {
  shown = names.first_items(max_listed_names)
  if shown.size == names.size {
    shown.join(", ")
  } else {
    "{shown.join(", ")} and {names.size - shown.size} more"
  }
}

fn describe(requirement: Requirement, sheet: Sheet) -> Text {
  var heading = describe_quantity(requirement.quantity, sheet)
  if requirement.is_nonstop { heading.add(", nonstop") }
  if requirement.condition is some(condition) {
    heading.add(", while {sheet.signals[condition.signal].name} is {condition.level.description}")
  }

  if requirement.settle is some(time) { heading.add(", after {times.show(time)} to settle") }
  heading
}

fn describe_quantity(quantity: Quantity, sheet: Sheet) -> Text {
  match quantity {
    :width(signal, level, limits) => {
      "{sheet.signals[signal].name} is {level.description} for {show_limits(limits)}"
    }
    :period(signal, edge, limits) => {
      "{sheet.signals[signal].name} {edge.verb} every {show_limits(limits)}"
    }
    :delay(delay, limits) => {
      answer = "{sheet.signals[delay.output].name} {delay.answer.verb}"
      "{answer} {show_limits(limits)} after {sheet.signals[delay.button].name} {delay.press.verb}"
    }
    :level(signal, level) => "{sheet.signals[signal].name} is always {level.description}"
  }
}

fn show_limits(limits: Limits) -> Text {
  "{times.show(limits.shortest)} to {times.show(limits.longest)}"
}

// What a requirement needs enough of.
fn noun(quantity: Quantity) -> Str {
  match quantity {
    :width(_, _, _) => "pulse"
    :period(_, _, _) => "period"
    :delay(_, _) => "delay"
    :level(_, _) => "stretch"
  }
}

fn counted(count: Int, quantity: Quantity) -> Text {
  ending = if quantity is :level(_, _) { "es" } else { "s" }
  count.with_noun(noun(quantity), "{noun(quantity)}{ending}")
}

fn show_ticks(ticks: Ticks, scale: Scale) -> Text { times.show(times.length(ticks, scale)) }

// The lines under a requirement's heading, in the order that they're shown.
fn details(mark: Mark, sheet: Sheet, submission: Submission) -> List<Text> {
  // Whatever else could be said of a signal that has no pin would only mislead.
  pinless = missing_pins(mark.requirement, sheet, submission)
  if not pinless.is_empty() { return pinless }

  recording = submission.filtered
  what_was_checked(mark, recording.scale)
    + stopped_signal(mark, sheet, recording)
    + what_was_left_out(mark)
    + shortfall(mark)
    + still_signals(mark.requirement, sheet, recording)
    + first_failure(mark, sheet, recording.scale)
    + coarse_ticks(mark.requirement, recording.scale)
}

fn missing_pins(requirement: Requirement, sheet: Sheet, submission: Submission) -> List<Text> {
  requirement.signals()
    .filter(signal => submission.matches[signal] is not :found(_))
    .map(signal => "No pin was matched to {sheet.signals[signal].name}.")
}

fn what_was_checked(mark: Mark, scale: Scale) -> List<Text> {
  var lines = List<Text>()
  if mark.requirement.says_when() {
    lines.push("Checked {mark.stretches.with_noun("stretch", "stretches")}.")
  }

  if mark.requirement.quantity is not :level(_, _) { lines.push(measurements(mark, scale)) }
  lines
}

fn measurements(mark: Mark, scale: Scale) -> Text {
  amount = "Measured {counted(mark.measured.size, mark.requirement.quantity)}"
  lengths = mark.measured.map(span => span.length())
  (some(least), some(most)) = (lengths.min(), lengths.max()) else return "{amount}."
  if least == most { return "{amount} of {show_ticks(least, scale)}." }
  "{amount}, from {show_ticks(least, scale)} to {show_ticks(most, scale)}."
}

// A period can pass though its signal died long before the end, so the student is told.
fn stopped_signal(mark: Mark, sheet: Sheet, recording: FilteredRecording) -> List<Text> {
  :period(signal, edge, _) = mark.requirement.quantity else return []
  time = mark.stopped_at else return []

  last = show_ticks(time, recording.scale)
  end = show_ticks(recording.span.to, recording.scale)
  lack = "{sheet.signals[signal].name} has no {edge.name} edge after {last}"
  ["{lack}, though the recording runs to {end}."]
}

// What a student can see in the recording, and won't find among the measurements.
fn what_was_left_out(mark: Mark) -> List<Text> {
  quantity = mark.requirement.quantity
  var lines = List<Text>()
  if mark.unheld > 0 {
    lines.push("Left out {counted(mark.unheld, quantity)} that no stretch holds.")
  }

  if mark.cut_off > 0 {
    lines.push("Left out {counted(mark.cut_off, quantity)} that the recording cuts off.")
  }

  if mark.has_early_edge {
    lines.push("Left out 1 edge of the button that comes too early to tell from a bounce.")
  }

  if mark.bounces > 0 {
    lines.push(
      "Left out {mark.bounces.with_noun("bounce or repeat", "bounces or repeats")} of the button."
    )
  }

  lines
}

fn shortfall(mark: Mark) -> List<Text> {
  if mark.has_enough() { return [] }
  ["Needs at least {counted(mark.requirement.count, mark.requirement.quantity)}."]
}

// A signal that never moves is the likeliest reason for having nothing to measure.
fn still_signals(
  requirement: Requirement,
  sheet: Sheet,
  recording: FilteredRecording,
) -> List<Text> {
  var lines = List<Text>()
  for signal in requirement.signals() {
    wave = recording.signals[signal].wave
    level = wave.level_at(recording.span.from)
    if wave.changes.all(change => change.level == level) {
      lines.push("{sheet.signals[signal].name} stays {level.description}.")
    }
  }

  lines
}

fn first_failure(mark: Mark, sheet: Sheet, scale: Scale) -> List<Text> {
  failure = mark.first_failure() else return []
  which = if mark.failures.size == 1 {
    "Failure"
  } else {
    "First of {mark.failures.size.with_commas()} failures,"
  }

  what = describe_failure(failure, mark.requirement, sheet, scale)
  ["{which} at {show_ticks(failure.span.from, scale)}: {what}."]
}

fn describe_failure(
  failure: Failure,
  requirement: Requirement,
  sheet: Sheet,
  scale: Scale,
) -> Text {
  length = times.length(failure.span.length(), scale)
  measurement = "a {noun(requirement.quantity)} of {times.show(length)}"
  match failure.fault {
    :too_short(shortest) => "{measurement} is {times.show(shortest - length)} too short"
    :too_long(longest) => "{measurement} is {times.show(length - longest)} too long"
    :overdue(signal, edge) => {
      "{sheet.signals[signal].name} has no {edge.name} edge for {times.show(length)}"
    }
    :wrong_level(signal, found, wanted) => {
      "{sheet.signals[signal].name} is {found.description} when it should be {wanted.description}"
    }
    :unknown(signal, level) => {
      "{sheet.signals[signal].name} is {level.description} for {times.show(length)}"
    }
    :unanswered(signal, edge, longest) => {
      lack = "{sheet.signals[signal].name} has no {edge.name} edge"
      "{lack} within {times.show(longest)} of the press"
    }
    :obscured(signal, level) => {
      "{sheet.signals[signal].name} is {level.description} when it should answer the press"
    }
  }
}

// If no whole number of ticks is within the limits, no board could have passed.
fn coarse_ticks(requirement: Requirement, scale: Scale) -> List<Text> {
  allowed = requirement.quantity.limits()?.in_ticks(scale) else return []
  if allowed.fewest <= allowed.most { return [] }
  ["The recording's ticks of {show_ticks(1, scale)} are too coarse for these limits."]
}
