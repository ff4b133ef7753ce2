// The words that a student reads.
import printf
import ./excerpts { Excerpt }
import ./marks { Failure, Mark }
import ./matching { Match }
import ./sheets { Quantity, Requirement, Sheet, Signal }
import ./submissions { Submission }
import ./times { Limits, Scale, Ticks }

const max_listed_names = 12

pub fn report(sheet: Sheet, submission: Submission) -> Text {
  var lines = List<Text>()
  if sheet.title is some(title) { lines.append([title, ""]) }
  lines.append(signal_lines(sheet, submission))
  lines.push("")

  for mark in submission.marks {
    verdict = if mark.passes() { "PASS" } else { "FAIL" }
    lines.push("{verdict}  {describe(mark.requirement, sheet)}")
    for detail in details(mark, sheet, submission) { lines.push("      {detail}") }
  }

  met = submission.marks.count(mark => mark.passes())
  lines.append([
    "",
    "{met} of {submission.marks.size.with_noun("requirement", "requirements")} met.",
  ])

  // The names come from a student's file, and are shown on someone else's terminal.
  lines.map(line => printf.replace_control_chars(line) + "\n").join("")
}

pub fn excerpt_line(file_name: Str, excerpt: Excerpt) -> Text {
  shown_name = printf.replace_control_chars(file_name)
  match excerpt {
    :clip(clip) => {
      from = show_ticks(clip.window.from, clip.scale)
      to = show_ticks(clip.window.to, clip.scale)
      "{shown_name} shows the first failure, from {from} to {to}.\n"
    }
    :blank => "{shown_name} is blank, since the only failures are for want of a pin.\n"
  }
}

fn signal_lines(sheet: Sheet, submission: Submission) -> List<Text> {
  var lines = List<Text>()
  for index, signal in sheet.signals {
    var line = "{signal.name}: {describe_match(submission.matches[index], signal)}"
    if submission.matches[index] is :found(_) and signal.glitch_threshold is some(threshold) {
      ignored = submission.filtered.signals[index].glitches.with_noun("glitch", "glitches")
      line.add(", ignoring {ignored} shorter than {times.show(threshold)}")
    }

    lines.push(line)
  }

  if submission.matches.has(:missing) {
    paths = submission.variables.map(variable => variable.path)
    lines.push("The recording has {if paths.is_empty() { "no signals" } else { listed(paths) }}.")
  }

  lines
}

fn describe_match(outcome: Match, signal: Signal) -> Text {
  match outcome {
    :found(found) => "recorded as {found.path}"
    :missing => "nothing is named {([signal.name] + signal.other_names).join(" or ")}"
    :ambiguous(paths) => "could be any of {listed(paths)}"
    :not_a_pin(path) => "{path} isn't a single digital pin"
    :shared(path) => "{path} is the same pin as another of the sheet's signals"
  }
}

fn listed(names: [Text]) -> Text {
  shown = names.first_items(max_listed_names)
  if shown.size == names.size {
    shown.join(", ")
  } else {
    "{shown.join(", ")} and {names.size - shown.size} more"
  }
}

fn describe(requirement: Requirement, sheet: Sheet) -> Text {
  var heading = describe_quantity(requirement.quantity, sheet)
  if requirement.is_nonstop { heading.add(", nonstop") }
  if requirement.condition is some(condition) {
    heading.add(", while {sheet.signals[condition.signal].name} is {condition.level.description}")
  }

  if requirement.settle is some(time) { heading.add(", after {times.show(time)} to settle") }
  heading
}

fn describe_quantity(quantity: Quantity, sheet: Sheet) -> Text {
  match quantity {
    :width(signal, level, limits) => {
      "{sheet.signals[signal].name} is {level.description} for {show_limits(limits)}"
    }
    :period(signal, edge, limits) => {
      "{sheet.signals[signal].name} {edge.verb} every {show_limits(limits)}"
    }
    :delay(delay, limits) => {
      answer = "{sheet.signals[delay.output].name} {delay.answer.verb}"
      "{answer} {show_limits(limits)} after {sheet.signals[delay.button].name} {delay.press.verb}"
    }
    :level(signal, level) => "{sheet.signals[signal].name} is always {level.description}"
  }
}

fn show_limits(limits: Limits) -> Text {
  "{times.show(limits.shortest)} to {times.show(limits.longest)}"
}

// What a requirement needs enough of.
fn noun(quantity: Quantity) -> Str {
  match quantity {
    :width(_, _, _) => "pulse"
    :period(_, _, _) => "period"
    :delay(_, _) => "delay"
    :level(_, _) => "stretch"
  }
}

fn counted(count: Int, quantity: Quantity) -> Text {
  ending = if quantity is :level(_, _) { "es" } else { "s" }
  count.with_noun(noun(quantity), "{noun(quantity)}{ending}")
}

fn show_ticks(ticks: Ticks, scale: Scale) -> Text { times.show(times.length(ticks, scale)) }

fn details(mark: Mark, sheet: Sheet, submission: Submission) -> List<Text> {
  Requirement { quantity, count, .. } = mark.requirement
  unmatched =
    mark.requirement.signals().filter(signal => submission.matches[signal] is not :found(_))
  if not unmatched.is_empty() {
    return unmatched.map(signal => "No pin was matched to {sheet.signals[signal].name}.")
  }

  scale = submission.recording.scale
  var lines = List<Text>()
  if mark.requirement.says_when() {
    lines.push("Checked {mark.stretches.with_noun("stretch", "stretches")}.")
  }

  if quantity is not :level(_, _) { lines.push(measurements(mark, scale)) }
  if quantity is :period(signal, edge, _) and mark.stopped_at is some(time) {
    lack = "{sheet.signals[signal].name} has no {edge.name} edge after {show_ticks(time, scale)}"
    end = show_ticks(submission.recording.span.to, scale)
    lines.push("{lack}, though the recording runs to {end}.")
  }

  if mark.unheld > 0 {
    lines.push("Left out {counted(mark.unheld, quantity)} that no stretch holds.")
  }

  if mark.cut_off > 0 {
    lines.push("Left out {counted(mark.cut_off, quantity)} that the recording cuts off.")
  }

  if mark.has_early_edge {
    lines.push("Left out 1 edge of the button that comes too early to tell from a bounce.")
  }

  if mark.bounces > 0 {
    lines.push(
      "Left out {mark.bounces.with_noun("bounce or repeat", "bounces or repeats")} of the button."
    )
  }

  if not mark.has_enough() { lines.push("Needs at least {counted(count, quantity)}.") }
  for signal in mark.requirement.signals() {
    wave = submission.filtered.signals[signal].wave
    level = wave.level_at(submission.recording.span.from)
    if wave.changes.all(change => change.level == level) {
      lines.push("{sheet.signals[signal].name} stays {level.description}.")
    }
  }

  if mark.first_failure() is some(failure) {
    which = if mark.failures.size == 1 {
      "Failure"
    } else {
      "First of {mark.failures.size.with_commas()} failures,"
    }

    what = describe_failure(failure, mark.requirement, sheet, scale)
    lines.push("{which} at {show_ticks(failure.span.from, scale)}: {what}.")
  }

  if quantity.limits()?.in_ticks(scale) is some(allowed) and allowed.fewest > allowed.most {
    lines.push("The recording's ticks of {show_ticks(1, scale)} are too coarse for these limits.")
  }

  lines
}

fn measurements(mark: Mark, scale: Scale) -> Text {
  amount = "Measured {counted(mark.measured.size, mark.requirement.quantity)}"
  lengths = mark.measured.map(span => span.length())
  (some(least), some(most)) = (lengths.min(), lengths.max()) else return "{amount}."
  if least == most { return "{amount} of {show_ticks(least, scale)}." }
  "{amount}, from {show_ticks(least, scale)} to {show_ticks(most, scale)}."
}

fn describe_failure(
  failure: Failure,
  requirement: Requirement,
  sheet: Sheet,
  scale: Scale,
) -> Text {
  length = times.length(failure.span.length(), scale)
  measurement = "a {noun(requirement.quantity)} of {times.show(length)}"
  match failure.fault {
    :too_short(shortest) => "{measurement} is {times.show(shortest - length)} too short"
    :too_long(longest) => "{measurement} is {times.show(length - longest)} too long"
    :overdue(signal, edge) => {
      "{sheet.signals[signal].name} has no {edge.name} edge for {times.show(length)}"
    }
    :wrong_level(signal, found, wanted) => {
      "{sheet.signals[signal].name} is {found.description} when it should be {wanted.description}"
    }
    :unknown(signal, level) => {
      "{sheet.signals[signal].name} is {level.description} for {times.show(length)}"
    }
    :unanswered(signal, edge, longest) => {
      lack = "{sheet.signals[signal].name} has no {edge.name} edge"
      "{lack} within {times.show(longest)} of the press"
    }
    :obscured(signal, level) => {
      "{sheet.signals[signal].name} is {level.description} when it should answer the press"
    }
  }
}
