// Compares whole markings with a model that looks at every tick in turn. It follows the README's
// words, and calls none of the program's code.
import random
import ./excerpts
import ./feedback

type Kind = width | period | delay
type Direction = rising | falling | changing

// A tick is 3ns and the sheet's times are in ns, so they fall both on ticks and between them.
data Exercise {
  kind: Kind,
  is_high: Bool,
  press: Direction,
  answer: Direction,
  shortest: Int,
  longest: Int,
  debounce: Int,
  count: Int,
}

data Verdict { measured: List<(Int, Int)>, passes: Bool }

fn is_known(level: u8) -> Bool { level is '0' | '1' }

fn has_edge(levels: Str, tick: Int, direction: Direction) -> Bool {
  if not (0 < tick < levels.size) { return false }
  step = levels[tick - 1..tick + 1]
  (step == "01" and direction != :falling) or (step == "10" and direction != :rising)
}

fn goes_unknown(levels: Str) -> Bool { ["0x", "0z", "1x", "1z"].any(step => levels.contains(step)) }

// The next such edge from this tick on, unless an unknown level comes first.
fn next_edge(levels: Str, from: Int, direction: Direction) -> Int? {
  for tick in from..levels.size {
    if not is_known(levels[tick - 1]) or not is_known(levels[tick]) { return none }
    if has_edge(levels, tick, direction) { return tick }
  }

  none
}

fn between_edges(levels: Str, first: Direction, second: Direction) -> List<(Int, Int)> {
  var measured = List<(Int, Int)>()
  for tick in 0..levels.size {
    if has_edge(levels, tick, first) and next_edge(levels, tick + 1, second) is some(end) {
      measured.push((tick, end))
    }
  }

  measured
}

fn is_press(key: Str, tick: Int, exercise: Exercise) -> Bool {
  if not has_edge(key, tick, exercise.press) { return false }
  var rested = 0
  while rested < tick and key[tick - 1 - rested] == key[tick - 1] { rested += 1 }
  rested * 3 >= exercise.debounce
}

fn model_delays(exercise: Exercise, led: Str, key: Str) -> Verdict {
  presses = List.filled_by(key.size, tick => tick).filter(tick => is_press(key, tick, exercise))
  var measured = List<(Int, Int)>(), passes = not goes_unknown(key), last_in_time: Int? = none
  for press in presses {
    deadline = press + exercise.longest / 3
    answer = next_edge(led, press, exercise.answer)
    if answer is some(tick) and tick <= deadline {
      if last_in_time != tick { measured.push((press, tick)) }
      last_in_time = tick
      continue
    }

    if deadline < led.size or not is_known(led[press - 1]) { passes = false }
    if answer is some(tick) and not presses.any(other => press < other <= tick) {
      measured.push((press, tick))
    }
  }

  Verdict { measured, passes }
}

fn model(exercise: Exercise, led: Str, key: Str) -> Verdict {
  Verdict { measured, passes } = match exercise.kind {
    :width if exercise.is_high => Verdict {
      measured: between_edges(led, :rising, :falling),
      passes: true,
    }
    :width => Verdict { measured: between_edges(led, :falling, :rising), passes: true }
    :period => Verdict {
      measured: between_edges(led, exercise.answer, exercise.answer),
      passes: true,
    }
    :delay => model_delays(exercise, led, key)
  }

  is_timed_well =
    measured.all(((from, to)) => exercise.shortest <= (to - from) * 3 <= exercise.longest)
  Verdict {
    measured,
    passes: passes and is_timed_well and measured.size >= exercise.count and not goes_unknown(led),
  }
}

fn random_exercise(edit rng: random.Rng) -> Exercise {
  shortest = rng.below(5)
  Exercise {
    kind: Kind.all[rng.below(3)],
    is_high: rng.below(2) == 0,
    press: Direction.all[rng.below(3)],
    answer: Direction.all[rng.below(3)],
    shortest,
    longest: shortest + rng.below(25),
    debounce: rng.below(8),
    count: 1 + rng.below(2),
  }
}

// Unknown levels are rare after the start, or nearly nothing would pass.
fn random_levels(edit rng: random.Rng, size: Int) -> Text {
  var levels = "", level = "01xz"[rng.below(4)]
  for _ in 0..size {
    levels.add("{Char(level)}")
    choice = rng.below(100)
    if choice < 2 { level = "xz"[choice] } else if choice < 60 { level = "01"[choice % 2] }
  }

  levels
}

fn sheet_of(exercise: Exercise) -> Sheet {
  quantity = match exercise.kind {
    :width => "width led {if exercise.is_high { "high" } else { "low" }}"
    :period => "period led {exercise.answer}"
    :delay => "delay key {exercise.press} debounce {exercise.debounce}ns led {exercise.answer}"
  }

  limits = "{exercise.shortest}ns to {exercise.longest}ns count {exercise.count}"
  sheets.parse("signal led port[1]\nsignal key\n{quantity} {limits}")
}

// Every tick has a glitch that lasts for no time, and the led is one bit of a bus.
fn dump_of(led: Str, key: Str, start: Int) -> Text {
  var dump =
    "$timescale 3 ns $end $var wire 3 ! port $end $var wire 1 ? key $end $enddefinitions $end"
  for tick in 0..led.size {
    dump.add("\n#{start + tick} x? b1{Char(led[tick])}{tick % 2} ! {Char(key[tick])}?")
  }

  dump
}

fn expect_same_levels(excerpt: Submission, drawings: [Str], signals: [Size], start: Int) {
  for signal in signals {
    for time in excerpt.recording.span.from..=excerpt.recording.span.to {
      level = excerpt.recording.waves[signal].level_at(time)
      expect level.letter[0] == drawings[signal][time - start]
    }
  }
}

test "marks and excerpts agree with the model" (seed: u64) {
  var rng = random.new(seed)
  for _ in 0..20 {
    exercise = random_exercise(edit rng)
    size = 1 + rng.below(30)
    led = random_levels(edit rng, size)
    key = random_levels(edit rng, size)
    start = [0, 7, Int.max_value() - size + 1][rng.below(3)]

    sheet = sheet_of(exercise)
    submission = mark_dump(sheet, dump_of(led, key, start).bytes)
    mark = submission.marks[0]
    measured = mark.measured.map(span => (span.from - start, span.to - start))
    expect Verdict { measured, passes: submission.passes() } == model(exercise, led, key)
    expect feedback.report(sheet, submission).contains("PASS") == submission.passes()

    excerpt = excerpts.of_first_failure(sheet, submission)
    expect (excerpt is none) == submission.passes()
    dump = excerpt?.dump() else continue
    again = mark_dump(sheet, dump.bytes)
    expect_same_levels(again, [led, key], mark.requirement.quantity.signals(), start)
    if mark.first_failure() is some(failure) {
      expect again.marks[0].failures.any(other => other.span.from == failure.span.from)
    }
  }
}

fn passes_with_pulse(sheet: Sheet, timescale: Str, ticks: Int) -> Bool {
  header = "$timescale {timescale} $end $var wire 1 ! led $end $enddefinitions $end"
  mark_dump(sheet, "{header} #0 0! #1 1! #{1 + ticks} 0!".bytes).passes()
}

test "at every scale, a time on a limit passes and one tick outside it fails" {
  (unit, zeros) = each(("fs", 0), ("ps", 3), ("ns", 6), ("us", 9), ("ms", 12), ("s", 15))
  number = each(1, 10, 100, 9223)

  // A float can't tell the larger of these from its neighbors.
  ticks = each(2, 2.pow(62))
  shortest = i128(ticks) * number * 10.pow(zeros)
  longest = i128(ticks + 1) * number * 10.pow(zeros)
  sheet = sheets.parse("signal led\nwidth led high {shortest}fs to {longest}fs")
  expect [-1, 0, 1, 2].map(offset => passes_with_pulse(sheet, "{number} {unit}", ticks + offset))
    == [false, true, true, false]
}
