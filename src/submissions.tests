// Compares whole markings with a model that looks at every tick in turn. It follows the README's
// words, and calls none of the program's code.
import random
import ./drawings { drawing_of }
import ./excerpts
import ./feedback
import ./vcd_tokens

type Kind = width | period | delay | level
type Direction = rising | falling | changing

const units: List<Text> = ["fs", "ps", "ns", "us", "ms", "s"]
const names: List<Text> = ["led", "key"]

// A tick is 3 of the sheet's unit, so its times fall both on ticks and between them.
data Exercise {
  kind: Kind,
  output: Int,  // the signal that's measured, as 0 or 1. A button, or a `while`, is the other.
  is_high: Bool,
  press: Direction,
  answer: Direction,
  shortest: Int,
  longest: Int,
  debounce: Int,
  count: Int,
  is_nonstop: Bool = false,
  while_high: Bool? = none,
  settle: Int? = none,
}

data Verdict {
  measured: List<(Int, Int)>,
  passes: Bool,
  failure_starts: List<Int> = [],  // in order
  stopped_at: Int? = none,
  has_early_edge: Bool = false,
  bounces: Int = 0,
  stretches: Int = 0,
  unheld: Int = 0,
  bad_parts: List<(Int, Int)> = [],  // of stretches, under `nonstop` or `level`
}

data Stretch { ticks: List<Int>, end: Int }

fn is_known(level: u8) -> Bool { level is '0' | '1' }

fn has_edge(levels: Str, tick: Int, direction: Direction) -> Bool {
  if not (0 < tick < levels.size) { return false }
  step = levels[tick - 1..tick + 1]
  (step == "01" and direction != :falling) or (step == "10" and direction != :rising)
}

fn goes_unknown(levels: Str) -> Bool { ["0x", "0z", "1x", "1z"].any(step => levels.contains(step)) }

// The ticks at which an unknown level begins, after the first known one.
fn lapse_starts(levels: Str) -> List<Int> {
  List.filled_by(levels.size, tick => tick).filter(tick => {
    levels.bytes[..tick].any(level => is_known(level))
      and not is_known(levels[tick])
      and levels[tick] != levels[tick - 1]
  })
}

// The next such edge from this tick on, unless an unknown level comes first.
fn next_edge(levels: Str, from: Int, direction: Direction) -> Int? {
  for tick in from..levels.size {
    if not is_known(levels[tick - 1]) or not is_known(levels[tick]) { return none }
    if has_edge(levels, tick, direction) { return tick }
  }

  none
}

fn between_edges(levels: Str, first: Direction, second: Direction) -> List<(Int, Int)> {
  var measured = List<(Int, Int)>()
  for tick in 0..levels.size {
    if has_edge(levels, tick, first) and next_edge(levels, tick + 1, second) is some(end) {
      measured.push((tick, end))
    }
  }

  measured
}

fn is_press(key: Str, tick: Int, exercise: Exercise) -> Bool {
  if not has_edge(key, tick, exercise.press) { return false }
  var rested = 0
  while rested < tick and key[tick - 1 - rested] == key[tick - 1] { rested += 1 }
  rested * 3 >= exercise.debounce
}

// Before this tick there's nothing but unknown levels, and then one known one.
fn ends_first_level(key: Str, tick: Int) -> Bool {
  before = key.bytes[..tick]
  before[before.skip(0, ascii_set("xz"))..].all(level => level == key[tick - 1])
}

// The tick that a press is timed from. `noisy` has the ticks of the key's glitches.
fn model_press_time(exercise: Exercise, led: Str, press: Int, noisy: [Int]) -> Int {
  var tick = press, is_answered = false
  while noisy.has(tick - 1) {
    tick -= 1
    if has_edge(led, tick, exercise.answer) { is_answered = true }
  }

  if is_answered { tick } else { press }
}

fn model_delays(exercise: Exercise, led: Str, key: Str, noisy: [Int]) -> Verdict {
  ticks = List.filled_by(key.size, tick => tick)
  edges = ticks.filter(tick => is_press(key, tick, exercise))
  presses = edges.map(tick => model_press_time(exercise, led, tick, noisy))
  others = ticks.filter(tick => has_edge(key, tick, exercise.press) and not edges.has(tick))
  has_early_edge = others.any(tick => ends_first_level(key, tick))
  var bounces = others.count(tick => not ends_first_level(key, tick))
  var measured = List<(Int, Int)>(), passes = not goes_unknown(key), last_in_time: Int? = none
  var failure_starts = lapse_starts(key)
  for press in presses {
    deadline = press + exercise.longest / 3
    answer = next_edge(led, press, exercise.answer)
    if answer is some(tick) and tick <= deadline {
      if last_in_time != tick { measured.push((press, tick)) } else { bounces += 1 }
      last_in_time = tick
      continue
    }

    if deadline < led.size or not is_known(led[press - 1]) { passes = false }
    if answer is some(tick) and not presses.any(other => press < other <= tick) {
      measured.push((press, tick))
    } else if deadline < led.size or led.bytes[press - 1..].any(level => not is_known(level)) {
      failure_starts.push(press)
    }
  }

  Verdict { measured, passes, failure_starts, has_early_edge, bounces }
}

fn model_stop(exercise: Exercise, led: Str) -> Int? {
  ticks = List.filled_by(led.size, tick => tick)
  last = try ticks.find_last_where(tick => has_edge(led, tick, exercise.answer))
  if (led.size - 1 - last) * 3 > exercise.longest { last } else { none }
}

fn level_of(is_high: Bool) -> u8 {
  if is_high { '1' } else { '0' }
}

// `noisy` has the ticks of the key's glitches.
fn model_stretches(exercise: Exercise, key: Str, noisy: [Int]) -> List<Stretch> {
  var found = List<Stretch>(), ticks = List<Int>(), waited = 0
  for tick in 0..key.size {
    if exercise.while_high is some(is_high) and key[tick] != level_of(is_high) {
      var end = tick
      while noisy.has(end - 1) { end -= 1 }
      found.push(Stretch { ticks: ticks.filter(each => each < end), end })
      ticks.clear()
      waited = 0
    } else if waited * 3 >= (exercise.settle else 0) {
      ticks.push(tick)
    } else {
      waited += 1
    }
  }

  found.push(Stretch { ticks, end: key.size - 1 })
  found.filter(stretch => not stretch.ticks.is_empty())
}

fn model_bad_parts(exercise: Exercise, led: Str, stretch: Stretch) -> List<(Int, Int)> {
  Stretch { ticks, end } = stretch
  if exercise.kind is :level {
    wrong = ticks.filter(tick => led[tick] != level_of(exercise.is_high))
    return wrong.first_items(1).map(tick => (tick, end))
  }

  if not exercise.is_nonstop { return [] }
  edges = ticks.filter(tick => has_edge(led, tick, exercise.answer))
  waits: List<(Int, Int)> = if edges.is_empty() {
    [(ticks[0], end)]
  } else {
    [(ticks[0], edges[0]), (edges[edges.size - 1], end)]
  }

  waits.filter(((from, to)) => (to - from) * 3 > exercise.longest)
}

// What's left of a verdict on the whole recording, and what's added, once it has its stretches.
fn in_stretches(whole: Verdict, exercise: Exercise, led: Str, key: Str, noisy: [Int]) -> Verdict {
  if exercise.kind is :delay { return whole }

  stretches = model_stretches(exercise, key, noisy)
  measured = whole.measured.filter(((from, to)) => {
    stretches.any(stretch => stretch.ticks.has(from) and stretch.ticks.has(to))
  })

  uses_key = exercise.while_high is not none
  Verdict {
    ..whole,
    measured,
    passes: not (uses_key and goes_unknown(key)),
    failure_starts: if uses_key { lapse_starts(key) } else { [] },
    stopped_at: if uses_key or exercise.is_nonstop { none } else { whole.stopped_at },
    stretches: stretches.size,
    unheld: whole.measured.size - measured.size,
    bad_parts: stretches.flat_map(stretch => model_bad_parts(exercise, led, stretch)),
  }
}

// The first tick of the level that has this one, and the tick after its last.
fn run_around(levels: Str, tick: Int) -> (Int, Int) {
  var from = tick, to = tick
  while from > 0 and levels[from - 1] == levels[tick] { from -= 1 }
  while to < levels.size and levels[to] == levels[tick] { to += 1 }
  (from, to)
}

fn is_brief(levels: Str, tick: Int, threshold: Int) -> Bool {
  (from, to) = run_around(levels, tick)
  from > 0 and to < levels.size and (to - from) * 3 < threshold
}

// The drawing without its glitches, how many it had, and their ticks.
fn model_glitches(levels: Str, threshold: Int) -> (Text, Int, List<Int>) {
  var kept = "", count = 0, noisy = List<Int>()
  for tick in 0..levels.size {
    var before_burst = tick
    while is_brief(levels, before_burst, threshold) { before_burst -= 1 }
    would_hide_unknown = not is_known(levels[tick]) and is_known(levels[before_burst])
    is_glitch = is_brief(levels, tick, threshold) and not would_hide_unknown
    if is_glitch and levels[tick] != levels[tick - 1] { count += 1 }
    if is_glitch { noisy.push(tick) }
    kept.add("{Char(if is_glitch { kept[tick - 1] } else { levels[tick] })}")
  }

  (kept, count, noisy)
}

// `noisy` has the ticks at which each drawing had a glitch.
fn model(exercise: Exercise, drawings: [Text], noisy: List<List<Int>> = [[], []]) -> Verdict {
  led = drawings[exercise.output]
  key = drawings[1 - exercise.output]
  whole = match exercise.kind {
    :width if exercise.is_high => Verdict {
      measured: between_edges(led, :rising, :falling),
      passes: true,
    }
    :width => Verdict { measured: between_edges(led, :falling, :rising), passes: true }
    :period => Verdict {
      measured: between_edges(led, exercise.answer, exercise.answer),
      passes: true,
      stopped_at: model_stop(exercise, led),
    }
    :delay => model_delays(exercise, led, key, noisy[1 - exercise.output])
    :level => Verdict { measured: [], passes: true }
  }

  found = in_stretches(whole, exercise, led, key, noisy[1 - exercise.output])
  Verdict { measured, passes, failure_starts, bad_parts, .. } = found
  has_enough = if exercise.kind is :level {
    found.stretches > 0
  } else {
    measured.size >= exercise.count
  }

  badly_timed =
    measured.filter(((from, to)) => not (exercise.shortest <= (to - from) * 3 <= exercise.longest))
  Verdict {
    ..found,
    passes: passes
      and badly_timed.is_empty()
      and bad_parts.is_empty()
      and has_enough
      and not goes_unknown(led),
    failure_starts: (
      failure_starts + (badly_timed + bad_parts).map(((from, _)) => from) + lapse_starts(led)
    ).sorted(),
  }
}

// The requirement that the excerpt is of, and the tick at which its failure starts.
fn model_first_failure(verdicts: [Verdict], size: Int) -> (Int, Int)? {
  for tick in 0..size {
    for index, verdict in verdicts {
      if verdict.failure_starts.has(tick) { return (index, tick) }
    }
  }

  (try verdicts.find_where(verdict => not verdict.passes), 0)
}

fn random_exercise(edit rng: random.Rng) -> Exercise {
  shortest = rng.below(5)
  Exercise {
    kind: Kind.all[rng.below(3)],
    output: rng.below(2),
    is_high: rng.below(2) == 0,
    press: Direction.all[rng.below(3)],
    answer: Direction.all[rng.below(3)],
    shortest,
    longest: shortest + rng.below(25),
    debounce: rng.below(8),
    count: 1 + rng.below(2),
  }
}

// Unless the sheet `says_when`, it has no `level`, `nonstop`, `while` or `settle`.
fn random_exercises(edit rng: random.Rng, says_when: Bool) -> List<Exercise> {
  List.filled_by(1 + rng.below(3), _ => {
    var exercise = random_exercise(edit rng)
    if says_when and rng.below(3) == 0 { exercise.kind = :level }
    if says_when and exercise.kind is not :delay {
      exercise.is_nonstop = exercise.kind is :period and rng.below(3) > 0
      if rng.below(3) > 0 { exercise.while_high = rng.below(2) == 0 }
      if rng.below(2) > 0 { exercise.settle = rng.below(11) }
    }

    exercise
  })
}

// Unknown levels are rare after the start, or nearly nothing would pass.
fn random_levels(edit rng: random.Rng, size: Int, is_slow: Bool = false) -> Text {
  var levels = "", level = "01xz"[rng.below(4)]
  for _ in 0..size {
    levels.add("{Char(level)}")
    choice = rng.below(if is_slow { 400 } else { 100 })
    if choice < 2 { level = "xz"[choice] } else if choice < 60 { level = "01"[choice % 2] }
  }

  levels
}

fn word_for(is_high: Bool) -> Str {
  if is_high { "high" } else { "low" }
}

fn line_of(exercise: Exercise, unit: Str) -> Text {
  output = names[exercise.output]
  button = "{names[1 - exercise.output]} {exercise.press} debounce {exercise.debounce}{unit}"
  limits = "{exercise.shortest}{unit} to {exercise.longest}{unit} count {exercise.count}"
  var line = match exercise.kind {
    :width => "width {output} {word_for(exercise.is_high)} {limits}"
    :period => "period {output} {exercise.answer} {limits}"
    :delay => "delay {button} {output} {exercise.answer} {limits}"
    :level => "level {output} {word_for(exercise.is_high)}"
  }

  if exercise.is_nonstop { line.add(" nonstop") }
  if exercise.while_high is some(is_high) {
    line.add(" while {names[1 - exercise.output]} {word_for(is_high)}")
  }

  if exercise.settle is some(time) { line.add(" settle {time}{unit}") }
  "{line}\n"
}

// The led is one bit of a bus. Each tick is written in one of the ways that mean the same.
fn dump_of(edit rng: random.Rng, drawings: [Text], start: Int, unit: Str) -> Text {
  var dump =
    "$timescale 3 {unit} $end $var wire 3 ! port $end $var wire 1 ? key $end $enddefinitions $end"
  for tick in 0..drawings[0].size {
    is_idle = 0 < tick < drawings[0].size - 1 and drawings.all(each => each[tick] == each[tick - 1])
    if is_idle and rng.below(2) == 0 { continue }

    values = "b1{Char(drawings[0][tick])}{tick % 2} ! {Char(drawings[1][tick])}?"
    dump.add("\n#{start + tick} ")
    dump.add(match rng.below(8) {
      0 => "$dumpvars {values} $end"
      1 => "$dumpall {values} $end"
      2 => "$dumpoff $end $dumpon {values} $end"
      3 => "{values} $comment 0? b0 ! #0 $end"
      4 => "1? #{start + tick}\r\n{values.upper_ascii()}"
      5 => values
      else => "x? {values}"  // This glitch lasts for no time.
    })
  }

  dump
}

fn verdict_of(mark: Mark, start: Int) -> Verdict {
  Verdict {
    measured: mark.measured.map(span => (span.from - start, span.to - start)),
    passes: mark.passes(),
    failure_starts: mark.failures.map(failure => failure.span.from - start).sorted(),
    stopped_at: mark.stopped_at.map(time => time - start),
    has_early_edge: mark.has_early_edge,
    bounces: mark.bounces,
    stretches: mark.stretches,
    unheld: mark.unheld,
    bad_parts: mark.failures
      .filter(failure => failure.fault is :overdue(_, _) | :wrong_level(_, _, _))
      .map(failure => (failure.span.from - start, failure.span.to - start)),
  }
}

fn expect_verdicts_in(report: Str, verdicts: [Verdict]) {
  shown = report.lines().map(line => line.first_bytes(4)).filter(word => word is "PASS" | "FAIL")
  expect shown == verdicts.map(verdict => if verdict.passes { "PASS" } else { "FAIL" })

  met = verdicts.count(verdict => verdict.passes)
  expect report.ends_with(
    "\n{met} of {verdicts.size} requirement{if verdicts.size > 1 { "s" } else { "" }} met.\n"
  )
}

// The excerpt has this requirement's signals, as they were drawn, and no other.
fn expect_same_levels(excerpt: Submission, exercise: Exercise, drawings: [Text], start: Int) {
  for signal, drawing in drawings {
    is_used =
      signal == exercise.output or exercise.kind is :delay or exercise.while_high is not none
    expect (excerpt.matches[signal] is :found(_)) == is_used
    if not is_used { continue }

    for time in excerpt.recording.span.from..=excerpt.recording.span.to {
      expect excerpt.recording.waves[signal].level_at(time).letter[0] == drawing[time - start]
    }
  }
}

test "marks, feedback and excerpts agree with the model" (seed: u64) {
  var rng = random.new(seed)
  for round in 0..40 {
    exercises = random_exercises(edit rng, says_when: round >= 20)
    size = 1 + rng.below(30)

    // A slow signal makes stretches that are long enough to hold several periods.
    drawings =
      List.filled_by(2, signal => random_levels(edit rng, size, round >= 30 and signal == 1))
    start = [0, 7, Int.max_value() - size + 1][rng.below(3)]
    unit = units[rng.below(units.size)]
    verdicts = exercises.map(exercise => model(exercise, drawings))

    lines = exercises.map(exercise => line_of(exercise, unit)).join("")
    sheet = sheets.parse("signal led port[1]\nsignal key\n{lines}")
    submission = mark_dump(sheet, dump_of(edit rng, drawings, start, unit).bytes)
    expect submission.marks.map(mark => verdict_of(mark, start)) == verdicts
    expect submission.passes() == verdicts.all(verdict => verdict.passes)
    expect_verdicts_in(feedback.report(sheet, submission), verdicts)

    excerpt = excerpts.of_first_failure(sheet, submission)
    expect (excerpt is none) == submission.passes()
    dump = excerpt?.dump() else continue
    (index, tick) = model_first_failure(verdicts, size) else panic("a requirement failed")
    expect excerpt?.culprit.index == index
    expect dump.starts_with("$comment The first failure is from #{start + tick} to ")

    again = mark_dump(sheet, dump.bytes)
    expect again.recording.scale == submission.recording.scale
    expect again.recording.span == excerpt?.window
    expect_same_levels(again, exercises[index], drawings, start)
    if not verdicts[index].failure_starts.is_empty() {
      expect verdict_of(again.marks[index], start).failure_starts.has(tick)
    }
  }
}

// The feedback, the verdict and the excerpt.
fn results_of(sheet: Sheet, dump: Str) -> (Text, Bool, Text?) {
  submission = mark_dump(sheet, dump.bytes)
  excerpt = excerpts.of_first_failure(sheet, submission)
  (feedback.report(sheet, submission), submission.passes(), excerpt?.dump())
}

fn sheet_with_glitches(exercises: [Exercise], thresholds: [Int?], unit: Str) -> Sheet {
  var text = "signal led port[1]\nsignal key\n"
  for exercise in exercises { text.add(line_of(exercise, unit)) }
  for signal, threshold in thresholds {
    if threshold is some(time) { text.add("glitch {names[signal]} {time}{unit}\n") }
  }

  sheets.parse(text) catch e { panic("{e.message}") }
}

// The feedback without the signals' lines.
fn requirements_in(report: Str) -> Str { report.cut_text("\n\n").1 else panic("a line is blank") }

test "with glitches, marks follow the model and excerpts show the recording" (seed: u64) {
  var rng = random.new(seed)
  for round in 0..20 {
    exercises = random_exercises(edit rng, says_when: round >= 10)
    size = 1 + rng.below(40)
    drawings = List.filled_by(2, _ => random_levels(edit rng, size))
    thresholds = List.filled_by(2, _ => if rng.below(4) > 0 { some(rng.below(11)) } else { none })
    start = [0, 7, Int.max_value() - size + 1][rng.below(3)]
    unit = units[rng.below(units.size)]
    modeled = List.filled_by(2, at => model_glitches(drawings[at], thresholds[at] else 0))
    clean = modeled.map(((levels, _, _)) => levels)
    noisy = modeled.map(((_, _, ticks)) => ticks)
    verdicts = exercises.map(exercise => model(exercise, clean, noisy))

    sheet = sheet_with_glitches(exercises, thresholds, unit)
    submission = mark_dump(sheet, dump_of(edit rng, drawings, start, unit).bytes)
    expect submission.marks.map(mark => verdict_of(mark, start)) == verdicts

    report = feedback.report(sheet, submission)
    for signal, (_, count, _) in modeled {
      line = report.lines()[signal]
      expect line.contains("ignoring") == (thresholds[signal] is not none)
      expect line.contains(", ignoring {count} glitch") == (thresholds[signal] is not none)
    }

    // Unless a burst times a press or ends a stretch, it's as if no glitch had been recorded.
    if verdicts == exercises.map(exercise => model(exercise, clean)) {
      plain_sheet = sheet_with_glitches(exercises, [], unit)
      (clean_report, _, _) = results_of(plain_sheet, dump_of(edit rng, clean, start, unit))
      expect requirements_in(report) == requirements_in(clean_report)
    }

    excerpt = excerpts.of_first_failure(sheet, submission)
    expect (excerpt is none) == verdicts.all(verdict => verdict.passes)
    dump = excerpt?.dump() else continue
    (index, tick) = model_first_failure(verdicts, size) else panic("a requirement failed")
    expect dump.starts_with("$comment The first failure is from #{start + tick} to ")
    expect_same_levels(mark_dump(sheet, dump.bytes), exercises[index], drawings, start)
  }
}

// From its first contact, a key bounces for up to 12 ticks, and then rests at the level `to`.
fn bouncing(edit rng: random.Rng, from: Str, to: Str, size: Int) -> Text {
  var key = ""
  for _ in 0..rng.below(4) {
    key.add(to.repeat(1 + rng.below(2)) + from.repeat(1 + rng.below(2)))
  }

  key + to.repeat(size - key.size)
}

// The key has 20 ticks of rest, then bounces, and is held until its 60th tick. The led rises
// `delay` ticks after the first contact, if at all. Returns the drawings of both.
fn bouncing_press(edit rng: random.Rng, delay: Int?) -> (Text, Text) {
  led = "0".repeat(20 + (delay else 40)).pad_end(60, '1')
  (led, "1".repeat(20) + bouncing(edit rng, from: "1", to: "0", size: 40))
}

test "however a button bounces, a prompt board passes and a slow or deaf one fails" (seed: u64) {
  var rng = random.new(seed)
  for _ in 0..20 {
    patience = rng.below(15)
    sheet = sheets.parse("""
      signal led port[1]
      signal key
      glitch key 9us
      delay key falling debounce {rng.below(60)}us led rising 0s to {patience * 3}us
      """)

    // A slow answer is too late even for the last of the bounces.
    var drawings: List<Text> = ["", ""], is_prompt = true
    for _ in 0..=rng.below(3) {
      delay: Int? = match rng.below(8) {
        0 => none
        1 => 13 + patience + rng.below(10)
        else => rng.below(patience + 1)
      }

      if not (delay is some(ticks) and ticks <= patience) { is_prompt = false }
      (led, key) = bouncing_press(edit rng, delay)
      drawings[0].add(led)
      drawings[1].add(key)
    }

    expect mark_dump(sheet, dump_of(edit rng, drawings, 0, "us").bytes).passes() == is_prompt
  }
}

// A correct doorbell sounds from a press's first contact to a release's. The others are one tick
// out: one sounds before the press, and one's last rise is 5 ticks before the release.
type Doorbell = correct | starts_early | dies_early

// The key has 5 ticks of rest, and then a press and a release that both bounce. The led's tone has
// a period of 4 ticks. Returns the drawings of both.
fn bouncing_ring(edit rng: random.Rng, doorbell: Doorbell) -> (Text, Text) {
  held = 30 + rng.below(12)
  press = bouncing(edit rng, from: "1", to: "0", size: held)
  release = bouncing(edit rng, from: "0", to: "1", size: 20)

  tone = "0".repeat(rng.below(4)) + "1100".repeat(11)
  led = match doorbell {
    :correct => "00000{tone[..held]}"
    :starts_early => "00001{tone[..held]}"
    :dies_early => "{"1100".repeat((held - 1) / 4)}0".pad_start(5 + held, '0')
  }

  (led.pad_end(held + 25, '0'), "11111{press}{release}")
}

test "however a button bounces, a doorbell passes exactly if it's correct" (seed: u64) {
  var rng = random.new(seed)
  for _ in 0..20 {
    when = "settle {rng.below(13)}us"
    sheet = sheets.parse("""
      signal led port[1]
      signal key
      glitch key 9us
      width led high 6us to 6us while key low {when}
      period led rising 12us to 12us nonstop while key low {when}
      level led low while key high {when}
      """)

    var drawings: List<Text> = ["", ""], is_correct = true
    for _ in 0..=rng.below(3) {
      doorbell = if rng.below(2) == 0 { Doorbell.correct } else { Doorbell.all[rng.below(3)] }
      if doorbell is not :correct { is_correct = false }
      (led, key) = bouncing_ring(edit rng, doorbell)
      drawings[0].add(led)
      drawings[1].add(key)
    }

    expect mark_dump(sheet, dump_of(edit rng, drawings, 0, "us").bytes).passes() == is_correct
  }
}

test "a short spike on a steady high or low changes no requirement's feedback" (seed: u64) {
  var rng = random.new(seed)
  for round in 0..20 {
    threshold = 4 + rng.below(9)
    margin = threshold.ceil_div(3)
    width = 1 + rng.below(margin - 1)
    exercises = random_exercises(edit rng, says_when: round >= 10)
    sheet = sheet_with_glitches(exercises, [threshold, threshold], "us")

    before = random_levels(edit rng, rng.below(15))
    after = random_levels(edit rng, rng.below(15))
    (level, other) = [("0", "1"), ("1", "0")][rng.below(2)]
    side = level.repeat(margin)
    steady = "{before}{side}{level.repeat(width)}{side}{after}"
    spiked = "{before}{side}{other.repeat(width)}{side}{after}"

    var drawings = List.filled(2, random_levels(edit rng, steady.size))
    drawings[round % 2] = steady
    (steady_report, _, _) = results_of(sheet, dump_of(edit rng, drawings, 0, "us"))
    drawings[round % 2] = spiked
    (spiked_report, _, _) = results_of(sheet, dump_of(edit rng, drawings, 0, "us"))
    expect requirements_in(spiked_report) == requirements_in(steady_report)
  }
}

test "adding a closing $dumpoff changes no feedback, verdict or excerpt" (seed: u64) {
  var rng = random.new(seed)
  values = ["bx !", "b0 !", "b111 !", "x?", "z?", "0?", "1?"]
  for round in 0..20 {
    lines = random_exercises(edit rng, says_when: round >= 10).map(each => line_of(each, "ms"))
    sheet = sheets.parse("signal led port[1]\nsignal key\n{lines.join("")}")
    size = 1 + rng.below(30)
    drawings = List.filled_by(2, _ => random_levels(edit rng, size))
    dump = dump_of(edit rng, drawings, 0, "ms")
    if dump.contains("#{size - 1} $dumpoff") { continue }  // It has one there already.

    inside = List.filled_by(rng.below(4), _ => values[rng.below(values.size)]).join(" ")
    expect results_of(sheet, "{dump} $dumpoff {inside} $end") == results_of(sheet, dump)
  }
}

test "feedback, verdict and excerpt are the same whichever way the end is given" (seed: u64) {
  var rng = random.new(seed)
  pauses = ["", "$dumpoff $end", "$dumpoff x?"]
  for round in 0..20 {
    exercises = random_exercises(edit rng, says_when: round >= 10)
    sheet = sheet_with_glitches(exercises, [rng.below(8), rng.below(8)], "ms")
    size = 1 + rng.below(30)
    drawings = List.filled_by(2, _ => random_levels(edit rng, size))
    dump = "{dump_of(edit rng, drawings, 0, "ms")} {pauses[rng.below(pauses.size)]}"
    end = size - 1 + [0, 1, rng.below(20)][rng.below(3)]
    expect results_of(sheet, "{dump} $vcdclose #{end} $end") == results_of(sheet, "{dump} #{end}")
  }
}

test "a closing $dumpoff doesn't make the last level a glitch" {
  sheet = sheets.parse("signal led\nglitch led 5s\nlevel led low")
  dump = "$timescale 1s $end $var wire 1 ! led $end $enddefinitions $end #0 0! #9 1! #10"
  expect results_of(sheet, "{dump} $dumpoff {each("x!", "0!")} $end") == results_of(sheet, dump)
}

test "a closing $dumpoff adds nothing to the excerpt of a pin that never had a value" {
  sheet = sheets.parse("signal led\nwidth led high 1s to 2s")
  dump = "$timescale 1s $end $var wire 1 ! led $end $enddefinitions $end #0 #5"
  expect results_of(sheet, "{dump} $dumpoff x! $end") == results_of(sheet, dump)
}

fn passes_with_pulse(sheet: Sheet, timescale: Str, ticks: Int) -> Bool {
  header = "$timescale {timescale} $end $var wire 1 ! led $end $enddefinitions $end"
  mark_dump(sheet, "{header} #0 0! #1 1! #{1 + ticks} 0!".bytes).passes()
}

test "at every scale, a time on a limit passes and one tick outside it fails" {
  (unit, zeros) = each(("fs", 0), ("ps", 3), ("ns", 6), ("us", 9), ("ms", 12), ("s", 15))
  number = each(1, 10, 100, 9223)

  // A float can't tell the larger of these from its neighbors.
  ticks = each(2, 2.pow(62))
  shortest = i128(ticks) * number * 10.pow(zeros)
  longest = i128(ticks + 1) * number * 10.pow(zeros)
  sheet = sheets.parse("signal led\nwidth led high {shortest}fs to {longest}fs")
  expect [-1, 0, 1, 2].map(offset => passes_with_pulse(sheet, "{number} {unit}", ticks + offset))
    == [false, true, true, false]
}

test "the longest settle time leaves no stretch, even at the last timestamp that there can be" {
  longest = i128(1) << 126
  sheet = sheets.parse(
    "signal led\nsignal key\nlevel led low {each("", "while key low")} settle {longest}fs"
  )
  header = "$timescale 1fs $end $var wire 1 ! led $end $var wire 1 ? key $end $enddefinitions $end"
  (report, passes, excerpt) = results_of(sheet, "{header} #0 0! 1? #{Int.max_value()} 0?")
  expect report.contains("Needs at least 1 stretch.") and not passes and excerpt is not none
}

// Draws the sheet's signals, which have to be called led and key.
fn waves_in(signals: Str, variables: Str, changes: Str) -> Text {
  sheet = sheets.parse("{signals}\ndelay key rising led rising 0s to 1s")
  dump = "$timescale 1s $end {variables} $enddefinitions $end {changes}"
  recording = mark_dump(sheet, dump.bytes).recording
  recording.waves.map(wave => drawing_of(wave, recording.span.to)).join(" ")
}

test "two signals may be bits of one bus" {
  signals = "signal led port[70]\nsignal key port[0]"
  changes = "#0 b0 ! #1 b1 ! #2 b1{"0".repeat(70)} ! #3 bz1 !"
  expect waves_in(signals, "$var wire 71 ! port $end", changes) == "001z 0101"
}

test "codes that look alike, or like other words, are told apart" {
  (led, key) = each(("!", "!!"), ("a", "A"), ("#1", "$"), ("b", "r"), ("0", "1"))
  variables = "$var wire 1 {led} led $end $var wire 1 {key} key $end"
  changes = "#0 0{led} 0{key} #1 1{key} #2 b1 {led} #3 b0 {key}"
  expect waves_in("signal led\nsignal key", variables, changes) == "0011 0110"
}

// Each of these has a pulse of 40s or an unknown level, in or after the damage.
test "a misspelled command or a lost $end doesn't hide a failure" {
  sheet = sheets.parse("signal led\nwidth led high 1s to 2s")
  damaged = each(
    "$enddefinitions $end #0 0! #1 $dumpal 1! $end #41 0!",
    "$enddefinitions $end #0 0! #1 $DUMPOFF x! $end #41 0!",
    "$enddefinitions $end #0 0! $dumpflush #1 1! #41 $dumpall 0! $end",
    "$enddefinitions $end #0 0! $comment reset$end #1 1! #41 0! $comment done $end",
    "$enddefinitions #0 $dumpvars 0! $end #1 1! #41 0!",
    "$dumpvars 0! $end $enddefinitions $end #1 1! #41 0!",
  )
  dump = "$timescale 1s $end $var wire 1 ! led $end {damaged} #50 1! #51 0!"
  expect mark_dump(sheet, dump.bytes) fails vcd_tokens.Damaged { .. }
}

// This has each kind of section, and a comment before each way in which values can follow one.
const whole_dump = """
  $date today $end $timescale 1s $end $scope module board $end
  $var wire 2 p port $end $var real 64 v volts $end $var wire 1 ! led $end $upscope $end
  $enddefinitions $end
  $comment starting $end $dumpvars 0! b0 p $end
  #1 $comment a pulse $end 1! $comment and a bus $end b10 p $comment then time $end
  #2 $comment all of it $end $dumpall 0! b1 p r3.3 v $end
  #3 $comment pausing $end $dumpoff x! bx p $end
  #4 $dumpon 1! b11 p $end $comment done $end
  #5 $vcdclose #5 $end
  """

// The keyword after a slip of the hand, with the space before it.
fn slip_in(keyword: Str) -> Text {
  at = each(0..keyword.size)
  each(
    " {keyword[..at]}{keyword[at + 1..]}",
    " {keyword[..at]}q{keyword[at..]}",
    " {keyword.upper_ascii()}",
    "{keyword}",
    if keyword == "$end" { "" } else { " {keyword} {keyword}" },
  )
}

test "a dump with a slip in any keyword is refused, or read as it was meant" {
  sheet = sheets.parse("signal led\nsignal key port[1]\nwidth led high 1s to 2s")
  meant = mark_dump(sheet, whole_dump.bytes)

  var words = whole_dump.words().map(word => " {word}")
  at = each(0..words.size)
  if not words[at].starts_with(" $") { return }
  words[at] = slip_in(copy words[at].trim())

  found = mark_dump(sheet, words.join("").bytes) catch vcd_tokens.Damaged(_) { return }
  expect found.recording == meant.recording
}
