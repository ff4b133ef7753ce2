// A slow model of a marking, which looks at every tick in turn. It follows the words of README.md
// and NOTES.md, and must import none of the program's code, so that one slip can't change both.

pub type Kind = width | period | delay | level
pub type Direction = rising | falling | changing

// A tick is 3 of the sheet's unit, so its times fall both on ticks and between them.
pub data Exercise {
  kind: Kind,
  output: Int,  // the signal that's measured, as 0 or 1. A button, or a `while`, is the other.
  is_high: Bool,
  press: Direction,
  answer: Direction,
  shortest: Int,
  longest: Int,
  debounce: Int,
  count: Int,
  is_nonstop: Bool = false,
  while_high: Bool? = none,
  settle: Int? = none,
}

pub data Verdict {
  measured: List<(Int, Int)>,
  passes: Bool,
  failure_starts: List<Int> = [],  // in order
  stopped_at: Int? = none,
  has_early_edge: Bool = false,
  bounces: Int = 0,
  stretches: Int = 0,
  unheld: Int = 0,
  bad_parts: List<(Int, Int)> = [],  // of stretches, under `nonstop` or `level`
}

// A drawing without its glitches, how many it had, and their ticks.
pub data Cleaned { levels: Text, glitches: Int = 0, glitch_ticks: List<Int> = [] }

data Stretch { ticks: List<Int>, end: Int }

fn is_known(level: u8) -> Bool { level is '0' | '1' }

fn has_edge(levels: Str, tick: Int, direction: Direction) -> Bool {
  if not (0 < tick < levels.size) { return false }
  step = levels[tick - 1..tick + 1]
  (step == "01" and direction != :falling) or (step == "10" and direction != :rising)
}

fn goes_unknown(levels: Str) -> Bool { ["0x", "0z", "1x", "1z"].any(step => levels.contains(step)) }

// The ticks at which an unknown level begins, after the first known one.
fn lapse_starts(levels: Str) -> List<Int> {
  List.filled_by(levels.size, tick => tick).filter(tick => {
    levels.bytes[..tick].any(level => is_known(level))
      and not is_known(levels[tick])
      and levels[tick] != levels[tick - 1]
  })
}

// The next such edge from this tick on, unless an unknown level comes first.
fn next_edge(levels: Str, from: Int, direction: Direction) -> Int? {
  for tick in from..levels.size {
    if not is_known(levels[tick - 1]) or not is_known(levels[tick]) { return none }
    if has_edge(levels, tick, direction) { return tick }
  }

  none
}

fn between_edges(levels: Str, first: Direction, second: Direction) -> List<(Int, Int)> {
  var measured = List<(Int, Int)>()
  for tick in 0..levels.size {
    if has_edge(levels, tick, first) and next_edge(levels, tick + 1, second) is some(end) {
      measured.push((tick, end))
    }
  }

  measured
}

fn is_press(key: Str, tick: Int, exercise: Exercise) -> Bool {
  if not has_edge(key, tick, exercise.press) { return false }
  var rested = 0
  while rested < tick and key[tick - 1 - rested] == key[tick - 1] { rested += 1 }
  rested * 3 >= exercise.debounce
}

// Before this tick there's nothing but unknown levels, and then one known one.
fn ends_first_level(key: Str, tick: Int) -> Bool {
  before = key.bytes[..tick]
  before[before.skip(0, ascii_set("xz"))..].all(level => level == key[tick - 1])
}

// The tick that a press is timed from.
fn model_press_time(exercise: Exercise, led: Str, key: Cleaned, press: Int) -> Int {
  var tick = press, is_answered = false
  while key.glitch_ticks.has(tick - 1) {
    tick -= 1
    if has_edge(led, tick, exercise.answer) { is_answered = true }
  }

  if is_answered { tick } else { press }
}

fn model_delays(exercise: Exercise, led: Str, key: Cleaned) -> Verdict {
  ticks = List.filled_by(key.levels.size, tick => tick)
  edges = ticks.filter(tick => is_press(key.levels, tick, exercise))
  presses = edges.map(tick => model_press_time(exercise, led, key, tick))
  others = ticks.filter(tick => has_edge(key.levels, tick, exercise.press) and not edges.has(tick))
  has_early_edge = others.any(tick => ends_first_level(key.levels, tick))
  var bounces = others.count(tick => not ends_first_level(key.levels, tick))
  var measured = List<(Int, Int)>()
  var passes = not goes_unknown(key.levels)
  var last_in_time: Int? = none
  var failure_starts = lapse_starts(key.levels)
  for press in presses {
    deadline = press + exercise.longest / 3
    answer = next_edge(led, press, exercise.answer)
    if answer is some(tick) and tick <= deadline {
      if last_in_time != tick { measured.push((press, tick)) } else { bounces += 1 }
      last_in_time = tick
      continue
    }

    if deadline < led.size or not is_known(led[press - 1]) { passes = false }
    if answer is some(tick) and not presses.any(other => press < other <= tick) {
      measured.push((press, tick))
    } else if deadline < led.size or led.bytes[press - 1..].any(level => not is_known(level)) {
      failure_starts.push(press)
    }
  }

  Verdict { measured, passes, failure_starts, has_early_edge, bounces }
}

fn model_stop(exercise: Exercise, led: Str) -> Int? {
  ticks = List.filled_by(led.size, tick => tick)
  last = try ticks.find_last_where(tick => has_edge(led, tick, exercise.answer))
  if (led.size - 1 - last) * 3 > exercise.longest { last } else { none }
}

fn level_of(is_high: Bool) -> u8 {
  if is_high { '1' } else { '0' }
}

fn model_stretches(exercise: Exercise, key: Cleaned) -> List<Stretch> {
  var found = List<Stretch>(), ticks = List<Int>(), waited = 0
  for tick in 0..key.levels.size {
    if exercise.while_high is some(is_high) and key.levels[tick] != level_of(is_high) {
      var end = tick
      while key.glitch_ticks.has(end - 1) { end -= 1 }
      found.push(Stretch { ticks: ticks.filter(each => each < end), end })
      ticks.clear()
      waited = 0
    } else if waited * 3 >= (exercise.settle else 0) {
      ticks.push(tick)
    } else {
      waited += 1
    }
  }

  found.push(Stretch { ticks, end: key.levels.size - 1 })
  found.filter(stretch => not stretch.ticks.is_empty())
}

fn model_bad_parts(exercise: Exercise, led: Str, stretch: Stretch) -> List<(Int, Int)> {
  Stretch { ticks, end } = stretch
  if exercise.kind is :level {
    wrong = ticks.filter(tick => led[tick] != level_of(exercise.is_high))
    return wrong.first_items(1).map(tick => (tick, end))
  }

  if not exercise.is_nonstop { return [] }
  edges = ticks.filter(tick => has_edge(led, tick, exercise.answer))
  waits: List<(Int, Int)> = if edges.is_empty() {
    [(ticks[0], end)]
  } else {
    [(ticks[0], edges[0]), (edges[edges.size - 1], end)]
  }

  waits.filter(((from, to)) => (to - from) * 3 > exercise.longest)
}

// What's left of a verdict on the whole recording, and what's added, once it has its stretches.
fn in_stretches(whole: Verdict, exercise: Exercise, led: Str, key: Cleaned) -> Verdict {
  if exercise.kind is :delay { return whole }

  stretches = model_stretches(exercise, key)
  measured = whole.measured.filter(((from, to)) => {
    stretches.any(stretch => stretch.ticks.has(from) and stretch.ticks.has(to))
  })

  uses_key = exercise.while_high is not none
  Verdict {
    ..whole,
    measured,
    passes: not (uses_key and goes_unknown(key.levels)),
    failure_starts: if uses_key { lapse_starts(key.levels) } else { [] },
    stopped_at: if uses_key or exercise.is_nonstop { none } else { whole.stopped_at },
    stretches: stretches.size,
    unheld: whole.measured.size - measured.size,
    bad_parts: stretches.flat_map(stretch => model_bad_parts(exercise, led, stretch)),
  }
}

// The first tick of the level that has this one, and the tick after its last.
fn run_around(levels: Str, tick: Int) -> (Int, Int) {
  var from = tick, to = tick
  while from > 0 and levels[from - 1] == levels[tick] { from -= 1 }
  while to < levels.size and levels[to] == levels[tick] { to += 1 }
  (from, to)
}

fn is_brief(levels: Str, tick: Int, threshold: Int) -> Bool {
  (from, to) = run_around(levels, tick)
  from > 0 and to < levels.size and (to - from) * 3 < threshold
}

pub fn model_glitches(levels: Str, threshold: Int) -> Cleaned {
  var kept = "", glitches = 0, glitch_ticks = List<Int>()
  for tick in 0..levels.size {
    var before_burst = tick
    while is_brief(levels, before_burst, threshold) { before_burst -= 1 }
    would_hide_unknown = not is_known(levels[tick]) and is_known(levels[before_burst])
    is_glitch = is_brief(levels, tick, threshold) and not would_hide_unknown
    if is_glitch and levels[tick] != levels[tick - 1] { glitches += 1 }
    if is_glitch { glitch_ticks.push(tick) }
    kept.add("{Char(if is_glitch { kept[tick - 1] } else { levels[tick] })}")
  }

  Cleaned { levels: kept, glitches, glitch_ticks }
}

pub fn model(exercise: Exercise, signals: [Cleaned]) -> Verdict {
  led = signals[exercise.output].levels
  key = signals[1 - exercise.output]
  whole = match exercise.kind {
    :width if exercise.is_high => Verdict {
      measured: between_edges(led, :rising, :falling),
      passes: true,
    }
    :width => Verdict { measured: between_edges(led, :falling, :rising), passes: true }
    :period => Verdict {
      measured: between_edges(led, exercise.answer, exercise.answer),
      passes: true,
      stopped_at: model_stop(exercise, led),
    }
    :delay => model_delays(exercise, led, key)
    :level => Verdict { measured: [], passes: true }
  }

  found = in_stretches(whole, exercise, led, key)
  Verdict { measured, passes, failure_starts, bad_parts, .. } = found
  has_enough = if exercise.kind is :level {
    found.stretches > 0
  } else {
    measured.size >= exercise.count
  }

  badly_timed =
    measured.filter(((from, to)) => not (exercise.shortest <= (to - from) * 3 <= exercise.longest))
  Verdict {
    ..found,
    passes: passes
      and badly_timed.is_empty()
      and bad_parts.is_empty()
      and has_enough
      and not goes_unknown(led),
    failure_starts: (
      failure_starts + (badly_timed + bad_parts).map(((from, _)) => from) + lapse_starts(led)
    ).sorted(),
  }
}

// The requirement that the excerpt is of, and the tick at which its failure starts.
pub fn model_first_failure(verdicts: [Verdict], size: Int) -> (Int, Int)? {
  for tick in 0..size {
    for index, verdict in verdicts {
      if verdict.failure_starts.has(tick) { return (index, tick) }
    }
  }

  (try verdicts.find_where(verdict => not verdict.passes), 0)
}
