// Draws random exercises and levels, and writes them out as the program's sheets and dumps.
import random
import ../sheets { Sheet }
import ./model { Direction, Exercise, Kind }

pub const units: List<Text> = ["fs", "ps", "ns", "us", "ms", "s"]
const names: List<Text> = ["led", "key"]

fn random_exercise(edit rng: random.Rng) -> Exercise {
  shortest = rng.below(5)
  Exercise {
    kind: Kind.all[rng.below(3)],
    output: rng.below(2),
    is_high: rng.below(2) == 0,
    press: Direction.all[rng.below(3)],
    answer: Direction.all[rng.below(3)],
    shortest,
    longest: shortest + rng.below(25),
    debounce: rng.below(8),
    count: 1 + rng.below(2),
  }
}

// Unless the sheet `says_when`, it has no `level`, `nonstop`, `while` or `settle`.
pub fn random_exercises(edit rng: random.Rng, says_when: Bool) -> List<Exercise> {
  List.filled_by(1 + rng.below(3), _ => {
    var exercise = random_exercise(edit rng)
    if says_when and rng.below(3) == 0 { exercise.kind = :level }
    if says_when and exercise.kind is not :delay {
      exercise.is_nonstop = exercise.kind is :period and rng.below(3) > 0
      if rng.below(3) > 0 { exercise.while_high = rng.below(2) == 0 }
      if rng.below(2) > 0 { exercise.settle = rng.below(11) }
    }

    exercise
  })
}

// Unknown levels are rare after the start, or nearly nothing would pass.
pub fn random_levels(edit rng: random.Rng, size: Int, is_slow: Bool = false) -> Text {
  var levels = "", level = "01xz"[rng.below(4)]
  for _ in 0..size {
    levels.add("{Char(level)}")
    choice = rng.below(if is_slow { 400 } else { 100 })
    if choice < 2 { level = "xz"[choice] } else if choice < 60 { level = "01"[choice % 2] }
  }

  levels
}

fn word_for(is_high: Bool) -> Str {
  if is_high { "high" } else { "low" }
}

fn line_of(exercise: Exercise, unit: Str) -> Text {
  output = names[exercise.output]
  button = "{names[1 - exercise.output]} {exercise.press} debounce {exercise.debounce}{unit}"
  limits = "{exercise.shortest}{unit} to {exercise.longest}{unit} count {exercise.count}"
  var line = match exercise.kind {
    :width => "width {output} {word_for(exercise.is_high)} {limits}"
    :period => "period {output} {exercise.answer} {limits}"
    :delay => "delay {button} {output} {exercise.answer} {limits}"
    :level => "level {output} {word_for(exercise.is_high)}"
  }

  if exercise.is_nonstop { line.add(" nonstop") }
  if exercise.while_high is some(is_high) {
    line.add(" while {names[1 - exercise.output]} {word_for(is_high)}")
  }

  if exercise.settle is some(time) { line.add(" settle {time}{unit}") }
  "{line}\n"
}

// The led is one bit of a bus. Each tick is written in one of the ways that mean the same.
pub fn random_dump(edit rng: random.Rng, drawings: [Text], start: Int, unit: Str) -> Text {
  var dump =
    "$timescale 3 {unit} $end $var wire 3 ! port $end $var wire 1 ? key $end $enddefinitions $end"
  for tick in 0..drawings[0].size {
    is_idle = 0 < tick < drawings[0].size - 1 and drawings.all(each => each[tick] == each[tick - 1])
    if is_idle and rng.below(2) == 0 { continue }

    values = "b1{Char(drawings[0][tick])}{tick % 2} ! {Char(drawings[1][tick])}?"
    dump.add("\n#{start + tick} ")
    dump.add(match rng.below(8) {
      0 => "$dumpvars {values} $end"
      1 => "$dumpall {values} $end"
      2 => "$dumpoff $end $dumpon {values} $end"
      3 => "{values} $comment 0? b0 ! #0 $end"
      4 => "1? #{start + tick}\r\n{values.upper_ascii()}"
      5 => values
      else => "x? {values}"  // Of a timestamp's values, only the last counts.
    })
  }

  dump
}

// A signal that has a threshold gets a `glitch` line.
pub fn sheet_of(exercises: [Exercise], unit: Str, thresholds: [Int?] = []) -> Sheet {
  var text = "signal led port[1]\nsignal key\n"
  for exercise in exercises { text.add(line_of(exercise, unit)) }
  for signal, threshold in thresholds {
    if threshold is some(time) { text.add("glitch {names[signal]} {time}{unit}\n") }
  }

  sheets.parse(text) catch e { panic("{e.message}") }
}
