// Changes to a random recording that must make no difference to its marks.
import random
import ../submissions { requirements_in, results_of }
import ./generators { random_dump, random_exercises, random_levels, sheet_of }

test "a short spike on a steady high or low changes no requirement's feedback" (seed: u64) {
  var rng = random.new(seed)
  for round in 0..20 {
    threshold = 4 + rng.below(9)
    margin = threshold.ceil_div(3)
    width = 1 + rng.below(margin - 1)
    exercises = random_exercises(edit rng, says_when: round >= 10)
    sheet = sheet_of(exercises, "us", thresholds: [threshold, threshold])

    before = random_levels(edit rng, rng.below(15))
    after = random_levels(edit rng, rng.below(15))
    (level, other) = [("0", "1"), ("1", "0")][rng.below(2)]
    side = level.repeat(margin)
    steady = "{before}{side}{level.repeat(width)}{side}{after}"
    spiked = "{before}{side}{other.repeat(width)}{side}{after}"

    var drawings = List.filled(2, random_levels(edit rng, steady.size))
    drawings[round % 2] = steady
    steady_report = results_of(sheet, random_dump(edit rng, drawings, 0, "us")).report
    drawings[round % 2] = spiked
    spiked_report = results_of(sheet, random_dump(edit rng, drawings, 0, "us")).report
    expect requirements_in(spiked_report) == requirements_in(steady_report)
  }
}

test "adding a closing $dumpoff changes no feedback, verdict or excerpt" (seed: u64) {
  var rng = random.new(seed)
  values = ["bx !", "b0 !", "b111 !", "x?", "z?", "0?", "1?"]
  for round in 0..20 {
    sheet = sheet_of(random_exercises(edit rng, says_when: round >= 10), "ms")
    size = 1 + rng.below(30)
    drawings = List.filled_by(2, _ => random_levels(edit rng, size))
    dump = random_dump(edit rng, drawings, 0, "ms")
    if dump.contains("#{size - 1} $dumpoff") { continue }  // It has one there already.

    inside = List.filled_by(rng.below(4), _ => values[rng.below(values.size)]).join(" ")
    expect results_of(sheet, "{dump} $dumpoff {inside} $end") == results_of(sheet, dump)
  }
}

test "feedback, verdict and excerpt are the same whichever way the end is given" (seed: u64) {
  var rng = random.new(seed)
  pauses = ["", "$dumpoff $end", "$dumpoff x?"]
  for round in 0..20 {
    exercises = random_exercises(edit rng, says_when: round >= 10)
    sheet = sheet_of(exercises, "ms", thresholds: [rng.below(8), rng.below(8)])
    size = 1 + rng.below(30)
    drawings = List.filled_by(2, _ => random_levels(edit rng, size))
    dump = "{random_dump(edit rng, drawings, 0, "ms")} {pauses[rng.below(pauses.size)]}"
    end = size - 1 + [0, 1, rng.below(20)][rng.below(3)]
    expect results_of(sheet, "{dump} $vcdclose #{end} $end") == results_of(sheet, "{dump} #{end}")
  }
}
