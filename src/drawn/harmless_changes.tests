// Changes to a random recording that must make no difference to its marks.
import random
import ../sheets
import ../submissions { requirements_in, results_of }
import ./generators { dump_of, line_of, random_exercises, random_levels, sheet_with_glitches }

test "a short spike on a steady high or low changes no requirement's feedback" (seed: u64) {
  var rng = random.new(seed)
  for round in 0..20 {
    threshold = 4 + rng.below(9)
    margin = threshold.ceil_div(3)
    width = 1 + rng.below(margin - 1)
    exercises = random_exercises(edit rng, says_when: round >= 10)
    sheet = sheet_with_glitches(exercises, [threshold, threshold], "us")

    before = random_levels(edit rng, rng.below(15))
    after = random_levels(edit rng, rng.below(15))
    (level, other) = [("0", "1"), ("1", "0")][rng.below(2)]
    side = level.repeat(margin)
    steady = "{before}{side}{level.repeat(width)}{side}{after}"
    spiked = "{before}{side}{other.repeat(width)}{side}{after}"

    var drawings = List.filled(2, random_levels(edit rng, steady.size))
    drawings[round % 2] = steady
    (steady_report, _, _) = results_of(sheet, dump_of(edit rng, drawings, 0, "us"))
    drawings[round % 2] = spiked
    (spiked_report, _, _) = results_of(sheet, dump_of(edit rng, drawings, 0, "us"))
    expect requirements_in(spiked_report) == requirements_in(steady_report)
  }
}

test "adding a closing $dumpoff changes no feedback, verdict or excerpt" (seed: u64) {
  var rng = random.new(seed)
  values = ["bx !", "b0 !", "b111 !", "x?", "z?", "0?", "1?"]
  for round in 0..20 {
    lines = random_exercises(edit rng, says_when: round >= 10).map(each => line_of(each, "ms"))
    sheet = sheets.parse("signal led port[1]\nsignal key\n{lines.join("")}")
    size = 1 + rng.below(30)
    drawings = List.filled_by(2, _ => random_levels(edit rng, size))
    dump = dump_of(edit rng, drawings, 0, "ms")
    if dump.contains("#{size - 1} $dumpoff") { continue }  // It has one there already.

    inside = List.filled_by(rng.below(4), _ => values[rng.below(values.size)]).join(" ")
    expect results_of(sheet, "{dump} $dumpoff {inside} $end") == results_of(sheet, dump)
  }
}

test "feedback, verdict and excerpt are the same whichever way the end is given" (seed: u64) {
  var rng = random.new(seed)
  pauses = ["", "$dumpoff $end", "$dumpoff x?"]
  for round in 0..20 {
    exercises = random_exercises(edit rng, says_when: round >= 10)
    sheet = sheet_with_glitches(exercises, [rng.below(8), rng.below(8)], "ms")
    size = 1 + rng.below(30)
    drawings = List.filled_by(2, _ => random_levels(edit rng, size))
    dump = "{dump_of(edit rng, drawings, 0, "ms")} {pauses[rng.below(pauses.size)]}"
    end = size - 1 + [0, 1, rng.below(20)][rng.below(3)]
    expect results_of(sheet, "{dump} $vcdclose #{end} $end") == results_of(sheet, "{dump} #{end}")
  }
}
