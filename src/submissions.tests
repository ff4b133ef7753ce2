// Whole markings of dumps that are written by hand. Those of random ones are in drawn/.
import ./drawings { drawing_of }
import ./excerpts
import ./feedback

pub data Results { report: Text, passes: Bool, excerpt: Text? }

pub fn results_of(sheet: Sheet, dump: Str) -> Results {
  submission = mark_dump(sheet, dump.bytes)
  Results {
    report: feedback.report(sheet, submission),
    passes: submission.passes(),
    excerpt: excerpts.of_first_failure(sheet, submission)?.dump(),
  }
}

// The feedback without the signals' lines.
pub fn requirements_in(report: Str) -> Str {
  report.cut_text("\n\n").1 else panic("a line is blank")
}

test "a closing $dumpoff doesn't make the last level a glitch" {
  sheet = sheets.parse("signal led\nglitch led 5s\nlevel led low")
  dump = "$timescale 1s $end $var wire 1 ! led $end $enddefinitions $end #0 0! #9 1! #10"
  expect results_of(sheet, "{dump} $dumpoff {each("x!", "0!")} $end") == results_of(sheet, dump)
}

test "a closing $dumpoff adds nothing to the excerpt of a pin that never had a value" {
  sheet = sheets.parse("signal led\nwidth led high 1s to 2s")
  dump = "$timescale 1s $end $var wire 1 ! led $end $enddefinitions $end #0 #5"
  expect results_of(sheet, "{dump} $dumpoff x! $end") == results_of(sheet, dump)
}

fn passes_with_pulse(sheet: Sheet, timescale: Str, ticks: Int) -> Bool {
  header = "$timescale {timescale} $end $var wire 1 ! led $end $enddefinitions $end"
  mark_dump(sheet, "{header} #0 0! #1 1! #{1 + ticks} 0!".bytes).passes()
}

test "at every scale, a time on a limit passes and one tick outside it fails" {
  (unit, zeros) = each(("fs", 0), ("ps", 3), ("ns", 6), ("us", 9), ("ms", 12), ("s", 15))
  number = each(1, 10, 100, 9223)

  // A float can't tell the larger of these from its neighbors.
  ticks = each(2, 2.pow(62))
  shortest = i128(ticks) * number * 10.pow(zeros)
  longest = i128(ticks + 1) * number * 10.pow(zeros)
  sheet = sheets.parse("signal led\nwidth led high {shortest}fs to {longest}fs")
  expect [-1, 0, 1, 2].map(offset => passes_with_pulse(sheet, "{number} {unit}", ticks + offset))
    == [false, true, true, false]
}

test "the longest settle time leaves no stretch, even at the last timestamp that there can be" {
  longest = i128(1) << 126
  sheet = sheets.parse(
    "signal led\nsignal key\nlevel led low {each("", "while key low")} settle {longest}fs"
  )
  header = "$timescale 1fs $end $var wire 1 ! led $end $var wire 1 ? key $end $enddefinitions $end"
  Results { report, passes, excerpt } = results_of(sheet, "{header} #0 0! 1? #{Int.max_value()} 0?")
  expect report.contains("Needs at least 1 stretch.") and not passes and excerpt is not none
}

// Draws the sheet's signals, which have to be called led and key.
fn waves_in(signals: Str, variables: Str, changes: Str) -> Text {
  sheet = sheets.parse("{signals}\ndelay key rising led rising 0s to 1s")
  dump = "$timescale 1s $end {variables} $enddefinitions $end {changes}"
  recording = mark_dump(sheet, dump.bytes).recording
  recording.waves.map(wave => drawing_of(wave, recording.span.to)).join(" ")
}

test "two signals may be bits of one bus" {
  signals = "signal led port[70]\nsignal key port[0]"
  changes = "#0 b0 ! #1 b1 ! #2 b1{"0".repeat(70)} ! #3 bz1 !"
  expect waves_in(signals, "$var wire 71 ! port $end", changes) == "001z 0101"
}

test "codes that look alike, or like other words, are told apart" {
  (led, key) = each(("!", "!!"), ("a", "A"), ("#1", "$"), ("b", "r"), ("0", "1"))
  variables = "$var wire 1 {led} led $end $var wire 1 {key} key $end"
  changes = "#0 0{led} 0{key} #1 1{key} #2 b1 {led} #3 b0 {key}"
  expect waves_in("signal led\nsignal key", variables, changes) == "0011 0110"
}
