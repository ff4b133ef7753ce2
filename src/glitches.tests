import ./drawings { drawing_of, drawn }

// What's left of a drawing, and how many glitches it had.
fn without_glitches_under_3_ticks(drawing: Str) -> (Text, Int) {
  filtered = filter(drawn(drawing), threshold: 30, scale: 10)
  (drawing_of(filtered.wave, drawing.size - 1), filtered.glitches)
}

test without_glitches_under_3_ticks {
  "00011000"     => ("00000000", 1)
  "1110111"      => ("1111111", 1)
  "000111000"    => ("000111000", 0)
  "10001"        => ("10001", 0)
  "010"          => ("000", 1)
  "000110011000" => ("000000000000", 3)
  "000110110111" => ("000000000111", 4)
  "0101010101"   => ("0000000001", 8)
}

fn bursts_under_3_ticks(drawing: Str) -> List<(Int, Int)> {
  filter(drawn(drawing), threshold: 30, scale: 10).bursts.map(burst => (burst.from, burst.to))
}

test bursts_under_3_ticks {
  "111000"           => []
  "1110111000"       => []
  "11101000"         => [(3, 5)]
  "1010"             => [(1, 3)]
  "1110010100010111" => [(3, 8), (11, 13)]
}

test "an unknown level is never replaced by a high or a low" {
  expect without_glitches_under_3_ticks("000x000") == ("000x000", 0)
  expect without_glitches_under_3_ticks("111zx000") == ("111zx000", 0)
  expect without_glitches_under_3_ticks("0001z1000") == ("0000zz000", 2)
}

test "an unknown level is kept through any glitch" {
  expect without_glitches_under_3_ticks("z1zzz000") == ("zzzzz000", 1)
  expect without_glitches_under_3_ticks("xz1z000") == ("xxxx000", 3)
  expect without_glitches_under_3_ticks("000xxxz1000") == ("000xxxxx000", 2)
}

test "a wave with no values has no glitches" {
  filtered = filter(Wave(), threshold: 30, scale: 10)
  expect filtered.wave.changes.is_empty() and filtered.glitches == 0
}

test "a first value that comes late is still the first level" {
  var wave = Wave()
  wave.record(5, :high)
  wave.record(6, :low)
  expect filter(wave, threshold: 30, scale: 10).wave.changes == wave.changes
}

test "at every scale, a level that lasts the threshold is kept, and not if that's 1fs longer" {
  scale = each(1, 3, 10.pow(9), Int.max_value())
  ticks = each(1, 2, 2.pow(62), Int.max_value() - 1)
  var wave = drawn("01")
  wave.record(1 + ticks, :low)

  length = i128(ticks) * scale
  thresholds: List<Femtoseconds> = [0, length - 1, length, length + 1, i128(1) << 126]
  expect thresholds.map(threshold => filter(wave, threshold, scale).glitches) == [0, 0, 0, 1, 1]
}
