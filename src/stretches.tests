import ./drawings { drawn, signal_of }
import ./glitches

// A square bracket is an end that's inside its stretch.
fn listed(found: Stretches) -> Text {
  found.all.map(each => "[{each.first}-{each.end}{["]", ")"][each.end - each.last]}").join(" ")
}

fn lows_of(drawing: Str, settle: i128) -> Stretches {
  while_at(signal_of(drawing), :low, Span { from: 0, to: drawing.size - 1 }, settle)
}

fn while_low(drawing: Str, settle: i128) -> Text { listed(lows_of(drawing, settle)) }

test while_low {
  "1001100", 0   => "[1-3) [5-6]"
  "00x0z01", 0   => "[0-2) [3-4) [5-6)"
  "1110", 0      => "[3-3]"
  "101000100", 1 => "[4-6) [8-8]"
  "101000100", 2 => "[5-6)"
  "101000100", 3 => ""
  "1x1z", 0      => ""
}

fn while_low_with_glitches_under_3_ticks(drawing: Str, settle: i128) -> Text {
  filtered = glitches.filter(drawn(drawing), threshold: 30, scale: 10)
  recorded = Span { from: 0, to: drawing.size - 1 }
  listed(while_at(filtered, :low, recorded, settle))
}

test while_low_with_glitches_under_3_ticks {
  "00010111", 0       => "[0-3)"
  "00010111", 2       => "[2-3)"
  "00010111", 3       => ""
  "0101", 0           => "[0-1)"
  "0001000111", 0     => "[0-7)"
  "0001xxx", 0        => "[0-3)"
  "000100", 0         => "[0-5]"
  "11010001011100", 0 => "[4-7) [12-13]"
}

fn from_5_to_9(settle: i128) -> Text { listed(throughout(Span { from: 5, to: 9 }, settle)) }

test from_5_to_9 {
  0 => "[5-9]"
  4 => "[9-9]"
  5 => ""
}

test "a settle time may be longer than any recording" {
  expect while_low("1001", i128.max_value()) == ""
  expect from_5_to_9(i128.max_value()) == ""
}

test "a span is held exactly when the signal has its level at every tick of it" {
  drawing = List.filled_by(5, _ => each("0", "1")).join("")
  for to in 0..drawing.size {
    for from in 0..=to {
      expect lows_of(drawing, 0).hold(Span { from, to }) == not drawing[from..to + 1].has('1')
    }
  }
}

fn waits_from_2_to_6(drawing: Str) -> Text {
  waits = Stretch { first: 2, last: 5, end: 6 }.waits(drawn(drawing), :rising)
  waits.map(wait => "{wait.from}-{wait.to}").join(" ")
}

test waits_from_2_to_6 {
  "0001010" => "2-3 5-6"
  "0010000" => "2-2 2-6"
  "0100001" => "2-6"
  "xxx1000" => "2-6"
  ""        => "2-6"
}
