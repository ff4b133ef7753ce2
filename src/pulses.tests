import ./drawings { drawn }

fn pairs(spans: [Span]) -> Text { spans.map(span => "{span.from}-{span.to}").join(" ") }

fn high_pulses(drawing: Str) -> Text {
  wave = drawn(drawing)
  "[{pairs(widths(wave, :high))}] {count_cut_off(wave, :high)} cut off"
}

test high_pulses {
  "0110100" => "[1-3 4-5] 0 cut off"
  "1101011" => "[3-4] 2 cut off"
  "1111"    => "[] 1 cut off"
  "xx11010" => "[5-6] 1 cut off"
  "01x10"   => "[] 0 cut off"
  "0z10"    => "[] 0 cut off"
  ""        => "[] 0 cut off"
}

expect pairs(widths(drawn("0100110"), :low)) == "2-4"

fn lapses_in(drawing: Str) -> Text {
  pairs(lapses(drawn(drawing), drawing.size - 1).map(lapse => lapse.span))
}

test lapses_in {
  "xz0101"   => ""
  "x0xx1zzz" => "2-4 5-7"
  "01x"      => "2-2"
}

fn periods_in(drawing: Str, edge: Edge) -> Text { pairs(periods(drawn(drawing), edge)) }

test periods_in {
  "10110100110", :rising  => "2-5 5-8"
  "10110100110", :falling => "1-4 4-6 6-10"
  "0110001", :changing    => "1-3 3-6"
  "1001", :rising         => ""
  "x10101", :rising       => "3-5"
  "010x0101", :rising     => "5-7"
}
