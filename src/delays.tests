import ./drawings { drawn }

fn presses_in(button: Str, debounce: Int) -> List<Ticks> {
  find_presses(drawn(button), :falling, debounce)
}

test presses_in {
  "1110100001011101", 0 => [3, 5, 10, 14]
  "1110100001011101", 3 => [3, 14]
  "0001", 0             => []
  "11x0", 0             => []
  "110", 3              => []
}

// The led has 3 ticks to rise after the button falls.
fn reactions_to(button: Str, led: Str) -> Text {
  output = Frozen.of(drawn(led))
  responder = Responder { output, edge: :rising, patience: 3, end: led.size - 1 }
  responder.reactions(presses_in(button, 0))
    .map(reaction => match reaction {
      :answered(delay) => "answered {delay.from}-{delay.to}"
      :repeated => "repeated"
      :unanswered(wait) => "unanswered {wait.from}-{wait.to}"
      :obscured(wait, level) => "{level} {wait.from}-{wait.to}"
      :cut_off => "cut off"
    })
    .join(", ")
}

test reactions_to {
  "100000", "011111"   => "answered 1-1"
  "100000", "110111"   => "answered 1-3"
  "100000", "000001"   => "answered 1-5"
  "110000", "011111"   => "unanswered 2-5"
  "1000", "0000"       => "cut off"
  "10000", "00000"     => "unanswered 1-4"
  "10100", "00001"     => "answered 1-4, repeated"
  "10100", "00101"     => "answered 1-2, answered 3-4"
  "1011100", "0000001" => "unanswered 1-4, answered 5-6"
  "100000", "zz0111"   => "floating 1-1"
  "100000", "x01111"   => "unknown 1-1"
  "100000", "00x111"   => "unknown 1-2"
  "100000", "0000x0"   => "unknown 1-4"
  "100000", "00000x"   => "unanswered 1-4"
}
