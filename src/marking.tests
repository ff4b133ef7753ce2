import ./drawings { recording_of }

fn summary(requirement: Str, drawings: [Str]) -> Text {
  sheet = sheets.parse("signal led\nsignal button\n{requirement}") catch e { panic("{e.message}") }
  outcome = mark(sheet.requirements[0], recording_of(drawings))
  if outcome.passes() { return "passes" }
  first = outcome.first_failure() else return "too few"
  fault = match first.fault {
    :too_short(_) => "too_short"
    :too_long(_) => "too_long"
    :unanswered(_, _, _) => "unanswered"
    else => "{first.fault}"
  }

  "{fault} {first.span.from}-{first.span.to}"
}

fn pulses_of_2_or_3_ms(led: Str) -> Text { summary("width led high 2ms to 3ms count 2", [led]) }

test pulses_of_2_or_3_ms {
  "01101110"        => "passes"
  "zz01101110"      => "passes"
  "101101110111111" => "passes"
  "0110111"         => "too few"
  "0000"            => "too few"
  "xxxx"            => "too few"
  "0110101110"      => "too_short 4-5"
  "011110110"       => "too_long 1-5"
  "0110x01110"      => "unknown(0, unknown) 4-5"
  "0z010"           => "unknown(0, floating) 1-2"
}

test "a limit is never rounded to the nearest tick" {
  expect summary("width led high 2.000000000001ms to 9ms", ["0110"]) == "too_short 1-3"
  expect summary("width led high 1ms to 1.999999999999ms", ["0110"]) == "too_long 1-3"
}

fn periods_of_3_ms(led: Str) -> Text { summary("period led rising 3ms to 3ms", [led]) }

test periods_of_3_ms {
  "000000100110100000" => "passes"
  "1001"               => "too few"
  "0100101"            => "too_short 4-6"
  "010001"             => "too_long 1-5"
  "0100100x"           => "unknown(0, unknown) 7-7"
}

fn answers_in_1_or_2_ms(button: Str, led: Str) -> Text {
  summary("delay button falling debounce 2ms led rising 1ms to 2ms count 2", [led, button])
}

test answers_in_1_or_2_ms {
  "1100110000", "0001000010"       => "passes"
  "1100110001110", "0001000010000" => "passes"
  "11010110100", "00011110110"     => "passes"
  "1101000000", "0001010000"       => "too few"
  "1100110000", "0010000010"       => "too_short 2-2"
  "1100110000", "0001000001"       => "too_long 6-9"
  "1100110000", "0001111111"       => "unanswered 6-8"
  "1100110000", "zzz1000010"       => "obscured(0, floating) 2-2"
  "110011000x", "0001000010"       => "unknown(1, unknown) 9-9"
  "1100110000", "0001x00010"       => "unknown(0, unknown) 4-5"
}

fn pulses_of_2_ms_while_pressed(button: Str, led: Str) -> Text {
  summary("width led high 2ms to 2ms while button low", [led, button])
}

test pulses_of_2_ms_while_pressed {
  "1000111", "0110010" => "passes"
  "z000111", "0110010" => "passes"
  "1111000", "0100110" => "passes"
  "1001111", "0110000" => "too few"
  "1100000", "0110000" => "too few"
  "0010000", "0110000" => "too few"
  "1000100", "0110010" => "too_short 5-6"
  "1000111", "01100z0" => "unknown(0, floating) 5-6"
  "10001x1", "0110000" => "unknown(1, unknown) 5-6"
  "10001x1", "01100zz" => "unknown(0, floating) 5-6"
}

fn nonstop_every_2_ms(led: Str) -> Text { summary("period led rising 2ms to 2ms nonstop", [led]) }

test nonstop_every_2_ms {
  "0010100"  => "passes"
  "x010100"  => "passes"
  "00100"    => "too few"
  "00010100" => "overdue(0, rising) 0-3"
  "xx010100" => "overdue(0, rising) 0-3"
  "00101000" => "overdue(0, rising) 4-7"
  "0000"     => "overdue(0, rising) 0-3"
  "0101001"  => "too_long 3-6"
  "0101x01"  => "unknown(0, unknown) 4-5"
}

fn rests_while_released(button: Str, led: Str) -> Text {
  summary("level led low while button high settle 1ms", [led, button])
}

test rests_while_released {
  "111001", "100111" => "passes"
  "111111", "z00000" => "passes"
  "010101", "000000" => "too few"
  "111100", "001000" => "wrong_level(0, high, low) 2-4"
  "111011", "000001" => "wrong_level(0, high, low) 5-5"
  "111111", "zz0000" => "wrong_level(0, floating, low) 1-5"
  "111111", "00x000" => "wrong_level(0, unknown, low) 2-5"
  "110000", "0000x0" => "unknown(0, unknown) 4-5"
  "11z000", "000000" => "unknown(1, floating) 2-3"
}
