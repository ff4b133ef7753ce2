import ./dumps { dump_of }

const key_and_led = "$var wire 1 k key $end $var wire 1 l led $end"

fn report_on(sheet_text: Str, variables: Str, changes: Str) -> Text {
  sheet = sheets.parse(sheet_text)
  report(sheet, submissions.mark_dump(sheet, dump_of("1ms", changes, variables).bytes))
}

// The heading and the details of one requirement on a key and a led.
fn said_of(requirement: Str, changes: Str) -> List<Text> {
  whole = report_on("signal key\nsignal led\n{requirement}", key_and_led, changes)
  [_signals, said, _total] = whole.split_text("\n\n").list() else panic("a report has three parts")
  said.lines().map(line => copy line.trim())
}

// The same without the heading.
fn details_of(requirement: Str, changes: Str) -> List<Text> {
  copy said_of(requirement, changes)[1..]
}

test "each signal that has no pin is explained, and fails only its own requirements" {
  sheet = """
    signal led
    signal clock
    signal port
    signal key
    signal echo
    width led high 1ms to 1ms
    period clock changing 0s to 1s
    delay key rising echo rising 0s to 1s
    delay led rising port rising 0s to 1s
    """
  variables = """
    $var wire 1 l led $end $var wire 8 p port $end $var wire 1 k key $end $var wire 1 k echo $end
    $scope module a $end $var wire 1 c clock $end $upscope $end
    $scope module b $end $var wire 1 d clock $end $upscope $end
    """
  changes = "#0 0l 0k 0c 0d b0 p #1 1l 1k 1c 1d b1 p #2 0l 0k 0c 0d b0 p #3"
  expect report_on(sheet, variables, changes) == """
    led: recorded as led
    clock: could be any of a.clock, b.clock
    port: port isn't a single digital pin
    key: key is the same pin as another of the sheet's signals
    echo: echo is the same pin as another of the sheet's signals

    PASS  led is high for 1ms to 1ms
          Measured 1 pulse of 1ms.
    FAIL  clock changes every 0s to 1s
          No pin was matched to clock.
    FAIL  echo rises 0s to 1s after key rises
          No pin was matched to key.
          No pin was matched to echo.
    FAIL  port rises 0s to 1s after led rises
          No pin was matched to port.

    1 of 4 requirements met.

    """
}

fn names_listed_of(count: Size) -> Text {
  variables = List.filled_by(count, index => "$var wire 1 {index} {index} $end").join(" ")
  whole = report_on("signal led\nwidth led low 0s to 1s", variables, "#0")
  [_led, listing, ..] = whole.lines() else panic("the names come after the signal's own line")
  listing
}

test "a missing signal lists no more than 12 of the recording's names" {
  expect names_listed_of(0) == "The recording has no signals."
  expect names_listed_of(12) == "The recording has 0, 1, 2, 3, 4, 5, 6, 7, 8, 9, 10, 11."
  expect names_listed_of(13) == "The recording has 0, 1, 2, 3, 4, 5, 6, 7, 8, 9, 10, 11 and 1 more."
}

const every_2_or_3_ms = "period led rising 2ms to 3ms"

test "a period that fails also says where its edges stop" {
  expect details_of(every_2_or_3_ms, "#0 0l #1 1l #2 xl #8 1l #9") == [
    "Measured 0 periods.",
    "led has no rising edge after 1ms, though the recording runs to 9ms.",
    "Needs at least 1 period.",
    "Failure at 2ms: led is unknown (x) for 6ms.",
  ]
}

test "a signal with no such edge isn't said to stop" {
  expect details_of(every_2_or_3_ms, "#0 xl #1 1l #2 0l #9")
    == ["Measured 0 periods.", "Needs at least 1 period."]
}

const three_blinks = "#0 0l 1k #1 1l #2 0l 0k #3 1l #4 0l #5 1l #9"

test "a settle time of nothing is still reported, and so is a stop" {
  expect said_of("period led rising 2ms to 3ms settle 0s", three_blinks) == [
    "PASS  led rises every 2ms to 3ms, after 0s to settle",
    "Checked 1 stretch.",
    "Measured 2 periods of 2ms.",
    "led has no rising edge after 5ms, though the recording runs to 9ms.",
  ]
}

test "a period with a `while` isn't said to stop" {
  expect said_of("period led rising 2ms to 3ms while key low", three_blinks) == [
    "PASS  led rises every 2ms to 3ms, while key is low",
    "Checked 1 stretch.",
    "Measured 1 period of 2ms.",
    "Left out 1 period that no stretch holds.",
  ]
}

test "a level that's kept all along passes, and its pin is said to stay" {
  expect said_of("level led low", "#0 0l #9")
    == ["PASS  led is always low", "Checked 1 stretch.", "led stays low."]
}

test "a level that turns unknown in a stretch fails twice, and first as a wrong level" {
  expect said_of("level led low", "#0 0l #3 xl #4 1l #9").last()
    == "First of 2 failures, at 3ms: led is unknown (x) when it should be low."
}

const answer_in_1_or_2_ms = "delay key falling led rising 1ms to 2ms"

test "an output that has no value yet fails a press" {
  expect details_of(answer_in_1_or_2_ms, "#0 1k #1 0k #2 0l #3 1l") == [
    "Measured 0 delays.",
    "Needs at least 1 delay.",
    "Failure at 1ms: led is unknown (x) when it should answer the press.",
  ]
}

test "presses that share an answer are counted as repeats" {
  expect details_of(answer_in_1_or_2_ms, "#0 1k 0l #1 0k #2 1k #3 0k 1l")
    == ["Measured 1 delay of 2ms.", "Left out 1 bounce or repeat of the button."]
}

test "several bounces are counted in the plural" {
  changes = "#0 1k 0l #1 0k #2 1k #3 0k 1l #4 1k 0l #5 0k #6 1k #7 0k 1l"
  expect details_of(answer_in_1_or_2_ms, changes).last()
    == "Left out 2 bounces or repeats of the button."
}

// What's said of a led that has 0 to 6ms to rise, when the key's levels under 5ms are glitches.
fn after_bounces(changes: Str) -> Text {
  lines = "glitch key 5ms\nglitch led 2ms\ndelay key falling led rising 0s to 6ms"
  details_of(lines, "#0 1k {changes} #400").join(" ")
}

test "a burst includes its first tick, but not the press's" {
  expect after_bounces("0l #100 0k 1l #102 1k #104 0k") == "Measured 1 delay of 0s."
  expect after_bounces("0l #100 0k #102 1k #103 1l #104 0k") == "Measured 1 delay of 3ms."
  expect after_bounces("0l #100 0k #102 1k #104 0k 1l") == "Measured 1 delay of 0s."
}

test "the output's own glitch, or its other edge, doesn't move a press" {
  expect after_bounces("0l #100 0k #101 1l #102 1k 0l #104 0k #109 1l")
    == "Measured 1 delay of 5ms."
  expect after_bounces("1l #100 0k #102 1k 0l #104 0k #109 1l") == "Measured 1 delay of 5ms."
}

test "an answer in a long burst can be too late" {
  expect after_bounces("0l #100 0k #104 1k #107 1l #108 0k")
    == "Measured 1 delay of 7ms. Failure at 100ms: a delay of 7ms is 1ms too long."
}

test "a board that answers only a glitch that doesn't run straight into the press fails" {
  expect after_bounces("0l #100 0k #101 1l #102 1k #107 0k")
    .ends_with("Failure at 107ms: led has no rising edge within 6ms of the press.")
}

test "a press that's timed from its burst needs a known output from there on" {
  expect after_bounces("xl #100 0k #101 0l #102 1k #103 1l #104 0k")
    .ends_with("Failure at 100ms: led is unknown (x) when it should answer the press.")
}

test "an answer in a burst isn't also a late one to the press before" {
  expect after_bounces("0l #20 0k #50 1k #100 0k #102 1k #103 1l #104 0k")
    == "Measured 1 delay of 3ms. Failure at 20ms: led has no rising edge within 6ms of the press."
}

test "a clean press near the start isn't called a bounce" {
  sheet = "signal key\nsignal led\ndelay key falling debounce 20ms led rising 0s to 50ms"
  time = each(5, 19, 20)
  report = report_on(sheet, key_and_led, "#0 1k 0l #{time} 0k #30 1l")
  expect report.contains("too early to tell from a bounce") == (time < 20)
  expect not report.contains("bounce or repeat")
}

test "the signal that never moves, or goes unknown, is the one that's named" {
  expect details_of(answer_in_1_or_2_ms, "#0 1k 0l #4 1l").last() == "key stays high."
  expect details_of(answer_in_1_or_2_ms, "#0 1k 0l #1 0k #2 1l #3 xk #7").last()
    == "Failure at 3ms: key is unknown (x) for 4ms."
}

test "an output whose only value comes late isn't said to stay at it" {
  expect details_of(answer_in_1_or_2_ms, "#0 1k #1 0k #8 0l #9") == [
    "Measured 0 delays.",
    "Needs at least 1 delay.",
    "Failure at 1ms: led is unknown (x) when it should answer the press.",
  ]
}

test "a pin is said to stay at a level exactly when it has that level at every tick" {
  levels = List.filled_by(3, _ => each("0", "1", "x", "z"))
  start = each(0, 7)

  // A pin is unknown until its first value, so those ticks needn't have one.
  first_written = each(0..=(levels.find_where(level => level != "x") else 3))
  changes = List.filled_by(3, tick => {
    "#{start + tick} {if tick < first_written { "" } else { "{levels[tick]}l" }}"
  })

  report =
    report_on("signal led\nwidth led high 0s to 1s", "$var wire 1 l led $end", changes.join(" "))
  said = report.cut_text("led stays ").1.map(rest => copy rest.cut('.').0)
  words = match levels[0] {
    "0" => "low"
    "1" => "high"
    "x" => "unknown (x)"
    else => "floating (z)"
  }

  expect said == if levels.all(level => level == levels[0]) { some(words) } else { none }
}

test "an excerpt's name is shown safely" {
  sheet = sheets.parse("signal led\nlevel led low")
  submission = submissions.mark_dump(sheet, dump_of("1ps", "#1 1! #2").bytes)
  excerpt = excerpts.of_first_failure(sheet, submission) else panic("the led is high")
  expect excerpt_line("\u{1b}[2J", excerpt)
    == "\u{fffd}[2J shows the first failure, from 1ps to 2ps.\n"
  expect excerpt_line("\u{1b}[2J", :blank).starts_with("\u{fffd}[2J is blank")
}
