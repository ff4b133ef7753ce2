import ./dumps { dump_of }

// A dump with a tick for each letter of the drawings.
fn drawn_dump(led: Str, key: Str) -> Text {
  ticks = List.filled_by(led.size, time => "#{time} {Char(led[time])}! {Char(key[time])}?")
  dump_of("12.5ns", ticks.join(" "), "$var wire 1 ! D13 $end $var wire 1 ? key $end")
}

fn excerpt_of(requirements: Str, led: Str, key: Str) -> Excerpt? {
  sheet = sheets.parse("signal led D13\nsignal key\nsignal absent\n{requirements}")
  of_first_failure(sheet, submissions.mark_dump(sheet, drawn_dump(led, key).bytes))
}

fn clip_of(requirements: Str, led: Str, key: Str) -> Clip {
  some(:clip(clip)) = excerpt_of(requirements, led, key) else panic("there's no failure to show")
  clip
}

fn window_of(requirements: Str, led: Str, key: Str) -> (Int, Int) {
  window = clip_of(requirements, led, key).window
  (window.from, window.to)
}

test "an excerpt has the failed requirement's signals, at their own times" {
  excerpt = excerpt_of(
    "delay key falling led rising 0s to 12.5ns",
    "00000000010z00000000",
    "11111110011111111111",
  )
  expect excerpt?.dump() == """
    $comment The first failure is from #7 to #9. $end
    $timescale 12500 ps $end
    $scope module excerpt $end
    $var wire 1 a key $end
    $var wire 1 b led $end
    $upscope $end
    $enddefinitions $end
    #2
    0b
    1a
    #7
    0a
    #9
    1a
    1b
    #10
    0b
    #11
    zb
    #12
    0b
    #14

    """
}

test "the first failure is the earliest, wherever the sheet lists it" {
  requirements = "period led rising 0s to 1s\nwidth led high 0s to 0s\nwidth key high 0s to 0s"
  expect window_of(requirements, "000000000010", "000001000000") == (2, 9)
}

// The sheet's name for the first signal in the excerpt.
fn first_shown(requirements: Str) -> Text? {
  dump = (try excerpt_of(requirements, "00100", "00110")).dump()
  (try dump.cut_text("$var wire 1 a ").1).cut(' ').0
}

test "a tie goes to the earlier requirement" {
  expect first_shown("width led high 0s to 0s\nwidth key high 0s to 0s") == "led"
  expect first_shown("width key high 0s to 0s\nwidth led high 0s to 0s") == "key"
  expect first_shown("width led low 0s to 1s\nwidth key low 0s to 1s") == "led"
  expect first_shown("width key low 0s to 1s\nwidth led low 0s to 1s") == "key"
}

test "too few measurements show the recording from its start" {
  expect window_of("width led high 0s to 1s", "0001", "0000") == (0, 3)
}

test "a pass has no excerpt" {
  expect excerpt_of("width led high 0s to 1s", "010", "000") is none
}

test "a failure only for want of a pin has a blank excerpt" {
  requirement =
    each("delay absent rising led rising 0s to 1s", "width led high 0s to 1s while absent low")
  expect excerpt_of(requirement, "01x", "000") is some(:blank)
}

test "an excerpt of a busy signal stays small" {
  led = "01".repeat(200) + "x" + "01".repeat(200)
  expect window_of("width led high 0s to 1s", led, led) == (380, 500)
}

test "an excerpt of a delay stays small, whichever of its signals is busy" {
  busy = "01".repeat(200) + "x" + "01".repeat(200)
  quiet = "1".repeat(busy.size)
  (led, key) = each((busy, quiet), (quiet, busy))
  clip = clip_of("delay key changing debounce 1s led rising 0s to 1s", led, key)
  expect clip.window == Span { from: 380, to: 500 }

  // That's 7 lines of declarations, 121 timestamps, and 121 values and 1 of the two signals.
  expect clip.dump().lines().size == 250
}

test "a settle time widens the margins if it's longer than the limit" {
  led = "0".repeat(20) + "1" + "0".repeat(20)
  expect window_of("width led high 25ns to 25ns settle 1ns", led, led) == (15, 26)
  expect window_of("width led high 25ns to 25ns settle 38ns", led, led) == (11, 30)
}

test "the signal of a `while` is an excerpt's second" {
  clip = clip_of("width key high 0s to 0s while led low", "000", "010")
  expect clip.traces.map(trace => trace.name) == ["key", "led"]
}
