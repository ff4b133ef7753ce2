// These tests run the real main on a simulated machine.
import server/scenarios { CommandResult, read_file, run_command, write_file }
import ./dumps { buzzer_and_button, dump_of, only_d13 }

// Runs the scene on a machine that has the sheet in `lab`, and the dump in `ann.vcd`.
fn with_files(sheet: Str, dump: Str, scene: fn()) {
  scenarios.run(main, autostart: false, () => {
    write_file("lab", sheet)
    write_file("ann.vcd", dump)
    scene()
  })
}

fn expect_output(sheet: Str, dump: Str, exit_code: u8, stdout: Str) {
  with_files(sheet, dump, () => {
    expect run_command("lab ann.vcd") == CommandResult { exit_code, stdout }
  })
}

// The recording fails, and these lines are somewhere in its feedback.
fn expect_failure(sheet: Str, dump: Str, lines: Str) {
  with_files(sheet, dump, () => {
    outcome = run_command("lab ann.vcd")
    expect outcome.exit_code == 1 and outcome.stderr == ""
    expect outcome.stdout.contains(lines)
  })
}

fn expect_exit_code(sheet: Str, dump: Str, exit_code: u8) {
  with_files(sheet, dump, () => { expect run_command("lab ann.vcd").exit_code == exit_code })
}

fn expect_refusal(sheet: Str, dump: Str, message: Str) {
  with_files(sheet, dump, () => { expect run_command("lab ann.vcd") == refusal(message) })
}

fn refusal(message: Str) -> CommandResult {
  CommandResult { exit_code: 2, stderr: "pinmark: {message}\n" }
}

const blink_sheet = """
  title Blink
  signal led D13
  width led high 95ms to 105ms count 2
  """

const pulse_sheet = "signal led\nwidth led high 95ms to 105ms\n"

// Its signal has no pin, so its excerpt is blank.
const pinless_sheet = "signal buzzer\nlevel buzzer low"

// Its one pulse is too long for `blink_sheet`.
const long_pulse: Text = dump_of("100us", "#0 0! #10000 1! #12000 0! #90000", only_d13)

const readme: [u8] = embed "../README.md"
const example_sheet: [u8] = embed "../example/lab3.sheet"
const example_dump: [u8] = embed "../example/student.vcd"

// The block of README.md that has this name after its opening fence, as in ```text doorbell.
fn readme_example(name: Str) -> Text {
  text = readme.utf8_lossy()
  rest = text.cut_text("```text {name}\n").1 else panic("README.md has no example called {name}")
  rest.cut_text("```").0
}

test "the README's example prints what the README shows" with scenarios {
  shown = readme_example("feedback")
  scenarios.run(main, autostart: false, () => {
    write_file("lab3.sheet", example_sheet)
    write_file("student.vcd", example_dump)
    expect run_command("lab3.sheet student.vcd") == CommandResult { exit_code: 1, stdout: shown }
  })
}

test "a good recording passes" with scenarios {
  dump = dump_of("100us", "#0 1! #10 0! #100 1! #1050 0! #2000 1! #3050 0! #4000", only_d13)
  expect_output(blink_sheet, dump, 0, """
    Blink

    led: recorded as D13

    PASS  led is high for 95ms to 105ms
          Measured 2 pulses, from 95ms to 105ms.
          Left out 1 pulse that the recording cuts off.

    1 of 1 requirement met.

    """)
}

test "feedback gives the first failure and its size" with scenarios {
  dump = dump_of("100us", "#0 0! #100 1! #1151 0! #2000 1! #2001 0!", only_d13)
  expect_failure(blink_sheet, dump, """
    FAIL  led is high for 95ms to 105ms
          Measured 2 pulses, from 100us to 105.1ms.
          First of 2 failures, at 10ms: a pulse of 105.1ms is 100us too long.
    """)
}

test "feedback describes a period" with scenarios {
  sheet = "signal D13\nperiod D13 falling 0.99s to 1.01s"
  expect_failure(sheet, dump_of("100us", "#0 1! #5 0! #10 1! #9005 0!", only_d13), """
    FAIL  D13 falls every 990ms to 1.01s
          Measured 1 period of 900ms.
          Failure at 500us: a period of 900ms is 90ms too short.
    """)
}

test "feedback describes a press that got no answer" with scenarios {
  sheet = "signal key\nsignal led\ndelay key falling debounce 5ms led rising 0s to 20ms"
  changes = "#0 1k 0l #100 0k #101 1k #102 0k #150 1l #200 1k 0l #500 0k #900 1k #990 0k #1000"
  dump = dump_of("100us", changes, "$var wire 1 k key $end $var wire 1 l led $end")
  expect_failure(sheet, dump, """
    FAIL  led rises 0s to 20ms after key falls
          Measured 1 delay of 5ms.
          Left out 1 delay that the recording cuts off.
          Left out 1 bounce or repeat of the button.
          Failure at 50ms: led has no rising edge within 20ms of the press.
    """)
}

test "feedback names an unknown level" with scenarios {
  dump = dump_of("100us", "#0 0! #100 z! #150 0!", only_d13)
  expect_failure(blink_sheet, dump, "Failure at 10ms: led is floating (z) for 5ms.")
}

test "feedback says when a pin never moves" with scenarios {
  dump = dump_of("100us", "#0 z! #9000", only_d13)
  expect_failure(blink_sheet, dump, "Needs at least 2 pulses.\n      led stays floating (z).")
}

test "feedback says when the scale is too coarse" with scenarios {
  sheet = "signal D13\nwidth D13 low 110us to 190us"
  expect_failure(sheet, dump_of("100us", "#0 1! #1 0! #2 1!", only_d13), """
    Failure at 100us: a pulse of 100us is 10us too short.
          The recording's ticks of 100us are too coarse for these limits.
    """)
}

test "a missing signal fails, and the recording's names are shown safely" with scenarios {
  expect_failure(blink_sheet, dump_of("100us", "#0", "$var wire 1 ! \u{1b}[2J $end"), """
    led: nothing is named led or D13
    The recording has \u{fffd}[2J.

    FAIL  led is high for 95ms to 105ms
          No pin was matched to led.
    """)
}

test "an input that can't be used gets no mark" with scenarios {
  with_files(blink_sheet, dump_of("100us", "#5\n#4", only_d13), () => {
    write_file("empty", "")
    expect run_command("lab ann.vcd") == refusal("ann.vcd:5: time goes back from #5 to #4")
    expect run_command("empty ann.vcd") == refusal("empty:1: the sheet has no requirements")
    expect run_command("lab bo.vcd") == refusal("bo.vcd: no such file or folder")
    expect run_command("lab2 ann.vcd") == refusal("lab2: no such file or folder")
    expect run_command("lab").exit_code == 2
  })
}

test "a failure's excerpt is written, and fails in the same way" with scenarios {
  with_files(blink_sheet, long_pulse, () => {
    expect run_command("lab ann.vcd").stdout
      .ends_with("met.\nexcerpt.vcd shows the first failure, from 599.9ms to 1.6001s.\n")
    expect run_command("lab excerpt.vcd --excerpt again.vcd").stdout
      .contains("Failure at 1s: a pulse of 200ms is 95ms too long.")
    expect read_file("again.vcd") == read_file("excerpt.vcd")
  })
}

test "a pass writes no excerpt" with scenarios {
  with_files("signal D13\nwidth D13 high 0s to 1s", long_pulse, () => {
    expect run_command("lab ann.vcd").exit_code == 0
    expect read_file("excerpt.vcd") is none
  })
}

test "a pass leaves an older excerpt alone" with scenarios {
  with_files("signal D13\nwidth D13 high 0s to 1s", long_pulse, () => {
    write_file("excerpt.vcd", "older")
    expect run_command("lab ann.vcd").exit_code == 0
    expect read_file("excerpt.vcd") == "older"
  })
}

test "a failure only for want of a pin replaces an older excerpt with a blank one" with scenarios {
  sheet = "signal led\nsignal buzzer\nlevel led low\nlevel buzzer low"
  (option, file) = each(("", "excerpt.vcd"), (" --excerpt out.vcd", "out.vcd"))
  with_files(sheet, dump_of("1us", "#0 0! 1% #100"), () => {
    write_file(file, "$comment The first failure is from #0 to #100. $end\n")
    outcome = run_command("lab ann.vcd{option}")
    expect read_file(file) == "$comment There is no failure to show. $end\n"
    expect outcome == CommandResult {
      exit_code: 1,
      stdout: """
        led: recorded as led
        buzzer: nothing is named buzzer
        The recording has led, button.

        PASS  led is always low
              Checked 1 stretch.
              led stays low.
        FAIL  buzzer is always low
              No pin was matched to buzzer.

        1 of 2 requirements met.
        {file} is blank, since the only failures are for want of a pin.

        """,
    }
  })
}

test "an excerpt goes only to the file that's named" with scenarios {
  with_files(blink_sheet, long_pulse, () => {
    write_file("out.vcd", "older")
    expect run_command("lab ann.vcd --excerpt out.vcd").stdout
      .ends_with("met.\nout.vcd shows the first failure, from 599.9ms to 1.6001s.\n")
    expect read_file("out.vcd") is some(excerpt) and excerpt.contains("from #10000 to #12000")
    expect read_file("excerpt.vcd") is none
  })
}

test "a crash or a failing disk leaves the inputs, and no part of an excerpt" with scenarios {
  with_files(each(blink_sheet, pinless_sheet), long_pulse, () => {
    write_file("excerpt.vcd", "older")
    scenarios.check_all_or_nothing("lab ann.vcd")
  })
}

test "an excerpt never replaces an input" with scenarios {
  sheet = each(blink_sheet, pinless_sheet)
  with_files(sheet, long_pulse, () => {
    write_file("excerpt.vcd", long_pulse)
    arguments = each("ann.vcd --excerpt ./ann.vcd", "ann.vcd --excerpt lab", "excerpt.vcd")
    expect run_command("lab {arguments}")
      == refusal("the excerpt would overwrite an input, so name another file with --excerpt")
    expect read_file("lab") == sheet
    expect read_file("ann.vcd") == long_pulse == read_file("excerpt.vcd")
  })
}

test "feedback is printed even if the excerpt can't be written" with scenarios {
  with_files(each(blink_sheet, pinless_sheet), long_pulse, () => {
    outcome = run_command("lab ann.vcd --excerpt nowhere/a.vcd")
    expect outcome.exit_code == 3 and outcome.stdout.ends_with("0 of 1 requirement met.\n")
    expect outcome.stderr.starts_with("pinmark: no excerpt was written: nowhere/a.vcd")
  })
}

test "a comment that swallows a $dumpoff gets no mark" with scenarios {
  changes = "#0 0! #100 1! #200 0!\n#300 $comment paused $dumpoff $end\n#900 $dumpon 0! $end #1000"
  expect_refusal(pulse_sheet, dump_of("1ms", changes), "ann.vcd:6: '$comment' has no $end")
}

test "a good recording passes though a $dumpoff ends it" with scenarios {
  ending = each("#500 $dumpoff x! $end", "$dumpoff $end")
  changes = "#0 0! #100 1! #200 0! {ending}"
  expect_output(pulse_sheet, dump_of("1ms", changes), 0, """
    led: recorded as led

    PASS  led is high for 95ms to 105ms
          Measured 1 pulse of 100ms.

    1 of 1 requirement met.

    """)
}

test "a pulse that a closing $dumpoff cuts off isn't measured" with scenarios {
  ending = "#500 $dumpoff {each("x!", "0!")} x% $end #500 $comment done $end"
  changes = "#0 0! #100 1! #200 0! #450 1! {ending}"
  expect_output(pulse_sheet, dump_of("1ms", changes), 0, """
    led: recorded as led

    PASS  led is high for 95ms to 105ms
          Measured 1 pulse of 100ms.
          Left out 1 pulse that the recording cuts off.

    1 of 1 requirement met.

    """)
}

test "an unknown level fails before a closing $dumpoff, or after any other" with scenarios {
  (ending, failure, end) = each(
    ("#500 z! $dumpoff x! $end", "floating (z) for 0s", "500ms"),
    ("#500 $dumpoff x! $end #501", "unknown (x) for 1ms", "501ms"),
  )
  expect_failure(pulse_sheet, dump_of("1ms", "#0 0! #100 1! #200 0! {ending}"), """
    FAIL  led is high for 95ms to 105ms
          Measured 1 pulse of 100ms.
          Failure at 500ms: led is {failure}.

    0 of 1 requirement met.
    excerpt.vcd shows the first failure, from 289ms to {end}.
    """)
}

test "a period's feedback says that the board stopped" with scenarios {
  sheet = "{pulse_sheet}period led rising 990ms to 1010ms\nperiod led changing 100ms to 900ms"
  changes = "#0 0! #100 1! #200 0! #1100 1! #1200 0! #2100 1! #60000"
  expect_output(sheet, dump_of("1ms", changes), 0, """
    led: recorded as led

    PASS  led is high for 95ms to 105ms
          Measured 2 pulses of 100ms.
          Left out 1 pulse that the recording cuts off.
    PASS  led rises every 990ms to 1.01s
          Measured 2 periods of 1s.
          led has no rising edge after 2.1s, though the recording runs to 60s.
    PASS  led changes every 100ms to 900ms
          Measured 4 periods, from 100ms to 900ms.
          led has no changing edge after 2.1s, though the recording runs to 60s.

    3 of 3 requirements met.

    """)
}

test "a board hasn't stopped until more than the longer limit has passed" with scenarios {
  sheet = "signal led\nperiod led falling 990ms to 1010ms\nperiod led falling 990ms to 1009ms"
  dump = dump_of("10ms", "#0 0! #10 1! #20 0! #110 1! #120 0! #221")
  expect_output(sheet, dump, 0, """
    led: recorded as led

    PASS  led falls every 990ms to 1.01s
          Measured 1 period of 1s.
    PASS  led falls every 990ms to 1.009s
          Measured 1 period of 1s.
          led has no falling edge after 1.2s, though the recording runs to 2.21s.

    2 of 2 requirements met.

    """)
}

test "an edge that comes too early is told apart from the bounces" with scenarios {
  sheet = """
    signal led
    signal button
    delay button falling debounce 20ms led rising 0s to 50ms
    delay button rising debounce 20ms led falling 0s to 50ms
    """
  changes = """
    #0 0! x% #100 1% #105 0% #106 1% #107 0% #115 1! #200 1% #210 0!
    #500 0% #510 1! #600 1% #610 0! #990 0% #1000
    """
  expect_output(sheet, dump_of("1ms", changes), 0, """
    led: recorded as led
    button: recorded as button

    PASS  led rises 0s to 50ms after button falls
          Measured 1 delay of 10ms.
          Left out 1 delay that the recording cuts off.
          Left out 1 edge of the button that comes too early to tell from a bounce.
          Left out 1 bounce or repeat of the button.
    PASS  led falls 0s to 50ms after button rises
          Measured 2 delays of 10ms.
          Left out 1 bounce or repeat of the button.

    2 of 2 requirements met.

    """)
}

test "a heartbeat that starts late or dies fails under `nonstop`" with scenarios {
  sheet = """
    signal led
    signal button
    period led rising 990ms to 1010ms settle 3s
    period led rising 990ms to 1010ms nonstop
    period led rising 990ms to 1010ms nonstop settle 2s
    """
  changes = "#5000 x! 1% #6500 0! #7100 1! #7200 0! #8100 1! #8200 0! #9100 1! #65000"
  expect_output(sheet, dump_of("1ms", changes), 1, """
    led: recorded as led
    button: recorded as button

    PASS  led rises every 990ms to 1.01s, after 3s to settle
          Checked 1 stretch.
          Measured 1 period of 1s.
          led has no rising edge after 9.1s, though the recording runs to 65s.
          Left out 1 period that no stretch holds.
    FAIL  led rises every 990ms to 1.01s, nonstop
          Checked 1 stretch.
          Measured 2 periods of 1s.
          First of 2 failures, at 5s: led has no rising edge for 2.1s.
    FAIL  led rises every 990ms to 1.01s, nonstop, after 2s to settle
          Checked 1 stretch.
          Measured 2 periods of 1s.
          Failure at 9.1s: led has no rising edge for 55.9s.

    1 of 3 requirements met.
    excerpt.vcd shows the first failure, from 5s to 11.301s.

    """)
}

test "a wait on the longer limit passes, and one beyond it fails" with scenarios {
  sheet = """
    signal led
    signal button
    period led rising 10ms to 11ms nonstop while button low
    period led rising 10ms to 10.999ms nonstop while button low
    """
  changes = "#0 0! 1% #100 0% #111 1! #116 0! #121 1! #126 0! #132 1% #200 0% #211 1% #300"
  expect_output(sheet, dump_of("1ms", changes), 1, """
    led: recorded as led
    button: recorded as button

    PASS  led rises every 10ms to 11ms, nonstop, while button is low
          Checked 2 stretches.
          Measured 1 period of 10ms.
    FAIL  led rises every 10ms to 10.999ms, nonstop, while button is low
          Checked 2 stretches.
          Measured 1 period of 10ms.
          First of 3 failures, at 100ms: led has no rising edge for 11ms.

    1 of 2 requirements met.
    excerpt.vcd shows the first failure, from 77ms to 134ms.

    """)
}

test "a doorbell that sounds only while its button is held passes" with scenarios {
  sheet = """
    signal buzzer
    signal button
    width buzzer high 5ms to 5ms while button low settle 10ms
    period buzzer rising 9ms to 11ms count 4 nonstop while button low settle 10ms
    level buzzer low while button high settle 10ms
    delay button falling debounce 20ms buzzer rising 0s to 10ms
    """
  changes = """
    #0 0! 1% #100 0% #101 1% #102 0% #105 1! #110 0! #115 1! #120 0! #125 1! #130 0! #135 1!
    #140 0! #145 1! #147 1% #148 0! #149 0% #150 1% #300 0% #305 1! #310 0! #315 1! #320 0!
    #325 1! #330 0! #333 1% #400
    """
  expect_output(sheet, dump_of("1ms", changes, buzzer_and_button), 0, """
    buzzer: recorded as buzzer
    button: recorded as button

    PASS  buzzer is high for 5ms to 5ms, while button is low, after 10ms to settle
          Checked 2 stretches.
          Measured 5 pulses of 5ms.
          Left out 3 pulses that no stretch holds.
    PASS  buzzer rises every 9ms to 11ms, nonstop, while button is low, after 10ms to settle
          Checked 2 stretches.
          Measured 4 periods of 10ms.
          Left out 3 periods that no stretch holds.
    PASS  buzzer is always low, while button is high, after 10ms to settle
          Checked 3 stretches.
    PASS  buzzer rises 0s to 10ms after button falls
          Measured 2 delays of 5ms.
          Left out 2 bounces or repeats of the button.

    4 of 4 requirements met.

    """)
}

test "the README's doorbell fails if it's left on after the release" with scenarios {
  sheet = readme_example("doorbell")
  tone = List.filled_by(6, index => "#{105 + index * 10} 1! #{110 + index * 10} 0!").join(" ")
  (silent_at, exit_code) = each<(Int, u8)>((177, 0), (178, 1))
  changes = "#0 z! 1% #3 0! #100 0% {tone} #165 1! #167 1% #{silent_at} 0! #300"
  expect_exit_code(sheet, dump_of("1ms", changes, buzzer_and_button), exit_code)
}

test "a doorbell that dies or runs on fails" with scenarios {
  sheet = """
    signal buzzer
    signal button
    period buzzer rising 9ms to 11ms nonstop while button low settle 10ms
    level buzzer low while button high settle 10ms
    """
  changes = """
    #0 0! 1% #100 0% #105 1! #110 0! #115 1! #120 0! #125 1! #128 1% #300 0% #301 0! #305 1!
    #310 0! #315 1! #320 0! #360 1% #700 1! #701 0! #800 1! #801 0! #1000
    """
  expect_output(sheet, dump_of("1ms", changes, buzzer_and_button), 1, """
    buzzer: recorded as buzzer
    button: recorded as button

    FAIL  buzzer rises every 9ms to 11ms, nonstop, while button is low, after 10ms to settle
          Checked 2 stretches.
          Measured 1 period of 10ms.
          Left out 5 periods that no stretch holds.
          Failure at 315ms: buzzer has no rising edge for 45ms.
    FAIL  buzzer is always low, while button is high, after 10ms to settle
          Checked 3 stretches.
          First of 2 failures, at 138ms: buzzer is high when it should be low.

    0 of 2 requirements met.
    excerpt.vcd shows the first failure, from 0s to 625ms.

    """)
}

test "a stretch has the last timestamp, but not the tick of a release" with scenarios {
  sheet = """
    signal led
    signal button
    width led high 20ms to 20ms while button low
    width led high 20ms to 20ms while button low settle 21ms
    level led low while button low settle 100ms
    level led low while button high
    """
  changes = """
    #0 0! 1% #10 0% 1! #12 0! #13 1! #15 0! #18 1! #20 0! 1% #30 0% #32 1! #34 0! #38 1! #40 0!
    """
  expect_output(sheet, dump_of("10ms", changes), 0, """
    led: recorded as led
    button: recorded as button

    PASS  led is high for 20ms to 20ms, while button is low
          Checked 2 stretches.
          Measured 4 pulses of 20ms.
          Left out 1 pulse that no stretch holds.
    PASS  led is high for 20ms to 20ms, while button is low, after 21ms to settle
          Checked 2 stretches.
          Measured 2 pulses of 20ms.
          Left out 3 pulses that no stretch holds.
    PASS  led is always low, while button is low, after 100ms to settle
          Checked 1 stretch.
    PASS  led is always low, while button is high
          Checked 2 stretches.

    4 of 4 requirements met.

    """)
}

test "an unknown level fails a `level` even while the board is starting" with scenarios {
  sheet = """
    signal led
    signal button
    level led low
    level led low settle 3ms
    level led low while button high settle 3ms
    """
  changes = "#0 z! 1% #3 0! #400 0% #500 x% #510 0% #600"
  expect_output(sheet, dump_of("1ms", changes), 1, """
    led: recorded as led
    button: recorded as button

    FAIL  led is always low
          Checked 1 stretch.
          Failure at 0s: led is floating (z) when it should be low.
    PASS  led is always low, after 3ms to settle
          Checked 1 stretch.
    FAIL  led is always low, while button is high, after 3ms to settle
          Checked 1 stretch.
          Failure at 500ms: button is unknown (x) for 10ms.

    1 of 3 requirements met.
    excerpt.vcd shows the first failure, from 0s to 600ms.

    """)
}

test "a requirement with no stretch fails" with scenarios {
  sheet = """
    signal led
    signal button
    signal mode
    level led high while button low
    width led high 95ms to 105ms while button low
    level led low while mode high
    """
  changes = "#0 0! 1% #100 1! #200 0! #300 1! #400"
  expect_output(sheet, dump_of("1ms", changes), 1, """
    led: recorded as led
    button: recorded as button
    mode: nothing is named mode
    The recording has led, button.

    FAIL  led is always high, while button is low
          Checked 0 stretches.
          Needs at least 1 stretch.
          button stays high.
    FAIL  led is high for 95ms to 105ms, while button is low
          Checked 0 stretches.
          Measured 0 pulses.
          Left out 1 pulse that no stretch holds.
          Left out 1 pulse that the recording cuts off.
          Needs at least 1 pulse.
          button stays high.
    FAIL  led is always low, while mode is high
          No pin was matched to mode.

    0 of 3 requirements met.
    excerpt.vcd shows the first failure, from 0s to 400ms.

    """)
}

test "a `while` can't name the requirement's own signal" with scenarios {
  sheet = """
    signal led
    signal button
    level led low while button high
    width led high 95ms to 105ms while LED high
    """
  expect_refusal(sheet, dump_of("1ms", "#0 0! 1% #400"), "lab:4: 'while' needs a different signal")
}

test "glitches inside and between pulses are ignored and counted" with scenarios {
  sheet = """
    signal led
    signal button
    glitch led 5us
    width led high 100us to 100us count 2
    period led rising 500us to 500us
    """
  changes = """
    #0 0! 1% #100 1! #140 0! #141 1! #200 0! #350 1! #354 0! #600 1! #700 0! #800 1! #801 0!
    #1000
    """
  expect_output(sheet, dump_of("1us", changes), 0, """
    led: recorded as led, ignoring 3 glitches shorter than 5us
    button: recorded as button

    PASS  led is high for 100us to 100us
          Measured 2 pulses of 100us.
    PASS  led rises every 500us to 500us
          Measured 1 period of 500us.

    2 of 2 requirements met.

    """)
}

test "a level that lasts a `glitch` line's time is measured, at a coarse scale too" with scenarios {
  sheet = """
    signal led
    signal button
    glitch led 20us
    glitch button 20.001us
    width led high 100us to 100us
    width button low 100us to 100us
    """
  changes = "#0 0! 1% #10 1! 0% #20 0! 1% #30 1! 0% #31 0! 1% #60 1! 0% #62 0! 1% #100"
  expect_output(sheet, dump_of("10us", changes), 1, """
    led: recorded as led, ignoring 1 glitch shorter than 20us
    button: recorded as button, ignoring 2 glitches shorter than 20.001us

    FAIL  led is high for 100us to 100us
          Measured 2 pulses, from 20us to 100us.
          Failure at 600us: a pulse of 20us is 80us too short.
    PASS  button is low for 100us to 100us
          Measured 1 pulse of 100us.

    1 of 2 requirements met.
    excerpt.vcd shows the first failure, from 390us to 830us.

    """)
}

test "a burst is dropped whole, and its edge is where the next level starts" with scenarios {
  sheet = """
    signal led
    signal button
    glitch led 5us
    delay button falling led rising 0s to 50us
    width led high 150us to 200us
    """
  changes = """
    #0 0! 1% #100 0% #120 1! #123 0! #126 1! #129 0! #132 1! #200 0! #203 1! #206 0! #209 1!
    #300 0! #400
    """
  expect_output(sheet, dump_of("1us", changes), 0, """
    led: recorded as led, ignoring 7 glitches shorter than 5us
    button: recorded as button

    PASS  led rises 0s to 50us after button falls
          Measured 1 delay of 32us.
    PASS  led is high for 150us to 200us
          Measured 1 pulse of 168us.

    2 of 2 requirements met.

    """)
}

test "a glitch is no press, doesn't fail a `level` and doesn't break a stretch" with scenarios {
  sheet = """
    signal led
    signal button
    level led high while button low settle 20us
    level led low while button high settle 20us
    delay button falling debounce 50us led rising 0s to 20us
    glitch BUTTON 3us
    glitch led 2us
    """
  changes = """
    #0 0! 1% #100 0% #102 1% #200 1! #201 0! #300 0% #310 1! #400 1% #401 0% #450 0! #451 1!
    #500 1% #510 0! #700
    """
  expect_output(sheet, dump_of("1us", changes), 0, """
    led: recorded as led, ignoring 2 glitches shorter than 2us
    button: recorded as button, ignoring 2 glitches shorter than 3us

    PASS  led is always high, while button is low, after 20us to settle
          Checked 1 stretch.
    PASS  led is always low, while button is high, after 20us to settle
          Checked 2 stretches.
    PASS  led rises 0s to 20us after button falls
          Measured 1 delay of 10us.

    3 of 3 requirements met.

    """)
}

test "a glitch is no answer, and a signal with no `glitch` line keeps its short levels"
    with scenarios {
  sheet = """
    signal led
    signal button
    glitch led 5us
    delay button falling led rising 0s to 50us
    width button low 1us to 200us
    """
  changes = "#0 0! 1% #200 0% #220 1! #222 0! #300 1% #600 0% #601 1% #1000"
  expect_output(sheet, dump_of("1us", changes), 1, """
    led: recorded as led, ignoring 1 glitch shorter than 5us
    button: recorded as button

    FAIL  led rises 0s to 50us after button falls
          Measured 0 delays.
          Needs at least 1 delay.
          led stays low.
          First of 2 failures, at 200us: led has no rising edge within 50us of the press.
    PASS  button is low for 1us to 200us
          Measured 2 pulses, from 1us to 100us.

    1 of 2 requirements met.
    excerpt.vcd shows the first failure, from 99us to 351us.

    """)
}

test "first and last levels aren't glitches, and a signal with no pin has no count" with scenarios {
  sheet = """
    signal led
    signal button
    signal buzzer
    glitch led 5us
    glitch buzzer 5us
    width led low 98us to 98us
    level buzzer low
    """
  changes = "#1000 1! 1% #1002 0! #1100 1! #1101"
  expect_output(sheet, dump_of("1us", changes), 1, """
    led: recorded as led, ignoring 0 glitches shorter than 5us
    button: recorded as button
    buzzer: nothing is named buzzer
    The recording has led, button.

    PASS  led is low for 98us to 98us
          Measured 1 pulse of 98us.
    FAIL  buzzer is always low
          No pin was matched to buzzer.

    1 of 2 requirements met.
    excerpt.vcd is blank, since the only failures are for want of a pin.

    """)
}

test "a `glitch` line can't be repeated, and isn't a requirement" with scenarios {
  (lines, message) = each(
    ("level led low\nglitch LED 5us\n", "lab:5: 'led' already has a glitch line"),
    ("", "lab:3: the sheet has no requirements"),
  )
  sheet = "signal led\nsignal button\nglitch led 5us\n{lines}"
  expect_refusal(sheet, dump_of("1us", "#0 0! 1% #400"), message)
}

test "a short unknown level isn't ignored" with scenarios {
  sheet = "signal led\nglitch led 5us\nlevel led low"
  expect_failure(
    sheet,
    dump_of("1us", "#0 0! #100 {each("x!", "$dumpoff $end")} #101 0! #400"),
    """
      led: recorded as led, ignoring 0 glitches shorter than 5us

      FAIL  led is always low
            Checked 1 stretch.
            First of 2 failures, at 100us: led is unknown (x) when it should be low.
      """,
  )
}

test "an excerpt shows the glitches that were ignored" with scenarios {
  sheet = "signal led\nglitch led 5us\nwidth led high 50us to 50us"
  with_files(sheet, dump_of("1us", "#0 0! #100 1! #140 0! #141 1! #200 0! #400"), () => {
    expect run_command("lab ann.vcd").stdout.contains("a pulse of 100us is 50us too long")
    expect read_file("excerpt.vcd") is some(excerpt)
      and excerpt.ends_with("#0\n0a\n#100\n1a\n#140\n0a\n#141\n1a\n#200\n0a\n#400\n")
  })
}

test "a board that answers a bouncing button's first contact passes with `glitch`" with scenarios {
  sheet = """
    signal led
    signal button
    glitch button 5us
    delay button falling debounce 50us led rising 0s to 50us
    """
  expect_output(sheet, dump_of("1us", "#0 0! 1% #100 0% #102 1% #103 1! #104 0% #400"), 0, """
    led: recorded as led
    button: recorded as button, ignoring 2 glitches shorter than 5us

    PASS  led rises 0s to 50us after button falls
          Measured 1 delay of 3us.

    1 of 1 requirement met.

    """)
}

test "a press is timed from its burst's start only if it's answered in the burst" with scenarios {
  sheet = """
    signal led
    signal button
    glitch button 5us
    delay button falling led rising 0s to 50us
    width button low 91us to 96us
    """
  changes = """
    #0 0! 1% #100 0% 1! #102 1% #104 0% #107 1% #109 0% #200 1% 0! #300 0% #302 1% #304 0% #354 1!
    #400 1% 0! #499 1! #500 0% #502 1% #504 0% #600 1% #700
    """
  expect_output(sheet, dump_of("1us", changes), 1, """
    led: recorded as led
    button: recorded as button, ignoring 8 glitches shorter than 5us

    FAIL  led rises 0s to 50us after button falls
          Measured 2 delays, from 0s to 50us.
          Failure at 504us: led has no rising edge within 50us of the press.
    PASS  button is low for 91us to 96us
          Measured 3 pulses, from 91us to 96us.

    1 of 2 requirements met.
    excerpt.vcd shows the first failure, from 403us to 655us.

    """)
}

test "the README's doorbell passes with a bouncing button, with `glitch` or not" with scenarios {
  sheet = readme_example("doorbell") + each("", "glitch button 1ms")
  press = "#100000 0% #100020 1! #100300 1% #100700 0% #101200 1% #101500 0%"
  tone = List.filled_by(6, index => "#{105020 + index * 10000} 0! #{110020 + index * 10000} 1!")
  release = "#162000 1% #162020 0! #162400 0% #162900 1%"
  changes = "#0 0! 1% {press} {tone.join(" ")} {release} #300000"
  expect_exit_code(sheet, dump_of("1us", changes, buzzer_and_button), 0)
}

test "a board that follows a bouncing button's first contact passes a `level`" with scenarios {
  sheet = """
    signal led
    signal button
    glitch button 5us
    level led low while button high settle 10us
    """
  expect_output(sheet, dump_of("1us", "#0 0! 1% #100 0% #102 1% #103 1! #104 0% #400"), 0, """
    led: recorded as led
    button: recorded as button, ignoring 2 glitches shorter than 5us

    PASS  led is always low, while button is high, after 10us to settle
          Checked 1 stretch.

    1 of 1 requirement met.

    """)
}

test "a board that stops at a bouncing release's first contact passes" with scenarios {
  sheet = """
    signal led
    signal button
    glitch button 5us
    width led high 10us to 10us while button low
    period led rising 20us to 20us nonstop while button low
    """
  changes = """
    #0 0! 1% #100 0% #105 1! #115 0! #125 1! #135 0! #145 1! #150 1% #151 0! #153 0% #156 1%
    #159 0% #162 1% #165 0% #168 1% #300
    """
  expect_output(sheet, dump_of("1us", changes), 0, """
    led: recorded as led
    button: recorded as button, ignoring 6 glitches shorter than 5us

    PASS  led is high for 10us to 10us, while button is low
          Checked 1 stretch.
          Measured 2 pulses of 10us.
          Left out 1 pulse that no stretch holds.
    PASS  led rises every 20us to 20us, nonstop, while button is low
          Checked 1 stretch.
          Measured 2 periods of 20us.

    2 of 2 requirements met.

    """)
}

test "a `level` holds up to the tick before a burst, and not at its first" with scenarios {
  sheet = """
    signal led
    signal button
    glitch button 5us
    level led low while button high
    """
  changes = "#0 0! 1% #100 0% 1! #102 1% #104 0% #200 1% 0! #299 1! #300 0% #302 1% #304 0% #400"
  expect_output(sheet, dump_of("1us", changes), 1, """
    led: recorded as led
    button: recorded as button, ignoring 4 glitches shorter than 5us

    FAIL  led is always low, while button is high
          Checked 2 stretches.
          Failure at 299us: led is high when it should be low.

    0 of 1 requirement met.
    excerpt.vcd shows the first failure, from 296us to 303us.

    """)
}

test "a last wait under `nonstop` ends where the burst starts" with scenarios {
  sheet = """
    signal led
    signal button
    glitch button 5us
    period led rising 20us to 21us nonstop while button low
    period led rising 20us to 20us nonstop while button low
    """
  changes = "#0 0! 1% #100 0% #105 1! #115 0! #125 1! #135 0! #146 1% #148 0% #150 1% #300"
  expect_output(sheet, dump_of("1us", changes), 1, """
    led: recorded as led
    button: recorded as button, ignoring 2 glitches shorter than 5us

    PASS  led rises every 20us to 21us, nonstop, while button is low
          Checked 1 stretch.
          Measured 1 period of 20us.
    FAIL  led rises every 20us to 20us, nonstop, while button is low
          Checked 1 stretch.
          Measured 1 period of 20us.
          Failure at 125us: led has no rising edge for 21us.

    1 of 2 requirements met.
    excerpt.vcd shows the first failure, from 82us to 189us.

    """)
}

test "a stretch that a burst leaves with no ticks isn't one" with scenarios {
  sheet = """
    signal led
    signal button
    glitch button 5us
    level led low while button low settle 19us
    level led low while button low settle 20us
    """
  changes = "#0 0! 1% #96 0% #98 1% #100 0% #120 1% #122 0% #124 1% #200"
  expect_output(sheet, dump_of("1us", changes), 1, """
    led: recorded as led
    button: recorded as button, ignoring 4 glitches shorter than 5us

    PASS  led is always low, while button is low, after 19us to settle
          Checked 1 stretch.
          led stays low.
    FAIL  led is always low, while button is low, after 20us to settle
          Checked 0 stretches.
          Needs at least 1 stretch.
          led stays low.

    1 of 2 requirements met.
    excerpt.vcd shows the first failure, from 0s to 200us.

    """)
}

test "a burst that goes back to the same level doesn't end a stretch" with scenarios {
  sheet = """
    signal led
    signal button
    glitch button 5us
    level led low while button high
    """
  expect_output(sheet, dump_of("1us", "#0 0! 1% #100 0% #101 1! #102 1% #107 0% #400"), 1, """
    led: recorded as led
    button: recorded as button, ignoring 1 glitch shorter than 5us

    FAIL  led is always low, while button is high
          Checked 1 stretch.
          Failure at 101us: led is high when it should be low.

    0 of 1 requirement met.
    excerpt.vcd shows the first failure, from 88us to 120us.

    """)
}

test "a stretch isn't ended by a burst of the pin that's checked" with scenarios {
  sheet = """
    signal led
    signal button
    glitch button 5us
    glitch led 5us
    level led low while button high
    """
  expect_output(sheet, dump_of("1us", "#0 0! 1% #95 1! #97 0! #99 1! #100 0% #400"), 1, """
    led: recorded as led, ignoring 2 glitches shorter than 5us
    button: recorded as button, ignoring 0 glitches shorter than 5us

    FAIL  led is always low, while button is high
          Checked 1 stretch.
          Failure at 99us: led is high when it should be low.

    0 of 1 requirement met.
    excerpt.vcd shows the first failure, from 96us to 103us.

    """)
}

test "a board that dies fails though `$vcdclose` gives the end" with scenarios {
  sheet = """
    signal led
    signal button
    period led rising 100us to 100us nonstop
    delay button falling led rising 0s to 50us
    """
  changes = "#0 0! 1% #90 0% #100 1! #150 0! 1% #200 1! #250 0! #300 0% $vcdclose #9000 $end"
  expect_output(sheet, dump_of("1us", changes), 1, """
    led: recorded as led
    button: recorded as button

    FAIL  led rises every 100us to 100us, nonstop
          Checked 1 stretch.
          Measured 1 period of 100us.
          Failure at 200us: led has no rising edge for 8.8ms.
    FAIL  led rises 0s to 50us after button falls
          Measured 1 delay of 10us.
          Failure at 300us: led has no rising edge within 50us of the press.

    0 of 2 requirements met.
    excerpt.vcd shows the first failure, from 0s to 9ms.

    """)
}

test "a `$vcdclose` that goes back in time gets no mark" with scenarios {
  dump = dump_of("1us", "#0 0! 1%\n#250\n$vcdclose #249 $end")
  expect_refusal("signal led\nlevel led low", dump, "ann.vcd:7: time goes back from #250 to #249")
}

test "a requirement that follows a comment and a lone carriage return is marked" with scenarios {
  sheet = "title Lab 1\rsignal led\rsignal button\r\nlevel button high\n# rest\rlevel led low\r"
  expect_output(sheet, dump_of("1us", "#0 1! 1% #100"), 1, """
    Lab 1

    led: recorded as led
    button: recorded as button

    PASS  button is always high
          Checked 1 stretch.
          button stays high.
    FAIL  led is always low
          Checked 1 stretch.
          led stays high.
          Failure at 0s: led is high when it should be low.

    1 of 2 requirements met.
    excerpt.vcd shows the first failure, from 0s to 100us.

    """)
}

test "a mistake's line number counts lone carriage returns" with scenarios {
  sheet = "signal led\r\n# rest\r\rlevel led low\n\rlevel led dim\n"
  dump = dump_of("1us", "#0 0! 1% #100")
  expect_refusal(sheet, dump, "lab:6: expected high or low, but found 'dim'")
}

test "a name that isn't a pin's is passed over, but not one that fits two" with scenarios {
  sheet = "signal led volts D13\nsignal button PORTD D2\nsignal buzzer D8 D9\nlevel led low\n"
  variables = """
    $var integer 32 & led $end $var real 64 v volts $end $var wire 1 ! D13 $end
    $var real 64 w button $end $var wire 8 p PORTD $end
    $var wire 4 q buzzer $end $var wire 1 d D9 $end
    $scope module one $end $var wire 1 a D8 $end $upscope $end
    $scope module two $end $var wire 1 c D8 $end $upscope $end
    """
  dump = dump_of("100us", "#0 0! b1 & r3.3 v r0 w b0 p b0 q 0a 0c 0d #100", variables)
  expect_output(sheet, dump, 0, """
    led: recorded as D13
    button: button isn't a single digital pin
    buzzer: could be any of one.D8, two.D8

    PASS  led is always low
          Checked 1 stretch.
          led stays low.

    1 of 1 requirement met.

    """)
}
