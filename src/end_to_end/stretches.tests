// The feedback on `while`, `settle`, `nonstop` and `level`.
import server/scenarios
import ../dumps { buzzer_and_button, dump_of }
import ../main { expect_output }

test "a stretch has the last timestamp, but not the tick of a release" with scenarios {
  sheet = """
    signal led
    signal button
    width led high 20ms to 20ms while button low
    width led high 20ms to 20ms while button low settle 21ms
    level led low while button low settle 100ms
    level led low while button high
    """
  changes = """
    #0 0! 1% #10 0% 1! #12 0! #13 1! #15 0! #18 1! #20 0! 1% #30 0% #32 1! #34 0! #38 1! #40 0!
    """
  expect_output(sheet, dump_of("10ms", changes), 0, """
    led: recorded as led
    button: recorded as button

    PASS  led is high for 20ms to 20ms, while button is low
          Checked 2 stretches.
          Measured 4 pulses of 20ms.
          Left out 1 pulse that no stretch holds.
    PASS  led is high for 20ms to 20ms, while button is low, after 21ms to settle
          Checked 2 stretches.
          Measured 2 pulses of 20ms.
          Left out 3 pulses that no stretch holds.
    PASS  led is always low, while button is low, after 100ms to settle
          Checked 1 stretch.
    PASS  led is always low, while button is high
          Checked 2 stretches.

    4 of 4 requirements met.

    """)
}

test "a requirement with no stretch fails" with scenarios {
  sheet = """
    signal led
    signal button
    signal mode
    level led high while button low
    width led high 95ms to 105ms while button low
    level led low while mode high
    """
  changes = "#0 0! 1% #100 1! #200 0! #300 1! #400"
  expect_output(sheet, dump_of("1ms", changes), 1, """
    led: recorded as led
    button: recorded as button
    mode: nothing is named mode
    The recording has led, button.

    FAIL  led is always high, while button is low
          Checked 0 stretches.
          Needs at least 1 stretch.
          button stays high.
    FAIL  led is high for 95ms to 105ms, while button is low
          Checked 0 stretches.
          Measured 0 pulses.
          Left out 1 pulse that no stretch holds.
          Left out 1 pulse that the recording cuts off.
          Needs at least 1 pulse.
          button stays high.
    FAIL  led is always low, while mode is high
          No pin was matched to mode.

    0 of 3 requirements met.
    excerpt.vcd shows the first failure, from 0s to 400ms.

    """)
}

test "a heartbeat that starts late or dies fails under `nonstop`" with scenarios {
  sheet = """
    signal led
    signal button
    period led rising 990ms to 1010ms settle 3s
    period led rising 990ms to 1010ms nonstop
    period led rising 990ms to 1010ms nonstop settle 2s
    """
  changes = "#5000 x! 1% #6500 0! #7100 1! #7200 0! #8100 1! #8200 0! #9100 1! #65000"
  expect_output(sheet, dump_of("1ms", changes), 1, """
    led: recorded as led
    button: recorded as button

    PASS  led rises every 990ms to 1.01s, after 3s to settle
          Checked 1 stretch.
          Measured 1 period of 1s.
          led has no rising edge after 9.1s, though the recording runs to 65s.
          Left out 1 period that no stretch holds.
    FAIL  led rises every 990ms to 1.01s, nonstop
          Checked 1 stretch.
          Measured 2 periods of 1s.
          First of 2 failures, at 5s: led has no rising edge for 2.1s.
    FAIL  led rises every 990ms to 1.01s, nonstop, after 2s to settle
          Checked 1 stretch.
          Measured 2 periods of 1s.
          Failure at 9.1s: led has no rising edge for 55.9s.

    1 of 3 requirements met.
    excerpt.vcd shows the first failure, from 5s to 11.301s.

    """)
}

test "a wait on the longer limit passes, and one beyond it fails" with scenarios {
  sheet = """
    signal led
    signal button
    period led rising 10ms to 11ms nonstop while button low
    period led rising 10ms to 10.999ms nonstop while button low
    """
  changes = "#0 0! 1% #100 0% #111 1! #116 0! #121 1! #126 0! #132 1% #200 0% #211 1% #300"
  expect_output(sheet, dump_of("1ms", changes), 1, """
    led: recorded as led
    button: recorded as button

    PASS  led rises every 10ms to 11ms, nonstop, while button is low
          Checked 2 stretches.
          Measured 1 period of 10ms.
    FAIL  led rises every 10ms to 10.999ms, nonstop, while button is low
          Checked 2 stretches.
          Measured 1 period of 10ms.
          First of 3 failures, at 100ms: led has no rising edge for 11ms.

    1 of 2 requirements met.
    excerpt.vcd shows the first failure, from 77ms to 134ms.

    """)
}

test "an unknown level fails a `level` even while the board is starting" with scenarios {
  sheet = """
    signal led
    signal button
    level led low
    level led low settle 3ms
    level led low while button high settle 3ms
    """
  changes = "#0 z! 1% #3 0! #400 0% #500 x% #510 0% #600"
  expect_output(sheet, dump_of("1ms", changes), 1, """
    led: recorded as led
    button: recorded as button

    FAIL  led is always low
          Checked 1 stretch.
          Failure at 0s: led is floating (z) when it should be low.
    PASS  led is always low, after 3ms to settle
          Checked 1 stretch.
    FAIL  led is always low, while button is high, after 3ms to settle
          Checked 1 stretch.
          Failure at 500ms: button is unknown (x) for 10ms.

    1 of 3 requirements met.
    excerpt.vcd shows the first failure, from 0s to 600ms.

    """)
}

test "a doorbell that sounds only while its button is held passes" with scenarios {
  sheet = """
    signal buzzer
    signal button
    width buzzer high 5ms to 5ms while button low settle 10ms
    period buzzer rising 9ms to 11ms count 4 nonstop while button low settle 10ms
    level buzzer low while button high settle 10ms
    delay button falling debounce 20ms buzzer rising 0s to 10ms
    """
  changes = """
    #0 0! 1% #100 0% #101 1% #102 0% #105 1! #110 0! #115 1! #120 0! #125 1! #130 0! #135 1!
    #140 0! #145 1! #147 1% #148 0! #149 0% #150 1% #300 0% #305 1! #310 0! #315 1! #320 0!
    #325 1! #330 0! #333 1% #400
    """
  expect_output(sheet, dump_of("1ms", changes, buzzer_and_button), 0, """
    buzzer: recorded as buzzer
    button: recorded as button

    PASS  buzzer is high for 5ms to 5ms, while button is low, after 10ms to settle
          Checked 2 stretches.
          Measured 5 pulses of 5ms.
          Left out 3 pulses that no stretch holds.
    PASS  buzzer rises every 9ms to 11ms, nonstop, while button is low, after 10ms to settle
          Checked 2 stretches.
          Measured 4 periods of 10ms.
          Left out 3 periods that no stretch holds.
    PASS  buzzer is always low, while button is high, after 10ms to settle
          Checked 3 stretches.
    PASS  buzzer rises 0s to 10ms after button falls
          Measured 2 delays of 5ms.
          Left out 2 bounces or repeats of the button.

    4 of 4 requirements met.

    """)
}

test "a doorbell that dies or runs on fails" with scenarios {
  sheet = """
    signal buzzer
    signal button
    period buzzer rising 9ms to 11ms nonstop while button low settle 10ms
    level buzzer low while button high settle 10ms
    """
  changes = """
    #0 0! 1% #100 0% #105 1! #110 0! #115 1! #120 0! #125 1! #128 1% #300 0% #301 0! #305 1!
    #310 0! #315 1! #320 0! #360 1% #700 1! #701 0! #800 1! #801 0! #1000
    """
  expect_output(sheet, dump_of("1ms", changes, buzzer_and_button), 1, """
    buzzer: recorded as buzzer
    button: recorded as button

    FAIL  buzzer rises every 9ms to 11ms, nonstop, while button is low, after 10ms to settle
          Checked 2 stretches.
          Measured 1 period of 10ms.
          Left out 5 periods that no stretch holds.
          Failure at 315ms: buzzer has no rising edge for 45ms.
    FAIL  buzzer is always low, while button is high, after 10ms to settle
          Checked 3 stretches.
          First of 2 failures, at 138ms: buzzer is high when it should be low.

    0 of 2 requirements met.
    excerpt.vcd shows the first failure, from 0s to 625ms.

    """)
}
