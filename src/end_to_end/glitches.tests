// What a `glitch` line ignores, and what it doesn't.
import server/scenarios
import ../dumps { dump_of }
import ../main { expect_failure, expect_output }

test "glitches inside and between pulses are ignored and counted" with scenarios {
  sheet = """
    signal led
    signal button
    glitch led 5us
    width led high 100us to 100us count 2
    period led rising 500us to 500us
    """
  changes = """
    #0 0! 1% #100 1! #140 0! #141 1! #200 0! #350 1! #354 0! #600 1! #700 0! #800 1! #801 0!
    #1000
    """
  expect_output(sheet, dump_of("1us", changes), 0, """
    led: recorded as led, ignoring 3 glitches shorter than 5us
    button: recorded as button

    PASS  led is high for 100us to 100us
          Measured 2 pulses of 100us.
    PASS  led rises every 500us to 500us
          Measured 1 period of 500us.

    2 of 2 requirements met.

    """)
}

test "a level that lasts a `glitch` line's time is measured, at a coarse scale too" with scenarios {
  sheet = """
    signal led
    signal button
    glitch led 20us
    glitch button 20.001us
    width led high 100us to 100us
    width button low 100us to 100us
    """
  changes = "#0 0! 1% #10 1! 0% #20 0! 1% #30 1! 0% #31 0! 1% #60 1! 0% #62 0! 1% #100"
  expect_output(sheet, dump_of("10us", changes), 1, """
    led: recorded as led, ignoring 1 glitch shorter than 20us
    button: recorded as button, ignoring 2 glitches shorter than 20.001us

    FAIL  led is high for 100us to 100us
          Measured 2 pulses, from 20us to 100us.
          Failure at 600us: a pulse of 20us is 80us too short.
    PASS  button is low for 100us to 100us
          Measured 1 pulse of 100us.

    1 of 2 requirements met.
    excerpt.vcd shows the first failure, from 390us to 830us.

    """)
}

test "a burst is dropped whole, and its edge is where the next level starts" with scenarios {
  sheet = """
    signal led
    signal button
    glitch led 5us
    delay button falling led rising 0s to 50us
    width led high 150us to 200us
    """
  changes = """
    #0 0! 1% #100 0% #120 1! #123 0! #126 1! #129 0! #132 1! #200 0! #203 1! #206 0! #209 1!
    #300 0! #400
    """
  expect_output(sheet, dump_of("1us", changes), 0, """
    led: recorded as led, ignoring 7 glitches shorter than 5us
    button: recorded as button

    PASS  led rises 0s to 50us after button falls
          Measured 1 delay of 32us.
    PASS  led is high for 150us to 200us
          Measured 1 pulse of 168us.

    2 of 2 requirements met.

    """)
}

test "first and last levels aren't glitches, and a signal with no pin has no count" with scenarios {
  sheet = """
    signal led
    signal button
    signal buzzer
    glitch led 5us
    glitch buzzer 5us
    width led low 98us to 98us
    level buzzer low
    """
  changes = "#1000 1! 1% #1002 0! #1100 1! #1101"
  expect_output(sheet, dump_of("1us", changes), 1, """
    led: recorded as led, ignoring 0 glitches shorter than 5us
    button: recorded as button
    buzzer: nothing is named buzzer
    The recording has led, button.

    PASS  led is low for 98us to 98us
          Measured 1 pulse of 98us.
    FAIL  buzzer is always low
          No pin was matched to buzzer.

    1 of 2 requirements met.
    excerpt.vcd is blank, since the only failures are for want of a pin.

    """)
}

test "a short unknown level isn't ignored" with scenarios {
  sheet = "signal led\nglitch led 5us\nlevel led low"
  expect_failure(
    sheet,
    dump_of("1us", "#0 0! #100 {each("x!", "$dumpoff $end")} #101 0! #400"),
    """
      led: recorded as led, ignoring 0 glitches shorter than 5us

      FAIL  led is always low
            Checked 1 stretch.
            First of 2 failures, at 100us: led is unknown (x) when it should be low.
      """,
  )
}

test "a glitch is no press, doesn't fail a `level` and doesn't break a stretch" with scenarios {
  sheet = """
    signal led
    signal button
    level led high while button low settle 20us
    level led low while button high settle 20us
    delay button falling debounce 50us led rising 0s to 20us
    glitch BUTTON 3us
    glitch led 2us
    """
  changes = """
    #0 0! 1% #100 0% #102 1% #200 1! #201 0! #300 0% #310 1! #400 1% #401 0% #450 0! #451 1!
    #500 1% #510 0! #700
    """
  expect_output(sheet, dump_of("1us", changes), 0, """
    led: recorded as led, ignoring 2 glitches shorter than 2us
    button: recorded as button, ignoring 2 glitches shorter than 3us

    PASS  led is always high, while button is low, after 20us to settle
          Checked 1 stretch.
    PASS  led is always low, while button is high, after 20us to settle
          Checked 2 stretches.
    PASS  led rises 0s to 20us after button falls
          Measured 1 delay of 10us.

    3 of 3 requirements met.

    """)
}

test "a glitch is no answer, and a signal with no `glitch` line keeps its short levels"
    with scenarios {
  sheet = """
    signal led
    signal button
    glitch led 5us
    delay button falling led rising 0s to 50us
    width button low 1us to 200us
    """
  changes = "#0 0! 1% #200 0% #220 1! #222 0! #300 1% #600 0% #601 1% #1000"
  expect_output(sheet, dump_of("1us", changes), 1, """
    led: recorded as led, ignoring 1 glitch shorter than 5us
    button: recorded as button

    FAIL  led rises 0s to 50us after button falls
          Measured 0 delays.
          Needs at least 1 delay.
          led stays low.
          First of 2 failures, at 200us: led has no rising edge within 50us of the press.
    PASS  button is low for 1us to 200us
          Measured 2 pulses, from 1us to 100us.

    1 of 2 requirements met.
    excerpt.vcd shows the first failure, from 99us to 351us.

    """)
}
