// Boards that act on a button's first contact, while it's still bouncing in glitches.
import server/scenarios
import ../dumps { dump_of, led_and_button }
import ../main { expect_output }

test "a board that answers a bouncing button's first contact passes with `glitch`" with scenarios {
  sheet = """
    signal led
    signal button
    glitch button 5us
    delay button falling debounce 50us led rising 0s to 50us
    """
  expect_output(sheet, dump_of("1us", "#0 0! 1% #100 0% #102 1% #103 1! #104 0% #400"), 0, """
    led: recorded as led
    button: recorded as button, ignoring 2 glitches shorter than 5us

    PASS  led rises 0s to 50us after button falls
          Measured 1 delay of 3us.

    1 of 1 requirement met.

    """)
}

test "a press is timed from its burst's start only if it's answered in the burst" with scenarios {
  sheet = """
    signal led
    signal button
    glitch button 5us
    delay button falling led rising 0s to 50us
    width button low 91us to 96us
    """
  changes = """
    #0 0! 1% #100 0% 1! #102 1% #104 0% #107 1% #109 0% #200 1% 0! #300 0% #302 1% #304 0% #354 1!
    #400 1% 0! #499 1! #500 0% #502 1% #504 0% #600 1% #700
    """
  expect_output(sheet, dump_of("1us", changes), 1, """
    led: recorded as led
    button: recorded as button, ignoring 8 glitches shorter than 5us

    FAIL  led rises 0s to 50us after button falls
          Measured 2 delays, from 0s to 50us.
          Failure at 504us: led has no rising edge within 50us of the press.
    PASS  button is low for 91us to 96us
          Measured 3 pulses, from 91us to 96us.

    1 of 2 requirements met.
    excerpt.vcd shows the first failure, from 403us to 655us.

    """)
}

test "a board that follows a bouncing button's first contact passes a `level`" with scenarios {
  sheet = """
    signal led
    signal button
    glitch button 5us
    level led low while button high settle 10us
    """
  expect_output(sheet, dump_of("1us", "#0 0! 1% #100 0% #102 1% #103 1! #104 0% #400"), 0, """
    led: recorded as led
    button: recorded as button, ignoring 2 glitches shorter than 5us

    PASS  led is always low, while button is high, after 10us to settle
          Checked 1 stretch.

    1 of 1 requirement met.

    """)
}

test "a board that stops at a bouncing release's first contact passes" with scenarios {
  sheet = """
    signal led
    signal button
    glitch button 5us
    width led high 10us to 10us while button low
    period led rising 20us to 20us nonstop while button low
    """
  changes = """
    #0 0! 1% #100 0% #105 1! #115 0! #125 1! #135 0! #145 1! #150 1% #151 0! #153 0% #156 1%
    #159 0% #162 1% #165 0% #168 1% #300
    """
  expect_output(sheet, dump_of("1us", changes), 0, """
    led: recorded as led
    button: recorded as button, ignoring 6 glitches shorter than 5us

    PASS  led is high for 10us to 10us, while button is low
          Checked 1 stretch.
          Measured 2 pulses of 10us.
          Left out 1 pulse that no stretch holds.
    PASS  led rises every 20us to 20us, nonstop, while button is low
          Checked 1 stretch.
          Measured 2 periods of 20us.

    2 of 2 requirements met.

    """)
}

test "a `level` holds up to the tick before a burst, and not at its first" with scenarios {
  sheet = """
    signal led
    signal button
    glitch button 5us
    level led low while button high
    """
  changes = "#0 0! 1% #100 0% 1! #102 1% #104 0% #200 1% 0! #299 1! #300 0% #302 1% #304 0% #400"
  expect_output(sheet, dump_of("1us", changes), 1, """
    led: recorded as led
    button: recorded as button, ignoring 4 glitches shorter than 5us

    FAIL  led is always low, while button is high
          Checked 2 stretches.
          Failure at 299us: led is high when it should be low.

    0 of 1 requirement met.
    excerpt.vcd shows the first failure, from 296us to 303us.

    """)
}

test "a last wait under `nonstop` ends where the burst starts" with scenarios {
  sheet = """
    signal led
    signal button
    glitch button 5us
    period led rising 20us to 21us nonstop while button low
    period led rising 20us to 20us nonstop while button low
    """
  changes = "#0 0! 1% #100 0% #105 1! #115 0! #125 1! #135 0! #146 1% #148 0% #150 1% #300"
  expect_output(sheet, dump_of("1us", changes), 1, """
    led: recorded as led
    button: recorded as button, ignoring 2 glitches shorter than 5us

    PASS  led rises every 20us to 21us, nonstop, while button is low
          Checked 1 stretch.
          Measured 1 period of 20us.
    FAIL  led rises every 20us to 20us, nonstop, while button is low
          Checked 1 stretch.
          Measured 1 period of 20us.
          Failure at 125us: led has no rising edge for 21us.

    1 of 2 requirements met.
    excerpt.vcd shows the first failure, from 82us to 189us.

    """)
}

test "a stretch that a burst leaves with no ticks isn't one" with scenarios {
  sheet = """
    signal led
    signal button
    glitch button 5us
    level led low while button low settle 19us
    level led low while button low settle 20us
    """
  changes = "#0 0! 1% #96 0% #98 1% #100 0% #120 1% #122 0% #124 1% #200"
  expect_output(sheet, dump_of("1us", changes), 1, """
    led: recorded as led
    button: recorded as button, ignoring 4 glitches shorter than 5us

    PASS  led is always low, while button is low, after 19us to settle
          Checked 1 stretch.
          led stays low.
    FAIL  led is always low, while button is low, after 20us to settle
          Checked 0 stretches.
          Needs at least 1 stretch.
          led stays low.

    1 of 2 requirements met.
    excerpt.vcd shows the first failure, from 0s to 200us.

    """)
}

test "a burst that goes back to the same level doesn't end a stretch" with scenarios {
  sheet = """
    signal led
    signal button
    glitch button 5us
    level led low while button high
    """
  expect_output(sheet, dump_of("1us", "#0 0! 1% #100 0% #101 1! #102 1% #107 0% #400"), 1, """
    led: recorded as led
    button: recorded as button, ignoring 1 glitch shorter than 5us

    FAIL  led is always low, while button is high
          Checked 1 stretch.
          Failure at 101us: led is high when it should be low.

    0 of 1 requirement met.
    excerpt.vcd shows the first failure, from 88us to 120us.

    """)
}

test "a stretch isn't ended by a burst of the pin that's checked" with scenarios {
  sheet = """
    signal led
    signal button
    glitch button 5us
    glitch led 5us
    level led low while button high
    """
  expect_output(sheet, dump_of("1us", "#0 0! 1% #95 1! #97 0! #99 1! #100 0% #400"), 1, """
    led: recorded as led, ignoring 2 glitches shorter than 5us
    button: recorded as button, ignoring 0 glitches shorter than 5us

    FAIL  led is always low, while button is high
          Checked 1 stretch.
          Failure at 99us: led is high when it should be low.

    0 of 1 requirement met.
    excerpt.vcd shows the first failure, from 96us to 103us.

    """)
}

test "a press is timed from its own button's burst, and not from another's" with scenarios {
  sheet = """
    signal spare
    signal led
    signal button
    glitch button 5us
    delay spare falling led rising 0s to 10us
    delay button falling led rising 2us to 10us
    """
  changes = "#0 0! 1% 1& #20 0% #50 1% #100 0% 0& #101 1! #102 1% 1& #104 0% 0& #200"
  dump = dump_of("1us", changes, "{led_and_button} $var wire 1 & spare $end")
  expect_output(sheet, dump, 1, """
    spare: recorded as spare
    led: recorded as led
    button: recorded as button, ignoring 2 glitches shorter than 5us

    FAIL  led rises 0s to 10us after spare falls
          Measured 1 delay of 1us.
          Failure at 104us: led has no rising edge within 10us of the press.
    FAIL  led rises 2us to 10us after button falls
          Measured 1 delay of 1us.
          First of 2 failures, at 20us: led has no rising edge within 10us of the press.

    0 of 2 requirements met.
    excerpt.vcd shows the first failure, from 0s to 51us.

    """)
}
