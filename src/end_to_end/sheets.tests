// A sheet's lines and mistakes, and how its signals find their pins.
import server/scenarios
import ../dumps { dump_of, led_and_button }
import ../main { blink_sheet, expect_failure, expect_output, expect_refusal }

test "a requirement that follows a comment and a lone carriage return is marked" with scenarios {
  sheet = "title Lab 1\rsignal led\rsignal button\r\nlevel button high\n# rest\rlevel led low\r"
  expect_output(sheet, dump_of("1us", "#0 1! 1% #100"), 1, """
    Lab 1

    led: recorded as led
    button: recorded as button

    PASS  button is always high
          Checked 1 stretch.
          button stays high.
    FAIL  led is always low
          Checked 1 stretch.
          led stays high.
          Failure at 0s: led is high when it should be low.

    1 of 2 requirements met.
    excerpt.vcd shows the first failure, from 0s to 100us.

    """)
}

test "a mistake's line number counts lone carriage returns" with scenarios {
  sheet = "signal led\r\n# rest\r\rlevel led low\n\rlevel led dim\n"
  dump = dump_of("1us", "#0 0! 1% #100")
  expect_refusal(sheet, dump, "lab:6: expected high or low, but found 'dim'")
}

test "a `while` can't name the requirement's own signal" with scenarios {
  sheet = """
    signal led
    signal button
    level led low while button high
    width led high 95ms to 105ms while LED high
    """
  expect_refusal(sheet, dump_of("1ms", "#0 0! 1% #400"), "lab:4: 'while' needs a different signal")
}

test "a `glitch` line can't be repeated, and isn't a requirement" with scenarios {
  (lines, message) = each(
    ("level led low\nglitch LED 5us\n", "lab:5: 'led' already has a glitch line"),
    ("", "lab:3: the sheet has no requirements"),
  )
  sheet = "signal led\nsignal button\nglitch led 5us\n{lines}"
  expect_refusal(sheet, dump_of("1us", "#0 0! 1% #400"), message)
}

test "a missing signal fails, and the recording's names are shown safely" with scenarios {
  expect_failure(blink_sheet, dump_of("100us", "#0", "$var wire 1 ! \u{1b}[2J $end"), """
    led: nothing is named led or D13
    The recording has \u{fffd}[2J.

    FAIL  led is high for 95ms to 105ms
          No pin was matched to led.
    """)
}

test "a name that isn't a pin's is passed over, but not one that fits two" with scenarios {
  sheet = "signal led volts D13\nsignal button PORTD D2\nsignal buzzer D8 D9\nlevel led low\n"
  variables = """
    $var integer 32 & led $end $var real 64 v volts $end $var wire 1 ! D13 $end
    $var real 64 w button $end $var wire 8 p PORTD $end
    $var wire 4 q buzzer $end $var wire 1 d D9 $end
    $scope module one $end $var wire 1 a D8 $end $upscope $end
    $scope module two $end $var wire 1 c D8 $end $upscope $end
    """
  dump = dump_of("100us", "#0 0! b1 & r3.3 v r0 w b0 p b0 q 0a 0c 0d #100", variables)
  expect_output(sheet, dump, 0, """
    led: recorded as D13
    button: button isn't a single digital pin
    buzzer: could be any of one.D8, two.D8

    PASS  led is always low
          Checked 1 stretch.
          led stays low.

    1 of 1 requirement met.

    """)
}

test "a signal may be one bit of a bus, whichever way its bits are numbered" with scenarios {
  sheet = """
    title Lab 2
    signal led PORTB[5]
    signal button keys[4]
    width led high 2ms to 2ms
    delay button falling led rising 1ms to 1ms
    """
  variables = """
    $scope module board $end $var wire 8 p portb $end $var wire 4 k keys [4:7] $end $upscope $end
    """
  changes = "#0 b0 p b1000 k #10 b111 k #11 b100000 p #13 b11111 p #20"
  expect_output(sheet, dump_of("1ms", changes, variables), 0, """
    Lab 2

    led: recorded as board.portb[5]
    button: recorded as board.keys[4]

    PASS  led is high for 2ms to 2ms
          Measured 1 pulse of 2ms.
    PASS  led rises 1ms to 1ms after button falls
          Measured 1 delay of 1ms.

    2 of 2 requirements met.

    """)
}

test "signals that have no pin don't keep another's failure out of the excerpt" with scenarios {
  sheet = """
    signal led
    signal button
    signal echo
    signal buzzer
    delay button falling echo falling 0s to 1us
    level buzzer low
    level led low
    """
  spares = List.filled_by(10, index => "$var wire 1 {Char(u8('a' + index))} D{index} $end")
  variables = "{led_and_button} $var wire 1 % echo $end {spares.join(" ")}"
  expect_output(sheet, dump_of("1us", "#0 0! 1% #10 0% #50 1! #100", variables), 1, """
    led: recorded as led
    button: button is the same pin as another of the sheet's signals
    echo: echo is the same pin as another of the sheet's signals
    buzzer: nothing is named buzzer
    The recording has led, button, echo, D0, D1, D2, D3, D4, D5, D6, D7, D8 and 1 more.

    FAIL  echo falls 0s to 1us after button falls
          No pin was matched to button.
          No pin was matched to echo.
    FAIL  buzzer is always low
          No pin was matched to buzzer.
    FAIL  led is always low
          Checked 1 stretch.
          Failure at 50us: led is high when it should be low.

    0 of 3 requirements met.
    excerpt.vcd shows the first failure, from 0s to 100us.

    """)
}
