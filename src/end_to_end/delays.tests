// The feedback on a `delay`.
import server/scenarios
import ../dumps { dump_of }
import ../main { expect_failure, expect_output }

test "feedback describes a press that got no answer" with scenarios {
  sheet = "signal key\nsignal led\ndelay key falling debounce 5ms led rising 0s to 20ms"
  changes = "#0 1k 0l #100 0k #101 1k #102 0k #150 1l #200 1k 0l #500 0k #900 1k #990 0k #1000"
  dump = dump_of("100us", changes, "$var wire 1 k key $end $var wire 1 l led $end")
  expect_failure(sheet, dump, """
    FAIL  led rises 0s to 20ms after key falls
          Measured 1 delay of 5ms.
          Left out 1 delay that the recording cuts off.
          Left out 1 bounce or repeat of the button.
          Failure at 50ms: led has no rising edge within 20ms of the press.
    """)
}

test "an edge that comes too early is told apart from the bounces" with scenarios {
  sheet = """
    signal led
    signal button
    delay button falling debounce 20ms led rising 0s to 50ms
    delay button rising debounce 20ms led falling 0s to 50ms
    """
  changes = """
    #0 0! x% #100 1% #105 0% #106 1% #107 0% #115 1! #200 1% #210 0!
    #500 0% #510 1! #600 1% #610 0! #990 0% #1000
    """
  expect_output(sheet, dump_of("1ms", changes), 0, """
    led: recorded as led
    button: recorded as button

    PASS  led rises 0s to 50ms after button falls
          Measured 1 delay of 10ms.
          Left out 1 delay that the recording cuts off.
          Left out 1 edge of the button that comes too early to tell from a bounce.
          Left out 1 bounce or repeat of the button.
    PASS  led falls 0s to 50ms after button rises
          Measured 2 delays of 10ms.
          Left out 1 bounce or repeat of the button.

    2 of 2 requirements met.

    """)
}

test "one delay counts presses that are hidden, early, late and unanswered" with scenarios {
  sheet = """
    signal led
    signal button
    delay button falling led rising 2us to 10us
    """
  changes = """
    #0 z! 1% #5 0% #8 1% #20 0!
    #100 0% #101 1! #110 1% 0!
    #200 0% #202 1% #204 0% #206 1! #220 1% 0!
    #300 0% #330 1! #340 1% 0!
    #400 0% #420 1%
    #495 0% #500
    """
  expect_output(sheet, dump_of("1us", changes), 1, """
    led: recorded as led
    button: recorded as button

    FAIL  led rises 2us to 10us after button falls
          Measured 3 delays, from 1us to 30us.
          Left out 1 delay that the recording cuts off.
          Left out 1 bounce or repeat of the button.
          First of 4 failures, at 5us: led is floating (z) when it should answer the press.

    0 of 1 requirement met.
    excerpt.vcd shows the first failure, from 0s to 26us.

    """)
}
