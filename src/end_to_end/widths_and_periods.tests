// The feedback on a `width` or a `period` that applies to the whole recording.
import server/scenarios
import ../dumps { dump_of, only_d13 }
import ../main { blink_sheet, expect_failure, expect_output, pulse_sheet }

test "a good recording passes" with scenarios {
  dump = dump_of("100us", "#0 1! #10 0! #100 1! #1050 0! #2000 1! #3050 0! #4000", only_d13)
  expect_output(blink_sheet, dump, 0, """
    Blink

    led: recorded as D13

    PASS  led is high for 95ms to 105ms
          Measured 2 pulses, from 95ms to 105ms.
          Left out 1 pulse that the recording cuts off.

    1 of 1 requirement met.

    """)
}

test "feedback gives the first failure and its size" with scenarios {
  dump = dump_of("100us", "#0 0! #100 1! #1151 0! #2000 1! #2001 0!", only_d13)
  expect_failure(blink_sheet, dump, """
    FAIL  led is high for 95ms to 105ms
          Measured 2 pulses, from 100us to 105.1ms.
          First of 2 failures, at 10ms: a pulse of 105.1ms is 100us too long.
    """)
}

test "feedback names an unknown level" with scenarios {
  dump = dump_of("100us", "#0 0! #100 z! #150 0!", only_d13)
  expect_failure(blink_sheet, dump, "Failure at 10ms: led is floating (z) for 5ms.")
}

test "feedback says when a pin never moves" with scenarios {
  dump = dump_of("100us", "#0 z! #9000", only_d13)
  expect_failure(blink_sheet, dump, "Needs at least 2 pulses.\n      led stays floating (z).")
}

test "feedback says when the scale is too coarse" with scenarios {
  sheet = "signal D13\nwidth D13 low 110us to 190us"
  expect_failure(sheet, dump_of("100us", "#0 1! #1 0! #2 1!", only_d13), """
    Failure at 100us: a pulse of 100us is 10us too short.
          The recording's ticks of 100us are too coarse for these limits.
    """)
}

test "feedback describes a period" with scenarios {
  sheet = "signal D13\nperiod D13 falling 0.99s to 1.01s"
  expect_failure(sheet, dump_of("100us", "#0 1! #5 0! #10 1! #9005 0!", only_d13), """
    FAIL  D13 falls every 990ms to 1.01s
          Measured 1 period of 900ms.
          Failure at 500us: a period of 900ms is 90ms too short.
    """)
}

test "a period's feedback says that the board stopped" with scenarios {
  sheet = "{pulse_sheet}period led rising 990ms to 1010ms\nperiod led changing 100ms to 900ms"
  changes = "#0 0! #100 1! #200 0! #1100 1! #1200 0! #2100 1! #60000"
  expect_output(sheet, dump_of("1ms", changes), 0, """
    led: recorded as led

    PASS  led is high for 95ms to 105ms
          Measured 2 pulses of 100ms.
          Left out 1 pulse that the recording cuts off.
    PASS  led rises every 990ms to 1.01s
          Measured 2 periods of 1s.
          led has no rising edge after 2.1s, though the recording runs to 60s.
    PASS  led changes every 100ms to 900ms
          Measured 4 periods, from 100ms to 900ms.
          led has no changing edge after 2.1s, though the recording runs to 60s.

    3 of 3 requirements met.

    """)
}

test "a board hasn't stopped until more than the longer limit has passed" with scenarios {
  sheet = "signal led\nperiod led falling 990ms to 1010ms\nperiod led falling 990ms to 1009ms"
  dump = dump_of("10ms", "#0 0! #10 1! #20 0! #110 1! #120 0! #221")
  expect_output(sheet, dump, 0, """
    led: recorded as led

    PASS  led falls every 990ms to 1.01s
          Measured 1 period of 1s.
    PASS  led falls every 990ms to 1.009s
          Measured 1 period of 1s.
          led has no falling edge after 1.2s, though the recording runs to 2.21s.

    2 of 2 requirements met.

    """)
}
