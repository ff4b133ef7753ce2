// Where a recording ends, and what a `$dumpoff` or a `$vcdclose` does to it.
import server/scenarios
import ../dumps { dump_of }
import ../main { expect_failure, expect_output, expect_refusal, pulse_sheet }

test "a good recording passes though a $dumpoff ends it" with scenarios {
  ending = each("#500 $dumpoff x! $end", "$dumpoff $end")
  changes = "#0 0! #100 1! #200 0! {ending}"
  expect_output(pulse_sheet, dump_of("1ms", changes), 0, """
    led: recorded as led

    PASS  led is high for 95ms to 105ms
          Measured 1 pulse of 100ms.

    1 of 1 requirement met.

    """)
}

test "a pulse that a closing $dumpoff cuts off isn't measured" with scenarios {
  ending = "#500 $dumpoff {each("x!", "0!")} x% $end #500 $comment done $end"
  changes = "#0 0! #100 1! #200 0! #450 1! {ending}"
  expect_output(pulse_sheet, dump_of("1ms", changes), 0, """
    led: recorded as led

    PASS  led is high for 95ms to 105ms
          Measured 1 pulse of 100ms.
          Left out 1 pulse that the recording cuts off.

    1 of 1 requirement met.

    """)
}

test "an unknown level fails before a closing $dumpoff, or after any other" with scenarios {
  (ending, failure, end) = each(
    ("#500 z! $dumpoff x! $end", "floating (z) for 0s", "500ms"),
    ("#500 $dumpoff x! $end #501", "unknown (x) for 1ms", "501ms"),
  )
  expect_failure(pulse_sheet, dump_of("1ms", "#0 0! #100 1! #200 0! {ending}"), """
    FAIL  led is high for 95ms to 105ms
          Measured 1 pulse of 100ms.
          Failure at 500ms: led is {failure}.

    0 of 1 requirement met.
    excerpt.vcd shows the first failure, from 289ms to {end}.
    """)
}

test "a comment that swallows a $dumpoff gets no mark" with scenarios {
  changes = "#0 0! #100 1! #200 0!\n#300 $comment paused $dumpoff $end\n#900 $dumpon 0! $end #1000"
  expect_refusal(pulse_sheet, dump_of("1ms", changes), "ann.vcd:6: '$comment' has no $end")
}

test "a board that dies fails though `$vcdclose` gives the end" with scenarios {
  sheet = """
    signal led
    signal button
    period led rising 100us to 100us nonstop
    delay button falling led rising 0s to 50us
    """
  changes = "#0 0! 1% #90 0% #100 1! #150 0! 1% #200 1! #250 0! #300 0% $vcdclose #9000 $end"
  expect_output(sheet, dump_of("1us", changes), 1, """
    led: recorded as led
    button: recorded as button

    FAIL  led rises every 100us to 100us, nonstop
          Checked 1 stretch.
          Measured 1 period of 100us.
          Failure at 200us: led has no rising edge for 8.8ms.
    FAIL  led rises 0s to 50us after button falls
          Measured 1 delay of 10us.
          Failure at 300us: led has no rising edge within 50us of the press.

    0 of 2 requirements met.
    excerpt.vcd shows the first failure, from 0s to 9ms.

    """)
}

test "a `$vcdclose` that goes back in time gets no mark" with scenarios {
  dump = dump_of("1us", "#0 0! 1%\n#250\n$vcdclose #249 $end")
  expect_refusal("signal led\nlevel led low", dump, "ann.vcd:7: time goes back from #250 to #249")
}
