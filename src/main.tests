// These tests run the real main on a simulated machine, and are about the files that it reads and
// writes. Those in end_to_end/ use the same helpers, and have a file for each kind of feedback.
import server/scenarios { CommandResult, read_file, run_command, write_file }
import ./dumps { dump_of, only_d13 }

// Runs the scene on a machine that has the sheet in `lab`, and the dump in `ann.vcd`.
pub fn with_files(sheet: Str, dump: Str, scene: fn()) {
  scenarios.run(main, autostart: false, () => {
    write_file("lab", sheet)
    write_file("ann.vcd", dump)
    scene()
  })
}

pub fn expect_output(sheet: Str, dump: Str, exit_code: u8, stdout: Str) {
  with_files(sheet, dump, () => {
    expect run_command("lab ann.vcd") == CommandResult { exit_code, stdout }
  })
}

// The recording fails, and these lines are somewhere in its feedback.
pub fn expect_failure(sheet: Str, dump: Str, lines: Str) {
  with_files(sheet, dump, () => {
    outcome = run_command("lab ann.vcd")
    expect outcome.exit_code == 1 and outcome.stderr == ""
    expect outcome.stdout.contains(lines)
  })
}

pub fn expect_exit_code(sheet: Str, dump: Str, exit_code: u8) {
  with_files(sheet, dump, () => { expect run_command("lab ann.vcd").exit_code == exit_code })
}

pub fn expect_refusal(sheet: Str, dump: Str, message: Str) {
  with_files(sheet, dump, () => { expect run_command("lab ann.vcd") == refusal(message) })
}

fn refusal(message: Str) -> CommandResult {
  CommandResult { exit_code: 2, stderr: "pinmark: {message}\n" }
}

pub const blink_sheet = """
  title Blink
  signal led D13
  width led high 95ms to 105ms count 2
  """

pub const pulse_sheet = "signal led\nwidth led high 95ms to 105ms\n"

// Its signal has no pin, so its excerpt is blank.
const pinless_sheet = "signal buzzer\nlevel buzzer low"

// Its one pulse is too long for `blink_sheet`.
const long_pulse: Text = dump_of("100us", "#0 0! #10000 1! #12000 0! #90000", only_d13)

test "an input that can't be used gets no mark" with scenarios {
  with_files(blink_sheet, dump_of("100us", "#5\n#4", only_d13), () => {
    write_file("empty", "")
    expect run_command("lab ann.vcd") == refusal("ann.vcd:5: time goes back from #5 to #4")
    expect run_command("empty ann.vcd") == refusal("empty:1: the sheet has no requirements")
    expect run_command("lab bo.vcd") == refusal("bo.vcd: no such file or folder")
    expect run_command("lab2 ann.vcd") == refusal("lab2: no such file or folder")
    expect run_command("lab").exit_code == 2
  })
}

test "a pass writes no excerpt" with scenarios {
  with_files("signal D13\nwidth D13 high 0s to 1s", long_pulse, () => {
    expect run_command("lab ann.vcd").exit_code == 0
    expect read_file("excerpt.vcd") is none
  })
}

test "a pass leaves an older excerpt alone" with scenarios {
  with_files("signal D13\nwidth D13 high 0s to 1s", long_pulse, () => {
    write_file("excerpt.vcd", "older")
    expect run_command("lab ann.vcd").exit_code == 0
    expect read_file("excerpt.vcd") == "older"
  })
}

test "a failure's excerpt is written, and fails in the same way" with scenarios {
  with_files(blink_sheet, long_pulse, () => {
    expect run_command("lab ann.vcd").stdout
      .ends_with("met.\nexcerpt.vcd shows the first failure, from 599.9ms to 1.6001s.\n")
    expect run_command("lab excerpt.vcd --excerpt again.vcd").stdout
      .contains("Failure at 1s: a pulse of 200ms is 95ms too long.")
    expect read_file("again.vcd") == read_file("excerpt.vcd")
  })
}

test "an excerpt keeps a scale that isn't whole, and can be marked in its turn" with scenarios {
  sheet = """
    signal led D13
    width led high 100ns to 120ns
    period led rising 250ns to 250ns
    """
  with_files(sheet, dump_of("62.5 ns", "#0 0! #2 1! #4 0! #6 1! #8 0! #20", only_d13), () => {
    expect run_command("lab ann.vcd") == CommandResult {
      exit_code: 1,
      stdout: """
        led: recorded as D13

        FAIL  led is high for 100ns to 120ns
              Measured 2 pulses of 125ns.
              First of 2 failures, at 125ns: a pulse of 125ns is 5ns too long.
              The recording's ticks of 62.5ns are too coarse for these limits.
        PASS  led rises every 250ns to 250ns
              Measured 1 period of 250ns.
              led has no rising edge after 375ns, though the recording runs to 1.25us.

        1 of 2 requirements met.
        excerpt.vcd shows the first failure, from 0s to 562.5ns.

        """,
    }

    expect run_command("lab excerpt.vcd --excerpt again.vcd") == CommandResult {
      exit_code: 1,
      stdout: """
        led: recorded as excerpt.led

        FAIL  led is high for 100ns to 120ns
              Measured 2 pulses of 125ns.
              First of 2 failures, at 125ns: a pulse of 125ns is 5ns too long.
              The recording's ticks of 62.5ns are too coarse for these limits.
        PASS  led rises every 250ns to 250ns
              Measured 1 period of 250ns.

        1 of 2 requirements met.
        again.vcd shows the first failure, from 0s to 562.5ns.

        """,
    }
  })
}

test "an excerpt shows the glitches that were ignored" with scenarios {
  sheet = "signal led\nglitch led 5us\nwidth led high 50us to 50us"
  with_files(sheet, dump_of("1us", "#0 0! #100 1! #140 0! #141 1! #200 0! #400"), () => {
    expect run_command("lab ann.vcd").stdout.contains("a pulse of 100us is 50us too long")
    expect read_file("excerpt.vcd") is some(excerpt)
      and excerpt.ends_with("#0\n0a\n#100\n1a\n#140\n0a\n#141\n1a\n#200\n0a\n#400\n")
  })
}

test "a failure only for want of a pin replaces an older excerpt with a blank one" with scenarios {
  sheet = "signal led\nsignal buzzer\nlevel led low\nlevel buzzer low"
  (option, file) = each(("", "excerpt.vcd"), (" --excerpt out.vcd", "out.vcd"))
  with_files(sheet, dump_of("1us", "#0 0! 1% #100"), () => {
    write_file(file, "$comment The first failure is from #0 to #100. $end\n")
    outcome = run_command("lab ann.vcd{option}")
    expect read_file(file) == "$comment There is no failure to show. $end\n"
    expect outcome == CommandResult {
      exit_code: 1,
      stdout: """
        led: recorded as led
        buzzer: nothing is named buzzer
        The recording has led, button.

        PASS  led is always low
              Checked 1 stretch.
              led stays low.
        FAIL  buzzer is always low
              No pin was matched to buzzer.

        1 of 2 requirements met.
        {file} is blank, since the only failures are for want of a pin.

        """,
    }
  })
}

test "an excerpt goes only to the file that's named" with scenarios {
  with_files(blink_sheet, long_pulse, () => {
    write_file("out.vcd", "older")
    expect run_command("lab ann.vcd --excerpt out.vcd").stdout
      .ends_with("met.\nout.vcd shows the first failure, from 599.9ms to 1.6001s.\n")
    expect read_file("out.vcd") is some(excerpt) and excerpt.contains("from #10000 to #12000")
    expect read_file("excerpt.vcd") is none
  })
}

test "an excerpt never replaces an input" with scenarios {
  sheet = each(blink_sheet, pinless_sheet)
  with_files(sheet, long_pulse, () => {
    write_file("excerpt.vcd", long_pulse)
    arguments = each("ann.vcd --excerpt ./ann.vcd", "ann.vcd --excerpt lab", "excerpt.vcd")
    expect run_command("lab {arguments}")
      == refusal("the excerpt would overwrite an input, so name another file with --excerpt")
    expect read_file("lab") == sheet
    expect read_file("ann.vcd") == long_pulse == read_file("excerpt.vcd")
  })
}

test "a recording that would pass isn't marked if it's the excerpt's file" with scenarios {
  dump = dump_of("1us", "#0 0! 1% #100")
  with_files("signal led\nlevel led low", dump, () => {
    expect run_command("lab ann.vcd --excerpt ./ann.vcd")
      == refusal("the excerpt would overwrite an input, so name another file with --excerpt")
    expect read_file("ann.vcd") == dump
  })
}

test "feedback is printed even if the excerpt can't be written" with scenarios {
  with_files(each(blink_sheet, pinless_sheet), long_pulse, () => {
    outcome = run_command("lab ann.vcd --excerpt nowhere/a.vcd")
    expect outcome.exit_code == 3 and outcome.stdout.ends_with("0 of 1 requirement met.\n")
    expect outcome.stderr.starts_with("pinmark: no excerpt was written: nowhere/a.vcd")
  })
}

test "a blank excerpt that can't be written loses only its own line of feedback" with scenarios {
  with_files(pinless_sheet, dump_of("1us", "#0 0! 1% #100"), () => {
    outcome = run_command("lab ann.vcd --excerpt nowhere/out.vcd")
    expect outcome.exit_code == 3 and outcome.stderr.contains("no excerpt was written")
    expect outcome.stdout == """
      buzzer: nothing is named buzzer
      The recording has led, button.

      FAIL  buzzer is always low
            No pin was matched to buzzer.

      0 of 1 requirement met.

      """
  })
}

test "a crash or a failing disk leaves the inputs, and no part of an excerpt" with scenarios {
  with_files(each(blink_sheet, pinless_sheet), long_pulse, () => {
    write_file("excerpt.vcd", "older")
    scenarios.check_all_or_nothing("lab ann.vcd")
  })
}
