# Reviews

## 2027-01-08, of c99c57a
One bug, in a rare kind of dump. None was found in glitches, stretches or the measuring.

Unless it says otherwise, each sheet below starts with `signal led` and `signal button`, and each
dump with:

    $timescale 1us $end $var wire 1 ! led $end $var wire 1 % button $end $enddefinitions $end

### Bug: a dead board passes if `$vcdclose` gives the recording's end
- Sheet: `period led rising 100us to 100us nonstop`
- Dump: `#0 0! #100 1! #150 0! #200 1! #250 0! $vcdclose #9000 $end`
- Right answer: FAIL and exit code 1, as with a plain `#9000`: "led has no rising edge for 8.8ms".
  Refusing the dump would be safe too. In IEEE 1364, `$vcdclose` gives the time at which the
  recording ended, so this heartbeat died long before the end, and rule 9 in NOTES.md fails it.
- What it did: PASS and exit code 0, with no warning. It took the recording to end at 250us.

An ignored press passes in the same way, against rule 5. With
`delay button falling led rising 0s to 50us`, the dump
`#0 0! 1% #100 0% #110 1! #200 1% 0! #300 0% $vcdclose #9000 $end` passes with "Left out 1 delay
that the recording cuts off", though it runs for 8.7ms after that press.

`$vcdclose` is from the standard's extended format, so few dumps will have it. The program accepts
it by name, and a test in src/vcd_changes.tests expects its time to be passed over. Neither README.md
nor NOTES.md names it.

### Known gaps that could hurt, for the owner to decide
Each was seen, and none is counted as a bug.

1. **`glitch` on a button can fail a correct board.** With
   `delay button falling debounce 50us led rising 0s to 50us`, the dump
   `#0 0! 1% #100 0% #102 1% #103 1! #104 0% #400` passes. Add `glitch button 5us`, and it fails as
   unanswered: the press moves to 104us, after the board has answered its first bounce.
2. **A link can still make the excerpt replace another file.** While another process kept making
   and removing a link at the excerpt's name, the 44th run overwrote the link's target. And
   `--excerpt ann/out/excerpt.vcd`, where `ann/out` links to `../bob`, replaced Bob's excerpt with no
   race. Both matter if a marker writes into folders that students fill.
3. **One student can be handed another's excerpt.** A failure only for want of a pin exits with 1,
   and leaves the last student's `excerpt.vcd`. A script that collects it on exit code 1 gets that.
4. **A short x or z fails in spite of `glitch`** (open in NOTES.md). `#0 0! #100 x! #101 0! #200`
   fails `level led low` with `glitch led 5us`. The ticket says "any level", but SPEC.md supports the
   program.
5. **A late first value is never a glitch** (open in NOTES.md). With `glitch led 5us` and
   `width led low 100us to 100us`, `#0 1% #50 1! #51 0! #80 1! #180 0! #280 1! #400` fails. With `x!`
   at `#0`, which means the same, it passes.
6. **Glitches can crowd a failure's end out of the excerpt.** A pulse from 100us to 1ms, with a
   spike every 10us, is reported as 900us long. Its excerpt stops at 601us, and shows 9us pulses.
7. **A dump that's cut inside a word can gain an edge.** If another wire has the code `!!`, then
   `#0 0! 0!! #100 1!! #200` passes `level led low`. Cut after `1!`, it fails, for a high that the
   led never had. NOTES.md says only that such a dump may be marked as a shorter one.

These still pass, as earlier tickets decided:
- A failure inside a comment that lost its `$end`.
- Two presses that one edge answers, and an unanswered press in the first `debounce` time.
- A delay of 0s with ticks of 1s, and a pin that sticks at the end without `nonstop`.
- A pin that floats for nearly all of the recording, before it first has a level.
- A pin that toggles faster than its `glitch` time, against `level led low`.

### What was tried
- 20,000 random sheets and dumps, against a new tick-by-tick model. They had every kind of line,
  unknown levels, bits of a bus, closing `$dumpoff`s, scales from 1fs to 2^63 - 1, and timestamps up
  to 2^63 - 1. Verdicts, exit codes, the counts of measurements and glitches, the times of first
  failures and the excerpts' levels all agreed.
- 12,000 damaged copies of the example's sheet and dump, and the dump cut at every byte. No panic.
- By hand: spikes beside edges and at the ends, the largest times, comments that look like values,
  nested scopes with one name, analog values, control characters in names, and two dumps in a file.
- Hard and symbolic links, pipes, folders, a full or closed output, excerpts sent to the standard
  streams, an excerpt marked in its turn, and 20 runs at once. No input was changed.
- Ten million changes against 20 requirements took 7 s and 1.1 GB. A million variables took 1 s,
  and 4 GB through a pipe took 16 s.

## 2027-01-08, of 56dc371
No new bug. The code is as the review above found it, so its `$vcdclose` bug and its gaps still
stand. This one looked at the feedback's whole text, names, the command line and failing disks.
Sheets and dumps start as they do above, unless they declare their own signals or variables.

### More gaps that could hurt, for the owner to decide
Each was seen. None is counted as a bug, since it follows a written rule or could be meant.

1. **A buzzer that sticks on until after the release passes its width.** With
   `width led high 10us to 10us while button low`, the dump
   `#0 0! 1% #100 0% #110 1! #120 0! #130 1! #9000 1% #9001 0!` passes, with "Left out 1 pulse that
   no stretch holds". That pulse is high for 8.87ms of the stretch. If it ends just before the
   release, it fails. Rule 2 allows this, so such a sheet needs a `nonstop` period too.
2. **An ignored first press passes if the button floated until then.** With
   `delay button falling led rising 0s to 50us`, the dump
   `#0 0! z% #100 0% #900 1% #1000 0% #1010 1!` passes, and no "Left out" line mentions the press at
   100us. With `1%` at `#0`, it fails.
3. **A remark that doesn't start with `#` can choose the pin.** With `signal led D13 // was D2`, a
   dump that has D2 and no D13 passes on D2, and says "recorded as D2". `D13# was D2` does the same.
4. **A lone carriage return in a sheet can drop a requirement.** If one ends a comment's line, the
   next line is part of the comment. So `level button high`, `# rest`, a CR and `level led low` pass
   an led that's always high, as "1 of 1". A sheet with only such line ends is refused.
5. **A variable that isn't a pin hides the signal's other names.** With `signal led D13`, a dump
   that has a wire D13 and also `$var integer 32 % led $end`, or an analog `led`, fails for want of
   a pin. Its D13 is never tried.
6. **Values before a late first timestamp can fail a correct board.** With
   `period led rising 100us to 100us nonstop`, the dump
   `$dumpvars 0! $end #5000 #5050 1! #5100 0! #5150 1!` fails for a wait of 5.05ms, though it may
   have been recorded only from 5ms. With `#5000` before `$dumpvars`, it passes.
7. **Anything before a dump's first keyword is passed over, even values.** `#0 1! #50 0!`, then the
   declarations, then `#60 0! #100`, passes `level led low`. Neither README.md nor NOTES.md says so.
8. **Two command lines can mislead a marker's script.** A student's file named `-h` or `--help`
   gets the usage and exit code 0, as a pass does, unless `./` or `--` comes before it. And
   `--excerpt out > out` replaces the feedback with the excerpt, with no warning.

### What was tried
- 30,000 random sheets and dumps of one requirement, against a new tick-by-tick model of the whole
  feedback. Every line but the excerpt's agreed, with its counts, its order and the exit code.
- 10,000 random declarations and names, with scopes, aliases, buses numbered either way, short
  values and codes that look like values. The right bit, or no pin, was found each time.
- Dumps written by hand in the styles of simavr, sigrok and GHDL. The tools themselves weren't here.
  Escaped names, `[ 7 : 0 ]`, UTF-16, padding and a width of 0 get no pin or no mark, never a pass.
- Odd command lines and paths: `-`, a trailing slash, names that aren't UTF-8, a pipe or a hard link
  at the excerpt's name, and `/dev/stdout` added to a log. No input was changed.
- Failed reads, syncs and renames, a file size limit, and a kill during the save. The excerpt was
  always the old one or the new. A dump that was replaced during 200 runs was always read whole.
- Large, odd shapes: a million aliases or `$dumpoff`s, names of 20 MB, 3,000 signals, and three
  million presses with no answer each took under 2 s. All 64 bits of a bus that changes a million
  times took 6 s.
