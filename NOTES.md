# Notes

## Rules that must always hold
1. My times are compared exactly. A time on a limit passes and one tick outside it fails, whatever
   my recording's scale.
2. A pulse that a stretch or either end of my recording cuts off is never measured, and every whole
   one inside a stretch is, once any glitches are ignored.
3. An unknown level never counts as a passing one, however short it is.
4. Nobody passes with a bad measurement, or with too few measurements.
5. A press that my board didn't answer in time fails, unless the recording stopped too soon to tell.
6. I never pass if, inside a stretch, my pin is off the required `level` for even one tick, or under
   `nonstop` goes beyond the longer limit without its edge, once any glitches are ignored. A stretch
   runs up to the tick before any burst by which its OTHER leaves the level, and has no tick of it.
7. A level that lasts a `glitch` line's time or longer is never dropped, whatever my recording's
   scale.
8. One high or low spike shorter than that time, added to a steady high or low with at least that
   time of it left on each side, never changes my verdicts.
9. My feedback, exit code and excerpt are the same however a sound recording's end is given: by a
   plain timestamp or by `$vcdclose`, and with or without a closing `$dumpoff`, its values and its
   `$end`, so long as the last timestamp has no other `$dumpoff`.
10. After a marking with exit code 1, the excerpt's file is from that run. It's small, and unless
    it's blank it shows what my recording showed at the first failure, glitches and all.
11. Marking never overwrites my recording or the sheet, or a file that a link at the excerpt's name
    leads to.

## Other rules
These are the ones that neither SPEC.md nor README.md gives.

Recordings
- A recording runs from its first timestamp to its last. A value before any timestamp is at 0.
- Of several values at one timestamp, only the last counts. A signal's first value isn't an edge.
- x, z, VHDL's u, w, l, h and -, and any time after `$dumpoff` until a new value, are all unknown.
- An unknown level before a signal's first high or low is taken as a board that's still starting.
  It fails only a `level` inside a stretch, or a press that the signal has to answer.
- A closing `$dumpoff` needs an `$end` of its own, which no value of any variable follows, and that
  of a `$vcdclose` won't do. Damage inside it is refused, and values before it at that timestamp
  count, unknown ones too.
- Values inside `$dumpvars`, `$dumpall`, `$dumpon` and any other `$dumpoff` count like any others.
  Those commands are refused among the declarations.
- A comment is passed over as far as its `$end`. Among the values, one that has both a keyword and a
  timestamp or a level is taken to have lost its `$end`, and the dump gets no mark. The same goes
  for any other section that's passed over there.
- A tool's own section is passed over among the declarations, and so is a `$vcdclose`. Among the
  values, a keyword that isn't in the standard is refused, since it may be a misspelled command.
- Values and timestamps may follow a `$vcdclose`.
- A scale may be any whole number of femtoseconds below 2^63, and a timestamp any below 2^63.
- A dump gets no mark if it has no `$timescale`, goes back in time, uses an undeclared code or is
  otherwise damaged. The digits of a bus that the sheet doesn't use aren't checked.
- Only line feeds count in the line number of a dump's damage.

Names
- A signal has no pin if none of its names fits a wire, if the first that does fits two different
  wires, or if another signal is the same wire. Then only its own requirements fail.
- A name that fits only whole buses or things without levels is passed over. If no name fits a wire,
  the signal's line is about the first such name.
- If a name fits one pin, and also a bus or an analog value, the pin is used.
- A dot in a recorded name counts as the end of a scope, so the name `3` fits `P1.3`.
- A sheet can't call a signal `$end`, since its excerpt couldn't be read.
- No name on a sheet can start with `#`, so such a remark after a signal is refused, as on other
  lines.
- Spaces in a recorded name become underscores. Only the last 500 bytes of its scopes are kept.

Glitches
- A `glitch` line's time may be `0s`. A second line for the same signal is a mistake.
- Each level of a burst is one glitch, even one at the level that the signal is taken to keep.
- A short unknown level is a glitch only if the level before it, or before its burst, is unknown
  too. Any other isn't counted, and lasts through any glitches that follow it.
- A pin's first value is its first level, even if it comes after the first timestamp, so it's never
  a glitch. After a recorded x or z, the same level can be one.
- A high or a low that's a glitch doesn't end a board's start, so an unknown level may follow it.
- The line of a signal that has a pin and a `glitch` line counts its glitches over the whole
  recording, even if there are none, or no requirement uses it.
- A pin that has only glitches is said to stay at its level.
- A press that's timed from its burst's start is taken to come then in all of the rules for delays,
  except in deciding that it's a press. So its answer can be too early or too late, its output has
  to be known from then on, and its answer isn't also a late one to the press before.

Stretches
- The `settle` time is rounded up to whole ticks, and runs from each time that OTHER takes its
  level, by an edge or not.
- The tick at which OTHER leaves the level is outside the stretch, but the last timestamp is inside.
  One with no ticks isn't a stretch.
- A burst ends a stretch even if OTHER comes out of it at an unknown level. The burst's first tick
  is where a last wait under `nonstop` or a failure of a `level` ends.
- OTHER is the requirement's second signal, in the feedback and the excerpt, and needs a pin.
- A signal that turns unknown is a further failure, inside a stretch or not. Of failures that start
  together, those come last, with SIGNAL's before OTHER's.
- The feedback says how many stretches were checked if the requirement has `level`, `nonstop`,
  `while` or `settle`, even `settle 0s`.
- Each stretch that fails a `level` is one failure, from its first wrong tick to the stretch's end.

Widths and periods
- Pulses that the recording cuts off are counted over all of it, inside a stretch or not.
- Whole pulses or periods that no one stretch holds are counted, before any other "Left out" line.
- Without `nonstop`, a pin that sticks at the end doesn't fail, even if its cut-off pulse is already
  too long.
- Under `nonstop`, a stretch with no such edge is one wait. Each wait that's beyond the longer limit
  is a failure, and none is a measurement.
- The line that says that a period's signal has stopped comes straight after "Measured". That's no
  failure, since a single beep rightly stops. A signal with no such edge gets no such line.

Delays
- An edge at the same tick as the press answers it, with a delay of 0. An output that's already at
  the level that it should go to hasn't answered.
- A press fails if the output is unknown at it or just before it, even while the board is starting.
- Presses that one edge answers in time are one measurement even if `debounce` has shown that
  they're separate.
- A late edge is measured as too long, unless another press came first. Then the earlier press is
  unanswered.
- A press with no answer is left out if the recording ends before the last tick that's in time.

Excerpts
- The excerpt of too few measurements or stretches starts where the recording does.
- An excerpt has its signals by the sheet's names and at their original times. Of each it has at
  most 20 changes up to the failure's start, and 100 after, counting a glitch's.
- Its margins grow with the longest of the failure, the longer limit if there is one, and the
  `debounce` or `settle` time.
- A run that gives no mark writes no excerpt, and leaves an older one alone.
- If the excerpt's file is one of the inputs, nothing is marked. Any other trouble with that file
  matters only if there's an excerpt to write, even a blank one. Then the feedback is still printed,
  without its line about the excerpt, and the exit code is 3.
