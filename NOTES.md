# Notes

## Rules that must always hold
1. My times are compared exactly. A time on a limit passes and one tick outside it fails, whatever
   my recording's scale.
2. A pulse that a stretch or either end of my recording cuts off is never measured, and every whole
   one inside a stretch is, once any glitches are ignored.
3. An unknown level never counts as a passing one, however short it is.
4. Nobody passes with a bad measurement, or with too few measurements.
5. A press that my board didn't answer in time fails, unless the recording stopped too soon to tell.
6. The excerpt is small, and shows what my recording showed at the first failure, glitches and all.
7. Marking never overwrites my recording or the sheet, or a file that a link at the excerpt's name
   leads to.
8. Adding a closing `$dumpoff`, with its values and its `$end`, to a sound recording that has none
   at its last timestamp changes nothing in my feedback, exit code or excerpt.
9. I never pass if, inside a stretch, my pin is off the required `level` for even one tick, or under
   `nonstop` goes beyond the longer limit without its edge, once any glitches are ignored.
10. Stretches change nothing in the feedback, exit code or excerpt of a sheet that has no `level`,
    `nonstop`, `while` or `settle`.
11. A level that lasts a `glitch` line's time or longer is never dropped, whatever my recording's
    scale.
12. One high or low spike shorter than that time, added to a steady high or low with at least that
    time of it left on each side, never changes my verdicts.
13. Glitches change nothing in the feedback, exit code or excerpt of a sheet that has no `glitch`.
14. My feedback, exit code and excerpt are the same whether `$vcdclose` or a plain timestamp gives
    the end.
15. After a marking with exit code 1, the excerpt's file is from that run.
16. No stretch includes a tick of the burst by which its OTHER leaves the level. Rule 9 holds up to
    the tick before that burst.

## Other rules
Recordings
- A recording runs from its first timestamp to its last. A value before any timestamp is at 0.
- Of several values at one timestamp, only the last counts. A signal's first value isn't an edge.
- x, z, VHDL's u, w, l, h and -, and any time after `$dumpoff` until a new value, are all unknown.
- Once a signal has been high or low, any unknown level fails every requirement that uses it, since
  it could hide a pulse or a press. One before that is taken as a board that's still starting: it
  neither passes nor fails, except that it fails a `level` inside a stretch.
- A closing `$dumpoff` is one at the last timestamp, with an `$end` of its own that no value of any
  variable follows. It only ends the recording: neither it nor its values change a level. Damage
  inside it is refused, and values before it at that timestamp count, unknown ones too.
- Values inside `$dumpvars`, `$dumpall`, `$dumpon` and any other `$dumpoff` count like any others.
  Those commands are refused among the declarations.
- A comment is passed over as far as its `$end`. Among the values, it's taken to have lost its
  `$end` if it has `$dumpoff` anywhere in its text, or both a keyword and a timestamp or a level.
  Then the dump gets no mark. The same goes for any other section that's passed over there.
- A tool's own section is passed over among the declarations, and so is a `$vcdclose`. Among the
  values, a keyword that isn't in the standard is refused, since it may be a misspelled command.
- Values and timestamps may follow a `$vcdclose`. Its `$end` doesn't close a `$dumpoff`.
- A scale may be any whole number of femtoseconds below 2^63, and a timestamp any below 2^63.
- Ticks are exact, however coarse they are. With ticks of 1s, an edge at the same tick as the press
  passes `0s to 50ms`.
- A dump gets no mark if it has no `$timescale`, goes back in time, uses an undeclared code or is
  otherwise damaged. The digits of a bus that the sheet doesn't use aren't checked.
- Only line feeds count in the line number of a dump's damage.
- A dump needs no closing mark, so one that's cut short may be marked as a shorter recording.

Names
- A signal has no pin if none of its names fits a wire, if the first that does fits two different
  wires, or if another signal is the same wire. Then only its own requirements fail.
- A name that fits only whole buses or things without levels is passed over. If no name fits a wire,
  the signal's line is about the first such name.
- If a name fits one pin, and also a bus or an analog value, the pin is used.
- A dot in a recorded name counts as the end of a scope, so the name `3` fits `P1.3`.
- A sheet can't call a signal `$end`, since its excerpt couldn't be read.
- No name on a sheet can start with `#`, so a remark after a signal is refused, as on other lines.
- Spaces in a recorded name become underscores. Only the last 500 bytes of its scopes are kept.

Glitches
- A `glitch` line may come anywhere after its signal's, and applies to every requirement. It isn't a
  requirement itself, and a second one for the same signal is a mistake. Its time may be `0s`.
- Each level of a burst is one glitch, even one at the level that the signal is taken to keep.
- A short unknown level is a glitch only if the level before it, or before its burst, is unknown
  too. One after a high or a low is kept, isn't counted, and fails. One that's kept lasts through
  any glitches that follow it.
- A pin's first value is its first level, even if it comes after the first timestamp, so it's never
  a glitch. After a recorded x or z, the same level can be one.
- A high or a low that's a glitch doesn't end a board's start, so an unknown level may follow it.
- The line of a signal that has a pin and a `glitch` line counts its glitches over the whole
  recording, even if there are none, or no requirement uses it.
- Each requirement's lines follow from its signals without their glitches, so a pin that has only
  glitches is said to stay at its level. The exceptions are a press that's timed from its burst, and
  a stretch that ends at one.
- A press that's timed from its burst's start is taken to come then in all of the rules for delays,
  except in deciding that it's a press. So its answer can be too early or too late, its output has
  to be known from then on, and its answer isn't also a late one to the press before.

Stretches
- A stretch starts the `settle` time, rounded up to whole ticks, after each time that OTHER takes
  its level, by an edge or not. Without `while`, one starts that long after the first timestamp.
- It ends when OTHER leaves the level, and that tick is outside it. Otherwise it ends at the last
  timestamp, which is inside. One with no ticks isn't a stretch.
- If OTHER leaves straight out of a burst of its own glitches, even for an unknown level, the
  stretch ends at the burst's first tick instead. That tick is outside it too, and is where a last
  wait under `nonstop` or a failure of a `level` ends.
- OTHER is the requirement's second signal, in the feedback and the excerpt, and needs a pin.
- A signal that turns unknown is a further failure, inside a stretch or not. Of failures that start
  together, those come last, with SIGNAL's before OTHER's.
- The feedback says how many stretches were checked if the requirement has `level`, `nonstop`,
  `while` or `settle`, even `settle 0s`.
- Each stretch that fails a `level` is one failure, from its first wrong tick to the stretch's end.

Widths and periods
- Pulses that the recording cuts off are counted over all of it, inside a stretch or not.
- Whole pulses or periods that no one stretch holds are counted, before any other "Left out" line.
- Without `nonstop`, a pin that sticks at the end doesn't fail, even if its cut-off pulse is already
  too long.
- `nonstop` checks the waits from a stretch's start to its first such edge, and from its last to its
  end. With no such edge, the stretch is one wait. Each that's beyond the longer limit is a failure,
  and none is a measurement.
- If the recording runs on for more than a period's longer limit after the signal's last such edge,
  the feedback says so, straight after "Measured". That's no failure, since a single beep rightly
  stops. A signal with no such edge gets no such line, and nor does a period with `while` or
  `nonstop`.

Delays
- An edge that ends the button's first known level in less than the `debounce` time isn't a press,
  and needn't be answered. If it's of the pressing kind, the feedback says that it comes too early
  to tell from a bounce, and doesn't count it as one.
- An edge at the same tick as the press answers it, with a delay of 0. An output that's already at
  the level that it should go to hasn't answered.
- A press fails if the output is unknown at it or just before it, even while the board is starting.
- Presses that one edge answers in time are one measurement, from the first of them, even if
  `debounce` has shown that they're separate.
- A late edge is measured as too long, unless another press came first. Then the earlier press is
  unanswered.
- A press with no answer is left out if the recording ends before the last tick that's in time.

Excerpts
- The first failure is the one that starts earliest, and a tie goes to the earlier requirement. Too
  few measurements or stretches comes last, and its excerpt starts where the recording does.
- An excerpt has the failed requirement's signals, by the sheet's names and at their original times.
  Of each it has at most 20 changes up to the failure's start, and 100 after, counting a glitch's.
- Its margins grow with the longest of the failure, the longer limit if there is one, and the
  `debounce` or `settle` time.
- A pass, or a run that gives no mark, writes no excerpt and leaves an older one alone.
- If the excerpt's file is one of the inputs, nothing is marked, and the exit code is 2.
- Any other trouble with that file matters only if there's an excerpt to write, even a blank one.
  Then the feedback is still printed, without its line about the excerpt, and the exit code is 3.
- No excerpt is written to a name that's a symbolic link, other than `/dev/stdout` or `/dev/stderr`.
  A link to a folder on the way there is followed.
