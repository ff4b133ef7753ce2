# pinmark

pinmark is a command for teachers who mark microcontroller labs. A student hands in a recording of
their board's pins, as a value change dump (VCD) from a logic analyzer or a simulator. You write an
exercise sheet, which says how long the pulses, the periods and the delays after a button's press
may be. pinmark measures the recording against the sheet, and prints feedback on each requirement.
If one fails, it also writes an *excerpt*, which is a small dump around the first failure that the
student can open in a waveform viewer.

## Marking a recording
From the top of this project, build the program, and then give it a sheet and a recording.

    stet build
    tmp/main example/lab3.sheet example/student.vcd

That prints this feedback. It first says which wire it took for each of the sheet's signals. This
student's heartbeat is right, but their buzzer answered one press too late.

```text feedback
Lab 3: heartbeat and doorbell

led: recorded as board.D13
button: recorded as board.D2
buzzer: recorded as board.D8

PASS  led is high for 95ms to 105ms
      Measured 3 pulses, from 100.006ms to 100.012ms.
      Left out 1 pulse that the recording cuts off.
PASS  led rises every 990ms to 1.01s
      Measured 2 periods, from 1.00002s to 1.000024s.
FAIL  buzzer rises 0s to 50ms after button falls
      Measured 2 delays, from 12ms to 131.5ms.
      Left out 1 bounce or repeat of the button.
      Failure at 2.91s: a delay of 131.5ms is 81.5ms too long.

2 of 3 requirements met.
excerpt.vcd shows the first failure, from 2.646999s to 3.304501s.
```

The excerpt replaces `excerpt.vcd`, or the file named by `--excerpt FILE`. The exit code is 0 if
every requirement is met, 1 if not, 2 if an input can't be used, and 3 if output can't be written.

With exit code 1, the excerpt is always from that run. If the only failures are for want of a pin,
it's blank but for `$comment There is no failure to show. $end`, and the feedback's last line says
so. A pass leaves an older excerpt alone.

Two command lines can mislead a script that marks a whole class:
- **Put `./` before a recording that's named `-h` or `--help`.** Otherwise pinmark prints its usage
  and exits with 0, as it does for a pass.
- **Don't send the excerpt to the file that takes the feedback.** With `--excerpt out > out`, the
  excerpt replaces the feedback, and there's no warning.

## The sheet
A sheet is a text file that names its signals, and then has a line for each requirement.
[example/lab3.sheet](example/lab3.sheet) is a whole one. A line that starts with `#` is a comment.
A line ends with a line feed, a carriage return, or a carriage return and then a line feed.

| Line | Meaning |
|-|-|
| `title TEXT` | This is the heading of the feedback. |
| `signal NAME OTHER...` | This names a pin. The first of its names that fits a wire of the recording is used. |
| `glitch SIGNAL TIME` | The pin's levels that are shorter than TIME are ignored. This isn't a requirement. |
| `width SIGNAL LEVEL LIMITS [WHEN]` | Each `high`, or `low`, pulse lasts this long. |
| `period SIGNAL EDGE LIMITS [nonstop] [WHEN]` | It takes this long from each such edge to the next. |
| `level SIGNAL LEVEL [WHEN]` | The pin is `high`, or `low`, at every tick. |
| `delay BUTTON EDGE [debounce TIME] OUTPUT EDGE LIMITS` | It takes this long from each press to the output's next such edge. |

- A TIME is a number and a unit, as in `62.5ns`. The units are s, ms, us, ns, ps and fs.
- LIMITS is `TIME to TIME [count N]`, and includes both ends. Every measurement has to be within
  them, and there have to be at least N, or else 1.
- An EDGE is `rising`, `falling` or `changing`, which is either.
- WHEN is `[while OTHER LEVEL] [settle TIME]`, where OTHER is a different signal.
- With `debounce`, an edge is a press only if the button was seen to rest that long before it.
- A button that goes from floating straight to its pressed level hasn't been pressed, so the board
  needn't answer it.
- Names ignore ASCII case, and may leave out outer scopes. `PORTB[5]` is one bit of a bus.
- **Give a remark a line of its own.** After a signal, one that doesn't start with `#` is read as
  more names for its pin, so `signal led D13 // was D2` can be marked on D2.

### When a pin must run or rest
This doorbell has to sound for as long as its button is held, and be silent otherwise.

```text doorbell
signal buzzer
signal button
width buzzer high 4ms to 6ms while button low settle 10ms
period buzzer rising 9ms to 11ms count 4 nonstop while button low settle 10ms
level buzzer low while button high settle 10ms
delay button falling debounce 20ms buzzer rising 0s to 10ms
```

- A *stretch* starts the `settle` time after OTHER takes its level, and lasts until OTHER leaves it
  or the recording ends. So a bounce that's no longer than `settle` makes none. Without `while`
  there's one stretch, from the `settle` time after the recording starts.
- A pulse or a period is measured only if both of its edges are inside one stretch. `count` covers
  all stretches together.
- With `nonstop`, the longer limit also applies from each stretch's start to its first such edge,
  and from its last to its end. That fails a heartbeat that dies, or never starts.
- A `level` needs at least one stretch, and an unknown level inside one fails it.
- **Give a `settle` that covers the board's start, or its answer to the button.** Otherwise a
  correct board can fail, for a pin that's still floating or a buzzer that stops just after the
  release.

### When a wire picks up noise
With `glitch led 5us`, anywhere after `signal led`, every requirement is marked as if the led had
kept its earlier level through each glitch, but for the two rules below about a button's first
contact. The feedback counts them:

    led: recorded as board.D13, ignoring 3 glitches shorter than 5us

- A *glitch* is a level that lasts for less than TIME, as recorded, and isn't the signal's first or
  last. A burst of them is dropped whole. If the signal comes out of it at another level, the edge
  is where that level starts, so a press is usually timed from the end of any bounces that are
  glitches.
- A board may answer the first contact. If a press comes straight out of a burst, and the output,
  without its own glitches, has the answering kind of edge during that burst, the press is timed
  from the burst's start. The burst includes its first tick, but not the press's.
- A board may follow the first contact under `while` too. If OTHER leaves its level straight out of
  a burst, the stretch ends at the burst's start, whatever the board does. All of the burst is
  outside the stretch, even its first tick, however long it lasts.
- A burst that goes back to the same level can't be told from noise. It doesn't break a stretch, so
  a board that follows it still fails. So does one that answers only a glitch that doesn't run
  straight into a press. **Give a button a TIME that's longer than each level of its bouncing.**
- A short unknown level after a high or a low isn't ignored, and still fails.
- The excerpt shows what was recorded, glitches and all.
- **Give a TIME that's well below the shortest real pulse.** A pin that only toggles faster than
  that looks still.

## The recording
A recording counts time in *ticks*, whose length its `$timescale` gives. At each tick a pin is high,
low or unknown, and one that's floating is unknown too. Once a pin has been high or low, an unknown
level fails every requirement that uses it, since it could hide a pulse or a press.

- Record with ticks that are much finer than the sheet's limits. Ticks are taken as exact however
  coarse they are, so with ticks of 1s, an edge at the same tick as the press passes `0s to 50ms`.
- Anything before a dump's first keyword is passed over, even values.
- A dump needs no closing mark, so one that's cut short may be marked as a shorter recording. One
  that's cut inside a word can gain an edge, as when `1!!` becomes `1!`, which is another wire's.
- A `$dumpoff` makes every level unknown, unless it's at the last timestamp and no value follows its
  `$end`. Then it only ends the recording.
- Among the values, `$vcdclose #9000 $end` means just what `#9000` would there, so a time that goes
  back is refused. If it holds anything but one timestamp, the dump gets no mark.
- After the declarations, a comment can't mention `$dumpoff`, and nor can a section such as
  `$version`. Even a sound one is taken to have lost its `$end`, and the dump gets no mark.
- A value inside a comment that isn't refused is only text. So a comment whose `$end` is lost or
  joined to the next word can hide a failure, as in `$dumpall $comment note x! $end`.

[NOTES.md](NOTES.md) has the finer rules.

## Time and memory
The whole dump is held in memory. For one of 220 MB, with 20 million changes, allow a few seconds
and about 1 GB. Each further requirement that all of its pulses fail takes about 0.8 GB more, and a
`glitch` line adds a second copy of its signal's levels.

## What's proved, and what's tested
A rule that's *proved* has been checked by the compiler for every possible input. One that's only
*tested* has been tried on examples, and often on random recordings too.

- **The verdicts are proved,** once the sheet and the recording have been read. Times are compared
  exactly, and a pulse that's cut off is never measured. Nobody passes with a measurement outside
  the limits, with too few measurements, or with a pin that turns unknown. A `glitch` line drops
  only levels that are shorter than its time.
- **The exit code is proved** to agree with the verdicts, and the excerpt to hold the recorded
  levels around the earliest failure that was found. Each run checks that its excerpt won't
  overwrite the sheet or the recording.
- **Reading the two files, fitting names to wires, and writing out the feedback and the excerpt are
  only tested.** So if a mark surprises you, check the "recorded as" lines, and look at the
  recording in a viewer.

The rest of this part is the fine print. The proofs hold for any run that finishes. They start from
the levels and times that were read, so they don't show that a dump or a sheet was read rightly.

### Proved of glitches
- A signal with a `glitch` line keeps its earlier level through each glitch, and each is counted.
  Nothing else in it changes. Any other signal is marked as it was recorded.
- A level that lasts TIME or longer is never dropped, at any scale.
- A tick at which a signal was unknown is never marked as a high or a low.
- One high or low spike that's shorter than TIME, on a steady high or low with at least TIME of it
  left on each side, changes nothing in the signal that's marked, or in the bursts that can time a
  press or end a stretch.
- A press is timed from a burst's start exactly when it comes straight out of that burst, and the
  output has the answering kind of edge during it. Below, it's taken to come at that time.
- No stretch has a tick of a burst that takes its OTHER from one level to another.

### Proved of the marks
The marks are of the signals without their glitches.
- A dump is marked at the scale that was read from it, and turning a sheet's limits into its ticks
  changes no comparison.
- A stretch has exactly the ticks at which OTHER has been at its level for the `settle` time, and
  hasn't yet started the burst by which it leaves, if there is one. Without `while`, it has those at
  which the recording has run for that long.
- Every pulse or period with both of its edges inside one stretch, and no unknown level in it, is
  measured once, and nothing else is. So nothing that's cut off is measured.
- A width or a period requirement passes exactly when there are enough measurements, all are within
  the limits, no wait under `nonstop` is beyond the longer one, and none of its signals ever goes
  from a known level to an unknown one.
- Nobody passes `nonstop` who goes beyond the longer limit without the edge, anywhere in a stretch.
- A level passes exactly when there's a stretch, the signal is at that level on every tick of each,
  and none of its signals ever goes from a known level to an unknown one.
- A delay requirement passes exactly when there are enough measurements, all are within the limits,
  neither signal ever goes from a known level to an unknown one, and no press is missed. A press is
  missed if the output is unknown just before it, or doesn't answer in time though the recording
  runs long enough to tell.
- Each delay runs from a press of its own to the output's first such edge from then on. A press is
  an edge that follows a rest of the `debounce` time, so without `debounce` a bounce can be one.
- If the output stays known and misses no press, each edge that answers is measured once, from the
  first press that it answers. So later presses that share that edge aren't held to the shorter
  limit. Which late answers are measured is only tested.
- A period's signal is found to have stopped exactly when the recording runs on for more than the
  longer limit after its last such edge, and it has no `while` or `nonstop`. The line of feedback
  that says so is only tested.
- A button's edge is found to be too early exactly when it's of the pressing kind, ends the first
  known level and isn't a press. That it's then reported, and not as a bounce, is only tested.
- The search for a signal's pin ends at the first of its names that fits a wire, and no two signals
  are given the same wire. Which wires a name fits is only tested.
- Every sheet has a requirement. The exit code of a marking is 0 if every requirement is met, 1 if
  not, 2 if an input can't be used or is the excerpt's file, and 3 if it stops for anything else.

### Proved of the excerpt
- Every run with exit code 1 has written it, and no pass has. It's the blank one exactly when no
  requirement that has all of its pins fails. The next three points are about any other.
- Of the failures that were found, it's of the one that starts first, and a tie goes to the earlier
  requirement. Too few measurements or stretches comes last. That each failure is found at the right
  time is only tested.
- It holds that requirement's signals as they were recorded, with any glitches. It starts before the
  failure, or with the recording. It reaches the failure's end, unless a signal changes 100 times
  during the failure, counting glitches. Writing those levels out as text is only tested.
- The file has at most 7,000 bytes, besides the names of its one or two signals.
- Nothing else is saved, and it goes to the file that you named, or else to `excerpt.vcd`.
- Before it's saved, each run checks that its file is neither input, and that its name isn't a
  symbolic link, other than `/dev/stdout` or `/dev/stderr`. A link to a folder on the way is still
  followed, and so is a link that's made after the check. So don't save it in a folder that
  students can change.

### Only tested
- The text of dumps and sheets is read rightly, including where a recording ends.
- Names are fitted to the right wires. A signal with no pin fails, and is given the right reason.
- A closing `$dumpoff` changes no feedback, exit code or excerpt, and nor does giving the end by
  `$vcdclose`.
- The feedback has the right words and counts. A test compares the first example above with a real
  run, and others use the doorbell's sheet.
- A doorbell which follows each first contact passes, however its button bounces in glitches.
- The right one of a requirement's failures is reported if they start together, and the excerpt has
  the right margins.
- A crash or a failing disk leaves the older excerpt or the new one, and never a part.

The marks, the times of failures, the feedback's verdicts and the excerpts are also compared with a
tick-by-tick model, on random recordings in every unit and sheets of up to three requirements.

## Changing the program
Start at `mark_dump` in [src/submissions.stet](src/submissions.stet), which takes a dump through
each step of a marking. Only src/main.stet reads or writes files. A module's own tests are beside
it, src/end_to_end/ runs the whole command, and src/drawn/ has the model and the tests on random
recordings. The tests find this page's examples by the names on their opening fences.

Before you commit, run `stet prove --thorough`, and then `stet test --thorough --scripts`.
