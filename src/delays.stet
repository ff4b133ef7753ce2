// Measurements from a press of a button to the edge with which an output answers it.
import ./glitches { Filtered, FilteredRecording }
import ./marks { Failure, Fault, Mark, is_within, out_of_limits }
import ./pulses { stays_known }
import ./sheets { Delay, Requirement }
import ./times { Limits, Ticks }
import ./waves { Edge, Level, Span, Wave }

// An edge is a press if the button was seen to rest for `debounce` ticks before it. That leaves out
// the bounces of a release as well as those of a press.
spec fn is_press(button: Wave, index: Int, edge: Edge, debounce: Int) -> Bool {
  button.has_edge(index, edge)
    and button.changes[index].time - button.changes[index - 1].time >= debounce
}

spec fn are_in_order(presses: [Ticks]) -> Bool {
  every j in 0..presses.size {
    every i in 0..j { presses[i] < presses[j] }
  }
}

fn find_presses(button: Wave, edge: Edge, debounce: i128) -> List<Ticks> {
  claim every time in result {
    any i in 0..button.changes.size {
      is_press(button, i, edge, debounce) and button.changes[i].time == time
    }
  }

  claim every i in 0..button.changes.size {
    if is_press(button, i, edge, debounce) { result.has(button.changes[i].time) }
  }

  claim are_in_order(result)

  var found = List<Ticks>()
  for index, change in button.changes {
    if button.has_edge(index, edge) and change.time - button.changes[index - 1].time >= debounce {
      found.push(change.time)
    }
  }

  found
}

// A board may answer a button's first contact, before the bounces are over. So a press is timed
// from the start of the burst that it comes out of, if the output has such an edge during that
// burst.
fn timed_from(press: Ticks, button: Filtered, output: Wave, edge: Edge) -> Ticks {
  claim every burst in button.bursts {
    if burst.to == press and output.has_edge_during(burst, edge) { result == burst.from }
  }

  claim result == press or any burst in button.bursts {
    burst.from == result and burst.to == press and output.has_edge_during(burst, edge)
  }

  burst = waves.burst_into(press, button.bursts) else return press
  if output.has_edge_during(burst, edge) { burst.from } else { press }
}

// What an output does first, from the time of a press on.
type Response = edge(time: Ticks) | unknown(time: Ticks, level: Level) | nothing

// The output's first such edge at or after the press is at this time.
spec fn is_first_edge(output: Wave, edge: Edge, press: Int, time: Int) -> Bool {
  press <= time
    and any i in 0..output.changes.size {
      output.has_edge(i, edge) and output.changes[i].time == time
    }
    and every i in 0..output.changes.size {
      if output.has_edge(i, edge) { not (press <= output.changes[i].time < time) }
    }
}

// Such an edge follows the press, and it isn't also the first to follow the press before.
spec fn has_own_answer(output: Wave, edge: Edge, press: Ticks, previous: Ticks?) -> Bool {
  changes = output.changes
  (any i in 0..changes.size { output.has_edge(i, edge) and press <= changes[i].time })
    and if previous is some(earlier) {
      any i in 0..changes.size {
        output.has_edge(i, edge) and earlier <= changes[i].time < press
      }
    }
}

// The output has been high or low at some time before the press.
spec fn has_started(output: Wave, press: Int) -> Bool {
  any change in output.changes { change.time < press and change.level is :low | :high }
}

fn response(output: Wave, edge: Edge, press: Ticks) -> Response {
  claim if result is :edge(time) { is_first_edge(output, edge, press, time) }
  claim if result is :unknown(time, _) { time >= press }
  claim if result is :unknown(_, _) {
    not (has_started(output, press) and stays_known(output.changes))
  }

  claim if not has_started(output, press) { result is :unknown(time, _) and time == press }
  claim if result is :nothing {
    every i in 0..output.changes.size {
      if output.has_edge(i, edge) { output.changes[i].time < press }
    }
  }

  start = output.changes.partition_point(change => change.time < press)
  before = if start == 0 { Level.unknown } else { output.changes[start - 1].level }
  if not before.is_known { return :unknown(press, before) }

  // Known levels alternate, so this looks at two changes at most.
  for index in start..output.changes.size {
    change = output.changes[index]
    if not change.level.is_known { return :unknown(change.time, change.level) }
    if output.has_edge(index, edge) { return :edge(change.time) }
  }

  :nothing
}

type Reaction =
  | answered(delay: Span)  // perhaps too early or too late
  | repeated               // in time, but by an edge that already answers the press before
  | unanswered(wait: Span)
  | obscured(wait: Span, level: Level)  // the output was unknown before its time was up
  | cut_off                             // the recording ended before its time was up

// An output that has `patience` ticks to answer each press, in a recording that stops at `end`.
data Responder { output: Frozen<Wave>, edge: Edge, patience: i128, end: Ticks } where patience >= 0

spec fn Responder.answers_in_time(self, press: Int) -> Bool {
  any i in 0..@output.changes.size {
    @output.has_edge(i, @edge) and press <= @output.changes[i].time <= press + @patience
  }
}

// The output is known from before the press on, and answers in time if there's time to tell.
spec fn Responder.heeds(self, press: Int) -> Bool {
  stays_known(@output.changes)
    and has_started(@output, press)
    and (@answers_in_time(press) or @end - press < @patience)
}

spec fn Responder.stops_at_end(self) -> Bool {
  every change in @output.changes { change.time <= @end }
}

fn Responder.reaction(self, press: Ticks, previous: Ticks?, next: Ticks?) -> Reaction {
  claim match result {
    :answered(delay) => delay.from == press and is_first_edge(@output, @edge, press, delay.to)
    :repeated => @answers_in_time(press)
    :cut_off => @end - press < @patience
    :unanswered(_) | :obscured(_, _) => true
  }

  claim if @heeds(press) { result is :answered(_) | :repeated | :cut_off }
  claim if not has_started(@output, press) { result is :obscured(_, _) }

  spec is_previous_heeded = if previous is some(earlier) { earlier < press and @heeds(earlier) }
  claim if @stops_at_end() and @heeds(press) and is_previous_heeded {
    (result is :answered(_)) == has_own_answer(@output, @edge, press, previous)
  }

  match response(@output, @edge, press) {
    :edge(time) => {
      is_in_time = time - press <= @patience
      if is_in_time
          and previous is some(earlier)
          and time - earlier <= @patience
          and response(@output, @edge, earlier) == :edge(time) {
        return :repeated
      }

      // A late edge that follows another press is more likely an answer to that one.
      if is_in_time or not (next is some(later) and later <= time) {
        return :answered(Span { from: press, to: time })
      }
    }
    :unknown(time, level) => if time - press <= @patience {
      return :obscured(Span { from: press, to: time }, level)
    }
    :nothing => {}
  }

  if @end - press < @patience { return :cut_off }
  :unanswered(Span { from: press, to: Int(press + @patience) })
}

// Returns a reaction for each press.
fn Responder.reactions(self, times_pressed: [Ticks]) -> List<Reaction> {
  claim result.size == times_pressed.size
  claim if @stops_at_end()
      and are_in_order(times_pressed)
      and times_pressed.all(press => @heeds(press)) {
    every k in 0..result.size {
      (result[k] is :answered(_))
        == has_own_answer(@output, @edge, times_pressed[k], times_pressed.get(k - 1))
    }
  }

  List.filled_by(times_pressed.size, index => {
    @reaction(times_pressed[index], times_pressed.get(index - 1), times_pressed.get(index + 1))
  })
}

// The button's edges that come after a long enough rest.
fn presses_of(delay: Delay, recording: FilteredRecording) -> List<Ticks> {
  spec changes = recording.signals[delay.button].wave.changes
  claim every time: Ticks {
    result.has(time) == any i in 1..changes.size {
      changes[i].time == time
        and recording.signals[delay.button].wave.has_edge(i, delay.press)
        and (changes[i].time - changes[i - 1].time) * recording.scale >= delay.debounce
    }
  }

  debounce = times.ticks_to_cover(delay.debounce, recording.scale)
  find_presses(recording.signals[delay.button].wave, delay.press, debounce)
}

// The time that each of those presses is timed from.
fn press_times(delay: Delay, recording: FilteredRecording) -> List<Ticks> {
  spec edges = presses_of(delay, recording)
  claim result.size == edges.size and every k in 0..edges.size {
    result[k] == timed_from(
      edges[k],
      recording.signals[delay.button],
      recording.signals[delay.output].wave,
      delay.answer,
    )
  }

  claim are_in_order(result)

  button = recording.signals[delay.button]
  output = recording.signals[delay.output].wave
  presses_of(delay, recording).map(press => timed_from(press, button, output, delay.answer))
}

// Whether the button's first known level ends in an edge that would be a press, if the recording
// showed a longer rest before it.
fn starts_too_early(delay: Delay, recording: FilteredRecording) -> Bool {
  spec changes = recording.signals[delay.button].wave.changes
  claim result == any i in 1..changes.size {
    recording.signals[delay.button].wave.has_edge(i, delay.press)
      and not presses_of(delay, recording).has(changes[i].time)
      and every j in 0..i - 1 { changes[j].level is :unknown | :floating }
  }

  button = recording.signals[delay.button].wave
  first = button.changes.find_where(change => change.level.is_known) else return false
  if not button.has_edge(first + 1, delay.press) { return false }
  rest = button.changes[first + 1].time - button.changes[first].time
  times.length(rest, recording.scale) < delay.debounce
}

// Each edge of the pressing kind is a press, the one edge that comes too early to tell, or else a
// bounce. So the bounces are what's left of those edges without the other two.
fn count_bounces(delay: Delay, recording: FilteredRecording, press_count: Size) -> Size {
  edges = find_presses(recording.signals[delay.button].wave, delay.press, debounce: 0)
  early_edges = if starts_too_early(delay, recording) { 1 } else { 0 }
  edges.size - press_count - early_edges
}

// The output has its edge in time, or the recording stops while there's still a tick left for it.
spec fn is_excused(press: Int, delay: Delay, limits: Limits, recording: FilteredRecording) -> Bool {
  output = recording.signals[delay.output].wave
  (recording.span.to + 1 - press) * recording.scale <= limits.longest
    or any i in 0..output.changes.size {
      output.has_edge(i, delay.answer)
        and press <= output.changes[i].time
        and (output.changes[i].time - press) * recording.scale <= limits.longest
    }
}

proof fn excused_in_ticks(
  press: Ticks,
  responder: Responder,
  delay: Delay,
  limits: Limits,
  recording: FilteredRecording,
) {
  require delay.output < recording.signals.size
  require responder.output == recording.signals[delay.output].wave
    and responder.edge == delay.answer
  require responder.patience == limits.in_ticks(recording.scale).most
  claim is_excused(press, delay, limits, recording)
    == (responder.answers_in_time(press) or recording.span.to - press < responder.patience)
}

// Marks the presses and their answers. `marking.mark` adds a failure for a signal that turns
// unknown, as it does for every kind of requirement.
pub fn mark_delay(
  requirement: Requirement,
  delay: Delay,
  limits: Limits,
  recording: FilteredRecording,
) -> Mark {
  require requirement.quantity == :delay(delay, limits)

  spec changes = recording.signals[delay.button].wave.changes
  spec output = recording.signals[delay.output].wave
  spec all_presses = press_times(delay, recording)
  spec is_attentive = stays_known(output.changes) and every press in all_presses {
    has_started(output, press) and is_excused(press, delay, limits, recording)
  }

  claim if stays_known(output.changes) {
    result.passes()
      == (is_attentive
        and result.measured.size >= requirement.count
        and result.measured.all(span => is_within(limits, span.to - span.from, recording.scale)))
  }

  claim result.stopped_at is none

  // Each measurement runs from a press of its own to the output's first such edge from then on.
  claim every span in result.measured {
    all_presses.has(span.from) and is_first_edge(output, delay.answer, span.from, span.to)
  }

  claim every j in 0..result.measured.size {
    every i in 0..j { result.measured[i].from < result.measured[j].from }
  }

  // Of the presses that one edge answers, the first is measured and the others aren't.
  claim if is_attentive and output.changes.all(change => change.time <= recording.span.to) {
    every k in 0..all_presses.size {
      result.measured.any(span => span.from == all_presses[k])
        == has_own_answer(output, delay.answer, all_presses[k], all_presses.get(k - 1))
    }
  }

  // Nobody passes with a press that the board ignored, both during its burst and after it.
  claim if result.passes() {
    every i in 1..changes.size {
      if recording.signals[delay.button].wave.has_edge(i, delay.press)
          and (changes[i].time - changes[i - 1].time) * recording.scale >= delay.debounce {
        is_excused(changes[i].time, delay, limits, recording)
          or any burst in recording.signals[delay.button].bursts {
            burst.to == changes[i].time
              and output.has_edge_during(burst, delay.answer)
              and is_excused(burst.from, delay, limits, recording)
          }
      }
    }
  }

  presses = press_times(delay, recording)
  patience = limits.in_ticks(recording.scale).most
  responder = Responder {
    output: recording.signals[delay.output].wave,
    edge: delay.answer,
    patience,
    end: recording.span.to,
  }

  reactions = responder.reactions(presses)
  bounces = count_bounces(delay, recording, presses.size)

  var measured = List<Span>(), missed = List<Failure>(), cut_off = 0, repeats = 0
  for index, reaction in reactions {
    invariant if missed.is_empty() and measured.all(span => span.to - span.from <= patience) {
      every k in 0..index {
        has_started(responder.output, presses[k])
          and (responder.answers_in_time(presses[k]) or recording.span.to - presses[k] < patience)
      }
    }

    invariant if presses.all(press => responder.heeds(press)) { missed.is_empty() }
    invariant every span in measured {
      any k in 0..index { span.from == presses[k] and reactions[k] is :answered(_) }
    }

    invariant every k in 0..index {
      if reactions[k] is :answered(_) { measured.any(span => span.from == presses[k]) }
    }

    invariant every j in 0..measured.size {
      every i in 0..j { measured[i].from < measured[j].from }
    }

    match reaction {
      :answered(span) => measured.push(span)
      :repeated => repeats += 1
      :unanswered(span) => {
        fault = Fault.unanswered(delay.output, delay.answer, limits.longest)
        missed.push(Failure { span, fault })
      }
      :obscured(span, level) => missed.push(Failure { span, fault: :obscured(delay.output, level) })
      :cut_off => cut_off += 1
    }
  }

  prove every k in 0..presses.size {
    is_excused(presses[k], delay, limits, recording)
      == (responder.answers_in_time(presses[k]) or recording.span.to - presses[k] < patience)
  } by {
    excused_in_ticks(presses[k], responder, delay, limits, recording)
  }

  prove if is_attentive { presses.all(press => responder.heeds(press)) }

  failures = out_of_limits(measured, limits, recording.scale) + missed
  has_early_edge = starts_too_early(delay, recording)
  Mark { requirement, measured, failures, cut_off, bounces: bounces + repeats, has_early_edge }
}
