// Measurements from a press of a button to the edge with which an output answers it.
import ./glitches { Filtered }
import ./pulses { stays_known }
import ./times { Ticks }
import ./waves { Edge, Level, Span, Wave }

// An edge is a press if the button was seen to rest for `debounce` ticks before it. That leaves out
// the bounces of a release as well as those of a press.
pub spec fn is_press(button: Wave, index: Int, edge: Edge, debounce: Int) -> Bool {
  button.has_edge(index, edge)
    and button.changes[index].time - button.changes[index - 1].time >= debounce
}

pub spec fn are_in_order(presses: [Ticks]) -> Bool {
  every j in 0..presses.size {
    every i in 0..j { presses[i] < presses[j] }
  }
}

pub fn presses(button: Wave, edge: Edge, debounce: i128) -> List<Ticks> {
  claim every time in result {
    any i in 0..button.changes.size {
      is_press(button, i, edge, debounce) and button.changes[i].time == time
    }
  }

  claim every i in 0..button.changes.size {
    if is_press(button, i, edge, debounce) { result.has(button.changes[i].time) }
  }

  claim are_in_order(result)

  var found = List<Ticks>()
  for index, change in button.changes {
    if button.has_edge(index, edge) and change.time - button.changes[index - 1].time >= debounce {
      found.push(change.time)
    }
  }

  found
}

// A board may answer a button's first contact, before the bounces are over. So a press is timed
// from the start of the burst that it comes out of, if the output has such an edge during that
// burst.
pub fn timed_from(press: Ticks, button: Filtered, output: Wave, edge: Edge) -> Ticks {
  claim every burst in button.bursts {
    if burst.to == press and output.has_edge_during(burst, edge) { result == burst.from }
  }

  claim result == press or any burst in button.bursts {
    burst.from == result and burst.to == press and output.has_edge_during(burst, edge)
  }

  burst = waves.burst_into(press, button.bursts) else return press
  if output.has_edge_during(burst, edge) { burst.from } else { press }
}

// What an output does first, from the time of a press on.
type Response = edge(time: Ticks) | unknown(time: Ticks, level: Level) | nothing

// The output's first such edge at or after the press is at this time.
pub spec fn is_first_edge(output: Wave, edge: Edge, press: Int, time: Int) -> Bool {
  press <= time
    and any i in 0..output.changes.size {
      output.has_edge(i, edge) and output.changes[i].time == time
    }
    and every i in 0..output.changes.size {
      if output.has_edge(i, edge) { not (press <= output.changes[i].time < time) }
    }
}

// Such an edge follows the press, and it isn't also the first to follow the press before.
pub spec fn has_own_answer(output: Wave, edge: Edge, press: Ticks, previous: Ticks?) -> Bool {
  changes = output.changes
  (any i in 0..changes.size { output.has_edge(i, edge) and press <= changes[i].time })
    and if previous is some(earlier) {
      any i in 0..changes.size {
        output.has_edge(i, edge) and earlier <= changes[i].time < press
      }
    }
}

// The output has been high or low at some time before the press.
pub spec fn has_started(output: Wave, press: Int) -> Bool {
  any change in output.changes { change.time < press and change.level is :low | :high }
}

fn response(output: Wave, edge: Edge, press: Ticks) -> Response {
  claim if result is :edge(time) { is_first_edge(output, edge, press, time) }
  claim if result is :unknown(time, _) { time >= press }
  claim if result is :unknown(_, _) {
    not (has_started(output, press) and stays_known(output.changes))
  }

  claim if not has_started(output, press) { result is :unknown(time, _) and time == press }
  claim if result is :nothing {
    every i in 0..output.changes.size {
      if output.has_edge(i, edge) { output.changes[i].time < press }
    }
  }

  start = output.changes.partition_point(change => change.time < press)
  before = if start == 0 { Level.unknown } else { output.changes[start - 1].level }
  if not before.is_known { return :unknown(press, before) }

  // Known levels alternate, so this looks at two changes at most.
  for index in start..output.changes.size {
    change = output.changes[index]
    if not change.level.is_known { return :unknown(change.time, change.level) }
    if output.has_edge(index, edge) { return :edge(change.time) }
  }

  :nothing
}

pub type Reaction =
  | answered(delay: Span)  // perhaps too early or too late
  | repeated               // in time, but by an edge that already answers the press before
  | unanswered(wait: Span)
  | obscured(wait: Span, level: Level)  // the output was unknown before its time was up
  | cut_off                             // the recording ended before its time was up

// An output that has `patience` ticks to answer each press, in a recording that stops at `end`.
pub data Responder { output: Wave, edge: Edge, patience: i128, end: Ticks } where patience >= 0

pub spec fn Responder.answers_in_time(self, press: Int) -> Bool {
  any i in 0..@output.changes.size {
    @output.has_edge(i, @edge) and press <= @output.changes[i].time <= press + @patience
  }
}

// The output is known from before the press on, and answers in time if there's time to tell.
pub spec fn Responder.heeds(self, press: Int) -> Bool {
  stays_known(@output.changes)
    and has_started(@output, press)
    and (@answers_in_time(press) or @end - press < @patience)
}

pub spec fn Responder.stops_at_end(self) -> Bool {
  every change in @output.changes { change.time <= @end }
}

pub fn Responder.reaction(self, press: Ticks, previous: Ticks?, next: Ticks?) -> Reaction {
  claim match result {
    :answered(delay) => delay.from == press and is_first_edge(@output, @edge, press, delay.to)
    :repeated => @answers_in_time(press)
    :cut_off => @end - press < @patience
    :unanswered(_) | :obscured(_, _) => true
  }

  claim if @heeds(press) { result is :answered(_) | :repeated | :cut_off }
  claim if not has_started(@output, press) { result is :obscured(_, _) }

  spec is_previous_heeded = if previous is some(earlier) { earlier < press and @heeds(earlier) }
  claim if @stops_at_end() and @heeds(press) and is_previous_heeded {
    (result is :answered(_)) == has_own_answer(@output, @edge, press, previous)
  }

  match response(@output, @edge, press) {
    :edge(time) => {
      is_in_time = time - press <= @patience
      if is_in_time
          and previous is some(earlier)
          and time - earlier <= @patience
          and response(@output, @edge, earlier) == :edge(time) {
        return :repeated
      }

      // A late edge that follows another press is more likely an answer to that one.
      if is_in_time or not (next is some(later) and later <= time) {
        return :answered(Span { from: press, to: time })
      }
    }
    :unknown(time, level) => if time - press <= @patience {
      return :obscured(Span { from: press, to: time }, level)
    }
    :nothing => {}
  }

  if @end - press < @patience { return :cut_off }
  :unanswered(Span { from: press, to: Int(press + @patience) })
}

// Returns a reaction for each press.
pub fn Responder.reactions(self, times_pressed: [Ticks]) -> List<Reaction> {
  claim result.size == times_pressed.size
  claim if @stops_at_end()
      and are_in_order(times_pressed)
      and times_pressed.all(press => @heeds(press)) {
    every k in 0..result.size {
      (result[k] is :answered(_))
        == has_own_answer(@output, @edge, times_pressed[k], times_pressed.get(k - 1))
    }
  }

  List.filled_by(times_pressed.size, index => {
    @reaction(times_pressed[index], times_pressed.get(index - 1), times_pressed.get(index + 1))
  })
}
