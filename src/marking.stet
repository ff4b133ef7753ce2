// Decides whether a recording meets a requirement.
import ./delays { Responder, is_first_edge }
import ./pulses { is_whole_pulse, stays_known }
import ./sheets { Delay, Requirement }
import ./times { Limits, Scale, Ticks }
import ./vcd_changes { Recording }
import ./waves { Level, Span, Wave }

pub type Fault =
  | too_short
  | too_long
  | unknown(signal: Size, level: Level)
  | unanswered(Delay)
  | obscured(signal: Size, level: Level)  // An output was unknown when it had a press to answer.

pub data Failure { span: Span, fault: Fault }

pub data Mark {
  requirement: Requirement,
  measured: List<Span>,
  failures: List<Failure>,
  cut_off: Size = 0,  // how many measurements an end of the recording prevented
  bounces: Size = 0,  // how many of a button's edges weren't taken as presses of their own
}

pub fn Mark.has_enough(self) -> Bool { @measured.size >= @requirement.count }

pub fn Mark.passes(self) -> Bool { @has_enough() and @failures.is_empty() }

pub fn Mark.first_failure(self) -> read Failure? { @failures.min_by(failure => failure.span.from) }

spec fn is_within(limits: Limits, ticks: Int, scale: Int) -> Bool {
  limits.shortest <= ticks * scale <= limits.longest
}

pub fn mark(requirement: Requirement, recording: Recording) -> Mark {
  require requirement.quantity.signals().all(signal => signal < recording.waves.size)
  require recording.waves.all(wave => wave.changes.all(change => change.time <= recording.span.to))

  spec waves = recording.waves
  spec is_in_order = result.measured.size >= requirement.count
    and result.measured.all(
      span => is_within(requirement.limits, span.to - span.from, recording.scale)
    )

  claim match requirement.quantity {
    :width(signal, level) => result.measured == pulses.widths(waves[signal], level)
      and result.passes() == (is_in_order and stays_known(waves[signal].changes))
    :period(signal, edge) => result.measured == pulses.periods(waves[signal], edge)
      and result.passes() == (is_in_order and stays_known(waves[signal].changes))
    :delay(delay) => result == mark_delay(requirement, delay, recording)
  }

  // Nobody passes with a bad pulse anywhere in the recording.
  claim if result.passes() and requirement.quantity is :width(signal, level) {
    every i in 0..waves[signal].changes.size {
      if is_whole_pulse(waves[signal].changes, i, level) {
        is_within(
          requirement.limits,
          waves[signal].changes[i + 1].time - waves[signal].changes[i].time,
          recording.scale,
        )
      }
    }
  }

  match requirement.quantity {
    :width(signal, level) => {
      wave = recording.waves[signal]
      measured = pulses.widths(wave, level)
      failures = out_of_limits(measured, requirement.limits, recording.scale)
        + unknown_levels(recording, signal)
      Mark { requirement, measured, failures, cut_off: pulses.count_cut_off(wave, level) }
    }
    :period(signal, edge) => {
      measured = pulses.periods(recording.waves[signal], edge)
      failures = out_of_limits(measured, requirement.limits, recording.scale)
        + unknown_levels(recording, signal)
      Mark { requirement, measured, failures }
    }
    :delay(delay) => mark_delay(requirement, delay, recording)
  }
}

// The output has its edge in time, or the recording stops while there's still a tick left for it.
spec fn is_excused(press: Int, delay: Delay, limits: Limits, recording: Recording) -> Bool {
  output = recording.waves[delay.output]
  (recording.span.to + 1 - press) * recording.scale <= limits.longest
    or any i in 0..output.changes.size {
      output.has_edge(i, delay.answer)
        and press <= output.changes[i].time
        and (output.changes[i].time - press) * recording.scale <= limits.longest
    }
}

proof fn excused_in_ticks(
  press: Ticks,
  responder: Responder,
  delay: Delay,
  limits: Limits,
  recording: Recording,
) {
  require delay.output < recording.waves.size
  require responder.output == recording.waves[delay.output] and responder.edge == delay.answer
  require responder.patience * recording.scale <= limits.longest
  claim if responder.answers_in_time(press) or recording.span.to - press < responder.patience {
    is_excused(press, delay, limits, recording)
  }
}

fn mark_delay(requirement: Requirement, delay: Delay, recording: Recording) -> Mark {
  claim if result.passes() {
    result.measured.size >= requirement.count
      and result.measured.all(
        span => is_within(requirement.limits, span.to - span.from, recording.scale)
      )
      and stays_known(recording.waves[delay.button].changes)
      and stays_known(recording.waves[delay.output].changes)
  }

  claim every span in result.measured {
    is_first_edge(recording.waves[delay.output], delay.answer, span.from, span.to)
  }

  claim every span in result.measured {
    any i in 0..recording.waves[delay.button].changes.size {
      recording.waves[delay.button].has_edge(i, delay.press)
        and recording.waves[delay.button].changes[i].time == span.from
    }
  }

  // Nobody passes with a press that the board ignored.
  spec changes = recording.waves[delay.button].changes
  claim if result.passes() {
    every i in 1..changes.size {
      if recording.waves[delay.button].has_edge(i, delay.press)
          and (changes[i].time - changes[i - 1].time) * recording.scale >= delay.debounce {
        is_excused(changes[i].time, delay, requirement.limits, recording)
      }
    }
  }

  button = recording.waves[delay.button]
  output = recording.waves[delay.output]
  presses =
    delays.presses(button, delay.press, times.ticks_to_cover(delay.debounce, recording.scale))
  patience = requirement.limits.in_ticks(recording.scale).most
  responder = Responder { output, edge: delay.answer, patience, end: recording.span.to }

  var measured = List<Span>(), missed = List<Failure>(), cut_off = 0
  var bounces = delays.presses(button, delay.press, 0).size - presses.size
  for index, reaction in responder.reactions(presses) {
    invariant if missed.is_empty() and measured.all(span => span.to - span.from <= patience) {
      every k in 0..index {
        responder.answers_in_time(presses[k]) or recording.span.to - presses[k] < patience
      }
    }

    match reaction {
      :answered(span) => measured.push(span)
      :repeated => bounces += 1
      :unanswered(span) => missed.push(Failure { span, fault: :unanswered(delay) })
      :obscured(span, level) => missed.push(Failure { span, fault: :obscured(delay.output, level) })
      :cut_off => cut_off += 1
    }
  }

  prove every k in 0..presses.size {
    if missed.is_empty() and measured.all(span => span.to - span.from <= patience) {
      is_excused(presses[k], delay, requirement.limits, recording)
    }
  } by {
    excused_in_ticks(presses[k], responder, delay, requirement.limits, recording)
  }

  failures = out_of_limits(measured, requirement.limits, recording.scale)
    + missed
    + unknown_levels(recording, delay.button)
    + unknown_levels(recording, delay.output)
  Mark { requirement, measured, failures, cut_off, bounces }
}

fn out_of_limits(measured: [Span], limits: Limits, scale: Scale) -> List<Failure> {
  claim result.is_empty() == measured.all(span => is_within(limits, span.to - span.from, scale))

  allowed = limits.in_ticks(scale)
  measured.filter(span => not (allowed.fewest <= span.length() <= allowed.most)).map(span => {
    Failure { span, fault: if span.length() < allowed.fewest { :too_short } else { :too_long } }
  })
}

fn unknown_levels(recording: Recording, signal: Size) -> List<Failure> {
  claim result.is_empty() == stays_known(recording.waves[signal].changes)

  pulses.lapses(recording.waves[signal], recording.span.to)
    .map(lapse => Failure { span: lapse.span, fault: :unknown(signal, lapse.level) })
}
