// Decides whether a recording meets a requirement.
import ./pulses { is_whole_pulse, stays_known }
import ./sheets { Requirement }
import ./times { Limits, Scale, TickLimits }
import ./vcd_changes { Recording }
import ./waves { Level, Span, Wave }

pub type Fault = too_short | too_long | unknown(signal: Size, level: Level)

pub data Failure { span: Span, fault: Fault }

pub data Mark {
  requirement: Requirement,
  measured: List<Span>,
  failures: List<Failure>,
  cut_off: Size = 0,  // how many measurements an end of the recording prevented
}

pub fn Mark.has_enough(self) -> Bool { @measured.size >= @requirement.count }

pub fn Mark.passes(self) -> Bool { @has_enough() and @failures.is_empty() }

pub fn Mark.first_failure(self) -> read Failure? { @failures.min_by(failure => failure.span.from) }

spec fn is_within(limits: Limits, ticks: Int, scale: Int) -> Bool {
  limits.shortest <= ticks * scale <= limits.longest
}

// The recording has a wave for each of the sheet's signals.
pub fn mark(requirement: Requirement, recording: Recording) -> Mark {
  spec waves = recording.waves
  spec is_in_order = result.measured.size >= requirement.count
    and result.measured.all(
      span => is_within(requirement.limits, span.to - span.from, recording.scale)
    )

  claim match requirement.quantity {
    :width(signal, level) => result.measured == pulses.widths(waves[signal], level)
      and result.passes() == (is_in_order and stays_known(waves[signal].changes))
    :period(signal, edge) => result.measured == pulses.periods(waves[signal], edge)
      and result.passes() == (is_in_order and stays_known(waves[signal].changes))
  }

  // Nobody passes with a bad pulse anywhere in the recording.
  claim if result.passes() and requirement.quantity is :width(signal, level) {
    every i in 0..waves[signal].changes.size {
      if is_whole_pulse(waves[signal].changes, i, level) {
        is_within(
          requirement.limits,
          waves[signal].changes[i + 1].time - waves[signal].changes[i].time,
          recording.scale,
        )
      }
    }
  }

  match requirement.quantity {
    :width(signal, level) => {
      wave = recording.waves[signal]
      measured = pulses.widths(wave, level)
      failures = out_of_limits(measured, requirement.limits, recording.scale)
        + unknown_levels(recording, signal)
      Mark { requirement, measured, failures, cut_off: pulses.count_cut_off(wave, level) }
    }
    :period(signal, edge) => {
      measured = pulses.periods(recording.waves[signal], edge)
      failures = out_of_limits(measured, requirement.limits, recording.scale)
        + unknown_levels(recording, signal)
      Mark { requirement, measured, failures }
    }
  }
}

fn out_of_limits(measured: [Span], limits: Limits, scale: Scale) -> List<Failure> {
  claim result.is_empty() == measured.all(span => is_within(limits, span.to - span.from, scale))

  allowed = limits.in_ticks(scale)
  measured.filter(span => not (allowed.fewest <= span.length() <= allowed.most)).map(span => {
    Failure { span, fault: if span.length() < allowed.fewest { :too_short } else { :too_long } }
  })
}

fn unknown_levels(recording: Recording, signal: Size) -> List<Failure> {
  claim result.is_empty() == stays_known(recording.waves[signal].changes)

  pulses.lapses(recording.waves[signal], recording.span.to)
    .map(lapse => Failure { span: lapse.span, fault: :unknown(signal, lapse.level) })
}
