// Decides whether a recording meets a requirement.
import ./delays { mark_delay }
import ./glitches { FilteredRecording }
import ./marks { Failure, Mark, is_within, out_of_limits }
import ./pulses { is_whole_pulse, stays_known }
import ./sheets { Requirement }
import ./stretches { Stretches, is_held, never_pauses, stays_at }
import ./times { Limits, Scale, Ticks }
import ./waves { Edge, Level, Span, Wave }

spec fn is_last_edge(wave: Wave, edge: Edge, time: Int) -> Bool {
  any i in 0..wave.changes.size {
    wave.changes[i].time == time
      and wave.has_edge(i, edge)
      and every j in i + 1..wave.changes.size { not wave.has_edge(j, edge) }
  }
}

spec fn have_short_waits(checked: Stretches, wave: Wave, edge: Edge, most: Int) -> Bool {
  every stretch in checked.all { stretch.has_short_waits(wave, edge, most) }
}

pub fn mark(requirement: Requirement, recording: FilteredRecording) -> Mark {
  require requirement.signals().all(signal => signal < recording.signals.size)
  require recording.signals.all(signal => {
    signal.wave.changes.all(change => recording.span.from <= change.time <= recording.span.to)
  })

  spec signals = recording.signals
  spec is_in_order = result.measured.size >= requirement.count
    and requirement.quantity.limits() is some(limits)
    and result.measured.all(span => is_within(limits, span.to - span.from, recording.scale))

  spec inside = stretches.of_requirement(requirement, recording)
  spec are_known = every signal in requirement.signals() {
    stays_known(signals[signal].wave.changes)
  }

  claim if requirement.quantity is :width(signal, level, _) {
    result.passes() == (is_in_order and are_known)
      and result.measured == inside.held(pulses.widths(signals[signal].wave, level))
  }

  claim if requirement.quantity is :period(signal, edge, limits) {
    keeps_going = if requirement.is_nonstop {
      have_short_waits(inside, signals[signal].wave, edge, limits.in_ticks(recording.scale).most)
    }

    result.passes() == (is_in_order and are_known and keeps_going)
      and result.measured == inside.held(pulses.periods(signals[signal].wave, edge))
  }

  claim if requirement.quantity is :delay(delay, limits) {
    timed = mark_delay(requirement, delay, limits, recording)
    result.passes() == (timed.passes() and are_known)
      and result == Mark { ..timed, failures: result.failures }
  }

  claim if requirement.quantity is :level(signal, level) {
    result.passes()
      == (are_known and not inside.all.is_empty() and every stretch in inside.all {
        stays_at(signals[signal].wave, level, stretch.first, stretch.last)
      })
  }

  // Unless the sheet says when, every whole pulse or period is measured.
  claim if not requirement.says_when() {
    match requirement.quantity {
      :width(signal, level, _) => result.measured == pulses.widths(signals[signal].wave, level)
      :period(signal, edge, _) => result.measured == pulses.periods(signals[signal].wave, edge)
      else => true
    }
  }

  // Unless the sheet says when, nobody passes with a bad pulse anywhere in the recording.
  claim if result.passes()
      and not requirement.says_when()
      and requirement.quantity is :width(signal, level, limits) {
    every i in 0..signals[signal].wave.changes.size {
      if is_whole_pulse(signals[signal].wave.changes, i, level) {
        is_within(
          limits,
          signals[signal].wave.changes[i + 1].time - signals[signal].wave.changes[i].time,
          recording.scale,
        )
      }
    }
  }

  // A signal is said to stop at its last such edge, exactly if that's too long before the end.
  spec may_stop = requirement.condition is none and not requirement.is_nonstop
  claim match requirement.quantity {
    :period(signal, edge, limits) if may_stop => every time: Ticks {
      (result.stopped_at == time)
        == (is_last_edge(signals[signal].wave, edge, time)
          and (recording.span.to - time) * recording.scale > limits.longest)
    }
    else => result.stopped_at is none
  }

  var outcome = match requirement.quantity {
    :width(signal, level, limits) => mark_width(requirement, signal, level, limits, recording)
    :period(signal, edge, limits) => mark_period(requirement, signal, edge, limits, recording)
    :delay(delay, limits) => mark_delay(requirement, delay, limits, recording)
    :level(signal, level) => mark_level(requirement, signal, level, recording)
  }

  // A signal that turns unknown fails every kind of requirement. These failures come last, since a
  // tie for the first goes to the earlier one in the list.
  for signal in requirement.signals() { outcome.failures.append(unknown_levels(recording, signal)) }
  outcome
}

fn mark_width(
  requirement: Requirement,
  signal: Size,
  level: Level,
  limits: Limits,
  recording: FilteredRecording,
) -> Mark {
  wave = recording.signals[signal].wave
  checked = stretches.of_requirement(requirement, recording)
  var outcome = measure(requirement, pulses.widths(wave, level), checked, limits, recording.scale)
  outcome.cut_off = pulses.count_cut_off(wave, level)
  outcome
}

fn mark_period(
  requirement: Requirement,
  signal: Size,
  edge: Edge,
  limits: Limits,
  recording: FilteredRecording,
) -> Mark {
  wave = recording.signals[signal].wave
  checked = stretches.of_requirement(requirement, recording)
  var outcome = measure(requirement, pulses.periods(wave, edge), checked, limits, recording.scale)
  if requirement.is_nonstop {
    outcome.failures.append(overdue_edges(recording, signal, edge, limits, checked))
  } else if requirement.condition is none {
    outcome.stopped_at = time_of_stop(wave, edge, limits, recording)
  }

  outcome
}

fn mark_level(
  requirement: Requirement,
  signal: Size,
  level: Level,
  recording: FilteredRecording,
) -> Mark {
  checked = stretches.of_requirement(requirement, recording)
  failures = wrong_levels(recording, signal, level, checked)
  Mark { requirement, measured: [], failures, stretches: checked.all.size }
}

// Measures those of the whole pulses or periods that a stretch holds.
fn measure(
  requirement: Requirement,
  take whole: List<Span>,
  checked: Stretches,
  limits: Limits,
  scale: Scale,
) -> Mark {
  count = whole.size
  measured = checked.held(whole)
  unheld = count - measured.size
  failures = out_of_limits(measured, limits, scale)
  Mark { requirement, measured, failures, stretches: checked.all.size, unheld }
}

fn time_of_stop(wave: Wave, edge: Edge, limits: Limits, recording: FilteredRecording) -> Ticks? {
  claim every time: Ticks {
    (result == time)
      == (is_last_edge(wave, edge, time)
        and (recording.span.to - time) * recording.scale > limits.longest)
  }

  last = try wave.time_of_last(edge)
  if recording.span.to - last > limits.in_ticks(recording.scale).most { last } else { none }
}

fn overdue_edges(
  recording: FilteredRecording,
  signal: Size,
  edge: Edge,
  limits: Limits,
  checked: Stretches,
) -> List<Failure> {
  require signal < recording.signals.size
  claim result.is_empty() == have_short_waits(
    checked,
    recording.signals[signal].wave,
    edge,
    limits.in_ticks(recording.scale).most,
  )

  longest = limits.in_ticks(recording.scale).most
  checked.all
    .flat_map(stretch => stretch.waits(recording.signals[signal].wave, edge))
    .filter(wait => wait.length() > longest)
    .map(wait => Failure { span: wait, fault: :overdue(signal, edge) })
}

fn wrong_levels(
  recording: FilteredRecording,
  signal: Size,
  level: Level,
  checked: Stretches,
) -> List<Failure> {
  claim result.is_empty() == every stretch in checked.all {
    stays_at(recording.signals[signal].wave, level, stretch.first, stretch.last)
  }

  checked.all.filter_map(stretch => {
    wrong = try stretch.first_wrong(recording.signals[signal].wave, level)
    span = Span { from: wrong.time, to: stretch.end }
    some(Failure { span, fault: :wrong_level(signal, wrong.level, level) })
  })
}

fn unknown_levels(recording: FilteredRecording, signal: Size) -> List<Failure> {
  claim result.is_empty() == stays_known(recording.signals[signal].wave.changes)

  pulses.lapses(recording.signals[signal].wave, recording.span.to)
    .map(lapse => Failure { span: lapse.span, fault: :unknown(signal, lapse.level) })
}

// Nobody passes `nonstop` with a pause beyond the longer limit, anywhere in a stretch.
pub proof fn no_pause_passes(
  requirement: Requirement,
  signal: Size,
  edge: Edge,
  limits: Limits,
  recording: FilteredRecording,
) {
  require requirement.quantity == :period(signal, edge, limits) and requirement.is_nonstop
  require mark(requirement, recording).passes()

  spec wave = recording.signals[signal].wave
  spec most = limits.in_ticks(recording.scale).most
  spec inside = stretches.of_requirement(requirement, recording)
  claim every stretch in inside.all { never_pauses(stretch, wave, edge, most) }

  prove stays_known(wave.changes)
  spec measured = mark(requirement, recording).measured
  prove measured == inside.held(pulses.periods(wave, edge))
  prove every span in measured { span.length() <= most }
  prove every span in pulses.periods(wave, edge) {
    if is_held(inside.all, span) { span.to - span.from <= most }
  }

  prove every stretch in inside.all { never_pauses(stretch, wave, edge, most) } by {
    stretches.short_gaps_leave_no_pause(stretch, wave, edge, most)
  }
}
