// Decides whether a recording meets a requirement.
import ./delays { Responder, has_own_answer, has_started, is_first_edge }
import ./glitches { FilteredRecording }
import ./pulses { is_whole_pulse, stays_known }
import ./sheets { Delay, Requirement }
import ./stretches { Stretches, is_held, never_pauses, stays_at }
import ./times { Femtoseconds, Limits, Scale, Ticks }
import ./waves { Edge, Level, Span, Wave }

pub type Fault =
  | too_short(shortest: Femtoseconds)
  | too_long(longest: Femtoseconds)
  | overdue(signal: Size, edge: Edge)  // A wait under `nonstop` was too long.
  | wrong_level(signal: Size, found: Level, wanted: Level)
  | unknown(signal: Size, level: Level)
  | unanswered(signal: Size, edge: Edge, longest: Femtoseconds)
  | obscured(signal: Size, level: Level)  // An output was unknown when it had a press to answer.

pub data Failure { span: Span, fault: Fault }

pub data Mark {
  requirement: Requirement,
  measured: List<Span>,
  failures: List<Failure>,
  stretches: Size = 0,           // how many were checked, which for a delay is none
  unheld: Size = 0,              // how many whole pulses or periods no stretch holds
  cut_off: Size = 0,             // how many measurements an end of the recording prevented
  has_early_edge: Bool = false,  // whether a button's edge came too early to tell from a bounce
  bounces: Size = 0,             // how many of its other edges weren't presses of their own
  stopped_at: Ticks? = none,     // a period's last edge, if the next is overdue at the end
}

pub fn Mark.has_enough(self) -> Bool {
  found = if @requirement.quantity is :level(_, _) { @stretches } else { @measured.size }
  found >= @requirement.count
}

pub fn Mark.passes(self) -> Bool { @has_enough() and @failures.is_empty() }

pub fn Mark.first_failure(self) -> read Failure? { @failures.min_by(failure => failure.span.from) }

spec fn is_within(limits: Limits, ticks: Int, scale: Int) -> Bool {
  limits.shortest <= ticks * scale <= limits.longest
}

spec fn is_last_edge(wave: Wave, edge: Edge, time: Int) -> Bool {
  any i in 0..wave.changes.size {
    wave.changes[i].time == time
      and wave.has_edge(i, edge)
      and every j in i + 1..wave.changes.size { not wave.has_edge(j, edge) }
  }
}

spec fn have_short_waits(checked: Stretches, wave: Wave, edge: Edge, most: Int) -> Bool {
  every stretch in checked.all { stretch.has_short_waits(wave, edge, most) }
}

pub fn mark(requirement: Requirement, recording: FilteredRecording) -> Mark {
  require requirement.signals().all(signal => signal < recording.signals.size)
  require recording.signals.all(signal => {
    signal.wave.changes.all(change => recording.span.from <= change.time <= recording.span.to)
  })

  spec signals = recording.signals
  spec is_in_order = result.measured.size >= requirement.count
    and requirement.quantity.limits() is some(limits)
    and result.measured.all(span => is_within(limits, span.to - span.from, recording.scale))

  spec inside = stretches_of(requirement, recording)
  spec are_known = every signal in requirement.signals() {
    stays_known(signals[signal].wave.changes)
  }

  claim match requirement.quantity {
    :width(signal, level, _) => result.passes() == (is_in_order and are_known)
      and result.measured == inside.held(pulses.widths(signals[signal].wave, level))
    :period(signal, edge, limits) => {
      keeps_going = if requirement.is_nonstop {
        have_short_waits(inside, signals[signal].wave, edge, limits.in_ticks(recording.scale).most)
      }

      result.passes() == (is_in_order and are_known and keeps_going)
        and result.measured == inside.held(pulses.periods(signals[signal].wave, edge))
    }
    :delay(delay, limits) => result == mark_delay(requirement, delay, limits, recording)
    :level(signal, level) => result.passes()
      == (are_known and not inside.all.is_empty() and every stretch in inside.all {
        stays_at(signals[signal].wave, level, stretch.first, stretch.last)
      })
  }

  // Unless the sheet says when, every whole pulse or period is measured.
  claim if not requirement.says_when() {
    match requirement.quantity {
      :width(signal, level, _) => result.measured == pulses.widths(signals[signal].wave, level)
      :period(signal, edge, _) => result.measured == pulses.periods(signals[signal].wave, edge)
      else => true
    }
  }

  // Unless the sheet says when, nobody passes with a bad pulse anywhere in the recording.
  claim if result.passes()
      and not requirement.says_when()
      and requirement.quantity is :width(signal, level, limits) {
    every i in 0..signals[signal].wave.changes.size {
      if is_whole_pulse(signals[signal].wave.changes, i, level) {
        is_within(
          limits,
          signals[signal].wave.changes[i + 1].time - signals[signal].wave.changes[i].time,
          recording.scale,
        )
      }
    }
  }

  // A signal is said to stop at its last such edge, exactly if that's too long before the end.
  spec may_stop = requirement.condition is none and not requirement.is_nonstop
  claim match requirement.quantity {
    :period(signal, edge, limits) if may_stop => every time: Ticks {
      (result.stopped_at == time)
        == (is_last_edge(signals[signal].wave, edge, time)
          and (recording.span.to - time) * recording.scale > limits.longest)
    }
    else => result.stopped_at is none
  }

  checked = stretches_of(requirement, recording)
  var outcome = Mark { requirement, measured: [], failures: [], stretches: checked.all.size }
  match requirement.quantity {
    :width(signal, level, limits) => {
      wave = recording.signals[signal].wave
      outcome.measure(pulses.widths(wave, level), checked, limits, recording.scale)
      outcome.cut_off = pulses.count_cut_off(wave, level)
    }
    :period(signal, edge, limits) => {
      wave = recording.signals[signal].wave
      outcome.measure(pulses.periods(wave, edge), checked, limits, recording.scale)
      if requirement.is_nonstop {
        outcome.failures.append(overdue_edges(recording, signal, edge, limits, checked))
      } else if requirement.condition is none {
        outcome.stopped_at = time_of_stop(wave, edge, limits, recording)
      }
    }
    :delay(delay, limits) => return mark_delay(requirement, delay, limits, recording)
    :level(signal, level) => outcome.failures = wrong_levels(recording, signal, level, checked)
  }

  // These come last, since a tie for the first failure goes to the earlier one in the list.
  for signal in requirement.signals() { outcome.failures.append(unknown_levels(recording, signal)) }
  outcome
}

// Nobody passes `nonstop` with a pause beyond the longer limit, anywhere in a stretch.
pub proof fn no_pause_passes(
  requirement: Requirement,
  signal: Size,
  edge: Edge,
  limits: Limits,
  recording: FilteredRecording,
) {
  require requirement.quantity == :period(signal, edge, limits) and requirement.is_nonstop
  require mark(requirement, recording).passes()

  spec wave = recording.signals[signal].wave
  spec most = limits.in_ticks(recording.scale).most
  spec inside = stretches_of(requirement, recording)
  claim every stretch in inside.all { never_pauses(stretch, wave, edge, most) }

  prove stays_known(wave.changes)
  spec measured = mark(requirement, recording).measured
  prove measured == inside.held(pulses.periods(wave, edge))
  prove every span in measured { span.length() <= most }
  prove every span in pulses.periods(wave, edge) {
    if is_held(inside.all, span) { span.to - span.from <= most }
  }

  prove every stretch in inside.all { never_pauses(stretch, wave, edge, most) } by {
    stretches.short_gaps_leave_no_pause(stretch, wave, edge, most)
  }
}

// The requirement has settled by the span's start, and any other signal stays at its level from
// before then to the span's end, without starting the burst by which it leaves.
spec fn applies_throughout(
  requirement: Requirement,
  recording: FilteredRecording,
  span: Span,
) -> Bool {
  settle = requirement.settle else 0
  condition = requirement.condition
    else return (span.from - recording.span.from) * recording.scale >= settle
      and span.to <= recording.span.to

  changes = recording.signals[condition.signal].wave.changes
  any i in 0..changes.size {
    changes[i].level == condition.level
      and (span.from - changes[i].time) * recording.scale >= settle
      and match changes.get(i + 1) {
        some(next) => span.to < next.time
          and every burst in recording.signals[condition.signal].bursts {
            if burst.to == next.time { span.to < burst.from }
          }
        none => span.to <= recording.span.to
      }
  }
}

fn stretches_of(requirement: Requirement, recording: FilteredRecording) -> Stretches {
  require if requirement.condition is some(other) { other.signal < recording.signals.size }

  claim every span: Span {
    is_held(result.all, span) == applies_throughout(requirement, recording, span)
  }

  // No board is judged while the other signal is bouncing from one level to the next.
  claim if requirement.condition is some(other) {
    every burst in recording.signals[other.signal].bursts {
      if recording.signals[other.signal].wave.changes.any(change => change.time == burst.to) {
        every tick in burst.from..burst.to {
          every stretch in result.all { not (stretch.first <= tick <= stretch.last) }
        }
      }
    }
  }

  claim if recording.signals.all(
    signal => signal.wave.changes.all(change => change.time <= recording.span.to)
  ) {
    every stretch in result.all { stretch.end == min(stretch.last + 1, recording.span.to) }
  }

  settle = times.ticks_to_cover(requirement.settle else 0, recording.scale)
  condition = requirement.condition else return stretches.throughout(recording.span, settle)
  stretches.while_at(recording.signals[condition.signal], condition.level, recording.span, settle)
}

// Measures those of the whole pulses or periods that a stretch holds.
fn Mark.measure(
  edit self,
  take whole: List<Span>,
  checked: Stretches,
  limits: Limits,
  scale: Scale,
) {
  count = whole.size
  @measured = checked.held(whole)
  @unheld = count - @measured.size
  @failures = out_of_limits(@measured, limits, scale)
}

fn time_of_stop(wave: Wave, edge: Edge, limits: Limits, recording: FilteredRecording) -> Ticks? {
  claim every time: Ticks {
    (result == time)
      == (is_last_edge(wave, edge, time)
        and (recording.span.to - time) * recording.scale > limits.longest)
  }

  last = try wave.time_of_last(edge)
  if recording.span.to - last > limits.in_ticks(recording.scale).most { last } else { none }
}

// The output has its edge in time, or the recording stops while there's still a tick left for it.
spec fn is_excused(press: Int, delay: Delay, limits: Limits, recording: FilteredRecording) -> Bool {
  output = recording.signals[delay.output].wave
  (recording.span.to + 1 - press) * recording.scale <= limits.longest
    or any i in 0..output.changes.size {
      output.has_edge(i, delay.answer)
        and press <= output.changes[i].time
        and (output.changes[i].time - press) * recording.scale <= limits.longest
    }
}

proof fn excused_in_ticks(
  press: Ticks,
  responder: Responder,
  delay: Delay,
  limits: Limits,
  recording: FilteredRecording,
) {
  require delay.output < recording.signals.size
  require responder.output == recording.signals[delay.output].wave
    and responder.edge == delay.answer
  require responder.patience == limits.in_ticks(recording.scale).most
  claim is_excused(press, delay, limits, recording)
    == (responder.answers_in_time(press) or recording.span.to - press < responder.patience)
}

// The button's edges that come after a long enough rest.
fn presses_of(delay: Delay, recording: FilteredRecording) -> List<Ticks> {
  spec changes = recording.signals[delay.button].wave.changes
  claim every time: Ticks {
    result.has(time) == any i in 1..changes.size {
      changes[i].time == time
        and recording.signals[delay.button].wave.has_edge(i, delay.press)
        and (changes[i].time - changes[i - 1].time) * recording.scale >= delay.debounce
    }
  }

  debounce = times.ticks_to_cover(delay.debounce, recording.scale)
  delays.presses(recording.signals[delay.button].wave, delay.press, debounce)
}

// The time that each of those presses is timed from.
fn press_times(delay: Delay, recording: FilteredRecording) -> List<Ticks> {
  spec edges = presses_of(delay, recording)
  claim result.size == edges.size and every k in 0..edges.size {
    result[k] == delays.timed_from(
      edges[k],
      recording.signals[delay.button],
      recording.signals[delay.output].wave,
      delay.answer,
    )
  }

  claim delays.are_in_order(result)

  button = recording.signals[delay.button]
  output = recording.signals[delay.output].wave
  presses_of(delay, recording).map(press => delays.timed_from(press, button, output, delay.answer))
}

// Whether the button's first known level ends in an edge that would be a press, if the recording
// showed a longer rest before it.
fn starts_too_early(delay: Delay, recording: FilteredRecording) -> Bool {
  spec changes = recording.signals[delay.button].wave.changes
  claim result == any i in 1..changes.size {
    recording.signals[delay.button].wave.has_edge(i, delay.press)
      and not presses_of(delay, recording).has(changes[i].time)
      and every j in 0..i - 1 { changes[j].level is :unknown | :floating }
  }

  button = recording.signals[delay.button].wave
  first = button.changes.find_where(change => change.level.is_known) else return false
  if not button.has_edge(first + 1, delay.press) { return false }
  rest = button.changes[first + 1].time - button.changes[first].time
  times.length(rest, recording.scale) < delay.debounce
}

fn mark_delay(
  requirement: Requirement,
  delay: Delay,
  limits: Limits,
  recording: FilteredRecording,
) -> Mark {
  require requirement.quantity == :delay(delay, limits)

  spec changes = recording.signals[delay.button].wave.changes
  spec output = recording.signals[delay.output].wave
  spec all_presses = press_times(delay, recording)
  spec is_attentive = stays_known(output.changes) and every press in all_presses {
    has_started(output, press) and is_excused(press, delay, limits, recording)
  }

  claim result.passes()
    == (is_attentive
      and stays_known(changes)
      and result.measured.size >= requirement.count
      and result.measured.all(span => is_within(limits, span.to - span.from, recording.scale)))

  claim result.stopped_at is none

  // Each measurement runs from a press of its own to the output's first such edge from then on.
  claim every span in result.measured {
    all_presses.has(span.from) and is_first_edge(output, delay.answer, span.from, span.to)
  }

  claim every j in 0..result.measured.size {
    every i in 0..j { result.measured[i].from < result.measured[j].from }
  }

  // Of the presses that one edge answers, the first is measured and the others aren't.
  claim if is_attentive and output.changes.all(change => change.time <= recording.span.to) {
    every k in 0..all_presses.size {
      result.measured.any(span => span.from == all_presses[k])
        == has_own_answer(output, delay.answer, all_presses[k], all_presses.get(k - 1))
    }
  }

  // Nobody passes with a press that the board ignored, both during its burst and after it.
  claim if result.passes() {
    every i in 1..changes.size {
      if recording.signals[delay.button].wave.has_edge(i, delay.press)
          and (changes[i].time - changes[i - 1].time) * recording.scale >= delay.debounce {
        is_excused(changes[i].time, delay, limits, recording)
          or any burst in recording.signals[delay.button].bursts {
            burst.to == changes[i].time
              and output.has_edge_during(burst, delay.answer)
              and is_excused(burst.from, delay, limits, recording)
          }
      }
    }
  }

  presses = press_times(delay, recording)
  patience = limits.in_ticks(recording.scale).most
  responder = Responder {
    output: recording.signals[delay.output].wave,
    edge: delay.answer,
    patience,
    end: recording.span.to,
  }

  reactions = responder.reactions(presses)

  var measured = List<Span>(), missed = List<Failure>(), cut_off = 0
  var bounces =
    delays.presses(recording.signals[delay.button].wave, delay.press, 0).size - presses.size
  has_early_edge = starts_too_early(delay, recording)
  if has_early_edge { bounces -= 1 }
  for index, reaction in reactions {
    invariant if missed.is_empty() and measured.all(span => span.to - span.from <= patience) {
      every k in 0..index {
        has_started(responder.output, presses[k])
          and (responder.answers_in_time(presses[k]) or recording.span.to - presses[k] < patience)
      }
    }

    invariant if presses.all(press => responder.heeds(press)) { missed.is_empty() }
    invariant every span in measured {
      any k in 0..index { span.from == presses[k] and reactions[k] is :answered(_) }
    }

    invariant every k in 0..index {
      if reactions[k] is :answered(_) { measured.any(span => span.from == presses[k]) }
    }

    invariant every j in 0..measured.size {
      every i in 0..j { measured[i].from < measured[j].from }
    }

    match reaction {
      :answered(span) => measured.push(span)
      :repeated => bounces += 1
      :unanswered(span) => {
        fault = Fault.unanswered(delay.output, delay.answer, limits.longest)
        missed.push(Failure { span, fault })
      }
      :obscured(span, level) => missed.push(Failure { span, fault: :obscured(delay.output, level) })
      :cut_off => cut_off += 1
    }
  }

  prove every k in 0..presses.size {
    is_excused(presses[k], delay, limits, recording)
      == (responder.answers_in_time(presses[k]) or recording.span.to - presses[k] < patience)
  } by {
    excused_in_ticks(presses[k], responder, delay, limits, recording)
  }

  prove if is_attentive { presses.all(press => responder.heeds(press)) }

  failures = out_of_limits(measured, limits, recording.scale)
    + missed
    + unknown_levels(recording, delay.button)
    + unknown_levels(recording, delay.output)
  Mark { requirement, measured, failures, cut_off, bounces, has_early_edge }
}

fn out_of_limits(measured: [Span], limits: Limits, scale: Scale) -> List<Failure> {
  claim result.is_empty() == measured.all(span => is_within(limits, span.to - span.from, scale))

  // Each bad measurement is a failure, and no student is told of one that isn't so.
  claim every span in measured {
    is_within(limits, span.to - span.from, scale) or result.any(failure => failure.span == span)
  }

  claim every failure in result {
    length = (failure.span.to - failure.span.from) * scale
    measured.has(failure.span) and match failure.fault {
      :too_short(shortest) => shortest == limits.shortest and length < shortest
      :too_long(longest) => longest == limits.longest and length > longest
      else => false
    }
  }

  allowed = limits.in_ticks(scale)
  measured.filter(span => not (allowed.fewest <= span.length() <= allowed.most)).map(span => {
    is_short = span.length() < allowed.fewest
    fault: Fault = if is_short { :too_short(limits.shortest) } else { :too_long(limits.longest) }
    Failure { span, fault }
  })
}

fn overdue_edges(
  recording: FilteredRecording,
  signal: Size,
  edge: Edge,
  limits: Limits,
  checked: Stretches,
) -> List<Failure> {
  require signal < recording.signals.size
  claim result.is_empty() == have_short_waits(
    checked,
    recording.signals[signal].wave,
    edge,
    limits.in_ticks(recording.scale).most,
  )

  longest = limits.in_ticks(recording.scale).most
  checked.all
    .flat_map(stretch => stretch.waits(recording.signals[signal].wave, edge))
    .filter(wait => wait.length() > longest)
    .map(wait => Failure { span: wait, fault: :overdue(signal, edge) })
}

fn wrong_levels(
  recording: FilteredRecording,
  signal: Size,
  level: Level,
  checked: Stretches,
) -> List<Failure> {
  claim result.is_empty() == every stretch in checked.all {
    stays_at(recording.signals[signal].wave, level, stretch.first, stretch.last)
  }

  checked.all.filter_map(stretch => {
    wrong = try stretch.first_wrong(recording.signals[signal].wave, level)
    span = Span { from: wrong.time, to: stretch.end }
    some(Failure { span, fault: :wrong_level(signal, wrong.level, level) })
  })
}

fn unknown_levels(recording: FilteredRecording, signal: Size) -> List<Failure> {
  claim result.is_empty() == stays_known(recording.signals[signal].wave.changes)

  pulses.lapses(recording.signals[signal].wave, recording.span.to)
    .map(lapse => Failure { span: lapse.span, fault: :unknown(signal, lapse.level) })
}
