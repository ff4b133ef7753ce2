// The parts of a recording in which a requirement applies.
import ./glitches { Filtered, FilteredRecording }
import ./pulses { stays_known }
import ./sheets { Requirement }
import ./times { Ticks }
import ./waves { Change, Edge, Level, Span, Wave, has_level }

// It has the ticks from `first` to `last`. It ends at the tick after those if its signal starts to
// leave the level there, and otherwise at `last`, where the recording does.
pub data Stretch { first: Ticks, last: Ticks, end: Ticks } where first <= last <= end

pub type Stretches { pub readonly all: List<Stretch> }
  // They're in order, and no two share a tick.
  claim every j in 0..@all.size {
    every i in 0..j { @all[i].last < @all[j].first }
  }

// All of a recording but its first `settle` ticks, if that leaves any.
fn throughout(recorded: Span, settle: i128) -> Stretches {
  require settle >= 0
  claim result.all.size == if settle <= recorded.to - recorded.from { 1 } else { 0 }
  claim every stretch in result.all {
    stretch.first == recorded.from + settle and stretch.last == stretch.end == recorded.to
  }

  if settle > recorded.length() { return Stretches { all: [] } }
  first = Int(recorded.from + settle)
  Stretches { all: [Stretch { first, last: recorded.to, end: recorded.to }] }
}

// When the signal starts to leave the level of this change. A board may follow a button's first
// contact, so that's the start of any burst that runs straight into the next change.
fn time_of_leaving(signal: Filtered, index: Size) -> Ticks? {
  next = try signal.wave.changes.get(index + 1)
  waves.burst_into(next.time, signal.bursts)?.from else next.time
}

// The last tick before that, or else the recording's.
spec fn last_tick(signal: Filtered, index: Size, recorded: Span) -> Int {
  if time_of_leaving(signal, index) is some(time) { time - 1 } else { recorded.to }
}

// Each time that the signal is at the level, but for its first `settle` ticks, if that leaves any.
fn while_at(signal: Filtered, level: Level, recorded: Span, settle: i128) -> Stretches {
  require settle >= 0

  spec changes = signal.wave.changes
  claim every stretch in result.all {
    any i in 0..changes.size {
      changes[i].level == level
        and stretch.first == changes[i].time + settle
        and stretch.last == last_tick(signal, i, recorded)
        and stretch.end == (time_of_leaving(signal, i) else recorded.to)
    }
  }

  claim every i in 0..changes.size {
    if changes[i].level == level and changes[i].time + settle <= last_tick(signal, i, recorded) {
      any stretch in result.all {
        stretch.first == changes[i].time + settle and stretch.last == last_tick(signal, i, recorded)
      }
    }
  }

  var all = List<Stretch>()
  for index, change in signal.wave.changes {
    if change.level != level { continue }

    left_at = time_of_leaving(signal, index)
    last = if left_at is some(time) { time - 1 } else { recorded.to }
    if settle <= last - change.time {
      all.push(Stretch { first: Int(change.time + settle), last, end: left_at else recorded.to })
    }
  }

  Stretches { all }
}

// The requirement has settled by the span's start, and any other signal stays at its level from
// before then to the span's end, without starting the burst by which it leaves.
spec fn applies_throughout(
  requirement: Requirement,
  recording: FilteredRecording,
  span: Span,
) -> Bool {
  settle = requirement.settle else 0
  condition = requirement.condition
    else return (span.from - recording.span.from) * recording.scale >= settle
      and span.to <= recording.span.to

  changes = recording.signals[condition.signal].wave.changes
  any i in 0..changes.size {
    changes[i].level == condition.level
      and (span.from - changes[i].time) * recording.scale >= settle
      and match changes.get(i + 1) {
        some(next) => span.to < next.time
          and every burst in recording.signals[condition.signal].bursts {
            if burst.to == next.time { span.to < burst.from }
          }
        none => span.to <= recording.span.to
      }
  }
}

pub fn of_requirement(requirement: Requirement, recording: FilteredRecording) -> Stretches {
  require if requirement.condition is some(other) { other.signal < recording.signals.size }

  claim every span: Span {
    is_held(result.all, span) == applies_throughout(requirement, recording, span)
  }

  // No board is judged while the other signal is bouncing from one level to the next.
  claim if requirement.condition is some(other) {
    every burst in recording.signals[other.signal].bursts {
      if recording.signals[other.signal].wave.changes.any(change => change.time == burst.to) {
        every tick in burst.from..burst.to {
          every stretch in result.all { not (stretch.first <= tick <= stretch.last) }
        }
      }
    }
  }

  claim if recording.signals.all(
    signal => signal.wave.changes.all(change => change.time <= recording.span.to)
  ) {
    every stretch in result.all { stretch.end == min(stretch.last + 1, recording.span.to) }
  }

  settle = times.ticks_to_cover(requirement.settle else 0, recording.scale)
  condition = requirement.condition else return throughout(recording.span, settle)
  while_at(recording.signals[condition.signal], condition.level, recording.span, settle)
}

// Both ends of the span are inside one stretch.
pub spec fn is_held(all: [Stretch], span: Span) -> Bool {
  any stretch in all { stretch.first <= span.from and span.to <= stretch.last }
}

fn Stretches.hold(self, span: Span) -> Bool {
  claim result == is_held(@all, span)

  index = @all.partition_point(stretch => stretch.last < span.to)
  @all.get(index) is some(stretch) and stretch.first <= span.from
}

// Those of the spans that a stretch holds.
pub fn Stretches.held(self, take spans: List<Span>) -> List<Span> {
  claim every span: Span {
    result.has(span) == ((old spans).has(span) and is_held(@all, span))
  }

  claim every span: Span {
    result.count(each => each == span) <= (old spans).count(each => each == span)
  }

  claim if every span in old spans { is_held(@all, span) } { result == old spans }

  spans.retain(span => @hold(span))
  spans
}

// There's such an edge at one of these ticks, or between them.
pub spec fn has_edge_in(wave: Wave, edge: Edge, from: Int, to: Int) -> Bool {
  any i in 0..wave.changes.size {
    wave.has_edge(i, edge) and from <= wave.changes[i].time <= to
  }
}

// There's such an edge within `most` ticks of each end of the stretch, if it's longer than that.
pub spec fn Stretch.has_short_waits(self, wave: Wave, edge: Edge, most: Int) -> Bool {
  @end - @first <= most
    or (has_edge_in(wave, edge, @first, min(@first + most, @last))
      and has_edge_in(wave, edge, @end - most, @last))
}

// The times from the stretch's start to its first such edge, and from its last to its end. With no
// such edge, the whole stretch is one wait.
pub fn Stretch.waits(self, wave: Wave, edge: Edge) -> List<Span> {
  claim every most: i128 {
    result.all(wait => wait.to - wait.from <= most) == @has_short_waits(wave, edge, most)
  }

  var edges: Span? = none
  start = wave.changes.partition_point(change => change.time < @first)
  for index in start..wave.count_until(@last) {
    invariant if edges is some(found) {
      (any i in start..index {
        wave.has_edge(i, edge) and wave.changes[i].time == found.from
      }) and any i in start..index { wave.has_edge(i, edge) and wave.changes[i].time == found.to }
    }

    invariant every i in start..index {
      if wave.has_edge(i, edge) {
        edges is some(found) and found.from <= wave.changes[i].time <= found.to
      }
    }

    time = wave.changes[index].time
    if wave.has_edge(index, edge) { edges = Span { from: edges?.from else time, to: time } }
  }

  running = edges else return [Span { from: @first, to: @end }]
  [Span { from: @first, to: running.from }, Span { from: running.to, to: @end }]
}

// From any tick, such an edge or the stretch's end comes within `most` more.
pub spec fn never_pauses(stretch: Stretch, wave: Wave, edge: Edge, most: Int) -> Bool {
  every tick in stretch.first..stretch.end - most { has_edge_in(wave, edge, tick + 1, tick + most) }
}

// Short waits at its ends and short periods between them cover the whole stretch.
pub proof fn short_gaps_leave_no_pause(stretch: Stretch, wave: Wave, edge: Edge, most: i128) {
  require most >= 0 and stays_known(wave.changes) and stretch.has_short_waits(wave, edge, most)
  require every span in pulses.periods(wave, edge) {
    if stretch.first <= span.from and span.to <= stretch.last { span.to - span.from <= most }
  }

  claim never_pauses(stretch, wave, edge, most)

  changes = wave.changes
  prove every tick in stretch.first..stretch.end - most {
    every j in 0..changes.size {
      every i in 0..j {
        if wave.has_edge(i, edge)
            and wave.has_edge(j, edge)
            and stretch.first <= changes[i].time <= tick < changes[j].time <= stretch.last {
          has_edge_in(wave, edge, tick + 1, tick + most)
        }
      }
    }
  } by {
    pulses.has_period_around(wave, edge, i, j, tick)
  }
}

pub spec fn stays_at(wave: Wave, level: Level, first: Int, last: Int) -> Bool {
  every tick in first..last + 1 { has_level(wave.changes, tick, level) }
}

// The stretch's first tick at which the wave isn't at this level, and the level that it has there.
pub fn Stretch.first_wrong(self, wave: Wave, level: Level) -> Change? {
  require level.is_known
  claim (result is none) == stays_at(wave, level, @first, @last)
  claim if result is some(wrong) {
    @first <= wrong.time <= @last
      and wrong.level != level
      and has_level(wave.changes, wrong.time, wrong.level)
      and stays_at(wave, level, @first, wrong.time - 1)
  }

  at_start = wave.level_at(@first)
  if at_start != level { return Change { time: @first, level: at_start } }

  next = try wave.changes.get(wave.count_until(@first))
  if next.time <= @last { next } else { none }
}
