// Measurements of one wave.
import ./times { Ticks }
import ./waves { Change, Edge, Level, Span, Wave }

// The recording shows both edges of the pulse that starts at this change.
pub spec fn is_whole_pulse(changes: [Change], index: Int, level: Level) -> Bool {
  0 < index < changes.size - 1
    and changes[index].level == level
    and changes[index - 1].level is :low | :high
    and changes[index + 1].level is :low | :high
}

pub spec fn runs_between(span: Span, first: Change, last: Change) -> Bool {
  span.from == first.time and span.to == last.time
}

pub fn widths(wave: Wave, level: Level) -> List<Span> {
  require level.is_known

  // Only whole pulses are measured, and each of them is, once.
  claim every span in result {
    any i in 0..wave.changes.size {
      is_whole_pulse(wave.changes, i, level)
        and runs_between(span, wave.changes[i], wave.changes[i + 1])
    }
  }

  claim every i in 0..wave.changes.size {
    if is_whole_pulse(wave.changes, i, level) {
      any span in result { runs_between(span, wave.changes[i], wave.changes[i + 1]) }
    }
  }

  claim every k in 1..result.size { result[k - 1].to <= result[k].from }

  var spans = List<Span>()
  for index, change in wave.changes {
    if change.level == level
        and wave.has_edge(index, :changing)
        and wave.has_edge(index + 1, :changing) {
      spans.push(Span { from: change.time, to: wave.changes[index + 1].time })
    }
  }

  spans
}

// How many pulses were under way when the wave's level was first known, or when the recording
// ended.
pub fn count_cut_off(wave: Wave, level: Level) -> Size {
  first = wave.changes.find_where(change => change.level.is_known) else return 0
  last = wave.changes.size - 1
  Int(wave.changes[first].level == level) + Int(last != first and wave.changes[last].level == level)
}

// There's such an edge at `first`, and from there until `last` only known levels and other edges.
spec fn is_open_period(wave: Wave, first: Int, last: Int, edge: Edge) -> Bool {
  first < last <= wave.changes.size and wave.has_edge(first, edge) and every k in first + 1..last {
    wave.changes[k].level.is_known and not wave.has_edge(k, edge)
  }
}

spec fn is_whole_period(wave: Wave, first: Int, last: Int, edge: Edge) -> Bool {
  is_open_period(wave, first, last, edge) and wave.has_edge(last, edge)
}

spec fn is_period_of(span: Span, wave: Wave, edge: Edge) -> Bool {
  any j in 0..wave.changes.size {
    any i in 0..j {
      is_whole_period(wave, i, j, edge) and runs_between(span, wave.changes[i], wave.changes[j])
    }
  }
}

// The spans have each whole period among the wave's first `count` changes.
spec fn covers_periods(spans: [Span], wave: Wave, count: Int, edge: Edge) -> Bool {
  every j in 0..count {
    every i in 0..j {
      if is_whole_period(wave, i, j, edge) {
        any span in spans { runs_between(span, wave.changes[i], wave.changes[j]) }
      }
    }
  }
}

pub fn periods(wave: Wave, edge: Edge) -> List<Span> {
  // Only whole periods are measured, and each of them is, once.
  claim every span in result { is_period_of(span, wave, edge) }
  claim covers_periods(result, wave, wave.changes.size, edge)
  claim every k in 1..result.size { result[k - 1].to <= result[k].from }

  var spans = List<Span>(), previous: Size? = none
  for index, change in wave.changes {
    // `previous` is the edge that starts the period under way, whenever there is one.
    invariant if previous is some(start) {
      start < index and is_open_period(wave, start, index, edge)
    }

    invariant every i in 0..index {
      if is_open_period(wave, i, index, edge) { previous == i }
    }

    invariant every span in spans {
      any i in 0..index { span.to == wave.changes[i].time }
    }

    if not change.level.is_known {
      previous = none
    } else if wave.has_edge(index, edge) {
      if previous is some(start) {
        spans.push(Span { from: wave.changes[start].time, to: change.time })
      }

      previous = index
    }
  }

  spans
}

// If the level stays known, each tick between two such edges is in a whole period.
pub proof fn has_period_around(wave: Wave, edge: Edge, first: Int, last: Int, tick: Int) {
  require stays_known(wave.changes)
  require 0 <= first < last < wave.changes.size
  require wave.has_edge(first, edge) and wave.has_edge(last, edge)
  require wave.changes[first].time <= tick < wave.changes[last].time
  claim any span in periods(wave, edge) {
    wave.changes[first].time <= span.from <= tick < span.to <= wave.changes[last].time
  }

  decreases last - first

  if range_list(first + 1, last).first_where(k => wave.has_edge(k, edge)) is some(middle) {
    if wave.changes[middle].time <= tick {
      has_period_around(wave, edge, middle, last, tick)
    } else {
      has_period_around(wave, edge, first, middle, tick)
    }
  } else {
    prove is_whole_period(wave, first, last, edge)
  }
}

pub data Lapse { span: Span, level: Level }

// Once the level has been known, it stays known.
pub spec fn stays_known(changes: [Change]) -> Bool {
  every i in 0..changes.size {
    every j in i + 1..changes.size {
      if changes[i].level is :low | :high { changes[j].level is :low | :high }
    }
  }
}

// The spans in which the level is unknown, after it was first known. Before that, the board
// may still be starting.
pub fn lapses(wave: Wave, end: Ticks) -> List<Lapse> {
  claim result.is_empty() == stays_known(wave.changes)

  var found = List<Lapse>(), was_known = false
  for index, change in wave.changes {
    invariant was_known == any i in 0..index { wave.changes[i].level.is_known }

    if change.level.is_known {
      was_known = true
    } else if was_known {
      to = wave.changes.get(index + 1)?.time else end
      found.push(Lapse { span: Span { from: change.time, to }, level: change.level })
    }
  }

  found
}
