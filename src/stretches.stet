// The parts of a recording in which a requirement applies.
import ./times { Ticks }
import ./waves { Change, Edge, Level, Span, Wave }

// It has the ticks from `first` to `last`. It ends at the tick after those if its signal leaves the
// level there, and otherwise at `last`, where the recording does.
pub data Stretch { first: Ticks, last: Ticks, end: Ticks } where first <= last <= end

pub type Stretches { pub readonly all: List<Stretch> }
  // They're in order, and no two share a tick.
  claim every j in 0..@all.size {
    every i in 0..j { @all[i].last < @all[j].first }
  }

// All of a recording but its first `settle` ticks, if that leaves any.
pub fn throughout(recorded: Span, settle: i128) -> Stretches {
  require settle >= 0

  if settle > recorded.length() { return Stretches { all: [] } }
  first = Int(recorded.from + settle)
  Stretches { all: [Stretch { first, last: recorded.to, end: recorded.to }] }
}

// Each time that the wave is at the level, but for its first `settle` ticks, if that leaves any.
pub fn while_at(wave: Wave, level: Level, recorded: Span, settle: i128) -> Stretches {
  require settle >= 0

  var all = List<Stretch>()
  for index, change in wave.changes {
    left_at = wave.changes.get(index + 1)?.time
    last = if left_at is some(time) { time - 1 } else { recorded.to }
    if change.level == level and settle <= last - change.time {
      all.push(Stretch { first: Int(change.time + settle), last, end: left_at else recorded.to })
    }
  }

  Stretches { all }
}

// Whether both ends of the span are inside one stretch.
pub fn Stretches.hold(self, span: Span) -> Bool {
  claim result == any stretch in @all { stretch.first <= span.from and span.to <= stretch.last }

  index = @all.partition_point(stretch => stretch.last < span.to)
  @all.get(index) is some(stretch) and stretch.first <= span.from
}

// The times from the stretch's start to its first such edge, and from its last to its end. With no
// such edge, the whole stretch is one wait.
pub fn Stretch.waits(self, wave: Wave, edge: Edge) -> List<Span> {
  var edges: Span? = none
  start = wave.changes.partition_point(change => change.time < @first)
  for index in start..wave.count_until(@last) {
    time = wave.changes[index].time
    if wave.has_edge(index, edge) { edges = Span { from: edges?.from else time, to: time } }
  }

  running = edges else return [Span { from: @first, to: @end }]
  [Span { from: @first, to: running.from }, Span { from: running.to, to: @end }]
}

// The stretch's first tick at which the wave isn't at this level, and the level that it has there.
pub fn Stretch.first_wrong(self, wave: Wave, level: Level) -> Change? {
  at_start = wave.level_at(@first)
  if at_start != level { return Change { time: @first, level: at_start } }

  next = try wave.changes.get(wave.count_until(@first))
  if next.time <= @last { next } else { none }
}
