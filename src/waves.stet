// What one pin did during a recording.
import ./times { Ticks }

// A floating pin (z) is just as unknown as an x. They're kept apart only to tell the student.
pub table Level | letter: Str | is_known: Bool | description: Str {
  low           | "0"         | true           | "low"
  high          | "1"         | true           | "high"
  unknown       | "x"         | false          | "unknown (x)"
  floating      | "z"         | false          | "floating (z)"
}

claim every level: Level { level.is_known == (level is :low | :high) }

pub table Edge | verb: Str {
  rising       | "rises"
  falling      | "falls"
  changing     | "changes"
}

// A step from or to an unknown level is no edge at all.
pub table is_edge(edge: Edge, before: Level, after: Level) -> Bool {
  :rising or :changing  | :low  | :high => true
  :falling or :changing | :high | :low  => true
  _                     | _     | _     => false
}

pub data Change { time: Ticks, level: Level }

pub data Span { from: Ticks, to: Ticks } where from <= to

pub fn Span.length(self) -> Ticks { @to - @from }

pub spec fn end_in_order(spans: [Span]) -> Bool {
  every j in 0..spans.size {
    every i in 0..j { spans[i].to < spans[j].to }
  }
}

// The burst that runs straight into a change at this time, if there is one.
pub fn burst_into(time: Ticks, bursts: [Span]) -> Span? {
  proved require end_in_order(bursts)
  claim every burst: Span {
    (result == burst) == (bursts.has(burst) and burst.to == time)
  }

  burst = try bursts.get(bursts.partition_point(each => each.to < time))
  if burst.to == time { burst } else { none }
}

// The level is unknown until the first change.
pub type Wave { pub readonly changes: List<Change> = [] }
  // Each change comes later than the one before it, and is to another level.
  claim every i in 0..@changes.size {
    every j in i + 1..@changes.size { @changes[i].time < @changes[j].time }
  }
  claim every i in 1..@changes.size { @changes[i - 1].level != @changes[i].level }

pub fn Wave.new() -> Wave { Wave {} }

// Of several levels at one time only the last is kept, as the others lasted for no time.
pub fn Wave.record(edit self, time: Ticks, level: Level) {
  require @changes.is_empty() or @changes[@changes.size - 1].time <= time
  claim @changes.last() is some(last) and last.level == level and last.time <= time

  // The past stays as it was, and there's a change at this very time unless the level was the same.
  spec past = (old @changes).filter(change => change.time < time)
  claim @changes == if past.last()?.level == level { past } else { past + [Change { time, level }] }

  if @changes.last() is some(last) and last.time == time { _ = @changes.pop() }
  if @changes.last() is some(last) and last.level == level { return }
  @changes.push(Change { time, level })
}

// Whether the change at this index is such an edge. The first never is, since the recording
// doesn't show what came before it.
pub fn Wave.has_edge(self, index: Int, edge: Edge) -> Bool {
  // The claims about periods and delays rest on this one.
  claim result
    == (0 < index < @changes.size and match (@changes[index - 1].level, @changes[index].level) {
      (:low, :high) => edge is not :falling
      (:high, :low) => edge is not :rising
      else => false
    })

  0 < index < @changes.size and is_edge(edge, @changes[index - 1].level, @changes[index].level)
}

// The span includes its first tick, but not its last.
pub fn Wave.has_edge_during(self, span: Span, edge: Edge) -> Bool {
  claim result == any i in 0..@changes.size {
    @has_edge(i, edge) and span.from <= @changes[i].time < span.to
  }

  for index in @changes.partition_point(change => change.time < span.from)..@changes.size {
    if @changes[index].time >= span.to { break }
    if @has_edge(index, edge) { return true }
  }

  false
}

// The bursts are in order, and none has a change of this wave before its end.
pub spec fn Wave.is_steady_through(self, bursts: [Span]) -> Bool {
  end_in_order(bursts) and every burst in bursts {
    every change in @changes { not (burst.from <= change.time < burst.to) }
  }
}

pub fn Wave.time_of_last(self, edge: Edge) -> Ticks? {
  for index, change in reverse @changes {
    if @has_edge(index, edge) { return change.time }
  }

  none
}

// How many changes have happened once this time has come.
pub fn Wave.count_until(self, time: Ticks) -> Size {
  claim result <= @changes.size
  claim every i in 0..@changes.size { (i < result) == (@changes[i].time <= time) }

  @changes.partition_point(change => change.time <= time)
}

// The latest of the changes by this time is to this level, or there's none and it's unknown.
pub spec fn has_level(changes: [Change], time: Int, level: Level) -> Bool {
  if changes.is_empty() or time < changes[0].time { return level == :unknown }
  any i in 0..changes.size {
    changes[i].level == level
      and changes[i].time <= time
      and (i == changes.size - 1 or time < changes[i + 1].time)
  }
}

pub fn Wave.level_at(self, time: Ticks) -> Level {
  claim has_level(@changes, time, result)

  count = @count_until(time)
  if count == 0 { :unknown } else { @changes[count - 1].level }
}
