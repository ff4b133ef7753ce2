import ./drawings { drawn }

test "a repeated level isn't a change" {
  expect drawn("0011z").changes.map(change => change.time) == [0, 2, 4]
}

test "a level that lasts for no time leaves no trace" {
  var wave = drawn("0")
  wave.record(5, :high)
  wave.record(5, :low)
  expect wave.changes == drawn("0").changes
}

test "only a step between known levels is an edge" {
  wave = drawn("101x0z10")
  indexes = List.filled_by(9, index => index)
  expect indexes.filter(index => wave.has_edge(index, :rising)) == [2]
  expect indexes.filter(index => wave.has_edge(index, :falling)) == [1, 7]
  expect indexes.filter(index => wave.has_edge(index, :changing)) == [1, 2, 7]
}

type Gap = Int where 0 <= it <= 2

test "the level at a time is the last one recorded by then" (steps: List<(Gap, Level)>) {
  var wave = Wave(), levels: List<Level> = [:unknown]
  for (gap, level) in steps {
    levels.grow_by(gap, levels[levels.size - 1])
    levels[levels.size - 1] = level
    wave.record(levels.size - 1, level)
  }

  for time, level in levels { expect wave.level_at(time) == level }
}
