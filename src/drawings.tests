// Lets a test draw a wave, with one letter for each tick, as in "xx0011z".
import ./glitches { Filtered, FilteredRecording }
import ./waves { Level, Span, Wave }

pub fn drawn(drawing: Str) -> Wave {
  var wave = Wave()
  for time in 0..drawing.size {
    level = Level.all.first_where(level => level.letter[0] == drawing[time])
      else panic("a drawing has only levels")
    wave.record(time, level)
  }

  wave
}

pub fn drawing_of(wave: Wave, end: Size) -> Text {
  List.filled_by(end + 1, time => wave.level_at(time).letter).join("")
}

// A signal that has no `glitch` line.
pub fn signal_of(drawing: Str) -> Filtered { glitches.unfiltered(Frozen.of(drawn(drawing))) }

// A recording in milliseconds. The drawings have to be the same size.
pub fn recording_of(drawings: [Str]) -> FilteredRecording {
  span = Span { from: 0, to: drawings[0].size - 1 }
  FilteredRecording { scale: 10.pow(12), span, signals: drawings.map(each => signal_of(each)) }
}
