// Lets a test draw a wave, with one letter for each tick, as in "xx0011z".
import ./vcd_changes { Recording }
import ./waves { Level, Span, Wave }

pub fn drawn(drawing: Str) -> Wave {
  var wave = Wave()
  for time in 0..drawing.size {
    level = Level.all.first_where(level => level.letter[0] == drawing[time])
      else panic("a drawing has only levels")
    wave.record(time, level)
  }

  wave
}

pub fn drawing_of(wave: Wave, end: Size) -> Text {
  List.filled_by(end + 1, time => wave.level_at(time).letter).join("")
}

// A recording in milliseconds. The drawings have to be the same size.
pub fn recording_of(drawings: [Str]) -> Recording {
  span = Span { from: 0, to: drawings[0].size - 1 }
  Recording { scale: 10.pow(12), span, waves: drawings.map(drawing => drawn(drawing)) }
}
