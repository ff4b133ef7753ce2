// Lets a test draw a wave, with one letter for each tick, as in "xx0011z".
import ./waves { Level, Wave }

pub fn drawn(drawing: Str) -> Wave {
  var wave = Wave()
  for time in 0..drawing.size {
    level = Level.all.first_where(level => level.letter[0] == drawing[time])
      else panic("a drawing has only levels")
    wave.record(time, level)
  }

  wave
}

pub fn drawing_of(wave: Wave, end: Size) -> Text {
  List.filled_by(end + 1, time => wave.level_at(time).letter).join("")
}
