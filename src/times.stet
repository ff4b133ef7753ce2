// Exact lengths of time. A sheet's are in femtoseconds, the smallest unit that a dump can name, and
// a recording's are in ticks of its own scale. No time is ever a float.

// This is wide enough for the longest recording at the coarsest scale.
pub type Femtoseconds = i128 where 0 <= it <= 0x4000_0000_0000_0000_0000_0000_0000_0000

// A timestamp of a recording, or the distance between two.
pub type Ticks = Int where it >= 0

// The length of a recording's tick, in femtoseconds.
pub type Scale = Int where it >= 1

// `places` is the number of digits after the point that reach down to a femtosecond.
table Unit | places: Size {
  s        | 15
  ms       | 12
  us       | 9
  ns       | 6
  ps       | 3
  fs       | 0
}

const digits = ascii_set("0123456789")
const digits_and_point = ascii_set("0123456789.")

fn is_digits(text: Str) -> Bool { not text.is_empty() and text.skip(0, digits) == text.size }

// Reads a time such as "62.5ns". Returns none if it isn't a whole number of femtoseconds.
pub fn parse(text: Str) -> Femtoseconds? {
  number_size = text.skip(0, digits_and_point)
  unit = try Unit.from_name(text[number_size..].replace("µ", "u"))
  (whole, after_point) = text[..number_size].cut('.')
  fraction = after_point else "0"
  if not is_digits(whole) or not is_digits(fraction) { return none }

  padded = fraction.pad_end(unit.places, '0')
  if padded.bytes[unit.places..].any(digit => digit != '0') { return none }
  Femtoseconds.of(i128.parse("{whole}{padded[..unit.places]}") catch _ { return none })
}

// Writes a time with all of its digits, so that one outside a limit never looks as if it's on it.
pub fn show(time: Femtoseconds) -> Text {
  text = "{time}"
  unit = Unit.all.first_where(unit => text.size > unit.places) else panic("a number has a digit")
  if time == 0 { return "0s" }

  point = text.size - unit.places
  var end = text.size
  while end > point and text[end - 1] == '0' { end -= 1 }
  if end == point {
    "{text[..point]}{unit.name}"
  } else {
    "{text[..point]}.{text[point..end]}{unit.name}"
  }
}

// Writes a scale with no point in it, since few readers of dumps accept one.
pub fn show_whole(scale: Scale) -> Text {
  unit = Unit.all.first_where(unit => scale % 10.pow(unit.places) == 0) else panic("fs divides it")
  "{scale / 10.pow(unit.places)} {unit.name}"
}

pub fn length(ticks: Ticks, scale: Scale) -> Femtoseconds {
  claim result == ticks * scale

  i128(ticks) * scale
}

// The fewest ticks that last at least this long.
pub fn ticks_to_cover(time: Femtoseconds, scale: Scale) -> i128 {
  claim result >= 0
  claim every ticks: Ticks { (ticks >= result) == (ticks * scale >= time) }

  (time + scale - 1) / scale
}

// The times that a requirement allows, including both ends.
pub data Limits { shortest: Femtoseconds, longest: Femtoseconds } where shortest <= longest

// The same in a recording's ticks. If those are too coarse, `fewest` is above `most`.
pub data TickLimits { fewest: i128, most: i128 } where fewest >= 0 and most >= 0

pub fn Limits.in_ticks(self, scale: Scale) -> TickLimits {
  claim every ticks: Ticks { (ticks >= result.fewest) == (ticks * scale >= @shortest) }
  claim every ticks: Ticks { (ticks <= result.most) == (ticks * scale <= @longest) }

  TickLimits { fewest: ticks_to_cover(@shortest, scale), most: @longest / scale }
}
