import random
import ./drawings { drawing_of }
import ./vcd_tokens { Damaged }

const declarations = """
  $timescale 1ms $end $var wire 1 ! led $end $var wire 4 # bus $end $var wire 1 b other $end
  $var real 64 $ volts $end $enddefinitions $end
  """

// Draws the led and bit 2 of the bus, after the time at which the recording starts.
fn outcome_of(changes: Str) -> Text {
  dump = "{declarations}\n{changes}"
  var tokens = Tokens(dump.bytes)
  pins: List<Pin?> = [Pin { code: "!", width: 1, bit: 0 }, Pin { code: "#", width: 4, bit: 2 }]
  recording = read(edit tokens, vcd_header.read(edit tokens), pins) catch Damaged(damage) {
    return "{damage.line}: {damage.message}"
  }

  drawings = recording.waves.map(wave => drawing_of(wave, recording.span.to))
  "#{recording.span.from} {drawings.join(" ")}"
}

test "values last until they change, or the recording ends" {
  expect outcome_of("#0 $dumpvars 0! b100 # $end #2 1! #3 Z! b1011 # #4") == "#0 001zz 11100"
}

test "a recording starts at its first timestamp, or at 0 if a value comes before that" {
  expect outcome_of("#2 1! #3") == "#2 xx11 xxxx"
  expect outcome_of("1! #2 0!") == "#0 110 xxx"
  expect outcome_of("{each("1b", "r3.3 $", "sidle $", "$dumpoff $end")} #2 0!") == "#0 xx0 xxx"
}

test "a short value is extended to the left" {
  expect outcome_of("#0 b1 # #1 bx1 # #2 bz # #3 B0x #") == "#0 xxxx 0xz0"
}

test "the last value at a time counts" {
  expect outcome_of("#0 x! 0! #1 1! #1 0! #2 b1 !") == "#0 001 xxx"
}

test "VHDL's weak and undefined levels are unknown" {
  expect outcome_of("#0 U! #1 1! #2 H! #3 L! #4 W! #5 -!") == "#0 x1xxxx xxxxxx"
}

test "nothing is known while the dump is off" {
  expect outcome_of("#0 1! b0 # #1 $dumpoff $end #3 $dumpon 0! $end") == "#0 1xx0 0xxx"
}

test "the values inside a command count like any others" {
  command = each("$dumpvars", "$dumpall", "$dumpon")
  expect outcome_of("#0 0! #1 {command} 1! b100 # $end #3 0!") == "#0 0110 x111"
}

test "a value inside $dumpoff is a new value" {
  expect outcome_of("#0 1! b0 # #1 $dumpoff x! bz # $end #2") == "#0 1xx 0zz"
}

fn after_high_levels(ending: Str) -> Text { outcome_of("#0 1! b100 # #1 {ending}") }

test after_high_levels {
  "$dumpoff x! bz # rNaN $ $end"         => "#0 11 11"
  "0! $dumpoff 1! $end #1 $dumpon $end"  => "#0 10 11"
  "x! $dumpoff $end"                     => "#0 1x 11"
  "$dumpoff z! $end $dumpoff $end"       => "#0 11 11"
  "$dumpoff z! $end $dumpoff x! $end"    => "#0 1z 1x"
  "$dumpoff z! $end 1b"                  => "#0 1z 1x"
  "$dumpoff z! $end r3.3 $"              => "#0 1z 1x"
  "$dumpoff z!"                          => "#0 1z 1x"
  "$dumpoff z! $comment done $end"       => "#0 1z 1x"
  "$dumpoff $dumpall z! $end"            => "#0 1z 1x"
  "$dumpoff z! #2 $end"                  => "#0 1zz 1xx"
  "$dumpoff 1! $end $dumpoff $dumpon #2" => "#0 1xx 1xx"
  "$dumpoff x? $end"                     => "3: no $var has the code '?'"
  "$dumpoff b2 # $end"                   => "3: '2' isn't a value of the variable with code '#'"
}

test "comments and other variables are passed over" {
  expect outcome_of("#0 0! $comment 1! #9 $end r3.3 $ 1b #1") == "#0 00 xx"
  expect outcome_of("#0 0! R1e-3 $ sidle $ Sbusy $ #1") == "#0 00 xx"
}

test "a comment may mention a command, as the standard's own example does" {
  note = "$comment Note: $dumpvars was executed at time '#500'. $end"
  expect outcome_of("{note} #0 $dumpvars 0! $end #1 1!") == "#0 01 xx"
}

test "a value inside a comment that isn't refused is only text" {
  slip = each("$dumpall $comment note x! $end", "$comment a $endx! $comment b $end")
  expect outcome_of("#0 0! #1 {slip} #2") == "#0 000 xxx"
}

test "a section that holds no values is passed over" {
  section = each("$date today", "$version 2", "$scope module late", "$upscope")
  expect outcome_of("#0 0! {section} $end #1 1!") == "#0 01 xx"
}

test "a comment that runs on into another section is refused at its own line" {
  lost = each("#1 $dumpoff", "1! $comment b", "$dumpall b1 #", "$end$dumpon 1!")
  expect outcome_of("#0 0! $comment a\n{lost} $end") == "3: '$comment' has no $end"
}

test "a section with $dumpoff anywhere in its text is refused" {
  section = each("$comment", "$version")
  text = each("paused$dumpoff", "paused$end$dumpoff", "see '$dumpoff'.", "no $dumpoff here")
  expect outcome_of("#0 0! {section} {text} $end #1") == "3: '{section}' has no $end"
}

test "a message quotes no more than 40 bytes of a word" {
  code = "?".repeat(40)
  expect outcome_of("1{code}") == "3: no $var has the code '{code}'"
  expect outcome_of("1{code}?") == "3: no $var has the code '{code}...'"
}

test outcome_of {
  ""                        => "2: nothing was recorded"
  "#5\n#4"                  => "4: time goes back from #5 to #4"
  "#1 #5 #4"                => "3: time goes back from #5 to #4"
  "#1.5"                    => "3: '#1.5' isn't a whole number of ticks below 2^63"
  "#-1"                     => "3: '#-1' isn't a whole number of ticks below 2^63"
  "#9223372036854775808"    => "3: '#9223372036854775808' isn't a whole number of ticks below 2^63"
  "1?"                      => "3: no $var has the code '?'"
  "r1 ?"                    => "3: no $var has the code '?'"
  "2!"                      => "3: expected a timestamp or a value, but found '2!'"
  "#0 1"                    => "3: expected a timestamp or a value, but found '1'"
  "b10"                     => "3: 'b10' has no code"
  "b10 !"                   => "3: '10' isn't a value of the variable with code '!'"
  "b2000 #"                 => "3: '2000' isn't a value of the variable with code '#'"
  "b #"                     => "3: '' isn't a value of the variable with code '#'"
  "r0.5 !"                  => "3: 'r0.5' isn't a level of a pin"
  "r0.5"                    => "3: 'r0.5' has no code"
  "#0 $comment 1!"          => "3: '$comment' has no $end"
  "#0 $vcdclose 9 $end"     => "3: '$vcdclose' needs one timestamp, and then its $end"
  "#0 $vcdclose #9"         => "3: '$vcdclose' has no $end"
  "#0 $dumpof $end"         => "3: '$dumpof' isn't a command of a dump"
  "#0 $var wire 1 ! a $end" => "3: '$var' comes after $enddefinitions"
  "#0 $enddefinitions $end" => "3: '$enddefinitions' comes after $enddefinitions"
  "#0 $timescale 1s $end"   => "3: '$timescale' comes after $enddefinitions"
}

// A timestamp, a value, a command with or without values, or a comment.
const sound_items: List<Text> = [
  "",
  "#2",
  "x!",
  "b0 #",
  "r3.3 $",
  "$dumpoff $end",
  "$dumpoff x! $end",
  "$dumpoff rNaN $ $end",
  "$dumpon $end",
  "$dumpall 1! $end",
  "$comment next $end",
]

test "whatever follows a section that lost its $end, it's refused or read as it was meant" {
  section = each("$comment", "$date", "$version", "$scope", "$upscope")
  for first in sound_items {
    for second in sound_items {
      (before, after) = ("#0 0! b100 # #1 {section} note", "{first} {second} #3")
      meant = outcome_of("{before} $end {after}")
      for slip in [" ", "$end ", " end "] {
        expect [meant, "3: '{section}' has no $end"].has(outcome_of("{before}{slip}{after}"))
      }
    }
  }
}

test "between any two items, a $vcdclose is read or refused just as its timestamp would be" {
  time = each("#0", "#1", "#2", "#4", "#", "#1.5", "#9223372036854775808")
  for first in sound_items + ["$dumpoff z!", "$dumpall"] {
    for second in sound_items + ["$end", "#3"] {
      before = "#0 0! b100 # #1 {first}"
      expect outcome_of("{before} $vcdclose {time} $end {second}")
        == outcome_of("{before} {time} {second}")
    }
  }
}

test "a $vcdclose that holds anything but one timestamp is refused" {
  items = sound_items + ["2", "note"]
  for first in items {
    for second in items {
      held = "{first} {second}".trim()
      is_refused = outcome_of("#0 0! $vcdclose {held} $end #3").starts_with("3: ")
      expect is_refused == (held != "#2")
    }
  }
}

test "whatever follows a $vcdclose that lost its $end, it's refused" {
  slip = each(" ", "$end ", " end ")
  for first in sound_items {
    for second in sound_items {
      expect outcome_of("#0 0! $vcdclose #1{slip}{first} {second} #3")
        .starts_with("3: '$vcdclose' ")
    }
  }
}

// The model below takes a dump as a list of these words, where "#" is the same time again and "#+"
// is the next tick.
const model_phrases =
  "$dumpoff z! $end,$dumpoff $end,$dumpoff,$end,$dumpon,$dumpall,$comment,#,#+,1!,z!,1b,r3.3"

// Where the $end is, if a $dumpoff that only ends the recording starts here.
fn closing_end(words: [Str], start: Int) -> Int? {
  if words[start] != "$dumpoff" or words[start..].has("#+") { return none }
  size = try words[start + 1..].find_where(word => word == "$end" or word.starts_with("$dump"))
  end = start + 1 + size
  is_followed = words[end..].any(word => word is "1!" | "z!" | "1b" | "r3.3")
  if words[end] == "$end" and not is_followed { end } else { none }
}

// Draws a led that starts low.
fn model_drawing(words: [Str]) -> Text {
  var past = "", level: Str = "0", at = 0
  while at < words.size {
    at = closing_end(words, at) else at
    match words[at] {
      "#+" => past.add(level)
      "$dumpoff" => level = "x"
      "1!" => level = "1"
      "z!" => level = "z"
      else => {}
    }

    at += 1
  }

  past + level
}

fn written_out(words: [Str]) -> Text {
  var changes = "#0 0!", time = 0
  for word in words {
    if word == "#+" { time += 1 }
    changes.add(match word {
      "#" | "#+" => " #{time}"
      "$comment" => " $comment done $end"
      "r3.3" => " r3.3 $"
      else => " {word}"
    })
  }

  changes
}

test "a $dumpoff changes the levels unless it only ends the recording" (seed: u64) {
  var rng = random.new(seed)
  choices = model_phrases.split(',').list()
  for _ in 0..200 {
    text = List.filled_by(1 + rng.below(7), _ => choices[rng.below(choices.size)]).join(" ")
    words = text.words().list()
    expect outcome_of(written_out(words)).starts_with("#0 {model_drawing(words)} ")
  }
}
