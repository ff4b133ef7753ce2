// Whole dumps with a slip in them, which mustn't be marked as if they'd recorded something else.
import ./sheets
import ./submissions { mark_dump }
import ./vcd_tokens

// Each of these has a pulse of 40s or an unknown level, in or after the damage.
test "a misspelled command or a lost $end doesn't hide a failure" {
  sheet = sheets.parse("signal led\nwidth led high 1s to 2s")
  damaged = each(
    "$enddefinitions $end #0 0! #1 $dumpal 1! $end #41 0!",
    "$enddefinitions $end #0 0! #1 $DUMPOFF x! $end #41 0!",
    "$enddefinitions $end #0 0! $dumpflush #1 1! #41 $dumpall 0! $end",
    "$enddefinitions $end #0 0! $comment reset$end #1 1! #41 0! $comment done $end",
    "$enddefinitions #0 $dumpvars 0! $end #1 1! #41 0!",
    "$dumpvars 0! $end $enddefinitions $end #1 1! #41 0!",
  )
  dump = "$timescale 1s $end $var wire 1 ! led $end {damaged} #50 1! #51 0!"
  expect mark_dump(sheet, dump.bytes) fails vcd_tokens.Damaged { .. }
}

// This has each kind of section, and a comment before each way in which values can follow one.
const whole_dump = """
  $date today $end $timescale 1s $end $scope module board $end
  $var wire 2 p port $end $var real 64 v volts $end $var wire 1 ! led $end $upscope $end
  $enddefinitions $end
  $comment starting $end $dumpvars 0! b0 p $end
  #1 $comment a pulse $end 1! $comment and a bus $end b10 p $comment then time $end
  #2 $comment all of it $end $dumpall 0! b1 p r3.3 v $end
  #3 $comment pausing $end $dumpoff x! bx p $end
  #4 $dumpon 1! b11 p $end $comment done $end
  #5 $vcdclose #5 $end
  """

// The keyword after a slip of the hand, with the space before it.
fn slip_in(keyword: Str) -> Text {
  at = each(0..keyword.size)
  each(
    " {keyword[..at]}{keyword[at + 1..]}",
    " {keyword[..at]}q{keyword[at..]}",
    " {keyword.upper_ascii()}",
    "{keyword}",
    if keyword == "$end" { "" } else { " {keyword} {keyword}" },
  )
}

test "a dump with a slip in any keyword is refused, or read as it was meant" {
  sheet = sheets.parse("signal led\nsignal key port[1]\nwidth led high 1s to 2s")
  meant = mark_dump(sheet, whole_dump.bytes)

  var words = whole_dump.words().map(word => " {word}")
  at = each(0..words.size)
  if not words[at].starts_with(" $") { return }
  words[at] = slip_in(copy words[at].trim())

  found = mark_dump(sheet, words.join("").bytes) catch vcd_tokens.Damaged(_) { return }
  expect found.recording == meant.recording
}
