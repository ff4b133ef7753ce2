fn mistake_in(line: Str) -> Text {
  _ = parse("signal led\nsignal button\n{line}") catch Mistake(mistake) {
    return "{mistake.line}: {mistake.message}"
  }

  "none"
}

test "a sheet has a title, signals and requirements" {
  sheet = parse("""
    # A comment.
    title Lab #3:  blinking

    signal button
    signal led PB5 D13
    width LED high 1fs to 2ps
    width button low 5fs to 5fs count 3
    """)
  expect sheet.title == "Lab #3: blinking"
  expect sheet.signals[1] == Signal { name: "led", other_names: ["PB5", "D13"] }
  expect sheet.requirements == [
    Requirement { quantity: :width(1, :high, Limits { shortest: 1, longest: 2000 }) },
    Requirement { quantity: :width(0, :low, Limits { shortest: 5, longest: 5 }), count: 3 },
  ]
}

test "a delay may have a debounce time" {
  sheet = parse("signal a\nsignal b\ndelay b falling debounce 2ps a changing 0s to 1ps count 2")
  delay = Delay { button: 1, press: :falling, output: 0, answer: :changing, debounce: 2000 }
  limits = Limits { shortest: 0, longest: 1000 }
  expect sheet.requirements == [Requirement { quantity: :delay(delay, limits), count: 2 }]
}

test "a width or a period may say when it applies" {
  sheet = parse("""
    signal a
    signal while
    width a low 1fs to 1fs count 2 while WHILE high settle 2ps
    period while rising 1fs to 1fs while a low
    period a rising 1fs to 1fs settle 0s
    """)
  expect sheet.requirements.map(each => each.condition)
    == [Condition { signal: 1, level: :high }, Condition { signal: 0, level: :low }, none]
  expect sheet.requirements.map(each => each.settle) == [2000, none, 0]
}

test "a `glitch` line may come anywhere after its signal, and isn't a requirement" {
  sheet = parse("signal a\nglitch a 2ps\nsignal b\nsignal c\nlevel c low\nglitch C 0s")
  expect sheet.signals.map(signal => signal.glitch_threshold) == [2000, none, 0]
  expect sheet.requirements == [Requirement { quantity: :level(2, :low) }]
}

test "a sheet may come from Windows" {
  sheet = parse("\u{feff}signal led\r\n\t#comment\r\nperiod\tled changing 1fs to 1fs\r\n")
  limits = Limits { shortest: 1, longest: 1 }
  expect sheet.requirements == [Requirement { quantity: :period(0, :changing, limits) }]
}

table Ending | text: Str {
  lf         | "\n"
  cr         | "\r"
  crlf       | "\r\n"
}

table Line    | text: Str {
  blank       | ""
  comment     | "# rest"
  title       | "title Lab 1"
  signal      | "signal key"
  requirement | "level led low"
}

test "however its lines end, a sheet keeps each requirement and each line's number" (
  lines: List<(Line, Ending)>,
) {
  var text = "signal led\n", plain = "signal led\n"
  for (line, ending) in lines {
    // Together these would be one line end.
    if text.ends_with("\r") and line is :blank and ending is :lf { text.add(" ") }
    text.add(line.text + ending.text)
    plain.add("{line.text}\n")
  }

  sheet = parse(text) catch Mistake(mistake) {
    expect parse(plain) fails mistake
    return
  }

  expect sheet == parse(plain)
  expect sheet.requirements.size == lines.count(((line, _)) => line is :requirement)
}

// The title is left out, since a # is part of its text.
test "a remark after any word of a line is refused, or changes nothing" {
  words = each(
    "signal lamp D13 D12",
    "glitch led 1s",
    "width led high 1s to 2s count 2",
    "period led rising 1s to 2s count 2",
    "period led rising 1s to 2s nonstop while button low settle 1s",
    "level led low while button high settle 1s",
    "delay button falling debounce 1s led rising 1s to 2s count 2",
  )
    .words()
    .list()
  line = words[..each(0..=words.size)].join(" ")
  sheet = "signal led\nsignal button\nwidth led low 1s to 2s\n{line}"

  remarked = parse("{sheet} {each("#", "# D11", "#D11", "## count 3")}") catch Mistake(_) { return }
  expect remarked == parse(sheet)
}

test mistake_in {
  ""                               => "2: the sheet has no requirements"
  "pulse led"                      => "3: expected title, signal, glitch, width, period, delay or level, but found 'pulse'"
  "title a\ntitle b"               => "4: the sheet already has a title"
  "signal"                         => "3: expected a signal's name, but the line ends"
  "signal $end D13"                => "3: '$end' can't be a signal's name, since dumps reserve it"
  "signal lamp D13 # was D12"      => "3: a comment needs a line of its own, and no name can start with #"
  "signal LED"                     => "3: 'LED' is already a signal"
  "glitch led 1s"                  => "3: the sheet has no requirements"
  "glitch lamp 1s\nsignal lamp"    => "3: expected a signal that's declared above, but found 'lamp'"
  "glitch led"                     => "3: expected a time such as 2.5ms, in whole femtoseconds, but the line ends"
  "glitch led 1s 2s"               => "3: expected the end of the line, but found '2s'"
  "glitch led 0s\nglitch LED 0s"   => "4: 'led' already has a glitch line"
  "width lamp"                     => "3: expected a signal that's declared above, but found 'lamp'"
  "width led unknown"              => "3: expected high or low, but found 'unknown'"
  "width led floating"             => "3: expected high or low, but found 'floating'"
  "period led high"                => "3: expected rising, falling or changing, but found 'high'"
  "delay led rising led falling"   => "3: a delay needs two different signals"
  "level led low while led low"    => "3: 'while' needs a different signal"
  "level led low count 2"          => "3: expected the end of the line, but found 'count'"
  "level led low nonstop"          => "3: expected the end of the line, but found 'nonstop'"
  "level led floating"             => "3: expected high or low, but found 'floating'"
  "width led low 5 ms"             => "3: expected a time such as 2.5ms, in whole femtoseconds, but found '5'"
  "width led low 1s 2s"            => "3: expected 'to', but found '2s'"
  "width led low 2s to 1s"         => "3: the first time is longer than the second"
  "width led low 1s to 2s count 0" => "3: expected a count of 1 or more, but found '0'"
  "width led low 1s to 2s twice"   => "3: expected the end of the line, but found 'twice'"
}

fn mistake_after_width(words: Str) -> Text { mistake_in("width led low 1s to 2s {words}") }

test mistake_after_width {
  "while LED high"             => "3: 'while' needs a different signal"
  "while lamp high"            => "3: expected a signal that's declared above, but found 'lamp'"
  "while button"               => "3: expected high or low, but the line ends"
  "while button unknown"       => "3: expected high or low, but found 'unknown'"
  "settle"                     => "3: expected a time such as 2.5ms, in whole femtoseconds, but the line ends"
  "nonstop"                    => "3: expected the end of the line, but found 'nonstop'"
  "settle 1s while button low" => "3: expected the end of the line, but found 'while'"
  "while button low count 2"   => "3: expected the end of the line, but found 'count'"
}

test "a delay can't say when it applies" {
  words = each("while button low", "settle 1s", "nonstop")
  expect mistake_in("delay button falling led rising 1s to 2s {words}")
    == "3: expected the end of the line, but found '{words.cut(' ').0}'"
}

test "`nonstop` comes between a period's count and its `while`" {
  period = "period led rising 1s to 2s"
  expect mistake_in("{period} count 2 nonstop while button low settle 1s") == "none"
  (words, found) = each(("nonstop count 2", "count"), ("while button low nonstop", "nonstop"))
  expect mistake_in("{period} {words}") == "3: expected the end of the line, but found '{found}'"
}
