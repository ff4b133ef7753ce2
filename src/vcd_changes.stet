// The timestamps and values that follow a dump's declarations.
import ./times { Scale, Ticks }
import ./vcd_header { Header, Width }
import ./vcd_tokens { Tokens, opens_section, quote }
import ./waves { Level, Span, Wave }

// One bit of a variable, counted from the right of its value.
pub data Pin { code: Text, width: Width, bit: Size } where bit < width

// The waves are frozen so that marking can share them, and needn't copy millions of changes.
pub data Recording { scale: Scale, span: Span, waves: List<Frozen<Wave>> }

// Reads the rest of the dump, and keeps a wave for each of these pins, in their order. The wave of
// a pin that's none is never known.
pub fn read(edit tokens: Tokens, header: Header, pins: [Pin?]) -> Recording {
  claim if succeeds {
    result.scale == header.scale and result.waves.size == pins.size
  }

  var reader = Reader(header, pins)
  while tokens.next() is some(word) { reader.read_item(word, edit tokens) }
  reader.apply_open_dumpoff()

  span = reader.span else fail tokens.damaged("nothing was recorded")
  var waves = List<Frozen<Wave>>()
  for wave in take reader.waves { waves.push(Frozen.of(wave)) }
  Recording { scale: header.scale, span, waves }
}

data Probe { pin: Pin, wave_index: Size }

type Reader {
  waves: List<Wave>,
  probes_by_code: Map<List<u8>, List<Probe>>,  // Every declared code is here, even with no probes.
  span: Span? = none,                          // from the first timestamp to the latest

  // The level that a $dumpoff gives each wave, before its $end and after. These are held back until
  // it's clear that it doesn't just end the recording, so those of one that does are never applied.
  open_dumpoff: List<Level>? = none,
  closed_dumpoff: List<Level>? = none,
}

fn Reader.new(header: Header, pins: [Pin?]) -> Reader {
  var probes_by_code = Map<List<u8>, List<Probe>>()
  for variable in header.variables { probes_by_code[copy variable.code.bytes] = [] }
  for wave_index, wanted in pins {
    pin = wanted else continue
    probes_by_code.get_or_insert(pin.code.bytes, []).push(Probe { pin, wave_index })
  }

  Reader { waves: pins.map(_ => Wave()), probes_by_code }
}

fn Reader.read_item(edit self, word: [u8], edit tokens: Tokens) {
  match word[0] {
    '#' => @read_timestamp(word, tokens)
    '$' => @read_command(word, edit tokens)
    'b' | 'B' => {
      code = tokens.next() else fail tokens.damaged("{quote(word)} has no code")
      @set(code, word[1..], tokens)
    }
    'r' | 'R' | 's' | 'S' => {
      code = tokens.next() else fail tokens.damaged("{quote(word)} has no code")
      probes = @probes_by_code.get(code) else fail undeclared(code, tokens)
      if not probes.is_empty() { fail tokens.damaged("{quote(word)} isn't a level of a pin") }
      _ = @begin_value()
    }
    else => {
      if word.size == 1 or level_of(word[0]) is none {
        fail tokens.damaged("expected a timestamp or a value, but found {quote(word)}")
      }

      @set(word[1..], word[..1], tokens)
    }
  }
}

fn Reader.read_timestamp(edit self, word: [u8], tokens: Tokens) {
  time = parse_ticks(word[1..])
    else fail tokens.damaged("{quote(word)} isn't a whole number of ticks below 2^63")

  so_far = @span else Span { from: time, to: time }
  if time < so_far.to {
    fail tokens.damaged("time goes back from #{so_far.to} to #{time}")
  }

  if time > so_far.to {
    @apply_closed_dumpoff()
    @apply_open_dumpoff()
  }

  @span = Span { from: so_far.from, to: time }
}

fn parse_ticks(digits: [u8]) -> Ticks? { Ticks.of(try Int.of(try digits.to_u64())) }

fn Reader.read_command(edit self, keyword: [u8], edit tokens: Tokens) {
  match keyword.utf8_lossy() {
    // These only surround ordinary values, but the next $end is theirs.
    "$dumpvars" | "$dumpall" | "$dumpon" => @apply_open_dumpoff()
    "$dumpoff" => {
      _ = @now()  // Like a value, it may start the recording.
      @apply_open_dumpoff()
      @open_dumpoff = List.filled(@waves.size, Level.unknown)
    }
    "$end" => if @open_dumpoff.take() is some(levels) { @closed_dumpoff = levels }

    // Two dumps in one file would give each other's codes the wrong meaning.
    "$timescale" | "$var" | "$enddefinitions" => {
      fail tokens.damaged("{quote(keyword)} comes after $enddefinitions")
    }
    "$vcdclose" => @read_closing_time(keyword, edit tokens)
    "$comment" | "$date" | "$version" | "$scope" | "$upscope" => @pass_over(keyword, edit tokens)

    // It may be a misspelled command, so passing over it could hide a failure.
    else => fail tokens.damaged("{quote(keyword)} isn't a command of a dump")
  }
}

// Its $end is its own, so it doesn't close a $dumpoff.
fn Reader.read_closing_time(edit self, keyword: [u8], edit tokens: Tokens) {
  opening = tokens
  match tokens.section(keyword) {
    [word] if word.starts_with("#") => @read_timestamp(word.bytes, opening)
    else => fail opening.damaged("{quote(keyword)} needs one timestamp, and then its $end")
  }
}

// A value or a later time has followed it.
fn Reader.apply_closed_dumpoff(edit self) {
  if @closed_dumpoff.take() is some(levels) { @record_all(levels) }
}

// Another command, a later time or the end of the dump has come before its $end.
fn Reader.apply_open_dumpoff(edit self) {
  levels = @open_dumpoff.take() else return
  @apply_closed_dumpoff()  // That one came first.
  @record_all(levels)
}

fn Reader.record_all(edit self, levels: [Level]) {
  time = @now()
  for index, level in levels { @waves[index].record(time, level) }
}

// A comment may mention a command, or a value. One with both has run on to a later section's $end.
// A $dumpoff needs no values to make every level unknown, so it's suspect even by itself.
fn Reader.pass_over(self, keyword: [u8], edit tokens: Tokens) {
  opening = tokens
  words = tokens.section(keyword)
  has_both =
    words.any(word => opens_section(word)) and words.any(word => @looks_recorded(word.bytes))
  if has_both or words.any(word => word.contains("$dumpoff")) { fail opening.unclosed(keyword) }
}

// Whether the word could be a timestamp or a level.
fn Reader.looks_recorded(self, word: [u8]) -> Bool {
  rest = word[1..]
  match word[0] {
    '#' => parse_ticks(rest) is not none
    'b' | 'B' => not rest.is_empty() and rest.all(digit => level_of(digit) is not none)
    else => level_of(word[0]) is not none and @probes_by_code.has(rest)
  }
}

// A value that comes before any timestamp starts the recording at 0.
fn Reader.now(edit self) -> Ticks {
  span = @span else Span { from: 0, to: 0 }
  @span = span
  span.to
}

// Returns the time of a value of any variable, even one that the sheet doesn't use.
fn Reader.begin_value(edit self) -> Ticks {
  @apply_closed_dumpoff()
  @now()
}

fn Reader.set(edit self, code: [u8], value: [u8], tokens: Tokens) {
  time = @begin_value()
  probes = @probes_by_code.get(code) else fail undeclared(code, tokens)
  for probe in probes {
    level = bit_of(value, probe.pin) else fail tokens.damaged(
      "{quote(value)} isn't a value of the variable with code {quote(code)}"
    )

    if edit @open_dumpoff is some(levels) {
      levels[probe.wave_index] = level
    } else {
      @waves[probe.wave_index].record(time, level)
    }
  }
}

fn undeclared(code: [u8], tokens: Tokens) -> vcd_tokens.Damaged {
  tokens.damaged("no $var has the code {quote(code)}")
}

// A short value is extended to the left with 0, or with its first digit if that isn't 0 or 1.
fn bit_of(value: [u8], pin: Pin) -> Level? {
  if value.size > pin.width or value.any(digit => level_of(digit) is none) { return none }
  if pin.bit < value.size { return level_of(value[value.size - 1 - pin.bit]) }

  first = try level_of(try value.first())
  if first.is_known { :low } else { first }
}

// VHDL simulators add u, w, l, h and -. None of those is a driven level.
fn level_of(digit: u8) -> Level? {
  match digit.lower_ascii() {
    '0' => :low
    '1' => :high
    'z' => :floating
    'x' | 'u' | 'w' | 'l' | 'h' | '-' => :unknown
    else => none
  }
}
