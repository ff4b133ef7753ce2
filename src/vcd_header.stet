// The declarations at the top of a value change dump (IEEE 1364, section 18).
import ./times { Scale }
import ./vcd_tokens { Tokens, is_dump_command, opens_section, quote }

pub type Width = Int where it >= 1

pub data Variable {
  path: Text,  // its scopes and its name, as in "board.led"
  code: Text,  // what its changes call it, which other variables may share
  width: Width,
  has_levels: Bool,  // false for an analog value, a string or an event
}

pub data Header { scale: Scale, variables: List<Variable> }

const kinds_without_levels: List<Text> = ["real", "realtime", "shortreal", "string", "event"]

// Reads as far as the end of $enddefinitions.
pub fn read(edit tokens: Tokens) -> Header {
  var scale: Scale? = none, scopes = Scopes {}, variables = List<Variable>()
  var keyword = first_keyword(edit tokens)
  loop {
    words = read_section(keyword, edit tokens)
    match keyword.utf8_lossy() {
      "$timescale" => {
        if scale is not none { fail tokens.damaged("there's a second $timescale") }
        scale = parse_scale(words) else fail tokens.damaged("expected a $timescale such as 10 ns")
      }
      "$scope" => {
        if words.is_empty() { fail tokens.damaged("a $scope needs a kind and a name") }
        scopes.enter(words[1..].join("_"))
      }
      "$upscope" => if not scopes.leave() { fail tokens.damaged("this $upscope has no $scope") }
      "$var" => {
        variable = parse_variable(words, scopes)
          else fail tokens.damaged("a $var needs a kind, a width, a code and a name")
        variables.push(variable)
      }
      "$enddefinitions" => break
      else => {}  // A date, a version, a comment or some tool's own section.
    }

    keyword = tokens.next() else fail tokens.damaged("the file ends before $enddefinitions")
    if not is_keyword(keyword) {
      fail tokens.damaged("expected a declaration or $enddefinitions, but found {quote(keyword)}")
    }
  }

  known_scale = scale else fail tokens.damaged("there's no $timescale, so the times have no unit")
  Header { scale: known_scale, variables }
}

// Refuses a section that has run on into what follows it, or whose values would be lost.
fn read_section(keyword: [u8], edit tokens: Tokens) -> List<Text> {
  name = keyword.utf8_lossy()
  if is_dump_command(name) {
    fail tokens.damaged("{quote(keyword)} comes before $enddefinitions")
  }

  opening = tokens
  words = tokens.section(keyword)
  runs_on = match name {
    "$scope" | "$upscope" | "$var" => words.any(word => opens_section(word))
    "$enddefinitions" => not words.is_empty()
    else => false
  }

  if runs_on { fail opening.unclosed(keyword) }
  words
}

// The open scopes, as in "board.timer.", and where each one starts in that text.
type Scopes { prefix: Text = "", starts: List<Size> = [] }

// Every variable has a copy of its scopes, so without this a megabyte of nested ones takes
// gigabytes.
const max_prefix_bytes = 500

fn Scopes.enter(edit self, name: Str) {
  @starts.push(@prefix.size)
  @prefix.add("{name}.")
}

// Returns false if no scope is open.
fn Scopes.leave(edit self) -> Bool {
  start = @starts.pop() else return false
  @prefix.truncate(start)
  true
}

fn Scopes.path_of(self, name: Str) -> Text {
  ellipsis = if @prefix.size > max_prefix_bytes { "…" } else { "" }
  "{ellipsis}{@prefix.last_bytes(max_prefix_bytes)}{name}"
}

fn is_keyword(word: [u8]) -> Bool { word.starts_with("$") and word != "$end".bytes }

// sigrok can put a line of its own above the dump.
fn first_keyword(edit tokens: Tokens) -> [u8] {
  loop {
    word = tokens.next() else fail tokens.damaged("this isn't a value change dump")
    if is_keyword(word) { return word }
  }
}

// The standard has only 1, 10 and 100 of a unit, but logic analyzers write their sample period.
fn parse_scale(words: [Text]) -> Scale? {
  text = match words {
    [joined] => joined
    [number, unit] if not unit.bytes.any(byte => byte.is_digit()) => number + unit
    else => return none
  }

  Scale.of(try Int.of(try times.parse(text)))
}

fn parse_variable(words: [Text], scopes: Scopes) -> Variable? {
  [kind, size, code, _, ..] = words else return none
  has_levels = not kinds_without_levels.has(kind)
  width = if has_levels { try Width.of(try size.to_int()) } else { 1 }

  // A channel's name may have spaces in it, and its bit numbers may stand apart from it.
  name = words[3..].join(" ").replace(" [", "[").replace(" ", "_")
  Variable { path: scopes.path_of(name), code, width, has_levels }
}
