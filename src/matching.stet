// Finds a sheet's signals among a recording's variables. It never guesses between two of them.
import ./sheets { Signal }
import ./vcd_changes { Pin }
import ./vcd_header { Variable }

pub data Found { path: Text, pin: Pin }

pub type Match =
  | found(Found)
  | missing
  | ambiguous(paths: List<Text>)
  | not_a_pin(path: Text)  // a whole bus, or something that has no levels
  | shared(path: Text)     // another of the sheet's signals is the same pin

pub fn Match.pin(self) -> Pin? {
  if self is :found(found) { found.pin } else { none }
}

// The widths aren't compared, since a dump could declare one code with two of them.
fn Match.is_wire_of(self, pin: Pin) -> Bool {
  self is :found(found) and found.pin.code == pin.code and found.pin.bit == pin.bit
}

// Returns a match for each signal.
pub fn match_signals(signals: [Signal], variables: [Variable]) -> List<Match> {
  claim result.size == signals.size
  claim every i in 0..result.size {
    own = match_signal(signals[i], variables)
    result[i] == own or (own is :found(_) and result[i] is :shared(_))
  }

  // No two signals are given the same wire.
  claim every j in 0..result.size {
    every i in 0..j {
      if result[i] is :found(first) and result[j] is :found(second) {
        first.pin.code != second.pin.code or first.pin.bit != second.pin.bit
      }
    }
  }

  matches = signals.map(signal => match_signal(signal, variables))

  // A button that's also the output would answer each of its own presses at once.
  matches.map(each => {
    if each is :found(found) and matches.count(other => other.is_wire_of(found.pin)) > 1 {
      Match.shared(found.path)
    } else {
      each
    }
  })
}

spec fn fits_a_wire(name: Str, variables: [Variable]) -> Bool {
  any variable in variables { find_pin(name, variable) is not none }
}

fn match_signal(signal: Signal, variables: [Variable]) -> Match {
  // The first name that fits a wire decides, whatever else the names before it fit.
  spec names = [signal.name] + signal.other_names
  claim every i in 0..names.size {
    if fits_a_wire(names[i], variables)
        and every j in 0..i { not fits_a_wire(names[j], variables) } {
      result == match_name(names[i], variables)
    }
  }

  var without_pin = Match.missing
  for name in [signal.name] + signal.other_names {
    outcome = match_name(name, variables)
    if outcome is :found(_) | :ambiguous(_) { return outcome }
    if without_pin is :missing { without_pin = outcome }
  }

  without_pin
}

fn match_name(name: Str, variables: [Variable]) -> Match {
  claim (result is :found(_) | :ambiguous(_)) == fits_a_wire(name, variables)

  // Variables that share a code are one wire, seen from several scopes.
  var pins = Map<Pin, Text>(), unusable: Text? = none
  for variable in variables {
    if find_pin(name, variable) is some(found) {
      _ = pins.get_or_insert(found.pin, found.path)
    } else if is_named(variable, name) {
      unusable = variable.path
    }
  }

  if pins.size > 1 { return :ambiguous(pins.values()) }
  for pin, path in pins { return :found(Found { path, pin }) }
  if unusable is some(path) { :not_a_pin(path) } else { :missing }
}

fn find_pin(name: Str, variable: Variable) -> Found? {
  if not variable.has_levels { return none }
  Variable { path, code, width, .. } = variable
  if width == 1 and is_named(variable, name) {
    return Found { path, pin: Pin { code, width, bit: 0 } }
  }

  // Otherwise the name may pick one bit of a bus, as PORTB[5] does.
  (bus_name, inside) = try cut_brackets(name)
  number = try parse_bit_number(inside)
  bus = bus_of(variable)
  if not ends_with_name(bus.path, bus_name) { return none }
  if not (min(bus.left, bus.right) <= number <= max(bus.left, bus.right)) { return none }
  Found { path: "{bus.path}[{number}]", pin: Pin { code, width, bit: (number - bus.right).abs() } }
}

fn is_named(variable: Variable, name: Str) -> Bool {
  ends_with_name(variable.path, name) or ends_with_name(bus_of(variable).path, name)
}

// A name can leave out any of the outer scopes.
fn ends_with_name(path: Str, name: Str) -> Bool {
  start = path.size - name.size
  start >= 0
    and path.bytes[start..].equals_no_case_ascii(name)
    and (start == 0 or path[start - 1] == '.')
}

// A variable's path without its brackets, and the numbers of the bits at its two ends.
data Bus { path: Text, left: Int, right: Int }

fn bus_of(variable: Variable) -> Bus {
  declared_bus(variable) else Bus { path: variable.path, left: variable.width - 1, right: 0 }
}

fn declared_bus(variable: Variable) -> Bus? {
  (path, inside) = try cut_brackets(variable.path)
  (first, second) = inside.cut(':')
  left = try parse_bit_number(first)
  right = try parse_bit_number(second else first)
  if (left - right).abs() == variable.width - 1 { Bus { path, left, right } } else { none }
}

fn parse_bit_number(digits: Str) -> Int? { Int.of(try digits.to_u64()) }

// Splits "PORTB[5]" into "PORTB" and "5".
fn cut_brackets(name: Str) -> (Str, Str)? {
  (before, inside) = (try name.strip_suffix("]")).cut_last('[')
  (before, try inside)
}
