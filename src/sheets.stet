// An exercise sheet, which names a lab's signals and says how they have to be timed.
import ./times { Femtoseconds, Limits }
import ./waves { Edge, Level }

pub data Sheet { title: Text?, signals: List<Signal>, requirements: List<Requirement> }

// A recording may call the signal by its name or, failing that, by one of the others.
pub data Signal {
  name: Text,
  other_names: List<Text>,
  glitch_threshold: Femtoseconds? = none,  // Levels that are shorter than this are ignored.
}

pub type Count = Int where it >= 1

pub data Requirement {
  quantity: Quantity,
  count: Count = 1,  // the fewest measurements that will do, or a level's stretches
  is_nonstop: Bool = false,
  condition: Condition? = none,
  settle: Femtoseconds? = none,  // how long each stretch waits to start
}
  where (quantity is :period(_, _, _) or not is_nonstop)
    and (quantity is not :delay(_, _) or (condition is none and settle is none))
    and (quantity is not :level(_, _) or count == 1)

// A requirement with a `while` applies only while this other signal is at this level.
pub data Condition { signal: Size, level: Level }

// What a requirement measures, and the times that it allows. Each signal is an index into the
// sheet's.
pub type Quantity =
  | width(signal: Size, level: Level, limits: Limits)
  | period(signal: Size, edge: Edge, limits: Limits)
  | delay(Delay, limits: Limits)
  | level(signal: Size, level: Level)

pub data Delay {
  button: Size,
  press: Edge,
  output: Size,
  answer: Edge,
  debounce: Femtoseconds = 0,  // how long the button has to rest before an edge is a press
}

pub fn Requirement.signals(self) -> List<Size> {
  // The claims about excerpts rest on this one.
  claim every each: Size {
    result.has(each) == match @quantity {
      :width(signal, _, _) | :period(signal, _, _) | :level(signal, _) => {
        each == signal or @condition?.signal == each
      }
      :delay(delay, _) => each == delay.button or each == delay.output
    }
  }

  match @quantity {
    :width(signal, _, _) | :period(signal, _, _) | :level(signal, _) => {
      if @condition is some(condition) { [signal, condition.signal] } else { [signal] }
    }
    :delay(delay, _) => [delay.button, delay.output]
  }
}

// Whether the sheet speaks of stretches here. If not, the feedback doesn't either.
pub fn Requirement.says_when(self) -> Bool {
  @quantity is :level(_, _) or @is_nonstop or @condition is not none or @settle is not none
}

pub fn Quantity.limits(self) -> Limits? {
  match self {
    :width(_, _, limits) | :period(_, _, limits) | :delay(_, limits) => limits
    :level(_, _) => none
  }
}

pub data Mistake { line: Int, message: Text }

pub fn parse(text: Str) -> Sheet {
  // No sheet passes a recording by asking nothing of it.
  claim if succeeds { not result.requirements.is_empty() }

  var sheet = Sheet { title: none, signals: [], requirements: [] }

  // By itself, `lines` wouldn't end one at a lone carriage return.
  with_line_feeds = text.trim_prefix("\u{feff}").replace("\r\n", "\n").replace("\r", "\n")
  lines = with_line_feeds.lines()
  for index, line in lines {
    var words = Words { line: index + 1, rest: line.words().map(word => copy word).reversed() }
    sheet.add_line(edit words)
  }

  if sheet.requirements.is_empty() {
    fail Mistake { line: max(lines.size, 1), message: "the sheet has no requirements" }
  }

  sheet
}

fn Sheet.add_line(edit self, edit words: Words) {
  keyword = words.next() else return
  if keyword.starts_with("#") { return }

  match keyword {
    "title" => {
      if @title is not none { fail words.mistake("the sheet already has a title") }
      @title = ([words.expect_word("a title")] + words.all_the_rest()).join(" ")
    }
    "signal" => {
      name = words.expect_word("a signal's name")
      if @find_signal(name) is not none { fail words.mistake("'{name}' is already a signal") }

      // The name goes into an excerpt's declarations.
      if name == "$end" {
        fail words.mistake("'$end' can't be a signal's name, since dumps reserve it")
      }

      // Otherwise each word of a remark would be one more name that the pin could go by.
      other_names = words.all_the_rest()
      if ([name] + other_names).any(each => each.starts_with("#")) {
        fail words.mistake("a comment needs a line of its own, and no name can start with #")
      }

      @signals.push(Signal { name, other_names })
    }
    "glitch" => {
      index = words.signal(self)
      edit signal = @signals[index]
      if signal.glitch_threshold is not none {
        fail words.mistake("'{signal.name}' already has a glitch line")
      }

      signal.glitch_threshold = words.time()
    }
    "width" => {
      quantity = Quantity.width(words.signal(self), words.level(), words.limits())
      @add_requirement(Requirement { quantity, count: words.count() }, edit words)
    }
    "period" => {
      quantity = Quantity.period(words.signal(self), words.edge(), words.limits())
      count = words.count()
      is_nonstop = words.accept("nonstop")
      @add_requirement(Requirement { quantity, count, is_nonstop }, edit words)
    }
    "delay" => @requirements.push(words.delay_requirement(self))
    "level" => {
      quantity = Quantity.level(words.signal(self), words.level())
      @add_requirement(Requirement { quantity }, edit words)
    }
    else => fail words.unexpected("title, signal, glitch, width, period, delay or level", keyword)
  }

  if words.next() is some(extra) { fail words.unexpected("the end of the line", extra) }
}

// Adds the requirement, with any `while` and `settle` that follow it.
fn Sheet.add_requirement(edit self, requirement: Requirement, edit words: Words) {
  var condition: Condition? = none
  if words.accept("while") {
    signal = words.signal(self)
    if requirement.signals().has(signal) { fail words.mistake("'while' needs a different signal") }
    condition = Condition { signal, level: words.level() }
  }

  settle = if words.accept("settle") { some(words.time()) } else { none }
  @requirements.push(Requirement { ..requirement, condition, settle })
}

fn Sheet.find_signal(self, name: Str) -> Size? {
  @signals.find_where(signal => signal.name.equals_no_case_ascii(name))
}

// What's left of one line, with its next word last.
type Words { line: Int, rest: List<Text> }

fn Words.next(edit self) -> Text? { @rest.pop() }

fn Words.all_the_rest(edit self) -> List<Text> { replace(edit @rest, []).reversed() }

fn Words.mistake(self, message: Str) -> Mistake { Mistake { line: @line, message } }

fn Words.unexpected(self, wanted: Str, found: Str) -> Mistake {
  @mistake("expected {wanted}, but found '{found}'")
}

fn Words.expect_word(edit self, wanted: Str) -> Text {
  @next() else fail @mistake("expected {wanted}, but the line ends")
}

// Reads the next word if it's this one.
fn Words.accept(edit self, word: Str) -> Bool {
  is_next = @rest.last() is some(next) and next == word
  if is_next { _ = @next() }
  is_next
}

fn Words.value<T: Owned>(edit self, wanted: Str, parse_word: fn(Str) -> T?) -> T {
  word = @expect_word(wanted)
  parse_word(word) else fail @unexpected(wanted, word)
}

fn Words.signal(edit self, sheet: Sheet) -> Size {
  @value("a signal that's declared above", name => sheet.find_signal(name))
}

fn Words.level(edit self) -> Level {
  @value("high or low", word => if word is "high" | "low" { Level.from_name(word) } else { none })
}

fn Words.edge(edit self) -> Edge {
  @value("rising, falling or changing", word => Edge.from_name(word))
}

fn Words.time(edit self) -> Femtoseconds {
  @value("a time such as 2.5ms, in whole femtoseconds", word => times.parse(word))
}

fn Words.limits(edit self) -> Limits {
  shortest = @time()
  _ = @value("'to'", word => if word == "to" { some(true) } else { none })
  longest = @time()
  if shortest > longest { fail @mistake("the first time is longer than the second") }
  Limits { shortest, longest }
}

fn Words.count(edit self) -> Count {
  if not @accept("count") { return 1 }
  @value("a count of 1 or more", word => Count.of(try word.to_int()))
}

fn Words.delay_requirement(edit self, sheet: Sheet) -> Requirement {
  button = @signal(sheet)
  press = @edge()
  debounce = if @accept("debounce") { @time() } else { 0 }
  output = @signal(sheet)
  if output == button { fail @mistake("a delay needs two different signals") }
  delay = Delay { button, press, output, answer: @edge(), debounce }
  Requirement { quantity: :delay(delay, @limits()), count: @count() }
}
