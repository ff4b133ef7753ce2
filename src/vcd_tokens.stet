// A dump is a series of words, and its line breaks mean no more than spaces do. It's read as bytes,
// since a date or a comment may be in any encoding.

pub data Damaged { line: Int, message: Text }

pub type Tokens { dump: [u8], last_start: Size, at: Size } where last_start <= at <= dump.size

const spaces = ascii_set(" \t\r\n")
const byte_order_mark: [u8; 3] = [0xef, 0xbb, 0xbf]
const max_quoted_bytes = 40

// The words that open the standard's sections, or a keyword with no space between it and an $end.
// If one turns up inside another section, that one may have lost its $end.
pub fn opens_section(word: Str) -> Bool {
  is_dump_command(word)
    or word.starts_with("$end$")
    or word is "$comment" | "$date" | "$version" | "$timescale" | "$scope" | "$upscope" | "$var"
    or word is "$enddefinitions" | "$vcdclose"
}

// The commands that hold values.
pub fn is_dump_command(word: Str) -> Bool {
  word is "$dumpvars" | "$dumpall" | "$dumpon" | "$dumpoff"
}

pub fn Tokens.new(dump: [u8]) -> Tokens {
  Tokens { dump: dump.strip_prefix(byte_order_mark) else dump, last_start: 0, at: 0 }
}

pub fn Tokens.next(edit self) -> [u8]? {
  start = @dump.skip(@at, spaces)
  if start == @dump.size { return none }

  size = @dump[start..].find_in(spaces) else (@dump.size - start)
  @at = start + size
  @last_start = start
  @dump[start..start + size]
}

// Reads the words between a keyword, which has just been read, and its $end.
pub fn Tokens.section(edit self, keyword: [u8]) -> List<Text> {
  opening = self
  var words = List<Text>()
  loop {
    word = @next() else fail opening.unclosed(keyword)
    if word == "$end".bytes { return words }
    words.push(word.utf8_lossy())
  }
}

// A failure at the last word that was read.
pub fn Tokens.damaged(self, message: Str) -> Damaged {
  Damaged { line: @dump[..@last_start].count(byte => byte == '\n') + 1, message }
}

pub fn Tokens.unclosed(self, keyword: [u8]) -> Damaged { @damaged("{quote(keyword)} has no $end") }

// A word as a message shows it. In a file that isn't a dump, it could be megabytes long.
pub fn quote(word: [u8]) -> Text {
  ellipsis = if word.size > max_quoted_bytes { "..." } else { "" }
  "'{word.first_items(max_quoted_bytes).utf8_lossy()}{ellipsis}'"
}
