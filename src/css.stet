// Finds the addresses in a style sheet or a style attribute.
import ./excerpts { Excerpt, Span }
import ./whitespace { spaces }

// Returns the charset that a sheet names. Browsers heed only this exact form, at the very start.
pub fn charset_of(sheet: [u8]) -> Str? {
  (quoted, some(_)) = (try sheet.strip_prefix(`@charset "`)).cut_bytes(`";`) else return none
  label = try quoted.utf8()

  // The rule couldn't have been read if the sheet were really in UTF-16.
  if label.lower_ascii().starts_with("utf-16") { "utf-8" } else { label }
}

// Returns the addresses in `url(…)`, after `@import` and in `image-set(…)`.
pub fn addresses(css: Str) -> List<Excerpt> {
  var reader = Reader { css: css.bytes }, found = List<Excerpt>()
  var word = ""  // the latest token, if it was a word
  var open_functions = List<Text>()
  while reader.peek() is some(byte) {
    if reader.skip_space_or_comment() { continue }
    if byte == '@' or is_word_byte(byte) {
      word = reader.read_word()
      continue
    }

    reader.at += 1
    match byte {
      '"' | '\'' => {
        text = reader.read_string(byte)
        function = open_functions.last() else ""
        if word == "@import" or function == "url" or function.ends_with("image-set") {
          found.push(text)
        }
      }
      '(' => {
        reader.at = reader.css.skip(reader.at, spaces)
        if word == "url" and reader.peek() is not some('"' | '\'') {
          found.push(reader.read_bare_address())
        } else {
          open_functions.push(word)
        }
      }
      ')' => _ = open_functions.pop()
      else => {}
    }

    word = ""
  }

  found
}

fn is_word_byte(byte: u8) -> Bool {
  byte.is_letter() or byte.is_digit() or byte is '-' | '_' | '\\' or byte >= 0x80
}

type Reader { css: [u8], at: Size = 0 } where at <= css.size

fn Reader.peek(self) -> u8? { @css.get(@at) }

fn Reader.skip_space_or_comment(edit self) -> Bool {
  start = @at
  @at = @css.skip(@at, spaces)
  if @css[@at..].strip_prefix("/*") is some(comment) {
    @at = if comment.find_bytes("*/") is some(size) { @at + size + 4 } else { @css.size }
  }

  @at > start
}

// Returns a name such as `url` or `@import`, in lower case. An `@` always begins a new one.
fn Reader.read_word(edit self) -> Text {
  sign = if @skip_byte('@') { "@" } else { "" }
  "{sign}{@read_until(byte => not is_word_byte(byte)).text.lower_ascii()}"
}

// Reads the rest of a string. One that isn't closed ends with its line.
fn Reader.read_string(edit self, quote: u8) -> Excerpt {
  text = @read_until(byte => byte == quote or byte == '\n')
  _ = @skip_byte(quote)
  text
}

// Reads the rest of a `url(…)` that has no quotes. The address ends with its line, but the `)` may
// be on a later one.
fn Reader.read_bare_address(edit self) -> Excerpt {
  var text = @read_until(byte => byte is ')' | '\n')
  text.trim_end()
  @at = @css.skip(@at, spaces)
  _ = @skip_byte(')')
  text
}

fn Reader.skip_byte(edit self, byte: u8) -> Bool {
  if @peek() != byte { return false }
  @at += 1
  true
}

// Reads up to an unescaped byte for which `is_end` holds, and decodes the escapes.
fn Reader.read_until(edit self, is_end: fn(u8) -> Bool) -> Excerpt {
  var excerpt = Excerpt("", @at)
  while @peek() is some(first) and not is_end(first) {
    start = @at
    if @skip_byte('\\') {
      text = @read_escape()
      excerpt.add(text, Span { start, end: @at })
    } else {
      while @peek() is some(byte) and byte != '\\' and not is_end(byte) { @at += 1 }
      excerpt.add(@css[start..@at].utf8() else panic("it was cut at ASCII"), Span {
        start,
        end: @at,
      })
    }
  }

  excerpt
}

// Reads what follows a backslash: a character's number in hex, a line break, or the letter itself.
fn Reader.read_escape(edit self) -> Text {
  start = @at
  var code: u32 = 0
  while @at < start + 6 and @peek()?.to_digit(16) is some(digit) {
    code = code * 16 + u32(digit)
    @at += 1
  }

  is_number = @at > start
  if @css[@at..].starts_with("\r\n") { @at += 1 }
  if is_number {
    if @peek() is some(byte) and spaces.has(byte) { @at += 1 }
    return "{Char.of(code) else '\u{fffd}'}"
  }

  (letter, size) = @css.decode_char(@at) else return ""
  @at += size
  if letter == '\n' { "" } else { "{letter}" }
}
