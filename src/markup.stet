// Traces what the HTML tokenizer decoded back to where it's written. The tokenizer itself only says
// where each token ends.
import html
import ./excerpts { Excerpt, Span }
import ./whitespace { spaces }

const before_name = ascii_set_where(c => spaces.has(c) or c == '/')
const tag_name_ends = ascii_set_where(c => before_name.has(c) or c == '>')
const name_ends = ascii_set_where(c => tag_name_ends.has(c) or c == '=')
const bare_value_ends = ascii_set_where(c => spaces.has(c) or c == '>')
const escape_starts = ascii_set_where(c => c is '&' | '\r' | 0)

// Raw text, such as an HTML page's `<style>` or a CDATA section, has no character references.
pub type Context = attribute | text | xml_text | raw_text

// Returns the value that's at `position` among the attributes of the tag that's written here.
pub fn attribute_value(page: Str, tag: Span, position: Int) -> Excerpt {
  source = page.bytes[..tag.end]
  var at = find_from(source, token_start(page, tag), tag_name_ends), seen = Set<Text>()
  loop {
    name_start = source.skip(at, before_name)
    at = find_from(source, name_start + 1, name_ends)
    seen.add(page[name_start..at].lower_ascii().replace("\u{0}", "\u{fffd}"))
    (value, end) = value_after(source, at)

    // The tokenizer leaves out an attribute that's repeated.
    if seen.size > position {
      var excerpt = Excerpt("", value.start)
      add_decoded(edit excerpt, page, value, :attribute)
      return excerpt
    }

    at = end
  }
}

// Returns the value of the attribute whose name ends here, and where that attribute ends.
fn value_after(tag: [u8], name_end: Int) -> (Span, Int) {
  equals = tag.skip(name_end, spaces)
  if tag.get(equals) != '=' { return (Span { start: equals, end: equals }, equals) }
  start = tag.skip(equals + 1, spaces)
  if tag.get(start) is some(quote) and quote is '"' | '\'' {
    end = start + 1 + tag[start + 1..].find_or_end(quote)
    return (Span { start: start + 1, end }, end + 1)
  }

  end = find_from(tag, start, bare_value_ends)
  (Span { start, end }, end)
}

fn find_from(bytes: [u8], start: Int, set: AsciiSet) -> Int {
  if bytes[start..].find_in(set) is some(offset) { start + offset } else { bytes.size }
}

// Returns the text of an element, given where its text tokens are.
pub fn element_text(page: Str, tokens: [Span], context: Context) -> Excerpt {
  var excerpt = Excerpt("", 0)
  for token in tokens {
    if context is :raw_text {
      add_decoded(edit excerpt, page, token, context)
      continue
    }

    written = Span { ..token, start: token_start(page, token) }
    match cdata_in(page, written) {
      // XmlTokens leaves even the line breaks in a section as they are.
      some(inner) if context is :xml_text => excerpt.add(page[inner.start..inner.end], inner)
      some(inner) => add_decoded(edit excerpt, page, inner, :raw_text)
      none => add_decoded(edit excerpt, page, written, :text)
    }
  }

  excerpt
}

// If the token is a CDATA section, returns what's between its brackets.
fn cdata_in(page: Str, token: Span) -> Span? {
  section = try page[token.start..token.end].strip_prefix("<![CDATA[")
  start = token.end - section.size
  Span { start, end: start + section.trim_suffix("]]>").size }
}

// The tokenizer drops a `</>`, and counts it as a part of the next token.
fn token_start(page: Str, token: Span) -> Int {
  var start = token.start
  while page[start..token.end].starts_with("</>") { start += 3 }
  start
}

fn add_decoded(edit excerpt: Excerpt, page: Str, written: Span, context: Context) {
  var start = written.start
  while start < written.end {
    (text, size) = decode_next(page[start..written.end], context)
    excerpt.add(text, Span { start, end: start + size })
    start += size
  }
}

// Decodes one escape, or all that's before the next. Returns the size that it's written in too.
fn decode_next(source: Str, context: Context) -> (Text, Int) {
  match source[0] {
    '\r' => ("\n", if source.starts_with("\r\n") { 2 } else { 1 })
    0 => (if context is :text { "" } else { "\u{fffd}" }, 1)
    '&' if context is not :raw_text => {
      (text, size) = html.parse_reference(source[1..], context is :attribute) else return ("&", 1)
      (text, 1 + size)
    }
    else => {
      size = find_from(source.bytes, 1, escape_starts)
      (source[..size], size)
    }
  }
}
