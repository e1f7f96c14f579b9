// Decoded text that remembers where it was written, so that a part of it can be replaced there.

// The bytes from `start` up to, but not including, `end`.
pub data Span { start: Int, end: Int }

pub fn Span.size(self) -> Int { @end - @start }

// A part of the text that isn't the same size in the source. If it's empty, the source has
// something there that isn't text at all.
data Escape { text: Span, source: Span }

// `source` is where the whole text was written.
pub type Excerpt { pub readonly text: Text, source: Span, escapes: List<Escape> = [] }

// The text is written just as it is, beginning at `start`.
pub fn Excerpt.new(take text: Text, start: Int) -> Excerpt {
  Excerpt { source: Span { start, end: start + text.size }, text }
}

// Adds the text that `written` stands for. That's either one escape, or has none.
pub fn Excerpt.add(edit self, text: Str, written: Span) {
  if written.start > @source.end {
    @note_escape(0, Span { start: @source.end, end: written.start })
  }

  if written.size() != text.size { @note_escape(text.size, written) }
  @text.add(text)
  @source.end = written.end
}

fn Excerpt.note_escape(edit self, size: Int, source: Span) {
  @escapes.push(Escape { text: Span { start: @text.size, end: @text.size + size }, source })
}

pub fn Excerpt.trim_end(edit self) {
  kept = Span { start: 0, end: @text.trim_end().size }
  @source = @source_of(kept)
  @escapes.truncate(@escapes_up_to_end(kept))
  @text.truncate(kept.end)
}

// Returns where a part of the text was written.
pub fn Excerpt.source_of(self, part: Span) -> Span {
  start = @source_at(part.start, @escapes_before(part))
  if part.size() == 0 { return Span { start, end: start } }
  Span { start, end: @source_at(part.end, @escapes_up_to_end(part)) }
}

// Like `source_of`, but goes around whatever isn't text, such as a comment in the middle.
pub fn Excerpt.pieces_of(self, part: Span) -> List<Span> {
  var pieces = List<Span>(), rest = @source_of(part)
  if part.size() == 0 { return [rest] }
  for escape in @escapes[@escapes_before(part)..@escapes_up_to_end(part)] {
    if escape.text.size() > 0 { continue }
    pieces.push(Span { start: rest.start, end: escape.source.start })
    rest.start = escape.source.end
  }

  pieces + [rest]
}

fn Excerpt.escapes_before(self, part: Span) -> Int {
  @escapes.partition_point(escape => escape.text.end <= part.start)
}

fn Excerpt.escapes_up_to_end(self, part: Span) -> Int {
  @escapes.partition_point(escape => escape.text.start < part.end)
}

// `passed` is the number of escapes that come before this offset in the text.
fn Excerpt.source_at(self, offset: Int, passed: Int) -> Int {
  last = @escapes[..passed].last() else return @source.start + offset
  last.source.end + offset - last.text.end
}

// Traces a page's text back to its bytes, by pairing the ASCII in the two. Returns none if they
// don't pair up, as in UTF-16, where an ASCII byte may be a part of any character.
pub fn of_decoded(text: Str, contents: [u8]) -> Excerpt? {
  if text.bytes == contents { return Excerpt(text, 0) }
  var excerpt = Excerpt("", 0), is_ascii = false
  while excerpt.text.size < text.size or excerpt.source.end < contents.size {
    (rest, start) = (text[excerpt.text.size..], excerpt.source.end)
    run = rest[..run_size(rest.bytes, is_ascii)]
    end = start + run_size(contents[start..], is_ascii)
    is_paired = if is_ascii {
      run.bytes == contents[start..end]
    } else {
      run.is_empty() or end > start
    }

    if not is_paired { return none }
    excerpt.add(run, Span { start, end })
    is_ascii = not is_ascii
  }

  excerpt
}

fn run_size(bytes: [u8], is_ascii: Bool) -> Int {
  bytes.find_where(byte => (byte < 0x80) != is_ascii) else bytes.size
}
