table Unit | text: Str | written: Str {
  plain    | "a"       | "a"
  thai     | "ก"       | "ก"
  shrunk   | "&"       | "&amp;"
  grown    | "ข"       | "k"
  comment  | ""        | "<!---->"
}

test "a part of the text is traced to just the units that spell it" (
  before: List<Unit>,
  inside: List<Unit>,
  after: List<Unit>,
) {
  var source = "head", excerpt = Excerpt("", source.size)
  part = [Unit.shrunk] + inside + [Unit.plain]
  for unit in before + part + after {
    written = Span { start: source.size, end: source.size + unit.written.size }
    if unit is not :comment { excerpt.add(unit.text, written) }
    source.add(unit.written)
  }

  start = before.sum(unit => unit.text.size)
  span = Span { start, end: start + part.sum(unit => unit.text.size) }
  whole = excerpt.source_of(span)
  expect whole.start == 4 + before.sum(unit => unit.written.size)
  expect source[whole.start..whole.end] == part.map(unit => unit.written).join("")
  expect excerpt.pieces_of(span).map(piece => source[piece.start..piece.end]).join("")
    == part.filter(unit => unit is not :comment).map(unit => unit.written).join("")
}

test "decoded text is traced to its bytes, whatever size its other letters had" {
  (text, contents, start) = each(
    ("ก<a>ข", concat(["ก<a>ข"]), 3),
    ("ก<a>ข", concat([[0xa1], "<a>", [0xa2]]), 1),
    ("ก<a>ข", concat(["\u{feff}ก<a>ข"]), 6),
    ("\u{fffd}<a>\u{fffd}", concat([[0xe0, 0xb8], "<a>", [0xff]]), 2),
  )
  expect of_decoded(text, contents)?.source_of(Span { start: 3, end: 6 })
    == Span { start, end: start + 3 }
}

test "a byte order mark isn't a part of what follows it" {
  expect of_decoded("ab", "\u{feff}ab")?.source_of(Span { start: 0, end: 1 })
    == Span { start: 3, end: 4 }
}

test "text can't be traced if an ASCII byte is a part of another character" {
  expect of_decoded("a", [0xff, 0xfe, 'a', 0]) is none  // UTF-16
  expect of_decoded("表a", [0x95, '\\', 'a']) is none   // Shift_JIS
  expect of_decoded("あ", "\u{1b}$B$\"") is none        // ISO-2022-JP
}
