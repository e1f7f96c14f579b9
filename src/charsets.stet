// Turns a page's bytes into text, by the charset that it names or else by a guess.
import extra/mime
import ./css
import ./formats { Format }

pub fn decode(contents: [u8], format: Format) -> Text {
  // The library finds the charset that markup names, but not a style sheet's.
  named = if format is :css { css.charset_of(contents) } else { none }
  content_type = if named is some(label) { in_charset(format, label) } else { format.content_type }
  mime.decode_web_page_strict(contents, content_type) catch failure {
    if failure is mime.DecodeError(:no_charset) {
      mime.decode_web_page_lossy(contents, in_charset(format, guess_charset(contents)))
    } else {
      mime.decode_web_page_lossy(contents, content_type)
    }
  }
}

// A page that names no charset and isn't valid UTF-8 is either damaged UTF-8, or else TIS-620.
fn guess_charset(contents: [u8]) -> Str {
  // In UTF-8, each of U+0E00 to U+0E7F is E0 and then two more bytes.
  var thai_bytes = 0, rest = contents
  while rest.cut(0xe0).1 is some(after) {
    if after is [0xb8 | 0xb9, 0x80..=0xbf, ..] { thai_bytes += 3 }
    rest = after
  }

  if thai_bytes * 2 > contents.count(byte => byte > 127) { "utf-8" } else { "windows-874" }
}

fn in_charset(format: Format, label: Str) -> Text { "{format.content_type}; charset={label}" }
