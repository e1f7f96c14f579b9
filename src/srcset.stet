// Finds the addresses in a `srcset` attribute.
import ./excerpts { Excerpt }
import ./whitespace { word_ends }

const separators = ascii_set_where(c => word_ends.has(c) or c == ',')
const digits = ascii_set("0123456789.")

// Reads a list such as "a.png 1x, b.png 2x". An address may have commas inside it.
pub fn addresses(srcset: Str) -> List<Excerpt> {
  var found = List<Excerpt>(), rest = srcset.trim_start_chars(separators)
  while not rest.is_empty() {
    word = rest[..rest.bytes.find_in(word_ends) else rest.size]
    found.push(Excerpt(word.trim_end_chars(separators), srcset.size - rest.size))
    rest = rest[word.size..]
    if not word.ends_with(",") { rest = rest.cut(',').1 else "" }
    rest = rest.trim_start_chars(separators)
  }

  found
}

// Whether the word gives a picture's width, as "100w" and "1.5x" do.
pub fn is_width(word: Str) -> Bool { word.trim_start_chars(digits) is "w" | "x" }
