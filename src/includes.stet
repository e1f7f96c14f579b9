// Finds a page's server-side includes. A server knows nothing of HTML when it looks for them, so
// they count even inside a script, an attribute or another comment.
import ./excerpts { Excerpt }

const opening = "<!--#"
const spaces = ascii_set(" \t\r\n")

// `at` is where the directive begins in the page. `is_file` means `file=`, and not `virtual=`.
pub data Include { at: Int, address: Excerpt, is_file: Bool }

// Leaves out any address with a `$`, since that depends on the request.
pub fn find_in(page: Str) -> List<Include> {
  var found = List<Include>(), rest = page
  while rest.cut_text(opening).1 is some(opened) {
    (directive, some(after)) = opened.cut_text("-->") else break
    includes = read_directive(directive, page.size - opened.size)
    found.append(includes.filter(include => not include.address.text.has('$')))
    rest = after
  }

  found
}

// Reads a directive such as `include virtual="a.html"`, which may name several files. `start` is
// where that text is in the page.
fn read_directive(directive: Str, start: Int) -> List<Include> {
  (command, attributes) = first_word(directive.trim_start())
  if not command.equals_no_case_ascii("include") { return [] }
  var found = List<Include>(), rest = attributes
  while rest.cut('=') is (key, some(assigned)) {
    written = assigned.trim_start()
    (value, after) = first_value(written)
    name = key.trim().lower_ascii()
    if name is "virtual" | "file" {
      quote_size = if written.get(0) is some('"' | '\'') { 1 } else { 0 }
      address = Excerpt(value, start + directive.size - written.size + quote_size)
      found.push(Include { at: start - opening.size, address, is_file: name == "file" })
    }

    rest = after
  }

  found
}

// Returns an attribute's value without its quotes, and what follows it.
fn first_value(text: Str) -> (Str, Str) {
  (value, after) = match text.get(0) {
    some('"') => text[1..].cut('"')
    some('\'') => text[1..].cut('\'')
    else => return first_word(text)
  }

  (value, after else "")
}

fn first_word(text: Str) -> (Str, Str) {
  end = text.bytes.find_in(spaces) else text.size
  (text[..end], text[end..])
}
