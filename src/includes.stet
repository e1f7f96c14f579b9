// Finds a page's server-side includes. A server knows nothing of HTML when it looks for them, so
// they count even inside a script, an attribute or another comment.

const opening = "<!--#"
const spaces = ascii_set(" \t\r\n")

// `at` is where the directive begins in the page.
pub data Include { at: Int, address: Text }

// Leaves out any address with a `$`, since that depends on the request.
pub fn find_in(page: Str) -> List<Include> {
  var found = List<Include>(), rest = page
  while rest.cut_text(opening).1 is some(opened) {
    (directive, some(after)) = opened.cut_text("-->") else break
    at = page.size - opened.size - opening.size
    for address in addresses_in(directive) {
      if not address.has('$') { found.push(Include { at, address }) }
    }

    rest = after
  }

  found
}

// Reads a directive such as `include virtual="a.html"`, which may name several files.
fn addresses_in(directive: Str) -> List<Text> {
  (command, attributes) = first_word(directive.trim_start())
  if not command.equals_no_case_ascii("include") { return [] }
  var addresses = List<Text>(), rest = attributes
  while rest.cut('=') is (key, some(assigned)) {
    (value, after) = first_value(assigned.trim_start())
    if key.trim().lower_ascii() is "virtual" | "file" { addresses.push(value) }
    rest = after
  }

  addresses
}

// Returns an attribute's value without its quotes, and what follows it.
fn first_value(text: Str) -> (Str, Str) {
  (value, after) = match text.get(0) {
    some('"') => text[1..].cut('"')
    some('\'') => text[1..].cut('\'')
    else => return first_word(text)
  }

  (value, after else "")
}

fn first_word(text: Str) -> (Str, Str) {
  end = text.bytes.find_in(spaces) else text.size
  (text[..end], text[end..])
}
