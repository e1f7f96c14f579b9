// Finds the files that a page's directives include.
import ./directives { Directive, first_word }
import ./excerpts { Excerpt }

// `at` is where the directive begins in the page. `is_file` means `file=`, and not `virtual=`.
pub data Include { at: Int, address: Excerpt, is_file: Bool }

// Leaves out any address with a `$`, since that depends on the request.
pub fn find_in(page: Str, directives: [Directive]) -> List<Include> {
  found = directives.flat_map(directive => read_directive(page, directive))
  found.filter(include => not include.address.text.has('$'))
}

// Reads a directive such as `include virtual="a.html"`, which may name several files.
fn read_directive(page: Str, directive: Directive) -> List<Include> {
  if directive.command != "include" { return [] }
  var found = List<Include>(), rest = page[directive.arguments.start..directive.arguments.end]
  while rest.cut('=') is (key, some(assigned)) {
    written = assigned.trim_start()
    (value, after) = first_value(written)
    name = key.trim().lower_ascii()
    if name is "virtual" | "file" {
      quote_size = if written.get(0) is some('"' | '\'') { 1 } else { 0 }
      address = Excerpt(value, directive.arguments.end - written.size + quote_size)
      found.push(Include { at: directive.written.start, address, is_file: name == "file" })
    }

    rest = after
  }

  found
}

// Returns an attribute's value without its quotes, and what follows it.
fn first_value(text: Str) -> (Str, Str) {
  (value, after) = match text.get(0) {
    some('"') => text[1..].cut('"')
    some('\'') => text[1..].cut('\'')
    else => return first_word(text)
  }

  (value, after else "")
}
