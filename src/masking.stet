// Hides a page's directives behind filler, so that the page can be read as plain HTML. No other
// module knows the filler, so all that has to be read differently because of it is read here.
import ./directives { Directive, closing, opening }
import ./excerpts { Excerpt, Span }
import ./links
import ./refresh
import ./srcset

// DEL means nothing in HTML, in CSS or in an address, and each of them passes it on as it is.
const filler = "\u{7f}"

// Even the shortest directive leaves this much filler.
const mark: Text = filler.repeat(opening.size + closing.size - 2)

// Returns the page with filler in place of its directives. All else stays at the same offset, and
// the branches of an `#if` are left one after the other.
pub fn mask(page: Str, directives: [Directive]) -> Text {
  var masked = ""
  for directive in directives {
    Span { start, end } = directive.written
    (before, after) = (page.get(start - 1), page.get(end))
    masked.add(page[masked.size..start])
    masked.add(first_filler(directive, before, after))
    masked.add(filler.repeat(end - start - 2))
    masked.add(last_filler(directive, after))
  }

  masked.add(page[masked.size..])
  masked
}

// The filler's two ends keep it apart from the bytes beside it. A slash ends the name of a tag or
// an attribute, but not a value, so a value keeps its filler even if it has no quotes.
fn first_filler(directive: Directive, before: u8?, after: u8?) -> Str {
  // The server gives the tag its name.
  if before == '<' { return "x" }

  // A value without quotes ends with its branch, or where a branch begins with a space.
  if directive.is_branching() and (directive.command != "if" or is_space(after)) { return " " }
  if before?.is_letter() == true { "/" } else { filler }
}

fn last_filler(directive: Directive, after: u8?) -> Str {
  // In a srcset, the branch's first address would otherwise be taken for the filler's width.
  if directive.is_branching() and is_space(after) { return "," }
  if after?.is_letter() == true { "/" } else { filler }
}

fn is_space(byte: u8?) -> Bool { byte?.is_space() == true }

fn had_directive(masked: Str) -> Bool { masked.contains(mark) }

// Whether only the server can say where the address leads.
pub fn is_filled_in(address: Str) -> Bool { had_directive(links.before_query(address)) }

// A branch may begin with an address, or with the width of the one before it.
pub fn srcset_addresses(masked: Str) -> List<Excerpt> {
  var addresses = srcset.addresses(masked)
  if had_directive(masked) {
    addresses.retain(address => not srcset.is_width(address.text))
  }

  addresses
}

// The server may fill the delay in, so zeros of the same size take its place.
pub fn refresh_address(masked: Str) -> Excerpt {
  if masked.cut(';') is (delay, some(rest)) and had_directive(delay) and not delay.has('=') {
    return refresh.address_in("{"0".repeat(delay.size)};{rest}")
  }

  refresh.address_in(masked)
}
