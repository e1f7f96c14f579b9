// Finds the address in the `content` of a `<meta http-equiv="refresh">`.
import ./excerpts { Excerpt }

const digits = ascii_set("0123456789.")

// Reads a redirect such as "5; url='new.html'". The address is empty if the page only reloads, or
// if browsers ignore the redirect because it doesn't begin with a delay.
pub fn address_in(content: Str) -> Excerpt {
  trimmed = content.trim()
  delay_size = trimmed.bytes.skip(0, digits)
  if delay_size == 0 { return Excerpt("", 0) }

  after_delay = trimmed[delay_size..]
  var address = after_delay.trim()
  if address.get(0) is some(';' | ',') { address = address[1..].trim() }
  is_separated = address.size < after_delay.size
  if not is_separated { return Excerpt("", 0) }

  if address.cut('=') is (key, some(value)) and key.trim().equals_no_case_ascii("url") {
    address = value.trim()
  }

  start = content.trim_end().size - address.size
  if address.strip_prefix("'") is some(quoted) { return Excerpt(quoted.cut('\'').0, start + 1) }
  if address.strip_prefix("\"") is some(quoted) { return Excerpt(quoted.cut('"').0, start + 1) }
  Excerpt(address, start)
}
