// Spells a domain name in ASCII, as a browser does before it looks the name up.
import unicode

// DNS allows no more between two dots.
const max_label_size = 63

pub fn to_ascii(domain: Str) -> Text {
  if domain.is_ascii() { return domain.lower_ascii() }

  // Thai editors put a zero-width space between words, and browsers ignore it in a host.
  normal = unicode.lower(unicode.nfkc(domain.replace("\u{200b}", "")))
  normal.split('.').map(label_to_ascii).join(".")
}

fn label_to_ascii(label: Str) -> Text {
  if label.is_ascii() or label.char_count() > max_label_size { return label }
  "xn--{punycode(label.char_list().map(letter => Int(letter)))}"
}

// The names and numbers from here on are those of Punycode, RFC 3492.
const digits = "abcdefghijklmnopqrstuvwxyz0123456789"
const base = 36
const t_min = 1
const t_max = 26
const skew = 38
const damp = 700
const initial_bias = 72
const initial_n = 128

// Writes the ASCII letters, and then for each other letter, the distance from the last insertion.
fn punycode(codes: [Int]) -> Text {
  var output = ""
  for code in codes {
    if code < initial_n { output.push(u8(code)) }
  }

  ascii_count = output.size
  if ascii_count > 0 { output.push('-') }

  var n = initial_n, delta = 0, bias = initial_bias, handled = ascii_count
  while codes.filter(code => code >= n).min() is some(next) {
    delta += (next - n) * (handled + 1)
    for code in codes {
      if code < next { delta += 1 }
      if code != next { continue }
      add_number(edit output, delta, bias)
      bias = adapt(delta, handled + 1, is_first: handled == ascii_count)
      delta = 0
      handled += 1
    }

    delta += 1
    n = next + 1
  }

  output
}

fn add_number(edit output: Text, number: Int, bias: Int) {
  var rest = number, k = base
  loop {
    threshold = (k - bias).clamp(t_min, t_max)
    if rest < threshold { break }
    output.push(digits[threshold + (rest - threshold) % (base - threshold)])
    rest = (rest - threshold) / (base - threshold)
    k += base
  }

  output.push(digits[rest])
}

fn adapt(last_delta: Int, handled: Int, is_first: Bool) -> Int {
  var delta = last_delta / if is_first { damp } else { 2 }, k = 0
  delta += delta / handled
  while delta > (base - t_min) * t_max / 2 {
    delta /= base - t_min
    k += base
  }

  k + (base - t_min + 1) * delta / (delta + skew)
}
