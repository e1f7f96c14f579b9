// The two sets of bytes that count as spaces in a page.

// HTML and CSS both define their spaces as these, and so do `trim` and `is_space`.
pub const spaces = ascii_set(" \t\r\n\u{c}")

// What ends an address in a srcset, or a word in a directive. No standard leaves the form feed out
// of these, but this program always has, and adding it would change which links a page has.
pub const word_ends = ascii_set(" \t\r\n")
