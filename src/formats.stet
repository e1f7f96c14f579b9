// Which files are pages, and how each is read. Like a web server, this goes by the extension.

// `server_parsed` is HTML in which the server replaces directives, such as includes.
pub table Format | content_type: Str {
  html           | "text/html"
  server_parsed  | "text/html"
  xhtml          | "application/xhtml+xml"
  svg            | "image/svg+xml"
  css            | "text/css"
}

// Only HTML can send a visitor on, and nobody visits a .inc or .ssi file.
pub table Extension | format: Format | can_forward: Bool {
  html              | :html          | true
  htm               | :html          | true
  shtml             | :server_parsed | true
  inc               | :server_parsed | false
  ssi               | :server_parsed | false
  xhtml             | :xhtml         | false
  svg               | :svg           | false
  css               | :css           | false
}

// Returns none for a file that isn't a page.
pub fn extension_of(name: Str) -> Extension? {
  Extension.from_name((try name.cut_last('.').1).lower_ascii())
}

pub fn format_of(name: Str) -> Format? { extension_of(name)?.format }

// Whether a file has the same links under either name.
pub fn are_read_alike(one: Str, other: Str) -> Bool {
  both = (format_of(one), format_of(other))
  both.0 == both.1 or both is (some(:xhtml | :svg), some(:xhtml | :svg))
}
