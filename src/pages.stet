// Extracts the local links from a page. A page is any file that can hold links.
import html
import extra/mime
import ./css
import ./includes
import ./links { Base, Link }
import ./xml_tokens { XmlTokens }

pub table Format | content_type: Str {
  html           | "text/html"
  shtml          | "text/html"
  xhtml          | "application/xhtml+xml"
  svg            | "image/svg+xml"
  css            | "text/css"
}

// Returns none for a file that isn't a page. Like a web server, this goes by the extension.
pub fn format_of(name: Str) -> Format? {
  match (try name.cut_last('.').1).lower_ascii() {
    "html" | "htm" => :html
    "shtml" => :shtml
    "xhtml" => :xhtml
    "svg" => :svg
    "css" => :css
    else => none
  }
}

// Returns each of the page's local links once. `hosts` are the site's own host names.
pub fn links_in(page: Str, format: Format, contents: [u8], hosts: [Text]) -> List<Link> {
  found = scan(decode(contents, format), format)
  own_place = Base(page, hosts)
  var base = own_place, unique = Set<Link>()
  if found.base is some(address) { base = base.moved_to(address) }
  for position, address in found.addresses {
    // The server resolves an include, and only browsers heed `<base>`.
    start = if found.include_positions.has(position) { own_place } else { base }
    if start.link(address) is some(link) { unique.add(link) }
  }

  unique.keys()
}

fn decode(contents: [u8], format: Format) -> Text {
  // The library finds the charset that markup names, but not a style sheet's.
  named = if format is :css { css.charset_of(contents) } else { none }
  content_type = if named is some(label) { format.in_charset(label) } else { format.content_type }
  mime.decode_web_page_strict(contents, content_type) catch failure {
    if failure is mime.DecodeError(:no_charset) {
      mime.decode_web_page_lossy(contents, format.in_charset(guess_charset(contents)))
    } else {
      mime.decode_web_page_lossy(contents, content_type)
    }
  }
}

// A page that names no charset and isn't valid UTF-8 is either damaged UTF-8, or else TIS-620.
fn guess_charset(contents: [u8]) -> Str {
  // In UTF-8, each of U+0E00 to U+0E7F is E0 and then two more bytes.
  var thai_bytes = 0, rest = contents
  while rest.cut(0xe0).1 is some(after) {
    if after is [0xb8 | 0xb9, 0x80..=0xbf, ..] { thai_bytes += 3 }
    rest = after
  }

  if thai_bytes * 2 > contents.count(byte => byte > 127) { "utf-8" } else { "windows-874" }
}

fn Format.in_charset(self, label: Str) -> Text { "{@content_type}; charset={label}" }

// The addresses in a page as they're written.
type Found {
  addresses: List<Text> = [],
  include_positions: Set<Int> = Set(),  // which of those are includes
  base: Text? = none,                   // that of the first `<base>` outside a template
  open_templates: Int = 0,
  style: Text? = none,  // the text so far of a `<style>` that's open
}

fn scan(text: Str, format: Format) -> Found {
  var found = Found {}
  match format {
    :html => for token in html.tokenizer(text) { found.add_token(token, is_xml: false) }
    :shtml => found.add_with_includes(text)
    :xhtml | :svg => for token in XmlTokens(text) { found.add_token(token, is_xml: true) }
    :css => found.addresses = css.addresses(text).map(address => address.text)
  }

  found.end_style()
  found
}

// Keeps the includes in the page's order, among its other addresses.
fn Found.add_with_includes(edit self, text: Str) {
  var tokenizer = html.tokenizer(text)
  for include in includes.find_in(text) {
    while tokenizer.position < include.at and tokenizer.next() is some(token) {
      @add_token(token, is_xml: false)
    }

    @include_positions.add(@addresses.size)
    @addresses.push(include.address)
  }

  for token in take tokenizer { @add_token(token, is_xml: false) }
}

fn Found.add_token(edit self, token: html.Token, is_xml: Bool) {
  match token {
    :start(tag) => {
      @end_style()
      @add_tag(tag)
      is_empty = tag.is_self_closing and (tag.foreign or is_xml)
      if tag.name == "style" and not is_empty { @style = "" }
      if tag.name == "template" and not is_empty { @open_templates += 1 }
    }
    :text(text) => if edit @style is some(style) { style.add(text) }
    :end(name) => {
      @end_style()
      if name == "template" and @open_templates > 0 { @open_templates -= 1 }
    }
    :comment(_) => {}
  }
}

fn Found.end_style(edit self) {
  if @style.take() is some(style) {
    @addresses.append(css.addresses(style).map(address => address.text))
  }
}

fn Found.add_tag(edit self, tag: html.Tag) {
  if tag.name == "base" {
    if @base is none and @open_templates == 0 { @base = tag.get("href") }
    return
  }

  for (attribute, value) in tag.attributes {
    match attribute {
      "href" | "xlink:href" | "src" | "poster" | "background" => @addresses.push(value)
      "data" if tag.name == "object" => @addresses.push(value)
      "srcset" | "imagesrcset" => @addresses.append(srcset_addresses(value))
      "style" => @addresses.append(css.addresses(value).map(address => address.text))
      "content" if is_refresh(tag) => @addresses.push(refresh_address(value))
      else => {}
    }
  }
}

const spaces = ascii_set(" \t\r\n")
const srcset_separators = ascii_set(" \t\r\n,")
const delay_digits = ascii_set("0123456789.")

// Reads a list such as "a.png 1x, b.png 2x". An address may have commas inside it.
fn srcset_addresses(srcset: Str) -> List<Text> {
  var addresses = List<Text>(), rest = srcset.trim_chars(srcset_separators)
  while not rest.is_empty() {
    word = rest[..rest.bytes.find_in(spaces) else rest.size]
    addresses.push(word.trim_chars(srcset_separators))
    rest = rest[word.size..]
    if not word.ends_with(",") { rest = rest.cut(',').1 else "" }
    rest = rest.trim_chars(srcset_separators)
  }

  addresses
}

fn is_refresh(tag: html.Tag) -> Bool {
  tag.name == "meta" and tag.get("http-equiv")?.lower_ascii() == "refresh"
}

// Reads a redirect such as "5; url='new.html'". The address is empty if the page only reloads, or
// if browsers ignore the redirect because it doesn't begin with a delay.
fn refresh_address(content: Str) -> Str {
  trimmed = content.trim()
  delay_size = trimmed.bytes.skip(0, delay_digits)
  if delay_size == 0 { return "" }

  after_delay = trimmed[delay_size..]
  var address = after_delay.trim()
  if address.get(0) is some(';' | ',') { address = address[1..].trim() }
  if address.size == after_delay.size { return "" }  // Nothing separates it from the delay.

  if address.cut('=') is (key, some(value)) and key.trim().equals_no_case_ascii("url") {
    address = value.trim()
  }

  if address.strip_prefix("'") is some(quoted) { return quoted.cut('\'').0 }
  if address.strip_prefix("\"") is some(quoted) { return quoted.cut('"').0 }
  address
}
