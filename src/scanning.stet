// Goes through a page's tags and styles, and finds its addresses as they're written.
import html
import ./css
import ./excerpts { Excerpt, Span }
import ./includes { Include }
import ./markup { Context }
import ./masking
import ./xml_tokens { XmlTokens }

pub data Found {
  addresses: List<Address> = [],
  bases: List<Text> = [],  // the address of each `<base>` outside a template
  styles: List<Style> = [],
}

// `excerpt` traces the address to the text of its container.
pub data Address { excerpt: Excerpt, kind: Kind = :link, container: Container }

pub type Kind = link | virtual_include | file_include

// What an address was read from: the page itself, an attribute, or one of the page's styles.
pub type Container = page | attribute(tag: Span, position: Int) | style(position: Int)

// A `<style>` element, and where its text tokens are.
pub data Style { context: Context, tokens: List<Span> = [] }

// Keeps the includes in the page's order, among its other addresses.
pub fn in_html(text: Str, take page_includes: List<Include>) -> Found {
  var scanner = Scanner {}, tokenizer = html.tokenizer(text)
  for include in take page_includes {
    scanner.add_tokens_before(include.at, edit tokenizer)
    kind: Kind = if include.is_file { :file_include } else { :virtual_include }
    scanner.found.addresses.push(Address { excerpt: include.address, kind, container: :page })
  }

  scanner.add_tokens_before(text.size, edit tokenizer)
  scanner.end_style()
  scanner.found
}

pub fn in_xml(text: Str) -> Found {
  var scanner = Scanner {}, tokens = XmlTokens(text)
  while tokens.next() is some(token) { scanner.add_token(token, tokens.written, is_xml: true) }
  scanner.end_style()
  scanner.found
}

pub fn in_css(text: Str) -> Found {
  var scanner = Scanner {}
  scanner.add_all(css.addresses(text), :page)
  scanner.found
}

type Scanner {
  found: Found = Found {},
  open_templates: Int = 0,
  open_style: (Style, Text)? = none,  // a `<style>` that's open, and its text so far
}

fn Scanner.add_tokens_before(edit self, end: Int, edit tokenizer: html.Tokenizer) {
  while tokenizer.position < end {
    start = tokenizer.position
    token = tokenizer.next() else return
    @add_token(token, Span { start, end: tokenizer.position }, is_xml: false)
  }
}

fn Scanner.add_token(edit self, token: html.Token, written: Span, is_xml: Bool) {
  match token {
    :start(tag) => {
      @end_style()
      @add_tag(tag, written)
      is_empty = tag.is_self_closing and (tag.foreign or is_xml)
      if tag.name == "style" and not is_empty {
        context: Context = if is_xml { :xml_text } else if tag.foreign { :text } else { :raw_text }
        @open_style = (Style { context }, "")
      }

      if tag.name == "template" and not is_empty { @open_templates += 1 }
    }
    :text(text) => if edit @open_style is some((style, sheet)) {
      style.tokens.push(written)
      sheet.add(text)
    }
    :end(name) => {
      @end_style()
      if name == "template" and @open_templates > 0 { @open_templates -= 1 }
    }
    :comment(_) => {}
  }
}

fn Scanner.end_style(edit self) {
  (style, sheet) = @open_style.take() else return
  @add_all(css.addresses(sheet), :style(@found.styles.size))
  @found.styles.push(style)
}

fn Scanner.add_tag(edit self, tag: html.Tag, written: Span) {
  if tag.name == "base" {
    address = tag.get("href") else return
    if @open_templates == 0 { @found.bases.push(address) }
    return
  }

  for position, (attribute, value) in tag.attributes {
    container = Container.attribute(written, position)
    match attribute {
      "href" | "xlink:href" | "src" | "poster" | "background" => @add(Excerpt(value, 0), container)
      "data" if tag.name == "object" => @add(Excerpt(value, 0), container)
      "srcset" | "imagesrcset" => @add_all(masking.srcset_addresses(value), container)
      "style" => @add_all(css.addresses(value), container)
      "content" if is_refresh(tag) => @add(masking.refresh_address(value), container)
      else => {}
    }
  }
}

fn Scanner.add(edit self, take excerpt: Excerpt, container: Container) {
  @found.addresses.push(Address { excerpt, container })
}

fn Scanner.add_all(edit self, take addresses: List<Excerpt>, container: Container) {
  for address in take addresses { @add(address, container) }
}

fn is_refresh(tag: html.Tag) -> Bool {
  tag.name == "meta" and tag.get("http-equiv")?.lower_ascii() == "refresh"
}
