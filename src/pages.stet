// Extracts the local links from a page. A page is any file that can hold links.
import html
import ./charsets
import ./css
import ./directives
import ./excerpts { Excerpt, Span }
import ./formats { Format }
import ./includes { Include }
import ./links { Base, Link }
import ./markup { Context }
import ./masking
import ./xml_tokens { XmlTokens }

// Returns each of the page's local links once. `hosts` are the site's own host names.
pub fn links_in(page: Str, format: Format, contents: [u8], hosts: [Text]) -> List<Link> {
  links.distinct(Page(page, format, contents, hosts).links())
}

pub type Page {
  pub readonly addresses: List<Address>,
  text: Text,
  directives: List<directives.Directive>,
  styles: List<Style>,
  own_place: Base,
  base: Base,
}

// `excerpt` traces the address to the text of its container.
pub type Address {
  pub readonly excerpt: Excerpt,
  pub readonly kind: Kind = :link,
  container: Container,
}

pub type Kind = link | virtual_include | file_include

// What an address was read from: the page itself, an attribute, or one of the page's styles.
type Container = page | attribute(tag: Span, position: Int) | style(position: Int)

// A `<style>` element, and where its text tokens are.
data Style { context: Context, tokens: List<Span> = [] }

pub fn Page.new(name: Str, format: Format, contents: [u8], hosts: [Text]) -> Page {
  text = charsets.decode(contents, format)
  found = scan(text, format)
  own_place = Base(name, hosts)
  base = if found.bases.first() is some(address) { own_place.moved_to(address) } else { own_place }
  Page {
    addresses: found.addresses,
    text,
    directives: found.directives,
    styles: found.styles,
    own_place,
    base,
  }
}

// Returns each address's link, or none if it isn't a local one.
pub fn Page.links(self) -> List<Link?> {
  @addresses.map(address => @base_for(address.kind).link(address.excerpt.text))
}

// The server resolves an include, and only browsers heed `<base>`.
pub fn Page.base_for(self, kind: Kind) -> read Base {
  if kind is :link { @base } else { @own_place }
}

// Returns where each of these local addresses has its path, in the bytes that the page was read
// from. A path has several pieces only if markup interrupts it, as a CDATA section can. Returns
// none if the page's charset doesn't allow that to be worked out.
pub fn Page.find_paths(self, positions: [Int], contents: [u8]) -> List<List<Span>>? {
  whole = try excerpts.of_decoded(@text, contents)
  masked = masking.mask(@text, @directives)
  var containers = Map<Container, Excerpt>(), paths = List<List<Span>>()
  for position in positions {
    address = @addresses[position]
    container =
      containers.get_or_insert_by(address.container, () => @trace(masked, address.container))
    path = address.excerpt.source_of(links.path_in(address.excerpt.text))
    paths.push(container.pieces_of(path).map(piece => whole.source_of(piece)))
  }

  paths
}

fn Page.trace(self, masked: Str, container: Container) -> Excerpt {
  match container {
    :page => Excerpt(@text, 0)
    :attribute(tag, position) => markup.attribute_value(masked, tag, position)
    :style(position) =>
      markup.element_text(masked, @styles[position].tokens, @styles[position].context)
  }
}

// The addresses in a page as they're written.
type Found {
  addresses: List<Address> = [],
  bases: List<Text> = [],  // those of each `<base>` outside a template
  directives: List<directives.Directive> = [],
  open_templates: Int = 0,
  styles: List<Style> = [],
  open_style: (Style, Text)? = none,  // a `<style>` that's open, and its text so far
}

fn scan(text: Str, format: Format) -> Found {
  var found = Found {}
  match format {
    :html => found.add_html(text, [])
    :server_parsed => {
      found.directives = directives.find_in(text)
      found.add_html(masking.mask(text, found.directives), includes.find_in(text, found.directives))
    }
    :xhtml | :svg => found.add_xml(text)
    :css => found.add_all(css.addresses(text), :page)
  }

  found.end_style()
  if not found.directives.is_empty() { found.drop_filled_in() }
  found
}

// An include's own address is read from its directive, and never has filler.
fn Found.drop_filled_in(edit self) {
  @addresses.retain(
    address => address.kind is not :link or not masking.is_filled_in(address.excerpt.text)
  )
  @bases.retain(address => not masking.is_filled_in(address))
}

// Keeps the includes in the page's order, among its other addresses.
fn Found.add_html(edit self, text: Str, take page_includes: List<Include>) {
  var tokenizer = html.tokenizer(text)
  for include in take page_includes {
    @add_tokens_before(include.at, edit tokenizer)
    kind: Kind = if include.is_file { :file_include } else { :virtual_include }
    @addresses.push(Address { excerpt: include.address, kind, container: :page })
  }

  @add_tokens_before(text.size, edit tokenizer)
}

fn Found.add_tokens_before(edit self, end: Int, edit tokenizer: html.Tokenizer) {
  while tokenizer.position < end {
    start = tokenizer.position
    token = tokenizer.next() else return
    @add_token(token, Span { start, end: tokenizer.position }, is_xml: false)
  }
}

fn Found.add_xml(edit self, text: Str) {
  var tokens = XmlTokens(text)
  while tokens.next() is some(token) { @add_token(token, tokens.written, is_xml: true) }
}

fn Found.add_token(edit self, token: html.Token, written: Span, is_xml: Bool) {
  match token {
    :start(tag) => {
      @end_style()
      @add_tag(tag, written)
      is_empty = tag.is_self_closing and (tag.foreign or is_xml)
      if tag.name == "style" and not is_empty {
        context: Context = if is_xml { :xml_text } else if tag.foreign { :text } else { :raw_text }
        @open_style = (Style { context }, "")
      }

      if tag.name == "template" and not is_empty { @open_templates += 1 }
    }
    :text(text) => if edit @open_style is some((style, sheet)) {
      style.tokens.push(written)
      sheet.add(text)
    }
    :end(name) => {
      @end_style()
      if name == "template" and @open_templates > 0 { @open_templates -= 1 }
    }
    :comment(_) => {}
  }
}

fn Found.end_style(edit self) {
  (style, sheet) = @open_style.take() else return
  @add_all(css.addresses(sheet), :style(@styles.size))
  @styles.push(style)
}

fn Found.add_tag(edit self, tag: html.Tag, written: Span) {
  if tag.name == "base" {
    address = tag.get("href") else return
    if @open_templates == 0 { @bases.push(address) }
    return
  }

  for position, (attribute, value) in tag.attributes {
    container = Container.attribute(written, position)
    match attribute {
      "href" | "xlink:href" | "src" | "poster" | "background" => @add(Excerpt(value, 0), container)
      "data" if tag.name == "object" => @add(Excerpt(value, 0), container)
      "srcset" | "imagesrcset" => @add_all(masking.srcset_addresses(value), container)
      "style" => @add_all(css.addresses(value), container)
      "content" if is_refresh(tag) => @add(masking.refresh_address(value), container)
      else => {}
    }
  }
}

fn Found.add(edit self, take excerpt: Excerpt, container: Container) {
  @addresses.push(Address { excerpt, container })
}

fn Found.add_all(edit self, take addresses: List<Excerpt>, container: Container) {
  for address in take addresses { @add(address, container) }
}

fn is_refresh(tag: html.Tag) -> Bool {
  tag.name == "meta" and tag.get("http-equiv")?.lower_ascii() == "refresh"
}
