// Extracts the local links from a page. A page is any file that can hold links.
import ./charsets
import ./directives { Directive }
import ./excerpts { Excerpt, Span }
import ./formats { Format }
import ./includes
import ./links { Base, Link }
import ./markup
import ./masking
import ./scanning { Address, Container, Found, Kind, Style }

// Returns each of the page's local links once. `hosts` are the site's own host names.
pub fn links_in(page: Str, format: Format, contents: [u8], hosts: [Text]) -> List<Link> {
  links.distinct(Page(page, format, contents, hosts).links())
}

pub type Page {
  pub readonly addresses: List<Address>,
  text: Text,
  directives: List<Directive>,
  styles: List<Style>,
  own_place: Base,
  base: Base,
}

pub fn Page.new(name: Str, format: Format, contents: [u8], hosts: [Text]) -> Page {
  text = charsets.decode(contents, format)
  page_directives = if format is :server_parsed { directives.find_in(text) } else { [] }
  found = scan(text, format, page_directives)
  own_place = Base(name, hosts)
  base = if found.bases.first() is some(address) { own_place.moved_to(address) } else { own_place }
  Page {
    addresses: found.addresses,
    text,
    directives: page_directives,
    styles: found.styles,
    own_place,
    base,
  }
}

// Returns each address's link, or none if it isn't a local one.
pub fn Page.links(self) -> List<Link?> {
  @addresses.map(address => @base_for(address.kind).link(address.excerpt.text))
}

// The server resolves an include, and only browsers heed `<base>`.
pub fn Page.base_for(self, kind: Kind) -> read Base {
  if kind is :link { @base } else { @own_place }
}

// Returns where each of these local addresses has its path, in the bytes that the page was read
// from. A path has several pieces only if markup interrupts it, as a CDATA section can. Returns
// none if the page's charset doesn't allow that to be worked out.
pub fn Page.find_paths(self, positions: [Int], contents: [u8]) -> List<List<Span>>? {
  whole = try excerpts.of_decoded(@text, contents)
  masked = masking.mask(@text, @directives)
  var containers = Map<Container, Excerpt>(), paths = List<List<Span>>()
  for position in positions {
    address = @addresses[position]
    container =
      containers.get_or_insert_by(address.container, () => @trace(masked, address.container))
    path = address.excerpt.source_of(links.path_in(address.excerpt.text))
    paths.push(container.pieces_of(path).map(piece => whole.source_of(piece)))
  }

  paths
}

fn Page.trace(self, masked: Str, container: Container) -> Excerpt {
  match container {
    :page => Excerpt(@text, 0)
    :attribute(tag, position) => markup.attribute_value(masked, tag, position)
    :style(position) =>
      markup.element_text(masked, @styles[position].tokens, @styles[position].context)
  }
}

fn scan(text: Str, format: Format, page_directives: [Directive]) -> Found {
  match format {
    :html => scanning.in_html(text, [])
    :server_parsed => scan_masked(text, page_directives)
    :xhtml | :svg => scanning.in_xml(text)
    :css => scanning.in_css(text)
  }
}

// Leaves out the links and bases that the server fills in.
fn scan_masked(text: Str, page_directives: [Directive]) -> Found {
  if page_directives.is_empty() { return scanning.in_html(text, []) }
  masked = masking.mask(text, page_directives)
  var found = scanning.in_html(masked, includes.find_in(text, page_directives))
  found.addresses.retain(address => {
    address.kind is not :link or not masking.is_filled_in(address.excerpt.text)
  })

  found.bases.retain(address => not masking.is_filled_in(address))
  found
}
