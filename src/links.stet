// Turns the addresses that a page holds into links within the site.
import system
import url
import ./domains
import ./excerpts { Span }
import ./names { Name }

// Where a local link leads. `is_folder` means that its address ends in a slash.
pub data Link { path: Name, is_folder: Bool = false }

// The files that a web server looks for when it's asked for a folder.
const index_files: List<Text> = ["index.html", "index.htm", "index.shtml"]

// Returns the files that could answer this link. It works if any of them exists. A server redirects
// "news" to "news/", so a link without a slash can lead to an index too.
pub fn Link.targets(self) -> List<Name> {
  claim every file: Name { result.has(file) == can_answer(file, self) }

  var targets = index_files.map(file => names.child(@path, file))
  if not @is_folder { targets.push(@path) }
  targets
}

// Returns the file that this link leads to, in a site with these files.
pub fn Link.answer(self, files: Set<Name>) -> Name? {
  claim (result is not none) == any file: Name { can_answer(file, self) and files.has(file) }
  claim if result is some(file) { is_served(file, self, files) }

  if not @is_folder and files.has(@path) { return @path }
  for index in index_files {
    file = names.child(@path, index)
    if files.has(file) { return file }
  }

  none
}

// What a web server does, said without the code's helpers, since the other claims rest on this.
pub spec fn can_answer(file: Name, link: Link) -> Bool {
  path = link.path.bytes
  (file.bytes == path and not link.is_folder)
    or if path.is_empty() {
      file == "index.html" or file == "index.htm" or file == "index.shtml"
    } else {
      file.bytes == path + "/index.html".bytes
        or file.bytes == path + "/index.htm".bytes
        or file.bytes == path + "/index.shtml".bytes
    }
}

// Whether the file is there, and no other that could answer the link comes before it.
pub spec fn is_served(file: Name, link: Link, files: Set<Name>) -> Bool {
  files.has(file) and can_answer(file, link) and every other: Name {
    if files.has(other) and can_answer(other, link) { rank(file, link) <= rank(other, link) }
  }
}

// Of the files that could answer the link, a web server takes the one with the lowest rank.
spec fn rank(file: Name, link: Link) -> Int {
  folder = if link.path.is_empty() { link.path.bytes } else { link.path.bytes + "/".bytes }
  if file == link.path {
    0
  } else if file.bytes == folder + "index.html".bytes {
    1
  } else if file.bytes == folder + "index.htm".bytes {
    2
  } else {
    3
  }
}

pub fn Link.address(self) -> Text {
  slash = if @is_folder and not @path.is_empty() { "/" } else { "" }
  "/{names.to_url_path(@path)}{slash}"
}

// Returns each link once, and leaves out the addresses that aren't local.
pub fn distinct(found: [Link?]) -> List<Link> {
  var unique = Set<Link>()
  for link in found {
    if link is some(local) { unique.add(local) }
  }

  unique.keys()
}

// What a page's addresses are relative to. `path` is a URL's path, or none for another site.
// `hosts` are the site's own host names, as `host_of` spells them.
pub type Base { path: Text?, hosts: List<Text> }

pub fn Base.new(page: Str, hosts: [Text]) -> Base {
  Base { path: "/{names.to_url_path(page)}", hosts }
}

// Returns the base after a `<base href>` with this address.
pub fn Base.moved_to(take self, address: Str) -> Base {
  Base { path: @resolve(address), hosts: @hosts }
}

// Returns none for an address on another site, or one that's only a place in the page itself.
pub fn Base.link(self, address: Str) -> Link? {
  if address.is_blank() or address.trim().starts_with("#") { return none }
  path = try @resolve(address)
  Link { path: names.from_url_path(path), is_folder: names.is_folder_path(path) }
}

// Returns the path that a browser would ask this site for.
fn Base.resolve(self, address: Str) -> Text? {
  cleaned = clean(address)
  reference = try without_web_scheme(cleaned)
  if reference.starts_with("//") {
    (authority, path) = reference[reference.bytes.skip(0, "/")..].cut('/')
    if not @hosts.has(host_of(authority)) { return none }
    return url.remove_dot_segments("/{path else ""}")
  }

  base = try @path
  if reference.is_empty() { return base }
  if reference.starts_with("/") { return url.remove_dot_segments(reference) }
  url.remove_dot_segments("{names.parent(base)}/{reference}")
}

// Returns where the path is in a local link's address. It's empty if the address has none.
pub fn path_in(address: Str) -> Span {
  cleaned = clean(address)
  reference = without_web_scheme(cleaned) else panic("a local link has no other scheme")
  before_path = cleaned.size - reference.size + host_size(reference)
  var start = address.bytes.skip(0, padding)
  end = start + before_query(address).size
  for _ in 0..before_path { start = address.bytes.skip(start, line_breaks) + 1 }
  Span { start, end }
}

// Returns the size of the `//host` that a cleaned address begins with, or 0.
fn host_size(reference: Str) -> Int {
  if not reference.starts_with("//") { return 0 }
  slashes = reference.bytes.skip(0, "/")
  slashes + reference[slashes..].cut('/').0.size
}

const plain_in_path =
  ascii_set_where(c => c.is_letter() or c.is_digit() or c is '-' | '.' | '_' | '~' | '/')

pub fn escape_path(path: Str) -> Text { system.raw_name_bytes(path).percent_encode(plain_in_path) }

// Returns the path to put in a local link's address, so that it leads to `link`. One that starts
// from the site's top still will, and any other is the shortest from this base.
pub fn Base.path_to(self, link: Link, address: Str) -> Text {
  slash = if link.is_folder and not link.path.is_empty() { "/" } else { "" }
  target = "{link.path}{slash}"
  is_from_top = without_web_scheme(clean(address))?.starts_with("/") == true
  escape_path(if is_from_top { "/{target}" } else { @relative_path(target) })
}

// A browser goes up through the base as it's spelled, where a part may be empty or escaped.
fn Base.relative_path(self, target: Str) -> Text {
  base = @path else panic("a relative address is local only if its base is")
  var folder = names.parent(base), up = ""
  loop {
    if target.strip_prefix(names.child(names.from_url_path(folder), "")) is some(down) {
      return if up.is_empty() and down.is_empty() { "./" } else { "{up}{down}" }
    }

    folder = names.parent(folder)
    up.add("../")
  }
}

const line_breaks = ascii_set("\t\n\r")
const padding = ascii_set_where(c => c <= ' ')

// Drops the query and the fragment, and forgives what browsers do: spaces around an address, line
// breaks inside it, and backslashes.
fn clean(address: Str) -> Text {
  before_query(address).replace("\t", "").replace("\n", "").replace("\r", "").replace("\\", "/")
}

pub fn before_query(address: Str) -> Str { address.trim_chars(padding).cut('#').0.cut('?').0 }

// Removes "http:" or "https:". Returns none if the address has any other scheme.
fn without_web_scheme(address: Str) -> Str? {
  (scheme, some(rest)) = address.cut(':') else return address
  if not is_scheme(scheme) { return address }
  if scheme.lower_ascii() is "http" | "https" { rest } else { none }
}

fn is_scheme(word: Str) -> Bool {
  word.get(0) is some(first)
    and first.is_letter()
    and word.bytes.all(c => c.is_letter() or c.is_digit() or c is '+' | '-' | '.')
}

// Returns a host's one spelling: in lower-case ASCII, and without a user or a usual port.
pub fn host_of(authority: Str) -> Text {
  (before, after) = authority.cut_last('@')
  (written, port) = (after else before).lower_ascii().cut_last(':')
  host = domains.to_ascii(written.bytes.percent_decode_lenient().utf8_lossy())
  suffix = if port is some(number) and number is not "" | "80" | "443" { ":{number}" } else { "" }
  "{host.trim_suffix(".")}{suffix}"
}

// Returns the files that could answer a link in place of this one, as index.htm can for index.html.
pub fn stand_ins(file: Name) -> List<Name> {
  claim every other: Name { result.has(other) == can_stand_in(other, file) }

  of_folder = Link { path: names.parent(file) }.targets()
  own = Link { path: file }.targets()
  if of_folder.has(file) { own + of_folder } else { own }
}

pub spec fn can_stand_in(other: Name, file: Name) -> Bool {
  any link: Link { can_answer(file, link) and can_answer(other, link) }
}
