// Reads the published site. Nothing is cached, so pages that were put there by hand count too.
import io
import system { FileKind }
import unix { FileInfo }
import ./changes { Change, Pages, Snapshot }
import ./links { Link }
import ./names { Name }
import ./pages

// Lists the site's own host names, one to a line.
const hosts_file: Text = "{names.state_folder}/hosts"

pub type Site { path: Path, pub readonly folder: io.Folder, pub readonly hosts: List<Text> }

pub fn Site.open(path: Path) -> Site {
  folder = io.Folder.open_to_edit(path)
  listed = folder.read_text(hosts_file) catch io.Error { reason: :missing, .. } { "" }
  hosts = listed.trim_prefix("\u{feff}")
    .words()
    .map(
      word => links.host_of(word.trim_prefix("https://").trim_prefix("http://").trim_suffix("/"))
    )
  Site { path, folder, hosts }
}

// Returns the pages that have broken links, each with those links.
pub fn Site.broken_pages(self) -> Pages {
  files = @list_files()
  listing = Snapshot { files: Set.of(files) }
  @find_links(files, link => not changes.works(listing, link))
}

// Returns the files that the change replaces or removes, with the links that they have now.
pub fn Site.replaced_by(self, change: Change) -> Pages {
  var replaced: Pages = Map()
  for name in change.files() {
    if @has_file(name) { replaced[name] = @links_of(name) }
  }

  replaced
}

// Returns the part of the site that decides whether the change breaks a link. Other bundles may be
// at work meanwhile, but the change's locks keep them away from this part.
pub fn Site.survey(self, change: Change) -> Snapshot {
  referrers = @links_to_removed(change)
  targets = changes.targets_of(change.added).union(changes.targets_of(referrers))
  Snapshot { files: Set.of(targets.keys().filter(name => @has_file(name))), pages: referrers }
}

fn Site.links_to_removed(self, change: Change) -> Pages {
  if change.removed.is_empty() { return Map() }
  others = @list_files().filter(file => not change.touches(file))
  @find_links(others, link => link.targets().any(file => change.removed.has(file)))
}

fn Site.has_file(self, name: Str) -> Bool { @kind_of(name) is some(:file) }

// Returns none if the site has nothing there, as when the name is too long for the disk, or lies
// behind a symbolic link.
pub fn Site.kind_of(self, name: Str) -> FileKind? {
  if names.is_reserved(name) { return none }
  stat = @folder.stat(name) catch io.Error { reason: :invalid | :link, .. } { none }
  stat?.kind
}

// Fails unless this user could make the folder if it's missing, and move drafts into it.
pub fn Site.check_writable(self, folder: Str) {
  var nearest = folder
  while not nearest.is_empty() and not @folder.exists(nearest) { nearest = names.parent(nearest) }
  if @folder.stat(nearest)?.device != @folder.stat()?.device {
    fail @folder.error(nearest, :cross_device)
  }

  // The site's top is the one name that isn't inside it.
  path = @path.inside(nearest) else @path
  if FileInfo.check_access(path, :write) is :failed(reason) { fail @folder.error(nearest, reason) }
}

fn Site.list_files(self) -> List<Name> {
  entries = @folder.walk(enter: name => not names.is_reserved(name))
  entries.filter(entry => entry.stat.kind is :file).map(entry => entry.name)
}

// Returns the wanted links in these files, leaving out the files that have none.
fn Site.find_links(self, files: [Name], is_wanted: fn(Link) -> Bool) -> Pages {
  var found: Pages = Map()
  for file in files {
    wanted = @links_of(file).filter(is_wanted)
    if not wanted.is_empty() { found[file] = wanted }
  }

  found
}

fn Site.links_of(self, file: Name) -> List<Link> {
  format = pages.format_of(file) else return []

  // An unrelated bundle may have withdrawn the page since it was listed.
  contents = @folder.read(file) catch io.Error { reason: :missing, .. } { return [] }
  pages.links_in(file, format, contents, @hosts)
}
