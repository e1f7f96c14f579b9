// Reads the published site. Nothing is cached, so pages that were put there by hand count too.
import io
import system { FileKind }
import ./changes { Pages, Snapshot }
import ./links { Link }
import ./names { Name }
import ./pages

// Lists the site's own host names, one to a line.
const hosts_file: Text = "{names.state_folder}/hosts"

pub type Site { pub readonly folder: io.Folder, pub readonly hosts: List<Text> }

pub fn Site.open(path: Path) -> Site {
  folder = io.Folder.open_to_edit(path)
  listed = folder.read_text(hosts_file) catch io.Error { reason: :missing, .. } { "" }
  hosts = listed.trim_prefix("\u{feff}")
    .words()
    .map(
      word => links.host_of(word.trim_prefix("https://").trim_prefix("http://").trim_suffix("/"))
    )
  Site { folder, hosts }
}

// Returns the pages that have broken links, each with those links.
pub fn Site.broken_pages(self) -> Pages {
  files = @list_files()
  listing = Snapshot { files: Set.of(files) }
  @find_links(files, link => not changes.works(listing, link))
}

fn Site.list_files(self) -> List<Name> {
  entries = @folder.walk(enter: name => not names.is_reserved(name))
  entries.filter(entry => entry.stat.kind is :file).map(entry => entry.name)
}

// Returns the wanted links in these files, leaving out the files that have none.
fn Site.find_links(self, files: [Name], is_wanted: fn(Link) -> Bool) -> Pages {
  var found: Pages = Map()
  for file in files {
    wanted = @links_of(file).filter(is_wanted)
    if not wanted.is_empty() { found[file] = wanted }
  }

  found
}

fn Site.links_of(self, file: Name) -> List<Link> {
  format = pages.format_of(file) else return []

  // An unrelated bundle may have withdrawn the page since it was listed.
  contents = @folder.read(file) catch io.Error { reason: :missing, .. } { return [] }
  pages.links_in(file, format, contents, @hosts)
}
