// Reads the published site. Nothing is cached, so pages that were put there by hand count too.
import io
import system { FileKind }
import ./changes {
  Change, Pages, Snapshot, depends_on, endangers, has_link, is_referrer, judges_alike,
}
import ./formats
import ./links { Link }
import ./names { Name }
import ./nesting
import ./pages

// Lists the site's own host names, one to a line.
const hosts_file: Text = "{names.state_folder}/hosts"

// It keeps no Path, since the one that it was opened by may come to name another site.
pub type Site { pub readonly folder: io.Folder, pub readonly hosts: List<Text> }

pub fn Site.open(path: Path) -> Site {
  folder = io.Folder.open_to_edit(path)
  nesting.check_outermost(folder)
  listed = folder.read_text(hosts_file) catch io.Error { reason: :missing, .. } { "" }
  Site { folder, hosts: listed.trim_prefix("\u{feff}").words().map(listed_host) }
}

// An entry may be a whole address that was pasted from a browser.
fn listed_host(entry: Str) -> Text {
  links.host_of((entry.cut_text("://").1 else entry).cut('/').0)
}

// Returns the pages that have broken links, each with those links.
pub fn Site.broken_pages(self) -> Pages {
  files = @list_files()
  listing = Snapshot { files: Set.of(files) }
  var broken: Pages = Map()
  for file in files {
    dead = @links_of(file).filter(link => not changes.works(listing, link))
    if not dead.is_empty() { broken[file] = dead }
  }

  broken
}

// Returns the files that the change replaces or removes, with the links that they have now.
pub fn Site.replaced_by(self, change: Change) -> Pages {
  claim never uses files except [files.read]
  claim every whole: Snapshot {
    if succeeds and reads_agree(whole, change) { changes.are_replaced(result, whole, change) }
  }

  touched = change.files()
  var replaced: Pages = Map()
  for name in touched {
    invariant every whole: Snapshot {
      if files_agree(whole, change) {
        every file: Name {
          replaced.has(file)
            == (change.touches(file) and not _rest.has(file) and whole.files.has(file))
        }
      }
    }

    invariant every whole: Snapshot {
      if links_agree(whole, change) {
        every page: Name, link: Link {
          has_link(replaced, page, link)
            == (replaced.has(page) and has_link(whole.pages, page, link))
        }
      }
    }

    if @has_file(name) { replaced[name] = @links_of(name) }
  }

  replaced
}

// Returns the part of the site that decides whether the change breaks a link. Other bundles may be
// at work meanwhile, but the change's locks keep them away from this part.
pub fn Site.survey(self, change: Change) -> Snapshot {
  claim never uses files except [files.read]
  claim every whole: Snapshot {
    if succeeds and reads_agree(whole, change) { judges_alike(result, whole, change) }
  }

  referrers = @links_to_removed(change)
  targets = changes.targets_of(change.added).union(changes.targets_of(referrers))
  var files = Set<Name>()
  for name in targets {
    invariant every whole: Snapshot {
      if listings_agree(whole, change) and links_agree(whole, change) {
        changes.are_referrers(referrers, whole, change)
      }
    }

    invariant every file in files { targets.has(file) and not _rest.has(file) }
    invariant every whole: Snapshot {
      if files_agree(whole, change) {
        every file in targets {
          _rest.has(file)
            or not depends_on(change, file)
            or files.has(file) == whole.files.has(file)
        }
      }
    }

    if @has_file(name) { files.add(name) }
  }

  part = Snapshot { files, pages: referrers }
  prove every whole: Snapshot {
    if reads_agree(whole, change) { changes.is_deciding_part(part, whole, change) }
  }

  prove every whole: Snapshot {
    if changes.is_deciding_part(part, whole, change) { judges_alike(part, whole, change) }
  } by {
    changes.deciding_part_suffices(part, whole, change)
  }

  part
}

// Whether the reads so far agree with `whole` on what the change's locks guard. They may say
// anything of the rest, since other bundles are changing it.
pub spec fn reads_agree(whole: Snapshot, change: Change) -> Bool {
  listings_agree(whole, change) and links_agree(whole, change) and files_agree(whole, change)
}

spec fn listings_agree(whole: Snapshot, change: Change) -> Bool {
  every Site.list_files(_) returned files {
    every page: Name, link: Link {
      if is_referrer(whole, change, page, link) { files.has(page) }
    }
  }
}

spec fn links_agree(whole: Snapshot, change: Change) -> Bool {
  every Site.links_of(_, page) returned found {
    every link: Link {
      if change.touches(page) or endangers(change, link) {
        found.has(link) == has_link(whole.pages, page, link)
      }
    }
  }
}

spec fn files_agree(whole: Snapshot, change: Change) -> Bool {
  every Site.has_file(_, name) returned exists {
    if change.touches(name) or depends_on(change, name) { exists == whole.files.has(name) }
  }
}

fn Site.links_to_removed(self, change: Change) -> Pages {
  claim every whole: Snapshot {
    if succeeds and listings_agree(whole, change) and links_agree(whole, change) {
      changes.are_referrers(result, whole, change)
    }
  }

  if change.removed.is_empty() { return Map() }
  files = @list_files()
  var found: Pages = Map()
  for at, file in files {
    invariant every whole: Snapshot {
      if links_agree(whole, change) {
        every page: Name, link: Link {
          has_link(found, page, link)
            == (files[..at].has(page) and is_referrer(whole, change, page, link))
        }
      }
    }

    if change.touches(file) { continue }
    endangered = @links_of(file).filter(link => change.removes_target_of(link))
    if not endangered.is_empty() { found[file] = endangered }
  }

  found
}

pub fn Site.has_file(self, name: Str) -> Bool { @kind_of(name) is some(:file) }

// Returns none if the site has nothing there, as when the name is too long for the disk, or lies
// behind a symbolic link.
pub fn Site.kind_of(self, name: Str) -> FileKind? {
  if names.is_reserved(name) { return none }
  stat = @folder.stat(name) catch io.Error { reason: :invalid | :link, .. } { none }
  stat?.kind
}

// Returns all that's at or below this name, apart from folders.
pub fn Site.files_at(self, name: Name) -> Map<Name, FileKind> {
  kind = @kind_of(name) else return Map()
  if kind is not :folder { return Map.of_pairs([(name, kind)]) }
  entries = @folder.walk(name, _ => true).filter(entry => entry.stat.kind is not :folder)
  Map.of(entries, entry => (names.child(name, entry.name), entry.stat.kind))
}

pub fn Site.list_files(self) -> List<Name> {
  entries = @folder.walk(enter: name => not names.is_reserved(name))
  files = entries.filter(entry => entry.stat.kind is :file and not names.is_reserved(entry.name))
  files.map(entry => entry.name)
}

fn Site.links_of(self, file: Name) -> List<Link> {
  format = formats.format_of(file) else return []
  contents = @read_page(file) else return []
  pages.links_in(file, format, contents, @hosts)
}

// Since the page was listed, unrelated bundles may have withdrawn it, and made a folder there.
pub fn Site.read_page(self, file: Name) -> List<u8>? {
  @folder.read(file) catch io.Error { reason: :missing | :is_folder, .. } { none }
}
