// Turns a move into a bundle: the files under their new names, the pages whose links change, and
// the old names to withdraw, or to replace with forwarding pages.
import ./bundle { Bundle, Source }
import ./changes { Change, Pages }
import ./formats
import ./forwarding
import ./links
import ./locks { Needs }
import ./names { Name }
import ./origins { Origins }
import ./pages
import ./refusals { Obstacle, Refusal }
import ./relinking { Renaming, Stuck }
import ./site { Site }

// Neither name is the site's top, and neither is the other or inside it.
pub type Move { from: Name, to: Name, forwards: Bool }

pub table Mistake | message: Str {
  overlapping     | "the two names can't be the same, or inside each other"
  other_format    | "the new extension would change how this file's links are read"
}

pub data InvalidMove { subject: Name, mistake: Mistake }

pub fn Move.new(from_line: Str, to_line: Str, forwards: Bool) -> Move {
  (from, to) = (bundle.publishable_name(from_line), bundle.publishable_name(to_line))
  if from == to or names.folders_above(to).has(from) or names.folders_above(from).has(to) {
    fail InvalidMove { subject: from, mistake: :overlapping }
  }

  Move { from, to, forwards }
}

pub fn Move.new_name(self, name: Str) -> Name { "{@to}{name[@from.size..]}" }

// Every change to a file shares the locks on its folders, so these keep the moving files still.
pub fn Move.first_needs(self) -> Needs {
  from = Set.of([@from])
  Needs { exclusive: from, shared: names.folders_of(from) }
}

// What a move would do to the site as it was read, which can be trusted only under `needs`.
pub data Proposal {
  bundle: Bundle,
  needs: Needs,
  refusal: Refusal?,
  moved: List<Name>,      // by their old names
  updated: List<Name>,    // the pages whose links change, by their final names
  forwarded: List<Name>,  // the old names that get forwarding pages
}

pub fn Move.propose(self, site: Site) -> Proposal {
  // With the option, an HTML page's old name stays on the site. All other old names are withdrawn.
  claim if succeeds {
    every name in result.moved {
      if @forwards and forwarding.can_forward(name) {
        result.bundle.change.added.has(name) and not result.bundle.change.removed.has(name)
      } else {
        result.bundle.change.removed.has(name)
      }
    }
  }

  var obstacles = Map<Name, Obstacle>()
  new_names = @find_files(site, edit obstacles)
  find_taken(site, new_names.values(), edit obstacles)
  moved = new_names.keys()
  forwarded = moved.filter(name => @forwards and forwarding.can_forward(name))

  var edits = Edits(new_names)
  edits.relink_site(site, new_names, forwarded)
  edits.add_forwarding_pages(self, forwarded)

  change = Change { added: edits.added, removed: names_to_withdraw(moved, forwarded) }
  origins = @origins(site, moved, forwarded)
  Proposal {
    needs: @needs_for(change, edits.replaced, origins),
    bundle: Bundle(site.folder, change, edits.sources, origins),
    refusal: refusals.for_reasons(:move, edits.stuck, obstacles),
    moved,
    updated: edits.updated,
    forwarded,
  }
}

// Returns the new name of each plain file at or below `from`.
fn Move.find_files(self, site: Site, edit obstacles: Map<Name, Obstacle>) -> Map<Name, Name> {
  found = site.files_at(@from)
  if found.is_empty() { obstacles[@from] = :nothing_to_move }
  var new_names = Map<Name, Name>()
  for name, kind in found {
    if kind is :file { new_names[name] = @new_name(name) } else { obstacles[name] = :not_plain }
  }

  if new_names.has(@from) and not formats.are_read_alike(@from, @to) {
    fail InvalidMove { subject: @from, mistake: :other_format }
  }

  new_names
}

fn find_taken(site: Site, files: [Name], edit obstacles: Map<Name, Obstacle>) {
  for name in files {
    if site.kind_of(name) is not none { obstacles[name] = :taken }
  }

  for name in names.folders_of(Set.of(files)) {
    if site.kind_of(name) is not none | some(:folder) { obstacles[name] = :taken }
  }
}

// If several of these can't be withdrawn, their order decides which one the error names.
fn names_to_withdraw(moved: [Name], forwarded: [Name]) -> Set<Name> {
  claim every name: Name {
    result.has(name) == (moved.has(name) and not forwarded.has(name))
  }

  var withdrawn = Set.of(moved)
  for name in forwarded { _ = withdrawn.swap_remove(name) }
  withdrawn
}

fn Move.origins(self, site: Site, files: [Name], forwarded: [Name]) -> Origins {
  // The others are above `from`, and aren't moving.
  folders = names.folders_of(Set.of(files)).keys().filter(folder => folder.size >= @from.size)
  to_make = folders.sorted().filter(folder => site.kind_of(@new_name(folder)) is none)
  Origins {
    files: Map.of(files, name => (@new_name(name), name)),
    folders: Map.of(to_make, name => (@new_name(name), name)),
    forwarding_pages: Set.of(forwarded),
  }
}

fn Move.needs_for(self, change: Change, replaced: Pages, origins: Origins) -> Needs {
  var needs = locks.for_change(change, replaced)
  needs.exclusive.add(@from)

  // If another run could make one of the new folders, it would choose that folder's permissions.
  needs.exclusive.extend(origins.folders.keys())
  needs
}

// The files that a move writes.
type Edits {
  added: Pages = Map(),
  sources: Map<Name, Source> = Map(),
  replaced: Pages = Map(),  // the present links of the pages that move or change
  updated: List<Name> = [],
  stuck: Pages = Map(),
}

// Begins with a plain copy of each file under its new name.
fn Edits.new(new_names: Map<Name, Name>) -> Edits {
  var edits = Edits {}
  for from, to in new_names {
    edits.added[to] = []
    edits.sources[to] = :file(from)
  }

  edits
}

fn Edits.relink_site(edit self, site: Site, new_names: Map<Name, Name>, forwarded: [Name]) {
  if new_names.is_empty() { return }
  files = site.list_files()
  renaming = Renaming(Set.of(files), new_names, Set.of(forwarded))
  for file in files {
    @relink(site, file, renaming) catch Stuck(stuck) { @stuck[file] = stuck.links }
  }
}

fn Edits.relink(edit self, site: Site, file: Name, renaming: Renaming) {
  format = formats.format_of(file) else return
  contents = site.read_page(file) else return
  page = relinking.relink(file, format, contents, site.hosts, renaming)
  if not page.is_edited and not renaming.new_names.has(file) { return }

  // All links in a bundle's pages must work, so those that stay broken are left out of it.
  final_name = renaming.final_name(file)
  @added[final_name] =
    links.distinct(page.new_links).filter(link => link.answer(renaming.after) is not none)
  @replaced[file] = links.distinct(page.old_links)
  if page.is_edited {
    @sources[final_name] = :bytes(page.contents)
    @updated.push(final_name)
  }
}

// Each takes a moved page's old name, and is read and judged like any other page.
fn Edits.add_forwarding_pages(edit self, move: Move, forwarded: [Name]) {
  claim every name in forwarded { @added.has(name) }

  for name in forwarded {
    page = forwarding.page_for(move.new_name(name))
    @added[name] = pages.links_in(name, :html, page, [])
    @sources[name] = :bytes(page)
  }
}
