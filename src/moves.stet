// Turns a move into a bundle: the files under their new names, the pages whose links change, and
// the old names to withdraw, or to replace with forwarding pages.
import ./bundle { Bundle, Source }
import ./changes { Change, Pages }
import ./forwarding
import ./links
import ./locks { Needs }
import ./names { Name }
import ./origins { Origins }
import ./pages
import ./relinking { Renaming, Stuck }
import ./site { Site }

// Neither name is the site's top, and neither is the other or inside it.
pub type Move { from: Name, to: Name, forwards: Bool }

pub table Mistake | message: Str {
  overlapping     | "the two names can't be the same, or inside each other"
  other_format    | "the new extension would change how this file's links are read"
}

pub data InvalidMove { subject: Name, mistake: Mistake }

pub fn Move.new(from_line: Str, to_line: Str, forwards: Bool) -> Move {
  (from, to) = (bundle.publishable_name(from_line), bundle.publishable_name(to_line))
  if from == to or names.folders_above(to).has(from) or names.folders_above(from).has(to) {
    fail InvalidMove { subject: from, mistake: :overlapping }
  }

  Move { from, to, forwards }
}

pub fn Move.new_name(self, name: Str) -> Name { "{@to}{name[@from.size..]}" }

// Every change to a file shares the locks on its folders, so these keep the moving files still.
pub fn Move.first_needs(self) -> Needs {
  from = Set.of([@from])
  Needs { exclusive: from, shared: locks.folders_of(from) }
}

pub table Obstacle | message: Str {
  nothing_to_move  | "there's no such file to move"
  taken            | "something is already there"
  not_plain        | "only plain files can be moved"
}

// `stuck` has the links that need rewriting and can't have it.
pub data Refusal { stuck: Pages = Map(), obstacles: Map<Name, Obstacle> = Map() }

// What a move would do to the site as it was read, which can be trusted only under `needs`.
pub data Proposal {
  bundle: Bundle,
  needs: Needs,
  refusal: Refusal?,
  moved: List<Name>,      // by their old names
  updated: List<Name>,    // the pages whose links change, by their final names
  forwarded: List<Name>,  // the old names that get forwarding pages
}

pub fn Move.propose(self, site: Site) -> Proposal {
  // With the option, an HTML page's old name stays on the site. All other old names are withdrawn.
  claim if succeeds {
    every name in result.moved {
      if @forwards and forwarding.can_forward(name) {
        result.bundle.change.added.has(name) and not result.bundle.change.removed.has(name)
      } else {
        result.bundle.change.removed.has(name)
      }
    }
  }

  var refusal = Refusal {}
  new_names = @find_files(site, edit refusal.obstacles)
  find_taken(site, new_names.values(), edit refusal.obstacles)

  moved = new_names.keys()
  forwarded = moved.filter(name => @forwards and forwarding.can_forward(name))
  var edits = Edits {}
  if not new_names.is_empty() {
    files = site.list_files()
    renaming = Renaming(Set.of(files), new_names, Set.of(forwarded))
    for from, to in new_names {
      invariant every name, _ in new_names { _rest.has(name) or edits.change.removed.has(name) }

      edits.add_move(from, to)
    }

    for file in files {
      invariant every name in moved { edits.change.removed.has(name) }

      edits.relink(site, file, renaming) catch Stuck(stuck) { refusal.stuck[file] = stuck.links }
    }
  }

  updated = edits.updated
  for at, name in forwarded {
    invariant every done in forwarded[..at] { edits.change.added.has(done) }
    invariant every file in moved { edits.change.removed.has(file) != forwarded[..at].has(file) }

    edits.forward(name, @new_name(name))
  }

  // If another run could make one of the new folders, it would choose that folder's permissions.
  origins = @origins(site, moved, forwarded)
  var needs = locks.for_change(edits.change, edits.replaced)
  needs.exclusive.add(@from)
  needs.exclusive.extend(origins.folders.keys())

  is_refused = not refusal.stuck.is_empty() or not refusal.obstacles.is_empty()
  Proposal {
    moved,
    updated,
    forwarded,
    bundle: Bundle(site.folder, edits.change, edits.sources, origins),
    needs,
    refusal: if is_refused { refusal } else { none },
  }
}

// Returns the new name of each plain file at or below `from`.
fn Move.find_files(self, site: Site, edit obstacles: Map<Name, Obstacle>) -> Map<Name, Name> {
  found = site.files_at(@from)
  if found.is_empty() { obstacles[@from] = :nothing_to_move }
  var new_names = Map<Name, Name>()
  for name, kind in found {
    if kind is :file { new_names[name] = @new_name(name) } else { obstacles[name] = :not_plain }
  }

  if new_names.has(@from) and not pages.are_read_alike(@from, @to) {
    fail InvalidMove { subject: @from, mistake: :other_format }
  }

  new_names
}

fn Move.origins(self, site: Site, files: [Name], forwarded: [Name]) -> Origins {
  // The others are above `from`, and aren't moving.
  folders = locks.folders_of(Set.of(files)).keys().filter(folder => folder.size >= @from.size)
  to_make = folders.sorted().filter(folder => site.kind_of(@new_name(folder)) is none)
  Origins {
    files: Map.of(files, name => (@new_name(name), name)),
    folders: Map.of(to_make, name => (@new_name(name), name)),
    forwarding_pages: Set.of(forwarded),
  }
}

fn find_taken(site: Site, files: [Name], edit obstacles: Map<Name, Obstacle>) {
  for name in files {
    if site.kind_of(name) is not none { obstacles[name] = :taken }
  }

  for name in locks.folders_of(Set.of(files)) {
    if site.kind_of(name) is not none | some(:folder) { obstacles[name] = :taken }
  }
}

// `replaced` has the present links of the pages that change, and `updated` those with new ones.
type Edits {
  change: Change = Change {},
  replaced: Pages = Map(),
  sources: Map<Name, Source> = Map(),
  updated: List<Name> = [],
}

fn Edits.add_move(edit self, from: Name, to: Name) {
  @change.removed.add(from)
  @change.added[to] = []
  @sources[to] = :file(from)
}

// Replaces a moved page instead of withdrawing it. The forwarding page is read and judged like any.
fn Edits.forward(edit self, from: Name, to: Name) {
  page = forwarding.page_for(to)
  _ = @change.removed.swap_remove(from)
  @change.added[from] = pages.links_in(from, :html, page, [])
  @sources[from] = :bytes(page)
}

fn Edits.relink(edit self, site: Site, file: Name, renaming: Renaming) {
  format = pages.format_of(file) else return
  contents = site.read_page(file) else return
  page = relinking.relink(file, format, contents, site.hosts, renaming)
  if not page.is_edited and not renaming.new_names.has(file) { return }

  // All links in a bundle's pages must work, so those that stay broken are left out of it.
  final_name = renaming.final_name(file)
  @change.added[final_name] =
    links.distinct(page.new_links).filter(link => link.answer(renaming.after) is not none)
  @replaced[file] = links.distinct(page.old_links)
  if page.is_edited {
    @sources[final_name] = :bytes(page.contents)
    @updated.push(final_name)
  }
}
