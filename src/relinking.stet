// Rewrites a page's addresses, so that each leads to the same file once some files have moved.
import ./excerpts { Span }
import ./formats { Format }
import ./links { Link, is_served }
import ./names { Name }
import ./pages { Page }

// A site's files before and after a move, and the new name of each that moves.
pub type Renaming {
  before: Set<Name>,
  pub readonly after: Set<Name>,
  pub readonly new_names: Map<Name, Name>,
}

// `forwarded` are the old names that forwarding pages will have. One of those can answer a link to
// its folder, ahead of the file that the link should lead to.
pub fn Renaming.new(
  take before: Set<Name>,
  take new_names: Map<Name, Name>,
  forwarded: Set<Name> = Set(),
) -> Renaming {
  claim identical(result.before, before) and identical(result.new_names, new_names)
  claim every file: Name {
    result.after.has(file)
      == ((before.has(file) and not new_names.has(file))
        or new_names.values().has(file)
        or forwarded.has(file))
  }

  var after = before.difference(Set.of(new_names.keys())).union(Set.of(new_names.values()))
  after.add_all(forwarded)
  Renaming { before, after, new_names }
}

pub fn Renaming.final_name(self, file: Name) -> Name { @new_names.get(file) else file }

// Returns the file that a link leads to now, by the name that it will have.
fn Renaming.goal_of(self, link: Link?) -> Name? { @final_name(try (try link).answer(@before)) }

// Returns what a working link becomes if it's rewritten.
fn Renaming.rewritten(self, link: Link) -> Link {
  goal = @goal_of(link) else panic("only a working link is rewritten")
  folder = Link { path: names.parent(goal), is_folder: true }
  names_a_file = @before.has(link.path)
  if not names_a_file and folder.answer(@after) == goal { folder } else { Link { path: goal } }
}

// A page as it will be, and the link of each of its addresses, as `Page.links` gives them.
pub data Relinked {
  contents: List<u8>,
  is_edited: Bool,
  old_links: List<Link?>,
  new_links: List<Link?>,
}

// These links need rewriting, and can't have it.
pub data Stuck { links: List<Link> }

// Escaping Thai paths can tip the guess at a page's charset, so that its other Thai paths are
// misread. Once a second pass has escaped those too, none depends on the guess.
const most_passes = 2

// Returns the page only once it has been read as it will be, and each working link is still right.
pub fn relink(
  name: Name,
  format: Format,
  contents: [u8],
  hosts: [Text],
  renaming: Renaming,
) -> Relinked {
  claim if succeeds {
    result.old_links == Page(name, format, contents, hosts).links()
      and result.new_links
        == Page(renaming.final_name(name), format, result.contents, hosts).links()
      and links_follow(result.old_links, result.new_links, renaming)
  }

  claim if succeeds and not result.is_edited { result.contents == contents }

  var page = Page(name, format, contents, hosts)
  old_links = page.links()
  var relinked = Relinked { contents, is_edited: false, old_links, new_links: old_links }
  final_name = renaming.final_name(name)
  if final_name != name {
    page = Page(final_name, format, contents, hosts)
    relinked.new_links = page.links()
  }

  var passes = 0
  loop {
    strays = find_strays(relinked, renaming)
    if strays.is_empty() { return relinked }
    if passes == most_passes { fail relinked.stuck_at(strays) }

    relinked.contents = rewrite(page, relinked, strays, renaming)
    relinked.is_edited = true
    page = Page(final_name, format, relinked.contents, hosts)
    if page.addresses.size != old_links.size { fail relinked.stuck_at(strays) }
    relinked.new_links = page.links()
    passes += 1
  }
}

// Whether each link that works now will lead to the same file, under that file's final name.
spec fn links_follow(old_links: [Link?], new_links: [Link?], renaming: Renaming) -> Bool {
  every position in 0..old_links.size {
    follows(old_links[position], new_links.get(position) else none, renaming)
  }
}

spec fn follows(old_link: Link?, new_link: Link?, renaming: Renaming) -> Bool {
  every file: Name {
    if old_link is some(link) and is_served(file, link, renaming.before) {
      new_link is some(moved)
        and is_served(renaming.new_names.get(file) else file, moved, renaming.after)
    }
  }
}

// Returns the positions of the links that work now, and wouldn't lead to the same file.
fn find_strays(relinked: Relinked, renaming: Renaming) -> List<Int> {
  claim if result.is_empty() {
    links_follow(relinked.old_links, relinked.new_links, renaming)
  }

  var strays = List<Int>()
  for position, link in relinked.old_links {
    goal = renaming.goal_of(link) else continue
    if relinked.new_links[position]?.answer(renaming.after) != goal { strays.push(position) }
  }

  strays
}

fn Relinked.stuck_at(self, positions: [Int]) -> Stuck {
  Stuck { links: links.distinct(positions.map(position => @old_links[position])) }
}

data Edit { span: Span, text: Text }

fn rewrite(page: Page, relinked: Relinked, strays: [Int], renaming: Renaming) -> List<u8> {
  paths = page.find_paths(strays, relinked.contents) else fail relinked.stuck_at(strays)

  // A link whose host has come to be misread can't be mended by its path.
  fixed = strays.filter(position => {
    page.addresses[position].kind is :file_include or relinked.new_links[position] is none
  })

  if not fixed.is_empty() { fail relinked.stuck_at(fixed) }

  var edits = List<Edit>()
  for number, position in strays {
    address = page.addresses[position]
    link = renaming.rewritten(relinked.old_links[position] else panic("it's a working link"))
    path = page.base_for(address.kind).path_to(link, address.excerpt.text)
    for piece, span in paths[number] {
      edits.push(Edit { span, text: if piece == 0 { path } else { "" } })
    }
  }

  apply(edits, relinked.contents)
}

fn apply(take edits: List<Edit>, contents: [u8]) -> List<u8> {
  edits.sort_by(change => change.span.start)
  var edited = List<u8>(), at = 0
  for change in edits {
    edited.extend(contents.slice(at, change.span.start) else panic("no two paths overlap"))
    edited.extend(change.text)
    at = change.span.end
  }

  edited.extend(contents[at..])
  edited
}
