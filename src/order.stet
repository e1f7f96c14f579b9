// The order in which files go in and come out, so that visitors meet no broken link meanwhile.
import graph
import ./changes { Pages }
import ./names { Name }

// Puts each file after those that it links to. That can't be done within a circle of links, so
// there it goes by the links to files that aren't in `existing`, which are the ones that can break.
pub fn targets_first(pages: Pages, existing: Set<Name>) -> List<Name> {
  claim every file: Name { result.has(file) == pages.has(file) }

  var ordered = List<Name>()
  for circle in circles(pages, pages.keys()) {
    new_files = circle.filter(file => not existing.has(file))
    for inner in circles(pages, new_files) { ordered.extend(inner) }
    ordered.append(circle.filter(file => existing.has(file)))
  }

  // The graph library makes no claim about its groups, and a file left out would break its links.
  if Set.of(ordered) != Set.of(pages.keys()) { panic("each file is in a circle") }
  ordered
}

pub fn targets_last(pages: Pages) -> List<Name> {
  claim every file: Name { result.has(file) == pages.has(file) }

  targets_first(pages, Set()).reversed()
}

// Groups the files that can reach each other, with each group after those that it links to.
fn circles(pages: Pages, files: [Name]) -> List<List<Name>> {
  var positions = Map<Name, Int>(), edges = List<(Int, Int)>()
  for position, file in files { positions[file] = position }
  for source, file in files {
    page_links = pages.get(file) else panic("each file is one of the pages")
    for link in page_links {
      for target in link.targets() {
        if positions.get(target) is some(position) { edges.push((source, position)) }
      }
    }
  }

  groups = graph.strongly_connected_components(positions.values(), edges)
  groups.map(group => group.map(position => files[position]))
}
