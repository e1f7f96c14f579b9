import ./links { Link }
import ./samples { pages_of }

test "targets go in first and come out last" {
  pages = pages_of("home:news news/index.html:form form")
  existing = Set.of(pages_of(each("", "home form")).keys())
  expect targets_first(pages, existing) == ["form", "news/index.html", "home"]
  expect targets_last(pages) == ["home", "news/index.html", "form"]
}

test "a new page that links back to a replaced one still goes first" {
  pages = pages_of(each("home:news news:home", "news:home home:news"))
  expect targets_first(pages, Set.of(pages_of("home").keys())) == ["news", "home"]
}

type File = a | b | c | d | e

fn reaches(edges: [(File, File)], from: File, to: File) -> Bool {
  var reached = Set.of([from])
  for _ in File.all {
    for (page, target) in edges {
      if reached.has(page) { reached.add(target) }
    }
  }

  reached.has(to)
}

test "a page precedes a missing target only in a circle of new pages" (
  edges: List<(File, File)>,
  existing: List<File>,
) {
  var pages = pages_of("a b c d e")
  for (page, target) in edges {
    pages.get_or_insert(page.name, []).push(Link { path: target.name })
  }

  ordered = targets_first(pages, Set.of(existing.map(file => "{file.name}")))
  expect ordered.sorted() == pages.keys()

  among_new = edges.filter(((page, target)) => not existing.has(page) and not existing.has(target))
  for (page, target) in edges {
    position = ordered.find(page.name) else panic("every file is listed")
    if not ordered[position + 1..].has(target.name) { continue }
    expect reaches(edges, target, page)
    expect existing.has(target) or reaches(among_new, target, page)
  }
}
