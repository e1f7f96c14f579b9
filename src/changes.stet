// The rule that accepts or refuses a change to the site.
import ./links { Link }
import ./names { Name }

// Files by name, each with links that it holds.
pub type Pages = Map<Name, List<Link>>

// What a bundle does. `added` has each new or replacing file, with its links.
pub data Change { added: Pages = Map(), removed: Set<Name> = Set() }

// A site's files, and the links in each of its pages.
pub data Snapshot { files: Set<Name> = Set(), pages: Pages = Map() }

pub fn Change.touches(self, name: Str) -> Bool { @added.has(name) or @removed.has(name) }

pub fn Change.files(self) -> Set<Name> { @removed.union(Set.of(@added.keys())) }

// Returns every file that could answer a link in these pages.
pub fn targets_of(pages: Pages) -> Set<Name> {
  claim every _, page_links in pages {
    every link in page_links {
      every file in link.targets() { result.has(file) }
    }
  }

  // Most pages repeat the same menu, so each link's targets are worked out only once.
  var unique = Set<Link>(), targets = Set<Name>()
  for _, page_links in pages { unique.extend(page_links) }
  for link in unique { targets.extend(link.targets()) }
  targets
}

// Returns the pages that the change would break, each with the links that would lead nowhere. The
// change is accepted only if there are none.
pub fn broken_pages(site: Snapshot, change: Change) -> Pages {
  claim every page: Name, link: Link {
    has_link(result, page, link) == breaks(site, change, page, link)
  }

  claim every _, dead in result { not dead.is_empty() }

  var broken: Pages = Map()
  for page, page_links in change.added {
    invariant every name: Name, link: Link {
      has_link(broken, name, link)
        == (change.touches(name) and not _rest.has(name) and breaks(site, change, name, link))
    }

    dead = page_links.filter(link => not works_after(site, change, link))
    if not dead.is_empty() { broken[page] = dead }
  }

  for page, page_links in site.pages {
    invariant every name: Name, link: Link {
      has_link(broken, name, link)
        == ((change.touches(name) or not _rest.has(name)) and breaks(site, change, name, link))
    }

    if change.touches(page) { continue }
    dead = page_links.filter(link => works(site, link) and not works_after(site, change, link))
    if not dead.is_empty() { broken[page] = dead }
  }

  broken
}

pub fn works(site: Snapshot, link: Link) -> Bool {
  link.targets().any(file => site.files.has(file))
}

fn works_after(site: Snapshot, change: Change, link: Link) -> Bool {
  link.targets().any(file => {
    change.added.has(file) or (site.files.has(file) and not change.removed.has(file))
  })
}

// A change breaks a link that leads nowhere afterward, unless it's in a page that the change leaves
// alone and already led nowhere.
pub spec fn breaks(site: Snapshot, change: Change, page: Name, link: Link) -> Bool {
  worked = any file in link.targets() { site.files.has(file) }
  still_works = any file in link.targets() { exists_after(change, file, site.files.has(file)) }
  not still_works
    and if change.touches(page) {
      has_link(change.added, page, link)
    } else {
      has_link(site.pages, page, link) and worked
    }
}

pub spec fn exists_after(change: Change, file: Name, existed: Bool) -> Bool {
  change.added.has(file) or (existed and not change.removed.has(file))
}

pub spec fn has_link(pages: Pages, page: Name, link: Link) -> Bool {
  pages.get(page) is some(page_links) and page_links.has(link)
}
