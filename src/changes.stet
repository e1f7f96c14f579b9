// The rule that accepts or refuses a change to the site.
import ./links { Link, can_answer, can_stand_in }
import ./names { Name }

// Files by name, each with links that it holds.
pub type Pages = Map<Name, List<Link>>

// What a bundle does. `added` has each new or replacing file, with its links.
pub data Change { added: Pages = Map(), removed: Set<Name> = Set() }

// A site's files, and the links in each of its pages.
pub data Snapshot { files: Set<Name> = Set(), pages: Pages = Map() }

pub fn Change.touches(self, name: Str) -> Bool {
  // The claims use this too, so a slip here mustn't change them.
  claim result == (@added.has(name) or @removed.has(name))

  @added.has(name) or @removed.has(name)
}

pub fn Change.files(self) -> Set<Name> { @removed.union(Set.of(@added.keys())) }

pub fn Change.removes_target_of(self, link: Link) -> Bool {
  claim result == endangers(self, link)

  link.targets().any(file => @removed.has(file))
}

// Returns every file that could answer a link in these pages.
pub fn targets_of(pages: Pages) -> Set<Name> {
  claim every file: Name { result.has(file) == leads_to(pages, file) }

  // Most pages repeat the same menu, so each link's targets are worked out only once.
  var unique = Set<Link>(), targets = Set<Name>()
  for _, page_links in pages { unique.extend(page_links) }
  prove every link in unique {
    any page: Name { has_link(pages, page, link) }
  }

  prove every page: Name, link: Link {
    if has_link(pages, page, link) { unique.has(link) }
  }

  for link in unique {
    invariant every file: Name {
      targets.has(file) == any done in unique { not _rest.has(done) and can_answer(file, done) }
    }

    targets.extend(link.targets())
  }

  targets
}

// Returns the pages that the change would break, each with the links that would lead nowhere. The
// change is accepted only if there are none.
pub fn broken_pages(site: Snapshot, change: Change) -> Pages {
  claim are_broken(result, site, change)
  claim every _, dead in result { not dead.is_empty() }

  var broken: Pages = Map()
  for page, page_links in change.added {
    invariant every name: Name, link: Link {
      has_link(broken, name, link)
        == (change.touches(name) and not _rest.has(name) and breaks(site, change, name, link))
    }

    dead = page_links.filter(link => not works_after(site, change, link))
    if not dead.is_empty() { broken[page] = dead }
  }

  for page, page_links in site.pages {
    invariant every name: Name, link: Link {
      has_link(broken, name, link)
        == ((change.touches(name) or not _rest.has(name)) and breaks(site, change, name, link))
    }

    if change.touches(page) { continue }
    dead = page_links.filter(link => works(site, link) and not works_after(site, change, link))
    if not dead.is_empty() { broken[page] = dead }
  }

  broken
}

pub fn works(site: Snapshot, link: Link) -> Bool {
  claim result == is_answered(site, link)

  link.targets().any(file => site.files.has(file))
}

fn works_after(site: Snapshot, change: Change, link: Link) -> Bool {
  claim result == is_answered_after(site, change, link)

  link.targets().any(file => {
    change.added.has(file) or (site.files.has(file) and not change.removed.has(file))
  })
}

// A change breaks a link that leads nowhere afterward, unless it's in a page that the change leaves
// alone and already led nowhere.
pub spec fn breaks(site: Snapshot, change: Change, page: Name, link: Link) -> Bool {
  not is_answered_after(site, change, link)
    and if change.touches(page) {
      has_link(change.added, page, link)
    } else {
      has_link(site.pages, page, link) and is_answered(site, link)
    }
}

pub spec fn are_broken(found: Pages, site: Snapshot, change: Change) -> Bool {
  every page: Name, link: Link {
    has_link(found, page, link) == breaks(site, change, page, link)
  }
}

pub spec fn is_harmless(site: Snapshot, change: Change) -> Bool {
  every page: Name, link: Link { not breaks(site, change, page, link) }
}

pub spec fn is_answered(site: Snapshot, link: Link) -> Bool {
  any file: Name { can_answer(file, link) and site.files.has(file) }
}

pub spec fn is_answered_after(site: Snapshot, change: Change, link: Link) -> Bool {
  any file: Name {
    can_answer(file, link) and exists_after(change, file, site.files.has(file))
  }
}

pub spec fn exists_after(change: Change, file: Name, existed: Bool) -> Bool {
  change.added.has(file) or (existed and not change.removed.has(file))
}

pub spec fn has_link(pages: Pages, page: Name, link: Link) -> Bool {
  pages.get(page) is some(page_links) and page_links.has(link)
}

// Whether the file could answer a link in one of these pages.
pub spec fn leads_to(pages: Pages, file: Name) -> Bool {
  any page: Name, link: Link { has_link(pages, page, link) and can_answer(file, link) }
}

// Whether `found` has just the site's files that the change touches, with their links.
pub spec fn are_replaced(found: Pages, site: Snapshot, change: Change) -> Bool {
  (every file: Name {
    found.has(file) == (change.touches(file) and site.files.has(file))
  })
    and every page: Name, link: Link {
      has_link(found, page, link) == (found.has(page) and has_link(site.pages, page, link))
    }
}

// Whether the change removes a file that could answer the link.
pub spec fn endangers(change: Change, link: Link) -> Bool {
  any file in change.removed { can_answer(file, link) }
}

// Whether the verdict on the change could turn on this file's being there.
pub spec fn depends_on(change: Change, file: Name) -> Bool {
  leads_to(change.added, file) or any removed in change.removed { can_stand_in(file, removed) }
}

// Whether the change breaks just the same links in both.
pub spec fn judges_alike(one: Snapshot, other: Snapshot, change: Change) -> Bool {
  every page: Name, link: Link {
    breaks(one, change, page, link) == breaks(other, change, page, link)
  }
}

// Whether the change endangers this link, in a page that it leaves alone.
pub spec fn is_referrer(site: Snapshot, change: Change, page: Name, link: Link) -> Bool {
  has_link(site.pages, page, link) and endangers(change, link) and not change.touches(page)
}

pub spec fn are_referrers(found: Pages, site: Snapshot, change: Change) -> Bool {
  every page: Name, link: Link {
    has_link(found, page, link) == is_referrer(site, change, page, link)
  }
}

// Whether `part` has those links, and is right about their targets and those of the added pages.
pub spec fn is_deciding_part(part: Snapshot, whole: Snapshot, change: Change) -> Bool {
  are_referrers(part.pages, whole, change) and every file: Name {
    if leads_to(change.added, file) or leads_to(part.pages, file) {
      part.files.has(file) == whole.files.has(file)
    }
  }
}

pub proof fn deciding_part_suffices(part: Snapshot, whole: Snapshot, change: Change) {
  require is_deciding_part(part, whole, change)
  claim judges_alike(part, whole, change)
}
