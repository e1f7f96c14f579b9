// Takes a bundle through its steps: lock, judge, install.
import ./bundle { Bundle }
import ./changes { Change, Pages }
import ./installing { Plan }
import ./locks { Needs }
import ./names { Name }
import ./order
import ./site { Site }
import ./turns

pub table Obstacle    | message: Str {
  nothing_to_withdraw | "there's no such file to withdraw"
  not_a_file          | "only a plain file can be replaced"
  not_a_folder        | "the bundle needs a folder here"
}

pub data Refusal { broken: Pages, obstacles: Map<Name, Obstacle> }

// Returns what was done, or fails with a Refusal.
pub fn submit(site: Site, bundle: Bundle, deadline: MonotonicTime) -> Plan {
  // A bundle is only installed after its locks were taken and it was found to break no page.
  claim before Site.survey(_, _) { last turns.wait_for returned _ }
  claim before installing.install(_, _, _, _) {
    last changes.broken_pages(_, judged) returned broken
      and broken.is_empty()
      and identical(judged, bundle.change)
  }

  // Some locks depend on the pages that are being replaced, which can change until they're locked.
  var needs = locks.for_change(bundle.change, site.replaced_by(bundle.change))
  loop {
    held = turns.wait_for(site, needs, deadline)
    replaced = site.replaced_by(bundle.change)
    needs_now = locks.for_change(bundle.change, replaced)
    if needs.covers(needs_now) {
      plan = judge(site, bundle.change, replaced, needs)
      installing.install(site, bundle, plan, held)
      return plan
    }

    // Taking more locks now would break their order, so let go and start again.
    needs = needs_now
  }
}

// Returns the site's broken pages, as they are between bundles.
pub fn check(site: Site, deadline: MonotonicTime) -> Pages {
  held = turns.wait_for(site, locks.for_whole_site(), deadline)
  installing.clear_drafts(site, held)
  site.broken_pages()
}

fn judge(site: Site, change: Change, replaced: Pages, needs: Needs) -> Plan {
  obstacles = find_obstacles(site, change)
  broken = changes.broken_pages(site.survey(change), change)
  if not broken.is_empty() or not obstacles.is_empty() { fail Refusal { broken, obstacles } }

  var removed = copy replaced
  removed.retain((name, _) => change.removed.has(name))
  Plan {
    published: order.targets_first(change.added, Set.of(replaced.keys())),
    withdrawn: order.targets_last(removed),
    needs,
  }
}

fn find_obstacles(site: Site, change: Change) -> Map<Name, Obstacle> {
  var obstacles = Map<Name, Obstacle>(), folders = Set<Name>()
  for name in change.removed {
    if site.kind_of(name) is not some(:file) { obstacles[name] = :nothing_to_withdraw }
  }

  for name, _ in change.added {
    if site.kind_of(name) is not none | some(:file) { obstacles[name] = :not_a_file }
    folders.extend(names.folders_above(name))
  }

  for name in folders {
    if site.kind_of(name) is not none | some(:folder) { obstacles[name] = :not_a_folder }
  }

  obstacles
}
