// Takes a bundle through its steps: lock, judge, install.
import ./bundle { Bundle }
import ./changes { Change, Pages, Snapshot, are_replaced }
import ./installing { Plan }
import ./lock_files { Held }
import ./locks { Needs, protects }
import ./moves { InvalidMove, Move, Proposal }
import ./names { Name }
import ./order
import ./origins { Origins }
import ./refusals { Obstacle, Refusal }
import ./site { Site, reads_agree }
import ./turns

// Taking more locks would break their order, so an attempt that lacks some has to start again.
type Attempt<T> = done(T) | needs_other_locks(Needs)

// Returns what was done, or fails with a Refusal.
pub fn submit(site: Site, bundle: Bundle, deadline: MonotonicTime) -> Plan {
  claim before attempt(_, tried, held) {
    identical(tried.change, bundle.change)
      and last turns.wait_for(_, asked, _) returned _
      and identical(asked, held.needs)
  }

  claim if succeeds {
    last attempt returned :done(plan) and identical(plan, result)
  }

  claim if fails Refusal(refusal) {
    any attempt(_, _, _) failed Refusal(found) { identical(found, refusal) }
  }

  // A refused bundle changes nothing. Taking a turn may finish another's interrupted bundle.
  claim if fails Refusal(_) { installing.install never called }
  claim never uses files except [files.read, turns.wait_for, installing.install]

  // Some locks depend on the pages that are being replaced, which can change until they're locked.
  var needs = locks.for_change(bundle.change, site.replaced_by(bundle.change))
  loop {
    held = turns.wait_for(site, needs, deadline)
    match attempt(site, bundle, held) {
      :done(plan) => return plan
      :needs_other_locks(others) => needs = others
    }
  }
}

// Returns what was done, or fails with a Refusal.
pub fn move(site: Site, request: Move, deadline: MonotonicTime) -> Proposal {
  claim before attempt_move(_, _, held) {
    last turns.wait_for(_, asked, _) returned _ and identical(asked, held.needs)
  }

  claim if succeeds { installing.install returned _ }

  // A refused move changes nothing. Taking a turn may finish another's interrupted bundle.
  claim if fails Refusal(_) | InvalidMove(_) { installing.install never called }
  claim never uses files except [files.read, turns.wait_for, installing.install]

  // Which pages to lock isn't known until the site has been read, so it's read at least twice.
  var needs = request.first_needs()
  loop {
    held = turns.wait_for(site, needs, deadline)
    match take attempt_move(site, request, held) {
      :done(proposal) => return proposal
      :needs_other_locks(others) => needs = others
    }
  }
}

fn attempt_move(site: Site, request: Move, held: Held) -> Attempt<Proposal> {
  from site, request

  // What's installed was worked out under `held`, and needs no other locks. So no page in it is
  // from before someone else's edit.
  claim before attempt(_, tried, locked) {
    identical(locked.needs, held.needs)
      and any Move.propose(_, _) returned proposal {
        identical(tried.change, proposal.bundle.change)
          and proposal.refusal is none
          and held.needs.covers(proposal.needs)
      }
  }

  proposal = request.propose(site)
  if not held.needs.covers(proposal.needs) { return :needs_other_locks(proposal.needs) }
  if proposal.refusal is some(refusal) { fail refusal }
  match attempt(site, proposal.bundle, held) {
    :done(_) => :done(proposal)
    :needs_other_locks(others) => :needs_other_locks(others)
  }
}

// Judges the bundle and installs it, all under `held`. In the claims, `whole` is the whole site.
fn attempt(site: Site, bundle: Bundle, held: Held) -> Attempt<Plan> {
  // The plan is for just this bundle's files, and names the locks that are held.
  claim before installing.install(_, installed, plan, _) {
    identical(installed.change, bundle.change)
      and identical(plan.needs, held.needs)
      and is_plan_for(plan, bundle.change)
  }

  // Those locks protect the change, and it breaks no link anywhere.
  claim before installing.install(_, _, _, _) {
    last Site.replaced_by returned replaced
      and protects(held.needs, bundle.change, replaced)
      and every whole: Snapshot {
        if reads_agree(whole, bundle.change) {
          are_replaced(replaced, whole, bundle.change) and changes.is_harmless(whole, bundle.change)
        }
      }
  }

  // A refusal has a reason, and lists just the links that would break anywhere.
  claim if fails Refusal(refusal) {
    not (refusal.broken.is_empty() and refusal.obstacles.is_empty()) and every whole: Snapshot {
      if reads_agree(whole, bundle.change) {
        changes.are_broken(refusal.broken, whole, bundle.change)
      }
    }
  }

  claim if fails Refusal(refusal) {
    every _, dead in refusal.broken { not dead.is_empty() }
  }

  claim if succeeds and result is :done(plan) {
    last installing.install(_, _, done, _) returned _ and identical(done, plan)
  }

  change = bundle.change
  replaced = site.replaced_by(change)
  needs = locks.for_change(change, replaced)
  if not held.needs.covers(needs) { return :needs_other_locks(needs) }

  obstacles = find_obstacles(site, change, replaced)
  broken = changes.broken_pages(site.survey(change), change)
  if refusals.for_reasons(:bundle, broken, obstacles) is some(refusal) { fail refusal }

  plan = plan_for(change, replaced, held.needs, bundle.origins)
  installing.install(site, bundle, plan, held)
  :done(plan)
}

// Returns the site's broken pages, as they are between bundles.
pub fn check(site: Site, deadline: MonotonicTime) -> Pages {
  held = turns.wait_for(site, locks.for_whole_site(), deadline)
  installing.clear_drafts(site, held)
  site.broken_pages()
}

fn plan_for(change: Change, replaced: Pages, needs: Needs, origins: Origins) -> Plan {
  proved require every name in change.removed { replaced.has(name) }
  claim is_plan_for(result, change) and identical(result.needs, needs)

  // Once a forwarding page has replaced a page, nothing else is left to go in.
  claim every at, name in result.published {
    if origins.forwarding_pages.has(name) and replaced.has(name) {
      every later in result.published[at..] { origins.forwarding_pages.has(later) }
    }
  }

  var removed = copy replaced
  removed.retain((name, _) => change.removed.has(name))

  // A forwarding page takes the old page away, so it waits as a withdrawal does. Otherwise a page
  // that includes the old one would include the redirect.
  var forwarded: Pages = Map()
  for name, old_links in replaced {
    invariant every file: Name {
      forwarded.has(file)
        == (replaced.has(file)
          and not _rest.has(file)
          and change.added.has(file)
          and origins.forwarding_pages.has(file))
    }

    if change.added.has(name) and origins.forwarding_pages.has(name) { forwarded[name] = old_links }
  }

  var published = order.targets_first(change.added, Set.of(replaced.keys()))
  published.retain(name => not forwarded.has(name))
  Plan {
    published: published + order.targets_last(forwarded),
    withdrawn: order.targets_last(removed),
    needs,
    origins,
  }
}

spec fn is_plan_for(plan: Plan, change: Change) -> Bool {
  every name: Name {
    plan.published.has(name) == change.added.has(name)
      and plan.withdrawn.has(name) == change.removed.has(name)
  }
}

fn find_obstacles(site: Site, change: Change, replaced: Pages) -> Map<Name, Obstacle> {
  claim if succeeds {
    every name in change.removed { replaced.has(name) or result.has(name) }
  }

  var obstacles = Map<Name, Obstacle>(), folders = Set<Name>()
  for name in change.removed {
    if not replaced.has(name) { obstacles[name] = :nothing_to_withdraw }
  }

  for name, _ in change.added {
    if site.kind_of(name) is not none | some(:file) { obstacles[name] = :not_a_file }
    folders.extend(names.folders_above(name))
  }

  for name in folders {
    if site.kind_of(name) is not none | some(:folder) { obstacles[name] = :not_a_folder }
  }

  obstacles
}
