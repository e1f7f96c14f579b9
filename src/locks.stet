// Which locks a change needs, and the order in which every run takes them.
import sha256
import ./changes {
  Change, Pages, Snapshot, depends_on, endangers, exists_after, has_link, is_answered, is_harmless,
  leads_to,
}
import ./links { Link, can_answer, can_stand_in }
import ./names { Name, is_inside }

// A name that's in both sets is locked exclusively.
pub data Needs { exclusive: Set<Name> = Set(), shared: Set<Name> = Set() }

// Every change shares the lock on the site's top, so holding that exclusively stops them all.
const top: Name = ""

pub fn for_whole_site() -> Needs { Needs { exclusive: Set.of([top]) } }

// `replaced` has the present links of the pages that the change replaces or removes. Their targets
// are locked too, since they're needed until those pages are gone for good.
pub fn for_change(change: Change, replaced: Pages) -> Needs {
  claim every name: Name { result.exclusive.has(name) == change.touches(name) }
  claim every name: Name { result.shared.has(name) == relies_on(change, replaced, name) }

  exclusive = change.files()
  targets = changes.targets_of(change.added).union(changes.targets_of(replaced))

  // Without locks on these, one change could put a file where another is making a folder.
  folders = names.folders_of(exclusive)
  Needs { exclusive, shared: targets.union(stand_ins_of(change.removed)).union(folders) }
}

// Without these, two changes could each remove one of a folder's index files, relying on the other.
fn stand_ins_of(removed: Set<Name>) -> Set<Name> {
  claim every other: Name {
    result.has(other) == any file in removed { can_stand_in(other, file) }
  }

  var stand_ins = Set<Name>()
  for file in removed { stand_ins.extend(links.stand_ins(file)) }
  stand_ins
}

pub fn Needs.has(self, name: Str) -> Bool { @exclusive.has(name) or @shared.has(name) }

pub fn Needs.covers(self, other: Needs) -> Bool {
  claim result == every name: Name {
    (if other.exclusive.has(name) { @exclusive.has(name) }) and if other.has(name) { @has(name) }
  }

  @exclusive.has_all(other.exclusive) and other.shared.all(name => @has(name))
}

// Whether one holder would have to wait for the other.
pub fn Needs.conflicts_with(self, other: Needs) -> Bool {
  @exclusive.any(name => other.has(name)) or other.exclusive.any(name => @has(name))
}

// Whether nobody else may change this name while the change is being made.
pub spec fn relies_on(change: Change, replaced: Pages, name: Name) -> Bool {
  name == ""
    or depends_on(change, name)
    or leads_to(replaced, name)
    or any file: Name { change.touches(file) and is_inside(file, name) }
}

// Whether these locks are enough for the change.
pub spec fn protects(needs: Needs, change: Change, replaced: Pages) -> Bool {
  every name: Name {
    (if change.touches(name) { needs.exclusive.has(name) })
      and if relies_on(change, replaced, name) {
        needs.exclusive.has(name) or needs.shared.has(name)
      }
  }
}

// Two harmless changes can't combine into a broken site. If each was accepted without seeing the
// other, and their locks let them run together, then after both every link that either published
// works, and so does every link that worked in the pages that they left alone.
pub proof fn changes_combine_safely(
  site: Snapshot,
  a: Change,
  b: Change,
  a_needs: Needs,
  b_needs: Needs,
  a_replaced: Pages,
  b_replaced: Pages,
  page: Name,
  link: Link,
) {
  require protects(a_needs, a, a_replaced), protects(b_needs, b, b_replaced)
  require not a_needs.conflicts_with(b_needs)
  require is_harmless(site, a), is_harmless(site, b)
  require has_link(a.added, page, link)
    or has_link(b.added, page, link)
    or (has_link(site.pages, page, link)
      and is_answered(site, link)
      and not a.touches(page)
      and not b.touches(page))
  claim any file: Name {
    can_answer(file, link) and exists_after(b, file, exists_after(a, file, site.files.has(file)))
  }
}

// A change whose locks let it run beside `ours` alters nothing that `site.reads_agree` is about,
// however far it has got. It touches none of those files, and neither adds nor drops such a link.
pub proof fn locks_guard_what_is_read(
  ours: Change,
  theirs: Change,
  our_needs: Needs,
  their_needs: Needs,
  we_replace: Pages,
  they_replace: Pages,
) {
  require protects(our_needs, ours, we_replace), protects(their_needs, theirs, they_replace)
  require not our_needs.conflicts_with(their_needs)
  claim every file: Name {
    if ours.touches(file) or depends_on(ours, file) { not theirs.touches(file) }
  }

  claim every page: Name, link: Link {
    if has_link(theirs.added, page, link) or has_link(they_replace, page, link) {
      not endangers(ours, link)
    }
  }
}

// One change waits for another if it touches a name that the other touches or relies on, and for no
// other reason.
pub proof fn only_related_changes_conflict(
  a: Change,
  b: Change,
  a_replaced: Pages,
  b_replaced: Pages,
) {
  claim for_change(a, a_replaced).conflicts_with(for_change(b, b_replaced)) == any name: Name {
    (a.touches(name) and (b.touches(name) or relies_on(b, b_replaced, name)))
      or (b.touches(name) and relies_on(a, a_replaced, name))
  }
}

// The kernel locks numbers and not names. If two names ever had one key, they would share a lock.
pub type LockKey = Int where 0 <= it < 1 << 62

pub fn key_of(name: Str) -> LockKey {
  Int((sha256.sha256(name).be64(0) else panic("a digest has 32 bytes")) >> 2)
}

pub data Lock { key: LockKey, name: Name, is_exclusive: Bool }

// Returns the locks to take. Every run goes up through the keys and takes each just once, so no
// two can wait for each other.
pub fn Needs.in_order(self) -> List<Lock> {
  claim every i in 1..result.size { result[i - 1].key < result[i].key }
  claim every name in @shared {
    any lock in result { lock.key == key_of(name) }
  }

  claim every name in @exclusive {
    any lock in result { lock.key == key_of(name) and lock.is_exclusive }
  }

  claim every lock in result { is_needed(self, lock) }

  var by_key = Map<LockKey, Lock>()
  for name in @shared {
    invariant every held, lock in by_key { lock.key == held and is_needed(self, lock) }

    key = key_of(name)
    by_key[key] = Lock { key, name, is_exclusive: false }
  }

  for name in @exclusive {
    invariant every held, lock in by_key { lock.key == held and is_needed(self, lock) }
    invariant every done in @shared { by_key.has(key_of(done)) }
    invariant every done in @exclusive {
      _rest.has(done) or (by_key.get(key_of(done)) is some(lock) and lock.is_exclusive)
    }

    key = key_of(name)
    by_key[key] = Lock { key, name, is_exclusive: true }
  }

  keys = by_key.keys().sorted()
  prove every i in 1..keys.size { keys[i - 1] < keys[i] }
  ordered = keys.map(key => by_key.get(key) else panic("the key came from this map"))
  prove every held, lock in by_key { keys.has(held) and ordered.has(lock) }
  ordered
}

spec fn is_needed(needs: Needs, lock: Lock) -> Bool {
  lock.key == key_of(lock.name)
    and if lock.is_exclusive { needs.exclusive.has(lock.name) } else { needs.shared.has(lock.name) }
}
