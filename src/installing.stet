// Changes the site's files, in a way that another run can finish after a crash.
//
// A bundle's files are first copied to drafts/ID/, where a failure harms nothing. Renaming its plan
// to plans/ID commits it. The drafts are then renamed into place, and the plan goes last.
import bytes { Bytes }
import io
import ./bundle { Bundle }
import ./lock_files { Held }
import ./locks { Needs }
import ./names { Name }
import ./site { Site }

const drafts: Text = "{names.state_folder}/drafts"
const plans: Text = "{names.state_folder}/plans"

// The files to put in and then to take out, each in order. There's at least one.
pub data Plan { published: List<Name>, withdrawn: List<Name>, needs: Needs }

Plan is Bytes { is_saved = true }

// The plan was committed, and then couldn't be carried through.
pub data Unfinished { cause: io.Error }

// The commit itself failed, so the next run may or may not find the plan.
pub data Uncertain { cause: io.Error }

pub data DamagedPlan { path: Text }

// A plan goes by the key of one of its exclusive locks, so no other run is using that name.
fn Plan.id(self) -> Text {
  file = @published.first() else @withdrawn.first() else panic("a plan changes something")
  locks.key_of(file).hex(16)
}

pub fn install(site: Site, bundle: Bundle, plan: Plan, held: Held) {
  proved require identical(held.needs, plan.needs)

  // A committed plan that can't be finished would hold up every related bundle.
  for folder in parents_of(plan.published + plan.withdrawn) { site.check_writable(folder) }

  draft = "{drafts}/{plan.id()}"
  write_drafts(site, bundle, plan, draft) catch cause {
    // The first failure is the one to report. If this fails too, `check` clears the drafts later.
    site.folder.remove_tree(draft) catch io.Error(_) {}
    fail cause
  }

  site.folder.rename("{draft}/plan", "{plans}/{plan.id()}") catch cause { fail Uncertain { cause } }
  finish(site, plan, held) catch cause { fail Unfinished { cause } }
}

fn write_drafts(site: Site, bundle: Bundle, plan: Plan, draft: Str) {
  site.folder.make_folders(plans)
  site.folder.remove_tree(draft, durable: false)
  site.folder.make_folders(draft)
  site.folder.create_new("{draft}/plan", replacing: none).add(bytes.encode(plan))
  var written: List<Text> = [draft, "{draft}/plan"]
  for position, name in plan.published {
    bundle.copy_to(name, site.folder.create_new("{draft}/{position}", replacing: name))
    written.push("{draft}/{position}")
  }

  site.folder.sync_all(written)
}

// Does what remains of a committed plan. Each stage is durable before the next begins.
pub fn finish(site: Site, plan: Plan, held: Held) {
  proved require identical(held.needs, plan.needs)

  draft = "{drafts}/{plan.id()}"
  for folder in parents_of(plan.published) {
    if not folder.is_empty() { site.folder.make_folders(folder, durable: false) }
  }

  // A file that's moved into a folder would be lost along with that folder in a power cut.
  folders = locks.folders_of(Set.of(plan.published)).keys()
  site.folder.sync_all(folders)
  for position, name in plan.published {
    // A draft that's gone was moved by an earlier run, unless the site lacks it too.
    if site.folder.exists("{draft}/{position}") or not site.folder.exists(name) {
      site.folder.rename("{draft}/{position}", name, durable: false)
    }
  }

  site.folder.sync_all(folders + [draft])
  for name in plan.withdrawn { site.folder.remove(name, durable: false) }
  site.folder.sync_all(parents_of(plan.withdrawn))
  site.folder.remove("{plans}/{plan.id()}")
  site.folder.remove_tree(draft, durable: false)
}

fn parents_of(files: [Name]) -> List<Name> {
  var folders = Set<Name>()
  for file in files { folders.add(names.parent(file)) }
  folders.keys()
}

// Returns the plans that are committed and not yet finished, whether or not their runs are alive.
pub fn pending_plans(site: Site) -> List<Plan> {
  ids = site.folder.list_names(plans) catch io.Error { reason: :missing, .. } { return [] }
  var pending = List<Plan>()
  for id in ids {
    path = "{plans}/{id}"
    saved = site.folder.read(path) catch io.Error { reason: :missing, .. } { continue }
    plan = bytes.try_decode<Plan>(saved) else fail DamagedPlan { path: site.folder.name_of(path) }
    if plan.id() != id { fail DamagedPlan { path: site.folder.name_of(path) } }
    pending.push(plan)
  }

  pending
}

// A run may have died before syncing its plan's commit or removal. Until this has been called, a
// power cut could lose a plan that we're finishing, or bring one back to undo later work.
pub fn settle_plans(site: Site) {
  site.folder.sync(plans) catch io.Error { reason: :missing, .. } {}
}

// Removes the drafts of runs that died before they committed.
pub fn clear_drafts(site: Site, held: Held) {
  // Every change shares the lock on the site's top, so no live run has drafts.
  proved require held.needs.exclusive.has("")

  site.folder.remove_tree(drafts, durable: false)
}
