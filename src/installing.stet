// Changes the site's files, in a way that another run can finish after a crash.
//
// A bundle's files are first copied to drafts/ID/, where a failure harms nothing. Renaming its plan
// to plans/ID commits it. The drafts are then renamed into place, and the plan goes last.
import bytes { Bytes }
import file_details
import io
import ./bundle { Bundle }
import ./lock_files { Held }
import ./locks { Needs }
import ./names { Name }
import ./origins { Origins }
import ./permissions
import ./rights { was_found_removable }
import ./site { Site }

const drafts: Text = "{names.state_folder}/drafts"
const plans: Text = "{names.state_folder}/plans"

// The files to put in and then to take out, each in order. There's at least one.
pub data Plan {
  published: List<Name>,
  withdrawn: List<Name>,
  needs: Needs,
  origins: Origins = Origins {},
}

Plan is Bytes { is_saved = true }

// The plan was committed, and then couldn't be carried through.
pub data Unfinished { cause: io.Error }

// The commit itself failed, so the next run may or may not find the plan.
pub data Uncertain { cause: io.Error }

pub data DamagedPlan { path: Text }

// A plan goes by the key of one of its exclusive locks, so no other run is using that name.
fn Plan.id(self) -> Text {
  file = @published.first() else @withdrawn.first() else panic("a plan changes something")
  locks.key_of(file).hex(16)
}

fn Plan.path(self) -> Text { "{plans}/{@id()}" }

pub fn install(site: Site, bundle: Bundle, plan: Plan, held: Held) {
  proved require identical(held.needs, plan.needs)
  claim before finish(_, begun, _) {
    identical(begun, plan)
      and last io.Folder.rename(_, _, to, durable, _) returned _
      and to == plan.path()
      and durable
  }

  claim if succeeds { finish returned _ }

  // The plan isn't committed until the system has been asked about each of its files.
  claim before io.Folder.rename(_, _, _, _, _) {
    every name: Name {
      if plan.published.has(name) or plan.withdrawn.has(name) { was_found_removable(name) }
    }
  }

  rights.check_allowed(site, plan.published + plan.withdrawn, plan.origins)
  draft = "{drafts}/{plan.id()}"
  write_drafts(site, bundle, plan, draft) catch cause {
    // The first failure is the one to report. If this fails too, `check` clears the drafts later.
    site.folder.remove_tree(draft) catch io.Error(_) {}
    fail cause
  }

  site.folder.rename("{draft}/plan", plan.path()) catch cause { fail Uncertain { cause } }
  finish(site, plan, held) catch cause { fail Unfinished { cause } }
}

fn write_drafts(site: Site, bundle: Bundle, plan: Plan, draft: Str) {
  permissions.make_folders(site.folder, plans)
  site.folder.remove_tree(draft, durable: false)
  permissions.make_folders(site.folder, draft)
  permissions.create_draft(site.folder, "{draft}/plan", plan.path()).add(bytes.encode(plan))
  var written: List<Text> = [draft, "{draft}/plan"]
  for position, name in plan.published {
    origin = plan.origins.of_file(name)
    file = permissions.create_draft(site.folder, "{draft}/{position}", origin else name)
    bundle.copy_to(name, file)
    if origin is some(old_name) { permissions.keep_special_bits(site.folder, file, old_name) }
    written.push("{draft}/{position}")
  }

  site.folder.sync_all(written)
}

// An interrupted bundle's drafts may be from a version that let the umask choose their modes.
pub fn refit_drafts(site: Site, plan: Plan, held: Held) {
  proved require identical(held.needs, plan.needs)
  claim never uses files except [files.read, file_details.set_metadata, io.Folder.sync]

  for position, name in plan.published {
    if plan.origins.of_file(name) is not none { continue }
    permissions.refit_draft(site.folder, "{drafts}/{plan.id()}/{position}", name)
  }
}

// Does what remains of a committed plan. Each stage is durable before the next begins.
pub fn finish(site: Site, plan: Plan, held: Held) {
  proved require identical(held.needs, plan.needs)

  // Only the plan's files go in or come out, and none goes in once one has come out.
  claim before io.Folder.rename(_, _, name, _, _) {
    plan.published.has(name) and io.Folder.remove never called
  }

  claim before io.Folder.remove(_, name, _) { plan.withdrawn.has(name) or name == plan.path() }
  claim never uses files except [
    files.read,
    io.Folder.make_folders,
    permissions.make_folder_like,
    io.Folder.sync_all,
    io.Folder.rename,
    io.Folder.remove,
    remove_drafts,
  ]

  // Nothing comes out until every file is in, and the plan stays until every removal is made.
  claim before io.Folder.remove(_, _, _) {
    every name in plan.published { is_in_place(name) }
  }

  claim before io.Folder.remove(_, path, _) {
    plan.withdrawn.has(path) or every name in plan.withdrawn { was_removed(name) }
  }

  claim if succeeds { was_removed(plan.path()) }

  draft = "{drafts}/{plan.id()}"
  for folder, origin in plan.origins.folders {
    permissions.make_folder_like(site.folder, folder, origin)
  }

  for folder in names.parents_of(plan.published) {
    if not folder.is_empty() {
      permissions.make_folders(site.folder, folder, durable: false)
    }
  }

  // A file that's moved into a folder would be lost along with that folder in a power cut.
  folders = names.folders_of(Set.of(plan.published)).keys()
  site.folder.sync_all(folders)
  first_forwarding = plan.published.find_where(name => plan.origins.forwarding_pages.has(name))
  for position, name in plan.published {
    invariant every done in plan.published[..position] { is_in_place(done) }

    // The forwarding pages come last, and are a stage of their own, since they take old pages away.
    if position == first_forwarding { site.folder.sync_all(folders) }

    // A draft that's gone was moved by an earlier run, unless the site lacks it too.
    if site.folder.exists("{draft}/{position}") or not site.folder.exists(name) {
      site.folder.rename("{draft}/{position}", name, durable: false)
    }
  }

  // Until the folder that it left is synced, a power cut can bring a moved file back as a draft
  // too.
  site.folder.sync_all(folders + [draft])
  for position, name in plan.withdrawn {
    invariant every done in plan.withdrawn[..position] { was_removed(done) }

    site.folder.remove(name, durable: false)
  }

  site.folder.sync_all(names.parents_of(plan.withdrawn))
  site.folder.remove(plan.path())
  remove_drafts(site, plan)
}

fn remove_drafts(site: Site, plan: Plan) {
  site.folder.remove_tree("{drafts}/{plan.id()}", durable: false)
}

// Whether this run has moved the file in, or has seen that it's there.
spec fn is_in_place(name: Name) -> Bool {
  (any io.Folder.rename(_, _, to, _, _) returned _ { to == name })
    or any io.Folder.exists(_, asked) returned true { asked == name }
}

spec fn was_removed(name: Str) -> Bool {
  any io.Folder.remove(_, gone, _) returned _ { gone == name }
}

// Returns the plans that are committed and not yet finished, whether or not their runs are alive.
pub fn pending_plans(site: Site) -> List<Plan> {
  ids = site.folder.list_names(plans) catch io.Error { reason: :missing, .. } { return [] }
  var pending = List<Plan>()
  for id in ids {
    path = "{plans}/{id}"
    saved = site.folder.read(path) catch io.Error { reason: :missing, .. } { continue }
    plan = bytes.try_decode<Plan>(saved) else fail DamagedPlan { path: site.folder.name_of(path) }
    if plan.id() != id { fail DamagedPlan { path: site.folder.name_of(path) } }
    pending.push(plan)
  }

  pending
}

// A run may have died before syncing its plan's commit or removal. Until this has been called, a
// power cut could lose a plan that we're finishing, or bring one back to undo later work.
pub fn settle_plans(site: Site) {
  site.folder.sync(plans) catch io.Error { reason: :missing, .. } {}
}

// Removes the drafts of runs that died before they committed.
pub fn clear_drafts(site: Site, held: Held) {
  // Every change shares the lock on the site's top, so no live run has drafts.
  proved require held.needs.exclusive.has("")

  site.folder.remove_tree(drafts, durable: false)
}
