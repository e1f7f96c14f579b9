// Asks whether this user may make a change, before it's accepted. One that they couldn't finish
// would hold up every related change, until someone with more rights finished it for them.
import file_details
import io
import system
import unix { FileControl, Process }
import ./names { Name }
import ./origins { Origins }
import ./permissions
import ./site { Site }

// `files` are all those that the change puts in or takes out.
pub fn check_allowed(site: Site, files: [Name], origins: Origins) {
  for folder in names.parents_of(files) { check_writable(site.folder, folder) }
  for folder in names.folders_of(Set.of(files)) { check_syncable(site, folder) }
  for folder, origin in origins.folders {
    if not could_use_new_folder(permissions.folder_mode(site.folder, origin)) {
      fail site.folder.error(folder, :denied)
    }
  }

  for at, name in files {
    invariant every done in files[..at] { was_found_removable(done) }

    check_removable(site, name)
  }
}

pub spec fn was_found_removable(name: Name) -> Bool {
  any check_removable(_, asked) returned _ { asked == name }
}

// Fails unless this user could make the folder if it's missing, and move drafts into it.
fn check_writable(top: io.Folder, folder: Str) {
  (nearest, found) = permissions.nearest_existing(top, folder)
  if found.device != file_details.metadata_of(top).device { fail top.error(nearest, :cross_device) }

  access =
    in_folder(top, nearest, opened => FileControl.check_write_access_in(opened.handle, [], false))
  if access is :failed(reason) { fail top.error(nearest, reason) }
  if nearest != folder and not could_use_new_folder(found.mode) { fail top.error(folder, :denied) }
}

// Fails if the folder exists and this user couldn't sync it, which takes leave to read it.
fn check_syncable(site: Site, folder: Str) {
  if site.kind_of(folder) is none { return }
  if in_folder(site.folder, folder, opened => FileControl.reopen(opened.handle))
      is :failed(reason) {
    fail site.folder.error(folder, reason)
  }
}

// Fails if there's a file here that this user may not delete or replace, as in a sticky folder or
// under `chattr +i`. Linux decides that for rmdir too, before it objects that a file isn't a
// folder.
fn check_removable(site: Site, file: Str) {
  if not site.has_file(file) { return }
  site.folder.with_parent(file, (parent, name) => {
    answer = FileControl.remove_folder_in(parent.handle, system.raw_name_bytes(name))
    if answer is :failed(reason) and reason is not :not_folder { fail reason }
  })
}

// The site's top is the one folder that isn't a subfolder.
fn in_folder<T: Owned>(top: io.Folder, name: Str, ask: fn(io.Folder) -> T) -> T {
  if name.is_empty() { ask(top) } else { ask(top.subfolder(name)) }
}

// Whoever makes a folder owns it, so a mode such as 570 shuts out anyone but root.
fn could_use_new_folder(mode: Int) -> Bool { (mode & 0o700) == 0o700 or overrides_modes() }

const cap_dac_override = 1 << 1

// Even root doesn't if it has been started without that capability, as a service may be.
fn overrides_modes() -> Bool {
  status = io.read_text("/proc/self/status") catch io.Error { reason: :missing, .. } { "" }
  listed = status.cut_text("\nCapEff:").1 else return Process.user() == 0
  capabilities = listed.cut('\n').0.trim().parse_digits(16) else panic("Linux lists them in hex")
  (capabilities & cap_dac_override) != 0
}
