// Makes each file and folder with the permissions of the folder that holds it, unless it's moved.
//
// The mode is given as the name is made. If it were set afterward, another run could meet a private
// lock in between, and a crash could leave a folder private for good.
import file_details
import io
import unix { FileControl, FileInfo, Metadata, ProcessControl }
import ./names

type Mode = Int where 0 <= it <= 0o777

// Without this, the umask would be taken from the modes below.
pub fn clear_umask() { _ = ProcessControl.umask(0) }

// Leaves any that exist as they are. The kernel passes on a setgid bit.
pub fn make_folders(top: io.Folder, folder: Str, durable: Bool = true) {
  top.make_folders(folder, mode: folder_mode(top, folder), durable: durable)
}

// Makes a moved folder, or finishes making it. A run that dies can leave it with just the mode's
// lower bits, and then only its owner can do the rest.
pub fn make_folder_like(top: io.Folder, folder: Str, origin: Str) {
  claim never uses files except [
    files.read,
    io.Folder.make_folders,
    file_details.copy_permissions,
    file_details.set_metadata,
    FileControl.set_attribute,
  ]

  // Once a move has emptied a folder, someone may remove it by hand.
  original = file_details.metadata_in(top, origin) else return
  parent = names.parent(folder)
  if not parent.is_empty() { make_folders(top, parent, durable: false) }
  top.make_folders(folder, mode: original.mode & 0o777, durable: false)

  (from, made) = (top.subfolder(origin), top.subfolder(folder))
  {
    // If this user can't keep the group, the mode is narrowed, and has to stay so.
    if not file_details.copy_permissions(from, made) { return }
    file_details.set_metadata(made, mode: original.mode)
    copy_default_acl(from, made)
  } catch io.Error { reason: :denied, .. } {}
}

const default_acl = "system.posix_acl_default"

fn copy_default_acl(from: io.Folder, to: io.Folder) {
  acl = match FileInfo.get_attribute(from.handle, default_acl) {
    :ok(found) => found
    :failed(:missing | :unsupported) => return
    :failed(reason) => fail from.error("", reason)
  }

  if FileControl.set_attribute(to.handle, default_acl, acl) is :failed(reason) {
    fail to.error("", reason)
  }
}

// Gives a moved file's finished draft the set-ID and sticky bits that a copy loses. With another
// owner or group, those would lend someone else's rights.
pub fn keep_special_bits(top: io.Folder, draft: io.File, origin: Str) {
  original = file_details.metadata_in(top, origin) else fail top.error(origin, :missing)
  if original.mode <= 0o777 { return }
  made = file_details.metadata_of(draft)
  if (made.user, made.group) == (original.user, original.group) {
    file_details.set_metadata(draft, mode: original.mode)
  }
}

// Makes the file if it's missing, and doesn't sync its name.
pub fn open_to_write(top: io.Folder, file: Str) -> io.File {
  top.open_to_write(file, mode: file_mode(top, file), durable: false)
}

// Makes a file that will be renamed to `target`, or be moved from there. If that exists, its
// permissions are kept.
pub fn create_draft(top: io.Folder, draft: Str, target: Str) -> io.File {
  top.create_new(draft, replacing: target, mode: file_mode(top, target))
}

// Gives a new file's draft the mode that `create_draft` would now, if it's this user's to change.
pub fn refit_draft(top: io.Folder, draft: Str, target: Str) {
  if top.exists(target) or not top.exists(draft) { return }
  file_details.set_metadata(top, draft, mode: file_mode(top, target)) catch failure {
    if failure.reason is :denied { return }
    fail failure
  }

  top.sync(draft)
}

fn file_mode(top: io.Folder, file: Str) -> Mode { folder_mode(top, names.parent(file)) & 0o666 }

// Returns the mode that the folder has, or will have once it's made.
pub fn folder_mode(top: io.Folder, folder: Str) -> Mode {
  nearest_existing(top, folder).1.mode & 0o777
}

// Returns the folder itself if it exists, and otherwise the one in which making it would begin.
pub fn nearest_existing(top: io.Folder, folder: Str) -> (Str, Metadata) {
  from folder

  var nearest = folder
  while not nearest.is_empty() {
    if file_details.metadata_in(top, nearest) is some(found) { return (nearest, found) }
    nearest = names.parent(nearest)
  }

  (nearest, file_details.metadata_of(top))
}
