// Finds out what a folder is inside. This is the only code that looks above the site's top.
import file_details
import io
import system
import unix { FileInfo }
import ./names

// The folder is only a part of the site at `outer`, whose other pages and locks it wouldn't see.
pub data InsideSite { folder: Text, outer: Text }

// Fails if the folder is inside a known site.
pub fn check_outermost(folder: io.Folder) {
  if outermost_site_above(folder) is some(outer) { fail InsideSite { folder: folder.name, outer } }
}

// Returns that site's real path.
fn outermost_site_above(top: io.Folder) -> Text? {
  var folder = real_path_of(top), outermost: Text? = none
  while folder != "/" {
    parent: Text = names.parent(folder)
    folder = if parent.is_empty() { "/" } else { parent }
    state = file_details.metadata(system.any_path("{parent}/{names.state_folder}"), follow: false)
    if state?.kind is some(:folder) { outermost = folder }
  }

  outermost
}

// Whether either of the two is the other or inside it.
pub fn overlap(one: io.Folder, other: io.Folder) -> Bool {
  (first, second) = (real_path_of(one), real_path_of(other))
  is_within(first, second) or is_within(second, first)
}

fn is_within(path: Str, folder: Str) -> Bool { "{path}/".starts_with("{folder.trim_suffix("/")}/") }

fn real_path_of(folder: io.Folder) -> Text {
  match FileInfo.real_path_of(folder.handle) {
    :ok(path) => path
    // Without /proc, there's only the name to go by.
    :failed(:unsupported) => io.real_path(system.any_path(folder.name))
    :failed(reason) => fail folder.error("", reason)
  }
}
