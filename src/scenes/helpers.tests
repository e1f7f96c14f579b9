// What the scenes share. A scene runs the real main on a simulated machine, and each subject's
// scenes have a file in this folder.
import file_details
import io
import sim
import tasks
import server/scenarios {
  CommandResult, check_concurrent, main_host, read_file, read_file_bytes, run_command,
  set_disk_fault, write_file,
}
import ../locks
import ../main
import ../names { Name }

// Runs the scene on a new machine, which has these files in site/.
pub fn with_site(files: [(Str, Str)], scene: fn()) {
  scenarios.run(main.main, autostart: false, () => {
    for (name, contents) in files { write_file("site/{name}", contents) }
    scene()
  })
}

pub fn stopped(exit_code: Int, message: Str, stdout: Str = "") -> CommandResult {
  CommandResult { exit_code, stdout, stderr: "publish: {message}\n" }
}

pub fn error_of(message: Str) -> CommandResult { stopped(2, message) }

// A bundle's refusal, in which `stdout` lists the links that would break in that many pages.
pub fn refusal_of(stdout: Str, pages: Int = 1) -> CommandResult {
  stopped(1, "refused: the bundle would break {pages.with_noun("page", "pages")}", stdout)
}

// A move's refusal, in which `stdout` lists the links of one page that can't be rewritten.
pub fn stuck_move_of(stdout: Str) -> CommandResult {
  stopped(1, "refused: the move can't rewrite the links in 1 page", stdout)
}

pub fn misfit_move_of(stdout: Str) -> CommandResult {
  stopped(1, "refused: the move doesn't fit the site", stdout)
}

// Expects this outcome, and that the site stays just as it was.
pub fn expect_no_move(operands: Str, outcome: CommandResult) {
  before = site_contents()
  expect run_command("move site {operands}") == outcome
  expect site_contents() == before
}

pub fn expect_forwarding_page(old_name: Str, path: Str) {
  expect read_file("site/{old_name}") == """
    <!DOCTYPE html><meta charset="utf-8"><meta http-equiv="refresh" content="0; url={path}"><a href="{path}">This page has moved.</a>

    """
}

// The contents of each of the site's files, and none for anything else that's there.
pub fn site_contents(site: Path = "site") -> Map<Name, List<u8>?> {
  listed = site_modes(site).keys().filter(name => not names.is_reserved(name))
  Map.of(listed, name => (name, read_file_bytes("{site}/{name}")))
}

// The mode of the site's top, and of all that's below it.
pub fn site_modes(site: Path = "site") -> Map<Name, Int> {
  main_host().run_function(() => {
    top = io.Folder.open_to_read(site)
    var modes = Map.of_pairs([(Name(), file_details.metadata_of(top).mode)])
    for entry in top.walk(enter: _ => true) {
      found = file_details.metadata_in(top, entry.name) else panic("it was listed")
      modes[entry.name] = found.mode
    }

    modes
  })
}

pub fn is_draft(name: Name) -> Bool {
  name.starts_with(".publish/drafts/") and read_file_bytes("site/{name}") is not none
}

pub fn mode_of(path: Path) -> Int? {
  main_host().run_function(() => file_details.metadata(path, follow: false))?.mode
}

// It syncs, so that a power cut in the test doesn't undo the setup.
pub fn set_mode(path: Str, mode: Int) {
  main_host().run_function(() => {
    here = io.Folder.open_to_edit(".")
    file_details.set_metadata(here, path, mode: mode)
    here.sync(path)
  })
}

pub fn set_umask(mask: Int) {
  main_host().edit_disk(disk => { disk.default_umask = mask })
}

// Makes a symbolic link, or points it elsewhere.
pub fn point_link(link: Path, target: Path) {
  main_host().run_function(() => {
    io.remove(link)
    file_details.make_symlink(target, link)
  })
}

// How often anything has tried to change the disk.
pub fn changes_tried() -> Int { main_host().edit_disk(disk => disk.changes_tried) }

// A change's plan and drafts go by the first file that it publishes.
pub fn plan_id(first_file: Str) -> Text { locks.key_of(first_file).hex(16) }

pub fn saved_plan(id: Str) -> List<u8>? { read_file_bytes("site/.publish/plans/{id}") }

// Fails each sync in turn until it's the commit's. That leaves a plan which a power cut could lose,
// with no step made.
pub fn abandon(command: Str, id: Str) {
  var good_syncs = 0
  while saved_plan(id) is none {
    set_disk_fault(:error_after(good_syncs))
    expect run_command(command).exit_code is 2 | 5
    good_syncs += 1
  }

  set_disk_fault(:ok)
}

// Starts the commands together, in each order of their steps that the simulation tries.
pub fn exit_codes_at_once(commands: [Text]) -> List<Int> {
  simulate(only: [], () => tasks.map(commands, command => run_command(command).exit_code))
}

// Checks that the two act as if one came after the other, whichever of them is interrupted.
pub fn check_both_ways(one: Str, other: Str) {
  (first, second) = each((one, other), (other, one))
  check_concurrent(first, second)
}

// Otherwise, which empty lock files get made depends on how often a move has to start again.
pub fn write_lock_files() {
  for number in 0..256 { write_file("site/.publish/locks/{number}", "") }
}

// More file operations than any of these tests' bundles takes.
pub const most_operations = 400

// The first operation opens SITE.
pub const after_opening_site = 2

// Tries the scene once for each of the command's file operations, and calls `meanwhile` while the
// command is paused just before that one. The second result is none if it had already ended.
pub fn pause_at_each_operation<T: Owned>(
  command: Str,
  first: Int = 1,
  last: Int = most_operations,
  meanwhile: concurrent fn() -> T,
) -> (CommandResult, T?) {
  operation = each(first..=last)
  (outcome, result) =
    sim.pause_at_file_operation(operation, 1m, () => run_command(command), _ => meanwhile())

  // Otherwise the command has later operations, at which it was never paused.
  if operation == last { expect result is none }
  (outcome, result)
}
