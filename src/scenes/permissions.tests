// The modes that new, replaced and moved files get, and the changes that the disk wouldn't allow.
import server/scenarios {
  CommandResult, main_host, power_loss, read_file_bytes, run_command, write_file,
}
import ../locks
import ../names { Name }
import ./fixtures {
  Department, abandon_reorganization, expect_modes_were_moved, folder_to_move, reorganization_id,
  set_modes_to_move, small_site, write_departments,
}
import ./helpers {
  expect_forwarding_page, is_draft, mode_of, pause_at_each_operation, set_mode, set_umask,
  site_modes, with_site,
}

// Expects that what's new has the permissions of its folder, and that the rest have kept theirs.
// The simulated disk never passes on a setgid bit, so test/departments.py looks at that.
fn expect_modes_follow_folders(before: Map<Name, Int>) {
  modes = site_modes()
  for name, mode in modes {
    // A draft has the mode for where it's going.
    if is_draft(name) { continue }
    is_file = read_file_bytes("site/{name}") is not none
    folder_mode = modes.get(names.parent(name)) else panic("it's in a folder")
    inherited = folder_mode & if is_file { 0o666 } else { 0o777 }
    expect (name, mode) == (name, before.get(name) else inherited)
  }
}

type Umask = Int where 0 <= it <= 0o777

// Any mode that lets a folder's owner use it.
data FolderMode { special: Int where 0 <= it <= 3, others: Int where 0 <= it <= 0o77 }

fn FolderMode.bits(self) -> Int { @special * 0o1000 + 0o700 + @others }

test "others can read what's published under umask 077, and take its locks" with scenarios {
  with_site(small_site, () => {
    write_file("b/add/d/f.pdf", "form")
    set_mode("site", 0o2775)
    set_umask(0o077)
    expect run_command("submit site b").exit_code == 0
    expect mode_of("site/d/f.pdf") == 0o664
    expect mode_of("site/d") == 0o775 and mode_of("site/.publish/locks") == 0o775
    expect mode_of("site/.publish/locks/{locks.key_of("d/f.pdf") % 256}") == 0o664
  })
}

test "whatever the umask, all that's new has its folder's permissions" (
  umask: Umask,
  top: FolderMode,
  guide: FolderMode,
) with scenarios {
  with_site(small_site, () => {
    added = ["a.pdf", "ก.pdf", "new/a.html", "guide/a.pdf", "guide/new/deeper/a.pdf"]
    for name in added { write_file("b/add/{name}", "") }
    set_mode("site", top.bits())
    set_mode("site/guide", guide.bits())
    set_mode("site/ก.pdf", 0o754)
    before = site_modes()
    set_umask(umask)
    expect run_command(each("check site", "submit site b")).exit_code == 0
    expect_modes_follow_folders(before)
  })
}

test "wherever a bundle is cut off, neither run's umask shows" with scenarios {
  with_site(small_site, () => {
    write_file("b/add/guide/new/a.pdf", "")
    set_mode("site", 0o2775)
    set_mode("site/guide", 0o750)
    before = site_modes()
    set_umask(0o077)
    _ = simulate(() => run_command("submit site b"))
    expect_modes_follow_folders(before)
    set_umask(0o007)
    expect run_command("check site").exit_code == 0
    expect_modes_follow_folders(before)
  })
}

test "a draft that an older version left private isn't published that way" with scenarios {
  with_site(small_site, () => {
    before = site_modes()
    abandon_reorganization()
    set_mode("site/.publish/drafts/{reorganization_id()}/0", 0o600)
    expect simulate(() => run_command("check site")).exit_code != 1
    expect run_command("check site").exit_code == 0
    power_loss()
    expect_modes_follow_folders(before)
  })
}

test "a replaced file keeps its permissions" with scenarios {
  with_site(small_site, () => {
    write_departments()
    set_mode("site/guide/index.html", 0o664)
    expect run_command(Department.rewrites_guide.command()).exit_code == 0
    expect mode_of("site/guide/index.html") == 0o664
  })
}

test "a bundle that couldn't be moved into place is never committed" with scenarios {
  with_site(small_site, () => {
    write_departments()
    main_host().edit_disk(disk => {
      disk.folders["site/guide"] = true
      disk.mount("site/guide")
    })

    expect run_command(Department.rewrites_guide.command()).exit_code == 2
    expect run_command("check site") == CommandResult {}
  })
}

test "moved files and folders keep their permissions" with scenarios {
  with_site(folder_to_move, () => {
    set_modes_to_move()
    expect run_command("move site d x/e").exit_code == 0
    expect_modes_were_moved()
  })
}

test "a folder that's already there keeps its own permissions" with scenarios {
  with_site(folder_to_move, () => {
    set_modes_to_move()
    write_file("site/e/other", "")
    set_mode("site/e", 0o750)
    expect run_command("move site d e").exit_code == 0
    expect mode_of("site/e") == 0o750 and mode_of("site/e/sub") == 0o1711

    // A file's new folder isn't a moved one.
    expect run_command("move site e/sub/run.cgi bin/run.cgi").exit_code == 0
    expect mode_of("site/bin") == 0o775 and mode_of("site/bin/run.cgi") == 0o2755
  })
}

test "a bundle that adds to a folder that a move is making gets one folder's permissions"
    with scenarios {
  with_site([("d/a", "")], () => {
    set_mode("site/d", 0o700)
    write_file("b/add/e/b", "")
    (paused, other) = pause_at_each_operation(
      "submit site b",
      () => run_command("move site d e --wait 0s").exit_code,
    )
    expect paused.exit_code == 0 and other is none | some(0 | 3)
    expect (mode_of("site/e"), mode_of("site/e/b")) is (some(0o700), some(0o600))
      | (some(0o755), some(0o644))
  })
}

test "a forwarding page keeps the permissions that the page had" with scenarios {
  with_site(folder_to_move, () => {
    set_modes_to_move()
    mode = each(0o600, 0o444, 0o2755)
    set_mode("site/d/a.html", mode)
    expect run_command("move site d e --forward").exit_code == 0
    expect_forwarding_page("d/a.html", "/e/a.html")
    expect mode_of("site/d/a.html") == mode and mode_of("site/e/a.html") == mode
  })
}
