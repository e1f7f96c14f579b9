// Which folder a command takes for the site, and that it keeps to that folder.
import io
import server/scenarios { CommandResult, main_host, read_file, run_command, write_file }
import ./fixtures { small_site }
import ./helpers {
  after_opening_site, changes_tried, error_of, pause_at_each_operation, point_link, set_mode,
  site_contents, site_modes, with_site,
}

test "a site that isn't there is an error" with scenarios {
  with_site(small_site, () => {
    expect run_command("check x") == error_of("x: no such file or folder")
  })
}

test "a department's folder isn't taken for the site" with scenarios {
  files: [(Str, Str)] = [
    (".publish/hosts", "moi.example\n"),
    ("index.html", `<a href="dept/f.pdf">form</a>`),
    ("dept/f.pdf", "form"),
  ]
  with_site(files, () => {
    write_file("b/remove.txt", "f.pdf\n")
    expect run_command("submit site/dept b")
      == error_of("site/dept: this folder is inside the site /here/site")

    expect run_command("check site") == CommandResult {}
  })
}

// What a folder has under the name .publish.
type Marker = nothing | file | folder

// `markers` are those of three nested folders, and the command is given the innermost.
test "a command runs just if no site is above its folder, however that's named" (
  markers: [Marker; 3],
) with scenarios {
  with_site([], () => {
    folders = ["/srv", "/srv/กอง", "/srv/กอง/dept"]
    for level, folder in folders {
      match markers[level] {
        :folder => write_file("{folder}/.publish/hosts", "")
        :file if level < 2 => write_file("{folder}/.publish", "")
        else => {}
      }
    }

    write_file("/srv/กอง/dept/below/.publish/hosts", "")
    write_file("b/add/a.pdf", "")

    // The link is in a site, which has no bearing on where it leads.
    write_file("other/.publish/hosts", "")
    point_link("other/link", "/srv/กอง/dept")

    way = each("/srv/กอง/dept", "../srv/./กอง/dept", "other/link")
    given = "{way}{each("", "/", "/.", "/below/..")}"
    changes_before = changes_tried()
    outcome = run_command(each("check {given}", "submit {given} b"))
    if markers[..2].find(:folder) is some(level) {
      expect outcome.exit_code == 2 and outcome.stdout == ""
      expect outcome.stderr.ends_with(" inside the site {folders[level]}\n")
      expect changes_tried() == changes_before
    } else {
      expect outcome.exit_code == 0
    }
  })
}

test "a move loses no file when SITE is pointed at another folder meanwhile" with scenarios {
  with_site([("f.pdf", "one")], () => {
    write_file("v2/f.pdf", "two")
    point_link("cur", "site")

    (outcome, _) = pause_at_each_operation(
      "move cur f.pdf g.pdf",
      first: after_opening_site,
      meanwhile: () => point_link("cur", "v2"),
    )
    expect read_file(if outcome.exit_code == 0 { "site/g.pdf" } else { "site/f.pdf" }) == "one"
    expect read_file("v2/f.pdf") == "two"
  })
}

// The site is in `place`/v1, and is named by the link `place`/cur.
fn write_linked_site(place: Path) {
  write_file("{place}/v1/a.html", "<a href=d/f.pdf><a href=gone>")
  write_file("{place}/v1/d/f.pdf", "one")
  write_file("{place}/v1/inner/add/a.pdf", "")
  point_link("{place}/cur", "v1")
}

fn swap_folders(one: Path, other: Path) {
  expect main_host().run_function(() => io.swap(one, other))
}

// Each * is the folder that holds the site. `other/v2` would give each of these another outcome.
table SiteCommand | text: Str                 | exit_code: Int {
  checks          | "check */cur"             | 1
  submits         | "submit */cur b"          | 0
  moves           | "move */cur d e"          | 0
  submits_a_part  | "submit */cur */v1/inner" | 2
  checks_a_part   | "check */cur/d"           | 2
}

test "whenever SITE comes to name another folder, a command does just what it would have"
    with scenarios {
  set_time_limit(120s)
  command = each(SiteCommand.all)
  is_renamed = command.exit_code != 2 and each(false, true)
  with_site([], () => {
    write_file("b/add/a.html", "<a href=d/g.pdf>")
    write_file("b/add/d/g.pdf", "new")
    write_file("b/remove.txt", "d/f.pdf")
    for place in ["calm", "busy"] {
      write_linked_site("./{place}")
      write_file("{place}/v1/.publish/hosts", "")
    }

    write_file("other/v2/d/f.pdf", "two")
    set_mode("other/v2/d", 0o555)
    other_before = (site_modes("other/v2"), site_contents("other/v2"))
    expected = run_command(command.text.replace("*", "calm"))
    expect expected.exit_code == command.exit_code

    (outcome, switched) = pause_at_each_operation(
      command.text.replace("*", "busy"),
      first: after_opening_site,
      meanwhile: () => if is_renamed {
        swap_folders("busy/v1", "other/v2")
      } else {
        point_link("busy/cur", "../other/v2")
      },
    )
    if is_renamed and switched is not none { swap_folders("busy/v1", "other/v2") }
    expect outcome == CommandResult { ..expected, stderr: expected.stderr.replace("calm", "busy") }
    expect site_contents("busy/v1") == site_contents("calm/v1")
    expect (site_modes("other/v2"), site_contents("other/v2")) == other_before
  })
}
