// These tests run the real main on a simulated machine.
import server/scenarios { CommandResult, run_command, write_file }

// The home page links to a guide, which links to a form. Nothing links to เก่า.pdf.
fn with_site(scene: fn()) {
  scenarios.run(main, autostart: false, () => {
    write_file("site/index.html", "<a href=guide/>")
    write_file("site/guide/index.html", "<a href=../%E0%B8%81.pdf><a href=/>")
    write_file("site/ก.pdf", "form")
    write_file("site/เก่า.pdf", "old form")
    scene()
  })
}

test "check lists the broken links" with scenarios {
  with_site(() => {
    expect run_command("check site") == CommandResult {}
    write_file("site/a.html", "<a href=ข.pdf><a href=guide><a href=ก.pdf/>")
    expect run_command("check site") == CommandResult {
      exit_code: 1,
      stdout: "a.html -> /ข.pdf\na.html -> /ก.pdf/\n",
      stderr: "publish: found broken links in 1 page\n",
    }
  })
}

test "full addresses are local once the site lists its hosts" with scenarios {
  with_site(() => {
    write_file("site/a.html", "<a href=https://ministry.example/gone>")
    expect run_command("check site") == CommandResult {}
    write_file(
      "site/.publish/hosts",
      each("a.example\r\nMinistry.example\r\n", "\u{feff}https://ministry.example/"),
    )
    expect run_command("check site").stdout == "a.html -> /gone\n"
  })
}

test "a site that isn't there is an error" with scenarios {
  with_site(() => {
    expect run_command("check x")
      == CommandResult { exit_code: 2, stderr: "publish: x: no such file or folder\n" }
  })
}
