// Runs that are cut off by a kill, a power cut or a failing disk, and the runs that come after
// them.
import codec
import server/scenarios {
  CommandResult, check_concurrent, power_loss, read_file, remove_file, run_command, write_file,
}
import ./fixtures {
  Department, abandon_reorganization, expect_modes_were_moved, folder_to_move, form_move,
  reorganization_id, reorganization_steps, set_modes_to_move, small_site, write_departments,
  write_reorganization,
}
import ./helpers {
  abandon, expect_forwarding_page, mode_of, plan_id, saved_plan, error_of, is_draft, set_mode,
  site_contents, site_modes, with_site,
}

test "whatever fails, the next run finds all of a bundle or none, as it reported" with scenarios {
  with_site(small_site, () => {
    write_reorganization()
    code = simulate(() => run_command("submit site b")).exit_code
    expect run_command("check site").exit_code == 0
    steps_made = reorganization_steps().count(is_made => is_made)
    match code {
      0 | 4 => expect steps_made == 5
      2 => expect steps_made == 0
      // The commit itself failed, or SIGKILL or SIGTERM ended the run.
      else => expect code is 5 | 137 | 143 and steps_made is 0 | 5
    }
  })
}

test "after a power cut, a page's new version and its form are in just one place" with scenarios {
  with_site([("a.html", `<a href="f.pdf">form</a>`), ("f.pdf", "old")], () => {
    write_file("b/add/a.html", `<a href="g.pdf">form</a>`)
    write_file("b/add/g.pdf", "new")
    write_file("b/remove.txt", "f.pdf\n")
    outcome = simulate(only: [:crash, :power_loss], () => run_command("submit site b"))
    power_loss()

    // Once the removals have begun, no file that was moved in comes back as a draft too.
    if read_file("site/f.pdf") is none { expect not site_modes().any((name, _) => is_draft(name)) }

    expect run_command("check site").exit_code == 0
    files = ["a.html", "f.pdf", "g.pdf"].map(name => read_file("site/{name}") else "-").join(" ")
    if outcome.exit_code == 0 {
      expect outcome.stdout == "published g.pdf\npublished a.html\nwithdrew f.pdf\n"
    } else if files == `<a href="f.pdf">form</a> old -` {
      return
    }

    expect files == `<a href="g.pdf">form</a> - new`
  })
}

test "a bundle that was cut off still keeps a rival from withdrawing its target" with scenarios {
  with_site(small_site, () => {
    write_departments()
    write_reorganization()
    _ = simulate(() => run_command("submit site b"))
    rival = run_command(Department.withdraws_old_form.command())
    expect rival.stdout is "withdrew เก่า.pdf\n" | "new/a.html -> /เก่า.pdf\n"
    expect run_command("check site") == CommandResult {}
    expect reorganization_steps().all(is_made => is_made == (rival.exit_code == 1))
  })
}

test "an unrelated bundle finishes one that was cut off" with scenarios {
  with_site(small_site, () => {
    write_departments()
    write_reorganization()
    _ = simulate(() => run_command("submit site b"))
    expect run_command(Department.adds_news_file.command()).stdout == "published news\n"
    expect run_command("check site") == CommandResult {}
  })
}

test "a bundle that was cut off can be submitted again" with scenarios {
  with_site(small_site, () => {
    write_reorganization()
    _ = simulate(() => run_command("submit site b"))
    again = run_command("submit site b")
    expect again.exit_code == 0 or again.stdout == """
      guide/index.html: there's no such file to withdraw
      ก.pdf: there's no such file to withdraw

      """
    expect reorganization_steps().all(is_made => is_made)
  })
}

test "a run that fails as it finishes another's bundle leaves all of that or none" with scenarios {
  set_time_limit(120s)
  with_site(small_site, () => {
    write_departments()
    abandon_reorganization()
    _ = simulate(() => run_command(Department.adds_news_file.command()))
    expect run_command("check site").exit_code == 0
    expect reorganization_steps().count(is_made => is_made) is 0 | 5
  })
}

test "two runs that find one interrupted bundle finish it just once" with scenarios {
  with_site(small_site, () => {
    write_departments()
    abandon_reorganization()
    write_file("restores/add/ก.pdf", "the form is back")
    check_concurrent(Department.adds_news_file.command(), "submit site restores")
  })
}

test "an interrupted bundle that can't be finished holds up only related ones" with scenarios {
  with_site(small_site, () => {
    write_departments()
    abandon_reorganization()
    set_mode("site/guide", 0o555)
    stuck = error_of("can't finish an interrupted bundle: site/guide/index.html: access is denied")
    expect run_command(Department.adds_news_file.command())
      == CommandResult { stdout: "published news\n", stderr: stuck.stderr }
    expect run_command(Department.withdraws_old_form.command()) == stuck

    set_mode("site/guide", 0o755)
    expect run_command("check site") == CommandResult {
      stderr: "publish: finished an interrupted bundle (3 published, 2 withdrawn)\n",
    }
  })
}

test "a bundle whose draft was lost publishes no page that needs it" with scenarios {
  with_site(small_site, () => {
    abandon_reorganization()
    remove_file("site/.publish/drafts/{reorganization_id()}/0")
    expect run_command("check site").exit_code == 2
    expect not reorganization_steps().has(true)
  })
}

test "a plan under another's name is damaged" with scenarios {
  with_site(small_site, () => {
    abandon_reorganization()
    write_file(
      "site/.publish/plans/0",
      saved_plan(reorganization_id()) else panic("it was committed"),
    )
    expect run_command("check site")
      == error_of("site/.publish/plans/0: this bundle's plan is damaged")
  })
}

test "a plan that can't be read stops the work" with scenarios {
  with_site(small_site, () => {
    write_departments()
    write_file("site/.publish/plans/0", "?")
    expect run_command(Department.adds_news_file.command())
      == error_of("site/.publish/plans/0: this bundle's plan is damaged")
  })
}

test "whatever fails, the next run finds all of a move or none, permissions too" with scenarios {
  set_time_limit(120s)
  with_site(folder_to_move, () => {
    set_modes_to_move()
    before = site_contents()
    code = simulate(() => run_command("move site d x/e")).exit_code
    expect run_command("check site").exit_code == 0
    power_loss()
    if site_contents() == before {
      expect code is 2 | 5 | 137 | 143
      return
    }

    expect code is 0 | 4 | 5 | 137 | 143
    expect_modes_were_moved()
    expect site_contents()
        .filter_map((name, contents) => "{name}: {(try contents).utf8_lossy()}")
        .sorted()
      == [
        "index.html: <a href=x/e/a.html>",
        "x/e/a.html: <a href=../../index.html><a href=sub/signed.pdf>",
        "x/e/sub/run.cgi: script",
        "x/e/sub/signed.pdf: form",
      ]
  })
}

test "a move that was cut off is finished before a page that it rewrites is edited" with scenarios {
  set_time_limit(120s)
  with_site(small_site, () => {
    write_file("b/add/guide/index.html", "edited")
    _ = simulate(() => run_command(form_move))
    expect run_command("submit site b").exit_code == 0
    expect run_command("check site") == CommandResult {}
    expect read_file("site/guide/index.html") == "edited"
    expect [read_file("site/ก.pdf"), read_file("site/forms/ก.pdf")].filter_map(form => form)
      == ["form"]
  })
}

test "a move finishes an interrupted bundle first, and rewrites that bundle's pages"
    with scenarios {
  with_site(small_site, () => {
    abandon_reorganization()
    expect run_command("move site เก่า.pdf old.pdf") == CommandResult {
      stdout: "moved เก่า.pdf -> old.pdf\nupdated new/a.html\n",
      stderr: "publish: finished an interrupted bundle (3 published, 2 withdrawn)\n",
    }
  })
}

// In hex, what earlier versions save for the move below. Any version may have to finish it.
const forwarding_plan = """
  84c13b834cab5396616448652f612e68746d6c43652f6243652f6348642f612e68746d6c82d4492ce06843642f634364
  2f6248652f612e68746d6c43652f6243652f6348642f612e68746d6c416441656f53652f612e68746d6c2f696e646578
  2e68746d6c52652f612e68746d6c2f696e6465782e68746d54652f612e68746d6c2f696e6465782e7368746d6c48652f
  612e68746d6c4e642f632f696e6465782e68746d6c4d642f632f696e6465782e68746d4f642f632f696e6465782e7368
  746d6c43642f634e642f622f696e6465782e68746d6c4d642f622f696e6465782e68746d4f642f622f696e6465782e73
  68746d6c43642f62404164416582777ea2f76848652f612e68746d6c48642f612e68746d6c43652f6243642f6243652f
  6343642f6348642f612e68746d6c48642f612e68746d6c62416541646243642f6243642f63
  """

test "a move's plan is saved and finished as it always was" with scenarios {
  with_site([("d/a.html", "notice"), ("d/b", "one"), ("d/c", "two")], () => {
    set_mode("site/d", 0o750)
    set_mode("site/d/a.html", 0o2750)
    set_mode("site/d/b", 0o600)
    id = plan_id("e/a.html")
    abandon("move site d e --forward", id)
    expect codec.hex(saved_plan(id) else panic("it was committed"))
      == forwarding_plan.replace("\n", "")

    expect run_command("check site") == CommandResult {
      stderr: "publish: finished an interrupted bundle (4 published, 2 withdrawn)\n",
    }

    expect_forwarding_page("d/a.html", "/e/a.html")
    expect read_file("site/e/a.html") == "notice" and read_file("site/d/b") is none
    expect mode_of("site/e") == 0o750 and mode_of("site/e/b") == 0o600
    expect mode_of("site/d/a.html") == 0o2750 and mode_of("site/e/a.html") == 0o2750
  })
}
