// These tests run the real main on a simulated machine.
import server/scenarios {
  CommandResult, check_concurrent, power_loss, read_file, remove_file, run_command, write_file,
}
import ./scenes/fixtures {
  Department, abandon_reorganization, expect_modes_were_moved, folder_to_move, form_move,
  reorganization_id, reorganization_steps, saved_plan, set_modes_to_move, small_site,
  write_departments, write_reorganization,
}
import ./scenes/helpers {
  check_both_ways, error_of, exit_codes_at_once, is_draft, most_operations, pause_at_each_operation,
  set_mode, site_contents, site_modes, stopped, with_site, write_lock_files,
}

test "related bundles act as if one came after the other" with scenarios {
  set_time_limit(120s)
  pairs: List<(Department, Department)> = [
    (:cites_old_form, :withdraws_old_form),
    (:adds_news_file, :adds_news_folder),
    (:rewrites_guide, :withdraws_form),
    (:rewrites_guide, :rewrites_guide),
    (:withdraws_old_form, :withdraws_old_form),
  ]
  (one, other) = each(pairs)
  with_site(small_site, () => {
    write_departments()
    check_both_ways(one.command(), other.command())
  })
}

test "when an include and its target's withdrawal come at once, just one wins" with scenarios {
  with_site(small_site, () => {
    write_file("site/news/index.shtml", "")
    write_file("b/add/a.shtml", `<!--#include virtual="news/" -->`)
    write_file("c/remove.txt", "news/index.shtml")
    codes = exit_codes_at_once(["submit site b", "submit site c"])
    expect codes.sorted() == [0, 1]
    expect (read_file("site/a.shtml") is none) == (read_file("site/news/index.shtml") is none)
  })
}

test "a bundle locks again if the page that it replaces gains a link meanwhile" with scenarios {
  with_site(small_site, () => {
    write_departments()
    write_file("b/add/guide/index.html", "no links")
    check_concurrent("submit site b", Department.rewrites_guide.command())
  })
}

test "a bundle never waits for an unrelated one, wherever that one stops" with scenarios {
  with_site(small_site, () => {
    write_departments()
    (paused, other) = pause_at_each_operation(
      Department.cites_old_form.command(),
      () => run_command("{Department.also_cites_old_form.command()} --wait 0s"),
    )
    expect paused == CommandResult { stdout: "published a.html\n" }
    if other is some(outcome) {
      expect outcome == CommandResult { stdout: "published b.html\n" }
    }
  })
}

test "a withdrawal reads on when unrelated bundles take away a page that it listed" with scenarios {
  with_site(small_site, () => {
    write_departments()
    write_file("site/lone.html", "")
    write_file("b/remove.txt", "lone.html")
    write_file("c/add/lone.html/a.pdf", "")
    others = each(["b"][..], ["b", "c"][..])
    (paused, codes) = pause_at_each_operation(
      Department.withdraws_old_form.command(),
      () => others.map(bundle => run_command("submit site {bundle} --wait 0s").exit_code),
    )
    expect paused == CommandResult { stdout: "withdrew เก่า.pdf\n" }
    expect (codes else []).all(code => code == 0)
  })
}

test "a form that's edited while it's copied is published whole or not at all" with scenarios {
  with_site(small_site, () => {
    write_file("b/add/a.pdf", "first")
    (outcome, _) =
      pause_at_each_operation("submit site b", () => write_file("b/add/a.pdf", "the second draft"))
    if read_file("site/a.pdf") is some(published) {
      expect outcome.exit_code == 0 and published is "first" | "the second draft"
    } else {
      expect outcome == error_of("b/add/a.pdf: it has changed since it was read")
    }
  })
}

test "when all departments submit at once, just one of each rival pair wins" with scenarios {
  with_site(small_site, () => {
    write_departments()
    codes = exit_codes_at_once(Department.all.map(bundle => bundle.command()))
    [cites, also_cites, withdraws_old, file, folder, rewrites, withdraws] =
      codes else panic("one for each")
    expect codes.all(code => code is 0 | 1)
    expect [cites, also_cites, rewrites].all(code => code != withdraws_old)
    expect file != folder
    expect withdraws == 1 or rewrites == 0
    expect run_command("check site") == CommandResult {}
  })
}

test "whatever fails, the next run finds all of a bundle or none, as it reported" with scenarios {
  with_site(small_site, () => {
    write_reorganization()
    code = simulate(() => run_command("submit site b")).exit_code
    expect run_command("check site").exit_code == 0
    steps_made = reorganization_steps().count(is_made => is_made)
    match code {
      0 | 4 => expect steps_made == 5
      2 => expect steps_made == 0
      // The commit itself failed, or SIGKILL or SIGTERM ended the run.
      else => expect code is 5 | 137 | 143 and steps_made is 0 | 5
    }
  })
}

test "after a power cut, a page's new version and its form are in just one place" with scenarios {
  with_site([("a.html", `<a href="f.pdf">form</a>`), ("f.pdf", "old")], () => {
    write_file("b/add/a.html", `<a href="g.pdf">form</a>`)
    write_file("b/add/g.pdf", "new")
    write_file("b/remove.txt", "f.pdf\n")
    outcome = simulate(only: [:crash, :power_loss], () => run_command("submit site b"))
    power_loss()

    // Once the removals have begun, no file that was moved in comes back as a draft too.
    if read_file("site/f.pdf") is none { expect not site_modes().any((name, _) => is_draft(name)) }

    expect run_command("check site").exit_code == 0
    files = ["a.html", "f.pdf", "g.pdf"].map(name => read_file("site/{name}") else "-").join(" ")
    if outcome.exit_code == 0 {
      expect outcome.stdout == "published g.pdf\npublished a.html\nwithdrew f.pdf\n"
    } else if files == `<a href="f.pdf">form</a> old -` {
      return
    }

    expect files == `<a href="g.pdf">form</a> - new`
  })
}

test "a bundle that was cut off still keeps a rival from withdrawing its target" with scenarios {
  with_site(small_site, () => {
    write_departments()
    write_reorganization()
    _ = simulate(() => run_command("submit site b"))
    rival = run_command(Department.withdraws_old_form.command())
    expect rival.stdout is "withdrew เก่า.pdf\n" | "new/a.html -> /เก่า.pdf\n"
    expect run_command("check site") == CommandResult {}
    expect reorganization_steps().all(is_made => is_made == (rival.exit_code == 1))
  })
}

test "an unrelated bundle finishes one that was cut off" with scenarios {
  with_site(small_site, () => {
    write_departments()
    write_reorganization()
    _ = simulate(() => run_command("submit site b"))
    expect run_command(Department.adds_news_file.command()).stdout == "published news\n"
    expect run_command("check site") == CommandResult {}
  })
}

test "a bundle that was cut off can be submitted again" with scenarios {
  with_site(small_site, () => {
    write_reorganization()
    _ = simulate(() => run_command("submit site b"))
    again = run_command("submit site b")
    expect again.exit_code == 0 or again.stdout == """
      guide/index.html: there's no such file to withdraw
      ก.pdf: there's no such file to withdraw

      """
    expect reorganization_steps().all(is_made => is_made)
  })
}

test "a run that fails as it finishes another's bundle leaves all of that or none" with scenarios {
  set_time_limit(120s)
  with_site(small_site, () => {
    write_departments()
    abandon_reorganization()
    _ = simulate(() => run_command(Department.adds_news_file.command()))
    expect run_command("check site").exit_code == 0
    expect reorganization_steps().count(is_made => is_made) is 0 | 5
  })
}

test "two runs that find one interrupted bundle finish it just once" with scenarios {
  with_site(small_site, () => {
    write_departments()
    abandon_reorganization()
    write_file("restores/add/ก.pdf", "the form is back")
    check_concurrent(Department.adds_news_file.command(), "submit site restores")
  })
}

test "an interrupted bundle that can't be finished holds up only related ones" with scenarios {
  with_site(small_site, () => {
    write_departments()
    abandon_reorganization()
    set_mode("site/guide", 0o555)
    stuck = error_of("can't finish an interrupted bundle: site/guide/index.html: access is denied")
    expect run_command(Department.adds_news_file.command())
      == CommandResult { stdout: "published news\n", stderr: stuck.stderr }
    expect run_command(Department.withdraws_old_form.command()) == stuck

    set_mode("site/guide", 0o755)
    expect run_command("check site") == CommandResult {
      stderr: "publish: finished an interrupted bundle (3 published, 2 withdrawn)\n",
    }
  })
}

test "a bundle whose draft was lost publishes no page that needs it" with scenarios {
  with_site(small_site, () => {
    abandon_reorganization()
    remove_file("site/.publish/drafts/{reorganization_id()}/0")
    expect run_command("check site").exit_code == 2
    expect not reorganization_steps().has(true)
  })
}

test "a plan under another's name is damaged" with scenarios {
  with_site(small_site, () => {
    abandon_reorganization()
    write_file("site/.publish/plans/0", saved_plan() else panic("it was committed"))
    expect run_command("check site")
      == error_of("site/.publish/plans/0: this bundle's plan is damaged")
  })
}

test "visitors see a bundle's steps in order, and check waits for the last" with scenarios {
  with_site(small_site, () => {
    write_reorganization()
    (outcome, _) = pause_at_each_operation("submit site b", () => {
      [a, b, home, guide, form] = reorganization_steps() else panic("there are five steps")
      expect form <= guide <= home <= (a and b)
      checked = run_command("check site --wait 10ms")
      if a or b {
        expect form or checked == stopped(3, "gave up waiting for /")
      }
    })

    expect outcome.exit_code == 0
  })
}

test "check keeps bundles out for as long as it reads" with scenarios {
  with_site(small_site, () => {
    write_reorganization()
    check_concurrent("check site", "submit site b")
  })
}

test "a plan that can't be read stops the work" with scenarios {
  with_site(small_site, () => {
    write_departments()
    write_file("site/.publish/plans/0", "?")
    expect run_command(Department.adds_news_file.command())
      == error_of("site/.publish/plans/0: this bundle's plan is damaged")
  })
}

test "whatever fails, the next run finds all of a move or none, permissions too" with scenarios {
  set_time_limit(120s)
  with_site(folder_to_move, () => {
    set_modes_to_move()
    before = site_contents()
    code = simulate(() => run_command("move site d x/e")).exit_code
    expect run_command("check site").exit_code == 0
    power_loss()
    if site_contents() == before {
      expect code is 2 | 5 | 137 | 143
      return
    }

    expect code is 0 | 4 | 5 | 137 | 143
    expect_modes_were_moved()
    expect site_contents()
        .filter_map((name, contents) => "{name}: {(try contents).utf8_lossy()}")
        .sorted()
      == [
        "index.html: <a href=x/e/a.html>",
        "x/e/a.html: <a href=../../index.html><a href=sub/signed.pdf>",
        "x/e/sub/run.cgi: script",
        "x/e/sub/signed.pdf: form",
      ]
  })
}

// Bundles that bear on that move. `file` is the bundle's only file.
table Rival        | file: Str              | contents: Str {
  edits_referrer   | "add/guide/index.html" | "edited <a href=../ก.pdf>"
  drops_link       | "add/guide/index.html" | "edited"
  replaces_form    | "add/ก.pdf"            | "new form"
  cites_old_name   | "add/a.html"           | "<a href=ก.pdf>"
  cites_new_name   | "add/a.html"           | "<a href=forms/ก.pdf>"
  takes_new_name   | "add/forms/ก.pdf"      | "another form"
  takes_new_folder | "add/forms"            | ""
}

test "a move and a related bundle act as if one came after the other" with scenarios {
  set_time_limit(120s)
  rival = each(Rival.all)
  with_site(small_site, () => {
    write_file("b/{rival.file}", rival.contents)
    check_both_ways(form_move, "submit site b")
  })
}

test "a folder's move takes turns with other moves, and with what's added to it" with scenarios {
  set_time_limit(120s)
  other =
    each(form_move, "move site index.html home.html", "move site guide manual", "submit site b")
  with_site(small_site, () => {
    write_file("b/add/guide/more/a.pdf", "")
    write_lock_files()
    check_both_ways("move site guide a/guide", other)
  })
}

test "a link to a folder keeps its file, whether it's published before a move or after"
    with scenarios {
  with_site([("a.html", ""), ("d/index.htm", "")], () => {
    write_file("b/add/b.html", "<a href=d/>")
    check_both_ways("move site a.html d/index.html", "submit site b")
  })
}

test "a move neither holds up an unrelated bundle nor breaks a link, wherever it stops"
    with scenarios {
  with_site(small_site, () => {
    write_departments()
    (paused, other) = pause_at_each_operation(
      form_move,
      last: 2 * most_operations,
      meanwhile: () => {
        is_updated =
          read_file("site/guide/index.html") == "<a href=../forms/%E0%B8%81.pdf><a href=/>"
        expect read_file(if is_updated { "site/forms/ก.pdf" } else { "site/ก.pdf" }) == "form"
        run_command("{Department.cites_old_form.command()} --wait 0s")
      },
    )
    expect paused
      == CommandResult { stdout: "moved ก.pdf -> forms/ก.pdf\nupdated guide/index.html\n" }
    if other is some(outcome) {
      expect outcome == CommandResult { stdout: "published a.html\n" }
    }
  })
}

test "a move gives up when its time runs out, and changes nothing" with scenarios {
  with_site(small_site, () => {
    (_, moved) = pause_at_each_operation("check site", () => run_command("{form_move} --wait 10ms"))
    outcome = moved else return
    if outcome.exit_code == 0 { return }
    expect outcome == stopped(3, "gave up waiting for /")
    expect read_file("site/ก.pdf") == "form" and not site_contents().has("forms")
  })
}

test "a move that was cut off is finished before a page that it rewrites is edited" with scenarios {
  set_time_limit(120s)
  with_site(small_site, () => {
    write_file("b/add/guide/index.html", "edited")
    _ = simulate(() => run_command(form_move))
    expect run_command("submit site b").exit_code == 0
    expect run_command("check site") == CommandResult {}
    expect read_file("site/guide/index.html") == "edited"
    expect [read_file("site/ก.pdf"), read_file("site/forms/ก.pdf")].filter_map(form => form)
      == ["form"]
  })
}

test "a move finishes an interrupted bundle first, and rewrites that bundle's pages"
    with scenarios {
  with_site(small_site, () => {
    abandon_reorganization()
    expect run_command("move site เก่า.pdf old.pdf") == CommandResult {
      stdout: "moved เก่า.pdf -> old.pdf\nupdated new/a.html\n",
      stderr: "publish: finished an interrupted bundle (3 published, 2 withdrawn)\n",
    }
  })
}

test "a move with --forward and a related change act as if one came after the other"
    with scenarios {
  set_time_limit(120s)
  forwarding_move = "move site d/index.html e/a.html --forward"
  other = each(
    "submit site edits",
    "submit site cites",
    "submit site withdraws",
    "move site e/a.html b.html --forward",
  )
  with_site([("d/index.html", "notice")], () => {
    write_file("edits/add/d/index.html", "edited")
    write_file("cites/add/a.html", "<a href=d/>")
    write_file("withdraws/remove.txt", "d/index.html")
    write_lock_files()
    check_both_ways(forwarding_move, other)
  })
}
