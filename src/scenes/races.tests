// Commands that run at the same time.
import server/scenarios { CommandResult, check_concurrent, read_file, run_command, write_file }
import ./fixtures {
  Department, form_move, reorganization_steps, small_site, write_departments, write_reorganization,
}
import ./helpers {
  check_both_ways, error_of, exit_codes_at_once, most_operations, pause_at_each_operation,
  site_contents, stopped, with_site, write_lock_files,
}

test "related bundles act as if one came after the other" with scenarios {
  set_time_limit(120s)
  pairs: List<(Department, Department)> = [
    (:cites_old_form, :withdraws_old_form),
    (:adds_news_file, :adds_news_folder),
    (:rewrites_guide, :withdraws_form),
    (:rewrites_guide, :rewrites_guide),
    (:withdraws_old_form, :withdraws_old_form),
  ]
  (one, other) = each(pairs)
  with_site(small_site, () => {
    write_departments()
    check_both_ways(one.command(), other.command())
  })
}

test "when an include and its target's withdrawal come at once, just one wins" with scenarios {
  with_site(small_site, () => {
    write_file("site/news/index.shtml", "")
    write_file("b/add/a.shtml", `<!--#include virtual="news/" -->`)
    write_file("c/remove.txt", "news/index.shtml")
    codes = exit_codes_at_once(["submit site b", "submit site c"])
    expect codes.sorted() == [0, 1]
    expect (read_file("site/a.shtml") is none) == (read_file("site/news/index.shtml") is none)
  })
}

test "a bundle locks again if the page that it replaces gains a link meanwhile" with scenarios {
  with_site(small_site, () => {
    write_departments()
    write_file("b/add/guide/index.html", "no links")
    check_concurrent("submit site b", Department.rewrites_guide.command())
  })
}

test "when all departments submit at once, just one of each rival pair wins" with scenarios {
  with_site(small_site, () => {
    write_departments()
    codes = exit_codes_at_once(Department.all.map(bundle => bundle.command()))
    [cites, also_cites, withdraws_old, file, folder, rewrites, withdraws] =
      codes else panic("one for each")
    expect codes.all(code => code is 0 | 1)
    expect [cites, also_cites, rewrites].all(code => code != withdraws_old)
    expect file != folder
    expect withdraws == 1 or rewrites == 0
    expect run_command("check site") == CommandResult {}
  })
}

test "a bundle never waits for an unrelated one, wherever that one stops" with scenarios {
  with_site(small_site, () => {
    write_departments()
    (paused, other) = pause_at_each_operation(
      Department.cites_old_form.command(),
      () => run_command("{Department.also_cites_old_form.command()} --wait 0s"),
    )
    expect paused == CommandResult { stdout: "published a.html\n" }
    if other is some(outcome) {
      expect outcome == CommandResult { stdout: "published b.html\n" }
    }
  })
}

test "a withdrawal reads on when unrelated bundles take away a page that it listed" with scenarios {
  with_site(small_site, () => {
    write_departments()
    write_file("site/lone.html", "")
    write_file("b/remove.txt", "lone.html")
    write_file("c/add/lone.html/a.pdf", "")
    others = each(["b"][..], ["b", "c"][..])
    (paused, codes) = pause_at_each_operation(
      Department.withdraws_old_form.command(),
      () => others.map(bundle => run_command("submit site {bundle} --wait 0s").exit_code),
    )
    expect paused == CommandResult { stdout: "withdrew เก่า.pdf\n" }
    expect (codes else []).all(code => code == 0)
  })
}

test "a form that's edited while it's copied is published whole or not at all" with scenarios {
  with_site(small_site, () => {
    write_file("b/add/a.pdf", "first")
    (outcome, _) =
      pause_at_each_operation("submit site b", () => write_file("b/add/a.pdf", "the second draft"))
    if read_file("site/a.pdf") is some(published) {
      expect outcome.exit_code == 0 and published is "first" | "the second draft"
    } else {
      expect outcome == error_of("b/add/a.pdf: it has changed since it was read")
    }
  })
}

test "visitors see a bundle's steps in order, and check waits for the last" with scenarios {
  with_site(small_site, () => {
    write_reorganization()
    (outcome, _) = pause_at_each_operation("submit site b", () => {
      [a, b, home, guide, form] = reorganization_steps() else panic("there are five steps")
      expect form <= guide <= home <= (a and b)
      checked = run_command("check site --wait 10ms")
      if a or b {
        expect form or checked == stopped(3, "gave up waiting for /")
      }
    })

    expect outcome.exit_code == 0
  })
}

test "check keeps bundles out for as long as it reads" with scenarios {
  with_site(small_site, () => {
    write_reorganization()
    check_concurrent("check site", "submit site b")
  })
}

// Bundles that bear on that move. `file` is the bundle's only file.
table Rival        | file: Str              | contents: Str {
  edits_referrer   | "add/guide/index.html" | "edited <a href=../ก.pdf>"
  drops_link       | "add/guide/index.html" | "edited"
  replaces_form    | "add/ก.pdf"            | "new form"
  cites_old_name   | "add/a.html"           | "<a href=ก.pdf>"
  cites_new_name   | "add/a.html"           | "<a href=forms/ก.pdf>"
  takes_new_name   | "add/forms/ก.pdf"      | "another form"
  takes_new_folder | "add/forms"            | ""
}

test "a move and a related bundle act as if one came after the other" with scenarios {
  set_time_limit(120s)
  rival = each(Rival.all)
  with_site(small_site, () => {
    write_file("b/{rival.file}", rival.contents)
    check_both_ways(form_move, "submit site b")
  })
}

test "a folder's move takes turns with other moves, and with what's added to it" with scenarios {
  set_time_limit(120s)
  other =
    each(form_move, "move site index.html home.html", "move site guide manual", "submit site b")
  with_site(small_site, () => {
    write_file("b/add/guide/more/a.pdf", "")
    write_lock_files()
    check_both_ways("move site guide a/guide", other)
  })
}

test "a link to a folder keeps its file, whether it's published before a move or after"
    with scenarios {
  with_site([("a.html", ""), ("d/index.htm", "")], () => {
    write_file("b/add/b.html", "<a href=d/>")
    check_both_ways("move site a.html d/index.html", "submit site b")
  })
}

test "a move with --forward and a related change act as if one came after the other"
    with scenarios {
  set_time_limit(120s)
  forwarding_move = "move site d/index.html e/a.html --forward"
  other = each(
    "submit site edits",
    "submit site cites",
    "submit site withdraws",
    "move site e/a.html b.html --forward",
  )
  with_site([("d/index.html", "notice")], () => {
    write_file("edits/add/d/index.html", "edited")
    write_file("cites/add/a.html", "<a href=d/>")
    write_file("withdraws/remove.txt", "d/index.html")
    write_lock_files()
    check_both_ways(forwarding_move, other)
  })
}

test "a move neither holds up an unrelated bundle nor breaks a link, wherever it stops"
    with scenarios {
  with_site(small_site, () => {
    write_departments()
    (paused, other) = pause_at_each_operation(
      form_move,
      last: 2 * most_operations,
      meanwhile: () => {
        is_updated =
          read_file("site/guide/index.html") == "<a href=../forms/%E0%B8%81.pdf><a href=/>"
        expect read_file(if is_updated { "site/forms/ก.pdf" } else { "site/ก.pdf" }) == "form"
        run_command("{Department.cites_old_form.command()} --wait 0s")
      },
    )
    expect paused
      == CommandResult { stdout: "moved ก.pdf -> forms/ก.pdf\nupdated guide/index.html\n" }
    if other is some(outcome) {
      expect outcome == CommandResult { stdout: "published a.html\n" }
    }
  })
}

test "a move gives up when its time runs out, and changes nothing" with scenarios {
  with_site(small_site, () => {
    (_, moved) = pause_at_each_operation("check site", () => run_command("{form_move} --wait 10ms"))
    outcome = moved else return
    if outcome.exit_code == 0 { return }
    expect outcome == stopped(3, "gave up waiting for /")
    expect read_file("site/ก.pdf") == "form" and not site_contents().has("forms")
  })
}
