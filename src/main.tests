// These tests run the real main on a simulated machine.
import io
import server/scenarios {
  CommandResult, check_concurrent, main_host, power_loss, read_file, remove_file, run_command,
  write_file,
}
import ./scenes/fixtures {
  Department, abandon_reorganization, expect_modes_were_moved, folder_to_move, form_move,
  reorganization_id, reorganization_steps, saved_plan, set_modes_to_move, small_site,
  write_departments, write_reorganization,
}
import ./scenes/helpers {
  changes_tried, check_both_ways, error_of, exit_codes_at_once, expect_forwarding_page,
  expect_no_move, is_draft, misfit_move_of, mode_of, most_operations, pause_at_each_operation,
  point_link, refusal_of, set_mode, site_contents, site_modes, stopped, stuck_move_of, with_site,
  write_lock_files,
}

test "related bundles act as if one came after the other" with scenarios {
  set_time_limit(120s)
  pairs: List<(Department, Department)> = [
    (:cites_old_form, :withdraws_old_form),
    (:adds_news_file, :adds_news_folder),
    (:rewrites_guide, :withdraws_form),
    (:rewrites_guide, :rewrites_guide),
    (:withdraws_old_form, :withdraws_old_form),
  ]
  (one, other) = each(pairs)
  with_site(small_site, () => {
    write_departments()
    check_both_ways(one.command(), other.command())
  })
}

test "when an include and its target's withdrawal come at once, just one wins" with scenarios {
  with_site(small_site, () => {
    write_file("site/news/index.shtml", "")
    write_file("b/add/a.shtml", `<!--#include virtual="news/" -->`)
    write_file("c/remove.txt", "news/index.shtml")
    codes = exit_codes_at_once(["submit site b", "submit site c"])
    expect codes.sorted() == [0, 1]
    expect (read_file("site/a.shtml") is none) == (read_file("site/news/index.shtml") is none)
  })
}

test "a bundle locks again if the page that it replaces gains a link meanwhile" with scenarios {
  with_site(small_site, () => {
    write_departments()
    write_file("b/add/guide/index.html", "no links")
    check_concurrent("submit site b", Department.rewrites_guide.command())
  })
}

test "a bundle never waits for an unrelated one, wherever that one stops" with scenarios {
  with_site(small_site, () => {
    write_departments()
    (paused, other) = pause_at_each_operation(
      Department.cites_old_form.command(),
      () => run_command("{Department.also_cites_old_form.command()} --wait 0s"),
    )
    expect paused == CommandResult { stdout: "published a.html\n" }
    if other is some(outcome) {
      expect outcome == CommandResult { stdout: "published b.html\n" }
    }
  })
}

test "a withdrawal reads on when unrelated bundles take away a page that it listed" with scenarios {
  with_site(small_site, () => {
    write_departments()
    write_file("site/lone.html", "")
    write_file("b/remove.txt", "lone.html")
    write_file("c/add/lone.html/a.pdf", "")
    others = each(["b"][..], ["b", "c"][..])
    (paused, codes) = pause_at_each_operation(
      Department.withdraws_old_form.command(),
      () => others.map(bundle => run_command("submit site {bundle} --wait 0s").exit_code),
    )
    expect paused == CommandResult { stdout: "withdrew เก่า.pdf\n" }
    expect (codes else []).all(code => code == 0)
  })
}

test "a form that's edited while it's copied is published whole or not at all" with scenarios {
  with_site(small_site, () => {
    write_file("b/add/a.pdf", "first")
    (outcome, _) =
      pause_at_each_operation("submit site b", () => write_file("b/add/a.pdf", "the second draft"))
    if read_file("site/a.pdf") is some(published) {
      expect outcome.exit_code == 0 and published is "first" | "the second draft"
    } else {
      expect outcome == error_of("b/add/a.pdf: it has changed since it was read")
    }
  })
}

test "when all departments submit at once, just one of each rival pair wins" with scenarios {
  with_site(small_site, () => {
    write_departments()
    codes = exit_codes_at_once(Department.all.map(bundle => bundle.command()))
    [cites, also_cites, withdraws_old, file, folder, rewrites, withdraws] =
      codes else panic("one for each")
    expect codes.all(code => code is 0 | 1)
    expect [cites, also_cites, rewrites].all(code => code != withdraws_old)
    expect file != folder
    expect withdraws == 1 or rewrites == 0
    expect run_command("check site") == CommandResult {}
  })
}

test "whatever fails, the next run finds all of a bundle or none, as it reported" with scenarios {
  with_site(small_site, () => {
    write_reorganization()
    code = simulate(() => run_command("submit site b")).exit_code
    expect run_command("check site").exit_code == 0
    steps_made = reorganization_steps().count(is_made => is_made)
    match code {
      0 | 4 => expect steps_made == 5
      2 => expect steps_made == 0
      // The commit itself failed, or SIGKILL or SIGTERM ended the run.
      else => expect code is 5 | 137 | 143 and steps_made is 0 | 5
    }
  })
}

test "after a power cut, a page's new version and its form are in just one place" with scenarios {
  with_site([("a.html", `<a href="f.pdf">form</a>`), ("f.pdf", "old")], () => {
    write_file("b/add/a.html", `<a href="g.pdf">form</a>`)
    write_file("b/add/g.pdf", "new")
    write_file("b/remove.txt", "f.pdf\n")
    outcome = simulate(only: [:crash, :power_loss], () => run_command("submit site b"))
    power_loss()

    // Once the removals have begun, no file that was moved in comes back as a draft too.
    if read_file("site/f.pdf") is none { expect not site_modes().any((name, _) => is_draft(name)) }

    expect run_command("check site").exit_code == 0
    files = ["a.html", "f.pdf", "g.pdf"].map(name => read_file("site/{name}") else "-").join(" ")
    if outcome.exit_code == 0 {
      expect outcome.stdout == "published g.pdf\npublished a.html\nwithdrew f.pdf\n"
    } else if files == `<a href="f.pdf">form</a> old -` {
      return
    }

    expect files == `<a href="g.pdf">form</a> - new`
  })
}

test "a bundle that was cut off still keeps a rival from withdrawing its target" with scenarios {
  with_site(small_site, () => {
    write_departments()
    write_reorganization()
    _ = simulate(() => run_command("submit site b"))
    rival = run_command(Department.withdraws_old_form.command())
    expect rival.stdout is "withdrew เก่า.pdf\n" | "new/a.html -> /เก่า.pdf\n"
    expect run_command("check site") == CommandResult {}
    expect reorganization_steps().all(is_made => is_made == (rival.exit_code == 1))
  })
}

test "an unrelated bundle finishes one that was cut off" with scenarios {
  with_site(small_site, () => {
    write_departments()
    write_reorganization()
    _ = simulate(() => run_command("submit site b"))
    expect run_command(Department.adds_news_file.command()).stdout == "published news\n"
    expect run_command("check site") == CommandResult {}
  })
}

test "a bundle that was cut off can be submitted again" with scenarios {
  with_site(small_site, () => {
    write_reorganization()
    _ = simulate(() => run_command("submit site b"))
    again = run_command("submit site b")
    expect again.exit_code == 0 or again.stdout == """
      guide/index.html: there's no such file to withdraw
      ก.pdf: there's no such file to withdraw

      """
    expect reorganization_steps().all(is_made => is_made)
  })
}

test "a run that fails as it finishes another's bundle leaves all of that or none" with scenarios {
  set_time_limit(120s)
  with_site(small_site, () => {
    write_departments()
    abandon_reorganization()
    _ = simulate(() => run_command(Department.adds_news_file.command()))
    expect run_command("check site").exit_code == 0
    expect reorganization_steps().count(is_made => is_made) is 0 | 5
  })
}

test "two runs that find one interrupted bundle finish it just once" with scenarios {
  with_site(small_site, () => {
    write_departments()
    abandon_reorganization()
    write_file("restores/add/ก.pdf", "the form is back")
    check_concurrent(Department.adds_news_file.command(), "submit site restores")
  })
}

test "an interrupted bundle that can't be finished holds up only related ones" with scenarios {
  with_site(small_site, () => {
    write_departments()
    abandon_reorganization()
    set_mode("site/guide", 0o555)
    stuck = error_of("can't finish an interrupted bundle: site/guide/index.html: access is denied")
    expect run_command(Department.adds_news_file.command())
      == CommandResult { stdout: "published news\n", stderr: stuck.stderr }
    expect run_command(Department.withdraws_old_form.command()) == stuck

    set_mode("site/guide", 0o755)
    expect run_command("check site") == CommandResult {
      stderr: "publish: finished an interrupted bundle (3 published, 2 withdrawn)\n",
    }
  })
}

test "a bundle whose draft was lost publishes no page that needs it" with scenarios {
  with_site(small_site, () => {
    abandon_reorganization()
    remove_file("site/.publish/drafts/{reorganization_id()}/0")
    expect run_command("check site").exit_code == 2
    expect not reorganization_steps().has(true)
  })
}

test "a plan under another's name is damaged" with scenarios {
  with_site(small_site, () => {
    abandon_reorganization()
    write_file("site/.publish/plans/0", saved_plan() else panic("it was committed"))
    expect run_command("check site")
      == error_of("site/.publish/plans/0: this bundle's plan is damaged")
  })
}

test "visitors see a bundle's steps in order, and check waits for the last" with scenarios {
  with_site(small_site, () => {
    write_reorganization()
    (outcome, _) = pause_at_each_operation("submit site b", () => {
      [a, b, home, guide, form] = reorganization_steps() else panic("there are five steps")
      expect form <= guide <= home <= (a and b)
      checked = run_command("check site --wait 10ms")
      if a or b {
        expect form or checked == stopped(3, "gave up waiting for /")
      }
    })

    expect outcome.exit_code == 0
  })
}

test "check keeps bundles out for as long as it reads" with scenarios {
  with_site(small_site, () => {
    write_reorganization()
    check_concurrent("check site", "submit site b")
  })
}

test "a plan that can't be read stops the work" with scenarios {
  with_site(small_site, () => {
    write_departments()
    write_file("site/.publish/plans/0", "?")
    expect run_command(Department.adds_news_file.command())
      == error_of("site/.publish/plans/0: this bundle's plan is damaged")
  })
}

test "a moved form takes its links along, and they protect it under its new name" with scenarios {
  other = `<!-- <a href="forms/ก.pdf"> --><a href="https://other.example/forms/ก.pdf">theirs</a>`
  files: [(Str, Str)] = [
    (".publish/hosts", "moi.example\n"),
    ("forms/ก.pdf", "form\n"),
    ("index.html", `<a href="forms/ก.pdf?v=1&amp;x=2#p2">forms/ก.pdf</a>`),
    (
      "news/a.html",
      `<A HREF='https://moi.example/forms/%e0%b8%81.pdf'>form</A> <a href="gone.html">`,
    ),
    ("other.html", other),
  ]
  with_site(files, () => {
    expect run_command("move site forms/%E0%B8%81.pdf docs/ข.pdf") == CommandResult {
      stdout: "moved forms/ก.pdf -> docs/ข.pdf\nupdated index.html\nupdated news/a.html\n",
    }

    expect read_file("site/docs/ข.pdf") == "form\n" and read_file("site/forms/ก.pdf") is none
    expect read_file("site/index.html")
      == `<a href="docs/%E0%B8%82.pdf?v=1&amp;x=2#p2">forms/ก.pdf</a>`
    expect read_file("site/news/a.html")
      == `<A HREF='https://moi.example/docs/%E0%B8%82.pdf'>form</A> <a href="gone.html">`
    expect read_file("site/other.html") == other

    write_file("b/remove.txt", "docs/ข.pdf\n")
    expect run_command("submit site b")
      == refusal_of("index.html -> /docs/ข.pdf\nnews/a.html -> /docs/ข.pdf\n", pages: 2)
  })
}

test "a folder moves with the links into it and out of it, and stays behind empty" with scenarios {
  files: [(Str, Str)] = [
    ("index.html", `<a href="news">news</a>`),
    ("logo.png", "logo"),
    ("s.css", `h1 { background: url(/news/top.png) }`),
    ("news/index.html", `<link rel="stylesheet" href="/s.css"><a href="a.html">a</a>`),
    ("news/a.html", `<img src="../logo.png"><a href="./">back</a>`),
    ("news/top.png", "top"),
    ("newsletter.pdf", "letter"),
  ]
  with_site(files, () => {
    expect run_command("move site news 2570/news") == CommandResult {
      stdout: """
        moved news/a.html -> 2570/news/a.html
        moved news/index.html -> 2570/news/index.html
        moved news/top.png -> 2570/news/top.png
        updated 2570/news/a.html
        updated index.html
        updated s.css

        """,
    }

    expect read_file("site/index.html") == `<a href="2570/news/">news</a>`
    expect read_file("site/2570/news/a.html") == `<img src="../../logo.png"><a href="./">back</a>`
    expect site_contents().has("news") and read_file("site/newsletter.pdf") == "letter"
    expect run_command("check site") == CommandResult {}
  })
}

test "a link to a folder follows its index file, though another could answer it" with scenarios {
  files: [(Str, Str)] = [
    ("index.html", `<a href="news/">news</a>`),
    ("news/index.html", "this year"),
    ("news/index.htm", "last year"),
  ]
  with_site(files, () => {
    expect run_command("move site news/index.html news/old.html")
      == CommandResult { stdout: "moved news/index.html -> news/old.html\nupdated index.html\n" }
    expect read_file("site/index.html") == `<a href="news/old.html">news</a>`
  })
}

test "a link that was already broken doesn't refuse a move" with scenarios {
  with_site([("d/a.html", "<a href=gone><a href=../b>"), ("b", ""), ("e/f/c", "")], () => {
    expect run_command("move site ' /d/ ' e/f").exit_code == 0
    expect read_file("site/e/f/a.html") == "<a href=gone><a href=../../b>"
  })
}

test "a move's report is in the order of the names' bytes" with scenarios {
  with_site([("d/ก", ""), ("d/a/b", ""), ("d/a.b", ""), ("x", "")], () => {
    expect run_command("move site x d/%A1").stdout == "moved x -> d/%A1\n"
    expect run_command("move site d e").stdout
      == "moved d/a.b -> e/a.b\nmoved d/a/b -> e/a/b\nmoved d/%A1 -> e/%A1\nmoved d/ก -> e/ก\n"
  })
}

test "a refused move lists its links and then its names, and changes nothing" with scenarios {
  files: [(Str, Str)] = [
    ("a.shtml", `<!--#include file="inc/head.html" -->`),
    ("b.shtml", `<!--#include virtual="/inc/head.html" -->`),
    ("inc/head.html", "head"),
    ("inc/foot.html", "foot"),
    ("parts/foot.html", "another foot"),
  ]
  with_site(files, () => {
    expect_no_move(
      "inc parts",
      stuck_move_of("a.shtml -> /inc/head.html\nparts/foot.html: something is already there\n"),
    )
    expect_no_move(
      "inc/haed.html inc/top.html",
      misfit_move_of("inc/haed.html: there's no such file to move\n"),
    )
    expect_no_move(
      "inc inc/old",
      error_of("inc: the two names can't be the same, or inside each other"),
    )
  })
}

test "only plain files move, and only to names that are free" with scenarios {
  files: [(Str, Str)] = [
    ("m/a", ""),
    ("m/b/c", ""),
    ("n/a/a", ""),
    ("n/b", ""),
    ("p.html", "<a href=m/a>"),
  ]
  with_site(files, () => {
    point_link("site/m/link", "b")
    main_host().run_function(() => io.make_folders("site/empty/below"))
    reasons = """
      m/link: only plain files can be moved
      n/a: something is already there
      n/b: something is already there

      """
    expect_no_move("m n", misfit_move_of(reasons))
    expect_no_move("m/link x", misfit_move_of("m/link: only plain files can be moved\n"))
    expect_no_move("m/link/c x", misfit_move_of("m/link/c: there's no such file to move\n"))
    expect_no_move("m/a m/link/a", misfit_move_of("m/link: something is already there\n"))
    expect_no_move("m/a empty", misfit_move_of("empty: something is already there\n"))
    expect_no_move("empty n/b", misfit_move_of("empty: there's no such file to move\n"))
  })
}

test "a name that a bundle couldn't use is an error, as either operand" with scenarios {
  with_site([("a", "")], () => {
    name = each(
      "/",
      "''",
      ".",
      "../b",
      "d/..%2Fb",
      ".publish/b",
      "lost+found",
      "b%00",
      "ก".repeat(86),
      "./%61",
      "a/b",
    )
    changes_before = changes_tried()
    outcome = run_command(each("move site a {name}", "move site {name} a"))
    expect outcome.exit_code == 2 and outcome.stdout == ""
    expect changes_tried() == changes_before
  })
}

test "a file's extension can change only if its links are still read the same way" with scenarios {
  kinds: List<List<Text>> = [
    ["html", "HTM"],
    ["shtml", "inc", "SSI"],
    ["xhtml", "svg"],
    ["css"],
    ["pdf", "txt"],
  ]
  (one, other) = (each(kinds), each(kinds))
  (from, to) = ("a.{each(one)}", "b.{each(other)}")
  with_site([(from, ""), ("d/{from}/c", "")], () => {
    if one == other {
      expect run_command("move site {from} {to}").exit_code == 0
    } else {
      error = "{from}: the new extension would change how this file's links are read"
      expect_no_move("{from} {to}", error_of(error))
    }

    // A folder's name has no extension.
    expect run_command("move site d/{from} d/{to}").exit_code == 0
  })
}

test "whatever fails, the next run finds all of a move or none, permissions too" with scenarios {
  set_time_limit(120s)
  with_site(folder_to_move, () => {
    set_modes_to_move()
    before = site_contents()
    code = simulate(() => run_command("move site d x/e")).exit_code
    expect run_command("check site").exit_code == 0
    power_loss()
    if site_contents() == before {
      expect code is 2 | 5 | 137 | 143
      return
    }

    expect code is 0 | 4 | 5 | 137 | 143
    expect_modes_were_moved()
    expect site_contents()
        .filter_map((name, contents) => "{name}: {(try contents).utf8_lossy()}")
        .sorted()
      == [
        "index.html: <a href=x/e/a.html>",
        "x/e/a.html: <a href=../../index.html><a href=sub/signed.pdf>",
        "x/e/sub/run.cgi: script",
        "x/e/sub/signed.pdf: form",
      ]
  })
}

// Bundles that bear on that move. `file` is the bundle's only file.
table Rival        | file: Str              | contents: Str {
  edits_referrer   | "add/guide/index.html" | "edited <a href=../ก.pdf>"
  drops_link       | "add/guide/index.html" | "edited"
  replaces_form    | "add/ก.pdf"            | "new form"
  cites_old_name   | "add/a.html"           | "<a href=ก.pdf>"
  cites_new_name   | "add/a.html"           | "<a href=forms/ก.pdf>"
  takes_new_name   | "add/forms/ก.pdf"      | "another form"
  takes_new_folder | "add/forms"            | ""
}

test "a move and a related bundle act as if one came after the other" with scenarios {
  set_time_limit(120s)
  rival = each(Rival.all)
  with_site(small_site, () => {
    write_file("b/{rival.file}", rival.contents)
    check_both_ways(form_move, "submit site b")
  })
}

test "a folder's move takes turns with other moves, and with what's added to it" with scenarios {
  set_time_limit(120s)
  other =
    each(form_move, "move site index.html home.html", "move site guide manual", "submit site b")
  with_site(small_site, () => {
    write_file("b/add/guide/more/a.pdf", "")
    write_lock_files()
    check_both_ways("move site guide a/guide", other)
  })
}

test "a link to a folder keeps its file, whether it's published before a move or after"
    with scenarios {
  with_site([("a.html", ""), ("d/index.htm", "")], () => {
    write_file("b/add/b.html", "<a href=d/>")
    check_both_ways("move site a.html d/index.html", "submit site b")
  })
}

test "a move neither holds up an unrelated bundle nor breaks a link, wherever it stops"
    with scenarios {
  with_site(small_site, () => {
    write_departments()
    (paused, other) = pause_at_each_operation(
      form_move,
      last: 2 * most_operations,
      meanwhile: () => {
        is_updated =
          read_file("site/guide/index.html") == "<a href=../forms/%E0%B8%81.pdf><a href=/>"
        expect read_file(if is_updated { "site/forms/ก.pdf" } else { "site/ก.pdf" }) == "form"
        run_command("{Department.cites_old_form.command()} --wait 0s")
      },
    )
    expect paused
      == CommandResult { stdout: "moved ก.pdf -> forms/ก.pdf\nupdated guide/index.html\n" }
    if other is some(outcome) {
      expect outcome == CommandResult { stdout: "published a.html\n" }
    }
  })
}

test "a move gives up when its time runs out, and changes nothing" with scenarios {
  with_site(small_site, () => {
    (_, moved) = pause_at_each_operation("check site", () => run_command("{form_move} --wait 10ms"))
    outcome = moved else return
    if outcome.exit_code == 0 { return }
    expect outcome == stopped(3, "gave up waiting for /")
    expect read_file("site/ก.pdf") == "form" and not site_contents().has("forms")
  })
}

test "a move that was cut off is finished before a page that it rewrites is edited" with scenarios {
  set_time_limit(120s)
  with_site(small_site, () => {
    write_file("b/add/guide/index.html", "edited")
    _ = simulate(() => run_command(form_move))
    expect run_command("submit site b").exit_code == 0
    expect run_command("check site") == CommandResult {}
    expect read_file("site/guide/index.html") == "edited"
    expect [read_file("site/ก.pdf"), read_file("site/forms/ก.pdf")].filter_map(form => form)
      == ["form"]
  })
}

test "a move finishes an interrupted bundle first, and rewrites that bundle's pages"
    with scenarios {
  with_site(small_site, () => {
    abandon_reorganization()
    expect run_command("move site เก่า.pdf old.pdf") == CommandResult {
      stdout: "moved เก่า.pdf -> old.pdf\nupdated new/a.html\n",
      stderr: "publish: finished an interrupted bundle (3 published, 2 withdrawn)\n",
    }
  })
}

test "a page leaves a forwarding page, which is then a page like any other" with scenarios {
  files: [(Str, Str)] = [
    ("index.html", `<a href="news/ก.html">notice</a>`),
    ("news/ก.html", `<a href="../index.html">home</a>`),
  ]
  with_site(files, () => {
    expect run_command("move site news/ก.html archive/ก.html --forward") == CommandResult {
      stdout: "moved news/ก.html -> archive/ก.html\nupdated index.html\nforwarded news/ก.html\n",
    }

    expect_forwarding_page("news/ก.html", "/archive/%E0%B8%81.html")
    expect read_file("site/index.html") == `<a href="archive/%E0%B8%81.html">notice</a>`
    expect read_file("site/archive/ก.html") == `<a href="../index.html">home</a>`

    write_file("b/remove.txt", "index.html\narchive/ก.html\n")
    expect run_command("submit site b") == refusal_of("news/ก.html -> /archive/ก.html\n")
    expect run_command("move site archive 2570") == CommandResult {
      stdout: "moved archive/ก.html -> 2570/ก.html\nupdated index.html\nupdated news/ก.html\n",
    }

    expect_forwarding_page("news/ก.html", "/2570/%E0%B8%81.html")
    expect_no_move(
      "2570/ก.html news/ก.html --forward",
      misfit_move_of("news/ก.html: something is already there\n"),
    )

    write_file("c/add/news/ก.html", "another notice")
    write_file("d/remove.txt", "news/ก.html")
    (bundle, stdout) = each(("c", "published news/ก.html\n"), ("d", "withdrew news/ก.html\n"))
    expect run_command("submit site {bundle}") == CommandResult { stdout }
  })
}

test "only HTML pages leave forwarding pages" with scenarios {
  files: [(Str, Str)] = [
    ("index.html", `<a href="tax/rates.shtml">rates</a>`),
    ("tax/Guide.HTM", `<a href="form.pdf">form</a>`),
    ("tax/rates.shtml", `<link rel="stylesheet" href="s.css"><a href="../index.html">home</a>`),
    ("tax/form.pdf", "form\n"),
    ("tax/s.css", `h1 { color: red }`),
    ("tax/seal.svg", `<svg xmlns="http://www.w3.org/2000/svg"/>`),
  ]
  with_site(files, () => {
    expect run_command("move site tax dept/tax --forward --wait 5s") == CommandResult {
      stdout: """
        moved tax/Guide.HTM -> dept/tax/Guide.HTM
        moved tax/form.pdf -> dept/tax/form.pdf
        moved tax/rates.shtml -> dept/tax/rates.shtml
        moved tax/s.css -> dept/tax/s.css
        moved tax/seal.svg -> dept/tax/seal.svg
        updated dept/tax/rates.shtml
        updated index.html
        forwarded tax/Guide.HTM
        forwarded tax/rates.shtml

        """,
    }

    expect_forwarding_page("tax/Guide.HTM", "/dept/tax/Guide.HTM")
    expect_forwarding_page("tax/rates.shtml", "/dept/tax/rates.shtml")
    expect site_contents().count((name, _) => name.starts_with("tax/")) == 2

    expect run_command("move site dept/tax/form.pdf forms/tax.pdf --forward") == CommandResult {
      stdout: "moved dept/tax/form.pdf -> forms/tax.pdf\nupdated dept/tax/Guide.HTM\n",
    }

    expect read_file("site/dept/tax/form.pdf") is none
    expect run_command("check site") == CommandResult {}
  })
}

test "only a move takes --forward" with scenarios {
  with_site(small_site, () => {
    write_departments()
    outcome = run_command("{each("check site", Department.cites_old_form.command())} --forward")
    expect outcome.exit_code == 2 and outcome.stdout == "" and read_file("site/a.html") is none
  })
}

test "a link to a folder still leads to its page, and not to the forwarding page" with scenarios {
  with_site([("index.html", "<a href=d/>"), ("d/index.html", "<a href=./>")], () => {
    expect run_command("move site d/index.html d/index.htm --forward").exit_code == 0
    expect read_file("site/index.html") == "<a href=d/index.htm>"
    expect read_file("site/d/index.htm") == "<a href=index.htm>"
    expect_forwarding_page("d/index.html", "/d/index.htm")
  })
}

test "a forwarding page doesn't excuse a link that can't be rewritten" with scenarios {
  with_site([("a.shtml", `<!--#include file="head.html" -->`), ("head.html", "head")], () => {
    expect_no_move("head.html top.html --forward", stuck_move_of("a.shtml -> /head.html\n"))
  })
}

test "forwarding pages are listed in the order of their names' bytes" with scenarios {
  with_site([("d/ก.htm", ""), ("d/a/b.htm", ""), ("d/a.htm", ""), ("x.htm", "")], () => {
    expect run_command("move site x.htm d/%A1.htm").exit_code == 0
    expect run_command("move site d e --forward").stdout
      .ends_with("forwarded d/a.htm\nforwarded d/a/b.htm\nforwarded d/%A1.htm\nforwarded d/ก.htm\n")
  })
}

const section_move = "move site d e --forward"

// The home page and a page of the section both include the section's header.
const section: List<(Str, Str)> = [
  ("index.shtml", "<!--#include virtual=d/head.html --><a href=d/page.shtml>"),
  ("d/head.html", "<img src=logo.png>"),
  ("d/logo.png", "logo"),
  ("d/page.shtml", "<!--#include virtual=head.html --><a href=/>"),
]

// Whether each of the section's files, in that list's order, no longer has what it had.
fn section_changes() -> List<Bool> {
  section.map(((name, contents)) => read_file("site/{name}") != contents)
}

fn section_has_arrived() -> Bool {
  section[1..].all(((name, contents)) => read_file("site/e{name[1..]}") == contents)
}

test "wherever a move stops, old addresses work and no page includes a forwarding page"
    with scenarios {
  with_site(section, () => {
    (outcome, _) = pause_at_each_operation(
      section_move,
      last: 2 * most_operations,
      meanwhile: () => {
        [home, head, logo, page] = section_changes() else panic("there are four files")
        expect logo <= head <= page <= home <= section_has_arrived()
        if head { expect_forwarding_page("d/head.html", "/e/head.html") }
        if page { expect_forwarding_page("d/page.shtml", "/e/page.shtml") }
      },
    )
    expect outcome.exit_code == 0
  })
}

test "whatever fails, a page gives way to its forwarding page only once it has safely moved"
    with scenarios {
  set_time_limit(120s)
  with_site(section, () => {
    set_mode("site/d/page.shtml", 0o640)
    before = site_contents()
    code = simulate(() => run_command(section_move)).exit_code
    power_loss()
    [home, head, _, page] = section_changes() else panic("there are four files")
    if head or page { expect home and section_has_arrived() }

    expect run_command("check site").exit_code == 0
    if site_contents() == before {
      expect code is 2 | 5 | 137 | 143
      return
    }

    expect code is 0 | 4 | 5 | 137 | 143
    expect section_has_arrived() and not section_changes().has(false)
    expect_forwarding_page("d/head.html", "/e/head.html")
    expect_forwarding_page("d/page.shtml", "/e/page.shtml")
    expect mode_of("site/d/page.shtml") == 0o640
  })
}

// A simulation seldom cuts the power at just the moment that shows this.
test "a power cut never keeps a forwarding page and loses its target" with scenarios {
  with_site([("d/a.html", "notice"), ("e/other", "")], () => {
    most_changes = 60
    (changes, seed) = (each(0..=most_changes), each(1..=16))
    main_host().edit_disk(disk => { disk.power_loss_after = changes })
    code = run_command("move site d e --forward").exit_code
    if changes == most_changes { expect code == 0 }
    main_host().edit_disk(disk => disk.restart(seed))
    expect read_file("site/d/a.html") == "notice" or read_file("site/e/a.html") == "notice"
  })
}

test "a move with --forward and a related change act as if one came after the other"
    with scenarios {
  set_time_limit(120s)
  forwarding_move = "move site d/index.html e/a.html --forward"
  other = each(
    "submit site edits",
    "submit site cites",
    "submit site withdraws",
    "move site e/a.html b.html --forward",
  )
  with_site([("d/index.html", "notice")], () => {
    write_file("edits/add/d/index.html", "edited")
    write_file("cites/add/a.html", "<a href=d/>")
    write_file("withdraws/remove.txt", "d/index.html")
    write_lock_files()
    check_both_ways(forwarding_move, other)
  })
}

test "a .inc or .ssi file moves as a page does, but leaves no forwarding page" with scenarios {
  files: [(Str, Str)] = [
    ("index.shtml", `<!--#include virtual="/parts/FOOT.SSI" -->`),
    ("parts/FOOT.SSI", `<!--#include virtual="/parts/menu.inc" -->`),
    ("parts/menu.inc", `<a href="/parts/help.html">help</a>`),
    ("parts/help.html", "help"),
  ]
  with_site(files, () => {
    expect run_command("move site parts shared --forward") == CommandResult {
      stdout: """
        moved parts/FOOT.SSI -> shared/FOOT.SSI
        moved parts/help.html -> shared/help.html
        moved parts/menu.inc -> shared/menu.inc
        updated index.shtml
        updated shared/FOOT.SSI
        updated shared/menu.inc
        forwarded parts/help.html

        """,
    }

    expect site_contents().count((name, _) => name.starts_with("parts/")) == 1
    error = "shared/menu.inc: the new extension would change how this file's links are read"
    expect_no_move("shared/menu.inc shared/menu.txt", error_of(error))
  })
}
