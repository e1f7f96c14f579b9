// The forwarding pages that `move --forward` leaves, and when they go in.
import server/scenarios { CommandResult, main_host, power_loss, read_file, run_command, write_file }
import ./fixtures { Department, small_site, write_departments }
import ./helpers {
  error_of, expect_forwarding_page, expect_no_move, misfit_move_of, mode_of, most_operations,
  pause_at_each_operation, refusal_of, set_mode, site_contents, stuck_move_of, with_site,
}

test "a page leaves a forwarding page, which is then a page like any other" with scenarios {
  files: [(Str, Str)] = [
    ("index.html", `<a href="news/ก.html">notice</a>`),
    ("news/ก.html", `<a href="../index.html">home</a>`),
  ]
  with_site(files, () => {
    expect run_command("move site news/ก.html archive/ก.html --forward") == CommandResult {
      stdout: "moved news/ก.html -> archive/ก.html\nupdated index.html\nforwarded news/ก.html\n",
    }

    expect_forwarding_page("news/ก.html", "/archive/%E0%B8%81.html")
    expect read_file("site/index.html") == `<a href="archive/%E0%B8%81.html">notice</a>`
    expect read_file("site/archive/ก.html") == `<a href="../index.html">home</a>`

    write_file("b/remove.txt", "index.html\narchive/ก.html\n")
    expect run_command("submit site b") == refusal_of("news/ก.html -> /archive/ก.html\n")
    expect run_command("move site archive 2570") == CommandResult {
      stdout: "moved archive/ก.html -> 2570/ก.html\nupdated index.html\nupdated news/ก.html\n",
    }

    expect_forwarding_page("news/ก.html", "/2570/%E0%B8%81.html")
    expect_no_move(
      "2570/ก.html news/ก.html --forward",
      misfit_move_of("news/ก.html: something is already there\n"),
    )

    write_file("c/add/news/ก.html", "another notice")
    write_file("d/remove.txt", "news/ก.html")
    (bundle, stdout) = each(("c", "published news/ก.html\n"), ("d", "withdrew news/ก.html\n"))
    expect run_command("submit site {bundle}") == CommandResult { stdout }
  })
}

test "only HTML pages leave forwarding pages" with scenarios {
  files: [(Str, Str)] = [
    ("index.html", `<a href="tax/rates.shtml">rates</a>`),
    ("tax/Guide.HTM", `<a href="form.pdf">form</a>`),
    ("tax/rates.shtml", `<link rel="stylesheet" href="s.css"><a href="../index.html">home</a>`),
    ("tax/form.pdf", "form\n"),
    ("tax/s.css", `h1 { color: red }`),
    ("tax/seal.svg", `<svg xmlns="http://www.w3.org/2000/svg"/>`),
  ]
  with_site(files, () => {
    expect run_command("move site tax dept/tax --forward --wait 5s") == CommandResult {
      stdout: """
        moved tax/Guide.HTM -> dept/tax/Guide.HTM
        moved tax/form.pdf -> dept/tax/form.pdf
        moved tax/rates.shtml -> dept/tax/rates.shtml
        moved tax/s.css -> dept/tax/s.css
        moved tax/seal.svg -> dept/tax/seal.svg
        updated dept/tax/rates.shtml
        updated index.html
        forwarded tax/Guide.HTM
        forwarded tax/rates.shtml

        """,
    }

    expect_forwarding_page("tax/Guide.HTM", "/dept/tax/Guide.HTM")
    expect_forwarding_page("tax/rates.shtml", "/dept/tax/rates.shtml")
    expect site_contents().count((name, _) => name.starts_with("tax/")) == 2

    expect run_command("move site dept/tax/form.pdf forms/tax.pdf --forward") == CommandResult {
      stdout: "moved dept/tax/form.pdf -> forms/tax.pdf\nupdated dept/tax/Guide.HTM\n",
    }

    expect read_file("site/dept/tax/form.pdf") is none
    expect run_command("check site") == CommandResult {}
  })
}

test "a .inc or .ssi file moves as a page does, but leaves no forwarding page" with scenarios {
  files: [(Str, Str)] = [
    ("index.shtml", `<!--#include virtual="/parts/FOOT.SSI" -->`),
    ("parts/FOOT.SSI", `<!--#include virtual="/parts/menu.inc" -->`),
    ("parts/menu.inc", `<a href="/parts/help.html">help</a>`),
    ("parts/help.html", "help"),
  ]
  with_site(files, () => {
    expect run_command("move site parts shared --forward") == CommandResult {
      stdout: """
        moved parts/FOOT.SSI -> shared/FOOT.SSI
        moved parts/help.html -> shared/help.html
        moved parts/menu.inc -> shared/menu.inc
        updated index.shtml
        updated shared/FOOT.SSI
        updated shared/menu.inc
        forwarded parts/help.html

        """,
    }

    expect site_contents().count((name, _) => name.starts_with("parts/")) == 1
    error = "shared/menu.inc: the new extension would change how this file's links are read"
    expect_no_move("shared/menu.inc shared/menu.txt", error_of(error))
  })
}

test "only a move takes --forward" with scenarios {
  with_site(small_site, () => {
    write_departments()
    outcome = run_command("{each("check site", Department.cites_old_form.command())} --forward")
    expect outcome.exit_code == 2 and outcome.stdout == "" and read_file("site/a.html") is none
  })
}

test "a link to a folder still leads to its page, and not to the forwarding page" with scenarios {
  with_site([("index.html", "<a href=d/>"), ("d/index.html", "<a href=./>")], () => {
    expect run_command("move site d/index.html d/index.htm --forward").exit_code == 0
    expect read_file("site/index.html") == "<a href=d/index.htm>"
    expect read_file("site/d/index.htm") == "<a href=index.htm>"
    expect_forwarding_page("d/index.html", "/d/index.htm")
  })
}

test "a link to a folder names the file if a forwarding page would answer it" with scenarios {
  with_site([("index.html", `<a href="d/">`), ("d/index.html", "notice")], () => {
    expect run_command("move site d/index.html d/index.htm --forward") == CommandResult {
      stdout: "moved d/index.html -> d/index.htm\nupdated index.html\nforwarded d/index.html\n",
    }

    expect read_file("site/index.html") == `<a href="d/index.htm">`
    expect_forwarding_page("d/index.html", "/d/index.htm")
  })
}

test "a forwarding page doesn't excuse a link that can't be rewritten" with scenarios {
  with_site([("a.shtml", `<!--#include file="head.html" -->`), ("head.html", "head")], () => {
    expect_no_move("head.html top.html --forward", stuck_move_of("a.shtml -> /head.html\n"))
  })
}

test "forwarding pages are listed in the order of their names' bytes" with scenarios {
  with_site([("d/ก.htm", ""), ("d/a/b.htm", ""), ("d/a.htm", ""), ("x.htm", "")], () => {
    expect run_command("move site x.htm d/%A1.htm").exit_code == 0
    expect run_command("move site d e --forward").stdout
      .ends_with("forwarded d/a.htm\nforwarded d/a/b.htm\nforwarded d/%A1.htm\nforwarded d/ก.htm\n")
  })
}

const section_move = "move site d e --forward"

// The home page and a page of the section both include the section's header.
const section: List<(Str, Str)> = [
  ("index.shtml", "<!--#include virtual=d/head.html --><a href=d/page.shtml>"),
  ("d/head.html", "<img src=logo.png>"),
  ("d/logo.png", "logo"),
  ("d/page.shtml", "<!--#include virtual=head.html --><a href=/>"),
]

// Whether each of the section's files, in that list's order, no longer has what it had.
fn section_changes() -> List<Bool> {
  section.map(((name, contents)) => read_file("site/{name}") != contents)
}

fn section_has_arrived() -> Bool {
  section[1..].all(((name, contents)) => read_file("site/e{name[1..]}") == contents)
}

test "wherever a move stops, old addresses work and no page includes a forwarding page"
    with scenarios {
  with_site(section, () => {
    (outcome, _) = pause_at_each_operation(
      section_move,
      last: 2 * most_operations,
      meanwhile: () => {
        [home, head, logo, page] = section_changes() else panic("there are four files")
        expect logo <= head <= page <= home <= section_has_arrived()
        if head { expect_forwarding_page("d/head.html", "/e/head.html") }
        if page { expect_forwarding_page("d/page.shtml", "/e/page.shtml") }
      },
    )
    expect outcome.exit_code == 0
  })
}

test "whatever fails, a page gives way to its forwarding page only once it has safely moved"
    with scenarios {
  set_time_limit(120s)
  with_site(section, () => {
    set_mode("site/d/page.shtml", 0o640)
    before = site_contents()
    code = simulate(() => run_command(section_move)).exit_code
    power_loss()
    [home, head, _, page] = section_changes() else panic("there are four files")
    if head or page { expect home and section_has_arrived() }

    expect run_command("check site").exit_code == 0
    if site_contents() == before {
      expect code is 2 | 5 | 137 | 143
      return
    }

    expect code is 0 | 4 | 5 | 137 | 143
    expect section_has_arrived() and not section_changes().has(false)
    expect_forwarding_page("d/head.html", "/e/head.html")
    expect_forwarding_page("d/page.shtml", "/e/page.shtml")
    expect mode_of("site/d/page.shtml") == 0o640
  })
}

// A simulation seldom cuts the power at just the moment that shows this.
test "a power cut never keeps a forwarding page and loses its target" with scenarios {
  with_site([("d/a.html", "notice"), ("e/other", "")], () => {
    most_changes = 60
    (changes, seed) = (each(0..=most_changes), each(1..=16))
    main_host().edit_disk(disk => { disk.power_loss_after = changes })
    code = run_command("move site d e --forward").exit_code
    if changes == most_changes { expect code == 0 }
    main_host().edit_disk(disk => disk.restart(seed))
    expect read_file("site/d/a.html") == "notice" or read_file("site/e/a.html") == "notice"
  })
}
