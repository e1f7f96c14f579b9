// What a move rewrites and prints, and when it's refused.
import io
import server/scenarios { CommandResult, main_host, read_file, run_command, write_file }
import ./helpers {
  changes_tried, error_of, expect_no_move, misfit_move_of, point_link, refusal_of, site_contents,
  stuck_move_of, with_site,
}

test "a moved form takes its links along, and they protect it under its new name" with scenarios {
  other = `<!-- <a href="forms/ก.pdf"> --><a href="https://other.example/forms/ก.pdf">theirs</a>`
  files: [(Str, Str)] = [
    (".publish/hosts", "moi.example\n"),
    ("forms/ก.pdf", "form\n"),
    ("index.html", `<a href="forms/ก.pdf?v=1&amp;x=2#p2">forms/ก.pdf</a>`),
    (
      "news/a.html",
      `<A HREF='https://moi.example/forms/%e0%b8%81.pdf'>form</A> <a href="gone.html">`,
    ),
    ("other.html", other),
  ]
  with_site(files, () => {
    expect run_command("move site forms/%E0%B8%81.pdf docs/ข.pdf") == CommandResult {
      stdout: "moved forms/ก.pdf -> docs/ข.pdf\nupdated index.html\nupdated news/a.html\n",
    }

    expect read_file("site/docs/ข.pdf") == "form\n" and read_file("site/forms/ก.pdf") is none
    expect read_file("site/index.html")
      == `<a href="docs/%E0%B8%82.pdf?v=1&amp;x=2#p2">forms/ก.pdf</a>`
    expect read_file("site/news/a.html")
      == `<A HREF='https://moi.example/docs/%E0%B8%82.pdf'>form</A> <a href="gone.html">`
    expect read_file("site/other.html") == other

    write_file("b/remove.txt", "docs/ข.pdf\n")
    expect run_command("submit site b")
      == refusal_of("index.html -> /docs/ข.pdf\nnews/a.html -> /docs/ข.pdf\n", pages: 2)
  })
}

test "a folder moves with the links into it and out of it, and stays behind empty" with scenarios {
  files: [(Str, Str)] = [
    ("index.html", `<a href="news">news</a>`),
    ("logo.png", "logo"),
    ("s.css", `h1 { background: url(/news/top.png) }`),
    ("news/index.html", `<link rel="stylesheet" href="/s.css"><a href="a.html">a</a>`),
    ("news/a.html", `<img src="../logo.png"><a href="./">back</a>`),
    ("news/top.png", "top"),
    ("newsletter.pdf", "letter"),
  ]
  with_site(files, () => {
    expect run_command("move site news 2570/news") == CommandResult {
      stdout: """
        moved news/a.html -> 2570/news/a.html
        moved news/index.html -> 2570/news/index.html
        moved news/top.png -> 2570/news/top.png
        updated 2570/news/a.html
        updated index.html
        updated s.css

        """,
    }

    expect read_file("site/index.html") == `<a href="2570/news/">news</a>`
    expect read_file("site/2570/news/a.html") == `<img src="../../logo.png"><a href="./">back</a>`
    expect site_contents().has("news") and read_file("site/newsletter.pdf") == "letter"
    expect run_command("check site") == CommandResult {}
  })
}

test "a link to a folder follows its index file, though another could answer it" with scenarios {
  files: [(Str, Str)] = [
    ("index.html", `<a href="news/">news</a>`),
    ("news/index.html", "this year"),
    ("news/index.htm", "last year"),
  ]
  with_site(files, () => {
    expect run_command("move site news/index.html news/old.html")
      == CommandResult { stdout: "moved news/index.html -> news/old.html\nupdated index.html\n" }
    expect read_file("site/index.html") == `<a href="news/old.html">news</a>`
  })
}

test "a link that was already broken doesn't refuse a move" with scenarios {
  with_site([("d/a.html", "<a href=gone><a href=../b>"), ("b", ""), ("e/f/c", "")], () => {
    expect run_command("move site ' /d/ ' e/f").exit_code == 0
    expect read_file("site/e/f/a.html") == "<a href=gone><a href=../../b>"
  })
}

test "a move's report is in the order of the names' bytes" with scenarios {
  with_site([("d/ก", ""), ("d/a/b", ""), ("d/a.b", ""), ("x", "")], () => {
    expect run_command("move site x d/%A1").stdout == "moved x -> d/%A1\n"
    expect run_command("move site d e").stdout
      == "moved d/a.b -> e/a.b\nmoved d/a/b -> e/a/b\nmoved d/%A1 -> e/%A1\nmoved d/ก -> e/ก\n"
  })
}

test "a refused move lists its links and then its names, and changes nothing" with scenarios {
  files: [(Str, Str)] = [
    ("a.shtml", `<!--#include file="inc/head.html" -->`),
    ("b.shtml", `<!--#include virtual="/inc/head.html" -->`),
    ("inc/head.html", "head"),
    ("inc/foot.html", "foot"),
    ("parts/foot.html", "another foot"),
  ]
  with_site(files, () => {
    expect_no_move(
      "inc parts",
      stuck_move_of("a.shtml -> /inc/head.html\nparts/foot.html: something is already there\n"),
    )
    expect_no_move(
      "inc/haed.html inc/top.html",
      misfit_move_of("inc/haed.html: there's no such file to move\n"),
    )
    expect_no_move(
      "inc inc/old",
      error_of("inc: the two names can't be the same, or inside each other"),
    )
  })
}

test "a refused move's names are in the order of their bytes, whether files or folders"
    with scenarios {
  files: [(Str, Str)] = [
    ("m/a/c.pdf", "one"),
    ("m/b.pdf", "two"),
    ("m/d.pdf", "three"),
    ("n/a", "a file"),
    ("n/b.pdf", "another"),
  ]
  taken = "n/a: something is already there\nn/b.pdf: something is already there\n"
  with_site(files, () => expect_no_move("m n", misfit_move_of(taken)))
}

test "a name that isn't UTF-8 comes after Thai among pages, and before it among a move's names"
    with scenarios {
  files: [(Str, Str)] = [
    ("d/ก.htm", "<a href=/gone>"),
    ("e/ก.htm", ""),
    ("x.htm", "<a href=/gone>"),
    ("y.htm", ""),
  ]
  with_site(files, () => {
    expect run_command("move site x.htm d/%A1.htm").exit_code == 0
    expect run_command("move site y.htm e/%A1.htm").exit_code == 0
    expect run_command("check site").stdout == "d/ก.htm -> /gone\nd/%A1.htm -> /gone\n"
    taken = "e/%A1.htm: something is already there\ne/ก.htm: something is already there\n"
    expect run_command("move site d e") == misfit_move_of(taken)
  })
}

test "only plain files move, and only to names that are free" with scenarios {
  files: [(Str, Str)] = [
    ("m/a", ""),
    ("m/b/c", ""),
    ("n/a/a", ""),
    ("n/b", ""),
    ("p.html", "<a href=m/a>"),
  ]
  with_site(files, () => {
    point_link("site/m/link", "b")
    main_host().run_function(() => io.make_folders("site/empty/below"))
    reasons = """
      m/link: only plain files can be moved
      n/a: something is already there
      n/b: something is already there

      """
    expect_no_move("m n", misfit_move_of(reasons))
    expect_no_move("m/link x", misfit_move_of("m/link: only plain files can be moved\n"))
    expect_no_move("m/link/c x", misfit_move_of("m/link/c: there's no such file to move\n"))
    expect_no_move("m/a m/link/a", misfit_move_of("m/link: something is already there\n"))
    expect_no_move("m/a empty", misfit_move_of("empty: something is already there\n"))
    expect_no_move("empty n/b", misfit_move_of("empty: there's no such file to move\n"))
  })
}

test "a name that a bundle couldn't use is an error, as either operand" with scenarios {
  with_site([("a", "")], () => {
    name = each(
      "/",
      "''",
      ".",
      "../b",
      "d/..%2Fb",
      ".publish/b",
      "lost+found",
      "b%00",
      "ก".repeat(86),
      "./%61",
      "a/b",
    )
    changes_before = changes_tried()
    outcome = run_command(each("move site a {name}", "move site {name} a"))
    expect outcome.exit_code == 2 and outcome.stdout == ""
    expect changes_tried() == changes_before
  })
}

test "a file's extension can change only if its links are still read the same way" with scenarios {
  kinds: List<List<Text>> = [
    ["html", "HTM"],
    ["shtml", "inc", "SSI"],
    ["xhtml", "svg"],
    ["css"],
    ["pdf", "txt"],
  ]
  (one, other) = (each(kinds), each(kinds))
  (from, to) = ("a.{each(one)}", "b.{each(other)}")
  with_site([(from, ""), ("d/{from}/c", "")], () => {
    if one == other {
      expect run_command("move site {from} {to}").exit_code == 0
    } else {
      error = "{from}: the new extension would change how this file's links are read"
      expect_no_move("{from} {to}", error_of(error))
    }

    // A folder's name has no extension.
    expect run_command("move site d/{from} d/{to}").exit_code == 0
  })
}
