// Which bundles are installed, refused or turned away, and what `check` lists.
import server/scenarios { CommandResult, read_file, run_command, write_file }
import ./fixtures { small_site }
import ./helpers { error_of, refusal_of, stopped, with_site }

test "a bundle goes in targets first, and then its removals come out targets last" with scenarios {
  with_site(small_site, () => {
    write_file("b/add/index.html", "<a href=news/a.html>")
    write_file("b/add/news/a.html", "<a href=%E0%B8%82.pdf><a href=/>")
    write_file("b/add/news/ข.pdf", "new form")
    write_file("b/remove.txt", "ก.pdf\nguide/index.html\n")
    expect run_command("submit site b") == CommandResult {
      stdout: """
        published news/ข.pdf
        published news/a.html
        published index.html
        withdrew guide/index.html
        withdrew ก.pdf

        """,
    }

    expect read_file("site/news/ข.pdf") == "new form" and read_file("site/ก.pdf") is none
    expect run_command("check site") == CommandResult {}
  })
}

test "a refused bundle lists every page that it would break, and changes nothing" with scenarios {
  with_site(small_site, () => {
    write_file("b/add/a.html", "<a href=ก.pdf><img src=gone.png>")
    write_file("b/remove.txt", "ก.pdf\nเก่า.pdf")
    expect run_command("submit site b")
      == refusal_of("a.html -> /ก.pdf\na.html -> /gone.png\nguide/index.html -> /ก.pdf\n", pages: 2)

    expect read_file("site/a.html") is none and read_file("site/เก่า.pdf") == "old form"
  })
}

test "pages that link to each other go together, unless an outside page needs one" with scenarios {
  with_site(small_site, () => {
    write_file("b/remove.txt", "index.html\nguide/index.html")
    write_file("site/a.html", "<a href=guide>")
    expect run_command("submit site b").stdout == "a.html -> /guide\n"
    write_file("site/a.html", "<a href=already-broken>")
    expect run_command("submit site b").exit_code == 0
    expect read_file("site/index.html") is none and read_file("site/guide/index.html") is none
  })
}

test "a circle of pages can go once the same bundle mends the page that needs it" with scenarios {
  files: [(Str, Str)] = [
    ("index.html", `<a href="%E0%B8%81.html">notice</a>`),
    ("ก.html", `<a href="ข.html">next</a>`),
    ("ข.html", `<a href="ก.html">back</a>`),
    ("old.html", `<a href="gone.html">gone</a>`),
  ]
  with_site(files, () => {
    write_file("b/remove.txt", "ก.html\n%E0%B8%82.html\n")
    expect run_command("submit site b") == refusal_of("index.html -> /ก.html\n")
    write_file("b/add/index.html", "home")
    expect run_command("submit site b --wait 0s")
      == CommandResult { stdout: "published index.html\nwithdrew ข.html\nwithdrew ก.html\n" }
  })
}

test "a bundle whose names don't fit the site is refused" with scenarios {
  with_site(small_site, () => {
    write_file("b/add/guide", "")
    write_file("b/add/ก.pdf/a", "")
    write_file("b/remove.txt", "typo.pdf")
    reasons = """
      typo.pdf: there's no such file to withdraw
      guide: only a plain file can be replaced
      ก.pdf: the bundle needs a folder here

      """
    expect run_command("submit site b")
      == stopped(1, "refused: the bundle doesn't fit the site", reasons)
  })
}

test "a refusal lists its links, and then its removals, files and folders that don't fit"
    with scenarios {
  with_site([("guide/index.html", "guide"), ("f.pdf", "form")], () => {
    write_file("b/add/a.html", `<img src="gone.png">`)
    write_file("b/add/guide", "x")
    write_file("b/add/f.pdf/a", "x")
    write_file("b/remove.txt", "typo.pdf\n")
    reasons = """
      a.html -> /gone.png
      typo.pdf: there's no such file to withdraw
      guide: only a plain file can be replaced
      f.pdf: the bundle needs a folder here

      """
    expect run_command("submit site b") == refusal_of(reasons)
  })
}

test "a bundle that's malformed or inside the site is an error" with scenarios {
  with_site(small_site, () => {
    write_file("b/a.html", "")
    expect run_command("submit site b")
      == error_of("b/a.html: a bundle holds only add/ and remove.txt")

    write_file("site/b/add/a.html", "")
    expect run_command("submit site site/b")
      == error_of("the bundle and the site can't be inside each other")
  })
}

test "a misspelled remove.txt publishes nothing" with scenarios {
  with_site([("f.pdf", "form")], () => {
    write_file("b/add/a.html", "new")
    write_file("b/remove.txt.txt", "f.pdf\n")
    expect run_command("submit site b")
      == error_of("b/remove.txt.txt: a bundle holds only add/ and remove.txt")
    expect read_file("site/a.html") is none
  })
}

test "an escaped .. in remove.txt withdraws nothing" with scenarios {
  with_site(small_site, () => {
    write_file("b/remove.txt", "..%2Fเก่า.pdf")
    expect run_command("submit site b").exit_code == 2
    expect read_file("site/เก่า.pdf") == "old form"
  })
}

test "check lists the broken links" with scenarios {
  with_site(small_site, () => {
    expect run_command("check site") == CommandResult {}
    write_file("site/a.html", "<a href=ข.pdf><a href=guide><a href=ก.pdf/>")
    expect run_command("check site")
      == stopped(1, "found broken links in 1 page", "a.html -> /ข.pdf\na.html -> /ก.pdf/\n")
  })
}
