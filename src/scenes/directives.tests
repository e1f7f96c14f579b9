// Includes and other directives, in the pages that a server reads.
import server/scenarios { CommandResult, read_file, run_command, write_file }
import ./fixtures { small_site }
import ./helpers { refusal_of, stopped, with_site }

test "a header can't be withdrawn while a .shtml page includes it" with scenarios {
  with_site(small_site, () => {
    write_file("site/ข่าว/a.shtml", `<base href="/x/"><!--#include virtual="../inc/หัว.html" -->`)
    write_file("site/inc/หัว.html", "<h1>กระทรวง</h1>")
    write_file("b/remove.txt", "inc/หัว.html\n")
    expect run_command("submit site b") == refusal_of("ข่าว/a.shtml -> /inc/หัว.html\n")
  })
}

test "an included file goes in before its page, and a variable isn't a link" with scenarios {
  with_site(small_site, () => {
    write_file("b/add/index.html", `<a href="news/">news</a>`)
    write_file(
      "b/add/news/index.shtml",
      `<!--#include file='top.html' --><!--#include virtual="/${LANG}/foot.html" -->`,
    )
    write_file("b/add/news/top.html", "<h1>news</h1>")
    expect run_command("submit site b") == CommandResult {
      stdout: "published news/top.html\npublished news/index.shtml\npublished index.html\n",
    }
  })
}

test "an include in a .html page is only a comment" with scenarios {
  with_site(small_site, () => {
    write_file("site/a.html", `<!--#include virtual="/head.html" -->`)
    write_file("site/head.html", "head")
    write_file("b/remove.txt", "head.html\n")
    expect run_command("submit site b") == CommandResult { stdout: "withdrew head.html\n" }
  })
}

test "a link in an included menu protects its target, and follows it" with scenarios {
  files: [(Str, Str)] = [
    ("index.shtml", `<!--#include virtual="/menu.inc" -->`),
    ("menu.inc", `<a href="/form.pdf">form</a>`),
    ("form.pdf", "form"),
  ]
  with_site(files, () => {
    write_file("b/remove.txt", "form.pdf\n")
    expect run_command("submit site b") == refusal_of("menu.inc -> /form.pdf\n")
    expect run_command("move site form.pdf forms/ก.pdf")
      == CommandResult { stdout: "moved form.pdf -> forms/ก.pdf\nupdated menu.inc\n" }
    expect read_file("site/menu.inc") == `<a href="/forms/%E0%B8%81.pdf">form</a>`
  })
}

// Expects that each of these pages keeps form.pdf from being withdrawn, and follows it in a move.
fn expect_form_is_protected_by(pages: [(Str, Str)]) {
  for (name, contents) in pages { write_file("site/{name}", contents) }
  write_file("b/remove.txt", "form.pdf\n")
  expect run_command("submit site b")
    == refusal_of(pages.map(((name, _)) => "{name} -> /form.pdf\n").join(""), pages: pages.size)

  updated = pages.map(((name, _)) => "updated {name}\n").join("")
  expect run_command("move site form.pdf forms/ก.pdf")
    == CommandResult { stdout: "moved form.pdf -> forms/ก.pdf\n{updated}" }
  for (name, contents) in pages {
    expect read_file("site/{name}") == contents.replace("/form.pdf", "/forms/%E0%B8%81.pdf")
  }
}

const pages_with_directives: List<(Str, Str)> = [
  (
    "a.shtml",
    `<a <!--#if expr="$DOCUMENT_URI = /a.shtml" -->class="on"<!--#endif --> href="/form.pdf">form</a>`,
  ),
  ("b.shtml", `<a title="<!--#echo var="t" -->" href="/form.pdf">form</a>`),
]

test "a directive inside a tag doesn't hide the tag's link" with scenarios {
  with_site([("form.pdf", "form")], () => expect_form_is_protected_by(pages_with_directives))
}

test "a page whose server fills in an address can be published" with scenarios {
  with_site([("robots.txt", "\n")], () => {
    write_file(
      "b/add/a.shtml",
      `<a href="<!--#echo var="DOCUMENT_URI" -->?print=1">print</a>`
        + `<img src="/img/<!--#echo var='dept' -->.png">`,
    )
    expect run_command("submit site b") == CommandResult { stdout: "published a.shtml\n" }
  })
}

test "a directive in a query leaves a link, and one before it doesn't" with scenarios {
  filled_in = `<a href="<!--#echo var="root" -->/form.pdf">form</a>`
  dated = `<a href="/form.pdf?d=<!--#echo var="DATE_LOCAL" -->">form</a>`
  with_site([("form.pdf", "form"), ("d.shtml", filled_in)], () => {
    expect_form_is_protected_by(pages_with_directives + [("c.shtml", dated)])
    expect read_file("site/d.shtml") == filled_in
  })
}

test "check lists an include in an address, and the links in every branch" with scenarios {
  files: [(Str, Str)] = [
    (
      "a.shtml",
      `<img alt="<!--#echo var="t" -->" src="<!--#include virtual="/root.txt" -->/seal.png">`,
    ),
    (
      "b.inc",
      `<!--#if expr="$A > 1" --><a href="/one.pdf"><!--#else --><a href="/two.pdf"><!--#endif -->`,
    ),
    ("c.txt", `<a href="/three.pdf">`),
  ]
  with_site(files, () => {
    expect run_command("check site") == stopped(
      1,
      "found broken links in 2 pages",
      "a.shtml -> /root.txt\nb.inc -> /one.pdf\nb.inc -> /two.pdf\n",
    )
  })
}

test "check lists the links beside a width or a delay that the server fills in" with scenarios {
  files: [(Str, Str)] = [
    (
      "a.shtml",
      `<img srcset="/a.png <!--#echo var="w" -->x, `
        + `/b.png <!--#if expr="$A" --> 2x <!--#else --> 3x <!--#endif -->">`
        + `<meta http-equiv="refresh" content="<!--#echo var="delay" -->; url=/c.html">`,
    ),
    ("s.css", `@import "d.css"; /* url(no.png) */`),
    ("t.svg", `<svg xmlns:x="http://www.w3.org/1999/xlink"><image x:href="e.png"/></svg>`),
  ]
  broken = """
    a.shtml -> /a.png
    a.shtml -> /b.png
    a.shtml -> /c.html
    s.css -> /d.css
    t.svg -> /e.png

    """
  with_site(files, () => {
    expect run_command("check site") == stopped(1, "found broken links in 3 pages", broken)
  })
}
