// Which links protect their targets, and which count as broken.
import server/scenarios { CommandResult, run_command, write_file }
import ./fixtures { Department, small_site, write_departments }
import ./helpers { refusal_of, with_site }

test "a link to what no file of the site could be is broken" with scenarios {
  with_site(small_site, () => {
    address = each(".publish/hosts", "a%00", "ก.pdf/a", "ก".repeat(100))
    write_file("site/.publish/hosts", "")
    write_file("b/add/a.html", "<a href={address}>")
    expect run_command("submit site b").stdout == "a.html -> /{address}\n"
  })
}

test "what's under a reserved name neither needs a file nor answers a link" with scenarios {
  with_site(small_site, () => {
    write_departments()
    name = each(".publish/a.html", "lost+found/a.html", "lost+found")
    write_file("site/{name}", "<a href=/เก่า.pdf>")
    write_file("site/a.html", "<a href={name}>")
    expect run_command(Department.withdraws_old_form.command()).exit_code == 0
    expect run_command("check site").stdout == "a.html -> /{name}\n"
  })
}

test "a link to a file with an escaped slash after it is broken" with scenarios {
  with_site(small_site, () => {
    write_file("b/add/a.html", "<a href=ก.pdf%2F>")
    expect run_command("submit site b").stdout == "a.html -> /ก.pdf/\n"
  })
}

test "index.shtml can't be withdrawn while a page links to its folder" with scenarios {
  with_site(small_site, () => {
    write_file("site/index.html", `<a href="news/">news</a>`)
    write_file("site/news/index.shtml", "news")
    write_file("b/remove.txt", "news/index.shtml\n")
    expect run_command("submit site b") == refusal_of("index.html -> /news/\n")
  })
}

test "a base in a template doesn't hide a page's links" with scenarios {
  with_site(small_site, () => {
    write_file(
      "site/index.html",
      `<template><base href="/x/"><img src="i.png"></template><a href="f.pdf">form</a>`,
    )
    write_file("site/f.pdf", "form")
    write_file("site/i.png", "picture")
    write_file("b/remove.txt", "f.pdf\ni.png\n")
    expect run_command("submit site b")
      == refusal_of("index.html -> /i.png\nindex.html -> /f.pdf\n")
  })
}

test "full addresses are local once the site lists its hosts" with scenarios {
  with_site(small_site, () => {
    write_file("site/a.html", "<a href=https://ministry.example/gone>")
    expect run_command("check site") == CommandResult {}
    write_file(
      "site/.publish/hosts",
      each("a.example\r\nMinistry.example\r\n", "\u{feff}https://ministry.example/"),
    )
    expect run_command("check site").stdout == "a.html -> /gone\n"
  })
}

// Puts a page on the site by hand, and expects that it keeps เก่า.pdf from being withdrawn.
fn expect_old_form_is_needed(page: Str, contents: [u8]) {
  write_file("site/{page}", contents)
  write_file("b/remove.txt", "เก่า.pdf")
  expect run_command("submit site b").stdout == "{page} -> /เก่า.pdf\n"
}

test "a link by the xn-- spelling of the site's Thai host protects its target" with scenarios {
  with_site(small_site, () => {
    write_file("site/.publish/hosts", "กระทรวง.ไทย")
    expect_old_form_is_needed("a.html", "<a href=https://xn--12cm1c6bby4d.xn--o3cw4h/เก่า.pdf>")
  })
}

test "a UTF-8 style sheet with a comment in TIS-620 protects its target" with scenarios {
  sheet = concat([`@charset "UTF-8"; a { background: url(เก่า.pdf) } /* `, [0xa1], " */"])
  with_site(small_site, () => expect_old_form_is_needed("a.css", sheet))
}

test "a UTF-8 page whose headline is cut short protects its target" with scenarios {
  headline = "ข่าวประชาสัมพันธ์".bytes
  page = concat(["<h1>", headline[..headline.size - 1], "</h1><a href=เก่า.pdf>"])
  with_site(small_site, () => expect_old_form_is_needed("a.html", page))
}

test "a link that only XML's rules find protects its target" with scenarios {
  (page, markup) = each(
    ("a.svg", `<svg><foreignObject><textarea/></foreignObject><a href="เก่า.pdf"/></svg>`),
    ("a.svg", `<svg xmlns:ns1="http://www.w3.org/1999/xlink"><a ns1:href="เก่า.pdf"/></svg>`),
    ("a.svg", `<?xml-stylesheet href="เก่า.pdf"?><svg/>`),
    ("a.xhtml", `<html><style>a { background: url(&quot;เก่า.pdf&quot;) }</style></html>`),
  )
  with_site(small_site, () => expect_old_form_is_needed(page, markup))
}

test "a redirect without url= protects its target" with scenarios {
  with_site(small_site, () => {
    write_file("site/a.html", `<meta http-equiv=refresh content="0; 2570.html">`)
    write_file("site/2570.html", "")
    write_file("b/remove.txt", "2570.html")
    expect run_command("submit site b").stdout == "a.html -> /2570.html\n"
  })
}

test "a style's link protects its target, however the style is spaced" with scenarios {
  markup = each(
    `<style><!--@import "เก่า.pdf";--></style>`,
    "<p style='background: image-set(url(\n  ก.pdf\n) 1x, \"เก่า.pdf\" 2x)'>",
  )
  with_site(small_site, () => expect_old_form_is_needed("a.html", markup))
}
