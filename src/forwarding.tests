import ./formats { Extension }
import ./links { Link }
import ./pages { Page }

expect ["a.html", "d/a.HTM", "a.b.sHtml", ".html"].all(name => can_forward(name))

expect not ["a.xhtml", "a.svg", "a.css", "a.inc", "a.SSI", "a.html.pdf", "a.html/b", "html"].any(
  name => can_forward(name)
)

expect page_for("archive/ก.html").utf8_lossy() == """
  <!DOCTYPE html><meta charset="utf-8"><meta http-equiv="refresh" content="0; url=/archive/%E0%B8%81.html"><a href="/archive/%E0%B8%81.html">This page has moved.</a>

  """

fn expect_page_leads_to(new_name: Name) {
  extension = each(Extension.html, Extension.shtml)
  link: Link? = Link { path: new_name }
  expect Page("old/a.{extension.name}", extension.format, page_for(new_name), []).links()
    == [link, link]
}

test "a name that looks like markup or an address is still just a name" {
  expect_page_leads_to(
    each(
      `a"><!--#include file='b' -->.html`,
      "a&amp;b; url=c.html",
      "%2e%2e/50%25?a#b.html",
      `\other.example/a.html`,
      "https:/other.example/a.html",
      " a\n\t.html",
    )
  )
}

test "whatever bytes the new name has, the redirect and the link both lead to it" (name: List<u8>) {
  expect_page_leads_to(names.from_url_path("{name.percent_encode()}.html"))
}
