import ./formats { Extension }

// `files` are the site's other files, and `moves` are written as "a>b c>d". "a>>b" leaves a
// forwarding page.
fn relinked_bytes(page: Str, contents: [u8], files: Str, moves: Str) -> List<u8> {
  var before = Set<Name>(), new_names = Map<Name, Name>(), forwarded = Set<Name>()
  for file in "{page} {files}".words() { before.add(file) }
  for move in moves.words() {
    (from, some(to)) = move.cut('>') else panic("a move has two names")
    before.add(from)
    new_names[from] = to.trim_prefix(">")
    if to.starts_with(">") { forwarded.add(from) }
  }

  format = formats.format_of(page) else panic("not a page")
  hosts = ["moi.example", "ก.ไทย"].map(host => links.host_of(host))
  outcome = relink(page, format, contents, hosts, Renaming(before, new_names, forwarded))
  expect outcome.is_edited == (outcome.contents != contents)
  outcome.contents
}

// Returns what becomes of the one address in d/p.html.
fn address_after(address: Str, moves: Str, files: Str = "", head: Str = "") -> Text {
  page = relinked_bytes("d/p.html", "{head}<a href='{address}'>", files, moves).utf8_lossy()
  page.trim_prefix("{head}<a href='").trim_suffix("'>")
}

test "only the path of a link to a moved file changes" {
  expect address_after(" ./a?b=ก&amp;c#d ", "d/a>e/ก") == " ../e/%E0%B8%81?b=ก&amp;c#d "
  expect address_after("/d/../d/%61", "d/a>b") == "/b"
  expect address_after("HTTP://Moi.example:80/d/a#b", "d/a>b") == "HTTP://Moi.example:80/b#b"
  expect address_after("//moi.example?a", "index.html>home.html") == "//moi.example/home.html?a"
}

test "a moved page's links follow it, unless they're still right or were already broken" {
  expect address_after("a", "d/p.html>p.html", files: "d/a") == "d/a"
  expect address_after("p.html#top", "d/p.html>q.html") == "q.html#top"
  kept = each("./%61", "/d/../b", "../b", "gone", "?page=2", "#top", "", "//other.example/d/a")
  expect address_after(kept, "d/p.html>e/p.html d/a>e/a", files: "b") == kept
}

test "a base stays as it is, and paths start from wherever it then leads" {
  expect address_after("a", "x/a>x/y/a", head: "<base href=/x/>") == "y/a"
  expect address_after("?b", "x/a>x/b", head: "<base href=/x/a>") == "b?b"
  expect address_after("a", "d/p.html>e/p.html", files: "d/x/a", head: "<base href=x/>")
    == "../../d/x/a"
}

test "a link to a folder names the file's folder if that leads to it, and otherwise the file" {
  folder = each("../n", "../n/")
  expect address_after(folder, "n/index.html>m/index.htm") == "../m/"
  expect address_after(folder, "n/index.html>d/index.html") == "./"
  expect address_after(folder, "n/index.html>n/index.shtml") == folder
  expect address_after(folder, "n/index.html>n/old.html", files: "n/index.htm") == "../n/old.html"
  expect address_after(folder, "n/index.htm>m/index.htm", files: "m/index.html") == "../m/index.htm"
  expect address_after("../n/index.html", "n/index.html>m/index.html") == "../m/index.html"
}

test "a link to a folder keeps its index file when a preferred one moves in" {
  expect address_after("/n/", "a.html>n/index.html", files: "n/index.htm") == "/n/index.htm"
  expect address_after("/n/", "a.html>n/index.shtml", files: "n/index.htm") == "/n/"
}

test "no link is left leading to a forwarding page" {
  expect address_after("a.html", "d/a.html>>e/a.html") == "../e/a.html"
  expect address_after("/n/", "n/index.html>>m/index.html") == "/m/"
  expect address_after("/n/", "n/index.html>>n/index.htm") == "/n/index.htm"
  expect address_after("/n/", "n/index.htm>>n/index.html") == "/n/"
  expect address_after("/n/", "n/index.htm>>a.htm", files: "n/index.html") == "/n/"
}

test "an include by file= can stay, but can't be rewritten" {
  page = `<base href=/x/><!--#include virtual="a" file="b" file="./b" file="c" -->`
  expect relinked_bytes("p.shtml", page, "b c", "a>ก") == page.replace(`"a"`, `"%E0%B8%81"`).bytes
  expect relinked_bytes("p.shtml", page, "c", "a>x b>y") fails Stuck {
    links: [Link { path: "b", is_folder: false }],
  }
}

test "a page in UTF-16 can move, but can't be rewritten" {
  page =
    concat([[0xff, 0xfe], "<a href=/a><a href=/b>".bytes.flat_map(byte => concat([[byte, 0]]))])
  expect relinked_bytes("p.html", page, "a b", "p.html>d/p.html") == page
  expect relinked_bytes("p.html", page, "a", "b>c") fails Stuck {
    links: [Link { path: "b", is_folder: false }],
  }
}

test "TIS-620 and damaged UTF-8 stay as they are around a path" {
  (text, path) =
    each((concat([[0xa2, 0xe8, 0xff]]), concat([[0xa1]])), (concat(["ข่าว", [0xe0]]), concat(["ก"])))
  expect relinked_bytes(
    "p.html",
    concat([text, "<a href='", path, "?", text, "'>", text]),
    "",
    "ก>b",
  ) == concat([text, "<a href='b?", text, "'>", text])
}

test "if rewriting tips the guess at the charset, links that would be misread are escaped" {
  damage = concat([[0xff, 0xff, 0xff, 0xff]])
  expect relinked_bytes("p.html", concat([damage, "<a href=ก><a href=ข>"]), "ข", "ก>a")
    == concat([damage, "<a href=a><a href=%E0%B8%82>"])
  expect relinked_bytes("p.html", concat([damage, "<base href=ข/><a href=ก>"]), "", "ข/ก>ข/a")
    == concat([damage, "<base href=ข/><a href=../%E0%B8%82/a>"])

  by_thai_host = concat([damage, damage, damage, "<a href=ก><a href=//ก.ไทย/b>"])
  expect relinked_bytes("p.html", by_thai_host, "b", "ก>a") fails Stuck {
    links: [Link { path: "b", is_folder: false }],
  }
}

test "markup in the middle of a path stays" {
  expect relinked_bytes("p.svg", "<style>url(a<![CDATA[b)]]></style>", "", "ab>c")
    == "<style>url(c<![CDATA[)]]></style>".bytes
}

test "nothing in a directive is rewritten but an include's path" {
  page = `<style><!--#include virtual=url(a) --></style>`
  expect relinked_bytes("p.shtml", page, "", "a>b url(a)>c") == page.replace("url(a)", "c").bytes
  in_query = `<a href="a?<!--#include virtual="a" --><!--#fsize file="a" -->">`
  expect relinked_bytes("p.inc", in_query, "", "a>b")
    == `<a href="b?<!--#include virtual="b" --><!--#fsize file="a" -->">`.bytes
}

// Scraps of markup and style. Each * is an address, which may or may not end up as a link.
table Scrap | text: Str {
  link      | "<a href=* >"
  quoted    | "<img alt='&lt;' ALT src = '*?a&amp;b'/>"
  srcset    | `<img srcset="*, * 2x"/>`
  inline    | `<p style="a:url(&quot;*&quot;)">`
  refresh   | `<meta http-equiv="refresh" content="0;*"/>`
  include   | `<!--#include virtual="*" -->`
  in_tag    | `<a <!--#if expr="url(*)" -->href="*"<!--#endif -->>`
  sheet     | `<?xml-stylesheet href="*"?>`
  url       | "url( * )"
  rule      | "@import '*';"
  style     | "<style>"
  style_end | "</style>"
  svg       | "<svg>"
  script    | "<script>"
  cdata     | "<![CDATA["
  cdata_end | "]]>"
  comment   | "<!-- -->"
  empty_end | "</>"
  reference | "&#3585;"
  cr_lf     | "\r\n"
  nul       | "\u{0}"
  thai      | "ข\u{feff}"
}

test "whatever a page holds, all of its links move and nothing else changes" (
  extension: Extension,
  scraps: List<Scrap>,
) {
  page = scraps.map(scrap => scrap.text.replace("*", "ก.pdf")).join("")
  (name, format) = ("p.{extension.name}", extension.format)
  edited = relinked_bytes(name, page, "", "ก.pdf>NEW").utf8_lossy()
  expect edited.replace("NEW", "ก.pdf") == page

  before = Page(name, format, page, []).links()
  expect edited.count("NEW") == before.count(link => link == Link { path: "ก.pdf" })
  expect not pages.links_in(name, format, edited, []).has(Link { path: "ก.pdf" })
}
