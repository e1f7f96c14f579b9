import ./samples { Letter, two_spellings }

fn from_news(address: Str) -> Text? {
  Base("ข่าว/2570/a.html", ["ministry.example"]).link(address)?.address()
}

test "an address is resolved against its page" {
  expect from_news("b.html") == "/ข่าว/2570/b.html"
  expect from_news("../%E0%B8%81.pdf?v=2#page=3") == "/ข่าว/ก.pdf"
  expect from_news("/forms/ก.pdf") == "/forms/ก.pdf"
  expect from_news("../../../../b.html") == "/b.html"
  expect from_news("?page=2") == "/ข่าว/2570/a.html"
  expect from_news("เวลา 10:30.pdf") == "/ข่าว/2570/เวลา 10:30.pdf"
  expect from_news(" ..\\b\n.html\t") == "/ข่าว/b.html"
}

test "an address that ends in a slash or in dots is a folder" {
  expect from_news(each("..", "../", "../.", "%2e%2e", "/ข่าว/?a")) == "/ข่าว/"
  expect from_news("/") == "/"
}

test "an address is a folder or not however it's escaped" (path: List<(Letter, Bool)>) {
  (plain, mixed) = two_spellings(path)
  page = Base("a.html", [])
  expect page.link("/a{mixed}")?.is_folder == page.link("/a{plain}")?.is_folder
}

test "a full address is local only on one of the site's hosts" {
  own = each("https://ministry.example", "HTTP://a@Ministry.Example:80", "//ministry.example")
  expect from_news("{own}/ก.pdf") == "/ก.pdf"
  expect from_news(own) == "/"
}

test "other addresses aren't local links" {
  expect from_news(each("", "#top", "mailto:a@b", "tel:1111", "data:,x", "javascript:f()")) is none
  expect from_news(each("//other.example/a", "https://ministry.example.org/a")) is none
}

test "a page's own name isn't decoded or cut" {
  expect Base("a%20#?/p.html", []).link("b") == Link { path: "a%20#?/b" }
}

test "a base moves relative addresses, even off the site" {
  page = Base("a/p.html", ["ministry.example"])
  expect page.moved_to("../b/c.html").link("d") == Link { path: "b/d" }
  away = page.moved_to("https://other.example/")
  expect away.link(each("d", "/d")) is none
  expect away.link("//ministry.example/d") == Link { path: "d" }
}

expect Link { path: "a" }.targets() == ["a/index.html", "a/index.htm", "a/index.shtml", "a"]
expect Link { path: "", is_folder: true }.targets() == ["index.html", "index.htm", "index.shtml"]

test "a link leads to the file that it names, or else to the first index file that's there" {
  files: List<Name> = ["d/index.html", "d/index.htm", "d/index.shtml"]
  first = each(0..3)
  link = Link { path: "d", is_folder: each(false, true) }
  expect link.answer(Set.of(files[first..])) == files[first]
  expect link.answer(Set.of([link.path])) == if link.is_folder { none } else { "d" }
}

test "an address's path is all that's between its host and its query" {
  (before, path) = each(
    ("", "a/b.pdf"),
    (" \n", "/ก ข.pdf"),
    ("", "..\\a\n.pdf"),
    ("http:", "a.pdf"),
    ("//ministry.example", "//a"),
    ("HTTPS://a@minis\ttry.example:443", "\\a"),
    ("https://ministry.example", ""),
  )
  after = each("", " ", "?a=/b#c", "#a?b")
  expect path_in("{before}{path}{after}")
    == Span { start: before.size, end: before.size + path.size }
}

fn path_from_news(address: Str, path: Str, is_folder: Bool = false) -> Text {
  Base("ข่าว/2570/a.html", []).path_to(Link { path, is_folder }, address)
}

test "a new path starts where the old one did, and is as short as it can be" {
  from_top = each("/x", "\\x", "//ministry.example/x", "https://ministry.example")
  expect path_from_news(from_top, "a/b") == "/a/b"
  expect path_from_news(from_top, "a", is_folder: true) == "/a/"
  expect path_from_news(from_top, "", is_folder: true) == "/"

  relative = each("x", "../../x", "?page=2", "http:x")
  expect path_from_news(relative, "ข่าว/2570/a.html") == "a.html"
  expect path_from_news(relative, "ข่าว/25701/b") == "../25701/b"
  expect path_from_news(relative, "ข่าว/2570", is_folder: true) == "./"
  expect path_from_news(relative, "ข่าว", is_folder: true) == "../"
  expect path_from_news(relative, "", is_folder: true) == "../../"
}

test "a new path escapes all but ASCII letters, digits and -._~/" {
  expect path_from_news("/", "aZ0-._~/ก %:&'(,$") == "/aZ0-._~/%E0%B8%81%20%25%3A%26%27%28%2C%24"
  expect path_from_news("/", names.from_url_path("%a1")) == "/%A1"
}

test "a relative path leads to its file, however the base is spelled" (
  base: List<(Letter, Bool)>,
  target: List<(Letter, Bool)>,
) {
  link = Link { path: names.from_url_path("{two_spellings(target).0}/a") }
  start = Base("p.html", []).moved_to("/d{two_spellings(base).1}")
  expect start.link(start.path_to(link, "x")) == link
}
