import ./samples { Letter, two_spellings }

fn from_news(address: Str) -> Text? {
  Base("ข่าว/2570/a.html", ["ministry.example"]).link(address)?.address()
}

test "an address is resolved against its page" {
  expect from_news("b.html") == "/ข่าว/2570/b.html"
  expect from_news("../%E0%B8%81.pdf?v=2#page=3") == "/ข่าว/ก.pdf"
  expect from_news("/forms/ก.pdf") == "/forms/ก.pdf"
  expect from_news("../../../../b.html") == "/b.html"
  expect from_news("?page=2") == "/ข่าว/2570/a.html"
  expect from_news("เวลา 10:30.pdf") == "/ข่าว/2570/เวลา 10:30.pdf"
  expect from_news(" ..\\b\n.html\t") == "/ข่าว/b.html"
}

test "an address that ends in a slash or in dots is a folder" {
  expect from_news(each("..", "../", "../.", "%2e%2e", "/ข่าว/?a")) == "/ข่าว/"
  expect from_news("/") == "/"
}

test "an address is a folder or not however it's escaped" (path: List<(Letter, Bool)>) {
  (plain, mixed) = two_spellings(path)
  page = Base("a.html", [])
  expect page.link("/a{mixed}")?.is_folder == page.link("/a{plain}")?.is_folder
}

test "a full address is local only on one of the site's hosts" {
  own = each("https://ministry.example", "HTTP://a@Ministry.Example:80", "//ministry.example")
  expect from_news("{own}/ก.pdf") == "/ก.pdf"
  expect from_news(own) == "/"
}

test "other addresses aren't local links" {
  expect from_news(each("", "#top", "mailto:a@b", "tel:1111", "data:,x", "javascript:f()")) is none
  expect from_news(each("//other.example/a", "https://ministry.example.org/a")) is none
}

test "a page's own name isn't decoded or cut" {
  expect Base("a%20#?/p.html", []).link("b") == Link { path: "a%20#?/b" }
}

test "a base moves relative addresses, even off the site" {
  page = Base("a/p.html", ["ministry.example"])
  expect page.moved_to("../b/c.html").link("d") == Link { path: "b/d" }
  away = page.moved_to("https://other.example/")
  expect away.link(each("d", "/d")) is none
  expect away.link("//ministry.example/d") == Link { path: "d" }
}

expect Link { path: "a" }.targets() == ["a/index.html", "a/index.htm", "a/index.shtml", "a"]
expect Link { path: "", is_folder: true }.targets() == ["index.html", "index.htm", "index.shtml"]
