import ./samples { change_of, pages_of }

fn broken_by(site: Str, add: Str = "", remove: [Name] = []) -> Text {
  pages = pages_of(site)
  change = change_of(add, remove)
  broken = broken_pages(Snapshot { files: Set.of(pages.keys()), pages }, change)
  broken.map((page, dead) => "{page}:{dead.map(link => link.path).join(",")}").join(" ")
}

test "a new page may link to the site and to its own bundle, and to nothing else" {
  expect broken_by("form", add: "a:form,b b:a") == ""
  expect broken_by("form", add: "a:form,b") == "a:b"
  expect broken_by("form", add: "a:form", remove: ["form"]) == "a:form"
}

test "a file can't go while pages link to it, unless the same bundle mends them" {
  expect broken_by("a:form b:form form", remove: ["form"]) == "a:form b:form"
  expect broken_by("a:form b:form form", add: "a", remove: ["b", "form"]) == ""
}

test "pages that link only to each other go together, unless an outside page needs one" {
  expect broken_by("a:b b:a c", remove: ["a", "b"]) == ""
  expect broken_by("a:b b:a c", remove: ["a"]) == "b:a"
  expect broken_by("a:b b:a c:b", remove: ["a", "b"]) == "c:b"
}

test "an old broken link matters only when its page is published again" {
  expect broken_by("a:gone", add: "b:a") == ""
  expect broken_by("a:gone", add: "a:gone") == "a:gone"
}

test "a link to a folder needs one of its index files" {
  site = "a:d d/index.html d/index.htm"
  expect broken_by(site, remove: ["d/index.html"]) == ""
  expect broken_by(site, remove: ["d/index.html", "d/index.htm"]) == "a:d"
}
