test "plain, escaped and mixed spellings of a Thai name are one name" {
  spelling = each("กข.pdf", "%E0%B8%81%E0%B8%82.pdf", "%e0%b8%81ข%2Epdf", "/a/..//./กข.pdf")
  expect from_url_path(spelling) == "กข.pdf"
}

test "escapes are decoded once, and a stray percent sign stands for itself" {
  expect from_url_path("a%2520b") == "a%20b"
  expect from_url_path("a%20100%.pdf") == "a 100%.pdf"
  expect from_url_path("a+b") == "a+b"
}

test "no spelling leads above the site" {
  expect from_url_path(each("../../etc", "%2e%2e/etc", "..%2F..%2Fetc")) == "etc"
}

test "a name that's shown reads back as itself" (path: List<u8>) {
  name = from_bytes(path)
  expect from_url_path(to_url_path(name)) == name
  expect from_url_path(path.percent_encode()) == name
}

expect to_url_path("แบบ ก/50%\n.pdf") == "แบบ ก/50%25%0A.pdf"
expect to_url_path(from_url_path("%A1.pdf")) == "%A1.pdf"
expect folders_above("a/b/c.html") == ["a/b", "a"]
expect is_reserved(".publish/locks") and not is_reserved(".published")
