import file_details
import system { FakeDisk }

with Fs, Disk, FileInfo, FileControl = FakeDisk.new()

test "symbolic links aren't followed" {
  Fs.write_file("site/a.html", "<a href=link/a.pdf>")
  Fs.write_file("site/real/a.pdf", "")
  file_details.make_symlink("real", "site/link")
  site = Site.open("site")
  expect site.kind_of("link") == :link and site.kind_of("link/a.pdf") is none
  expect site.broken_pages().keys() == ["a.html"]
}

// Each row has the spellings of one host.
const host_spellings: List<List<Text>> = [
  ["ministry.example", "Ministry.EXAMPLE.", "%6Dinistry.example:80", "ministry.example:"],
  ["ministry.example:8080", "MINISTRY.example.:8080"],
  ["ก.ไทย", "xn--12c.xn--o3cw4h", "XN--12C.ไทย.:443", "%E0%B8%81.ไทย"],
  ["สำนัก.ไทย", "ส\u{e4d}านัก.ไทย", "xn--12c1c7b3ad5n.xn--o3cw4h"],
  ["[fd00::80]", "[FD00::80]:80"],
]

test "a link is local just if the list has its host, however either spells it" {
  (listed, linked) = (each(0..host_spellings.size), each(0..host_spellings.size))
  (before, after) = each(("", ""), ("https://", "/"), ("HTTP://", "/index.html"))
  for entry in host_spellings[listed] {
    Fs.write_file("site/.publish/hosts", "{before}{entry}{after}")
    site = Site.open("site")
    for host in host_spellings[linked] {
      Fs.write_file("site/a.html", "<a href='//{host}/a.pdf'>")
      expect site.links_of("a.html").has(Link { path: "a.pdf" }) == (listed == linked)
    }
  }
}
