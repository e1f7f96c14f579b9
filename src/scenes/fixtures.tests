// The sites, bundles and moves that the scenes of several subjects start from.
import server/scenarios { read_file, write_file }
import ./helpers { abandon, plan_id, set_mode, set_umask, site_modes }

// The home page links to a guide, which links to a form. Nothing links to เก่า.pdf.
pub const small_site: List<(Str, Str)> = [
  ("index.html", "<a href=guide/>"),
  ("guide/index.html", "<a href=../%E0%B8%81.pdf><a href=/>"),
  ("ก.pdf", "form"),
  ("เก่า.pdf", "old form"),
]

// It rewrites the guide.
pub const form_move = "move site ก.pdf forms/ก.pdf"

// Bundles that are each harmless on the small site, apart from the last, which needs the one
// before it. `file` is the bundle's only file.
pub table Department  | file: Str              | contents: Str {
  cites_old_form      | "add/a.html"           | "<a href=%E0%B9%80%E0%B8%81%E0%B9%88%E0%B8%B2.pdf>"
  also_cites_old_form | "add/b.html"           | "<a href=เก่า.pdf>"
  withdraws_old_form  | "remove.txt"           | "เก่า.pdf"
  adds_news_file      | "add/news"             | ""
  adds_news_folder    | "add/news/a.pdf"       | ""
  rewrites_guide      | "add/guide/index.html" | "<a href=../เก่า.pdf>"
  withdraws_form      | "remove.txt"           | "%E0%B8%81.pdf"
}

pub fn write_departments() {
  for bundle in Department.all { write_file("{bundle.name}/{bundle.file}", bundle.contents) }
}

pub fn Department.command(self) -> Text { "submit site {@name}" }

// A bundle with every kind of step: a new folder, a new circle, a replacement and two removals.
pub fn write_reorganization() {
  write_file("b/add/index.html", "<a href=new/a.html>")
  write_file("b/add/new/a.html", "<a href=b.html><a href=../เก่า.pdf>")
  write_file("b/add/new/b.html", "<a href=a.html><a href=/>")
  write_file("b/remove.txt", "guide/index.html\nก.pdf")
}

// Whether each step of that bundle has been made.
pub fn reorganization_steps() -> List<Bool> {
  [
    read_file("site/new/a.html") == read_file("b/add/new/a.html"),
    read_file("site/new/b.html") == read_file("b/add/new/b.html"),
    read_file("site/index.html") == read_file("b/add/index.html"),
    read_file("site/guide/index.html") is none,
    read_file("site/ก.pdf") is none,
  ]
}

pub fn reorganization_id() -> Text { plan_id("new/a.html") }

pub fn abandon_reorganization() {
  write_reorganization()
  abandon("submit site b", reorganization_id())
  expect not reorganization_steps().has(true)
}

pub const folder_to_move: List<(Str, Str)> = [
  ("index.html", "<a href=d/a.html>"),
  ("d/a.html", "<a href=../index.html><a href=sub/signed.pdf>"),
  ("d/sub/run.cgi", "script"),
  ("d/sub/signed.pdf", "form"),
]

// Modes for what's in d/, none of which it would get as a new file or folder.
const moved_modes: List<(Text, Int)> = [
  ("", 0o2770),
  ("/a.html", 0o600),
  ("/sub", 0o1711),
  ("/sub/run.cgi", 0o2755),
  ("/sub/signed.pdf", 0o444),
]

pub fn set_modes_to_move() {
  set_mode("site", 0o775)
  set_mode("site/index.html", 0o640)
  for (name, mode) in moved_modes { set_mode("site/d{name}", mode) }
  set_umask(0o077)
}

// After d/ has been moved to x/e/.
pub fn expect_modes_were_moved() {
  modes = site_modes()
  for (name, mode) in moved_modes { expect (name, modes.get("x/e{name}")) == (name, mode) }
  expect modes.get("x") == 0o775 and modes.get("index.html") == 0o640
}
