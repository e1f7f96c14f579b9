import file_details
import system { FakeDisk }
import ./samples { Letter, change_of, two_spellings }

with Fs, Disk, FileInfo, FileControl = FakeDisk.new()

fn read_change() -> Change { Bundle.read(io.Folder.open_to_read("b"), []).change }

fn mistake_in_bundle() -> Mistake? {
  _ = read_change() catch InvalidBundle(invalid) { return invalid.mistake }
  none
}

test "a bundle has its files, their links, and each removal once" {
  Fs.write_file("b/add/d/a.html", "<a href=f.pdf>")
  Fs.write_file("b/add/d/f.pdf", "<a href=not-a-link>")
  Fs.write_file("b/remove.txt", "\u{feff}ก.pdf\r\n\r\n/%E0%B8%81.pdf \r\nx/y")
  Fs.write_file("b/.DS_Store", "")
  expect read_change() == change_of("d/a.html:d/f.pdf d/f.pdf", ["ก.pdf", "x/y"])
}

test "a page is published as it was when its links were read" {
  Fs.write_file("b/add/a.html", "checked")
  folder = io.Folder.open_to_read("b")
  bundle = Bundle.read(folder, [])
  Fs.write_file("b/add/a.html", "<a href=unchecked>")
  bundle.copy_to("a.html", io.open_to_write("out"))
  expect io.read_text("out") == "checked"
}

test "a bundle can't reach outside the site" {
  (file, contents) = each(
    ("add/.publish/hosts", ""),
    ("remove.txt", "%2Epublish/hosts"),
    ("remove.txt", "../a"),
    ("remove.txt", "/"),
  )
  Fs.write_file("b/{file}", contents)
  expect mistake_in_bundle() == :outside_site
}

fn removals_in(line: Str) -> Set<Name>? {
  Fs.write_file("b/remove.txt", line)
  change = read_change() catch InvalidBundle(_) { return none }
  change.removed
}

test "a line of remove.txt means the same however it's escaped" (path: List<(Letter, Bool)>) {
  (plain, mixed) = two_spellings(path)
  expect removals_in(mixed) == removals_in(plain)
}

test "each other mistake is named" {
  Fs.write_file("b/remove.txt", "\n")
  expect mistake_in_bundle() == :empty
  Fs.write_file("b/remove.txt", "%E0%B8%81")
  Fs.write_file("b/add/ก", "")
  expect mistake_in_bundle() == :added_and_removed
  file_details.make_symlink("ก", "b/add/link")
  expect mistake_in_bundle() == :not_plain
  Fs.write_file("b/remove.txt.txt", "a")
  expect mistake_in_bundle() == :unexpected
}

test "a name that's too long for the site's disk is a mistake" {
  expect mistake_in("a/{"ก".repeat(85)}", :file) is none
  expect mistake_in("a/{"ก".repeat(86)}", :file) == :too_long
}

test "a name in TIS-620 is measured by its bytes on the disk" {
  expect mistake_in(names.from_url_path("%A1".repeat(255)), :file) is none
  expect mistake_in(names.from_url_path("%A1".repeat(256)), :file) == :too_long
}
