import file_details
import system { FakeDisk }

with Fs, Disk, FileInfo, FileControl = FakeDisk.new()

test "another department's folder isn't writable, and nor is a new one inside it" {
  io.make_folders("site/theirs")
  file_details.chmod("site/theirs", 0o555)
  site = Site.open("site")
  site.check_writable(each("", "ours/new"))
  expect site.check_writable(each("theirs", "theirs/new")) fails io.Error { reason: :denied, .. }
}

test "symbolic links aren't followed" {
  Fs.write_file("site/a.html", "<a href=link/a.pdf>")
  Fs.write_file("site/real/a.pdf", "")
  file_details.make_symlink("real", "site/link")
  site = Site.open("site")
  expect site.kind_of("link") == :link and site.kind_of("link/a.pdf") is none
  expect site.broken_pages().keys() == ["a.html"]
}
