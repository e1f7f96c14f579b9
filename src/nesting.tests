import system { FakeDisk }

with Fs, Disk, FileInfo, FileControl = FakeDisk.new()

test "a folder overlaps the site just if one is inside the other, with or without /proc" {
  io.make_folders("site/d")
  io.make_folders("site2")
  site = io.Folder.open_to_edit("site")
  (path, overlaps) =
    each(("site", true), ("site/d", true), (".", true), ("/", true), ("site2", false))
  if each(false, true) { FileInfo.real_path_of.answer_next(:failed(:unsupported)) }
  expect overlap(site, io.Folder.open_to_read(system.any_path(path))) == overlaps
}
