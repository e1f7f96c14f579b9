import system { FakeDisk }
import unix { FakeProcess }

with Fs, Disk, FileInfo, FileControl = FakeDisk.new(), Process = FakeProcess.new()

test "another department's folder isn't writable, and nor is a new one inside it" {
  io.make_folders("site/theirs")
  file_details.chmod("site/theirs", 0o555)
  top = io.Folder.open_to_edit("site")
  check_writable(top, each("", "ours/new"))
  expect check_writable(top, each("theirs", "theirs/new")) fails io.Error { reason: :denied, .. }
}

test "only root can fill a new folder whose mode would shut its owner out" {
  io.make_folders("site/shared")
  file_details.chmod("site/shared", 0o570)
  file_details.chown("site/shared", user: 33, group: none)
  top = io.Folder.open_to_edit("site")
  check_writable(top, "shared/new")
  Process.own_user = 1000
  check_writable(top, "shared")
  expect check_writable(top, "shared/new") fails io.Error { reason: :denied, .. }
}
