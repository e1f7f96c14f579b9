import system { FakeDisk }
import unix { FakeProcess, Process }

with Fs, Disk, FileInfo, FileControl = FakeDisk.new(), Process = FakeProcess.new()

fn site_with_folder(mode: Int, group: Int) -> io.Folder {
  io.make_folders("site/d")
  top = io.Folder.open_to_edit("site")
  file_details.set_metadata(top, "d", mode: mode, group: group)
  top
}

test "a moved folder keeps its group" {
  top = site_with_folder(0o2770, 33)
  make_folder_like(top, "e", "d")
  made = file_details.metadata_in(top, "e") else panic("it was made")
  expect (made.mode, made.group) == (0o2770, 33)
}

test "a moved folder isn't opened to another group if this user can't keep its own" {
  top = site_with_folder(0o2775, 33)
  (Fs.user, Fs.group, Process.own_user) = (1000, 1000, 1000)
  make_folder_like(top, "e", "d")
  made = file_details.metadata_in(top, "e") else panic("it was made")
  expect (made.mode, made.group) == (0o755, 1000)
}

test "a moved program doesn't come to run as whoever moved it" {
  top = site_with_folder(0o777, 33)
  top.save("d/run.cgi", "")
  file_details.set_metadata(top, "d/run.cgi", mode: 0o6755, user: 33)
  (Fs.user, Process.own_user) = (1000, 1000)
  draft = create_draft(top, "d/draft", "d/run.cgi")
  keep_special_bits(top, draft, "d/run.cgi")
  expect file_details.metadata_of(draft).mode == 0o755
}
