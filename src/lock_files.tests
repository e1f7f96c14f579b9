import system { FakeDisk }

with Fs, Disk, FileInfo, FileControl = FakeDisk.new()

fn hold(exclusive: [Name] = [], shared: [Name] = [], wait: Duration = 0s) -> Held {
  needs = Needs { exclusive: Set.of(exclusive), shared: Set.of(shared) }
  acquire(io.Folder.open_or_create("site"), needs, Clock.monotonic() + wait)
}

test "a shared lock lets in others that share it, and an exclusive one nobody" {
  _first = hold(exclusive: ["a"], shared: ["form"])
  _second = hold(exclusive: ["b"], shared: ["form"])
  expect hold(exclusive: ["form"]) fails Busy { name: "form" }
  expect hold(shared: ["a"], wait: 100ms) fails Busy { name: "a" }
}

test "a run that gives up keeps none of its locks" {
  held = hold(exclusive: [each("a", "b")])
  expect hold(exclusive: ["a", "b"]) fails Busy { .. }
  _ = take held
  _ = hold(exclusive: ["a", "b"])
}

test "runs that each want what the next one changes all get their turn" {
  files: List<Name> = ["a", "b", "c"]
  simulate(only: [], () => {
    _ = tasks.map_index(3, run => {
      _held = hold(exclusive: [files[run]], shared: [files[(run + 1) % 3]], wait: 1m)
      _ = tasks.sleep(5ms)
    })
  })
}
