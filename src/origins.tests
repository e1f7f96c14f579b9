type File = a | b | c

test "a saved plan's forwarding pages are just the files that move to their own names" (
  moves: List<(File, File)>,
) {
  files = Map.of(moves, ((to, from)) => (Name(to.name), Name(from.name)))
  saved = SavedOrigins { files, folders: Map.of_pairs([("e", "d")]) }
  origins = Origins.from_stand_in(saved) else panic("any map can be read")
  expect origins.stand_in() == saved
  for file in File.all {
    expect origins.of_file(file.name) == files.get(file.name)
    expect origins.forwarding_pages.has(file.name) == (files.get(file.name) == file.name)
    expect origins.files.get(file.name) != file.name
  }
}
