// What a move's new files and folders take their permissions from. A submitted bundle has none.
import ./names { Name }

pub data Origins {
  files: Map<Name, Name> = Map(),    // each moved file's old name, by its new one
  folders: Map<Name, Name> = Map(),  // the same for new folders, each after the one that holds it
  forwarding_pages: Set<Name> = Set(),
}

// Returns the file whose permissions this one keeps. A forwarding page keeps those of the page that
// it replaces.
pub fn Origins.of_file(self, name: Name) -> Name? {
  if @forwarding_pages.has(name) { name } else { @files.get(name) }
}

// The layout in a saved plan, which other versions read and write too. It has no list of forwarding
// pages, and gives each as a file that moves to its own name.
pub data SavedOrigins { files: Map<Name, Name> = Map(), folders: Map<Name, Name> = Map() }

pub Origins is StandIn {
  As = SavedOrigins

  fn stand_in(self) -> SavedOrigins {
    var saved = SavedOrigins { files: @files, folders: @folders }
    for name in @forwarding_pages { saved.files[name] = name }
    saved
  }

  fn from_stand_in(take saved: SavedOrigins) -> Origins? {
    var origins = Origins { folders: saved.folders }
    for name, old_name in saved.files {
      if name == old_name {
        origins.forwarding_pages.add(name)
      } else {
        origins.files[name] = old_name
      }
    }

    origins
  }
}
