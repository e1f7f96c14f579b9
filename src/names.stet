// The one spelling of each file's name. Everything else compares and locks names in this spelling.
import system
import url

// A path below the site's top as the disk spells it, such as "forms/คำร้อง.pdf". It has no empty,
// `.` or `..` part. The top itself is "".
pub type Name = Text

// The folder at the site's top where this program keeps its own files.
pub const state_folder = ".publish"

// Returns the name that a URL's path stands for. As in a web server, escapes are decoded just once.
pub fn from_url_path(path: Str) -> Name { from_bytes(path.bytes.percent_decode_lenient()) }

fn from_bytes(path: [u8]) -> Name {
  text = system.decode_file_name(path)
  var parts = List<Str>()
  for part in text.split('/') {
    match part {
      "" | "." => {}
      ".." => _ = parts.pop()
      else => parts.push(part)
    }
  }

  parts.join("/")
}

// Whether a URL's path has a `..` part, however that's escaped.
pub fn goes_up(path: Str) -> Bool { decoded(path).split('/').has("..") }

// Whether only a folder could be at a URL's path, as when it ends in a slash.
pub fn is_folder_path(path: Str) -> Bool {
  decoded(path).split('/').last() is some("" | "." | "..")
}

fn decoded(path: Str) -> Text { system.decode_file_name(path.bytes.percent_decode_lenient()) }

// Any two spellings of the same bytes are one name, whichever letters each of them escapes.
pub proof fn spellings_share_a_name(one: Str, other: Str) {
  require one.bytes.percent_decoded(false) is not none
  require one.bytes.percent_decoded(false) == other.bytes.percent_decoded(false)
  claim from_url_path(one) == from_url_path(other)

  url.percent_decoded_matches_spec(one.bytes)
  url.percent_decoded_matches_spec(other.bytes)
}

// In particular, so are a plain name and its fully escaped spelling.
pub proof fn escaping_keeps_the_name(plain: Str, escaped: Str) {
  require not plain.has('%'), escaped.bytes == plain.bytes.url_coded()
  claim from_url_path(plain) == from_url_path(escaped)

  url.decode_inverts_encode(plain.bytes, false)
  spellings_share_a_name(plain, escaped)
}

// Spells a name as a URL's path that people can read. Thai stays as it is, and only what would be
// misread or would disturb a terminal is escaped, so `from_url_path` gives the name back.
pub fn to_url_path(name: Str) -> Text {
  var path = ""
  for letter in name.chars {
    if needs_escape(letter) {
      path.add(system.raw_name_bytes("{letter}").percent_encode())
    } else {
      path.push_char(letter)
    }
  }

  path
}

// A byte of a name that isn't UTF-8 is held as a character from here up.
const first_raw_byte = 0x10fe00

fn needs_escape(letter: Char) -> Bool {
  letter is '%' | '?' | '#' | '\\' or letter.is_unsafe_to_print() or Int(letter) >= first_raw_byte
}

// Sorts names by the bytes that they have on the disk.
pub fn sorted(unsorted: [Name]) -> List<Name> {
  keyed = unsorted.map(name => (system.raw_name_bytes(name), name))
  keyed.sorted().map(((_, name)) => name)
}

// Whether the name belongs to this program or to the file system, and so isn't part of the site.
pub fn is_reserved(name: Str) -> Bool {
  top = name.cut('/').0
  top == state_folder or top == "lost+found"
}

pub fn parent(name: Str) -> Str {
  claim is_inside(name, result)
  claim every outer: Name {
    if is_inside(name, outer) { outer.size <= result.size }
  }

  if name.cut_last('/') is (folder, some(_)) { folder } else { "" }
}

// Returns each folder that directly holds one of the files.
pub fn parents_of(files: [Name]) -> List<Name> {
  var folders = Set<Name>()
  for file in files { folders.add(parent(file)) }
  folders.keys()
}

pub fn child(folder: Str, file: Str) -> Name {
  if folder.is_empty() { file } else { "{folder}/{file}" }
}

// Returns the folders that hold a name, innermost first, without the site's top.
pub fn folders_above(name: Str) -> List<Name> {
  claim every outer: Name {
    result.has(outer) == (outer != "" and is_inside(name, outer))
  }

  var folders = List<Name>(), folder = parent(name)
  while not folder.is_empty() {
    invariant is_inside(name, folder)
    invariant every outer: Name {
      folders.has(outer) == (outer.size > folder.size and is_inside(name, outer))
    }

    folders.push(folder)
    folder = parent(folder)
  }

  folders
}

// Returns every folder that holds one of the files, beginning with the site's top.
pub fn folders_of(files: Set<Name>) -> Set<Name> {
  claim every folder: Name {
    result.has(folder) == (folder == "" or any file in files { is_inside(file, folder) })
  }

  var folders = Set<Name>()
  folders.add("")
  for file in files { folders.extend(folders_above(file)) }
  folders
}

// Whether the name is somewhere below the folder. Every name is below the site's top.
pub spec fn is_inside(name: Str, folder: Str) -> Bool {
  folder == "" or (name.get(folder.size) == '/' and folder.bytes.is_prefix_of(name.bytes))
}
