// A bundle is a change together with the contents of its files. One that's submitted is read from a
// folder, which has the files to publish in add/, and those to withdraw in remove.txt.
import io
import system { FileKind }
import ./changes { Change }
import ./formats
import ./names { Name }
import ./origins { Origins }
import ./pages

const additions = "add"
const removals = "remove.txt"

// Linux's limit. A bundle on a Windows share can go over it, since a Thai letter takes three bytes.
const max_name_bytes = 255

pub table Mistake   | message: Str {
  unexpected        | "a bundle holds only add/ and remove.txt"
  empty             | "the bundle changes nothing"
  not_plain         | "only plain files and folders can be published"
  outside_site      | "this isn't a name within the site"
  too_long          | "a name can have at most 255 bytes, which is 85 Thai letters"
  not_utf8          | "a name has to be in UTF-8, or else percent-encoded"
  added_and_removed | "this is both added and removed"
}

pub data InvalidBundle { subject: Text, mistake: Mistake }

// Where an added file's contents come from.
pub type Source = bytes(List<u8>) | file(path: Text)

pub type Bundle {
  folder: read io.Folder,  // where the sources' paths start
  pub readonly change: Change = Change {},
  sources: Map<Name, Source> = Map(),
  pub readonly origins: Origins = Origins {},
}

pub fn Bundle.new(
  folder: io.Folder,
  take change: Change,
  take sources: Map<Name, Source>,
  take origins: Origins,
) -> Bundle {
  Bundle { folder, change, sources, origins }
}

pub fn Bundle.read(folder: io.Folder, hosts: [Text]) -> Bundle {
  var bundle = Bundle { folder }
  parts = folder.list_names()
  for part in parts {
    // A misspelled remove.txt mustn't pass for a bundle that withdraws nothing.
    if part != additions and part != removals and not part.starts_with(".") {
      fail InvalidBundle { subject: folder.name_of(part), mistake: :unexpected }
    }
  }

  if parts.has(additions) { bundle.read_additions(hosts) }
  if parts.has(removals) { bundle.read_removals() }
  if bundle.change.added.is_empty() and bundle.change.removed.is_empty() {
    fail InvalidBundle { subject: folder.name, mistake: :empty }
  }

  bundle
}

fn Bundle.read_additions(edit self, hosts: [Text]) {
  entries = @folder.walk(additions, _ => true)
  for entry in entries {
    name = entry.name
    if mistake_in(name, entry.stat.kind) is some(mistake) {
      fail InvalidBundle { subject: name, mistake }
    }

    if entry.stat.kind is :folder { continue }
    path = "{additions}/{name}"
    if formats.format_of(name) is some(format) {
      // The bytes that the links came from are what gets published, even if someone edits the page
      // while the bundle waits for its locks.
      contents = @folder.read(path)
      @change.added[name] = pages.links_in(name, format, contents, hosts)
      @sources[name] = :bytes(contents)
    } else {
      @change.added[name] = []
      @sources[name] = :file(path)
    }
  }
}

fn mistake_in(name: Str, kind: FileKind) -> Mistake? {
  if names.is_reserved(name) { return :outside_site }
  on_disk = system.raw_name_bytes(name)
  if on_disk.split('/').any(part => part.size > max_name_bytes) { return :too_long }
  if kind is :file | :folder { none } else { :not_plain }
}

fn Bundle.read_removals(edit self) {
  listed = @folder.read_text(removals)
  for line in listed.trim_prefix("\u{feff}").lines() {
    if line.is_blank() { continue }
    name = name_on(line)
    if @change.added.has(name) {
      fail InvalidBundle { subject: name, mistake: :added_and_removed }
    }

    @change.removed.add(name)
  }
}

fn name_on(line: Str) -> Name {
  name = names.from_url_path(line.trim())
  if name.is_empty() or names.is_reserved(name) or names.goes_up(line.trim()) {
    fail InvalidBundle { subject: line, mistake: :outside_site }
  }

  name
}

// Reads an argument that's spelled like a line of remove.txt, and names what add/ could hold.
pub fn publishable_name(argument: Str) -> Name {
  line = system.raw_name_bytes(argument).into_text()
    else fail InvalidBundle { subject: argument, mistake: :not_utf8 }
  name = name_on(line)
  if name.has(0) { fail InvalidBundle { subject: line, mistake: :outside_site } }
  if mistake_in(name, :file) is some(mistake) { fail InvalidBundle { subject: line, mistake } }
  name
}

// Writes the contents of one of the added files to `file`.
pub fn Bundle.copy_to(self, name: Str, file: io.File) {
  match @sources.get(name) else panic("each added file has a source") {
    :bytes(contents) => file.add(contents)
    :file(path) => {
      source = @folder.open(path)
      source.fail_if_changed(() => source.read_with(piece => file.add(piece)))
    }
  }
}
