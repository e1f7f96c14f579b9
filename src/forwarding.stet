// The page that a moved page can leave at its old address.
import ./formats
import ./links
import ./names { Name }

pub fn can_forward(name: Str) -> Bool { formats.extension_of(name)?.can_forward == true }

// The path is fully escaped, so nothing in a name can be taken for markup.
pub fn page_for(new_name: Name) -> List<u8> {
  path = links.escape_path("/{new_name}")
  concat([
    `<!DOCTYPE html><meta charset="utf-8">`,
    "<meta http-equiv=\"refresh\" content=\"0; url={path}\">",
    "<a href=\"{path}\">This page has moved.</a>\n",
  ])
}
