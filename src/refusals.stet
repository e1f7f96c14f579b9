// Why a bundle or a move was refused.
import ./changes { Pages }
import ./names { Name }

// What was refused, and what's wrong with the pages that the refusal lists.
pub table Subject | harm: Str {
  bundle          | "would break"
  move            | "can't rewrite the links in"
}

// Why a name doesn't fit the site. The first three are a bundle's, and the rest a move's.
pub table Obstacle    | message: Str {
  nothing_to_withdraw | "there's no such file to withdraw"
  not_a_file          | "only a plain file can be replaced"
  not_a_folder        | "the bundle needs a folder here"
  nothing_to_move     | "there's no such file to move"
  taken               | "something is already there"
  not_plain           | "only plain files can be moved"
}

// `broken` has the links that a bundle would break, or that a move has to rewrite and can't.
pub data Refusal { subject: Subject, broken: Pages, obstacles: Map<Name, Obstacle> }

// Returns none if there's no reason to refuse.
pub fn for_reasons(
  subject: Subject,
  take broken: Pages,
  take obstacles: Map<Name, Obstacle>,
) -> Refusal? {
  if broken.is_empty() and obstacles.is_empty() { return none }
  Refusal { subject, broken, obstacles }
}

pub fn Refusal.message(self) -> Text {
  if @broken.is_empty() { return "the {@subject.name} doesn't fit the site" }
  "the {@subject.name} {@subject.harm} {@broken.size.with_noun("page", "pages")}"
}
