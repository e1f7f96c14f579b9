// Short ways to write sites and changes in tests.
import ./changes { Change, Pages }
import ./links { Link }
import ./names { Name }

// Reads pages written as "a:b,c b", where a links to b and c.
pub fn pages_of(text: Str) -> Pages {
  var pages: Pages = Map()
  for word in text.words() {
    (page, targets) = word.cut(':')
    pages[page] = if targets is some(list) {
      list.split(',').map(path => Link { path })
    } else {
      []
    }
  }

  pages
}

pub fn change_of(add: Str = "", remove: [Name] = []) -> Change {
  Change { added: pages_of(add), removed: Set.of(remove) }
}

pub table Letter | plain: Str | escaped: Str {
  dot            | "."        | "%2e"
  slash          | "/"        | "%2F"
  thai           | "ก"        | "%E0%B8%81"
}

// Spells a path plainly, and then with the letters that are marked true escaped.
pub fn two_spellings(path: [(Letter, Bool)]) -> (Text, Text) {
  var plain = "", mixed = ""
  for (letter, is_escaped) in path {
    plain.add(letter.plain)
    mixed.add(if is_escaped { letter.escaped } else { letter.plain })
  }

  (plain, mixed)
}
