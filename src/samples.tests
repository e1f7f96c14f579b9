// Short ways to write sites and changes in tests.
import ./changes { Change, Pages }
import ./links { Link }
import ./names { Name }

// Reads pages written as "a:b,c b", where a links to b and c.
pub fn pages_of(text: Str) -> Pages {
  var pages: Pages = Map()
  for word in text.words() {
    (page, targets) = word.cut(':')
    pages[page] = if targets is some(list) {
      list.split(',').map(path => Link { path })
    } else {
      []
    }
  }

  pages
}

pub fn change_of(add: Str = "", remove: [Name] = []) -> Change {
  Change { added: pages_of(add), removed: Set.of(remove) }
}
