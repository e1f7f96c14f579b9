// A server replaces each directive before a browser reads the page. It knows nothing of HTML when
// it looks for them, so they count even inside a tag, a script or another comment.
import ./excerpts { Span }
import ./whitespace { word_ends }

pub const opening = "<!--#"
pub const closing = "-->"

// `command` is in lower case. `arguments` is what comes between it and the closing.
pub data Directive { written: Span, command: Text, arguments: Span }

pub fn Directive.is_branching(self) -> Bool { @command is "if" | "elif" | "else" | "endif" }

pub fn find_in(page: Str) -> List<Directive> {
  var found = List<Directive>(), rest = page
  while rest.cut_text(opening).1 is some(opened) {
    (inside, some(after)) = opened.cut_text(closing) else break
    (command, arguments) = first_word(inside.trim_start())
    start = page.size - opened.size
    end = start + inside.size
    found.push(Directive {
      written: Span { start: start - opening.size, end: end + closing.size },
      command: command.lower_ascii(),
      arguments: Span { start: end - arguments.size, end },
    })

    rest = after
  }

  found
}

pub fn first_word(text: Str) -> (Str, Str) {
  end = text.bytes.find_in(word_ends) else text.size
  (text[..end], text[end..])
}
