// A server replaces each directive before a browser reads the page. It knows nothing of HTML when
// it looks for them, so they count even inside a tag, a script or another comment.
import ./excerpts { Span }
import ./whitespace { word_ends }

const opening = "<!--#"
const closing = "-->"

// `command` is in lower case. `arguments` is what comes between it and the closing.
pub data Directive { written: Span, command: Text, arguments: Span }

pub fn find_in(page: Str) -> List<Directive> {
  var found = List<Directive>(), rest = page
  while rest.cut_text(opening).1 is some(opened) {
    (inside, some(after)) = opened.cut_text(closing) else break
    (command, arguments) = first_word(inside.trim_start())
    start = page.size - opened.size
    end = start + inside.size
    found.push(Directive {
      written: Span { start: start - opening.size, end: end + closing.size },
      command: command.lower_ascii(),
      arguments: Span { start: end - arguments.size, end },
    })

    rest = after
  }

  found
}

pub fn first_word(text: Str) -> (Str, Str) {
  end = text.bytes.find_in(word_ends) else text.size
  (text[..end], text[end..])
}

// DEL means nothing in HTML, in CSS or in an address, and each of them passes it on as it is.
const filler = "\u{7f}"

// Even the shortest directive leaves this much filler.
const mark: Text = filler.repeat(opening.size + closing.size - 2)

// Whether this part of a masked page had a directive in it.
pub fn was_in(masked: Str) -> Bool { masked.contains(mark) }

// Returns the page with filler in place of its directives. All else stays at the same offset, and
// the branches of an `#if` are left one after the other.
pub fn mask(page: Str, directives: [Directive]) -> Text {
  var masked = ""
  for directive in directives {
    Span { start, end } = directive.written
    (before, after) = (page.get(start - 1), page.get(end))
    masked.add(page[masked.size..start])
    masked.add(directive.first_filler(before, after))
    masked.add(filler.repeat(end - start - 2))
    masked.add(directive.last_filler(after))
  }

  masked.add(page[masked.size..])
  masked
}

// The filler's two ends keep it apart from the bytes beside it. A slash ends the name of a tag or
// an attribute, but not a value, so a value keeps its filler even if it has no quotes.
fn Directive.first_filler(self, before: u8?, after: u8?) -> Str {
  // The server gives the tag its name.
  if before == '<' { return "x" }

  // A value without quotes ends with its branch, or where a branch begins with a space.
  if @is_branching() and (@command != "if" or is_space(after)) { return " " }
  if before?.is_letter() == true { "/" } else { filler }
}

fn Directive.last_filler(self, after: u8?) -> Str {
  // In a srcset, the branch's first address would otherwise be taken for the filler's width.
  if @is_branching() and is_space(after) { return "," }
  if after?.is_letter() == true { "/" } else { filler }
}

fn Directive.is_branching(self) -> Bool { @command is "if" | "elif" | "else" | "endif" }

fn is_space(byte: u8?) -> Bool { byte?.is_space() == true }
