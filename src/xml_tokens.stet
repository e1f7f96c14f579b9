// Splits SVG and XHTML into HTML's kinds of token, but by XML's rules.
import html { Tag, Token }
import ./excerpts { Span }

const xlink_namespace = "http://www.w3.org/1999/xlink"

pub type XmlTokens {
  rest: Str,
  pub readonly written: Span = Span { start: 0, end: 0 },  // where the latest token is
  xlink_prefixes: Set<Text> = Set(),  // those that the page has declared for XLink so far
}

pub fn XmlTokens.new(markup: Str) -> XmlTokens { XmlTokens { rest: markup } }

pub XmlTokens is Iterator {
  fn next(edit self) -> Token? {
    at = @written.end
    if @rest.strip_prefix("<![CDATA[") is some(section) {
      (text, after) = section.cut_text("]]>")
      @written = Span { start: at, end: at + @rest.size - (after?.size else 0) }
      @rest = after else ""
      return :text(text)
    }

    // In HTML, a tag such as `<script>` changes how the rest is read. A new tokenizer forgets it.
    var tokenizer = html.tokenizer(@rest)
    start = at + tokenizer.position
    token = try tokenizer.next()
    @written = Span { start, end: at + tokenizer.position }
    @rest = @rest[tokenizer.position..]
    match take token {
      :start(tag) => :start(@with_usual_names(tag))
      :end(name) => :end(without_prefix(name))
      :comment(text) => stylesheet_tag(text) else :comment(text)
      other => other
    }
  }
}

// HTML takes `<?xml-stylesheet href="a.css"?>` for a comment. This reads it as a tag.
fn stylesheet_tag(comment: Str) -> Token? {
  attributes = try comment.strip_prefix("?xml-stylesheet")
  html.tokens("<link{attributes}>").first()
}

// Drops the element's prefix, and spells each XLink address as `xlink:href`.
fn XmlTokens.with_usual_names(edit self, take tag: Tag) -> Tag {
  for (attribute, value) in tag.attributes {
    if value == xlink_namespace and attribute.strip_prefix("xmlns:") is some(prefix) {
      @xlink_prefixes.add(prefix)
    }
  }

  for edit attribute in tag.attributes {
    if attribute.0.strip_suffix(":href") is some(prefix) and @xlink_prefixes.has(prefix) {
      attribute.0 = "xlink:href"
    }
  }

  tag.name = without_prefix(tag.name)
  tag
}

fn without_prefix(element: Str) -> Text { element.cut(':').1 else element }
