import ./xml_tokens { XmlTokens }

// Scraps of markup that the tokenizer treats specially.
table Scrap  | text: Str {
  name       | "a"
  capital    | "A"
  other_name | "ก"
  equals     | "="
  quote      | `"`
  apostrophe | "'"
  space      | " "
  slash      | "/"
  cr_lf      | "\r\n"
  cr         | "\r"
  nul        | "\u{0}"
  reference  | "&#3585;"
  unclosed   | "&copy"
  ampersand  | "&"
  less_than  | "< "
  empty_end  | "</>"
  comment    | "<!-- -->"
  cdata      | "<![CDATA["
  cdata_end  | "]]>"
  order_mark | "\u{feff}"
}

fn text_of(scraps: [Scrap]) -> Text { scraps.map(scrap => scrap.text).join("") }

test "each attribute's value is read as the tokenizer reads it" (scraps: List<Scrap>) {
  page = "{each("", "</>")}<p {text_of(scraps)} z='>\" y=\"'>"
  var tokenizer = html.tokenizer(page)
  some(:start(tag)) = tokenizer.next() else return
  written = Span { start: 0, end: tokenizer.position }
  for position, (_, value) in tag.attributes {
    expect attribute_value(page, written, position).text == value
  }
}

test "an element's text is read as the HTML tokenizer reads it" (scraps: List<Scrap>) {
  (opening, context) = each(("<style>", Context.raw_text), ("<svg><style>", Context.text))
  page = "{opening}{text_of(scraps)}"
  var tokenizer = html.tokenizer(page), start = 0, spans = List<Span>(), whole = ""
  while tokenizer.next() is some(token) {
    if token is :text(text) {
      spans.push(Span { start, end: tokenizer.position })
      whole.add(text)
    }

    start = tokenizer.position
  }

  expect element_text(page, spans, context).text == whole
}

test "an element's text is read as XmlTokens reads it" (scraps: List<Scrap>) {
  page = "<style>{text_of(scraps)}"
  var tokens = XmlTokens(page), spans = List<Span>(), whole = ""
  while tokens.next() is some(token) {
    :text(text) = token else continue
    spans.push(tokens.written)
    whole.add(text)
  }

  expect element_text(page, spans, :xml_text).text == whole
}

test "a value is traced to its escapes" {
  page = `<a x=1 X=2 href = "b&amp;&#3585;?c">`
  value = attribute_value(page, Span { start: 0, end: page.size }, 1)
  source = value.source_of(Span { start: 1, end: 5 })
  expect page[source.start..source.end] == "&amp;&#3585;"
}
