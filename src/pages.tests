import ./formats { format_of }

fn found_in(page: Str, contents: [u8]) -> Text {
  format = format_of(page) else panic("not a page")
  links_in(page, format, contents, []).map(link => link.address()).join(" ")
}

test "links are found in each kind of attribute" {
  markup = each(
    `<A HREF=a>`,
    `<img src="a"><img src="./a#again">`,
    `<video poster='a'>`,
    `<body background=a>`,
    `<object data=a></object><p data=b>`,
    `<p style="background: url(&quot;a&quot;)">`,
    `<style>p { background: url(a) }</style> url(b)`,
    `<style>@import "a"`,
    `<svg><use xlink:href="a#icon"/><use href="#b"/></svg>`,
    `<meta http-equiv=Refresh content="0; URL = 'a'"><meta name=x content=b>`,
    `<meta http-equiv=refresh content="5,a"><meta http-equiv=refresh content=30>`,
  )
  expect found_in("d/p.html", markup) == "/d/a"
}

// Each way to put an address in a page.
table Holder      | before: Str                                     | after: Str {
  bare_refresh    | `<meta http-equiv=refresh content="0; `         | `">`
  tight_refresh   | `<meta http-equiv=refresh content=" .5,`        | `">`
  spaced_refresh  | `<meta http-equiv=refresh content="1.5 '`       | `' a">`
  labeled_refresh | `<meta http-equiv=refresh content="10 ; Url = ` | `">`
  srcset          | `<img srcset="`                                 | ` 2x">`
  style_attribute | `<p style="a:url(`                              | `)">`
  import_rule     | `<style>@import '`                              | `'</style>`
}

// Pieces of an address that could be mistaken for what surrounds it.
table Piece | text: Str {
  digit     | "2"
  dot       | "."
  up        | "../"
  slash     | "/"
  semicolon | ";"
  word      | "url"
  escape    | "%41"
  thai      | "ก"
}

test "an address leads where it would in an href, whatever holds it" (pieces: List<Piece>) {
  address = "{pieces.map(piece => piece.text).join("")}.pdf"
  holder = each(Holder.all)
  expect found_in("d/e/p.html", "{holder.before}{address}{holder.after}")
    == found_in("d/e/p.html", "<a href='{address}'>")
}

test "a refresh that lacks a delay or an address leads nowhere" {
  content = each("", "no-cache", "300s", "url=a", "5", "5;")
  expect found_in("p.html", "<meta http-equiv=refresh content='{content}'>") == ""
}

test "each picture in a srcset is a link" {
  expect found_in("p.html", `<img srcset=" a 1x,b,c 2x , d, e">`) == "/a /b,c /d /e"
}

test "a form feed is a space in a tag or a style, but not in a srcset or a directive" {
  expect found_in("p.html", "<a\u{c}href=a\u{c}style='b:url(\u{c}\"b\")'>") == "/a /b"
  expect found_in("p.html", "<img srcset='a\u{c}b 2x'>") == "/a%0Cb"
  expect found_in("p.shtml", "<!--#include virtual=a\u{c}b -->") == "/a%0Cb"
}

test "comments, scripts and text hold no links" {
  expect found_in("p.html", `<!-- <a href=a> --><script>"<a href=b>"</script> href=c`) == ""
}

test "the first base applies to the whole page" {
  expect found_in("d/p.html", `<a href=a><base href="/b/"><base href="/c/">`) == "/b/a"
}

test "all spellings of a Thai name are one link" {
  expect found_in("p.HTM", `<a href=ก.pdf><a href=%E0%B8%81.pdf><a href="&#3585;.pdf">`) == "/ก.pdf"
}

test "a page in TIS-620 links to the same names, whether or not it says so" {
  head = each("<meta charset=tis-620>", "<meta charset=windows-874>", "")
  expect found_in("p.html", concat([head, "<a href=", [0xa1, 0xa2], ".pdf>"])) == "/กข.pdf"
  expect found_in("p.css", concat(["url(", [0xa1], ".png)"])) == "/ก.png"
}

test "one bad byte doesn't garble a page that says it's UTF-8" {
  expect found_in("p.html", concat(["<meta charset=utf-8>", [0xff], "<a href=ก>"])) == "/ก"
}

// Returns a page that names its charset in its format's own way, and has one link.
fn page_in(format: Format, label: Str, address: [u8]) -> List<u8> {
  match format {
    :html | :server_parsed => concat(["<meta charset={label}><a href='", address, "'>"])
    :xhtml | :svg => concat(["<?xml version='1.0' encoding='{label}'?><a href='", address, "'/>"])
    :css => concat(["@charset \"{label}\"; @import '", address, "';"])
  }
}

test "each format is read in the charset that it names, whatever bytes come later" (
  format: Format,
  tail: List<u8>,
) {
  // The bytes of ยก in TIS-620 are valid in the other charsets too.
  bytes: List<u8> = [0xc2, 0xa1]
  (label, name) = each(("TIS-620", "ยก"), ("utf-8", "¡"), ("windows-1252", "Â¡"), ("utf-16", "¡"))
  contents = concat([page_in(format, label, bytes), tail])
  expect links_in("p", format, contents, []).first() == Link { path: name }
}

test "a charset that isn't known counts as none" {
  format = each(Format.all)
  address = each(concat(["ก"]), concat([[0xa1]]))
  expect links_in("p", format, page_in(format, "no-such", address), []) == [Link { path: "ก" }]
}

// Bytes above 127 that a page's text may have. They're all of one Thai character, or none are.
table Scrap    | bytes: List<u8>          | is_thai: Bool {
  first_thai   | [0xe0, 0xb8, 0x80]       | true
  thai_letter  | [0xe0, 0xb9, 0x80]       | true
  last_thai    | [0xe0, 0xb9, 0xbf]       | true
  below_thai   | [0xe0, 0xb7, 0xbf]       | false
  above_thai   | [0xe0, 0xba, 0x80]       | false
  latin_letter | [0xc3, 0xa9]             | false
  overlong     | [0xf0, 0x80, 0xb8, 0x81] | false
  cut_short    | [0xe0, 0xb8]             | false
  tis_letter   | [0xca]                   | false
}

test "a damaged page that names no charset is UTF-8 just if it's mostly Thai in UTF-8" (
  format: Format,
  scraps: List<Scrap>,
) {
  // With the address, which is one Thai letter, stray bytes bring the Thai to just about half.
  thai = 3 + 3 * scraps.count(scrap => scrap.is_thai)
  text = scraps.flat_map(scrap => scrap.bytes)
  other = text.size + 3 - thai
  strays = max(1, thai - other + each(-1, 0, 1))
  link = if format is :css { "url(ม)" } else { "<a href='ม'/>" }
  contents = concat([text, " ", List.filled(strays, u8(0xff)), " ", link])
  name = if thai > other + strays { "ม" } else { "เธก" }
  expect links_in("p", format, contents, []) == [Link { path: name }]
}

test "a Thai page keeps its links wherever one of its letters is cut short" {
  markup = "ข่าว<a title='ข่าว' href='ก'>ข่าว</a><a href='ข'>ข่าว".bytes
  lost = each(0..markup.size)
  if markup[lost] < 0x80 or markup[..lost].trim_partial_char().ends_with("href='") { return }
  expect found_in("p.html", concat([markup[..lost], markup[lost + 1..]])) == "/ก /ข"
}

test "a named charset is believed, however much the page looks like UTF-8" {
  format = each(Format.all)
  contents = concat([page_in(format, "tis-620", [0xa1]), "ข่าวประชาสัมพันธ์"])
  expect links_in("p", format, contents, []) == [Link { path: "ก" }]
}

test "style sheets, SVG and XHTML are pages too" {
  expect found_in("css/p.css", `a { background: url(../a.png) }`) == "/a.png"
  expect found_in("p.svg", `<svg><style><![CDATA[@import "a";]]></style><image href="b"/></svg>`)
    == "/a /b"
  expect found_in("p.xhtml", `<script src="a"/><a href="b"/>`) == "/a /b"
  expect format_of(each("a.pdf", "html", "a.html/b")) is none
}

// Most of these change how HTML reads what follows them. In XML, none does.
type Element = svg | foreignobject | p | title | script | textarea | iframe | xmp | plaintext

table XmlLink   | before: Str                         | after: Str {
  plain         | `<a href="`                         | `"/>`
  xlink         | `<a xlink:href="`                   | `"/>`
  other_prefix  | `<s:a x:href="`                     | `"/>`
  style         | `<style>@import &quot;`             | `&#34;;</style>`
  style_in_data | `<s:style><![CDATA[a<b{} @import "` | `";]]></s:style>`
  instruction   | `<?xml-stylesheet title="a" href="` | `"?>`
}

table XmlDecoy | markup: Str {
  comment      | `<!-- > <a href="no"/> -->`
  cdata        | `<![CDATA[ > <a href="no"/> <script> ]]>`
  text         | `&lt;a href="no"/> url(no) `
  other_href   | `<a s:href="no"/>`
  empty_style  | `<style/>`
}

type XmlPiece = open(Element) | close | empty(Element) | link(XmlLink) | decoy(XmlDecoy)

test "an XML page has just its links, whatever is around them" (pieces: List<XmlPiece>) {
  var markup = `<root xmlns:s="http://www.w3.org/2000/svg" xmlns:x="http://www.w3.org/1999/xlink">`
  var open = List<Element>(), expected = List<Text>()
  for number, piece in pieces {
    match piece {
      :open(element) => {
        markup.add("<{element.name}>")
        open.push(element)
      }
      :close => if open.pop() is some(element) { markup.add("</{element.name}>") }
      :empty(element) => markup.add("<{element.name}/>")
      :link(link) => {
        markup.add("{link.before}{number}{link.after}")
        expected.push("/{number}")
      }
      :decoy(decoy) => markup.add(decoy.markup)
    }
  }

  for element in reverse open { markup.add("</{element.name}>") }
  expect found_in(each("p.svg", "p.xhtml"), "{markup}</root>") == expected.join(" ")
}

// Each of these leaves as many templates open as it found.
table TemplateDecoy | markup: Str {
  comment           | `<!-- <template> -->`
  closing_comment   | `<!-- </template> -->`
  other_element     | `<p id="template"></p>`
  in_svg            | `<svg><template/><template></template></svg>`
}

type TemplatePiece = open | close | self_closed | base | link | decoy(TemplateDecoy)

test "the first base outside every template moves all of a page's links" (
  pieces: List<TemplatePiece>,
) {
  (page, tag) = each(
    ("p.html", "template"),
    ("p.shtml", "TEMPLATE"),
    ("p.xhtml", "template"),
    ("p.xhtml", "h:template"),
  )
  var markup = "", depth = 0, bases = List<Text>(), linked = List<Int>()
  for number, piece in pieces {
    match piece {
      :open => {
        markup.add("<{tag}>")
        depth += 1
      }
      :close => {
        markup.add("</{tag}>")
        if depth > 0 { depth -= 1 }
      }
      :self_closed => {
        markup.add("<{tag}/>")
        if page != "p.xhtml" { depth += 1 }  // HTML ignores the slash.
      }
      :base => {
        markup.add("<base href='/base{number}/'/>")
        if depth == 0 { bases.push("/base{number}") }
      }
      :link => {
        markup.add("<img src='{number}'/>")
        linked.push(number)
      }
      :decoy(decoy) => markup.add(decoy.markup)
    }
  }

  base = bases.first() else ""
  expect found_in(page, markup) == linked.map(number => "{base}/{number}").join(" ")
}

table IncludeForm | before: Str                              | after: Str {
  virtual         | `<!--#include virtual="`                 | `" -->`
  file            | `<!--#include file='`                    | `'-->`
  capitals        | `<!--#INCLUDE Virtual="`                 | `?a=b c='d'" -->`
  spaced          | "<!--# include\n\tfile = '"              | "'\r\n-->"
  unquoted        | `<!--#include virtual=`                  | ` -->`
  second          | `<!--#include file="$a" set='no' file="` | `" -->`
}

// The server puts the file in before a browser sees any of these.
table Surrounding | before: Str | after: Str {
  nothing         | ""          | ""
  script          | "<script>"  | "</script>"
  title           | "<title>"   | "</title>"
  comment         | "<!-- a "   | " -->"
}

table IncludeDecoy | markup: Str {
  variable         | `<!--#include virtual="/${LANG}/no" -->`
  other_directive  | `<!--#fsize file="no" -->`
  longer_word      | `<!--#included file="no" -->`
  other_attribute  | `<!--#include a="b file='no'" -->`
  plain_comment    | `<!-- #include file="no" -->`
  text             | ` #include file="no" `
}

type ServerPiece = include(IncludeForm, Surrounding) | link | decoy(IncludeDecoy)

test "a .shtml page has just its includes and links, and its base moves only the links" (
  pieces: List<ServerPiece>,
) {
  (base, moved_to) = each(("", "/d"), ("/x/", "/x"), ("//other.example/", ""))
  var markup = "<base href='{base}'>", all = List<Text>(), plain = List<Text>()
  for number, piece in pieces {
    match piece {
      :include(directive, around) => {
        markup.add("{around.before}{directive.before}ก{number}{directive.after}{around.after}")
        all.push("/d/ก{number}")
      }
      :link => {
        markup.add("<a href={number}>")
        if moved_to.is_empty() { continue }
        all.push("{moved_to}/{number}")
        plain.push("{moved_to}/{number}")
      }
      :decoy(decoy) => markup.add(decoy.markup)
    }
  }

  expect found_in(each("d/p.shtml", "d/p.SHTML", "d/p.inc", "d/p.Ssi"), markup) == all.join(" ")
  expect found_in(each("d/p.html", "d/p.htm"), markup) == plain.join(" ")
}

test "an include in an attribute counts, and one that's never closed doesn't" {
  expect found_in("p.shtml", `<p title='<!--#include file="a" -->'><!--#include file="b" `) == "/a"
}

test "any bytes can be read" (format: Format, value: List<u8>) {
  start = each(
    "",
    "<a href='",
    "<img srcset='",
    "<meta http-equiv=refresh content='",
    "<!--#include file=",
  )
  _ = links_in("p", format, concat([start, value, "'/>-->"]), [])
}

// Returns the bytes of each path in a page whose addresses are all local.
fn paths_in(name: Str, contents: [u8]) -> List<List<u8>>? {
  page = Page(name, format_of(name) else panic("not a page"), contents, ["ministry.example"])
  paths = try page.find_paths(List.filled_by(page.addresses.size, at => at), contents)
  paths.map(pieces => pieces.flat_map(piece => copy contents[piece.start..piece.end]))
}

fn expect_path(name: Str, before: [u8], path: [u8], after: [u8]) {
  expect paths_in(name, concat([before, path, after])) == [copy path]
}

test "a path's bytes are found, whatever holds it and whatever the charset" {
  holder = each(Holder.all)
  (head, path) = each(
    (concat(["\u{feff}ข่าว\r\n"]), concat(["/ก/%41.pdf"])),
    (concat([[0xa2, 0xe8], "\r\n"]), concat(["/", [0xa1], "/", [0xa2]])),
    (concat(["ข่าวข่าว", [0xe0, 0xb8]]), concat(["/ก"])),
  )
  (host, tail) = each(("", ""), ("//ministry.example", "?a=ก#b"))
  expect_path("p.html", concat([head, holder.before, host]), path, concat([tail, holder.after]))
}

test "a path's bytes are found in XML and in includes" {
  link = each(XmlLink.all)
  expect_path("p.svg", "<r xmlns:x='http://www.w3.org/1999/xlink'>{link.before}", "ก", link.after)
  directive = each(IncludeForm.all)
  expect_path("p.shtml", "ข่าว{directive.before}", "ก", directive.after)
}

test "a path's bytes include its escapes, and none of its neighbors'" {
  (page, before, path, after) = each(
    ("p.html", `<a href="&#32;`, `&#3585;&amp;b`, `&#63;a=1&amp;b=2">`),
    ("p.html", `<p style="a:url(&quot;`, `&#92;e01 \e02 `, `\23 a&quot;)">`),
    ("p.html", "<style>/*&amp;*/\r\n\r\n@import '", "a&amp;\\\r\nb", "';</style>"),
    ("p.html", "<svg><style>/*&amp;*/<!-- --><![CDATA[\r\n]]>@import '", "a&amp;", "';"),
    ("p.svg", "<style>\r\n<![CDATA[\r\n@import ']]>", "a", "<![CDATA[';]]></style>"),
    ("p.css", "a\{b:url( ", `\).png`, " )}"),
  )
  expect_path(page, before, path, after)
}

expect paths_in("p.svg", "<style>url(a<!-- -->b<![CDATA[c]]>)</style>") == [concat(["abc"])]

expect paths_in("p.html", `<img srcset=" a 1x,b,c 2x , d,">`)
  == ["a", "b,c", "d"].map(path => concat([path]))

// In these, ^ is an `#echo`, and [a|b] is an `#if` with its `#else`. Each $ is a link's address.
table Served    | markup: Str {
  between       | `[<a href="$">|<img src="$">]^`
  own_attribute | `<a [class="on"|id='x'] href="$">`
  no_space      | `<a [class="on"|]href="$" ^>`
  either        | `<img [src="$"|srcset="$ 2x"]>`
  either_bare   | `<video [src=$|poster=$]>`
  before_bare   | `<a [class=on |]href=$[ id=x|]>`
  quoted        | `<a title="^[a|b]" alt='^ ' href="$">`
  bare          | `<a title=^ alt=a^b href="$">`
  tag_name      | `<h^ style="a:url($)"><[a|b] href="$">`
  raw_text      | `<script[ async|]>^"<a href=no>"</script><a href="$">`
  foreign       | `<svg [id="x"|]><title/><a href="$"/></svg>`
  comment       | `<!-- ^ <a href=no> --><a href="$">`
  style         | `<style[ id=x|]>[@import "$";|a{b:url($)}]*{}/* ^ */c{d:"^" url($)}</style>`
  inline_style  | `<p style="a:^;b:[url($)|url('$')]">`
  srcset        | `<img srcset="$ ^x[, $ 2x|],[ $ 3x | $ 4x, $ 5x ]">`
  widths        | `<img srcset="[ $ | $ ] 1.5x, $ [ 100w | 200w ], $?[1|2] 3x">`
  refresh       | `<meta http-equiv=refresh content="^[0|5]; url=$">`
}

// What a directive may hold that would mean something in markup.
table Argument | text: Str {
  quote        | `"`
  apostrophe   | "'"
  tag_end      | ">"
  link         | "<a href=no>"
  element_end  | "</script></style>"
  style        | " url(no), */ "
  line_break   | "\r\n"
  thai         | "ก"
  query        | "?#"
}

fn as_written(markup: Str, arguments: [Argument]) -> Text {
  text = arguments.map(argument => argument.text).join("")
  var written = ""
  for letter in markup.chars {
    written.add(match letter {
      '^' => "<!--#echo {text}-->"
      '[' => "<!--#if {text}-->"
      '|' => "<!--#else-->"
      ']' => "<!--#ENDIF -->"
      else => "{letter}"
    })
  }

  written
}

// Returns what a server sends if every condition holds, or if none does.
fn as_sent(markup: Str, holds: Bool) -> Text {
  var sent = "", is_sending = true
  for letter in markup.chars {
    match letter {
      '[' => is_sending = holds
      '|' => is_sending = not holds
      ']' => is_sending = true
      '^' => if is_sending { sent.add("1") }
      else => if is_sending { sent.push_char(letter) }
    }
  }

  sent
}

test "a page has just the links that its server could send, wherever its directives are" (
  pieces: List<Served>,
  arguments: List<Argument>,
) {
  var markup = ""
  for number, part in pieces.map(piece => piece.markup).join("").split('$').list() {
    markup.add(if number == 0 { part } else { "/ก{number}.pdf{part}" })
  }

  sent = [true, false].map(holds => found_in("p.html", as_sent(markup, holds))).join(" ")
  written = as_written(markup, arguments)
  found = found_in(each("p.shtml", "p.inc", "p.SSI"), written)
  expect Set.of(found.words().list()) == Set.of(sent.words().list())
  expect paths_in("p.shtml", written) == found.words().map(path => concat([path]))
}

test "if branches give a tag the same attribute twice, the first counts" {
  expect found_in("p.shtml", as_written(`<a [href="a"|href="b"]>`, [])) == "/a"
}

test "other pages have no directives" {
  markup = `<a title="<!--#echo var="t" -->" href="a"><a href="<!--#echo -->">`
  expect found_in(each("p.html", "p.xhtml", "p.svg"), markup) == "/<!--"
}

// Returns the address with a directive at each place in turn, and whether that's in its query or
// its fragment.
fn with_directive(address: Str, directive: Str) -> (Text, Bool) {
  at = each(0..=address.size)
  ("{address[..at]}{directive}{address[at..]}", address[..at].has('?') or address[..at].has('#'))
}

test "an address is a link just if no directive comes before its query or fragment" {
  (before, after) = each(
    Holder.all.map(holder => (holder.before, holder.after))
      + [(`<a href="`, `">`), ("<a href=", ">")]
  )
  (directive, included) = each(
    (`<!--#echo var="?#" -->`, ""),
    ("<!--#if a -->1<!--#endif -->", ""),
    ("<!--#include virtual='/i' -->", "/i"),
  )
  (address, is_link) = with_directive(each("/a.pdf?b#c", "a.pdf#c"), directive)
  found = found_in(each("p.shtml", "p.inc"), "{before}{address}{after}")
  expect found.words().list().sorted()
    == [if is_link { "/a.pdf" } else { "" }, included].filter(link => link != "")
}

test "a base is ignored just if a directive comes before its query or fragment" {
  (address, applies) = with_directive("/x/?a", `<!--#echo var="root" -->`)
  (second, otherwise) = each(("", "/d/a"), ("<base href=/y/>", "/y/a"))
  expect found_in("d/p.shtml", "<base href=\"{address}\">{second}<a href=a>")
    == if applies { "/x/a" } else { otherwise }
}
