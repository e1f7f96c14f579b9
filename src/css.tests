fn found_in(css: Str) -> List<Text> { addresses(css).map(address => address.text) }

test "each way of writing an address is found" {
  expect found_in(`a{b:url(a.png),URL( "b c.png" ),url( ก.png ),url('d).png')}`)
    == ["a.png", "b c.png", "ก.png", "d).png"]
  expect found_in(`@import /* old */ "a.css"; @import url(b.css) print;`) == ["a.css", "b.css"]
  expect found_in(`a{b:image-set("a.avif" type("image/avif"), "a.png" 2x)}`) == ["a.avif", "a.png"]
}

table Gap | text: Str {
  nothing | ""
  space   | " "
  tab     | "\t"
  lf      | "\n  "
  cr_lf   | "\r\n"
}

test "a sheet has the same addresses however it's spaced" (gaps: List<Gap>) {
  // Each ~ is a place where CSS allows white space.
  pattern = `<!--~@import~"a"~;~-->~@import url(~b~)~;~p~{~q~:~image-set(~url(~c~)~1x~,~"d"~2x~,~`
    + `url(~'e'~)~3x~,~"f"~)~;~content~:~"no"~}`
  var sheet = ""
  for at, part in pattern.split('~').list() { sheet.add("{part}{gaps.get(at)?.text else ""}") }
  expect found_in(sheet) == ["a", "b", "c", "d", "e", "f"]
}

test "comments and other strings hold no addresses" {
  expect found_in(`/* url(a) */ a{content:"url(b)"; c:myurl(d); src:url(e) format("woff")}`)
    == ["e"]
  expect found_in("a\{content:'open\n;b:url(c)} /* url(d)") == ["c"]
}

test "escapes are decoded" {
  expect found_in(`url(\e01 \000e02\).png) u\72l("a\"b")`) == ["กข).png", `a"b`]
}

test "a sheet that's cut off anywhere gives at most its addresses" {
  sheet = `@import "a\e01 "; /* c */ b{c:url( \) ) url('d')}`
  expect found_in(sheet[..each(0..sheet.size)]).size <= 3
}

test "any text can be read" (text: Text) { _ = found_in("url({text}{text}") }

test "each address is traced to where it's written" {
  written = each(`a`, `\61 b\)`, `\ก\00002e`, `ก\e02`)
  sheet =
    each("/* ก */ @import '{written}';", "p\{q:url(  {written})}", "p\{q:url(\"{written}\" )}")
  [address] = addresses(sheet) else panic("there's one address")
  source = address.source_of(Span { start: 0, end: address.text.size })
  expect sheet[source.start..source.end] == written
}
