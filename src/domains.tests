// The answers come from Python's idna codec.
test "a domain is spelled as it's looked up" {
  expect to_ascii("Ministry.EXAMPLE") == "ministry.example"
  expect to_ascii("WWW.กระ\u{200b}ทรวง.ไทย") == "www.xn--12cm1c6bby4d.xn--o3cw4h"
  expect to_ascii("สำนัก") == "xn--12c1c7b3ad5n"
  expect to_ascii("ก-2570") == "xn---2570-w6q"
  expect to_ascii("กรม1กอง2") == "xn--12-lqib4a6lna7f"
  expect to_ascii("BÜCHER") == "xn--bcher-kva"
  expect to_ascii("例え") == "xn--r8jz45g"
}

test "any text can be spelled" (text: Text) { _ = to_ascii(text) }
