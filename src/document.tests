test show_bytes {
  ""        => `""`
  "a b~"    => `"a b~"`
  "\0ab\0c" => `"\0ab\0c"`
  "a\0"     => "<6100>"
  "\0"      => "<00>"
  "abc\0\n" => "<616263000a>"
}

test "only the first 40 bytes decide how a value is shown" {
  expect show_bytes("ab\0".repeat(13) + "c\n") == `"` + `ab\0`.repeat(13) + `c…"`
  expect show_bytes("a".repeat(21) + "\0".repeat(99))
    == `"` + "a".repeat(21) + `\0`.repeat(19) + `…"`
  expect show_bytes("a".repeat(20) + "\0".repeat(20) + "bbb") == "<{"61".repeat(20)}…>"
}
