import scan
import ./template

expect quoted("é\u{a0}\"a\"\t\\\n") == `"é\xc2\xa0\"a\"\t\\\n"`
expect quoted("\{\u{1}\r") == `"\{\x01\r"`

test "quoted output reads back as the same bytes" (bytes: List<u8>) {
  source = quoted(bytes)
  var scanner = scan.new(source)
  expect template.read_text(edit scanner).fill(Map()) == bytes
}
