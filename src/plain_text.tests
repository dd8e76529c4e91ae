fn expect_plain(raw: Str, expected: Str) {
  for split in 0..=raw.size {
    var filter = Filter()
    first = filter.clean(raw.bytes[..split])
    expect first + filter.clean(raw.bytes[split..]) == expected.bytes
  }
}

test "each way to end a line gives one line feed" {
  expect_plain("a\r\nb\nc\r\r\nd", "a\nb\nc\nd")
  expect_plain("a\r\n\r\nb", "a\n\nb")
  expect_plain("\r10%\r20%\r\u{1b}[K\n", "10%\n20%\n")
}

test "colors, titles and other sequences are dropped" {
  expect_plain("\u{1b}[1;31mName\u{1b}[0m: \u{1b}[?25h", "Name: ")
  expect_plain("\u{1b}]0;title\u{7}a\u{1b}]8;;link\u{1b}\\b", "ab")
  expect_plain("\u{1b}(Ba\u{1b}7b", "ab")
}

test "a damaged sequence ends with its line" {
  expect_plain("a\u{1b}]never ends\r\nName: ", "a\nName: ")
  expect_plain("\u{1b}[1é", "é")
}

test "tabs and Unicode stay, and other controls go" {
  expect_plain("\u{7}é\t\u{0}✓\u{8}\u{7f}", "é\t✓")
}
