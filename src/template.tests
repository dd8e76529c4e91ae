import ./samples { starred }

fn text(source: Str) -> Template {
  var scanner = scan.new(source)
  read_text(edit scanner)
}

fn phrase(source: Str) -> Template {
  var scanner = scan.new(source)
  read_phrase(edit scanner)
}

fn phrase_error(source: Str) -> Text {
  _ = phrase(source) catch e { return e.message }
  "accepted"
}

fn values() -> Values {
  var known = Values()
  known["user"] = "\{ann}".bytes
  known
}

test "escapes and values are filled in, and a value's own braces mean nothing" {
  expect text(`"é\t\x03\e\\\"\{\}"`).fill(values()) == "é\t\u{3}\u{1b}\\\"\{}".bytes
  expect text(`"hi {user}"`).fill(values()) == "hi \{ann}".bytes
  expect text(`""`).fill(values()).is_empty()
}

test "a phrase becomes a pattern" {
  greeting = phrase(`"{user} has {?count} in {?folder}\n" goto next`)
  expect greeting.source == `"{user} has {?count} in {?folder}\n"`
  expect greeting.pattern(values()) == starred("\{ann} has * in *\n")
  expect greeting.used_names() == ["user"] and greeting.captured_names() == ["count", "folder"]
}

test "mistakes are refused" {
  expect text(`"{?a} "`) fails SyntaxError { .. }
  expect phrase_error(`word`) == "expected text in double quotes"
  expect phrase_error(`"open`) == "the closing quote is missing"
  expect phrase_error(`"\q"`).starts_with("the escapes are")
  expect phrase_error(`"\x4"`) == `\x needs two hex digits`
  expect phrase_error(`"{a b}"`).starts_with("write")
  expect phrase_error(`""`) == "a phrase needs some fixed text"
  expect phrase_error(`"{a}"`) == "a phrase needs some fixed text"
  expect phrase_error(`"a\r"`).starts_with("this can't match")
  expect phrase_error(`"a{?b}"`).starts_with("the capture of b needs fixed text")
  expect phrase_error(`"{?a}{b}."`).starts_with("the capture of a needs fixed text")
  expect phrase_error(`"{?a},{?a}."`) == "a is captured twice"
}
