import ./samples { Letter, Sketch, bytes_of, match_start, starred }

fn match_ends(pattern: Pattern, text: [u8]) -> List<Int> {
  var recognizer = Recognizer(pattern), ends = List<Int>()
  for at, byte in text {
    if recognizer.push(byte) { ends.push(at + 1) }
  }

  ends
}

expect match_ends(starred("aab"), "aaab aab") == [4, 8]
expect match_ends(starred("[*]"), "[] [x]") == [2, 6]
expect match_ends(starred("[*]"), "[x\n]").is_empty()
expect match_ends(starred("*\n"), "\nab\n") == [1, 4]

test "agrees with trying every start and every gap" (sketch: Sketch, letters: List<Letter>) {
  text = bytes_of(letters.first_items(24))
  ends = match_ends(sketch.pattern(), text)
  for end in 0..=text.size {
    expect ends.has(end) == (match_start(text[..end], sketch.pattern()) is not none)
  }
}
