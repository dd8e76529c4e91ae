import ./samples { Letter, Sketch, bytes_of, match_start, model_gaps, starred }

// Returns the winner, and all the output that's left after its match.
fn outcome(patterns: [Pattern], reads: [List<u8>]) -> (Size?, List<u8>) {
  var search = Search(patterns), unread = List<u8>()
  for bytes in reads { unread.extend(bytes[search.read(bytes)..]) }

  (search.winner, unread)
}

fn winner(phrases: [Str], output: Str) -> Size? {
  outcome(phrases.map(phrase => starred(phrase)), [output.bytes]).0
}

test "the match that ends earliest wins, wherever it starts" {
  expect winner(["Continue anyway?", "any"], "Continue anyway?") == 1
  expect winner(["second", "first"], "first second") == 1
  expect winner(["a", "b"], "c") is none
  expect winner([], "c") is none
}

test "a tie goes to the earlier pattern" {
  expect winner(["New password:", "password:"], "New password:") == 0
  expect winner(["password:", "New password:"], "New password:") == 0
}

test "a match uses up its own text, and no more" {
  var unread = copy "ok? ok? ok".bytes, answers = 0
  for _ in 0..5 {
    var search = Search([starred("ok?")])
    unread.remove_range(0, search.read(unread))
    if search.winner is not none { answers += 1 }
  }

  expect answers == 2
}

fn model(patterns: [Pattern], output: [u8]) -> (Size?, List<u8>) {
  for end in 0..=output.size {
    index = patterns.find_where(pattern => match_start(output[..end], pattern) is not none)
    if index is not none { return (index, output[end..]) }
  }

  (none, [])
}

test "any split agrees with a search of the whole" (
  sketches: List<Sketch>,
  reads: List<List<Letter>>,
) {
  patterns = sketches.first_items(4).map(sketch => sketch.pattern())
  pieces = reads.first_items(6).map(letters => bytes_of(letters.first_items(5)))
  expect outcome(patterns, pieces) == model(patterns, pieces.flat_map(piece => piece))
}

fn captured(pattern: Pattern, reads: [List<u8>]) -> List<List<u8>>? {
  var search = Search([pattern])
  for bytes in reads {
    _ = search.read(bytes)
    if search.winner is not none { return search.captures() }
    search.forget_old_lines()
  }

  none
}

fn captured_text(phrase: Str, output: Str) -> List<Text>? {
  values = try captured(starred(phrase), [output.bytes])
  values.map(value => value.utf8_lossy())
}

test "a capture is part of one line" {
  expect captured_text("[*]: ", "[ skipped\nFolder [/opt/app]: ") == ["/opt/app"]
  expect captured_text("*=*\n", "junk\nkey=a=b\n") == ["key", "a=b"]
  expect captured_text("Key:\n*\n", "old\nKey:\n1234\n") == ["1234"]
  expect captured_text("[*]", "[]") == [""]
}

test "captures don't depend on splits, or on what's forgotten" (
  sketch: Sketch,
  reads: List<List<Letter>>,
) {
  pattern = sketch.pattern()
  pieces = reads.first_items(8).map(letters => bytes_of(letters.first_items(4)))
  output = pieces.flat_map(piece => piece)
  (index, rest) = model([pattern], output)
  if index is none {
    expect captured(pattern, pieces) is none
    return
  }

  used = output[..output.size - rest.size]
  start = match_start(used, pattern) else panic("the model found a match")
  expect captured(pattern, pieces) == model_gaps(used[start..], pattern)
}

test "a long wait holds only a few lines" {
  var search = Search([starred("Key: *\n")])
  for _ in 0..1000 {
    _ = search.read("unpacking a file\n")
    search.forget_old_lines()
  }

  expect search.kept.size < 100
}
