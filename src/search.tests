import ./samples { Letter, Sketch, bytes_of, match_start, starred }

// Returns the winner, and all the output that's left after its match.
fn outcome(patterns: [Pattern], reads: [List<u8>]) -> (Size?, List<u8>) {
  var search = Search(patterns), unread = List<u8>()
  for bytes in reads {
    unread.extend(bytes)
    search.read(edit unread)
  }

  (search.winner, unread)
}

fn winner(phrases: [Str], output: Str) -> Size? {
  outcome(phrases.map(phrase => starred(phrase)), [output.bytes]).0
}

test "the match that ends earliest wins, wherever it starts" {
  expect winner(["Continue anyway?", "any"], "Continue anyway?") == 1
  expect winner(["second", "first"], "first second") == 1
  expect winner(["a", "b"], "c") is none
  expect winner([], "c") is none
}

test "a tie goes to the earlier pattern" {
  expect winner(["New password:", "password:"], "New password:") == 0
  expect winner(["password:", "New password:"], "New password:") == 0
}

test "a match uses up its own text, and no more" {
  var unread = copy "ok? ok? ok".bytes, answers = 0
  for _ in 0..5 {
    var search = Search([starred("ok?")])
    search.read(edit unread)
    if search.winner is not none { answers += 1 }
  }

  expect answers == 2
}

fn model(patterns: [Pattern], output: [u8]) -> (Size?, List<u8>) {
  for end in 0..=output.size {
    index = patterns.find_where(pattern => match_start(output[..end], pattern) is not none)
    if index is not none { return (index, output[end..]) }
  }

  (none, [])
}

test "any split agrees with a search of the whole" (
  sketches: List<Sketch>,
  reads: List<List<Letter>>,
) {
  patterns = sketches.first_items(4).map(sketch => sketch.pattern())
  pieces = reads.first_items(6).map(letters => bytes_of(letters.first_items(5)))
  expect outcome(patterns, pieces) == model(patterns, pieces.flat_map(piece => piece))
}
