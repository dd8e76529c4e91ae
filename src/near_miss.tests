import random
import ./mask_model { draw_output, draw_values, hidden_in_output, written }
import ./pattern { Token }
import ./samples { Letter, Sketch, bytes_of, starred }

fn tracked(pattern: Pattern, reads: [[u8]]) -> Tracker {
  var tracker = Tracker(pattern)
  for bytes in reads { tracker.read(bytes) }
  tracker
}

fn expect_miss(phrase: Str, output: Str, edits: Int, excerpt: Str) {
  for split in 0..=output.size {
    tracker = tracked(starred(phrase), [output.bytes[..split], output.bytes[split..]])
    expect (tracker.fewest_edits, tracker.excerpt().utf8_lossy()) == (edits, excerpt)
  }
}

test "quotes the line that came closest" {
  expect_miss("Password: ", "Hello\nYour password: \nBye", 1, "Your password: \n")
  expect_miss("Continue? ", "Continue\nfoo", 2, "Continue\n")
  expect_miss("Version *\n", "a\nversion 1.2\nb\n", 1, "version 1.2\n")
  expect_miss("Your name: ", "12345\nname: ", 5, "name: ")
  expect_miss("Key:\n> ", "a\nkey:\n> ", 1, "key:\n> ")
}

test "of two that are as close, it quotes the later" {
  expect_miss("Name: ", "1 name: \n2 name: \n3", 1, "2 name: \n")
}

test "a long line is cut on both sides" {
  dots = ".".repeat(80)
  expect_miss("Name:", "{dots}{dots}name:{dots}{dots}", 1, "{dots}name:{dots}")
}

test "the quote has the difference, even in a wrapped prompt or before a long capture" {
  (phrase, output) = each(
    ("Accept the license?", "Accept the\nlicense?"),
    ("Token: * (ok)", "token: {"x".repeat(200)} (ok)"),
  )
  expect_miss(phrase, output, 1, output)
}

fn nearest_of(phrases: [Str], output: Str) -> Size? {
  nearest(phrases.map(phrase => tracked(starred(phrase), [output.bytes])))
}

test "a long phrase with two slips is nearer than a short one with one" {
  expect nearest_of(["$ ", "Accept the license?"], "accept the licence?") == 1
  expect nearest_of(["ab", "ac"], "a") == 0
  expect nearest_of(["ab"], "xyz") is none and nearest_of([], "xyz") is none
}

// A slow model: the fewest edits that make the whole text fit.
fn distance(text: [u8], tokens: [Token]) -> Int {
  token = tokens.first() else return text.size
  without_token = distance(text, tokens[1..]) + Int(token is :byte(_))
  byte = text.first() else return without_token
  rest = match token {
    :gap => distance(text[1..], tokens) + Int(byte == '\n')
    :byte(wanted) =>
      min(distance(text[1..], tokens) + 1, distance(text[1..], tokens[1..]) + Int(byte != wanted))
  }

  min(without_token, rest)
}

test "agrees with measuring every stretch" (sketch: Sketch, letters: List<Letter>) {
  text = bytes_of(letters.first_items(6))
  var distances = List<Int>()
  for start in 0..=text.size {
    for end in start..=text.size { distances.push(distance(text[start..end], sketch.pattern())) }
  }

  expect tracked(sketch.pattern(), [text]).fewest_edits == distances.min()
}

test "the quote is as close as the report says, at any split" (
  sketch: Sketch,
  runs: List<(Letter, Bool)>,
) {
  pattern = sketch.pattern()
  var tracker = Tracker(pattern), output = List<u8>()
  for (letter, is_long) in runs.first_items(8) {
    bytes = List.filled(if is_long { 100 } else { 1 }, letter.byte)
    tracker.read(bytes)
    output.extend(bytes)
  }

  expect tracked(pattern, [tracker.excerpt()]).fewest_edits == tracker.fewest_edits
  expect tracked(pattern, [output]).excerpt() == tracker.excerpt()
}

test "a quote is masked just as that part of the whole output would be" (seed: u64) {
  var rng = random.new(seed)
  values = draw_values(edit rng).map(value => concat(List.filled(rng.between(1, 9), value[..])))
  secrets = Secrets(values)
  before = draw_output(edit rng, values)
  output = concat([before, "!", draw_output(edit rng, values)])

  // An earlier match has used up some of the output.
  var at = rng.between(0, before.size), plain = Tracker(starred("!?"))
  var tracker =
    Tracker(plain.pattern, secrets.margin_size(), output[..at].last_items(secrets.margin_size()))
  while at < output.size {
    piece = output[at..].first_items(rng.below(50))
    plain.read(piece)
    tracker.read(piece)
    at += piece.size
  }

  quote = plain.excerpt()
  start = before.size - quote.find_or_end('!')
  expect tracker.fewest_edits == plain.fewest_edits
  expect tracker.excerpt(secrets) == written(quote, hidden_in_output(output, values)[start..])
}

// A model that's quick enough for long patterns: the fewest edits of a stretch that ends at each
// offset, from the whole table.
fn edits_by_end(text: [u8], tokens: [Token]) -> List<Int> {
  var row = List.filled(text.size + 1, 0)
  for token in tokens {
    var next: List<Int> = [row[0] + Int(token is :byte(_))]
    for at, byte in text {
      next.push(match token {
        :gap => min(row[at + 1], next[at] + Int(byte == '\n'))
        :byte(wanted) => min(min(row[at + 1], next[at]) + 1, row[at] + Int(byte != wanted))
      })
    }

    row = next
  }

  row
}

test "a long pattern's edits, quote and first match are exact, at any split" (seed: u64) {
  var rng = random.new(seed), phrase = "", output = ""
  for _ in 0..rng.between(1, 4) {
    if rng.chance(0.6) { phrase.add("*") }
    size = [1, 2, 30, 63, 64, 65, 128, 129][rng.below(8)]
    for _ in 0..size { phrase.push("aaabbbc\n".bytes[rng.below(8)]) }
  }

  // The output has a few copies of the phrase, with slips.
  for _ in 0..rng.between(1, 3) {
    slip_chance = [0.0, 0.02, 0.3][rng.below(3)]
    for byte in "*{phrase}*".bytes {
      if byte != '*' and not rng.chance(slip_chance) {
        output.push(byte)
        continue
      }

      for _ in 0..rng.below(3) { output.push("abcd\n".bytes[rng.below(5)]) }
    }
  }

  pattern = starred(phrase)
  tracker = tracked(pattern, output.bytes.chunks(rng.between(1, 300)).list())
  edits = edits_by_end(output, pattern)
  expect tracker.fewest_edits == edits.min() and tracker.match_end == edits.find(0)
  expect edits_by_end(tracker.excerpt(), pattern).min() == edits.min()
}

test "a stretch is quoted whole, even if its pattern is too long to trace" {
  phrase = "x".repeat(max_traced_size) + "Name:"
  output = "a\n" + phrase.lower_ascii()
  tracker = tracked(starred(phrase), [output.bytes])
  expect (tracker.fewest_edits, tracker.excerpt().utf8_lossy()) == (1, output)
}

test "a stretch that's too long to keep is quoted as far back as it's kept" {
  output = "Key:" + "\u{e9}".repeat(max_extra_size) + "!"
  tracker = tracked(starred("Key:*!?"), [output.bytes])
  expect tracker.fewest_edits == 1
    and tracker.excerpt() == output.bytes.last_items(7 + max_extra_size)
}
