// Decides which of several patterns wins, and how much output that uses up.
import ./pattern {
  Pattern, Recognizer, ends_with, gap_texts, has_last_lines, last_lines, last_lines_agree,
  line_count, match_is_in_last_lines,
}

// No pattern has a match that ends before the offset `limit`.
pub spec fn none_ends_before(patterns: [Pattern], text: [u8], limit: Int) -> Bool {
  every end in 0..limit {
    every pattern in patterns { not ends_with(text[..end], pattern) }
  }
}

// This pattern has a match that ends with the text, none ends earlier, and it's the first in a tie.
pub spec fn wins(patterns: [Pattern], index: Int, text: [u8]) -> Bool {
  0 <= index < patterns.size
    and ends_with(text, patterns[index])
    and none_ends_before(patterns, text, text.size)
    and every earlier in 0..index { not ends_with(text, patterns[earlier]) }
}

// One wait's pass over the output. `used` is all that it has taken, and `kept` is the part of that
// which it still holds.
pub type Search {
  pub readonly patterns: List<Pattern>,
  pub readonly used: ProofOnly<List<u8>>,
  pub readonly winner: Size?,
  pub readonly kept: List<u8> = [],
  recognizers: List<Recognizer>,
  size_after_forgetting: Size = 0,
}
  claim @recognizers.size == @patterns.size
  claim every index, recognizer in @recognizers {
    recognizer.pattern == @patterns[index] and recognizer.seen == @used
  }
  claim if @winner is some(index) {
    wins(@patterns, index, @used)
  } else {
    none_ends_before(@patterns, @used, @used.size + 1)
  }

  // What's forgotten is never a line that a capture could be in.
  claim @used.ends_with(@kept)
  claim every pattern in @patterns {
    if pattern.has(:gap) { has_last_lines(@kept, @used, line_count(pattern)) }
  }

pub fn Search.new(patterns: [Pattern]) -> Search {
  claim result.patterns == patterns and result.used.is_empty() and result.winner is none
  claim result.kept.is_empty()

  recognizers = patterns.map(pattern => Recognizer(pattern))
  Search { patterns, used: proof_only([]), winner: none, recognizers }
}

// Uses bytes until a pattern wins, and returns how many. The rest are for the next search.
pub fn Search.read(edit self, bytes: [u8]) -> Size {
  claim result <= bytes.size
  claim @used == old @used + bytes[..result]
  claim @kept == old @kept + bytes[..result]
  claim @winner is not none or result == bytes.size
  claim if old @winner is none and not bytes.is_empty() { result > 0 }
  claim @patterns == old @patterns

  var count = 0
  while count < bytes.size and @winner is none {
    @winner = push_to_all(edit @recognizers, bytes[count])
    @used = proof_only(@used + [bytes[count]])
    count += 1
  }

  @kept.extend(bytes[..count])
  count
}

// What the winner's gaps stood for.
pub fn Search.captures(self) -> List<List<u8>> {
  index = @winner else panic("only a match has captures")
  pattern = @patterns[index]
  if pattern.has(:gap) { gap_texts(pattern, last_lines(@kept, line_count(pattern))) } else { [] }
}

// Drops output that no capture can reach any more.
pub fn Search.forget_old_lines(edit self) {
  claim @patterns == old @patterns and @used == old @used and @winner == old @winner

  // Waiting for the size to double keeps one long line from being scanned at every read.
  if @kept.size < 2 * @size_after_forgetting { return }

  lines_needed = @patterns.filter(pattern => pattern.has(:gap)).map(line_count).max() else 0
  @kept.remove_range(0, @kept.size - last_lines(@kept, lines_needed).size)
  @size_after_forgetting = @kept.size
}

// Returns the first recognizer whose match ends with this byte.
fn push_to_all(edit recognizers: List<Recognizer>, byte: u8) -> Size? {
  claim recognizers.size == old recognizers.size
  claim every index, recognizer in recognizers {
    recognizer.pattern == (old recognizers)[index].pattern
      and recognizer.seen == (old recognizers)[index].seen + [byte]
  }

  claim if result is some(index) {
    index < recognizers.size and ends_with(recognizers[index].seen, recognizers[index].pattern)
  }

  claim every index in 0..(result else recognizers.size) {
    not ends_with(recognizers[index].seen, recognizers[index].pattern)
  }

  var first: Size? = none
  for index in 0..recognizers.size {
    if recognizers[index].push(byte) and first is none { first = index }
  }

  first
}

// Two searches of the same output have the same winner and stop at the same byte, however it was
// split into reads. If one has found a winner, the other can't read that far without finding it.
pub proof fn splits_are_ignored(a: Search, b: Search, output: [u8]) {
  require a.patterns == b.patterns, output.starts_with(a.used), output.starts_with(b.used)
  require a.winner is not none
  claim if b.winner is none {
    b.used.size < a.used.size
  } else {
    b.winner == a.winner and b.used == a.used
  }
}

// All of the winner's match is in the lines that its captures are read from.
pub proof fn captures_see_the_match(search: Search, index: Size) {
  require search.winner == index, search.patterns[index].has(:gap)
  claim ends_with(
    last_lines(search.kept, line_count(search.patterns[index])),
    search.patterns[index],
  )

  pattern = search.patterns[index]
  match_is_in_last_lines(last_lines(search.kept, line_count(pattern)), search.used, pattern)
}

// The captures don't depend on the splits, which decide when old lines are forgotten.
pub proof fn forgetting_is_ignored(a: Search, b: Search) {
  require a.patterns == b.patterns, a.used == b.used, a.winner == b.winner, a.winner is not none
  claim a.captures() == b.captures()

  index = a.winner else return
  if not a.patterns[index].has(:gap) { return }
  count = line_count(a.patterns[index])
  lines_a = last_lines(a.kept, count)
  lines_b = last_lines(b.kept, count)
  last_lines_agree(lines_a, lines_b, a.used, count)
}
