// Recognizes one pattern in a stream of bytes, without ever looking back.

// A gap stands for any run of bytes within one line, even an empty one.
pub type Token = byte(u8) | gap

// A pattern ends with a byte, since otherwise nothing would mark where its last gap stops.
pub type Pattern = List<Token> where it.size > 0 and it[it.size - 1] is :byte(_)

// The definition of a match: the last bytes of `text` fit `tokens`.
pub spec fn ends_with(text: [u8], tokens: [Token]) -> Bool {
  token = tokens.last() else return true
  earlier_tokens = tokens[..tokens.size - 1]
  match token {
    :byte(wanted) => text.last() == wanted and ends_with(text[..text.size - 1], earlier_tokens)
    :gap => ends_with(text, earlier_tokens)
      or (text.last() is some(byte) and byte != '\n' and ends_with(text[..text.size - 1], tokens))
  }
}

// `fits[n]` says whether the bytes so far end with the pattern's first n tokens.
pub type Recognizer {
  pub readonly pattern: Pattern,
  pub readonly seen: ProofOnly<List<u8>>,
  fits: List<Bool>,
}
  claim @fits.size == @pattern.size + 1
  claim every n, fit in @fits { fit == ends_with(@seen, @pattern[..n]) }

pub fn Recognizer.new(pattern: Pattern) -> Recognizer {
  claim result.pattern == pattern and result.seen.is_empty()

  var fits: List<Bool> = [true]
  for at, token in pattern { fits.push(token is :gap and fits[at]) }

  Recognizer { pattern, seen: proof_only([]), fits }
}

// Returns whether a match ends with this byte.
pub fn Recognizer.push(edit self, byte: u8) -> Bool {
  claim @pattern == old @pattern and @seen == old @seen + [byte]
  claim result == ends_with(@seen, @pattern)

  var shorter_fitted = true
  for at, token in @pattern {
    // The row is updated in place: up to `at` it includes the new byte, and beyond that it doesn't.
    invariant every n in 0..=at { @fits[n] == ends_with(@seen + [byte], @pattern[..n]) }
    invariant shorter_fitted == ends_with(@seen, @pattern[..at])

    fitted = @fits[at + 1]
    @fits[at + 1] = match token {
      :byte(wanted) => shorter_fitted and byte == wanted
      :gap => @fits[at] or (fitted and byte != '\n')
    }

    shorter_fitted = fitted
  }

  @seen = proof_only(@seen + [byte])
  @fits[@pattern.size]
}

// The number of lines that a match touches.
pub fn line_count(pattern: Pattern) -> Int { pattern.count(token => token == :byte('\n')) + 1 }

// `end` is all of the text, or else at least `count` whole lines at its end.
pub spec fn has_last_lines(end: [u8], text: [u8], count: Int) -> Bool {
  text.ends_with(end)
    and (end.size == text.size
      or (text[text.size - end.size - 1] == '\n' and end.count_of('\n') + 1 >= count))
}

// The last `count` lines of the text. The last of them is unfinished, so it may be empty.
pub fn last_lines(text: [u8], count: Int) -> [u8] {
  claim text.ends_with(result)
  claim if count > 0 {
    has_last_lines(result, text, count) and result.count_of('\n') < count
  }

  var end = text.size, start = text.size
  for done in 0..count {
    invariant 0 <= end <= text.size and text[end..].count_of('\n') == done

    end = text[..end].find_last('\n') else return text
    start = end + 1
  }

  text[start..]
}

// Any two ends of a text that hold its last lines agree on them.
pub proof fn last_lines_agree(a: [u8], b: [u8], text: [u8], count: Int) {
  require has_last_lines(a, text, count), a.count_of('\n') < count
  require has_last_lines(b, text, count), b.count_of('\n') < count
  claim a == b

  // If one were longer, it would have a line too many.
  if a.size < b.size { prove b == b[..b.size - a.size - 1] + ['\n'] + a }

  // The same goes for the other.
  if b.size < a.size { prove a == a[..a.size - b.size - 1] + ['\n'] + b }
}

// A match never reaches above the lines that `line_count` counts.
pub proof fn match_is_in_last_lines(end: [u8], text: [u8], tokens: [Token]) {
  require ends_with(text, tokens)
  require has_last_lines(end, text, tokens.count(token => token == :byte('\n')) + 1)
  claim ends_with(end, tokens)
  decreases text.size + tokens.size

  token = tokens.last() else return
  earlier_tokens = tokens[..tokens.size - 1]
  if end.size == text.size { return }
  if token is :gap and ends_with(text, earlier_tokens) {
    match_is_in_last_lines(end, text, earlier_tokens)
  } else {
    match_is_in_last_lines(
      end[..end.size - 1],
      text[..text.size - 1],
      if token is :gap { tokens } else { earlier_tokens },
    )
  }
}

// What each gap stood for, in the lines that a match touches, as far as the end of the first match.
// If there's a choice, the match starts as early as it can, and then each gap in turn is as short
// as it can be.
pub fn gap_texts(pattern: Pattern, lines: [u8]) -> List<List<u8>> {
  var rest = lines[..], gaps = List<List<u8>>()
  for index, run in literal_runs(pattern) {
    at = rest.find_bytes(run) else panic("the text has a match")
    if index > 0 { gaps.push(rest[..at]) }
    rest = rest[at + run.size..]
  }

  gaps
}

// The bytes before, between and after the gaps.
fn literal_runs(pattern: Pattern) -> List<List<u8>> {
  var runs: List<List<u8>> = [[]]
  for token in pattern {
    match token {
      :byte(byte) => runs[runs.size - 1].push(byte)
      :gap => runs.push([])
    }
  }

  runs
}
