// Recognizes one pattern in a stream of bytes, without ever looking back.

// A gap stands for any run of bytes within one line, even an empty one.
pub type Token = byte(u8) | gap

// A pattern ends with a byte, since otherwise nothing would mark where its last gap stops.
pub type Pattern = List<Token> where it.size > 0 and it[it.size - 1] is :byte(_)

// The definition of a match: the last bytes of `text` fit `tokens`.
pub spec fn ends_with(text: [u8], tokens: [Token]) -> Bool {
  token = tokens.last() else return true
  earlier_tokens = tokens[..tokens.size - 1]
  match token {
    :byte(wanted) => text.last() == wanted and ends_with(text[..text.size - 1], earlier_tokens)
    :gap => ends_with(text, earlier_tokens)
      or (text.last() is some(byte) and byte != '\n' and ends_with(text[..text.size - 1], tokens))
  }
}

// `fits` lists each n for which the bytes so far end with the pattern's first n tokens. Those are
// usually few, however long the pattern is, and a byte only takes a step for each.
pub type Recognizer {
  pub readonly pattern: Pattern,
  pub readonly seen: ProofOnly<List<u8>>,
  fits: List<Size>,

  // This is only kept for its room.
  spare: List<Size> = [],
}
  claim lists_fits(@fits, @seen, @pattern, @pattern.size)

// `fits` has just those n up to `limit` for which the text ends with n tokens, in order.
spec fn lists_fits(fits: [Size], text: [u8], tokens: [Token], limit: Int) -> Bool {
  limit <= tokens.size
    and (every i in 0..fits.size {
      every j in 0..i { fits[j] < fits[i] }
    })
    and (every n in fits { n <= limit })
    and (every n in 0..=limit { fits.has(n) == ends_with(text, tokens[..n]) })
}

pub fn Recognizer.new(pattern: Pattern) -> Recognizer {
  claim result.pattern == pattern and result.seen.is_empty()

  var fits = List<Size>()
  last = add_fit(edit fits, proof_only([]), pattern, 0)
  proof nothing_fits_the_empty_text(pattern, last, pattern.size)
  Recognizer { pattern, seen: proof_only([]), fits }
}

// Returns whether a match ends with this byte.
pub fn Recognizer.push(edit self, byte: u8) -> Bool {
  claim @pattern == old @pattern and @seen == old @seen + [byte]
  claim result == ends_with(@seen, @pattern)

  spec before = @seen
  @seen = proof_only(@seen + [byte])

  // Most bytes neither start a match, nor come in the middle of one.
  if @fits.size == 1 and @pattern[0] != :byte(byte) {
    prove @fits.has(0) and @fits[0] == 0
    prove every n in 1..=@pattern.size { not ends_with(before, @pattern[..n]) }
    return false
  }

  swap(edit @fits, edit @spare)
  @fits.clear()
  var last = add_fit(edit @fits, @seen, @pattern, 0)
  for at, n in @spare {
    invariant lists_fits(@fits, @seen, @pattern, last)
    invariant at == @spare.size or every k in @spare[at]..last { @pattern[k] is :gap }

    // Each fit that the byte carries on is listed, unless it's from one that's still to come.
    invariant every k in last + 1..=@pattern.size {
      if is_carried(before, byte, @pattern, k) {
        at < @spare.size and @spare[at] <= carried_from(@pattern, k)
      }
    }

    prove ends_with(before, @pattern[..n])
    prove every m in n + 1..=@pattern.size {
      if ends_with(before, @pattern[..m]) { at + 1 < @spare.size and @spare[at + 1] <= m }
    }

    if n > last and @pattern[n - 1] is :gap and byte != '\n' {
      proof nothing_else_fits(before, byte, @pattern, last, n - 1)
      last = add_fit(edit @fits, @seen, @pattern, n)
    }

    if @pattern.get(n) == :byte(byte) {
      proof nothing_else_fits(before, byte, @pattern, last, n)
      last = add_fit(edit @fits, @seen, @pattern, n + 1)
    }
  }

  proof nothing_else_fits(before, byte, @pattern, last, @pattern.size)
  last == @pattern.size
}

// A gap may be empty, so this also adds the gaps that come next. Returns the last that it adds.
fn add_fit(edit fits: List<Size>, text: ProofOnly<List<u8>>, pattern: Pattern, n: Size) -> Size {
  proved require n <= pattern.size and ends_with(text, pattern[..n])
  proved require lists_fits(fits, text, pattern, n - 1)
  claim n <= result <= pattern.size and pattern.get(result) != :gap
  claim every k in n..result { pattern[k] is :gap }
  claim lists_fits(fits, text, pattern, result) and ends_with(text, pattern[..result])

  var last = n
  fits.push(last)
  while pattern.get(last) == :gap {
    last += 1
    fits.push(last)
  }

  last
}

// Whether the first n tokens fit the text and the byte, with the last of them taking the byte.
spec fn is_carried(text: [u8], byte: u8, tokens: [Token], n: Int) -> Bool {
  0 < n <= tokens.size
    and ends_with(text, tokens[..carried_from(tokens, n)])
    and if tokens[n - 1] is :byte(wanted) { byte == wanted } else { byte != '\n' }
}

spec fn carried_from(tokens: [Token], n: Int) -> Int {
  if tokens.get(n - 1) == :gap { n } else { n - 1 }
}

// Tokens can only fit by taking the byte, or by empty gaps after some that fit.
proof fn nothing_else_fits(text: [u8], byte: u8, tokens: [Token], last: Int, limit: Int) {
  require 0 <= last <= limit <= tokens.size, tokens.get(last) != :gap
  require every n in last + 1..=limit { not is_carried(text, byte, tokens, n) }
  claim every n in last + 1..=limit { not ends_with(text + [byte], tokens[..n]) }
  decreases limit

  if limit == last { return }
  nothing_else_fits(text, byte, tokens, last, limit - 1)
}

proof fn nothing_fits_the_empty_text(tokens: [Token], last: Int, limit: Int) {
  require 0 <= last <= limit <= tokens.size, tokens.get(last) != :gap
  claim every n in last + 1..=limit { not ends_with([], tokens[..n]) }
  decreases limit

  if limit == last { return }
  nothing_fits_the_empty_text(tokens, last, limit - 1)
}

// The number of lines that a match touches.
pub fn line_count(pattern: Pattern) -> Int { pattern.count(token => token == :byte('\n')) + 1 }

// `end` is all of the text, or else at least `count` whole lines at its end.
pub spec fn has_last_lines(end: [u8], text: [u8], count: Int) -> Bool {
  text.ends_with(end)
    and (end.size == text.size
      or (text[text.size - end.size - 1] == '\n' and end.count_of('\n') + 1 >= count))
}

// The last `count` lines of the text. The last of them is unfinished, so it may be empty.
pub fn last_lines(text: [u8], count: Int) -> [u8] {
  claim text.ends_with(result)
  claim if count > 0 {
    has_last_lines(result, text, count) and result.count_of('\n') < count
  }

  var end = text.size, start = text.size
  for done in 0..count {
    invariant 0 <= end <= text.size and text[end..].count_of('\n') == done

    end = text[..end].find_last('\n') else return text
    start = end + 1
  }

  text[start..]
}

// Any two ends of a text that hold its last lines agree on them.
pub proof fn last_lines_agree(a: [u8], b: [u8], text: [u8], count: Int) {
  require has_last_lines(a, text, count), a.count_of('\n') < count
  require has_last_lines(b, text, count), b.count_of('\n') < count
  claim a == b

  // If one were longer, it would have a line too many.
  if a.size < b.size { prove b == b[..b.size - a.size - 1] + ['\n'] + a }

  // The same goes for the other.
  if b.size < a.size { prove a == a[..a.size - b.size - 1] + ['\n'] + b }
}

// A match never reaches above the lines that `line_count` counts.
pub proof fn match_is_in_last_lines(end: [u8], text: [u8], tokens: [Token]) {
  require ends_with(text, tokens)
  require has_last_lines(end, text, tokens.count(token => token == :byte('\n')) + 1)
  claim ends_with(end, tokens)
  decreases text.size + tokens.size

  token = tokens.last() else return
  earlier_tokens = tokens[..tokens.size - 1]
  if end.size == text.size { return }
  if token is :gap and ends_with(text, earlier_tokens) {
    match_is_in_last_lines(end, text, earlier_tokens)
  } else {
    match_is_in_last_lines(
      end[..end.size - 1],
      text[..text.size - 1],
      if token is :gap { tokens } else { earlier_tokens },
    )
  }
}

// What each gap stood for, in the lines that a match touches, as far as the end of the first match.
// If there's a choice, the match starts as early as it can, and then each gap in turn is as short
// as it can be.
pub fn gap_texts(pattern: Pattern, lines: [u8]) -> List<List<u8>> {
  var rest = lines[..], gaps = List<List<u8>>()
  for index, run in literal_runs(pattern) {
    at = rest.find_bytes(run) else panic("the text has a match")
    if index > 0 { gaps.push(rest[..at]) }
    rest = rest[at + run.size..]
  }

  gaps
}

// The bytes before, between and after the gaps.
fn literal_runs(pattern: Pattern) -> List<List<u8>> {
  var runs: List<List<u8>> = [[]]
  for token in pattern {
    match token {
      :byte(byte) => runs[runs.size - 1].push(byte)
      :gap => runs.push([])
    }
  }

  runs
}
