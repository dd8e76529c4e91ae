// Small inputs that the tests of several modules share.
import ./pattern { Pattern, Token }

// Lets a test write a script on one line, with "; " for each line break.
pub fn source_of(lines: Str) -> Text { lines.replace("; ", "\n") }

// Writes a pattern with a * for each gap.
pub fn starred(text: Str) -> Pattern {
  text.bytes.map(byte => if byte == '*' { Token.gap } else { Token.byte(byte) })
}

// With so few bytes to draw from, generated patterns often match, and overlap.
pub table Letter | byte: u8 {
  a              | 'a'
  b              | 'b'
  newline        | '\n'
}

pub fn bytes_of(letters: [Letter]) -> List<u8> { letters.map(letter => letter.byte) }

// A short pattern, with none for each gap.
pub data Sketch { head: List<Letter?>, last: Letter } where head.size <= 4

pub fn Sketch.pattern(self) -> Pattern {
  var tokens = @head.map(item => if item is some(letter) { Token.byte(letter.byte) } else { :gap })
  tokens.push(:byte(@last.byte))
  tokens
}

// A slow model of a match, which tries every size for every gap.
pub fn fits_exactly(text: [u8], tokens: [Token]) -> Bool {
  token = tokens.first() else return text.is_empty()
  if token is :byte(byte) {
    return text.first() == byte and fits_exactly(text[1..], tokens[1..])
  }

  for size in 0..=text.find_or_end('\n') {
    if fits_exactly(text[size..], tokens[1..]) { return true }
  }

  false
}

// Where the leftmost match that ends with `text` starts.
pub fn match_start(text: [u8], tokens: [Token]) -> Size? {
  for start in 0..=text.size {
    if fits_exactly(text[start..], tokens) { return start }
  }

  none
}

// A slow model of what the gaps stand for, in a text that fits exactly.
pub fn model_gaps(text: [u8], tokens: [Token]) -> List<List<u8>> {
  token = tokens.first() else return []
  if token is :byte(_) { return model_gaps(text[1..], tokens[1..]) }
  var size = 0
  while not fits_exactly(text[size..], tokens[1..]) { size += 1 }
  var gaps: List<List<u8>> = [text[..size]]
  gaps + model_gaps(text[size..], tokens[1..])
}
