// The quoted text in a script: a phrase to wait for, an answer or a message.
import scan { Scanner }
import ./pattern { Pattern, Token }
import ./plain_text

pub data SyntaxError { message: Text }

// In a script, `:value` is written {name}, and `:capture` is written {?name}.
pub type Part = byte(u8) | value(Text) | capture(Text)

// `source` is the text as it was written, with its quotes.
pub data Template { source: Text, parts: List<Part> }

// Values are bytes, because a command's output needn't be UTF-8.
pub type Values = Map<Text, List<u8>>

const name_bytes = ascii_set_where(c => c is 'a'..='z' | 'A'..='Z' | '0'..='9' | '_' | '-')

pub fn is_name(word: Str) -> Bool {
  word.get(0) is some(first) and first.is_letter() and word.skip(0, name_bytes) == word.size
}

// Reads a template from its opening quote to its closing one.
pub fn read(edit scanner: Scanner) -> Template {
  start = scanner.offset()
  if not scanner.eat("\"") {
    fail SyntaxError { message: "expected text in double quotes" }
  }

  var parts = List<Part>()
  while not scanner.eat("\"") {
    char = scanner.next() else fail SyntaxError { message: "the closing quote is missing" }
    match char {
      '\\' => parts.push(:byte(read_escape(edit scanner)))
      '{' => parts.push(read_name(edit scanner))
      else => for byte in "{char}".bytes { parts.push(:byte(byte)) }
    }
  }

  Template { source: scanner.text_since(start), parts }
}

fn read_escape(edit scanner: Scanner) -> u8 {
  match scanner.next() else ' ' {
    'n' => '\n'
    'r' => '\r'
    't' => '\t'
    'e' => 0x1b
    '\\' => '\\'
    '"' => '"'
    '{' => '{'
    '}' => '}'
    'x' => read_hex_digit(edit scanner) * 16 + read_hex_digit(edit scanner)
    else => fail SyntaxError { message: `the escapes are \n \r \t \e \\ \" \{ \} and \xHH` }
  }
}

fn read_hex_digit(edit scanner: Scanner) -> u8 {
  digit = scanner.next()?.to_digit(16) else fail SyntaxError { message: `\x needs two hex digits` }
  u8(digit)
}

fn read_name(edit scanner: Scanner) -> Part {
  is_capture = scanner.eat("?")
  name = scanner.eat_while(name_bytes)
  if not is_name(name) or not scanner.eat("}") {
    fail SyntaxError {
      message: `write {name} for a value, {?name} to capture one, or \{ for a brace`,
    }
  }

  if is_capture { :capture(name) } else { :value(name) }
}

// Reads text to type or print.
pub fn read_text(edit scanner: Scanner) -> Template {
  text = read(edit scanner)
  if not text.captured_names().is_empty() {
    fail SyntaxError { message: "only a phrase that's waited for can capture" }
  }

  text
}

// Reads text to wait for. It has some fixed text whatever the values are, so each match uses up
// some output.
pub fn read_phrase(edit scanner: Scanner) -> Template {
  phrase = read(edit scanner)
  if not phrase.parts.any(part => part is :byte(_)) {
    fail SyntaxError { message: "a phrase needs some fixed text" }
  }

  var captured = Set<Text>()
  for at, part in phrase.parts {
    match part {
      :byte(byte) if not plain_text.is_plain(byte) => fail SyntaxError {
        message: `this can't match, since \n and \t are the only control characters left in the output`,
      }
      :capture(name) if phrase.parts.get(at + 1) is not some(:byte(_)) => fail SyntaxError {
        message: "the capture of {name} needs fixed text after it, such as \\n",
      }
      :capture(name) if captured.has(name) => fail SyntaxError {
        message: "{name} is captured twice",
      }
      :capture(name) => captured.add(name)
      :byte(_) | :value(_) => {}
    }
  }

  phrase
}

pub fn Template.used_names(self) -> List<Text> {
  claim every name: Text { result.has(name) == @parts.has(:value(name)) }

  @parts.filter_map(part => if part is :value(name) { some(name) } else { none })
}

pub fn Template.captured_names(self) -> List<Text> {
  claim every name: Text { result.has(name) == @parts.has(:capture(name)) }

  @parts.filter_map(part => if part is :capture(name) { some(name) } else { none })
}

// The bytes of a template from `read_text`.
pub fn Template.fill(self, values: Values) -> List<u8> {
  @tokens(values)
    .map(token => if token is :byte(byte) { byte } else { panic("only phrases capture") })
}

// The pattern of a template from `read_phrase`. A value in it only matches itself.
pub fn Template.pattern(self, values: Values) -> Pattern { @tokens(values) }

fn Template.tokens(self, values: Values) -> List<Token> {
  var tokens = List<Token>()
  for part in @parts {
    match part {
      :byte(byte) => tokens.push(:byte(byte))
      :capture(_) => tokens.push(:gap)
      :value(name) => {
        value = values.get(name) else panic("the check refuses a name that may be undefined")
        for byte in value { tokens.push(:byte(byte)) }
      }
    }
  }

  tokens
}
