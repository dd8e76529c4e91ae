// Writes bytes as they would be written in a script, so that they can be pasted into one.

pub fn quoted(bytes: [u8]) -> Text {
  var text = "\"", at = 0
  while at < bytes.size {
    if bytes.decode_char(at) is some((char, size)) and is_visible(char) {
      text.add(escaped(char))
      at += size
    } else {
      text.add("\\x{Int(bytes[at]).hex(2)}")
      at += 1
    }
  }

  text + "\""
}

// A space that isn't ASCII, such as a no-break space, would look like the one in the phrase.
fn is_visible(char: Char) -> Bool {
  char is '\n' | '\r' | '\t' | ' ' or not (char.is_unsafe_to_print() or char.is_space())
}

fn escaped(char: Char) -> Text {
  match char {
    '\n' => `\n`
    '\r' => `\r`
    '\t' => `\t`
    '\\' | '"' | '{' => "\\{char}"
    else => "{char}"
  }
}
