// Keeps the end of the command's output for a report, leaving out its blank lines. It's given
// blotted text, and masks that once it has been cut to size.
import ./mask

const max_size = 400
const max_lines = 5

// More spaces and tabs than this at the end of a line are dropped, or they could fill the tail.
const max_trailing_size = 80

pub type Tail {
  // The size of all the output, blank or not.
  pub readonly output_size: Int = 0,
  text: List<u8> = [],

  // The spaces and tabs after the text, which may turn out to be a blank line.
  blanks: List<u8> = [],
}

pub fn Tail.new() -> Tail { Tail {} }

pub fn Tail.add(edit self, output: [u8]) {
  for byte in part_that_may_show(output) {
    if byte is ' ' | '\t' {
      @blanks.push(byte)
      continue
    }

    if byte != '\n' or @is_mid_line() {
      @text.extend(if byte == '\n' { @blanks.last_items(max_trailing_size) } else { @blanks[..] })
      @text.push(byte)
    }

    @blanks.clear()
  }

  @output_size += output.size
  keep_end(edit @text)
  keep_end(edit @blanks)
}

// Skips what's followed by enough text to fill the tail, so that a flood isn't slowed.
fn part_that_may_show(output: [u8]) -> [u8] {
  var count = 0
  for at, byte in reverse output {
    if byte is not (' ' | '\t' | '\n') { count += 1 }
    if count == max_size { return output[at..] }
  }

  output
}

fn keep_end(edit bytes: List<u8>) { bytes.remove_range(0, max(bytes.size - max_size, 0)) }

fn Tail.is_mid_line(self) -> Bool { @text.last() is some(byte) and byte != '\n' }

// The first line may have lost its start, and is left out if only blanks remain of it.
pub fn Tail.lines(self) -> List<Text> {
  trailing = @blanks.last_items(if @is_mid_line() { max_trailing_size } else { 0 })
  text = mask.labeled((@text + trailing).last_items(max_size)).utf8_lossy()
  text.lines().filter(line => line.trim() != "").last_items(max_lines).map(line => "{line}")
}
