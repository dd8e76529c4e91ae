// Writes to standard error without letting its reader hold up a run.
import net
import tasks

// A reader that takes nothing for this long isn't waited for, until it takes something again.
const patience = 2s
const poll_interval = 1ms

// Once this much is waiting for the reader, new text is skipped.
const max_unsent_size = 1 << 20

pub type ErrorStream {
  // This is none if the system can't open the stream again, and then writes have to block.
  connection: net.ConnId?,
  unsent: List<u8> = [],
  skipped_size: Int = 0,

  // A write that was refused is tried again as it was. A full pipe may take a few bytes from one
  // of another size, which would pass for the reader's progress.
  refused_size: Size? = none,

  // When the reader last took something, or last had nothing to take.
  last_progress: MonotonicTime,
}

pub fn ErrorStream.new(connection: net.ConnId?) -> ErrorStream {
  ErrorStream { connection, last_progress: Clock.monotonic() }
}

pub fn ErrorStream.add(edit self, text: [u8]) {
  if @unsent.is_empty() { @last_progress = Clock.monotonic() }
  if @unsent.size >= max_unsent_size { @skipped_size += text.size } else { @unsent.extend(text) }
}

// Whatever isn't written by then is kept for the next flush.
pub fn ErrorStream.flush(edit self, until: MonotonicTime) {
  while not @unsent.is_empty() {
    piece = @unsent.first_items(@refused_size else @unsent.size)
    count = @write_some(piece)
    @refused_size = if count == 0 { some(piece.size) } else { none }
    if count == 0 {
      is_late = Clock.monotonic() >= min(until, @last_progress + patience)
      if is_late or tasks.sleep(poll_interval) is not :woke { return }
      continue
    }

    @unsent.remove_range(0, count)
    @last_progress = Clock.monotonic()
    if @skipped_size > 0 {
      @unsent.extend("\n[parley: {@skipped_size.with_noun("byte", "bytes")} not shown]\n")
      @skipped_size = 0
    }
  }
}

// A failed write counts as done, since it's no reason to stop an installer halfway.
fn ErrorStream.write_some(self, piece: [u8]) -> Size {
  connection = @connection else {
    _ = Stderr.write(piece)
    return piece.size
  }

  if Net.write_some(connection, piece) is :sent(count) { count } else { piece.size }
}

// Gives the reader a last chance, even after a signal.
pub fn ErrorStream.finish(take self) {
  tasks.uncanceled(patience, () => @flush(Clock.monotonic() + patience))
}

// Prints the message and a line break, and finishes.
pub fn ErrorStream.print_last(take self, message: Str) {
  @add(concat([safe_to_show(message), "\n"]))
  @finish()
}

// A message may quote the command's output, which mustn't be able to control the user's terminal.
pub fn safe_to_show(message: Str) -> Text {
  var text = "", at = 0
  for char in message.chars {
    if char is '\n' | '\t' or not char.is_unsafe_to_print() or starts_with_color(message[at..]) {
      text.push_char(char)
    } else {
      for byte in "{char}".bytes { text.add("\\x{Int(byte).hex(2)}") }
    }

    at += char.utf8_size()
  }

  text
}

const color_bytes = ascii_set("0123456789;")

fn starts_with_color(text: Str) -> Bool {
  text.starts_with("\u{1b}[") and text.get(text.skip(2, color_bytes)) == 'm'
}
