// Counts the bytes of the line that's being typed, since a terminal only holds so many.
import exec { TerminalModes }

// Unless the terminal is in raw mode, Linux silently drops the rest of a longer line.
pub const max_line_size = 4095

pub type TypedLine { size: Size = 0 }

pub fn TypedLine.new() -> TypedLine { TypedLine {} }

// Returns false, and counts none of the keys, if they would make a line too long.
pub fn TypedLine.add(edit self, keys: [u8], modes: TerminalModes) -> Bool {
  if not modes.has(:icanon) {
    @size = 0
    return true
  }

  var size = @size
  for key in keys {
    size = if empties_line(key, modes) { 0 } else { size + 1 }
    if size > max_line_size { return false }
  }

  @size = size
  true
}

// Whether the key hands the line to the command, or throws it away. A control that's off is 0.
fn empties_line(key: u8, modes: TerminalModes) -> Bool {
  controls: [exec.ControlCharacter] = [:eof, :eol, :kill]
  signals: [exec.ControlCharacter] = [:intr, :quit, :susp]
  match key {
    0 => false
    '\n' => true
    '\r' if modes.has(:icrnl) => true
    else => controls.any(control => modes.character(control) == key)
      or (modes.has(:isig) and signals.any(signal => modes.character(signal) == key))
  }
}
