// Turns what a command writes to its terminal into plain lines, which phrases are matched against.
// Escape sequences and control characters are dropped, and a carriage return ends a line.

// Whether a byte can be in the plain text.
pub fn is_plain(byte: u8) -> Bool { byte is '\n' | '\t' | 0x20..=0x7e | 0x80..=0xff }

// `:returned` follows a carriage return that ended a line, so the line feed after it adds nothing.
type Cursor = line_start | mid_line | returned

// The part of an escape sequence that comes next (ECMA-48).
type Sequence = outside | introducer | intermediates | parameters | string

type State { cursor: Cursor = :line_start, sequence: Sequence = :outside }

// Returns none if the byte isn't part of a sequence. No sequence goes past the end of a line, so a
// damaged one can't hide the prompts below it.
table sequence_after(sequence: Sequence, byte: u8) -> Sequence? {
  _                             | 0x1b                            => :introducer
  :outside                      | _                               => none
  _                             | '\n' or '\r'                    => none
  :string                       | 0x07                            => :outside
  :string                       | _                               => :string
  :introducer                   | '['                             => :parameters
  :introducer                   | ']' or 'P' or 'X' or '^' or '_' => :string
  :introducer or :intermediates | 0x20..=0x2f                     => :intermediates
  :parameters                   | 0x20..=0x3f                     => :parameters
  _                             | 0x30..=0x7e                     => :outside
  _                             | _                               => none
}

// Returns the next state, and the byte to add to the text, if any.
fn step(state: State, byte: u8) -> (State, u8?) {
  claim if result.1 is some(added) { is_plain(added) }

  if sequence_after(state.sequence, byte) is some(sequence) {
    return (State { ..state, sequence }, none)
  }

  match byte {
    '\r' if state.cursor is :mid_line => (State { cursor: :returned }, '\n')
    '\n' if state.cursor is :returned => (State { cursor: :line_start }, none)
    '\n' => (State { cursor: :line_start }, '\n')
    _ if is_plain(byte) => (State { cursor: :mid_line }, byte)
    else => (State { cursor: state.cursor }, none)
  }
}

spec fn state_after(raw: [u8]) -> State {
  byte = raw.last() else return State {}
  step(state_after(raw[..raw.size - 1]), byte).0
}

pub spec fn plain_text_of(raw: [u8]) -> [u8] {
  byte = raw.last() else return []
  earlier = raw[..raw.size - 1]
  plain_text_of(earlier)
    + if step(state_after(earlier), byte).1 is some(added) { [added] } else { [] }
}

pub type Filter { pub readonly raw: ProofOnly<List<u8>>, state: State }
  claim @state == state_after(@raw)

pub fn Filter.new() -> Filter { Filter { raw: proof_only([]), state: State {} } }

pub fn Filter.clean(edit self, bytes: [u8]) -> List<u8> {
  // The results add up to a text that depends only on the bytes, and not on how they were split.
  claim @raw == old @raw + bytes
  claim plain_text_of(@raw) == plain_text_of(old @raw) + result

  var text = List<u8>()
  for byte in bytes {
    (state, added) = step(@state, byte)
    @state = state
    @raw = proof_only(@raw + [byte])
    if added is some(plain) { text.push(plain) }
  }

  text
}
