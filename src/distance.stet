// Counts the edits that make the end of a text fit a pattern. An edit adds, drops or changes one
// byte. Think of a table with a row for each of the pattern's tokens and a column for each byte of
// the text, as in Sellers' algorithm.
import ./pattern { Pattern }

const max_block_size = 64

// How a row's count differs from that in the column before, which is by -1, 0 or 1.
pub type Change = i8

// Keeps the table's last column, as bits, and works out the next by Myers' algorithm. That takes
// one step for each block of rows, and not one for each token.
pub type Meter { blocks: List<Block> }

// The rows of up to 64 fixed bytes in a row.
type Block {
  // If there's a gap above the block, this is how much less its count is than the one above it.
  gap_saving: Int?,

  // For each byte, a bit for each of the rows that want it.
  rows_of: [u64; 256] = [0; 256],
  size: Size = 0,

  // The rows whose count is one more than that of the row above, and those where it's one less.
  rises: u64 = u64.max_value(),
  falls: u64 = 0,
}

pub fn Meter.new(pattern: Pattern) -> Meter {
  var blocks = List<Block>()
  for at, token in pattern {
    :byte(byte) = token else continue

    // A gap at the very start changes no count.
    follows_gap = not blocks.is_empty() and pattern[at - 1] is :gap
    if blocks.is_empty() or follows_gap or blocks[blocks.size - 1].size == max_block_size {
      blocks.push(Block { gap_saving: if follows_gap { some(0) } else { none } })
    }

    edit block = blocks[blocks.size - 1]
    block.rows_of[byte] |= 1 << block.size
    block.size += 1
  }

  Meter { blocks }
}

// Returns how each byte changes the fewest edits of any end of the text.
pub fn Meter.read(edit self, bytes: [u8]) -> List<Change> {
  // A stretch may start anywhere, so the top row never changes.
  var changes = List.filled(bytes.size, Change(0))
  for edit block in @blocks {
    if block.gap_saving is some(saving) { block.gap_saving = pass_gap(saving, bytes, edit changes) }
    block.pass(bytes, edit changes)
  }

  changes
}

// Turns the changes in the row above a gap into those in its own row, and returns its new saving. A
// gap takes any byte but a line feed for free, and may be empty.
fn pass_gap(earlier_saving: Int, bytes: [u8], edit changes: [Change]) -> Int {
  var saving = earlier_saving
  for at, byte in bytes {
    if_empty = saving + changes[at]
    change = min(if_empty, Int(byte == '\n'))
    saving = if_empty - change
    changes[at] = Change(change)
  }

  saving
}

// Turns the changes in the row above the block into those in its last row.
fn Block.pass(edit self, bytes: [u8], edit changes: [Change]) {
  last_row = u64(1) << (@size - 1)
  var rises = @rises, falls = @falls
  for at, byte in bytes {
    grew_above = u64(changes[at] > 0)
    shrank_above = u64(changes[at] < 0)

    // `level` has the rows whose count is the same as at their upper left. The sum carries that
    // down each run of rises.
    free = @rows_of[byte] | shrank_above
    level = (((free & rises) +% rises) ^ rises) | free | falls

    grown = falls | ~(level | rises)
    shrunk = rises & level
    changes[at] = Change((grown & last_row) != 0) - Change((shrunk & last_row) != 0)

    below_grown = (grown <<% 1) | grew_above
    rises = (shrunk <<% 1) | shrank_above | ~(level | below_grown)
    falls = below_grown & level
  }

  @rises = rises
  @falls = falls
}

// The text from the offset `start` on, and the edits that make it fit.
pub data Stretch { edits: Int = 0, start: Int = 0 }

// The end of the text that needs the fewest edits. Unlike a Meter, this fills in every cell.
pub fn closest_suffix(text: [u8], pattern: Pattern) -> Stretch {
  // `column[n]` is the end of the text so far that's closest to the first n tokens.
  var column: List<Stretch> = [Stretch {}]
  for at, token in pattern { column.push(column[at].plus(Int(token is :byte(_)))) }

  for offset, byte in text {
    var diagonal = Stretch { start: offset }, shorter = Stretch { start: offset + 1 }
    for at, token in pattern {
      earlier = column[at + 1]
      shorter = match token {
        :byte(wanted) =>
          closer(closer(shorter, earlier).plus(1), diagonal.plus(Int(byte != wanted)))
        :gap => closer(shorter, earlier.plus(Int(byte == '\n')))
      }

      column[at + 1] = shorter
      diagonal = earlier
    }
  }

  column[pattern.size]
}

fn Stretch.plus(self, edits: Int) -> Stretch { Stretch { ..self, edits: @edits + edits } }

fn closer(a: Stretch, b: Stretch) -> Stretch {
  if a.edits <= b.edits { a } else { b }
}
