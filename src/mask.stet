// Hides the secrets' values in what parley writes. That takes two steps, so that text can be cut to
// size between them: each byte of a *piece* is *blotted* out, and each run of blots gets
// one *label*. A piece is any twelve bytes in a row of a value, or all of a shorter value.
import system

// This byte is never in a secret, or in plain text.
const blot: u8 = 0
const label = "[secret]"

const max_piece_size = 12

// Output that ends with this much of a value may have been cut off in the middle of it.
const min_start_size = 4

pub type Secrets { finders: List<Finder> }

pub fn Secrets.new(values: [List<u8>] = []) -> Secrets {
  Secrets { finders: values.map(value => Finder(value)) }
}

// A report's quote may begin or end inside a piece, which can then only be recognized from the text
// around it. So this many bytes are kept on each side of a quote, as its *margin*, just to mask it.
// The Tracker that makes the quote takes them from the output that it reads. The Inbox gives it the
// `margin_before` that an earlier match used up, and the Lookout gives it the `margin_after` that
// there was no time to compare.
pub fn Secrets.margin_size(self) -> Size { @finders.map(finder => finder.piece_size).max() else 0 }

// Masks a finished text, which may have any bytes.
pub fn Secrets.mask(self, text: [u8]) -> List<u8> {
  parts = text.split(blot).map(part => {
    var blotted = copy part
    for finder in @finders { finder.blot_pieces(part, edit blotted) }
    labeled(blotted)
  })

  parts.join([blot])
}

// Masks the name of a file or a program, which needn't be UTF-8.
pub fn Secrets.mask_name(self, name: Str) -> Text {
  system.decode_file_name(@mask(system.raw_name_bytes(name)))
}

// Masks a quote of the output. It comes with a margin on each side, unless the line or the output
// has less than that.
pub fn Secrets.mask_quote(self, before: [u8], quote: [u8], after: [u8]) -> List<u8> {
  var blotter = Blotter(self)
  settled = blotter.add(concat([before, quote, after]))
  labeled((settled + blotter.rest())[before.size..before.size + quote.size])
}

// Blots the pieces out of plain text that comes in several reads.
pub type Blotter {
  secrets: Secrets,

  // The last `margin_size` bytes of the text, as they came and as they've been blotted so far.
  recent: List<u8> = [],
  recent_blotted: List<u8> = [],

  // How many of those are held back, since they may still turn out to be in a piece.
  pub readonly held_size: Size = 0,
}

pub fn Blotter.new(secrets: Secrets) -> Blotter { Blotter { secrets } }

// Returns the next of the blotted text, as far as no later read can change it.
pub fn Blotter.add(edit self, text: [u8]) -> List<u8> {
  if @secrets.finders.is_empty() { return text }

  real = @recent + text
  var blotted = @recent_blotted + text
  for finder in @secrets.finders { finder.blot_pieces(real, edit blotted) }

  start = @recent.size - @held_size
  started_size = @secrets.finders.map(finder => finder.piece_start_size(real)).max() else 0
  var end = max(real.size - started_size, start)
  while blotted.get(end) == blot { end += 1 }
  @held_size = real.size - end
  @recent = real.last_items(@secrets.margin_size())
  @recent_blotted = blotted.last_items(@secrets.margin_size())
  blotted[start..end]
}

// The rest of the blotted text, if the output ends here.
pub fn Blotter.rest(self) -> List<u8> { @blotted_to_cut().last_items(@held_size) }

// Blots as if the output ended here, but still finds a piece that goes on in the next read.
pub fn Blotter.mark_cut(edit self) { @recent_blotted = @blotted_to_cut() }

fn Blotter.blotted_to_cut(self) -> List<u8> {
  var blotted = copy @recent_blotted
  for size in min_start_size..=@recent.size {
    if @secrets.finders.any(finder => finder.value.starts_with(@recent.last_items(size))) {
      blotted[@recent.size - size..].fill(blot)
    }
  }

  blotted
}

// Labels blotted text that comes in several reads.
pub type Labeler { follows_blot: Bool = false }

pub fn Labeler.new() -> Labeler { Labeler {} }

pub fn Labeler.add(edit self, blotted: [u8]) -> List<u8> {
  var text = List<u8>(), rest = blotted[..]
  while not rest.is_empty() {
    clear_size = rest.find_or_end(blot)
    is_blot = clear_size == 0
    if is_blot and not @follows_blot { text.extend(label) }
    text.extend(rest[..clear_size])
    @follows_blot = is_blot
    rest = rest[clear_size + Int(is_blot)..]
  }

  text
}

pub fn labeled(blotted: [u8]) -> List<u8> {
  var labeler = Labeler()
  labeler.add(blotted)
}

// Finds the pieces of one value. It takes no longer for a long value.
type Finder { value: List<u8>, piece_size: Size, pieces: Set<List<u8>>, has_byte: [Bool; 256] }

fn Finder.new(value: [u8]) -> Finder {
  require not value.is_empty()

  piece_size = min(value.size, max_piece_size)
  var finder = Finder { value, piece_size, pieces: Set(), has_byte: [false; 256] }
  for end in piece_size..=value.size { finder.pieces.add(value[end - piece_size..end]) }
  for byte in value { finder.has_byte[byte] = true }
  finder
}

// `blotted` is a copy of the text, which may have blots already.
fn Finder.blot_pieces(self, text: [u8], edit blotted: [u8]) {
  // Only a run of the value's own bytes is worth looking up.
  var run_size = 0
  for at, byte in text {
    run_size = if @has_byte[byte] { run_size + 1 } else { 0 }
    start = at + 1 - @piece_size
    if run_size >= @piece_size and @pieces.has(text[start..=at]) { blotted[start..=at].fill(blot) }
  }
}

// The size of the longest unfinished piece that the text ends with.
fn Finder.piece_start_size(self, text: [u8]) -> Size {
  for size in reverse 1..min(@piece_size, text.size + 1) {
    room = @piece_size - size
    if @value[..@value.size - room].contains(text.last_items(size)) { return size }
  }

  0
}
