// Hides the secrets' values in what parley writes. That takes two steps, so that text can be cut to
// size between them: each byte of a value is *blotted* out, and each run of blots gets one *label*.

// This byte is never in a secret, or in plain text.
const blot: u8 = 0
const label = "[secret]"

// Output that ends with this much of a value may have been cut off in the middle of it.
const min_start_size = 4

pub data Secrets { values: List<List<u8>> = [] }

// How much text on each side of a quote is enough to recognize a value that the quote cuts.
pub fn Secrets.margin(self) -> Size { @values.map(value => value.size).max() else 0 }

// Masks a finished text, which may have any bytes.
pub fn Secrets.mask(self, text: [u8]) -> List<u8> {
  if not @values.any(value => text.contains(value)) { return text }

  parts = text.split(blot).map(part => {
    var blotter = Blotter(self)
    settled = blotter.add(part)
    labeled(settled + blotter.held)
  })

  parts.join([blot])
}

// Masks a quote of the output. It comes with a margin on each side, unless the line or the output
// has less than that.
pub fn Secrets.mask_quote(self, before: [u8], quote: [u8], after: [u8]) -> List<u8> {
  var blotter = Blotter(self)
  settled = blotter.add(concat([before, quote, after]))
  labeled((settled + blotter.rest())[before.size..before.size + quote.size])
}

// Blots the values out of plain text that comes in pieces.
pub type Blotter {
  finders: List<Finder>,

  // The end of the text, which may still turn out to be in a value.
  held: List<u8> = [],
}

pub fn Blotter.new(secrets: Secrets) -> Blotter {
  Blotter { finders: secrets.values.map(value => Finder(value)) }
}

// Returns the next of the blotted text, as far as no later piece can change it.
pub fn Blotter.add(edit self, text: [u8]) -> List<u8> {
  var blotted = @held + text
  for edit finder in @finders {
    // A value may start before what was held, but only if that part was blotted already.
    var last_end = 0
    for at, byte in text {
      if not finder.push(byte) { continue }
      end = @held.size + at + 1
      blotted[max(end - finder.value.size, last_end)..end].fill(blot)
      last_end = end
    }
  }

  var settled_size = max(blotted.size - @started_size(), 0)
  while blotted.get(settled_size) == blot { settled_size += 1 }
  @held = blotted.split_off(settled_size)
  blotted
}

// The rest of the blotted text, if the output ends here.
pub fn Blotter.rest(self) -> List<u8> {
  if @started_size() >= min_start_size { List.filled(@held.size, blot) } else { @held }
}

// Blots as if the output ended here, but still finds a value that goes on in the next piece.
pub fn Blotter.mark_cut(edit self) { @held = @rest() }

// The size of the longest unfinished value that the text ends with.
fn Blotter.started_size(self) -> Size { @finders.map(finder => finder.started_size).max() else 0 }

// Labels blotted text that comes in pieces.
pub type Labeler { follows_blot: Bool = false }

pub fn Labeler.new() -> Labeler { Labeler {} }

pub fn Labeler.add(edit self, blotted: [u8]) -> List<u8> {
  var text = List<u8>(), rest = blotted[..]
  while not rest.is_empty() {
    clear_size = rest.find_or_end(blot)
    is_blot = clear_size == 0
    if is_blot and not @follows_blot { text.extend(label) }
    text.extend(rest[..clear_size])
    @follows_blot = is_blot
    rest = rest[clear_size + Int(is_blot)..]
  }

  text
}

pub fn labeled(blotted: [u8]) -> List<u8> {
  var labeler = Labeler()
  labeler.add(blotted)
}

// Finds each occurrence of one value, even those that overlap, by Knuth, Morris and Pratt's
// algorithm. Unlike a Recognizer, it takes no longer for a long value.
type Finder {
  value: List<u8>,

  // `overlaps[n]` is the size of the longest shorter start that the value's first n bytes end with.
  overlaps: List<Size>,

  // The size of the longest start that the text ends with, short of the whole value.
  started_size: Size = 0,
}

fn Finder.new(value: [u8]) -> Finder {
  require not value.is_empty()

  var finder = Finder { value, overlaps: [0, 0] }
  for byte in value[1..] {
    finder.overlaps.push(finder.size_after(finder.overlaps[finder.overlaps.size - 1], byte))
  }

  finder
}

// Returns whether an occurrence ends with this byte.
fn Finder.push(edit self, byte: u8) -> Bool {
  size = @size_after(@started_size, byte)
  is_whole = size == @value.size
  @started_size = if is_whole { @overlaps[size] } else { size }
  is_whole
}

fn Finder.size_after(self, started_size: Size, byte: u8) -> Size {
  var size = started_size
  while size > 0 and @value[size] != byte { size = @overlaps[size] }
  size + Int(@value[size] == byte)
}
