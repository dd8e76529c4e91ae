// Finds the stretch of output that came closest to a pattern, by Sellers' algorithm. An edit adds,
// drops or changes one byte.
import ./pattern { Pattern, last_lines, line_count }

// How much of a long line is quoted on each side of a stretch.
const context_size = 80

pub type Tracker {
  pattern: Pattern,

  // `edits[n]` is the fewest edits that make the output so far end with the first n tokens.
  edits: List<Int>,

  // The fewest edits of any stretch so far.
  pub readonly fewest_edits: Int,

  // The output up to the end of that stretch, and the rest of its line.
  before: List<u8> = [],
  after: List<u8> = [],
  wants_more: Bool = false,

  // The end of the earlier reads, which a stretch in the next one may start in.
  recent: List<u8> = [],
}

pub fn Tracker.new(pattern: Pattern) -> Tracker {
  var edits: List<Int> = [0]
  for at, token in pattern {
    edits.push(edits[at] + if token is :gap { 0 } else { 1 })
  }

  Tracker { pattern, edits, fewest_edits: edits[pattern.size] }
}

pub fn Tracker.read(edit self, bytes: [u8]) {
  var best_end: Size? = none
  for at, byte in bytes {
    previous = @edits[@pattern.size]
    current = @advance(byte)

    // Of equally close stretches the latest is the likeliest prompt, so it takes over. One that
    // merely runs on from the last doesn't.
    if current < previous and current <= @fewest_edits {
      @fewest_edits = current
      best_end = at + 1
    }
  }

  quoted_size = @pattern.size + context_size
  if best_end is some(end) {
    @before = (@recent + bytes[..end]).last_items(quoted_size)
    @after.clear()
    @wants_more = bytes[end - 1] != '\n'
  }

  @finish_line(bytes[(best_end else 0)..])
  @recent = (@recent + bytes.last_items(quoted_size)).last_items(quoted_size)
}

// Returns the edits of the closest stretch that ends with this byte.
fn Tracker.advance(edit self, byte: u8) -> Int {
  var diagonal = 0, shorter = 0
  for at, token in @pattern {
    earlier = @edits[at + 1]
    shorter = match token {
      :byte(wanted) => min(diagonal + if byte == wanted { 0 } else { 1 }, min(earlier, shorter) + 1)
      :gap => min(shorter, earlier + if byte == '\n' { 1 } else { 0 })
    }

    @edits[at + 1] = shorter
    diagonal = earlier
  }

  shorter
}

fn Tracker.finish_line(edit self, bytes: [u8]) {
  if not @wants_more { return }
  line_end = bytes.find('\n')
  rest = if line_end is some(at) { bytes[..=at] } else { bytes }
  @after.extend(rest.first_items(context_size - @after.size))
  @wants_more = line_end is none
}

// The lines that the closest stretch is in.
pub fn Tracker.excerpt(self) -> List<u8> {
  // A stretch that ends with a line feed is followed by an empty line, which isn't counted.
  count = line_count(@pattern) - Int(@pattern.last() == :byte('\n')) + Int(@before.last() == '\n')
  last_lines(@before, count) + @after
}

// The edits that it takes to write the pattern out of nothing.
pub fn Tracker.fixed_size(self) -> Int { @pattern.count(token => token is :byte(_)) }

// The pattern that needs the smallest share of its fixed bytes edited, so that a short one isn't
// favored. A tie goes to the first. There's none if the output has nothing in common with any.
pub fn nearest(trackers: [Tracker]) -> Size? {
  index = try trackers.find_min_by(tracker => F64(tracker.fewest_edits) / F64(tracker.fixed_size()))
  if trackers[index].fewest_edits < trackers[index].fixed_size() { index } else { none }
}
