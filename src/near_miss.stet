// Finds the stretch of output that came closest to a pattern, by Sellers' algorithm. An edit adds,
// drops or changes one byte.
import ./mask { Secrets }
import ./pattern { Pattern, last_lines, line_count }

// How much of a long line is quoted on each side of a stretch.
const context_size = 80

// A stretch is quoted whole, unless it's this much longer than its pattern.
const max_extra_size = 4096

// The output from the offset `start` on, and the edits that make it fit.
data Stretch { edits: Int = 0, start: Int = 0 }

pub type Tracker {
  pub readonly pattern: Pattern,

  // How much is kept on each side of the quote, to recognize a secret that the quote cuts.
  margin: Size,

  // How many bytes have been read.
  offset: Int = 0,

  // `stretches[n]` is the end of the output so far that's closest to the first n tokens.
  stretches: List<Stretch>,

  // The fewest edits of any stretch so far, and that stretch's size and end.
  pub readonly fewest_edits: Int,
  closest_size: Int = 0,
  closest_end: Int = 0,

  // The offset at which the first stretch that needs no edits ended.
  match_end: Int? = none,

  // The output up to the end of that stretch, and the rest of its line.
  before: List<u8> = [],
  after: List<u8> = [],
  wants_more: Bool = false,

  // The end of the earlier reads, which a stretch in the next one may start in.
  recent: List<u8> = [],
}

// `lead` is the output just before the first read. It's never compared or quoted.
pub fn Tracker.new(pattern: Pattern, margin: Size = 0, lead: [u8] = []) -> Tracker {
  var stretches: List<Stretch> = [Stretch {}]
  for at, token in pattern { stretches.push(stretches[at].plus(Int(token is :byte(_)))) }

  Tracker { pattern, margin, stretches, fewest_edits: stretches[pattern.size].edits, recent: lead }
}

pub fn Tracker.read(edit self, bytes: [u8]) {
  var best_end: Size? = none
  for at, byte in bytes {
    previous = @stretches[@pattern.size]
    current = @advance(byte)

    // Of equally close stretches the latest is the likeliest prompt, so it takes over. One that
    // merely runs on from the last doesn't.
    if current.edits < previous.edits and current.edits <= @fewest_edits {
      @fewest_edits = current.edits
      @closest_size = @offset - current.start
      @closest_end = @offset
      best_end = at + 1
      if current.edits == 0 and @match_end is none { @match_end = @offset }
    }
  }

  kept_size = @pattern.size + max_extra_size + @margin
  if best_end is some(end) {
    @before = (@recent + bytes[..end]).last_items(kept_size)
    @after.clear()
    @wants_more = bytes[end - 1] != '\n'
  }

  @finish_line(bytes[(best_end else 0)..])
  @recent = (@recent + bytes.last_items(kept_size)).last_items(kept_size)
}

// Returns the closest stretch that ends with this byte.
fn Tracker.advance(edit self, byte: u8) -> Stretch {
  var diagonal = Stretch { start: @offset }
  @offset += 1
  var shorter = Stretch { start: @offset }
  for at, token in @pattern {
    earlier = @stretches[at + 1]
    shorter = match token {
      :byte(wanted) => closer(closer(shorter, earlier).plus(1), diagonal.plus(Int(byte != wanted)))
      :gap => closer(shorter, earlier.plus(Int(byte == '\n')))
    }

    @stretches[at + 1] = shorter
    diagonal = earlier
  }

  shorter
}

fn Stretch.plus(self, edits: Int) -> Stretch { Stretch { ..self, edits: @edits + edits } }

fn closer(a: Stretch, b: Stretch) -> Stretch {
  if a.edits <= b.edits { a } else { b }
}

// The most that `finish_line` can use.
pub fn Tracker.max_after_size(self) -> Int { context_size + @margin }

// Takes the rest of the closest stretch's line from the output that comes next.
pub fn Tracker.finish_line(edit self, bytes: [u8]) {
  if not @wants_more { return }
  line_end = bytes.find('\n')
  rest = if line_end is some(at) { bytes[..=at] } else { bytes }
  @after.extend(rest.first_items(@max_after_size() - @after.size))
  @wants_more = line_end is none
}

// The lines that the closest stretch is in, and at least as many as the pattern has, masked.
pub fn Tracker.excerpt(self, secrets: Secrets = Secrets()) -> List<u8> {
  // A stretch that ends with a line feed is followed by an empty line, which isn't counted.
  count = line_count(@pattern) - Int(@pattern.last() == :byte('\n')) + Int(@before.last() == '\n')
  lines_touched = @before.last_items(@closest_size).count(byte => byte == '\n') + 1
  quoted_size = max(@closest_size, @pattern.size) + context_size
  quotable = @before.last_items(min(@closest_end, @pattern.size + max_extra_size))
  head = last_lines(quotable, max(count, lines_touched)).last_items(quoted_size)
  rest = @after.first_items(min(context_size, @offset - @closest_end))
  secrets.mask_quote(@before[..@before.size - head.size], head + rest, @after[rest.size..])
}

// The edits that it takes to write the pattern out of nothing.
pub fn Tracker.fixed_size(self) -> Int { @pattern.count(token => token is :byte(_)) }

// The pattern that needs the smallest share of its fixed bytes edited, so that a short one isn't
// favored. A tie goes to the first. There's none if the output has nothing in common with any.
pub fn nearest(trackers: [Tracker]) -> Size? {
  index = try trackers.find_min_by(tracker => F64(tracker.fewest_edits) / F64(tracker.fixed_size()))
  if trackers[index].fewest_edits < trackers[index].fixed_size() { index } else { none }
}

// Of the patterns that are there whole, the one whose match ends earliest. A tie goes to the first.
pub fn first_whole(trackers: [Tracker]) -> Size? {
  end = try trackers.filter_map(tracker => tracker.match_end).min()
  trackers.find_where(tracker => tracker.match_end == end)
}
