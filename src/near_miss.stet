// Finds the stretch of output that came closest to a pattern.
import ./distance { Meter }
import ./mask { Secrets }
import ./pattern { Pattern, last_lines, line_count }

// How much of a long line is quoted on each side of a stretch.
const context_size = 80

// A stretch is quoted whole, unless it's this much longer than its pattern.
const max_extra_size = 4096

// For a longer pattern, finding where a stretch starts would hold the report up for seconds.
const max_traced_size = 16 << 10

pub type Tracker {
  pub readonly pattern: Pattern,

  // How much is kept on each side of the quote, for masking it (see `Secrets.margin_size`).
  margin_size: Size,

  // How many bytes have been read.
  offset: Int = 0,

  meter: Meter,

  // The fewest edits of a stretch that ends with the last byte.
  last_edits: Int,

  // The fewest edits of any stretch so far, and where that stretch ends.
  pub readonly fewest_edits: Int,
  closest_end: Int = 0,

  // The offset at which the first stretch that needs no edits ended.
  match_end: Int? = none,

  // The output up to the end of that stretch, and the rest of its line.
  before: List<u8> = [],
  after: List<u8> = [],
  wants_more: Bool = false,

  // The end of the earlier reads, which a stretch in the next one may start in.
  recent: List<u8> = [],
}

// `margin_before` is the output just before the first read.
pub fn Tracker.new(pattern: Pattern, margin_size: Size = 0, margin_before: [u8] = []) -> Tracker {
  edits = fixed_size(pattern)
  Tracker {
    pattern,
    margin_size,
    meter: Meter(pattern),
    last_edits: edits,
    fewest_edits: edits,
    recent: margin_before,
  }
}

pub fn Tracker.read(edit self, bytes: [u8]) {
  var best_end: Size? = none, edits = @last_edits
  for at, change in @meter.read(bytes) {
    edits += change

    // Of equally close stretches the latest is the likeliest prompt, so it takes over. One that
    // merely runs on from the last doesn't.
    if edits <= @fewest_edits and change < 0 {
      @fewest_edits = edits
      @closest_end = @offset + at + 1
      best_end = at + 1
      if edits == 0 and @match_end is none { @match_end = @closest_end }
    }
  }

  @last_edits = edits
  @offset += bytes.size
  kept_size = @pattern.size + max_extra_size + @margin_size
  @recent.extend(bytes)
  if best_end is some(end) {
    @before = @recent[..@recent.size - bytes.size + end].last_items(kept_size)
    @after.clear()
    @wants_more = bytes[end - 1] != '\n'
  }

  @finish_line(bytes[(best_end else 0)..])

  // With many patterns the reads are short, so it would be slow to move this after each.
  if @recent.size > 2 * kept_size { @recent.remove_range(0, @recent.size - kept_size) }
}

// The most that `finish_line` can use.
pub fn Tracker.max_after_size(self) -> Int { context_size + @margin_size }

// Takes the rest of the closest stretch's line from the output that comes next.
pub fn Tracker.finish_line(edit self, bytes: [u8]) {
  if not @wants_more { return }
  line_end = bytes.find('\n')
  rest = if line_end is some(at) { bytes[..=at] } else { bytes }
  @after.extend(rest.first_items(@max_after_size() - @after.size))
  @wants_more = line_end is none
}

// The lines that the closest stretch is in, and at least as many as the pattern has, masked.
pub fn Tracker.excerpt(self, secrets: Secrets = Secrets()) -> List<u8> {
  // A stretch that ends with a line feed is followed by an empty line, which isn't counted.
  count = line_count(@pattern) - Int(@pattern.last() == :byte('\n')) + Int(@before.last() == '\n')
  quotable = @before.last_items(min(@closest_end, @pattern.size + max_extra_size))
  stretch = @closest_stretch(quotable)
  lines_touched = stretch.count(byte => byte == '\n') + 1
  quoted_size = max(stretch.size, @pattern.size) + context_size
  head = last_lines(quotable, max(count, lines_touched)).last_items(quoted_size)
  rest = @after.first_items(min(context_size, @offset - @closest_end))
  secrets.mask_quote(@before[..@before.size - head.size], head + rest, @after[rest.size..])
}

// The end of `quotable` that has the closest stretch, or all of it if that may start earlier.
fn Tracker.closest_stretch(self, quotable: [u8]) -> [u8] {
  if @pattern.size > max_traced_size { return quotable }
  closest = distance.closest_suffix(quotable, @pattern)
  if closest.edits == @fewest_edits { quotable[closest.start..] } else { quotable }
}

// The edits that it takes to write the pattern out of nothing.
fn fixed_size(pattern: Pattern) -> Int { pattern.count(token => token is :byte(_)) }

// The pattern that needs the smallest share of its fixed bytes edited, so that a short one isn't
// favored. A tie goes to the first. There's none if the output has nothing in common with any.
pub fn nearest(trackers: [Tracker]) -> Size? {
  index = try trackers.find_min_by(
    tracker => F64(tracker.fewest_edits) / F64(fixed_size(tracker.pattern))
  )
  if trackers[index].fewest_edits < fixed_size(trackers[index].pattern) { index } else { none }
}

// Of the patterns that are there whole, the one whose match ends earliest. A tie goes to the first.
pub fn first_whole(trackers: [Tracker]) -> Size? {
  end = try trackers.filter_map(tracker => tracker.match_end).min()
  trackers.find_where(tracker => tracker.match_end == end)
}
