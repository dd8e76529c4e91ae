// Holds the command's output from when it's received until a wait has used it up.
import ./near_miss { Tracker }
import ./pattern { Pattern }
import ./search { Search }

// At worst, a byte is compared with every token of every pattern. This many comparisons take a few
// milliseconds, so a wait that looks at the clock between batches can't overrun by much.
const batch_comparisons = 1 << 20

// The search for one wait's phrases, and how close each has come. `margin_before` is the inbox's,
// as it was at the watch's start.
pub type Watch {
  pub readonly search: Search,
  pub readonly trackers: List<Tracker>,
  margin_before: List<u8>,
}

// `received` is all the output so far, and `taken` is the part that waits have used up or are still
// reading. No watch has read `buffer` from `start` on.
pub type Inbox {
  pub readonly received: ProofOnly<List<u8>> = proof_only([]),
  pub readonly taken: ProofOnly<List<u8>> = proof_only([]),
  buffer: List<u8> = [],
  start: Size = 0,

  // The output just before the unread, as the margin of a quote (see `Secrets.margin_size`).
  margin_before: List<u8> = [],
  margin_size: Size,

  // The last wait's watch, if it was put back. It holds the output that came before the unread.
  pub readonly unfinished: Watch? = none,
}
  claim @start <= @buffer.size
  claim if @unfinished is some(watch) { can_be_put_back(watch) }

  // Each byte has either been taken or is still here, in its place, and never both.
  claim @received == @taken + held_by(@unfinished) + @buffer[@start..]

pub spec fn can_be_put_back(watch: Watch) -> Bool {
  watch.search.winner is none and watch.search.kept == watch.search.used
}

spec fn held_by(unfinished: Watch?) -> [u8] {
  if unfinished is some(watch) { watch.search.kept } else { [] }
}

pub fn Inbox.new(margin_size: Size = 0) -> Inbox {
  claim result.received.is_empty() and result.taken.is_empty()

  Inbox { margin_size }
}

pub fn Inbox.add(edit self, text: [u8]) {
  claim @received == old @received + text and @taken == old @taken
  claim if old @unfinished is none { @unfinished is none }

  @buffer.extend(text)
  @received = proof_only(@received + text)
}

pub fn Inbox.unread_size(self) -> Size {
  claim if @unfinished is none { result == @received.size - @taken.size }

  @buffer.size - @start
}

pub fn Inbox.unread(self) -> [u8] { @buffer[@start..] }

// A wait that's retried carries on where it stopped, or each try would read all the output again.
pub fn Inbox.start_watch(edit self, patterns: [Pattern]) -> Watch {
  claim result.search.patterns == patterns and can_be_put_back(result) and @unfinished is none
  claim @taken == old @taken + result.search.used and @received == old @received

  if @unfinished.take() is some(last) {
    if last.search.patterns == patterns {
      @taken = proof_only(@taken + last.search.used)
      return last
    }

    @buffer = last.search.kept + @buffer[@start..]
    @start = 0
    @margin_before = last.margin_before
  }

  trackers = patterns.map(pattern => Tracker(pattern, @margin_size, @margin_before))
  Watch { search: Search(patterns), trackers, margin_before: @margin_before }
}

// Gives the watch one batch of the unread output, or as much of it as comes before a match ends.
pub fn Inbox.feed(edit self, edit watch: Watch) {
  proved require @unfinished is none
  claim @received == old @received and @unfinished is none
  claim watch.search.patterns == old watch.search.patterns

  // What the watch gets is just what's taken.
  claim @taken.starts_with(old @taken)
  claim watch.search.used == old watch.search.used + @taken[(old @taken).size..]
  claim watch.search.kept == old watch.search.kept + @taken[(old @taken).size..]

  // It always gets something, so a wait makes progress however long its phrases are.
  claim if old watch.search.winner is none and (old @taken).size < @received.size {
    @taken.size > (old @taken).size
  }

  batch = @buffer[@start..].first_items(batch_size(watch.search.patterns))
  count = watch.search.read(batch)
  if watch.search.winner is none {
    for edit tracker in watch.trackers { tracker.read(batch) }
  }

  @taken = proof_only(@taken + batch[..count])
  @margin_before =
    (@margin_before + batch[..count].last_items(@margin_size)).last_items(@margin_size)
  @start += count

  // Waiting until half has been read keeps a long buffer from being moved after every batch.
  if @start >= @buffer.size - @start {
    @buffer.remove_range(0, @start)
    @start = 0
  }
}

// A wait with no phrases has nothing to compare, so it's never held up by the output.
pub fn batch_size(patterns: [Pattern]) -> Int {
  tokens = patterns.sum(pattern => pattern.size)
  if tokens == 0 { Int.max_value() } else { max(batch_comparisons / tokens, 1) }
}

// Ends a watch that found nothing, and leaves what it has read for the next.
pub fn Inbox.put_back(edit self, take watch: Watch) {
  proved require @unfinished is none and can_be_put_back(watch)
  proved require @taken.ends_with(watch.search.used)
  claim @taken + old watch.search.used == old @taken and @received == old @received

  @taken = proof_only(@taken[..@taken.size - watch.search.used.size])
  @unfinished = watch
}

// Saves memory, but the watch can't be put back afterward.
pub fn Watch.forget_old_lines(edit self) { @search.forget_old_lines() }
