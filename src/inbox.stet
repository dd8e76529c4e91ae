// Holds the command's output from when it's received until a wait has used it up.
import ./near_miss { Tracker }
import ./pattern { Pattern }
import ./search { Search }

// A byte is compared with every token of every pattern. This many comparisons take a few
// milliseconds, so a wait that looks at the clock between batches can't overrun by much.
const batch_comparisons = 1 << 20

// The search for one wait's phrases, and how close each has come.
pub type Watch { pub readonly search: Search, pub readonly trackers: List<Tracker> }

// No watch has read `buffer` from `start` on.
pub type Inbox {
  buffer: List<u8> = [],
  start: Size = 0,

  // The last wait's watch, if it was put back. It holds the output that came before the unread.
  unfinished: Watch? = none,
}

pub fn Inbox.new() -> Inbox { Inbox {} }

pub fn Inbox.add(edit self, text: [u8]) { @buffer.extend(text) }

pub fn Inbox.unread_size(self) -> Size { @buffer.size - @start }

// A wait that's retried carries on where it stopped, or each try would read all the output again.
pub fn Inbox.start_watch(edit self, patterns: [Pattern]) -> Watch {
  if @unfinished.take() is some(last) {
    if last.search.patterns == patterns { return last }
    @buffer = last.search.kept + @buffer[@start..]
    @start = 0
  }

  Watch { search: Search(patterns), trackers: patterns.map(pattern => Tracker(pattern)) }
}

// Gives the watch one batch of the unread output, or as much of it as comes before a match ends.
pub fn Inbox.feed(edit self, edit watch: Watch) {
  batch = @buffer[@start..].first_items(batch_size(watch.search.patterns))
  count = watch.search.read(batch)
  if watch.search.winner is none {
    for edit tracker in watch.trackers { tracker.read(batch) }
  }

  @start += count

  // Waiting until half has been read keeps a long buffer from being moved after every batch.
  if @start >= @buffer.size - @start {
    @buffer.remove_range(0, @start)
    @start = 0
  }
}

// A wait with no phrases has nothing to compare, so it's never held up by the output.
fn batch_size(patterns: [Pattern]) -> Int {
  tokens = patterns.sum(pattern => pattern.size)
  if tokens == 0 { Int.max_value() } else { max(batch_comparisons / tokens, 1) }
}

// Ends a watch that found nothing, and leaves what it has read for the next.
pub fn Inbox.put_back(edit self, take watch: Watch) { @unfinished = watch }

// Saves memory, but the watch can't be put back afterward.
pub fn Watch.forget_old_lines(edit self) { @search.forget_old_lines() }
