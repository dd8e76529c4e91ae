// Goes on comparing a wait's phrases with the output after it has missed them, in case the run
// fails later. Comparing is slower than receiving, so the output is queued until there's time.
import ./inbox { batch_size }
import ./near_miss { Tracker }

// How close each pattern came, and how many bytes there was no time to search.
pub data Closeness { trackers: List<Tracker> = [], unread_size: Int = 0 }

pub type Lookout {
  trackers: List<Tracker>,

  // The trackers have read the queue as far as `start`.
  queue: List<u8> = [],
  start: Size = 0,
  max_queue_size: Size,

  // Once the queue has overflowed, the rest is only counted, since no match can span a hole.
  skipped_size: Int = 0,

  // The first of what was skipped, as the margin of a quote (see `Secrets.margin_size`).
  margin_after: List<u8> = [],
}
  claim @start <= @queue.size <= @max_queue_size

pub fn Lookout.new(trackers: [Tracker], max_queue_size: Size = 64 << 20) -> Lookout {
  Lookout { trackers, max_queue_size }
}

pub fn Lookout.add(edit self, text: [u8]) {
  room = if @skipped_size == 0 { @max_queue_size - @queue.size } else { 0 }
  queued = text.first_items(room)
  @queue.extend(queued)
  @skipped_size += text.size - queued.size
  if @skipped_size > 0 {
    wanted_size = @trackers.first()?.max_after_size() else 0
    @margin_after.extend(text[queued.size..].first_items(wanted_size - @margin_after.size))
  }
}

pub fn Lookout.has_work(self) -> Bool { @start < @queue.size and not @has_found() }

// No later output can beat a phrase that's there whole.
fn Lookout.has_found(self) -> Bool { near_miss.first_whole(@trackers) is not none }

// Takes a few milliseconds.
pub fn Lookout.compare_batch(edit self) {
  batch = @queue[@start..].first_items(batch_size(@trackers.map(tracker => tracker.pattern)))
  for edit tracker in @trackers { tracker.read(batch) }
  @start += batch.size
  if @start == @queue.size {
    @queue.clear()
    @start = 0
  }
}

pub fn Lookout.closeness(self) -> Closeness {
  unread_size = if @has_found() { 0 } else { @queue.size - @start + @skipped_size }
  var trackers = copy @trackers
  for edit tracker in trackers {
    tracker.finish_line(@queue[@start..])
    tracker.finish_line(@margin_after)
  }

  Closeness { trackers, unread_size }
}
