// A command that's running on a pseudo-terminal of its own. This file receives its output and
// searches it, typing.stet answers it, and closing.stet ends the run.
import net
import system { FsError, Setting }
import tasks
import ./error_stream { ErrorStream }
import ./holder { Ending, Holder, grace_period }
import ./inbox { Inbox }
import ./linger
import ./lookout { Closeness, Lookout }
import ./mask { Secrets }
import ./pattern { Pattern }
import ./plain_text { Filter, plain_text_of }
import ./reader { Patience, Reader, drain, read_once }
import ./run_log { RunLog }
import ./search { none_ends_before, wins }
import ./transcript { Transcript }
import ./typed_line { TypedLine }

part typing, closing

// `index` is the pattern that won, and `captures` are what its gaps stood for. A wait has
// `overflowed` if it was to keep its output for the next, and there was too much.
pub type Finding =
  | matched(index: Size, captures: List<List<u8>>)
  | missed(unread_size: Size, overflowed: Bool)

// Once this much output is waiting to be searched, the command is left to block on the rest.
const max_unread_size = 16 << 20

// How long a wait may go on searching after its deadline, for a phrase that came just in time.
const overtime = 250ms

pub type Session {
  holder: Holder,
  reader: Reader = Reader(),
  filter: Filter,
  pub readonly inbox: Inbox,
  pub readonly transcript: Transcript,
  typed_line: TypedLine = TypedLine(),

  // The most output that a wait holds for the next.
  max_held_size: Size,

  // This is for the last wait that had phrases, unless one of them matched.
  lookout: Lookout? = none,
}
  // All that has gone through the filter is in the inbox once, even if it came between waits.
  claim @inbox.received == plain_text_of(@filter.raw)

  // No wait leaves more than the limit held for the next.
  claim if @inbox.unfinished is some(watch) { watch.search.kept.size <= @max_held_size }

  // Text that has been used up is never offered again.
  claim every method { @inbox.taken.starts_with(old @inbox.taken) }

// The output that was used up between the two.
pub spec fn taken_between(earlier: Inbox, later: Inbox) -> [u8] {
  later.taken[min(earlier.taken.size, later.taken.size)..]
}

// All the output that's been received by `later`, from where `earlier` had got to.
pub spec fn output_after(earlier: Inbox, later: Inbox) -> [u8] {
  later.received[min(earlier.taken.size, later.received.size)..]
}

// This is here because error_stream may not use Exec.
pub fn open_error_stream() -> ErrorStream {
  ErrorStream(if Exec.standard_stream(:error) is :ok(opened) { some(opened) } else { none })
}

// With `shows_output`, the plain text is copied to standard error as it's received. Nothing that's
// started inherits the `withheld_variables`.
pub fn Session.start(
  program: Str,
  arguments: [Text],
  shows_output: Bool = false,
  max_held_size: Size = 64 << 20,
  secrets: Secrets = Secrets(),
  withheld_variables: [Setting] = [],
  take log: RunLog? = none,
) -> Session {
  started = Holder.start([program] + arguments, withheld_variables)
  show = if shows_output { some(open_error_stream()) } else { none }
  Session {
    holder: started,
    filter: Filter(),
    inbox: Inbox(secrets.margin_size()),
    max_held_size,
    transcript: Transcript(secrets, show, log),
  }
}

// How the command ended, once all the output that counts as its own has been received.
pub fn Session.ending(self) -> Ending? { @reader.ending() }

// Searches the output until a pattern wins, the command ends or the time is up. With
// `keeps_output`, a wait that misses leaves all the output for the next one, unless it overflows.
pub fn Session.wait_for(
  edit self,
  patterns: [Pattern],
  until: MonotonicTime,
  keeps_output: Bool,
) -> Finding {
  // A match is in output that no earlier one used, and it uses that up as far as its own end.
  claim @inbox.taken.starts_with(old @inbox.taken)
  claim if result is :matched(index, _) { wins(patterns, index, taken_between(old @inbox, @inbox)) }

  // A miss has overlooked nothing but what it had no time for.
  claim if result is :missed(unread_size, _) {
    output = output_after(old @inbox, @inbox)
    none_ends_before(patterns, output, output.size - unread_size + 1)
  }

  claim if result is :missed(_, false) and keeps_output { @inbox.taken == old @inbox.taken }
  claim if result is :missed(_, true) {
    keeps_output and taken_between(old @inbox, @inbox).size > @max_held_size
  }

  claim if old @ending() is not none { @ending() == old @ending() }

  if not patterns.is_empty() { @lookout = none }
  var watch = @inbox.start_watch(patterns), is_in_time = true, overflowed = false
  loop {
    invariant @inbox.taken == old @inbox.taken + watch.search.used and @inbox.unfinished is none
    invariant watch.search.patterns == patterns
    invariant overflowed == (keeps_output and watch.search.used.size > @max_held_size)
    invariant if keeps_output and not overflowed { watch.search.kept == watch.search.used }
    invariant if old @ending() is not none { @ending() == old @ending() }

    @inbox.feed(edit watch)
    if watch.search.winner is some(index) { return :matched(index, watch.search.captures()) }
    if keeps_output and watch.search.kept.size > @max_held_size { overflowed = true }
    if overflowed or not keeps_output { watch.forget_old_lines() }
    if not tasks.yield_now() { break }

    // An earlier wait may have left more than this one has time for.
    if @inbox.unread_size() > 0 {
      if Clock.monotonic() - until >= overtime { break }
      if @reader.reads_ahead() { @receive_without_waiting() }
    } else {
      if not is_in_time { @reader.stop_lingering() }
      if @ending() is not none or not is_in_time { break }
      is_in_time = @receive(until)
    }
  }

  if not patterns.is_empty() {
    var lookout = Lookout(watch.trackers)
    lookout.add(@inbox.unread())
    @lookout = lookout
  }

  unread_size = @inbox.unread_size()
  if keeps_output and not overflowed { @inbox.put_back(watch) }
  :missed(unread_size, overflowed)
}

// How close the phrases that were last missed have come, in all the output since the last match.
// It searches until that time or a signal, and then has the same overtime as a wait.
pub fn Session.final_closeness(edit self, until: MonotonicTime) -> Closeness {
  edit lookout = @lookout else return Closeness {}
  while lookout.has_work() and Clock.monotonic() < until and tasks.yield_now() {
    lookout.compare_batch()
  }

  end = Clock.monotonic() + overtime
  while lookout.has_work() and Clock.monotonic() < end { lookout.compare_batch() }
  lookout.closeness()
}

// Lets the time pass. The output is received meanwhile, or the command would block on it.
pub fn Session.idle(edit self, time: Duration) {
  claim @inbox.taken == old @inbox.taken
  claim if old @ending() is not none { @ending() == old @ending() }

  until = Clock.monotonic() + time
  @receive_all_output(until)
  if @ending() is not none { _ = tasks.sleep(max(until - Clock.monotonic(), 0s)) }
}

// Returns once all the output has been received, the time is up or the task is canceled.
fn Session.receive_all_output(edit self, until: MonotonicTime) {
  claim @inbox.taken == old @inbox.taken
  claim if old @ending() is not none { @ending() == old @ending() }

  while @ending() is none and tasks.yield_now() and @receive(until) {}
}

// Returns once the command's process has gone, the time is up or the task is canceled.
fn Session.receive_while_running(edit self, until: MonotonicTime) {
  claim @inbox.taken == old @inbox.taken
  claim if old @ending() is not none { @ending() == old @ending() }

  while not @holder.has_ended() and tasks.yield_now() and @receive(until) {}
}

// Receives just the output that's already there.
fn Session.receive_without_waiting(edit self) {
  if @ending() is none { _ = @receive(until: Clock.monotonic()) }
}

// Waits until there's output, the command ends or the time is up, and adds any output to the inbox
// as plain text. Returns false if the time is up, and by then has added all that came in time,
// unless the inbox is full. It returns early if it has used a quiet moment for the lookout.
fn Session.receive(edit self, until: MonotonicTime) -> Bool {
  require @ending() is none
  claim @inbox.taken == old @inbox.taken
  claim if old @inbox.unfinished is none { @inbox.unfinished is none }

  // The last call may have been canceled before it had shown everything.
  @transcript.flush_show(@reader.free_until(until))

  // The lookout only works while the command is quiet, so as not to slow it.
  patience = Patience { until, wakes_when_quiet: @lookout?.has_work() else false }
  reading = @reader.read(@holder, patience, has_room: @inbox.unread_size() < max_unread_size)

  text = @filter.clean(reading.raw)
  @inbox.add(text)
  @transcript.add_output(text)
  @transcript.flush_show(@reader.free_until(until))
  if edit @lookout is some(lookout) {
    lookout.add(text)
    if reading.wake is :quiet { lookout.compare_batch() }
  }

  reading.wake is not :deadline
}
