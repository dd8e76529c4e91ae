// A command that's running on a pseudo-terminal of its own.
import exec { TerminalModes }
import net
import system { FsError, Setting }
import tasks
import ./error_stream { ErrorStream }
import ./holder { Ending, Holder, grace_period }
import ./inbox { Inbox }
import ./linger
import ./lookout { Lookout, Miss }
import ./mask { Secrets }
import ./pattern { Pattern }
import ./plain_text { Filter, plain_text_of }
import ./reader { Patience, Reader, drain, read_once }
import ./run_log { RunLog }
import ./search { none_ends_before, wins }
import ./transcript { Transcript }

pub type TypingError = not_reading | line_too_long | echo_stayed_on

// `index` is the pattern that won, and `captures` are what its gaps stood for. A wait has
// `overflowed` if it was to keep its output for the next, and there was too much.
pub type Finding =
  | matched(index: Size, captures: List<List<u8>>)
  | missed(unread_size: Size, overflowed: Bool)

// Once this much output is waiting to be searched, the command is left to block on the rest.
const max_unread_size = 16 << 20

// Unless the terminal is in raw mode, Linux silently drops the rest of a longer line.
pub const max_line_size = 4095

// How long a wait may go on searching after its deadline, for a phrase that came just in time.
const overtime = 250ms

// Many commands print a prompt first, and only then turn the echo off or flush their input.
const reaction_time = 50ms

const write_interval = 1ms

pub type Session {
  holder: Holder,
  reader: Reader = Reader(),
  filter: Filter,
  pub readonly inbox: Inbox,

  // The most output that a wait holds for the next.
  max_held_size: Size,

  // This is for the last wait that had phrases, unless one of them matched.
  lookout: Lookout? = none,

  pub readonly transcript: Transcript,

  // How much of an unfinished line has been typed.
  line_size: Size = 0,
}
  // All that has gone through the filter is in the inbox once, even if it came between waits.
  claim @inbox.received == plain_text_of(@filter.raw)

  // No wait leaves more than the limit held for the next.
  claim if @inbox.unfinished is some(watch) { watch.search.kept.size <= @max_held_size }

  // Text that has been used up is never offered again.
  claim every method { @inbox.taken.starts_with(old @inbox.taken) }

// The output that was used up between the two.
pub spec fn taken_between(earlier: Inbox, later: Inbox) -> [u8] {
  later.taken[min(earlier.taken.size, later.taken.size)..]
}

// All the output that's been received by `later`, from where `earlier` had got to.
pub spec fn output_after(earlier: Inbox, later: Inbox) -> [u8] {
  later.received[min(earlier.taken.size, later.received.size)..]
}

// This is here because error_stream may not use Exec.
pub fn open_error_stream() -> ErrorStream {
  ErrorStream(if Exec.standard_stream(:error) is :ok(opened) { some(opened) } else { none })
}

// With `shows_output`, the plain text is copied to standard error as it's received. Nothing that's
// started inherits the `withheld_variables`.
pub fn Session.start(
  program: Str,
  arguments: [Text],
  shows_output: Bool = false,
  max_held_size: Size = 64 << 20,
  secrets: Secrets = Secrets(),
  withheld_variables: [Setting] = [],
  take log: RunLog? = none,
) -> Session {
  started = Holder.start([program] + arguments, withheld_variables)
  show = if shows_output { some(open_error_stream()) } else { none }
  Session {
    holder: started,
    filter: Filter(),
    inbox: Inbox(secrets.margin()),
    max_held_size,
    transcript: Transcript(secrets, show, log),
  }
}

// How the command ended, once all the output that counts as its own has been received.
pub fn Session.ending(self) -> Ending? { @reader.ending() }

// Searches the output until a pattern wins, the command ends or the time is up. With
// `keeps_output`, a wait that misses leaves all the output for the next one, unless it overflows.
pub fn Session.wait_for(
  edit self,
  patterns: [Pattern],
  until: MonotonicTime,
  keeps_output: Bool,
) -> Finding {
  // A match is in output that no earlier one used, and it uses that up as far as its own end.
  claim @inbox.taken.starts_with(old @inbox.taken)
  claim if result is :matched(index, _) { wins(patterns, index, taken_between(old @inbox, @inbox)) }

  // A miss has overlooked nothing but what it had no time for.
  claim if result is :missed(unread_size, _) {
    output = output_after(old @inbox, @inbox)
    none_ends_before(patterns, output, output.size - unread_size + 1)
  }

  claim if result is :missed(_, false) and keeps_output { @inbox.taken == old @inbox.taken }
  claim if result is :missed(_, true) {
    keeps_output and taken_between(old @inbox, @inbox).size > @max_held_size
  }

  claim if old @ending() is not none { @ending() == old @ending() }

  if not patterns.is_empty() { @lookout = none }
  var watch = @inbox.start_watch(patterns), is_in_time = true, overflowed = false
  loop {
    invariant @inbox.taken == old @inbox.taken + watch.search.used and @inbox.unfinished is none
    invariant watch.search.patterns == patterns
    invariant overflowed == (keeps_output and watch.search.used.size > @max_held_size)
    invariant if keeps_output and not overflowed { watch.search.kept == watch.search.used }
    invariant if old @ending() is not none { @ending() == old @ending() }

    @inbox.feed(edit watch)
    if watch.search.winner is some(index) { return :matched(index, watch.search.captures()) }
    if keeps_output and watch.search.kept.size > @max_held_size { overflowed = true }
    if overflowed or not keeps_output { watch.forget_old_lines() }
    if not tasks.yield_now() { break }

    // An earlier wait may have left more than this one has time for.
    if @inbox.unread_size() > 0 {
      if Clock.monotonic() - until >= overtime { break }
      if @reader.reads_ahead() { @receive_without_waiting() }
    } else {
      if not is_in_time { @reader.stop_lingering() }
      if @ending() is not none or not is_in_time { break }
      is_in_time = @receive(until)
    }
  }

  if not patterns.is_empty() {
    var lookout = Lookout(watch.trackers)
    lookout.add(@inbox.unread())
    @lookout = lookout
  }

  unread_size = @inbox.unread_size()
  if keeps_output and not overflowed { @inbox.put_back(watch) }
  :missed(unread_size, overflowed)
}

// How close the phrases that were last missed have come, in all the output since the last match.
// It searches until that time or a signal, and then has the same overtime as a wait.
pub fn Session.final_miss(edit self, until: MonotonicTime) -> Miss {
  edit lookout = @lookout else return Miss {}
  while lookout.has_work() and Clock.monotonic() < until and tasks.yield_now() {
    lookout.compare_batch()
  }

  end = Clock.monotonic() + overtime
  while lookout.has_work() and Clock.monotonic() < end { lookout.compare_batch() }
  lookout.miss()
}

// Lets the time pass. The output is received meanwhile, or the command would block on it.
pub fn Session.idle(edit self, time: Duration) {
  claim @inbox.taken == old @inbox.taken
  claim if old @ending() is not none { @ending() == old @ending() }

  until = Clock.monotonic() + time
  @receive_all_output(until)
  if @ending() is not none { _ = tasks.sleep(max(until - Clock.monotonic(), 0s)) }
}

// Returns once all the output has been received, the time is up or the task is canceled.
fn Session.receive_all_output(edit self, until: MonotonicTime) {
  claim @inbox.taken == old @inbox.taken
  claim if old @ending() is not none { @ending() == old @ending() }

  while @ending() is none and tasks.yield_now() and @receive(until) {}
}

// Returns once the command's process has gone, the time is up or the task is canceled.
fn Session.receive_while_running(edit self, until: MonotonicTime) {
  claim @inbox.taken == old @inbox.taken
  claim if old @ending() is not none { @ending() == old @ending() }

  while not @holder.has_ended() and tasks.yield_now() and @receive(until) {}
}

// Receives just the output that's already there.
fn Session.receive_without_waiting(edit self) {
  if @ending() is none { _ = @receive(until: Clock.monotonic()) }
}

// Waits until there's output, the command ends or the time is up, and adds any output to the inbox
// as plain text. Returns false if the time is up, and by then has added all that came in time,
// unless the inbox is full. It returns early if it has used a quiet moment for the lookout.
fn Session.receive(edit self, until: MonotonicTime) -> Bool {
  require @ending() is none
  claim @inbox.taken == old @inbox.taken
  claim if old @inbox.unfinished is none { @inbox.unfinished is none }

  // The last call may have been canceled before it had shown everything.
  @transcript.flush_show(@reader.free_until(until))

  // The lookout only works while the command is quiet, so as not to slow it.
  patience = Patience { until, wakes_when_quiet: @lookout?.has_work() else false }
  reading = @reader.read(@holder, patience, has_room: @inbox.unread_size() < max_unread_size)

  text = @filter.clean(reading.raw)
  @inbox.add(text)
  @transcript.add_output(text)
  @transcript.flush_show(@reader.free_until(until))
  if edit @lookout is some(lookout) {
    lookout.add(text)
    if reading.wake is :quiet { lookout.compare_batch() }
  }

  reading.wake is not :deadline
}

// Keys for a command that has ended go nowhere, as a person's would, and the next wait reports the
// exit. Output is received meanwhile, or a command that echoes a long answer would block us both.
// `line` is where the script has the answer.
pub fn Session.type_keys(
  edit self,
  line: Int,
  keys: [u8],
  deadline: Duration,
  is_secret: Bool = false,
) {
  claim @inbox.taken == old @inbox.taken
  claim if old @ending() is not none { @ending() == old @ending() }

  // A secret is only written by `begin_answer` and `write_unechoed`, which look at the echo.
  claim if is_secret { Net.write never called }
  claim before Session.begin_answer(_, _, _, as_secret) { as_secret == is_secret }

  // It's the whole answer that's begun, and so noted.
  claim Session.write_answer.calls.size <= 1
  claim before Session.begin_answer(_, _, begun_keys, _) { begun_keys == keys }

  if is_secret {
    @wait_for_echo_off(Clock.monotonic() + deadline)
  } else if Exec.modes(@holder.terminal) is :ok(modes) and modes.has(:echo) {
    @idle(reaction_time)
  }

  // An answer that's taken at once never waits, so a run of them would leave the output unread.
  @receive_without_waiting()

  // This counts an exit that no wait has seen yet. A service could still read what's typed after
  // one.
  if @holder.has_ended() { return }
  if Exec.modes(@holder.terminal) is :ok(modes) {
    @line_size = line_size_after(@line_size, keys, modes) else fail TypingError.line_too_long
  }

  terminal = @holder.terminal
  is_finished = @write_answer(line, keys, is_secret, Clock.monotonic() + deadline)
  if not is_finished and not @holder.has_ended() {
    if is_secret and not is_echo_off(terminal) { fail TypingError.echo_stayed_on }
    fail TypingError.not_reading
  }

  if Exec.modes(terminal) is :ok(modes) and keys.has(modes.character(:susp)) { @holder.resume() }
}

// Returns false if the time is up or the task is canceled first.
fn Session.write_answer(
  edit self,
  line: Int,
  keys: [u8],
  is_secret: Bool,
  until: MonotonicTime,
) -> Bool {
  claim @inbox.taken == old @inbox.taken
  claim if old @ending() is not none { @ending() == old @ending() }

  // An answer is only begun if the command was still running at the last look.
  claim before Session.begin_answer(_, _, _, _) { last Holder.has_ended returned false }

  // An answer is only begun once, and no more of it is written until then.
  claim before Session.begin_answer(_, _, _, _) { not has_begun() }
  claim before write_unechoed(_, _) { has_begun() }
  claim before Net.write(_, _) { has_begun() }

  var first_size = 0
  loop {
    if tasks.is_canceled() { return false }
    if keys.is_empty() or @holder.has_ended() { return true }
    first_size = @begin_answer(line, keys, is_secret) else return true
    if first_size > 0 { break }
    if Clock.monotonic() >= until { return false }
    tasks.limit_waits(write_interval, () => @receive_while_running(until))
  }

  if first_size == keys.size { return true }

  terminal = @holder.terminal
  rest = keys[first_size..]
  (_, is_finished) = tasks.race(
    () => @receive_while_running(until),
    () => {
      if is_secret {
        write_unechoed(terminal, rest)
      } else {
        Net.write(terminal, rest) is :sent | :closed
      }
    },
  )

  is_finished
}

spec fn has_begun() -> Bool {
  any Session.begin_answer(_, _, _, _) returned some(count) { count > 0 }
}

// Writes an answer's first piece, as `write_piece` does, and logs its note if that typed anything.
fn Session.begin_answer(edit self, line: Int, keys: [u8], is_secret: Bool) -> Size? {
  claim before write_piece(_, _, as_secret) { as_secret == is_secret }
  claim write_piece returned result

  // There's one note, of the whole answer, just if the terminal took some of it.
  claim before RunLog.add_note(_, noted_line, noted_keys, _) {
    noted_line == line and noted_keys == (old @transcript).secrets.mask(keys)
  }

  claim RunLog.add_note.calls.size
    == Int(result is some(count) and count > 0 and (old @transcript).has_log())

  // The echo can't be read ahead of the note.
  claim never uses Net.read

  size = try write_piece(@holder.terminal, keys, is_secret)
  if size > 0 { @transcript.add_note(line, keys) }
  size
}

// It also returns if the command ends.
fn Session.wait_for_echo_off(edit self, until: MonotonicTime) {
  claim @inbox.taken == old @inbox.taken
  claim if old @ending() is not none { @ending() == old @ending() }

  terminal = @holder.terminal
  while not @holder.has_ended() and not is_echo_off(terminal) {
    if Clock.monotonic() >= until or tasks.is_canceled() { fail TypingError.echo_stayed_on }

    // Nothing says when a terminal's modes change.
    _ = tasks.race(
      () => @receive_while_running(until),
      () => {
        while tasks.sleep(reaction_time) is :woke and not is_echo_off(terminal) {}
      },
    )
  }
}

fn is_echo_off(terminal: net.ConnId) -> Bool {
  claim if result {
    any Exec.modes(_) returned :ok(modes) { not modes.has(:echo) }
  }

  Exec.modes(terminal) is :ok(modes) and not modes.has(:echo)
}

// Returns how many keys the terminal took without a wait, or none if it's closed.
fn write_piece(terminal: net.ConnId, keys: [u8], is_secret: Bool) -> Size? {
  claim before Net.write_some(_, _) { not is_secret or last is_echo_off(terminal) returned true }

  if is_secret and not is_echo_off(terminal) { return 0 }
  if Net.write_some(terminal, keys) is :sent(count) { count } else { none }
}

// A write that waited for room could go on after the echo had come back, so none of these waits.
// Returns false if it's canceled first.
fn write_unechoed(terminal: net.ConnId, keys: [u8]) -> Bool {
  claim before Net.write_some(_, _) { last is_echo_off(terminal) returned true }

  var rest = keys[..]
  while not tasks.is_canceled() {
    count = write_piece(terminal, rest, is_secret: true) else return true
    rest = rest[count..]
    if rest.is_empty() { return true }
    _ = tasks.sleep(write_interval)
  }

  false
}

// Returns none if the keys would make a line too long.
fn line_size_after(typed_size: Size, keys: [u8], modes: TerminalModes) -> Size? {
  if not modes.has(:icanon) { return 0 }

  var size = typed_size
  for key in keys {
    size = if empties_line(key, modes) { 0 } else { size + 1 }
    if size > max_line_size { return none }
  }

  size
}

// Whether the key hands the line to the command, or throws it away. A control that's off is 0.
fn empties_line(key: u8, modes: TerminalModes) -> Bool {
  controls: [exec.ControlCharacter] = [:eof, :eol, :kill]
  signals: [exec.ControlCharacter] = [:intr, :quit, :susp]
  match key {
    0 => false
    '\n' => true
    '\r' if modes.has(:icrnl) => true
    else => controls.any(control => modes.character(control) == key)
      or (modes.has(:isig) and signals.any(signal => modes.character(signal) == key))
  }
}

// Stops the command if it's still running, and shows the last of its output. Any log is ended with
// the `report` of a run that failed. Returns why the log couldn't be written, if it couldn't.
pub fn Session.close(take self, report: Str? = none) -> FsError? {
  // A report is made before this, without the output that's still to come.
  @transcript.mark_cut()
  if @holder.has_ended() { @leave() } else { stop(@holder, edit @filter, edit @transcript) }
  (take @transcript).finish(report)
}

// Takes the rest of an ended command's output, and leaves its services a terminal to write to.
fn Session.leave(edit self) {
  if @ending() is none {
    // After a signal, this gets just what's already there.
    @receive_without_waiting()
    @receive_all_output(Clock.monotonic() + linger.max_time)
  }

  if is_in_use(@holder.terminal) { as_cleanup(() => @holder.leave_sink()) }
}

fn is_in_use(terminal: net.ConnId) -> Bool {
  var raw = List<u8>()
  Net.read_some(terminal, edit raw, 1) is :ok(_)
}

// Asks the command and all that it started to exit, and kills what's left after the grace period.
fn stop(holder: Holder, edit filter: Filter, edit transcript: Transcript) {
  // What it prints as it cleans up has to be read, or it would block. Only a log gets that.
  transcript.stop_showing()
  _ = tasks.uncanceled(2 * grace_period, () => {
    tasks.race(
      () => read_last_output(holder.terminal, edit filter, edit transcript),
      () => holder.stop(),
    )
  })
}

// Reads until the task is canceled.
fn read_last_output(terminal: net.ConnId, edit filter: Filter, edit transcript: Transcript) {
  var raw = List<u8>()
  while not tasks.is_canceled() {
    read_once(terminal, edit raw)
    if transcript.has_log() { transcript.add_output(filter.clean(raw)) }
    raw.clear()
  }

  if transcript.has_log() {
    _ = drain(terminal, edit raw)
    transcript.add_output(filter.clean(raw))
  }
}
