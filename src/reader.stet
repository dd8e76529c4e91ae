// Reads the command's terminal, and follows the command to its end. That takes two steps. Once its
// process has gone, as `Holder.has_ended` says, nothing more is typed. But the terminal is still
// read for a while, and only after that is there an `ending` for a wait to see.
import net
import tasks
import ./holder { Ending, Holder }
import ./linger { Linger }

const read_size = 65_536

// This is more than a terminal can hold, so it only stops a drain that a writer keeps refilling.
const max_drain_size = 1 << 20

// The command counts as quiet when it has printed nothing for this long.
const quiet_time = 1ms

const reopen_interval = 20ms

// The reading `is_overdue` if it took all the time that it may after an exit.
type Stage = running | lingering(Linger) | ended(ending: Ending, is_overdue: Bool)

pub type Reader { stage: Stage = :running }

// How long a read may wait for output.
pub data Patience { until: MonotonicTime, wakes_when_quiet: Bool }

// Why a read stopped waiting. An `event` is output, the exit, a closed terminal or a cancel.
pub type Wake = event | quiet | deadline

pub data Reading { raw: List<u8>, wake: Wake }

fn Patience.end(self) -> MonotonicTime {
  if @wakes_when_quiet { min(@until, Clock.monotonic() + quiet_time) } else { @until }
}

fn Patience.wake(self, raw: [u8], now: MonotonicTime) -> Wake {
  if now >= @until {
    :deadline
  } else if @wakes_when_quiet and raw.is_empty() {
    :quiet
  } else {
    :event
  }
}

pub fn Reader.new() -> Reader { Reader {} }

// Once there is one, all the output that counts as the command's has been read.
pub fn Reader.ending(self) -> Ending? {
  if @stage is :ended(ending, _) { ending } else { none }
}

// Whether the terminal has to be read now, however far behind the caller is.
pub fn Reader.reads_ahead(self) -> Bool { @stage is :lingering(linger) and linger.reads_ahead() }

// How long the caller may wait for something else before it goes on, if its own deadline is
// `until`. That mustn't lose the output after an exit, or let a service delay the run any longer.
pub fn Reader.free_until(self, until: MonotonicTime) -> MonotonicTime {
  match @stage {
    :running | :ended(_, false) => until
    :lingering(linger) if not linger.reads_ahead() => min(until, linger.limit())
    :lingering(_) | :ended(_, true) => Clock.monotonic()
  }
}

// Gives an exit that has been noticed its `ending` now.
pub fn Reader.stop_lingering(edit self) {
  if @stage is :lingering(linger) { @stage = :ended(linger.ending, false) }
}

// Waits for output or the exit. At the deadline it returns all that came in time. If the caller has
// no room for more, the output is left in the terminal, unless it has to be read ahead.
pub fn Reader.read(edit self, holder: Holder, patience: Patience, has_room: Bool) -> Reading {
  match @stage {
    :running => {
      // On a busy machine, the quiet time may be over before the wait has even looked for the exit.
      wakes_when_quiet = patience.wakes_when_quiet and not holder.has_ended()
      @read_before_exit(holder, Patience { ..patience, wakes_when_quiet }, has_room)
    }
    :lingering(linger) =>
      @read_after_exit(linger, holder.terminal, patience, has_room or linger.reads_ahead())
    :ended(_, _) => panic("nothing is read after the ending")
  }
}

fn Reader.read_before_exit(
  edit self,
  holder: Holder,
  patience: Patience,
  has_room: Bool,
) -> Reading {
  // The exit is watched by itself, since a daemon can keep the terminal open long after it.
  var raw = List<u8>()
  ending = tasks.limit_waits(time_until(patience.end()), () => {
    if not has_room { return holder.wait_for_end() }
    tasks.race(() => read_once(holder.terminal, edit raw), () => holder.wait_for_end()).1
  })

  now = Clock.monotonic()
  wake = patience.wake(raw, now)
  if ending is some(how) {
    is_closed = drain(holder.terminal, edit raw)
    @stage = stage_after_read(Linger(how, now), raw.size, is_closed, now)
  } else if has_room and wake is not :event {
    _ = drain(holder.terminal, edit raw)
  }

  Reading { raw, wake }
}

fn Reader.read_after_exit(
  edit self,
  linger: Linger,
  terminal: net.ConnId,
  patience: Patience,
  has_room: Bool,
) -> Reading {
  var raw = List<u8>(), is_closed = false
  time_left = time_until(min(patience.end(), linger.end()))
  if has_room {
    is_closed = tasks.limit_waits(time_left, () => read_or_find_closed(terminal, edit raw))
  } else {
    _ = tasks.sleep(time_left)
  }

  // The terminal is looked at once more before it's given up on.
  now = Clock.monotonic()
  wake = patience.wake(raw, now)
  if now >= linger.end() or (has_room and wake is not :event) {
    is_closed = drain(terminal, edit raw)
  }

  @stage = stage_after_read(linger, raw.size, is_closed, now)
  Reading { raw, wake }
}

fn stage_after_read(earlier: Linger, size: Size, is_closed: Bool, now: MonotonicTime) -> Stage {
  var linger = earlier
  linger.count_output(size, now)
  if not is_closed and now < linger.end() { return :lingering(linger) }
  :ended(linger.ending, now >= linger.limit())
}

fn time_until(end: MonotonicTime) -> Duration { max(end - Clock.monotonic(), 0s) }

// Waits for one read. Returns true if nothing has the terminal open.
fn read_or_find_closed(terminal: net.ConnId, edit raw: List<u8>) -> Bool {
  Net.read(terminal, edit raw, read_size) is :closed | :malformed
}

// A terminal reads as closed while nobody has it open, but the command may open /dev/tty again.
pub fn read_once(terminal: net.ConnId, edit raw: List<u8>) {
  if read_or_find_closed(terminal, edit raw) { _ = tasks.sleep(reopen_interval) }
}

// Reads what's already there. Returns true if nothing has the terminal open.
pub fn drain(terminal: net.ConnId, edit raw: List<u8>) -> Bool {
  while raw.size < max_drain_size {
    :ok(count) = Net.read_some(terminal, edit raw, read_size) else return true
    if count == 0 { break }
  }

  false
}
