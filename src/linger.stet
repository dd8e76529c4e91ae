// Says how long the terminal is still read after the command's exit. A `tee` may have yet to pass
// on the last of the output, and can't be told from a service that will never close the terminal.
import ./holder { Ending }

pub const max_time = 2s
const max_quiet_time = 500ms

// This is more than a terminal and a few pipes hold.
const read_ahead_size = 256 << 10

pub type Linger {
  pub readonly ending: Ending,
  exit_time: MonotonicTime,
  quiet_since: MonotonicTime,

  // How much has been read since the exit.
  size: Int = 0,
}

pub fn Linger.new(ending: Ending, now: MonotonicTime) -> Linger {
  Linger { ending, exit_time: now, quiet_since: now }
}

pub fn Linger.count_output(edit self, size: Size, now: MonotonicTime) {
  if size > 0 { @quiet_since = now }
  @size += size
}

// When the reading is over, whatever comes.
pub fn Linger.limit(self) -> MonotonicTime { @exit_time + max_time }

// When it's over if nothing more comes.
pub fn Linger.end(self) -> MonotonicTime { min(@quiet_since + max_quiet_time, @limit()) }

// What was on its way at the exit is read even if parley is behind, or the time would run out while
// a `tee` was blocked. Anything more has to wait its turn, so that a flood doesn't pile up.
pub fn Linger.reads_ahead(self) -> Bool { @size < read_ahead_size }
