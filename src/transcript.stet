// Copies the command's output to --show, the log and a report's tail. All of it goes through the
// one blotter here first, so none of the three sees a secret. A report's quote and the text of a
// `print` or `fail` don't come this way, and are masked with `secrets` as they're made.
import system { FsError }
import ./error_stream { ErrorStream }
import ./mask { Blotter, Labeler, Secrets }
import ./run_log { RunLog }
import ./tail { Tail }

pub type Transcript {
  pub readonly secrets: Secrets,
  blotter: Blotter,
  show: Show?,
  log: RunLog?,
  tail: Tail = Tail(),

  // This is set once only the log gets new output. It's what the blotter was then holding back.
  show_end: List<u8>? = none,
}

type Show { stream: ErrorStream, labeler: Labeler = Labeler() }

fn Show.add(edit self, blotted: [u8]) { @stream.add(@labeler.add(blotted)) }

pub fn Transcript.new(secrets: Secrets, take show: ErrorStream?, take log: RunLog?) -> Transcript {
  Transcript { secrets, blotter: Blotter(secrets), show: show.map(stream => Show { stream }), log }
}

pub fn Transcript.has_log(self) -> Bool { @log is not none }

// Takes the next of the plain text. The log gets it at once, and --show at the next `flush_show`.
pub fn Transcript.add_output(edit self, text: [u8]) {
  blotted = @blotter.add(text)
  if edit @log is some(log) { log.add_output(blotted) }
  if @show_end is not none { return }

  @tail.add(blotted)
  if edit @show is some(show) { show.add(blotted) }
}

// Waits for the reader of --show until that time at most.
pub fn Transcript.flush_show(edit self, until: MonotonicTime) {
  if edit @show is some(show) { show.stream.flush(until) }
}

// Notes an answer in any log, after all the output so far. `line` is where the script has it.
pub fn Transcript.add_note(edit self, line: Int, keys: [u8]) {
  // Masking has to come before the log's quoting, which can change how a secret is spelled.
  if edit @log is some(log) { log.add_note(line, @secrets.mask(keys), @blotter.held_size) }
}

// The last of the output, masked as if it ended here.
pub fn Transcript.final_tail(self) -> Tail {
  var tail = copy @tail
  tail.add(@blotter.rest())
  tail
}

// Keeps later output from uncovering a secret's start that `final_tail` has masked.
pub fn Transcript.mark_cut(edit self) { @blotter.mark_cut() }

// Gives later output to the log alone.
pub fn Transcript.stop_showing(edit self) { @show_end = @blotter.rest() }

// Writes what was held back, and ends any log with the `report` of a run that failed. Returns why
// the log couldn't be written, if it couldn't.
pub fn Transcript.finish(take self, report: Str?) -> FsError? {
  rest = @blotter.rest()

  // The log comes first, so that the reader of --show can't hold it up.
  if edit @log is some(log) { log.add_output(rest) }
  log_failure = if take @log is some(log) { log.finish(report) } else { none }

  if edit @show is some(show) { show.add(@show_end else rest) }
  if take @show is some(show) { show.stream.finish() }
  log_failure
}
