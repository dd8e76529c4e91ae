// Ends a session, by stopping the command or by leaving what it started to live on.
part of session

// Stops the command if it's still running, and shows the last of its output. Any log is ended with
// the `report` of a run that failed. Returns why the log couldn't be written, if it couldn't.
pub fn Session.close(take self, report: Str? = none) -> FsError? {
  // A report is made before this, without the output that's still to come.
  @transcript.mark_cut()
  if @holder.has_ended() { @leave() } else { stop(@holder, edit @filter, edit @transcript) }
  (take @transcript).finish(report)
}

// Takes the rest of an ended command's output, and leaves its services a terminal to write to.
fn Session.leave(edit self) {
  if @ending() is none {
    // After a signal, this gets just what's already there.
    @receive_without_waiting()
    @receive_all_output(Clock.monotonic() + linger.max_time)
  }

  if is_in_use(@holder.terminal) { as_cleanup(() => @holder.leave_sink()) }
}

fn is_in_use(terminal: net.ConnId) -> Bool {
  var raw = List<u8>()
  Net.read_some(terminal, edit raw, 1) is :ok(_)
}

// Asks the command and all that it started to exit, and kills what's left after the grace period.
fn stop(holder: Holder, edit filter: Filter, edit transcript: Transcript) {
  // What it prints as it cleans up has to be read, or it would block. Only a log gets that.
  transcript.stop_showing()
  _ = tasks.uncanceled(2 * grace_period, () => {
    tasks.race(
      () => read_last_output(holder.terminal, edit filter, edit transcript),
      () => holder.stop(),
    )
  })
}

// Reads until the task is canceled.
fn read_last_output(terminal: net.ConnId, edit filter: Filter, edit transcript: Transcript) {
  var raw = List<u8>()
  while not tasks.is_canceled() {
    read_once(terminal, edit raw)
    if transcript.has_log() { transcript.add_output(filter.clean(raw)) }
    raw.clear()
  }

  if transcript.has_log() {
    _ = drain(terminal, edit raw)
    transcript.add_output(filter.clean(raw))
  }
}
