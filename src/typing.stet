// Types an answer at the command's terminal, and a secret only while the echo is off.
part of session

pub type TypingError = not_reading | line_too_long | echo_stayed_on

// Many commands print a prompt first, and only then turn the echo off or flush their input.
const reaction_time = 50ms

const write_interval = 1ms

// Keys for a command that has ended go nowhere, as a person's would, and the next wait reports the
// exit. Output is received meanwhile, or a command that echoes a long answer would block us both.
// `line` is where the script has the answer.
pub fn Session.type_keys(
  edit self,
  line: Int,
  keys: [u8],
  deadline: Duration,
  is_secret: Bool = false,
) {
  claim @inbox.taken == old @inbox.taken
  claim if old @ending() is not none { @ending() == old @ending() }

  // A secret is only written by `begin_answer` and `write_unechoed`, which look at the echo.
  claim if is_secret { Net.write never called }
  claim before Session.begin_answer(_, _, _, as_secret) { as_secret == is_secret }

  // It's the whole answer that's begun, and so noted.
  claim Session.write_answer.calls.size <= 1
  claim before Session.begin_answer(_, _, begun_keys, _) { begun_keys == keys }

  if is_secret {
    @wait_for_echo_off(Clock.monotonic() + deadline)
  } else if Exec.modes(@holder.terminal) is :ok(modes) and modes.has(:echo) {
    @idle(reaction_time)
  }

  // An answer that's taken at once never waits, so a run of them would leave the output unread.
  @receive_without_waiting()

  // Even an exit that no wait has seen counts, since a service could read what's typed after it.
  if @holder.has_ended() { return }
  if Exec.modes(@holder.terminal) is :ok(modes) {
    if not @typed_line.add(keys, modes) { fail TypingError.line_too_long }
  }

  terminal = @holder.terminal
  is_finished = @write_answer(line, keys, is_secret, Clock.monotonic() + deadline)
  if not is_finished and not @holder.has_ended() {
    if is_secret and not is_echo_off(terminal) { fail TypingError.echo_stayed_on }
    fail TypingError.not_reading
  }

  if Exec.modes(terminal) is :ok(modes) and keys.has(modes.character(:susp)) { @holder.resume() }
}

// Returns false if the time is up or the task is canceled first.
fn Session.write_answer(
  edit self,
  line: Int,
  keys: [u8],
  is_secret: Bool,
  until: MonotonicTime,
) -> Bool {
  claim @inbox.taken == old @inbox.taken
  claim if old @ending() is not none { @ending() == old @ending() }

  // An answer is only begun if the command was still running at the last look.
  claim before Session.begin_answer(_, _, _, _) { last Holder.has_ended returned false }

  // An answer is only begun once, and no more of it is written until then.
  claim before Session.begin_answer(_, _, _, _) { not has_begun() }
  claim before write_unechoed(_, _) { has_begun() }
  claim before Net.write(_, _) { has_begun() }

  var first_size = 0
  loop {
    if tasks.is_canceled() { return false }
    if keys.is_empty() or @holder.has_ended() { return true }
    first_size = @begin_answer(line, keys, is_secret) else return true
    if first_size > 0 { break }
    if Clock.monotonic() >= until { return false }
    tasks.limit_waits(write_interval, () => @receive_while_running(until))
  }

  if first_size == keys.size { return true }

  terminal = @holder.terminal
  rest = keys[first_size..]
  (_, is_finished) = tasks.race(
    () => @receive_while_running(until),
    () => {
      if is_secret {
        write_unechoed(terminal, rest)
      } else {
        Net.write(terminal, rest) is :sent | :closed
      }
    },
  )

  is_finished
}

spec fn has_begun() -> Bool {
  any Session.begin_answer(_, _, _, _) returned some(count) { count > 0 }
}

// Writes an answer's first piece, as `write_piece` does, and logs its note if that typed anything.
fn Session.begin_answer(edit self, line: Int, keys: [u8], is_secret: Bool) -> Size? {
  claim before write_piece(_, _, as_secret) { as_secret == is_secret }
  claim write_piece returned result

  // There's one note, of the whole answer, just if the terminal took some of it.
  claim before RunLog.add_note(_, noted_line, noted_keys, _) {
    noted_line == line and noted_keys == (old @transcript).secrets.mask(keys)
  }

  claim RunLog.add_note.calls.size
    == Int(result is some(count) and count > 0 and (old @transcript).has_log())

  // The echo can't be read ahead of the note.
  claim never uses Net.read

  size = try write_piece(@holder.terminal, keys, is_secret)
  if size > 0 { @transcript.add_note(line, keys) }
  size
}

// It also returns if the command ends.
fn Session.wait_for_echo_off(edit self, until: MonotonicTime) {
  claim @inbox.taken == old @inbox.taken
  claim if old @ending() is not none { @ending() == old @ending() }

  terminal = @holder.terminal
  while not @holder.has_ended() and not is_echo_off(terminal) {
    if Clock.monotonic() >= until or tasks.is_canceled() { fail TypingError.echo_stayed_on }

    // Nothing says when a terminal's modes change.
    _ = tasks.race(
      () => @receive_while_running(until),
      () => {
        while tasks.sleep(reaction_time) is :woke and not is_echo_off(terminal) {}
      },
    )
  }
}

fn is_echo_off(terminal: net.ConnId) -> Bool {
  claim if result {
    any Exec.modes(_) returned :ok(modes) { not modes.has(:echo) }
  }

  Exec.modes(terminal) is :ok(modes) and not modes.has(:echo)
}

// Returns how many keys the terminal took without a wait, or none if it's closed.
fn write_piece(terminal: net.ConnId, keys: [u8], is_secret: Bool) -> Size? {
  claim before Net.write_some(_, _) { not is_secret or last is_echo_off(terminal) returned true }

  if is_secret and not is_echo_off(terminal) { return 0 }
  if Net.write_some(terminal, keys) is :sent(count) { count } else { none }
}

// A write that waited for room could go on after the echo had come back, so none of these waits.
// Returns false if it's canceled first.
fn write_unechoed(terminal: net.ConnId, keys: [u8]) -> Bool {
  claim before Net.write_some(_, _) { last is_echo_off(terminal) returned true }

  var rest = keys[..]
  while not tasks.is_canceled() {
    count = write_piece(terminal, rest, is_secret: true) else return true
    rest = rest[count..]
    if rest.is_empty() { return true }
    _ = tasks.sleep(write_interval)
  }

  false
}
