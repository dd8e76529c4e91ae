import exec { FakeExec, FakeStreams, Script, Scripts }
import sim
import ./fake_command { prepare_command, set_echo }
import ./holder { this_program }
import ./typed_line { max_line_size }

with Exec, Scripts = FakeExec.new(), Net = FakeStreams.new()

fn start_reader(echoes: Bool = true) -> Session {
  Exec.register(this_program, Script { steps: [:read_to_end] })
  set_echo(echoes)
  Session.start("setup", [])
}

test "typed keys reach the command" {
  Exec.register(this_program, Script { steps: [:read_until("y\r"), :stdout("thanks")] })
  var session = Session.start("setup", [])
  session.type_keys(1, "y\r", 1s)
  expect receive_for(edit session, 1m) == "thanks"
}

// Runs of letters, which add up to sizes around the limit, and keys that empty the terminal's line.
table Keys  | byte: u8 | count: Size {
  letter    | 'a'      | 1
  half_line | 'a'      | 2047
  full_line | 'a'      | 4095
  enter     | '\r'     | 1
  line_feed | '\n'     | 1
  ctrl_c    | 0x03     | 1
  ctrl_d    | 0x04     | 1
  ctrl_u    | 0x15     | 1
}

test "an answer is refused just if Linux would drop some of it" (
  answers: List<List<Keys>>,
  is_raw: Bool,
) {
  var session = start_reader(), modes = exec.TerminalModes {}, typed = List<u8>()
  modes.set([:icanon], not is_raw)
  Exec.terminal = modes
  for answer in answers.first_items(6) {
    keys = answer.first_items(3).flat_map(run => List.filled(run.count, run.byte))
    if not is_raw and (typed + keys).contains("a".repeat(4096)) {
      expect session.type_keys(1, keys, 1s) fails :line_too_long
    } else {
      session.type_keys(1, keys, 1s)
      typed.extend(keys)
    }
  }

  expect Exec.stdin_of(0).bytes == typed
}

test "only a terminal that echoes delays an answer, and that doesn't use up its deadline" {
  (echoes, delay) = each((true, 50ms), (false, 0ms))
  var session = start_reader(echoes)
  start = Clock.monotonic()
  session.type_keys(1, "y", 1ms)
  expect Clock.monotonic() - start == delay and Exec.stdin_of(0) == "y"
}

test "nothing is typed if the run is interrupted during that delay" {
  var session = start_reader()
  expect tasks.limit_waits(10ms, () => session.type_keys(1, "y", 1s)) fails :not_reading
  expect Exec.stdin_of(0) == ""
}

test "an answer goes nowhere after an exit that no wait has seen yet, and isn't refused" {
  (size, is_secret) = (each(1, max_line_size + 1), each(false, true))
  Exec.register(this_program, Script {})
  set_echo(false)
  var session = Session.start("setup", [])
  session.type_keys(1, "a".repeat(size), 1s, is_secret)
  expect Exec.stdin_of(0) == ""
}

test "the output is received between answers, even if none of them has to wait" {
  is_secret = each(false, true)
  Exec.register(this_program, Script { steps: [:read_until("a"), :stdout("ok"), :read_to_end] })
  set_echo(false)
  var session = Session.start("setup", [])
  session.type_keys(1, "a", 1s, is_secret)
  _ = tasks.sleep(1s)
  session.type_keys(2, "b", 1s, is_secret)
  expect session.inbox.unread() == "ok" and Exec.stdin_of(0) == "ab"
}

test "a secret isn't typed if the echo can't be looked at" {
  var session = start_reader()
  Exec.terminal = none
  expect session.type_keys(1, "y", 1s, is_secret: true) fails :echo_stayed_on
  expect Exec.stdin_of(0) == ""
}

test "an interruption ends the wait for the echo" {
  var session = start_reader()
  start = Clock.monotonic()
  expect tasks.limit_waits(
    1s,
    () => session.type_keys(1, "y", 1h, is_secret: true),
  ) fails :echo_stayed_on
  expect Clock.monotonic() - start == 1s and Exec.stdin_of(0) == ""
}

test "a long answer is broken off at the exit, though a service goes on reading" {
  sim.set_max_delay(0ms)
  _writer = prepare_command(1s, [:sleep(1200ms), :read_until("!"), :sleep(1h)])
  var session = Session.start("setup", [])
  session.type_keys(1, "a".repeat(200_000) + "!", 1m)
  session.idle(1m)
  expect Exec.stdin_of(0).starts_with("a") and not Exec.stdin_of(0).contains("!")
}

test "a secret doesn't wait for the echo after the exit, and isn't typed" {
  sim.set_max_delay(0ms)
  _writer = prepare_command(1s, [:read_to_end])
  set_echo(true)
  var session = Session.start("setup", [])
  session.type_keys(1, "y", 1200ms, is_secret: true)
  expect Exec.stdin_of(0) == ""
}
