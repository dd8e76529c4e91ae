import clock { FakeClock }
import exec { FakeExec, FakeStreams, ScriptStep, Scripts }
import sim
import ./fake_command { set_echo }
import ./holder { this_program }
import ./near_miss
import ./samples { source_of }

with Exec, Scripts = FakeExec.new(), Net = FakeStreams.new()

// Plays the lines against a command that takes these steps.
fn run(lines: Str, steps: [ScriptStep], code: Int = 0) {
  Exec.register_once(this_program, exec.Script { steps, code })
  var session = Session.start("setup", [])
  _ = play(check.load(source_of(lines)), Map(), edit session)
}

fn typed() -> Text { Exec.stdin_of(Exec.calls.size - 1) }

test "answers prompts with captured values, at any split" {
  output = "\u{1b}[1mFolder\u{1b}[0m [/opt]:\r\n> "
  split = each(0..=output.size)
  run(`wait for "Folder [{?folder}]:\n> "; type "{folder}"; send "/app"; done`, [
    :stdout(output[..split]),
    :sleep(1s),
    :stdout(output[split..]),
    :read_until("\r"),
  ])
  expect typed() == "/opt/app\r"
}

const pager = `top:; wait; on "More?"; on exit 0 done; send "y"; retry top 3 times`

test "each prompt is answered once, even if they come together" {
  run(pager, [:stdout("More? More? More"), :read_until("y\ry\r"), :sleep(1s)])
  expect typed() == "y\ry\r"
}

test "a retry goes back as often as it says, and no more" {
  expect run(pager, [:stdout("More?".repeat(9)), :read_to_end]) fails Failure {
    reason: :out_of_retries(_),
    line: 6,
    section: some("top"),
    ..,
  }

  expect typed() == "y\r".repeat(4)

  run(`top:; send "a"; retry top 2 times else goto end; end:; send "b"; done`, [:read_until("b\r")])
  expect typed() == "a\ra\ra\rb\r"
}

test "a script can branch on a value" {
  (version, keys) = each(("1", "old\r"), ("10", "new\r"))
  run(`wait for "v{?v}\n"; if v is "1" goto old; send "new"; done; old:; send "old"; done`, [
    :stdout("v{version}\n"),
    :read_until("\r"),
  ])
  expect typed() == keys
}

test "output that keeps coming doesn't extend a deadline" {
  sim.set_max_delay(0ms)
  var steps = List<ScriptStep>()
  for _ in 0..100 { steps.append([:stdout("working\n"), :sleep(300ms)]) }
  start = Clock.monotonic()
  expect run(`wait 2s for "Name:"; done`, steps) fails Failure {
    reason: :timed_out(_),
    line: 1,
    ..,
  }

  expect Clock.monotonic() - start == 2s
}

test "a wait that times out leaves the output for the next" {
  run(
    `wait 1s; on "never"; on timeout; wait for "id {?id}\n"; wait for "Name:"; send "{id}"; done`,
    [:stdout("id 7\nother\nNa"), :sleep(5s), :stdout("me:"), :read_until("\r")],
  )
  expect typed() == "7\r"
}

test "a wait holds no output for later if its timeout ends the script" {
  action = each("done", `fail "too slow"`)
  script = check.load("wait 1s\non \"never\" done\non timeout {action}")
  Exec.register_once(this_program, exec.Script { steps: [flood(), :sleep(1h)] })
  var session = Session.start("setup", [])
  tasks.limit_waits(500ms, () => {
    _ = play(script, Map(), edit session) catch _ {}
  })

  expect (session.inbox.unfinished?.search.kept.size else 0) == 0
}

test "a phrase beats the exit that follows it" {
  expect run(`wait; on exit done; on "error: {?e}\n" fail "{e}"`, [
    :stdout("error: disk\n"),
  ]) fails Failure { reason: :gave_up("disk"), line: 3, .. }
}

test "done needs an exit with 0, unless the script has accepted another" {
  expect run("done", [], code: 3) fails Failure { reason: :ended(:exited(3)), .. }
  expect run("done", [:sleep(1h)]) fails Failure { reason: :still_running(_), .. }
  expect run("wait for exit 2; done", [], code: 3) fails Failure { reason: :ended(:exited(3)), .. }
  expect run(`wait for "a"; done`, []) fails Failure { reason: :ended(:exited(0)), line: 1, .. }
  run("wait for exit 3; done", [], code: 3)
  run("wait for exit; done", [], code: 3)
}

test "a capture can straddle the tries of one wait" {
  steps: List<ScriptStep> = [:stdout("id 1"), :sleep(2500ms), :stdout("2\n"), :read_until("\r")]
  run(`top:; wait 1s; on "id {?id}\n"; on timeout retry top 5 times; send "{id}"; done`, steps)
  expect typed() == "12\r"
}

// With this phrase, a wait reads the flood in about 40 batches. These tests' clock moves on each
// time that it's read, as a real one does while the search works.
const slow_case: Text = "on \"{"z".repeat(10_000)}\" done"

fn after_a_flood(cases: Str) -> Text {
  "wait 1m; on \"never\" done; on timeout; wait 1s; {slow_case}; {cases}"
}

fn flood() -> ScriptStep { :stdout("id 7\n" + "working\n".repeat(500) + "Name:") }

test "a deadline holds while a wait reads what an earlier one left"
    with Clock = FakeClock { step: 100 } {
  start = Clock.monotonic()
  expect run(after_a_flood("on exit done"), [flood(), :sleep(1h)]) fails Failure {
    reason: :timed_out(_),
    line: 4,
    ..,
  }

  expect Clock.monotonic() - start < 63s
}

test "what a wait had no time for is left for the next, after what it did read"
    with Clock = FakeClock { step: 100 } {
  lines = `on timeout; wait for "id {?id}\n"; wait for "Name:"; send "{id}"; done`
  run(after_a_flood(lines), [flood(), :read_until("\r")])
  expect typed() == "7\r"
}

test "the exit doesn't beat a phrase that there was no time to find"
    with Clock = FakeClock { step: 100 } {
  cases = `on "Name:" fail "found"; on exit done; on timeout retry top 99 times`
  script = check.load(source_of("top:; wait 1s; {slow_case}; {cases}"))
  Exec.register_once(this_program, exec.Script { steps: [flood()] })
  var session = Session.start("setup", [])

  // This has the exit noticed before any of the output is searched.
  _ = session.wait_for([], Clock.monotonic() + 1m, keeps_output: true)
  expect play(script, Map(), edit session) fails Failure { reason: :gave_up("found"), .. }
}

test "a report compares what came after a timeout for as long as the last wait had"
    with Clock = FakeClock { step: 100 } {
  (deadline, has_time) = each(("1m", true), ("8s", false))
  lines = "wait 1s; {slow_case}; on \"Name:\"; on timeout; wait {deadline} for exit 0; done"
  run(lines, [:sleep(3s), :stdout("x".repeat(4000)), flood()], code: 1) catch Failure(failure) {
    expect failure.reason is :ended(_) and (failure.missed.closeness.unread_size == 0) == has_time
    expect (near_miss.first_whole(failure.missed.closeness.trackers) == 1) == has_time
    return
  }

  panic("the run succeeded")
}

test "what's printed just before the exit is found, even if a pause has filled the inbox" {
  steps: List<ScriptStep> = [:stdout("x".repeat(16 << 20)), :sleep(1m), :stdout("END")]
  run(`pause 1h; wait 1h for "END"; done`, steps)
}

test "a long wait doesn't give up early" {
  run(`wait 1h30m for "END"; done`, [:sleep(89m), :stdout("END")])
}

test "a wait lasts just as long as its deadline, whatever its size" {
  sim.set_max_delay(0ms)
  seconds = 7.pow(each(0..9))
  lines = each(
    "wait {seconds}s for \"END\"; done",
    "wait {seconds}s; on exit done; on timeout; fail \"late\"",
    "deadline {seconds}s; wait for \"END\"; done",
    "deadline {seconds}s; done",
  )
  start = Clock.monotonic()
  expect run(lines, [:read_to_end]) fails Failure { .. }
  expect Clock.monotonic() - start == 1s * seconds
}

// Plays the lines with the secret pw. The echo is on until `delay` has passed. Returns what had
// been typed by then.
fn run_with_echo_for(delay: Duration, lines: Str, steps: [ScriptStep]) -> Text {
  sim.set_max_delay(0ms)
  set_echo(true)
  Exec.register_once(this_program, exec.Script { steps })
  script = check.load(source_of("secret pw; deadline 10s; {lines}"))
  values: Values = Map.of_pairs([("pw", copy "hunter2".bytes)])
  var session = Session.start("setup", []), failure: Failure? = none
  (_, echoed) = tasks.all(
    () => {
      _ = play(script, values, edit session) catch e { failure = e }
    },
    () => {
      _ = tasks.sleep(delay)
      set_echo(false)
      typed()
    },
  )

  if failure is some(e) { fail e }
  echoed
}

test "a password isn't typed before the command can turn the echo off" {
  way_there = each(
    `wait for "Password: "`,
    `top:; wait 1s; on "Password: "; on timeout retry top 9 times`,
    `pause 5s; wait for "Password: "`,
    "pause 5s",
    "wait 5s for timeout",
  )
  answer = each(`send "secret"`, `type "secret"`, `type "se"; send "cret"`)

  // This is like `printf "Password: "; stty -echo`, with a moment between the two.
  steps: List<ScriptStep> = [:sleep(5s), :stdout("Password: "), :read_until("secret")]
  expect run_with_echo_for(5s + each(2ms, 49ms), "{way_there}; {answer}; done", steps) == ""
  expect typed().contains("secret")
}

test "none of an answer with a secret is typed until the echo is off" {
  answer = each(`send "ann:{pw}"`, `type "ann:{pw}\r"`)
  delay = each(1ms, 100ms, 9999ms)
  expect run_with_echo_for(delay, "{answer}; done", [:read_until("\r")]) == ""
  expect typed() == "ann:hunter2\r"
}

test "other answers don't wait for the echo" {
  answer = each(`send visible "{pw}"`, `type visible "{pw}\r"`, `send "hunter2"`)
  expect run_with_echo_for(1s, "{answer}; done", [:read_until("\r")]) == "hunter2\r"
}

test "a run fails if the echo stays on past the deadline" {
  expect run_with_echo_for(10_001ms, `send "ann:{pw}"; done`, [:read_to_end]) fails Failure {
    reason: :echo_stayed_on(_),
    line: 3,
    ..,
  }

  expect typed() == ""
}

test "a secret goes nowhere if the command exits first, and the output is kept" {
  steps: List<ScriptStep> = [:sleep(1s), :stdout("bye"), :sleep(1s)]
  _ = run_with_echo_for(1m, `send "{pw}"; wait for "bye"; done`, steps)
  expect typed() == ""
}
