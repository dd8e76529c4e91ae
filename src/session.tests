import exec { FakeExec, FakeStreams, Script, Scripts }
import sim
import ./fake_command { prepare_command }
import ./holder { this_program }
import ./samples { starred }

with Exec, Scripts = FakeExec.new(), Net = FakeStreams.new()

// Returns all the output so far.
fn receive_for(edit session: Session, time: Duration) -> Text {
  _ = session.wait_for([], Clock.monotonic() + time, keeps_output: true)
  watch = session.inbox.start_watch([])
  watch.search.kept.utf8_lossy()
}

test "output comes as plain text, and all of it before the exit" {
  Exec.register(this_program, Script {
    code: 3,
    steps: [:stdout("a\r"), :sleep(1s), :stdout("\nb\r\n")],
  })

  var session = Session.start("setup", ["-v"])
  expect receive_for(edit session, 1m) == "a\nb\n" and session.ending() == :exited(3)
  expect Exec.calls == [[this_program, "setup", "-v"]]
}

test "a silent command is given up on in time, and stopped" {
  Exec.register(this_program, Script { steps: [:sleep(1h)], ignores_signals: true })
  var session = Session.start("setup", [])
  start = Clock.monotonic()
  expect receive_for(edit session, 5s) == "" and session.ending() is none
  expect Clock.monotonic() - start == 5s
  _ = session.close()
  expect Exec.signals.first() == :term and Exec.signals.has(:kill)
}

test "a wait whose time is up still searches all that has come" {
  Exec.register(this_program, Script { steps: [:stdout("1\n2\nEND"), :sleep(1h)] })
  var session = Session.start("setup", [])
  until = Clock.monotonic() + 1s
  _ = tasks.sleep(2s)
  expect session.wait_for([starred("END")], until, each(false, true)) is :matched(0, _)
}

test "what comes after the exit is read in time, however far behind the search is" {
  sim.set_max_delay(0ms)
  backlog = "x".repeat(max_unread_size)
  late: List<exec.ScriptStep> = [:stdout("y".repeat(100_000)), :sleep(400ms), :stdout("END")]
  _writer = prepare_command(1s, [:stdout(backlog), :sleep(1200ms)] + late + [:sleep(1h)])
  var session = Session.start("setup", [])
  session.idle(1m)
  expect session.ending() == :exited(0) and session.inbox.unread().ends_with("yEND")
}

test "services get a sink and no signal, even if no wait has seen the exit" {
  _writer = prepare_command(1s, [:sleep(1h)])
  session = Session.start("setup", [])
  _ = tasks.sleep(2s)
  _ = session.close("report")
  expect Exec.signals.is_empty() and Exec.start_settings.last()?.argv0 == "parley: sink"
}
