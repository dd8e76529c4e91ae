import exec { FakeExec, FakeStreams, Script, Scripts }

with Exec, Scripts = FakeExec.new(), Net = FakeStreams.new()

// Returns all the output so far.
fn receive_for(edit session: Session, time: Duration) -> Text {
  _ = session.wait_for([], Clock.monotonic() + time, keeps_output: true)
  watch = session.inbox.start_watch([])
  watch.search.kept.utf8_lossy()
}

test "output comes as plain text, and all of it before the exit" {
  Exec.register("setup", Script {
    code: 3,
    steps: [:stdout("a\r"), :sleep(1s), :stdout("\nb\r\n")],
  })

  var session = Session.start("setup", ["-v"])
  expect receive_for(edit session, 1m) == "a\nb\n" and session.ending == :exited(3)
  expect Exec.calls == [["setup", "-v"]]
}

test "typed keys reach the command" {
  Exec.register("setup", Script { steps: [:read_until("y\r"), :stdout("thanks")] })
  var session = Session.start("setup", [])
  session.type_keys("y\r", Clock.monotonic() + 1s)
  expect receive_for(edit session, 1m) == "thanks"
}

test "a silent command is given up on in time, and stopped" {
  Exec.register("setup", Script { steps: [:sleep(1h)], ignores_signals: true })
  var session = Session.start("setup", [])
  start = Clock.monotonic()
  expect receive_for(edit session, 5s) == "" and session.ending is none
  expect Clock.monotonic() - start == 5s
  session.close()
  expect Exec.signals.first() == :term and Exec.signals.has(:kill)
}
