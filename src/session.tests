import exec { FakeExec, FakeStreams, Script, Scripts }

with Exec, Scripts = FakeExec.new(), Net = FakeStreams.new()

fn receive_for(edit session: Session, time: Duration) -> Text {
  var unread = List<u8>()
  until = Clock.monotonic() + time
  while session.ending is none and session.receive(edit unread, until) {}
  unread.utf8_lossy()
}

test "output comes as plain text, and all of it before the exit" {
  Exec.register("setup", Script {
    code: 3,
    steps: [:stdout("a\r"), :sleep(1s), :stdout("\nb\r\n")],
  })

  var session = Session.start("setup", ["-v"])
  expect receive_for(edit session, 1m) == "a\nb\n" and session.ending == :exited(3)
  expect Exec.calls == [["setup", "-v"]]
}

test "typed keys reach the command" {
  Exec.register("setup", Script { steps: [:read_until("y\r"), :stdout("thanks")] })
  var session = Session.start("setup", []), unread = List<u8>()
  session.type_keys("y\r", edit unread, Clock.monotonic() + 1s)
  expect unread.utf8_lossy() + receive_for(edit session, 1m) == "thanks"
}

test "a silent command is given up on in time, and stopped" {
  Exec.register("setup", Script { steps: [:sleep(1h)], ignores_signals: true })
  var session = Session.start("setup", [])
  start = Clock.monotonic()
  expect receive_for(edit session, 5s) == "" and session.ending is none
  expect Clock.monotonic() - start == 5s
  session.stop()
  expect Exec.signals.first() == :term and Exec.signals.has(:kill)
}
