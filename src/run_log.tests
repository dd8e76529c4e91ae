import system { FakeDisk }

with Fs, Disk, FileInfo, FileControl = FakeDisk.new()

test "a log that can't be read still starts its notes on fresh lines" {
  var log = RunLog.open("log")
  log.reader = none
  log.add_note(1, "a")
  log.add_output("b")
  log.add_note(2, "c")
  expect io.read_text("log") == "[line 1 typed \"a\"]\nb\n[line 2 typed \"c\"]\n"
}

test "a write that only fails as the file is closed is reported" {
  log = RunLog.open("log")
  Disk.close.answer_next(:failed(:full))
  expect log.finish(none) == :full
}
