// Tests the logs of whole runs.
import exec { Script }
import tasks
import server/scenarios { CommandResult, run_command, start_command }
import ./holder { this_program }
import ./main { Run, greeting, logged, registration, run_once, with_script }

with scenarios

test "a log gets the plain text and [done], which starts on a fresh line" {
  (earlier, output, expected) = each(
    ("", "\u{1b}[1ma\r\n", "a\n[done]\n"),
    ("", "", "[done]\n"),
    ("old\n", "a", "old\na\n[done]\n"),
    ("old\n", "", "old\n[done]\n"),
    ("old", "", "old\n[done]\n"),
    ("old", "a\r\n", "olda\n[done]\n"),
  )
  with_script("done", () => {
    if earlier != "" { scenarios.write_file("log", earlier) }
    Exec.register(this_program, Script { steps: [:stdout(output)] })
    expect run_command("run s --log log setup") == CommandResult {} and logged() == expected
  })
}

test "a failed run's log ends with the report, as standard error gets it" {
  (output, show) = (each("Reedy", "Reedy\r\n"), each("", "--show"))
  with_script("wait\non \"Ready\" done\non exit fail \"no\\e[2J\"", () => {
    Exec.register(this_program, Script { steps: [:stdout(output)] })
    expect run_command("run s {show} --log log setup") == run_command("run s {show} setup")
    expect logged() == "Reedy\n" + run_command("run s setup").stderr
  })
}

test "a log is written as the run goes, and gets an interrupted run's report" {
  output = each("", "unpacking")
  with_script("done", () => {
    scenarios.write_file("log", "old")
    Exec.register(this_program, Script { steps: [:stdout(output), :sleep(1h)] })
    process = start_command("run s --log log setup")
    _ = tasks.sleep(1s)
    expect logged() == "old{output}"
    process.signal(:term)
    expect process.wait_for_exit(5s) == 143 and process.stderr().starts_with("s:1: interrupted\n")
    expect logged() == "old{output}\n{process.stderr()}"
  })
}

test "nothing is started if the log can't be opened" {
  (path, name) = each(
    ("nowhere/log", "nowhere/log"),
    (".", "."),
    ("/dev/null", "/dev/null"),
    ("hunter2/log", "[secret]/log"),
  )
  with_script(registration, secret: "hunter2", () => {
    result = run_command("run s --secret key=f --log {path} setup")
    expect result.exit_code == 2
      and result.stderr.starts_with("parley: can't open the log {name}: ")
    expect not Exec.calls.any(call => call[0] == this_program)
  })
}

test "a folder that's given as the log is called one" {
  with_script("done", () => {
    expect run_command("run s --log . setup")
      == CommandResult { exit_code: 2, stderr: "parley: can't open the log .: it's a folder\n" }
  })
}

test "the log can't be the script or a secret's file" {
  (path, what) = each(("./s", "the script"), ("f", "the file of the secret key"))
  with_script(registration, secret: "hunter2", () => {
    Exec.register(this_program, Script { steps: [:read_until("\r")] })
    expect run_command("run s --secret key=f --log {path} setup")
      == CommandResult { exit_code: 2, stderr: "parley: the log can't be {what}\n" }
    expect scenarios.read_file("s") == registration and scenarios.read_file("f") == "hunter2"
    expect not Exec.calls.any(call => call[0] == this_program)
  })
}

test "a run that exits with 2 adds nothing to the log" {
  with_script(greeting, () => {
    scenarios.write_file("log", "old")
    Exec.register(this_program, Script { runnable: false })
    for options in ["", "--set user=ann"] {
      expect run_command("run s {options} --log log setup").exit_code == 2 and logged() == "old"
    }
  })
}

test "a failed write ends the log for good, and only adds a last line to standard error" {
  code = each(0, 1)
  with_script(greeting, () => {
    Exec.register(this_program, Script {
      code,
      steps: [
        :stdout("Setup\r\n"),
        :sleep(2s),
        :stdout("Your name: "),
        :read_until("ann\r"),
        :sleep(2s),
        :stdout("Welcome, ann. Your id is 7\r\n"),
      ],
    })

    usual = run_command("run s --set user=ann setup")
    process = start_command("run s --set user=ann --log log setup")
    _ = tasks.sleep(1s)
    scenarios.main_host().edit_disk(disk => { disk.free_bytes = 4 })
    _ = tasks.sleep(2s)
    scenarios.main_host().edit_disk(disk => { disk.free_bytes = 1 << 20 })
    expect process.wait_for_exit(5s) == usual.exit_code and process.stdout() == "id=7\n"
    expect process.stderr() == "{usual.stderr}parley: couldn't write the log: the disk is full\n"
    expect logged() == "Setup\nYour"
  })
}

test "runs that share a log lose nothing of each other's" {
  with_script("done", () => {
    Exec.register_once(this_program, Script { steps: [:stdout("a\r\n"), :sleep(2s)] })
    first = start_command("run s --log log setup")
    _ = tasks.sleep(1s)
    Exec.register_once(this_program, Script { steps: [:stdout("b"), :sleep(2s)] })
    expect run_command("run s --log log setup").exit_code == 0 and first.wait_for_exit(1s) == 0
    expect logged() == "a\nb\n[done]\n[done]\n"
  })
}

test "a log holds back only what may still be a secret, and masks its start at the end" {
  with_script("secret pw\ndone", secret: "hunter2", () => {
    Exec.register(this_program, Script {
      steps: [:stdout("a hunter2 hun"), :sleep(9s), :stdout("ter2 hunt")],
    })

    process = start_command("run s --secret pw=f --log log setup")
    _ = tasks.sleep(5s)
    expect logged() == "a [secret] "
    expect process.wait_for_exit(1m) == 0 and logged() == "a [secret] [secret] [secret]\n[done]\n"
  })
}

// Returns the log of a run of these lines, which start at line 2, below a secret's.
fn log_of(lines: Str, steps: [exec.ScriptStep], secret: Str = "hunter2", code: Int = 0) -> Text {
  Run { result, log } = run_once(lines, Script { steps }, "--log log", secret)
  expect result.exit_code == code
  log else panic("there's a log")
}

test "each answer's note has its line and its values, and comes before its echo" {
  lines = `wait for "Name: "; send "ann"; wait for "Folder [{?dir}]: "; send "{dir}/x"; done`
  expected = `
    Setup
    Name:_
    [line 3 typed "ann\r"]
    ann
    Folder [/opt]:_
    [line 5 typed "/opt/x\r"]
    /opt/x
    ok /opt/x
    [done]
    `
  expect log_of(lines, [
    :stdout("\u{1b}[1mSetup\u{1b}[0m\r\nName: "),
    :read_until("\r"),
    :stdout("ann\r\nFolder [/opt]: "),
    :read_until("\r"),
    :stdout("/opt/x\r\nok /opt/x"),
  ]) == expected.replace("_", " ") + "\n"
}

test "a note is quoted, and there's none for an empty answer or one that comes after the exit" {
  lines = `type "a\"\\\{\t"; type ""; send "\x01\xff"; pause 2s; send "late"; done`
  expected = `
    [line 2 typed "a\"\\\{\t"]
    [line 4 typed "\x01\xff\r"]
    bye
    [done]
    `
  expect log_of(lines, [:read_until("\r"), :stdout("bye\r\n")]) == "{expected}\n"
}

test "there's no note after an exit that no wait has seen yet" {
  with_script("send \"late\"\ndone", () => {
    Exec.register(this_program, Script {})
    expect run_command("run s --log log setup") == CommandResult {} and logged() == "[done]\n"
  })
}

test "there's no note for a secret that the echo kept from being typed" {
  expect log_of(`send "{pw}"; done`, [:sleep(1h)], code: 3).starts_with("s:2: stalled: a secret")
}

test "a note masks a secret that quoting would change, even if it was captured" {
  secret = "a\"\\\{\tb"
  expected = `
    <[secret]>
    [line 3 typed "[secret]"]
    [line 4 typed "=[secret]\r"]
    [done]
    `
  lines = `wait for "<{?x}>"; type "{x}"; send visible "={pw}"; done`
  expect log_of(lines, [:stdout("<{secret}>"), :read_until("\r")], secret) == "{expected}\n"
}

test "a note keeps its place in what may be a secret, and gives none of one away" {
  (rest, head, tail) = each(("ter2", "[secret]", "[secret]"), ("gry", "hun", "gry"))
  expect log_of(`wait for "hun"; type "y"; done`, [:stdout("hun"), :read_until("y"), :stdout(rest)])
    == "{head}\n[line 3 typed \"y\"]\n{tail}\n[done]\n"
}
