// These tests of the command line run the real main on a simulated machine. So do those in
// given.tests, report.tests, masking.tests and logging.tests, with the helpers here. As in all the
// tests, one fake child plays both the holder and its command.
import exec { Script }
import tasks
import server/scenarios { CommandResult, run_command, start_command }
import ./holder { this_program }
import ./samples { source_of }

with scenarios

pub const greeting: Str = `
  input user
  greet:
    wait 5s for "Your name: "
    send "{user}"
    wait for "Welcome, {user}. Your id is {?id}\n"
    print "id={id}"
    done
  `

pub const registration = "secret key\nsend visible \"<\{key}>\"\ndone"

// Runs a test's commands on a machine where the file "s" holds these lines. Any `secret` is in the
// file "f" and in the variable V.
pub fn with_script(lines: Str, secret: Str? = none, scene: fn()) {
  source = source_of(lines)
  var files: List<(Str, [u8])> = [("s", source.bytes)]
  if secret is some(contents) { files.push(("f", contents.bytes)) }
  scenarios.run(main, autostart: false, settings: ["V={secret else ""}"], files: files, scene)
}

// `log` is the file "log", if there is one.
pub data Run { result: CommandResult, log: Text? }

// Plays the lines once against a fake command. Any `secret` is declared above them, as pw.
pub fn run_once(lines: Str, command: Script, options: Str = "", secret: Str? = none) -> Run {
  (header, secret_option) = if secret is none { ("", "") } else { ("secret pw; ", "--secret pw=f") }
  var ran = Run { result: CommandResult {}, log: none }
  with_script("{header}{lines}", secret: secret, () => {
    Exec.register(this_program, command)
    result = run_command("run s {secret_option} {options} setup")
    ran = Run { result, log: scenarios.read_file("log") }
  })

  ran
}

// A command that prints these pieces, with a pause after each, and exits with 1.
pub fn printing(pieces: [Str], pause: Duration = 1s) -> Script {
  var steps = List<exec.ScriptStep>()
  for piece in pieces { steps.append([:stdout(piece), :sleep(pause)]) }
  Script { steps, code: 1 }
}

pub fn logged() -> Text { scenarios.read_file("log") else panic("there's a log") }

test "check accepts a sound script in silence" {
  with_script("wait for \"Name: \"\nsend \"ann\"\ndone", () => {
    expect run_command("check s") == CommandResult {}
  })
}

test "check lists the problems by line" {
  with_script("goto a\ngoto b", () => {
    stderr = "s:1: there's no label named a\ns:2: there's no label named b\n"
    expect run_command("check s") == CommandResult { exit_code: 2, stderr }
  })
}

test "a missing script is reported" {
  with_script("", () => {
    stderr = "parley: x: no such file or folder\n"
    expect run_command("check x") == CommandResult { exit_code: 2, stderr }
  })
}

test "run plays a script, and prints what it captured" {
  with_script(greeting, () => {
    Exec.register(this_program, Script {
      steps: [
        :stdout("Your name: "),
        :read_until("a=b\r"),
        :stdout("Welcome, a=b. Your id is 7\r\n"),
      ],
    })

    expect run_command("run s --set user=a=b -- setup -v") == CommandResult { stdout: "id=7\n" }
    expect Exec.calls.last() == [this_program, "setup", "-v"]
  })
}

test "nothing is started if the script or its inputs are wrong" {
  (text, options, message) = each(
    (`send "{a}"` + "\ndone", "", "s:1: a isn't an input, and nothing captures it"),
    ("pause 1s", "", "s:1: dead end: the script can run off its end without `done` or `fail`"),
    ("input a\ndone", "", "parley: the script needs --set a=VALUE"),
    ("input a\ndone", "--set a=1 --set a=2", "parley: a is set twice"),
    ("done", "--set a=1", "parley: the script has no input named a"),
  )
  with_script(text, () => {
    Exec.register(this_program, Script {})
    expect run_command("run s {options} setup")
      == CommandResult { exit_code: 2, stderr: "{message}\n" }
    expect not Exec.calls.any(call => call.has("setup"))
  })
}

test "a signal stops the command, and isn't taken for a timeout" {
  step = each("pause 1m", "wait for timeout", `wait for exit`)
  with_script("{step}\nprint \"went on\"\ndone", () => {
    Exec.register(this_program, Script { steps: [:sleep(1h)] })
    process = start_command("run s setup")
    _ = tasks.sleep(5s)
    process.signal(:term)
    expect process.wait_for_exit(5s) == 143
    expect process.stdout() == "" and process.stderr().starts_with("s:1: interrupted\n")
    expect Exec.signals.first() == :term
  })
}

test "--show copies the output as phrases see it" {
  with_script("wait for \"a\"\ndone", () => {
    Exec.register(this_program, Script {
      steps: [:stdout("\u{1b}[1ma\r\n"), :sleep(1s), :stdout("b")],
    })

    expect run_command("run s --show setup") == CommandResult { stderr: "a\nb" }
  })
}

test "a command's own -h doesn't pass for a successful run" {
  with_script("done", () => { expect run_command("run s setup -h db").exit_code == 2 })
}

test "whatever follows a command, exit code 0 means that it was run" {
  words: [Str] = ["", "x", "-h", "--help", "-hv", "--version", "--show", "help", "--"]
  line = "run s setup {words[each(0..words.size)]} {words[each(0..words.size)]}"
  with_script("done", () => {
    Exec.register(this_program, Script {})
    succeeded = run_command(line).exit_code == 0
    expect succeeded == Exec.calls.any(call => call.has("setup"))
  })
}

test "asking for help succeeds" {
  line = each("--help", "help run", "run -h", "run s --help", "check s -h")
  with_script("done", () => {
    result = run_command(line)
    expect result.exit_code == 0 and result.stdout.starts_with("usage")
  })
}

test "check needs no secrets" {
  with_script(registration, () => { expect run_command("check s") == CommandResult {} })
}

test "an option that lacks its = says what it takes" {
  (option, form) =
    each(("--secret", "NAME=FILE"), ("--secret-env", "NAME=VARIABLE"), ("--set", "NAME=VALUE"))
  argument = each(" pw", "=pw", " =pw")
  with_script("done", () => {
    expect run_command("run s {option}{argument} setup")
      == CommandResult { exit_code: 2, stderr: "parley: {option} takes {form} (see --help)\n" }
  })
}

test "every option that takes a pair is refused in the words of --help, without its argument" {
  with_script("done", () => {
    for line in run_command("run --help").stdout.lines() {
      [option, form, ..] = line.words().list() else continue
      if not form.contains("=") { continue }
      for rest in ["", "hunter2 setup"] {
        result = run_command("run s {option} {rest}")
        expect result.exit_code == 2 and result.stderr.contains(" {form} ")
        expect not result.stderr.contains("hunter2")
      }
    }
  })
}
