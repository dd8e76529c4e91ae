// These tests run the real main on a simulated machine. Here, as in the other modules' tests, one
// fake child plays both the holder and its command.
import exec { Script }
import random
import shlex
import tasks
import server/scenarios { CommandResult, run_command, start_command }
import ./holder { this_program }
import ./samples { source_of }

with scenarios

// Runs a test's commands on a machine where the file "s" holds these lines. Any `secret` is in the
// file "f" and in the variable V.
fn with_script(lines: Str, secret: Str? = none, scene: fn()) {
  source = source_of(lines)
  var files: List<(Str, [u8])> = [("s", source.bytes)]
  if secret is some(contents) { files.push(("f", contents.bytes)) }
  scenarios.run(main, autostart: false, settings: ["V={secret else ""}"], files: files, scene)
}

// `log` is the file "log", if there is one.
data Run { result: CommandResult, log: Text? }

// Plays the lines once against a fake command. Any `secret` is declared above them, as pw.
fn run_once(lines: Str, command: Script, options: Str = "", secret: Str? = none) -> Run {
  (header, secret_option) = if secret is none { ("", "") } else { ("secret pw; ", "--secret pw=f") }
  var ran = Run { result: CommandResult {}, log: none }
  with_script("{header}{lines}", secret: secret, () => {
    Exec.register(this_program, command)
    result = run_command("run s {secret_option} {options} setup")
    ran = Run { result, log: scenarios.read_file("log") }
  })

  ran
}

// A command that prints these pieces, with a pause after each, and exits with 1.
fn printing(pieces: [Str], pause: Duration = 1s) -> Script {
  var steps = List<exec.ScriptStep>()
  for piece in pieces { steps.append([:stdout(piece), :sleep(pause)]) }
  Script { steps, code: 1 }
}

test "check accepts a sound script in silence" {
  with_script("wait for \"Name: \"\nsend \"ann\"\ndone", () => {
    expect run_command("check s") == CommandResult {}
  })
}

test "check lists the problems by line" {
  with_script("goto a\ngoto b", () => {
    stderr = "s:1: there's no label named a\ns:2: there's no label named b\n"
    expect run_command("check s") == CommandResult { exit_code: 2, stderr }
  })
}

test "a missing script is reported" {
  with_script("", () => {
    stderr = "parley: x: no such file or folder\n"
    expect run_command("check x") == CommandResult { exit_code: 2, stderr }
  })
}

const greeting: Str = `
  input user
  greet:
    wait 5s for "Your name: "
    send "{user}"
    wait for "Welcome, {user}. Your id is {?id}\n"
    print "id={id}"
    done
  `

test "run plays a script, and prints what it captured" {
  with_script(greeting, () => {
    Exec.register(this_program, Script {
      steps: [
        :stdout("Your name: "),
        :read_until("a=b\r"),
        :stdout("Welcome, a=b. Your id is 7\r\n"),
      ],
    })

    expect run_command("run s --set user=a=b -- setup -v") == CommandResult { stdout: "id=7\n" }
    expect Exec.calls.last() == [this_program, "setup", "-v"]
  })
}

test "nothing is started if the script or its inputs are wrong" {
  (text, options, message) = each(
    (`send "{a}"` + "\ndone", "", "s:1: a isn't an input, and nothing captures it"),
    ("pause 1s", "", "s:1: dead end: the script can run off its end without `done` or `fail`"),
    ("input a\ndone", "", "parley: the script needs --set a=VALUE"),
    ("input a\ndone", "--set a=1 --set a=2", "parley: a is set twice"),
    ("done", "--set a=1", "parley: the script has no input named a"),
  )
  with_script(text, () => {
    Exec.register(this_program, Script {})
    expect run_command("run s {options} setup")
      == CommandResult { exit_code: 2, stderr: "{message}\n" }
    expect not Exec.calls.any(call => call.has("setup"))
  })
}

// Runs a script against a command that prints this and hangs, and expects the report.
fn expect_stall(text: Str, output: Str, exit_code: Int, expected: Str) {
  with_script(text, () => {
    Exec.register(this_program, Script { steps: [:stdout(output), :sleep(1h)] })
    expect run_command("run s setup") == CommandResult { exit_code, stderr: "{expected}\n" }
    expect Exec.signals.first() == :term
  })
}

test "a stall is reported with its position and the nearest miss" {
  text = "terms:\nwait 5s\non \"Folder: \"\non \"Accept the license?\"\ndone"
  expected = `
    s:2: in terms: stalled: nothing that was expected came in 5s
    expected:
      "Folder: " (line 3)
      "Accept the license?" (line 4)
    nearest miss, 1 edit away:
      wanted "Accept the license?" (line 4)
      saw    "Accept the licence? [y/n]"
    last output:
      | Setup 2.0
      | Accept the licence? [y/n]
    `
  expect_stall(text, "Setup 2.0\r\nAccept the licence? [y/n]", 3, expected)
}

test "the nearest miss is shown when a timeout's retries run out" {
  text = "top:\nwait 1s\non \"Name:\" done\non timeout retry top 2 times"
  expected = `
    s:4: in top: gave up after retrying top 2 times
    expected:
      "Name:" (line 3)
    nearest miss, 1 edit away:
      wanted "Name:" (line 3)
      saw    "name:\n"
    last output:
      | x
      | x
      | x
      | x
      | x
    `
  expect_stall(text, "name:\r\n" + "x\r\n".repeat(500), 1, expected)
}

test "a prompt that the script never expected shows in the report" {
  expected = `
    s:2: stalled: the script is done, but the command didn't exit in 30s
    last output:
      | ok
      | Reboot?
    `
  expect_stall("wait for \"ok\"\ndone", "ok\r\nReboot?", 3, expected)
}

test "an early exit is reported with its position" {
  with_script(greeting, () => {
    Exec.register(this_program, Script { code: 9 })
    stderr = `
      s:3: in greet: the command exited with 9, which wasn't expected here
      expected:
        "Your name: " (line 3)
      nearest miss: none, since no new output had anything in common with a phrase
      the command printed nothing
      `
    expect run_command("run s --set user=ann setup")
      == CommandResult { exit_code: 4, stderr: "{stderr}\n" }
  })
}

test "a signal stops the command, and isn't taken for a timeout" {
  step = each("pause 1m", "wait for timeout", `wait for exit`)
  with_script("{step}\nprint \"went on\"\ndone", () => {
    Exec.register(this_program, Script { steps: [:sleep(1h)] })
    process = start_command("run s setup")
    _ = tasks.sleep(5s)
    process.signal(:term)
    expect process.wait_for_exit(5s) == 143
    expect process.stdout() == "" and process.stderr().starts_with("s:1: interrupted\n")
    expect Exec.signals.first() == :term
  })
}

test "--show copies the output as phrases see it" {
  with_script("wait for \"a\"\ndone", () => {
    Exec.register(this_program, Script {
      steps: [:stdout("\u{1b}[1ma\r\n"), :sleep(1s), :stdout("b")],
    })

    expect run_command("run s --show setup") == CommandResult { stderr: "a\nb" }
  })
}

test "a report has what the command printed during a pause" {
  with_script("pause 1m\ndone", () => {
    Exec.register(this_program, Script { steps: [:stdout("unpacking"), :sleep(1h)] })
    process = start_command("run s setup")
    _ = tasks.sleep(5s)
    process.signal(:term)
    expect process.wait_for_exit(5s) == 143
    expect process.stderr() == "s:1: interrupted\nlast output:\n  | unpacking\n"
  })
}

test "a command's own -h doesn't pass for a successful run" {
  with_script("done", () => { expect run_command("run s setup -h db").exit_code == 2 })
}

test "whatever follows a command, exit code 0 means that it was run" {
  words: [Str] = ["", "x", "-h", "--help", "-hv", "--version", "--show", "help", "--"]
  line = "run s setup {words[each(0..words.size)]} {words[each(0..words.size)]}"
  with_script("done", () => {
    Exec.register(this_program, Script {})
    succeeded = run_command(line).exit_code == 0
    expect succeeded == Exec.calls.any(call => call.has("setup"))
  })
}

test "asking for help succeeds" {
  line = each("--help", "help run", "run -h", "run s --help", "check s -h")
  with_script("done", () => {
    result = run_command(line)
    expect result.exit_code == 0 and result.stdout.starts_with("usage")
  })
}

test "a line break in a value doesn't answer the next prompt" {
  with_script("input name\nsend \"\{name}\"\nwait for \"Erase? \"\nsend \"n\"\ndone", () => {
    Exec.register(this_program, Script { steps: [:stdout("Erase? "), :read_until("n\r")] })
    expect run_command("run s --set 'name=web\ny' setup").exit_code == 2
  })
}

test "a value is typed as it is, unless it has a control key, and then nothing is started" {
  (before, after) = each(("", ""), ("s3", "cret"), ("s3cret", ""))
  with_script("input a\ninput b\nsend \"\{a}\{b}\"\ndone", () => {
    Exec.register(this_program, Script { steps: [:read_until("\r")] })
    for byte in 1..=0x7f {
      value = "{before}{Char(u8(byte))}{after}"
      earlier_calls = Exec.calls.size
      result = run_command(shlex.join(["run", "s", "--set", "a=é", "--set", "b={value}", "setup"]))
      if byte is 1..=8 | 10..=31 | 127 {
        stderr = "parley: the value of b has a line break or another control character\n"
        expect result == CommandResult { exit_code: 2, stderr }
        expect not Exec.calls[earlier_calls..].any(call => call[0] == this_program)
      } else {
        expect result == CommandResult {} and Exec.stdin_of(Exec.calls.size - 1) == "é{value}\r"
      }
    }
  })
}

test "a value needn't be UTF-8" {
  bytes: List<u8> = [u8(each(0x80..=0xff))]
  expect given.input_values(["a"], [("a", system.decode_file_name(bytes))])["a"] == bytes
}

test "a phrase that comes after its timeout is reported as too late" {
  with_script("wait 1s\non \"Overwrite? \" fail \"it exists\"\non timeout\ndone", () => {
    Exec.register(this_program, Script { steps: [:sleep(2s), :stdout("Overwrite? "), :sleep(1h)] })
    stderr = `
      s:4: stalled: the script is done, but the command didn't exit in 30s
      expected:
        "Overwrite? " (line 2)
      came too late: "Overwrite? " (line 2)
      last output:
        | Overwrite?
      `
    expect run_command("run s setup") == CommandResult { exit_code: 3, stderr: "{stderr} \n" }
  })
}

// What a report says of the output, after a command has printed these pieces and failed.
fn reported_output(pieces: [Text]) -> Text {
  stderr = run_once("done", printing(pieces.map(piece => piece[..]), 10ms)).result.stderr
  stderr.cut('\n').1 else panic("a report has several lines")
}

test "blank lines don't hide the error above them" {
  expect reported_output(["ENOSPC\n\n\n\n\n\n"]) == "last output:\n  | ENOSPC\n"
}

test "only spaces and tabs are blank" {
  expect reported_output(["\u{a0}\n"]) == "last output:\n  | \u{a0}\n"
}

table Piece  | text: Str | count: Size {
  word       | "error"   | 1
  long_word  | "x"       | 150
  space      | " "       | 1
  tab        | "\t"      | 1
  line_break | "\n"      | 1
  many_lines | "\n \t"   | 200
}

test "a report shows the last five lines that aren't blank, as far as 400 bytes go" (
  drawn: List<Piece>,
) {
  pieces = drawn.first_items(30).map(piece => piece.text.repeat(piece.count))
  output = pieces.join("")
  lines = output.split('\n').list()
  var text = lines.filter(line => not line.is_blank()).join("\n")
  if lines[lines.size - 1].is_blank() { text.add("\n") }
  shown = text.last_bytes(400).lines().filter(line => not line.is_blank())
  expected = if output.is_empty() {
    "the command printed nothing\n"
  } else if output.is_blank() {
    "the command printed only blank lines\n"
  } else {
    "last output:\n" + shown.last_items(5).map(line => "  | {line}\n").join("")
  }

  expect reported_output(pieces) == expected
  expect reported_output([output]) == expected
}

test "no run of spaces hides the error before it" {
  spaces = " ".repeat(1000)
  expect reported_output(["error\n", spaces, "\n", spaces]) == "last output:\n  | error\n"
  expect reported_output(["error", spaces, "\n"]) == "last output:\n  | error{spaces[..80]}\n"
}

const registration = "secret key\nsend visible \"<\{key}>\"\ndone"

test "a secret comes from a file, less one line break, or from a variable" {
  value = each("k", " é=\t ", "k".repeat(4095))
  (option, ending) = each(
    ("--secret key=f", ""),
    ("--secret key=f", "\n"),
    ("--secret key=f", "\r\n"),
    ("--secret-env key=V", ""),
  )
  with_script(registration, secret: "{value}{ending}", () => {
    Exec.register(this_program, Script { steps: [:read_until("\r")] })
    expect run_command("run s {option} setup") == CommandResult {}
    expect Exec.stdin_of(Exec.calls.size - 1) == "<{value}>\r"
  })
}

test "check needs no secrets" {
  with_script(registration, () => { expect run_command("check s") == CommandResult {} })
}

fn expect_refusal(options: Str, contents: Str, message: Str) {
  with_script("input user\n{registration}", secret: contents, () => {
    Exec.register(this_program, Script {})
    expect run_command("run s --set user=ann {options} setup")
      == CommandResult { exit_code: 2, stderr: "parley: {message}\n" }
    expect not Exec.calls.any(call => call[0] == this_program)
  })
}

test "nothing is started unless each secret is given once, in one of its two ways" {
  (options, message) = each(
    ("", "the script needs --secret key=FILE or --secret-env key=VARIABLE"),
    ("--secret key=f --secret pw=f", "the script has no secret named pw"),
    ("--secret key=f --secret user=f", "the script has no secret named user"),
    ("--secret key=f --secret-env user=V", "the script has no secret named user"),
    ("--secret key=f --secret key=f", "the secret key is given twice"),
    ("--secret key=f --secret-env key=V", "the secret key is given twice"),
    ("--set key=hunter2", "key is a secret, so --set can't give it"),
    ("--secret key=f --set key=hunter2", "key is a secret, so --set can't give it"),
    ("--secret key=hunter2", "the secret key can't be read: no such file or folder"),
    ("--secret-env key=hunter2", "the secret key is missing, since its variable isn't set"),
  )
  expect_refusal(options, "hunter2", message)
}

test "an option that lacks its = says what it takes" {
  (option, form) =
    each(("--secret", "NAME=FILE"), ("--secret-env", "NAME=VARIABLE"), ("--set", "NAME=VALUE"))
  argument = each(" pw", "=pw", " =pw")
  with_script("done", () => {
    expect run_command("run s {option}{argument} setup")
      == CommandResult { exit_code: 2, stderr: "parley: {option} takes {form} (see --help)\n" }
  })
}

test "every option that takes a pair is refused in the words of --help, without its argument" {
  with_script("done", () => {
    for line in run_command("run --help").stdout.lines() {
      [option, form, ..] = line.words().list() else continue
      if not form.contains("=") { continue }
      for rest in ["", "hunter2 setup"] {
        result = run_command("run s {option} {rest}")
        expect result.exit_code == 2 and result.stderr.contains(" {form} ")
        expect not result.stderr.contains("hunter2")
      }
    }
  })
}

test "a secret that's empty or too long is refused" {
  option = each("--secret key=f", "--secret-env key=V")
  expect_refusal(option, "k".repeat(each(4096, 4098)), "the secret key is over 4095 bytes")

  // A simulated variable can't be empty, so test/secrets.sh tries that.
  expect_refusal("--secret key=f", each("", "\r\n"), "the secret key is empty")
}

test "a secret with a control key is refused" {
  message = "the value of key has a line break or another control character"
  for contents in ["a\n\n", "a\n\r\n", "a\r", "a\nb", "a\u{3}", "\u{7f}a"] {
    expect_refusal("--secret key=f", contents, message)
  }

  expect_refusal("--secret-env key=V", "a\n", message)
}

// Plays the lines with a secret, against a command that prints these pieces and exits with 1.
fn run_masked(
  lines: Str,
  pieces: [Str],
  value: Str = "hunter2",
  options: Str = "",
) -> CommandResult {
  run_once(lines, printing(pieces), options, value).result
}

test "--show masks a value at any split, even with a color in it, and its start at the end" {
  (end, shown_end) = each(("hun", "hun"), ("hunt", "[secret]"), ("hunte\n", "hunte\n"))
  output = "hunt url=hun\u{1b}[1mter2hunter2@db {end}"
  split = each(0..=output.size)
  expect run_masked("wait for exit; done", [output[..split], output[split..]], options: "--show")
    == CommandResult { stderr: "hunt url=[secret]@db {shown_end}" }
}

test "--show holds back only what may still be a secret" {
  with_script("secret pw\ndone", secret: "hunter2", () => {
    Exec.register(this_program, Script {
      steps: [:stdout("a hunter2 hunte"), :sleep(9s), :stdout("d")],
    })

    process = start_command("run s --secret pw=f --show setup")
    _ = tasks.sleep(5s)
    expect process.stderr() == "a [secret] "
    expect process.wait_for_exit(1m) == 0 and process.stderr() == "a [secret] hunted"
  })
}

test "print and fail are masked, but phrases, captures and `if` see the real text" {
  lines = `wait for "<hun{?x}>"; print "{x} hun{x}"; if x is "ter2" fail "hun{x}!"; done`
  stderr = "s:4: failed: [secret]!\nlast output:\n  | <[secret]>\n"
  expect run_masked(lines, ["<hunter2>"])
    == CommandResult { exit_code: 1, stdout: "ter2 [secret]\n", stderr }
}

test "a captured secret is typed as it is" {
  with_script("secret pw\nwait for \"<\{?x}>\"\nsend \"\{x}\"\ndone", secret: "hunter2", () => {
    Exec.register(this_program, Script { steps: [:stdout("<hunter2>"), :read_until("\r")] })
    expect run_command("run s --secret pw=f setup") == CommandResult {}
    expect Exec.stdin_of(Exec.calls.size - 1) == "hunter2\r"
  })
}

test "the last output is masked where it begins or ends inside a value" {
  dots = ".".repeat(each(390..=395))
  expect run_masked("done", ["hunter2{dots}hunt"]).stderr
    .ends_with(":\n  | [secret]{dots}[secret]\n")
}

test "a value's own blanks aren't trimmed from the last output" {
  spaces = " ".repeat(100)
  expect run_masked("done", ["pass\t{spaces}\n"], "pass\t").stderr
    .ends_with("| [secret]{spaces[..80]}\n")
}

test "the nearest miss counts edits in the real text, and phrases are listed as they were written" {
  stderr = `
    s:2: the command exited with 1, which wasn't expected here
    expected:
      "Url=hunter2@" (line 2)
    nearest miss, 1 edit away:
      wanted "Url=hunter2@" (line 2)
      saw    "url=[secret]@db [secret]"
    last output:
      | url=[secret]@db [secret]
    `
  expect run_masked(`wait for "Url=hunter2@"; done`, ["url=hunter2@db hunt"])
    == CommandResult { exit_code: 4, stderr: "{stderr}\n" }
}

fn quote_in(result: CommandResult) -> Text {
  (result.stderr.cut_text("saw    ").1 else panic("there's a nearest miss")).cut('\n').0
}

test "a quote is masked if the last match ended inside a value" {
  between = each(
    "",
    `wait 1ms; on "never"; on timeout`,
    `top:; wait 1ms; on "never"; on timeout retry top 2 times else goto end; end:`,
  )
  lines = `wait for "h"; wait for "un"; ` + between + `; wait for "Name:"; done`
  expect quote_in(run_masked(lines, ["hunter2 name:"])) == `"[secret] name:"`
}

test "a quote is masked even if it has just one byte of the longest value at each end" {
  value = "\"{"k".repeat(4093)}\\"
  dots = ".".repeat(79)
  result = run_masked(`wait for "Name:"; done`, [value, "{dots}name:{dots}\"", value[1..]], value)
  expect quote_in(result) == "\"[secret]{dots}name:{dots}[secret]\""
}

test "the values of several secrets are masked together" {
  script = "secret a\nsecret b\nwait 5s for \"<\{?all}>\"\nprint \"\{all}\"\ndone"
  with_script(script, secret: "abcd\n", () => {
    scenarios.write_file("g", "cdef\n")
    Exec.register(this_program, Script { steps: [:stdout("<abcdef abcdabcd abc xcdefx>")] })
    expect run_command("run s --secret a=f --secret b=g setup")
      == CommandResult { stdout: "[secret] [secret] abc x[secret]x\n" }
  })
}

test "twelve bytes in a row of a secret are masked, despite a delay and a color, but not eleven" {
  pieces: [Str] = [
    "<0123456789ab 123456789ab 456789a",
    "\u{1b}[1mbcdefXYZ! ghp_0123456789abcdefXYZ>",
  ]
  lines = `wait for "<{?all}>"; print "{all}"; wait for exit; done`
  expect run_masked(lines, pieces, "ghp_0123456789abcdefXYZ")
    == CommandResult { stdout: "[secret] 123456789ab [secret]! [secret]\n" }
}

fn logged() -> Text { scenarios.read_file("log") else panic("there's a log") }

test "a log gets the plain text and [done], which starts on a fresh line" {
  (earlier, output, expected) = each(
    ("", "\u{1b}[1ma\r\n", "a\n[done]\n"),
    ("", "", "[done]\n"),
    ("old\n", "a", "old\na\n[done]\n"),
    ("old\n", "", "old\n[done]\n"),
    ("old", "", "old\n[done]\n"),
    ("old", "a\r\n", "olda\n[done]\n"),
  )
  with_script("done", () => {
    if earlier != "" { scenarios.write_file("log", earlier) }
    Exec.register(this_program, Script { steps: [:stdout(output)] })
    expect run_command("run s --log log setup") == CommandResult {} and logged() == expected
  })
}

test "a failed run's log ends with the report, as standard error gets it" {
  (output, show) = (each("Reedy", "Reedy\r\n"), each("", "--show"))
  with_script("wait\non \"Ready\" done\non exit fail \"no\\e[2J\"", () => {
    Exec.register(this_program, Script { steps: [:stdout(output)] })
    expect run_command("run s {show} --log log setup") == run_command("run s {show} setup")
    expect logged() == "Reedy\n" + run_command("run s setup").stderr
  })
}

test "a log is written as the run goes, and gets an interrupted run's report" {
  output = each("", "unpacking")
  with_script("done", () => {
    scenarios.write_file("log", "old")
    Exec.register(this_program, Script { steps: [:stdout(output), :sleep(1h)] })
    process = start_command("run s --log log setup")
    _ = tasks.sleep(1s)
    expect logged() == "old{output}"
    process.signal(:term)
    expect process.wait_for_exit(5s) == 143 and process.stderr().starts_with("s:1: interrupted\n")
    expect logged() == "old{output}\n{process.stderr()}"
  })
}

test "nothing is started if the log can't be opened" {
  (path, name) = each(
    ("nowhere/log", "nowhere/log"),
    (".", "."),
    ("/dev/null", "/dev/null"),
    ("hunter2/log", "[secret]/log"),
  )
  with_script(registration, secret: "hunter2", () => {
    result = run_command("run s --secret key=f --log {path} setup")
    expect result.exit_code == 2
      and result.stderr.starts_with("parley: can't open the log {name}: ")
    expect not Exec.calls.any(call => call[0] == this_program)
  })
}

test "a folder that's given as the log is called one" {
  with_script("done", () => {
    expect run_command("run s --log . setup")
      == CommandResult { exit_code: 2, stderr: "parley: can't open the log .: it's a folder\n" }
  })
}

test "the log can't be the script or a secret's file" {
  (path, what) = each(("./s", "the script"), ("f", "the file of the secret key"))
  with_script(registration, secret: "hunter2", () => {
    Exec.register(this_program, Script { steps: [:read_until("\r")] })
    expect run_command("run s --secret key=f --log {path} setup")
      == CommandResult { exit_code: 2, stderr: "parley: the log can't be {what}\n" }
    expect scenarios.read_file("s") == registration and scenarios.read_file("f") == "hunter2"
    expect not Exec.calls.any(call => call[0] == this_program)
  })
}

test "a run that exits with 2 adds nothing to the log" {
  with_script(greeting, () => {
    scenarios.write_file("log", "old")
    Exec.register(this_program, Script { runnable: false })
    for options in ["", "--set user=ann"] {
      expect run_command("run s {options} --log log setup").exit_code == 2 and logged() == "old"
    }
  })
}

test "a failed write ends the log for good, and only adds a last line to standard error" {
  code = each(0, 1)
  with_script(greeting, () => {
    Exec.register(this_program, Script {
      code,
      steps: [
        :stdout("Setup\r\n"),
        :sleep(2s),
        :stdout("Your name: "),
        :read_until("ann\r"),
        :sleep(2s),
        :stdout("Welcome, ann. Your id is 7\r\n"),
      ],
    })

    usual = run_command("run s --set user=ann setup")
    process = start_command("run s --set user=ann --log log setup")
    _ = tasks.sleep(1s)
    scenarios.main_host().edit_disk(disk => { disk.free_bytes = 4 })
    _ = tasks.sleep(2s)
    scenarios.main_host().edit_disk(disk => { disk.free_bytes = 1 << 20 })
    expect process.wait_for_exit(5s) == usual.exit_code and process.stdout() == "id=7\n"
    expect process.stderr() == "{usual.stderr}parley: couldn't write the log: the disk is full\n"
    expect logged() == "Setup\nYour"
  })
}

test "runs that share a log lose nothing of each other's" {
  with_script("done", () => {
    Exec.register_once(this_program, Script { steps: [:stdout("a\r\n"), :sleep(2s)] })
    first = start_command("run s --log log setup")
    _ = tasks.sleep(1s)
    Exec.register_once(this_program, Script { steps: [:stdout("b"), :sleep(2s)] })
    expect run_command("run s --log log setup").exit_code == 0 and first.wait_for_exit(1s) == 0
    expect logged() == "a\nb\n[done]\n[done]\n"
  })
}

test "a log holds back only what may still be a secret, and masks its start at the end" {
  with_script("secret pw\ndone", secret: "hunter2", () => {
    Exec.register(this_program, Script {
      steps: [:stdout("a hunter2 hun"), :sleep(9s), :stdout("ter2 hunt")],
    })

    process = start_command("run s --secret pw=f --log log setup")
    _ = tasks.sleep(5s)
    expect logged() == "a [secret] "
    expect process.wait_for_exit(1m) == 0 and logged() == "a [secret] [secret] [secret]\n[done]\n"
  })
}

// Returns the log of a run of these lines, which start at line 2, below a secret's.
fn log_of(lines: Str, steps: [exec.ScriptStep], secret: Str = "hunter2", code: Int = 0) -> Text {
  Run { result, log } = run_once(lines, Script { steps }, "--log log", secret)
  expect result.exit_code == code
  log else panic("there's a log")
}

test "each answer's note has its line and its values, and comes before its echo" {
  lines = `wait for "Name: "; send "ann"; wait for "Folder [{?dir}]: "; send "{dir}/x"; done`
  expected = `
    Setup
    Name:_
    [line 3 typed "ann\r"]
    ann
    Folder [/opt]:_
    [line 5 typed "/opt/x\r"]
    /opt/x
    ok /opt/x
    [done]
    `
  expect log_of(lines, [
    :stdout("\u{1b}[1mSetup\u{1b}[0m\r\nName: "),
    :read_until("\r"),
    :stdout("ann\r\nFolder [/opt]: "),
    :read_until("\r"),
    :stdout("/opt/x\r\nok /opt/x"),
  ]) == expected.replace("_", " ") + "\n"
}

test "a note is quoted, and there's none for an empty answer or one that comes after the exit" {
  lines = `type "a\"\\\{\t"; type ""; send "\x01\xff"; pause 2s; send "late"; done`
  expected = `
    [line 2 typed "a\"\\\{\t"]
    [line 4 typed "\x01\xff\r"]
    bye
    [done]
    `
  expect log_of(lines, [:read_until("\r"), :stdout("bye\r\n")]) == "{expected}\n"
}

test "there's no note after an exit that no wait has seen yet" {
  with_script("send \"late\"\ndone", () => {
    Exec.register(this_program, Script {})
    expect run_command("run s --log log setup") == CommandResult {} and logged() == "[done]\n"
  })
}

test "there's no note for a secret that the echo kept from being typed" {
  expect log_of(`send "{pw}"; done`, [:sleep(1h)], code: 3).starts_with("s:2: stalled: a secret")
}

test "a note masks a secret that quoting would change, even if it was captured" {
  secret = "a\"\\\{\tb"
  expected = `
    <[secret]>
    [line 3 typed "[secret]"]
    [line 4 typed "=[secret]\r"]
    [done]
    `
  lines = `wait for "<{?x}>"; type "{x}"; send visible "={pw}"; done`
  expect log_of(lines, [:stdout("<{secret}>"), :read_until("\r")], secret) == "{expected}\n"
}

test "a note keeps its place in what may be a secret, and gives none of one away" {
  (rest, head, tail) = each(("ter2", "[secret]", "[secret]"), ("gry", "hun", "gry"))
  expect log_of(`wait for "hun"; type "y"; done`, [:stdout("hun"), :read_until("y"), :stdout(rest)])
    == "{head}\n[line 3 typed \"y\"]\n{tail}\n[done]\n"
}

test "no twelve bytes in a row of a secret are in anything that a run writes" (seed: u64) {
  var rng = random.new(seed)
  var letters = copy "bcdfghjklmnpqrstvwxzBCDFGHJKLMNPQRSTVWXZ0123456789".bytes
  rng.shuffle(edit letters)
  secret = letters[..rng.between(12, letters.size)].utf8_lossy()

  // The dots move the pieces to where a report cuts its quotes.
  var text = "", steps = List<exec.ScriptStep>()
  for _ in 0..rng.between(1, 8) {
    start = rng.below(secret.size - 10)
    text.add(secret[start..rng.between(start, secret.size)])
    text.add(["", " name: ", ".".repeat(rng.below(90))][rng.below(3)])
  }

  for char in "<{text}>{text}".chars {
    if rng.chance(0.05) { steps.push(:sleep(10ms)) }
    steps.push(:stdout(if rng.chance(0.05) { "\u{1b}[1m{char}" } else { "{char}" }))
  }

  lines = `secret pw; wait for "<{?x}>"; print "{x}"; send "{x}"; `
    + `wait; on "Name:" done; on timeout fail "{x}"`
  with_script(lines, secret: secret, () => {
    Exec.register(this_program, Script { steps: steps + [:read_to_end] })
    result = run_command("run s --secret pw=f --show --log log setup")
    expect result.exit_code == 1
    written = [result.stdout, result.stderr, logged()].join("\n")
    for start in 0..=secret.size - 12 { expect not written.contains(secret[start..start + 12]) }
  })
}
