// Tests the reports of whole runs.
import exec { Script }
import tasks
import server/scenarios { CommandResult, run_command, start_command }
import ./holder { this_program }
import ./main { greeting, printing, run_once, with_script }

with scenarios

// Runs a script against a command that prints this and hangs, and expects the report.
fn expect_stall(text: Str, output: Str, exit_code: Int, expected: Str) {
  with_script(text, () => {
    Exec.register(this_program, Script { steps: [:stdout(output), :sleep(1h)] })
    expect run_command("run s setup") == CommandResult { exit_code, stderr: "{expected}\n" }
    expect Exec.signals.first() == :term
  })
}

test "a stall is reported with its position and the nearest miss" {
  text = "terms:\nwait 5s\non \"Folder: \"\non \"Accept the license?\"\ndone"
  expected = `
    s:2: in terms: stalled: nothing that was expected came in 5s
    expected:
      "Folder: " (line 3)
      "Accept the license?" (line 4)
    nearest miss, 1 edit away:
      wanted "Accept the license?" (line 4)
      saw    "Accept the licence? [y/n]"
    last output:
      | Setup 2.0
      | Accept the licence? [y/n]
    `
  expect_stall(text, "Setup 2.0\r\nAccept the licence? [y/n]", 3, expected)
}

test "the nearest miss is shown when a timeout's retries run out" {
  text = "top:\nwait 1s\non \"Name:\" done\non timeout retry top 2 times"
  expected = `
    s:4: in top: gave up after retrying top 2 times
    expected:
      "Name:" (line 3)
    nearest miss, 1 edit away:
      wanted "Name:" (line 3)
      saw    "name:\n"
    last output:
      | x
      | x
      | x
      | x
      | x
    `
  expect_stall(text, "name:\r\n" + "x\r\n".repeat(500), 1, expected)
}

test "a prompt that the script never expected shows in the report" {
  expected = `
    s:2: stalled: the script is done, but the command didn't exit in 30s
    last output:
      | ok
      | Reboot?
    `
  expect_stall("wait for \"ok\"\ndone", "ok\r\nReboot?", 3, expected)
}

test "an early exit is reported with its position" {
  with_script(greeting, () => {
    Exec.register(this_program, Script { code: 9 })
    stderr = `
      s:3: in greet: the command exited with 9, which wasn't expected here
      expected:
        "Your name: " (line 3)
      nearest miss: none, since no new output had anything in common with a phrase
      the command printed nothing
      `
    expect run_command("run s --set user=ann setup")
      == CommandResult { exit_code: 4, stderr: "{stderr}\n" }
  })
}

test "a report has what the command printed during a pause" {
  with_script("pause 1m\ndone", () => {
    Exec.register(this_program, Script { steps: [:stdout("unpacking"), :sleep(1h)] })
    process = start_command("run s setup")
    _ = tasks.sleep(5s)
    process.signal(:term)
    expect process.wait_for_exit(5s) == 143
    expect process.stderr() == "s:1: interrupted\nlast output:\n  | unpacking\n"
  })
}

test "a phrase that comes after its timeout is reported as too late" {
  with_script("wait 1s\non \"Overwrite? \" fail \"it exists\"\non timeout\ndone", () => {
    Exec.register(this_program, Script { steps: [:sleep(2s), :stdout("Overwrite? "), :sleep(1h)] })
    stderr = `
      s:4: stalled: the script is done, but the command didn't exit in 30s
      expected:
        "Overwrite? " (line 2)
      came too late: "Overwrite? " (line 2)
      last output:
        | Overwrite?
      `
    expect run_command("run s setup") == CommandResult { exit_code: 3, stderr: "{stderr} \n" }
  })
}

// What a report says of the output, after a command has printed these pieces and failed.
fn reported_output(pieces: [Text]) -> Text {
  stderr = run_once("done", printing(pieces.map(piece => piece[..]), 10ms)).result.stderr
  stderr.cut('\n').1 else panic("a report has several lines")
}

test "blank lines don't hide the error above them" {
  expect reported_output(["ENOSPC\n\n\n\n\n\n"]) == "last output:\n  | ENOSPC\n"
}

test "only spaces and tabs are blank" {
  expect reported_output(["\u{a0}\n"]) == "last output:\n  | \u{a0}\n"
}

table Piece  | text: Str | count: Size {
  word       | "error"   | 1
  long_word  | "x"       | 150
  space      | " "       | 1
  tab        | "\t"      | 1
  line_break | "\n"      | 1
  many_lines | "\n \t"   | 200
}

test "a report shows the last five lines that aren't blank, as far as 400 bytes go" (
  drawn: List<Piece>,
) {
  pieces = drawn.first_items(30).map(piece => piece.text.repeat(piece.count))
  output = pieces.join("")
  lines = output.split('\n').list()
  var text = lines.filter(line => not line.is_blank()).join("\n")
  if lines[lines.size - 1].is_blank() { text.add("\n") }
  shown = text.last_bytes(400).lines().filter(line => not line.is_blank())
  expected = if output.is_empty() {
    "the command printed nothing\n"
  } else if output.is_blank() {
    "the command printed only blank lines\n"
  } else {
    "last output:\n" + shown.last_items(5).map(line => "  | {line}\n").join("")
  }

  expect reported_output(pieces) == expected
  expect reported_output([output]) == expected
}

test "no run of spaces hides the error before it" {
  spaces = " ".repeat(1000)
  expect reported_output(["error\n", spaces, "\n", spaces]) == "last output:\n  | error\n"
  expect reported_output(["error", spaces, "\n"]) == "last output:\n  | error{spaces[..80]}\n"
}
