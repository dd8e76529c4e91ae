// Tests that a whole run masks its secrets in all that it writes.
import exec { Script }
import random
import tasks
import server/scenarios { CommandResult, run_command, start_command }
import ./holder { this_program }
import ./main { logged, printing, run_once, with_script }

with scenarios

// Plays the lines with a secret, against a command that prints these pieces and exits with 1.
fn run_masked(
  lines: Str,
  pieces: [Str],
  value: Str = "hunter2",
  options: Str = "",
) -> CommandResult {
  run_once(lines, printing(pieces), options, value).result
}

test "--show masks a value at any split, even with a color in it, and its start at the end" {
  (end, shown_end) = each(("hun", "hun"), ("hunt", "[secret]"), ("hunte\n", "hunte\n"))
  output = "hunt url=hun\u{1b}[1mter2hunter2@db {end}"
  split = each(0..=output.size)
  expect run_masked("wait for exit; done", [output[..split], output[split..]], options: "--show")
    == CommandResult { stderr: "hunt url=[secret]@db {shown_end}" }
}

test "--show holds back only what may still be a secret" {
  with_script("secret pw\ndone", secret: "hunter2", () => {
    Exec.register(this_program, Script {
      steps: [:stdout("a hunter2 hunte"), :sleep(9s), :stdout("d")],
    })

    process = start_command("run s --secret pw=f --show setup")
    _ = tasks.sleep(5s)
    expect process.stderr() == "a [secret] "
    expect process.wait_for_exit(1m) == 0 and process.stderr() == "a [secret] hunted"
  })
}

test "print and fail are masked, but phrases, captures and `if` see the real text" {
  lines = `wait for "<hun{?x}>"; print "{x} hun{x}"; if x is "ter2" fail "hun{x}!"; done`
  stderr = "s:4: failed: [secret]!\nlast output:\n  | <[secret]>\n"
  expect run_masked(lines, ["<hunter2>"])
    == CommandResult { exit_code: 1, stdout: "ter2 [secret]\n", stderr }
}

test "a captured secret is typed as it is" {
  with_script("secret pw\nwait for \"<\{?x}>\"\nsend \"\{x}\"\ndone", secret: "hunter2", () => {
    Exec.register(this_program, Script { steps: [:stdout("<hunter2>"), :read_until("\r")] })
    expect run_command("run s --secret pw=f setup") == CommandResult {}
    expect Exec.stdin_of(Exec.calls.size - 1) == "hunter2\r"
  })
}

test "the last output is masked where it begins or ends inside a value" {
  dots = ".".repeat(each(390..=395))
  expect run_masked("done", ["hunter2{dots}hunt"]).stderr
    .ends_with(":\n  | [secret]{dots}[secret]\n")
}

test "a value's own blanks aren't trimmed from the last output" {
  spaces = " ".repeat(100)
  expect run_masked("done", ["pass\t{spaces}\n"], "pass\t").stderr
    .ends_with("| [secret]{spaces[..80]}\n")
}

test "the nearest miss counts edits in the real text, and phrases are listed as they were written" {
  stderr = `
    s:2: the command exited with 1, which wasn't expected here
    expected:
      "Url=hunter2@" (line 2)
    nearest miss, 1 edit away:
      wanted "Url=hunter2@" (line 2)
      saw    "url=[secret]@db [secret]"
    last output:
      | url=[secret]@db [secret]
    `
  expect run_masked(`wait for "Url=hunter2@"; done`, ["url=hunter2@db hunt"])
    == CommandResult { exit_code: 4, stderr: "{stderr}\n" }
}

fn quote_in(result: CommandResult) -> Text {
  (result.stderr.cut_text("saw    ").1 else panic("there's a nearest miss")).cut('\n').0
}

test "a quote is masked if the last match ended inside a value" {
  between = each(
    "",
    `wait 1ms; on "never"; on timeout`,
    `top:; wait 1ms; on "never"; on timeout retry top 2 times else goto end; end:`,
  )
  lines = `wait for "h"; wait for "un"; ` + between + `; wait for "Name:"; done`
  expect quote_in(run_masked(lines, ["hunter2 name:"])) == `"[secret] name:"`
}

test "a quote is masked even if it has just one byte of the longest value at each end" {
  value = "\"{"k".repeat(4093)}\\"
  dots = ".".repeat(79)
  result = run_masked(`wait for "Name:"; done`, [value, "{dots}name:{dots}\"", value[1..]], value)
  expect quote_in(result) == "\"[secret]{dots}name:{dots}[secret]\""
}

test "the values of several secrets are masked together" {
  script = "secret a\nsecret b\nwait 5s for \"<\{?all}>\"\nprint \"\{all}\"\ndone"
  with_script(script, secret: "abcd\n", () => {
    scenarios.write_file("g", "cdef\n")
    Exec.register(this_program, Script { steps: [:stdout("<abcdef abcdabcd abc xcdefx>")] })
    expect run_command("run s --secret a=f --secret b=g setup")
      == CommandResult { stdout: "[secret] [secret] abc x[secret]x\n" }
  })
}

test "twelve bytes in a row of a secret are masked, despite a delay and a color, but not eleven" {
  pieces: [Str] = [
    "<0123456789ab 123456789ab 456789a",
    "\u{1b}[1mbcdefXYZ! ghp_0123456789abcdefXYZ>",
  ]
  lines = `wait for "<{?all}>"; print "{all}"; wait for exit; done`
  expect run_masked(lines, pieces, "ghp_0123456789abcdefXYZ")
    == CommandResult { stdout: "[secret] 123456789ab [secret]! [secret]\n" }
}

test "no twelve bytes in a row of a secret are in anything that a run writes" (seed: u64) {
  var rng = random.new(seed)
  var letters = copy "bcdfghjklmnpqrstvwxzBCDFGHJKLMNPQRSTVWXZ0123456789".bytes
  rng.shuffle(edit letters)
  secret = letters[..rng.between(12, letters.size)].utf8_lossy()

  // The dots move the pieces to where a report cuts its quotes.
  var text = "", steps = List<exec.ScriptStep>()
  for _ in 0..rng.between(1, 8) {
    start = rng.below(secret.size - 10)
    text.add(secret[start..rng.between(start, secret.size)])
    text.add(["", " name: ", ".".repeat(rng.below(90))][rng.below(3)])
  }

  for char in "<{text}>{text}".chars {
    if rng.chance(0.05) { steps.push(:sleep(10ms)) }
    steps.push(:stdout(if rng.chance(0.05) { "\u{1b}[1m{char}" } else { "{char}" }))
  }

  lines = `secret pw; wait for "<{?x}>"; print "{x}"; send "{x}"; `
    + `wait; on "Name:" done; on timeout fail "{x}"`
  with_script(lines, secret: secret, () => {
    Exec.register(this_program, Script { steps: steps + [:read_to_end] })
    result = run_command("run s --secret pw=f --show --log log setup")
    expect result.exit_code == 1
    written = [result.stdout, result.stderr, logged()].join("\n")
    for start in 0..=secret.size - 12 { expect not written.contains(secret[start..start + 12]) }
  })
}
