// Tests the values that whole runs are given.
import exec { Script }
import shlex
import server/scenarios { CommandResult, run_command }
import ./holder { this_program }
import ./main { registration, with_script }

with scenarios

test "a line break in a value doesn't answer the next prompt" {
  with_script("input name\nsend \"\{name}\"\nwait for \"Erase? \"\nsend \"n\"\ndone", () => {
    Exec.register(this_program, Script { steps: [:stdout("Erase? "), :read_until("n\r")] })
    expect run_command("run s --set 'name=web\ny' setup").exit_code == 2
  })
}

test "a value is typed as it is, unless it has a control key, and then nothing is started" {
  (before, after) = each(("", ""), ("s3", "cret"), ("s3cret", ""))
  with_script("input a\ninput b\nsend \"\{a}\{b}\"\ndone", () => {
    Exec.register(this_program, Script { steps: [:read_until("\r")] })
    for byte in 1..=0x7f {
      value = "{before}{Char(u8(byte))}{after}"
      earlier_calls = Exec.calls.size
      result = run_command(shlex.join(["run", "s", "--set", "a=é", "--set", "b={value}", "setup"]))
      if byte is 1..=8 | 10..=31 | 127 {
        stderr = "parley: the value of b has a line break or another control character\n"
        expect result == CommandResult { exit_code: 2, stderr }
        expect not Exec.calls[earlier_calls..].any(call => call[0] == this_program)
      } else {
        expect result == CommandResult {} and Exec.stdin_of(Exec.calls.size - 1) == "é{value}\r"
      }
    }
  })
}

test "a value needn't be UTF-8" {
  bytes: List<u8> = [u8(each(0x80..=0xff))]
  expect input_values(["a"], [("a", system.decode_file_name(bytes))])["a"] == bytes
}

test "a secret comes from a file, less one line break, or from a variable" {
  value = each("k", " é=\t ", "k".repeat(4095))
  (option, ending) = each(
    ("--secret key=f", ""),
    ("--secret key=f", "\n"),
    ("--secret key=f", "\r\n"),
    ("--secret-env key=V", ""),
  )
  with_script(registration, secret: "{value}{ending}", () => {
    Exec.register(this_program, Script { steps: [:read_until("\r")] })
    expect run_command("run s {option} setup") == CommandResult {}
    expect Exec.stdin_of(Exec.calls.size - 1) == "<{value}>\r"
  })
}

fn expect_refusal(options: Str, contents: Str, message: Str) {
  with_script("input user\n{registration}", secret: contents, () => {
    Exec.register(this_program, Script {})
    expect run_command("run s --set user=ann {options} setup")
      == CommandResult { exit_code: 2, stderr: "parley: {message}\n" }
    expect not Exec.calls.any(call => call[0] == this_program)
  })
}

test "nothing is started unless each secret is given once, in one of its two ways" {
  (options, message) = each(
    ("", "the script needs --secret key=FILE or --secret-env key=VARIABLE"),
    ("--secret key=f --secret pw=f", "the script has no secret named pw"),
    ("--secret key=f --secret user=f", "the script has no secret named user"),
    ("--secret key=f --secret-env user=V", "the script has no secret named user"),
    ("--secret key=f --secret key=f", "the secret key is given twice"),
    ("--secret key=f --secret-env key=V", "the secret key is given twice"),
    ("--set key=hunter2", "key is a secret, so --set can't give it"),
    ("--secret key=f --set key=hunter2", "key is a secret, so --set can't give it"),
    ("--secret key=hunter2", "the secret key can't be read: no such file or folder"),
    ("--secret-env key=hunter2", "the secret key is missing, since its variable isn't set"),
  )
  expect_refusal(options, "hunter2", message)
}

test "a secret that's empty or too long is refused" {
  option = each("--secret key=f", "--secret-env key=V")
  expect_refusal(option, "k".repeat(each(4096, 4098)), "the secret key is over 4095 bytes")

  // A simulated variable can't be empty, so test/secrets.sh tries that.
  expect_refusal("--secret key=f", each("", "\r\n"), "the secret key is empty")
}

test "a secret with a control key is refused" {
  message = "the value of key has a line break or another control character"
  for contents in ["a\n\n", "a\n\r\n", "a\r", "a\nb", "a\u{3}", "\u{7f}a"] {
    expect_refusal("--secret key=f", contents, message)
  }

  expect_refusal("--secret-env key=V", "a\n", message)
}
