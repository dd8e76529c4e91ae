// These tests run the real main on a simulated machine.
import exec { Script }
import server/scenarios { CommandResult, run_command }

// Runs a test's commands on a machine where the file "s" holds this script.
fn with_script(text: Str, scene: fn()) {
  scenarios.run(main, autostart: false, files: [("s", text.bytes)], scene)
}

test "check accepts a sound script in silence" with scenarios {
  with_script("wait for \"Name: \"\nsend \"ann\"\ndone", () => {
    expect run_command("check s") == CommandResult {}
  })
}

test "check lists the problems by line" with scenarios {
  with_script("goto a\ngoto b", () => {
    stderr = "s:1: there's no label named a\ns:2: there's no label named b\n"
    expect run_command("check s") == CommandResult { exit_code: 2, stderr }
  })
}

test "a missing script is reported" with scenarios {
  with_script("", () => {
    stderr = "parley: x: no such file or folder\n"
    expect run_command("check x") == CommandResult { exit_code: 2, stderr }
  })
}

const greeting: Str = `
  input user
  greet:
    wait 5s for "Your name: "
    send "{user}"
    wait for "Welcome, {user}. Your id is {?id}\n"
    print "id={id}"
    done
  `

test "run plays a script, and prints what it captured" with scenarios {
  with_script(greeting, () => {
    Exec.register("setup", Script {
      steps: [
        :stdout("Your name: "),
        :read_until("a=b\r"),
        :stdout("Welcome, a=b. Your id is 7\r\n"),
      ],
    })

    expect run_command("run s --set user=a=b -- setup -v") == CommandResult { stdout: "id=7\n" }
    expect Exec.calls.last() == ["setup", "-v"]
  })
}

test "nothing is started if the script or its inputs are wrong" with scenarios {
  (text, options, message) = each(
    (`send "{a}"` + "\ndone", "", "s:1: a isn't an input, and nothing captures it"),
    ("pause 1s", "", "s:1: dead end: the script can run off its end without `done` or `fail`"),
    ("input a\ndone", "", "parley: the script needs --set a=VALUE"),
    ("input a\ndone", "--set a=1 --set a=2", "parley: a is set twice"),
    ("done", "--set a=1", "parley: the script has no input named a"),
  )
  with_script(text, () => {
    Exec.register("setup", Script {})
    expect run_command("run s {options} setup")
      == CommandResult { exit_code: 2, stderr: "{message}\n" }
    expect not Exec.calls.any(call => call[0] == "setup")
  })
}

test "a stall is reported with its position" with scenarios {
  with_script(greeting, () => {
    Exec.register("setup", Script { steps: [:sleep(1h)] })
    stderr = "s:3: in greet: stalled: nothing that was expected came in 5s\n"
    expect run_command("run s --set user=ann setup") == CommandResult { exit_code: 3, stderr }
    expect Exec.signals.first() == :term
  })
}

test "an early exit is reported with its position" with scenarios {
  with_script(greeting, () => {
    Exec.register("setup", Script { code: 9 })
    stderr = "s:3: in greet: the command exited with 9, which wasn't expected here\n"
    expect run_command("run s --set user=ann setup") == CommandResult { exit_code: 4, stderr }
  })
}
