// These tests run the real main on a simulated machine.
import server/scenarios { CommandResult, run_command }

// Runs a test's commands on a machine where the file "s" holds this script.
fn with_script(text: Str, scene: fn()) {
  scenarios.run(main, autostart: false, files: [("s", text.bytes)], scene)
}

test "check accepts a sound script in silence" with scenarios {
  with_script("wait for \"Name: \"\nsend \"ann\"\ndone", () => {
    expect run_command("check s") == CommandResult {}
  })
}

test "check lists the problems by line" with scenarios {
  with_script("goto a\ngoto b", () => {
    stderr = "s:1: there's no label named a\ns:2: there's no label named b\n"
    expect run_command("check s") == CommandResult { exit_code: 2, stderr }
  })
}

test "a missing script is reported" with scenarios {
  with_script("", () => {
    stderr = "parley: x: no such file or folder\n"
    expect run_command("check x") == CommandResult { exit_code: 2, stderr }
  })
}
