// Sets up a fake command and its terminal.
import exec { FakeExec, Script, ScriptStep, Scripts }
import ./holder { this_program }

with Exec, Scripts = FakeExec.new()

// Gives the terminal its usual modes, with the echo on or off. Until then it has none to look at.
pub fn set_echo(is_on: Bool) {
  var modes = exec.TerminalModes {}
  modes.set([:echo], is_on)
  Exec.terminal = modes
}

// The next session's command exits after `lifetime`. Its terminal can outlast it, as one does if a
// `tee` or a service has it open. It belongs to the child that's returned, which takes the `steps`
// and then closes it.
pub fn prepare_command(lifetime: Duration, steps: [ScriptStep], code: Int = 0) -> exec.Child {
  Exec.register_once("writer", Script { steps })
  streams = exec.Start { input: :terminal, output: :terminal, error: :terminal }
  :started(writer) = exec.start(exec.any_program("writer"), streams) else panic("it has a script")
  Exec.stream.answer_next(Exec.stream(writer, :input))
  Exec.register_once(this_program, Script { steps: [:sleep(lifetime)], code })

  // This plays the sink, so that each call of `Exec` has a child.
  Exec.register(this_program, Script {})
  writer
}
