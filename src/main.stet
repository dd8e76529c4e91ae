// parley checks a dialogue script, and plays it against an interactive command.
import cli
import io
import sockets
import system
import ./check { CheckedScript }
import ./given
import ./holder
import ./log_file
import ./mask { Secrets }
import ./player
import ./refusal { Refusal, refusal }
import ./report
import ./run_log { RunLog }
import ./session { Session }

// Answers a command's prompts from a script.
type Command =
  | check(script: cli.File)  // look for mistakes in a script, and run nothing
  | run(script: cli.File, command: CommandLine, RunOptions)  // check a script, and play it

type CommandLine = List<Text> where it.size > 0

data RunOptions {
  inputs: List<(Text, Text)>,                   // give one of the script's inputs its value
  secret_files: List<(Text, cli.Setting)>,      // read one of its secrets from a file or a pipe
  secret_variables: List<(Text, cli.Setting)>,  // take one of its secrets from the environment
  show: Bool,                                   // copy the command's output to standard error
  log: cli.File?,                               // add the output and the answers to this file
}

Command is cli.Cli

RunOptions is cli.Cli {
  inputs as "--set NAME=VALUE",
  secret_files as "--secret NAME=FILE",
  secret_variables as "--secret-env NAME=VARIABLE",
  log as "--log FILE"
}

// The command is only started once its script has passed the check.
claim before Session.start(_, _, _) { check.load returned _ }

// No input or secret presses Enter, or any control key but Tab.
claim before player.play(_, values, _) { given.are_plain_keys(values) }
claim before Session.start(_, _, _) { given.input_values returned _ }
claim before Session.start(_, _, _) { given.secret_values returned _ }

// Ends the program with this exit code, after printing the message.
data Stop { code: u8, message: Text }

// The exit code when the command hasn't been started.
const refused: u8 = 2

fn load(file: cli.File) -> CheckedScript {
  text = io.read_text(file.path()) catch e { fail refusal("{e.unquoted()}") }

  check.load(text) catch e {
    lines = e.problems.map(problem => "{file.text()}:{problem.line}: {problem.message}")
    fail Stop { code: refused, message: lines.join("\n") }
  }
}

fn start(words: CommandLine, options: RunOptions, secrets: Secrets, take log: RunLog?) -> Session {
  variables = options.secret_variables.map(((_, variable)) => variable.setting())
  Session.start(
    words[0],
    words[1..],
    options.show,
    secrets: secrets,
    withheld_variables: variables,
    log: log,
  ) catch e {
    program = secrets.mask_name(words[0])
    match e {
      :not_runnable => fail refusal("can't run {program}: it isn't a program, and has no #! line")
      :failed(cause) => fail refusal("can't run {program}: {cause}")
    }
  }
}

fn play(file: cli.File, words: CommandLine, options: RunOptions) {
  checked = load(file)
  script = checked.script
  sources = given.secret_sources(
    script.secrets, options.inputs, options.secret_files, options.secret_variables,
  )
  var values = given.input_values(script.inputs, options.inputs)
  secret_values = given.secret_values(sources, script.deadline)
  for name, value in secret_values { values[name] = value }

  secrets = Secrets(secret_values.values())
  log = if options.log is some(name) {
    some(log_file.open(name, file, sources, secrets))
  } else {
    none
  }

  var running = start(words, options, secrets, log)
  _ = player.play(checked, values, edit running) catch failure {
    description = report.describe(file.text(), failure, running.transcript.final_tail(), secrets)
    var message = below_output(description, options)
    if running.close(description) is some(cause) { message.add("\n{log_warning(cause)}") }
    fail Stop { code: report.exit_code(failure.reason), message }
  }

  if running.close() is some(cause) {
    session.open_error_stream().print_last(below_output(log_warning(cause), options))
  }
}

// The output that was shown may have stopped in the middle of a line.
fn below_output(message: Str, options: RunOptions) -> Text {
  if options.show { "\n{message}" } else { message }
}

fn log_warning(cause: system.FsError) -> Text { "parley: couldn't write the log: {cause}" }

fn run(command: Command) -> u8 {
  claim if result == 0 { check.load returned _ }
  claim if result == 0 and command is :run(_, _, _) { player.play returned _ }

  match command {
    :check(file) => _ = load(file)
    :run(file, words, options) => play(file, words, options)
  } catch e {
    stop = match e {
      Stop(ending) => ending
      Refusal(why) => Stop { code: refused, message: "parley: {why.message}" }
    }

    session.open_error_stream().print_last(stop.message)
    return stop.code
  }

  0
}

fn reworded(error: cli.Error) -> cli.Error {
  message: LogLine = match error.reason {
    // After a script and a command, -h was meant for the command, and mustn't pass for a success.
    :help if error.operand_count >= 2 => "put -- before a command that has options"

    // cli says NAME=VALUE of any pair, which would invite a password on the command line.
    :no_pair if error.name == "--secret" => "--secret takes NAME=FILE"
    :no_pair if error.name == "--secret-env" => "--secret-env takes NAME=VARIABLE"
    else => return error
  }

  cli.invalid("parley", message)
}

fn main() -> u8 {
  claim if run called { run returned result }

  // Apart from a bad command line, only a helper that a run has started skips `run`.
  claim run called or cli.read failed _ or holder.own_role returned some(_)

  if holder.own_role() is some(role) { return holder.play_role(role) }

  command = cli.read<Command>("parley", prints_help: false) catch e {
    return cli.report(reworded(e))
  }

  (code, received) = sockets.until_signal([:int, :term, :hup], 10s, () => run(command))
  if received is some(signal) { Signals.exit_with_signal(signal) }
  code
}
