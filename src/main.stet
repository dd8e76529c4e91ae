// parley checks a dialogue script, and plays it against an interactive command.
import cli
import io
import sockets
import system
import ./check { CheckedScript }
import ./holder
import ./mask { Secrets }
import ./player
import ./report
import ./run_log { RunLog }
import ./script { Deadline }
import ./secret_source { Source }
import ./session { Session }
import ./template { Values }

// Answers a command's prompts from a script.
type Command =
  | check(script: cli.File)  // look for mistakes in a script, and run nothing
  | run(script: cli.File, command: CommandLine, RunOptions)  // check a script, and play it

type CommandLine = List<Text> where it.size > 0

data RunOptions {
  inputs: List<(Text, Text)>,                   // give one of the script's inputs its value
  secret_files: List<(Text, cli.Setting)>,      // read one of its secrets from a file or a pipe
  secret_variables: List<(Text, cli.Setting)>,  // take one of its secrets from the environment
  show: Bool,                                   // copy the command's output to standard error
  log: cli.File?,                               // add the output and the answers to this file
}

Command is cli.Cli

RunOptions is cli.Cli {
  inputs as "--set NAME=VALUE",
  secret_files as "--secret NAME=FILE",
  secret_variables as "--secret-env NAME=VARIABLE",
  log as "--log FILE"
}

// The command is only started once its script has passed the check.
claim before Session.start(_, _, _) { check.load returned _ }

// No input or secret presses Enter, or any control key but Tab.
claim before player.play(_, inputs, _) { are_plain_keys(inputs) }
claim before Session.start(_, _, _) { input_values returned _ }
claim before Session.start(_, _, _) { secret_values returned _ }

spec fn are_plain_keys(values: Values) -> Bool {
  every _, value in values {
    every key in value { key == '\t' or (key >= ' ' and key != 0x7f) }
  }
}

// Ends the program with this exit code, after printing the message.
data Stop { code: u8, message: Text }

// The exit code when the command hasn't been started.
const refused: u8 = 2

fn refusal(message: Str) -> Stop { Stop { code: refused, message: "parley: {message}" } }

fn load(file: cli.File) -> CheckedScript {
  text = io.read_text(file.path()) catch e { fail refusal("{e.unquoted()}") }

  check.load(text) catch e {
    lines = e.problems.map(problem => "{file.text()}:{problem.line}: {problem.message}")
    fail Stop { code: refused, message: lines.join("\n") }
  }
}

fn input_values(declared: [Text], given: [(Text, Text)]) -> Values {
  claim if succeeds { are_plain_keys(result) }

  var values = Values()
  for (name, value) in given {
    if not declared.has(name) { fail refusal("the script has no input named {name}") }
    if values.has(name) { fail refusal("{name} is set twice") }
    keys = system.raw_name_bytes(value)
    refuse_control_keys(name, keys)
    values[name] = keys
  }

  for name in declared {
    if not values.has(name) { fail refusal("the script needs --set {name}=VALUE") }
  }

  values
}

// The message leaves the value out, since it may be a password.
fn refuse_control_keys(name: Str, keys: [u8]) {
  if keys.any(key => key is 0x00..=0x08 | 0x0a..=0x1f | 0x7f) {
    fail refusal("the value of {name} has a line break or another control character")
  }
}

fn secret_sources(declared: [Text], options: RunOptions) -> Map<Text, Source> {
  for (name, _) in options.inputs {
    if declared.has(name) { fail refusal("{name} is a secret, so --set can't give it") }
  }

  given = options.secret_files.map(((name, file)) => (name, Source.file(file)))
    + options.secret_variables.map(((name, variable)) => (name, Source.variable(variable)))
  var sources = Map<Text, Source>()
  for (name, source) in given {
    if not declared.has(name) { fail refusal("the script has no secret named {name}") }
    if sources.has(name) { fail refusal("the secret {name} is given twice") }
    sources[name] = source
  }

  if declared.first_where(name => not sources.has(name)) is some(missing) {
    fail refusal("the script needs --secret {missing}=FILE or --secret-env {missing}=VARIABLE")
  }

  sources
}

fn secret_values(sources: Map<Text, Source>, deadline: Deadline) -> Values {
  claim if succeeds { are_plain_keys(result) }

  var values = Values()
  for name, source in sources {
    keys = source.read(deadline) catch e { fail refusal("the secret {name} {e.why}") }
    refuse_control_keys(name, keys)
    values[name] = keys
  }

  values
}

fn masked_name(name: Str, secrets: Secrets) -> Text {
  system.decode_file_name(secrets.mask(system.raw_name_bytes(name)))
}

fn open_log(
  file: cli.File,
  script: cli.File,
  sources: Map<Text, Source>,
  secrets: Secrets,
) -> RunLog {
  {
    if io.is_same_file(file.path(), script.path()) { fail refusal("the log can't be the script") }
    for name, source in sources {
      if source.path() is some(path) and io.is_same_file(file.path(), path) {
        fail refusal("the log can't be the file of the secret {name}")
      }
    }

    RunLog.open(file.path(), secrets)
  } catch io.Error(e) {
    fail refusal("can't open the log {masked_name(file.text(), secrets)}: {e.reason}")
  }
}

fn start(words: CommandLine, options: RunOptions, secrets: Secrets, take log: RunLog?) -> Session {
  variables = options.secret_variables.map(((_, variable)) => variable.setting())
  Session.start(
    words[0],
    words[1..],
    options.show,
    secrets: secrets,
    withheld_variables: variables,
    log: log,
  ) catch e {
    program = masked_name(words[0], secrets)
    match e {
      :not_runnable => fail refusal("can't run {program}: it isn't a program, and has no #! line")
      :failed(cause) => fail refusal("can't run {program}: {cause}")
    }
  }
}

fn play(file: cli.File, words: CommandLine, options: RunOptions) {
  checked = load(file)
  sources = secret_sources(checked.script.secrets, options)
  var values = input_values(checked.script.inputs, options.inputs)
  secrets = secret_values(sources, checked.script.deadline)
  for name, value in secrets { values[name] = value }

  masked = Secrets(secrets.values())
  log = if options.log is some(name) { some(open_log(name, file, sources, masked)) } else { none }
  var running = start(words, options, masked, log)
  _ = player.play(checked, values, edit running) catch failure {
    description = report.describe(file.text(), failure, running.final_tail(), running.secrets)
    var message = below_output(description, options)
    if running.close(description) is some(cause) { message.add("\n{log_warning(cause)}") }
    fail Stop { code: report.exit_code(failure.reason), message }
  }

  if running.close() is some(cause) {
    session.open_error_stream().print_last(below_output(log_warning(cause), options))
  }
}

// The output that was shown may have stopped in the middle of a line.
fn below_output(message: Str, options: RunOptions) -> Text {
  if options.show { "\n{message}" } else { message }
}

fn log_warning(cause: system.FsError) -> Text { "parley: couldn't write the log: {cause}" }

fn run(command: Command) -> u8 {
  claim if result == 0 { check.load returned _ }
  claim if result == 0 and command is :run(_, _, _) { player.play returned _ }

  match command {
    :check(file) => _ = load(file)
    :run(file, words, options) => play(file, words, options)
  } catch stop {
    session.open_error_stream().print_last(stop.message)
    return stop.code
  }

  0
}

fn reworded(error: cli.Error) -> cli.Error {
  message: LogLine = match error.reason {
    // After a script and a command, -h was meant for the command, and mustn't pass for a success.
    :help if error.operand_count >= 2 => "put -- before a command that has options"

    // cli says NAME=VALUE of any pair, which would invite a password on the command line.
    :no_pair if error.name == "--secret" => "--secret takes NAME=FILE"
    :no_pair if error.name == "--secret-env" => "--secret-env takes NAME=VARIABLE"
    else => return error
  }

  cli.invalid("parley", message)
}

fn main() -> u8 {
  claim if run called { run returned result }

  // Apart from a bad command line, only a helper that a run has started skips `run`.
  claim run called or cli.read failed _ or holder.own_role returned some(_)

  if holder.own_role() is some(role) { return holder.play_role(role) }

  command = cli.read<Command>("parley", prints_help: false) catch e {
    return cli.report(reworded(e))
  }

  (code, received) = sockets.until_signal([:int, :term, :hup], 10s, () => run(command))
  if received is some(signal) { Signals.exit_with_signal(signal) }
  code
}
