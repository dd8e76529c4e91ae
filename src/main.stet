// parley checks a dialogue script, and plays it against an interactive command.
import cli
import io
import ./check { CheckedScript }

// Answers a command's prompts from a script.
type Command =
  | check(script: cli.File)  // look for mistakes in a script, and run nothing

Command is cli.Cli

// Ends the program with this exit code, after printing the message.
data Stop { code: u8, message: Text }

const refused: u8 = 2

fn load(file: cli.File) -> CheckedScript {
  text = io.read_text(file.path()) catch e {
    fail Stop { code: refused, message: "parley: {e.unquoted()}" }
  }

  check.load(text) catch e {
    lines = e.problems.map(problem => "{file.text()}:{problem.line}: {problem.message}")
    fail Stop { code: refused, message: lines.join("\n") }
  }
}

fn run(command: Command) {
  match command {
    :check(file) => _ = load(file)
  }
}

fn main() -> u8 {
  command = cli.read<Command>("parley") catch e { return cli.report(e) }
  run(command) catch stop {
    io.print_error(stop.message)
    return stop.code
  }

  0
}
