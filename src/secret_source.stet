// Reads a secret's value from where the command line says that it is.
import cli
import io
import system { Setting }
import tasks
import time
import ./script { Deadline }

// A file isn't a cli.File, since cli would refuse an empty path without naming the secret.
pub type Source = file(cli.Setting) | variable(cli.Setting)

// `why` follows the secret's name in a message. It leaves out the file or the variable, since the
// value may have been put in its place by mistake.
pub data Unusable { why: Text }

const max_size = 4095
const too_long: Text = "is over {max_size} bytes"

pub fn Source.read(self, deadline: Deadline) -> List<u8> {
  claim if succeeds { 1 <= result.size <= 4095 }

  value = match self {
    :file(file) => read_file(file.setting(), deadline)
    :variable(name) => Env.get_any(name.text())?.exact_bytes()
      else fail Unusable { why: "is missing, since its variable isn't set" }
  }

  if value.is_empty() { fail Unusable { why: "is empty" } }
  if value.size > max_size { fail Unusable { why: too_long } }
  value
}

pub fn Source.path(self) -> Path? {
  if self is :file(file) { "{file.setting()}" } else { none }
}

fn read_file(file: Setting, deadline: Deadline) -> List<u8> {
  // Standard input may be a socket, which can't be opened by its name.
  path: Path? = if file == "/dev/stdin" { none } else { some("{file}") }
  bytes = tasks.limit_waits(
    deadline,
    () => io.reader_or_stdin(path).read_all(max_size + "\r\n".size),
  ) catch e {
    why: Text = match e.reason {
      :too_large => too_long
      :busy => "didn't come in {time.format_duration(deadline)}"
      else => "can't be read: {e.reason}"
    }

    fail Unusable { why }
  }

  bytes.strip_suffix("\r\n") else bytes.strip_suffix("\n") else bytes
}
