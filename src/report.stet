// Explains a failed run. It never quotes an answer, since that may be a password.
import time
import unix
import ./player { Failure, Reason }
import ./session { Ending }

pub fn describe(script_name: Str, failure: Failure) -> Text {
  section = if failure.section is some(label) { " in {label}:" } else { "" }
  "{script_name}:{failure.line}:{section} {reason_text(failure.reason)}"
}

fn reason_text(reason: Reason) -> Text {
  match reason {
    :timed_out(deadline) =>
      "stalled: nothing that was expected came in {time.format_duration(deadline)}"
    :still_running(deadline) =>
      "stalled: the script is done, but the command didn't exit in {time.format_duration(deadline)}"
    :not_reading(deadline) =>
      "stalled: the command didn't take the answer in {time.format_duration(deadline)}"
    :ended(ending) => "the command {ending_text(ending)}, which wasn't expected here"
    :line_too_long => "the answer wasn't typed, since the terminal takes lines of at most {session.max_line_size} bytes"
    :out_of_retries(retry) =>
      "gave up after retrying {retry.label} {retry.count.with_noun("time", "times")}"
    :gave_up(message) => "failed: {message}"
    :output_lost(cause) => "couldn't print: {cause}"
  }
}

fn ending_text(ending: Ending) -> Text {
  match ending {
    :exited(code) => "exited with {code}"
    :killed(number) if unix.SignalKind.of_number(number) is some(signal) =>
      "was killed by SIG{signal.name.upper_ascii()}"
    :killed(number) => "was killed by signal {number}"
  }
}

pub fn exit_code(reason: Reason) -> u8 {
  match reason {
    :gave_up(_) | :out_of_retries(_) | :line_too_long | :output_lost(_) => 1
    :timed_out(_) | :still_running(_) | :not_reading(_) => 3
    :ended(_) => 4
  }
}
