// Explains a failed run. It never quotes the script's answers, since one may be a password.
import time
import unix
import ./holder { Ending }
import ./mask { Secrets }
import ./near_miss
import ./player { Failure, MissedPhrases, Reason }
import ./quote { quoted }
import ./script { Case }
import ./tail { Tail }
import ./typed_line { max_line_size }

pub fn describe(script_name: Str, failure: Failure, tail: Tail, secrets: Secrets) -> Text {
  section = if failure.section is some(label) { " in {label}:" } else { "" }
  var lines: List<Text> = ["{script_name}:{failure.line}:{section} {reason_text(failure.reason)}"]
  lines.append(miss_lines(failure.missed, secrets))
  lines.append(output_lines(tail))
  lines.join("\n")
}

fn miss_lines(missed: MissedPhrases, secrets: Secrets) -> List<Text> {
  if missed.cases.is_empty() { return [] }

  var lines: List<Text> = ["expected:"]
  for case in missed.cases { lines.push("  {phrase_text(case)}") }
  if missed.closeness.unread_size > 0 {
    unread = missed.closeness.unread_size.with_noun("byte", "bytes")
    lines.push("there was no time to search the last {unread} of output")
  }

  if near_miss.first_whole(missed.closeness.trackers) is some(late) {
    lines.push("came too late: {phrase_text(missed.cases[late])}")
    return lines
  }

  index = near_miss.nearest(missed.closeness.trackers) else {
    lines.push("nearest miss: none, since no new output had anything in common with a phrase")
    return lines
  }

  tracker = missed.closeness.trackers[index]
  lines.push("nearest miss, {tracker.fewest_edits.with_noun("edit", "edits")} away:")
  lines.push("  wanted {phrase_text(missed.cases[index])}")
  lines.push("  saw    {quoted(tracker.excerpt(secrets))}")
  lines
}

fn phrase_text(case: Case) -> Text {
  phrase = case.phrase() else panic("only a phrase can be missed")
  "{phrase.source} (line {case.line})"
}

fn output_lines(tail: Tail) -> List<Text> {
  if tail.output_size == 0 { return ["the command printed nothing"] }
  shown = tail.lines()
  if shown.is_empty() { return ["the command printed only blank lines"] }

  var lines: List<Text> = ["last output:"]
  for line in shown { lines.push("  | {line}") }
  lines
}

fn reason_text(reason: Reason) -> Text {
  match reason {
    :timed_out(deadline) =>
      "stalled: nothing that was expected came in {time.format_duration(deadline)}"
    :too_much_output(deadline) =>
      "{reason_text(:timed_out(deadline))}, and there was too much output to go on"
    :still_running(deadline) =>
      "stalled: the script is done, but the command didn't exit in {time.format_duration(deadline)}"
    :not_reading(deadline) =>
      "stalled: the command didn't take the answer in {time.format_duration(deadline)}"
    :echo_stayed_on(deadline) => "stalled: a secret needs the echo off, but the echo stayed on for {time.format_duration(deadline)}"
    :ended(ending) => "the command {ending_text(ending)}, which wasn't expected here"
    :line_too_long =>
      "the answer wasn't typed, since the terminal takes lines of at most {max_line_size} bytes"
    :out_of_retries(retry) =>
      "gave up after retrying {retry.label} {retry.count.with_noun("time", "times")}"
    :gave_up(message) => "failed: {message}"
    :print_failed(cause) => "couldn't print: {cause}"
    :interrupted => "interrupted"
  }
}

fn ending_text(ending: Ending) -> Text {
  match ending {
    :exited(code) => "exited with {code}"
    :killed(number) if unix.SignalKind.of_number(number) is some(signal) =>
      "was killed by SIG{signal.name.upper_ascii()}"
    :killed(number) => "was killed by signal {number}"
  }
}

pub fn exit_code(reason: Reason) -> u8 {
  match reason {
    :gave_up(_) | :out_of_retries(_) | :line_too_long | :print_failed(_) | :interrupted => 1
    :timed_out(_)
      | :too_much_output(_)
      | :still_running(_)
      | :not_reading(_)
      | :echo_stayed_on(_) => 3
    :ended(_) => 4
  }
}
