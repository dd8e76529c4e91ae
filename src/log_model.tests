// A slow model of the log, from README.md, which knows the whole run in advance.
import ./mask_model { hidden_in, written }

// `offset` is how much output had been read when the answer was typed.
pub data Answer { offset: Int, line: Int, keys: List<u8> }

// `hidden` says of each byte of the output whether it's masked. Of the keys that need quoting, this
// only knows Enter and the line feed.
pub fn expected_log(
  output: [u8],
  hidden: [Bool],
  answers: [Answer],
  secrets: [List<u8>],
  ending: Str? = none,
) -> List<u8> {
  var log = List<u8>(), start = 0
  for answer in answers {
    if answer.offset > output.size { break }
    log.append(written(output[start..answer.offset], hidden[start..answer.offset]))
    start = answer.offset
    keys = written(answer.keys, hidden_in(answer.keys, secrets)).utf8_lossy()
    escaped = keys.replace("\r", `\r`).replace("\n", `\n`)
    add_line(edit log, "[line {answer.line} typed \"{escaped}\"]")
  }

  log.append(written(output[start..], hidden[start..]))
  if ending is some(line) { add_line(edit log, line) }
  log
}

fn add_line(edit log: List<u8>, line: Str) {
  if not log.is_empty() and not log.ends_with("\n") { log.push('\n') }
  log.extend("{line}\n")
}
