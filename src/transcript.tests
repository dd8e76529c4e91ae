import io
import random
import system { FakeDisk }
import ./log_model { expected_log }
import ./mask_model { draw_output, draw_values, hidden_in, hidden_in_output, settled_size }

with Fs, Disk, FileInfo, FileControl = FakeDisk.new()

test "at any split, the log is up to date as far as what may still be a secret" (seed: u64) {
  var rng = random.new(seed)
  values = draw_values(edit rng)
  output = draw_output(edit rng, values)
  var transcript = Transcript(Secrets(values), none, RunLog.open("log"))
  var answers = List<log_model.Answer>(), size = 0
  while size < output.size {
    if rng.chance(0.3) {
      answer = log_model.Answer {
        offset: size,
        line: answers.size,
        keys: draw_output(edit rng, values),
      }

      transcript.add_note(answer.line, answer.keys)
      answers.push(answer)
    } else {
      piece = output[size..].first_items(rng.below(6))
      size += piece.size
      transcript.add_output(piece)
    }

    text = output[..size]
    (sure, settled) = (hidden_in(text, values), settled_size(text, values))
    expect io.read("log") == expected_log(text[..settled], sure[..settled], answers, values)
  }

  expect transcript.finish(none) is none
  expect io.read("log")
    == expected_log(output, hidden_in_output(output, values), answers, values, "[done]")
}
