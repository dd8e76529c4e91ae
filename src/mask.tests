import random
import ./mask_model { draw_output, draw_values, hidden_in, hidden_in_output, settled_size, written }

fn masked(values: [Str], text: Str) -> Text {
  Secrets(values.map(value => copy value.bytes)).mask(text).utf8_lossy()
}

test "values that overlap or touch get one label" {
  expect masked(["abcd", "cdef"], "abcdef abcdabcd abc xcdefx")
    == "[secret] [secret] abc x[secret]x"
  expect masked(["aba"], "ababa ab") == "[secret] ab"
}

test "a label isn't masked again" { expect masked(["secret", "e"], "a secret") == "a [secret]" }

test "a finished text keeps its zero bytes, and a value's start at its end" {
  expect masked(["hunter2"], "\u{0}hunter2\u{0}\u{0}hunte") == "\u{0}[secret]\u{0}\u{0}hunte"
}

test "a finished text is masked as the model says" (seed: u64) {
  var rng = random.new(seed)
  values = draw_values(edit rng)
  text = draw_output(edit rng, values)
  expect Secrets(values).mask(text) == written(text, hidden_in(text, values))
}

test "at any split, only what may still be a value is held back, and the end is masked" (
  seed: u64,
) {
  var rng = random.new(seed)
  values = draw_values(edit rng)
  output = draw_output(edit rng, values)
  var blotter = Blotter(Secrets(values)), labeler = Labeler(), shown = List<u8>(), size = 0
  while size < output.size {
    piece = output[size..].first_items(rng.below(6))
    size += piece.size
    shown.append(labeler.add(blotter.add(piece)))

    text = output[..size]
    (sure, settled) = (hidden_in(text, values), settled_size(text, values))
    expect shown == written(text[..settled], sure[..settled])

    var last_labeler = copy labeler
    expect shown + last_labeler.add(blotter.rest()) == written(text, hidden_in_output(text, values))
  }
}
