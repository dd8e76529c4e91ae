// A slow model of masking, from README.md, which knows the whole text in advance.
import random { Rng }

// Says of each byte whether it's in a value.
pub fn hidden_in(text: [u8], values: [List<u8>]) -> List<Bool> {
  var hidden = List.filled(text.size, false)
  for value in values {
    for start in 0..text.size {
      if text[start..].starts_with(value) { hidden[start..start + value.size].fill(true) }
    }
  }

  hidden
}

// Also hides a value's start at the end of the output.
pub fn hidden_in_output(output: [u8], values: [List<u8>], min_size: Int = 4) -> List<Bool> {
  var hidden = hidden_in(output, values)
  for start in 0..=output.size - min_size {
    if values.any(value => value.starts_with(output[start..])) { hidden[start..].fill(true) }
  }

  hidden
}

pub fn written(text: [u8], hidden: [Bool]) -> List<u8> {
  var masked = List<u8>()
  for at, byte in text {
    if not hidden[at] {
      masked.push(byte)
    } else if at == 0 or not hidden[at - 1] {
      masked.extend("[secret]")
    }
  }

  masked
}

// With only two letters, values often overlap themselves and each other.
pub fn draw_values(edit rng: Rng) -> List<List<u8>> {
  var values = List<List<u8>>()
  for _ in 0..rng.between(1, 3) {
    size = rng.between(1, 9)
    values.push(List.filled_by(size, _ => "ab".bytes[rng.below(2)]))
  }

  values
}

// Whole values, their starts, and other bytes.
pub fn draw_output(edit rng: Rng, values: [List<u8>]) -> List<u8> {
  var output = List<u8>()
  for _ in 0..rng.below(16) {
    value = values[rng.below(values.size)]
    match rng.below(4) {
      0 => output.extend(value)
      1 => output.extend(value[..rng.below(value.size)])
      else => output.push("abc\n".bytes[rng.below(4)])
    }
  }

  output
}
