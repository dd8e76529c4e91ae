// A slow model of masking, from README.md, which knows the whole text in advance.
import random { Rng }

// Says of each byte whether it's in a value, or in twelve or more bytes in a row of one.
pub fn hidden_in(text: [u8], values: [List<u8>]) -> List<Bool> {
  var hidden = List.filled(text.size, false)
  for value in values {
    for start in 0..text.size {
      var end = start
      while end < text.size and value.contains(text[start..=end]) { end += 1 }
      if end - start == value.size or end - start >= 12 { hidden[start..end].fill(true) }
    }
  }

  hidden
}

// Also hides a value's start at the end of the output.
pub fn hidden_in_output(output: [u8], values: [List<u8>]) -> List<Bool> {
  var hidden = hidden_in(output, values)
  for start in 0..=output.size - 4 {
    if values.any(value => value.starts_with(output[start..])) { hidden[start..].fill(true) }
  }

  hidden
}

// How much of the text comes before the first byte that isn't hidden, but that the rest of some
// value would hide if it came next.
pub fn settled_size(text: [u8], values: [List<u8>]) -> Int {
  hidden = hidden_in(text, values)
  for start in 0..text.size {
    for value in values {
      at = value.find_bytes(text[start..]) else continue
      if at == 0 or value.size - at >= 12 {
        return start + (hidden[start..].find(false) else text.size - start)
      }
    }
  }

  text.size
}

pub fn written(text: [u8], hidden: [Bool]) -> List<u8> {
  var masked = List<u8>()
  for at, byte in text {
    if not hidden[at] {
      masked.push(byte)
    } else if at == 0 or not hidden[at - 1] {
      masked.extend("[secret]")
    }
  }

  masked
}

// With only two letters, values often overlap themselves and each other.
pub fn draw_values(edit rng: Rng) -> List<List<u8>> {
  var values = List<List<u8>>()
  for _ in 0..rng.between(1, 3) {
    size = if rng.chance(0.5) { rng.between(1, 9) } else { rng.between(10, 24) }
    values.push(List.filled_by(size, _ => "ab".bytes[rng.below(2)]))
  }

  values
}

// Whole values, their starts, other pieces of them, and other bytes.
pub fn draw_output(edit rng: Rng, values: [List<u8>]) -> List<u8> {
  var output = List<u8>()
  for _ in 0..rng.below(16) {
    value = values[rng.below(values.size)]
    match rng.below(5) {
      0 => output.extend(value)
      1 => output.extend(value[..rng.below(value.size)])
      2 => output.extend(value[rng.below(value.size)..].first_items(rng.between(8, 16)))
      else => output.push("abc\n".bytes[rng.below(4)])
    }
  }

  output
}
