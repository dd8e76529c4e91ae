// Generated scripts, with every kind of line. The tests' models read a draft, and the program reads
// its text, so they share nothing.
import random { Rng }

// In words and phrases, x, y and z stand for values, and X, Y and Z capture them.
pub const names: Str = "xyz"

// A label is the number of the step that it's above.
pub type Jump =
  | next
  | goto(Int)
  | retry(label: Int, count: Int, otherwise: Int?)
  | give_up(Text)
  | done

pub type Trigger = phrase(Text) | exit(Int?) | timeout
pub data Choice { trigger: Trigger, jump: Jump }

pub type Line =
  | wait(ms: Int, choices: List<Choice>)
  | send(words: Text, is_visible: Bool)
  | type_keys(words: Text, is_visible: Bool)
  | print(Text)
  | pause(ms: Int)
  | compare(name: u8, words: Text, jump: Jump)
  | jump(Jump)

pub data Draft { inputs: List<u8>, secrets: List<u8>, steps: List<Line> }

// Each time is just over whole seconds, so it never ends as the command does something.
pub const default_ms = 4001
const times_ms = [1001, 2001, default_ms]

const phrases: List<Text> = [
  "a", "b", "bb", "ab", "b\n", "a\nb", "bXa", "Y\n", "aZ\n", "XaYb", "a\nZb", "xb", "ay", "zXb",
  "xba", "bya",
]

const words: List<Text> = ["", "a", "b", "ab", "x", "y", "az", "xby"]

fn pick<T: Copy>(edit rng: Rng, items: [T]) -> T { items[rng.below(items.size)] }

// Few scripts that are drawn whole are sound. So a test starts from a dull one that is, and keeps
// each change that leaves it sound.
pub fn dull(edit rng: Rng) -> Draft {
  var inputs = List<u8>(), secrets = List<u8>()
  for name in names.bytes {
    if rng.chance(0.4) { inputs.push(name) } else if rng.chance(0.3) { secrets.push(name) }
  }

  Draft {
    inputs,
    secrets,
    steps: List.filled(rng.between(1, 7), Line.send("a", false)) + [Line.jump(:done)],
  }
}

pub fn Draft.changed(self, edit rng: Rng) -> Draft {
  var steps = copy @steps
  at = rng.below(steps.size)
  steps[at] = draw_line(edit rng, at, steps.size)
  Draft { ..self, steps }
}

fn draw_line(edit rng: Rng, at: Int, count: Int) -> Line {
  match rng.below(12) {
    0 | 1 => :send(pick(edit rng, words), rng.chance(0.3))
    2 => :type_keys(pick(edit rng, words), rng.chance(0.3))
    3 => :print(pick(edit rng, words))
    4 => :pause(pick(edit rng, times_ms))
    5 => :compare(
      pick(edit rng, names.bytes),
      pick(edit rng, words),
      draw_jump(edit rng, at, count),
    )
    6 => :jump(draw_jump(edit rng, at, count))
    else => :wait(pick(edit rng, times_ms), draw_choices(edit rng, at, count))
  }
}

fn draw_choices(edit rng: Rng, at: Int, count: Int) -> List<Choice> {
  var choices = List<Choice>()
  for _ in 0..pick(edit rng, [0, 1, 1, 2, 2, 2, 3, 3, 3, 4]) {
    trigger: Trigger = match rng.below(10) {
      0 => :exit(none)
      1 => :exit(rng.below(2))
      2 | 3 | 4 => :timeout
      else => :phrase(pick(edit rng, phrases))
    }

    jump = if rng.chance(0.6) { Jump.next } else { draw_jump(edit rng, at, count) }
    choices.push(Choice { trigger, jump })
  }

  choices
}

fn draw_jump(edit rng: Rng, at: Int, count: Int) -> Jump {
  // The label `count` is below the last step, and the one after it doesn't exist.
  is_wild = rng.chance(0.1)
  above = rng.between(0, if is_wild { count + 1 } else { at })
  below = if is_wild {
    rng.between(0, count + 1)
  } else {
    rng.between(at + 1, max(at + 1, count - 1))
  }

  match rng.below(7) {
    0 | 1 => :goto(below)
    2 => :retry(above, rng.between(1, 3), none)
    3 | 4 => :retry(above, rng.between(1, 3), below)
    5 => :give_up(pick(edit rng, words))
    else => :done
  }
}

pub fn Draft.source(self) -> Text {
  var lines = @inputs.map(name => "input {Char(name)}")
  lines.append(@secrets.map(name => "secret {Char(name)}"))
  lines.push("deadline {default_ms}ms")
  for at, step in @steps { lines.push("s{at}:\n{line_source(step)}") }
  lines.push("s{@steps.size}:")
  lines.join("\n")
}

fn line_source(line: Line) -> Text {
  match line {
    :wait(ms, choices) => (if ms == default_ms { "wait" } else { "wait {ms}ms" })
      + choices
        .map(choice => "\non {trigger_source(choice.trigger)} {jump_source(choice.jump)}")
        .join("")
    :send(text, false) => "send {quoted(text)}"
    :send(text, true) => "send visible {quoted(text)}"
    :type_keys(text, false) => "type {quoted(text)}"
    :type_keys(text, true) => "type visible {quoted(text)}"
    :print(text) => "print {quoted(text)}"
    :pause(ms) => "pause {ms}ms"
    :compare(name, text, jump) => "if {Char(name)} is {quoted(text)} {jump_source(jump)}"
    :jump(jump) => jump_source(jump)
  }
}

fn trigger_source(trigger: Trigger) -> Text {
  match trigger {
    :phrase(phrase) => quoted(phrase)
    :exit(some(code)) => "exit {code}"
    :exit(none) => "exit"
    :timeout => "timeout"
  }
}

fn jump_source(jump: Jump) -> Text {
  match jump {
    :next => ""
    :goto(label) => "goto s{label}"
    :retry(label, count, none) => "retry s{label} {count} times"
    :retry(label, count, some(otherwise)) => "retry s{label} {count} times else goto s{otherwise}"
    :give_up(text) => "fail {quoted(text)}"
    :done => "done"
  }
}

fn quoted(text: Str) -> Text {
  var source = text.replace("\n", `\n`)
  for name in names.chars {
    source = source.replace("{name}", "\{{name}}").replace("{name}".upper_ascii(), "\{?{name}}")
  }

  "\"{source}\""
}

// The names whose values a text uses.
pub fn used_in(text: Str) -> List<u8> { text.bytes.filter(byte => byte is 'x'..='z') }

pub fn captured_in(phrase: Str) -> List<u8> {
  phrase.bytes.filter(byte => byte is 'X'..='Z').map(byte => byte.lower_ascii())
}

// Writes a phrase with a * for each capture.
pub fn with_stars(phrase: Str) -> Text {
  phrase.replace("X", "*").replace("Y", "*").replace("Z", "*")
}

// The line that a step is on. A wait's choices are on the lines below it.
pub fn Draft.line_of(self, at: Int) -> Int {
  choices_above = @steps[..at].sum(step => if step is :wait(_, choices) { choices.size } else { 0 })
  @inputs.size + @secrets.size + 3 + 2 * at + choices_above
}
