// Reads a script's text. README.md describes the language.
import scan { Scanner }
import time
import ./script {
  Action, Answer, Case, Comparison, Deadline, Event, Label, Problem, Retry, Script, Step, StepKind,
  Wait,
}
import ./template { SyntaxError }

// A script is only complete if there are no problems.
pub data Parsed { script: Script, problems: List<Problem> }

type Parser {
  script: Script = Script {},
  problems: List<Problem> = [],
  section: Text? = none,
  has_deadline: Bool = false,

  // Whether an `on` line here would belong to the last step.
  accepts_cases: Bool = false,
}

// Goes on after a line that's wrong, so that one run reports them all.
pub fn parse(text: Str) -> Parsed {
  var parser = Parser {}
  for index, line in text.trim_prefix("\u{feff}").lines() {
    var scanner = scan.new(line, scan.Comments { line: "#" })
    parser.read_line(edit scanner, index + 1) catch e {
      parser.problems.push(Problem { line: index + 1, message: e.message })
    }
  }

  Parsed { script: parser.script, problems: parser.problems }
}

fn Parser.read_line(edit self, edit scanner: Scanner, line: Int) {
  if is_at_end(edit scanner) { return }
  word = next_word(edit scanner)
  if word != "on" { @accepts_cases = false }
  if scanner.eat(":") {
    @add_label(word, line)
  } else {
    match word {
      "input" => @add_input(read_name(edit scanner))
      "secret" => @add_secret(read_name(edit scanner))
      "deadline" => @set_deadline(read_duration(edit scanner))
      "on" => @add_case(read_case(edit scanner, line))
      "wait" => @add_wait(edit scanner, line)
      else => @add_step(line, read_step(word, edit scanner))
    }
  }

  if not is_at_end(edit scanner) { fail mistake("expected the end of the line") }
}

fn Parser.add_label(edit self, name: Str, line: Int) {
  if not template.is_name(name) { fail mistake(expected_name) }
  if @script.labels.get(name) is some(first) {
    fail mistake("the label {name} is already on line {first.line}")
  }

  @script.labels[name] = Label { line, step: @script.steps.size }
  @section = name
}

fn Parser.add_input(edit self, name: Str) {
  if not @script.steps.is_empty() { fail mistake("inputs go above the first step") }
  @refuse_if_declared(name)
  @script.inputs.push(name)
}

fn Parser.add_secret(edit self, name: Str) {
  if not @script.steps.is_empty() { fail mistake("secrets go above the first step") }
  @refuse_if_declared(name)
  @script.secrets.push(name)
}

fn Parser.refuse_if_declared(self, name: Str) {
  if @script.inputs.has(name) { fail mistake("{name} is already an input") }
  if @script.secrets.has(name) { fail mistake("{name} is already a secret") }
}

fn Parser.set_deadline(edit self, deadline: Deadline) {
  if @has_deadline or not @script.steps.is_empty() {
    fail mistake("the deadline is set once, above the first step")
  }

  @script.deadline = deadline
  @has_deadline = true
}

fn Parser.add_step(edit self, line: Int, take kind: StepKind) {
  @script.steps.push(Step { line, section: @section, kind })
}

// The wait is added before the rest of its line is read, so a mistake there isn't blamed on the
// `on` lines below it too.
fn Parser.add_wait(edit self, edit scanner: Scanner, line: Int) {
  @add_step(line, :wait(Wait { deadline: @script.deadline, cases: [] }))
  @accepts_cases = true
  if scanner.skip_to_token() is some('0'..='9') {
    @last_wait().deadline = read_duration(edit scanner)
  }

  if is_at_end(edit scanner) { return }
  if not eat_word(edit scanner, "for") {
    fail mistake("expected `for`, or else `on` lines below the `wait`")
  }

  @add_case(Case { line, event: read_event(edit scanner), action: :next })
  @accepts_cases = false
}

fn Parser.add_case(edit self, take case: Case) {
  if not @accepts_cases {
    fail mistake("an `on` line goes below a `wait` that has no `for`")
  }

  @last_wait().cases.push(case)
}

fn Parser.last_wait(self) -> edit Wait {
  match edit @script.steps[@script.steps.size - 1].kind {
    :wait(wait) => wait
    else => panic("cases are only accepted after a wait")
  }
}

fn read_step(word: Str, edit scanner: Scanner) -> StepKind {
  match word {
    "send" => {
      var answer = read_answer(edit scanner)
      answer.keys.parts.push(:byte('\r'))  // This is what the Enter key sends.
      :type_keys(answer)
    }
    "type" => :type_keys(read_answer(edit scanner))
    "pause" => :pause(read_duration(edit scanner))
    "print" => :print(read_text(edit scanner))
    "if" => :compare(read_comparison(edit scanner))
    "goto" | "retry" | "fail" | "done" => :act(read_action(word, edit scanner))
    else =>
      fail mistake("expected a step: wait, send, type, pause, print, if, goto, retry, fail or done")
  }
}

fn read_answer(edit scanner: Scanner) -> Answer {
  is_visible = eat_word(edit scanner, "visible")
  Answer { keys: read_text(edit scanner), is_visible }
}

fn read_case(edit scanner: Scanner, line: Int) -> Case {
  event = read_event(edit scanner)
  if is_at_end(edit scanner) { return Case { line, event, action: :next } }
  word = next_word(edit scanner)
  Case { line, event, action: read_action(word, edit scanner) }
}

fn read_event(edit scanner: Scanner) -> Event {
  if scanner.skip_to_token() == '"' { return :phrase(template.read_phrase(edit scanner)) }
  if eat_word(edit scanner, "timeout") { return :timeout }
  if not eat_word(edit scanner, "exit") {
    fail mistake("expected a phrase in double quotes, `exit` or `timeout`")
  }

  if scanner.skip_to_token() is not some('0'..='9') { return :exit(none) }
  if next_word(edit scanner).to_int() is some(code) and 0 <= code <= 255 { return :exit(u8(code)) }
  fail mistake("an exit code is from 0 to 255")
}

fn read_comparison(edit scanner: Scanner) -> Comparison {
  name = read_name(edit scanner)
  if not eat_word(edit scanner, "is") { fail mistake("expected `is` after the name") }
  expected = read_text(edit scanner)
  word = next_word(edit scanner)
  Comparison { name, expected, if_equal: read_action(word, edit scanner) }
}

fn read_action(word: Str, edit scanner: Scanner) -> Action {
  match word {
    "goto" => :goto(read_name(edit scanner))
    "retry" => :retry(read_retry(edit scanner))
    "fail" => :give_up(read_text(edit scanner))
    "done" => :done
    else => fail mistake("expected goto, retry, fail or done")
  }
}

fn read_retry(edit scanner: Scanner) -> Retry {
  label = read_name(edit scanner)
  count = next_word(edit scanner).to_int() else fail mistake(expected_count)
  if count < 1 or next_word(edit scanner) is not ("times" | "time") { fail mistake(expected_count) }
  if not eat_word(edit scanner, "else") { return Retry { label, count, otherwise: none } }
  if not eat_word(edit scanner, "goto") { fail mistake("expected `goto` after `else`") }
  Retry { label, count, otherwise: read_name(edit scanner) }
}

fn read_duration(edit scanner: Scanner) -> Deadline {
  if time.parse_duration(next_word(edit scanner)) is some(duration) and duration > 0s {
    return duration
  }

  fail mistake("expected a time above zero, such as 500ms, 30s or 1h30m")
}

fn read_text(edit scanner: Scanner) -> template.Template {
  _ = scanner.skip_to_token()
  template.read_text(edit scanner)
}

fn read_name(edit scanner: Scanner) -> Text {
  word = next_word(edit scanner)
  if not template.is_name(word) { fail mistake(expected_name) }
  word
}

const expected_name = "expected a name: a letter, and then letters, digits, _ or -"
const expected_count = "expected a count of 1 or more, as in `retry login 3 times`"

const word_bytes = ascii_set_where(c => c is 'a'..='z' | 'A'..='Z' | '0'..='9' | '_' | '-' | '.')

fn next_word(edit scanner: Scanner) -> Text { scanner.eat_word(word_bytes) }
fn eat_word(edit scanner: Scanner, word: Str) -> Bool { scanner.eat_keyword(word, word_bytes) }
fn is_at_end(edit scanner: Scanner) -> Bool { scanner.skip_to_token() is none }
fn mistake(message: Str) -> SyntaxError { SyntaxError { message } }
