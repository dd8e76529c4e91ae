// A script, as it's held once it has been parsed.
import ./template { Template }

// There's no way to write "forever".
pub type Deadline = Duration where it > 0s

pub data Script {
  inputs: List<Text> = [],
  secrets: List<Text> = [],

  // The deadline of every wait that doesn't have its own.
  deadline: Deadline = 30s,
  steps: List<Step> = [],
  labels: Map<Text, Label> = Map(),
}

// `step` is the index of the first step below the label, or the number of steps if there's none.
pub data Label { line: Int, step: Size }

// `section` is the nearest label above the step.
pub data Step { line: Int, section: Text?, kind: StepKind }

pub type StepKind =
  | wait(Wait)
  | type_keys(Answer)
  | pause(Deadline)
  | print(Template)
  | compare(Comparison)
  | act(Action)

pub data Wait { deadline: Deadline, cases: List<Case> }
pub data Case { line: Int, event: Event, action: Action }

// `:exit(none)` accepts any exit code.
pub type Event = phrase(Template) | exit(u8?) | timeout

// An answer that `is_visible` is typed with the echo on or off, even if it names a secret.
pub data Answer { keys: Template, is_visible: Bool }

pub data Comparison { name: Text, expected: Template, if_equal: Action }

// Where the script goes from here.
pub type Action = next | goto(Text) | retry(Retry) | give_up(Template) | done

// Goes back to `label` at most `count` times in a run, and after that to `otherwise`, or fails.
pub data Retry { label: Text, count: Int, otherwise: Text? }

// Something that's wrong with a script.
pub data Problem { line: Int, message: Text }

pub fn Script.step_at(self, label: Str) -> Size {
  (@labels.get(label) else panic("the check refuses an undefined label")).step
}

pub fn Script.needs_echo_off(self, answer: Answer) -> Bool {
  claim result
    == (not answer.is_visible and any name in @secrets { answer.keys.parts.has(:value(name)) })

  not answer.is_visible and @secrets.any(name => answer.keys.used_names().has(name))
}

pub fn Case.phrase(self) -> Template? {
  if @event is :phrase(phrase) { phrase } else { none }
}

pub fn Case.captured_names(self) -> List<Text> { @phrase()?.captured_names() else [] }

pub fn Case.accepts_exit(self, code: Int) -> Bool {
  @event is :exit(wanted) and (wanted is none or wanted == code)
}
