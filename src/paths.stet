// What claims mean by a path through a script. It's written from README.md, and has to stay apart
// from flow.stet and the check, which it's used to judge.
import ./flow { Branch }
import ./script { Action, Script, Step }
import ./template { Template }

// A path is a list of these. Each leaves the step `from` by one of its branches.
pub data Move { from: Size, branch: Branch }

pub spec fn is_way_out(step: Step, branch: Branch) -> Bool {
  is_plain = branch.line == step.line and branch.event is none
  match step.kind {
    :wait(wait) => any case in wait.cases {
      branch.line == case.line and branch.event == case.event and branch.action == case.action
    }
    :compare(comparison) =>
      is_plain and (branch.action == comparison.if_equal or branch.action is :next)
    :act(action) => is_plain and branch.action == action
    :type_keys(_) | :pause(_) | :print(_) => is_plain and branch.action is :next
  }
}

pub spec fn is_move(script: Script, move: Move) -> Bool {
  move.from < script.steps.size and is_way_out(script.steps[move.from], move.branch)
}

pub spec fn labels_step(script: Script, name: Text, step: Int) -> Bool {
  script.labels.get(name) is some(label) and label.step == step
}

pub spec fn may_lead(script: Script, from: Int, action: Action, to: Int) -> Bool {
  match action {
    :next => to == from + 1
    :goto(label) => labels_step(script, label, to)
    :retry(retry) => labels_step(script, retry.label, to)
      or (retry.otherwise is some(otherwise) and labels_step(script, otherwise, to))
    :give_up(_) | :done => false
  }
}

// The moves lead from the first step to the step `to`.
pub spec fn is_path(script: Script, moves: [Move], to: Int) -> Bool {
  last = moves.last() else return to == 0
  is_path(script, moves[..moves.size - 1], last.from)
    and is_move(script, last)
    and may_lead(script, last.from, last.branch.action, to)
}

spec fn is_below(script: Script, name: Text, step: Int) -> Bool {
  script.labels.get(name) is some(label) and label.step > step
}

// The action's labels exist, and only a retry, which has a count, goes back up.
pub spec fn has_sound_labels(script: Script, from: Int, action: Action) -> Bool {
  match action {
    :goto(label) => is_below(script, label, from)
    :retry(retry) => script.labels.has(retry.label)
      and if retry.otherwise is some(otherwise) { is_below(script, otherwise, from) } else { true }
    :next | :give_up(_) | :done => true
  }
}

pub spec fn all_labels_are_sound(script: Script) -> Bool {
  every move: Move {
    if is_move(script, move) { has_sound_labels(script, move.from, move.branch.action) }
  }
}

pub spec fn never_runs_off_the_end(script: Script) -> Bool {
  every moves: List<Move>, to: Size {
    if is_path(script, moves, to) { to < script.steps.size }
  }
}

pub spec fn uses(text: Template, name: Text) -> Bool { text.parts.has(:value(name)) }

pub spec fn captures(branch: Branch, name: Text) -> Bool {
  branch.event is some(:phrase(phrase)) and phrase.parts.has(:capture(name))
}

pub spec fn step_needs(step: Step, name: Text) -> Bool {
  match step.kind {
    :type_keys(answer) => uses(answer.keys, name)
    :print(text) => uses(text, name)
    :compare(comparison) => comparison.name == name or uses(comparison.expected, name)
    :wait(_) | :pause(_) | :act(_) => false
  }
}

pub spec fn branch_needs(branch: Branch, name: Text) -> Bool {
  (branch.event is some(:phrase(phrase)) and uses(phrase, name))
    or (branch.action is :give_up(message) and uses(message, name) and not captures(branch, name))
}

// The name has to have a value already, for the script to make this move.
pub spec fn needs(script: Script, move: Move, name: Text) -> Bool {
  is_move(script, move)
    and (step_needs(script.steps[move.from], name) or branch_needs(move.branch, name))
}

pub spec fn is_always_defined(script: Script, name: Text, step: Int) -> Bool {
  script.inputs.has(name) or script.secrets.has(name) or every moves: List<Move> {
    if is_path(script, moves, step) {
      any move in moves { captures(move.branch, name) }
    }
  }
}

pub spec fn all_names_are_defined(script: Script) -> Bool {
  every move: Move, name: Text {
    if needs(script, move, name) { is_always_defined(script, name, move.from) }
  }
}

// The move has the name somewhere other than in an answer.
pub spec fn names_outside_answer(step: Step, branch: Branch, name: Text) -> Bool {
  (step_needs(step, name) and step.kind is not :type_keys(_))
    or branch_needs(branch, name)
    or captures(branch, name)
}

pub spec fn only_answers_name_secrets(script: Script) -> Bool {
  every move: Move, name: Text {
    if is_move(script, move) and script.secrets.has(name) {
      not names_outside_answer(script.steps[move.from], move.branch, name)
    }
  }
}

// The step types, waits for a phrase, or waits for something other than the exit.
pub spec fn talks(step: Step) -> Bool {
  match step.kind {
    :type_keys(_) => true
    :wait(wait) => (any case in wait.cases { case.event is :phrase(_) })
      or every case in wait.cases { case.event is not :exit(_) }
    :pause(_) | :print(_) | :compare(_) | :act(_) => false
  }
}

pub spec fn sees_exit(moves: [Move]) -> Bool {
  any move in moves { move.branch.event is some(:exit(_)) }
}

pub spec fn never_talks_after_exit(script: Script) -> Bool {
  every moves: List<Move>, to: Size {
    if is_path(script, moves, to) and sees_exit(moves) and to < script.steps.size {
      not talks(script.steps[to])
    }
  }
}

// The moves lead from the first step, and the last of them is a `done`.
pub spec fn reaches_done(script: Script, moves: [Move]) -> Bool {
  moves.last() is some(last)
    and is_path(script, moves[..moves.size - 1], last.from)
    and is_move(script, last)
    and last.branch.action is :done
}

// Each `exit` case among the moves accepts this exit code.
pub spec fn all_accept(moves: [Move], code: Int) -> Bool {
  every move in moves {
    if move.branch.event is some(:exit(some(wanted))) { Int(wanted) == code }
  }
}

// Whatever a move leads to from one of the steps is among them too.
pub spec fn is_closed(script: Script, steps: Set<Size>) -> Bool {
  every move: Move, to: Size {
    if steps.has(move.from)
        and is_move(script, move)
        and may_lead(script, move.from, move.branch.action, to) {
      steps.has(to)
    }
  }
}

pub proof fn stays_inside(script: Script, steps: Set<Size>, moves: [Move], to: Size) {
  require is_closed(script, steps), steps.has(0), is_path(script, moves, to)
  claim steps.has(to)

  if moves.last() is some(last) {
    stays_inside(script, steps, moves[..moves.size - 1], last.from)
  }
}

pub proof fn stays_inside_after_exit(script: Script, steps: Set<Size>, moves: [Move], to: Size) {
  require is_closed(script, steps), is_path(script, moves, to), sees_exit(moves)
  require every move: Move, next: Size {
    if is_move(script, move)
        and move.branch.event is some(:exit(_))
        and may_lead(script, move.from, move.branch.action, next) {
      steps.has(next)
    }
  }

  claim steps.has(to)

  if moves.last() is some(last) and last.branch.event is not some(:exit(_)) {
    stays_inside_after_exit(script, steps, moves[..moves.size - 1], last.from)
  }
}

// The steps hold the first, and can only be left by capturing the name.
pub spec fn is_left_only_by_capturing(script: Script, steps: Set<Size>, name: Text) -> Bool {
  steps.has(0) and every move: Move, to: Size {
    if steps.has(move.from)
        and is_move(script, move)
        and may_lead(script, move.from, move.branch.action, to) {
      steps.has(to) or captures(move.branch, name)
    }
  }
}

pub proof fn captures_to_leave(
  script: Script,
  steps: Set<Size>,
  name: Text,
  moves: [Move],
  to: Size,
) {
  require is_left_only_by_capturing(script, steps, name), is_path(script, moves, to)
  claim steps.has(to) or any move in moves { captures(move.branch, name) }

  if moves.last() is some(last) {
    captures_to_leave(script, steps, name, moves[..moves.size - 1], last.from)
  }
}
