// What claims mean by a path through a script. It's written from README.md, and has to stay apart
// from flow.stet and the check, which it's used to judge.
import ./flow { Branch }
import ./script { Action, Script, Step }

// A path is a list of these. Each leaves the step `from` by one of its branches.
pub data Move { from: Size, branch: Branch }

pub spec fn is_way_out(step: Step, branch: Branch) -> Bool {
  is_plain = branch.line == step.line and branch.event is none
  match step.kind {
    :wait(wait) => any case in wait.cases {
      branch.line == case.line and branch.event == case.event and branch.action == case.action
    }
    :compare(comparison) =>
      is_plain and (branch.action == comparison.if_equal or branch.action is :next)
    :act(action) => is_plain and branch.action == action
    :type_keys(_) | :pause(_) | :print(_) => is_plain and branch.action is :next
  }
}

pub spec fn is_move(script: Script, move: Move) -> Bool {
  move.from < script.steps.size and is_way_out(script.steps[move.from], move.branch)
}

pub spec fn labels_step(script: Script, name: Text, step: Int) -> Bool {
  script.labels.get(name) is some(label) and label.step == step
}

pub spec fn may_lead(script: Script, from: Int, action: Action, to: Int) -> Bool {
  match action {
    :next => to == from + 1
    :goto(label) => labels_step(script, label, to)
    :retry(retry) => labels_step(script, retry.label, to)
      or (retry.otherwise is some(otherwise) and labels_step(script, otherwise, to))
    :give_up(_) | :done => false
  }
}

// The moves lead from the first step to the step `to`.
pub spec fn is_path(script: Script, moves: [Move], to: Int) -> Bool {
  last = moves.last() else return to == 0
  is_path(script, moves[..moves.size - 1], last.from)
    and is_move(script, last)
    and may_lead(script, last.from, last.branch.action, to)
}

spec fn is_below(script: Script, name: Text, step: Int) -> Bool {
  script.labels.get(name) is some(label) and label.step > step
}

// The action's labels exist, and only a retry, which has a count, goes back up.
pub spec fn has_sound_labels(script: Script, from: Int, action: Action) -> Bool {
  match action {
    :goto(label) => is_below(script, label, from)
    :retry(retry) => script.labels.has(retry.label)
      and if retry.otherwise is some(otherwise) { is_below(script, otherwise, from) } else { true }
    :next | :give_up(_) | :done => true
  }
}

pub spec fn all_labels_are_sound(script: Script) -> Bool {
  every move: Move {
    if is_move(script, move) { has_sound_labels(script, move.from, move.branch.action) }
  }
}

pub spec fn never_runs_off_the_end(script: Script) -> Bool {
  every moves: List<Move>, to: Size {
    if is_path(script, moves, to) { to < script.steps.size }
  }
}

// Whatever a move leads to from one of the steps is among them too.
pub spec fn is_closed(script: Script, steps: Set<Size>) -> Bool {
  every move: Move, to: Size {
    if steps.has(move.from)
        and is_move(script, move)
        and may_lead(script, move.from, move.branch.action, to) {
      steps.has(to)
    }
  }
}

pub proof fn stays_inside(script: Script, steps: Set<Size>, moves: [Move], to: Size) {
  require is_closed(script, steps), steps.has(0), is_path(script, moves, to)
  claim steps.has(to)

  if moves.last() is some(last) {
    stays_inside(script, steps, moves[..moves.size - 1], last.from)
  }
}
