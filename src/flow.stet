// The paths through a script. Steps are numbered from 0, and the number after the last one stands
// for running off the end.
import graph
import ./paths { Move, is_move, is_way_out, may_lead }
import ./script { Action, Event, Script, Step }
import ./template { Template }

// One way out of a step. Only a wait's branches have events.
pub data Branch { line: Int, event: Event?, action: Action }

pub fn branches(step: Step) -> List<Branch> {
  claim every branch: Branch { result.has(branch) == is_way_out(step, branch) }

  actions: List<Action> = match step.kind {
    :wait(wait) => return wait.cases.map(case => Branch {
      line: case.line,
      event: case.event,
      action: case.action,
    })
    :compare(comparison) => [comparison.if_equal, :next]
    :act(action) => [action]
    :type_keys(_) | :pause(_) | :print(_) => [:next]
  }

  actions.map(action => Branch { line: step.line, event: none, action })
}

pub fn Branch.phrase(self) -> Template? {
  if @event is some(:phrase(phrase)) { phrase } else { none }
}

pub fn Branch.captures(self, name: Str) -> Bool {
  @phrase() is some(phrase) and phrase.captured_names().any(captured => captured == name)
}

// The steps that a branch of the step `from` may lead to.
pub fn targets(script: Script, from: Size, branch: Branch) -> List<Size> {
  claim every to: Size { result.has(to) == may_lead(script, from, branch.action, to) }

  match branch.action {
    :next => [from + 1]
    :goto(label) => [script.step_at(label)]
    :retry(retry) if retry.otherwise is some(otherwise) => [
      script.step_at(retry.label),
      script.step_at(otherwise),
    ]
    :retry(retry) => [script.step_at(retry.label)]
    :give_up(_) | :done => []
  }
}

// Where one branch of the step leads, of those that `follows` accepts.
pub fn successors(script: Script, from: Size, follows: fn(Branch) -> Bool) -> List<Size> {
  claim every branch: Branch, to: Size {
    if is_move(script, Move { from, branch })
        and follows(branch)
        and may_lead(script, from, branch.action, to) {
      result.has(to)
    }
  }

  step = script.steps.get(from) else return []
  branches(step).filter(follows).flat_map(branch => targets(script, from, branch))
}

// The starts, and all that they lead to by branches that `follows` accepts.
pub fn reachable(script: Script, starts: [Size], follows: fn(Branch) -> Bool) -> Set<Size> {
  claim every start in starts { result.has(start) }
  claim every move: Move, to: Size {
    if result.has(move.from)
        and is_move(script, move)
        and follows(move.branch)
        and may_lead(script, move.from, move.branch.action, to) {
      result.has(to)
    }
  }

  edges = List.filled_by(script.steps.size, from => successors(script, from, follows))
  graph.reachable(starts, from => edges.get(from) else [])
}
