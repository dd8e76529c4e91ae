// Finds a script's mistakes before anything is run.
import ./dead_ends
import ./flow { Branch }
import ./parser
import ./paths { Move, is_move, all_labels_are_sound, has_sound_labels, never_runs_off_the_end }
import ./script { Problem, Script, Step }

// Only `load` can make one, so a script that's played has always been checked.
pub type CheckedScript { pub readonly script: Script }
  claim all_labels_are_sound(@script)
  claim never_runs_off_the_end(@script)

// The problems are in the order of their lines.
pub data Refused { problems: List<Problem> }

// Each stage relies on the one before it.
pub fn load(text: Str) -> CheckedScript {
  parser.Parsed { script, problems } = parser.parse(text)
  refuse_any(problems)
  refuse_any(label_problems(script))
  refuse_any(undefined_names(script) + dead_ends.find(script))
  CheckedScript { script }
}

fn refuse_any(problems: [Problem]) {
  if not problems.is_empty() {
    fail Refused { problems: problems.sorted_by(problem => problem.line) }
  }
}

// A `goto` only goes down and a `retry` only goes up, so every loop has a count.
fn label_problems(script: Script) -> List<Problem> {
  claim if result.is_empty() { all_labels_are_sound(script) }

  var problems = List<Problem>()
  for index, step in script.steps {
    invariant if problems.is_empty() {
      every move: Move {
        if is_move(script, move) and move.from < index {
          has_sound_labels(script, move.from, move.branch.action)
        }
      }
    }

    problems.append(flow.branches(step).flat_map(branch => branch_problems(script, index, branch)))
  }

  problems
}

fn branch_problems(script: Script, from: Size, branch: Branch) -> List<Problem> {
  claim if result.is_empty() { has_sound_labels(script, from, branch.action) }

  labels_named(branch)
    .filter_map(((name, is_retry)) => label_mistake(script, name, from, is_retry))
    .map(message => Problem { line: branch.line, message })
}

// Each label comes with whether it's retried.
fn labels_named(branch: Branch) -> List<(Text, Bool)> {
  match branch.action {
    :goto(label) => [(label, false)]
    :retry(retry) if retry.otherwise is some(otherwise) => [(retry.label, true), (otherwise, false)]
    :retry(retry) => [(retry.label, true)]
    :next | :give_up(_) | :done => []
  }
}

fn label_mistake(script: Script, name: Str, from: Size, is_retry: Bool) -> Text? {
  label = script.labels.get(name) else return "there's no label named {name}"
  if is_retry and label.step > from { return "{name} is below, so use `goto {name}`" }
  if not is_retry and label.step <= from {
    return "{name} is above, and a loop needs a count, as in `retry {name} 3 times`"
  }

  none
}

data NameUse { name: Text, line: Int, step: Size }

// A name is defined at a step if it's an input, or every path to that step captures it.
fn undefined_names(script: Script) -> List<Problem> {
  var problems = List<Problem>()
  for name, uses in name_uses(script).group_by(use => use.name) {
    if script.inputs.has(name) { continue }
    is_ever_captured =
      script.steps.any(step => flow.branches(step).any(branch => branch.captures(name)))
    without_value = flow.reachable(script, [0], branch => not branch.captures(name))
    for use in uses {
      if not is_ever_captured {
        problems.push(Problem {
          line: use.line,
          message: "{name} isn't an input, and nothing captures it",
        })
      } else if without_value.has(use.step) {
        problems.push(Problem {
          line: use.line,
          message: "the script can get here without capturing {name}",
        })
      }
    }
  }

  problems.dedup()
  problems
}

// A `fail` on an `on` line may also use what that line has just captured, so that's left out.
fn name_uses(script: Script) -> List<NameUse> {
  var uses = List<NameUse>()
  for index, step in script.steps {
    for name in names_in(step) { uses.push(NameUse { name, line: step.line, step: index }) }
    for branch in flow.branches(step) {
      var names = branch.phrase()?.used_names() else []
      if branch.action is :give_up(message) {
        names.append(message.used_names().filter(name => not branch.captures(name)))
      }

      for name in names { uses.push(NameUse { name, line: branch.line, step: index }) }
    }
  }

  uses
}

// The names that a step uses outside its branches.
fn names_in(step: Step) -> List<Text> {
  match step.kind {
    :type_keys(text) | :print(text) => text.used_names()
    :compare(comparison) => comparison.expected.used_names() + [comparison.name]
    :wait(_) | :pause(_) | :act(_) => []
  }
}
