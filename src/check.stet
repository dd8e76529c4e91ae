// Finds a script's mistakes before anything is run.
import ./dead_ends
import ./flow { Branch }
import ./parser
import ./paths {
  Move, all_labels_are_sound, all_names_are_defined, branch_needs, captures_to_leave,
  has_sound_labels, is_always_defined, is_left_only_by_capturing, is_move, is_path,
  names_outside_answer, needs, never_runs_off_the_end, never_talks_after_exit,
  only_answers_name_secrets, step_needs,
}
import ./script { Problem, Script, Step }

// Only `load` can make one, so a script that's played has always been checked.
pub type CheckedScript { pub readonly script: Script }
  claim all_labels_are_sound(@script)
  claim all_names_are_defined(@script)
  claim only_answers_name_secrets(@script)
  claim never_runs_off_the_end(@script)
  claim never_talks_after_exit(@script)

// The problems are in the order of their lines.
pub data Refused { problems: List<Problem> }

// Each stage relies on the one before it.
pub fn load(text: Str) -> CheckedScript {
  parser.Parsed { script, problems } = parser.parse(text)
  refuse_any(problems)
  refuse_any(label_problems(script))
  refuse_any(undefined_names(script) + misused_secrets(script) + dead_ends.find(script))
  CheckedScript { script }
}

fn refuse_any(problems: [Problem]) {
  if not problems.is_empty() {
    fail Refused { problems: problems.sorted_by(problem => problem.line) }
  }
}

// A `goto` only goes down and a `retry` only goes up, so every loop has a count.
fn label_problems(script: Script) -> List<Problem> {
  claim if result.is_empty() { all_labels_are_sound(script) }

  var problems = List<Problem>()
  for index, step in script.steps {
    invariant if problems.is_empty() {
      every move: Move {
        if is_move(script, move) and move.from < index {
          has_sound_labels(script, move.from, move.branch.action)
        }
      }
    }

    problems.append(flow.branches(step).flat_map(branch => branch_problems(script, index, branch)))
  }

  problems
}

fn branch_problems(script: Script, from: Size, branch: Branch) -> List<Problem> {
  claim if result.is_empty() { has_sound_labels(script, from, branch.action) }

  labels_named(branch)
    .filter_map(((name, is_retry)) => label_mistake(script, name, from, is_retry))
    .map(message => Problem { line: branch.line, message })
}

// Each label comes with whether it's retried.
fn labels_named(branch: Branch) -> List<(Text, Bool)> {
  match branch.action {
    :goto(label) => [(label, false)]
    :retry(retry) if retry.otherwise is some(otherwise) => [(retry.label, true), (otherwise, false)]
    :retry(retry) => [(retry.label, true)]
    :next | :give_up(_) | :done => []
  }
}

fn label_mistake(script: Script, name: Str, from: Size, is_retry: Bool) -> Text? {
  label = script.labels.get(name) else return "there's no label named {name}"
  if is_retry and label.step > from { return "{name} is below, so use `goto {name}`" }
  if not is_retry and label.step <= from {
    return "{name} is above, and a loop needs a count, as in `retry {name} 3 times`"
  }

  none
}

data NameUse { name: Text, line: Int, step: Size }

// A name is defined at a step if it's an input or a secret, or every path to that step captures it.
fn undefined_names(script: Script) -> List<Problem> {
  claim if result.is_empty() { all_names_are_defined(script) }

  all_uses = name_uses(script)
  groups = all_uses.group_by(use => use.name)
  prove every use in all_uses { groups.has(use.name) and groups[use.name].has(use) }

  var problems = List<Problem>()
  for name, uses in groups {
    invariant if problems.is_empty() {
      every use in all_uses {
        _rest.has(use.name) or is_always_defined(script, use.name, use.step)
      }
    }

    problems.append(undefined_uses(script, name, uses))
  }

  problems.dedup()
  problems
}

fn undefined_uses(script: Script, name: Text, uses: [NameUse]) -> List<Problem> {
  claim if result.is_empty() {
    every use in uses { is_always_defined(script, name, use.step) }
  }

  if script.inputs.has(name) or script.secrets.has(name) { return [] }
  if not script.steps.any(step => flow.branches(step).any(branch => branch.captures(name))) {
    message = "{name} isn't an input, and nothing captures it"
    return uses.map(use => Problem { line: use.line, message })
  }

  without_value = flow.reachable(script, [0], branch => not branch.captures(name))
  prove every moves: List<Move>, to: Size {
    if is_path(script, moves, to) {
      without_value.has(to) or any move in moves { paths.captures(move.branch, name) }
    }
  } by {
    captures_to_leave(script, without_value, name, moves, to)
  }

  message = "the script can get here without capturing {name}"
  uses.filter(use => without_value.has(use.step)).map(use => Problem { line: use.line, message })
}

fn name_uses(script: Script) -> List<NameUse> {
  claim every move: Move, name: Text {
    if needs(script, move, name) {
      any use in result { use.name == name and use.step == move.from }
    }
  }

  var uses = List<NameUse>()
  for index, step in script.steps {
    invariant every move: Move, name: Text {
      if needs(script, move, name) and move.from < index {
        any use in uses { use.name == name and use.step == move.from }
      }
    }

    uses.append(uses_in_step(step, index))
  }

  uses
}

fn uses_in_step(step: Step, index: Size) -> List<NameUse> {
  claim every branch: Branch, name: Text {
    if paths.is_way_out(step, branch) and (step_needs(step, name) or branch_needs(branch, name)) {
      any use in result { use.name == name and use.step == index }
    }
  }

  names_in(step).map(name => NameUse { name, line: step.line, step: index })
    + flow.branches(step).flat_map(branch => names_in_branch(branch)
      .map(name => NameUse { name, line: branch.line, step: index }))
}

// A `fail` on an `on` line may also use what that line has just captured, so that's left out.
fn names_in_branch(branch: Branch) -> List<Text> {
  claim every name: Text { result.has(name) == branch_needs(branch, name) }

  names = branch.phrase()?.used_names() else []
  :give_up(message) = branch.action else return names
  names + message.used_names().filter(name => not branch.captures(name))
}

// The names that a step uses outside its branches.
fn names_in(step: Step) -> List<Text> {
  claim every name: Text { result.has(name) == step_needs(step, name) }

  match step.kind {
    :type_keys(answer) => answer.keys.used_names()
    :print(text) => text.used_names()
    :compare(comparison) => comparison.expected.used_names() + [comparison.name]
    :wait(_) | :pause(_) | :act(_) => []
  }
}

fn misused_secrets(script: Script) -> List<Problem> {
  claim if result.is_empty() { only_answers_name_secrets(script) }

  var problems = script.steps.flat_map(
    step => flow.branches(step).filter_map(branch => misuse_in(script, step, branch))
  )
  problems.dedup()
  problems
}

fn misuse_in(script: Script, step: Step, branch: Branch) -> Problem? {
  claim if result is none {
    every name in script.secrets { not names_outside_answer(step, branch, name) }
  }

  secret = try script.secrets.first_where(
    name => branch.captures(name)
      or names_in_branch(branch).has(name)
      or (step.kind is not :type_keys(_) and names_in(step).has(name))
  )
  Problem {
    line: branch.line,
    message: "{secret} is a secret, which only `send` and `type` may use",
  }
}
