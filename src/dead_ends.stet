// Finds the parts of a script that lead nowhere, or that nothing leads to.
import graph
import ./flow { Branch }
import ./paths {
  Move, is_closed, is_path, is_move, may_lead, never_runs_off_the_end, never_talks_after_exit,
  sees_exit, stays_inside, stays_inside_after_exit,
}
import ./script { Case, Event, Problem, Script, Step, Wait }
import ./template { Part }

pub fn find(script: Script) -> List<Problem> {
  claim if result.is_empty() {
    never_runs_off_the_end(script) and never_talks_after_exit(script)
  }

  if script.steps.is_empty() {
    return [Problem { line: 1, message: "the script has no steps" }]
  }

  var problems = List<Problem>()
  for step in script.steps {
    if step.kind is :wait(wait) { problems.append(wait_problems(wait, step.line)) }
  }

  // A wait with no cases would make all that follows it look unreachable.
  if not problems.is_empty() { return problems }

  reached = flow.reachable(script, [0], _ => true)
  prove every moves: List<Move>, to: Size {
    if is_path(script, moves, to) { reached.has(to) }
  } by {
    stays_inside(script, reached, moves, to)
  }

  unreachable_steps(script, reached) + missing_endings(script, reached) + talk_after_exit(script)
}

fn wait_problems(wait: Wait, line: Int) -> List<Problem> {
  if wait.cases.is_empty() {
    return [
      Problem { line, message: "this wait has nothing to wait for: add `for`, or `on` lines" },
    ]
  }

  var problems = List<Problem>()
  for case in wait.cases {
    if wait.cases.first_where(rival => always_beats(rival, case)) is some(rival) {
      message = "this can never win, because line {rival.line} always matches first"
      problems.push(Problem { line: case.line, message })
    }
  }

  problems
}

fn always_beats(rival: Case, case: Case) -> Bool {
  wins_ties = rival.line < case.line
  match (rival.event, case.event) {
    (:phrase(first), :phrase(second)) => {
      end = sure_match_end(first.parts, second.parts) else return false

      // A value may be empty, so only fixed text after that end rules out a tie.
      wins_ties or second.parts[end..].any(part => part is :byte(_))
    }
    (:exit(first), :exit(second)) => wins_ties and (first is none or first == second)
    (:timeout, :timeout) => wins_ties
    else => false
  }
}

// How many of the phrase's parts are sure to hold a match of the rival, whatever the values and
// captures are. None of those can have a line break.
fn sure_match_end(rival: [Part], phrase: [Part]) -> Size? {
  // `fits[n]` says whether the phrase's first n parts end with the rival's parts so far.
  var fits = List.filled(phrase.size + 1, true)
  for wanted in rival {
    var next: List<Bool> = [wanted is :capture(_) and fits[0]]
    for at, part in phrase {
      next.push(
        if wanted is :capture(_) {
          fits[at + 1] or (next[at] and part != :byte('\n'))
        } else {
          fits[at] and part == wanted
        }
      )
    }

    if not next.has(true) { return none }
    fits = next
  }

  fits.find(true)
}

// Only the first of several in a row is reported.
fn unreachable_steps(script: Script, reached: Set<Size>) -> List<Problem> {
  var problems = List<Problem>()
  for index in 1..script.steps.size {
    if reached.has(index - 1) and not reached.has(index) {
      problems.push(Problem {
        line: script.steps[index].line,
        message: "nothing leads to this step",
      })
    }
  }

  problems
}

// Every step has to have a way on to `done` or `fail`, and some step to `done`.
fn missing_endings(script: Script, reached: Set<Size>) -> List<Problem> {
  claim if result.is_empty() {
    every index in reached { index < script.steps.size }
  }

  last_line = script.steps[script.steps.size - 1].line
  if reached.any(index => index >= script.steps.size) {
    message = "dead end: the script can run off its end without `done` or `fail`"
    return [Problem { line: last_line, message }]
  }

  can_end = leads_to_an_ending(script)
  if reached.keys().filter(index => not can_end[index]).min() is some(index) {
    message = "dead end: from here the script can only use up its retries"
    return [Problem { line: script.steps[index].line, message }]
  }

  for code in 0..=255 {
    if can_reach_done(script, code) { return [] }
  }

  [Problem { line: last_line, message: "dead end: no path leads to `done`" }]
}

// Once the command has exited, a wait can only take its first case that accepts the code.
fn can_reach_done(script: Script, exit_code: Int) -> Bool {
  var exit_lines = Set<Int>()
  for step in script.steps {
    :wait(wait) = step.kind else continue
    if wait.cases.first_where(case => case.accepts_exit(exit_code)) is some(taken) {
      exit_lines.add(taken.line)
    }
  }

  before_exit = flow.reachable(script, [0], is_not_exit).keys()
  leads_to_done(script, [0], is_not_exit)
    or leads_to_done(
      script,
      before_exit,
      branch => branch.event is none or exit_lines.has(branch.line),
    )
}

fn is_not_exit(branch: Branch) -> Bool { branch.event is not some(:exit(_)) }

fn leads_to_done(script: Script, starts: [Size], follows: fn(Branch) -> Bool) -> Bool {
  flow.reachable(script, starts, follows).any(
    index => flow.branches(script.steps[index])
      .any(branch => branch.action is :done and follows(branch))
  )
}

fn leads_to_an_ending(script: Script) -> List<Bool> {
  paths = graph.Graph.filled_by(script.steps.size + 1, (edit paths, from) => {
    for to in flow.successors(script, from, _ => true) { paths.add(to) }
  })

  is_ending = script.steps.map(
    step => flow.branches(step).any(branch => branch.action is :done | :give_up(_))
  )
  paths.ancestors(is_ending + [true])
}

fn talk_after_exit(script: Script) -> List<Problem> {
  claim if result.is_empty() { never_talks_after_exit(script) }

  var starts = List<Size>()
  for from in 0..script.steps.size {
    invariant every move: Move, to: Size {
      if is_move(script, move)
          and move.from < from
          and move.branch.event is some(:exit(_))
          and may_lead(script, move.from, move.branch.action, to) {
        starts.has(to)
      }
    }

    starts.append(flow.successors(script, from, branch => branch.event is some(:exit(_))))
  }

  after_exit = flow.reachable(script, starts, _ => true)
  prove every moves: List<Move>, to: Size {
    if is_path(script, moves, to) and sees_exit(moves) { after_exit.has(to) }
  } by {
    stays_inside_after_exit(script, after_exit, moves, to)
  }

  var problems = List<Problem>()
  for index, step in script.steps {
    if after_exit.has(index) and needs_the_command(step) {
      message = "dead end: the script can get here after the command has exited"
      problems.push(Problem { line: step.line, message })
    }
  }

  problems
}

fn needs_the_command(step: Step) -> Bool {
  match step.kind {
    :type_keys(_) => true
    :wait(wait) => wait.cases.any(case => case.event is :phrase(_))
      or not wait.cases.any(case => case.event is :exit(_))
    :pause(_) | :print(_) | :compare(_) | :act(_) => false
  }
}
