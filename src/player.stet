// Plays a script against a command, one step at a time.
import io
import tasks
import ./check { CheckedScript }
import ./flow { Branch }
import ./holder { Ending }
import ./lookout { Closeness }
import ./paths {
  Move, all_accept, has_sound_labels, is_move, is_path, is_way_out, may_lead, reaches_done,
  sees_exit,
}
import ./pattern { Pattern }
import ./search { none_ends_before, wins }
import ./script { Action, Answer, Case, Deadline, Retry, Script, Step, Wait }
import ./session { Session, output_after, taken_between }
import ./template { Values }

pub type Reason =
  | timed_out(Deadline)
  | too_much_output(Deadline)
  | still_running(Deadline)
  | ended(Ending)
  | not_reading(Deadline)
  | echo_stayed_on(Deadline)
  | line_too_long
  | out_of_retries(Retry)
  | gave_up(Text)
  | print_failed(Text)
  | interrupted

// `section` is the nearest label above the line.
pub data Failure { reason: Reason, line: Int, section: Text?, missed: MissedPhrases }

// The phrases of a wait that ended without any of them, and how close each came.
pub data MissedPhrases { cases: List<Case> = [], closeness: Closeness = Closeness {} }

type Player {
  values: Values,

  // The line that's being played.
  line: Int = 0,

  // How often the `retry` on each line has gone back.
  retries: Map<Int, Int> = Map(),

  // Whether an `exit` case has accepted the way that the command ended.
  accepted_exit: Bool = false,

  // These are from the last wait that had phrases. They outlast it, since a script that branches
  // on a timeout or an exit only fails at a later step.
  missed_cases: List<Case> = [],

  // The last wait's deadline. If an exit ended that wait early, a report may use the rest.
  until: MonotonicTime,
}

// `values` has one for each of the script's inputs and secrets. Returns the path that the run took.
pub fn play(
  checked: CheckedScript,
  values: Values,
  edit session: Session,
) -> ProofOnly<List<Move>> {
  claim if succeeds { reaches_done(checked.script, result) }

  // The command has exited, and wasn't killed. Its code is 0, unless the path asked for another.
  claim if succeeds {
    session.ending() is some(:exited(code))
      and all_accept(result, code)
      and (code == 0 or sees_exit(result))
  }

  script = checked.script
  var player = Player { values, until: Clock.monotonic() }, index: Size = 0
  var path: ProofOnly<List<Move>> = proof_only([])
  loop {
    invariant is_path(script, path, index) and player.accepted_exit == sees_exit(path)
    invariant if player.accepted_exit {
      session.ending() is some(:exited(code)) and all_accept(path, code)
    }

    step = script.steps[index]
    player.line = step.line
    next = {
      branch = player.perform(step, script, edit session)
      player.line = branch.line

      // The path grows by the way out that was taken.
      prove is_move(script, Move { from: index, branch })
      path = proof_only(path + [Move { from: index, branch }])
      fail_if_interrupted()
      player.follow(branch.action, index, script, edit session)
    } catch reason {
      closeness = session.final_closeness(player.until)
      missed = MissedPhrases { cases: player.missed_cases, closeness }
      fail Failure { reason, line: player.line, section: step.section, missed }
    }

    index = next else return path
  }
}

// A signal ends a wait just as its deadline does, and the script mustn't go on as if it had.
// Yielding lets one arrive in a loop that never waits.
fn fail_if_interrupted() {
  if not tasks.yield_now() { fail Reason.interrupted }
}

// Returns the way out of the step that's taken.
fn Player.perform(edit self, step: Step, script: Script, edit session: Session) -> Branch {
  claim if succeeds { is_way_out(step, result) }
  claim identical(@retries, old @retries)

  // Only a wait uses up output, and nothing gives back what an earlier step used.
  claim session.inbox.taken.starts_with(old session.inbox.taken)
  claim if step.kind is not :wait(_) { session.inbox.taken == old session.inbox.taken }

  var action = Action.next
  match step.kind {
    :wait(wait) => {
      case = @wait(wait, edit session)
      return Branch { line: case.line, event: case.event, action: case.action }
    }
    :type_keys(answer) => type_answer(step.line, answer, script, @values, edit session)
    :pause(time) => session.idle(time)
    :print(text) =>
      print_line(session.transcript.secrets.mask(text.fill(@values)), script.deadline, edit session)
    :compare(comparison) => if @values[comparison.name] == comparison.expected.fill(@values) {
      action = comparison.if_equal
    }
    :act(written) => action = written
  }

  Branch { line: step.line, event: none, action }
}

// Returns the index of the next step, or none if the run has succeeded.
fn Player.follow(
  edit self,
  action: Action,
  index: Size,
  script: Script,
  edit session: Session,
) -> Size? {
  proved require has_sound_labels(script, index, action)
  claim if succeeds {
    if result is some(to) { may_lead(script, index, action, to) } else { action is :done }
  }

  claim if action is not :done { session.inbox.taken == old session.inbox.taken }

  // The script only goes back up by spending one of a retry's tries, and none is ever given back.
  claim if succeeds and result is some(to) and to <= index {
    action is :retry(retry)
      and (old self).retries_used(old @line) < @retries_used(old @line) <= retry.count
  }

  claim every line: Int { @retries_used(line) >= (old self).retries_used(line) }

  match action {
    :next => index + 1
    :goto(label) => script.step_at(label)
    :retry(retry) => script.step_at(@retry_target(retry))
    :give_up(message) =>
      fail Reason.gave_up(session.transcript.secrets.mask(message.fill(@values)).utf8_lossy())
    :done => {
      if not @accepted_exit { @wait_for_success(script.deadline, edit session) }
      none
    }
  }
}

spec fn Player.retries_used(self, line: Int) -> Int { @retries.get(line) else 0 }

fn Player.retry_target(edit self, retry: Retry) -> Text {
  edit used = @retries.get_or_insert(@line, 0)
  if used >= retry.count {
    return retry.otherwise else fail Reason.out_of_retries(retry)
  }

  used += 1
  retry.label
}

fn type_answer(line: Int, answer: Answer, script: Script, values: Values, edit session: Session) {
  claim before Session.type_keys(_, _, _, _, is_secret) {
    is_secret == script.needs_echo_off(answer)
  }

  deadline = script.deadline
  keys = answer.keys.fill(values)
  session.type_keys(line, keys, deadline, script.needs_echo_off(answer)) catch e {
    fail_if_interrupted()
    match e {
      :not_reading => fail Reason.not_reading(deadline)
      :echo_stayed_on => fail Reason.echo_stayed_on(deadline)
      :line_too_long => fail Reason.line_too_long
    }
  }
}

fn print_line(text: [u8], deadline: Deadline, edit session: Session) {
  (_, error) = tasks.race(() => session.idle(deadline), () => try_to_print(text))
  if error is some(cause) {
    fail_if_interrupted()
    fail Reason.print_failed("{cause.unquoted()}")
  }
}

fn try_to_print(line: [u8]) -> io.Error? {
  io.write_stdout(concat([line, "\n"])) catch e { return e }
  none
}

fn Player.wait_for_success(edit self, deadline: Deadline, edit session: Session) {
  cases: List<Case> = [Case { line: @line, event: :exit(0), action: :done }]
  _ = @wait(Wait { deadline, cases }, edit session) catch :timed_out(_) {
    fail Reason.still_running(deadline)
  }
}

// Returns the case that happened.
fn Player.wait(edit self, wait: Wait, edit session: Session) -> Case {
  claim session.inbox.taken.starts_with(old session.inbox.taken)
  claim if succeeds { wait.cases.has(result) }
  claim identical(@retries, old @retries)
  claim if old session.ending() is not none { session.ending() == old session.ending() }
  claim if succeeds {
    @accepted_exit == (old @accepted_exit or result.event is :exit(_))
  }

  claim if succeeds and result.event is :exit(wanted) {
    session.ending() is some(:exited(code))
      and if wanted is some(number) { Int(number) == code } else { true }
  }

  // A phrase's case is taken if it wins in text that no earlier wait used, which it uses up.
  claim if succeeds and result.event is :phrase(_) {
    any index, case in wait.cases.filter(case => case.event is :phrase(_)) {
      case == result
        and wins(
          patterns_of(wait, old @values),
          index,
          taken_between(old session.inbox, session.inbox),
        )
    }
  }

  // The exit only wins if no phrase is anywhere in the rest of the output.
  claim if succeeds and result.event is :exit(_) {
    output = output_after(old session.inbox, session.inbox)
    none_ends_before(patterns_of(wait, old @values), output, output.size + 1)
  }

  // A timeout uses up no output, if the script goes on from it.
  claim if succeeds and result.event is :timeout and result.action is not (:give_up(_) | :done) {
    session.inbox.taken == old session.inbox.taken
  }

  @until = Clock.monotonic() + wait.deadline
  cases = wait.cases.filter(case => case.event is :phrase(_))
  on_timeout = wait.cases.first_where(case => case.event is :timeout)

  // Only after a timeout can a later wait read what this one has passed over.
  keeps_output = on_timeout?.action is some(:next | :goto(_) | :retry(_))
  patterns = patterns_of(wait, @values)
  (has_read_all, has_overflowed) = match session.wait_for(patterns, @until, keeps_output) {
    :matched(index, captures) => {
      for at, name in cases[index].captured_names() { @values[name] = captures[at] }
      @missed_cases = []
      return cases[index]
    }
    :missed(unread_size, overflowed) => (unread_size == 0, overflowed)
  }

  if not cases.is_empty() { @missed_cases = cases }
  fail_if_interrupted()

  // A phrase beats the exit, since the command printed it first, and one may be in what's unread.
  if has_read_all and session.ending() is some(ending) { return @accept_exit(wait, ending) }
  if has_overflowed { fail Reason.too_much_output(wait.deadline) }
  on_timeout else fail Reason.timed_out(wait.deadline)
}

fn patterns_of(wait: Wait, values: Values) -> List<Pattern> {
  // There's one for each phrase, in the script's order.
  claim result.size == wait.cases.count(case => case.event is :phrase(_))
  claim every index, case in wait.cases.filter(case => case.event is :phrase(_)) {
    case.event is :phrase(phrase) and result[index] == phrase.pattern(values)
  }

  wait.cases.filter_map(case => case.phrase()).map(phrase => phrase.pattern(values))
}

fn Player.accept_exit(edit self, wait: Wait, ending: Ending) -> Case {
  case =
    wait.cases.first_where(each_case => accepts(each_case, ending)) else fail Reason.ended(ending)
  @accepted_exit = true
  case
}

// No case accepts a death by a signal.
fn accepts(case: Case, ending: Ending) -> Bool {
  ending is :exited(code) and case.accepts_exit(code)
}
