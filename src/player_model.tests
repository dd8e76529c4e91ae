// Compares whole runs with a slow model of README.md, which knows all the output in advance.
import exec { FakeExec, FakeStreams, ScriptStep, Scripts }
import io
import random { Rng }
import sim
import system { FakeDisk, FakeStdout }
import tasks
import ./check
import ./drafts { Choice, Draft, Jump, captured_in, with_stars }
import ./fake_command { prepare_command, set_echo }
import ./log_model { Answer, expected_log }
import ./mask { Secrets }
import ./mask_model { hidden_in, hidden_in_output, written }
import ./near_miss { Tracker }
import ./pattern { Pattern }
import ./player { Reason }
import ./report
import ./run_log { RunLog }
import ./samples { Letter, bytes_of, match_start, model_gaps, starred }
import ./session { Session }
import ./template { Values }

with Exec, Scripts = FakeExec.new(), Net = FakeStreams.new(), Stdout, Console = FakeStdout.new()
with Fs, Disk, FileInfo, FileControl = FakeDisk.new()

// What a command prints and when, in milliseconds, and when and how it exits. Something that it has
// started may go on printing after that, and keep the terminal open until `close_time`.
data Command { output: Text, times: List<Int>, exit_time: Int, close_time: Int, code: Int }

fn draw_command(edit rng: Rng) -> Command {
  var output = "", times = List<Int>(), now = 0
  for _ in 0..rng.below(30) {
    if rng.chance(0.3) { now += 1000 * rng.between(1, 3) }
    output.push(draw_byte(edit rng))
    times.push(now)
  }

  exit_time = now + 500 + if rng.chance(0.2) { 3_600_000 } else { 1000 * rng.below(4) }
  var close_time = exit_time
  if rng.chance(0.6) {
    // No sum of these steps is just at one of the limits.
    now = exit_time + 300
    for _ in 0..rng.below(20) {
      output.push(draw_byte(edit rng))
      times.push(now)
      if rng.chance(0.6) {
        now += if rng.chance(0.1) { 600 } else { 300 }
      }
    }

    close_time = now + if rng.chance(0.5) { 3_600_000 } else { 100 }
  }

  Command { output, times, exit_time, close_time, code: Int(rng.chance(0.3)) }
}

fn draw_byte(edit rng: Rng) -> u8 { "aaabbb\n\nc".bytes[rng.below(9)] }

// When the reading is over, unless a wait's deadline comes first.
fn Command.reading_end(self) -> Int {
  var quiet_since = @exit_time
  for time in @times {
    if quiet_since < time < quiet_since + 500 { quiet_since = time }
  }

  min(@close_time, min(quiet_since + 500, @exit_time + 2000))
}

// Sets up the next session's command. The result is what has its terminal open.
fn Command.prepare(self) -> exec.Child {
  var steps = List<ScriptStep>(), now = 0, start = 0
  for times in @times.chunks_by(time => time) {
    text = @output[start..start + times.size].replace("\n", "\r\n")
    steps.append([:sleep(Duration.from_ms(times[0] - now)), :stdout(text)])
    now = times[0]
    start += times.size
  }

  steps.push(:sleep(Duration.from_ms(@close_time - now)))
  prepare_command(Duration.from_ms(@exit_time), steps, @code)
}

type End = done | stalled | too_much_output | exited(Int) | out_of_retries | gave_up(Text)

// A failed run has a line, and the line of each phrase that it missed, with how close that came.
// `late_line` is that of the one that came too late, and then a report doesn't say how close.
data Outcome {
  end: End = :done,
  ms: Int = 0,
  typed: Text = "",
  printed: Text = "",
  line: Int = 0,
  misses: List<(Int, Int?)> = [],
  late_line: Int? = none,
}

fn Outcome.add_miss(edit self, line: Int, tracker: Tracker) {
  @misses.push((line, if @late_line is none { some(tracker.fewest_edits) } else { none }))
}

type Model {
  command: Command,
  values: Map<u8, Text>,
  secrets: List<List<u8>>,
  max_held_size: Size,
  reading_end: Int,
  outcome: Outcome = Outcome {},
  used: Int = 0,
  answers: List<Answer> = [],
  retries: List<Int> = [],
  has_seen_exit: Bool = false,

  // The phrases that a report would list, and their lines.
  missed: List<(Int, Pattern)> = [],
}

fn Model.fill(self, text: Str) -> Text {
  text.bytes.map(byte => @values.get(byte) else "{Char(byte)}").join("")
}

fn Model.masked(self, text: Str) -> Text { written(text, hidden_in(text, @secrets)).utf8_lossy() }

// How much output has been read by that time.
fn Model.size_at(self, ms: Int) -> Int {
  @command.times.count(time => time <= min(ms, @reading_end))
}

fn Model.type_keys(edit self, keys: Str) {
  if @outcome.ms >= @command.exit_time { return }
  @outcome.typed.add(keys)

  // All that the command has printed so far is read before an answer.
  offset = @size_at(@outcome.ms)
  if keys != "" {
    @answers.push(Answer { offset, line: @outcome.line, keys: keys.bytes })
  }
}

// Returns the choice that's taken.
fn Model.wait(edit self, ms: Int, choices: [Choice]) -> Int {
  until = @outcome.ms + ms
  arrived = @size_at(until)
  var missed = List<(Int, Pattern)>()
  for end in @used..=arrived {
    text = @command.output.bytes[@used..end]
    for index, choice in choices {
      :phrase(phrase) = choice.trigger else continue
      pattern = starred(with_stars(@fill(phrase)))
      if match_start(text, pattern) is some(start) {
        for at, value in model_gaps(text[start..], pattern) {
          @values[captured_in(phrase)[at]] = value.utf8_lossy()
        }

        @used = end
        @outcome.ms = max(@outcome.ms, @command.times[end - 1])
        @missed = []
        return index
      }

      if end == arrived { missed.push((@outcome.line + 1 + index, pattern)) }
    }
  }

  if not missed.is_empty() { @missed = missed }
  if until < @command.exit_time {
    @outcome.ms = until
    index = choices.find_where(choice => choice.trigger is :timeout) else fail End.stalled
    goes_on = choices[index].jump is not (:give_up(_) | :done)
    if goes_on and arrived - @used > @max_held_size { fail End.too_much_output }
    return index
  }

  @reading_end = min(@reading_end, until)
  @outcome.ms = max(@outcome.ms, @reading_end)
  @has_seen_exit = true
  code = @command.code
  choices.find_where(choice => choice.trigger == :exit(none) or choice.trigger == :exit(code))
    else fail End.exited(code)
}

// Fails with how the run ends, even if it succeeds.
fn Model.follow(edit self, jump: Jump, at: Int) -> Int {
  match jump {
    :next => at + 1
    :goto(label) => label
    :retry(label, count, otherwise) => {
      @retries.push(@outcome.line)
      if @retries.count(line => line == @outcome.line) <= count { return label }
      otherwise else fail End.out_of_retries
    }
    :give_up(text) => fail End.gave_up(@masked(@fill(text)))
    :done => {
      if not @has_seen_exit {
        _ = @wait(drafts.default_ms, [Choice { trigger: :exit(0), jump: :next }])
      }

      fail End.done
    }
  }
}

// Returns the next step.
fn Model.step(edit self, draft: Draft, at: Int) -> Int {
  @outcome.line = draft.line_of(at)
  var next = Jump.next
  match draft.steps[at] {
    :wait(ms, choices) => {
      index = @wait(ms, choices)
      @outcome.line += 1 + index
      next = choices[index].jump
    }
    :send(text, _) => @type_keys(@fill(text) + "\r")
    :type_keys(text, _) => @type_keys(@fill(text))
    :print(text) => @outcome.printed.add(@masked(@fill(text)) + "\n")
    :pause(ms) => @outcome.ms += ms
    :compare(name, text, jump) => if @values[name] == @fill(text) { next = jump }
    :jump(jump) => next = jump
  }

  @follow(next, at)
}

// Compares the missed phrases with all the output from the last match to the failure.
fn Model.compare_misses(edit self) {
  text = @command.output.bytes[@used..@size_at(@outcome.ms)]
  @outcome.late_line = @first_missed_in(text)
  for (line, pattern) in @missed {
    var tracker = Tracker(pattern)
    tracker.read(text)
    @outcome.add_miss(line, tracker)
  }
}

fn Model.first_missed_in(self, text: [u8]) -> Int? {
  for end in 0..=text.size {
    for (line, pattern) in @missed {
      if match_start(text[..end], pattern) is not none { return line }
    }
  }

  none
}

fn input_value(name: u8) -> Text { "b".repeat(Int(name - 'x')) }

fn secret_value(name: u8) -> Text { "a" + input_value(name) }

fn given_values(draft: Draft) -> List<(u8, Text)> {
  draft.inputs.map(name => (name, input_value(name)))
    + draft.secrets.map(name => (name, secret_value(name)))
}

fn secrets_of(draft: Draft) -> List<List<u8>> {
  draft.secrets.map(name => secret_value(name).into_bytes())
}

fn finished_model(draft: Draft, command: Command, max_held_size: Size = 64 << 20) -> Model {
  values = Map.of_pairs(given_values(draft))
  var model = Model {
    command,
    values,
    secrets: secrets_of(draft),
    max_held_size,
    reading_end: command.reading_end(),
  }

  var at = 0
  loop {
    at = model.step(draft, at) catch end {
      if end is :done { model.outcome.line = 0 } else { model.compare_misses() }
      model.outcome.end = end
      return model
    }
  }
}

fn end_of(reason: Reason) -> End {
  match reason {
    :timed_out(_) | :still_running(_) => :stalled
    :too_much_output(_) => :too_much_output
    :ended(:exited(code)) => :exited(code)
    :out_of_retries(_) => :out_of_retries
    :gave_up(message) => :gave_up(message)
    else => panic("the model never fails with {reason}")
  }
}

fn values_of(draft: Draft) -> Values {
  Map.of(given_values(draft), ((name, value)) => ("{Char(name)}", copy value.bytes))
}

fn start_with_echo_off(
  draft: Draft,
  max_held_size: Size = 64 << 20,
  take log: RunLog? = none,
) -> Session {
  set_echo(false)
  secrets = Secrets(secrets_of(draft))
  Session.start("setup", [], max_held_size: max_held_size, secrets: secrets, log: log)
}

fn late_line_in(description: Str) -> Int? {
  rest = try description.cut_text("\ncame too late: ").1
  (try rest.cut_text("(line ").1).cut(')').0.to_int()
}

fn real_outcome(
  draft: Draft,
  command: Command,
  max_held_size: Size = 64 << 20,
  take log: RunLog? = none,
) -> Outcome {
  writer_index = Exec.calls.size
  _writer = command.prepare()
  checked = check.load(draft.source())
  (start, printed_before) = (Clock.monotonic(), Stdout.out.size)
  var session = start_with_echo_off(draft, max_held_size, log), outcome = Outcome {}
  _ = player.play(checked, values_of(draft), edit session) catch failure {
    outcome = Outcome { end: end_of(failure.reason), line: failure.line }
    outcome.late_line = late_line_in(
      report.describe("s", failure, session.transcript.final_tail(), session.transcript.secrets)
    )
    for at, case in failure.missed.cases {
      outcome.add_miss(case.line, failure.missed.closeness.trackers[at])
    }
  }

  outcome = Outcome {
    ..outcome,
    ms: (Clock.monotonic() - start).ms(),
    typed: Exec.stdin_of(writer_index),
    printed: Stdout.out[printed_before..].utf8_lossy(),
  }

  expect session.close(if outcome.end is :done { none } else { some("report") }) is none
  outcome
}

fn draw_sound_script(edit rng: Rng) -> Draft {
  var sound = drafts.dull(edit rng)
  for _ in 0..80 {
    draft = sound.changed(edit rng)
    _ = check.load(draft.source()) catch _ { continue }
    sound = draft
  }

  sound
}

test "a run types, prints, lasts and ends as the model says" (seed: u64) {
  sim.set_max_delay(0ms)
  var rng = random.new(seed)
  draft = draw_sound_script(edit rng)
  for _ in 0..8 {
    command = draw_command(edit rng)
    for limit in [Size(rng.below(12)), 64 << 20] {
      case = "{draft.source()}\n{command}\nlimit {limit}"
      expect (real_outcome(draft, command, limit), case)
        == (finished_model(draft, command, limit).outcome, case)
    }
  }
}

// Returns how a run ends and what it types and prints. Every read comes before the first deadline,
// and the command is still there for the answers that follow it.
fn outcome_of_reads(draft: Draft, reads: [List<u8>], exits: Bool) -> Outcome {
  var output = "", times = List<Int>()
  for index, bytes in reads {
    output.add(bytes.utf8_lossy())
    times.grow_by(bytes.size, 10 * index)
  }

  exit_time = if exits { 500 } else { 3_600_000 }
  command = Command { output, times, exit_time, close_time: exit_time, code: 0 }
  Outcome { end, line, typed, printed, .. } = real_outcome(draft, command)
  Outcome { end, line, typed, printed }
}

test "a script that passes the check comes to an end, and the same one at any split" (
  seed: u64,
  reads: List<List<Letter>>,
  exits: Bool,
) {
  var rng = random.new(seed)
  pieces = reads.first_items(10).map(letters => bytes_of(letters.first_items(4)))
  for _ in 0..4 {
    draft = draw_sound_script(edit rng)
    expect (outcome_of_reads(draft, pieces, exits), draft.source())
      == (outcome_of_reads(draft, [pieces.flat_map(piece => piece)], exits), draft.source())
  }
}

test "a log has what the model says, and changes nothing else about a run" (seed: u64) {
  sim.set_max_delay(0ms)
  var rng = random.new(seed)
  draft = draw_sound_script(edit rng)
  for _ in 0..8 {
    command = draw_command(edit rng)
    case = "{draft.source()}\n{command}"
    model = finished_model(draft, command)
    io.remove("log")
    log = RunLog.open("log")
    expect (real_outcome(draft, command, log: log), case) == (model.outcome, case)

    // After an exit, the log gets the rest of the output even if the run has failed.
    ms = model.outcome.ms
    output =
      command.output[..model.size_at(if ms < command.exit_time { ms } else { model.reading_end })]
    var hidden = hidden_in_output(output, model.secrets)
    for at, is_hidden in hidden_in_output(output[..model.size_at(ms)], model.secrets) {
      if is_hidden { hidden[at] = true }
    }

    ending = if model.outcome.end is :done { "[done]" } else { "report" }
    expected = expected_log(output, hidden, model.answers, model.secrets, ending)
    expect (io.read_text("log"), case) == (expected.utf8_lossy(), case)
  }
}

test "wherever a run is cut off, it has read all that the command printed before then" (seed: u64) {
  sim.set_max_delay(0ms)
  var rng = random.new(seed)
  draft = draw_sound_script(edit rng)
  checked = check.load(draft.source())
  for seconds in 0..8 {
    command = draw_command(edit rng)
    _writer = command.prepare()
    start = Clock.monotonic()
    var session = start_with_echo_off(draft)
    tasks.limit_waits(1s * seconds + 250ms, () => {
      _ = player.play(checked, values_of(draft), edit session) catch _ {}
    })

    ms = (Clock.monotonic() - start).ms()
    tail = session.transcript.final_tail()
    expect tail.output_size >= finished_model(draft, command).size_at(ms - 1)
    output = command.output[..tail.output_size]
    masked = written(output, hidden_in_output(output, secrets_of(draft))).utf8_lossy()
    lines = masked.lines().filter(line => line != "")
    expect tail.lines().join("\n") == lines.last_items(5).join("\n")
  }
}
