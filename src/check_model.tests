// Compares the check with a slow model of NOTES.md, which follows every path through a script.
import random
import ./check
import ./drafts { Choice, Draft, Jump, Line, Trigger, captured_in, used_in, with_stars }
import ./samples { match_start, starred }

type Mistake =
  | bad_label
  | empty_wait
  | never_wins
  | undefined_name
  | misused_secret
  | off_the_end
  | unreachable
  | only_retries
  | no_done
  | after_exit

// Where a path has got to, with the names that have values there.
data Place { at: Int, defined: List<u8>, has_exited: Bool }

// One way out of a step.
data Way { jump: Jump, phrase: Text = "", is_exit: Bool = false }

fn ways_out(line: Line) -> List<Way> {
  match line {
    :wait(_, choices) => choices.map(choice => Way {
      jump: choice.jump,
      phrase: if choice.trigger is :phrase(phrase) { phrase } else { "" },
      is_exit: choice.trigger is :exit(_),
    })
    :compare(_, _, jump) => [Way { jump }, Way { jump: :next }]
    :jump(jump) => [Way { jump }]
    :send(_, _) | :type_keys(_, _) | :print(_) | :pause(_) => [Way { jump: :next }]
  }
}

// The steps that a jump may lead down to, and those that it may lead up to.
fn targets(jump: Jump, at: Int) -> (List<Int>, List<Int>) {
  match jump {
    :next => ([at + 1], [])
    :goto(label) => ([label], [])
    :retry(label, _, none) => ([], [label])
    :retry(label, _, some(otherwise)) => ([otherwise], [label])
    :give_up(_) | :done => ([], [])
  }
}

fn places_from(draft: Draft, start: Place) -> List<Place> {
  var places: List<Place> = [start], done = 0
  while done < places.size {
    place = places[done]
    done += 1
    line = draft.steps.get(place.at) else continue
    for way in ways_out(line) {
      var defined = (place.defined + captured_in(way.phrase)).sorted()
      defined.dedup()
      (down, up) = targets(way.jump, place.at)
      for at in down + up {
        _ = places.push_unique(Place { at, defined, has_exited: place.has_exited or way.is_exit })
      }
    }
  }

  places
}

fn needed_names(line: Line) -> List<u8> {
  var needed: List<u8> = match line {
    :send(text, _) | :type_keys(text, _) | :print(text) => used_in(text)
    :compare(name, text, _) => used_in(text) + [name]
    :wait(_, _) | :pause(_) | :jump(_) => []
  }

  for way in ways_out(line) {
    needed.append(used_in(way.phrase))
    if way.jump is :give_up(text) {
      needed.append(used_in(text).filter(name => not captured_in(way.phrase).has(name)))
    }
  }

  needed
}

fn misuses(line: Line, secret: u8) -> Bool {
  if line is :send(_, _) | :type_keys(_, _) { return false }
  needed_names(line).has(secret) or ways_out(line).any(way => captured_in(way.phrase).has(secret))
}

fn talks(line: Line) -> Bool {
  if line is not :wait(_, _) { return line is :send(_, _) | :type_keys(_, _) }
  ways_out(line).any(way => way.phrase != "") or not ways_out(line).any(way => way.is_exit)
}

fn first_end(phrase: Str, text: [u8]) -> Int {
  for end in 0..=text.size {
    if match_start(text[..end], starred(with_stars(phrase))) is not none { return end }
  }

  text.size + 1
}

fn always_beats(rival: Choice, choice: Choice, wins_ties: Bool) -> Bool {
  if rival.trigger == choice.trigger { return wins_ties }
  if rival.trigger == :exit(none) { return wins_ties and choice.trigger is :exit(_) }
  (:phrase(first), :phrase(second)) = (rival.trigger, choice.trigger) else return false
  ["", "a", "b", "#", "##"].all(value => ["", "a", "b", "c"].all(filling => {
    (winner, loser) = (with_values(first, value), with_values(second, value))
    text = with_stars(loser).replace("*", filling)
    first_end(winner, text) < first_end(loser, text) + Int(wins_ties)
  }))
}

// A # in the value differs from name to name. No value has a line break, wherever it's from.
fn with_values(phrase: Str, value: Str) -> Text {
  var text: Text = phrase
  for name in used_in(phrase) {
    own = value.replace("#", "{name - 'x'}")
    text = text.replace("{Char(name)}", own)
  }

  text
}

fn mistake_in_step(draft: Draft, at: Int) -> Mistake? {
  if draft.secrets.any(secret => misuses(draft.steps[at], secret)) { return :misused_secret }
  for way in ways_out(draft.steps[at]) {
    (down, up) = targets(way.jump, at)
    if down.any(to => to <= at or to > draft.steps.size) or up.any(to => to > at) {
      return :bad_label
    }
  }

  :wait(_, choices) = draft.steps[at] else return none
  if choices.is_empty() { return :empty_wait }
  for i, rival in choices {
    for j, choice in choices {
      if i != j and always_beats(rival, choice, i < j) { return :never_wins }
    }
  }

  none
}

fn mistake_in(draft: Draft) -> Mistake? {
  for at in 0..draft.steps.size {
    if mistake_in_step(draft, at) is some(mistake) { return mistake }
  }

  places =
    places_from(draft, Place { at: 0, defined: draft.inputs + draft.secrets, has_exited: false })
  if places.any(place => place.at == draft.steps.size) { return :off_the_end }
  for at in 0..draft.steps.size {
    if not places.any(place => place.at == at) { return :unreachable }
  }

  if not [0, 1, 2].any(code => can_succeed(draft, code)) { return :no_done }
  for place in places {
    if needed_names(draft.steps[place.at]).any(name => not place.defined.has(name)) {
      return :undefined_name
    }

    if place.has_exited and talks(draft.steps[place.at]) { return :after_exit }
    if not jumps_at(draft, places_from(draft, place)).any(jump => jump is :done | :give_up(_)) {
      return :only_retries
    }
  }

  none
}

// Follows every run in which the command exits with this code.
fn can_succeed(draft: Draft, code: Int) -> Bool {
  var places: List<(Int, Bool)> = [(0, false)], done = 0
  while done < places.size {
    (at, has_exited) = places[done]
    done += 1
    for way in ways_taken(draft.steps[at], code, has_exited) {
      if way.jump is :done { return true }
      (down, up) = targets(way.jump, at)
      for to in down + up { _ = places.push_unique((to, has_exited or way.is_exit)) }
    }
  }

  false
}

fn ways_taken(line: Line, code: Int, has_exited: Bool) -> List<Way> {
  :wait(ms, choices) = line else return ways_out(line)
  exits = choices.filter(choice => choice.trigger == :exit(none) or choice.trigger == :exit(code))
  others = choices.filter(choice => choice.trigger is not :exit(_) and not has_exited)
  ways_out(:wait(ms, others + exits.first_items(1)))
}

fn jumps_at(draft: Draft, places: [Place]) -> List<Jump> {
  places.flat_map(place => ways_out(draft.steps[place.at]).map(way => way.jump))
}

fn is_accepted(source: Str) -> Bool {
  _ = check.load(source) catch _ { return false }
  true
}

// Tries many changes to one script, and returns what the model found in each.
fn compare_with_model(seed: u64) -> List<Mistake?> {
  var rng = random.new(seed), found = List<Mistake?>()
  var sound = drafts.dull(edit rng)
  for _ in 0..60 {
    draft = sound.changed(edit rng)
    (source, mistake) = (draft.source(), mistake_in(draft))
    expect (source, is_accepted(source)) == (source, mistake is none)
    found.push(mistake)
    if mistake is none { sound = draft }
  }

  found
}

test "the check accepts just the scripts in which the model finds no mistake" (seed: u64) {
  _ = compare_with_model(seed)
}

test "the generated scripts have every kind of mistake, and many have none" {
  var found = List<Mistake?>()
  for seed in 0..60 { found.append(compare_with_model(u64(seed))) }
  for mistake in Mistake.all { expect found.has(mistake) }
  expect found.count(mistake => mistake is none) > found.size / 4
}

// Few of the generated scripts wait for the exit twice.
test "the check agrees with the model on every short wait after an exit" {
  triggers: List<Trigger> = [:exit(0), :exit(1), :exit(none), :timeout]
  first = Choice { trigger: triggers[each(0..3)], jump: :next }
  goes_on = Choice { trigger: triggers[each(0..4)], jump: :next }
  gives_up = Choice { trigger: triggers[each(0..4)], jump: :give_up("") }
  choices: List<Choice> = if each(true, false) { [goes_on, gives_up] } else { [gives_up, goes_on] }
  draft = Draft {
    inputs: [],
    secrets: [],
    steps: [:wait(1, [first]), :wait(1, choices), :jump(:done)],
  }

  expect is_accepted(draft.source()) == (mistake_in(draft) is none)
}

// Few of the generated scripts have a capture just where another phrase has a value.
test "the check agrees with the model on every pair of phrases, wherever their values are from" {
  phrases: List<Text> = ["b", "Xa", "aXb", "axb", "axyb", "axb\n", "a\nxb", "aX\n", "ax\n", "xa"]
  choices = [each(0..phrases.size), each(0..phrases.size)].map(index => Choice {
    trigger: :phrase(phrases[index]),
    jump: :next,
  })

  var draft = Draft { inputs: "xy".bytes, secrets: [], steps: [:wait(1, choices), :jump(:done)] }
  if each(false, true) {
    draft.inputs = []
    draft.steps.insert(0, :wait(1, [Choice { trigger: :phrase("XaYb"), jump: :next }]))
  }

  expect (draft.source(), is_accepted(draft.source()))
    == (draft.source(), mistake_in(draft) is none)
}
