// The lines of a script are separated by semicolons here.
fn problems_in(lines: Str) -> List<Text> {
  _ = load(lines.replace("; ", "\n")) catch e {
    return e.problems.map(problem => "{problem.line}: {problem.message}")
  }

  []
}

test "labels have to exist, and loops need a count" {
  expect problems_in("goto end; done") == ["1: there's no label named end"]
  expect problems_in("top:; retry top 1 time else goto end") == ["2: there's no label named end"]
  expect problems_in("top:; wait; on timeout goto top")
    == ["3: top is above, and a loop needs a count, as in `retry top 3 times`"]
  expect problems_in("retry end 2 times; end:; done") == ["1: end is below, so use `goto end`"]
}

test "a name has to be an input or a capture, wherever it's used" {
  use = each(
    `send "{a}{a}"`,
    `print "{a}"`,
    `wait for "{a}?"`,
    `if a is "" done`,
    `if b is "{a}" done`,
    `if b is "" fail "{a}"`,
  )
  expect problems_in("input b; {use}; done") == ["2: a isn't an input, and nothing captures it"]
  expect problems_in("input a; input b; {use}; done").is_empty()
  expect problems_in(`input b; wait for "{?a}."; ` + "{use}; done").is_empty()
}

test "every path has to capture a name before it's used" {
  missed = "the script can get here without capturing a"
  expect problems_in(`wait; on "{?a}."; on timeout; send "{a}"; done`) == ["4: {missed}"]
  expect problems_in(`wait; on "{?a}."; on "!{?a};"; send "{a}"; done`).is_empty()
  expect problems_in(`top:; send "{a}"; wait; on "{?a}." retry top 2 times; on exit done`)
    == ["2: {missed}"]
  expect problems_in(`wait for "{?a}={a}"; done`) == ["1: {missed}"]
}

test "a failure's message may use its own line's capture, but not another's" {
  expect problems_in(`wait; on "E {?a}\n" fail "{a}"; on exit done`).is_empty()
  expect problems_in(`wait; on "E {?a}\n" done; on exit fail "{a}"`).size == 1
}

test "a retry can reach a step that the first pass skips" {
  expect problems_in(`goto b; a:; print "{x}"; done; b:; wait for "{?x}."; retry a 1 time`)
    .is_empty()
  expect problems_in(`goto b; a:; print "{x}"; wait for "{?x}."; done; b:; retry a 1 time`).size
    == 1
}
