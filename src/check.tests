import ./samples { source_of }

fn problems_in(lines: Str) -> List<Text> {
  _ = load(source_of(lines)) catch e {
    return e.problems.map(problem => "{problem.line}: {problem.message}")
  }

  []
}

test "labels have to exist, and loops need a count" {
  expect problems_in("goto end; done") == ["1: there's no label named end"]
  expect problems_in("top:; retry top 1 time else goto end") == ["2: there's no label named end"]
  expect problems_in("top:; wait; on timeout goto top")
    == ["3: top is above, and a loop needs a count, as in `retry top 3 times`"]
  expect problems_in("retry end 2 times; end:; done") == ["1: end is below, so use `goto end`"]
}

test "a name has to be an input or a capture, wherever it's used" {
  use = each(
    `send "{a}{a}"`,
    `print "{a}"`,
    `wait for "{a}?"`,
    `if a is "" done`,
    `if b is "{a}" done`,
    `if b is "" fail "{a}"`,
  )
  expect problems_in("input b; {use}; done") == ["2: a isn't an input, and nothing captures it"]
  expect problems_in("input a; input b; {use}; done").is_empty()
  expect problems_in(`input b; wait for "{?a}."; ` + "{use}; done").is_empty()
}

test "every path has to capture a name before it's used" {
  missed = "the script can get here without capturing a"
  expect problems_in(`wait; on "{?a}."; on timeout; send "{a}"; done`) == ["4: {missed}"]
  expect problems_in(`wait; on "{?a}."; on "!{?a};"; send "{a}"; done`).is_empty()
  expect problems_in(`top:; send "{a}"; wait; on "{?a}." retry top 2 times; on exit done`)
    == ["2: {missed}"]
  expect problems_in(`wait for "{?a}={a}"; done`) == ["1: {missed}"]
  expect problems_in(`wait; on "Folder [{?dir}]: "; on "Folder: "; send "{dir}"; done`)
    == ["4: the script can get here without capturing dir"]
}

test "a failure's message may use its own line's capture, but not another's" {
  expect problems_in(`wait; on "E {?a}\n" fail "{a}"; on exit done`).is_empty()
  expect problems_in(`wait; on "E {?a}\n" done; on exit fail "{a}"`).size == 1
}

test "a retry can reach a step that the first pass skips" {
  expect problems_in(`goto b; a:; print "{x}"; done; b:; wait for "{?x}."; retry a 1 time`)
    .is_empty()
  expect problems_in(`goto b; a:; print "{x}"; wait for "{?x}."; done; b:; retry a 1 time`).size
    == 1
}

test "every path has to come to an ending" {
  off_the_end = "dead end: the script can run off its end without `done` or `fail`"
  expect problems_in("# nothing") == ["1: the script has no steps"]
  expect problems_in(`send "y"`) == ["1: {off_the_end}"]
  expect problems_in(`wait; on "a" goto end; on "b"; done; end:`) == ["4: {off_the_end}"]
  expect problems_in(`wait for "a"; fail "no"`) == ["2: dead end: no path leads to `done`"]
  expect problems_in(`wait; on "a" done; on "b"; top:; send "y"; retry top 3 times`)
    == ["5: dead end: from here the script can only use up its retries"]
  expect problems_in(`top:; send "y"; retry top 3 times else goto end; end:; done`).is_empty()
  expect problems_in("wait; done")
    == ["1: this wait has nothing to wait for: add `for`, or `on` lines"]
}

test "every step has to be reachable" {
  expect problems_in(`goto end; send "a"; send "b"; end:; done; done`)
    == ["2: nothing leads to this step", "6: nothing leads to this step"]
}

test "nothing is typed or awaited once the command may have exited" {
  step = each(`send "y"`, `type "y"`, `wait for "b"`, "wait for timeout")
  expect problems_in(`wait; on "a"; on exit; ` + "{step}; done")
    == ["4: dead end: the script can get here after the command has exited"]
  expect problems_in(`wait; on "a"; on exit; print "bye"; wait for exit 0; done`).is_empty()
}

test "one exit code has to suit all the way to done" {
  later_wait = each("wait for exit 0", `wait; on exit fail "no"; on timeout`)
  expect problems_in("wait for exit 1; {later_wait}; done") is [problem]
    and problem.ends_with("dead end: no path leads to `done`")
}

fn losing_lines(first: Str, second: Str) -> List<Text> {
  problems_in("wait; on {first}; on {second}; done").map(problem => problem.cut(':').0)
}

test "a case that another always beats is a mistake" {
  expect problems_in(`wait; on "Password expired"; on "Password"; done`)
    == ["2: this can never win, because line 3 always matches first"]
  expect losing_lines(`"word:"`, `"Password:"`) == ["3"]
  expect losing_lines(`"a"`, `"a"`) == ["3"]
  expect losing_lines(`"[{?a}]"`, `"[{?b}x]?"`) == ["3"]
  expect losing_lines("exit", "exit 1") == ["3"]
  expect losing_lines("timeout", "timeout") == ["3"]
}

test "a case that can win is accepted" {
  expect losing_lines(`"Password:"`, `"word:"`).is_empty()
  expect losing_lines(`"[]"`, `"[{?a}]"`).is_empty()
  expect losing_lines("exit 1", "exit").is_empty()
}

test "a phrase with a value can be one that never wins" {
  (first, second) = each(
    (`"Password"`, `"Password for {user}: "`),
    (`"user {user}"`, `"user {user} exists"`),
    (`"[{?c}]"`, `"[{user}]!"`),
  )
  expect problems_in("input user; wait; on {first}; on {second}; done")
    == ["4: this can never win, because line 3 always matches first"]
}

test "a capture above an input always beats it" {
  cases = `on "Erase {?disk}? " goto erase; on "Erase {keep}? " fail "that disk has to be kept"`
  expect problems_in("input keep; wait; {cases}; erase:; send \"y\"; done")
    == ["4: this can never win, because line 3 always matches first"]
}

test "a phrase that wins for some values is accepted" {
  (first, second) =
    each((`"user {a}."`, `"user {b}.!"`), (`"user {a}"`, `"user "`), (`"[{?c}]"`, `"[{a}\n]!"`))
  expect problems_in("input a; input b; wait; on {first}; on {second}; done").is_empty()
}

test "an answer may name a secret" {
  step = each("send", "type", "send visible", "type visible")
  expect problems_in("secret a; input b; {step} \"\{b}:\{a}\"; done").is_empty()
}

test "nothing else may name a secret" {
  (use, line) = each(
    (`print "{a}{a}"`, 3),
    (`wait for "{a}?"`, 3),
    (`wait for "{?a}."`, 3),
    (`if a is "" done`, 3),
    (`if b is "{a}" done`, 3),
    (`if b is "" fail "{a}"`, 3),
    (`if b is "" goto end; fail "{a}"`, 4),
    (`wait; on "x"; on "{a}?"`, 5),
    (`wait; on "x"; on "{?a}." fail "{a}"`, 5),
    (`wait; on "x"; on timeout fail "{a}"`, 5),
  )
  expect problems_in("secret a; input b; {use}; end:; done")
    == ["{line}: a is a secret, which only `send` and `type` may use"]
}

test "`secret` and `visible` can still be names and labels" {
  lines = `input W; W:; send "{W}"; wait for "{?W}."; if W is "" retry W 2 times; done`
  expect problems_in(lines.replace("W", each("secret", "visible"))).is_empty()
}
