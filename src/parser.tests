fn problems_in(text: Str) -> List<Text> {
  parse(text).problems.map(problem => "{problem.line}: {problem.message}")
}

const example: Str = `
  # A comment.
  input user
  deadline 1m

  login:
    wait 1.5s  # Another.
      on "Name #1: "
      on "Busy" retry login 2 times else goto end
      on exit 3 fail "no"
      on exit done
      on timeout goto end
    send "{user}"
    if user is "root" goto end
    wait for "$ "
  end:
    done
  `

test "reads each part of a script" {
  Parsed { script, problems } = parse(example)
  expect problems.is_empty() and script.inputs == ["user"]
  expect script.steps.map(step => step.line) == [6, 12, 13, 14, 16]
  expect script.step_at("login") == 0 and script.step_at("end") == 4
  expect script.steps[3].section == "login"

  :wait(first) = script.steps[0].kind else panic("it's a wait")
  expect first.deadline == 1500ms and first.cases.size == 5
  expect first.cases[0].action is :next
  expect first.cases[1].action == :retry(Retry { label: "login", count: 2, otherwise: "end" })
  expect first.cases[2].event == :exit(3) and first.cases[3].event == :exit(none)
  expect script.steps[3].kind is :wait(second) and second.deadline == 1m
}

test "a wait has a deadline even if the script gives none" {
  expect parse(`wait for "a"`).script.steps[0].kind is :wait(wait) and wait.deadline == 30s
}

test "reads a file from Windows" {
  expect problems_in("\u{feff}pause 1s\r\ndone\r\n").is_empty()
}

test "reports each line that's wrong, and only those" {
  expect problems_in("wait 0s\n  on exit 256\n  on timeout\ndone now") == [
    "1: expected a time above zero, such as 500ms, 30s or 1h30m",
    "2: an exit code is from 0 to 255",
    "4: expected the end of the line",
  ]
}

test "refuses a line that's malformed or out of place" {
  text = each(
    "jump",
    "\"a\"",
    "9:",
    "a:\na:",
    "a: done",
    "input",
    "input a\ninput a",
    "done\ninput a",
    "secret",
    "secret a\nsecret a",
    "secret a\ninput a",
    "input a\nsecret a",
    "done\nsecret a",
    "send visible",
    "print visible \"a\"",
    "deadline forever",
    "deadline 1s\ndeadline 2s",
    "done\ndeadline 1s",
    "pause -1s",
    "pause 5",
    "wait \"a\"",
    "wait for",
    "wait for exit done",
    "on exit",
    "wait for exit\non timeout",
    "wait\na:\non exit",
    "wait\non exit send \"y\"",
    "send y",
    "if a \"b\" done",
    "if a is \"b\"",
    "retry a",
    "retry a 0 times",
    "retry a 2",
    "retry a 99999999999999999999 times",
    "retry a 1 time else b",
    "fail",
  )
  expect parse(text).problems.map(problem => problem.line) == [text.lines().size]
}

test "a damaged script doesn't crash the parser" (position: u16, byte: u8?) {
  var bytes = copy example.bytes
  at = Int(position) % bytes.size
  if byte is some(changed) { bytes[at] = changed } else { bytes.truncate(at) }
  _ = parse(bytes.utf8_lossy())
}
