# What the test scripts share. Each runs in an empty folder, with the built program in $PROGRAM, and
# keeps its parley script in the file `script`. This file has no #! line, so it isn't run as a test.
set -eu

# Ends the test, with the start of the last run's standard error, and of any log. A script can set
# `context` to say which of its cases was running.
fail() {
  echo "${context:+$context: }$1: $(head -qc 2000 err log 2> /dev/null)"
  exit 1
}

# expect_exit CODE COMMAND...
# Runs the command, saves what it prints in the files `out` and `err`, and checks its exit code.
expect_exit() {
  expected_code=$1
  shift
  code=0
  "$@" > out 2> err || code=$?
  [ "$code" = "$expected_code" ] || fail "$*: expected exit code $expected_code, but got $code"
}

# play CODE LINES [OPTION...] -- COMMAND...
# Plays the lines against the command, as `expect_exit` does. A helper that wraps this one takes the
# same arguments.
play() {
  expected_code=$1
  printf '%s\n' "$2" > script
  shift 2
  expect_exit "$expected_code" "$PROGRAM" run script "$@"
}

expect_output() { [ "$(cat out)" = "$1" ] || fail "expected '$1', but got '$(head -c 2000 out)'"; }
expect_report() { grep -qF -- "$1" err || fail "expected '$1'"; }

is_running() { [ -e "/proc/$1" ] && ! grep -q '^State:.Z' "/proc/$1/status"; }
letters() { head -c "$1" /dev/zero | tr '\0' a; }
milliseconds() { echo $(($(date +%s%N) / 1000000)); }

# Prints this many `on` lines, with any action, for a wait that's slow to search.
many_phrases() { seq -f "on \"this is phrase %g, which is about fifty bytes long\" ${2-}" "$1"; }
