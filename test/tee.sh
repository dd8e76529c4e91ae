#!/bin/sh
# Tests output that reaches the terminal after the command's exit, as through `tee`.
. "$(dirname "$0")/helpers.sh"

watchful='wait 1m
  on "ERROR: {?why}\n" fail "{why}"
  on exit 0 done'
unpack() { echo "seq -f 'unpacking file %g' $1; echo 'ERROR: not migrated'"; }

# An error that's still on its way wins over the exit.
for _ in $(seq 20); do
  play 1 "$watchful" -- bash -c "exec > >(tee install.log) 2>&1; $(unpack 5000)"
  expect_report 'failed: not migrated'
done
play 1 "$watchful" -- bash -c "exec > >(sleep 0.1; tee install.log) 2>&1; $(unpack 50)"
expect_report 'failed: not migrated'

# A service that keeps printing isn't waited for.
play 0 'wait 8s
  on "LATE" fail "the service held up the run"
  on exit 0
  print "ok"
  done' -- bash -c '(for i in $(seq 50); do echo tick; sleep 0.1; done; echo LATE) & echo $! > pid'
kill "$(cat pid)" || fail "the service didn't live on"
expect_output ok

# A prompt after the exit is matched but not answered, and a deadline doesn't hide the exit.
play 0 'wait 5s for "Reboot? "
  send "TYPED"
  wait 500ms
    on "TYPED" fail "it was typed after the exit"
    on timeout fail "the deadline hid the exit"
    on exit 0
  print "ok"
  done' -- sh -c '(sleep 0.1; printf "Reboot? "
  for i in $(seq 20); do sleep 0.1; echo tick; done) & echo $! > pid'
kill "$(cat pid)"
expect_output ok

# As `play`, for a run that has to take less than $1 milliseconds.
play_within() {
  limit=$1
  shift
  started=$(milliseconds)
  play "$@"
  [ $(($(milliseconds) - started)) -lt "$limit" ] || fail "$*: took over $limit ms"
}

# Nor is one that floods the terminal, or a silent one. A deadline cuts the reading short.
play_within 3500 0 "$watchful" -- bash -c 'timeout 6 yes & echo $! > pid'
kill "$(cat pid)" || fail "the service didn't live on"
play_within 1900 0 "$watchful" -- bash -c 'sleep 6 & echo $! > pid'
kill "$(cat pid)"
play_within 1900 0 'wait 700ms
  on timeout fail "timed out"
  on exit 0 done' -- bash -c '(for _ in $(seq 50); do echo tick; sleep 0.1; done) &
  echo $! > pid'
kill "$(cat pid)"

# Nothing is lost to a slow reader of --show, which takes 20 KB a second here.
printf '%s\n' "$watchful" > script
slow_tee='exec > >(sleep 0.1; seq 30000; cat)'
"$PROGRAM" run script --show --log log -- bash -c "$slow_tee; $(unpack 1)" 2>&1 |
  while [ "$(head -c 2000 | wc -c)" != 0 ]; do [ -e over ] || sleep 0.1; done &
for _ in $(seq 300); do grep -qsE 'failed: |^\[done' log || sleep 0.1; done
touch over
wait
grep -q 'failed: not migrated' log || fail "a slow reader hid the error"

# Nor is it lost while a wait spends seconds on the output that came during a pause.
slow_tee='for _ in 1 2 3 4 5 6; do echo tick; sleep 0.1; done; seq 15000; sleep 0.1; cat'
play 1 "pause 400ms
  $watchful
  $(many_phrases 1000 done)" -- bash -c "seq 50000; exec > >($slow_tee); $(unpack 1)"
expect_report 'failed: not migrated'
