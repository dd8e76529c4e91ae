#!/bin/sh
# Tests how the command is stopped when a run fails or is interrupted.
. "$(dirname "$0")/helpers.sh"

give_up='wait 10s
  on "ready" fail "stop"
  on exit done'

# A failed run lets the command clean up, even noisily, and leaves none of its processes.
play 1 "$give_up" -- sh -c 'trap "seq 50000; touch cleaned; exit" TERM
  setsid sleep 60 & echo $! > pid; echo ready; wait'
[ -e cleaned ] || fail "the command couldn't clean up"
! is_running "$(cat pid)" || fail "a process was left behind"

play 1 "$give_up" -- sh -c 'trap "" TERM HUP; echo $$ > pid; echo ready; sleep 60'
! is_running "$(cat pid)" || fail "a command that ignores signals was left behind"

# When a command is stopped, its whole group gets SIGTERM once, and time to clean up.
echo 'trap "echo term >> signals" TERM; sleep 60 & echo ready; wait
  sleep 0.3; echo cleaned >> signals' > child
play 1 "$give_up" -- sh -c 'sh child; true'
[ "$(echo $(cat signals))" = 'term cleaned' ] || fail "the child got as far as $(cat signals)"

# An installer can clean up under a wrapper that SIGTERM ends at once.
printf '%s\n' "trap 'sleep 0.3; rm lock; exit 1' TERM" 'touch lock; sleep 8 & echo ready; wait' \
  > install.sh
for wrapper in 'sh install.sh; echo finished' 'exec flock turn sh install.sh' \
  'sh install.sh | cat'; do
  play 1 "$give_up" -- sh -c "$wrapper"
  [ ! -e lock ] || fail "$wrapper: the lock was left"
done

# A signal is noticed even in a flood of output, or in a loop that never waits.
for step in 'wait 1m for "never"' 'retry top 9000000000000 times else goto end'; do
  printf 'top:\n%s\nend:\ndone\n' "$step" > script
  rm -f pid
  "$PROGRAM" run script -- sh -c 'echo $$ > pid; exec yes' 2> err &
  for _ in $(seq 300); do [ -s pid ] || sleep 0.1; done
  kill -TERM $!
  code=0
  wait $! || code=$?
  [ "$code" = 143 ] && grep -q 'script:2: in top: interrupted' err ||
    fail "got $code after a signal"
  ! is_running "$(cat pid)" || fail "the command outlived the signal"
done

# Nothing is left running if parley itself is killed.
echo 'done' > script
rm pid
"$PROGRAM" run script -- sh -c 'trap "" HUP; setsid sleep 60 & echo $$ $! > pid; wait' &
for _ in $(seq 300); do [ -s pid ] || sleep 0.1; done
kill -KILL $!
for pid in $(cat pid); do
  for _ in $(seq 100); do is_running "$pid" || break; sleep 0.1; done
  ! is_running "$pid" || fail "a process outlived parley"
done

# Whatever gets parley's SIGTERM has two seconds undisturbed, however it was started and for
# whatever reason the run is stopped. This installer records the signals that it gets, and whether
# it kept its terminal. It has its cleanup time in the variable TIME, and leaves the last step to a
# child.
cat > installer <<'END'
#!/bin/sh
for signal in HUP INT QUIT TERM TTOU; do trap "echo $signal >> events" $signal; done
has_terminal() { (: < /dev/tty) 2> /dev/null; }
has_terminal && had_terminal=yes
sleep 20 &
echo $$ > pid
wait
sleep "$TIME"
[ -z "${had_terminal-}" ] || has_terminal || echo 'lost the terminal' >> events
(sleep 0.1; echo cleaned >> events) &
END
chmod +x installer
export PATH="$PWD:$PATH"

# Runs the installer under $wrapper and stops the run for $reason, in a folder of its own. Sets
# `took` to the time that the stop took.
stop_run() {
  context="$wrapper, stopped by $reason"
  cd "$(mktemp -dp .)"
  printf 'wait 1m\non "stop" fail "stop"\non exit done\n' > script
  TIME=$1 env --default-signal "$PROGRAM" run script -- \
    bash -c "(until [ -e stop ]; do sleep 0.02; done; echo stop) & $wrapper" 2> err &
  for _ in $(seq 600); do [ -s pid ] && break; sleep 0.05; done
  sleep 0.1
  started=$(milliseconds)
  if [ "$reason" = failure ]; then touch stop; else kill -"$reason" $!; fi
  ! wait $! 2> /dev/null || fail "the run succeeded"
  took=$(($(milliseconds) - started))
  head -n 1 err | grep -q '^script:' || fail "the report doesn't come first"
  ! is_running "$(cat pid)" || fail "the installer was left running"
}

expect_events() {
  [ "$(echo $(cat events))" = "$1" ] || fail "the events were $(echo $(cat events))"
}

for wrapper in 'exec installer' 'installer; true' 'exec flock turn installer' 'installer | cat' \
  'sh -c "installer; true"; true' 'trap exit TERM; installer & wait' '(installer &); sleep 20' \
  'set -m; installer; true' 'set -m; installer & wait' 'setsid installer & wait'; do
  runs=
  for reason in failure INT TERM HUP; do
    (stop_run 1.2; expect_events 'TERM cleaned') &
    runs="$runs $!"
  done

  # Parley doesn't wait on once all has ended, and kills what's left after the two seconds.
  reason=failure
  (stop_run 0; expect_events 'TERM cleaned'; [ "$took" -lt 1500 ] || fail "took $took ms") &
  runs="$runs $!"
  (stop_run 20; [ "$took" -ge 2000 ] && [ "$took" -lt 3800 ] || fail "took $took ms") &
  for run in $runs $!; do wait "$run" || failed=yes; done
  [ -z "${failed-}" ]
done

# The wrapper's end races with the holder's SIGTERM, so this is tried often.
context=flock
printf 'wait\non "ready" fail "stop"\non exit done\n' > script
echo 'trap "echo HUP" HUP; trap "sleep 0.02; echo cleaned; exit" TERM
  echo ready > /dev/tty; while :; do :; done' > quick
for _ in $(seq 100); do
  ! "$PROGRAM" run script -- sh -c 'exec flock turn sh quick > events' 2> err
  expect_events cleaned
done
