#!/bin/sh
# Tests that whatever gets parley's SIGTERM has two seconds undisturbed, however it was started and
# for whatever reason the run is stopped.
. "$(dirname "$0")/helpers.sh"

# The installer records the signals that it gets, and whether it kept its terminal. It has its
# cleanup time in the variable TIME, and leaves the last step to a child.
cat > installer <<'END'
#!/bin/sh
for signal in HUP INT QUIT TERM TTOU; do trap "echo $signal >> events" $signal; done
has_terminal() { (: < /dev/tty) 2> /dev/null; }
has_terminal && had_terminal=yes
sleep 20 &
echo $$ > pid
wait
sleep "$TIME"
[ -z "${had_terminal-}" ] || has_terminal || echo 'lost the terminal' >> events
(sleep 0.1; echo cleaned >> events) &
END
chmod +x installer
export PATH="$PWD:$PATH"

# Runs the installer under $wrapper and stops the run for $reason, in a folder of its own. Sets
# `took` to the time that the stop took.
stop_run() {
  context="$wrapper, stopped by $reason"
  cd "$(mktemp -dp .)"
  printf 'wait 1m\non "stop" fail "stop"\non exit done\n' > script
  TIME=$1 env --default-signal "$PROGRAM" run script -- \
    bash -c "(until [ -e stop ]; do sleep 0.02; done; echo stop) & $wrapper" 2> err &
  for _ in $(seq 600); do [ -s pid ] && break; sleep 0.05; done
  sleep 0.1
  started=$(milliseconds)
  if [ "$reason" = failure ]; then touch stop; else kill -"$reason" $!; fi
  ! wait $! 2> /dev/null || fail "the run succeeded"
  took=$(($(milliseconds) - started))
  head -n 1 err | grep -q '^script:' || fail "the report doesn't come first"
  ! is_running "$(cat pid)" || fail "the installer was left running"
}

expect_events() {
  [ "$(echo $(cat events))" = "$1" ] || fail "the events were $(echo $(cat events))"
}

for wrapper in 'exec installer' 'installer; true' 'exec flock turn installer' 'installer | cat' \
  'sh -c "installer; true"; true' 'trap exit TERM; installer & wait' '(installer &); sleep 20' \
  'set -m; installer; true' 'set -m; installer & wait' 'setsid installer & wait'; do
  runs=
  for reason in failure INT TERM HUP; do
    (stop_run 1.2; expect_events 'TERM cleaned') &
    runs="$runs $!"
  done

  # Parley doesn't wait on once all has ended, and kills what's left after the two seconds.
  reason=failure
  (stop_run 0; expect_events 'TERM cleaned'; [ "$took" -lt 1500 ] || fail "took $took ms") &
  runs="$runs $!"
  (stop_run 20; [ "$took" -ge 2000 ] && [ "$took" -lt 3800 ] || fail "took $took ms") &
  for run in $runs $!; do wait "$run" || failed=yes; done
  [ -z "${failed-}" ]
done

# The wrapper's end races with the holder's SIGTERM, so this is tried often.
context=flock
printf 'wait\non "ready" fail "stop"\non exit done\n' > script
echo 'trap "echo HUP" HUP; trap "sleep 0.02; echo cleaned; exit" TERM
  echo ready > /dev/tty; while :; do :; done' > quick
for _ in $(seq 100); do
  ! "$PROGRAM" run script -- sh -c 'exec flock turn sh quick > events' 2> err
  expect_events cleaned
done
