#!/bin/sh
# Tests what the command starts with, and that however it ends, that's what is reported.
. "$(dirname "$0")/helpers.sh"

finish='deadline 10s
  done'

# It leads the terminal's foreground group from its start, and no signal is ignored or blocked.
for _ in $(seq 20); do
  play 0 "$finish" -- cp -f /proc/self/stat /proc/self/status .
  read -r pid _ _ _ group _ _ foreground _ < stat
  [ "$pid $pid" = "$group $foreground" ] || fail "the command isn't in the foreground"
  [ "$(grep -cE '^Sig(Ign|Blk):.0+$' status)" = 2 ] || fail "$(grep ^Sig status)"
done

# It gets its arguments as they were given, and no descriptors but its three streams.
odd=$(printf 'a\377\n b')
play 0 "$finish" -- sh -c 'printf "<%s>" "$@" > arguments' sh '' --help "$odd"
[ "$(cat arguments)" = "<><--help><$odd>" ] || fail "got the arguments $(cat arguments)"
play 0 "$finish" -- sh -c 'for n in $(seq 3 30); do [ ! -e /proc/$$/fd/$n ] || exit 1; done'

for exit_code in 1 2 101 126 127 129 130 137 255; do
  play 4 "$finish" -- sh -c "exit $exit_code"
  expect_report "exited with $exit_code,"
done

# A command that's killed takes all that it started with it.
ulimit -c 0
for signal in HUP INT QUIT KILL SEGV PIPE TERM USR1; do
  play 4 "$finish" -- sh -c "setsid sleep 60 & echo \$! > pid; sleep 0.05; kill -$signal 0"
  expect_report "killed by SIG$signal,"
  ! is_running "$(cat pid)" || fail "a process outlived SIG$signal"
done
play 4 "$finish" -- sh -c 'kill -16 $$'
expect_report 'killed by signal 16,'

echo 'touch ran' > no_interpreter
echo '#!/missing' > bad_interpreter
echo '#!/bin/sh' > no_permission
chmod +x no_interpreter bad_interpreter
for refusal in 'missing: no such file' './bad_interpreter: no such file' \
  "./no_interpreter: it isn't a program" './no_permission: access is denied'; do
  play 2 'deadline 10s
    print "started"
    done' -- "${refusal%%:*}"
  expect_report "parley: can't run $refusal"
  [ ! -s out ] && [ ! -e ran ] || fail "something was run"
done

# Control keys send their signals.
for key in 03:INT 1c:QUIT; do
  play 4 "deadline 10s
    wait for \"ready\"
    type \"\\x${key%:*}\"
    done" -- sh -c 'echo ready; exec cat'
  expect_report "killed by SIG${key#*:},"
done

# Ctrl-Z can be caught, but leaves nothing suspended, since nobody could type `fg`.
suspend='deadline 10s
  wait for "ready"
  type "\x1a"
  send "y"
  done'
play 0 "$suspend" -- sh -c 'echo ready; read -r line'
play 0 "$suspend" -- sh -c 'trap "touch caught" TSTP; echo ready; head -n 1; [ -e caught ]'
play 0 "$finish" -- sh -c 'kill -TSTP $$; kill -TTIN $$; kill -TTOU $$'
play 3 'wait 500ms for exit
  done' -- sh -c 'kill -STOP $$'

# When a command is stopped, its whole group gets SIGTERM once, and time to clean up.
give_up='wait 10s
  on "ready" fail "stop"
  on exit done'
echo 'trap "echo term >> signals" TERM; sleep 60 & echo ready; wait
  sleep 0.3; echo cleaned >> signals' > child
play 1 "$give_up" -- sh -c 'sh child; true'
[ "$(echo $(cat signals))" = 'term cleaned' ] || fail "the child got as far as $(cat signals)"

# Nothing is left running if parley itself is killed.
echo 'done' > script
rm pid
"$PROGRAM" run script -- sh -c 'trap "" HUP; setsid sleep 60 & echo $$ $! > pid; wait' &
for _ in $(seq 300); do [ -s pid ] || sleep 0.1; done
kill -KILL $!
for pid in $(cat pid); do
  for _ in $(seq 100); do is_running "$pid" || break; sleep 0.1; done
  ! is_running "$pid" || fail "a process outlived parley"
done

# An installer can clean up under a wrapper that SIGTERM ends at once.
printf '%s\n' "trap 'sleep 0.3; rm lock; exit 1' TERM" 'touch lock; sleep 8 & echo ready; wait' \
  > install.sh
for wrapper in 'sh install.sh; echo finished' 'exec flock turn sh install.sh' \
  'sh install.sh | cat'; do
  play 1 "$give_up" -- sh -c "$wrapper"
  [ ! -e lock ] || fail "$wrapper: the lock was left"
done

# An orphan that exits doesn't stay as a zombie, which would look alive to an installer that polls.
play 0 "$finish" -- sh -c '(sleep 0.1 & echo $! > pid)
  while kill -0 "$(cat pid)"; do sleep 0.05; done'
