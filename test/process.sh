#!/bin/sh
# Tests what the command starts with, and that however it ends, that's what is reported.
. "$(dirname "$0")/helpers.sh"

finish='deadline 10s
  done'

# It leads the terminal's foreground group from its start, and no signal is ignored or blocked.
for _ in $(seq 20); do
  play 0 "$finish" -- cp -f /proc/self/stat /proc/self/status .
  read -r pid _ _ _ group _ _ foreground _ < stat
  [ "$pid $pid" = "$group $foreground" ] || fail "the command isn't in the foreground"
  [ "$(grep -cE '^Sig(Ign|Blk):.0+$' status)" = 2 ] || fail "$(grep ^Sig status)"
done

# It gets its arguments as they were given, and no descriptors but its three streams.
odd=$(printf 'a\377\n b')
play 0 "$finish" -- sh -c 'printf "<%s>" "$@" > arguments' sh '' --help "$odd"
[ "$(cat arguments)" = "<><--help><$odd>" ] || fail "got the arguments $(cat arguments)"
play 0 "$finish" -- sh -c 'for n in $(seq 3 30); do [ ! -e /proc/$$/fd/$n ] || exit 1; done'

for exit_code in 1 2 101 126 127 129 130 137 255; do
  play 4 "$finish" -- sh -c "exit $exit_code"
  expect_report "exited with $exit_code,"
done

# A command that's killed takes all that it started with it.
ulimit -c 0
for signal in HUP INT QUIT KILL SEGV PIPE TERM USR1; do
  play 4 "$finish" -- sh -c "setsid sleep 60 & echo \$! > pid; sleep 0.05; kill -$signal 0"
  expect_report "killed by SIG$signal,"
  ! is_running "$(cat pid)" || fail "a process outlived SIG$signal"
done
play 4 "$finish" -- sh -c 'kill -16 $$'
expect_report 'killed by signal 16,'

echo 'touch ran' > no_interpreter
echo '#!/missing' > bad_interpreter
echo '#!/bin/sh' > no_permission
chmod +x no_interpreter bad_interpreter
for refusal in 'missing: no such file' './bad_interpreter: no such file' \
  "./no_interpreter: it isn't a program" './no_permission: access is denied'; do
  play 2 'deadline 10s
    print "started"
    done' -- "${refusal%%:*}"
  expect_report "parley: can't run $refusal"
  [ ! -s out ] && [ ! -e ran ] || fail "something was run"
done

# An orphan that exits doesn't stay as a zombie, which would look alive to an installer that polls.
play 0 "$finish" -- sh -c '(sleep 0.1 & echo $! > pid)
  while kill -0 "$(cat pid)"; do sleep 0.05; done'
