#!/bin/sh
# Tests that a reader of standard output or standard error can't hold up a run.
. "$(dirname "$0")/helpers.sh"

# The descriptor 3 is a pipe that's open for reading, but never read.
mkfifo stalled
exec 3<> stalled

# Runs the script, and checks that parley ends by itself with the exit code $1. Callers redirect
# its streams, so unlike `expect_exit` it saves nothing, and complains on the descriptor 4.
exec 4>&1
expect_end() {
  expected=$1
  shift
  code=0
  timeout -s KILL 15 "$PROGRAM" run script "$@" || code=$?
  [ "$code" = "$expected" ] || fail "$*: expected exit code $expected, but got $code" >&4
}

# A deadline holds, and the command is stopped, though neither --show nor the report is read.
printf 'wait 1s for "never"\ndone\n' > script
expect_end 3 --show -- sh -c 'echo $$ > pid; exec yes' 2>&3
[ ! -e "/proc/$(cat pid)" ] || fail "the command was left running"

# A signal is noticed too. The pipe is full by now.
printf 'wait 1m for "never"\ndone\n' > script
rm pid
"$PROGRAM" run script --show -- sh -c 'trap "touch cleaned; exit" TERM; echo $$ > pid
  while :; do echo y; done' 2>&3 &
for _ in $(seq 300); do [ -s pid ] || sleep 0.1; done
started=$(date +%s)
kill -TERM $!
code=0
wait $! || code=$?
[ "$code" = 143 ] && [ -e cleaned ] || fail "got $code, or no cleanup, after a signal"
[ $(($(date +%s) - started)) -le 8 ] || fail "the signal took over 8s"

# A run succeeds whether the reader of --show has stalled or gone, and a slow one misses nothing.
printf 'wait for "Name: "\nsend "ann"\ndone\n' > script
installer='seq 300000; printf "Name: "; read -r name'
expect_end 0 --show -- sh -c "$installer" 2>&3
(expect_end 0 --show -- sh -c "$installer" 2>&1; touch passed) | true
[ -e passed ] || fail "a closed --show ended the run"
"$PROGRAM" run script --show -- sh -c "$installer" 2>&1 | (sleep 0.5; cat) > shown
(seq 300000; echo 'Name: ann') | cmp - shown

# A stalled reader is waited for once, though a pipe's 16th page has room for each of these prompts.
mkfifo nearly_full
exec 5<> nearly_full
dd if=/dev/zero of=nearly_full bs=64536 count=1 oflag=nonblock 2> /dev/null
printf 'top:\nwait\non "? "\non exit 0 done\nsend ""\nretry top 20 times\n' > script
installer='printf %04096d 0; for _ in $(seq 20); do printf "? "; read -r _; done'
expect_end 0 --show -- sh -c "$installer" 2>&5

# A `print` that can't be delivered fails the run, and the script goes no further.
printf 'deadline 500ms\nwait 10s for "ready"\nprint "x"\nsend "y"\ndone\n' > script
installer='until [ -e closed ]; do sleep 0.1; done; echo ready; read -r answer && touch answered'
(expect_end 1 -- sh -c "$installer" 2> err; touch reported) | (exec <&-; touch closed)
[ -e reported ] && grep -q "script:3: couldn't print" err || fail "a closed reader wasn't reported"

# The pipe's last page may still have room for a short line, so this writes until it's refused.
dd if=/dev/zero of=stalled bs=1 oflag=nonblock 2> /dev/null || true
expect_end 1 -- sh -c "$installer" >&3 2> err
grep -q "script:3: couldn't print" err || fail "a stalled reader wasn't reported"
expect_end 1 -- sh -c "$installer" >&3 2>&3
expect_end 1 -- sh -c "$installer" > /dev/full 2> err
[ ! -e answered ] || fail "the script went on after a print was lost"

# What the command prints while a `print` is stuck is in the report.
printf 'deadline 2s\nprint "x"\ndone\n' > script
expect_end 1 -- sh -c 'echo unpacking; sleep 60' >&3 2> err
grep -q '| unpacking' err || fail "the command's output wasn't read during a print"
