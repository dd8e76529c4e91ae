#!/bin/sh
# Tests what only a real pseudo-terminal and real processes can show.
. "$(dirname "$0")/helpers.sh"

# What's printed just before the exit is never lost.
for _ in $(seq 30); do
  play 0 'wait for "last {?word}\n"
    print "{word}"
    done' -- sh -c 'seq 3000; echo last word'
  expect_output word
done

# A phrase that came in time is seen, though parley was suspended until after the deadline. It's
# behind more than one read of the terminal gives.
printf 'wait 1s for "END"\ndone\n' > script
"$PROGRAM" run script -- sh -c 'touch started; until [ -e suspended ]; do sleep 0.05; done
  seq 1500; printf END; touch printed; sleep 3' 2> err &
for _ in $(seq 600); do [ -e started ] || sleep 0.05; done
sleep 0.2
kill -STOP $!
touch suspended
for _ in $(seq 600); do [ -e printed ] || sleep 0.05; done
sleep 1
kill -CONT $!
wait $! || fail "missed a phrase that came in time"

# A command can close its terminal, and open it again to ask something.
play 0 'wait for "Name: "
  send "ann"
  done' -- sh -c 'exec > /dev/null 2>&1 < /dev/null; sleep 0.3
  printf "Name: " > /dev/tty; read -r name < /dev/tty; [ "$name" = ann ]'

# A command that prints more than the terminal holds can finish during a pause.
play 0 'deadline 1ms
  pause 3s
  done' -- sh -c 'seq 30000; sleep 0.2'

# A service that an installer starts outlives the run, and doesn't hold it up.
play 0 'done' -- sh -c 'trap "" HUP; sleep 60 & echo $! > pid'
is_running "$(cat pid)" || fail "the service was killed"
kill "$(cat pid)"

# A failed run lets the command clean up, even noisily, and leaves none of its processes.
give_up='wait
  on "ready" fail "stop"
  on exit done'
play 1 "$give_up" -- sh -c 'trap "seq 50000; touch cleaned; exit" TERM
  setsid sleep 60 & echo $! > pid; echo ready; wait'
[ -e cleaned ] || fail "the command couldn't clean up"
! is_running "$(cat pid)" || fail "a process was left behind"

play 1 "$give_up" -- sh -c 'trap "" TERM HUP; echo $$ > pid; echo ready; sleep 60'
! is_running "$(cat pid)" || fail "a command that ignores signals was left behind"

# Control keys work as a person's do.
play 0 'wait for "ready"
  type "\x03"
  wait for exit 7
  done' -- sh -c 'trap "exit 7" INT; echo ready; read -r line'
play 0 'type "\x04"
  done' -- sh -c 'cat'

# The longest line arrives whole, and a longer one is refused and not cut short.
play 0 "send \"$(letters 4095)\"
  done" -- sh -c 'read -r line; [ ${#line} = 4095 ]'
play 1 "send \"$(letters 4096)\"
  done" -- sh -c 'read -r line'
expect_report 'at most 4095 bytes'

# A line may be typed in several steps, and Ctrl-D hands over what's been typed so far.
play 1 "type \"$(letters 3000)\"
  send \"$(letters 3000)\"
  done" -- sh -c 'read -r line'
play 0 "send \"$(letters 3000)\\x04$(letters 3000)\"
  done" -- sh -c 'read -r line; [ ${#line} = 6000 ]'

# In raw mode a much longer answer goes through a command that echoes it, and one that's never
# read runs into the deadline.
long_answer="wait 30s for \"ready\"
  type \"$(letters 300000)!\"
  wait for \"a!\"
  done"
play 0 "$long_answer" -- sh -c 'stty raw -echo; echo ready; head -c 300001'
play 3 "deadline 500ms
  $long_answer" -- sh -c 'stty raw -echo; echo ready; sleep 60'
expect_report "didn't take the answer"
play 4 "$long_answer" -- sh -c 'stty raw -echo; echo ready; sleep 0.2'

# A signal is noticed even in a flood of output, or in a loop that never waits.
for step in 'wait 1m for "never"' 'retry top 9000000000000 times else goto end'; do
  printf 'top:\n%s\nend:\ndone\n' "$step" > script
  rm pid
  "$PROGRAM" run script -- sh -c 'echo $$ > pid; exec yes' 2> err &
  for _ in $(seq 300); do [ -s pid ] || sleep 0.1; done
  kill -TERM $!
  code=0
  wait $! || code=$?
  [ "$code" = 143 ] && grep -q 'script:2: in top: interrupted' err ||
    fail "got $code after a signal"
  ! is_running "$(cat pid)" || fail "the command outlived the signal"
done

# A deadline holds while a wait reads the flood that an earlier one left.
started=$(date +%s)
play 3 "wait 2s
  on \"never\" done
  on timeout
  wait 1s
  $(many_phrases 200)
  done" -- sh -c 'exec yes'
[ $(($(date +%s) - started)) -le 6 ] || fail "3s of deadlines took over 6s"
expect_report 'no time to search the last'

# A prompt is found after 30 MB of lines, or in a line of that size.
for output in 'seq 4000000' 'seq 4000000 | tr "\n" " "'; do
  play 0 'wait 2m for "Key: {?key}\n"
    print "{key}"
    done' -- sh -c "$output; echo Key: 42"
  expect_output 42
done
