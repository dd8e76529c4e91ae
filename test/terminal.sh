#!/bin/sh
# Tests that all of a command's output is read from a real pseudo-terminal.
. "$(dirname "$0")/helpers.sh"

# What's printed just before the exit is never lost.
for _ in $(seq 30); do
  play 0 'wait for "last {?word}\n"
    print "{word}"
    done' -- sh -c 'seq 3000; echo last word'
  expect_output word
done

# A phrase that came in time is seen, though parley was suspended until after the deadline. It's
# behind more than one read of the terminal gives.
printf 'wait 1s for "END"\ndone\n' > script
"$PROGRAM" run script -- sh -c 'touch started; until [ -e suspended ]; do sleep 0.05; done
  seq 1500; printf END; touch printed; sleep 3' 2> err &
for _ in $(seq 600); do [ -e started ] || sleep 0.05; done
sleep 0.2
kill -STOP $!
touch suspended
for _ in $(seq 600); do [ -e printed ] || sleep 0.05; done
sleep 1
kill -CONT $!
wait $! || fail "missed a phrase that came in time"

# A command can close its terminal, and open it again to ask something.
play 0 'wait for "Name: "
  send "ann"
  done' -- sh -c 'exec > /dev/null 2>&1 < /dev/null; sleep 0.3
  printf "Name: " > /dev/tty; read -r name < /dev/tty; [ "$name" = ann ]'

# A command that prints more than the terminal holds can finish during a pause.
play 0 'deadline 1ms
  pause 3s
  done' -- sh -c 'seq 30000; sleep 0.2'
