#!/bin/sh
# Tests what a real terminal makes of control keys and long answers.
. "$(dirname "$0")/helpers.sh"

# Control keys work as a person's do.
play 0 'wait for "ready"
  type "\x03"
  wait for exit 7
  done' -- sh -c 'trap "exit 7" INT; echo ready; read -r line'
play 0 'wait 5s for "ready"
  type "\x03"
  wait 5s
    on exit 0 fail "it was not interrupted"
    on exit 7
  print "stopped"
  done' -- sh -c 'trap "exit 7" INT; echo ready; for i in $(seq 40); do sleep 0.1; done'
expect_output stopped
play 0 'type "\x04"
  done' -- sh -c 'cat'

# A command that doesn't catch a key's signal is killed by it.
ulimit -c 0
for key in 03:INT 1c:QUIT; do
  play 4 "deadline 10s
    wait for \"ready\"
    type \"\\x${key%:*}\"
    done" -- sh -c 'echo ready; exec cat'
  expect_report "killed by SIG${key#*:},"
done

# Ctrl-Z can be caught, but leaves nothing suspended, since nobody could type `fg`.
suspend='deadline 10s
  wait for "ready"
  type "\x1a"
  send "y"
  done'
play 0 "$suspend" -- sh -c 'echo ready; read -r line'
play 0 "$suspend" -- sh -c 'trap "touch caught" TSTP; echo ready; head -n 1; [ -e caught ]'
play 0 'deadline 10s
  done' -- sh -c 'kill -TSTP $$; kill -TTIN $$; kill -TTOU $$'
play 3 'deadline 10s
  wait 500ms for exit
  done' -- sh -c 'kill -STOP $$'

# The longest line arrives whole, and a longer one is refused and not cut short.
play 0 "send \"$(letters 4095)\"
  done" -- sh -c 'read -r line; [ ${#line} = 4095 ]'
play 1 "send \"$(letters 4096)\"
  done" -- sh -c 'read -r line'
expect_report 'at most 4095 bytes'

# A line may be typed in several steps, and Ctrl-D hands over what's been typed so far.
play 1 "type \"$(letters 3000)\"
  send \"$(letters 3000)\"
  done" -- sh -c 'read -r line'
play 0 "send \"$(letters 3000)\\x04$(letters 3000)\"
  done" -- sh -c 'read -r line; [ ${#line} = 6000 ]'

# In raw mode a much longer answer goes through a command that echoes it, and one that's never
# read runs into the deadline.
long_answer="wait 30s for \"ready\"
  type \"$(letters 300000)!\"
  wait for \"a!\"
  done"
play 0 "$long_answer" -- sh -c 'stty raw -echo; echo ready; head -c 300001'
play 3 "deadline 500ms
  $long_answer" -- sh -c 'stty raw -echo; echo ready; sleep 60'
expect_report "didn't take the answer"
play 4 "$long_answer" -- sh -c 'stty raw -echo; echo ready; sleep 0.2'
