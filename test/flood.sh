#!/bin/sh
# Tests that a flood of output doesn't pile up in memory, hide a phrase or extend a deadline.
. "$(dirname "$0")/helpers.sh"

# The descriptor 3 is a pipe that's open for reading, but never read.
mkfifo stalled
exec 3<> stalled

# The command prints 23 MB, and never reads an answer.
seq 3000000 > flood
installer='stty raw -echo; echo ready; cat flood; touch flooded'
long_text=$(letters 300000)
many_pauses=$(yes 'pause 1ms' | head -n 1000)

# A step that doesn't search the output takes in only part of that.
for steps in "type \"$long_text\"" "print \"$long_text\"" 'pause 2s' "$many_pauses"; do
  printf 'deadline 2s\nwait 1m for "ready"\n%s\n' "$steps" > script
  printf 'wait\non "1" fail "stop"\non exit done\n' >> script
  "$PROGRAM" check script
  ! "$PROGRAM" run script -- sh -c "$installer" >&3 2> err || fail "the run succeeded"
  [ ! -e flooded ] || fail "${steps%% *} took in the whole flood"
done

# What had to wait isn't lost.
printf 'deadline 2m\npause 1s\ndone\n' > script
"$PROGRAM" run script --show -- sh -c "$installer" 2> shown
(echo ready; cat flood) | cmp - shown

# A phrase that comes late is found behind a flood, whether the command then stalls or exits.
printf 'deadline 5s\nwait 1ms\non "Overwrite? " fail "x"\non timeout\nsend ""\ndone\n' > script
for ending in 'read -r line' 'exit 1'; do
  ! "$PROGRAM" run script -- sh -c "read -r line; seq 300000; printf 'Overwrite? '; $ending" 2> err
  grep -qF 'came too late: "Overwrite? " (line 3)' err || fail "the late phrase wasn't reported"
done

# Looking for late phrases doesn't hold the command up. Comparing these would take many minutes.
play 0 "deadline 1m
  wait 1ms
  $(many_phrases 200)
  on timeout
  done" -- sh -c "$installer"

# A deadline holds while a wait reads the flood that an earlier one left.
started=$(date +%s)
play 3 "wait 2s
  on \"never\" done
  on timeout
  wait 1s
  $(many_phrases 200)
  done" -- sh -c 'exec yes'
[ $(($(date +%s) - started)) -le 6 ] || fail "3s of deadlines took over 6s"
expect_report 'no time to search the last'
