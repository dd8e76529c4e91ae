#!/bin/sh
# Tests a wait that goes on from `on timeout`, with more output than the 64 MB that it may hold.
. "$(dirname "$0")/helpers.sh"

flood() { echo "stty raw; yes $(seq -s - 30) | head -c $1"; }
limit=$((64 << 20))

# The wait is retried, so that it holds everything however slow the machine is.
polling='top:
  wait 500ms
    on "Z" done
    on exit 0 done
    on timeout retry top 600 times'
play 3 "$polling" -- sh -c "$(flood $((limit + 1))); sleep 3"
expect_report 'too much output to go on'

# However the wait ends, its memory doesn't grow with the output. Parley is three processes above.
peak='pid=$$; for _ in 1 2 3; do pid=$(sed -n "s/^PPid:.//p" /proc/$pid/status); done
  grep -q script /proc/$pid/cmdline && grep VmHWM /proc/$pid/status > peak'
expect_small_peak() {
  read -r _ kilobytes _ < peak
  [ "$kilobytes" -lt 150000 ] || fail "parley took $kilobytes KB"
}

play 0 'wait 5m
    on "Z{?key}\n"
    on timeout goto end
  wait for "next"
  print "{key}"
  end:
  done' -- sh -c "$(flood 160000000); echo Z42; echo next; $peak"
expect_output 42
expect_small_peak

play 0 'wait 5m
    on exit 0
    on timeout
  done' -- sh -c "$(flood 160000000); $peak"
expect_small_peak

# Up to the limit, the script goes on.
play 0 "$polling" -- sh -c "$(flood $limit); sleep 1.5"
