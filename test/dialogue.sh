#!/bin/sh
# Tests matches, captures and retries against real commands.
. "$(dirname "$0")/helpers.sh"

# The match that ends earliest wins, and a tie goes to the first line, despite splits and colors.
play 0 'wait 5s
    on "second" fail "the later match won"
    on "first"
  wait 5s
    on "New password:"
    on "password:" fail "the tie went to the later line"
  print "ok"
  done' -- sh -c 'printf fir; sleep 0.2; printf "\033[1mst second New pass"; sleep 0.2
  printf word:'
expect_output ok

# Prompts that come together are each answered once, until the retries are used up.
play 0 'top:
    wait 5s for "More {?n}? "
    send "y{n}"
    retry top 2 times else goto end
  end:
    wait 5s for "got {?all}."
    print "{all}"
    done' -- sh -c 'stty -echo; printf "More 1? More 2? More 3? More 4? "
  read a; read b; read c; echo "got $a $b $c."'
expect_output 'y1 y2 y3'

# With no `else`, that fails the run.
play 1 'login:
  wait 5s for "Name: "
  print "asked"
  send "ann"
  wait 5s
    on "busy" retry login 2 times
    on "welcome" done' -- sh -c 'while printf "Name: "; read n; do echo busy; done'
expect_output "$(printf '%s\n' asked asked asked)"
expect_report 'script:6: in login: gave up after retrying login 2 times'

# Each state of a progress bar is a line.
play 0 'top:
  wait 5s for "{?p}%\n"
  print "{p}"
  if p is "100" done
  retry top 5 times' -- sh -c 'printf "\r10%%\r55%%\r100%%\r\033[K\n"'
expect_output "$(printf '%s\n' 10 55 100)"

# A long phrase with two slips is nearer than a short one with one.
play 3 'wait 1s
  on "ok?" done
  on "Accept the license?" done' -- sh -c 'printf "ok! accept the licence?"; read a'
expect_report 'nearest miss, 2 edits away:'
expect_report '  wanted "Accept the license?" (line 3)'
