#!/bin/sh
# Tests that a wait with many phrases keeps up with an installer that prints a lot.
set -eu

fail() { echo "$1: $(head -n 1 err)"; exit 1; }

# This is 9.7 MB.
compile='seq -f "compiling src/module_%g.c into build/objects" 200000'

# Waits for a prompt and for the phrases $1, which is a format with a number from 10 to 38.
expect_answer() {
  (echo 'wait 10s'; seq -f "on \"$1\" fail \"error\"" 10 38) > script
  printf '%s\n' 'on "Reboot now? "' 'send "n"' done >> script
  "$PROGRAM" run script -- sh -c "$compile"'; printf "Reboot now? "; read -r a; [ "$a" = n ]' \
    2> err || fail "$1"
}

expect_answer 'error E%g: the installer could not go on'
