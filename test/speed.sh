#!/bin/sh
# Tests that a wait keeps up with an installer that prints a lot.
. "$(dirname "$0")/helpers.sh"

compile() { echo "seq -f 'compiling src/module_%g.c into build/objects' $1"; }

# Waits through $1 lines for a prompt, and for the phrases $2 with each number from 10 to 38.
expect_answer() {
  context=$2
  (echo 'wait 10s'; seq -f "on \"$2\" fail \"error\"" 10 38) > script
  printf '%s\n' 'on "Reboot now? "' 'send "n"' done >> script
  expect_exit 0 "$PROGRAM" run script -- sh -c "$(compile "$1")"'; printf "Reboot now? "; read -r a
    [ "$a" = n ]'
}

# This is 9.7 MB.
expect_answer 200000 'error E%g: the installer could not go on'

# Captures cost a little more, and so does a phrase that matches much of each line.
expect_answer 70000 '{?file}: error E%g: the installer could not go on: {?why}\n'
expect_answer 70000 'compiling src/module_{?name}.c into build/objects failed with E%g'

# The report is exact about a miss in the middle of it all, and comes in time.
context='a near miss'
(echo 'wait 10s'; seq -f 'on "error E%g: the installer could not go on" done' 10 38) > script
expect_exit 4 "$PROGRAM" run script -- sh -c "$(compile 70000) |
  sed '35000a Error E23: the installer could not go on.'"
sed -n '/^nearest/,/saw/p; /no time/p' err > miss
printf '%s\n' 'nearest miss, 1 edit away:' \
  '  wanted "error E23: the installer could not go on" (line 15)' \
  '  saw    "Error E23: the installer could not go on.\n"' | cmp -s - miss || fail "$(cat miss)"

# A prompt is found after 30 MB of lines, or in a line of that size.
context='a late prompt'
for output in 'seq 4000000' 'seq 4000000 | tr "\n" " "'; do
  play 0 'wait 2m for "Key: {?key}\n"
    print "{key}"
    done' -- sh -c "$output; echo Key: 42"
  expect_output 42
done
