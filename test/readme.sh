#!/bin/sh
# Tests that the example in README.md runs as it's shown.
. "$(dirname "$0")/helpers.sh"

project=$(dirname "$0")/..
cp -r "$project/examples" .
mkdir tmp
ln -s "$PROGRAM" tmp/main

# Prints the indented block that starts with this text.
block() { sed -n "\\|^    $1|,/^[^ ]/ s/^    //p" "$project/README.md"; }

grep . examples/setup.parley > lines
block 'secret key$' | cmp -s - lines || fail "README.md shows another script"

block 'tmp/main check' > commands
expect_exit 0 sh -e commands
expect_output 2.4

sed -i s/license/licence/ examples/setup.parley
block 'examples/setup.parley:' > report
expect_exit 3 sh -e commands
sed 's/ $//' err | cmp -s - report || fail "README.md shows another report"
