#!/bin/sh
# Tests the output and exit codes of the built program.
. "$(dirname "$0")/helpers.sh"

echo 'done' > script
expect_exit 0 "$PROGRAM" check script

echo 'goto nowhere' > script
expect_exit 2 "$PROGRAM" check script
expect_report "script:1: there's no label named nowhere"

expect_exit 0 "$PROGRAM" --help
grep -q usage out || fail "there was no usage"

# The command gets a controlling terminal, and a password can be typed with the echo off.
cat > script <<'END'
input password
wait for "Folder [{?folder}]: "
send "{folder}/app"
wait for "Password: "
send "{password}"
wait for "got {?answers}\n"
print "{answers}"
done
END
expect_exit 0 "$PROGRAM" run script --set 'password=s3 cret' -- sh -c '
  test -t 0 && test -t 1 && test -t 2 || exit 9
  printf "\033[1mFolder\033[0m [/opt]: "; read -r folder
  stty -echo; printf "Password: " > /dev/tty; read -r password < /dev/tty
  echo "got $folder $password $TERM"'
expect_output '/opt/app s3 cret dumb'

printf 'wait 300ms for "Name: "\ndone\n' > script
expect_exit 3 "$PROGRAM" run script -- sleep 20
expect_report 'script:1: stalled'
expect_exit 3 "$PROGRAM" run script -- yes

printf 'wait for "Name: "\ndone\n' > script
expect_exit 4 "$PROGRAM" run script -- sh -c 'kill -KILL $$'
expect_report 'killed by SIGKILL'
expect_exit 2 "$PROGRAM" run script -- ./missing
expect_report "can't run ./missing"

# The example installer takes only the right key.
examples=$(dirname "$0")/../examples
echo 1234 > key.txt
expect_exit 0 "$PROGRAM" run "$examples/setup.parley" --secret key=key.txt -- "$examples/setup.sh"
expect_output 2.4
echo 1 > key.txt
expect_exit 1 "$PROGRAM" run "$examples/setup.parley" --secret key=key.txt -- "$examples/setup.sh"
expect_report 'setup.parley:14: in register: failed: setup said: the key is invalid'
expect_report '| License key: [secret]'
