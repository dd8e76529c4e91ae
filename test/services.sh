#!/bin/sh
# Tests that what a command starts lives on once the command has exited by itself.
set -eu

fail() { echo "$1: $(cat err)"; exit 1; }

# The service only creates the file `alive` once the run is over, and gives up after ten seconds.
cat > service <<'END'
#!/bin/sh
for _ in $(seq 500); do [ -e over ] || sleep 0.02; done
[ -e over ] && touch alive
END
chmod +x service

# Plays the lines $2 against the command that follows, and checks that the exit code is $1.
expect_survivor() {
  expected=$1
  printf '%s\n' "$2" > script
  shift 2
  rm -f over alive
  code=0
  "$PROGRAM" run script -- "$@" 2> err || code=$?
  touch over
  [ "$code" = "$expected" ] || fail "$*: expected exit code $expected, but got $code"
  for _ in $(seq 500); do [ -e alive ] || sleep 0.02; done
  [ -e alive ] || fail "$*: the service was killed, or held up the run"
}

for _ in $(seq 10); do expect_survivor 0 done sh -c 'nohup ./service &'; done
