#!/bin/sh
# Tests that what a command starts lives on once the command has exited by itself.
. "$(dirname "$0")/helpers.sh"

# The service only creates the file `alive` once the run is over, and gives up after ten seconds.
# Like many, it dies if it can't print, and it prints more than a terminal holds.
cat > service <<'END'
#!/bin/sh
for _ in $(seq 500); do [ -e over ] || sleep 0.02; done
[ -e over ] && seq 30000 && touch alive
END
chmod +x service

# Takes the arguments of `play`, and also checks that the service lives on.
expect_survivor() {
  expected=$1
  printf '%s\n' "$2" > script
  shift 2
  rm -f over alive
  code=0

  # This also waits for whatever keeps parley's own streams open.
  printed=$("$PROGRAM" run script "$@" 2>&1) || code=$?
  echo "$printed" > err
  touch over
  [ "$code" = "$expected" ] || fail "$*: expected exit code $expected, but got $code"
  for _ in $(seq 500); do [ -e alive ] || sleep 0.02; done
  [ -e alive ] || fail "$*: the service was killed, or held up the run"
}

for _ in $(seq 10); do expect_survivor 0 done -- sh -c 'nohup ./service &'; done

# It doesn't matter how the service was started, or how the command and the script end.
for start in './service &' 'nohup ./service &' 'setsid ./service &' '(./service &);' \
  './service > /dev/null 2>&1 &' 'set -m; ./service &' 'sh -c "./service &";'; do
  expect_survivor 0 done -- sh -c "$start"
  expect_survivor 0 'wait for exit 7
    pause 50ms
    done' -- sh -c "$start sleep 0.05; exit 7"
  expect_survivor 4 done -- sh -c "$start exit 1"
done

# A silent service outlives the run too, and doesn't hold it up.
play 0 done -- sh -c 'trap "" HUP; sleep 60 & echo $! > pid'
is_running "$(cat pid)" || fail "the service was killed"
kill "$(cat pid)"
