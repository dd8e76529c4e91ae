#!/bin/sh
# Tests --log with real files and terminals.
. "$(dirname "$0")/helpers.sh"

# As `play`, with a new log.
play_logged() {
  rm -f log
  logged_code=$1 lines=$2
  shift 2
  play "$logged_code" "$lines" --log log "$@"
}

expect_log() { printf '%s\n' "$@" | cmp -s - log || fail "the log is wrong"; }
expect_notes() { [ "$(grep -c '^\[line ' log)" = "$1" ] || fail "expected $1 notes"; }

# The log can be followed, and the command doesn't inherit it.
play_logged 0 'wait for "go? "
  send "y"
  done' -- sh -c 'printf "go? "; read -r line; until grep -qx y log; do sleep 0.1; done
  ! ls -l /proc/$$/fd | grep "/log$"'
expect_log 'go? ' '[line 2 typed "y\r"]' y '[done]'

# Only an ordinary file will do, or a link to one.
echo done > script
mkfifo pipe
mkdir folder
for file in pipe folder /dev/null /dev/full nowhere/log script/log; do
  expect_exit 2 timeout 20 "$PROGRAM" run script --log "$file" -- touch ran
  expect_report "the log $file:"
  [ ! -e ran ] || fail "$file wasn't refused"
done
ln -s folder/log link
"$PROGRAM" run script --log link -- true --log
[ "$(cat folder/log)" = '[done]' ] || fail "the link wasn't followed"

# An answer that's refused has no note, and nor has one that a full terminal takes nothing of.
play_logged 1 "send \"$(letters 4096)\"
  done" -- sh -c 'read -r line'
expect_notes 0
play_logged 3 'deadline 1s
  wait 1m for "ready"
  top:
  type "a"
  print "typed"
  retry top 1000000 times else goto end
  end:
  done' -- sh -c 'stty raw -echo; echo ready; sleep 60'
expect_notes "$(wc -l < out)"

# A service that reads on after the command's exit gets no answer without a note. In this mode,
# `cat` ends whenever the terminal is quiet.
cat > service <<'END'
for _ in $(seq 600); do [ -e over ] || cat; done
cat
touch stopped
END
play_logged 0 'wait for "ready"
  top:
  type "a"
  retry top 300000 times else goto end
  end:
  done' -- sh -c 'stty raw -echo min 0 time 1; exec 3<&0; setsid sh service <&3 > got &
  echo ready; until [ -s got ]; do sleep 0.01; done'
touch over
for _ in $(seq 600); do [ -e stopped ] || sleep 0.05; done
expect_notes "$(wc -c < got)"

# A long answer has one whole note, as soon as its typing begins.
long_text=$(letters 300000)
play_logged 0 "wait for \"ready\\n\"
  type \"$long_text\"
  done" -- sh -c 'stty raw -echo; echo ready; until grep -q typed log; do sleep 0.1; done
  head -c 300000'
expect_log ready "[line 2 typed \"$long_text\"]" "$long_text" '[done]'

# A secret's note comes after what was printed while it waited for the echo.
echo hunter2 > pw
play_logged 0 'secret pw
  send "{pw}"
  done' --secret pw=pw -- sh -c 'sleep 0.2; echo Password:
  until grep -q Password log; do sleep 0.1; done
  stty -echo; read -r line; echo "got $line"'
expect_log Password: '[line 2 typed "[secret]\r"]' 'got [secret]' '[done]'

# What a command prints as it's stopped is logged, though it's neither shown nor reported. A secret
# stays masked, whether or not the rest of it comes.
give_up='secret pw
  wait
    on "key=hunt" fail "stop"
    on exit done'
for rest in '' er2; do
  cleaner="trap 'echo $rest; seq 30000; exit' TERM; sleep 60 & printf key=hunt; wait"
  play_logged 1 "$give_up" --secret pw=pw --show -- sh -c "$cleaner"
  (echo 'key=[secret]'; seq 30000; tail -n +2 err) | cmp - log
  "$PROGRAM" run script --secret pw=pw --show -- sh -c "$cleaner" 2>&1 | cmp - err
done

# A flood is logged whole.
seq 3000000 > flood
play_logged 0 done -- sh -c 'cat flood'
(cat flood; echo '[done]') | cmp - log

# The run goes on when the log can't grow.
(ulimit -f 8; play_logged 0 'wait for "Name: "
  send "ann"
  done' -- sh -c 'seq 30000; printf "Name: "; read -r name')
[ "$(grep -c "couldn't write the log" err)" = 1 ] || fail "the failed write wasn't reported once"

# No run changes a file that it reads, whatever names the two have for it.
printf 'secret a\nsecret b\ndone\n' > script
echo first > a
echo second > b
cat script a b > before
for file in script a b; do
  ln -f "$file" hard
  ln -sf "$file" soft
  names="$file ./$file folder/../$file $PWD/$file hard soft /dev/stdin /dev/fd/5"
  for input in $names; do
    for output in $names; do
      case $file in
        script) set -- "$input" a b 'the script' ;;
        a) set -- script "$input" b 'the file of the secret a' ;;
        b) set -- script a "$input" 'the file of the secret b' ;;
      esac
      expect_exit 2 "$PROGRAM" run "$1" --secret "a=$2" --secret "b=$3" --log "$output" \
        -- touch ran < "$file" 5< "$file"
      cat script a b | cmp -s - before || fail "--log $output spoiled $input"
      [ ! -e ran ] && grep -qx "parley: the log can't be $4" err ||
        fail "--log $output wasn't refused for $input"
    done
  done
done

# A copy is another file, and a secret from a pipe or a variable has none.
cp a log
echo first | B=log "$PROGRAM" run script --secret a=/dev/stdin --secret-env b=B --log log -- true
expect_log first '[done]'
