#!/bin/sh
# Tests secrets with real pipes, variables and terminals.
. "$(dirname "$0")/helpers.sh"

# As `play`, below a line that declares the secret pw. The run mustn't give its value away.
play_secret() {
  secret_code=$1 lines=$2
  shift 2
  play "$secret_code" "secret pw
    $lines" "$@"
  ! grep -q hunter2 out err || fail "$*: the secret was given away"
}

echo hunter2 > pw
answer='send visible "{pw}"
  done'
accept='read -r line; [ "$line" = hunter2 ]'

# A secret can come from a pipe, in pieces, and each secret from a place of its own.
(printf hun; sleep 0.2; echo ter2) |
  play_secret 0 "$answer" --secret pw=/dev/stdin -- sh -c "$accept"
play_secret 0 "$answer" --secret=pw=/dev/fd/5 \
  -- sh -c "$accept"' && [ ! -e /proc/$$/fd/5 ]' 5< pw
mkfifo pipe
echo other > 'a=b,c'
(sleep 0.2; cat pw > pipe) &
play_secret 0 "secret other
  $answer" --secret pw=pipe --secret 'other=a=b,c' -- sh -c "$accept"

# A pipe has to finish in time, whether or not it has a writer.
hurried='deadline 300ms
  done'
play_secret 2 "$hurried" --secret pw=pipe -- touch ran
expect_report "the secret pw didn't come in 300ms"
exec 3<> pipe
cat pw >&3
play_secret 2 "$hurried" --secret pw=/dev/stdin -- touch ran < pipe
expect_report "the secret pw didn't come in 300ms"
exec 3>&-

for file in /dev/zero /dev/null . '' - hunter2; do
  play_secret 2 done --secret "pw=$file" -- touch ran
  expect_report 'the secret pw'
done
(export PW=; play_secret 2 done --secret-env pw=PW -- touch ran)
expect_report 'the secret pw is empty'
[ ! -e ran ] || fail "something was run"

play_secret 2 done --secret pw=pw -- 'setup -p hunter2'
expect_report "can't run setup -p [secret]:"

# Neither the command nor a helper inherits a secret's variable, though they get the others.
export PW=hunter2 PW_RUN="$PWD"
play_secret 0 "$answer" --secret-env pw=PW -- sh -c "$accept"' || exit 1
  cat /proc/$$/environ /proc/$PPID/environ > inherited; sleep 60 & echo $! > pid'
unset PW PW_RUN
sinks=0
for sink in $(grep -lzx 'parley: sink' /proc/[0-9]*/cmdline 2> /dev/null); do
  environment=${sink%cmdline}environ
  grep -qszxF "PW_RUN=$PWD" "$environment" || continue
  cat "$environment" >> inherited
  sinks=$((sinks + 1))
done
kill "$(cat pid)"
[ "$sinks" = 1 ] && [ "$(grep -cz ^PW_RUN= inherited)" = 3 ] || fail "a variable was lost"
! grep -qz ^PW= inherited || fail "the variable was inherited"

# A secret waits for the echo to go off, and the output is read meanwhile.
printf 'hunter2\r\n' > crlf
play_secret 0 'wait for "Password: "
  send "{pw}"
  wait 5s
    on "hunter" fail "it was echoed"
    on "size={?n}."
  print "{n}"
  done' --secret pw=crlf -- sh -c 'printf "Password: "; sleep 1; seq 30000
  stty -echo; read p; echo "size=${#p}."'
expect_output 7

for installer in 'read p' 'exec yes'; do
  play_secret 3 'deadline 1s
    wait 1m for "Password: "
    send "{pw}"
    done' --secret pw=pw -- sh -c "printf 'Password: '; $installer"
  expect_report 'script:4: stalled: a secret needs the echo off, but the echo stayed on for 1s'
done

# The typing has a deadline of its own, and stops if the echo comes back on.
long_answer="deadline 3s
  type \"$(letters 300000){pw}\"
  done"
play_secret 0 "$long_answer" --secret pw=pw -- sh -c 'sleep 1.6; stty raw -echo; sleep 1.6
  head -c 300007 > typed'
grep -q 'ahunter2$' typed || fail "the answer was cut short"
play_secret 3 "$long_answer" --secret pw=pw -- sh -c 'stty raw -echo; head -c 1; stty echo
  cat > typed'
expect_report 'the echo stayed on'
! grep -q h typed || fail "the secret was typed with the echo on"
play_secret 3 "$long_answer" --secret pw=pw -- sh -c 'stty raw -echo; sleep 60'
expect_report "didn't take the answer"

# The echo of a visible answer is masked, even for the longest secret, or one that isn't UTF-8.
seq 2000 | tr -d '\n' | head -c 4095 > longest
printf '\251a\377\tb\303' > odd
for file in pw longest odd; do
  play_secret 1 'send visible "{pw}"
    wait
      on "got {?key}." fail "{key}"
      on exit done' --secret "pw=$file" --show -- sh -c 'read -r key; printf "got %s." "$key"'
  [ "$(head -n 3 err | tr '\n' '|')" = '[secret]|got [secret].|script:4: failed: [secret]|' ] &&
    tail -n 1 err | grep -qE '\| (got )?\[secret]\.$' || fail "$file wasn't masked"
done

# A flood isn't held up by a long secret that's always about to match, or always matches.
letters 30000000 > flood
letters 4095 > always
yes "$(letters 11)b" | tr -d '\n' | head -c 4095 > almost
play_secret 0 done --secret pw=always --show -- cat flood
[ "$(cat err)" = '[secret]' ] || fail "the flood wasn't masked"
play_secret 0 done --secret pw=almost --show -- cat flood
(letters $((30000000 - 11)); printf '[secret]') | cmp - err

# Readline scrolls a long line, and prints the end of the token by itself.
token=ghp_0123456789abcdefghijklmnopqrstuvwxyzABCDEFGHIJKLMNOP
echo "$token" > token
play_secret 0 'wait for "token: "
  send "{pw}"
  done' --secret pw=token --show --log log -- \
  bash -c 'read -e -p "Please paste your personal access token: " k'
for start in $(seq 45); do
  piece=$(echo "$token" | cut -c "$start-$((start + 11))")
  ! grep -qF "$piece" log err || fail "$piece was given away"
done
