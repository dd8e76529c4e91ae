# Reviews

## 2027-01-07, at cb26d61

### Bugs, worst first

**1. A wait with many phrases is so slow that a healthy installer is stopped as "stalled".**

    { echo wait
      for i in $(seq 10 38); do
        echo "on \"error E$i: the installer could not go on\" fail \"E$i\""
      done
      printf '%s\n' 'on "Reboot now? "' 'send "n"' done; } > s.parley
    parley run s.parley -- sh -c \
      'seq -f "compiling src/module_%g.c into build/objects" 200000; printf "Reboot now? "; read a'

- Right: it types `n` and exits with 0 in a few seconds. The command prints 9.7 MB, which takes it
  0.1 s by itself, and README.md says that "output is scanned at a few MB a second".
- Seen: after 30 s, exit 3 and `stalled: nothing that was expected came in 30s`. The command is
  stopped about two thirds of the way through. It never stalled, and nothing in the report says that
  parley was holding it up.
- With `wait 10m` it succeeds, in 1 s with only the last phrase, 7 s with 5 phrases, 36 to 47 s with
  20, and 90 s with 50, which is 0.1 MB a second. `stet release` is no faster than `stet build`.

**2. The check accepts a phrase that can never win, if an input is where its rival has a capture.**

    input keep
    wait
      on "Erase {?disk}? " goto erase
      on "Erase {keep}? " fail "that disk has to be kept"
    erase:
    send "y"
    done

    parley check s.parley
    parley run s.parley --set keep=sda -- sh -c 'printf "Erase sda? "; read a; echo "erased: $a"'

- Right: both exit with 2 and `4: this can never win, because line 3 always matches first`. NOTES.md
  counts "a phrase that another in the same wait always beats" as a dead end, which rule 5 refuses.
  Line 3 wins for every value of `keep`, since a `--set` value can't have a line break (rule 9). The
  script is refused if line 4 has `sda` written out, or if `keep` is captured.
- Seen: the check passes, and the run answers `y` for the disk that was to be kept, and exits with 0.
- The test "a phrase that wins for some values is accepted" expects this, for `"[{?c}]"` and
  `"[{a}]!"`, and so does the check's slow model.

**3. When runs share a log, a note can start in the middle of a line.** This one is minor.

    printf '%s\n' top: 'wait for "Q? "' 'send "y"' 'retry top 199 times else goto end' end: done \
      > s.parley
    for i in 1 2 3 4; do
      parley run s.parley --log run.log -- \
        sh -c 'stty -echo; for i in $(seq 200); do printf "Q? "; read x; done' &
    done; wait

- Right: all 800 notes start a line, and there's no empty line. The ticket adds a break just when the
  log is in the middle of a line, and NOTES.md says that this goes by the file, "whoever wrote it".
- Seen: 27 lines such as `Q? [line 3 typed "y\r"]`, which `grep '^\[line'` misses, and 63 empty
  lines. The counts vary. Two runs at once gave 0 to 2 such notes, and one alone gave none. No note
  was lost.

### For the owner to decide

README.md or NOTES.md names the first five as gaps. Each was tried, and could hurt a user.
- **A readline prompt gives most of a long secret away, even without `visible`.** Readline turns the
  terminal's echo off and echoes by itself, and it scrolls a line that passes parley's 80 columns.
  With `bash -c 'read -e -p "Please paste your personal access token: " k'`, or Python's `input()`
  after `import readline`, the log got the last 51 characters of a 56-character token, in the clear.
  The run exited with 0. README.md's "if the command alters it" covers this, but few would guess so.
- **Other small changes uncover a secret too.** Under `bash -x`, `it's-S3cret` is logged as
  `'it'\''s-S3cret'`. A capture that stops at `.` prints `Tr0ub4dor` of `Tr0ub4dor.3`.
- **A new log can be read by everyone,** with the usual umask. It has those leaks, and a password
  that's given by `--set`, even if that was never echoed.
- **A note can be held back for as long as the command is quiet** (the open question in NOTES.md).
  With the secret `hunter2` and the echo off, the prompt `Remove the old path` and the answer `yes`,
  the log still ended with `Remove the old pat` 3 s later. After a SIGKILL, the note was lost.
- **One endless line fills memory, in a wait with a capture:** about 140 MB in 5 s.
- A second Ctrl-C while the command is being stopped ends parley at once, with no report on standard
  error or in the log. SIGQUIT leaves none either.
- `--log` may name the script or a secret's file, and then spoils it by adding to it, with exit 0.
- The command doesn't get parley's other descriptors, so `-- bash <(…)` fails with
  `/dev/fd/63: No such file or directory`. README.md doesn't say so.

### Tried, with nothing wrong
- Real commands: ssh-keygen, Python's getpass, an interactive bash with Ctrl-Z and Ctrl-C, parley
  inside parley, a service that outlives the run, and a script that waits for an orphan to die.
- The log: 9 MB compared byte for byte, with and without a secret, and no slower than without a log;
  a 190 KB answer; a size limit; a folder, a device, a dangling link and `/dev/stdout`; a log that's
  emptied or removed during the run; `tail -f` of the log as the command; a stalled `--show` reader.
- SIGINT, SIGTERM and SIGHUP, also while a failed run is being stopped; `nohup`; closed standard
  streams and a closed pipe; both output streams in one file.
- `#` and spaces in quotes, deadlines of centuries, and arguments and variables that aren't UTF-8.

### What's called proved
Each item was read against its claims, and five slips were tried in a scratch copy. `stet prove`
caught a read before the note, and the rest of a secret going around `write_unechoed`. It passed the
other three, so README.md now says less about notes:
- `write_piece` gives a count that's one too low, so a one-byte answer is repeated with no note.
- `write_answer` adds a second note.
- `write_answer` types the answer again from its start, after the first piece.
