# Reviews

## 2027-01-07, at cb26d61

### Bugs, worst first

**1. A wait with many phrases is so slow that a healthy installer is stopped as "stalled".**

    { echo wait
      for i in $(seq 10 38); do
        echo "on \"error E$i: the installer could not go on\" fail \"E$i\""
      done
      printf '%s\n' 'on "Reboot now? "' 'send "n"' done; } > s.parley
    parley run s.parley -- sh -c \
      'seq -f "compiling src/module_%g.c into build/objects" 200000; printf "Reboot now? "; read a'

- Right: it types `n` and exits with 0 in a few seconds. The command prints 9.7 MB, which takes it
  0.1 s by itself, and README.md says that "output is scanned at a few MB a second".
- Seen: after 30 s, exit 3 and `stalled: nothing that was expected came in 30s`. The command is
  stopped about two thirds of the way through. It never stalled, and nothing in the report says that
  parley was holding it up.
- With `wait 10m` it succeeds, in 1 s with only the last phrase, 7 s with 5 phrases, 36 to 47 s with
  20, and 90 s with 50, which is 0.1 MB a second. `stet release` is no faster than `stet build`.

**2. The check accepts a phrase that can never win, if an input is where its rival has a capture.**

    input keep
    wait
      on "Erase {?disk}? " goto erase
      on "Erase {keep}? " fail "that disk has to be kept"
    erase:
    send "y"
    done

    parley check s.parley
    parley run s.parley --set keep=sda -- sh -c 'printf "Erase sda? "; read a; echo "erased: $a"'

- Right: both exit with 2 and `4: this can never win, because line 3 always matches first`. NOTES.md
  counts "a phrase that another in the same wait always beats" as a dead end, which rule 5 refuses.
  Line 3 wins for every value of `keep`, since a `--set` value can't have a line break (rule 9). The
  script is refused if line 4 has `sda` written out, or if `keep` is captured.
- Seen: the check passes, and the run answers `y` for the disk that was to be kept, and exits with 0.
- The test "a phrase that wins for some values is accepted" expects this, for `"[{?c}]"` and
  `"[{a}]!"`, and so does the check's slow model.

**3. When runs share a log, a note can start in the middle of a line.** This one is minor.

    printf '%s\n' top: 'wait for "Q? "' 'send "y"' 'retry top 199 times else goto end' end: done \
      > s.parley
    for i in 1 2 3 4; do
      parley run s.parley --log run.log -- \
        sh -c 'stty -echo; for i in $(seq 200); do printf "Q? "; read x; done' &
    done; wait

- Right: all 800 notes start a line, and there's no empty line. The ticket adds a break just when the
  log is in the middle of a line, and NOTES.md says that this goes by the file, "whoever wrote it".
- Seen: 27 lines such as `Q? [line 3 typed "y\r"]`, which `grep '^\[line'` misses, and 63 empty
  lines. The counts vary. Two runs at once gave 0 to 2 such notes, and one alone gave none. No note
  was lost.

### For the owner to decide

README.md or NOTES.md names the first five as gaps. Each was tried, and could hurt a user.
- **A readline prompt gives most of a long secret away, even without `visible`.** Readline turns the
  terminal's echo off and echoes by itself, and it scrolls a line that passes parley's 80 columns.
  With `bash -c 'read -e -p "Please paste your personal access token: " k'`, or Python's `input()`
  after `import readline`, the log got the last 51 characters of a 56-character token, in the clear.
  The run exited with 0. README.md's "if the command alters it" covers this, but few would guess so.
- **Other small changes uncover a secret too.** Under `bash -x`, `it's-S3cret` is logged as
  `'it'\''s-S3cret'`. A capture that stops at `.` prints `Tr0ub4dor` of `Tr0ub4dor.3`.
- **A new log can be read by everyone,** with the usual umask. It has those leaks, and a password
  that's given by `--set`, even if that was never echoed.
- **A note can be held back for as long as the command is quiet** (the open question in NOTES.md).
  With the secret `hunter2` and the echo off, the prompt `Remove the old path` and the answer `yes`,
  the log still ended with `Remove the old pat` 3 s later. After a SIGKILL, the note was lost.
- **One endless line fills memory, in a wait with a capture:** about 140 MB in 5 s.
- A second Ctrl-C while the command is being stopped ends parley at once, with no report on standard
  error or in the log. SIGQUIT leaves none either.
- `--log` may name the script or a secret's file, and then spoils it by adding to it, with exit 0.
- The command doesn't get parley's other descriptors, so `-- bash <(…)` fails with
  `/dev/fd/63: No such file or directory`. README.md doesn't say so.

### Tried, with nothing wrong
- Real commands: ssh-keygen, Python's getpass, an interactive bash with Ctrl-Z and Ctrl-C, parley
  inside parley, a service that outlives the run, and a script that waits for an orphan to die.
- The log: 9 MB compared byte for byte, with and without a secret, and no slower than without a log;
  a 190 KB answer; a size limit; a folder, a device, a dangling link and `/dev/stdout`; a log that's
  emptied or removed during the run; `tail -f` of the log as the command; a stalled `--show` reader.
- SIGINT, SIGTERM and SIGHUP, also while a failed run is being stopped; `nohup`; closed standard
  streams and a closed pipe; both output streams in one file.
- `#` and spaces in quotes, deadlines of centuries, and arguments and variables that aren't UTF-8.

### What's called proved
Each item was read against its claims, and five slips were tried in a scratch copy. `stet prove`
caught a read before the note, and the rest of a secret going around `write_unechoed`. It passed the
other three, so README.md now says less about notes:
- `write_piece` gives a count that's one too low, so a one-byte answer is repeated with no note.
- `write_answer` adds a second note.
- `write_answer` types the answer again from its start, after the first piece.

## 2027-01-07, at 36f654b

The code is the same as above, so those bugs are still open. This review looked elsewhere.

### Bugs, worst first

**1. If an installer prints through `tee`, its last output is lost, and a run with an error can
succeed.**

    printf '%s\n' wait 'on "ERROR: {?why}\n" fail "{why}"' 'on exit 0 done' > s.parley
    parley run s.parley --log run.log -- bash -c 'exec > >(tee install.log) 2>&1
      seq -f "unpacking file %g" 5000; echo "ERROR: the database was not migrated"'

- Right: exit 1, with `failed: the database was not migrated`. The installer printed that before it
  exited, a person at the terminal sees it, and NOTES.md says that "a phrase that was printed before
  the command exited wins over the exit". `exec > >(tee …)` is a common way to begin an installer.
- Seen: exit 0 with no warning, in 85 of 100 runs, and exit 1 in the rest. In one, run.log ended with
  `unpacking file 2513` and `[done]`, while install.log ended with the error. With 1,000 lines, all
  100 runs gave 1, so a script that passes a small trial can still miss an error.
- A good install fails in the same way. With `Installed version 2.4` as the last line, a wait for it
  gave exit 4 in 46 of 50 runs. It took no flood where a `while read` loop put the time on each line:
  two lines of output gave exit 4 in 50 of 50.
- README.md says that what the command started "doesn't hold up the run", and that has to stay true
  of a service. But no limit there says that the installer's own output can be lost.

**2. An installer that's started by a wrapper doesn't get its two seconds to clean up.**

    printf '%s\n' "trap 'sleep 0.3; rm lock; exit 1' TERM" 'touch lock; sleep 20 & wait' > install.sh
    printf '%s\n' 'wait 500ms for "never"' done > s.parley
    parley run s.parley -- sh -c 'sh install.sh; echo finished'; sleep 3; ls lock

- Right: `lock` is gone. README.md says that the command gets SIGTERM, "and two seconds later it's
  killed with all that it started". It is gone with `-- sh install.sh`, and if `timeout 0.5` stops
  the same wrapper.
- Seen: the installer starts to clean up and is ended by a SIGHUP within milliseconds, so `lock` is
  left, every time. The report doesn't say so. It's the same under `flock`, Python's `subprocess.run`
  or `| cat`, for an installer in Python, and when parley is stopped by SIGINT or SIGTERM.
- test/process.sh has this case, but its child begins with `trap "" HUP`.

**3. A service can lose its terminal, although the command exited by itself.** This one is minor,
since it takes a failed run that's behind with its output.

    printf '%s\n' 'pause 3s' wait \
      'on "WARNING: the licence has expired, and has to be renewed" fail "renew it"' \
      'on exit 0 done' > s.parley
    parley run s.parley -- bash -c '(sleep 10; echo tick && touch alive) &
      sleep 3.3 & seq -f "compiling module %g" 500000
      echo "WARNING: the licence has expired, and has to be renewed"; wait $!'
    sleep 6; ls alive

- Right: exit 1, and `alive` is made. The command exits at 3.3 s, and the run fails at about 6 s.
  README.md says that what it started then lives on, and that a sink takes what a service prints.
- Seen: there's no sink, the service's `echo` fails, and `alive` isn't made, in 3 of 3 runs. With
  `sleep 2.5`, so that the command exits during the pause, all is well.

### For the owner to decide
- **Rule 12 only covers parley's own terminal.** `script -c` keeps that one's echo off, and passes
  the keys to a second terminal, as `ssh -t` would. So a secret without `visible` was typed at a
  prompt that echoes. Parley masked its own copy, but `script`'s record had `hunter2` in the clear.
  A prompt that turns the echo off 10 ms late, with a flush, lost the secret and stalled. Without
  `script`, the first was refused and the second worked. README.md's limits don't name this.
- **`came too late` can blame a prompt that came early.** After 12 MB of output, a prompt came at
  1.4 s, during `pause 5s`. Then `wait 100ms` timed out before it had searched that far, and went on
  to `pause 5s` and `fail`. The report said `came too late`, with nothing about the time to search.
  An earlier ticket asks for those words whenever the phrase is there whole, but README.md says that
  after a flood "the report then says so".
- **A readline prompt that's wider than the terminal loses its start,** since TERM is `dumb`. With
  97 characters, bash and Python printed only the last 51, so a wait for the first words stalled.
  `env TERM=xterm` cured it for bash.
- **A tab in a value, which rule 9 allows, completes a file name at a readline prompt.** In a folder
  with the file `pw`, the value `p`, tab, `z` reached `read -e` as `pw z`, and the run exited with 0.
- A byte order mark at the start of a secret's file is typed as part of the password. Of two `--log`
  options, the first is silently ignored. The command gets no variable that starts with `STET_`.

### Tried, with nothing wrong
- 2,291 random scripts that pass the check, on real terminals, against a model in Python: winners,
  captures over several lines, and masking in `print`, `--show` and the log. The output had UTF-8,
  colors, titles and links, and was written a byte at a time, in threes or whole.
- Real commands: the Python, Node and SQLite prompts, openssl, gpg, `more`, `rm -i` on 100 files, a
  job of an interactive bash, and a command that closes its streams and opens `/dev/tty`.
- Secrets from a named pipe with a late writer or none, `<(…)`, links and odd paths. Scripts from a
  pipe, with CRLF, replaced during the run, and with 31 odd or wrong forms.
- Parley with signals ignored or blocked, low limits, no PATH, a deleted folder, 100,000 arguments,
  and its output on a socket, a terminal or a pipe that doesn't block. It leaves standard input unread.
- Three queued answers of 4,095 bytes, 200 runs at once, and a million captures and prints in 8 s.
- The check takes 0.3 s for 500 prompts with a capture each, 5 s for 2,000 and 71 s for 8,000. That's
  quadratic, but far past a real script.
