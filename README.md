# parley

Parley is for installers and other commands that insist on a person at the keyboard. You write a
short script of the prompts to wait for and the answers to type. Parley checks the script for
mistakes, and then plays it against the command through a pseudo-terminal. If the run fails, it
tells you where the script was, and which expected prompt came closest. It runs on Linux.

Its main rules are proved, such as which phrase wins, that no text triggers two answers, and that a
run only succeeds by reaching `done`. Deadlines, masking, reports and the handling of real processes
are only tested. [What's proved, and what's tested](#whats-proved-and-whats-tested) has the details.

## A first run

Run these commands in the project's folder. The first builds the program as tmp/main, the second
checks a sample script, and the third plays it against a pretend installer that changes nothing.

    stet build
    tmp/main check examples/setup.parley
    echo 1234 | tmp/main run examples/setup.parley --secret key=/dev/stdin -- examples/setup.sh

The check prints nothing, since the script is sound. The run prints `2.4`, which is the version that
it captured. To watch the installer's output on standard error, add `--show` before the lone `--`.
This is the script:

    secret key
    deadline 10s

    wait for "Accept the license? [y/n] "
    send "y"
    wait for "Install into [{?folder}]: "
    send "{folder}-staging"

    register:
      wait for "License key: "
      send visible "{key}"
      wait 5m
        on "server is busy" retry register 3 times
        on "error: {?why}\n" fail "setup said: {why}"
        on "Installed version {?version} "
      print "{version}"
      done

For a build to install, run `stet release -o out/parley`. The rest of this page calls the program
`parley`.

## When a run fails

If you spell the first phrase with "licence" and run the script again, it ends after ten seconds
with this report:

    examples/setup.parley:4: stalled: nothing that was expected came in 10s
    expected:
      "Accept the licence? [y/n] " (line 4)
    nearest miss, 1 edit away:
      wanted "Accept the licence? [y/n] " (line 4)
      saw    "Accept the license? [y/n] "
    last output:
      | Widget setup
      | Accept the license? [y/n]

If a phrase came after the script had gone on from its wait's `on timeout`, the report has a line
such as `came too late: "Overwrite? " (line 2)` in place of the nearest miss.

The exit code says how the run ended.

| Exit code | Meaning |
|-|-|
| 0 | The script reached `done`, and the command exited as expected. |
| 1 | The script reached `fail` or ran out of retries, or an answer or a `print` couldn't be delivered. |
| 2 | Nothing was run: the script, the arguments or a secret are wrong, the log can't be opened, or the command can't be started. |
| 3 | The command stalled, the echo stayed on for a secret, or a wait timed out with too much output to go on. |
| 4 | The command exited when or how the script didn't expect. |

## Writing a script

Each line of a script is one of these. Indentation is free, and `#` starts a comment.

| Line | Meaning |
|-|-|
| `input NAME` | A value that `--set NAME=VALUE` has to give, with no control character but a tab. It goes above the first step. |
| `secret NAME` | A password or a key (see Secrets). It goes above the first step. |
| `deadline TIME` | The deadline wherever none is given, in place of 30s. It goes above the first step. |
| `LABEL:` | Names the place. |
| `wait [TIME] for EVENT` | Waits for one event. |
| `wait [TIME]` | Waits for any of the events on the `on` lines below it. |
| `on EVENT [ACTION]` | With no action, the script goes on below the wait. |
| `send "TEXT"` | Types the text, and Enter. |
| `type "TEXT"` | Types just the text, such as `"\x03"` for Ctrl-C. |
| `send visible "TEXT"`, `type visible "TEXT"` | The same, but a secret in the text is typed even with the echo on. |
| `pause TIME` | Lets the command run for a time, such as `500ms`, `30s` or `1h30m`. |
| `print "TEXT"` | Prints a line on standard output. |
| `if NAME is "TEXT" ACTION` | Takes the action if the value is exactly that. |
| `ACTION` | Takes the action. |

An event is a `"PHRASE"`, `exit CODE`, `exit` with any code, or `timeout`. An exit or a timeout that
the wait doesn't list fails the run.

| Action | Meaning |
|-|-|
| `goto LABEL` | Goes down to the label. |
| `retry LABEL N times` | Goes back up to the label, at most N times in the whole run. After that the run fails, unless the line ends with `else goto LABEL`. |
| `fail "TEXT"` | Fails the run with this message. |
| `done` | Succeeds. Unless the script has already seen an `exit`, it first waits for the command to exit with 0. |

In quotes, `{name}` stands for a value, and the escapes are `\n \r \t \e \\ \" \{ \}` and `\xHH`.
In a phrase, `{?name}` captures part of one line, as far as the fixed text that has to follow it.

Phrases are matched against plain text: colors and other control codes are dropped, and each line
ends with `\n`. The match that ends earliest wins, and a tie goes to the line that's written first.
It uses up the output as far as its end, and the next wait starts there.

The check refuses an undefined label, a name that some path uses without a value, a name that's
declared twice, a secret outside an answer, a loop with no count, and the dead ends that NOTES.md
lists.

## Secrets

Each `secret NAME` gets its value in one of two ways, and `parley check` needs neither.
- `--secret NAME=FILE` takes the file's bytes, less one final `\n` or `\r\n`. FILE may be a pipe,
  such as `/dev/stdin`, which has the script's deadline to finish.
- `--secret-env NAME=VARIABLE` takes that environment variable, which nothing that parley starts
  then inherits.

A value has 1 to 4,095 bytes, with no control character but a tab. Only `send` and `type` may name a
secret. Unless it's `visible`, such an answer is typed only when the terminal's echo is off. Parley
waits for that up to the script's deadline, reading the output meanwhile, and then the typing's
deadline starts. If the echo stays on, none of the answer is typed, and the run fails with 3.

Typed or not, each value is written as `[secret]` in `--show`, in the log, in a report's quotes of
the output, and in the text of a `print` or `fail`. So is a *piece* of one, which is any 12 or more
of its bytes in a row.
- Values and pieces that overlap or touch become one `[secret]`.
- A color code or a delay inside one changes nothing, so `--show` holds back what may still turn out
  to be one.
- Where a quote begins or ends inside one, the part that it has is masked. If the output that was
  read ends with a value's first four or more bytes, so are those.
- Phrases, captures, `if`, typing and the count of edits all see the real text. Parley's own words,
  and the phrases that a report lists, stay as they are.

## Keeping a log

The option `--log FILE` records both sides of a run, with or without `--show`. FILE is created if
it's missing, and otherwise added to. It's written as the run goes, so `tail -f` can follow it.

    Folder [/opt]:
    [line 5 typed "/opt/x\r"]
    /opt/x
    Password:
    [line 7 typed "[secret]\r"]
    Installed
    [done]

It gets these, in the order that they happen:
- All the plain text that parley reads from the command, even while that's being stopped.
- A note for each answer, as its typing begins. It has the script's line and the whole answer,
  quoted as in a script, with Enter as `\r`. There's none if nothing of the answer is typed, as when
  it's empty or the command has exited.
- `[done]` if the run succeeded, or the report if it failed or was interrupted.

A note, `[done]` and a report each start on a fresh line. Secrets are masked, so output that may
still turn out to be one is held back until more comes or the run ends, along with any note after
it.

If FILE isn't an ordinary file, can't be opened, or is the script or a secret's file under any name,
parley exits with 2. No run that exits with 2 adds to the log. If a write fails later, the logging
stops and the run goes on. At its end parley says `couldn't write the log` on standard error, and
the exit code is the same.

## What happens to the command at the end

When a run fails or is interrupted, a command that's still running gets SIGTERM, and so does all
that it started. They have two seconds to clean up, even if a wrapper such as `sh -c` ends at once,
and then what's left is killed. If they all end sooner, parley doesn't wait on.

If the command exits by itself, what it started lives on, as it would from an interactive shell.
That may be a `tee` with the last of the output, so parley goes on reading until nothing has the
terminal open, it has been quiet for half a second, or two seconds have passed since the exit. That
output counts as printed before the exit, but nothing is typed in answer to it. A wait's deadline
cuts the reading short, and the wait then sees the exit.

You may see two helpers in the process list. `parley: holder` is the command's parent, and stands in
for the shell. If a service still has the terminal open after the run, `parley: sink` throws away
what it prints there, and exits once the service has closed it.

## What's proved, and what's tested

`stet prove` proves the rules below, for all inputs. The proofs start from the parsed script, and
from the output that parley has read. Parsing, and that no output is lost in reading the terminal,
are only tested.
- A wait takes the phrase whose match ends earliest, and the first one written in a tie. It finds no
  match that isn't there, and misses none in the output that it had time to search. It only takes an
  `exit` if no phrase is in the rest of the output. It's only tested that a phrase's values are
  filled in correctly, that a wait doesn't give up early, and that the winner's action is taken.
- How the output was split into reads never changes the plain text, which phrase wins, where its
  match ends or what it captures. A long wait never forgets a line that a capture needs. That a
  capture holds the right text, under the right name, is only tested.
- Text that one match has used up is never offered to another, and the next wait starts just after
  it. No output is lost or repeated by a retry, a `pause`, a `print`, typing, or an `on timeout`
  that the script goes on from.
- A wait that goes on from a timeout keeps the output that it has searched for the next wait, up to
  a limit. It never passes on more, and never drops that output while it's within the limit. That
  the limit is 64 MB, and the memory that a run takes, are only tested.
- The command is only started after its script has passed the check. In a script that passes, every
  label exists, and only a `retry` goes back up. On every path, each name is an input or a secret or
  is captured before it's used, the script doesn't run off its end, and nothing is typed or awaited
  after an `exit`, except the exit again. Nothing but `send` and `type` names a secret. That the
  check finds the other dead ends, and that it accepts a sound script, is only tested.
- A script is never played with an input or a secret that has a line break, or any other ASCII
  control character but a tab. That other values are accepted is only tested.
- If an answer names a secret and isn't `visible`, no part of it is written unless the terminal's
  echo was off when parley last looked. That it looks just before each write, and how long it waits,
  are only tested.
- An answer is only begun if the command was still running when parley last looked. That it looks
  just before it types, and that the answer is typed once, whole and as given, are only tested.
- Each answer that's typed has exactly one note in the log, before its echo. Only part of that is
  proved: when parley counts an answer as begun, it makes a note of the whole answer before it reads
  any more output. It's only tested that this count agrees with what the terminal took, that no
  second note is made later, and that the note reaches the file, in order and rightly worded.
- The script only goes back up by spending one of a `retry`'s tries. That a whole run comes to an
  end is only tested.
- `parley run` only exits with 0 if it followed a path through the script to `done`, and the command
  has exited and wasn't killed. The command's code is one that each `exit` case on that path
  accepts, or 0 if there was none. It's only tested that each `if` goes the right way, and that the
  code which parley sees is the command's own. `--help` exits with 0 too, and that it's refused
  after a command is only tested.

The rest is only tested, by `stet test --scripts`.
- What the check accepts is compared with a slow model that follows every path. The generated
  scripts have every kind of line, three names and up to nine labels.
- Whole runs of those scripts are compared with a slow model too, on a simulated clock with the echo
  off. It says what's typed and printed, how long the run takes, how and on which line it ends,
  which phrases it missed, and which came too late. That covers `if`, retries, deadlines and output
  after the exit.
- Slow models also check what a capture holds, the nearest miss's count of edits, and that the
  miss's quote is as close as that count.
- Masking is compared with a slow model, for a finished text, output at any split, how much of that
  is held back, and a quote that cuts a value. The whole runs above have secrets too, which tests
  that masking changes nothing that's captured or typed. Runs that print random pieces are searched
  for any 12 bytes in a row of the secret.
- The log is compared with a slow model, for its order, line breaks and masking at any split, and
  how much is held back. Whole runs have to go just as they do without one. Examples cover refusals,
  a full disk, signals, and runs that share a log.
- Other tests cover the parser, which control codes are dropped, the other exit codes, the reports,
  the delay before an answer that would be echoed, and the refusal of a line that's too long. They
  also cover reading secrets, refusing wrong ones, and keeping their variables from what parley
  starts.
- The scripts in test/ use real processes. They cover terminals, signals, cleanup under wrappers,
  output through `tee`, services that outlive the run, deadlines in a flood of output and how much
  of one is taken in, and readers of `print` and `--show` that stall or go away. One checks that a
  wait with 30 phrases gets through 10 MB in ten seconds, and one runs the example above.

## Limits

### Secrets and the echo
- An `input` isn't secret. Other users can see it in the process list, and a report may quote it.
- Up to 11 bytes in a row of a longer secret are written in the clear, apart from its start at the
  end of the output. So a command that breaks one over lines, or a capture that takes part of one,
  can give that much away at a time. A secret isn't recognized at all if the command encodes it.
- An answer only waits for the echo to go off if it names a secret. One that has a secret's value
  some other way, as from a capture or an input, is typed like any other, and its echo is masked.
- A command can turn the echo back on just after parley has looked, or before the terminal has taken
  in all that was typed. What's echoed then is masked like any other output.
- The echo is only looked at on parley's own terminal, and not on one behind it, as with
  `script -c`. So a secret can be typed at a prompt that echoes there.
- A byte order mark at the start of a secret's file is typed as part of the secret.

### The command
- The command gets none of parley's other descriptors, and no variable that starts with `STET_`.
- At a readline prompt, a tab in a value completes a file name, and a prompt that's wider than the
  terminal loses its start.
- Output that comes over two seconds after the exit, or after half a second of quiet since it, is
  never seen, even if it's an error. A service that keeps the terminal open delays the run by that
  half second, or by up to the two seconds if it prints, and its output can match a phrase. If it
  floods the terminal during a `pause`, the next wait also takes the time to search that.
- If the command is killed by a signal, output that's still in its `tee` may be lost.

### Floods of output
- A capture has no size limit. A wait with one holds the lines that it could be in, even past 64 MB,
  so one endless line keeps growing until the deadline.
- A wait's speed depends on how many phrases it has. One machine scanned about 15 MB a second with
  one phrase, 3 MB with 30 and 1 MB with 100. A phrase counts again for each further 64 bytes, and
  for each capture but one at its start. It costs more where the output matches its start, and most
  if both repeat themselves, as a row of dots does. The command is held up meanwhile, and that time
  counts toward the deadline.
- A wait holds only the last lines that it needs, but one whose `on timeout` isn't a `fail` or
  `done` holds all that it has read, since a later wait may want it. That wait searches it again,
  within its own deadline, so after a flood it can time out before it gets to its phrase. The report
  then says so. Handing the output over can make a wait late by about two milliseconds for each MB.
- Once such a wait holds over 64 MB, it stops holding and goes on searching. A phrase or an exit
  still works, but a timeout then fails the run with 3, as `too much output to go on`.
- After a flood, `came too late` can be said of a prompt that came early.

### The log and the report
- The log has every answer, echoed or not, and only masks secrets. So a password that's an `input`
  or is written in the script is there to read. A new log gets the usual permissions, by the umask.
- Writes to the log aren't synced, and have no deadline, so a disk that hangs holds up the run.
- When runs share a log at once, a note can start in the middle of a line.
- If there are two `--log` options, the last one counts.
- A second Ctrl-C ends parley at once, and leaves no report.
- A reader of standard error that stalls for two seconds may miss some of `--show`, or the report.
  If Linux won't let parley open that stream again, writes to it block, and have no deadline.

## Changing parley

NOTES.md has the rules that must always hold, and the smaller ones that this page leaves out. In
src/, main.stet is the command, check.stet checks a script, and player.stet plays it. The
session in session.stet gets the command's output from reader.stet, searches it in inbox.stet, and
gives it to transcript.stet, which masks it for `--show`, the log and the report's last output. The
scripts in test/ share the helpers in test/helpers.sh.
