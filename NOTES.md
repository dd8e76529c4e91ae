# Notes

## Rules that must always hold
1. When several phrases match, the one that ends earliest wins, and a tie goes to the one that I
   wrote first.
2. How the command's output was split into reads never changes what gets typed or captured.
3. Text that has triggered one answer never triggers another, and the text after it is never lost,
   even when the script goes on from a timeout.
4. A run never hangs. Every wait has a deadline, which more output doesn't extend, and every loop
   has a count.
5. A script with an undefined name or a dead end is refused before my command is started.
6. A run succeeds only if the script reached `done` and the command exited as the script expected.
7. When a run fails, I'm told where the script was, and which expected phrase came closest.
8. A run that succeeds leaves the services that my installer started running.
9. A `--set` value never presses Enter, or any control key but Tab.
10. Parley never gives a secret away in anything that it writes, other than by typing it. Wherever
    a secret is masked, no 12 bytes in a row of it appear.
11. Unless I wrote `visible`, a secret is never typed while the echo is on.
12. Masking never changes what's matched, captured or typed. Keeping a log changes none of that,
    nor what's printed.
13. Unless a write to the log fails, each answer that's typed has exactly one note there, which
    comes before its echo.
14. Output that comes before the exit, or within README.md's limits after it, wins over the exit.
    A service's output is read for two seconds at most, but no error in it is missed, even if
    searching the service's flood takes longer than the two seconds.
15. Whatever gets parley's SIGTERM has two seconds to clean up.

## Other rules

### The check
- A dead end is a path that runs off the end of the script, a step that nothing leads to, a script
  that can't reach `done`, talking to a command that has exited, or a phrase that another in the
  same wait always beats. An `if` counts as going either way, and one branch that needs two exit
  codes is accepted, if another can reach `done`.
- The check reports mistakes in syntax first, then in labels, and then the rest.
- A phrase needs some fixed text.
- `visible` is allowed in an answer with no secret, and changes nothing there.

### Waiting
- A carriage return that ends some text counts as a line break, so a progress bar is many lines.
- A value inside a phrase matches only itself.
- A capture may be empty. If it could start in several places it starts at the first, and it stops
  as soon as it can. One at the start of a phrase starts at the line's start, or where the last
  match ended.
- A wait may search for 250 ms after its deadline, to finish the output that came in time. Then the
  deadline beats any unsearched output, even if the phrase is in it. The report says how much that
  is, and `on timeout` leaves it for the next wait.
- The 64 MB (67,108,864 bytes) that a wait may hold count all the plain text that it has searched
  since the last match, including what earlier waits left it.
- The output is also read during a `pause`, a `print` or typing. Once 16 MB is waiting to be
  searched, the command is held up until the next wait.

### The terminal and typing
- The terminal has 80 columns and 24 rows, and TERM is `dumb`. For another, run
  `env TERM=… COMMAND`.
- The terminal echoes answers as it would a person's. The echo is new text, so an answer that
  repeats its prompt can trigger that phrase again.
- While the echo is on, an answer is typed after 50 ms, so that the command can first turn the echo
  off or flush its input. The typing's deadline starts after that.
- A secret's answer looks at the echo every 50 ms, and at the deadline. An echo that can't be looked
  at counts as on. If it comes back on while a long answer is being typed, the rest waits for it,
  within the typing's deadline.
- An answer that takes a line over 4,095 bytes fails the run, unless the terminal is in raw mode,
  since Linux would cut it short. What earlier steps typed on that line counts, as do backspaces.
- An answer for a command that has already exited goes nowhere, and the next wait sees the exit.
- What the terminal suspends, as by Ctrl-Z, gets SIGCONT after 50 ms, since nobody can type `fg`.

### The end of a run
- A wait with phrases only sees the exit once it has searched all the output.
- The times after an exit count from when parley notices it. The first 256 KB are then read however
  far behind the search or `--show` is, and any more is held up like the command's own output.
- A signal cuts that reading short, as a wait's deadline does. If the run fails meanwhile, the rest
  goes to `--show` and the log, but isn't in the report.
- No `exit` case accepts a command that was killed by a signal, and all that it started is killed.
- After SIGINT, SIGTERM or SIGHUP, parley reports its position and ends by that signal.

### Secrets
- A refusal names a secret, but not its file or variable, in case that's the value by mistake.
- All names are checked before any secret is read. Each secret's file has a deadline of its own.
- A variable's value is taken whole, so one that ends with a line break is refused. If the
  variable's name ends with `*`, all others that start the same way are kept from the command too.
- The text of a `print` or `fail` is masked as it stands, with any control codes that I wrote in it.
- A refusal masks the name of a command that can't be started, or of a log that can't be opened.

### `print` and `--show`
- Typing and `print` have the script's deadline too. A `print` that's partly written by then gets
  two more seconds.
- A slow reader of `--show` slows the command, but extends no deadline. One that takes nothing for
  two seconds is no longer waited for. It's kept 1 MB, and then told how much it has missed.
- At the end of a run, the rest of `--show` and the report each get two seconds to be read. If they
  aren't, the exit code is the same.

### Reports
- The nearest miss is the phrase that needs the smallest share of its fixed bytes edited, in the
  output from the last match to the failure. It's from the last wait that had phrases, unless one of
  them matched. It's quoted whole, unless it's over 4 KB longer than the phrase.
- Output that comes after that wait is compared while the command is quiet, so it doesn't slow the
  run. At a failure, the rest gets what's left of the last wait's deadline, and 250 ms. If 64 MB
  comes before the comparing catches up, the report says that there was no time for what follows.
- A report's last output is the last five lines that aren't empty or only spaces and tabs, up to 400
  bytes, with at most 80 blanks at a line's end. If all were blank, it says so.
- A report's quote and last output are cut to size before they're masked. A secret's own spaces
  and tabs don't count as blank.

### The log
- The log is opened last, just before the command is started. If that can't be started, a log that
  was missing is left empty. A link to an ordinary file will do.
- An answer counts as typed once the terminal has taken a byte of it. Output that's already waiting
  is read first, so it comes above the note.
- A note's answer is masked before it's quoted. If a note falls inside a secret in the output, the
  part on each side is written as `[secret]`.
- What a command prints while it's being stopped comes above the report in the log, and isn't in
  `--show` or the report. A secret's start that they mask at the end of the output is masked in the
  log too.
- Whether the log is in the middle of a line goes by the file's last byte, whoever wrote it. If the
  file can't be read, it goes by what this run wrote. No line break is added before output.
- What a failed write left in the log stays. `parley: couldn't write the log`, with the cause, comes
  after any report.
