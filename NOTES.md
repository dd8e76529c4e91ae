# Notes

## Open questions
- Which half of rule 16 comes first, if a service floods the terminal during a `pause`? Up to 16 MB
  is then read within the two seconds, and the next wait has to search it before it sees the exit.
  With 30 phrases that takes five seconds. Today it's searched, so that no error is missed.
- Should output that ends with 4 to 11 bytes from the middle of a secret be masked, as a value's
  start is? Today it isn't, since the ticket leaves shorter pieces as they were.

## Rules that must always hold
1. When several phrases match, the one that ends earliest wins, and a tie goes to the one that I
   wrote first.
2. How the command's output was split into reads never changes what gets typed or captured.
3. Text that has triggered one answer never triggers another, and the text after it is never lost.
4. A run never hangs. Every wait has a deadline, which more output doesn't extend, and every loop
   has a count.
5. A script with an undefined name or a dead end is refused before my command is started.
6. A run succeeds only if the script reached `done` and the command exited as the script expected.
7. When a run fails, I'm told where the script was, and which expected phrase came closest.
8. A run that succeeds leaves the services that my installer started running.
9. A `--set` value never presses Enter, or any control key but Tab.
10. A script never goes on from a timeout with some of the output lost.
11. Parley never gives a secret away in anything that it writes, other than by typing it.
12. Unless I wrote `visible`, a secret is never typed while the echo is on.
13. Masking never changes what's matched, captured or typed.
14. Unless a write to the log fails, each answer that's typed has exactly one note there, which
    comes before its echo.
15. Keeping a log never changes what's matched, captured, typed or printed.
16. Output that comes within README.md's limits after the exit wins over the exit, and a service
    delays a run by two seconds at most.
17. No 12 bytes in a row of a secret appear wherever it's masked.
18. Whatever gets parley's SIGTERM has two seconds to clean up.

## Other rules
- The terminal has 80 columns and 24 rows, and TERM is `dumb`. For another, run `env TERM=… COMMAND`.
- The terminal echoes answers as it would a person's. The echo is new text, so an answer that
  repeats its prompt can trigger that phrase again.
- Inputs aren't secret. One shows in the process list, in the log, and in a report if it's echoed.
- While the echo is on, an answer is typed after 50 ms, so that the command can first turn the echo
  off or flush its input. The typing's deadline starts after that.
- A refusal names a secret, but not its file or variable, in case that's the value by mistake.
- All names are checked before any secret is read. Each secret's file has a deadline of its own.
- A variable's value is taken whole, so one that ends with a line break is refused. If the
  variable's name ends with `*`, all others that start the same way are kept from the command too.
- A secret's answer looks at the echo every 50 ms, and at the deadline. An echo that can't be looked
  at counts as on. If it comes back on while a long answer is being typed, the rest waits for it,
  within the typing's deadline.
- `visible` is allowed in an answer with no secret, and changes nothing there.
- A report's quote and last output are cut to size before they're masked. A secret's own spaces
  and tabs don't count as blank.
- The text of a `print` or `fail` is masked as it stands, with any control codes that I wrote in it.
  The name of a command that can't be started is masked too.
- A carriage return that ends some text counts as a line break, so a progress bar is many lines.
- A capture is part of one line, and may be empty.
- If a capture could start in several places it starts at the first, and it stops as soon as it can.
  One at the start of a phrase starts at the line's start, or where the last match ended.
- A phrase needs some fixed text, and a value inside it matches only itself.
- A phrase that was printed before the command exited wins over the exit, so a wait with phrases
  only sees the exit once it has searched all the output.
- A wait may search for 250 ms after its deadline, to finish the output that came in time. Then the
  deadline beats any unsearched output, even if the phrase is in it. The report says how much that
  is, and `on timeout` leaves it for the next wait.
- A wait that goes on from a timeout uses up no output. Its 64 MB (67,108,864 bytes) count all the
  plain text that it has searched since the last match, including what earlier waits left it.
  `on timeout fail` and `on timeout done` don't go on, so they hold nothing and have no such limit.
- The output is also read during a `pause`, a `print` or typing. Once 16 MB is waiting to be
  searched, the command is held up until the next wait.
- The times after an exit count from when parley notices it. The first 256 KB are then read however
  far behind the search or `--show` is, and any more is held up like the command's own output.
- Only a wait's deadline or a signal cuts that reading short. If the run fails meanwhile, the rest
  goes to `--show` and the log, but isn't in the report.
- No `exit` case accepts a command that was killed by a signal, and all that it started is killed.
- What the terminal suspends, as by Ctrl-Z, gets SIGCONT after 50 ms, since nobody can type `fg`.
- An answer for a command that has already exited goes nowhere, and the next wait sees the exit.
- Typing and `print` have the script's deadline too. A `print` that's partly written by then gets
  two more seconds.
- A slow reader of `--show` slows the command, but extends no deadline. One that takes nothing for
  two seconds is no longer waited for. It's kept 1 MB, and then told how much it has missed.
- At the end of a run, the rest of `--show` and the report each get two seconds to be read. If they
  aren't, the exit code is the same.
- An answer that takes a line over 4,095 bytes fails the run, unless the terminal is in raw mode,
  since Linux would cut it short. What earlier steps typed on that line counts, as do backspaces.
- The nearest miss is the phrase that needs the smallest share of its fixed bytes edited, in the
  output from the last match to the failure. It's from the last wait that had phrases, unless one of
  them matched. It's quoted whole, unless it's over 4 KB longer than the phrase.
- Output that comes after that wait is compared while the command is quiet, so it doesn't slow the
  run. At a failure, the rest gets what's left of the last wait's deadline, and 250 ms. If 64 MB
  comes before the comparing catches up, the report says that there was no time for what follows.
- A report's last output is the last five lines that aren't empty or only spaces and tabs, up to 400
  bytes, with at most 80 blanks at a line's end. If all were blank, it says so.
- After SIGINT, SIGTERM or SIGHUP, parley stops the command, reports its position and ends by that
  signal.
- A dead end is a path that runs off the end of the script, a step that nothing leads to, a script
  that can't reach `done`, talking to a command that has exited, or a phrase that another in the
  same wait always beats. An `if` counts as going either way, and one branch that needs two exit
  codes is accepted, if another can reach `done`.
- The log is opened last, just before the command is started. If that can't be started, a log that
  was missing is left empty. A link to an ordinary file will do, and a refusal masks the log's name.
- An answer counts as typed once the terminal has taken a byte of it, so an empty one has no note.
  Output that's already waiting is read first, so it comes above the note.
- A note's answer is masked before it's quoted. If a note falls inside a secret in the output, the
  part on each side is written as `[secret]`.
- The log also gets what a command prints while it's being stopped, above the report. `--show` and
  the report don't. A secret's start that they mask at the end of the output is masked there too.
- Whether the log is in the middle of a line goes by the file's last byte, whoever wrote it. If the
  file can't be read, it goes by what this run wrote. No line break is added before output.
- What a failed write left in the log stays. `parley: couldn't write the log`, with the cause, comes
  after any report.
- The check reports mistakes in syntax first, then in labels, and then the rest.
