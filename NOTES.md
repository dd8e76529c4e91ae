# Notes

## Open questions
- SPEC.md doesn't say what a captured value may hold. Here it is part of one line, and may be empty.
- SPEC.md doesn't define a dead end. Here it is a path that runs off the end of the script, a step
  that nothing leads to, a script that can't reach `done`, talking to a command that has exited, or
  a phrase that another in the same wait always beats.

## Rules that must always hold
1. When several phrases match, the one that ends earliest wins, and a tie goes to the one that I
   wrote first.
2. How the command's output was split into reads never changes what gets typed or captured.
3. Text that has triggered one answer never triggers another, and the text after it is never lost.
4. A run never hangs. Every wait has a deadline, which more output doesn't extend, and every loop
   has a count.
5. A script with an undefined name or a dead end is refused before my command is started.
6. A run succeeds only if the script reached `done` and the command exited as the script expected.
7. When a run fails, I'm told where the script was, and which expected phrase came closest.
