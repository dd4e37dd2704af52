# Reviews

## 2027-01-07, at ed92547
No bug found.

### For the owner to decide
**`theories` can be out of date, and doesn't say so.** This is deliberate, to keep to one mind a day
(the open question in NOTES.md), but it can mislead a player. Both cases are with `--seed 7`.

1. Type `study pip`, `3`, `3`, `3`, `theories`. The list says `Pip    no theory of you yet`, though
   Pip drank 3 drops from you the day before, and `study pip` at that prompt says A PUSHOVER. The
   ticket keeps those words for a shrew that "has never drunk from me", and gives any other studied
   shrew a nickname and a theory.
2. Type `3`, `study moss`, `3` six times, `0`, `theories`. The list says
   `Moss   a pushover: always 3, paid or not`, and `study moss` at that prompt says ALL BAIT, "3 to
   a stranger, and 0 ever after".

In the games below, 23% of the lines for studied shrews were out of date, and 2% were like case 1.
Only README.md and NOTES.md warn of it. The game's help says that the list is of what the shrews
"think of you". Should the list be up to date, or mark its old lines, or stay as it is?

### What was tried
- 2,000 seasons against a referee written apart from the game, with the 90 candidates rebuilt from
  their sentences. It played by habit and at random, mixed in studies, lists, notes, typos and
  refused offers, and sometimes quit, also on days 19 and 20. It checked each shrew's choice of
  plant and reply, every study, list and note, and the report, with all five last lines. All agreed.
- The ticket's 6 cases and the 13 turned ones match byte for byte. Those in examples.jsonl lack only
  the new line of help.
- Odd lines: CR LF, no last newline, NUL, bad UTF-8, a byte order mark, signs, huge numbers, tabs,
  capitals and near misses of each command. Also the game's own output, and random bytes.
- Bad, repeated and drawn seeds. A terminal with Ctrl-D, a pipe that doesn't block, closed or
  unreadable input, and a full disk for the output.
- A 200 MB line, 100,000 lists and 20,000 studies, each in under a second.

## 2027-01-07, at de2dfef
No bug found. This review looked where the one above didn't.

### For the owner to decide
Nothing new, but the question above is still open, and the ticket's cases don't settle it. They list
a studied shrew 17 times, and each time the last theory shown is also the one that it holds now. So
they pass whether or not the list is kept up to date.

### What was tried
- Leaving at each of 3,790 prompts in 60 seasons, by `quit` and by the end of the input. Both gave
  the same report, its table agreed with the visits printed, and there was a verdict just on day 20.
- A read that really fails, from a reset socket, at every prompt of four seasons, also halfway
  through a line. The half line was never poured, the game exited with 1, and the report came first
  just on day 20.
- Stopping, resuming and resizing in the middle of a line, which changed nothing. Backspace, Ctrl-U,
  Ctrl-S, an arrow key, a paste, and Ctrl-D after a digit. Ctrl-C and a hang-up end the game at once,
  with no report, which no rule promises.
- Lines that straddle a read of 4 to 128 KB, 4 MB of output to a slow pipe that doesn't block, an
  empty environment, and other forms of the options. A no-break or full-width space makes a line a
  typo, which costs nothing. Fed its own output in a loop, the game ran until it was stopped.
- Whether the game can be won without trading: 12 fixed habits, on 300 seeds each. "Always 0" won
  once, "always 3" won 75 times, and "3, but 1 after each dash" won 218. On average, each shrewd
  neighbor outgrew each flawed one. No prompt took 10 ms to come, and no line was over 80 columns.
- The seeds. 4,052 of them, some differing in just one high bit, all gave different seasons, and the
  shrewd neighbor was Rajah in half. In 40,000 more, each shrew came first about a quarter of the
  time. In 500 seasons, studies, lists and notes at every prompt changed no visit and no report.
- `stet release --scripts` passes in a fresh clone, and its program prints the same as tmp/main in
  the 3,600 seasons of fixed habits.
