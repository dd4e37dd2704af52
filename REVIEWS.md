# Reviews

## 2027-01-07, at ed92547
No bug found.

### For the owner to decide
**`theories` can be out of date, and doesn't say so.** This is deliberate, to keep to one mind a day
(the open question in NOTES.md), but it can mislead a player. Both cases are with `--seed 7`.

1. Type `study pip`, `3`, `3`, `3`, `theories`. The list says `Pip    no theory of you yet`, though
   Pip drank 3 drops from you the day before, and `study pip` at that prompt says A PUSHOVER. The
   ticket keeps those words for a shrew that "has never drunk from me", and gives any other studied
   shrew a nickname and a theory.
2. Type `3`, `study moss`, `3` six times, `0`, `theories`. The list says
   `Moss   a pushover: always 3, paid or not`, and `study moss` at that prompt says ALL BAIT, "3 to
   a stranger, and 0 ever after".

In the games below, 23% of the lines for studied shrews were out of date, and 2% were like case 1.
Only README.md and NOTES.md warn of it. The game's help says that the list is of what the shrews
"think of you". Should the list be up to date, or mark its old lines, or stay as it is?

### What was tried
- 2,000 seasons against a referee written apart from the game, with the 90 candidates rebuilt from
  their sentences. It played by habit and at random, mixed in studies, lists, notes, typos and
  refused offers, and sometimes quit, also on days 19 and 20. It checked each shrew's choice of
  plant and reply, every study, list and note, and the report, with all five last lines. All agreed.
- The ticket's 6 cases and the 13 turned ones match byte for byte. Those in examples.jsonl lack only
  the new line of help.
- Odd lines: CR LF, no last newline, NUL, bad UTF-8, a byte order mark, signs, huge numbers, tabs,
  capitals and near misses of each command. Also the game's own output, and random bytes.
- Bad, repeated and drawn seeds. A terminal with Ctrl-D, a pipe that doesn't block, closed or
  unreadable input, and a full disk for the output.
- A 200 MB line, 100,000 lists and 20,000 studies, each in under a second.
