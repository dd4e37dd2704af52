# Notes

## Rules that must always hold
1. No plant gives more nectar than it has, and no drop appears or vanishes unaccounted for.
2. A shrew's theory of me is the candidate that mispredicts the fewest of my recorded offers, and
   the simpler in a tie.
3. A shrew learns only from its own visits, and remembers each just as it happened.
4. A shrew that isn't exploring or testing makes the best move that its theories allow.
5. My growth is exactly what my droppings and my spare nectar earned.
6. A typo, or an offer that I can't afford, costs me nothing.
7. The same seed and the same offers give the same season, whatever I study or look up.
8. A season ends with a verdict just if it reached day 20, even if I leave or the input fails on
   that day. The verdict agrees with the heights in the table.
9. A study tells the truth. The visitor takes up the theory shown for my offer, and makes the reply
   shown unless it's testing, and then I'm told.
10. Studies and the list of theories never show me more than one shrew's mind in a day.
11. The list gives no theory for a shrew that I have never studied. Any that it gives is the one
    that the shrew holds now, or else has an age line. That says just how many times the shrew has
    visited me since, which I could have counted from what was already printed.

## Other rules
**Shrews and plants**
- The candidates are a fixed list of 90 machines with one to four states, each of which can be told
  in a sentence. A plant that plays some other way gets the nearest of them, since a theory that
  can be told matters more than a closer fit. "Simpler" means fewer states, and then the earlier in
  the list.
- The shrews make a day's visits in a random order. Each tries every plant first, and goes back to
  one that it has stayed away from for 4 to 7 days. It expects nothing from a plant that it hasn't
  met.
- A shrew sees the offer, and updates its theory, before it decides whether to pay. It can't tell an
  empty pitcher from a punishment. It may pay for an offer of 0, to get back in favor, but if paying
  gains it nothing, it dashes, unless it's testing.
- A shrew tests a plant only if a model that fits nearly as well would have it go against its plan.
- Shrews differ in what paying costs them, how far they plan, and how often they test and explore.
  They know when the season ends, so nobody pays on the last day.
- A shrew looks delighted or put out when an offer is above or below what its theory predicted,
  except at its first meeting with me.
- The seed picks the neighbors' habits. They treat each shrew separately, and give what's left when
  they run low.
- Nectar that's still in a pitcher at the end is worth nothing.

**Studies, notes and the list**
- A study gives what the shrew believes now, in the report's words. "Expects" is what its theory
  predicts for my next offer to it, whatever my pitcher holds. In the plans, "the same" means the
  very theory on the Theory line, so a stranger's rows never say it.
- "Moss was testing you." follows a test only if I saw the plans at that visit. A study earlier in
  the day, before the shrew came to me, doesn't count.
- Asking for a second shrew prints only "You have already studied Burr today.", and isn't a study.
  A day's study that I don't use is lost.
- `notes` and `theories` have no limit. The notes are twelve lines: Pip, Tansy, Burr and Moss, each
  at the three plants.
- The list gives what the shrew that I studied today thinks now. For any other it gives the last
  that I was shown: in a study, in an earlier list, or in the row of its plans for the offer that I
  then made.
- "No theory of you yet" is only for a shrew that has never visited me. In the list, one that had
  none when I last looked, and has been since, "had no theory of you".
- An age line starts below its theory's first word, and is there whether or not the shrew has
  changed its mind. It counts each visit at which I poured an offer, even 0, and not the visitor
  that's waiting, a refused offer or a visit to a neighbor.

**Input**
- Case, and spaces or tabs around or between the words, don't matter. The only short forms are `q`
  for quit, and `h` or `?` for help. Anything else, such as `study Rajah`, `notes pip` or `theory`,
  is a typo.
- A line may be of any length, and is held in memory whole.
- The end of the input is the same as `quit`: it prints the report, and exits with 0. A `quit`
  that's still waiting in the input when the season ends has no effect.
- Input that can't be read ends the game with a message, and it exits with 1. There's no report
  before day 20. On day 20 the report comes first, because of rule 8.
