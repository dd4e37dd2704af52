# Notes

## Rules that must always hold
1. No plant gives more nectar than it has, and no drop appears or vanishes unaccounted for.
2. A shrew's theory of me is the candidate that mispredicts the fewest of my recorded offers, and
   the simpler in a tie.
3. A shrew learns only from its own visits, and remembers each just as it happened.
4. A shrew that isn't exploring or testing makes the best move that its theories allow.
5. My growth is exactly what my droppings and my spare nectar earned.
6. A typo, or an offer that I can't afford, costs me nothing.
7. The same seed and the same offers give the same season, whatever I study or look up.
8. I'm never told that I won, tied or lost a season that didn't reach day 20.
9. A season that did reach day 20 always ends with a verdict, and that verdict agrees with the
   heights in the table.
10. A study tells the truth. The visitor takes up the theory shown for my offer, and makes the reply
    shown unless it's testing, and then I'm told.
11. I never see into more than one shrew's mind in a day. That's about studies and the list of
    theories: a look of surprise uses up nothing, and the closing report still gives all four.
    A note in the list tells me nothing that I couldn't count from what was already printed.
12. The list of theories gives none for a shrew that I have never studied.
13. A theory that's listed without a note is the one that the shrew holds now.
14. A note's number is just how many times that shrew has visited me since the theory shown.

## Other rules
- The candidates are a fixed list of 90 machines with one to four states, each of which can be told
  in a sentence. A plant that plays some other way gets the nearest of them, since a theory that
  can be told matters more than a closer fit.
- "Simpler" means fewer states, and then the earlier in the list.
- Each plant brews 5 drops at dawn and holds 9. A dropping is 6 mm of growth, and a drop that
  doesn't fit is 1 mm. Nectar that's still in the pitcher at the end is worth nothing.
- There are four shrews, and each visits one plant a day, in a random order.
- A shrew sees the offer, and updates its theory, before it decides whether to pay. It may pay for
  an offer of 0, to get back in favor. If paying gains it nothing, it dashes, unless it's testing.
- Shrews differ in what paying costs them, how far they plan, and how often they test and explore.
  They know when the season ends, so nobody pays on the last day.
- A shrew tries every plant first, and goes back to one that it has stayed away from for 4 to 7
  days. It expects nothing from a plant that it hasn't met.
- A shrew tests a plant, by going against its own plan, only if a model that fits nearly as well
  would have it do so.
- A shrew can't tell an empty pitcher from a punishment. It records what it was given.
- A shrew looks delighted or put out when an offer is above or below what its theory predicted,
  except at its first meeting with me.
- `study`, `study NAME`, `notes` and `theories` work at any prompt, cost no nectar, and are followed
  by the prompt again. Case, and spaces or tabs around or between the words, don't matter. There are
  no short forms. Anything else, such as `study Rajah`, `notes pip` or `theory`, is a typo and uses
  up no study.
- A study gives what the shrew believes now, in the report's words, from the visits printed so far.
  "Expects" is what its theory predicts for my next offer to it, whatever my pitcher holds. A shrew
  that has never drunk from me "has no theory of you yet".
- A study of the visitor, by name or not, adds a row for each offer that I can afford: the reply
  that it would plan if it weren't testing, and its theory once it has seen that offer. "The same"
  means the very theory on the Theory line, so a stranger's rows never say it.
- "Moss was testing you." follows a test only if I saw those rows at that visit. A study earlier in
  the day, before the shrew came to me, doesn't count.
- I may study the day's shrew as often as I like that day. Asking for another prints only "You have
  already studied Burr today." A day's study that I don't use is lost.
- `notes` has no limit. It prints every visit so far in twelve lines: Pip, Tansy, Burr and Moss,
  each at the three plants.
- `theories` has no limit, uses up no study and shows no plans. It prints a line each for Pip,
  Tansy, Burr and Moss: its nickname for me and its theory, or "not studied" if I haven't studied it
  this season. A study that was refused doesn't count. "No theory of you yet" is only for a shrew
  that has never visited me. One that had none when I last looked, and has been since, "had no
  theory of you".
- The list gives what the day's shrew thinks now. For any other it gives the last that I was shown:
  in a study, in an earlier list, or in the row of its plans for the offer that I then made.
- If a shrew has visited me since the theory on its line, a note follows on a line of its own,
  eleven spaces in: "(before its last visit to you)", or "(before its last 2 visits to you)". It's
  there whether or not the shrew has changed its mind. The day's shrew and "not studied" have none.
- A visit counts toward a note once I have poured my offer, even 0. The visitor that's waiting, a
  refused offer and a visit to a neighbor don't count.
- The seed gives one neighbor a shrewd habit and the other a flawed one. They treat each shrew
  separately, give what's left when they run low, and are revealed at the end.
- `quit`, `q` or the end of the input ends the season there, prints the report and exits with 0.
- If that's before day 20, the report's last line gives my own growth and no verdict, whether I'm
  ahead, level or behind: "You grew 6 mm. The season was cut short, so there is no winner."
- Leaving at one of day 20's prompts still gets the verdict, since the heights are final by then.
  A `quit` that's still waiting in the input when the season ends has no effect.
- Input that can't be read ends the game with a message, and it exits with 1. There's no report
  before day 20. On day 20 the report comes first, because of rule 9.
- A line may be of any length, and is held in memory whole.
