# Notes

## Open questions about the spec
- **Which models are candidates?** The spec doesn't say. They are a fixed list of machines with one
  to four states, each of which can be told in a sentence. A plant that plays some other way gets
  the nearest of them. The list has 54 of the 144 two-state machines, so it lacks, say, a plant that
  switches between two offers at each dash. Listing them all would fit more players, but many would
  have only a diagram and no sentence.
- **What is "simpler"?** Here it means fewer states. If that ties too, the earlier in the list wins.
- **Should a season that's cut short have a winner?** It does, so a player who's ahead on day 2 can
  quit and be "the tallest pitcher on the ridge". The report could give no verdict before day 20.

## Rules that must always hold
1. No plant gives more nectar than it has, and no drop appears or vanishes unaccounted for.
2. A shrew's theory of me is the candidate that mispredicts the fewest of my recorded offers, and
   the simpler in a tie.
3. A shrew learns only from its own visits, and remembers each just as it happened.
4. A shrew that isn't exploring or testing makes the best move that its theories allow.
5. My growth is exactly what my droppings and my spare nectar earned.
6. A typo, or an offer that I can't afford, costs me nothing.
7. The same seed and the same offers give the same season.

## Other rules
- Each plant brews 5 drops at dawn and holds 9. A dropping is 6 mm of growth, and a drop that
  doesn't fit is 1 mm. Nectar that's still in the pitcher at the end is worth nothing.
- There are four shrews, and each visits one plant a day, in a random order.
- A shrew sees the offer, and updates its theory, before it decides whether to pay. It may pay for
  an offer of 0, to get back in favor. If paying gains it nothing, it dashes, unless it's testing.
- Shrews differ in what paying costs them, how far they plan, and how often they test and explore.
  They know when the season ends, so nobody pays on the last day.
- A shrew tries every plant first, and goes back to one that it has stayed away from for 4 to 7
  days. It expects nothing from a plant that it hasn't met.
- A shrew tests a plant, by going against its own plan, only if a model that fits nearly as well
  would have it do so.
- A shrew can't tell an empty pitcher from a punishment. It records what it was given.
- A shrew looks delighted or put out when an offer is above or below what its theory predicted,
  except at its first meeting with me.
- The seed gives one neighbor a shrewd habit and the other a flawed one. They treat each shrew
  separately, give what's left when they run low, and are revealed at the end.
- `quit`, or the end of the input, ends the season there, prints the report and exits with 0.
- Input that can't be read ends the game with a message and no report, and it exits with 1.
- A line may be of any length, and is held in memory whole.
