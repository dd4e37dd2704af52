# Notes

## Open questions about the spec
- **Which models are candidates?** The spec doesn't say. They are a fixed list of machines with one
  to four states, each of which can be told in a sentence. A plant that plays some other way gets
  the nearest of them.
- **What is "simpler"?** Here it means fewer states. If that ties too, the earlier in the list wins.

## Rules that must always hold
1. No plant gives more nectar than it has, and no drop appears or vanishes unaccounted for.
2. A shrew's theory of me is the candidate that mispredicts the fewest of my recorded offers, and
   the simpler in a tie.
3. A shrew learns only from its own visits, and remembers each just as it happened.
4. A shrew that isn't exploring or testing makes the best move that its theories allow.
5. My growth is exactly what my droppings and my spare nectar earned.
6. A typo, or an offer that I can't afford, costs me nothing.
7. The same seed and the same offers give the same season.
