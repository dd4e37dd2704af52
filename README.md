# Nectar for Droppings

A trading game for the terminal. You are a pitcher plant with 20 days to outgrow two neighbors.
Offer each visiting tree shrew 0 to 3 drops of nectar, and it decides whether to pay with a dropping
or dash off. Each shrew fits a little state machine to how you've treated it, tests that theory, and
plans its visits to exploit all three plants. At the end you see your growth, and what they made of
you.

    stet build           # builds tmp/main
    tmp/main             # plays a new season
    tmp/main --seed 7    # plays season 7, which goes the same way for the same offers

Answer each prompt with a number, `help` or `quit`. In the closing report, `2+` is a visit that got
2 drops and was paid for, `2-` is one that wasn't, and `!` marks an offer that the theory gets wrong:

    Tansy thinks you are FIRM BUT FAIR.
      Theory     3, but 0 after each dash
                   [A] offer 3   paid -> A   dashed -> B
                   [B] offer 0   paid -> A   dashed -> B
      Record     3+ 3- 0+ 3+ 3- 1+ 3+ 3-
      Predicted  3  3  0  3  3  0! 3  3   (1 wrong)
      Tests      2 dashes to test your patience, 1 dropping to test your gratitude
      Scheme     0+ 3+ 3+ 3+ 3+ 3+  (if it had only you)
      Neighbors  Rajah is a miser, and Lowii is a pushover

## What's proved
- No plant gives more nectar than it has. An offer is refused exactly when the plant can't afford
  it, and a refusal changes nothing.
- Every drop that a plant brews is in its pitcher, was drunk by a shrew or went to its leaves. It
  has exactly the droppings that shrews paid it.
- A shrew's theory of a plant is a candidate that mispredicts the fewest of the offers that it
  recorded there, and no candidate that ties with it has fewer states.
- Shrews start with no memories. A visit is added, as it happened, to the visitor's record of that
  plant, and to no other record of any shrew's.

## What's only tested
- That each candidate machine behaves as its description says.
- That shrews act on their theories: where they go, when they pay and when they test you. Their
  plans are compared with a search of every run of up to four visits.
- That neighbors follow their habits, and that a seed repeats its season.
- The sum that gives growth, the reading of what you type, and all that's printed.

Indexes and arithmetic that the compiler can't prove safe are checked at run time.
