# Nectar for Droppings

This is a trading game for the terminal, in which your habits are your reputation. You are a pitcher
plant, and you have 20 days to outgrow your two neighbors. You offer nectar to tree shrews, and they
may pay with a dropping, which makes you grow. Each shrew forms a theory of you from how you have
treated it, tests that theory, and plans how to get the most for the least.

## How to play a season
Run `stet build` to build the game, and then `tmp/main` to play a new season. To replay one, give
its number, as in `tmp/main --seed 7`. It goes the same way if you make the same offers.

Each day four shrews, Pip, Tansy, Burr and Moss, visit one plant each. When one comes to you, type
an offer from 0 to 3 drops. It drinks, and then it pays or dashes off. It pays when it thinks that
this will get it more nectar later. A dropping grows you 6 mm. You brew 5 drops at dawn and hold 9,
and each drop that doesn't fit grows you 1 mm.

You can type these at any prompt, and they cost no nectar:

- `study` shows the visitor's theory of you, and its plans: for each offer that you can afford, its
  reply and the theory that it would then hold. If it goes against that plan to test you, you're
  told.
- `study NAME` shows that shrew's theory wherever it is, but only the visitor has plans to show. You
  can study one shrew a day, as often as you like.
- `theories` lists what the shrews that you have studied think of you, and doesn't use up the day's
  study. If a shrew has been back since you saw its theory, a line below gives the theory's age, as
  in "(before its last 2 visits to you)".
- `notes` lists every visit so far. `2+` is a visit that got 2 drops and was paid for, and `2-` is
  one that wasn't.
- `help` repeats the rules.
- `quit` ends the season there. If that's before day 20, the season has no winner.

The closing report gives each shrew's theory of you, in words and as a little state machine. Below
that are its record of your offers, and what the theory predicts for each, with a `!` where it's
wrong. Then come your neighbors' real habits, and how much each plant grew.

## An example
This command plays the start of season 7. It studies the first visitor, offers it 3 drops, lists the
theories at the next prompt, and quits.

    printf '%s\n' study 3 theories quit | tmp/main --seed 7

It prints this:

    NECTAR FOR DROPPINGS (season 7)

    You are a pitcher plant on a ridge too cold for insects. Four tree shrews live
    here. They want your nectar, you need their droppings, and they take notes.

    - Outgrow your neighbors, Rajah and Lowii, in 20 days.
    - Offer each visitor 0 to 3 drops. It drinks, and then pays or dashes off.
    - A dropping grows you 6 mm. But eagles hunt here, so a shrew hates to sit, and
      pays when it thinks that this will get it more nectar later.
    - You brew 5 drops a day and hold 9. Each drop that won't fit grows you 1 mm.
    - Shrews don't gossip. Each knows only how you have treated it.
    - In a record, 2+ means that it drank 2 and paid, and 2- that it dashed.
    - Type study to read a visitor's mind, or study NAME. You get one shrew a day.
    - Type notes to see every visit so far, shrew by shrew.
    - Type theories to see what the shrews that you have studied think of you.
    - Type help to see this again, or quit to end the season early.

    Day 1 of 20. You 0 mm, Rajah 0 mm, Lowii 0 mm.
      Burr gets 0 drops from Lowii, and dashes.
    * Moss, old and trusting, finds your pitcher.
        You have 5 drops. Your offer? (0-3)
        Moss has no theory of you yet.
          Neighbors  Rajah is a stranger, and Lowii is a stranger
          Offer  Plan  New theory
          0      dash  always 0, paid or not
          1      dash  always 1, paid or not
          2      dash  always 2, paid or not
          3      dash  always 3, paid or not
        You have 5 drops. Your offer? (0-3)
        Moss laps up 3 drops and settles down. A dropping! +6 mm
        Moss was testing you.
      Tansy gets 0 drops from Lowii, and dashes.
      Pip gets 0 drops from Lowii, and dashes.

    Day 2 of 20. You 6 mm, Rajah 1 mm, Lowii 1 mm.
      Tansy gets 3 drops from Rajah, and dashes.
    * Burr, terrified of eagles, finds your pitcher.
        You have 7 drops. Your offer? (0-3)
        Pip    not studied
        Tansy  not studied
        Burr   not studied
        Moss   a pushover: always 3, paid or not
        You have 7 drops. Your offer? (0-3)

    THE SEASON ENDS ON DAY 2

    Pip never drank from you, and has no theory.

    Tansy never drank from you, and has no theory.

    Burr never drank from you, and has no theory.

    Moss thinks you are A PUSHOVER.
      Theory     always 3, paid or not
                   [A] offer 3   paid -> A   dashed -> A
      Record     3+
      Predicted  3   (0 wrong)
      Tests      1 dropping to test your gratitude
      Scheme     3- 3- 3- 3- 3- 3-  (if it had only you)
      Neighbors  Rajah is a stranger, and Lowii is a stranger

    What your neighbors really offered, while their nectar lasted:
      Rajah is firm but fair: 3, but 1 after each dash.
      Lowii is wary: 0, but 2 after each payment.

           visits  drops given  droppings  spare drops  growth
    You         1            3          1            0    6 mm
    Rajah       1            3          0            1    1 mm
    Lowii       3            0          0            1    1 mm

    You grew 6 mm. The season was cut short, so there is no winner.

## What's proved
`stet prove` shows that these hold in every season. They rely on the jobs in the next section, which
are only tested.

- **The books balance.** No plant gives more nectar than it has, and every drop is accounted for. A
  plant's growth is just what its droppings and its spare drops earned.
- **You pour only what you typed.** An offer is refused just if you can't afford it. Refusals, typos
  and looking things up leave the season as it was.
- **The season is played out.** Each shrew makes one visit a day for 20 days, unless you quit or the
  input ends or fails.
- **Shrews learn fairly.** A shrew's theory of a plant comes from its own visits there alone. It's
  the candidate that mispredicts the fewest offers, and the simpler in a tie.
- **Shrews play well.** Unless it's exploring or testing, a shrew makes the best move that its
  theories allow, as far ahead as it plans.
- **A study tells the truth.** It gives the shrew's real theory. The visitor takes up the theory
  that was shown for your offer, and makes the reply that was shown, or else you're told of a test.
- **You see into one mind a day.** A study is refused just if you've studied another shrew that day,
  and the list of theories has news of no other.
- **The list is honest.** It has theories only for shrews that you have studied. Each is the one
  that the shrew holds now, or else its age is given, in visits to you.
- **The report is true.** It gives the shrews' real theories of you. Its last line has a verdict
  just if the season reached day 20, and that verdict fits the plants' final heights.
- **No index is out of range, and no arithmetic overflows,** in the game's own code. The counts of
  days and droppings, and the depth of a plan, are checked as it runs instead.

The proofs take the candidates, and each shrew's own numbers, as they are in the code. They don't
say that the game always ends, or that it has enough memory.

## What's only tested
`stet test --scripts` runs the tests. Most play a game, while a spectator keeps its own books and
checks what's printed, line by line. Only the tests cover these jobs:

- The game reads each line as the right offer or command, and does what it asks.
- A theory's nickname, sentence and diagram describe its machine.
- The lines are laid out and printed correctly. That includes the days' narration, the notes, the
  help, and the report's records, counts of tests and table.
- One neighbor is shrewd and the other flawed, and each follows the habit that the report reveals.
- Each shrew does test you now and then, and its own numbers lead to the growth that's on record for
  40 seasons.
- A seed repeats its season. The compiler also checks that play uses no clock, and no chance but the
  seed's.
