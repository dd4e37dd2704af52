# Nectar for Droppings

A trading game for the terminal. You are a pitcher plant with 20 days to outgrow two neighbors.
Offer each visiting tree shrew 0 to 3 drops of nectar, and it decides whether to pay with a dropping
or dash off. Each shrew fits a little state machine to how you've treated it, tests that theory, and
plans its visits to exploit all three plants. At the end you see your growth, and what they made of
you.

    stet build           # builds tmp/main
    tmp/main             # plays a new season
    tmp/main --seed 7    # plays season 7, which goes the same way for the same offers

Answer each prompt with a number, `study`, `study NAME`, `notes`, `theories`, `help` or `quit`. If
you leave before day 20, you still get the report, but the season has no winner.

`study` reads the visitor's mind, and shows what it would make of each offer that you can afford.
It may still go against its plan to test you, and then you're told:

    Moss thinks you are FIRM BUT FAIR, and expects 3 drops.
      Theory     3, but 0 after each dash (0 wrong)
      Neighbors  Rajah is a pushover, and Lowii is firm but fair
      Offer  Plan  New theory
      0      dash  3 until the first dash, and then 0 for good
      1      pay   the same
      2      pay   the same
      3      pay   the same

`study NAME` studies Pip, Tansy, Burr or Moss wherever it is, but only the visitor has plans to
show. You get one shrew a day, as often as you like. `notes` lists every visit so far, and has no
limit.

`theories` lists what the shrews that you have studied think of you. It has no limit, and doesn't
use up the day's study:

    Pip    firm but fair: 3, but 1 after each dash
    Tansy  not studied
    Burr   no theory of you yet
    Moss   a pushover: always 3, paid or not
           (before its last 2 visits to you)

You still see into just one mind a day. The line for the day's shrew is up to date, and each other
gives the last that you were shown. If that shrew has been back since, a note says how often, and it
may or may not have changed its mind. A theory with no note is the one that the shrew holds now.

In the closing report, `2+` is a visit that got 2 drops and was paid for, `2-` is one that wasn't,
and `!` marks an offer that the theory gets wrong:

    Tansy thinks you are FIRM BUT FAIR.
      Theory     3, but 0 after each dash
                   [A] offer 3   paid -> A   dashed -> B
                   [B] offer 0   paid -> A   dashed -> B
      Record     3+ 3- 0+ 3+ 3- 1+ 3+ 3-
      Predicted  3  3  0  3  3  0! 3  3   (1 wrong)
      Tests      2 dashes to test your patience, 1 dropping to test your gratitude
      Scheme     0+ 3+ 3+ 3+ 3+ 3+  (if it had only you)
      Neighbors  Rajah is a miser, and Lowii is a pushover

## What's proved
The rules below rely on three things that are only tested:
- Reading a line as an offer or a command.
- That the prompt does what you ask: that it pours each offer that you can afford, and gives you a
  fresh study each day, with the plans if it's of the visitor.
- Turning a theory into words, and printing the lines.

**Nectar and growth**
- No plant gives more nectar than it has. A plant that's told to pour an offer refuses just if it
  can't afford it, and a refusal changes nothing.
- Each plant brews 5 drops just once a day, and keeps what fits in its 9. Every drop is in its
  pitcher, was drunk by a shrew or went to its leaves.
- A plant's growth is 6 mm for each dropping that shrews paid it, and 1 mm for each drop that
  didn't fit.
- A neighbor offers what its habit gives that shrew, or all that it has if that's less. Looking
  up which habit is whose is only tested.

**Days and turns**
- Each shrew makes just one visit a day, to the plant that it chose that morning.
- A season ends early just when you quit, or the input ends or can't be read. Otherwise all 20 days
  are played, and the report is of the season that was played.
- You pour only the offer that was read from the whole of your latest line. Other lines and refused
  offers change nothing.

**Shrews**
- Shrews start with no memories. A visit is added, as it happened, to the visitor's record of that
  plant, and to no other record of any shrew's.
- A shrew's theory of a plant depends only on its own record there. Of a fixed list of candidates,
  it's the one that mispredicts the fewest offers. A tie goes to the one with the fewest states, and
  then to the earliest in the list.
- A shrew goes to a plant that it hasn't met or has stayed away from for too long, if there's one.
  Otherwise it goes where its best plan starts. By its theories, no plan of that length gains more.
- It pays just if that beats dashing, unless it's testing. It tests only with a reply that's the
  best for some candidate that fits nearly as well as its theory. Nobody pays on the last day.

**Studies**
- A study is of the shrew that you asked for, as it is at that prompt. The theory that it gives,
  the offer that's expected and the count of wrong offers come from that shrew's real theory.
- The plans have a row for each offer that you can afford, and for no other. The visitor takes up
  the theory in your offer's row, and makes that row's reply just if it isn't testing. A row says
  "the same" just if the shrew has met you and would keep its theory.
- You're told that it was testing you just if it was, and you had its plans at that visit.
- No study, and no look at the notes or the list of theories, changes the season or its luck.
- All of a day's studies are of one shrew, which is "the day's shrew".

**The list of theories**
- It has a line each for Pip, Tansy, Burr and Moss. A shrew is listed as not studied just if no
  study of it has been granted this season.
- The day's shrew is listed as it is now. Any other is listed as you last saw it: in a study, in a
  list on a day that you studied it, or in the row of its plans for the offer that you then made.
  That a shrew stops being the day's at dawn is only tested.
- A studied shrew's line gives its real theory at that time. If it hadn't drunk from you by then,
  the line says "no theory of you yet" if it still hasn't, and otherwise "had no theory of you".
- A studied shrew's line has a note just if that shrew has visited you since, and the note says how
  many times. Its words depend on nothing but that count. "Not studied" never has a note.
- A theory that's listed without a note is the one that the shrew holds now.
- Asking for the list doesn't use up the day's study. What's proved is that it never picks or
  changes the day's shrew.

**The report**
- The nickname, the sentence and the diagram that it gives for a shrew come from that shrew's real
  theory of you. The Neighbors line has its nickname for each neighbor that it has met, under the
  right name.
- If the season didn't reach day 20, the report's last line gives your growth, and says that there
  is no winner.
- If it did, there's a report, even if you leave or the input can't be read on that day. Its last
  line gives your growth, and the verdict that fits the three heights in the table. Laying out the
  table, and that no other line names a winner, are only tested.
- No visit on day 20 changes any plant's height, so leaving on that day can't change the verdict.

**Crashes**
- In the game's own code, no index is out of range and no arithmetic overflows. The exceptions are
  the counts of days and droppings, which are checked at run time, as is the depth of a plan.

These proofs take the list of candidates, and each shrew's own numbers, such as how far it plans, as
they are in the code. They don't say that the game always ends, or that it has enough memory.

## What's only tested
- That each of the 90 candidates offers what its sentence and its diagram say, for every way of
  replying to up to seven visits.
- What's printed. A spectator reads whole games, keeps its own books, and checks every line from the
  first morning on: the standings, each visit, each look of surprise, each study, the notes, the
  list of theories and the report. The habit that's revealed for a neighbor has to explain every
  offer that it made. The Tests line and the help text have tests of their own.
- That each shrew does test you now and then, and that one neighbor is shrewd and the other flawed.
- The shrews' own numbers, by the growth that they lead to in 40 recorded seasons.
- The reading of what you type, and the error when it can't be read.
- That a seed repeats its season. The compiler also checks that play uses no clock, and no chance
  but the seed's.
