#!/bin/sh
# Plays whole seasons through the built program, $PROGRAM.
set -e

# A season has at most 80 visits, and every fourth line is a 0, which any plant can afford.
for _ in $(seq 80); do printf '3\n2\n1\n0\n'; done > offers

largest_seed=18446744073709551615

for seed in 0 1 2 3 $largest_seed; do
  "$PROGRAM" --seed $seed < offers > first
  "$PROGRAM" --seed $seed < offers > second
  cmp first second
  grep -q '^THE SEASON ENDS ON DAY 20$' first
done

# A very long line is just a typo.
{ head -c 10000000 /dev/zero | tr '\0' 9; echo; } | "$PROGRAM" --seed 7 > out
grep -q 'Type a number from 0 to 3' out

# The next two checks compare their games with this one, which has the offers alone.
"$PROGRAM" --seed $largest_seed < offers > plain

# A study and the notes at every prompt leave the report as it was.
awk '{ print "study"; print "notes"; print }' offers | "$PROGRAM" --seed $largest_seed > looked
grep -q '^      Offer  Plan  New theory$' looked
test "$(sed -n '/^THE SEASON ENDS/,$p' looked)" = "$(sed -n '/^THE SEASON ENDS/,$p' plain)"

# With no study, the list has no theories, and it adds nothing else but a second prompt.
awk '{ print "theories"; print }' offers | "$PROGRAM" --seed $largest_seed > listed
grep -q '^    Moss   not studied$' listed
test "$(grep -v 'not studied$' listed | uniq)" = "$(uniq plain)"

# After one study on day 1, each later list gives the same old theory, and its age keeps count.
{ echo study pip; awk '{ print "theories"; print }' offers; } | "$PROGRAM" --seed 7 > aged
visits=$(awk '/^    Pip (laps|licks)/ { n++ } /^    Pip    / { listed = n } END { print listed }' aged)
test "$(grep -A 1 '^    Pip    ' aged | tail -n 2)" = "    Pip    had no theory of you
           (before its last $visits visits to you)"

# Any number of spaces may come between the words of a study.
{ printf study; head -c 10000000 /dev/zero | tr '\0' ' '; echo pip; } | "$PROGRAM" --seed 7 > out
grep -q '^    Pip has no theory of you yet.$' out

# Input that can't be read is an error, and not the player leaving, so there's no report.
status=0
"$PROGRAM" --seed 7 < . > out 2> errors || status=$?
test $status -eq 1
grep -q '^nectar: "standard input": ' errors
test "$(tail -n 1 out)" = '    You have 5 drops. Your offer? (0-3)'
