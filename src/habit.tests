// The offers that a plant makes to a shrew who replies as written, with + for pay and - for dash.
// The last digit is the offer after the last reply.
fn offers(pattern: Pattern, replies: Str) -> Text {
  habit = Habit(pattern)
  var visits = List<Visit>()
  for sign in replies.bytes {
    offer = habit.next_offer(visits)
    visits.push(Visit { offer, reply: if sign == '+' { :pay } else { :dash } })
  }

  visits.map(visit => "{visit.offer}").join("") + "{habit.next_offer(visits)}"
}

test "each pattern treats the same visitor in its own way" {
  replies = "+-+--++"
  expect offers(:steady(2), replies) == "22222222"
  expect offers(:tit_for_tat(3, 0), replies) == "33030033"
  expect offers(:sulky(3, 0), replies) == "33030333"
  expect offers(:grudging(3, 0), replies) == "33000000"
  expect offers(:wary(3, 0), replies) == "03030033"
  expect offers(:won_over(3, 0), replies) == "03333333"
  expect offers(:pleading(3, 0), replies) == "00303300"
  expect offers(:luring(3, 0), replies) == "30000000"
  expect offers(:alternating(1, 2), replies) == "12121212"
  expect offers(:patient(3, 0), replies) == "33333033"
  expect offers(:slow_to_forgive(3, 0), replies) == "33000003"
  expect offers(:two_strikes(3, 0), replies) == "33330000"
  expect offers(:judging(3, 2, 0), replies) == "23030033"
  expect offers(:ladder(3, 2, 1), replies) == "23232123"
  expect offers(:saintly(3, 0), "--+----+") == "333333003"
}

test "no two candidates behave alike, so each can be told from the rest" {
  scripts = List.filled_by(32, n => n.to_radix(2, 5).replace("0", "+").replace("1", "-"))
  behaviors = candidates.map(habit => scripts.map(replies => offers(habit.pattern, replies)))
  expect candidates.size == 90
  expect Set.of(behaviors).size == candidates.size
}
