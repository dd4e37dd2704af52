import ./habit { Visit, candidates }
import ./helpers { offer_in_words, replies_in }

// Every way to reply to up to seven visits. Two machines of up to four states that agree on all of
// these agree for ever.
fn every_history() -> List<List<Visit>> {
  var histories: List<List<Visit>> = [[]]
  for at in 0..127 {
    histories.push(histories[at] + [Visit { offer: 0, reply: :pay }])
    histories.push(histories[at] + [Visit { offer: 0, reply: :dash }])
  }

  histories
}

test "each candidate offers what its description says, whatever the replies" {
  habit = each(candidates)
  for visits in every_history() {
    expect offer_in_words(description(habit.pattern), replies_in(visits))
      == habit.next_offer(visits)
  }
}

test "following a diagram's arrows leads to its candidate's offers" {
  habit = each(candidates)
  rows = diagram(habit)
  for visits in every_history() {
    var name = "A"
    for visit in visits {
      arrow = if visit.reply == :pay { "paid -> " } else { "dashed -> " }
      name = word_after(row_named(rows, name), arrow)
    }

    expect word_after(row_named(rows, name), "offer ") == "{habit.next_offer(visits)}"
  }
}

fn row_named(rows: [Text], name: Str) -> Text {
  rows.first_where(row => row.starts_with("[{name}] ")) else panic("an arrow leads nowhere")
}

fn word_after(row: Str, marker: Str) -> Text {
  (_, some(rest)) = row.cut_text(marker) else panic("a short row")
  rest.cut(' ').0
}

test label {
  :steady(0)             => "a miser"
  :steady(1)             => "a pushover"
  :tit_for_tat(3, 0)     => "firm but fair"
  :sulky(3, 0)           => "a sulker"
  :grudging(3, 0)        => "unforgiving"
  :wary(3, 0)            => "wary"
  :won_over(3, 0)        => "easily won over"
  :pleading(3, 0)        => "desperate"
  :luring(3, 0)          => "all bait"
  :alternating(3, 0)     => "a metronome"
  :patient(3, 0)         => "patient"
  :slow_to_forgive(3, 0) => "slow to forgive"
  :two_strikes(3, 0)     => "a scorekeeper"
  :saintly(3, 0)         => "nearly a saint"
  :judging(3, 2, 0)      => "quick to judge"
  :ladder(3, 2, 0)       => "a haggler"
}

test "no two candidates are described alike" {
  words = candidates.map(habit => "{label(habit.pattern)}: {description(habit.pattern)}")
  expect Set.of(words).size == candidates.size
}

test "a diagram has a line for each state" {
  expect diagram(Habit(:patient(3, 1))) == [
    "[A] offer 3   paid -> A   dashed -> B",
    "[B] offer 3   paid -> A   dashed -> C",
    "[C] offer 1   paid -> A   dashed -> C",
  ]
}
