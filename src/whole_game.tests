// Long and drawn games, which rely on the spectator to check every line.
import server/scenarios
import ./habit { Offer }
import ./script { ending, keystrokes, play, transcript, with_tool }
import ./spectator { Regular }

// Which of the player's offers it is. A season has about 40.
type Turn = Int where 0 <= it < 40

// A line of a script, in a form that can be drawn at random.
type Request = offer(Offer) | study(Regular?) | notes | theories

fn Request.line(self) -> Text {
  match self {
    :offer(offer) => "{offer}"
    :study(none) => "study"
    :study(some(shrew)) => "study {shrew.title}"
    :notes => "notes"
    :theories => "theories"
  }
}

fn as_script(offers: [Offer]) -> Text { offers.map(offer => "{offer}").join("") }

// Enough offers for a whole season, since each round ends with one that any plant can afford.
fn all_season(round: Str) -> Text { "{round}0".repeat(80) }

// What's left of a game without the prompts, and all else that's indented like them. That still has
// every morning, every neighbor's visit, each record that a visitor comes with, and the report.
fn outline(printed: Str) -> Text {
  (days, _) = printed.cut_text("THE SEASON ENDS")
  days.lines().filter(line => not line.starts_with("    ")).join("\n") + ending(printed)
}

// The spectator agrees with the game, and it's the season that the offers alone would have given.
fn expect_true_and_harmless(seed: u64, script: Str) {
  offers = script.split(',').filter(part => part.parse_digits(10) is not none).join(",")
  expect outline(play(seed, script)) == outline(transcript(seed, keystrokes(offers)))
}

// These are fixed so that every run has long records, empty pitchers and days with no visitor.
test "a spectator agrees with every line of a whole season" with scenarios {
  round = each("", "321", "11322", "333333333333")
  seed = each(0..3)
  with_tool(() => { _ = play(u64(seed), all_season(round)) })
}

test "a spectator agrees with any whole season, in which every shrew comes" (
  seed: u8,
  round: [Offer; 6],
) with scenarios {
  with_tool(() => {
    report = ending(play(seed, all_season(as_script(round))))
    expect report.starts_with(" ON DAY 20\n") and report.count(" thinks you are ") == 4
  })
}

test "a spectator agrees with any season, wherever the input ends" (seed: u64, offers: List<Offer>)
    with scenarios {
  with_tool(() => { _ = play(seed, as_script(offers)) })
}

test "whatever the player looks at is true, and changes nothing" (seed: u64, typed: List<Request>)
    with scenarios {
  with_tool(() => expect_true_and_harmless(seed, typed.map(request => request.line()).join(",")))
}

test "looking before every offer of a whole season is true, and changes nothing" with scenarios {
  // Whichever study comes first takes the day's one shrew.
  looks = each("study,study pip,notes", "study burr,study", "theories,study,theories")
  round = each("321", "333313")
  seed = each(0..2)
  script = all_season(round).char_list().map(offer => "{looks},{offer}").join(",")
  with_tool(() => expect_true_and_harmless(u64(seed), script))
}

// Drawn requests are mostly few and busy. Here the studies are far apart, so the list gets old.
test "the list is true at every prompt of a whole season, whenever each shrew was studied" (
  seed: u64,
  round: [Offer; 3],
  study_times: [Turn; 4],
) with scenarios {
  var script = ""
  for turn, offer in all_season(as_script(round)).char_list() {
    for shrew in Regular.all {
      if study_times[Int(shrew)] == turn { script.add("study {shrew.title},") }
    }

    script.add("theories,{offer},")
  }

  with_tool(() => { _ = play(seed, script) })
}
