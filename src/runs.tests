// Runs of offers that several tests start with, named for where they lead.
import server/scenarios
import ./script { play, with_tool }

// Season 7. Burr is waiting on day 5, and Tansy and then Moss come that day too.
pub const until_three_visitors = "33331"

// Season 7. Moss is waiting on day 7, with 2 drops in the pitcher, and tests an offer of 2.
pub const until_moss_tests = "{until_three_visitors}1133333"

// Season 7. Tansy comes next on day 7, finds the pitcher dry, and tests an offer of 0.
pub const until_tansy_tests = "{until_moss_tests}2"

// Season 7. Moss is waiting on day 8, and Tansy has been to Lowii.
pub const until_day_8 = "{until_tansy_tests}0"

// Season 0. The player is ahead, and Tansy is waiting on day 19.
pub const until_day_19 = "3333131113313313313203313333"

// Season 0. The player has won, and Burr is waiting at the season's last prompt.
pub const until_day_20 = "{until_day_19}13"

test "each run leads to its day, its visitor and its pitcher" with scenarios {
  (seed, run, day, visitor, drops) = each(
    (7, until_three_visitors, 5, "Burr", 9),
    (7, until_moss_tests, 7, "Moss", 2),
    (7, until_tansy_tests, 7, "Tansy", 0),
    (7, until_day_8, 8, "Moss", 5),
    (0, until_day_19, 19, "Tansy", 9),
    (0, until_day_20, 20, "Burr", 9),
  )
  with_tool(() => {
    (days, _) = play(u64(seed), run).cut_text("\nTHE SEASON ENDS ON DAY {day}\n")
    [arrival, prompt] = days.lines().last_items(2) else panic("no visitor")
    expect arrival.starts_with("* {visitor} ") and prompt.starts_with("    You have {drops} drops.")
  })
}
