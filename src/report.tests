import random
import ./shrew { Character }

test "the verdict places the player among the neighbors" {
  expect verdict([9, 8, 8]) == "You grew 9 mm. You are the tallest pitcher on the ridge!"
  expect verdict([9, 9, 8]) == "You grew 9 mm. You tie for tallest on the ridge."
  expect verdict([9, 9, 10]) == "You grew 9 mm. One neighbor has outgrown you."
  expect verdict([9, 10, 10]) == "You grew 9 mm. You are in the shade of both your neighbors."
}

test "a shrew that the player never served has no theory" {
  expect opinion(Shrew(:moss)) == ["Moss never drank from you, and has no theory."]
}

test "an opinion sets the theory beside the record that it came from" {
  var shrew = Shrew(Character.tansy), rng = random.new(3)
  for id in neighbors { _ = shrew.drink(id, id - 1, 10, edit rng) }
  for slip in [false, false, false, false, false, true, false, false] {
    offer = if slip { 1 } else { Habit(:tit_for_tat(3, 0)).next_offer(shrew.record(player)) }
    _ = shrew.drink(player, offer, 10, edit rng)
  }

  expect opinion(shrew) == [
    "Tansy thinks you are FIRM BUT FAIR.",
    "  Theory     3, but 0 after each dash",
    "               [A] offer 3   paid -> A   dashed -> B",
    "               [B] offer 0   paid -> A   dashed -> B",
    "  Record     3+ 3- 0+ 3+ 3- 1+ 3+ 3-",
    "  Predicted  3  3  0  3  3  0! 3  3   (1 wrong)",
    "  Tests      2 dashes to test your patience, 1 dropping to test your gratitude",
    "  Scheme     0+ 3+ 3+ 3+ 3+ 3+  (if it had only you)",
    "  Neighbors  Rajah is a miser, and Lowii is a pushover",
  ]
}

test "only tests of the player are counted, each by its kind" (shrew: Shrew) {
  var dashes = 0, payments = 0
  for entry in shrew.diary {
    if entry.plant != 0 or not entry.is_test { continue }
    if entry.visit.reply == :pay { payments += 1 } else { dashes += 1 }
  }

  patience = "{dashes} {if dashes == 1 { "dash" } else { "dashes" }} to test your patience"
  gratitude = "{payments} dropping{if payments == 1 { "" } else { "s" }} to test your gratitude"
  expect tests(shrew).trim_prefix("  Tests      ") == match (dashes, payments) {
    (0, 0) => "none"
    (_, 0) => patience
    (0, _) => gratitude
    else => "{patience}, {gratitude}"
  }
}
