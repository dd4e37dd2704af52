// Reads a game as a careful player would, keeping its own books by the rules in NOTES.md, and
// expects each line to agree with those before it. It never sees the game's Season.
import ./habit { Offer, Reply, Visit }
import ./theory { best_fit }

const plant_names: [Str; 3] = ["You", "Rajah", "Lowii"]

table Regular | title: Str | sketch: Str           | paying: Str     | dashing: Str {
  pip         | "Pip"      | "young and hasty"     | "squats"        | "bolts"
  tansy       | "Tansy"    | "a born schemer"      | "deigns to sit" | "slinks off"
  burr        | "Burr"     | "terrified of eagles" | "dares to sit"  | "flees"
  moss        | "Moss"     | "old and trusting"    | "settles down"  | "ambles off"
}

data Account { nectar: Int = 0, spare: Int = 0, growth: Int = 0 }
data Sighting { shrew: Regular, plant: Int, visit: Visit }

type Spectator {
  unread: List<Text>,    // the next line is last
  untyped: List<Offer>,  // the next offer is last
  day: Int = 0,
  accounts: [Account; 3] = [Account {}; 3],
  sightings: List<Sighting> = [],
}

// The game that printed this was given these offers, one to a line, and then its input ended.
pub fn watch(transcript: Str, typed: [Offer]) {
  lines = transcript.lines()
  start = lines.find_where(line => line.starts_with("Day ")) else panic("no first day")
  var spectator = Spectator {
    unread: lines[start - 1..].map(line => "{line}").reversed(),
    untyped: typed.reversed(),
  }

  while spectator.day < 20 and spectator.watch_day() {}

  spectator.read(["", "THE SEASON ENDS ON DAY {spectator.day}", ""])
}

fn Spectator.peek(self) -> Text { @unread.last() else panic("the game stops short") }

fn Spectator.read(edit self, expected: [Text]) {
  for line in expected { expect @unread.pop() == line }
}

fn Spectator.record(self, shrew: Regular, plant: Int) -> List<Visit> {
  @sightings.filter(seen => seen.shrew == shrew and seen.plant == plant).map(seen => seen.visit)
}

// Returns false if the player's input ends.
fn Spectator.watch_day(edit self) -> Bool {
  @day += 1
  for edit account in @accounts {
    account.nectar += 5
    while account.nectar > 9 {
      account.nectar -= 1
      account.spare += 1
      account.growth += 1
    }
  }

  [you, rajah, lowii] = @accounts.map(account => account.growth)[..] else panic("three plants")
  @read(["", "Day {@day} of 20. You {you} mm, Rajah {rajah} mm, Lowii {lowii} mm."])

  for _ in 0..4 {
    line = @peek()
    shrew = Regular.all.first_where(one => line[2..].starts_with(one.title))
      else panic("not a visit: {line}")
    if not line.starts_with("* ") {
      @watch_neighbor(shrew)
    } else if not @watch_player(shrew) {
      return false
    }
  }

  today = copy @sightings.last_items(4)
  expect Regular.all.all(shrew => today.any(seen => seen.shrew == shrew))
  if today.all(seen => seen.plant != 0) { @read(["  Nobody comes to your pitcher today."]) }
  true
}

fn Spectator.watch_neighbor(edit self, shrew: Regular) {
  line = @peek()
  plant = if line.contains("Rajah") { 1 } else { 2 }
  digit = line.bytes.first_where(byte => byte.is_digit()) else panic("no offer: {line}")
  offer = Int(digit - '0')
  (reply, verb) = if line.contains("pays") { (Reply.pay, "pays") } else { (Reply.dash, "dashes") }
  @read(["  {shrew.title} gets {drops(offer)} from {plant_names[plant]}, and {verb}."])
  @enter(shrew, plant, Visit { offer, reply })
}

// Returns false if the player's input ends.
fn Spectator.watch_player(edit self, shrew: Regular) -> Bool {
  record = @record(shrew, 0)
  if record.is_empty() {
    @read(["* {shrew.title}, {shrew.sketch}, finds your pitcher."])
  } else {
    @read(["* {shrew.title} is back. Record: {shorthand(record)}"])
  }

  offer = @accepted_offer() else return false
  predicted = best_fit(record).next_offer(record)
  look = if record.is_empty() or offer == predicted {
    ""
  } else if offer < predicted {
    ", looks put out,"
  } else {
    ", looks delighted,"
  }

  drink = if offer == 0 { "licks a dry lid" } else { "laps up {drops(offer)}" }
  (reply, exit) = if @peek().contains("A dropping!") {
    (Reply.pay, "{shrew.paying}. A dropping! +6 mm")
  } else {
    (Reply.dash, "{shrew.dashing}. No dropping.")
  }

  @read(["    {shrew.title} {drink}{look} and {exit}"])
  @enter(shrew, 0, Visit { offer, reply })
  true
}

fn Spectator.accepted_offer(edit self) -> Offer? {
  nectar = @accounts[0].nectar
  choices = ["only 0", "0-1", "0-2", "0-3"][min(nectar, 3)]
  loop {
    @read(["    You have {drops(nectar)}. Your offer? ({choices})"])
    offer = try @untyped.pop()
    if offer <= nectar { return offer }
    @read(["    You don't have that much nectar."])
  }
}

fn Spectator.enter(edit self, shrew: Regular, plant: Int, visit: Visit) {
  edit account = @accounts[plant]
  expect visit.offer <= account.nectar
  @sightings.push(Sighting { shrew, plant, visit })
  account.nectar -= visit.offer
  if visit.reply == :pay { account.growth += 6 }
}

fn drops(count: Int) -> Text {
  if count == 1 { "1 drop" } else { "{count} drops" }
}

fn shorthand(visits: [Visit]) -> Text {
  visits.map(visit => "{visit.offer}{if visit.reply == :pay { "+" } else { "-" }}").join(" ")
}
