// Reads a game as a careful player would, keeping its own books by the written rules, and
// expects each line to agree with those before it. It never sees the game's Season.
import ./habit { Habit, Offer, Reply, Visit, candidates }
import ./helpers { offer_in_words, replies_in }
import ./plan { Belief, Planner }
import ./portrait { description, diagram, label }
import ./shrew { Character }
import ./theory { best_fit }

const plant_names: [Str; 3] = ["You", "Rajah", "Lowii"]

pub table Regular | title: Str | sketch: Str           | paying: Str     | dashing: Str {
  pip             | "Pip"      | "young and hasty"     | "squats"        | "bolts"
  tansy           | "Tansy"    | "a born schemer"      | "deigns to sit" | "slinks off"
  burr            | "Burr"     | "terrified of eagles" | "dares to sit"  | "flees"
  moss            | "Moss"     | "old and trusting"    | "settles down"  | "ambles off"
}

data Account { nectar: Int = 0, spare: Int = 0, growth: Int = 0 }
data Sighting { shrew: Regular, plant: Int, visit: Visit, nectar_before: Int }

// A row of a study of the visitor.
data Forecast { reply: Reply, theory: Habit }

// What the player was last told of a shrew's theory, which is none if it didn't have one.
data Lesson { theory: Habit?, visits_since: Int = 0 }

type Spectator {
  unread: List<Text>,   // the next line is last
  untyped: List<Text>,  // the next line is last
  rules: List<Text>,    // as they were told at the start
  day: Int = 0,
  accounts: [Account; 3] = [Account {}; 3],
  sightings: List<Sighting> = [],
  studies: Map<Int, Regular> = Map(),  // by day
  learned: Map<Regular, Lesson> = Map(),
}

// The game that printed this was given this input.
pub fn watch(transcript: Str, input: Str) {
  lines = transcript.lines().map(line => "{line}")
  first_rule = lines.find_where(line => line.starts_with("- ")) else panic("no rules")
  start = lines.find_where(line => line.starts_with("Day ")) else panic("no first day")
  var spectator = Spectator {
    unread: lines[start - 1..].reversed(),
    untyped: input.lines().map(line => line.lower_ascii()).reversed(),
    rules: lines[first_rule..start - 1],
  }

  while spectator.day < 20 and spectator.watch_day() {}

  spectator.read(["", "THE SEASON ENDS ON DAY {spectator.day}", ""])
  for shrew in Regular.all {
    spectator.read_opinion(shrew)
    spectator.read([""])
  }

  spectator.read(["What your neighbors really offered, while their nectar lasted:"])
  for plant in [1, 2] { spectator.read_habit(plant) }

  spectator.read([""])
  spectator.read_growth()
  expect spectator.unread.is_empty()
}

fn Spectator.peek(self) -> Text { @unread.last() else panic("the game stops short") }

fn Spectator.read(edit self, expected: [Text]) {
  for line in expected { expect @unread.pop() == line }
}

fn Spectator.record(self, shrew: Regular, plant: Int) -> List<Visit> {
  @sightings.filter(seen => seen.shrew == shrew and seen.plant == plant).map(seen => seen.visit)
}

// Returns false if the player leaves.
fn Spectator.watch_day(edit self) -> Bool {
  @day += 1
  for edit account in @accounts {
    account.nectar += 5
    while account.nectar > 9 {
      account.nectar -= 1
      account.spare += 1
      account.growth += 1
    }
  }

  [you, rajah, lowii] = @accounts.map(account => account.growth)[..] else panic("three plants")
  @read(["", "Day {@day} of 20. You {you} mm, Rajah {rajah} mm, Lowii {lowii} mm."])

  for _ in 0..4 {
    line = @peek()
    shrew = Regular.all.first_where(one => line[2..].starts_with(one.title))
      else panic("not a visit: {line}")
    if not line.starts_with("* ") {
      @watch_neighbor(shrew)
    } else if not @watch_player(shrew) {
      return false
    }
  }

  today = copy @sightings.last_items(4)
  expect Regular.all.all(shrew => today.any(seen => seen.shrew == shrew))
  if today.all(seen => seen.plant != 0) { @read(["  Nobody comes to your pitcher today."]) }
  true
}

fn Spectator.watch_neighbor(edit self, shrew: Regular) {
  line = @peek()
  plant = if line.contains("Rajah") { 1 } else { 2 }
  digit = line.bytes.first_where(byte => byte.is_digit()) else panic("no offer: {line}")
  offer = Int(digit - '0')
  (reply, verb) = if line.contains("pays") { (Reply.pay, "pays") } else { (Reply.dash, "dashes") }
  @read(["  {shrew.title} gets {drops(offer)} from {plant_names[plant]}, and {verb}."])
  @enter(shrew, plant, Visit { offer, reply })
}

// Returns false if the player leaves.
fn Spectator.watch_player(edit self, shrew: Regular) -> Bool {
  record = @record(shrew, 0)
  if record.is_empty() {
    @read(["* {shrew.title}, {shrew.sketch}, finds your pitcher."])
  } else {
    @read(["* {shrew.title} is back. Record: {shorthand(record)}"])
  }

  var shown = List<Forecast>()  // by offer
  offer = @accepted_offer(shrew, edit shown) else return false
  predicted = best_fit(record).next_offer(record)
  look = if record.is_empty() or offer == predicted {
    ""
  } else if offer < predicted {
    ", looks put out,"
  } else {
    ", looks delighted,"
  }

  drink = if offer == 0 { "licks a dry lid" } else { "laps up {drops(offer)}" }
  (reply, exit) = if @peek().contains("A dropping!") {
    (Reply.pay, "{shrew.paying}. A dropping! +6 mm")
  } else {
    (Reply.dash, "{shrew.dashing}. No dropping.")
  }

  @read(["    {shrew.title} {drink}{look} and {exit}"])
  @enter(shrew, 0, Visit { offer, reply })
  if edit @learned.get(shrew) is some(lesson) { lesson.visits_since += 1 }
  if not shown.is_empty() {
    expect best_fit(@record(shrew, 0)) == shown[offer].theory
    @learned[shrew] = Lesson { theory: shown[offer].theory }
    if reply != shown[offer].reply { @read(["    {shrew.title} was testing you."]) }
  }

  true
}

fn Spectator.accepted_offer(edit self, visitor: Regular, edit shown: List<Forecast>) -> Offer? {
  nectar = @accounts[0].nectar
  choices = ["only 0", "0-1", "0-2", "0-3"][min(nectar, 3)]
  loop {
    @read(["    You have {drops(nectar)}. Your offer? ({choices})"])
    line = try @untyped.pop()
    match line.words().list() {
      ["0" | "1" | "2" | "3"] => {
        offer = Offer(line.trim()[0] - '0')
        if offer <= nectar { return offer }
        @read(["    You don't have that much nectar."])
      }
      ["study"] => if @read_study(visitor) { shown = @read_plans(visitor) }
      ["study", name] if Regular.from_name(name) is some(subject) => if @read_study(subject)
          and subject == visitor {
        shown = @read_plans(visitor)
      }
      ["notes"] => @read_notes()
      ["theories"] => @read_theories()
      ["help" | "h" | "?"] => @read(@rules)
      ["quit" | "q"] => return none
      else => @read(["    Type a number from 0 to 3, or help, or quit."])
    }
  }
}

// Returns false if the study is refused.
fn Spectator.read_study(edit self, shrew: Regular) -> Bool {
  allowed = copy @studies.get_or_insert(@day, shrew)
  if shrew != allowed {
    @read(["    You have already studied {allowed.title} today."])
    return false
  }

  @learn(shrew)
  record = @record(shrew, 0)
  if record.is_empty() {
    @read(["    {shrew.title} has no theory of you yet."])
  } else {
    pattern = best_fit(record).pattern
    words = description(pattern)
    expected = drops(offer_in_words(words, replies_in(record)))
    var wrong = 0
    for at, visit in record {
      if offer_in_words(words, replies_in(record[..at])) != visit.offer { wrong += 1 }
    }

    @read([
      "    {shrew.title} thinks you are {label(pattern).upper_ascii()}, and expects {expected}.",
      "      Theory     {words} ({wrong} wrong)",
    ])
  }

  @read(["      Neighbors  Rajah is {@impression(shrew, 1)}, and Lowii is {@impression(shrew, 2)}"])
  true
}

fn Spectator.read_plans(edit self, shrew: Regular) -> List<Forecast> {
  @read(["      Offer  Plan  New theory"])
  record = @record(shrew, 0)
  forecasts = List.filled_by(min(@accounts[0].nectar, 3) + 1, offer => @forecast(shrew, offer))
  for offer, forecast in forecasts {
    is_same = record != [] and forecast.theory.pattern == best_fit(record).pattern
    words: Text = if is_same { "the same" } else { description(forecast.theory.pattern) }
    @read(["      {offer}      {if forecast.reply == :pay { "pay " } else { "dash" }}  {words}"])
  }

  forecasts
}

fn Spectator.forecast(self, shrew: Regular, offer: Offer) -> Forecast {
  theory = best_fit(@record(shrew, 0) + [Visit { offer, reply: :pay }])
  beliefs = List.filled_by(3, plant => {
    record = @record(shrew, plant)
    habit = if plant == 0 { copy theory } else { best_fit(record) }
    Belief { state: habit.state_after(record), habit }
  })

  character = Character.from_name(shrew.name) else panic("no such shrew")
  var planner = Planner(beliefs, character.cost)
  Forecast { reply: planner.best_reply(0, min(character.foresight, 21 - @day)), theory }
}

fn Spectator.read_notes(edit self) {
  for shrew in Regular.all {
    headings = ["{shrew.title.pad_end(5)}  You  ", "       Rajah", "       Lowii"]
    for plant, heading in headings {
      record = @record(shrew, plant)
      @read(["    {heading}  {if record.is_empty() { "none" } else { shorthand(record) }}"])
    }
  }
}

fn Spectator.theory_now(self, shrew: Regular) -> Habit? {
  record = @record(shrew, 0)
  if record.is_empty() { none } else { best_fit(record) }
}

fn Spectator.learn(edit self, shrew: Regular) {
  @learned[shrew] = Lesson { theory: @theory_now(shrew) }
}

// The list has news of the day's shrew, and of no other.
fn Spectator.read_theories(edit self) {
  for shrew in Regular.all {
    if @studies.get(@day) == shrew { @learn(shrew) }
    @read_entry(shrew)
  }
}

fn Spectator.read_entry(edit self, shrew: Regular) {
  heading = "    {shrew.title.pad_end(5)}  "
  lesson = @learned.get(shrew) else {
    @read(["{heading}not studied"])
    return
  }

  words: Text = match lesson.theory {
    some(theory) => in_brief(theory)
    none if @record(shrew, 0).is_empty() => "no theory of you yet"
    none => "had no theory of you"
  }

  @read(["{heading}{words}"])
  match lesson.visits_since {
    0 => { expect lesson.theory == @theory_now(shrew) }
    1 => @read(["           (before its last visit to you)"])
    else => @read(["           (before its last {lesson.visits_since} visits to you)"])
  }
}

fn Spectator.enter(edit self, shrew: Regular, plant: Int, visit: Visit) {
  edit account = @accounts[plant]
  expect visit.offer <= account.nectar
  @sightings.push(Sighting { shrew, plant, visit, nectar_before: account.nectar })
  account.nectar -= visit.offer
  if visit.reply == :pay { account.growth += 6 }
}

fn Spectator.read_opinion(edit self, shrew: Regular) {
  record = @record(shrew, 0)
  if record.is_empty() {
    @read(["{shrew.title} never drank from you, and has no theory."])
    return
  }

  theory = best_fit(record)
  words = description(theory.pattern)
  @read([
    "{shrew.title} thinks you are {label(theory.pattern).upper_ascii()}.",
    "  Theory     {words}",
  ])
  @read(diagram(theory).map(row => "               {row}"))

  var predictions = "", wrong = 0
  for at, visit in record {
    predicted = offer_in_words(words, replies_in(record[..at]))
    predictions.add(if predicted == visit.offer { " {predicted} " } else { " {predicted}!" })
    if predicted != visit.offer { wrong += 1 }
  }

  @read(["  Record     {shorthand(record)}", "  Predicted {predictions}  ({wrong} wrong)"])

  // Play doesn't show which replies were tests, so report.tests checks this line.
  expect @unread.pop() is some(line) and line.starts_with("  Tests      ")

  character = Character.from_name(shrew.name) else panic("no such shrew")
  var imagined = copy record
  for _ in 0..6 {
    belief = Belief { habit: theory, state: theory.state_after(imagined) }
    var planner = Planner([belief], character.cost)
    reply = planner.best_reply(0, character.foresight)
    imagined.push(Visit { offer: offer_in_words(words, replies_in(imagined)), reply })
  }

  @read([
    "  Scheme     {shorthand(imagined[record.size..])}  (if it had only you)",
    "  Neighbors  Rajah is {@impression(shrew, 1)}, and Lowii is {@impression(shrew, 2)}",
  ])
}

fn Spectator.impression(self, shrew: Regular, plant: Int) -> Str {
  record = @record(shrew, plant)
  if record.is_empty() { "a stranger" } else { label(best_fit(record).pattern) }
}

// The habit that's revealed has to account for every offer that this neighbor was seen to make.
fn Spectator.read_habit(edit self, plant: Int) {
  (_, some(sentence)) = @peek().cut_text(": ") else panic("no habit")
  words = "{sentence.trim_suffix(".")}"
  habit = candidates.first_where(one => description(one.pattern) == words)
    else panic("no shrew could learn this habit: {words}")
  @read(["  {plant_names[plant]} is {label(habit.pattern)}: {words}."])

  for shrew in Regular.all {
    record = @record(shrew, plant)
    for at, seen in @sightings.filter(seen => seen.shrew == shrew and seen.plant == plant) {
      wanted = offer_in_words(words, replies_in(record[..at]))
      expect seen.visit.offer == min(wanted, seen.nectar_before)
    }
  }
}

fn Spectator.read_growth(edit self) {
  @read_row("visits drops given droppings spare drops growth")
  for plant, account in copy @accounts {
    visits = @sightings.filter(seen => seen.plant == plant).map(seen => seen.visit)
    given = visits.sum(visit => Int(visit.offer))
    droppings = visits.count(visit => visit.reply == :pay)
    name = plant_names[plant]
    @read_row("{name} {visits.size} {given} {droppings} {account.spare} {account.growth} mm")
  }

  own = @accounts[0].growth
  taller = max(@accounts[1].growth, @accounts[2].growth)
  shorter = min(@accounts[1].growth, @accounts[2].growth)
  standing = if @day < 20 {
    "The season was cut short, so there is no winner."
  } else if own > taller {
    "You are the tallest pitcher on the ridge!"
  } else if own == taller {
    "You tie for tallest on the ridge."
  } else if own >= shorter {
    "One neighbor has outgrown you."
  } else {
    "You are in the shade of both your neighbors."
  }

  @read(["", "You grew {own} mm. {standing}"])
}

// Reads a row of the table, however it's spaced.
fn Spectator.read_row(edit self, expected: Str) {
  row = @unread.pop() else panic("the table stops short")
  expect row.words().list().join(" ") == expected
}

fn in_brief(theory: Habit) -> Text { "{label(theory.pattern)}: {description(theory.pattern)}" }

fn drops(count: Int) -> Text {
  if count == 1 { "1 drop" } else { "{count} drops" }
}

fn shorthand(visits: [Visit]) -> Text {
  visits.map(visit => "{visit.offer}{if visit.reply == :pay { "+" } else { "-" }}").join(" ")
}
