// A shrew: what it remembers, where it goes, and whether it pays. Its decisions are given nothing
// but its own diary, the time that's left and chance.
import random { Rng }
import ./habit { Habit, Offer, Reply, Visit, candidates, offer_after, state_reached }
import ./plan { Belief, Planner }
import ./search { is_best_start, is_worth_paying }
import ./theory { best_fit, is_best_fit, is_plausible, last_reply_is_ignored, plausible, theory_of }

pub const plant_count = 3
pub type PlantId = Int where 0 <= it < plant_count

// A shrew makes one visit a day. This counts today's.
pub type DaysLeft = Size where it >= 1

// cost:      what it costs to sit on a pitcher under the eagles, in half drops
// foresight: how many visits it plans
// doubt:     how many more mispredictions than its theory a model may have, and still get a test
// nerve:     the percent chance that it takes an opening to test a plant by dashing
// hope:      the same, for a test by paying
// absence:   how many days it stays away from a plant before it wonders if that has changed
pub table Character | title: Str | cost: Size | foresight: Size | doubt: Size | nerve: Int
    | hope: Int | absence: Int {
  pip   | "Pip"   | 1 | 3 | 1 | 35 | 40 | 4
  tansy | "Tansy" | 1 | 8 | 2 | 30 | 50 | 6
  burr  | "Burr"  | 3 | 6 | 0 | 20 | 50 | 6
  moss  | "Moss"  | 1 | 6 | 1 | 10 | 80 | 7
}

// A test is a reply that goes against the shrew's own theory, to see if another one is right.
pub data Entry { plant: PlantId, visit: Visit, is_test: Bool }

// What a shrew makes of an offer: the theory that it then holds, and its reply if it isn't testing.
pub data Intent { theory: Habit, reply: Reply }

pub type Shrew { pub readonly character: Character, pub readonly diary: List<Entry> = [] }

pub fn Shrew.new(character: Character) -> Shrew { Shrew { character } }

pub spec fn record_of(diary: [Entry], plant: Int) -> [Visit] {
  diary.filter(entry => entry.plant == plant).map(entry => entry.visit)
}

pub fn Shrew.record(self, plant: PlantId) -> List<Visit> {
  claim result == record_of(@diary, plant)
  claim if @diary.is_empty() { result.is_empty() }

  @diary.filter(entry => entry.plant == plant).map(entry => entry.visit)
}

pub fn Shrew.theory(self, plant: PlantId) -> Habit {
  claim is_best_fit(result, @record(plant))
  claim result == theory_of(record_of(@diary, plant))

  best_fit(@record(plant))
}

pub spec fn belief_of(habit: Habit, record: [Visit]) -> Belief {
  claim result.habit == habit

  Belief { habit, state: state_reached(habit, record) }
}

// Its theory of each plant, in the state that its own replies have left that plant in.
pub spec fn beliefs_of(diary: [Entry]) -> [Belief] {
  claim result.size == plant_count

  range_list(0, plant_count).map(plant => {
    belief_of(theory_of(record_of(diary, plant)), record_of(diary, plant))
  })
}

pub spec fn is_overdue(shrew: Shrew, plant: Int) -> Bool {
  every day in max(shrew.diary.size - shrew.character.absence, 0)..shrew.diary.size {
    shrew.diary[day].plant != plant
  }
}

// It goes to a plant that's overdue if there's one, and else to where a best run of visits starts.
pub spec fn is_right_plant(shrew: Shrew, days_left: Int, plant: Int) -> Bool {
  if any other in 0..plant_count { is_overdue(shrew, other) } { return is_overdue(shrew, plant) }

  visits = min(shrew.character.foresight, days_left)
  is_best_start(beliefs_of(shrew.diary), shrew.character.cost, plant, visits)
}

// Whether paying beats dashing, if this plant has this habit and the other theories hold.
pub spec fn would_pay(shrew: Shrew, days_left: Int, plant: PlantId, habit: Habit) -> Bool {
  belief = belief_of(habit, record_of(shrew.diary, plant))
  visits = min(shrew.character.foresight, days_left)
  is_worth_paying(
    beliefs_of(shrew.diary).with_item_at(plant, belief),
    shrew.character.cost,
    plant,
    visits,
  )
}

// It makes the best reply for its theory, which takes in the offer at hand. A test is the other
// reply, and that has to be the best one for some candidate that fits nearly as well.
pub spec fn is_right_reply(shrew: Shrew, days_left: Int, entry: Entry) -> Bool {
  record = record_of(shrew.diary, entry.plant) + [entry.visit]
  pays = entry.visit.reply == :pay
  follows_theory = pays == would_pay(shrew, days_left, entry.plant, theory_of(record))
  if not entry.is_test { return follows_theory }

  not follows_theory and any rival in candidates {
    is_plausible(rival, record, shrew.character.doubt)
      and pays == would_pay(shrew, days_left, entry.plant, rival)
  }
}

// After this visit the shrew holds the intended theory, and only a test went against the reply.
pub spec fn is_as_intended(intent: Intent, shrew: Shrew, entry: Entry) -> Bool {
  theory_of(record_of(shrew.diary, entry.plant)) == intent.theory
    and entry.is_test == (entry.visit.reply != intent.reply)
}

// No shrew risks the eagles when there's no visit left to repay it, even as a test.
pub proof fn nobody_pays_on_the_last_day(shrew: Shrew, entry: Entry) {
  require is_right_reply(shrew, 1, entry)
  claim entry.visit.reply == :dash

  // With one visit left, no model makes paying worthwhile, so none can justify a test either.
  prove every rival in candidates { not would_pay(shrew, 1, entry.plant, rival) }
}

// A plant that the shrew has never seen, or not for a while, comes before its plan.
pub fn Shrew.choose_plant(self, days_left: DaysLeft, edit rng: Rng) -> PlantId {
  claim is_right_plant(self, days_left, result)

  var choices = List<PlantId>()
  for plant in 0..plant_count {
    if @is_curious_about(plant) { choices.push(plant) }
  }

  if choices.is_empty() {
    var planner = Planner(@beliefs(), @character.cost)
    choices = planner.best_plants(@horizon(days_left)).map(plant => PlantId(plant))
  }

  rng.choice(choices) else never
}

pub fn Shrew.intent(self, plant: PlantId, offer: Offer, days_left: DaysLeft) -> Intent {
  claim result.theory == theory_of(record_of(@diary, plant) + [Visit { offer, reply: :dash }])
  claim (result.reply == :pay) == would_pay(self, days_left, plant, result.theory)

  adopted = best_fit(@record_with(plant, offer))
  Intent { reply: @reply_believing(adopted, plant, days_left), theory: adopted }
}

// Takes the offer, decides whether to pay for it, and remembers the visit.
pub fn Shrew.drink(
  edit self,
  plant: PlantId,
  offer: Offer,
  days_left: DaysLeft,
  edit rng: Rng,
) -> Entry {
  claim result.plant == plant and result.visit.offer == offer
  claim @diary == old @diary + [result] and @character == old @character

  // The visit goes on this plant's record, and on no other's.
  claim every id in 0..plant_count {
    @record(id)
      == if id == plant { (old self).record(id) + [result.visit] } else { (old self).record(id) }
  }

  claim is_right_reply(old self, days_left, result)
  claim is_as_intended((old self).intent(plant, offer, days_left), self, result)

  seen = @record_with(plant, offer)
  planned = @intent(plant, offer, days_left).reply

  urge = match planned {
    :pay => @character.nerve
    :dash => @character.hope
  }

  is_test = rng.below(100) < urge
    and plausible(seen, @character.doubt)
      .any(rival => @reply_believing(rival, plant, days_left) != planned)

  reply = if is_test { opposite(planned) } else { planned }
  entry = Entry { plant, visit: Visit { offer, reply }, is_test }

  // The models were fitted with a dash in place of the real reply, and they fit that just as well.
  spec record = record_of(@diary, plant) + [entry.visit]
  prove is_right_reply(self, days_left, entry) by {
    last_reply_is_ignored(record_of(@diary, plant), entry.visit, Visit { offer, reply: :dash })
    prove theory_of(record) == theory_of(seen)
    prove every rival in candidates {
      is_plausible(rival, record, @character.doubt) == is_plausible(rival, seen, @character.doubt)
    }

    prove if is_test {
      any rival in candidates {
        is_plausible(rival, seen, @character.doubt)
          and would_pay(self, days_left, plant, rival) == (reply == :pay)
      }
    }
  }

  @diary.push(entry)
  entry
}

// The visit has the offer that the habit predicts, and the best reply if there's no other plant.
pub spec fn is_scheming(
  character: Character,
  habit: Habit,
  earlier: [Visit],
  visit: Visit,
) -> Bool {
  visit.offer == offer_after(habit, earlier)
    and (visit.reply == :pay)
      == is_worth_paying([belief_of(habit, earlier)], character.cost, 0, character.foresight)
}

// The next visits that the shrew would expect, if this were the only plant and time never ran out.
pub fn Shrew.scheme(self, plant: PlantId, length: Size) -> List<Visit> {
  claim result.size == length
  claim every at in 0..length {
    is_scheming(@character, @theory(plant), @record(plant) + result[..at], result[at])
  }

  var belief = @belief(plant, @theory(plant)), visits = List<Visit>()
  for _ in 0..length {
    invariant belief
      == belief_of(theory_of(record_of(@diary, plant)), record_of(@diary, plant) + visits)
    invariant every at in 0..visits.size {
      is_scheming(@character, belief.habit, record_of(@diary, plant) + visits[..at], visits[at])
    }

    var planner = Planner([copy belief], @character.cost)
    reply = planner.best_reply(0, @character.foresight)
    visits.push(Visit { offer: belief.offer(), reply })
    belief.state = belief.habit.states[belief.state].next(reply)
  }

  visits
}

// A reply has no bearing on how well a model predicted the offer before it, so any will do here.
fn Shrew.record_with(self, plant: PlantId, offer: Offer) -> List<Visit> {
  @record(plant) + [Visit { offer, reply: :dash }]
}

fn Shrew.is_curious_about(self, plant: PlantId) -> Bool {
  claim result == is_overdue(self, plant)

  not @diary.last_items(@character.absence).any(entry => entry.plant == plant)
}

fn Shrew.horizon(self, days_left: DaysLeft) -> Size { min(@character.foresight, days_left) }

fn Shrew.belief(self, plant: PlantId, take habit: Habit) -> Belief {
  claim result == belief_of(habit, record_of(@diary, plant))

  state = habit.state_after(@record(plant))
  Belief { habit, state }
}

fn Shrew.beliefs(self) -> List<Belief> {
  claim result == beliefs_of(@diary)

  List.filled_by(plant_count, plant => @belief(plant, @theory(plant)))
}

// The best reply at a plant if it has this habit, and the shrew's theories of the others hold.
fn Shrew.reply_believing(self, habit: Habit, plant: PlantId, days_left: DaysLeft) -> Reply {
  claim (result == :pay) == would_pay(self, days_left, plant, habit)

  var beliefs = @beliefs()
  beliefs[plant] = @belief(plant, habit)
  var planner = Planner(beliefs, @character.cost)
  planner.best_reply(plant, @horizon(days_left))
}

fn opposite(reply: Reply) -> Reply {
  if reply == :pay { :dash } else { :pay }
}
