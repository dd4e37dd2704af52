// Works out the run of visits that gets a shrew the most, if its theories of the plants are right.
// A plan may move between plants, so a shrew can cheat one and then feed at another.
import ./habit { Habit, Offer, Reply }
import ./search {
  full_search, is_best_start, is_worth_paying, most_gained, plant_worth, search_after,
}

// Gains are counted in half drops, so that paying can cost less than a drop.
pub const gain_per_drop = 2

// What a shrew takes a plant to be: its habit, and the state that it's in now.
pub data Belief { habit: Habit, state: Size } where state < habit.states.size

pub fn Belief.offer(self) -> Offer { @habit.states[@state].offer }

pub type Planner {
  pub readonly beliefs: List<Belief>,
  pub readonly paying_cost: Size,
  // The most that's to be had from the states of all the plants, in a number of visits.
  solved: Map<(List<Size>, Size), Int> = Map(),
}
  claim every key, gain in @solved {
    gain == full_search(@beliefs, @paying_cost, key.0, key.1, key.0.size)
  }

pub fn Planner.new(beliefs: [Belief], paying_cost: Size) -> Planner {
  Planner { beliefs: copy beliefs, paying_cost }
}

// The most that the shrew can gain in `visits` visits, if the first is to `plant` with this reply.
pub fn Planner.gain(edit self, plant: Size, reply: Reply, visits: Size) -> Int {
  require visits >= 1, plant < @beliefs.size
  claim result == most_gained(@beliefs, @paying_cost, plant, reply, visits)
  claim @beliefs == old @beliefs and @paying_cost == old @paying_cost

  @gain_from(@beliefs.map(belief => belief.state), plant, reply, visits)
}

// A shrew only pays if it gains by that.
pub fn Planner.best_reply(edit self, plant: Size, visits: Size) -> Reply {
  require visits >= 1, plant < @beliefs.size
  claim (result == :pay) == is_worth_paying(@beliefs, @paying_cost, plant, visits)
  claim @beliefs == old @beliefs and @paying_cost == old @paying_cost

  if @gain(plant, :pay, visits) > @gain(plant, :dash, visits) { :pay } else { :dash }
}

// The plants at which a best plan can start.
pub fn Planner.best_plants(edit self, visits: Size) -> List<Size> {
  require visits >= 1
  claim every plant in result { plant < @beliefs.size }
  claim every plant in 0..@beliefs.size {
    result.has(plant) == is_best_start(@beliefs, @paying_cost, plant, visits)
  }

  claim @beliefs == old @beliefs and @paying_cost == old @paying_cost

  gains = List.filled_by(@beliefs.size, plant => @gain(plant, @best_reply(plant, visits), visits))
  prove every plant in 0..gains.size {
    gains[plant] == plant_worth(@beliefs, @paying_cost, plant, visits)
  }

  var best = List<Size>()
  for plant, gain in gains {
    invariant every chosen in best { chosen < plant }
    invariant every earlier in 0..plant { best.has(earlier) == (gains[earlier] == gains.max()) }

    if gain == gains.max() { best.push(plant) }
  }

  best
}

// There's a number for each plant, and it's one of that plant's states.
spec fn are_states_of(beliefs: [Belief], states: [Size]) -> Bool {
  states.size == beliefs.size
    and every plant in 0..states.size { states[plant] < beliefs[plant].habit.states.size }
}

fn Planner.gain_from(edit self, states: [Size], plant: Size, reply: Reply, visits: Size) -> Int {
  proved require are_states_of(@beliefs, states) and plant < states.size and visits >= 1
  claim result == search_after(@beliefs, @paying_cost, states, plant, reply, visits)
  claim @beliefs == old @beliefs and @paying_cost == old @paying_cost

  state = @beliefs[plant].habit.states[states[plant]]
  var next_states = copy states
  next_states[plant] = state.next(reply)

  cost = if reply == :pay { @paying_cost } else { 0 }
  state.offer * gain_per_drop - cost + @best_gain_from(next_states, visits - 1)
}

fn Planner.best_gain_from(edit self, states: [Size], visits: Size) -> Int {
  proved require are_states_of(@beliefs, states)
  claim result == full_search(@beliefs, @paying_cost, states, visits, states.size)
  claim @beliefs == old @beliefs and @paying_cost == old @paying_cost

  if visits == 0 { return 0 }
  key = (copy states, visits)
  if @solved.get(key) is some(gain) { return gain }

  var best = 0  // Dashing costs nothing, so the best plan never loses.
  for plant in 0..states.size {
    // The loop takes the plants in the same order as the full search.
    invariant best == full_search(@beliefs, @paying_cost, states, visits, plant)

    for reply in Reply.all { best = max(best, @gain_from(states, plant, reply, visits)) }
  }

  @solved[key] = best
  best
}
