// What "the best move" means, for the claims about plans and shrews. None of this is built, and it
// shares no code with the planner that it judges.
import ./habit { Reply }
import ./plan { Belief }

pub spec fn present_states(beliefs: [Belief]) -> [Size] { beliefs.map(belief => belief.state) }

// What one visit is worth when the plants are in these states: two for each drop, less the cost.
pub spec fn visit_gain(
  beliefs: [Belief],
  cost: Int,
  states: [Size],
  plant: Int,
  reply: Reply,
) -> Int {
  belief = beliefs.get(plant) else return 0
  state = belief.habit.states.get(states.get(plant) else 0) else return 0
  2 * state.offer - if reply == :pay { cost } else { 0 }
}

// A reply moves only the plant that gets it.
pub spec fn states_after(beliefs: [Belief], states: [Size], plant: Int, reply: Reply) -> [Size] {
  claim result.size == states.size

  belief = beliefs.get(plant) else return states
  number = states.get(plant) else return states
  state = belief.habit.states.get(number) else return states
  states.with_item_at(plant, if reply == :pay { state.if_paid } else { state.if_dashed })
}

// A full search, with no cache, of the runs of `visits` visits that start at one of the first
// `plants` plants.
pub spec fn full_search(
  beliefs: [Belief],
  cost: Int,
  states: [Size],
  visits: Int,
  plants: Int,
) -> Int {
  decreases (visits, plants)
  claim result >= 0

  if visits <= 0 or plants <= 0 { return 0 }
  plant = plants - 1
  paid = states_after(beliefs, states, plant, :pay)
  cheated = states_after(beliefs, states, plant, :dash)
  paying = visit_gain(beliefs, cost, states, plant, :pay)
    + full_search(beliefs, cost, paid, visits - 1, states.size)
  dashing = visit_gain(beliefs, cost, states, plant, :dash)
    + full_search(beliefs, cost, cheated, visits - 1, states.size)
  max(full_search(beliefs, cost, states, visits, plants - 1), max(paying, dashing))
}

// The same, for the runs that start with this reply at this plant.
pub spec fn search_after(
  beliefs: [Belief],
  cost: Int,
  states: [Size],
  plant: Int,
  reply: Reply,
  visits: Int,
) -> Int {
  visit_gain(beliefs, cost, states, plant, reply) + full_search(
    beliefs,
    cost,
    states_after(beliefs, states, plant, reply),
    visits - 1,
    states.size,
  )
}

// The most that any run of `visits` visits gains from now on, if it starts with this one.
pub spec fn most_gained(
  beliefs: [Belief],
  cost: Int,
  plant: Int,
  reply: Reply,
  visits: Int,
) -> Int {
  search_after(beliefs, cost, present_states(beliefs), plant, reply, visits)
}

pub spec fn is_worth_paying(beliefs: [Belief], cost: Int, plant: Int, visits: Int) -> Bool {
  most_gained(beliefs, cost, plant, :pay, visits) > most_gained(beliefs, cost, plant, :dash, visits)
}

pub spec fn plant_worth(beliefs: [Belief], cost: Int, plant: Int, visits: Int) -> Int {
  max(
    most_gained(beliefs, cost, plant, :pay, visits),
    most_gained(beliefs, cost, plant, :dash, visits),
  )
}

pub spec fn is_best_start(beliefs: [Belief], cost: Int, plant: Int, visits: Int) -> Bool {
  every other in 0..beliefs.size {
    plant_worth(beliefs, cost, other, visits) <= plant_worth(beliefs, cost, plant, visits)
  }
}
