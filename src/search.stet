// What "the best move" means, for the claims about plans and shrews. None of this is built, and it
// shares no code with the planner that it judges.
import ./habit { Reply }
import ./plan { Belief }

pub spec fn present_states(beliefs: [Belief]) -> [Size] { beliefs.map(belief => belief.state) }

// What one visit is worth when the plants are in these states: two for each drop, less the cost.
pub spec fn visit_gain(
  beliefs: [Belief],
  cost: Int,
  states: [Size],
  plant: Int,
  reply: Reply,
) -> Int {
  belief = beliefs.get(plant) else return 0
  state = belief.habit.states.get(states.get(plant) else 0) else return 0
  2 * state.offer - if reply == :pay { cost } else { 0 }
}

// A reply moves only the plant that gets it.
pub spec fn states_after(beliefs: [Belief], states: [Size], plant: Int, reply: Reply) -> [Size] {
  claim result.size == states.size

  belief = beliefs.get(plant) else return states
  number = states.get(plant) else return states
  state = belief.habit.states.get(number) else return states
  states.with_item_at(plant, if reply == :pay { state.if_paid } else { state.if_dashed })
}

// A full search, with no cache, of the runs of `visits` visits that start at one of the first
// `plants` plants.
pub spec fn full_search(
  beliefs: [Belief],
  cost: Int,
  states: [Size],
  visits: Int,
  plants: Int,
) -> Int {
  decreases (visits, plants)
  claim result >= 0
  claim if cost >= 0 and visits >= 0 { result <= 6 * visits }

  if visits <= 0 or plants <= 0 { return 0 }
  plant = plants - 1
  paid = states_after(beliefs, states, plant, :pay)
  cheated = states_after(beliefs, states, plant, :dash)
  paying = visit_gain(beliefs, cost, states, plant, :pay)
    + full_search(beliefs, cost, paid, visits - 1, states.size)
  dashing = visit_gain(beliefs, cost, states, plant, :dash)
    + full_search(beliefs, cost, cheated, visits - 1, states.size)
  max(full_search(beliefs, cost, states, visits, plants - 1), max(paying, dashing))
}

// The same, for the runs that start with this reply at this plant.
pub spec fn search_after(
  beliefs: [Belief],
  cost: Int,
  states: [Size],
  plant: Int,
  reply: Reply,
  visits: Int,
) -> Int {
  visit_gain(beliefs, cost, states, plant, reply) + full_search(
    beliefs,
    cost,
    states_after(beliefs, states, plant, reply),
    visits - 1,
    states.size,
  )
}

// The most that any run of `visits` visits gains from now on, if it starts with this one.
pub spec fn most_gained(
  beliefs: [Belief],
  cost: Int,
  plant: Int,
  reply: Reply,
  visits: Int,
) -> Int {
  search_after(beliefs, cost, present_states(beliefs), plant, reply, visits)
}

pub spec fn is_worth_paying(beliefs: [Belief], cost: Int, plant: Int, visits: Int) -> Bool {
  most_gained(beliefs, cost, plant, :pay, visits) > most_gained(beliefs, cost, plant, :dash, visits)
}

pub spec fn plant_worth(beliefs: [Belief], cost: Int, plant: Int, visits: Int) -> Int {
  max(
    most_gained(beliefs, cost, plant, :pay, visits),
    most_gained(beliefs, cost, plant, :dash, visits),
  )
}

pub spec fn is_best_start(beliefs: [Belief], cost: Int, plant: Int, visits: Int) -> Bool {
  every other in 0..beliefs.size {
    plant_worth(beliefs, cost, other, visits) <= plant_worth(beliefs, cost, plant, visits)
  }
}

pub spec data Move { plant: Int, reply: Reply }

// What a shrew gains by making these visits in order.
pub spec fn run_gain(beliefs: [Belief], cost: Int, states: [Size], run: [Move]) -> Int {
  move = run.first() else return 0
  visit_gain(beliefs, cost, states, move.plant, move.reply)
    + run_gain(beliefs, cost, states_after(beliefs, states, move.plant, move.reply), run[1..])
}

pub spec fn is_run(run: [Move], visits: Int, plants: Int) -> Bool {
  run.size == visits and every move in run { 0 <= move.plant < plants }
}

// The search leaves nothing out: no run of visits gains more than it says.
pub proof fn no_run_gains_more(beliefs: [Belief], cost: Int, states: [Size], run: [Move]) {
  require is_run(run, run.size, states.size)
  claim run_gain(beliefs, cost, states, run)
    <= full_search(beliefs, cost, states, run.size, states.size)

  if run.first() is some(move) {
    no_run_gains_more(
      beliefs,
      cost,
      states_after(beliefs, states, move.plant, move.reply),
      run[1..],
    )
    tries_every_start(beliefs, cost, states, run.size, states.size, move)
  }
}

proof fn tries_every_start(
  beliefs: [Belief],
  cost: Int,
  states: [Size],
  visits: Int,
  plants: Int,
  move: Move,
) {
  require visits >= 1, 0 <= move.plant < plants
  decreases plants
  claim search_after(beliefs, cost, states, move.plant, move.reply, visits)
    <= full_search(beliefs, cost, states, visits, plants)

  if move.plant < plants - 1 {
    tries_every_start(beliefs, cost, states, visits, plants - 1, move)
  }
}

// Nor does it promise too much: this run gains just what it says.
pub spec fn best_run(
  beliefs: [Belief],
  cost: Int,
  states: [Size],
  visits: Int,
  plants: Int,
) -> [Move] {
  decreases (visits, plants)
  claim if visits >= 0 and 1 <= plants <= states.size { is_run(result, visits, states.size) }
  claim if visits >= 0 and 1 <= plants <= states.size {
    run_gain(beliefs, cost, states, result) == full_search(beliefs, cost, states, visits, plants)
  }

  if visits <= 0 or plants <= 0 { return [] }
  most = full_search(beliefs, cost, states, visits, plants)
  plant = plants - 1
  if plant > 0 and full_search(beliefs, cost, states, visits, plant) == most {
    return best_run(beliefs, cost, states, visits, plant)
  }

  reply: Reply = if search_after(beliefs, cost, states, plant, :pay, visits) == most {
    :pay
  } else {
    :dash
  }

  next = states_after(beliefs, states, plant, reply)
  [Move { plant, reply }] + best_run(beliefs, cost, next, visits - 1, states.size)
}
