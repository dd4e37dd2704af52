// The little state machines that shrews fit to a plant, and that the neighboring plants follow.

pub const max_offer = 3

// The drops of nectar that a plant gives to one visitor.
pub type Offer = Int where 0 <= it <= max_offer
pub type Reply = pay | dash
pub data Visit { offer: Offer, reply: Reply }

// The ways of treating a visitor that a shrew can imagine. `states_of` gives each its meaning.
pub type Pattern =
  | steady(Offer)
  | tit_for_tat(high: Offer, low: Offer)
  | sulky(high: Offer, low: Offer)
  | grudging(high: Offer, low: Offer)
  | wary(high: Offer, low: Offer)
  | won_over(high: Offer, low: Offer)
  | pleading(high: Offer, low: Offer)
  | luring(high: Offer, low: Offer)
  | alternating(first: Offer, second: Offer)
  | patient(high: Offer, low: Offer)
  | slow_to_forgive(high: Offer, low: Offer)
  | two_strikes(high: Offer, low: Offer)
  | saintly(high: Offer, low: Offer)
  | judging(high: Offer, middle: Offer, low: Offer)
  | ladder(high: Offer, middle: Offer, low: Offer)

// What a plant offers in one state, and the number of the state that each reply leads to.
pub data State { offer: Offer, if_paid: Size, if_dashed: Size }

// A plant starts in state 0 with each visitor.
pub type Habit { pub readonly pattern: Pattern, pub readonly states: List<State> }
  where states.size > 0,
    every state in states {
      state.if_paid < states.size and state.if_dashed < states.size
    }
  claim @states == states_of(@pattern)  // So words for the pattern are words for the machine.

fn state(offer: Offer, if_paid: Size, if_dashed: Size) -> State {
  State { offer, if_paid, if_dashed }
}

fn states_of(pattern: Pattern) -> List<State> {
  match pattern {
    :steady(offer) => [state(offer, 0, 0)]
    :tit_for_tat(high, low) => [state(high, 0, 1), state(low, 0, 1)]
    :sulky(high, low) => [state(high, 0, 1), state(low, 0, 0)]
    :grudging(high, low) => [state(high, 0, 1), state(low, 1, 1)]
    :wary(high, low) => [state(low, 1, 0), state(high, 1, 0)]
    :won_over(high, low) => [state(low, 1, 0), state(high, 1, 1)]
    :pleading(high, low) => [state(low, 0, 1), state(high, 0, 1)]
    :luring(high, low) => [state(high, 1, 1), state(low, 1, 1)]
    :alternating(first, second) => [state(first, 1, 1), state(second, 0, 0)]
    :patient(high, low) => [state(high, 0, 1), state(high, 0, 2), state(low, 0, 2)]
    :slow_to_forgive(high, low) => [state(high, 0, 1), state(low, 2, 1), state(low, 0, 1)]
    :two_strikes(high, low) => [state(high, 0, 1), state(high, 1, 2), state(low, 2, 2)]
    :saintly(high, low) => [
      state(high, 0, 1),
      state(high, 0, 2),
      state(high, 0, 3),
      state(low, 0, 3),
    ]
    :judging(high, middle, low) => [state(middle, 1, 2), state(high, 1, 2), state(low, 1, 2)]
    :ladder(high, middle, low) => [state(middle, 1, 2), state(high, 1, 0), state(low, 0, 2)]
  }
}

pub fn Habit.new(pattern: Pattern) -> Habit { Habit { pattern, states: states_of(pattern) } }

pub fn State.next(self, reply: Reply) -> Size {
  match reply {
    :pay => @if_paid
    :dash => @if_dashed
  }
}

// The state that a plant with this habit is in after these visits by one shrew. Only the replies
// steer it, so an offer that it mispredicted doesn't throw it off.
pub spec fn state_reached(habit: Habit, visits: [Visit]) -> Size {
  claim result < habit.states.size

  last = visits.last() else return 0
  before = habit.states[state_reached(habit, visits[..visits.size - 1])]
  if last.reply == :pay { before.if_paid } else { before.if_dashed }
}

pub fn Habit.state_after(self, visits: [Visit]) -> Size {
  claim result == state_reached(self, visits)

  var current: Size = 0
  for visit in visits { current = @states[current].next(visit.reply) }

  current
}

pub spec fn offer_after(habit: Habit, visits: [Visit]) -> Offer {
  habit.states[state_reached(habit, visits)].offer
}

pub fn Habit.next_offer(self, visits: [Visit]) -> Offer {
  claim result == offer_after(self, visits)

  @states[@state_after(visits)].offer
}

// Every model that a shrew considers. Of two that fit equally well and have as many states, it
// adopts the earlier. The stingiest comes first, or a shrew would count on free nectar from every
// plant that it hasn't met, and never pay at a first meeting.
pub const candidates: List<Habit> = all_patterns().map(pattern => Habit(pattern))

fn all_patterns() -> List<Pattern> {
  var patterns = List<Pattern>()
  for high in 0..=max_offer {
    patterns.push(:steady(high))
    for low in 0..high {
      patterns.append([
        :tit_for_tat(high, low),
        :sulky(high, low),
        :grudging(high, low),
        :wary(high, low),
        :won_over(high, low),
        :pleading(high, low),
        :luring(high, low),
        :alternating(high, low),
        :alternating(low, high),
        :patient(high, low),
        :slow_to_forgive(high, low),
        :two_strikes(high, low),
        :saintly(high, low),
      ])
      for middle in low + 1..high {
        patterns.append([:judging(high, middle, low), :ladder(high, middle, low)])
      }
    }
  }

  patterns
}
