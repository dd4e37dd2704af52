// Puts a habit into words, and draws its machine.
import ./habit { Habit, Pattern }

pub table label(pattern: Pattern) -> Str {
  :steady(0)           => "a miser"
  :steady(_)           => "a pushover"
  :tit_for_tat(..)     => "firm but fair"
  :sulky(..)           => "a sulker"
  :grudging(..)        => "unforgiving"
  :wary(..)            => "wary"
  :won_over(..)        => "easily won over"
  :pleading(..)        => "desperate"
  :luring(..)          => "all bait"
  :alternating(..)     => "a metronome"
  :patient(..)         => "patient"
  :slow_to_forgive(..) => "slow to forgive"
  :two_strikes(..)     => "a scorekeeper"
  :saintly(..)         => "nearly a saint"
  :judging(..)         => "quick to judge"
  :ladder(..)          => "a haggler"
}

pub fn description(pattern: Pattern) -> Text {
  match pattern {
    :steady(offer) => "always {offer}, paid or not"
    :tit_for_tat(high, low) => "{high}, but {low} after each dash"
    :sulky(high, low) => "{high}, but {low} once after a dash, and then all is forgotten"
    :grudging(high, low) => "{high} until the first dash, and then {low} for good"
    :wary(high, low) => "{low}, but {high} after each payment"
    :won_over(high, low) => "{low} until the first payment, and then {high} for good"
    :pleading(high, low) => "{low}, but {high} after each dash"
    :luring(high, low) => "{high} to a stranger, and {low} ever after"
    :alternating(first, second) => "{first} and {second} by turns, paid or not"
    :patient(high, low) => "{high}, but {low} after two dashes in a row"
    :slow_to_forgive(high, low) => "{high}, but {low} after a dash, until paid twice in a row"
    :two_strikes(high, low) => "{high} until the second dash, and then {low} for good"
    :saintly(high, low) => "{high}, but {low} after three dashes in a row"
    :judging(high, middle, low) => "{middle} at first, {high} after a payment, {low} after a dash"
    :ladder(high, middle, low) =>
      "{middle} at first, up toward {high} if paid, down toward {low} if not"
  }
}

// The nickname and then the sentence, as in "a miser: always 0, paid or not".
pub fn caption(pattern: Pattern) -> Text { "{label(pattern)}: {description(pattern)}" }

// A line for each state. The first is where a stranger starts.
pub fn diagram(habit: Habit) -> List<Text> {
  List.filled_by(habit.states.size, at => {
    state = habit.states[at]
    "[{letter(at)}] offer {state.offer}   paid -> {letter(state.if_paid)}   dashed -> {letter(state.if_dashed)}"
  })
}

fn letter(state: Size) -> Char {
  require state < 26

  Char('A' + u8(state))
}
