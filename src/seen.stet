// What the player has seen of the shrews' minds, and the rule of one mind a day. It's all kept out
// of the season, which looking never changes.
import ./plant { season_days }
import ./season { Season, Trip, player, shrew_count }
import ./shrew { Character }
import ./study
import ./theory_list { Glimpses, entry_is_honest, is_from_past_of, is_honest }

// It's unique so that nobody can look through a copy, and leave no trace in the original.
pub unique type Seen {
  pub readonly subjects: [Character?; season_days + 1],  // the shrew that was studied, by day
  pub readonly glimpses: Glimpses,
  pub readonly has_seen_plans: Bool,  // at the visit that's under way
}
  // There's a glimpse of a shrew just if it has been studied, on any day.
  claim every id in 0..shrew_count {
    (@glimpses[id] is not none) == @subjects.has(Character.all[id])
  }
  // Once a shrew is a day's, it stays so, and nothing but a study uses up a day's.
  claim every method {
    every day, subject in old @subjects {
      if subject is not none { @subjects[day] == subject }
    }
  }
  claim every pub method {
    if @subjects != old @subjects { study.beliefs called }
  }
  // The player learns nothing that wasn't shown in a study, a list or the visitor's plans.
  claim every pub method {
    @glimpses == old @glimpses
      or study.beliefs called
      or theory_list.lines called
      or old @has_seen_plans
  }

pub fn Seen.new() -> Seen {
  claim every subject in result.subjects { subject is none }
  claim every glimpse in result.glimpses { glimpse is none }
  claim not result.has_seen_plans

  Seen { subjects: [none; season_days + 1], glimpses: [none; shrew_count], has_seen_plans: false }
}

// The rule of one mind a day: the shrew that stands in the way of studying this one, if any does.
pub fn Seen.other_subject_today(self, season: Season, subject: Character) -> Character? {
  if @subjects[season.day] == subject { none } else { @subjects[season.day] }
}

// This is the only code that picks the day's shrew, or takes a glimpse.
fn Seen.look_into(edit self, season: Season, subject: Character) {
  proved require @other_subject_today(season, subject) is none

  @subjects[season.day] = subject
  @glimpses[Int(subject)] = season.shrews[Int(subject)]
}

fn Seen.look_again(edit self, season: Season) {
  claim @subjects == old @subjects and @has_seen_plans == old @has_seen_plans
  claim has_only_todays_news(self, old @glimpses, season)

  if @subjects[season.day] is some(subject) { @look_into(season, subject) }
}

// The day's shrew, if there is one, is glimpsed as it is now, and nothing is new of any other.
spec fn has_only_todays_news(seen: Seen, earlier: Glimpses, season: Season) -> Bool {
  every id in 0..shrew_count {
    if seen.subjects[season.day] is some(subject) and Int(subject) == id {
      seen.glimpses[id] == season.shrews[id]
    } else {
      seen.glimpses[id] == earlier[id]
    }
  }
}

// Each glimpse is of its shrew as it is now, or as it was some visits ago.
spec fn are_glimpses_true(seen: Seen, season: Season) -> Bool {
  every id in 0..shrew_count {
    if seen.glimpses[id] is some(glimpse) { is_from_past_of(glimpse, season.shrews[id]) }
  }
}

// What each visit expects to find, and leaves for the next.
pub spec fn is_between_visits(seen: Seen, season: Season) -> Bool {
  are_glimpses_true(seen, season) and not seen.has_seen_plans
}

// Returns the lines of a study, which has the plans if it's of the shrew that's on this trip.
pub fn Seen.study(edit self, season: Season, trip: Trip, subject: Character) -> List<Text> {
  proved require @other_subject_today(season, subject) is none

  claim @subjects[..] == (old @subjects).with_item_at(season.day, subject)
  claim has_only_todays_news(self, old @glimpses, season)

  // It's of the shrew that was asked for, as it is now, and only the visitor has plans to show.
  claim study.beliefs called
  claim before study.beliefs(shrew) { shrew == season.shrews[Int(subject)] }
  claim before study.plans(current, shown_trip) {
    identical(current, season) and shown_trip == trip
  }

  claim (study.plans called) == (Int(subject) == trip.shrew)
  claim @has_seen_plans == (old @has_seen_plans or study.plans called)

  @look_into(season, subject)
  var lines = study.beliefs(season.shrews[Int(subject)])
  if Int(subject) == trip.shrew {
    lines.append(study.plans(season, trip))
    @has_seen_plans = true
  }

  lines
}

// Returns the lines of the list of theories.
pub fn Seen.list(edit self, season: Season) -> List<Text> {
  proved require are_glimpses_true(self, season)

  claim @subjects == old @subjects and @has_seen_plans == old @has_seen_plans
  claim has_only_todays_news(self, old @glimpses, season)

  // It's of those glimpses, and counts each visit whose offer was poured, but not one that waits.
  claim theory_list.lines called
  claim every theory_list.lines(listed, visit_counts) returned lines {
    result == lines
      and listed == @glimpses
      and every id, shrew in season.shrews { visit_counts[id] == shrew.record(player).size }
  }

  // Whatever was glimpsed, no old theory is passed off as one that its shrew holds now.
  claim every id, shrew in season.shrews {
    is_honest(theory_list.entry(shrew.character, @glimpses[id], shrew.record(player).size), shrew)
  } by {
    // Each glimpse is of its shrew's own past, so the counts alone say how old it is.
    entry_is_honest(@glimpses[id], shrew)
  }

  @look_again(season)
  visit_counts = season.shrews.map(shrew => Size(shrew.record(player).size))
  theory_list.lines(@glimpses, visit_counts)
}

// The offer has been poured. If the plans were seen, they showed the theory that it has led to.
pub fn Seen.end_visit(edit self, season: Season) {
  claim @subjects == old @subjects and not @has_seen_plans
  claim if old @has_seen_plans {
    has_only_todays_news(self, old @glimpses, season)
  } else {
    @glimpses == old @glimpses
  }

  if @has_seen_plans { @look_again(season) }
  @has_seen_plans = false
}
