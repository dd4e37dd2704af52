// Plays a season with the person at the terminal, a line at a time.
import io
import ./habit { Offer }
import ./narration
import ./plant { NotEnoughNectar }
import ./report
import ./season { Season, Trip, has_visited_today, is_day_done, player, shrew_count }
import ./shrew { Character }
import ./study { Glimpses, is_continued }

// A study with no name is of the visitor.
type Command = offer(Offer) | study(Character?) | notes | theories | help | quit

fn parse_command(line: [u8]) -> Command? {
  word = (try line.utf8()).trim().lower_ascii()
  if word.strip_prefix("study") is some(rest) and not rest.is_empty() and rest[0].is_space() {
    return :study(try Character.from_name(rest.trim()))
  }

  match word {
    "study" => :study(none)
    "notes" => :notes
    "theories" => :theories
    "help" | "h" | "?" => :help
    "quit" | "q" => :quit
    else => :offer(try Offer.of(try word.parse_digits(10)))
  }
}

// The seed and what's typed are all that a season depends on, so it has no clock and no chance.
pub fn play(seed: u64) uses Console, Stdin, files.read {
  // These two have the claims about what's poured, so no other code may serve a shrew.
  claim never uses Season.serve except [host, visit_neighbor]

  // And this has the claims about what's studied, so no other code may show a shrew's mind.
  claim never uses study.beliefs except [host]
  claim never uses study.plans except [host]
  claim never uses study.theories except [host]

  // One season is made, from the seed. It's played until it ends, and that's what is reported.
  claim Season.new.calls.size <= 1
  claim before Season.new(used_seed) { used_seed == seed }
  claim if succeeds { report.lines called }
  claim before report.lines(reported) {
    (any play_days(played, _) returned _ { identical(reported, played) }
        and (has_player_left() or (reported.day == 20 and is_day_done(reported))))
      or any play_days(played, _) failed _ { identical(reported, played) and played.day == 20 }
  }

  // A failed read is always an error, but on day 20 the report comes first.
  claim fails == (play_days failed _)
  claim not any play_days(played, _) failed _ { played.day == 20 } or report.lines called

  var season = Season(seed), input = io.stdin()
  Console.print(narration.opening(seed))
  play_days(edit season, edit input) catch e {
    // A season that has reached its last day is owed its verdict, even if the input then breaks.
    if season.is_over() { print_report(season) }
    fail e
  }

  print_report(season)
}

fn print_report(season: Season) { print_lines(report.lines(season)) }

fn print_lines(lines: [Text]) {
  for line in lines { Console.print(line) }
}

// Returns when the season is over, or the player leaves.
fn play_days(edit season: Season, edit input: io.Reader) {
  proved require is_day_done(season)

  // Each shrew is served at the plant that it chose that morning.
  claim before Season.serve(_, trip, _) { last Season.dawn returned trips and trips.has(trip) }

  // A shrew that was studied at one visit is still the day's shrew at each later visit that day.
  claim before host(current, _, studied_now, _, _) {
    every host(earlier, _, studied_then, _, _) returned _ {
      if earlier.day == current.day and studied_then is not none { studied_now == studied_then }
    }
  }

  // The list has something on a shrew just if it has been studied, on any day.
  claim before study.theories(listed) {
    every id in 0..shrew_count { (listed[id] is not none) == was_studied(id) }
  }

  // The player learns nothing between one visit and the next, even overnight.
  claim before host(_, _, _, carried, _) { is_as_last_left(carried) }

  // Unless the player leaves, every day is played, and every shrew has its visit on each.
  claim if succeeds and not has_player_left() { season.day == 20 and is_day_done(season) }

  var glimpses: Glimpses = [none; shrew_count]
  while not season.is_over() {
    // A day begins only when every shrew has had its visit on the one before.
    invariant is_day_done(season)
    invariant every id in 0..shrew_count { (glimpses[id] is not none) == was_studied(id) }
    invariant is_as_last_left(glimpses)

    trips = season.dawn()
    var studied: Character? = none  // This is kept out of the season, which looking never changes.
    Console.print("")
    Console.print(narration.morning(season))
    for at, trip in trips {
      invariant every shrew in 0..shrew_count {
        season.shrews[shrew].diary.size
          == season.day - 1 + trips[..at].count(done => done.shrew == shrew)
      }

      invariant every host(earlier, _, studied_then, _, _) returned _ {
        earlier.day <= season.day
          and if earlier.day == season.day and studied_then is not none { studied == studied_then }
      }

      invariant every id in 0..shrew_count { (glimpses[id] is not none) == was_studied(id) }
      invariant if studied is some(subject) { was_studied(Int(subject)) }
      invariant is_as_last_left(glimpses)

      if trip.plant != player {
        visit_neighbor(edit season, trip)
      } else if host(edit season, trip, edit studied, edit glimpses, edit input) == :left {
        return
      }
    }

    if trips.all(trip => trip.plant != player) { Console.print(narration.lonely_day) }
  }
}

spec fn was_studied(id: Int) -> Bool {
  any study.beliefs(shrew) returned _ { Int(shrew.character) == id }
}

spec fn is_as_last_left(glimpses: Glimpses) -> Bool {
  host never called or (last host(_, _, _, left, _) returned _ and glimpses == left)
}

// Each glimpse is of its shrew as it is now, or as it was some visits ago.
spec fn are_from_the_past(glimpses: Glimpses, season: Season) -> Bool {
  every id in 0..shrew_count {
    if glimpses[id] is some(seen) { is_continued(seen, season.shrews[id]) }
  }
}

// It's the same day, this shrew alone has one more visit in its diary, and none has forgotten one.
spec fn is_one_visit_later(earlier: Season, later: Season, visitor: Int) -> Bool {
  later.day == earlier.day and every shrew in 0..shrew_count {
    later.shrews[shrew].diary.size
        == earlier.shrews[shrew].diary.size + if shrew == visitor { 1 } else { 0 }
      and is_continued(earlier.shrews[shrew], later.shrews[shrew])
  }
}

fn visit_neighbor(edit season: Season, trip: Trip) {
  proved require trip.plant != player and not has_visited_today(season, trip.shrew)
  claim before Season.serve(current, served_trip, offer) {
    served_trip == trip and offer == current.neighbor_offer(trip)
  }

  claim is_one_visit_later(old season, season, trip.shrew)

  entry = season.serve(trip, season.neighbor_offer(trip)) catch NotEnoughNectar {} { never }

  Console.print(narration.elsewhere(season.shrews[trip.shrew], entry))
}

type Hosting = served | left

// The whole of the latest line was read as this command.
spec fn was_just_typed(command: Command) -> Bool {
  last io.Reader.read_line returned some(line)
    and last parse_command(line) returned some(typed)
    and typed == command
}

spec fn has_player_left() -> Bool {
  last io.Reader.read_line returned none or was_just_typed(:quit)
}

// Asks until the player makes an offer that the plant can afford, or leaves. `studied` is the
// shrew that the player has studied today.
fn host(
  edit season: Season,
  trip: Trip,
  edit studied: Character?,
  edit glimpses: Glimpses,
  edit input: io.Reader,
) -> Hosting {
  proved require trip.plant == player and not has_visited_today(season, trip.shrew)
  proved require are_from_the_past(glimpses, season)

  // The only offer that's ever poured is the one on the line that was just typed.
  claim before Season.serve(_, served_trip, offer) {
    served_trip == trip and was_just_typed(:offer(offer))
  }

  // Typos, studies, lists, notes, help and refused offers leave no trace, however many there are.
  claim before Season.serve(current, _, _) { identical(current, old season) }
  claim if fails or result == :left { identical(season, old season) }
  claim if succeeds and result == :served { is_one_visit_later(old season, season, trip.shrew) }

  // A study is of the season as it stands, and the plans are those of the visitor that's served.
  claim before study.beliefs(shrew) {
    shrew == (old season).shrews[Int(shrew.character)]
      and (was_just_typed(:study(shrew.character))
        or (was_just_typed(:study(none)) and Int(shrew.character) == trip.shrew))
  }

  claim before study.plans(current, shown_trip) {
    identical(current, old season) and shown_trip == trip
  }

  // The player is told of a test just if the plans were shown at this visit.
  claim (narration.was_testing called)
    == (study.plans called and any Season.serve(_, _, _) returned entry { entry.is_test })

  // Once a shrew is the day's, it stays so, and no other's mind is shown.
  claim if old studied is not none { studied == old studied }
  claim every study.beliefs(shrew) returned _ { studied == shrew.character }
  claim if study.plans called { studied == season.shrews[trip.shrew].character }

  // The list has the day's shrew as it is now, and nothing new of any other.
  claim before study.theories(listed) {
    every id, shrew in (old season).shrews {
      if old studied == shrew.character or was_studied(id) {
        listed[id] == shrew
      } else {
        listed[id] == old glimpses[id]
      }
    }
  }

  // The list's notes count each visit whose offer was poured, and not the one that's waiting.
  claim before study.theories(_, visit_counts) {
    every id, shrew in (old season).shrews { visit_counts[id] == shrew.record(player).size }
  }

  // Whatever was glimpsed, no old theory is passed off as one that its shrew holds now.
  claim every study.theories returned entries {
    entries.size == shrew_count
      and every id, shrew in (old season).shrews { study.is_honest(entries[id], shrew) }
  }

  // A glimpse changes just when the player is shown that mind, and it's then of what was shown.
  claim every id, shrew in (old season).shrews {
    if id == trip.shrew and study.plans called {
      glimpses[id] == season.shrews[id]
    } else if was_studied(id) or (old studied == shrew.character and study.theories called) {
      glimpses[id] == shrew
    } else {
      glimpses[id] == old glimpses[id]
    }
  }

  // Nothing but a study uses up the day's.
  claim if studied != old studied { study.beliefs called }

  // Only the player ends a season early, and a `quit` is never passed over.
  claim if succeeds { (result == :left) == has_player_left() }

  visitor = copy season.shrews[trip.shrew]  // as it was before the visit
  var has_seen_plans = false
  Console.print(narration.arrival(visitor))
  loop {
    invariant has_seen_plans == (study.plans called)
    invariant every id, shrew in (old season).shrews {
      (studied == shrew.character) == (old studied == shrew.character or was_studied(id))
    }

    invariant every id, shrew in (old season).shrews {
      if was_studied(id) or (old studied == shrew.character and study.theories called) {
        glimpses[id] == shrew
      } else {
        glimpses[id] == old glimpses[id]
      }
    }

    Console.print(narration.prompt(season.plants[player]))
    line = input.read_line() else return :left
    match parse_command(line) {
      none => Console.print(narration.not_understood)
      some(:study(named)) => {
        subject = named else visitor.character
        if studied is some(earlier) and earlier != subject {
          Console.print(narration.already_studied(earlier))
          continue
        }

        studied = subject
        glimpses[Int(subject)] = season.shrews[Int(subject)]
        print_lines(study.beliefs(season.shrews[Int(subject)]))
        if subject == visitor.character {
          print_lines(study.plans(season, trip))
          has_seen_plans = true
        }
      }
      some(:notes) => print_lines(narration.notes(season))
      some(:theories) => {
        // The player sees into one mind a day, so only the day's shrew is brought up to date.
        if studied is some(subject) { glimpses[Int(subject)] = season.shrews[Int(subject)] }
        visit_counts = season.shrews.map(shrew => Size(shrew.record(player).size))
        entries = study.theories(glimpses, visit_counts)
        prove every id, shrew in season.shrews { study.is_honest(entries[id], shrew) } by {
          study.entry_is_honest(glimpses, visit_counts, shrew)
        }

        print_lines(entries)
      }
      some(:help) => Console.print(narration.rules())
      some(:quit) => return :left
      some(:offer(offer)) => {
        entry = season.serve(trip, offer) catch NotEnoughNectar {} {
          Console.print(narration.cannot_afford)
          continue
        }

        Console.print(narration.departure(visitor, entry.visit))
        if has_seen_plans and entry.is_test { Console.print(narration.was_testing(visitor)) }

        // The plans have already shown the theory that this offer leads to.
        if has_seen_plans { glimpses[trip.shrew] = season.shrews[trip.shrew] }
        return :served
      }
    }
  }
}
