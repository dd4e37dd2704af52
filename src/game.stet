// Plays a season with the person at the terminal, a line at a time.
import io
import ./habit { Offer }
import ./narration
import ./plant { NotEnoughNectar }
import ./report
import ./season { Season, Trip, has_visited_today, is_day_done, player, shrew_count }
import ./seen { Seen, is_between_visits }
import ./shrew { Character, Shrew }
import ./study
import ./theory_list

// A study with no name is of the visitor.
type Command = offer(Offer) | study(Character?) | notes | theories | help | quit

fn parse_command(line: [u8]) -> Command? {
  word = (try line.utf8()).trim().lower_ascii()
  if word.strip_prefix("study") is some(rest) and not rest.is_empty() and rest[0].is_space() {
    return :study(try Character.from_name(rest.trim()))
  }

  match word {
    "study" => :study(none)
    "notes" => :notes
    "theories" => :theories
    "help" | "h" | "?" => :help
    "quit" | "q" => :quit
    else => :offer(try Offer.of(try word.parse_digits(10)))
  }
}

// The seed and what's typed are all that a season depends on, so it has no clock and no chance.
pub fn play(seed: u64) uses Console, Stdin, files.read {
  // These two have the claims about what's poured, so no other code may serve a shrew.
  claim never uses Season.serve except [host, visit_neighbor]

  // A mind is only shown at a visit, and through the season's one Seen, which keeps to one a day.
  claim Seen.new.calls.size <= 1
  claim never uses study.beliefs except [Seen.study]
  claim never uses study.plans except [Seen.study]
  claim never uses theory_list.lines except [Seen.list]
  claim never uses theory_list.entry except [theory_list.lines]
  claim never uses Seen.study except [host]
  claim never uses Seen.list except [host]
  claim never uses Seen.end_visit except [host]

  // One season is made, from the seed. It's played until it ends, and that's what is reported.
  claim Season.new.calls.size <= 1
  claim before Season.new(used_seed) { used_seed == seed }
  claim if succeeds { report.lines called }
  claim before report.lines(reported) {
    (any play_days(played, _, _) returned _ { identical(reported, played) }
        and (has_player_left() or (reported.day == 20 and is_day_done(reported))))
      or any play_days(played, _, _) failed _ { identical(reported, played) and played.day == 20 }
  }

  // A failed read is always an error, but on day 20 the report comes first.
  claim fails == (play_days failed _)
  claim not any play_days(played, _, _) failed _ { played.day == 20 } or report.lines called

  var season = Season(seed), seen = Seen(), input = io.stdin()
  Console.print(narration.opening(seed))
  play_days(edit season, edit seen, edit input) catch e {
    if season.is_last_day() { print_report(season) }
    fail e
  }

  print_report(season)
}

fn print_report(season: Season) { print_lines(report.lines(season)) }

fn print_lines(lines: [Text]) {
  for line in lines { Console.print(line) }
}

// Returns when the last day has been played, or the player leaves.
fn play_days(edit season: Season, edit seen: Seen, edit input: io.Reader) {
  proved require is_day_done(season)
  proved require is_between_visits(seen, season)

  // Each shrew is served at the plant that it chose that morning.
  claim before Season.serve(_, trip, _) { last Season.dawn returned trips and trips.has(trip) }

  // The player learns nothing between one visit and the next, even overnight.
  claim before host(_, _, carried, _) { is_as_last_left(carried) }

  // Unless the player leaves, every day is played, and every shrew has its visit on each.
  claim if succeeds and not has_player_left() { season.day == 20 and is_day_done(season) }

  while not season.is_last_day() {
    // A day begins only when every shrew has had its visit on the one before.
    invariant is_day_done(season)
    invariant is_as_last_left(seen)

    trips = season.dawn()
    Console.print("")
    Console.print(narration.morning(season))
    for at, trip in trips {
      invariant every shrew in 0..shrew_count {
        season.shrews[shrew].diary.size
          == season.day - 1 + trips[..at].count(done => done.shrew == shrew)
      }

      if trip.plant != player {
        visit_neighbor(edit season, trip)
      } else if host(edit season, trip, edit seen, edit input) == :left {
        return
      }
    }

    if trips.all(trip => trip.plant != player) { Console.print(narration.lonely_day) }
  }
}

spec fn is_as_last_left(seen: Seen) -> Bool {
  host never called
    or (last host(_, _, left, _) returned _
      and seen.subjects == left.subjects
      and seen.glimpses == left.glimpses)
}

// It's the same day, and this shrew alone has one more visit in its diary.
spec fn is_one_visit_later(earlier: Season, later: Season, visitor: Int) -> Bool {
  later.day == earlier.day and every shrew in 0..shrew_count {
    later.shrews[shrew].diary.size
      == earlier.shrews[shrew].diary.size + if shrew == visitor { 1 } else { 0 }
  }
}

fn visit_neighbor(edit season: Season, trip: Trip) {
  proved require trip.plant != player and not has_visited_today(season, trip.shrew)
  claim before Season.serve(current, served_trip, offer) {
    served_trip == trip and offer == current.neighbor_offer(trip)
  }

  claim is_one_visit_later(old season, season, trip.shrew)

  // No shrew learns anything of the player here.
  claim every id in 0..shrew_count {
    season.shrews[id].record(player) == (old season).shrews[id].record(player)
  }

  entry = season.serve(trip, season.neighbor_offer(trip)) catch NotEnoughNectar {} { never }

  Console.print(narration.elsewhere(season.shrews[trip.shrew], entry))
}

type Hosting = served | left

// The whole of the latest line was read as this command.
spec fn was_just_typed(command: Command) -> Bool {
  last io.Reader.read_line returned some(line)
    and last parse_command(line) returned some(typed)
    and typed == command
}

spec fn has_player_left() -> Bool {
  last io.Reader.read_line returned none or was_just_typed(:quit)
}

// Asks until the player makes an offer that the plant can afford, or leaves.
fn host(edit season: Season, trip: Trip, edit seen: Seen, edit input: io.Reader) -> Hosting {
  proved require trip.plant == player and not has_visited_today(season, trip.shrew)
  proved require is_between_visits(seen, season)

  // The only offer that's ever poured is the one on the line that was just typed.
  claim before Season.serve(_, served_trip, offer) {
    served_trip == trip and was_just_typed(:offer(offer))
  }

  // Typos, studies, lists, notes, help and refused offers leave no trace, however many there are.
  claim before Season.serve(current, _, _) { identical(current, old season) }
  claim if fails or result == :left { identical(season, old season) }
  claim if succeeds and result == :served { is_one_visit_later(old season, season, trip.shrew) }

  // A study or a list is of the season as it stands, and a study is of the shrew asked for.
  claim before Seen.list(_, current) { identical(current, old season) }
  claim before Seen.study(_, current, shown_trip, subject) {
    identical(current, old season)
      and shown_trip == trip
      and (was_just_typed(:study(subject))
        or (was_just_typed(:study(none)) and Int(subject) == trip.shrew))
  }

  // If the plans were shown at this visit, and only then, the player is told of a test.
  claim (narration.was_testing called)
    == (study.plans called and any Season.serve(_, _, _) returned entry { entry.is_test })

  // The plans also tell the player what the visitor is left thinking.
  claim if study.plans called { seen.glimpses[trip.shrew] == season.shrews[trip.shrew] }

  // The next visit starts with no plans seen, and every glimpse still of its shrew's own past.
  claim if succeeds and result == :served { is_between_visits(seen, season) }

  // Only the player ends a season early, and a `quit` is never passed over.
  claim if succeeds { (result == :left) == has_player_left() }

  visitor = copy season.shrews[trip.shrew]
  Console.print(narration.arrival(visitor))
  loop {
    invariant seen.has_seen_plans == (study.plans called)
    invariant if seen.has_seen_plans { seen.subjects[season.day] == visitor.character }

    Console.print(narration.prompt(season.plants[player]))
    line = input.read_line() else return :left
    match parse_command(line) {
      none => Console.print(narration.not_understood)
      some(:study(named)) => show_study(season, trip, named else visitor.character, edit seen)
      some(:notes) => print_lines(narration.notes(season))
      some(:theories) => print_lines(seen.list(season))
      some(:help) => Console.print(narration.rules())
      some(:quit) => return :left
      some(:offer(offer)) => {
        pour(edit season, trip, offer, visitor, edit seen) catch NotEnoughNectar {} {
          Console.print(narration.cannot_afford)
          continue
        }

        return :served
      }
    }
  }
}

fn show_study(season: Season, trip: Trip, subject: Character, edit seen: Seen) {
  // A study is refused just if another shrew is the day's.
  spec earlier = old seen.subjects[season.day]
  claim (Seen.study called) == (earlier is none or earlier == subject)

  match seen.other_subject_today(season, subject) {
    some(other) => Console.print(narration.already_studied(other))
    none => print_lines(seen.study(season, trip, subject))
  }
}

// `visitor` is the shrew as it arrived.
fn pour(edit season: Season, trip: Trip, offer: Offer, visitor: Shrew, edit seen: Seen) {
  proved require not has_visited_today(season, trip.shrew)

  entry = season.serve(trip, offer)
  Console.print(narration.departure(visitor, entry.visit))
  if seen.has_seen_plans and entry.is_test { Console.print(narration.was_testing(visitor)) }
  seen.end_visit(season)
}
