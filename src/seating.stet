// Shares the interpreters out, so that each works in one pair of languages if that can be done.
// This only gives advice. The planner's claims hold whatever it says.
part choices, costs, reseating, whole_teams

import ./eligibility { Roster }
import ./facts { Direction, Hearing, Side }
import ./last_plan { LastPlan }
import ./rivals
import ./seat_search { Demand, Seats }
import ./shortfall
import ./ways { Need, Options, Way }

// A participant can have hundreds of possible relays, and trying to seat each takes a reshuffle.
const most_ways_tried = 8

// About how many of seat_search.stet's steps it takes to weigh one way, and to plan for one need.
const effort_per_way = 100
const effort_per_need = 2_000

pub type Seating {
  seats: Seats = Map(),
  // The directions that some need's ways could use.
  useful: Frozen<Set<Direction>>,
  last: Frozen<LastPlan>,
  // How many people each direction has been given. Moving someone never leaves it with fewer.
  promised: Map<Direction, Int> = Map(),
  chosen: Map<Need, Way> = Map(),
  // Those who are expected to take a direction that has nobody seated, on top of their own.
  stand_ins: Set<Int> = Set(),
  lead: Lead? = none,
}

// Someone who goes ahead of those who sit at a pair of languages.
data Lead { id: Int, pair: Direction }

// Trying every arrangement would take too long. So this seats the needs one at a time, and each
// other pass makes up for something that doing so gets wrong. It adds what it spends to `effort`.
pub fn Seating.new(choices: Choices, roster: Roster, team_size: Int, edit effort: Int) -> Seating {
  effort += effort_per_way * choices.way_count() + effort_per_need * choices.all.size

  // Those who are booked sit down first. Otherwise one need could take another's people, and
  // staffing again would swap them for no gain.
  var seating = choices.no_seats()
  var kept = choices.all.map(choice => seating.keep_last_way(choice, roster))
  kept.sort_by(choice => choice.options.size)

  // This gives every need a way, and seats no partner until each has its interpreters.
  seating.serve(kept, roster, team_size)

  // So those ways were chosen by who would lead them, but the order of choice counts partners too.
  seating.choose_whole_teams(choices, roster, team_size)

  // Both of those take the needs in turn, and never go back on a way that leaves a later need
  // short. That takes a search, which is slow, and so is only made where seats are still empty.
  seating.fill_vacancies(choices, roster, team_size, edit effort)

  // Whoever still has to double up can't be a partner, and shouldn't lead a team if someone else
  // can.
  seating.find_stand_ins(roster)
  seating
}

// If the way that this need has is still among its shortest, it keeps that, and those who work on
// it.
fn Seating.keep_last_way(edit self, choice: Choice, roster: Roster) -> Choice {
  way = choice.options.first_where(option => @last.takes(choice.need, option)) else return choice
  for direction in way.directions() {
    for id in roster.who(direction) {
      if @last.is_booked(id) and @last.has(direction, id) { @seats[id] = direction.pair() }
    }
  }

  choice.only(way)
}

// Chooses a way for each of these needs in turn, and then seats their partners.
fn Seating.serve(edit self, choices: [Choice], roster: Roster, team_size: Int) {
  for choice in choices {
    @chosen[choice.need] = @choose(choice.options, roster, team_size)
  }

  // Nobody is spent as a partner until everyone has an interpreter, and every direction gets a
  // first partner before any gets a second.
  directions = Set.of(@directions_for(choices))
  for count in 2..=team_size {
    for direction in directions {
      if @promised[direction] == count - 1 { _ = @fill([direction], count, roster) }
    }
  }

  @release_spares(directions, roster)
}

// A direction is listed once for each need that uses it.
fn Seating.directions_for(self, choices: [Choice]) -> List<Direction> {
  choices.flat_map(choice => @chosen[choice.need].directions())
}

// Frees whoever sits at these directions' pairs of languages, beyond those who were promised.
fn Seating.release_spares(edit self, directions: Set<Direction>, roster: Roster) {
  for pair in Set.of(directions.map(direction => direction.pair())) {
    var seated = Set<Int>(), working = Set<Int>()
    for direction in [pair, pair.reversed()] {
      team = @team(direction, roster).keys()
      seated.extend(team)
      working.extend(team.first_items(@promised.get(direction) else 0))
    }

    for id in seated.difference(working) { _ = @seats.swap_remove(id) }
  }
}

// A link with nobody seated goes to the first person who could take it, but a relay needs two
// people.
fn Seating.find_stand_ins(edit self, roster: Roster) {
  @stand_ins.clear()
  for _, way in @chosen {
    directions = way.directions()
    if directions.all(direction => not @team(direction, roster).is_empty()) { continue }

    able = directions.map(direction => @team(direction, roster).union(roster.who(direction)))
    var leads = able.map(ids => ids.key_at(0))
    if able is [firsts, seconds] and ways.two_people(firsts, seconds) is some((first, second)) {
      leads = [first, second]
    }

    for at, id in leads {
      if @seats.get(id) != directions[at].pair() { @stand_ins.add(id) }
    }
  }
}

pub fn Seating.with_lead(self, id: Int, direction: Direction) -> Seating {
  Seating { ..self, lead: Lead { id, pair: direction.pair() } }
}

pub fn Seating.lead_for(self, direction: Direction) -> Int? {
  if @lead is some(lead) and lead.pair == direction.pair() { lead.id } else { none }
}

pub fn Seating.was_booked(self, id: Int) -> Bool { @last.is_booked(id) }

pub fn Seating.stands_in(self, id: Int) -> Bool { @stand_ins.has(id) }

pub fn Seating.has_chosen(self, need: Need, way: Way) -> Bool { @chosen.get(need) == way }

// Returns those who sit at this direction's pair of languages, and can interpret it. Whoever is
// booked for it comes first.
pub fn Seating.team(self, direction: Direction, roster: Roster) -> Set<Int> {
  claim every id in result { roster.has(direction, id) }

  seated = @seated_for(direction, roster)
  Set.of(seated.sorted_by(id => (not @last.has(direction, id), roster.place_of(id))))
}

// The same people, in any order. Thousands may be able, or hundreds seated, so this looks at the
// fewer.
fn Seating.seated_for(self, direction: Direction, roster: Roster) -> List<Int> {
  claim every id in result { roster.has(direction, id) }

  able = roster.who(direction)
  ids = if able.size < @seats.size { able.keys() } else { @seats.keys() }
  ids.filter(id => @seats.get(id) is some(seat) and able.has(id) and direction.is_in(seat))
}

// Seats an interpreter on each link of the best way that can have them, or else on what it can.
fn Seating.choose(edit self, options: [Way], roster: Roster, team_size: Int) -> Way {
  var ranked = options.map(way => (@lead_cost(way, roster, team_size), way))
  ranked.sort_by(each => each.0)
  for (_, way) in ranked.first_items(most_ways_tried) {
    if @fill(way.directions(), 1, roster) { return way }
  }

  best = ranked[0].1
  for direction in best.directions() { _ = @fill([direction], 1, roster) }
  best
}

// An attempt to fill a seat by moving people along. `moves` has where each of them sat before, so
// that a dead end can be undone.
type Reshuffle { tried: Set<Int> = Set(), moves: List<(Int, Direction?)> = [] }

// Gives each of these directions at least this many people, or returns false and changes nothing.
fn Seating.fill(edit self, directions: [Direction], count: Int, roster: Roster) -> Bool {
  before = directions.map(direction => @promised.get(direction) else 0)
  var reshuffle = Reshuffle {}
  for at, direction in directions {
    @promised[direction] = max(before[at], count)
    reshuffle.tried.clear()
    if not @keep_promise(direction, roster, edit reshuffle) {
      @undo(edit reshuffle, 0)
      for earlier in 0..=at { @promised[directions[earlier]] = before[earlier] }
      return false
    }
  }

  true
}

// allow(may-not-terminate): each turn seats someone new, or moves someone who hasn't been tried.
fn Seating.keep_promise(
  edit self,
  direction: Direction,
  roster: Roster,
  edit reshuffle: Reshuffle,
) -> Bool {
  promised = @promised.get(direction) else return true
  while @seated_for(direction, roster).size < promised {
    if @newcomer_for(direction, roster) is some(id) {
      @seat(id, direction, edit reshuffle)
    } else if not @move_someone(direction, roster, edit reshuffle) {
      return false
    }
  }

  true
}

// Someone who works in both directions is taken first, if that could do the job of two.
fn Seating.newcomer_for(self, direction: Direction, roster: Roster) -> Int? {
  back = direction.reversed()
  var one_way: Int? = none
  for id in roster.who(direction) {
    if @seats.has(id) { continue }
    if not @useful.has(back) or roster.has(back, id) { return id }
    one_way = one_way else id
  }

  one_way
}

// Takes someone from another seat, if that can be filled again. This is the augmenting path of a
// bipartite matching. Each person is tried once, so it goes no deeper than there are seats.
fn Seating.move_someone(
  edit self,
  direction: Direction,
  roster: Roster,
  edit reshuffle: Reshuffle,
) -> Bool {
  (seat, mark) = (direction.pair(), reshuffle.moves.size)
  for id in roster.who(direction) {
    if reshuffle.tried.has(id) or @seats[id] == seat { continue }

    left = @seats[id]
    reshuffle.tried.add(id)
    @seat(id, direction, edit reshuffle)
    if @keep_promise(left, roster, edit reshuffle)
        and @keep_promise(left.reversed(), roster, edit reshuffle) {
      return true
    }

    @undo(edit reshuffle, mark)
  }

  false
}

fn Seating.seat(edit self, id: Int, direction: Direction, edit reshuffle: Reshuffle) {
  reshuffle.moves.push((id, @seats.get(id)))
  @seats[id] = direction.pair()
}

// Takes back all but the first `mark` moves.
fn Seating.undo(edit self, edit reshuffle: Reshuffle, mark: Int) {
  for (id, earlier) in reverse reshuffle.moves.split_off(mark) {
    if earlier is some(seat) { @seats[id] = seat } else { _ = @seats.swap_remove(id) }
  }
}
