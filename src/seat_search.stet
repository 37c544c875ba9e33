// Looks for seats that give every need a way with full teams, by trying each choice that could
// help. Unlike seating.stet, it can go back on a way. In general that takes exponential time, so
// it may give up on a large hearing.
import ./eligibility { Roster }
import ./facts { Direction }

// How many times a search may look at an interpreter, before it gives up.
pub const most_effort = 300_000

// The pair of languages that each person works in.
pub type Seats = Map<Int, Direction>

data Move { id: Int, pair: Direction }

// Hundreds of people may be free, so their moves are counted and not listed.
data Moves { count: Int = 0, first_for: Direction? = none }

type Backtracker {
  seats: Seats = Map(),
  // The moves that lead nowhere from these seats.
  dead_ends: List<Move> = [],
  effort: Int = 0,
}

// The seats that one need asks for: a team of this size on each direction of any one alternative.
// Each is one of its ways, less the directions that are sure to be filled, so spare people cost no
// effort.
pub data Demand { alternatives: List<List<Direction>>, team_size: Int }

// Adds what it spends to `effort`.
pub fn find(demands: [Demand], roster: Roster, edit effort: Int) -> Seats? {
  var backtracker = Backtracker {}
  is_found = backtracker.finish(demands, roster)
  effort += backtracker.effort
  if is_found { backtracker.seats } else { none }
}

// Seats the rest of the teams, or returns false and leaves the seats as they were.
// allow(may-not-terminate): each turn that has a move spends some of the effort.
fn Backtracker.finish(edit self, demands: [Demand], roster: Roster) -> Bool {
  known = @dead_ends.size
  while @effort < most_effort {
    // The demand with the least choice goes first, so that a dead end is found early.
    unmet = demands.filter_map(demand => @moves_for_demand(demand, roster))
    moves = unmet.min_by(each => each.count) else return true
    move = @first_move(moves.first_for else break, roster)

    @seats[move.id] = move.pair
    if @finish(demands, roster) { return true }
    _ = @seats.swap_remove(move.id)
    @dead_ends.push(move)
  }

  @dead_ends.truncate(known)
  false
}

// Counts moves of which one has to be made, or returns none if one of these ways has its teams.
fn Backtracker.moves_for_demand(edit self, demand: Demand, roster: Roster) -> Moves? {
  var moves = Moves {}
  for directions in demand.alternatives {
    short = directions.filter_map(direction => @moves_for_team(direction, demand.team_size, roster))
    fewest = try short.min_by(each => each.count)
    if moves.count == 0 { moves = fewest } else { moves.count += fewest.count }
  }

  moves
}

// Returns none if the team is full, and no moves if too few people are left to fill it.
fn Backtracker.moves_for_team(
  edit self,
  direction: Direction,
  team_size: Int,
  roster: Roster,
) -> Moves? {
  (able, pair) = (roster.who(direction), direction.pair())
  @effort += min(able.size, @seats.size + 1)
  seated = if able.size < @seats.size {
    able.keys().filter(id => @seats.has(id))
  } else {
    @seats.keys().filter(id => able.has(id))
  }

  missing = team_size - seated.count(id => @seats[id] == pair)
  if missing <= 0 { return none }

  barred =
    @dead_ends.count(move => able.has(move.id) and move.pair == pair and not @seats.has(move.id))
  count = able.size - seated.size - barred
  if count < missing { Moves {} } else { Moves { count, first_for: direction } }
}

// Someone who works in both directions is tried first.
fn Backtracker.first_move(self, direction: Direction, roster: Roster) -> Move {
  (back, pair) = (roster.who(direction.reversed()), direction.pair())
  var one_way: Int? = none
  for id in roster.who(direction) {
    if @seats.has(id) or @dead_ends.any(move => move.id == id and move.pair == pair) { continue }
    if back.has(id) { return Move { id, pair } }
    one_way = one_way else id
  }

  Move { id: one_way else panic("a move was counted"), pair }
}
