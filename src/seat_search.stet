// Looks for seats that give every need a way with full teams, by trying each choice that could
// help. Unlike seating.stet, it can go back on a way. In general that takes exponential time, so
// it may give up on a large hearing.
import ./eligibility { Roster }
import ./facts { Direction }
import ./ways { Way }

// How many times a search may look at an interpreter, before it gives up.
const most_effort = 300_000

// The pair of languages that each person works in.
pub type Seats = Map<Int, Direction>

data Move { id: Int, pair: Direction }

type Search {
  team_size: Int,
  seats: Seats = Map(),
  // The moves that lead nowhere from these seats.
  dead_ends: List<Move> = [],
  effort: Int = 0,
}

// Each need is given as the ways that would serve it.
pub fn find(needs: [List<Way>], roster: Roster, team_size: Int) -> Seats? {
  var search = Search { team_size }
  if search.finish(needs, roster) { search.seats } else { none }
}

// Seats the rest of the teams, or returns false and leaves the seats as they were.
// allow(may-not-terminate): each turn that has a move spends some of the effort.
fn Search.finish(edit self, needs: [List<Way>], roster: Roster) -> Bool {
  known = @dead_ends.size
  while @effort < most_effort {
    // The need with the least choice goes first, so that a dead end is found early.
    unmet = needs.filter_map(options => @moves_for_need(options, roster))
    moves = unmet.min_by(each => each.size) else return true
    move = moves.first() else break

    @seats[move.id] = move.pair
    if @finish(needs, roster) { return true }
    _ = @seats.swap_remove(move.id)
    @dead_ends.push(move)
  }

  @dead_ends.truncate(known)
  false
}

// Returns moves of which one has to be made, or none if one of these ways has its teams.
fn Search.moves_for_need(edit self, options: [Way], roster: Roster) -> List<Move>? {
  var moves = List<Move>()
  for way in options {
    short = way.directions().filter_map(direction => @moves_for_team(direction, roster))
    moves.extend(try short.min_by(each => each.size))
  }

  moves
}

// Returns none if the team is full, and no moves if too few people are left to fill it.
fn Search.moves_for_team(edit self, direction: Direction, roster: Roster) -> List<Move>? {
  (able, back, pair) = (roster.who(direction), roster.who(direction.reversed()), direction.pair())
  @effort += able.size
  missing = @team_size - able.count(id => @seats.get(id) == pair)
  if missing <= 0 { return none }

  var free = able.keys().filter(id => {
    not @seats.has(id) and not @dead_ends.any(move => move.id == id and move.pair == pair)
  })

  if free.size < missing { free.clear() }
  free.sort_by(id => not back.has(id))
  free.map(id => Move { id, pair })
}
