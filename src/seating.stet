// Shares the interpreters out, so that each works in one pair of languages if that can be done.
// This only gives advice. The planner's claims hold whatever it says.
import ./eligibility { Roster }
import ./facts { Direction }
import ./ways { Need, Way }

pub type Seating {
  // The pair of languages that each person works in.
  seats: Map<Int, Direction> = Map(),
  // How many people each direction has been given. Moving someone never leaves it with fewer.
  promised: Map<Direction, Int> = Map(),
  chosen: Map<Need, Way> = Map(),
}

pub fn Seating.new(needs: [Need], roster: Roster, team_size: Int) -> Seating {
  var seating = Seating {}

  // Those with the least choice go first, so that the others can share their interpreters.
  choices = Set.of(needs).map(need => (need, ways.shortest(need, roster)))
  for (need, options) in choices.sorted_by(choice => choice.1.size) {
    way = options.min_by(option => seating.cost_of(option, roster, team_size)) else continue
    seating.chosen[need] = way
    for direction in way.directions() { _ = seating.fill(direction, 1, roster) }
  }

  // Nobody is spent as a partner until everyone has an interpreter.
  _ = seating.add_partners(seating.promised.keys(), roster, team_size)
  seating
}

pub fn Seating.has_chosen(self, need: Need, way: Way) -> Bool { @chosen.get(need) == way }

// Returns those who sit at this direction's pair of languages, and can interpret it.
pub fn Seating.team(self, direction: Direction, roster: Roster) -> Set<Int> {
  claim every id in result { roster.has(direction, id) }

  (seat, able) = (direction.pair(), roster.who(direction))
  Set.of(@seats.keys().filter(id => able.has(id) and @seats[id] == seat))
}

// The cheapest way has the fewest links with nobody of their own, then the fewest missing partners,
// and then brings in the fewest people.
fn Seating.cost_of(self, way: Way, roster: Roster, team_size: Int) -> (Int, Int, Int) {
  var trial = copy self, unfilled = 0
  for direction in way.directions() {
    if not trial.fill(direction, 1, roster) { unfilled += 1 }
  }

  people = trial.seats.size
  (unfilled, trial.add_partners(way.directions(), roster, team_size), people)
}

// Every direction gets a first partner before any gets a second. Returns how many weren't found.
fn Seating.add_partners(edit self, directions: [Direction], roster: Roster, team_size: Int) -> Int {
  var missing = 0
  for count in 2..=team_size {
    for direction in directions {
      if not @fill(direction, count, roster) { missing += 1 }
    }
  }

  missing
}

// Gives a direction this many people, or returns false and changes nothing.
fn Seating.fill(edit self, direction: Direction, count: Int, roster: Roster) -> Bool {
  if (@promised.get(direction) else 0) >= count { return true }

  var trial = copy self, moved = Set<Int>()
  trial.promised[direction] = count
  if not trial.keep_promise(direction, roster, edit moved) { return false }
  self = trial
  true
}

fn Seating.keep_promise(
  edit self,
  direction: Direction,
  roster: Roster,
  edit moved: Set<Int>,
) -> Bool {
  promised = @promised.get(direction) else return true
  while @team(direction, roster).size < promised {
    if not (@seat_newcomer(direction, roster) or @move_someone(direction, roster, edit moved)) {
      return false
    }
  }

  true
}

// Someone who works in both directions is taken first, since they can do the job of two.
fn Seating.seat_newcomer(edit self, direction: Direction, roster: Roster) -> Bool {
  free = roster.who(direction).keys().filter(id => not @seats.has(id))
  back = roster.who(direction.reversed())
  id = free.min_by(each => not back.has(each)) else return false
  @seats[id] = direction.pair()
  true
}

// Takes someone from another seat, if that can be filled again. This is the augmenting path of a
// bipartite matching. Each person is tried once, so it goes no deeper than there are seats.
fn Seating.move_someone(
  edit self,
  direction: Direction,
  roster: Roster,
  edit moved: Set<Int>,
) -> Bool {
  seat = direction.pair()
  for id in roster.who(direction) {
    left = @seats.get(id) else continue
    if left == seat or not moved.add(id) { continue }

    before = copy @seats
    @seats[id] = seat
    if @keep_promise(left, roster, edit moved)
        and @keep_promise(left.reversed(), roster, edit moved) {
      return true
    }

    @seats = before
  }

  false
}
