// Tells which needs compete for people.
import ./eligibility { Roster }
import ./facts { Direction }
import ./ways { Options }

// Returns the directions that might lack a full team. Each of the others has a team's worth of
// people who are no use in another pair of languages, or else more people than the hearing has
// seats.
pub fn scarce(by_need: [Options], roster: Roster, team_size: Int) -> Set<Direction> {
  useful = ways.directions_of(by_need)
  var pair_counts = Map<Int, Int>()
  for pair in Set.of(useful.map(direction => direction.pair())) {
    var able = Set<Int>()
    for direction in [pair, pair.reversed()] {
      if useful.has(direction) { able.add_all(roster.who(direction)) }
    }

    for id in able { pair_counts.increment(id) }
  }

  useful.filter(direction => {
    able = roster.who(direction)
    able.size <= 2 * by_need.size * team_size and able.count(id => pair_counts[id] == 1) < team_size
  })
}

// Returns the needs' positions, in groups. Two needs are in one group if someone could work for
// both in these `directions`, or if they're joined like that through other needs.
pub fn groups(by_need: [Options], directions: Set<Direction>, roster: Roster) -> List<List<Int>> {
  var labels = List.filled_by(by_need.size, at => Int(at))
  var first_to_use = Map<Direction, Int>(), first_to_want = Map<Int, Int>()
  for at in 0..by_need.size {
    for direction in ways.directions_of(by_need[at..at + 1]) {
      if not directions.has(direction) { continue }

      if first_to_use.get(direction) is some(first) {
        join(edit labels, first, at)
      } else {
        first_to_use[direction] = at
        for id in roster.who(direction) {
          join(edit labels, first_to_want.get_or_insert(id, at), at)
        }
      }
    }
  }

  List.filled_by(by_need.size, at => Int(at)).group_by(at => labels[at]).values()
}

fn join(edit labels: List<Int>, first: Int, second: Int) {
  (kept, dropped) = (labels[first], labels[second])
  if kept != dropped {
    labels = labels.map(label => if label == dropped { kept } else { label })
  }
}
