// Seating's measures of "better". Each is compared field by field from the top, and the lowest
// wins. The first two are forecasts for one way, which assume that nobody is moved. The others
// judge seats that have been filled.
part of seating

// ## Which way to try

// Ranks a way when only the first person on each link is about to be seated.
data LeadCost is Ordered {
  links_with_nobody_at_hand: Int = 0,
  people_missing: Int = 0,
  links_to_fill: Int = 0,
  // The roster's places of those who would fill them, from the earliest.
  places: List<Int> = [],
}

fn Seating.lead_cost(self, way: Way, roster: Roster, team_size: Int) -> LeadCost {
  var cost = LeadCost {}
  for direction in way.directions() {
    seated = @seated_for(direction, roster).size
    at_hand = seated + roster.who(direction).count(id => not @seats.has(id))
    if at_hand == 0 { cost.links_with_nobody_at_hand += 1 }
    cost.people_missing += max(team_size - at_hand, 0)
    if seated == 0 {
      cost.links_to_fill += 1
      if @newcomer_for(direction, roster) is some(id) { cost.places.push(roster.place_of(id)) }
    }
  }

  cost.places.sort()
  cost
}

// Ranks a way when its whole teams are about to be seated.
data TeamsCost is Ordered {
  missing_from_smallest_team: Int,
  people_missing: Int,
  joining_unbooked: Int,
  // The places of all who would join.
  places: List<Int>,
}

// `room` has how many people each link would still lack, after these had joined.
fn Seating.teams_cost(self, joining: [Int], room: [Int], roster: Roster) -> TeamsCost {
  TeamsCost {
    missing_from_smallest_team: room.max() else 0,
    people_missing: room.sum(),
    joining_unbooked: joining.count(id => not @last.is_booked(id)),
    places: joining.map(id => roster.place_of(id)).sorted(),
  }
}

// ## Whether to keep new seats

// How far the teams are from being full.
data Vacancies is Ordered {
  // Someone would have to double up for each of these pairs of languages.
  unfilled_pairs: Int,
  // How many of the hearing's directions have fewer than one person, fewer than two, and so on.
  small_teams: List<Int>,
  // The same for one group of needs, counting a direction once for each that uses it.
  small_teams_in_group: List<Int>,
}

fn Seating.vacancies(self, group: [Choice], team_size: Int) -> Vacancies {
  unfilled =
    @promised.filter_map((direction, size) => if size == 0 { direction.pair() } else { none })
  sizes_in_group = @directions_for(group).map(direction => @promised[direction])
  Vacancies {
    unfilled_pairs: Set.of(unfilled).size,
    small_teams: count_small_teams(@promised.values(), team_size),
    small_teams_in_group: count_small_teams(sizes_in_group, team_size),
  }
}

fn count_small_teams(sizes: [Int], team_size: Int) -> List<Int> {
  List.filled_by(team_size, most => Int(sizes.count(size => size <= most)))
}

// Judges a group of needs' seats by who is in them, as well as by how full they are.
data GroupCost is Ordered {
  vacancies: Vacancies,
  // How many people worked for these needs in the last plan, and no longer would.
  replaced: Int,
  // How many people aren't booked, and would come just for these needs.
  brought_in: Int,
  // Their places.
  places: List<Int>,
}

// The `others` would be at the hearing anyway.
fn Seating.group_cost(
  self,
  group: [Choice],
  others: Set<Int>,
  roster: Roster,
  team_size: Int,
) -> GroupCost {
  seated = Set.of(@directions_for(group).flat_map(direction => @seated_for(direction, roster)))
  own = Set.of(group.flat_map(choice => @last.people_for(choice.need)))
  brought_in = seated.filter(id => not others.has(id) and not @last.is_booked(id))
  GroupCost {
    vacancies: @vacancies(group, team_size),
    replaced: own.difference(seated).size,
    brought_in: brought_in.size,
    places: brought_in.map(id => roster.place_of(id)).sorted(),
  }
}
