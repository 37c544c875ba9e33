// Goes back over a seating that was made one need at a time. Each step seats a few needs afresh,
// around the others, and is only kept if it does better.
part of seating

// Frees everyone who only works for these needs.
fn Seating.without(self, choices: [Choice], roster: Roster) -> Seating {
  var rest = copy self, dropped = Set.of(@directions_for(choices))
  for choice in choices { _ = rest.chosen.swap_remove(choice.need) }
  for _, way in rest.chosen {
    for direction in way.directions() { _ = dropped.swap_remove(direction) }
  }

  for direction in dropped { _ = rest.promised.swap_remove(direction) }
  rest.release_spares(dropped, roster)
  rest
}

// Has each need that can take one of these ways do so, and leaves the other needs as they are.
pub fn Seating.rerouted(
  self,
  choices: Choices,
  taken: [Way],
  roster: Roster,
  team_size: Int,
) -> Seating {
  changed = choices.all.filter_map(choice => choice.taking(taken))
  var seating = @without(changed, roster)
  seating.serve(changed, roster, team_size)
  seating.try_whole_teams(changed, roster, team_size)
  seating.find_stand_ins(roster)
  seating
}

fn Seating.has_teams_of(self, size: Int, choices: [Choice]) -> Bool {
  @directions_for(choices).all(direction => @promised[direction] >= size)
}

// Each group of rivals is searched by itself, so that one's vacancies cost the others nothing.
fn Seating.fill_vacancies(
  edit self,
  choices: Choices,
  roster: Roster,
  team_size: Int,
  edit effort: Int,
) {
  if @has_teams_of(team_size, choices.all) { return }

  options = options_of(choices.all)
  scarce = rivals.scarce(options, roster, team_size)
  for positions in rivals.groups(options, scarce, roster) {
    group = choices.at(positions)
    if @has_teams_of(team_size, group) { continue }

    before = @vacancies(group, team_size)
    if not @last.is_empty() { @try_afresh(group, roster, team_size) }
    @try_larger_teams(group, scarce, roster, team_size, edit effort)
    if @vacancies(group, team_size) == before { continue }

    // Those take the first seats that will do, whoever has them.
    for own in choices.by_participant() {
      if own.any(at => positions.has(at)) { @try_whole_teams(choices.at(own), roster, team_size) }
    }
  }
}

// Keeping the last plan's ways may leave a group shorter than a new hearing's would be.
fn Seating.try_afresh(edit self, group: [Choice], roster: Roster, team_size: Int) {
  var tried = @without(group, roster)
  tried.serve(group, roster, team_size)
  if tried.vacancies(group, team_size) < @vacancies(group, team_size) { self = tried }
}

// A need asks for teams of `count`, or else for the largest that it could have with no rivals.
fn Choice.demand(self, count: Int, scarce: Set<Direction>, roster: Roster) -> Demand {
  wanted = @options.map(way => way.directions().filter(direction => scarce.has(direction)))
  sizes = wanted.map(way => way.map(direction => Int(roster.who(direction).size)).min() else count)
  Demand {
    alternatives: wanted,
    team_size: min(count, sizes.max() else panic("a choice has a way")),
  }
}

// Choosing in turn never goes back on a way, so it can miss seats whose teams are all larger.
fn Seating.try_larger_teams(
  edit self,
  group: [Choice],
  scarce: Set<Direction>,
  roster: Roster,
  team_size: Int,
  edit effort: Int,
) {
  var demands = group.map(choice => choice.demand(team_size, scarce, roster))
  for count in reverse 1..=team_size {
    var is_met = true, largest = List<Options>()
    for at, edit demand in demands {
      demand.team_size = min(demand.team_size, count)
      if demand.team_size == count { largest.push(group[at].options) }
      if not @has_teams_of(demand.team_size, group[at..at + 1]) { is_met = false }
    }

    if is_met { return }
    if largest.is_empty() or shortfall.is_certain(largest, roster, count) { continue }

    seats = seat_search.find(demands, roster, edit effort) else continue
    var found = @without(group, roster), narrowed = copy group
    for id, pair in seats { found.seats[id] = pair }
    for at, demand in demands {
      narrowed[at].options.retain(way => way.directions().all(each => {
        not scarce.has(each) or found.team(each, roster).size >= demand.team_size
      }))
    }

    // Whoever was taken from another group had a direction that isn't scarce, and can be replaced.
    for direction, promised in copy found.promised { _ = found.fill([direction], promised, roster) }

    found.serve(narrowed, roster, team_size)
    if found.vacancies(group, team_size) < @vacancies(group, team_size) {
      self = found
      return
    }
  }
}
