// Goes back over a seating that was made one need at a time. Each step seats a few needs afresh,
// around the others, and is only kept if it does better.
part of seating

// Frees everyone who only works for these needs.
fn Seating.without(self, choices: [Choice], roster: Roster) -> Seating {
  var rest = copy self, dropped = Set.of(@directions_for(choices))
  for choice in choices { _ = rest.chosen.swap_remove(choice.need) }
  for _, way in rest.chosen {
    for direction in way.directions() { _ = dropped.swap_remove(direction) }
  }

  for direction in dropped { _ = rest.promised.swap_remove(direction) }
  rest.release_spares(dropped, roster)
  rest
}

// Has each need that can take one of these ways do so, and leaves the other needs as they are.
pub fn Seating.rerouted(
  self,
  choices: Choices,
  taken: [Way],
  roster: Roster,
  team_size: Int,
) -> Seating {
  changed = choices.all.filter_map(choice => choice.taking(taken))
  var seating = @without(changed, roster)
  seating.serve(changed, roster, team_size)
  seating.try_whole_teams(changed, roster, team_size)
  seating.find_stand_ins(roster)
  seating
}

fn Seating.has_teams_of(self, size: Int, choices: [Choice]) -> Bool {
  @directions_for(choices).all(direction => @promised[direction] >= size)
}

// Each group of rivals is searched by itself, so that one's vacancies cost the others nothing.
fn Seating.fill_vacancies(
  edit self,
  choices: Choices,
  roster: Roster,
  team_size: Int,
  edit effort: Int,
) {
  if @has_teams_of(team_size, choices.all) { return }

  options = options_of(choices.all)
  scarce = rivals.scarce(options, roster, team_size)
  for positions in rivals.groups(options, scarce, roster) {
    group = choices.at(positions)
    if @has_teams_of(team_size, group) { continue }

    before = @vacancies(group, team_size)
    if not @last.is_empty() { @try_afresh(group, roster, team_size) }
    @try_larger_teams(group, scarce, roster, team_size, edit effort)
    if @vacancies(group, team_size) == before { continue }

    // Those take the first seats that will do, whoever has them.
    for own in choices.by_participant() {
      if own.any(at => positions.has(at)) { @try_whole_teams(choices.at(own), roster, team_size) }
    }
  }
}

fn Seating.adopt_if_fuller(
  edit self,
  take tried: Seating,
  group: [Choice],
  team_size: Int,
) -> Bool {
  is_fuller = tried.vacancies(group, team_size) < @vacancies(group, team_size)
  if is_fuller { self = tried }
  is_fuller
}

// Keeping the last plan's ways may leave a group shorter than a new hearing's would be.
fn Seating.try_afresh(edit self, group: [Choice], roster: Roster, team_size: Int) {
  var tried = @without(group, roster)
  tried.serve(group, roster, team_size)
  _ = @adopt_if_fuller(tried, group, team_size)
}

// Searches for seats that give this group full teams, or else the largest that they could all have.
fn Seating.try_larger_teams(
  edit self,
  group: [Choice],
  scarce: Set<Direction>,
  roster: Roster,
  team_size: Int,
  edit effort: Int,
) {
  var goal = Goal(group, scarce, roster, team_size)
  for size in reverse 1..=team_size {
    goal.lower_to(size)
    if @meets(goal) { return }
    if not goal.is_worth_a_search(size, roster) { continue }

    seats = seat_search.find(goal.demands, roster, edit effort) else continue
    if @adopt_if_fuller(@reseated(goal, seats, roster, team_size), group, team_size) { return }
  }
}

// What a search is asked for. It has a demand for each of the group's needs, in the same order.
type Goal { group: [Choice], scarce: read Set<Direction>, demands: List<Demand> }

fn Goal.new(group: [Choice], scarce: Set<Direction>, roster: Roster, team_size: Int) -> Goal {
  Goal { group, scarce, demands: group.map(choice => choice.demand(scarce, roster, team_size)) }
}

// A need asks for full teams, or else for the largest that it could have with no rivals.
fn Choice.demand(self, scarce: Set<Direction>, roster: Roster, team_size: Int) -> Demand {
  alternatives = @options.map(way => way.directions().filter(direction => scarce.has(direction)))
  sizes = alternatives.map(directions => {
    directions.map(direction => Int(roster.who(direction).size)).min() else team_size
  })

  Demand { alternatives, team_size: min(team_size, sizes.max() else panic("a choice has a way")) }
}

fn Goal.lower_to(edit self, size: Int) {
  for edit demand in @demands { demand.team_size = min(demand.team_size, size) }
}

// Some need has to be asking for teams of this size, and those that are mustn't be sure to fall
// short.
fn Goal.is_worth_a_search(self, size: Int, roster: Roster) -> Bool {
  var asking = List<Options>()
  for at, demand in @demands {
    if demand.team_size == size { asking.push(@group[at].options) }
  }

  not asking.is_empty() and not shortfall.is_certain(asking, roster, size)
}

fn Seating.meets(self, goal: Goal) -> Bool {
  for at, demand in goal.demands {
    if not @has_teams_of(demand.team_size, goal.group[at..at + 1]) { return false }
  }

  true
}

// Gives the goal's group the `seats` that were found for it, and then its other people.
fn Seating.reseated(self, goal: Goal, seats: Seats, roster: Roster, team_size: Int) -> Seating {
  var seating = @without(goal.group, roster)
  for id, pair in seats { seating.seats[id] = pair }
  narrowed = seating.choices_that_meet(goal, roster)
  seating.replace_those_taken(roster)
  seating.serve(narrowed, roster, team_size)
  seating
}

// Leaves each need just the ways whose scarce directions have the teams that it asked for.
fn Seating.choices_that_meet(self, goal: Goal, roster: Roster) -> List<Choice> {
  var choices = copy goal.group
  for at, demand in goal.demands {
    choices[at].options.retain(way => way.directions().all(direction => {
      not goal.scarce.has(direction) or @seated_for(direction, roster).size >= demand.team_size
    }))
  }

  choices
}

// Whoever a search took from another group had a direction that isn't scarce, and can be replaced.
fn Seating.replace_those_taken(edit self, roster: Roster) {
  for direction, promised in copy @promised { _ = @fill([direction], promised, roster) }
}
