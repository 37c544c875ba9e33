// What there is to decide at one hearing: which of its shortest ways each need takes.
part of seating

data Choice { need: Need, options: Options }

fn Choice.only(self, way: Way) -> Choice { Choice { need: @need, options: [way] } }

pub type Choices { all: List<Choice>, participants: Set<List<Need>>, last: Frozen<LastPlan> }

// Those with the least choice go first, so that the others can share their interpreters.
pub fn Choices.new(hearing: Hearing, roster: Roster) -> Choices {
  participants = hearing.participants.map(who => Side.all.map(side => Need(hearing, who, side)))
  var all = Set.of(participants.flat_map(needs => needs))
    .map(need => Choice { need, options: ways.shortest(need, roster) })
  all.retain(choice => not choice.options.is_empty())
  all.sort_by(choice => choice.options.size)
  Choices { all, participants: Set.of(participants), last: Frozen.of(LastPlan(hearing)) }
}

fn options_of(choices: [Choice]) -> List<Options> { choices.map(choice => choice.options) }

// Returns the positions of each participant's needs.
fn Choices.by_participant(self) -> List<List<Int>> {
  positions = Map.of_pairs(List.filled_by(@all.size, at => (@all[at].need, Int(at))))
  @participants.map(needs => needs.filter_map(need => positions.get(need)).sorted())
}

fn Choices.at(self, positions: [Int]) -> List<Choice> { positions.map(at => @all[at]) }

fn Choices.way_count(self) -> Int { @all.sum(choice => Int(choice.options.size)) }

fn Choices.no_seats(self) -> Seating {
  Seating { useful: Frozen.of(ways.directions_of(options_of(@all))), last: @last }
}

// Returns the sets of ways that would give this person a place, with the most promising first. Each
// way comes alone, and with its reverse. If they can work on both, that's first, so that someone
// who speaks through them also listens through them.
pub fn Choices.ways_for(self, id: Int, roster: Roster, team_size: Int) -> List<List<Way>> {
  var seating = @no_seats(), costs = Map<Way, TeamsCost>()
  for choice in @all {
    for way in choice.options {
      if costs.has(way) { continue }

      theirs = way.directions().first_where(direction => roster.has(direction, id)) else continue
      seating.seats[id] = theirs.pair()
      costs[way] = seating.whole_teams(way, roster, team_size).cost
    }
  }

  var found = List<List<Way>>(), listed = Set<Way>()
  for way in costs.keys().sorted_by(way => costs[way]) {
    back = way.reversed()
    if costs.has(back) and not listed.has(back) { found.push([way, back]) }
    found.push([way])
    if not costs.has(back) and @all.any(choice => choice.options.has(back)) {
      found.push([way, back])
    }

    listed.add(way)
  }

  found
}

fn Choice.taking(self, taken: [Way]) -> Choice? {
  @only(try taken.first_where(way => @options.has(way)))
}

// Has each need that can take one of these ways do so, and go first.
pub fn Choices.taking(self, taken: [Way]) -> Choices {
  all = @all.map(choice => choice.taking(taken) else choice)
  Choices { ..self, all: all.sorted_by(choice => not taken.has(choice.options[0])) }
}
