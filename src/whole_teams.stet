// Applies the order of choice to whole teams. Choosing a way by who would lead it can miss one
// whose partners are booked, or are earlier.
part of seating

// With more ways than this, it takes too long to weigh them for groups as well as for participants.
const most_ways_together = 2_000

// Participants who share people may have to change together. After that, each is tried alone.
fn Seating.choose_whole_teams(edit self, choices: Choices, roster: Roster, team_size: Int) {
  together = if choices.way_count() <= most_ways_together {
    rivals.groups(options_of(choices.all), @useful, roster)
  } else {
    []
  }

  for group in Set.of(together + choices.by_participant()) {
    @try_whole_teams(choices.at(group), roster, team_size)
  }
}

fn Seating.try_whole_teams(edit self, group: [Choice], roster: Roster, team_size: Int) {
  var tried = @without(group, roster), settled = List<Choice>()
  others = Set.of(tried.seats.keys())
  for choice in group {
    best = choice.options
        .map(way => tried.whole_teams(way, roster, team_size))
        .min_by(teams => teams.cost)
      else panic("a choice has a way")
    for at, direction in best.way.directions() {
      for id in best.joining[at] { tried.seats[id] = direction.pair() }
    }

    settled.push(choice.only(best.way))
  }

  tried.serve(settled, roster, team_size)
  if tried.group_cost(group, others, roster, team_size)
      < @group_cost(group, others, roster, team_size) {
    self = tried
  }
}

// `joining` has those whom each link would gain.
data Teams { way: Way, joining: List<List<Int>>, cost: TeamsCost }

// Returns the best teams that this way could have, if nobody were moved.
fn Seating.whole_teams(self, way: Way, roster: Roster, team_size: Int) -> Teams {
  directions = way.directions()
  var room = directions.map(direction => max(team_size - @seated_for(direction, roster).size, 0))
  free = directions.flat_map(direction => @free_for(direction, room.sum(), roster)).sorted()

  // Someone who could take either link of a relay goes wherever there's most room in the end.
  var joining = directions.map(_ => List<Int>()), either = List<Int>()
  for id in Set.of(free.map(each => each.id)) {
    if either.size == room.sum() { break }

    link =
      directions.find_where(direction => roster.has(direction, id)) else panic("they were listed")
    if directions[link + 1..].any(direction => roster.has(direction, id)) {
      either.push(id)
    } else if room[link] > 0 {
      joining[link].push(id)
      room[link] -= 1
    }
  }

  for id in either {
    link = room.find_min_by(left => -left) else panic("a relay has links")
    joining[link].push(id)
    room[link] -= 1
  }

  cost = @teams_cost(joining.flat_map(team => team), room, roster)
  Teams { way, joining, cost }
}

// Someone without a seat. The lowest is asked first.
data Free is Ordered { is_new: Bool, is_one_way: Bool, place: Int, id: Int }

// Returns the best few people for this direction. The roster lists those who are booked first.
fn Seating.free_for(self, direction: Direction, count: Int, roster: Roster) -> List<Free> {
  back = direction.reversed()
  is_back_useful = @useful.has(back)
  var free = List<Free>(), both_ways = 0
  for id in roster.who(direction) {
    if both_ways == count { break }
    if @seats.has(id) { continue }

    is_one_way = is_back_useful and not roster.has(back, id)
    free.push(Free { is_new: not @last.is_booked(id), is_one_way, place: roster.place_of(id), id })
    if not is_one_way { both_ways += 1 }
  }

  free.sort()
  free.truncate(count)
  free
}
