// How a hearing is staffed at present, which staffing it again starts from.
import ./facts { Direction, Hearing, Side }
import ./plans { Link }
import ./ways { Need, Way }

pub type LastPlan {
  links: Map<Need, List<Link>> = Map(),
  teams: Map<Direction, Set<Int>> = Map(),
  booked: Set<Int> = Set(),
}

// A path is found by its need, since an amendment may add, remove, rename or reorder participants.
pub fn LastPlan.new(hearing: Hearing) -> LastPlan {
  var last = LastPlan {}
  for (participant, paths) in hearing.last_staffed {
    for side in Side.all {
      links = paths.to(side).links()
      last.links[Need(hearing, participant, side)] = links
      for link in links {
        last.teams.get_or_insert(link.direction(), Set()).extend(link.team())
        last.booked.extend(link.team())
      }
    }
  }

  last
}

pub fn LastPlan.is_empty(self) -> Bool { @booked.is_empty() }

pub fn LastPlan.is_booked(self, id: Int) -> Bool { @booked.has(id) }

pub fn LastPlan.has(self, direction: Direction, id: Int) -> Bool {
  @teams.get(direction) is some(team) and team.has(id)
}

pub fn LastPlan.takes(self, need: Need, way: Way) -> Bool {
  @links.get(need) is some(links) and links.map(link => link.direction()) == way.directions()
}

pub fn LastPlan.people_for(self, need: Need) -> List<Int> {
  links = @links.get(need) else return []
  links.flat_map(link => link.team())
}
