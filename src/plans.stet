// What the planner decides. A plan is saved with its hearing, and sent as it is.
import json { Json }
import ./facts { Direction, Side }
import ./rules

// The partners take turns with the interpreter.
pub data Link { from: Text, to: Text, interpreter: Int, partners: List<Int> }

pub fn Link.team(self) -> List<Int> { [@interpreter] + @partners }

pub fn Link.has(self, id: Int) -> Bool { id == @interpreter or @partners.has(id) }

pub fn Link.direction(self) -> Direction { Direction { from: @from, to: @to } }

pub data Relay { first: Link, second: Link }

// How speech gets from one participant to the court, or back.
pub type Path = same_language | direct(Link) | relay(Relay) | missing
pub Path is Json { tag = :member("kind") }

pub fn Path.links(self) -> List<Link> {
  match self {
    :same_language | :missing => []
    :direct(link) => [link]
    :relay(relay) => [relay.first, relay.second]
  }
}

pub data Paths { speak: Path, understand: Path }

pub fn Paths.to(self, side: Side) -> read Path {
  match side {
    :speak => @speak
    :understand => @understand
  }
}

// `paths` is in the order of the hearing's participants.
pub data Plan { paths: List<Paths> }
pub Plan is Json { is_saved = true }

pub fn Plan.links(self) -> List<Link> {
  claim every link: Link {
    result.has(link) == any paths in @paths {
      rules.uses_link(paths.speak, link) or rules.uses_link(paths.understand, link)
    }
  }

  @paths.flat_map(paths => paths.speak.links() + paths.understand.links())
}

pub fn Plan.links_of(self, interpreter_id: Int) -> List<Link> {
  claim every link: Link {
    result.has(link) == (rules.links_in(self).has(link) and rules.works_on(link, interpreter_id))
  }

  @links().filter(link => link.has(interpreter_id))
}

// Speaking and understanding count separately, for each participant.
pub fn Plan.relay_count(self) -> Int {
  claim result == rules.relays_in(self)

  @paths.sum(paths => Int(paths.speak is :relay(_)) + Int(paths.understand is :relay(_)))
}

// Returns everyone who has to be booked.
pub fn Plan.interpreter_ids(self) -> Set<Int> {
  claim every id: Int {
    result.has(id) == any link in rules.links_in(self) { rules.works_on(link, id) }
  }

  Set.of(@links().flat_map(link => link.team()))
}

// Counts the pairs of languages that people take beyond their first.
pub fn Plan.extra_pairs(self) -> Int {
  jobs = Set.of(@links().flat_map(link => link.team().map(id => (id, link.direction().pair()))))
  jobs.size - @interpreter_ids().size
}
