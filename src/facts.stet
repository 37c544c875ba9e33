// What the planner is told about a hearing and about the interpreters. It reads nothing else.
import json { Json }
import sql { Row }
import ./party_index { PartyIndex }
import ./party_names { PartyName }
import ./plans { Paths }
import ./policy { Credential, Policy, TeamSize }
import ./spans { Span }

// Someone who can interpret from Mam to Spanish can't necessarily do the reverse.
pub data Direction { from: Text, to: Text }

pub fn Direction.reversed(self) -> Direction { Direction { from: @to, to: @from } }

// Returns the same value for a direction and its reverse.
pub fn Direction.pair(self) -> Direction {
  if @from < @to { self } else { @reversed() }
}

pub fn Direction.is_in(self, pair: Direction) -> Bool {
  self == pair or (@from == pair.to and @to == pair.from)
}

// A credential for one direction.
pub data Skill { from: Text, to: Text, credential: Credential, expires_at: Moment? }
pub Skill is Json

pub Skill is Row {
  from as "from_language"
  to as "to_language"
}

pub type WorkKind = private | court_appointed
pub WorkKind is Json, Row

pub data Work { party: PartyName, kind: WorkKind }

pub data Interpreter {
  id: Int,
  has_video: Bool,
  skills: List<Skill>,
  availability: List<Span>,
  other_hearings: List<Span>,
  earlier_work: List<Work>,
}

pub data Participant { name: Text, speaks: List<Text>, understands: List<Text>, has_video: Bool }

// The two things that each participant has to be able to do.
pub type Side = speak | understand
pub Side is Json

pub fn Participant.languages_to(self, side: Side) -> [Text] {
  match side {
    :speak => @speaks
    :understand => @understands
  }
}

// A hearing that's being staffed at `now`. It may have begun.
pub data Hearing {
  time: Span,
  now: Moment,
  has_video: Bool,
  court_language: Text,
  policy: Policy,
  parties: PartyIndex,
  participants: List<Participant>,
  signed_languages: Set<Text>,
  // Those who were to attend when it was last staffed, and the paths that they were given.
  last_staffed: List<(Participant, Paths)> = [],
} where now < time.ends_at

pub fn Hearing.time_left(self) -> Span { Span { ..@time, starts_at: max(@time.starts_at, @now) } }

pub fn Hearing.team_size(self) -> TeamSize { @policy.team_size_for(@time.length()) }
