// A hearing as its clerk describes it.
import json { AsText, Json }
import sql { Row }
import ./fields { LanguageCode, Name }
import ./spans { Span }

pub type Role = party | witness | counsel | other
pub type Languages = List<LanguageCode> where 1 <= it.size <= 5, "must list 1 to 5 languages"

pub data Attendee {
  name: Name,
  role: Role,
  speaks: Languages,
  understands: Languages,
  has_video: Bool,
}

pub Attendee is Json { is_saved = true }

pub type Attendees = List<Attendee> where 1 <= it.size <= 100, "must list 1 to 100 people"
pub type Parties = List<Name> where it.size <= 200, "must list at most 200 names"

pub data Notice {
  case_name: Name,
  time: Span,
  has_video: Bool,
  parties: Parties,
  participants: AsText<Attendees>,
  requested_interpreter: Int? = none,
}

pub Notice is Json, Row

// A party who attends counts, even if the clerk didn't also put them in `parties`.
pub fn Notice.party_names(self) -> List<Text> {
  claim every name: Text {
    result.has(name)
      == ((any listed in @parties { listed == name })
        or any each in @participants.value { each.role == :party and each.name == name })
  }

  attending = @participants.value.filter(each => each.role == :party)
  @parties.map(name => Text(name)) + attending.map(each => Text(each.name))
}

pub fn Notice.languages(self) -> List<Text> {
  codes = @participants.value.flat_map(each => each.speaks + each.understands)
  Set.of(codes.map(code => Text(code))).keys()
}
