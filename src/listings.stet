// What an interpreter has listed, as the database keeps it.
import sql { Row }
import server/db { Tx }
import server/row
import ./access { Profile }
import ./facts { Skill }
import ./spans { Span }

pub data Account { id: Int, name: Text, has_video: Bool }
pub Account is Row

pub data SkillRow { interpreter_id: Int, skill: Skill }
pub SkillRow is Row

// A span that someone has offered, or is booked for.
pub data SpanRow { interpreter_id: Int, span: Span }
pub SpanRow is Row

pub fn account(edit tx: Tx, profile: Profile) -> Account {
  row.required(tx.one<Account>("select id, name, has_video from {access.account_of(profile)}"))
}

pub fn skills(edit tx: Tx, profile: Profile) -> List<Skill> {
  tx.all<Skill>("select * from {access.skills_of(profile)} order by id")
}

pub fn availability(edit tx: Tx, profile: Profile) -> List<Span> {
  tx.all<Span>("select * from {access.availability_of(profile)} order by starts_at")
}
