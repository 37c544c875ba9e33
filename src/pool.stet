// Reads what the planner needs to know. This leaves out rows that can't matter to the hearing, and
// leaves every decision to the planner.
import sql { Row }
import server/db { Tx }
import ./access { Profile }
import ./conflicts
import ./facts { Hearing, Interpreter, Participant, Skill, Work }
import ./listings { Account, SkillRow, SpanRow }
import ./notices { Attendee, Notice }
import ./party_index { PartyIndex }
import ./party_names { PartyName }
import ./plans { Paths }
import ./policy { Policy }
import ./spans { Span }

spec fn describes(told: Participant, attendee: Attendee) -> Bool {
  told.name == attendee.name and told.has_video == attendee.has_video and every language: Text {
    told.speaks.has(language) == (any code in attendee.speaks { code == language })
      and told.understands.has(language) == (any code in attendee.understands { code == language })
  }
}

fn participant(attendee: Attendee) -> Participant {
  claim describes(result, attendee)

  Participant {
    name: attendee.name,
    speaks: attendee.speaks.map(code => Text(code)),
    understands: attendee.understands.map(code => Text(code)),
    has_video: attendee.has_video,
  }
}

pub fn hearing(
  edit tx: Tx,
  notice: Notice,
  court_language: Text,
  policy: Policy,
  now: Moment,
  last_staffed: [(Attendee, Paths)],
) -> Hearing {
  claim if succeeds {
    result.time == notice.time
      and result.now == now
      and result.has_video == notice.has_video
      and result.court_language == court_language
      and result.policy == policy
  }

  // The planner is told of every party, and of no other name.
  claim if succeeds {
    result.parties.names.size == notice.party_names().size
      and every at, typed in notice.party_names() {
        identical(result.parties.names[at], PartyName(typed))
      }
  }

  // It's told of everyone who attends, with their own languages and video.
  claim if succeeds {
    result.participants.size == notice.participants.value.size
      and every at, attendee in notice.participants.value {
        describes(result.participants[at], attendee)
      }
  }

  Hearing {
    time: notice.time,
    now,
    has_video: notice.has_video,
    court_language,
    policy,
    parties: PartyIndex(notice.party_names().map(name => PartyName(name))),
    participants: notice.participants.value.map(each => participant(each)),
    last_staffed: last_staffed.map(((attendee, paths)) => (participant(attendee), paths)),
    signed_languages: Set.of(tx.all<Text>("select code from {access.languages()} where is_signed")),
  }
}

// The part of an interpreter's records that's the same for all of their hearings.
pub data Listing {
  account: Account,
  skills: List<Skill>,
  availability: List<Span>,
  has_any_conflict: Bool,
}

// `parties` are those of all of their hearings. Usually none is a client, and it's much quicker to
// find that out for many hearings at once.
pub fn listing(edit tx: Tx, profile: Profile, parties: Set<Text>) -> Listing {
  account = listings.account(edit tx, profile)
  skills = listings.skills(edit tx, profile)

  // With no skills their work can't matter, so no amount of it keeps them from being unlisted.
  has_any_conflict = not skills.is_empty()
    and parties.keys().chunks(conflicts.batch_size).any(batch => {
      index = PartyIndex(batch.map(name => PartyName(name)))
      not conflicts.find(edit tx, index, [account]).is_empty()
    })

  availability = listings.availability(edit tx, profile)
  Listing { account, skills, availability, has_any_conflict }
}

// This is for a hearing that they're already booked for, which can't clash with their others.
pub fn interpreter(edit tx: Tx, listed: Listing, hearing: Hearing) -> Interpreter {
  claim if succeeds { result.earlier_work.size <= 1 }

  earlier_work = if listed.has_any_conflict {
    conflicts.find(edit tx, hearing.parties, [listed.account]).work_of(listed.account.id)
  } else {
    []
  }

  Interpreter {
    id: listed.account.id,
    has_video: listed.account.has_video,
    skills: listed.skills,
    availability: listed.availability,
    other_hearings: [],
    earlier_work,
  }
}

// Returns those who have a skill that one of the hearing's paths could use, and whoever is
// `requested`, with what's needed to tell whether they're free at any time within `during`. Who
// they are and their order don't depend on any time, so a search can read them once.
pub fn candidates(
  edit tx: Tx,
  hearing: Hearing,
  hearing_id: Int,
  during: [Span],
  requested: Int?,
) -> List<Interpreter> {
  // One conflict is enough to exclude someone, and thousands wouldn't fit in memory.
  claim if succeeds {
    every person in result { person.earlier_work.size <= 1 }
  }

  skills = useful_skills(edit tx, hearing)
  var ids = Set.of(skills.map(found => found.interpreter_id)).keys()
  if requested is some(id) { _ = ids.push_unique(id) }

  accounts = in_order_of_choice(edit tx, ids, hearing_id)
  excluded = conflicts.find(edit tx, hearing.parties, accounts)
  var people = Map.of(accounts, each => (each.id, unlisted(each, excluded.work_of(each.id))))
  for found in take skills { people[found.interpreter_id].skills.push(found.skill) }

  for found in times_offered(edit tx, ids, during) {
    people[found.interpreter_id].availability.push(found.span)
  }

  for found in other_bookings(edit tx, ids, during, hearing_id) {
    people[found.interpreter_id].other_hearings.push(found.span)
  }

  people.values()
}

// Someone whose skills and times are still to be added.
fn unlisted(account: Account, take earlier_work: List<Work>) -> Interpreter {
  Interpreter {
    id: account.id,
    has_video: account.has_video,
    skills: [],
    availability: [],
    other_hearings: [],
    earlier_work,
  }
}

// A path can only use a skill that has a participant's language, or that joins the court's to one
// that a relay could share.
fn useful_skills(edit tx: Tx, hearing: Hearing) -> List<SkillRow> {
  court = hearing.court_language
  spoken = hearing.participants.flat_map(each => each.speaks + each.understands)
  own = Set.of(spoken.filter(language => language != court)).keys()
  shared = tx.all<Text>("""
    select to_language from {access.all_skills()} where from_language = any({own})
    union select from_language from {access.all_skills()} where to_language = any({own})
    """)

  useful = access.all_skills().where("""
    (from_language = any({own}) or to_language = any({own})
      or (to_language = {court} and from_language = any({shared}))
      or (from_language = {court} and to_language = any({shared})))
    """)

  tx.all<SkillRow>("select * from {useful} order by id")
}

// Those who are booked for this hearing come first, so that they tend to keep it. Next are those
// with the fewest skills, which leaves someone with a rare language free for another hearing.
fn in_order_of_choice(edit tx: Tx, ids: [Int], hearing_id: Int) -> List<Account> {
  tx.all<Account>("""
    select id, name, has_video from {access.all_accounts()} where id = any({ids})
    order by
      id not in (select interpreter_id from {access.all_bookings()} where hearing_id = {hearing_id}),
      (select count(*) from {access.all_skills()} where interpreter_id = account.id),
      id
    """)
}

fn times_offered(edit tx: Tx, ids: [Int], during: [Span]) -> List<SpanRow> {
  tx.all<SpanRow>("""
    select * from {access.all_availability()}
    where interpreter_id = any({ids}) and {overlapping(during)}
    """)
}

fn other_bookings(edit tx: Tx, ids: [Int], during: [Span], hearing_id: Int) -> List<SpanRow> {
  tx.all<SpanRow>("""
    select * from {access.all_bookings()}
    where interpreter_id = any({ids}) and {overlapping(during)}
      and hearing_id <> {hearing_id}
    """)
}

// The first line is for the B-tree indexes. Writing '[)' keeps Postgres from using the bookings'
// GiST index instead, through which a serializable transaction can miss a conflict.
fn overlapping(spans: [Span]) -> sql.Fragment<SpanRow> {
  (starts, ends) = (spans.map(span => span.starts_at), spans.map(span => span.ends_at))
  """
    starts_at < {ends.max()} and ends_at > {starts.min()}
      and tstzrange(starts_at, ends_at, '[)') && (select range_agg(tstzrange(span.first, span.last))
        from unnest({starts}::timestamptz[], {ends}::timestamptz[]) span (first, last))
    """
}
