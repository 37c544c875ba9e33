// Reads what the planner needs to know. This leaves out rows that can't matter to the hearing, and
// leaves every decision to the planner.
import sql { Row }
import server/db { Tx }
import server/row
import ./access { Profile }
import ./facts { Hearing, Interpreter, Participant, Skill, Work, WorkKind }
import ./listings { Account, SkillRow, SpanRow }
import ./notices { Attendee, Notice }
import ./party_index { PartyIndex }
import ./party_names { PartyName, Sieve }
import ./plans { Paths }
import ./policy { Policy }
import ./spans { Span }

spec fn describes(told: Participant, attendee: Attendee) -> Bool {
  told.name == attendee.name and told.has_video == attendee.has_video and every language: Text {
    told.speaks.has(language) == (any code in attendee.speaks { code == language })
      and told.understands.has(language) == (any code in attendee.understands { code == language })
  }
}

fn participant(attendee: Attendee) -> Participant {
  claim describes(result, attendee)

  Participant {
    name: attendee.name,
    speaks: attendee.speaks.map(code => Text(code)),
    understands: attendee.understands.map(code => Text(code)),
    has_video: attendee.has_video,
  }
}

pub fn hearing(
  edit tx: Tx,
  notice: Notice,
  court_language: Text,
  policy: Policy,
  now: Moment,
  last_staffed: [(Attendee, Paths)],
) -> Hearing {
  claim if succeeds {
    result.time == notice.time
      and result.now == now
      and result.has_video == notice.has_video
      and result.court_language == court_language
      and result.policy == policy
  }

  // The planner is told of every party, and of no other name.
  claim if succeeds {
    result.parties.names.size == notice.party_names().size
      and every at, typed in notice.party_names() {
        identical(result.parties.names[at], PartyName(typed))
      }
  }

  // It's told of everyone who attends, with their own languages and video.
  claim if succeeds {
    result.participants.size == notice.participants.value.size
      and every at, attendee in notice.participants.value {
        describes(result.participants[at], attendee)
      }
  }

  Hearing {
    time: notice.time,
    now,
    has_video: notice.has_video,
    court_language,
    policy,
    parties: PartyIndex(notice.party_names().map(name => PartyName(name))),
    participants: notice.participants.value.map(each => participant(each)),
    last_staffed: last_staffed.map(((attendee, paths)) => (participant(attendee), paths)),
    signed_languages: Set.of(tx.all<Text>("select code from {access.languages()} where is_signed")),
  }
}

// The part of an interpreter's records that's the same for all of their hearings.
pub data Listing {
  account: Account,
  skills: List<Skill>,
  availability: List<Span>,
  has_any_conflict: Bool,
}

// `parties` are those of all of their hearings. Usually none is a client, and it's much quicker to
// find that out for many hearings at once.
pub fn listing(edit tx: Tx, profile: Profile, parties: Set<Text>) -> Listing {
  account = listings.account(edit tx, profile)
  skills = listings.skills(edit tx, profile)

  // With no skills their work can't matter, so no amount of it keeps them from being unlisted.
  has_any_conflict = not skills.is_empty() and parties.keys().chunks(batch_size).any(batch => {
    index = PartyIndex(batch.map(name => PartyName(name)))
    find_conflicts(edit tx, index, [account]).entries.has(profile.id)
  })

  availability = listings.availability(edit tx, profile)
  Listing { account, skills, availability, has_any_conflict }
}

// This is for a hearing that they're already booked for, which can't clash with their others.
pub fn interpreter(edit tx: Tx, listed: Listing, hearing: Hearing) -> Interpreter {
  claim if succeeds { result.earlier_work.size <= 1 }

  conflicts = if listed.has_any_conflict {
    find_conflicts(edit tx, hearing.parties, [listed.account])
  } else {
    Conflicts {}
  }

  Interpreter {
    id: listed.account.id,
    has_video: listed.account.has_video,
    skills: listed.skills,
    availability: listed.availability,
    other_hearings: [],
    earlier_work: conflicts.work_of(listed.account.id),
  }
}

// Returns those who have a skill that one of the hearing's paths could use, and whoever is
// `requested`, with what's needed to tell whether they're free at any time within `during`. Who
// they are and their order don't depend on any time, so a search can read them once.
pub fn candidates(
  edit tx: Tx,
  hearing: Hearing,
  hearing_id: Int,
  during: [Span],
  requested: Int?,
) -> List<Interpreter> {
  // One conflict is enough to exclude someone, and thousands wouldn't fit in memory.
  claim if succeeds {
    every person in result { person.earlier_work.size <= 1 }
  }

  skills = useful_skills(edit tx, hearing)
  var ids = Set.of(skills.map(found => found.interpreter_id)).keys()
  if requested is some(id) { _ = ids.push_unique(id) }

  accounts = in_order_of_choice(edit tx, ids, hearing_id)
  conflicts = find_conflicts(edit tx, hearing.parties, accounts)
  var people = Map.of(accounts, each => (each.id, unlisted(each, conflicts.work_of(each.id))))
  for found in take skills { people[found.interpreter_id].skills.push(found.skill) }

  for found in times_offered(edit tx, ids, during) {
    people[found.interpreter_id].availability.push(found.span)
  }

  for found in other_bookings(edit tx, ids, during, hearing_id) {
    people[found.interpreter_id].other_hearings.push(found.span)
  }

  people.values()
}

// Someone whose skills and times are still to be added.
fn unlisted(account: Account, take earlier_work: List<Work>) -> Interpreter {
  Interpreter {
    id: account.id,
    has_video: account.has_video,
    skills: [],
    availability: [],
    other_hearings: [],
    earlier_work,
  }
}

// A path can only use a skill that has a participant's language, or that joins the court's to one
// that a relay could share.
fn useful_skills(edit tx: Tx, hearing: Hearing) -> List<SkillRow> {
  court = hearing.court_language
  spoken = hearing.participants.flat_map(each => each.speaks + each.understands)
  own = Set.of(spoken.filter(language => language != court)).keys()
  shared = tx.all<Text>("""
    select to_language from {access.all_skills()} where from_language = any({own})
    union select from_language from {access.all_skills()} where to_language = any({own})
    """)

  useful = access.all_skills().where("""
    (from_language = any({own}) or to_language = any({own})
      or (to_language = {court} and from_language = any({shared}))
      or (from_language = {court} and to_language = any({shared})))
    """)

  tx.all<SkillRow>("select * from {useful} order by id")
}

// Those who are booked for this hearing come first, so that they tend to keep it. Next are those
// with the fewest skills, which leaves someone with a rare language free for another hearing.
fn in_order_of_choice(edit tx: Tx, ids: [Int], hearing_id: Int) -> List<Account> {
  tx.all<Account>("""
    select id, name, has_video from {access.all_accounts()} where id = any({ids})
    order by
      id not in (select interpreter_id from {access.all_bookings()} where hearing_id = {hearing_id}),
      (select count(*) from {access.all_skills()} where interpreter_id = account.id),
      id
    """)
}

fn times_offered(edit tx: Tx, ids: [Int], during: [Span]) -> List<SpanRow> {
  tx.all<SpanRow>("""
    select * from {access.all_availability()}
    where interpreter_id = any({ids}) and {overlapping(during)}
    """)
}

fn other_bookings(edit tx: Tx, ids: [Int], during: [Span], hearing_id: Int) -> List<SpanRow> {
  tx.all<SpanRow>("""
    select * from {access.all_bookings()}
    where interpreter_id = any({ids}) and {overlapping(during)}
      and hearing_id <> {hearing_id}
    """)
}

// The first line is for the B-tree indexes. Writing '[)' keeps Postgres from using the bookings'
// GiST index instead, through which a serializable transaction can miss a conflict.
fn overlapping(spans: [Span]) -> sql.Fragment<SpanRow> {
  (starts, ends) = (spans.map(span => span.starts_at), spans.map(span => span.ends_at))
  """
    starts_at < {ends.max()} and ends_at > {starts.min()}
      and tstzrange(starts_at, ends_at, '[)') && (select range_agg(tstzrange(span.first, span.last))
        from unnest({starts}::timestamptz[], {ends}::timestamptz[]) span (first, last))
    """
}

// For each interpreter who has any, one entry of private work that matches a party. Their own
// name counts as such an entry, so it rules them out, and is hidden, just as a client is.
type Conflicts { entries: Map<Int, Work> = Map() }

fn Conflicts.work_of(self, id: Int) -> List<Work> {
  if @entries.get(id) is some(work) { [work] } else { [] }
}

fn Conflicts.add_if_party(edit self, id: Int, typed: Str, parties: PartyIndex) {
  if @entries.has(id) { return }

  party = PartyName(typed)
  if parties.has_match(party) { @entries[id] = Work { party, kind: :private } }
}

data Declared is Row { interpreter_id: Int, party: Text }

const batch_size = 500

// The database only rules out entries that can't match. That may leave more than a request has the
// memory or the CPU time to read at once, so they're read in batches.
fn find_conflicts(edit tx: Tx, parties: PartyIndex, accounts: [Account]) -> Conflicts {
  ids = accounts.map(account => account.id)
  (keys, patterns) = (parties.keys.keys(), party_names.key_patterns(parties.names))
  any_mark = "[{party_names.disguised_marks}]"

  // Saved keys may have the case of a rare letter. That can't matter if the parties' keys are
  // ASCII.
  may_differ_in_case = not keys.all(key => Text(key).is_ascii())
  likely = row.required(tx.one<List<Int>>("""
    select coalesce(array_agg(id), '\{}') from {access.all_earlier_work()}
    where interpreter_id = any({ids}) and kind = {WorkKind.private}
      and (party_keys[1] like any({patterns}) or party_keys && {keys}::text[]
        or (party_keys[1] ~ {any_mark}
          and translate(party_keys[1], {party_names.disguised_marks}, '') like any({patterns}))
        or ({may_differ_in_case} and party ~ {party_names.any_rare_letter}))
    """))

  var conflicts = Conflicts {}
  sieve = Sieve(parties.names)
  for account in accounts {
    if sieve.may_match(account.name) { conflicts.add_if_party(account.id, account.name, parties) }
  }

  for batch in likely.chunks(batch_size) {
    for found in tx.all<Declared>(
      "select interpreter_id, party from {access.all_earlier_work()} where id = any({batch})"
    ) {
      conflicts.add_if_party(found.interpreter_id, found.party, parties)
    }
  }

  conflicts
}
