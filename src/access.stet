// Who is calling, and which rows they may reach. A statement takes each table from one of these
// functions, so a handler can't forget whose rows they are.

import error
import json { Json }
import keys
import sql { Row }
import server/auth
import server/db { Tx }
import server/http { MaybeStaff, SignedIn, Staff }
import server/row_ids { Id }
import server/tables
import server/verbs

// ## Callers

// In order of rank, since the library knows a role by its number.
pub type Role = interpreter | clerk | admin
pub Role is Json
pub Role is Row

// The first migration adds this account, which is an admin.
const admin_id: Str = "1"

data TokenOwner is Row { id: Int, role: Role }

// The admin's token is a setting. Every other is stored, as its hash.
pub fn sign_in(request: http.SignInRequest, admin_token: keys.Key) -> auth.SignIn<Text> {
  proof = auth.verify_key("ADMIN_TOKEN", request.bearer(), admin_token) catch e {
    return auth.key_unavailable(e)
  }

  if proof is not none {
    return auth.by_proof_lookup(proof, _ => :found(copy admin_id, Int(Role.admin)))
  }

  auth.by_hash(request.bearer(), hash => {
    owner = Accounts.whole().find_by_token<TokenOwner>("token_hash", hash) else return :unknown
    :found("{owner.id}", Int(owner.role))
  })
}

pub check Clerk { pub id: Int, pub court_id: Int }

pub Clerk is verbs.Caller<Text> {
  checks = ["clerk"]

  fn admit(take by: SignedIn<Text>, _given: (), edit tx: Tx) -> Clerk {
    id = by.id.to_int() else panic("sign_in gives an account's id")
    court_id = tx.one<Int?>("select court_id from {Accounts.rows()} where id = {id}") else none
    Clerk { id, court_id: court_id else fail error.forbidden() }
  }
}

// Access to the records of the interpreter in the path, which is for them and for admins.
pub check Profile { pub id: Int, pub is_admin: Bool }

data InPath { id: Int }

pub Profile is verbs.Caller<Text> {
  checks = ["self_or_admin"]

  fn admit(take by: SignedIn<Text>, given: InPath, edit tx: Tx) -> Profile {
    is_admin = by.role == Int(Role.admin)
    if not is_admin and by.id != "{given.id}" { fail error.forbidden() }
    id = error.found(
      tx.one<Int>(
        "select id from {Accounts.rows()} where id = {given.id} and role = {Role.interpreter}"
      )
    )

    Profile { id, is_admin }
  }
}

// ## Tables

pub type Accounts {}
Accounts is tables.Shared { name = "account" }

pub fn accounts(_: Staff<Text>) -> sql.Writable<Accounts, sql.Everyone> { Accounts.rows() }

pub fn is_interpreter(edit tx: Tx, id: Int) -> Bool {
  tx.one<Role>("select role from {Accounts.rows()} where id = {id}") == :interpreter
}

pub type Languages {}

Languages is tables.Shared {
  name = "language"
  fixed = ["code", "is_signed"]
}

pub Languages is row_ids.Table {
  fn column() -> row_ids.Column { Languages.whole().ids_in("code") }
}

pub fn languages() -> sql.Rows<Languages> { Languages.rows().read_only() }

pub fn languages_to_edit(_: Staff<Text>) -> sql.Writable<Languages, sql.Everyone> {
  Languages.rows()
}

pub type Courts {}

Courts is tables.Shared {
  name = "court"
  fixed = ["language"]
}

pub Courts is row_ids.Table {
  Key = Int
  fn column() -> row_ids.Column { Courts.whole().ids_in("id") }
}

pub fn courts() -> sql.Rows<Courts> { Courts.rows().read_only() }

pub fn courts_to_edit(_: Staff<Text>) -> sql.Writable<Courts, sql.Everyone> { Courts.rows() }

pub type Skills {}
Skills is tables.Shared { name = "skill" }

pub type Availability {}
Availability is tables.Shared { name = "availability" }

pub type EarlierWork {}
EarlierWork is tables.Shared { name = "earlier_work" }

pub EarlierWork is row_ids.Table {
  Key = Int
  fn column() -> row_ids.Column { EarlierWork.whole().ids_in("id") }
}

// An interpreter's records. A change to them can rule out a booking, so package.stet only lets
// staffing.stet have these. Anyone else writes through `staffing.change_records`.
pub data Records {
  account: sql.Writable<Accounts, sql.Everyone>,
  skills: sql.Writable<Skills, sql.Everyone>,
  availability: sql.Writable<Availability, sql.Everyone>,
  work: sql.Writable<EarlierWork, sql.Everyone>,
}

pub fn records_of(profile: Profile) -> Records {
  Records {
    account: Accounts.rows().where("id = {profile.id}"),
    skills: Skills.rows().restrict_to("interpreter_id = {profile.id}"),
    availability: Availability.rows().restrict_to("interpreter_id = {profile.id}"),
    work: EarlierWork.rows().restrict_to("interpreter_id = {profile.id}"),
  }
}

pub fn account_of(profile: Profile) -> sql.Rows<Accounts> {
  Accounts.rows().read_only().where("id = {profile.id}")
}

pub fn skills_of(profile: Profile) -> sql.Rows<Skills> {
  all_skills().where("interpreter_id = {profile.id}")
}

pub fn availability_of(profile: Profile) -> sql.Rows<Availability> {
  all_availability().where("interpreter_id = {profile.id}")
}

pub fn work_of(profile: Profile) -> sql.Rows<EarlierWork> {
  all_earlier_work().where("interpreter_id = {profile.id}")
}

pub type Hearings {}

Hearings is tables.Shared {
  name = "hearing"
  fixed = ["court_id"]
}

pub type Bookings {}
Bookings is tables.Shared { name = "booking" }

pub fn hearings_of(clerk: Clerk) -> sql.Writable<Hearings, sql.Everyone> {
  Hearings.rows().restrict_to("court_id = {clerk.court_id}")
}

// The interpreters who are booked for one of the clerk's hearings.
pub fn booked_by(clerk: Clerk, hearing_id: Int) -> sql.Rows<Accounts> {
  Accounts.rows().read_only().where("""
    id in (select booking.interpreter_id from {Bookings.rows()}
      join {hearings_of(clerk)} on hearing.id = booking.hearing_id where hearing.id = {hearing_id})
    """)
}

// The hearings that an interpreter is booked for, and that aren't over.
pub fn hearings_ahead_of(profile: Profile) -> sql.Rows<Hearings> {
  Hearings.rows().read_only().where("""
    id in (select booking.hearing_id from {Bookings.rows()}
      where booking.interpreter_id = {profile.id} and booking.ends_at > now())
    """)
}

// ## Everyone's rows
// Staffing looks across all courts and interpreters. package.stet keeps other modules from these.

pub fn all_accounts() -> sql.Writable<Accounts, sql.Everyone> { Accounts.rows() }
pub fn all_skills() -> sql.Rows<Skills> { Skills.rows().read_only() }
pub fn all_availability() -> sql.Rows<Availability> { Availability.rows().read_only() }
pub fn all_earlier_work() -> sql.Rows<EarlierWork> { EarlierWork.rows().read_only() }
pub fn all_hearings() -> sql.Writable<Hearings, sql.Everyone> { Hearings.rows() }
pub fn all_bookings() -> sql.Writable<Bookings, sql.Everyone> { Bookings.rows() }
