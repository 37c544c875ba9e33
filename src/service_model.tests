// A plain model of the service, written from SPEC.md, README.md and NOTES.md. It doesn't choose
// interpreters, but says whether the server's choice is allowed. Times are hours of March 2.
import json { Json }
import ./facts { Direction, Skill }
import ./notices { Attendee, Notice }
import ./policy { Policy }
import ./scenes { Person, on_march_2 }
import ./spans { Span }

pub const languages: List<Text> = ["en", "es", "fr", "mam", "ase"]

pub data Court { id: Int, clerk: Person, language: Text, policy: Policy }
pub data Work { id: Int, client: Text, is_private: Bool }

pub data Interpreter {
  person: Person,
  skills: List<Skill> = [],
  offered: List<Span> = [],
  has_video: Bool = false,
  work: List<Work> = [],
}

pub data Link is Json { from: Text, to: Text, interpreter: Int, partners: List<Int> }

pub fn Link.team(self) -> List<Int> { [@interpreter] + @partners }

fn Link.pair(self) -> List<Text> { [@from, @to].sorted() }

// `court` is as it was, and `body` is what its clerk was shown, when the hearing was last staffed.
pub data Hearing {
  id: Int,
  court: Court,
  notice: Notice,
  revision: Int = 1,
  links: List<Link> = [],
  body: Text = "",
}

pub fn Hearing.path(self) -> Text { "/hearings/{@id}" }

pub fn Hearing.booked(self) -> List<Int> {
  Set.of(@links.flat_map(link => link.team())).keys().sorted()
}

fn Hearing.team_size(self) -> Int {
  minutes = (@notice.time.ends_at - @notice.time.starts_at).seconds() / 60
  if minutes > @court.policy.partners_after_minutes { @court.policy.team_size } else { 1 }
}

fn Hearing.has_party(self, name: Str) -> Bool {
  @notice.parties.any(party => party == name)
    or @notice.participants.value.any(each => each.role == :party and each.name == name)
}

fn Hearing.carries(self, language: Str, has_video: Bool) -> Bool {
  language != "ase" or (@notice.has_video and has_video)
}

// Returns each hour that has any of this span in it. Only a search tries parts of hours.
fn hours_of(span: Span) -> List<Int> {
  hours = List.filled_by(24, hour => hour)
  hours.filter(hour => {
    whole = on_march_2(hour, hour + 1)
    span.starts_at < whole.ends_at and whole.starts_at < span.ends_at
  })
}

// `seen` names the kinds of outcome so far, so that a test can tell that it reached them.
pub data World {
  courts: List<Court>,
  people: List<Interpreter>,
  hearings: List<Hearing> = [],
  has_requests: Bool,
  hour: Int = 8,
  seen: Set<Text> = Set(),
}

fn World.hours_left(self, at: Hearing) -> List<Int> {
  hours_of(at.notice.time).filter(each => each >= @hour)
}

pub fn World.is_over(self, at: Hearing) -> Bool { @hours_left(at).is_empty() }

fn World.is_free(self, at: Hearing, who: Interpreter) -> Bool {
  hours = @hours_left(at)
  clashing = @hearings.filter(other => {
    other.id != at.id and hours_of(other.notice.time).any(hour => hours.has(hour))
  })

  hours.all(hour => who.offered.any(span => hours_of(span).has(hour)))
    and not clashing.any(other => other.booked().has(who.person.id))
}

fn Hearing.is_qualified(self, who: Interpreter, from: Str, to: Str) -> Bool {
  who.skills.any(skill => {
    skill.from == from
      and skill.to == to
      and @court.policy.credentials.has(skill.credential)
      and not (skill.expires_at is some(expiry) and expiry < @notice.time.ends_at)
  })
    and @carries(from, who.has_video)
    and @carries(to, who.has_video)
}

fn Hearing.has_client_of(self, who: Interpreter) -> Bool {
  who.work.any(work => work.is_private and @has_party(work.client))
}

// Returns the ids of those who could interpret from one language to another at this hearing.
fn World.able(self, at: Hearing, from: Str, to: Str) -> List<Int> {
  @people
    .filter(
      each => at.is_qualified(each, from, to) and @is_free(at, each) and not at.has_client_of(each)
    )
    .map(each => each.person.id)
}

pub fn World.may_keep(self, at: Hearing) -> Bool {
  @is_over(at) or at.links.all(link => link.team().all(id => @able(at, link.from, link.to).has(id)))
}

fn World.best_kind(self, at: Hearing, wanted: [Direction]) -> Text {
  if wanted.any(each => each.from == each.to) { return "same_language" }
  if wanted.any(each => not @able(at, each.from, each.to).is_empty()) { return "direct" }
  has_relay = wanted.any(each => {
    languages.any(shared => {
      @able(at, each.from, shared).any(a => @able(at, shared, each.to).any(b => a != b))
    })
  })

  if has_relay { "relay" } else { "missing" }
}

// Checks one participant's way to speak or to understand, and returns its links.
fn World.check_path(edit self, at: Hearing, wanted: [Direction], path: json.Node) -> List<Link> {
  kind = path.at("kind").text()
  expect kind == @best_kind(at, wanted)
  @seen.add(kind)
  if kind == "same_language" or kind == "missing" { return [] }

  var links = List<Link>()
  if kind == "direct" { links = [path.decode<Link>()] }
  if kind == "relay" {
    links = [path.at("first").decode<Link>(), path.at("second").decode<Link>()]
    expect links[0].to == links[1].from and not links[0].team().any(id => links[1].team().has(id))
  }

  expect wanted.has(Direction { from: links[0].from, to: links[links.size - 1].to })
  links
}

data Gap is Json { participant: Int, name: Text, cannot: Text, reason: Text }
data Shortage is Json { from: Text, to: Text, missing: Int }

// For speaking and for understanding, returns the directions that would do, and the gap if none
// does.
fn Hearing.needs_of(self, position: Int) -> List<(List<Direction>, Gap)> {
  who = @notice.participants.value[position]
  [("speak", who.speaks), ("understand", who.understands)].map(((side, own)) => {
    usable = own.filter(language => @carries(language, who.has_video))
    inward = usable.map(language => Direction { from: language, to: @court.language })
    wanted = if side == "speak" { inward } else { inward.map(each => each.reversed()) }
    reason = if usable.is_empty() { "needs_video" } else { "no_interpreter" }
    (wanted, Gap { participant: position, name: who.name, cannot: side, reason })
  })
}

// Checks each team, and returns the partners that are missing.
fn World.check_teams(self, at: Hearing) -> Set<Shortage> {
  var shortages = Set<Shortage>()
  for link in at.links {
    (team, able) = (link.team(), @able(at, link.from, link.to))
    elsewhere = at.links.filter(other => other.pair() != link.pair()).flat_map(each => each.team())
    expect team.all(id => able.has(id)) and Set.of(team).size == team.size <= at.team_size()
    expect not link.partners.any(id => elsewhere.has(id))
    if team.size < at.team_size() {
      expect able.all(id => team.has(id) or elsewhere.has(id))
      shortages.add(Shortage { from: link.from, to: link.to, missing: at.team_size() - team.size })
    }
  }

  shortages
}

// This doesn't look for other ways to fit someone in, which seating.tests does.
fn World.check_request(edit self, at: Hearing, outcome: Text?) {
  expect (outcome is none) == (at.notice.requested_interpreter is none)
  id = at.notice.requested_interpreter else return
  who = @people.first_where(each => each.person.id == id) else panic("only they are requested")
  fits = at.links.any(link => at.is_qualified(who, link.from, link.to))
  expect (outcome == "booked") == at.booked().has(id)
  expect not at.links.any(link => link.partners.has(id))
  if not @is_free(at, who) {
    expect outcome == "unavailable"
  } else if fits {
    expect outcome == if at.has_client_of(who) { "unavailable" } else { "booked" }
  } else if not at.has_client_of(who) {
    expect outcome != "unavailable"
  }

  if outcome is some(shown) { @seen.add("request {shown}") }
}

// Reads a hearing that the server should just have staffed, checks it, and remembers it.
pub fn World.check_staffed(edit self, index: Int) {
  var at = copy @hearings[index]
  at.court = @courts[at.court.id - 1]
  reply = at.court.clerk.client.get(at.path())
  shown = json.parse(reply.body)
  expect json.decode<Notice>(reply.body) == at.notice and reply.int_at("revision") == at.revision
  expect shown.at("policy").decode<Policy>() == at.court.policy

  (at.links, at.body) = ([], reply.body)
  var gaps = List<Gap>()
  for position, who in at.notice.participants.value {
    paths = shown.at("paths").item(position)
    expect paths.at("name").text() == who.name
    for (wanted, gap) in at.needs_of(position) {
      at.links += @check_path(at, wanted, paths.at(gap.cannot))
      if paths.at(gap.cannot).at("kind").text() == "missing" { gaps.push(gap) }
    }
  }

  @check_request(at, shown.at("request_outcome").opt_text())
  shortages = @check_teams(at)
  doubled_up = at.booked().filter(id => {
    Set.of(at.links.filter(link => link.team().has(id)).map(link => link.pair())).size > 1
  })

  report = shown.at("report")
  expect report.at("unserved").decode<List<Gap>>() == gaps
  expect Set.of(report.at("missing_partners").decode<List<Shortage>>()) == shortages
  expect report.at("doubled_up").decode<List<Int>>().sorted() == doubled_up
  is_short = not shortages.is_empty() or not doubled_up.is_empty()
  status = if not gaps.is_empty() {
    "unserved"
  } else if is_short {
    "short_handed"
  } else {
    "ready"
  }

  expect reply.text_at("status") == status and scenes.booked(reply) == at.booked()

  @seen.add(status)
  if at.links.any(link => not link.partners.is_empty()) { @seen.add("partners") }
  if not doubled_up.is_empty() { @seen.add("doubled_up") }
  @hearings[index] = at
}

pub data Item is Json { time: Span, status: Text, relays: Int }

fn Item.rank(self) -> (Int, Bool, Moment) { (@relays, @status == "short_handed", @time.starts_at) }

fn Item.clashes(self, other: Item) -> Bool {
  max(@time.starts_at, other.time.starts_at) < min(@time.ends_at, other.time.ends_at)
}

// Searches some hours for a hearing, checks the reply, and returns its items. The clock is just
// past the hour. Whether a time is `ready` depends on who is chosen, so only a move can check that.
pub fn World.check_search(
  edit self,
  at: Hearing,
  hours: [Int],
  minutes: Int,
  limit: Int,
) -> List<Item> {
  reply =
    at.court.clerk.search(hours.map(hour => on_march_2(hour, hour + 1)), at.id, minutes, limit)
  items = json.decode<List<Item>>(reply.json_at("items"))
  var moved = Hearing { ..at, court: @courts[at.court.id - 1] }
  var served = List<Item>(), gaps_by_time = List<List<Gap>>()
  for quarter in 4 * @hour + 1..96 {
    starts_at = on_march_2(0, 1).starts_at + 15m * quarter
    moved.notice.time = Span { starts_at, ends_at: starts_at + 1m * minutes }
    if not hours_of(moved.notice.time).all(hour => hours.has(hour)) { continue }

    var gaps = List<Gap>(), relays = 0
    for position in 0..at.notice.participants.value.size {
      for (wanted, gap) in moved.needs_of(position) {
        kind = @best_kind(moved, wanted)
        if kind == "relay" { relays += 1 }
        if kind == "missing" { gaps.push(gap) }
      }
    }

    if gaps.is_empty() {
      served.push(Item { time: moved.notice.time, status: "short_handed", relays })
    }

    gaps_by_time.push(gaps)
  }

  expect items.size <= limit
  for position, item in items {
    expect served.has(Item { ..item, status: "short_handed" })
    expect items[..position].all(better => better.rank() < item.rank() and not better.clashes(item))
  }

  for item in served {
    better = items.filter(each => each.rank() <= item.rank())
    expect better.size == limit or better.any(each => each.clashes(item))
  }

  always = (gaps_by_time.first() else []).filter(gap => gaps_by_time.all(gaps => gaps.has(gap)))
  expect json.decode<List<Gap>>(reply.json_at("never_served")) == always
  if not always.is_empty() { @seen.add("never served") }
  if Set.of(items.map(item => item.relays)).size > 1 { @seen.add("ranked by relays") }
  items
}

// Notes whether anyone is booked who couldn't have been at their hearing's start.
pub fn World.note_late_starts(edit self) {
  for each in @people {
    theirs = @hearings.filter(at => at.booked().has(each.person.id))
    for at in theirs.filter(at => not @is_over(at)) {
      first = hours_of(at.notice.time)[0]
      if not each.offered.any(span => hours_of(span).has(first)) { @seen.add("start not offered") }
      if theirs.any(other => other.id != at.id and hours_of(other.notice.time).has(first)) {
        @seen.add("elsewhere at the start")
      }
    }
  }
}

// No hearing changes unless it's staffed, and each one that isn't over can still go ahead.
pub fn World.check_kept(self) {
  for at in @hearings {
    expect at.court.clerk.client.get(at.path()).body == at.body and @may_keep(at)
  }
}

pub fn World.check_bookings(self, person: Person) {
  theirs = @hearings
    .filter(at => at.booked().has(person.id) and not @is_over(at))
    .sorted_by(at => at.notice.time.starts_at)
  reply = person.client.get("{person.path()}/bookings")
  expect reply.int_at("items.size") == theirs.size
  for position, at in theirs {
    item = "items.{position}"
    expect reply.int_at("{item}.hearing_id") == at.id
    expect json.decode<Span>(reply.json_at("{item}.time")) == at.notice.time
    expect Set.of(json.decode<List<Link>>(reply.json_at("{item}.links")))
      == Set.of(at.links.filter(link => link.team().has(person.id)))
  }
}
