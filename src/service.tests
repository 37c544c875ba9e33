// Runs the whole server against a plain model. The planner's proofs stop at what it's told, so this
// is what checks the SQL that feeds it and saves its answer.
import json
import keys
import random { Rng }
import server/scenarios
import ./facts { Skill }
import ./fields
import ./notices { Attendee, Notice, Role }
import ./policy { Credential, Policy }
import ./samples { pick }
import ./scenes { admin, fake_keys, on_march_2 }
import ./service_model as model { World }
import ./spans { Span }

with scenarios, Keys, keys.KeyChecks = fake_keys()

const names: List<Text> = ["Acme", "Bolt", "Crane", "Delta", "Elm"]

fn any_policy(edit rng: Rng) -> Policy {
  refused = Credential.all.get(rng.below(4))
  Policy {
    credentials: Credential.all.filter(each => each != refused),
    partners_after_minutes: pick(edit rng, [0, 60, 120]),
    team_size: 1 + rng.below(3),
  }
}

fn any_languages(edit rng: Rng) -> notices.Languages {
  List.filled_by(1 + rng.below(4) / 3, _ => fields.LanguageCode(pick(edit rng, model.languages)))
}

fn World.any_notice(self, edit rng: Rng) -> Notice {
  attendees = List.filled_by(1 + rng.below(3), _ => {
    speaks = any_languages(edit rng)
    Attendee {
      name: pick(edit rng, names),
      role: pick(edit rng, Role.all),
      speaks,
      understands: if rng.below(3) == 0 { any_languages(edit rng) } else { speaks },
      has_video: rng.below(5) > 0,
    }
  })

  start = @hour - 2 + rng.below(7)
  Notice {
    case_name: "Case {rng.below(1000)}",
    time: on_march_2(start, max(start, @hour) + 1 + rng.below(3)),
    has_video: rng.below(5) > 0,
    parties: [pick(edit rng, names)],
    participants: json.AsText(attendees),
    requested_interpreter: if @has_requests and rng.below(4) > 0 {
      pick(edit rng, @people).person.id
    } else {
      none
    },
  }
}

fn any_skills(edit rng: Rng) -> List<Skill> {
  model.languages.flat_map(from => {
    model.languages.filter(to => to != from and rng.below(5) == 0).map(to => {
      expires_at: Moment? = if rng.below(4) == 0 {
        on_march_2(0, 10 + rng.below(8)).ends_at
      } else {
        none
      }

      Skill { from, to, credential: pick(edit rng, Credential.all), expires_at }
    })
  })
}

// These are out of order, and may touch, overlap or leave a gap.
fn any_times(edit rng: Rng, now: Int) -> List<Span> {
  start = pick(edit rng, [7, now - 1]) + rng.below(3)
  noon = max(11 + rng.below(4), start + 1)
  [on_march_2(noon - 1 + rng.below(3), max(16, noon + 2) + rng.below(8)), on_march_2(start, noon)]
}

fn send_listing(who: model.Interpreter) {
  body = json.object()
    .put("has_video", who.has_video)
    .put("skills", who.skills)
    .put("availability", who.offered)
  expect who.person.client.put(who.person.path(), body.finish()).status() == 204
}

fn new_world(edit rng: Rng, has_requests: Bool) -> World {
  scenes.add_languages()
  courts = ["en", "es"].map(language => {
    policy = any_policy(edit rng)
    body = json.object().put("name", language).put("language", language).put("policy", policy)
    id = admin().post("/courts", body.finish()).int_at("id")
    model.Court { id, clerk: scenes.add_clerk("{language} clerk", id), language, policy }
  })

  people = List.filled_by(14, at => {
    model.Interpreter {
      person: scenes.add_interpreter("No. {at}"),
      skills: any_skills(edit rng),
      offered: any_times(edit rng, 8),
      has_video: at > 2,
    }
  })

  for each in people { send_listing(each) }
  World { courts, people, has_requests }
}

type Change = skills | times | video | new_work | removed_work

// Changes an interpreter's records. Each hearing that rules them out is staffed, soonest first.
fn World.change_interpreter(edit self, edit rng: Rng, who: Int) {
  edit each = @people[who]
  change = pick(edit rng, Change.all)
  match change {
    :skills => each.skills = any_skills(edit rng)
    :times => each.offered = any_times(edit rng, @hour)
    :video => each.has_video = not each.has_video
    :new_work => {
      (client, is_private) = (pick(edit rng, names), rng.below(4) > 0)
      reply = each.person.declare(client, if is_private { "private" } else { "court_appointed" })
      each.work.push(model.Work { id: reply.int_at("id"), client, is_private })
    }
    :removed_work => if each.work.pop() is some(work) {
      expect admin().delete("{each.person.path()}/work/{work.id}").status() == 204
    }
  }

  if change is :skills | :times | :video { send_listing(each) }
  @hearings.sort_by(at => at.notice.time.starts_at)
  for index in 0..@hearings.size {
    if not @may_keep(@hearings[index]) {
      @check_staffed(index)
      @seen.add("restaffed for {change}")
    }
  }
}

type Request = amend | staff_again | cancel

fn World.change_hearing(edit self, edit rng: Rng, index: Int) {
  at = copy @hearings[index]
  (request, new) = (pick(edit rng, Request.all), @any_notice(edit rng))
  court = pick(edit rng, @courts + [at.court, at.court, at.court])

  // No earlier copy of the hearing will do, whoever amends it and however it has changed since.
  for stale in 1..at.revision {
    expect court.clerk.amend(new, stale, at.id).status()
      == if court.id == at.court.id { 409 } else { 404 }
    @seen.add("stale")
  }

  revision: Int? = if at.id % 2 == 0 { at.revision } else { none }
  status = match request {
    :amend => court.clerk.amend(new, revision, at.id).status()
    :staff_again => court.clerk.restaff(at.id).status()
    :cancel => court.clerk.client.delete(at.path()).status()
  }

  @seen.add("{status}")
  if court.id != at.court.id {
    expect status == 404
  } else if @is_over(at) {
    expect status == 409
  } else if request == :cancel {
    expect status == 204 and court.clerk.client.get(at.path()).status() == 404
    _ = @hearings.remove(index)
  } else {
    expect status == 200
    if request == :amend {
      @hearings[index].notice = new
      @hearings[index].revision += 1
    }

    @check_staffed(index)
  }
}

// Those who are booked are likelier to be picked, since it's their changes that can restaff.
fn World.any_position(self, edit rng: Rng) -> Int {
  booked = @hearings.filter(at => not @is_over(at)).flat_map(at => at.booked())
  id = pick(edit rng, @people.map(each => each.person.id) + booked + booked)
  @people.find_where(each => each.person.id == id) else panic("only they are booked")
}

fn World.take_step(edit self, edit rng: Rng) {
  (who, court) = (@any_position(edit rng), rng.below(@courts.size))
  match rng.below(12) {
    0 => {
      @courts[court].policy = any_policy(edit rng)
      scenes.set_policy(@courts[court].policy, @courts[court].id)
    }
    1..=6 => @change_interpreter(edit rng, who)
    else => if rng.below(8) < @hearings.count(at => not @is_over(at)) {
      @change_hearing(edit rng, rng.below(@hearings.size))
    } else {
      new = @any_notice(edit rng)
      id = @courts[court].clerk.schedule(new).int_at("id")
      @hearings.push(model.Hearing { id, court: @courts[court], notice: new })
      @check_staffed(@hearings.size - 1)
    }
  }

  @note_late_starts()
  @check_kept()
  @check_bookings(@people[who].person)
}

test "the server agrees with a plain model" {
  set_time_limit(5m)
  seed = each(1, 2, 3, 4, 5)
  var rng = random.new(seed)
  scenes.with_server(() => {
    var world = new_world(edit rng, has_requests: seed > 3)
    for hour in 8..14 {
      world.hour = hour
      scenes.wait_until(on_march_2(hour, hour + 1).starts_at)
      for _ in 0..40 { world.take_step(edit rng) }
    }

    for outcome in [
      "same_language",
      "direct",
      "relay",
      "missing",
      "partners",
      "doubled_up",
      "ready",
      "short_handed",
      "unserved",
      "200",
      "204",
      "404",
      "409",
      "stale",
      "restaffed for skills",
      "restaffed for times",
      "restaffed for new_work",
      "start not offered",
      "elsewhere at the start",
    ] {
      expect world.seen.has(outcome)
    }

    for outcome in ["booked", "unavailable", "no_place"] {
      expect world.seen.has("request {outcome}") == world.has_requests
    }
  })
}

// The model's hearings take whole hours, so it only moves to such a time.
fn World.search_and_move(edit self, edit rng: Rng, index: Int) {
  at = copy @hearings[index]
  hours = List.filled_by(12, _ => @hour - 1 + rng.below(9))
  items = @check_search(at, hours, pick(edit rng, [20, 60, 120]), 1 + rng.below(8))
  whole = items.filter(
    each => [each.time.starts_at, each.time.ends_at].all(end => end.seconds() % 3600 == 0)
  )
  if whole.is_empty() { return }

  item = pick(edit rng, whole)
  for better in [
    model.Item { ..item, status: "ready" },
    model.Item { ..item, relays: max(item.relays - 1, 0) },
  ] {
    if better != item {
      expect at.court.clerk.move(json.encode(better), at.id).status() == 409
    }
  }

  @check_kept()
  expect at.court.clerk.move(json.encode(item), at.id).text_at("status") == item.status
  @hearings[index].notice.time = item.time
  @hearings[index].revision += 1
  @check_staffed(index)
  @seen.add("moved {item.status}")
}

test "searches agree with a plain model, and a move to a listed time gives just what was listed" {
  set_time_limit(5m)
  seed = each(1, 2, 3)
  var rng = random.new(seed)
  scenes.with_server(() => {
    var world = new_world(edit rng, has_requests: seed > 2)
    for hour in 8..13 {
      world.hour = hour
      scenes.wait_until(on_march_2(hour, hour + 1).starts_at + 1s)
      for _ in 0..20 {
        world.take_step(edit rng)
        index = rng.below(world.hearings.size + 1)
        if world.hearings.get(index) is some(at) and not world.is_over(at) {
          world.search_and_move(edit rng, index)
        }
      }
    }

    for outcome in ["moved ready", "moved short_handed", "never served", "ranked by relays"] {
      expect world.seen.has(outcome)
    }
  })
}
