# Interpreters for remote hearings

This HTTP service finds interpreters, so that everyone at a court hearing can speak and understand. A
clerk describes a hearing, and the service books people for it and reports whoever is left out. Several
courts share the interpreters. Booking is first come, first served, and needs no acceptance.

These pages use a few terms:

- A **link** is one step of interpreting, in one direction, such as from Mam to Spanish. Its **team** is
  an interpreter and any partners who take turns with them.
- A **path** is the links that carry a participant's speech to the court, or the court's to them. A
  direct path has one link. A **relay** has two, such as Mam to Spanish and then Spanish to English.
- A **pair of languages** covers both directions between two languages. Someone who works in more than
  one pair at a hearing is **doubled up**.

## Running it

You need Postgres 14 or later. These commands serve http://127.0.0.1:8080, on a development database.
`stet release` builds a program that uses the one that DATABASE_URL names.

```sh
export ADMIN_TOKEN=$(openssl rand -hex 16)
stet run &
```

Once it's ready, find a relay for a witness who speaks Mam:

```sh
send() { curl -s -X "$2" "127.0.0.1:8080$3" -H "Authorization: Bearer $1" ${4:+--json} ${4:+"$4"}; }
token() { send "$ADMIN_TOKEN" POST "/accounts/$1/token" | cut -d '"' -f 4; }

for code in en es mam; do
  send "$ADMIN_TOKEN" POST /languages '{"code":"'$code'","name":"'$code'","is_signed":false}'
done
send "$ADMIN_TOKEN" POST /courts '{"name":"Alder County","language":"en",
  "policy":{"credentials":["certified"],"partners_after_minutes":60,"team_size":2}}'
send "$ADMIN_TOKEN" POST /accounts '{"name":"Cleo","role":"clerk","court_id":1}'  # id 2
send "$ADMIN_TOKEN" POST /accounts '{"name":"Ann","role":"interpreter"}'          # id 3
send "$ADMIN_TOKEN" POST /accounts '{"name":"Bo","role":"interpreter"}'           # id 4
cleo=$(token 2) ann=$(token 3) bo=$(token 4)

list() {
  send "$1" PUT "/interpreters/$2" '{"has_video":true,
    "skills":[{"from":"'$3'","to":"'$4'","credential":"certified"},
              {"from":"'$4'","to":"'$3'","credential":"certified","expires_at":"2041-01-01T00:00:00Z"}],
    "availability":[{"starts_at":"2040-03-02T08:00:00Z","ends_at":"2040-03-02T18:00:00Z"}]}'
}
list "$ann" 3 mam es
list "$bo" 4 es en

# This is "ready", with Ann between Mam and Spanish, and Bo between Spanish and English.
send "$cleo" POST /hearings '{"case_name":"State v. Acme","has_video":true,"parties":["Acme, Inc."],
  "time":{"starts_at":"2040-03-02T10:00:00Z","ends_at":"2040-03-02T11:00:00Z"},
  "participants":[{"name":"Juana","role":"witness","speaks":["mam"],"understands":["mam"],"has_video":true}]}'

# Bo remembers a client. The hearing is now "unserved": Juana can neither speak nor understand.
send "$bo" POST /interpreters/4/work '{"party":"ACME","kind":"private"}'
send "$cleo" GET /hearings/1
```

## Routes

Each route takes a bearer token. A list takes `limit` and `after`, and gives `items` and `next`. A write
that's retried under the same `Idempotency-Key` header is done once, apart from issuing a token.

| Who | Route | What it does |
|-|-|-|
| Anyone signed in | `GET /languages`, `GET /courts` | Lists them |
| Admin | `POST /languages`, `POST /courts`, `PUT /courts/:id/policy` | Sets them up. The credentials are `certified`, `registered` and `provisional` |
| Admin | `GET`, `POST /accounts` | Lists or adds accounts, each for an `admin`, a `clerk` or an `interpreter` |
| Admin | `POST /accounts/:id/token` | Issues a token, and ends the last one |
| That interpreter, or an admin | `GET`, `PUT /interpreters/:id` | Shows or replaces their video, skills and availability |
| That interpreter, or an admin | `GET`, `POST /interpreters/:id/work` | Lists or declares earlier work, which is `private` or `court_appointed` |
| That interpreter, or an admin | `GET /interpreters/:id/bookings` | Lists their hearings that aren't over |
| Admin | `DELETE /interpreters/:id/work/:work_id` | Corrects a mistake |
| Clerk | `POST /hearings` | Schedules a hearing and books its interpreters. A participant is a `party`, `witness`, `counsel` or `other` |
| Clerk | `GET /hearings` | Lists their court's, which `status` and `ends_after` narrow |
| Clerk | `GET`, `PUT`, `DELETE /hearings/:id` | Shows it, amends and restaffs it, or cancels it |
| Clerk | `POST /hearings/:id/staffing` | Looks again, as when more interpreters have signed up |
| Clerk | `POST /hearings/:id/times` | Finds times when everyone could be served |
| Clerk | `POST /hearings/:id/move` | Moves it, if it would be served at least as well as they ask |

### Scheduling a hearing

An interpreter is **eligible** for a link if all of these hold:

- They have a credential for that direction, which the court accepts and which lasts until the hearing
  ends.
- They're free: they have offered all of the hearing's time that's still to come, and have no other
  hearing then.
- Neither their account's name nor any private client's, however long ago, matches a party's. The
  parties are those in `parties` and the participants whose role is `party`, and there has to be one.
  Names match despite case, accents, punctuation, word order, initials and words such as "Inc", and
  "María López" matches "María López García". NOTES.md gives the exact rule.
- For a sign language, they have video, and so do the hearing and whoever they sign with.

A hearing that lasts more than its court's `partners_after_minutes` wants `team_size` people on each
link.

The reply's `paths` give each participant a way to `speak` and a way to `understand`, whose `kind` is
`same_language`, `direct`, `relay` or `missing`. Its `status` is one of these:

- `ready`: everyone is served, and every team is full.
- `short_handed`: everyone is served, but `report.missing_partners` or `report.doubled_up` isn't empty.
- `unserved`: `report.unserved` says who can't speak or can't understand. The reason is
  `no_interpreter` if an interpreter with video could have served them, and otherwise `needs_video`.

To withdraw, an interpreter takes that time out of their availability. Any change of theirs that rules
them out of a hearing restaffs it at once. A hearing can be scheduled or changed until it ends. After
that it's a record, and a change gets 409.

### Amending a hearing

A hearing's `revision` starts at 1, and rises by one with each amendment or move. An amendment replaces
the whole hearing, so it should give the `revision` that it was made from. If that isn't the current
one, it gets 409 `hearing_changed`, and changes nothing.

### Requesting an interpreter

Scheduling and amending take an optional `requested_interpreter`, which is an interpreter's account id.
If the hearing can use that person and be no worse off, they lead a team, even in place of someone who's
booked. The hearing shows the request, and its `request_outcome` as of the last staffing:

- `booked`: they're among its `interpreters`.
- `unavailable`: they aren't free, or would be booked but for a private client. The reply doesn't say
  which.
- `no_place`: they're free, but the hearing has no place for them, as when they lack its languages.

### Finding a time, and moving to it

A search takes `windows` when the court could sit, and joins those that touch or overlap. It also takes
a length in `minutes`, by default the hearing's own, and a `limit`, by default 5. It tries each time that
fits in a window and starts on a quarter hour of UTC that hasn't passed, as if the hearing were amended
to it. It reserves nobody, and names no interpreter. The reply has two lists:

- `items` each have a `time`, a `status`, and the number of paths that would be `relays`. Times that
  would be `unserved` are left out. The rest are ranked by fewest relays, then `ready` first, then
  earliest. Each is listed unless it overlaps one that's already listed, until there are `limit`.
- `never_served` has the entries that `report.unserved` would have at every time tried, if any was.

A move takes such an item, which needn't come from a search, and amends the hearing to its time. If the
hearing would then have a worse status or more relays, nothing changes, and the reply is 409
`time_unavailable`.

## Limits

**Names and privacy**

- The rule for names misses misspellings, nicknames and single words of longer names. "Siemens" doesn't
  match "Siemens AG", nor "J. Smith" "John Smith". A clerk can list other names as further parties.
- It also matches some strangers, such as "J. Smith" and "K. Smith", or "Union Local 5" and "Union
  Local 6". An interpreter who is a party's namesake is passed over too.
- Interpreters list their own credentials, and nobody verifies them.
- No clerk is shown a private client, but a clerk can test a guess by naming it as a party, and can aim
  that at one interpreter by requesting them. Comparing several replies tells a client from not being
  free. An interpreter can tell from the numbering how many entries of work there are in all.

**Staffing and changes**

- A withdrawal restaffs the whole hearing, under today's policy and with today's interpreters, so others
  may be replaced too. Nobody is told, so clerks and interpreters have to look at their lists.
- Otherwise a plan stays until its clerk changes the hearing or has it staffed again, even if the policy
  changes, or someone better or requested comes free.
- Amending a hearing past its interpreter's hours takes them off, where a move would be refused. Two
  people can't split a hearing's time.
- An amendment with no `revision` isn't checked, and can undo a colleague's.
- Canceling a hearing that has begun erases it. A finished one shows only who was booked at its end.
- If a hearing is large, or participants compete for too few people, the service may miss an arrangement
  that has fuller teams, or a place for someone who's requested.

**Sizes**

- A hearing can have 100 participants with 5 languages each way, 200 other parties, and teams of 4.
- An interpreter can have 100 skills, 500 spans of availability and 10,000 entries of work.
- A name can have 200 characters. A party's or a client's can have 400 once ligatures are spelled out.
- A search can have 100 windows that total 200 hours once joined, 1,440 `minutes` and a `limit` of 20.

**Waiting**

- A search never leaves out a time to finish sooner. After 30 s it gets 504, and the clerk should try
  fewer hours. That includes waiting for its turn, since each copy of the server runs two at once for a
  clerk, and lets four in all read the database.
- Teammates who withdraw at the same moment may wait some seconds.
- Withdrawing from many hearings can hold up other writes for 15 s. Leaving 300 works while clerks are
  busy. Leaving 1,000 may then get 503, which changes nothing, and has to be sent again.
- If planning a hearing takes over 3 s, as the hardest can on an overloaded machine, the request gets 503.
- Each interpreter with 10,000 of the longest clients' names adds up to 1 s to staffing, so a dozen such
  people could make it fail too.

These times were measured by hand, with 2,000 interpreters:

| Job | Time |
|-|-|
| Staffing an ordinary hearing | About 20 ms |
| Staffing the hardest that we could make, where 100 participants all need relays | 0.3 s, or about 1 s with a request |
| Searching 200 hours for five participants | Usually under 0.5 s, and under 3 s for an ordinary hearing |
| The same, if rare languages leave them just too few people, or everyone has the largest listing | Up to 23 s |
| Searching 200 hours for 100 participants | About 3 s. The hardest takes 20 to 25 s, and may get 504 on a slower machine |
| Withdrawing from 1,000 hearings | About 18 s |

## What's proved

The proofs take the hearing, the interpreters and the time as given. **Reading those from the database,
and saving and showing the answer, are only tested.** src/rules.stet states the rules.

- Each path that isn't `missing` joins one of the participant's languages to the court's, through at most
  two links, and nobody works on both. A path is only a relay if no direct interpreter is eligible, and
  only `missing` if no relay is possible either.
- Every interpreter and partner is eligible, and time that has passed rules nobody out. The planner is
  told of every party, and names match just when the rule says that their words and spellings do. Reading
  those, and counting an account's own name as a client, are only tested.
- A team has nobody twice, and is no larger than the policy asks. No partner is doubled up, and a link
  only lacks one if everyone else who's eligible works in another pair of languages.
- The report lists exactly who is unserved and why, the links that lack partners, and who is doubled up.
  A hearing is `ready` just when its report is empty.
- A plan and its report are the same whether someone is ruled out by a private client or by not being
  free, and no other client changes them.
- A request that isn't met leaves the plan as it would have been. One that's met keeps a `ready` hearing
  ready, and adds nothing to the totals of missing partners, of people who are doubled up, or of their
  extra pairs of languages. Counting those pairs is only tested.
- A request's outcome is `booked` just when that person is in the plan. It's only `no_place` if they're
  free, and only `unavailable` if they aren't or have a party as a client. Such a client turns `booked`
  into `unavailable`, and changes no other outcome.
- Staffing books only people who are free and have no party as a client, for all the time that's left.
- An amended hearing is staffed again, and an amendment that gives a `revision` is only saved if the
  hearing was read at that one. A move only succeeds if the new plan is as good as was asked.
- When an interpreter's records change, each of their hearings is staffed again just if they may no
  longer work one of their links. Finding those hearings is only tested.
- Joining spans of availability adds no time, loses none, and leaves none touching.
- Each time that a search lists has just the status and relays that planning then gives. Choosing the
  times to try, dropping the unserved ones and ranking the rest are each proved, but putting those steps
  together is only tested.

## What Postgres checks

Postgres refuses a commit that breaks one of these rules, which src/database.stet states.

- An interpreter's bookings never overlap.
- A hearing's bookings are for just the people in its plan, lie within its time, and cover all of it
  that's still to come.
- A hearing's plan has paths for as many people as attend, and its report has as many gaps as there are
  missing paths. Its status follows from its report, and a request is `booked` just if that person is.
- Nobody who's booked for a hearing that isn't over has a private client among its parties. This check
  trusts the server's reading of each name, and leaves out a few cases that NOTES.md lists.

## What's only tested

`stet test --thorough --scripts` runs the tests, apart from the two scripts in slow/.

- Reading names, and finding those that match a party, are compared with a plain model on drawn names.
- Filling every team, avoiding doubling up, the order of choice, and finding a place for someone who's
  requested are compared with exhaustive searches of small hearings. Drawn hearings are also staffed
  again, to see that they keep their people.
- The whole service, including searches and moves, is compared with a plain model, as two courts work
  and policies and interpreters' records change.
- Scenes are played twice with different clients, to see that no other part of a reply gives one away.
  Timing isn't compared.
- Other tests cover who may call each route, retries, revisions, refusals that must change nothing,
  requests that race, and the largest requests.
