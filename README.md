# Interpreters for remote hearings

An HTTP service, on Postgres, that finds interpreters so that everyone at a court hearing can speak
and understand. A clerk describes a hearing. The service books a direct interpreter for each
participant, or else a relay of two through a shared language, adds partners if the hearing is long,
and reports whoever is left out. NOTES.md has the open questions and the finer rules.

## Running it

Postgres 14 or later has to be installed. This serves http://127.0.0.1:8080, on a development
database. `stet release` builds a program that runs on the one that DATABASE_URL names.

```sh
export ADMIN_TOKEN=$(openssl rand -hex 16)
stet run &
```

Once it's ready, find a relay for a witness who speaks Mam:

```sh
send() { curl -s -X "$2" "127.0.0.1:8080$3" -H "Authorization: Bearer $1" ${4:+--json} ${4:+"$4"}; }
token() { send "$ADMIN_TOKEN" POST "/accounts/$1/token" | cut -d '"' -f 4; }

for code in en es mam; do
  send "$ADMIN_TOKEN" POST /languages '{"code":"'$code'","name":"'$code'","is_signed":false}'
done
send "$ADMIN_TOKEN" POST /courts '{"name":"Alder County","language":"en",
  "policy":{"credentials":["certified"],"partners_after_minutes":60,"team_size":2}}'
send "$ADMIN_TOKEN" POST /accounts '{"name":"Cleo","role":"clerk","court_id":1}'  # id 2
send "$ADMIN_TOKEN" POST /accounts '{"name":"Ann","role":"interpreter"}'          # id 3
send "$ADMIN_TOKEN" POST /accounts '{"name":"Bo","role":"interpreter"}'           # id 4
cleo=$(token 2) ann=$(token 3) bo=$(token 4)

list() {
  send "$1" PUT "/interpreters/$2" '{"has_video":true,
    "skills":[{"from":"'$3'","to":"'$4'","credential":"certified"},
              {"from":"'$4'","to":"'$3'","credential":"certified","expires_at":"2041-01-01T00:00:00Z"}],
    "availability":[{"starts_at":"2040-03-02T08:00:00Z","ends_at":"2040-03-02T18:00:00Z"}]}'
}
list "$ann" 3 mam es
list "$bo" 4 es en

# This is "ready", with Ann between Mam and Spanish, and Bo between Spanish and English.
send "$cleo" POST /hearings '{"case_name":"State v. Acme","has_video":true,"parties":["Acme, Inc."],
  "time":{"starts_at":"2040-03-02T10:00:00Z","ends_at":"2040-03-02T11:00:00Z"},
  "participants":[{"name":"Juana","role":"witness","speaks":["mam"],"understands":["mam"],"has_video":true}]}'

# Bo remembers a client. The hearing is now "unserved": Juana can neither speak nor understand.
send "$bo" POST /interpreters/4/work '{"party":"ACME","kind":"private"}'
send "$cleo" GET /hearings/1
```

## Routes

Each takes a bearer token. A list takes `limit` and `after`, and gives `items` and `next`. A write
that's retried under the same `Idempotency-Key` header is done once, apart from issuing a token.

| Who | Route | What it does |
|-|-|-|
| Anyone signed in | `GET /languages`, `GET /courts` | |
| Admin | `POST /languages`, `POST /courts`, `PUT /courts/:id/policy` | The credentials are `certified`, `registered` and `provisional` |
| Admin | `GET`, `POST /accounts` | The roles are `admin`, `clerk` and `interpreter` |
| Admin | `POST /accounts/:id/token` | Issues a token, and ends the last one |
| That interpreter, or an admin | `GET`, `PUT /interpreters/:id` | Their video, skills and availability |
| That interpreter, or an admin | `GET`, `POST /interpreters/:id/work` | Earlier work, which is `private` or `court_appointed` |
| That interpreter, or an admin | `GET /interpreters/:id/bookings` | Their hearings that aren't over |
| Admin | `DELETE /interpreters/:id/work/:work_id` | Corrects a mistake |
| Clerk | `POST /hearings` | Schedules a hearing and books its interpreters. A participant is a `party`, `witness`, `counsel` or `other` |
| Clerk | `GET /hearings` | Their court's, which `status` and `ends_after` narrow |
| Clerk | `GET`, `PUT`, `DELETE /hearings/:id` | Shows it, amends and restaffs it, or cancels it |
| Clerk | `POST /hearings/:id/staffing` | Looks again, as when more interpreters have signed up |
| Clerk | `POST /hearings/:id/times` | Finds times when everyone could be served |
| Clerk | `POST /hearings/:id/move` | Moves it, if it would be served at least as well as they ask |

A hearing's `paths` give each participant a way to `speak` and a way to `understand`, whose `kind` is
`same_language`, `direct`, `relay` or `missing`. Its `status` is one of these:

- `ready`: everyone is served, and every team is full.
- `short_handed`: everyone is served, but `report.missing_partners` or `report.doubled_up` isn't empty.
- `unserved`: `report.unserved` says who can't speak or can't understand, and why.

A hearing isn't staffed again by itself when someone better comes free. Its clerk has to ask. Unless
paths compete for people, staffing it again replaces nobody with someone who does no better and wasn't
requested.

## Amending a hearing

A hearing shows a `revision`, which starts at 1. It rises by one with each successful amendment or
move, and with nothing else. Lists don't show it.

An amendment replaces the whole hearing, so it should give the `revision` that it was made from. If
that isn't the current one, it gets 409 with the code `hearing_changed`, and changes nothing. Any
other refusal comes first. **An amendment with no `revision` isn't checked, and can undo a
colleague's.**

## Requesting an interpreter

Scheduling and amending take an optional `requested_interpreter`, which is an interpreter's account
id. Any other id gets 400. The request counts whenever the hearing is staffed, including by a move,
until an amendment leaves it out.

If the hearing can use that person, they're booked, even in place of someone who already is. On a team
they're the `interpreter`. A request takes nobody from another hearing, never gives a relay to someone
who could have a direct interpreter, and never turns a `ready` hearing into a `short_handed` one.
Whatever the status, it never raises the total of missing partners, or the total of pairs of languages
that people take beyond their first. If it could only be met that way, it's `no_place`. If it
isn't met, the hearing is staffed as if there were none, and nothing is added to its report.

A hearing with a request shows `requested_interpreter`, and `request_outcome` as of its last staffing:

- `booked`: they're among its `interpreters`.
- `unavailable`: they haven't offered the time, or have another hearing then, or would be booked but
  for a private client. The reply doesn't say which.
- `no_place`: they're free, but the hearing has no place for them, as when they lack its languages or
  an accepted credential. This is the same whoever their clients are.

## Finding a time

`POST /hearings/:id/times` changes nothing, reserves nobody and names no interpreter. It takes:

- `windows`: 1 to 100 spans when the court could sit, in any order. Those that touch or overlap are
  joined, and may then total 200 hours at most.
- `minutes`: the length wanted, 1 to 1,440. The default is the hearing's own length.
- `limit`: 1 to 20. The default is 5.

A time is tried if it lies wholly within a joined window, and starts on a quarter hour of UTC, no
earlier than the request. It's judged as amending the hearing to that time would be. The reply has:

- `items`, each with a `time`, a `status` and `relays`. That counts the paths that would be relays,
  with speaking and understanding counted separately for each participant. Times that would be
  `unserved` are left out. The rest are ranked by fewest relays, then `ready` before `short_handed`,
  then earliest. Each is listed unless it overlaps one that's already listed, until there are `limit`.
- `never_served`: the entries that `report.unserved` would have at every time tried, if any was.

A search for an ordinary hearing takes under three seconds. A hard one may take longer, since no time
is ever left out. If it hasn't finished in 30 s it gets 504, and the clerk should try fewer hours.
These are the times for 200 hours, with 2,000 interpreters whose hours differ:

| Hearing | Time |
|-|-|
| Five participants | Usually under 0.5 s, and up to 1.5 s if they have hundreds of possible relays or compete for a few people |
| The same, if every interpreter offers 500 spans within those hours | 2 to 3 s, or 23 s if each also has 100 skills that the hearing could use |
| Five with overlapping rare languages, and just too few people for teams of four at every time | 7 to 15 s |
| 100 participants, with five languages each | About 3 s |
| 100 who all need relays from 130 polyglots | 504, since each time takes up to 0.3 s |

If the usual paths can't use someone who's requested, that can about triple the time that's spent on
planning a large hearing. For a small one that lacks partners, it can add 50 ms to each time that's
planned.

Searches take turns, so as not to hold up other requests. On each copy of the server a clerk has two
running at once, and four in all may be reading the database. The rest wait, within their 30 s. So if
many clerks send very large searches together, those may get 504, and other searches are slower.

## Moving a hearing

`POST /hearings/:id/move` takes an item: a `time`, a `status` (`ready` or `short_handed`) and `relays`
(0 to 200). It needn't come from a search, and its time may be any that an amendment would accept.

The hearing is amended to that time, and the reply is an amendment's. But if it would be `unserved`,
or `short_handed` where `ready` was asked, or have more relays than asked, nothing changes. The reply
is then 409 with the code `time_unavailable`, and reads the same whatever the cause.

## Once a hearing has begun

Someone is free for a hearing if their availability covers all of the time that's left, and none of
their other hearings overlaps that. Before it begins, that's its whole time, and afterwards it's from
the moment of the request to its end. Whether it's long always goes by its whole length.

Someone who joins late is at the hearing only from when they're booked, though their bookings show
the hearing's own time. A finished hearing shows just who was booked at its end, and not anyone who
left it earlier.

## When a client is a party

An interpreter is excluded if the name of a private client of theirs matches a party's. Each name is
compared by itself, and it makes no difference which of the two the interpreter typed.

**An interpreter's own account name counts as a private client,** here and wherever this page speaks
of one, apart from Postgres's check. So nobody is booked for their own case, and a party's namesake is
passed over too.

- Names match if they have the same words, and at least one. They also match if one has two words or
  more and the other has all of those, as with "María López" and "María López García".
- Only whole words count, in any order, and a repeated word counts once.
- Case doesn't count in any alphabet. Nor do accents, initials and these words: and, Co, Company,
  Corp, Corporation, GmbH, Inc, Incorporated, Limited, LLC, LLP, LP, Ltd, PLC, PLLC and the.
- An initial is one letter of any alphabet. A digit is a word, and so is one character of Chinese,
  Japanese or Korean. So "王 伟" matches "王 伟 先生", and "Union Local 5" doesn't match "Transit
  Union Local 6".
- Each name is read with its punctuation as spaces, and with its punctuation taken out. Either
  reading of one may match either reading of the other, as with "Wal-Mart, Inc." and "Walmart".
  Punctuation includes the apostrophes in "Kꞌan" and "Saʿid", and an accent that's typed beside its
  letter, as in "Pen˜a". A "™" ends a word.

Names also match if they're spelled the same once their words are run together, as with "Ana De La
Cruz" and "Delacruz, Ana". For that, each name's words are taken as typed, or in alphabetical order,
or in that order without single letters from A to Z, single digits, and the words above other than
GmbH, LP, PLC and PLLC.

**A misspelling, a nickname, or a single word of a longer name is still missed.** "López" doesn't
match "María López", and "Acme Inc." doesn't match "Acme Holdings Inc.". Nor does "H&M" match
"H & M Inc.". A clerk can list a party's other names and spellings as further parties.

No clerk is shown a private client, but two things can be worked out:

- A clerk can test a guess at a client, by naming it as a party and seeing who is booked, or which
  times are found. A request lets them aim that at one interpreter, and shows whether they're free.
  By comparing several replies, they can tell a client from not being free.
- An interpreter can tell from the numbering how many entries of work there are in all.

## What's proved

Each proof takes the hearing, the interpreters and the time of day as its code is given them. **That
those are the true ones is only tested.** That covers reading them from the database, putting each
interpreter's skills, hours, bookings and clients together, and handing it all to the planner. Saving
and showing the answer is only tested too, or checked as in the next section. src/rules.stet states
the rules.

Every plan keeps these rules:

- Each path that isn't `missing` joins one of the participant's languages to the court's, through at
  most two links. Nobody works on both links of a relay.
- A path is only `missing` if no eligible interpreter or pair of them could carry it, and is only a
  relay if no eligible direct interpreter could.
- Every interpreter and partner has an accepted, unexpired credential for that direction, is free,
  and has no private work that matches a party.
- Whoever counts as free has offered all of the hearing that's still to come, and has no other hearing
  then. Time that has passed rules nobody out.
- A client matches a party just when the rule for names says so, and no other work excludes anyone.
  Reading a name into its words and spellings is only tested.
- A sign language is only used if the hearing has video, and so does each person who uses it.
- A team has nobody twice, and is no larger than the policy asks.
- No partner also works in another pair of languages. A link only lacks a partner if everyone else
  who's eligible for it works in another pair. That a hearing is `ready` whenever it could be isn't
  proved, and isn't always so: another relay, or other people, might have filled every team.
- The report lists exactly the missing paths, the links that lack partners, and the people who have
  more than one pair of languages. A hearing is `ready` just when its report is empty.
- Whoever is unserved is reported under their own name. The reason is `no_interpreter` just when an
  interpreter with video could have served them, and is otherwise `needs_video`.
- A plan and its report are the same whether someone is ruled out by a private client or by not being
  free, and no other client changes them. The report tells nothing about interpreters that the plan
  doesn't (src/privacy.stet).

When someone is requested:

- Unless they're in it, a plan is just what it would be with no request. A request never keeps a
  hearing from being `ready`, and never raises the total of partners that the report lists as missing.
- Nor does it raise the count of pairs of languages that people take beyond their first. Counting
  those is only tested, and so is meeting a request when it could be met.
- The outcome is `booked` just when they're in the plan. It's only `no_place` if they're free, and
  only `unavailable` if they aren't, or have a private client among the parties.
- Such a client turns `booked` into `unavailable`, and changes no other outcome. So unlike a plan, an
  outcome doesn't always make a client look like not being free.

When a hearing is staffed or changed:

- Describing a hearing for the planner keeps its time, whether it has video, and each participant's
  languages and video. Its parties are each name in `parties`, each participant who's a party, and no
  other.
- Staffing only books people who are free and have no private client among the parties. It books them
  for all of the time that's still to come.
- A hearing is staffed again once it's been amended.
- An amendment that gives a `revision` is only saved if the hearing was read at that revision. Raising
  the revision, and what happens when requests race, are only tested.
- Joining an interpreter's spans of availability adds no time, loses none, and leaves none touching.
- When an interpreter's records change, each of their hearings is staffed again just if they may no
  longer work one of their links. Finding those hearings is only tested. The compiler checks that no
  route can write their skills, availability or work in any other way.
- A move only succeeds if the hearing was staffed again with nobody unserved, no more relays than were
  asked for, and an empty report if `ready` was. That it gets the time that was asked for, and that a
  refusal changes nothing, are only tested.

Each time that a search lists has just the status and relays that planning the hearing then gives.
These steps of a search are each proved too. Putting them together is only tested, so it isn't proved
that the reply keeps to the windows, the ranking and `limit`, or that it leaves out no time.

- Given the joined windows and the length, the times to try are just those that the rule names.
- It knows exactly who is eligible at each time. It only drops a time as `unserved` if someone can't
  be served then, and counts the relays that are needed.
- Given each time's status and relays, the best are chosen in ranking order, within `limit`, and with
  no overlaps. A time is only passed over for a better one that overlaps it, or a full list of better
  ones.

## What's checked at run time

Postgres refuses a commit that breaks one of these, whichever route or program makes it.
src/database.stet states them.

- An interpreter's bookings never overlap.
- A hearing's bookings are for just the people in its plan, and lie within its time. Each covers all
  of that time that's still to come.
- Its plan has paths for as many people as attend. Its report lists as many gaps as there are
  missing paths, and its status follows from its report.
- It has an outcome just if it has a request, and that's `booked` just if that person is booked for it.
- Nobody who's booked for a hearing that isn't over has a private client among its parties.

SQL can't read a name, so that last check trusts the words and spellings that the server saved with
it. It leaves out interpreters' own names, and a hearing that hasn't been staffed since the check was
added. It compares work that was declared before then only by its spellings. In names that were saved
before hearings had revisions, it tells capitals from small letters in Osage, Cherokee and some rarer
letters. Staffing itself uses the whole rule for all of these. A build from before the check gets 500
if it changes the parties of a hearing that's been staffed since.

## What's only tested

- Reading a name's words and spellings, and finding the work that may match in the database. These
  are compared with a plain model on drawn names, and tried on rows that an earlier build saved. So is
  counting an interpreter's own name as a client. Every character that has a case is tried in both.
- That people are shared out to fill every team, and that doubling up is avoided. With direct
  interpreters who work both ways, that's compared with an exhaustive search. So is a small hearing
  with relays or one-way skills, if every link could have the same number of people to itself. If
  some link can't, it's a best effort for the participants who compete for its people, and may miss a
  better arrangement. So it is if the hearing is large. Small hearings are also drawn beside a
  shortage that they don't compete with, and among up to 2,000 spare people, neither of which may cost
  them anything.
- The order of choice, and that nobody who's booked is replaced by someone who does no better. For one
  witness whose interpreters work both ways, that's compared with every possible team. Drawn hearings
  with full teams are also staffed again, after people sign up or withdraw.
- That a requested person is given a place, and is never a partner. For small hearings that could have
  full teams, or have one witness, that's compared with an exhaustive search. Where sharing people out
  is a best effort, so is finding that place.
- Reading interpreters from the database, saving and showing a plan, and replacing someone who
  withdraws. These are compared with a plain model, as two courts schedule, amend, staff and
  cancel hearings, before and after they begin, while policies and interpreters' records change.
- A whole search, including `never_served`, and the shortcut that tells that a time can't be `ready`.
  These are compared with planning every time. Searches, and moves to what they list, are also
  compared with the plain model. test/searches.py and slow/hardest_search.py run large ones while
  another clerk works, and the other times above were measured by hand.
- That nothing else in a reply to a clerk, such as a refusal or a search, gives away a private
  client. Scenes are played with different clients, or with no time offered in place of a client, and
  every route's replies are compared. Timing isn't compared.
- Who may call each route, retries, and requests that race.
- Size. With 2,000 interpreters a hearing is staffed in about 20 ms, and the hardest one that we
  could make, of 100 participants, in 0.3 s (test/real_size.py). With a request, that one takes up to
  1 s. Private work adds to those, and 2,000 of the longest account names add up to 0.4 s.
  Measured by hand, 150,000 entries among the candidates add about 0.1 s for two parties, and 1 s
  for 200, and Postgres's check adds 20 ms for each 10,000 among those who are booked.
  slow/most_clients.py tries 10,000 of the longest names against 300 parties. Names like those add
  up to 1 s for each interpreter who has 10,000, so a dozen such people could make staffing fail.
  Nobody can have more than 10,000 entries of work.
- The hearings that an interpreter leaves are restaffed in that request, which is meant for up to
  1,000 at once. Each takes 10 to 20 ms. If other writes keep getting in its way, they wait for it,
  for up to 15 s. By hand, 1,000 hearings took 16 to 18 s on a quiet server. Leaving that many isn't
  meant to work while clerks are busy. It may then get 503, which changes nothing, and has to be sent
  again. Leaving 300 works while a clerk schedules several hearings a second.
