# Notes

## Open questions
None.

## Rules that must always hold
1. Everyone can speak to the court and understand it through at most two interpreters, or the clerk
   is told who can't. Nobody is reported as unserved if there is a way to serve them.
2. Nobody gets a relay when a qualified direct interpreter is free. A relay is two different people.
3. Nobody is booked, as interpreter or partner, if their own name or a private client's matches a
   party by the rule in README.md, in whatever case it's typed and whenever they declared it. Nobody
   is passed over for a name that doesn't match, or for court-appointed work.
4. Sign language is only used over video.
5. An interpreter only works in a direction that they're qualified for, and has offered all of the
   hearing's time that's still to come. Nobody is wanted at two hearings at the same moment, even
   when requests race, and the database refuses to save that.
6. A long hearing gets the partners that the court's policy asks for, or the clerk is told that one
   is missing.
7. A clerk only reaches their own court's hearings, and never sees an interpreter's private clients.
   No reply to a clerk depends on those, beyond who is or would be booked for which link. Neither a
   search nor a move shows by itself whether someone was ruled out by a private client or by not being
   free. `no_place` reads the same whoever their clients are. A clerk who compares several replies can
   tell a client from not being free. Like testing a guess at a client, that's allowed.
8. Time that has passed never takes anyone off a hearing, or keeps anyone from being booked for it.
9. A search tells the truth, and changes nothing. If nothing changes meanwhile, moving to a listed
   time gives just that status and number of relays. No time is left out except by README.md's rules.
10. A move gives at least what was asked, or leaves the hearing and every booking exactly as they
    were, even when requests race.
11. A request's outcome is `booked` exactly when that person is among the hearing's interpreters.
12. A hearing whose request isn't met is staffed just as it would be with no request. A request takes
    nobody from another hearing, and never turns a `ready` hearing into a `short_handed` one. It never
    leaves more partners missing, or more pairs of languages that people take beyond their first.
13. An amendment that gives a `revision` never overwrites a later amendment or move, even when
    requests race.

## Other rules
- One service has several courts, which share the interpreters. Booking is first come, first served,
  and needs no acceptance. To withdraw, an interpreter takes that time out of their availability.
- Speaking and understanding are planned separately, and may use different people or languages. A
  participant may list several languages for each, and any of them will do.
- Everyone who shares a language shares its interpreters, and so does a relay through that language.
- One interpreter may take two pairs of languages as a last resort, and the hearing is then
  short-handed.
- A shortage costs nothing to participants who don't compete for the same people, directly or through
  other participants. Spare people don't keep a small hearing from being `ready`. Where there are too
  few, every link gets a first partner before any gets a second.
- A lone direct interpreter beats a relay that has its partners. The missing partner is reported.
- "Qualified" means a credential for that very direction, of a kind that the court accepts, which
  lasts until the hearing ends. Interpreters list their own credentials, and nobody verifies them.
- A hearing is long if it lasts more than `partners_after_minutes`. Each link then wants `team_size`
  people. Nobody is made a partner while they're needed for another pair of languages, even if that
  leaves a partner missing.
- Among interpreters and partners who would do equally well, and weren't requested, those already
  booked for the hearing come first, then those with the fewest skills, and then the oldest account.
  Accepted credentials all count the same.
- Between languages or relays whose teams would be as full, the one that brings in the fewest people
  who aren't booked wins, and then the one with the first of them in that order.
- Staffing again keeps each participant's languages and people, unless others give a shorter path,
  less doubling up or fuller teams. Needing fewer people isn't doing better. Where paths compete for
  people, some may still be swapped.
- A requested interpreter keeps the pair of languages that they'd have had anyway, or else takes one
  that the hearing would use, even if they only work one way. Failing that, a path is changed to
  another of the participant's languages, or to another relay.
- A request is `no_place` if meeting it would take a relay where someone direct is free, or leave more
  people with two pairs of languages. So is one for a signer who lacks video.
- Missing partners are totaled as the report lists them, so a direction counts once, however many
  participants share it.
- A `requested_interpreter` of null is no request. One who has listed nothing yet is `unavailable`.
- A search and a move staff the hearing with its request, but a time isn't ranked or refused by
  whether that's met. So a move can lose the requested person.
- Spans of availability that touch are joined, and one hearing may start as another ends.
- The moment of a request is when its transaction began, by the database's clock.
- The parties are those in `parties` and the participants whose role is `party`. There has to be one.
  Private work for them excludes an interpreter however long ago it was. Court-appointed work doesn't,
  and nor does work for a witness or for counsel.
- A Greek iota subscript is read both as an accent and as the iota that it becomes in capitals.
- A hearing that was staffed under an earlier rule for names comes under today's when it's next
  staffed, or when its interpreter's listing or work next changes.
- When an interpreter's change rules them out of a hearing that isn't over, it's restaffed in the same
  request. Nobody is sent a message, so clerks and interpreters have to look at their lists.
- Otherwise a plan stays as it is until the clerk amends the hearing or asks for staffing again. That
  includes a new policy, a new direct interpreter, and one who comes free, even if they're requested.
- Someone who can't sign for want of video, and who also lists a spoken language that nobody
  interprets, is reported with `no_interpreter`.
- `ADMIN_TOKEN` signs in as account 1. A token that's issued for that account works beside it, and
  changing either doesn't end the other.
- A hearing can be scheduled or changed until it ends. After that it's a record, and gets 409.
- A `revision` of null is none. An amendment or a move that leaves everything as it was still raises
  it.
- A search's 200 hours include any that have passed. Its default length is the hearing's exact whole
  length, even if the hearing has begun, or that isn't whole minutes, or is over 1,440 of them.
- A search that waits for its turn goes by the moment when that comes. It ignores `Idempotency-Key`.
- A move has to meet both its status and its relays. Fewer relays don't make up for `short_handed`.
- A move only checks the new time, so a name that was saved under an earlier limit doesn't stop it.
- A move's reply, like an amendment's, shows the hearing as it is by then, which on a retry may be
  after later changes. A move that was refused is tried afresh under the same `Idempotency-Key`.
- A language's code and whether it's signed, a court's language, and an account's role and court
  can't be changed.
- The limits are 100 participants of 5 languages each way and 200 other parties for a hearing, 4
  people in a team, and 100 skills, 500 spans and 10,000 entries of work for an interpreter.
- A name has at most 200 characters, and a party's or a client's at most 400 once ligatures such as
  "ﬁ" are spelled out.
