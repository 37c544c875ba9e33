# Notes

## Open questions
None.

## Rules that must always hold
1. Everyone can speak to the court and understand it through at most two interpreters, or the clerk
   is told who can't. Nobody is reported as unserved if there is a way to serve them.
2. Nobody gets a relay when a qualified direct interpreter is free, even one who would have no
   partner. A relay is two different people.
3. Nobody is booked, as interpreter or partner, if their own name or a private client's matches a
   party, in whatever case it's typed and whenever they declared it. Nobody is passed over for a name
   that doesn't match, or for court-appointed work.
4. Sign language is only used over video.
5. An interpreter only works in a direction that they're qualified for, and has offered all of the
   hearing's time that's still to come. Nobody is wanted at two hearings at the same moment, even
   when requests race, and the database refuses to save that.
6. A long hearing gets the partners that the court's policy asks for, or the clerk is told that one
   is missing.
7. A clerk only reaches their own court's hearings, and never sees an interpreter's private clients.
   No reply to a clerk depends on those, beyond who is or would be booked for which link. Neither a
   search nor a move shows by itself whether someone was ruled out by a private client or by not being
   free, and `no_place` reads the same whoever their clients are. What a clerk can work out from
   several replies, which README.md lists, is allowed.
8. Time that has passed never takes anyone off a hearing, or keeps anyone from being booked for it.
9. A search tells the truth, and changes nothing. If nothing changes meanwhile, moving to a listed
   time gives just that status and number of relays. No time is left out except by README.md's rules.
10. A move gives at least what was asked, or leaves the hearing and every booking exactly as they
    were, even when requests race.
11. A request's outcome is `booked` exactly when that person is among the hearing's interpreters.
    Otherwise the hearing is staffed just as it would be with no request. A request takes nobody from
    another hearing, and never turns a `ready` hearing into a `short_handed` one. It never leaves more
    partners missing, or more pairs of languages that people take beyond their first.
12. An amendment that gives a `revision` never overwrites a later amendment or move, even when
    requests race.

## Other rules

### Choosing interpreters
- Speaking and understanding are planned separately, and may use different people or languages. A
  participant may list several languages for each, and any of them will do.
- Everyone who shares a language shares its interpreters, and so does a relay through that language.
- Where there are too few people, every link gets a first partner before any gets a second, and
  someone takes a second pair of languages only as a last resort. A shortage costs nothing to
  participants who don't compete for the same people, directly or through others, and spare people
  don't keep a small hearing from being `ready`.
- The order of choice, among people who would do equally well and weren't requested, is those already
  booked for the hearing, then those with the fewest skills, and then the oldest account. Accepted
  credentials all count the same. Between languages or relays whose teams would be as full, the one
  that brings in the fewest people who aren't booked wins, and then the one with the first of them in
  that order.
- Staffing again keeps each participant's languages and people, unless others give a shorter path,
  less doubling up or fuller teams, or were requested. Needing fewer people isn't doing better. Where
  paths compete for people, some may still be swapped.
- Someone who can't sign for want of video, and who also lists a spoken language that nobody
  interprets, is reported with `no_interpreter`.

### Requesting an interpreter
- A request counts whenever the hearing is staffed, until an amendment leaves it out. That includes a
  search and a move, but a time isn't ranked or refused by whether it's met. So a move can lose the
  requested person.
- A requested interpreter keeps the pair of languages that they'd have had anyway, or else takes one
  that the hearing would use, even if they only work one way. Failing that, a path is changed to
  another of the participant's languages, or to another relay.
- A request is `no_place` if it's for a signer who lacks video, or if meeting it would break rule 2 or
  11, or leave more people with two pairs of languages. Missing partners are totaled as the report
  lists them, so a direction counts once, however many participants share it.
- Someone who has listed nothing yet is `unavailable`, and an id that isn't an interpreter's gets 400.

### Names
- Each name is compared by itself, and it makes no difference which of the two the interpreter typed.
  An interpreter's own account name counts as a private client.
- Names match if they have the same words, and at least one. They also match if one has two words or
  more and the other has all of those. Only whole words count, in any order, and a repeated word counts
  once.
- Case doesn't count in any alphabet. Nor do accents, initials and these words: and, Co, Company,
  Corp, Corporation, GmbH, Inc, Incorporated, Limited, LLC, LLP, LP, Ltd, PLC, PLLC and the. A Greek
  iota subscript is read both as an accent and as the iota that it becomes in capitals.
- An initial is one letter of any alphabet. A digit is a word, and so is one character of Chinese,
  Japanese or Korean. So "王 伟" matches "王 伟 先生".
- Each name is read with its punctuation as spaces, and with its punctuation taken out. Either
  reading of one may match either reading of the other, as with "Wal-Mart, Inc." and "Walmart".
  Punctuation includes the apostrophes in "Kꞌan" and "Saʿid", and an accent that's typed beside its
  letter, as in "Pen˜a". A "™" ends a word.
- Names also match if they're spelled the same once their words are run together, as with "Ana De La
  Cruz" and "Delacruz, Ana". For that, each name's words are taken as typed, or in alphabetical order,
  or in that order without single letters from A to Z, single digits, and the words above other than
  GmbH, LP, PLC and PLLC.
- A hearing that was staffed under an earlier rule for names comes under today's when it's next
  staffed, or when its interpreter's listing or work next changes.
- Staffing uses this whole rule, but Postgres's check only has what was saved. It leaves out
  interpreters' own names, and a hearing whose parties were saved without their words. It compares work
  that was saved without its words only by its spellings. In names that were saved before hearings had
  revisions, it tells capitals from small letters in Osage, Cherokee and some rarer letters. A build
  from before that check gets 500 if it changes the parties of a hearing that's been staffed since.

### Time
- Spans of availability that touch are joined, and one hearing may start as another ends.
- Whether a hearing is long goes by its whole length, even once it has begun. Someone who joins late is
  at the hearing only from when they're booked, though their bookings show the hearing's own time.
- The moment of a request is when its transaction began, by the database's clock. A search that waits
  for its turn goes by the moment when that comes.
- A search's 200 hours include any that have passed. Its default length is the hearing's exact whole
  length, even if the hearing has begun, or that isn't whole minutes, or is over 1,440 of them.

### Changes and retries
- A `revision` or a `requested_interpreter` of null is none.
- Only a successful amendment or move raises the revision, and it does so even if it leaves everything
  as it was. Lists don't show the revision. Any other refusal comes before `hearing_changed`.
- A move asks for `ready` or `short_handed`, 0 to 200 relays, and any time that an amendment would
  accept. It checks nothing else, so a name that was saved under an earlier limit doesn't stop it. Its
  `time_unavailable` reads the same whatever the cause.
- The reply to an amendment or a move shows the hearing as it is by then, which on a retry may be
  after later changes. A move that was refused is tried afresh under the same `Idempotency-Key`, and a
  search ignores that header.
- `ADMIN_TOKEN` signs in as account 1. A token that's issued for that account works beside it, and
  changing either doesn't end the other.
- A language's code and whether it's signed, a court's language, and an account's role and court
  can't be changed.
