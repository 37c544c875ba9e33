# Reviews

## 2027-01-08, at f5d8d66

One bug, which is minor and takes a very large pool. Below, the court's language is English, and it
wants teams of two after 60 minutes. `a=b` is certified both ways, and everyone offers 09:00 to 17:00.

### Bug: more free Spanish interpreters turn a small `ready` hearing into a `short_handed` one

**Input.** Add two interpreters of each of these kinds, in this order: `mam=pt pt=en`; `mam=fr fr=it`;
`fr=en fr=it`; `quc=es`; `kek=es`; `cak=es`; `ixl=es`; `kjb=es`; `acr=es`. Then add 1,950 of `es=en`.
Schedule 10:00 to 12:00 with four witnesses, who speak and understand `[mam]`, `[quc, kek]`,
`[cak, ixl]` and `[kjb, acr]`.

**Right answer.** `ready`, with Mam relayed through French both ways by full teams. That's what the
program gives with 2 or 1,900 of `es=en`, and the other 50 take nothing away. SPEC.md says that it adds
partners. README.md only allows a best effort if the hearing is large or some link can't have its
people. Neither is so, and 2,000 interpreters is the size that README.md measures.

**What it did.** `short_handed`. The Mam witness speaks through Portuguese, with one person on each
link, and two partners are reported missing. Yet the four on the French relay are booked, for that
witness to understand. Staffing again doesn't mend it, a search lists only `short_handed` times, and a
move that asks for `ready` gets 409.

With teams of four, and four of each kind, it takes 1,500 of `es=en` and three witnesses: `[mam]`,
`[quc, kek, cak]` and `[ixl, kjb, acr]`.

### For the owner to decide

Each of these was seen. README.md or NOTES.md allows it, but it could hurt someone.

1. **Some clients are missed that aren't misspelled.** Someone with the private client "X Corp." is
   booked for "X Corporation". So it is with "A & B Corp" and "A & B Corporation", "The Home Depot"
   and "HomeDepot", "JPMorgan Chase & Co." and "J.P. Morgan Chase", and "Acme, S.A. de C.V." and
   "Acme". The other way, "Union Local 5" rules someone out for "Union Local 6".
2. **A request lets a clerk tell a private client from not being free**, which NOTES.md's rule 7 says
   that no move shows. Take two of `mam=es`, two of `es=en`, one of `fr=en`, and Flo, who is `mam=fr`
   and has a party as a client. A Mam hearing that requests her shows `no_place` when it's moved to
   10:00–12:00, so she's free. Moved to 10:00–11:00 it shows `unavailable`, which can only be the
   client. This is the price in NOTES.md's first open question.
3. **One witness's shortage can cost another their partners.** With just the bug's first six people, a
   two-hour Mam hearing has full teams. Add a German witness and one `de=en`, and the Mam witness
   speaks through two lone interpreters, though the full teams are still booked.
4. **A request can make a hearing that isn't `ready` worse.** With the people in 2 and no client, add
   a witness whom nobody can serve. Requesting Flo then leaves two links of a two-hour hearing without
   partners. And with `es=en de=en mam=en`, `fr=es` and `fr=mam`, and witnesses in French, Spanish and
   German, requesting the last gives the first three pairs of languages in place of two. `doubled_up`
   reads the same.
5. **A search's best time can lose the requested person.** Bo is requested and booked at 13:00, and
   offers only the afternoon. The search puts 09:00 first, and moving there replaces him.
6. **A plan goes stale with no sign.** A hearing stays `unserved` after the only interpreter comes
   free, and stays `ready` after its court stops accepting its interpreter's credential.

### What else was tried

- 850,000 drawn small hearings, given to the planner with no request and with each person requested,
  against an exhaustive search. They had relays, one-way skills, and up to two languages a person.
  None missed a `ready` plan or a place in one, or made the requested person a partner.
- Eight callers for a minute, who scheduled, amended, moved, canceled, withdrew and declared clients,
  also for hearings that had begun. Bookings, outcomes and lists agreed afterwards, and searches
  agreed with amending to every time. 7 of 299 changes to a listing got 503. Teammates who withdraw at
  the same moment wait 1 s if they're two and 5 s if they're four, and the log reports deadlocks.
- Strangers and other courts, retries, a restart, paging through ties, ids of the wrong type, the years
  0 and 9999, odd characters, and 60 pairs of names in a dozen scripts.
- 100 participants and 200 parties, with up to 1,990 polyglots and a request. The slowest took 1.6 s.

### What's called proved

In a scratch copy, all 124 claims were still proved with these slips made together. README.md now
says that these parts are only tested.

- `staff` dropped the stored hearing's `parties`, and said that it had video.
- The pool read other bookings as time offered, private work as court-appointed, and an interpreter's
  video as its opposite.
- A move kept the hearing's old time.
- A search listed its times worst first, and one more than `limit`.

## 2027-01-08, at 8e5a1bc

A second review, of what the first left alone. Two bugs, both minor. The court and the notation are
as above. What's called proved wasn't checked again.

### Bug 1: in some alphabets, a party in capitals hides a private client

**Input.** Ann is `mam=en`, and has the private client "𐓏𐓘𐓻𐓘𐓻𐓟 Casino", which is in Osage. Schedule 10:00
to 11:00 with a Mam witness, and that name in capitals as the party: "𐓏𐒰𐓓𐒰𐓓𐒷 CASINO".

**Right answer.** `unserved`, as it is when the party is typed just as she typed it. README.md says
that case doesn't count, and NOTES.md's rule 3 that she's then never booked.

**What it did.** `ready`, with Ann, and Postgres's check let it through. She also stays booked if she
declares the client afterwards. It's the same with the Cherokee "Ꮝꮙꮿ Ꮳꮃꭹ" and "ᏍᏉᏯ ᏣᎳᎩ", and with
"Nɑh Tɑ" and "NⱭH TⱭ", which have a Latin alpha. It affects all the capitals of Osage and Cherokee,
109 rare Latin ones such as Ɑ, Ɦ, Ɪ, Ɽ and Ⱳ, and some rarer or historic scripts. The everyday
letters of Greek, Cyrillic, Armenian, Georgian and Adlam are fine.

### Bug 2: a booked partner loses the hearing to a newcomer who does no better

**Input.** Add Ann, `es=en pt=en`, and then Bo, `pt=en fr=en`. Schedule 10:00 to 12:00 with one witness,
who speaks and understands `[es, pt]`. It's `ready` in Portuguese, with Ann and Bo. Add Eve,
`es=en de=en fr=en`. Then amend only the case's name, or ask for staffing again.

**Right answer.** It keeps Ann and Bo. Among those who would do equally well, NOTES.md puts first
whoever is booked, then the fewest skills, and then the oldest account. Bo wins on all three. Its
exception is for paths that compete, and this is one witness with people to spare.

**What it did.** `ready` in Spanish, with Ann and Eve. Bo's booking is gone. It does the same at a
hearing that has begun, so the witness changes language halfway through.

### For the owner to decide

Each of these was seen. README.md or NOTES.md allows it or doesn't speak of it, but it could hurt
someone.

1. **One clerk's amendment silently undoes another's, and can bring back a conflict.** Cleo adds the
   party "Birch Ltd", which takes off Ann, whose client it is. Dov, working from the hearing as it was
   before, amends it to request Ann. The party is gone, and it's `ready` with Ann.
2. **An interpreter can be booked for their own case.** The account "Juana Pérez" is booked for a
   hearing whose party is "Juana Pérez". Only clients are compared with parties.
3. **A partner's withdrawal can replace everyone, in the middle of a hearing.** A Mam relay with full
   teams has begun, and a `mam=en` has since signed up. One Spanish partner withdraws. The other three
   are taken off too, though a spare `es=en` is free, and the lone newcomer is booked and isn't told.
4. **A withdrawal brings in a new policy for everyone else.** The court stops accepting `registered`,
   and a hearing keeps its registered Mam interpreter. Then its Spanish interpreter withdraws and is
   replaced. The Mam witness is now unserved, though the clerk did nothing.
5. **Running over takes the interpreter off at once.** A hearing has 20 minutes left, and so has its
   only interpreter. The clerk adds five. It's `unserved`, and the booking for the 20 is gone too.
   Likewise a hearing from 09:00 to 17:00 is `unserved` when one person offers until 13:00 and another
   from then.
6. **Canceling a hearing that has begun erases it.** It gets 404, and no record is left of who
   interpreted so far.
7. **More names that are missed**: "J. Smith" and "John Smith", "Dr. Maria Lopez" and "Maria Lopez
   Garcia", "Müller GmbH" and "Mueller GmbH", and "Siemens AG" and "Siemens". So are "Thế Anh" and
   "Nguyễn Thế Anh", and "Maria Co" and "Maria Santos Co", where a name is taken for "the" or "Co".
   The other way, "J. Smith" rules someone out for "K. Smith".

### What else was tried

- 52,000 drawn small hearings through the running server, with a sign language, people without video,
  one-way skills and teams of one to three. Each was staffed twice and amended with two requests, and
  compared with an exhaustive search. Where every link could have its own people, nobody was doubled
  up and no request missed a place. Staffing again never made a report worse, or lost a request.
- 10,880 characters that have a case or a decomposition, or are marks, spaces or controls, each within
  a client's name. Decomposing a name never lost a match, and no name got 500.
- Killing the server, and cutting its connections to Postgres, as 300 hearings were being restaffed.
  Nothing was half done, and a retry worked. Also changes that race a hearing's end, and searches that
  are abandoned or time out, which stop working and free their turn.
- One `Idempotency-Key` from eight callers at once, from another court, for another hearing, and
  after canceling. Ids slipped into the query or the body, another list's `after`, and leap seconds.
- 16 courts scheduling at once among 1,900 interpreters, with and without 500,000 past hearings. None
  failed, and the slowest took 2.5 s. Searches for up to five people took 0.3 s at most.
- An interpreter with 100 of the largest hearings. Listing them took 0.2 s, and leaving them all 10 s.
