# Reviews

## 2027-01-08, at f5d8d66

One bug, which is minor and takes a very large pool. Below, the court's language is English, and it
wants teams of two after 60 minutes. `a=b` is certified both ways, and everyone offers 09:00 to 17:00.

### Bug: more free Spanish interpreters turn a small `ready` hearing into a `short_handed` one

**Input.** Add two interpreters of each of these kinds, in this order: `mam=pt pt=en`; `mam=fr fr=it`;
`fr=en fr=it`; `quc=es`; `kek=es`; `cak=es`; `ixl=es`; `kjb=es`; `acr=es`. Then add 1,950 of `es=en`.
Schedule 10:00 to 12:00 with four witnesses, who speak and understand `[mam]`, `[quc, kek]`,
`[cak, ixl]` and `[kjb, acr]`.

**Right answer.** `ready`, with Mam relayed through French both ways by full teams. That's what the
program gives with 2 or 1,900 of `es=en`, and the other 50 take nothing away. SPEC.md says that it adds
partners. README.md only allows a best effort if the hearing is large or some link can't have its
people. Neither is so, and 2,000 interpreters is the size that README.md measures.

**What it did.** `short_handed`. The Mam witness speaks through Portuguese, with one person on each
link, and two partners are reported missing. Yet the four on the French relay are booked, for that
witness to understand. Staffing again doesn't mend it, a search lists only `short_handed` times, and a
move that asks for `ready` gets 409.

With teams of four, and four of each kind, it takes 1,500 of `es=en` and three witnesses: `[mam]`,
`[quc, kek, cak]` and `[ixl, kjb, acr]`.

### For the owner to decide

Each of these was seen. README.md or NOTES.md allows it, but it could hurt someone.

1. **Some clients are missed that aren't misspelled.** Someone with the private client "X Corp." is
   booked for "X Corporation". So it is with "A & B Corp" and "A & B Corporation", "The Home Depot"
   and "HomeDepot", "JPMorgan Chase & Co." and "J.P. Morgan Chase", and "Acme, S.A. de C.V." and
   "Acme". The other way, "Union Local 5" rules someone out for "Union Local 6".
2. **A request lets a clerk tell a private client from not being free**, which NOTES.md's rule 7 says
   that no move shows. Take two of `mam=es`, two of `es=en`, one of `fr=en`, and Flo, who is `mam=fr`
   and has a party as a client. A Mam hearing that requests her shows `no_place` when it's moved to
   10:00–12:00, so she's free. Moved to 10:00–11:00 it shows `unavailable`, which can only be the
   client. This is the price in NOTES.md's first open question.
3. **One witness's shortage can cost another their partners.** With just the bug's first six people, a
   two-hour Mam hearing has full teams. Add a German witness and one `de=en`, and the Mam witness
   speaks through two lone interpreters, though the full teams are still booked.
4. **A request can make a hearing that isn't `ready` worse.** With the people in 2 and no client, add
   a witness whom nobody can serve. Requesting Flo then leaves two links of a two-hour hearing without
   partners. And with `es=en de=en mam=en`, `fr=es` and `fr=mam`, and witnesses in French, Spanish and
   German, requesting the last gives the first three pairs of languages in place of two. `doubled_up`
   reads the same.
5. **A search's best time can lose the requested person.** Bo is requested and booked at 13:00, and
   offers only the afternoon. The search puts 09:00 first, and moving there replaces him.
6. **A plan goes stale with no sign.** A hearing stays `unserved` after the only interpreter comes
   free, and stays `ready` after its court stops accepting its interpreter's credential.

### What else was tried

- 850,000 drawn small hearings, given to the planner with no request and with each person requested,
  against an exhaustive search. They had relays, one-way skills, and up to two languages a person.
  None missed a `ready` plan or a place in one, or made the requested person a partner.
- Eight callers for a minute, who scheduled, amended, moved, canceled, withdrew and declared clients,
  also for hearings that had begun. Bookings, outcomes and lists agreed afterwards, and searches
  agreed with amending to every time. 7 of 299 changes to a listing got 503. Teammates who withdraw at
  the same moment wait 1 s if they're two and 5 s if they're four, and the log reports deadlocks.
- Strangers and other courts, retries, a restart, paging through ties, ids of the wrong type, the years
  0 and 9999, odd characters, and 60 pairs of names in a dozen scripts.
- 100 participants and 200 parties, with up to 1,990 polyglots and a request. The slowest took 1.6 s.

### What's called proved

In a scratch copy, all 124 claims were still proved with these slips made together. README.md now
says that these parts are only tested.

- `staff` dropped the stored hearing's `parties`, and said that it had video.
- The pool read other bookings as time offered, private work as court-appointed, and an interpreter's
  video as its opposite.
- A move kept the hearing's old time.
- A search listed its times worst first, and one more than `limit`.
