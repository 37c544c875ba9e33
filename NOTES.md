# Notes

## Open questions
- **May one interpreter work in two pairs of languages at one hearing?** The spec doesn't forbid it,
  and says that a direct interpreter is always preferred. So it's allowed as a last resort, and the
  hearing is then reported as short-handed, since that person has to take the languages in turn.
- **Does a lone direct interpreter beat a relay that has its partners?** We read "always" as yes.
  The missing partner is reported.
- **What does "qualified" mean?** We take it as a credential for that very direction, of a kind that
  the court accepts, which lasts until the hearing ends. Interpreters list their own credentials,
  and nobody verifies them.
- **How is a party recognized in an interpreter's earlier work?** The spec gives parties no ids, so
  it's by name. A clerk has to list a party's other names and spellings as further parties.

## Rules that must always hold
1. Everyone can speak to the court and understand it through at most two interpreters, or the clerk
   is told who can't. Nobody is reported as unserved if there is a way to serve them.
2. Nobody gets a relay when a qualified direct interpreter is free. A relay is two different people.
3. Nobody interprets at a hearing if they've worked privately for one of its parties.
4. Sign language is only used over video.
5. An interpreter only works in a direction that they're qualified for, at a time that they offered,
   and never at two hearings at once.
6. A long hearing gets the partners that the court's policy asks for, or the clerk is told that one
   is missing.
7. A clerk only reaches their own court's hearings, and never sees an interpreter's private clients.
