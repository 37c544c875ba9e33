stet 55 sha384:26ddffcae810c9e652173bd82c143449b901fbec22662ef3d37be99e9c436ea6b13803723d2f2c6d0cbd96cded67af8a

// All that this program may access.
limits src/main.stet
  may listen on ($HOST or 127.0.0.1):($PORT or 8080)
  may connect to $DATABASE_URL

  // One file says which rows a statement can reach. Plain SQL can reach any.
  only src/access may use server/tables
  only src/pool may use src/access.all_skills, src/access.all_availability
  only src/conflicts may use src/access.all_earlier_work
  only src/pool, src/staffing may use src/access.all_accounts, src/access.all_hearings, src/access.all_bookings
  only src/staffing may use src/access.records_of
  nobody may use db.unchecked

  // The pool has private clients in it, so no route may read it.
  only src/staffing may use src/pool.candidates, src/pool.interpreter
  only src/pool may use src/conflicts.find
