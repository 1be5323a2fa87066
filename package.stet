stet 55 sha384:26ddffcae810c9e652173bd82c143449b901fbec22662ef3d37be99e9c436ea6b13803723d2f2c6d0cbd96cded67af8a

// All that this program may access. If its code needs more, stet check says what to add.
limits src/main.stet
  may listen on ($HOST or 127.0.0.1):($PORT or 8080)
  may connect to $DATABASE_URL

  // One file says which rows a statement can reach. Plain SQL can reach any (stet doc POSTGRES).
  only src/access may use server/tables
  only src/erasure may use src/access.jobs_past_retention
  only src/confirmations may use src/copies.save_move, src/wipes.save_approval
  only src/copies, src/register may use src/shelves.Disk.add_existing
  only src/planner may use src/shelves.Shelves.assume_verified, src/shelves.Shelves.assume_wiped
  nobody may use db.unchecked
