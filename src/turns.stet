// The one lock that makes every write safe.
//
// The database runs at read committed (main.stet), so nothing else stops two changes from each
// acting on rows that the other is about to alter. A change takes its turn before it reads
// anything, and has it until its transaction ends. So what it has read is still true when it
// commits. Turns are given in the order that they're asked for, across all copies of the server, so
// a long change can't lose to short ones.
//
// A request takes its turn as access.stet admits its caller. A background job has no caller, so it
// calls `take_turn` itself, and access.stet only gives it a table in return for the Turn.
import server/db { Tx }

// Shows that the transaction has taken its turn.
pub check Turn {}

// The lock's name has the schema in it because an advisory lock covers a whole database, where
// another schema may hold another register. That one's writes needn't wait for ours.
//
// The callers of `read` and `query` routes come through here too. Their transactions are read-only,
// so the `where` leaves no row to take the lock for, and they never wait.
pub fn take_turn(edit tx: Tx) -> Turn {
  _ = tx.one<Text>("""
    select pg_advisory_xact_lock(hashtext(current_schema() || ' register'))::text
    where not current_setting('transaction_read_only')::boolean
    """)
  Turn {}
}
