// The locks that keep what a write has checked true until it commits. They're the database's, so
// they hold across all copies of the server. Each lasts until its transaction ends.
import server/db { Tx }
import server/http

// An approval's time limit, which covers its wait behind other approvals and changes.
pub const approval_time = 2m

// A write gets its usual 30 s after any wait for an approval. Even one that doesn't need the lock
// may wait, since those that do can have all of the database's connections.
pub const write_limits = http.Options { time_limit: approval_time + 30s }

// Every build has to use the same keys. Each lock covers changes to:
// - `accounts`: accounts and their tokens
// - `gauge_names`: the list of gauges
// - `findings`: all that a report rests on and that can change: roads, culverts and summaries
pub table Lock | key: Int {
  accounts     | 1
  gauge_names  | 2
  findings     | 3
}

// Waits for all who hold the lock, and keeps any others waiting.
pub fn hold_alone(edit tx: Tx, lock: Lock) {
  tx.execute("select pg_advisory_xact_lock({lock.key})")
}

// Like `hold_alone`, but any number may share the lock.
pub fn hold_shared(edit tx: Tx, lock: Lock) {
  tx.execute("select pg_advisory_xact_lock_shared({lock.key})")
}
