// The locks that keep what a write has checked true until it commits. They're the database's, so
// they hold across all copies of the server. Each lasts until its transaction ends.
import server/db { Tx }
import server/http

// ## Approvals and changes
// They never overlap, though any number of either may run together.

// An approval's time limit, which covers its wait behind other approvals and changes.
pub const approval_time = 2m

// A write gets its usual 30 s after any wait for an approval. Even one that doesn't need the lock
// may wait, since those that do can have all of the database's connections.
pub const write_limits = http.Options { time_limit: approval_time + 30s }

// For a change to roads, culverts or summaries. Waits for approvals, and keeps new ones waiting.
pub fn exclude_approvals(edit tx: Tx) {
  tx.execute("lock table findings_lock in row exclusive mode")
}

// For an approval. Waits for those changes, and keeps new ones waiting.
pub fn exclude_changes(edit tx: Tx) { tx.execute("lock table findings_lock in share mode") }

// ## Writes that take turns

// Every build has to use the same keys.
pub table Lock | key: Int {
  accounts     | 1
  gauge_names  | 2
  road_names   | 3
}

// Waits for whoever holds the lock, and keeps any others waiting.
pub fn hold(edit tx: Tx, lock: Lock) { tx.execute("select pg_advisory_xact_lock({lock.key})") }
