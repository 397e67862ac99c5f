// Every write runs at read committed, so only a lock keeps what it has checked true until it
// commits. The locks are the database's, so they hold across all copies of the server, and each
// lasts until its transaction ends. This is what each write waits for, in order:
//
//   Changing an account or a token   other such changes
//   Adding a gauge                   other new gauges
//   Loading readings                 its gauge's row, and approvals once its work is done
//   Adding a road                    approvals, then other new roads
//   Adding a culvert                 approvals, then its road's row
//   Changing a culvert               approvals, then its row, then that of the road it will be on
//   Removing a culvert               approvals, then its row
//   Saving a report                  nothing
//   Rejecting a report               its row
//   Approving a report               its row, then changes to readings, roads and culverts
//
// A token may be revoked during a wait, so each `for_` function ends by checking it again. Call
// one before you read anything that the write depends on.
import error
import sql { Everyone, Writable }
import server/db { Tx }
import server/http
import server/row_ids { Id }
import ./access { Accounts, Admin, Culverts, Designer, Gauges, Reviewer, Roads, Technician }
import ./gauges { Gauge }

// ## Time limits

// An approval's time limit, which covers its wait behind other approvals and changes.
pub const approval_time = 2m

// A write gets its usual 30 s after any wait for an approval. Even one that doesn't need the lock
// may wait, since those that do can have all of the database's connections.
pub const write_limits = http.Options { time_limit: approval_time + 30s }

// ## The locks for each kind of write

pub fn for_account_change(admin: Admin, edit tx: Tx) -> Writable<Accounts, Everyone> {
  take_turn(edit tx, :accounts)
  admin.check_token(edit tx)
  admin.accounts()
}

pub fn for_new_gauge(technician: Technician, edit tx: Tx) -> Writable<Gauges, Everyone> {
  take_turn(edit tx, :gauge_names)
  technician.check_token(edit tx)
  technician.gauges()
}

pub fn for_new_road(designer: Designer, edit tx: Tx) -> Writable<Roads, Everyone> {
  exclude_approvals(edit tx)
  take_turn(edit tx, :road_names)
  designer.check_token(edit tx)
  designer.roads()
}

// Changes to culverts run side by side, so each goes on to lock the rows that it depends on.
pub fn for_culvert_change(designer: Designer, edit tx: Tx) -> Writable<Culverts, Everyone> {
  exclude_approvals(edit tx)
  designer.check_token(edit tx)
  designer.culverts()
}

pub fn for_approval(reviewer: Reviewer, edit tx: Tx) {
  tx.execute("lock table findings_lock in share mode")
  reviewer.check_token(edit tx)
}

// Whatever can change the findings takes this. Its mode conflicts with that of `for_approval`, and
// neither conflicts with itself. So approvals and changes never overlap, though any number of
// either may run together.
pub fn exclude_approvals(edit tx: Tx) {
  tx.execute("lock table findings_lock in row exclusive mode")
}

// Every build has to use the same keys.
table Queue   | key: Int {
  accounts    | 1
  gauge_names | 2
  road_names  | 3
}

fn take_turn(edit tx: Tx, queue: Queue) { tx.execute("select pg_advisory_xact_lock({queue.key})") }

// ## Rows that stand for more than themselves

// A gauge's row stands for its readings, so its loads take turns.
pub fn hold_gauge(technician: Technician, edit tx: Tx, id: Id<Gauges>) -> Gauge {
  claim if succeeds { Tx.find_for_update returned _ }

  error.found(tx.find_for_update<Gauge>(technician.gauges(), id))
}

// A road's row stands for its culverts' names. Returns none if there's no such road.
pub fn hold_road(designer: Designer, edit tx: Tx, id: Id<Roads>) -> Id<Roads>? {
  tx.one<Id<Roads>>("select id from {designer.roads()} where id = {id} for no key update")
}
