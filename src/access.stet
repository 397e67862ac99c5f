// Who is calling, and which tables they may change. A statement takes each table from one of these
// functions, and one that allows writing asks for a caller in the right role. The claims in
// main.stet say which code may call those.

import error
import json { Json }
import keys
import sql { Row }
import server/auth
import server/db { Tx }
import server/http { SignedIn, Staff }
import server/row_ids { Id }
import server/tables
import server/verbs

// ## Callers

// The library knows a role by its number, and takes the last for its `Staff`. No role includes
// another.
pub type Role = technician | designer | reviewer | admin
pub Role is Json
pub Role is Row

// The first migration adds this account, which is an admin.
const admin_id = 1

// Who signed in, and with which stored token. There's no hash for ADMIN_TOKEN.
pub type Bearer { account_id: Int, token_hash: [u8; 32]? }

data TokenOwner is Row { id: Int, role: Role }

// The admin's token is a setting. Every other is stored, as its hash.
pub fn sign_in(request: http.SignInRequest, admin_token: keys.Key) -> auth.SignIn<Bearer> {
  proof = auth.verify_key("ADMIN_TOKEN", request.bearer(), admin_token) catch e {
    return auth.key_unavailable(e)
  }

  if proof is not none {
    return auth.by_proof_lookup_with_id(
      proof,
      _ => :found(Bearer { account_id: admin_id, token_hash: none }, Int(Role.admin)),
      bearer => "{bearer.account_id}",
    )
  }

  auth.by_hash_with_id(request.bearer(), hash => find_bearer(hash), bearer => "{bearer.account_id}")
}

fn find_bearer(token_hash: [u8; 32]) -> auth.LookupResult<Bearer> {
  owner = Accounts.whole().find_by_token<TokenOwner>("token_hash", token_hash) else return :unknown
  :found(Bearer { account_id: owner.id, token_hash }, Int(owner.role))
}

// A caller signs in before their request's body arrives, so a write has to look again. Most also
// look after they wait for a lock (locks.stet).
fn Bearer.check_token(self, edit tx: Tx) {
  hash = @token_hash else return
  if Accounts.whole().any_owner_lookup_in<TokenOwner>(edit tx, "token_hash", hash) is none {
    fail error.new(401, "That token has been revoked or replaced.")
  }
}

fn roles_other_than(role: Role) -> List<Str> {
  Role.all.filter(other => other != role).map(other => other.name)
}

fn check_role(caller: SignedIn<Bearer>, role: Role) {
  claim succeeds == (caller.role == Int(role))

  if caller.role != Int(role) { fail error.forbidden("Only a {role} may do that.") }
}

// Returns the caller's account id, if they have this role and their token still works.
fn account_in_role(caller: SignedIn<Bearer>, edit tx: Tx, role: Role) -> Int {
  check_role(caller, role)
  caller.id.check_token(edit tx)
  caller.id.account_id
}

pub check Technician { pub id: Int, bearer: Bearer }

pub Technician is verbs.Caller<Bearer> {
  checks = roles_other_than(:technician)
  fn admit(take by: SignedIn<Bearer>, _given: (), edit tx: Tx) -> Technician {
    Technician { id: account_in_role(by, edit tx, :technician), bearer: by.id }
  }
}

pub check Designer { pub id: Int, bearer: Bearer }

pub Designer is verbs.Caller<Bearer> {
  checks = roles_other_than(:designer)
  fn admit(take by: SignedIn<Bearer>, _given: (), edit tx: Tx) -> Designer {
    Designer { id: account_in_role(by, edit tx, :designer), bearer: by.id }
  }
}

pub check Reviewer { pub id: Int, bearer: Bearer }

pub Reviewer is verbs.Caller<Bearer> {
  checks = roles_other_than(:reviewer)
  fn admit(take by: SignedIn<Bearer>, _given: (), edit tx: Tx) -> Reviewer {
    Reviewer { id: account_in_role(by, edit tx, :reviewer), bearer: by.id }
  }
}

pub check Admin { staff: Staff<Bearer> }

pub Admin is verbs.Caller<Bearer> {
  checks = roles_other_than(:admin)
  fn admit(take by: Staff<Bearer>, _given: (), edit tx: Tx) -> Admin {
    by.id.check_token(edit tx)
    Admin { staff: by }
  }
}

pub fn Technician.check_token(self, edit tx: Tx) { @bearer.check_token(edit tx) }
pub fn Designer.check_token(self, edit tx: Tx) { @bearer.check_token(edit tx) }
pub fn Reviewer.check_token(self, edit tx: Tx) { @bearer.check_token(edit tx) }
pub fn Admin.check_token(self, edit tx: Tx) { @staff.id.check_token(edit tx) }

// ## Tables
// The service has one highway agency's data, so anyone who's signed in may read all of it, apart
// from the tokens' hashes.

pub type Accounts {}
pub data Account is Json, Row { id: Int, name: Text, role: Role }

Accounts is tables.Unowned {
  name = "account"
  Public = Account
}

pub fn accounts() -> sql.Rows<Account> { Accounts.readable() }

pub fn Admin.accounts(self) -> sql.Writable<Accounts, sql.Everyone> {
  Accounts.whole().for_staff(@staff)
}

pub type Gauges {}

Gauges is tables.Shared {
  name = "gauge"
  fixed = ["interval_minutes"]
}

pub Gauges is row_ids.Table {
  Key = Int
  fn column() -> row_ids.Column { Gauges.whole().ids_in("id") }
}

pub fn gauges() -> sql.Rows<Gauges> { Gauges.rows().read_only() }
pub fn Technician.gauges(self) -> sql.Writable<Gauges, sql.Everyone> { Gauges.rows() }

pub type Days {}
Days is tables.Shared { name = "gauge_day" }

pub fn days() -> sql.Rows<Days> { Days.rows().read_only() }
pub fn Technician.days(self) -> sql.Writable<Days, sql.Everyone> { Days.rows() }

pub type Years {}
Years is tables.Shared { name = "gauge_year" }

pub fn years() -> sql.Rows<Years> { Years.rows().read_only() }
pub fn Technician.years(self) -> sql.Writable<Years, sql.Everyone> { Years.rows() }

// The summaries that only looked at whole windows. The server replaces them as it starts, when
// there's no caller.
pub fn outdated_years() -> sql.Writable<Years, sql.Everyone> {
  Years.rows().where("burst_sizes is null")
}

pub type Roads {}
Roads is tables.Shared { name = "road" }

pub Roads is row_ids.Table {
  Key = Int
  fn column() -> row_ids.Column { Roads.whole().ids_in("id") }
}

pub fn roads() -> sql.Rows<Roads> { Roads.rows().read_only() }
pub fn Designer.roads(self) -> sql.Writable<Roads, sql.Everyone> { Roads.rows() }

pub type Culverts {}
Culverts is tables.Shared { name = "culvert" }

pub Culverts is row_ids.Table {
  Key = Int
  fn column() -> row_ids.Column { Culverts.whole().ids_in("id") }
}

pub fn culverts() -> sql.Rows<Culverts> { Culverts.rows().read_only() }
pub fn Designer.culverts(self) -> sql.Writable<Culverts, sql.Everyone> { Culverts.rows() }

pub type Reports {}

Reports is tables.Shared {
  name = "report"
  fixed = ["road_id", "findings", "created_by"]
}

pub Reports is row_ids.Table {
  Key = Int
  fn column() -> row_ids.Column { Reports.whole().ids_in("id") }
}

pub fn reports() -> sql.Rows<Reports> { Reports.rows().read_only() }
pub fn Designer.reports(self) -> sql.Writable<Reports, sql.Everyone> { Reports.rows() }
pub fn Reviewer.reports(self) -> sql.Writable<Reports, sql.Everyone> { Reports.rows() }
