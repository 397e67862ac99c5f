// Who is calling, and which tables they may change. A statement takes each table from one of these
// functions, and one that allows writing asks for a caller in the right role.

import error
import json { Json }
import keys
import sql { Row }
import server/auth
import server/http { SignedIn, Staff }
import server/row_ids { Id }
import server/tables
import server/verbs

// ## Callers

// The library knows a role by its number, and takes the last for its `Staff`. No role includes
// another.
pub type Role = technician | designer | reviewer | admin
pub Role is Json
pub Role is Row

// The first migration adds this account, which is an admin.
const admin_id: Str = "1"

data TokenOwner is Row { id: Int, role: Role }

// The admin's token is a setting. Every other is stored, as its hash.
pub fn sign_in(request: http.SignInRequest, admin_token: keys.Key) -> auth.SignIn<Text> {
  proof = auth.verify_key("ADMIN_TOKEN", request.bearer(), admin_token) catch e {
    return auth.key_unavailable(e)
  }

  if proof is not none {
    return auth.by_proof_lookup(proof, _ => :found(copy admin_id, Int(Role.admin)))
  }

  auth.by_hash(request.bearer(), hash => {
    owner = Accounts.whole().find_by_token<TokenOwner>("token_hash", hash) else return :unknown
    :found("{owner.id}", Int(owner.role))
  })
}

fn roles_other_than(role: Role) -> List<Str> {
  Role.all.filter(other => other != role).map(other => other.name)
}

// Returns the caller's account id, or fails with 403 if they have another role.
fn account_in_role(caller: SignedIn<Text>, role: Role) -> Int {
  claim succeeds == (caller.role == Int(role))

  if caller.role != Int(role) { fail error.forbidden("Only a {role} may do that.") }
  caller.id.to_int() else panic("sign_in gives a number as the id")
}

pub check Technician { pub id: Int }

pub Technician is verbs.Caller<Text> {
  checks = roles_other_than(:technician)
  fn admit(take by: SignedIn<Text>, _given: (), edit _tx: verbs.NoDatabase) -> Technician {
    Technician { id: account_in_role(by, :technician) }
  }
}

pub check Designer { pub id: Int }

pub Designer is verbs.Caller<Text> {
  checks = roles_other_than(:designer)
  fn admit(take by: SignedIn<Text>, _given: (), edit _tx: verbs.NoDatabase) -> Designer {
    Designer { id: account_in_role(by, :designer) }
  }
}

pub check Reviewer { pub id: Int }

pub Reviewer is verbs.Caller<Text> {
  checks = roles_other_than(:reviewer)
  fn admit(take by: SignedIn<Text>, _given: (), edit _tx: verbs.NoDatabase) -> Reviewer {
    Reviewer { id: account_in_role(by, :reviewer) }
  }
}

// ## Tables
// The service has one highway agency's data, so anyone who's signed in may read all of it, apart
// from the tokens' hashes.

pub type Accounts {}
pub data Account is Json, Row { id: Int, name: Text, role: Role }

Accounts is tables.Unowned {
  name = "account"
  Public = Account
}

pub fn accounts() -> sql.Rows<Account> { Accounts.readable() }

pub fn accounts_for_admin(admin: Staff<Text>) -> sql.Writable<Accounts, sql.Everyone> {
  Accounts.whole().for_staff(admin)
}

pub type Gauges {}

Gauges is tables.Shared {
  name = "gauge"
  fixed = ["interval_minutes"]
}

pub Gauges is row_ids.Table {
  Key = Int
  fn column() -> row_ids.Column { Gauges.whole().ids_in("id") }
}

pub fn gauges() -> sql.Rows<Gauges> { Gauges.rows().read_only() }
pub fn Technician.gauges(self) -> sql.Writable<Gauges, sql.Everyone> { Gauges.rows() }

pub type Days {}
Days is tables.Shared { name = "gauge_day" }

pub fn days() -> sql.Rows<Days> { Days.rows().read_only() }
pub fn Technician.days(self) -> sql.Writable<Days, sql.Everyone> { Days.rows() }

pub type Years {}
Years is tables.Shared { name = "gauge_year" }

pub fn years() -> sql.Rows<Years> { Years.rows().read_only() }
pub fn Technician.years(self) -> sql.Writable<Years, sql.Everyone> { Years.rows() }

// The summaries that only looked at whole windows. The server replaces them as it starts, when
// there's no caller.
pub fn outdated_years() -> sql.Writable<Years, sql.Everyone> {
  Years.rows().where("burst_sizes is null")
}

pub type Roads {}
Roads is tables.Shared { name = "road" }

pub Roads is row_ids.Table {
  Key = Int
  fn column() -> row_ids.Column { Roads.whole().ids_in("id") }
}

pub fn roads() -> sql.Rows<Roads> { Roads.rows().read_only() }
pub fn Designer.roads(self) -> sql.Writable<Roads, sql.Everyone> { Roads.rows() }

pub type Culverts {}
Culverts is tables.Shared { name = "culvert" }

pub Culverts is row_ids.Table {
  Key = Int
  fn column() -> row_ids.Column { Culverts.whole().ids_in("id") }
}

pub fn culverts() -> sql.Rows<Culverts> { Culverts.rows().read_only() }
pub fn Designer.culverts(self) -> sql.Writable<Culverts, sql.Everyone> { Culverts.rows() }

pub type Reports {}

Reports is tables.Shared {
  name = "report"
  fixed = ["road_id", "findings", "created_by"]
}

pub Reports is row_ids.Table {
  Key = Int
  fn column() -> row_ids.Column { Reports.whole().ids_in("id") }
}

pub fn reports() -> sql.Rows<Reports> { Reports.rows().read_only() }
pub fn Designer.reports(self) -> sql.Writable<Reports, sql.Everyone> { Reports.rows() }
pub fn Reviewer.reports(self) -> sql.Writable<Reports, sql.Everyone> { Reports.rows() }
