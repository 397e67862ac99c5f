// Admins add accounts, and hand out their tokens.
import json { Json }
import sql { Row }
import server/auth
import server/db { Page, Tx }
import server/http { Created, SignedIn }
import server/owned
import server/row
import server/verbs { Verbs }
import ./access { Account, Admin, Bearer, Role }
import ./locks
import ./names { Name }

pub fn add_routes(edit router: http.Router<Bearer>) {
  router.read("GET /accounts", list_accounts)
  router.with(locks.write_limits, group => {
    group.change("POST /accounts", add_account)

    // A token is never stored, so a retry can't be sent the same one. It gets a new one.
    group.change("POST /accounts/:id/token", replace_token, key: :ignored)
    group.change("DELETE /accounts/:id/token", revoke_token)
  })
}

// A report names its author and its reviewer by id, so anyone may look them up.
fn list_accounts(_: SignedIn<Bearer>, paging: owned.Wanted<100>) -> Page<Account> {
  db.page<Account>(access.accounts(), "id", paging.page())
}

data NewAccount is Json { name: Name, role: Role }
data Added is Json, Row { id: Int }

fn add_account(admin: Admin, edit tx: Tx, new: NewAccount) -> Created<Added> {
  rows = locks.for_account_change(admin, edit tx)
  Created(row.required(tx.execute_one<Added>("""
    insert into {rows} (name, role) values ({new.name}, {new.role})
    returning *
    """)))
}

// The account's last token stops working. `must_change` fails with 404 if no row matches.
fn replace_token(admin: Admin, edit tx: Tx, id: Int) -> http.Response {
  rows = locks.for_account_change(admin, edit tx)
  token = auth.new_token()
  tx.must_change("update {rows} set token_hash = {token.hash} where id = {id}")
  http.json_with_token(201, "token", token)
}

// For someone who has left. Their account stays, since reports name it.
fn revoke_token(admin: Admin, edit tx: Tx, id: Int) {
  rows = locks.for_account_change(admin, edit tx)
  tx.must_change("update {rows} set token_hash = null where id = {id}")
}
