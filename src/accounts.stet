// A production lead adds the accounts of drivers and other leads, and hands out their tokens.
import error
import json { Json }
import sql { Row }
import server/auth
import server/db { Page, Tx }
import server/http { Created, SignedIn, Staff }
import server/owned
import server/row
import server/verbs { Verbs }
import ./access { Role }
import ./names { Name }
import ./replies { Added }

pub fn add_routes(edit router: http.Router<Text>) {
  router.read("GET /me", show_me)
  router.read("GET /accounts", list_accounts)
  router.change("POST /accounts", add_account)

  // A token is never stored, so a retry can't be sent the same one. It gets a new one.
  router.change("POST /accounts/:id/token", replace_token, key: :ignored)
  router.change("DELETE /accounts/:id/token", revoke_token)
}

data Account is Json, Row { id: Int, name: Text, role: Role }

fn show_me(user: SignedIn<Text>) -> Account {
  row.required(db.one<Account>("select * from {access.own_account(user)}"))
}

fn list_accounts(lead: Staff<Text>, paging: owned.Wanted<100>) -> Page<Account> {
  db.page<Account>(access.all_accounts(lead), "id", paging.page())
}

data NewAccount is Json { name: Name, role: Role }

fn add_account(lead: Staff<Text>, edit tx: Tx, new: NewAccount) -> Created<Added> {
  names.check_new(new.name)
  id = row.required(tx.execute_one<Int>("""
    insert into {access.all_accounts(lead)} (name, role) values ({new.name}, {new.role})
    returning id
    """))
  Created(Added { id })
}

// Any account can drive, even a lead's.
pub fn check_driver_id(lead: Staff<Text>, edit tx: Tx, driver_id: Int) {
  driver = tx.one<Int>("select id from {access.all_accounts(lead)} where id = {driver_id}")
  _ = error.check_field("driver_id", driver, "isn't an account")
}

// The account's last token stops working.
fn replace_token(lead: Staff<Text>, edit tx: Tx, id: Int) -> http.Response {
  check_not_admin(id)
  token = auth.new_token()
  tx.must_change("update {access.all_accounts(lead)} set token_hash = {token.hash} where id = {id}")
  http.json_with_token(201, "token", token)
}

// For someone who has left. The account stays, since their settlements refer to it.
fn revoke_token(lead: Staff<Text>, edit tx: Tx, id: Int) {
  check_not_admin(id)
  tx.must_change("update {access.all_accounts(lead)} set token_hash = null where id = {id}")
}

// No request can end the admin's token, and a second one would go unnoticed.
fn check_not_admin(id: Int) {
  if id == access.admin_id {
    fail error.conflict("the admin's token is the setting ADMIN_TOKEN", code: "admin_account")
  }
}
