// Who is calling, and which rows they may reach. A statement takes each table from one of these
// functions, so a handler can't forget the caller's condition.

import json { Json }
import keys
import sql { Row }
import server/auth
import server/http { SignedIn, Staff }
import server/tables

// ## Callers

// In order of rank, since the library knows a role by its number. The production lead is its Staff.
pub type Role = driver | lead
pub Role is Json
pub Role is Row

// The first migration adds this account, which is a lead.
const admin_id: Str = "1"

data TokenOwner is Row { id: Int, role: Role }

// The admin's token is a setting. Every other is stored, as its hash.
pub fn sign_in(request: http.SignInRequest, admin_token: keys.Key) -> auth.SignIn<Text> {
  proof = auth.verify_key("ADMIN_TOKEN", request.bearer(), admin_token) catch e {
    return auth.key_unavailable(e)
  }

  if proof is not none {
    return auth.by_proof_lookup(proof, _ => :found(copy admin_id, Int(Role.lead)))
  }

  auth.by_hash(request.bearer(), hash => {
    owner = Accounts.whole().find_by_token<TokenOwner>("token_hash", hash) else return :unknown
    :found("{owner.id}", Int(owner.role))
  })
}

// ## Tables

pub type Accounts {}

Accounts is tables.OfMember {
  name = "account"
  member_column = "id"
}

pub fn own_account(user: SignedIn<Text>) -> sql.Rows<Accounts> { Accounts.readable(user.owner()) }

pub fn all_accounts(lead: Staff<Text>) -> sql.Writable<Accounts, sql.Everyone> {
  Accounts.whole().for_staff(lead)
}

pub type TermsTable {}
TermsTable is tables.Unowned { name = "terms" }

pub fn terms(lead: Staff<Text>) -> sql.Writable<TermsTable, sql.Everyone> {
  TermsTable.whole().for_staff(lead)
}

pub type Shops {}
Shops is tables.Unowned { name = "shop" }

pub fn shops(lead: Staff<Text>) -> sql.Writable<Shops, sql.Everyone> {
  Shops.whole().for_staff(lead)
}

pub type Plans {}
Plans is tables.Unowned { name = "plan" }

pub fn plans(lead: Staff<Text>) -> sql.Writable<Plans, sql.Everyone> {
  Plans.whole().for_staff(lead)
}

pub type Trips {}

Trips is tables.Shared {
  name = "trip"
  fixed = ["day", "driver_id"]
}

pub fn all_trips(_: Staff<Text>) -> sql.Writable<Trips, sql.Everyone> { Trips.rows() }

pub type Stops {}

Stops is tables.Shared {
  name = "stop"
  fixed = ["day", "driver_id"]
}

pub fn all_stops(_: Staff<Text>) -> sql.Writable<Stops, sql.Everyone> { Stops.rows() }
