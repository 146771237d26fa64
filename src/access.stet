// Who is calling, and which rows they may reach. A statement takes each table from one of these
// functions, so a handler can't forget the caller's condition.

import error
import json { Json }
import keys
import sql { Row }
import server/auth
import server/http { MaybeStaff, SignedIn, Staff }
import server/row_ids
import server/tables
import server/verbs
import ./baking { PackPrice }
import ./calendar { Workday }
import ./trips

// ## Callers

// In order of rank, since the library knows a role by its number. The production lead is its Staff.
pub type Role = driver | lead
pub Role is Json
pub Role is Row

// The first migration adds this account, which is a lead.
pub const admin_id = 1

data TokenOwner is Row { id: Int, role: Role }

// The admin's token is a setting. Every other is stored, as its hash.
pub fn sign_in(request: http.SignInRequest, admin_token: keys.Key) -> auth.SignIn<Text> {
  proof = auth.verify_key("ADMIN_TOKEN", request.bearer(), admin_token) catch e {
    return auth.key_unavailable(e)
  }

  if proof is not none {
    return auth.by_proof_lookup(proof, _ => :found("{admin_id}", Int(Role.lead)))
  }

  auth.by_hash(request.bearer(), hash => {
    owner = Accounts.whole().find_by_token<TokenOwner>("token_hash", hash) else return :unknown
    :found("{owner.id}", Int(owner.role))
  })
}

// A caller who may act on this driver's day, which is the driver or any lead.
pub check OnTrip { pub day: Workday, pub driver_id: Int }

pub data TripPath { day: Workday, driver_id: Int }

pub OnTrip is verbs.Caller<Text> {
  checks = ["driver of the trip, or lead"]

  fn admit(take by: MaybeStaff<Text>, given: TripPath, edit _tx: verbs.NoDatabase) -> OnTrip {
    claim succeeds == ((old by).staff is not none or (old by).caller.id == "{given.driver_id}")
    claim if succeeds {
      result.day == given.day and result.driver_id == given.driver_id
    }

    if by.staff is none and by.caller.id != "{given.driver_id}" { fail error.forbidden() }
    OnTrip { day: given.day, driver_id: given.driver_id }
  }
}

pub fn lead_on_trip(_: Staff<Text>, day: Workday, driver_id: Int) -> OnTrip {
  OnTrip { day, driver_id }
}

// ## Tables

pub type Accounts {}

Accounts is tables.OfMember {
  name = "account"
  member_column = "id"
}

pub fn own_account(user: SignedIn<Text>) -> sql.Rows<Accounts> { Accounts.readable(user.owner()) }

pub fn all_accounts(lead: Staff<Text>) -> sql.Writable<Accounts, sql.Everyone> {
  Accounts.whole().for_staff(lead)
}

pub type TermsTable {}
TermsTable is tables.Unowned { name = "terms" }

pub fn terms(lead: Staff<Text>) -> sql.Writable<TermsTable, sql.Everyone> {
  TermsTable.whole().for_staff(lead)
}

pub type Shops {}
Shops is tables.Shared { name = "shop" }

pub fn shops(_: Staff<Text>) -> sql.Writable<Shops, sql.Everyone> { Shops.rows() }

pub type Holidays {}
Holidays is tables.Shared { name = "holiday" }

pub fn holidays(_: Staff<Text>) -> sql.Writable<Holidays, sql.Everyone> { Holidays.rows() }

pub type Marks {}
Marks is tables.Shared { name = "mark" }

pub fn marks(_: Staff<Text>) -> sql.Writable<Marks, sql.Everyone> { Marks.rows() }

pub type Plans {}
Plans is tables.Shared { name = "plan" }

pub fn plans(_: Staff<Text>) -> sql.Writable<Plans, sql.Everyone> { Plans.rows() }

pub data Price is Row { price: PackPrice }

// A driver may know the day's price, but not the factory's costs.
pub fn price(on: OnTrip) -> sql.Rows<Price> {
  "select price from {Plans.rows()} where day = {on.day}"
}

pub type Trips {}

Trips is tables.Shared {
  name = "trip"
  fixed = ["day", "driver_id"]
}

pub fn all_trips(_: Staff<Text>) -> sql.Writable<Trips, sql.Everyone> { Trips.rows() }

pub fn trip(on: OnTrip) -> sql.Writable<Trips, sql.Everyone> {
  Trips.rows().where("day = {on.day} and driver_id = {on.driver_id}")
}

pub type Stops {}

Stops is tables.Shared {
  name = "stop"
  fixed = ["day"]
}

pub fn all_stops(_: Staff<Text>) -> sql.Writable<Stops, sql.Everyone> { Stops.rows() }

// A write to these can't move one off the trip, so only a lead can hand a stop over.
pub fn stops(on: OnTrip) -> sql.Writable<Stops, sql.Everyone> {
  Stops.rows().restrict_to("day = {on.day} and driver_id = {on.driver_id}")
}

pub data PlacedLine is Row { stop: trips.SheetLine, position: Int }

// A trip's stops, each with a name. Only one from before stops kept their own needs its shop's.
pub fn sheet_lines(on: OnTrip) -> sql.Rows<PlacedLine> {
  """
    select shop_id, position, planned, standing, ordered, dropped, returned, ran_out_at,
      coalesce(shop_name, (
        select coalesce(shop.former_name, shop.name) from {Shops.rows()}
        where shop.id = stop.shop_id)) as name
    from {stops(on)}
    """
}

pub type Losses {}

Losses is tables.Shared {
  name = "loss"
  fixed = ["day", "driver_id"]
}

pub Losses is row_ids.Table {
  Key = Int
  fn column() -> row_ids.Column { Losses.whole().ids_in("id") }
}

pub fn losses(on: OnTrip) -> sql.Writable<Losses, sql.Everyone> {
  Losses.rows().restrict_to("day = {on.day} and driver_id = {on.driver_id}")
}
