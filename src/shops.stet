// The shops, each with its driver, its hours and its standing orders.
import error
import format { Flat }
import json { Json }
import sql { Row }
import time { TimeOfDay }
import server/db { Page, Tx }
import server/http { Created, Staff }
import server/owned
import server/row
import server/verbs { Verbs }
import ./access
import ./accounts
import ./calendar { Weekday }
import ./names { Name }
import ./replies { Added }
import ./units { Packs }

pub fn add_routes(edit router: http.Router<Text>) {
  router.read("GET /shops", list_shops)
  router.read("GET /shops/:id", show_shop)
  router.change("POST /shops", add_shop)
  router.change("PATCH /shops/:id", change_shop)
}

// A day's plan is made in one request, so there's a limit to how many shops it can have.
const max_active_shops = 5_000

pub data StandingOrders {
  monday: Packs = 0,
  tuesday: Packs = 0,
  wednesday: Packs = 0,
  thursday: Packs = 0,
  friday: Packs = 0,
  saturday: Packs = 0,
  sunday: Packs = 0,
}

pub StandingOrders is Json, Row

pub fn StandingOrders.on(self, weekday: Weekday) -> Packs {
  match weekday {
    :monday => @monday
    :tuesday => @tuesday
    :wednesday => @wednesday
    :thursday => @thursday
    :friday => @friday
    :saturday => @saturday
    :sunday => @sunday
  }
}

pub type Position = Int where 0 <= it <= 1_000_000

pub data Details is Json, Row {
  name: Name,
  driver_id: Int,
  position: Position = 0,  // Its place on the driver's route, lowest first.
  opens: TimeOfDay,
  closes: TimeOfDay,
  first_guess: Packs,  // What it's thought to sell in a day, until it has a record.
  standing_orders: StandingOrders = StandingOrders {},
  closed_on: Set<Weekday> = Set(),
  is_active: Bool = true,
}

pub data Shop is Json, Row { id: Int, details: Flat<Details> }

fn list_shops(lead: Staff<Text>, paging: owned.Wanted<100>) -> Page<Shop> {
  db.page<Shop>(access.shops(lead), "id", paging.page())
}

fn show_shop(lead: Staff<Text>, id: Int) -> Shop {
  error.found(db.one<Shop>("select * from {access.shops(lead)} where id = {id}"))
}

// Fails with 404 if there's no such shop.
pub fn check_exists(lead: Staff<Text>, edit tx: Tx, id: Int) {
  _ = error.found(tx.one<Int>("select id from {access.shops(lead)} where id = {id}"))
}

fn add_shop(lead: Staff<Text>, edit tx: Tx, details: Details) -> Created<Added> {
  names.check_new(details.name)
  check_details(lead, edit tx, details)
  if details.is_active { check_room_for_another(lead, edit tx) }

  id = row.required(tx.execute_one<Int>("select nextval('shop_id_seq')"))
  tx.insert(access.shops(lead), Shop { id, details: Flat(details) })
  Created(Added { id })
}

// A plan that's already made keeps the shop's old name, driver, hours and standing order.
fn change_shop(lead: Staff<Text>, edit tx: Tx, id: Int, patch: http.Patch<Details>) {
  shop = error.found(tx.find<Shop>(access.shops(lead), id))
  details = patch.applied_to(shop.details.value)
  if details.name != shop.details.value.name { names.check_new(details.name) }
  check_details(lead, edit tx, details)
  if details.is_active and not shop.details.value.is_active {
    check_room_for_another(lead, edit tx)
  }

  tx.save(access.shops(lead), shop, Shop { id, details: Flat(details) })
}

fn check_details(lead: Staff<Text>, edit tx: Tx, details: Details) {
  error.check(details.opens < details.closes, "a shop has to open before it closes")
  error.check(
    details.closed_on.all(weekday => details.standing_orders.on(weekday) == 0),
    "a shop can't have a standing order on a day when it's closed",
  )

  accounts.check_driver_id(lead, edit tx, details.driver_id)
}

fn check_room_for_another(lead: Staff<Text>, edit tx: Tx) {
  active = row.required(tx.one<Int>("select count(*) from {access.shops(lead)} where is_active"))
  if active >= max_active_shops {
    fail error.conflict("at most {max_active_shops} shops can be active", code: "too_many_shops")
  }
}
