// A trip is one driver's route on one day. It starts with a load sheet, which the driver signs for.
import error
import json { Json }
import sql { Row }
import time { TimeOfDay }
import server/db { Tx }
import server/http { Staff }
import server/verbs { Verbs }
import ./access { OnTrip }
import ./calendar { Workday }
import ./losses
import ./plans
import ./units { Packs }

pub fn add_routes(edit router: http.Router<Text>) {
  router.query("GET /days/:day/drivers/:driver_id/sheet", show_sheet)
  router.change("PUT /days/:day/drivers/:driver_id/load", load_van)
  router.with(plans.dividing, group => {
    group.change("DELETE /days/:day/drivers/:driver_id/load", unload_van)
  })
}

// The upper limit is the largest load that there can be.
pub type VanPacks = Int where 0 <= it <= 5_000_000

// `counted` is what came back, once a lead has checked the driver in.
pub data Trip is Row { loaded: VanPacks?, counted: VanPacks? }

pub fn Trip.load(self) -> VanPacks {
  @loaded else fail error.conflict("sign for the load first", code: "not_loaded")
}

pub fn find(on: OnTrip, edit tx: Tx) -> Trip {
  error.found(tx.one<Trip>("select * from {access.trip(on)}"))
}

// Fails unless something may be recorded on this trip.
pub fn check_under_way(on: OnTrip, edit tx: Tx) {
  trip = find(on, edit tx)
  _ = trip.load()
  if trip.counted is not none {
    fail error.conflict("the settlement is final", code: "checked_in")
  }
}

// ## The load sheet

data Sheet { packs: Int, is_loaded: Bool, stops: List<SheetLine> }
Sheet is Json

pub data SheetLine {
  shop_id: Int,
  name: Text,
  planned: Packs,
  standing: Packs,  // This includes the order.
  order: Packs,
  dropped: Packs?,
  returned: Packs?,
  ran_out_at: TimeOfDay?,
}

pub SheetLine is Row { order as "ordered" }
SheetLine is Json { writes_null = true }

// In the order of the route.
pub fn sheet_lines(on: OnTrip, edit tx: Tx) -> List<SheetLine> {
  tx.all<SheetLine>("select * from {access.sheet_lines(on)} line order by position, shop_id")
}

fn show_sheet(on: OnTrip, edit tx: Tx) -> Sheet {
  is_loaded = find(on, edit tx).loaded is not none
  route = sheet_lines(on, edit tx)
  Sheet { packs: route.sum(stop => stop.planned), is_loaded, stops: route }
}

// ## Loading

pub data Count is Json { packs: VanPacks }

// The driver says how many packs they took, so a total that has changed since they read the sheet
// can't become their load unnoticed. Its shops' amounts may have changed within that total.
fn load_van(on: OnTrip, edit tx: Tx, count: Count) {
  sheet = show_sheet(on, edit tx)
  if on.day > calendar.today() {
    fail error.conflict("that day hasn't begun", code: "too_early")
  }

  if count.packs != sheet.packs {
    fail error.conflict("the load sheet has {sheet.packs} packs", code: "wrong_load")
  }

  if not sheet.is_loaded {
    tx.must_change("update {access.trip(on)} set loaded = {count.packs}")
  }
}

// For a van that was signed for by mistake, or that can't leave after all.
fn unload_van(lead: Staff<Text>, edit tx: Tx, day: Workday, driver_id: Int) {
  on = access.lead_on_trip(lead, day, driver_id)
  if find(on, edit tx).loaded is none { return }
  check_under_way(on, edit tx)

  has_drops = sheet_lines(on, edit tx).any(stop => stop.dropped is some(packs) and packs > 0)
  if has_drops or not losses.declared(on, edit tx).is_empty() {
    fail error.conflict("packs have already left the van", code: "under_way")
  }

  tx.execute("update {access.stops(on)} set dropped = null, returned = null, ran_out_at = null")
  tx.must_change("update {access.trip(on)} set loaded = null")

  // Its packs may be needed for standing orders that were cut while it was loaded.
  plans.divide_again(lead, edit tx, day)
}
