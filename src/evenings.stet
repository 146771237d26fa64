// A driver's evening settlement, which is final once a lead has counted what came back.
import error
import format { Flat }
import json { Json }
import server/db { Tx }
import server/http { Staff }
import server/row
import server/verbs { Verbs }
import ./access { OnTrip }
import ./baking { PackPrice }
import ./calendar { Workday }
import ./losses { Loss }
import ./settlement { Collected, Settlement }
import ./trips { Count }

pub fn add_routes(edit router: http.Router<Text>) {
  router.query("GET /days/:day/drivers/:driver_id/settlement", show_settlement)
  router.change("PUT /days/:day/drivers/:driver_id/check-in", check_in)
  router.change("DELETE /days/:day/drivers/:driver_id/check-in", reopen)
}

data Statement is Json {
  is_final: Bool,
  totals: Flat<Settlement>,
  price: PackPrice,
  // Shops whose packs are in the gap until their returns are recorded.
  awaiting_returns: List<Int>,
  not_visited: List<Int>,  // Shops that should have had a drop, and have none recorded.
  declared_losses: List<Loss>,
}

fn show_settlement(on: OnTrip, edit tx: Tx) -> Statement {
  trip = trips.find(on, edit tx)
  price = row.required(tx.one<PackPrice>("select price from {access.price(on)} plan"))
  declared_losses = losses.declared(on, edit tx)

  var collected = List<Collected>(), awaiting_returns = List<Int>(), not_visited = List<Int>()
  for stop in trips.sheet_lines(on, edit tx) {
    match (stop.dropped, stop.returned) {
      (some(dropped), some(returned)) => collected.push(Collected { dropped, returned })
      (some(dropped), none) => if dropped > 0 { awaiting_returns.push(stop.shop_id) }
      (none, _) => if stop.planned > 0 { not_visited.push(stop.shop_id) }
    }
  }

  lost = declared_losses.map(loss => Int(loss.packs))
  totals = Flat(settlement.settle(trip.load(), collected, lost, trip.counted, price))
  is_final = trip.counted is not none
  Statement { is_final, totals, price, awaiting_returns, not_visited, declared_losses }
}

// The count is of every pack that came off the van, whether it's stale or was never delivered.
// A repeat with the same count just shows the settlement again.
fn check_in(
  lead: Staff<Text>,
  edit tx: Tx,
  day: Workday,
  driver_id: Int,
  count: Count,
) -> Statement {
  on = access.lead_on_trip(lead, day, driver_id)
  if trips.find(on, edit tx).counted != count.packs {
    trips.check_under_way(on, edit tx)
    tx.must_change("update {access.trip(on)} set counted = {count.packs}")
  }

  statement = show_settlement(on, edit tx)
  if not statement.awaiting_returns.is_empty() {
    fail error.conflict("some shops' returns aren't recorded", code: "awaiting_returns")
  }

  statement
}

// So that a mistake can be corrected.
fn reopen(lead: Staff<Text>, edit tx: Tx, day: Workday, driver_id: Int) {
  on = access.lead_on_trip(lead, day, driver_id)
  tx.must_change("update {access.trip(on)} set counted = null")
}
