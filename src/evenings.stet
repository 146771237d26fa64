// A driver's evening settlement.
import format { Flat }
import json { Json }
import server/db { Tx }
import server/http
import server/row
import server/verbs { Verbs }
import ./access { OnTrip }
import ./baking { PackPrice }
import ./losses { Loss }
import ./settlement { Collected, Settlement }
import ./trips

pub fn add_routes(edit router: http.Router<Text>) {
  router.query("GET /days/:day/drivers/:driver_id/settlement", show_settlement)
}

data Statement is Json {
  totals: Flat<Settlement>,
  price: PackPrice,
  // Shops whose packs are in the gap until their returns are recorded.
  awaiting_returns: List<Int>,
  not_visited: List<Int>,  // Shops that should have had a drop, and have none recorded.
  declared_losses: List<Loss>,
}

fn show_settlement(on: OnTrip, edit tx: Tx) -> Statement {
  load = trips.find(on, edit tx).load()
  price = row.required(tx.one<PackPrice>("select price from {access.price(on)} plan"))
  declared_losses = losses.declared(on, edit tx)

  var collected = List<Collected>(), awaiting_returns = List<Int>(), not_visited = List<Int>()
  for stop in trips.stops(on, edit tx) {
    match (stop.dropped, stop.returned) {
      (some(dropped), some(returned)) => collected.push(Collected { dropped, returned })
      (some(dropped), none) => if dropped > 0 { awaiting_returns.push(stop.shop_id) }
      (none, _) => if stop.planned > 0 { not_visited.push(stop.shop_id) }
    }
  }

  lost = declared_losses.map(loss => Int(loss.packs))
  totals = Flat(settlement.settle(load, collected, lost, none, price))
  Statement { totals, price, awaiting_returns, not_visited, declared_losses }
}
