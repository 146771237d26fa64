// What a driver records at each shop: the morning's drop, and then what came back.
import error
import json { Json }
import sql { Row }
import time { TimeOfDay }
import server/db { Tx }
import server/http
import server/verbs { Verbs }
import ./access { OnTrip }
import ./demand { Packs }
import ./trips

pub fn add_routes(edit router: http.Router<Text>) {
  router.change("PUT /days/:day/drivers/:driver_id/drops/:shop_id", record_drop)
  router.change("PUT /days/:day/drivers/:driver_id/returns/:shop_id", record_returns)
}

data Visit is Row { dropped: Packs? }

fn find_visit(on: OnTrip, edit tx: Tx, shop_id: Int) -> Visit {
  trips.check_under_way(on, edit tx)
  error.found(tx.one<Visit>("select * from {access.stops(on)} where shop_id = {shop_id}"))
}

data Drop is Json { packs: Packs }

// A drop is what really happened, so it needn't match the sheet or fit in the load. The settlement
// shows any gap. Changing it clears the returns, which were counted against the old one.
fn record_drop(on: OnTrip, edit tx: Tx, shop_id: Int, drop: Drop) {
  if find_visit(on, edit tx, shop_id).dropped == drop.packs { return }
  tx.must_change("""
    update {access.stops(on)} set dropped = {drop.packs}, returned = null, ran_out_at = null
    where shop_id = {shop_id}
    """)
}

data Returns is Json { packs: Packs, ran_out_at: TimeOfDay? = none }

fn record_returns(on: OnTrip, edit tx: Tx, shop_id: Int, returns: Returns) {
  error.check(
    returns.packs == 0 or returns.ran_out_at is none,
    "a shop that ran out has nothing to return",
  )

  dropped = find_visit(on, edit tx, shop_id).dropped
    else fail error.conflict("record the drop first", code: "no_drop")
  if returns.packs > dropped {
    fail error.conflict("only {dropped} packs were dropped", code: "more_than_dropped")
  }

  tx.must_change("""
    update {access.stops(on)} set returned = {returns.packs}, ran_out_at = {returns.ran_out_at}
    where shop_id = {shop_id}
    """)
}
