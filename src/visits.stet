// What a driver records at each shop: the morning's drop, and then what came back.
import error
import json { Json }
import sql { Row }
import time { TimeOfDay }
import server/db { Tx }
import server/http
import server/verbs { Verbs }
import ./access { OnTrip }
import ./trips
import ./units { Packs }

pub fn add_routes(edit router: http.Router<Text>) {
  router.change("PUT /days/:day/drivers/:driver_id/drops/:shop_id", record_drop)
  router.change("PUT /days/:day/drivers/:driver_id/returns/:shop_id", record_returns)
}

data Visit is Row { dropped: Packs?, opens: TimeOfDay }

fn find_visit(on: OnTrip, edit tx: Tx, shop_id: Int) -> Visit {
  trips.check_under_way(on, edit tx)
  error.found(tx.one<Visit>("select * from {access.stops(on)} where shop_id = {shop_id}"))
}

data Drop is Json { packs: Packs }

// A drop is what really happened, so it needn't match the sheet or fit in the load. The settlement
// shows any gap. Changing it clears the returns, which were counted against the old one.
fn record_drop(on: OnTrip, edit tx: Tx, shop_id: Int, drop: Drop) {
  if find_visit(on, edit tx, shop_id).dropped == drop.packs { return }
  tx.must_change("""
    update {access.stops(on)} set dropped = {drop.packs}, returned = null, ran_out_at = null
    where shop_id = {shop_id}
    """)
}

data Returns is Json { packs: Packs, ran_out_at: TimeOfDay? = none }

fn record_returns(on: OnTrip, edit tx: Tx, shop_id: Int, returns: Returns) {
  error.check(
    returns.packs == 0 or returns.ran_out_at is none,
    "a shop that ran out has nothing to return",
  )

  visit = find_visit(on, edit tx, shop_id)
  dropped = visit.dropped else fail error.conflict("record the drop first", code: "no_drop")
  if returns.packs > dropped {
    fail error.conflict("only {dropped} packs were dropped", code: "more_than_dropped")
  }

  // A time after closing is accepted, since shops do stay open late.
  if returns.ran_out_at is some(when) and when < visit.opens {
    fail error.bad_request(
      "the shop can't have run out before it opened at {in_words(visit.opens)}"
    )
  }

  tx.must_change("""
    update {access.stops(on)} set returned = {returns.packs}, ran_out_at = {returns.ran_out_at}
    where shop_id = {shop_id}
    """)
}

// As JSON shows a time. An error's sentence takes numbers, but no TimeOfDay or text.
fn in_words(at: TimeOfDay) -> error.Sentence {
  whole: error.Sentence = "{two_digits(at.hour)}:{two_digits(at.minute)}:{two_digits(at.second)}"
  if at.ms == 0 { whole } else { "{whole}.{at.ms / 100}{two_digits(at.ms % 100)}" }
}

fn two_digits(number: Int) -> error.Sentence { "{number / 10}{number % 10}" }

test "an error shows a time as a sheet does" (at: TimeOfDay) { expect "{in_words(at)}" == "{at}" }
