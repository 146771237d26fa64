// Packs that a driver declares as lost on the way, such as those that were crushed or got wet.
import clock
import error
import json { Json }
import sql { Row }
import server/db { Tx }
import server/http { Created }
import server/row
import server/row_ids { Id }
import server/verbs { Verbs }
import ./access { OnTrip }
import ./replies { Added }
import ./trips

pub fn add_routes(edit router: http.Router<Text>) {
  router.change("POST /days/:day/drivers/:driver_id/losses", declare_loss)
  router.change("DELETE /days/:day/drivers/:driver_id/losses/:id", withdraw_loss)
}

const max_losses_per_trip = 100

pub type Lost = trips.VanPacks where it >= 1
type Reason = Text where not it.is_blank() and it.char_count() <= 200

pub data Loss is Json, Row { id: Id<access.Losses>, packs: Lost, reason: Text }

// Oldest first. A loss from before ids were random has only its id to go by.
pub fn declared(on: OnTrip, edit tx: Tx) -> List<Loss> {
  tx.all<Loss>("select * from {access.losses(on)} order by coalesce(entered, id)")
}

// Ids from a counter would tell a driver how many losses the others had declared. These have
// fifteen digits, which any reader of JSON keeps exact.
fn new_id() -> Int { 100_000_000_000_000 + clock.random_id(900_000_000_000_000) }

data NewLoss is Json { packs: Lost, reason: Reason }

fn declare_loss(on: OnTrip, edit tx: Tx, new: NewLoss) -> Created<Added> {
  trips.check_under_way(on, edit tx)
  if declared(on, edit tx).size >= max_losses_per_trip {
    fail error.conflict("a trip can have {max_losses_per_trip} losses", code: "too_many_losses")
  }

  id = row.required(tx.execute_one<Int>("""
    insert into {access.losses(on)} (id, day, driver_id, packs, reason)
    values ({new_id()}, {on.day}, {on.driver_id}, {new.packs}, {new.reason}) returning id
    """))
  Created(Added { id })
}

fn withdraw_loss(on: OnTrip, edit tx: Tx, id: Int) {
  trips.check_under_way(on, edit tx)
  tx.must_change("delete from {access.losses(on)} where id = {id}")
}
