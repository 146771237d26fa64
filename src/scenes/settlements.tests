// A driver's losses, settlement and check-in.
import json
import keys
import tasks
import server/scenarios
import server/test_db
import ../baking
import ../shops
import ./helpers {
  Delay, Driver, add_driver, after, change_shop, lead, packs_body, plan, produce, put_terms,
  set_off, set_terms, totals, two_routes, usual_keys, with_server,
}

with scenarios, Keys, keys.KeyChecks = usual_keys()

// ## Losses

fn losses_saved() -> Int { test_db.rows("select id from loss").size }

test "a loss needs packs and a reason, and only its own driver can withdraw it" {
  with_server(() => {
    (ana, beto) = two_routes()
    expect ana.lose(2).text_at("code") == "not_loaded"
    _ = [ana.load(20), beto.load(30)]
    expect ana.lose(0).status() == 400 and ana.lose(2, " ").status() == 400

    id = ana.lose(2).int_at("id")
    expect lead().delete(ana.path("load")).text_at("code") == "under_way"
    expect beto.client.delete(beto.path("losses/{id}")).status() == 404
    expect ana.client.delete(ana.path("losses/{id}")).status() == 204
    expect losses_saved() == 0
  })
}

test "a retry doesn't declare a loss twice, even if a reply is lost" {
  with_server(() => {
    (ana, _, _) = set_off()
    retrying = Driver { ..ana, client: ana.client.with_header("idempotency-key", "k") }
    _ = simulate(only: [:lost_reply], () => retrying.lose(2))
    expect retrying.lose(2).status() == 201
    expect losses_saved() == 1
  })
}

// ## Settlements

test "a settlement accounts for the load as the day goes on" {
  with_server(() => {
    (ana, first, second) = set_off()
    _ = ana.drop(first, 18)
    morning = ana.settlement()
    expect totals(morning) == [30, 0, 0, 0, 30]
    expect morning.json_at("awaiting_returns") == "[{first}]"
    expect morning.json_at("not_visited") == "[{second}]"

    _ = [ana.drop(second, 9), ana.lose(2, "fell in a puddle")]
    _ = [ana.collect(first, 3), ana.collect(second, 0, "16:00")]
    evening = ana.settlement()
    expect totals(evening) == [30, 24, 3, 2, 1]
    expect evening.json_at("amount_due") == "528.00" and evening.json_at("gap_value") == "22.00"
    expect evening.text_at("declared_losses.0.reason") == "fell in a puddle"

    _ = ana.lose(4)
    expect totals(ana.settlement()) == [30, 24, 3, 6, -3]
  })
}

test "a settlement keeps its price and its shops when those change later" {
  with_server(() => {
    (ana, first, _) = set_off()
    _ = [ana.drop(first, 20), ana.collect(first, 5)]
    before = ana.settlement().body
    set_terms(price: 30)
    change_shop(first, json.object().put("driver_id", add_driver("beto").id).finish())
    expect ana.settlement().body == before
  })
}

// ## Checking in

test "the lead's count includes undelivered packs, and shows up overstated returns" {
  with_server(() => {
    (ana, first, _) = set_off()
    _ = ana.drop(first, 20)
    expect ana.check_in(10).text_at("code") == "awaiting_returns"
    _ = ana.collect(first, 8)
    expect ana.client.put(ana.path("check-in"), packs_body(18)).status() == 403

    // Ten packs never left the van and eight are said to be stale, but only fifteen are there.
    settled = ana.check_in(15)
    expect totals(settled) == [30, 12, 15, 0, 3] and settled.int_at("stale") == 8
    expect settled.json_at("is_final") == "true"
    expect ana.settlement().body == settled.body and ana.check_in(15).body == settled.body
  })
}

test "nothing changes a final settlement, until a lead reopens it" {
  with_server(() => {
    (ana, first, second) = set_off()
    _ = [ana.drop(first, 20), ana.collect(first, 8)]
    loss = ana.lose(1).int_at("id")
    settled = ana.check_in(17).body
    for refused in [
      ana.drop(second, 5),
      ana.collect(first, 9),
      ana.lose(1),
      ana.client.delete(ana.path("losses/{loss}")),
      ana.check_in(16),
      lead().delete(ana.path("load")),
    ] {
      expect refused.text_at("code") == "checked_in"
    }

    expect produce(40).status() == 200 and plan().status() == 409
    expect ana.client.delete(ana.path("check-in")).status() == 403
    expect ana.settlement().body == settled

    expect lead().delete(ana.path("check-in")).status() == 204
    expect ana.collect(first, 9).status() == 204
    expect totals(ana.check_in(18)) == [30, 11, 18, 1, 0]
  })
}

test "no change to a shop or the terms shows on a loaded sheet or a final settlement" (
  drawn: shops.Details,
  terms: baking.Terms,
) {
  with_server(() => {
    (ana, first, _) = set_off()
    _ = [ana.drop(first, 20), ana.collect(first, 0, "13:00"), ana.check_in(10)]
    before = (ana.sheet().body, ana.settlement().body)

    // Each field is sent alone, since one that clashes with the shop's others is refused.
    details = shops.Details { ..drawn, driver_id: add_driver("beto").id }
    fields = json.parse(json.encode(details))
    for field in fields.root().entries() {
      _ = lead().patch("/shops/{first}", "\{{json.quote(field.name)}:{field.value.json()}}")
    }

    expect lead().get("/shops/{first}").int_at("driver_id") == details.driver_id
    put_terms(json.encode(terms))
    expect produce(40).status() == 200
    expect (ana.sheet().body, ana.settlement().body) == before
  })
}

test "what's recorded during a check-in is either in the settlement or refused" (
  delays: [Delay; 3],
) {
  with_server(() => {
    (ana, first, _) = set_off()
    _ = [ana.drop(first, 20), ana.collect(first, 8)]
    (lost, collected, settled) = simulate(only: [], () => {
      tasks.all(
        () => after(delays[0], () => ana.lose(2)),
        () => after(delays[1], () => ana.collect(first, 5)),
        () => after(delays[2], () => ana.check_in(15)),
      )
    })

    expect settled.body == ana.settlement().body
    expect [(201, 2), (409, 0)].has((lost.status(), settled.int_at("losses")))
    expect [(204, 15), (409, 12)].has((collected.status(), settled.int_at("sales")))
  })
}
