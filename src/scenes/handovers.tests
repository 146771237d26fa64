// Handing a stop to another driver.
import json
import keys
import tasks
import server/scenarios
import ../access
import ../forecast_route { PastDay }
import ./helpers {
  Delay, PastDays, add_shop, after, change_shop, driver_body, forecast_of, hand_over, lead, line,
  loads_in, monday, next_monday, plan, plan_and_sheets, produce, set_mark, set_off, shop_a, shop_b,
  shop_c, three_drivers, totals, tuesday, usual_keys, with_server,
}

with scenarios, Keys, keys.KeyChecks = usual_keys()

test "a stop goes to another driver's sheet as it is, and can be handed back" {
  with_server(() => {
    (ana, beto, _) = three_drivers()
    (at_first, stop) = (plan_and_sheets([ana, beto]), ana.sheet().json_at("stops.1"))

    handed = hand_over(shop_b, beto.id)
    expect handed.status() == 200 and handed.body == lead().get("/days/{monday}/plan").body
    expect handed.int_at("batches") == 60 and handed.json_at("marks_changed") == "false"
    expect loads_in(handed) == [(ana.id, 20), (beto.id, 40)]
    expect beto.lines() == [line(shop_c, 30), line(shop_b, 10, standing: 8)]
    expect ana.lines() == [line(shop_a, 20)]
    expect beto.sheet().json_at("stops.1") == stop
    expect hand_over(shop_b, beto.id).body == handed.body

    expect hand_over(shop_b, ana.id).status() == 200
    expect plan_and_sheets([ana, beto]) == at_first
  })
}

test "a driver has a sheet from their first stop, until their last is handed over" {
  with_server(() => {
    (ana, beto, caro) = three_drivers()
    _ = hand_over(shop_a, beto.id)
    expect beto.lines() == [line(shop_a, 20), line(shop_c, 30)]

    _ = hand_over(shop_a, caro.id)
    expect loads_in(hand_over(shop_b, caro.id)) == [(beto.id, 30), (caro.id, 30)]
    expect caro.lines() == [line(shop_a, 20), line(shop_b, 10, standing: 8)]
    expect ana.sheet().status() == 404 and ana.settlement(monday).status() == 404
    expect ana.load(0).status() == 404

    // A lead's account will do too.
    expect loads_in(hand_over(shop_c, access.admin_id)) == [(access.admin_id, 30), (caro.id, 30)]
  })
}

test "a stop that's handed over goes by the position that the plan kept, and then by its id" {
  with_server(() => {
    (_, beto, _) = three_drivers()
    change_shop(shop_b, `{"position":2}`)
    _ = hand_over(shop_b, beto.id)
    expect beto.lines() == [line(shop_c, 30), line(shop_b, 10, standing: 8)]

    _ = [plan(), hand_over(shop_b, beto.id)]
    expect beto.lines() == [line(shop_b, 10, standing: 8), line(shop_c, 30)]
  })
}

test "a handover divides nothing again, and leaves the marks as changed as they were" {
  with_server(() => {
    (ana, beto, _) = three_drivers()
    change_shop(shop_a, `{"first_guess":5}`)
    set_mark(shop_a, `{"order":4}`)
    handed = hand_over(shop_a, beto.id)
    expect loads_in(handed) == [(ana.id, 10), (beto.id, 50)]
    expect handed.json_at("marks_changed") == "true"
  })
}

test "dividing again keeps a handover" {
  with_server(() => {
    (ana, beto, _) = three_drivers()
    _ = hand_over(shop_b, beto.id)
    expect loads_in(produce(34)) == [(ana.id, 10), (beto.id, 24)]
    expect beto.lines() == [line(shop_c, 15), line(shop_b, 9, standing: 8)]

    short = produce(5)
    expect loads_in(short) == [(ana.id, 0), (beto.id, 5)]
    expect short.int_at("loads.1.standing_short") == 3
  })
}

test "a handover is for one date's plan, and leaves the shop its own driver" {
  with_server(() => {
    (ana, beto, _) = three_drivers()
    _ = plan(tuesday)
    next_day = plan_and_sheets([ana, beto], tuesday)
    _ = [hand_over(shop_a, beto.id), hand_over(shop_b, beto.id)]
    expect lead().get("/shops/{shop_b}").int_at("driver_id") == ana.id
    expect plan_and_sheets([ana, beto], tuesday) == next_day
    expect ana.sheet().status() == 404

    for day in [next_monday, monday] {
      _ = plan(day)
      expect ana.lines(day) == [line(shop_a, 20), line(shop_b, 10, standing: 8)]
      expect beto.lines(day) == [line(shop_c, 30)]
    }
  })
}

test "the new driver signs and answers for a stop, and its record counts as usual" {
  with_server(() => {
    (ana, beto, _) = three_drivers()
    _ = hand_over(shop_b, beto.id)
    expect beto.load(30).text_at("code") == "wrong_load" and beto.load(40).status() == 204
    _ = [beto.drop(shop_c, 30), beto.collect(shop_c, 0)]
    _ = [beto.drop(shop_b, 10), beto.collect(shop_b, 4)]

    settled = beto.check_in(4)
    expect totals(settled) == [40, 36, 4, 0, 0] and settled.json_at("amount_due") == "792.00"
    expect json.decode<PastDays>(forecast_of(shop_b, next_monday).body).past_days
      == [PastDay { sold: 6, reach: 6, is_sold_out: false }]
    expect ana.load(20).status() == 204 and ana.drop(shop_b, 10).status() == 404
  })
}

test "a handover with no stop, to no account or by a driver is refused" {
  with_server(() => {
    (ana, beto, caro) = three_drivers()
    at_first = plan_and_sheets([ana, beto, caro])
    expect hand_over(shop_b, beto.id, tuesday).status() == 404
    expect hand_over(add_shop(ana, 5), beto.id).status() == 404
    expect hand_over(99, 999_999).status() == 404

    path = "/days/{monday}/stops/{shop_b}"
    for body in [`{}`, `{"driver_id":null}`, `{"driver_id":999999}`] {
      expect lead().put(path, body).status() == 400
    }

    for driver in [ana, beto] {
      expect driver.client.put(path, driver_body(beto.id)).status() == 403
    }

    expect plan_and_sheets([ana, beto, caro]) == at_first
  })
}

// With only 5 packs made, neither A nor C has any, so moving one would change no van's total.
test "a loaded van neither loses nor gains a stop, even one with no packs, until it's unloaded" {
  with_server(() => {
    (ana, beto, caro) = three_drivers()
    _ = produce(each(60, 5))
    expect ana.load(ana.sheet().int_at("packs")).status() == 204
    before = plan_and_sheets([ana, beto, caro])
    for (shop, driver_id) in [(shop_a, beto.id), (shop_a, caro.id), (shop_c, ana.id)] {
      refused = hand_over(shop, driver_id)
      expect refused.status() == 409 and refused.text_at("code") == "already_loaded"
    }

    expect hand_over(shop_a, 999_999).status() == 400
    expect plan_and_sheets([ana, beto, caro]) == before
    expect hand_over(shop_c, caro.id).status() == 200

    expect lead().delete(ana.path("load")).status() == 204
    expect hand_over(shop_a, caro.id).status() == 200
    expect caro.lines().map(stop => stop.shop_id) == [shop_a, shop_c]
  })
}

test "handing a stop to the driver who has it succeeds, even after loading and checking in" {
  with_server(() => {
    (ana, first, _) = set_off()
    expect hand_over(first, ana.id).status() == 200
    settled = ana.check_in(30).body
    expect hand_over(first, ana.id).status() == 200
    expect hand_over(first, access.admin_id).text_at("code") == "already_loaded"
    expect ana.settlement().body == settled
  })
}

test "a van that's loaded during a handover has the sheet that was signed for" (
  delays: [Delay; 2],
) {
  with_server(() => {
    (ana, beto, _) = three_drivers()
    (handed, loaded) = simulate(only: [], () => {
      tasks.all(
        () => after(delays[0], () => hand_over(shop_b, beto.id)),
        () => after(delays[1], () => beto.load(30)),
      )
    })

    outcome = (handed.status(), loaded.status(), ana.lines().size, beto.lines().size)
    expect outcome == (200, 409, 1, 2) or outcome == (409, 204, 2, 1)
  })
}

test "a driver whose last two stops are handed over at once is left with no sheet" (
  delays: [Delay; 2],
) {
  with_server(() => {
    (ana, _, caro) = three_drivers()
    (first, second) = simulate(only: [], () => {
      tasks.all(
        () => after(delays[0], () => hand_over(shop_a, caro.id)),
        () => after(delays[1], () => hand_over(shop_b, caro.id)),
      )
    })

    expect first.status() == 200 and second.status() == 200
    expect ana.sheet().status() == 404
    expect caro.lines() == [line(shop_a, 20), line(shop_b, 10, standing: 8)]
  })
}
