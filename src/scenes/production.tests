// Dividing the packs when production isn't as planned.
import keys
import tasks
import server/scenarios
import ./helpers {
  Delay, add_shop, after, change_shop, hand_over, lead, line, loads_in, marks_changed, monday,
  one_shop, open_shops, plan, plan_and_sheets, produce, remove_mark, set_mark, shop_a, shop_b,
  shop_c, three_drivers, tuesday, two_routes, usual_keys, with_server, withdraw_report,
}

with scenarios, Keys, keys.KeyChecks = usual_keys()

test "when production falls short, standing orders are filled first" {
  with_server(() => {
    (ana, beto) = two_routes()
    expect produce(35).int_at("standing_short") == 0
    expect ana.planned() == [10] and beto.planned() == [15, 10]
    expect produce(12).int_at("standing_short") == 8
    expect ana.planned() == [0] and beto.planned() == [9, 3]

    expect plan().int_at("packs") == 12 and beto.planned() == [9, 3]
    expect produce(60).int_at("spare") == 10
    expect ana.planned() == [20] and beto.planned() == [15, 15]
  })
}

test "in a shortage, a shop with a poor record gives way to one that always sells" {
  with_server(() => {
    (ana, erratic) = one_shop(first_guess: 20)
    for week, returned in [1, 1, 16] { ana.work(erratic, 7 * (week + 1), 21, returned) }
    _ = add_shop(ana, 20)
    _ = plan()
    expect ana.planned() == [20, 20]
    _ = produce(27)
    expect ana.planned() == [7, 20]
  })
}

test "a shortage leaves a loaded van alone, until it's unloaded" {
  with_server(() => {
    (ana, beto) = two_routes()
    _ = ana.load(20)
    expect produce(19).text_at("code") == "already_loaded"
    expect produce(32).int_at("standing_short") == 8
    expect ana.planned() == [20] and beto.planned() == [9, 3]
    expect beto.load(30).text_at("code") == "wrong_load"

    expect lead().delete(ana.path("load")).status() == 204
    expect ana.planned() == [8] and beto.planned() == [15, 9]
  })
}

test "a van that's loaded short gets none of a late batch, until it's unloaded" {
  with_server(() => {
    (ana, beto) = two_routes()
    _ = [produce(12), beto.load(12)]
    expect produce(30).int_at("standing_short") == 8
    expect ana.planned() == [18] and beto.planned() == [9, 3]

    expect lead().delete(beto.path("load")).status() == 204
    expect ana.planned() == [6] and beto.planned() == [15, 9]
  })
}

test "vans that load while a shortage is reported never take more than was made" (
  delays: [Delay; 3],
) {
  with_server(() => {
    (ana, beto) = two_routes()
    (by_ana, by_beto, shortage) = simulate(only: [], () => {
      tasks.all(
        () => after(delays[0], () => ana.load(20)),
        () => after(delays[1], () => beto.load(30)),
        () => after(delays[2], () => produce(35)),
      )
    })

    sheets = (ana.sheet().int_at("packs"), beto.sheet().int_at("packs"))
    outcome = (by_ana.status(), by_beto.status(), shortage.status(), sheets)
    expect [
      (409, 409, 200, (10, 25)),
      (204, 409, 200, (20, 15)),
      (409, 204, 200, (5, 30)),
      (204, 204, 409, (20, 30)),
    ].has(outcome)
  })
}

// ## Withdrawing a report

test "withdrawing a report divides what the batches hold, and keeps the handovers" {
  with_server(() => {
    (ana, beto, _) = three_drivers()
    planned = hand_over(shop_b, beto.id)
    expect produce(5).int_at("standing_short") == 3
    for _ in 0..2 {
      summary = withdraw_report()
      expect summary.status() == 200 and summary.body == planned.body
      expect summary.int_at("batches") == 60 and summary.int_at("standing_short") == 0
      expect not summary.body.contains("produced")
      expect loads_in(summary) == [(ana.id, 20), (beto.id, 40)]
    }

    expect plan().int_at("packs") == 60
  })
}

test "withdrawing a report goes by the marks that the plan kept, and takes back extra packs" {
  with_server(() => {
    (ana, _, _) = three_drivers()
    set_mark(shop_a, `{"is_closed":true,"order":4}`)
    _ = [plan(), produce(500)]
    remove_mark(shop_a)
    summary = withdraw_report()
    expect summary.int_at("packs") == 44 and summary.int_at("spare") == 0 and marks_changed()
    expect ana.lines() == [line(shop_a, 4, standing: 4, order: 4), line(shop_b, 10, standing: 8)]
  })
}

test "a report can't be withdrawn once a van is loaded, by a driver, or with no plan" {
  with_server(() => {
    (ana, beto, _) = three_drivers()
    _ = [hand_over(shop_b, beto.id), produce(34)]
    expect ana.load(10).status() == 204

    before = plan_and_sheets([copy ana, copy beto])
    refused = withdraw_report()
    expect refused.status() == 409 and refused.text_at("code") == "already_loaded"
    expect ana.client.delete("/days/{monday}/production").status() == 403
    expect withdraw_report(tuesday).status() == 404
    expect plan_and_sheets([ana, beto]) == before
  })
}

test "with no report, withdrawing one divides nothing again, even once a van is loaded" {
  with_server(() => {
    (ana, beto, _) = three_drivers()
    change_shop(shop_c, `{"first_guess":5}`)
    expect loads_in(withdraw_report()) == [(ana.id, 30), (beto.id, 30)]
    expect ana.load(30).status() == 204
    expect loads_in(withdraw_report()) == [(ana.id, 30), (beto.id, 30)]
  })
}

test "a report can be withdrawn after unloading, and a shop that's now inactive keeps its stop" {
  with_server(() => {
    (ana, ids) = open_shops([20, 10])
    _ = plan()
    change_shop(ids[1], `{"is_active":false}`)
    expect produce(15).status() == 200 and ana.planned() == [10, 5]

    expect ana.load(15).status() == 204 and lead().delete(ana.path("load")).status() == 204
    expect withdraw_report().status() == 200 and ana.planned() == [20, 10]
    expect plan().status() == 200 and ana.lines() == [line(ids[0], 20)]
  })
}
