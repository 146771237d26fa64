// Load sheets, signing for them and unloading.
import keys
import tasks
import server/scenarios { move_clock }
import ./helpers {
  Delay, add_driver, add_shop, after, change_shop, days_after, lead, plan, set_off, set_terms,
  today, tuesday, usual_keys, with_server,
}

with scenarios, Keys, keys.KeyChecks = usual_keys()

test "a load sheet lists a driver's own shops, in the order of the route" {
  with_server(() => {
    set_terms()
    (ana, beto) = (add_driver("ana"), add_driver("beto"))
    change_shop(add_shop(ana, 12, name: "Lupita"), `{"position":2}`)
    _ = [add_shop(ana, 8, standing: 5, name: "El Sol"), add_shop(beto, 10)]
    expect ana.sheet().status() == 404

    _ = plan()
    sheet = ana.sheet()
    expect sheet.int_at("packs") == 20 and sheet.int_at("stops.size") == 2
    expect sheet.text_at("stops.0.name") == "El Sol" and sheet.int_at("stops.0.standing") == 5
    expect sheet.text_at("stops.1.name") == "Lupita" and sheet.int_at("stops.1.planned") == 12
    expect lead().get(ana.path("sheet")).body == sheet.body
    expect beto.client.get(ana.path("sheet")).status() == 403
  })
}

test "a driver signs for just what the sheet says, and then the plan can't be replaced" {
  with_server(() => {
    set_terms()
    ana = add_driver("ana")
    _ = add_shop(ana, 20)
    _ = plan()
    expect ana.load(19).text_at("code") == "wrong_load"
    expect ana.load(20).status() == 204 and ana.load(20).status() == 204
    expect plan().text_at("code") == "already_loaded"

    expect ana.client.delete(ana.path("load")).status() == 403
    expect lead().delete(ana.path("load")).status() == 204
    expect plan().status() == 200
  })
}

test "signing checks only the total, and fixes the shops' amounts as they then are" {
  with_server(() => {
    set_terms()
    ana = add_driver("ana")
    (first, second) = (add_shop(ana, 20), add_shop(ana, 10))
    _ = plan()
    expect ana.planned() == [20, 10]

    change_shop(first, `{"first_guess":10}`)
    change_shop(second, `{"first_guess":20}`)
    _ = plan()
    expect ana.load(30).status() == 204 and ana.planned() == [10, 20]
  })
}

test "a sheet keeps the name that a shop had when the day was planned" {
  with_server(() => {
    set_terms()
    ana = add_driver("ana")
    shop = add_shop(ana, 20, name: "Lupita")
    _ = plan()
    expect ana.load(20).status() == 204

    change_shop(shop, `{"name":"El Sol"}`)
    expect ana.sheet().text_at("stops.0.name") == "Lupita"
    _ = plan(tuesday)
    expect ana.sheet(tuesday).text_at("stops.0.name") == "El Sol"
  })
}

test "tomorrow's van can't be loaded until midnight at the factory" {
  with_server(() => {
    set_terms()
    ana = add_driver("ana")
    _ = add_shop(ana, 20)
    tomorrow = days_after(today, 1)
    _ = plan(tomorrow)
    move_clock(20h + 50m)
    expect ana.load(20, tomorrow).text_at("code") == "too_early"
    move_clock(20m)
    expect ana.load(20, tomorrow).status() == 204
  })
}

test "when a van is loaded as the plan is replaced, only one of the two happens" (
  delays: [Delay; 2],
) {
  with_server(() => {
    set_terms()
    ana = add_driver("ana")
    shop = add_shop(ana, 20)
    _ = plan()
    change_shop(shop, `{"first_guess":30}`)

    (loaded, planned) = simulate(only: [], () => {
      tasks.all(() => after(delays[0], () => ana.load(20)), () => after(delays[1], () => plan()))
    })

    outcome = (loaded.status(), planned.status(), ana.sheet().int_at("packs"))
    expect outcome == (204, 409, 20) or outcome == (409, 200, 30)
  })
}

test "a van can't be unloaded while any of its packs are at a shop" {
  with_server(() => {
    (ana, first, _) = set_off()
    _ = ana.drop(first, 18)
    expect lead().delete(ana.path("load")).text_at("code") == "under_way"
    _ = ana.drop(first, 0)
    expect lead().delete(ana.path("load")).status() == 204
    expect ana.sheet().json_at("stops.0.dropped") == "null"
  })
}
