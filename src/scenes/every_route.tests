// Searches that find the routes by themselves.
import json
import keys
import server/access_test { Customer }
import server/request_search
import server/scenarios
import server/two_worlds
import ../access
import ./helpers {
  Driver, add_driver, add_shop, change_shop, days_after, hand_over, lead, packs_body, plan, produce,
  remove_holiday, remove_mark, set_holiday, set_mark, set_terms, shop_body, today, two_routes,
  usual_keys, with_server, withdraw_report,
}

with scenarios, Keys, keys.KeyChecks = usual_keys()

// Each driver gets a day of their own, since a day can't be planned again once a van is loaded.
fn set_up_driver(name: Str) -> Customer {
  set_terms()
  driver = add_driver(name)
  shop = add_shop(driver, first_guess: 3, standing: 2, name: "Abarrotes {name}")
  other =
    shop_body("Super {name}", driver.id, 1).trim_suffix("}") + `,"closed_on":["monday","tuesday"]}`
  change_shop(lead().post("/shops", other).int_at("id"), `{"closed_on":["sunday","monday"]}`)

  // No van is loaded on this one, so a search can still plan it again.
  unloaded = days_after(today, driver.id)
  set_holiday(50, unloaded)
  set_mark(shop, `{"is_closed":true,"order":1}`, unloaded)
  _ = [plan(unloaded), produce(1, unloaded), withdraw_report(unloaded)]
  _ = [hand_over(shop, access.admin_id, unloaded), hand_over(shop, driver.id, unloaded)]
  remove_holiday(unloaded)
  remove_mark(shop, unloaded)

  // On this one the van has dropped nothing, so a search can still unload it.
  early = days_after(today, -10 - driver.id)
  _ = plan(early)
  packs = driver.sheet(early).int_at("packs")
  _ = [
    driver.load(packs, early),
    lead().delete(driver.path("load", early)),
    driver.load(packs, early),
  ]

  day = days_after(today, -driver.id)
  set_holiday(150, day)
  set_mark(shop, `{"order":2,"percent":200}`, day)
  _ = [plan(day), lead().put("/days/{day}/production", packs_body(20))]
  _ = driver.load(driver.sheet(day).int_at("packs"), day)
  _ = [driver.drop(shop, 2, day), driver.collect(shop, 0, "12:00", day)]

  loss = json.object().put("packs", 1).put("reason", "{name} dropped it").finish()
  _ = driver.client.post(driver.path("losses", day), loss)
  mistake = driver.client.post(driver.path("losses", day), loss).int_at("id")
  _ = driver.client.delete(driver.path("losses/{mistake}", day))
  _ = lead().put(driver.path("check-in", day), packs_body(0))
  _ = lead().delete(driver.path("check-in", day))
  Customer {
    people: [driver.client],
    staff: [lead()],
    staff_only: [
      "/accounts/*",
      "/terms",
      "/shops/*",
      "/days/:day/holiday",
      "/days/:day/marks/*",
      "/days/:day/plan",
      "/days/:day/production",
      "/days/:day/stops/:shop_id",
      "/days/:day/drivers/:driver_id/check-in",
      "DELETE /days/:day/drivers/:driver_id/load",
    ],
  }
}

// This finds each route by itself, including any that's added later.
test "each route keeps drivers apart, and out of the lead's work" {
  set_time_limit(5m)
  access_test.run(with_server, set_up_driver)
}

// Searching these would take minutes. The test above shows that a driver is refused the lead's, and
// the scene below sends the rest itself. A route that's added later is searched.
const known_writes: [Str] = [
  "POST /accounts",
  "POST /accounts/:id/token",
  "DELETE /accounts/:id/token",
  "PUT /terms",
  "POST /shops",
  "PATCH /shops/:id",
  "PUT /days/:day/holiday",
  "DELETE /days/:day/holiday",
  "PUT /days/:day/marks/:shop_id",
  "DELETE /days/:day/marks/:shop_id",
  "PUT /days/:day/plan",
  "PUT /days/:day/production",
  "PUT /days/:day/drivers/:driver_id/load",
  "DELETE /days/:day/drivers/:driver_id/load",
  "PUT /days/:day/drivers/:driver_id/drops/:shop_id",
  "PUT /days/:day/drivers/:driver_id/returns/:shop_id",
  "POST /days/:day/drivers/:driver_id/losses",
  "DELETE /days/:day/drivers/:driver_id/losses/:id",
  "PUT /days/:day/drivers/:driver_id/check-in",
  "DELETE /days/:day/drivers/:driver_id/check-in",
]

test "a driver can't tell what another has loaded, dropped, collected, lost or settled" {
  set_time_limit(5m)
  two_worlds.run(with_server, except: known_writes, worlds => {
    (ana, beto) = two_routes()
    _ = [beto.load(30), beto.drop(2, 15)]
    settled = worlds.secretly(owner: ana.client, outsiders: [beto.client], () => {
      _ = [
        ana.load(20),
        ana.drop(1, 18),
        ana.collect(1, 0, "15:00"),
        ana.lose(2, "fell in a puddle"),
      ]
      ana.check_in(0)
    })

    // Beto tries each write on his own trip and on Ana's, with her shop and her loss and with his.
    for trip in [beto, Driver { ..ana, client: beto.client }] {
      _ = [trip.load(19), trip.load(20), trip.lose(1), trip.withdraw_oldest()]
      _ = beto.client.delete(trip.path("losses/{settled.int_at("declared_losses.0.id")}"))
      for shop in [1, 2] {
        _ = [trip.collect(shop, 19), trip.drop(shop, 5), trip.collect(shop, 3)]
      }
    }
  })
}

test "no run of requests breaks a rule of the database or gets a 500" (seed: request_search.Seed) {
  set_time_limit(5m)
  request_search.run(with_server, seed, set_up_driver, requests: 100)
}
