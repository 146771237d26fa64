// What an early release stored still works once the server has migrated it.
import json
import keys
import sql
import server/db { Schema }
import server/scenarios
import server/test_db
import ../access
import ../database
import ../factory
import ../main
import ./helpers {
  Driver, change_shop, expect_to_break, forecast_of, hand_over, lead, line, loads_in, marks_changed,
  monday, name_body, next_monday, plan, produce, set_mark, set_terms, totals, tuesday, usual_keys,
  with_token,
}

with scenarios, Keys, keys.KeyChecks = usual_keys()

// The migrations up to index_days_with_returns, from before the rules on sheets and loads.
const early_migrations = 18

// The server starts on a database that has run only those, and has these rows.
fn with_upgraded_server(rows: [Sql], scene: fn()) {
  test_db.run(main.main, database.Migrations.steps[..early_migrations], inserts: rows, scene)
}

// A day with a final settlement, and a shortage that one van was loaded ahead of.
const day_in_progress: Sql = """
  insert into account (name, role) values ('ana', 'driver'), ('beto', 'driver');
  insert into shop values
    (1, 'Lupita', 2, 0, '07:00', '19:00', 20, 0, 0, 0, 0, 0, 0, 0, '\{}', true),
    (2, 'El Sol', 3, 0, '07:00', '19:00', 0, 15, 0, 0, 0, 0, 0, 0, '\{}', true);
  insert into plan values ('2026-01-05', 22, 14, 2, 10, 50, 35, 4, 32);
  insert into trip values ('2026-01-05', 2, 20, null), ('2026-01-05', 3, null, null);
  insert into stop values
    ('2026-01-05', 1, 2, 0, '07:00', '19:00', 0, 20, 20, 3, null),
    ('2026-01-05', 2, 3, 0, '07:00', '19:00', 15, 12, null, null, null);
  update trip set counted = 3 where driver_id = 2
  """

test "the rules on sheets and loads can be added to a database that's in use" {
  with_upgraded_server([day_in_progress], () => {
    expect totals(lead().get("/days/{monday}/drivers/2/settlement")) == [20, 17, 3, 0, 0]
    expect produce(34).int_at("standing_short") == 1
    expect_to_break("sheets_fit_what_was_made", "update plan set produced = 33")
  })
}

test "a sheet from before stops kept a name goes on showing the one that it did" {
  with_upgraded_server([day_in_progress], () => {
    for shop in [1, 2] { change_shop(shop, `{"name":"La Nueva"}`) }
    expect produce(34).status() == 200
    expect lead().get("/days/{monday}/drivers/2/sheet").text_at("stops.0.name") == "Lupita"
    expect lead().get("/days/{monday}/drivers/3/sheet").text_at("stops.0.name") == "El Sol"
  })
}

test "a stop from before stops kept a name can be handed over, and shows the same name" {
  with_upgraded_server([day_in_progress], () => {
    change_shop(2, `{"name":"La Nueva"}`)
    expect loads_in(hand_over(2, access.admin_id)) == [(access.admin_id, 12), (2, 20)]
    expect lead().get("/days/{monday}/drivers/1/sheet").text_at("stops.0.name") == "El Sol"
  })
}

test "a plan from before there were marks kept none, and is divided as an ordinary day" {
  with_upgraded_server([day_in_progress], () => {
    expect not marks_changed()
    set_mark(2, `{"is_closed":true,"order":3}`)
    expect marks_changed() and produce(40).int_at("spare") == 5
    expect Driver { id: 3, client: lead() }.lines() == [line(2, 15, standing: 15)]
  })
}

test "a second token that was once stored for the admin is ended, and can't come back" {
  store_one: Sql = "update account set token_hash = sha256('a second token')"
  with_upgraded_server([store_one], () => {
    expect test_db.rows("select id from account where token_hash is not null").is_empty()
    expect with_token("leaver", "a second token").get("/me").status() == 401
    expect_to_break("admin_has_no_stored_token", "update account set token_hash = sha256('more')")
  })
}

test "losses from before their ids were random keep those ids, and stay first" {
  old_losses: Sql = """
    update trip set counted = null;
    insert into loss (day, driver_id, packs, reason)
      values ('2026-01-05', 2, 1, 'wet'), ('2026-01-05', 2, 2, 'torn')
    """
  with_upgraded_server([day_in_progress, old_losses], () => {
    ana = Driver { id: 2, client: lead() }
    for packs in 3..=8 { _ = ana.lose(packs) }
    expect lead().delete(ana.path("losses/2")).status() == 204

    shown = json.decode<factory.Settlement>(ana.settlement().body)
    expect shown.declared_losses.map(loss => loss.packs) == [1, 3, 4, 5, 6, 7, 8]
  })
}

test "a time before opening that's already stored still shows and counts, and can be corrected" {
  too_early: Sql = """
    update trip set counted = null;
    update stop set returned = 0, ran_out_at = '02:00' where shop_id = 1
    """
  with_upgraded_server([day_in_progress, too_early], () => {
    ana = Driver { id: 2, client: lead() }
    expect produce(34).status() == 200 and ana.drop(1, 20).status() == 204
    expect ana.sheet().text_at("stops.0.ran_out_at") == "02:00:00"
    expect forecast_of(1, next_monday).int_at("past_days.0.reach") == 40

    expect ana.collect(1, 0, "14:00").status() == 204
    expect forecast_of(1, next_monday).int_at("past_days.0.reach") == 34
  })
}

test "a shop or an account that was stored with a blank name can still be used" {
  blank_names: Sql = "update shop set name = '   '; update account set name = '   ' where id = 2"
  with_upgraded_server([day_in_progress, blank_names], () => {
    expect lead().get("/accounts").text_at("items.1.name") == "   "
    token = lead().post("/accounts/2/token", "").text_at("token")
    ana = Driver { id: 2, client: with_token("ana", token) }
    expect ana.client.get("/me").text_at("name") == "   "

    set_terms()
    change_shop(1, `{"first_guess":40}`)
    expect lead().get("/shops").text_at("items.0.name") == "   "
    expect plan(tuesday).status() == 200 and ana.planned(tuesday) == [40]

    change_shop(1, name_body("   "))  // This doesn't rename it.
    change_shop(1, name_body("Lupita"))
  })
}
