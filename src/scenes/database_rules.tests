// The rules that the database keeps by itself, whatever statement it's sent.
import keys
import server/scenarios
import ./helpers {
  add_shop, expect_to_break, lead, packs_body, plan, produce, refusal, set_off, shop_a, shop_c,
  three_drivers, tuesday, two_routes, usual_keys, with_server,
}

with scenarios, Keys, keys.KeyChecks = usual_keys()

test "the database itself keeps a loaded sheet and a final settlement as they are" {
  with_server(() => {
    (ana, first, _) = set_off()
    _ = [ana.drop(first, 20), ana.collect(first, 8), ana.lose(1)]
    expect refusal("update stop set planned = 1") is not none
    expect_to_break("loaded_sheet_is_final", "update stop set planned = 30 - planned")
    expect_to_break("returns_were_dropped", "update stop set returned = 21 where dropped = 20")
    expect refusal("update stop set returned = 7 where dropped = 20") is none

    _ = ana.check_in(17)
    expect_to_break("settled_stop_is_final", "update stop set returned = 6 where dropped = 20")
    expect_to_break(
      "settled_trip_gains_no_loss",
      "insert into loss select 9, day, driver_id, packs, reason from loss",
    )
    expect_to_break("loss_is_never_edited", "update loss set packs = 2")
    expect_to_break("settled_loss_stays", "delete from loss")
  })
}

test "the database itself keeps what a stop copied from its shop" {
  with_server(() => {
    (ana, _, _) = set_off()
    other = add_shop(ana, 5)
    rule = "stop_keeps_its_details"
    expect_to_break(rule, "update stop set shop_id = {other} where planned = 20")
    expect_to_break(rule, "update stop set shop_name = 'El Sol'")
    expect_to_break(rule, "update stop set shop_name = null")
    expect_to_break(rule, "update stop set position = 1")
    expect_to_break(rule, "update stop set opens = '08:00'")
    expect_to_break(rule, "update stop set closes = '18:00'")
    expect_to_break(rule, "update stop set standing = 1")
    expect_to_break("stop_keeps_its_occasion", "update stop set is_closed = true")
    expect_to_break("stop_keeps_its_occasion", "update stop set ordered = 1")
    expect_to_break("stop_keeps_its_occasion", "update stop set percent = 50")
  })
}

test "the database itself keeps the count and the price of a final settlement" {
  with_server(() => {
    (ana, _, _) = set_off()
    expect_to_break("loaded_trip_stays", "delete from plan")
    _ = ana.check_in(30)
    expect_to_break("count_is_final", "update trip set counted = 29")
    expect_to_break("price_is_final", "update plan set price = 23")
    expect refusal("update trip set counted = null") is none
    expect refusal("update trip set counted = 29") is none
  })
}

test "the database itself keeps a day's sheets within its batches, or else within what was made" {
  with_server(() => {
    _ = two_routes()
    rule = "sheets_fit_what_was_made"
    expect_to_break(rule, "update stop set planned = 21 where standing = 0")
    expect_to_break(rule, "update plan set batches = 4")
    expect_to_break(rule, "update plan set produced = 49")
    expect refusal("update plan set produced = 51") is none
    expect refusal("update stop set planned = 21 where standing = 0") is none
    expect_to_break(rule, "update stop set planned = 22 where standing = 0")

    // Another day's packs are no help.
    _ = [plan(tuesday), lead().put("/days/{tuesday}/production", packs_body(500))]
    expect_to_break(rule, "update plan set produced = 50 where produced = 51")
  })
}

test "the database itself keeps a signed load equal to its sheet" {
  with_server(() => {
    (ana, beto) = two_routes()
    rule = "load_is_its_sheet"
    for packs in [19, 21] {
      expect_to_break(rule, "update trip set loaded = {packs} where driver_id = {ana.id}")
    }

    expect refusal("update trip set loaded = 20 where driver_id = {ana.id}") is none
    expect_to_break(rule, "delete from stop where driver_id = {ana.id}")
    expect_to_break(rule, "update stop set driver_id = {ana.id} where standing = 5")
    expect_to_break(rule, "update stop set driver_id = {beto.id} where standing = 0")
  })
}

test "the database itself keeps a stop with no packs from leaving or joining a loaded van" {
  with_server(() => {
    (ana, beto, _) = three_drivers()
    _ = produce(5)
    expect refusal("update stop set driver_id = {beto.id} where shop_id = {shop_a}") is none
    expect refusal("update stop set driver_id = {ana.id} where shop_id = {shop_a}") is none

    expect ana.load(5).status() == 204
    rule = "loaded_van_keeps_its_stops"
    expect_to_break(rule, "update stop set driver_id = {beto.id} where shop_id = {shop_a}")
    expect_to_break(rule, "update stop set driver_id = {ana.id} where shop_id = {shop_c}")
  })
}
