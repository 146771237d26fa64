// Marking a date, and planning one that's marked. How marks change a forecast is in
// forecasts.tests.
import keys
import server/scenarios { Reply }
import ./helpers {
  add_shop, change_shop, lead, line, marks_changed, monday, next_monday, plan, produce,
  remove_holiday, remove_mark, set_holiday, set_mark, shops_a_and_b, usual_keys, wanted_on,
  with_server,
}

with scenarios, Keys, keys.KeyChecks = usual_keys()

fn marks_on(day: Str = monday) -> Reply { lead().get("/days/{day}/marks") }

test "a date's marks are listed by shop, and each replaces the last one whole" {
  with_server(() => {
    (_, a, b) = shops_a_and_b()
    set_holiday(1)
    set_holiday(500)
    set_mark(b, `{"is_closed":true,"order":1000,"percent":150}`)
    set_mark(a, `{"is_closed":true,"order":5,"percent":50}`)
    set_mark(a, `{}`)

    listed = marks_on()
    expect listed.int_at("holiday_percent") == 500 and listed.int_at("shops.size") == 2
    expect listed.json_at("shops.0") == `{"shop_id":1,"is_closed":false,"order":0}`
    expect listed.json_at("shops.1") == `{"shop_id":2,"is_closed":true,"order":1000,"percent":150}`
    expect marks_on(next_monday).body == `{"shops":[]}`
  })
}

test "removing a mark leaves the others, and succeeds if there was none" {
  with_server(() => {
    (_, a, b) = shops_a_and_b()
    for day in [monday, next_monday] {
      set_holiday(50, day)
      for shop in [a, b] { set_mark(shop, `{}`, day) }
    }

    other_date = marks_on(next_monday).body
    for _ in 0..2 {
      remove_holiday()
      remove_mark(a)
      expect marks_on().body == `{"shops":[{"shop_id":2,"is_closed":false,"order":0}]}`
    }

    expect marks_on(next_monday).body == other_date
  })
}

test "a mark that's out of range, for an unknown shop or from a driver is refused" {
  with_server(() => {
    (ana, a, b) = shops_a_and_b()
    set_mark(a, `{"order":990}`)
    set_mark(b, `{"order":995}`)
    before = marks_on().body

    day = "/days/{monday}"
    for body in [
      `{"percent":0}`,
      `{"percent":501}`,
      `{"percent":50.5}`,
      `{"order":-1}`,
      `{"order":1001}`,
    ] {
      expect lead().put("{day}/holiday", body).status() == 400
      expect lead().put("{day}/marks/{a}", body).status() == 400
    }

    expect lead().put("{day}/holiday", `{}`).status() == 400
    expect lead().put("{day}/marks/99", `{}`).status() == 404
    expect lead().delete("{day}/marks/99").status() == 404
    for refused in [
      ana.client.get("{day}/marks"),
      ana.client.put("{day}/holiday", `{"percent":50}`),
      ana.client.delete("{day}/holiday"),
      ana.client.put("{day}/marks/{a}", `{}`),
      ana.client.delete("{day}/marks/{a}"),
    ] {
      expect refused.status() == 403
    }

    expect marks_on().body == before
    expect marks_on().int_at("shops.0.order") == 990 and marks_on().int_at("shops.1.order") == 995
  })
}

// ## Planning a marked date

test "a holiday scales each shop's trade but no standing order, unless a shop has its own percent" {
  with_server(() => {
    (ana, a, _) = shops_a_and_b()
    set_holiday(50)
    expect wanted_on(monday) == 18 and ana.planned() == [10, 8]
    set_holiday(33)
    expect wanted_on(monday) == 14 and ana.planned() == [6, 8]
    set_holiday(50)
    set_mark(a, `{"percent":150}`)
    expect wanted_on(monday) == 38 and ana.planned() == [30, 8]
    set_mark(a, `{"order":30}`)
    expect wanted_on(monday) == 48 and ana.planned() == [40, 8]
  })
}

test "a closed shop is only on the sheet for its order, and is sent no more than that" {
  with_server(() => {
    (ana, a, b) = shops_a_and_b()
    set_mark(b, `{"is_closed":true}`)
    expect wanted_on(monday) == 20 and ana.lines() == [line(a, 20)]

    set_mark(b, `{"is_closed":true,"order":15}`)
    expect wanted_on(monday) == 35
    expect ana.lines() == [line(a, 20), line(b, 15, standing: 15, order: 15)]
    expect produce(100).int_at("spare") == 65
  })
}

test "a shop that the plan had as closed on that weekday is only sent its order" {
  with_server(() => {
    (ana, _, b) = shops_a_and_b()
    sunday = "2026-01-04"
    set_mark(b, `{"percent":200}`, sunday)
    expect wanted_on(sunday) == 20 and ana.planned(sunday) == [20]

    set_mark(b, `{"order":12}`, sunday)
    expect wanted_on(sunday) == 32 and ana.planned(sunday) == [20, 12]
    change_shop(b, `{"closed_on":[]}`)
    expect produce(100, sunday).int_at("spare") == 68
  })
}

test "an inactive shop isn't planned, even with an order" {
  with_server(() => {
    (ana, _, b) = shops_a_and_b()
    change_shop(b, `{"is_active":false}`)
    set_mark(b, `{"order":12}`)
    expect wanted_on(monday) == 20 and ana.planned() == [20]
  })
}

test "an order comes on top of a shop's trade, and is filled and cut as a standing order is" {
  with_server(() => {
    (ana, a, b) = shops_a_and_b()
    set_mark(a, `{"order":30}`)
    expect wanted_on(monday) == 60
    expect ana.lines() == [line(a, 50, standing: 30, order: 30), line(b, 10, standing: 8)]
    expect produce(49).int_at("standing_short") == 0
    expect ana.planned() == [40, 9]
    expect produce(19).int_at("standing_short") == 19
    expect ana.planned() == [15, 4]
  })
}

test "a shop's standing sum and its delivery are cut off at 1,000 packs" {
  with_server(() => {
    (ana, a, b) = shops_a_and_b()
    set_mark(a, `{"order":990}`)
    set_mark(b, `{"order":995}`)
    expect wanted_on(monday) == 2000
    expect ana.lines()
      == [line(a, 1000, standing: 990, order: 990), line(b, 1000, standing: 1000, order: 995)]
  })
}

test "dividing again goes by the marks that the plan kept, and by past days' marks as they stand" {
  with_server(() => {
    (ana, a, b) = shops_a_and_b()
    ana.work_on(monday, a, 40, 0)
    day = "2026-01-12"
    set_holiday(50, day)
    set_mark(b, `{"is_closed":true,"order":3}`, day)
    _ = plan(day)

    remove_holiday(day)
    remove_mark(b, day)
    expect produce(100, day).status() == 200
    expect ana.lines(day) == [line(a, 20), line(b, 3, standing: 3, order: 3)]

    set_mark(a, `{}`)
    expect ana.load(23, day).status() == 204
    expect lead().delete(ana.path("load", day)).status() == 204
    expect ana.lines(day) == [line(a, 10), line(b, 3, standing: 3, order: 3)]
  })
}

test "a plan says that its marks have changed, and only takes them up when it's made again" {
  with_server(() => {
    (ana, a, _) = shops_a_and_b()
    set_mark(a, `{"order":30}`)
    expect plan().json_at("marks_changed") == "false"
    set_mark(a, `{"order":5}`)
    expect marks_changed()
    expect produce(60).json_at("marks_changed") == "true"
    expect ana.planned() == [50, 10]

    again = plan()
    expect again.int_at("packs_wanted") == 35 and ana.planned() == [25, 10]
    expect again.int_at("spare") == 25 and again.json_at("marks_changed") == "false"
  })
}

test "any difference in the date's marks counts as a change, but only while it lasts" {
  with_server(() => {
    (ana, a, b) = shops_a_and_b()
    inactive = add_shop(ana, 5)
    change_shop(inactive, `{"is_active":false}`)
    set_mark(b, `{"is_closed":true}`)
    _ = plan()
    set_holiday(50, next_monday)
    expect not marks_changed()

    set_holiday(100)
    expect marks_changed()
    remove_holiday()
    for shop in [a, inactive] {
      set_mark(shop, `{}`)
      expect marks_changed()
      remove_mark(shop)
      expect not marks_changed()
    }

    set_mark(b, `{"is_closed":true,"percent":100}`)
    expect marks_changed()
    remove_mark(b)
    expect marks_changed()
    set_mark(b, `{"is_closed":true}`)
    expect not marks_changed()
  })
}
