// Making a day's plan.
import json
import keys
import server/scenarios
import ./helpers {
  add_driver, add_shop, change_shop, days_after, days_before_monday, lead, monday, one_shop, plan,
  set_holiday, set_mark, set_terms, tuesday, usual_keys, wanted_on, with_server,
}

with scenarios, Keys, keys.KeyChecks = usual_keys()

test "a plan gives the lead a batch count, and each driver's share of it" {
  with_server(() => {
    expect plan().text_at("code") == "no_terms"
    set_terms()
    (ana, beto) = (add_driver("ana"), add_driver("beto"))
    _ = [add_shop(ana, 12), add_shop(ana, 10), add_shop(beto, first_guess: 5, standing: 16)]
    expect lead().get("/days/{monday}/plan").status() == 404

    made = plan()
    expect made.int_at("packs_wanted") == 38 and made.int_at("batches") == 4
    expect made.int_at("packs") == 40 and made.int_at("spare") == 2
    expect made.int_at("loads.0.packs") == 22 and made.int_at("loads.1.packs") == 16
    expect lead().get("/days/{monday}/plan").body == made.body
    expect plan(tuesday).int_at("packs_wanted") == 27
  })
}

test "planning again leaves out shops that are now closed or inactive" {
  with_server(() => {
    set_terms()
    ana = add_driver("ana")
    (first, second) = (add_shop(ana, 10), add_shop(ana, 20))
    expect plan().int_at("batches") == 3
    change_shop(first, `{"closed_on":["monday"]}`)
    expect plan().int_at("batches") == 2 and plan(tuesday).int_at("batches") == 3
    change_shop(second, `{"is_active":false}`)
    expect plan().int_at("batches") == 0 and plan().int_at("loads.size") == 0
    expect plan("0000-01-01").status() == 404
  })
}

test "a factory that can't fill the standing orders is told by how much" {
  with_server(() => {
    set_terms()
    _ = add_shop(add_driver("ana"), first_guess: 0, standing: 520)
    expect plan().int_at("batches") == 50 and plan().int_at("standing_short") == 20
  })
}

const weekdays: [Str] = [
  "monday", "tuesday", "wednesday", "thursday", "friday", "saturday", "sunday",
]

test "each weekday has its own standing order, closed shops, older days with returns and marks" {
  with_server(() => {
    (ana, shop) = one_shop(first_guess: 45)
    for at, _ in weekdays {
      for week in 20..23 { ana.work(shop, 7 * week - at, 30, returned: 1 + at) }
      for week in [18, 19] { ana.work(shop, 7 * week - at, 30, returned: 20) }
      set_holiday(100, days_before_monday(7 * 18 - at))
      set_mark(shop, `{}`, days_before_monday(7 * 19 - at))
    }

    for at, weekday in weekdays {
      day = days_after(monday, at)
      expect wanted_on(day) == 29 - at

      order = json.object().put(weekday, 40 + at)
      change_shop(shop, json.object().object("standing_orders", order).finish())
      expect wanted_on(day) == 40 + at
    }

    change_shop(shop, `{"is_active":false}`)
    other = add_shop(ana, 7)
    for at, weekday in weekdays {
      change_shop(other, "\{\"closed_on\":[\"{weekday}\"]}")
      expect wanted_on(days_after(monday, at)) == 0
    }
  })
}
