// Follows shops through the server for a year or so, to see whether deliveries find their demand.
import keys
import time
import server/scenarios
import ./helpers { Driver, days_after, open_shops, plan, usual_keys, with_server }

with scenarios, Keys, keys.KeyChecks = usual_keys()

// One driver's shops, which are all alike. `week` counts Mondays from 2024-01-01.
data Route { driver: Driver, shops: List<Int>, has_times: Bool, week: Int = 0 }

// `sent` is what the first shop got. `best` is 8 pesos for each pack that customers wanted.
data Outturn { batches: Int, sent: Int, earned: Int, best: Int }

fn open_route(packs_per_batch: Int, shops: Int, first_guess: Int, has_times: Bool) -> Route {
  (driver, ids) = open_shops(List.filled(shops, first_guess), packs_per_batch)
  Route { driver, shops: ids, has_times }
}

fn Route.next_monday(edit self) -> Text {
  day = days_after("2024-01-01", 7 * @week)
  @week += 1
  day
}

// Each Monday is planned, loaded and dropped as its sheet says, and each shop's customers come
// evenly from 07:00 to 19:00.
fn Route.follow(edit self, mondays: Int, wanted: Int) -> List<Outturn> {
  var outturns = List<Outturn>()
  for _ in 0..mondays {
    day = @next_monday()
    (summary, sent) = (plan(day), @driver.planned(day))
    expect @driver.load(sent.sum(), day).status() == 204
    for at, packs in sent {
      expect @driver.drop(@shops[at], packs, day).status() == 204
      reply = if @has_times and 0 < packs < wanted {
        ran_out_at = time.TimeOfDay.from_ms_since_midnight(7h.ms() + 12h.ms() * packs / wanted)
        @driver.collect(@shops[at], 0, "{ran_out_at}", day)
      } else {
        @driver.collect(@shops[at], max(packs - wanted, 0), day: day)
      }

      expect reply.status() == 204
    }

    sold = sent.sum(packs => min(packs, wanted))
    outturns.push(Outturn {
      batches: summary.int_at("batches"),
      sent: sent[0],
      earned: 8 * sold - 12 * (summary.int_at("packs") - sold),
      best: 8 * wanted * sent.size,
    })
  }

  outturns
}

fn most_batches(mondays: [Outturn]) -> Int { mondays.map(day => day.batches).max() else 0 }

fn percent_of_best(mondays: [Outturn]) -> Int {
  100 * mondays.sum(day => day.earned) / mondays.sum(day => day.best)
}

test "shops that run out early every week get more batches" {
  set_time_limit(5m)
  (wanted, batches) = each((20, 2), (60, 6))
  with_server(() => {
    var route = open_route(packs_per_batch: 50, shops: 5, first_guess: 10, has_times: true)
    year = route.follow(mondays: 52, wanted: wanted)
    expect most_batches(year[..12]) >= batches
    expect percent_of_best(year[26..]) >= 90
  })
}

test "shops that sell out every week get more batches, though no time is recorded" {
  set_time_limit(5m)
  with_server(() => {
    var route = open_route(packs_per_batch: 50, shops: 10, first_guess: 30, has_times: false)
    year = route.follow(mondays: 52, wanted: 60)
    expect most_batches(year[..12]) >= 11
    expect percent_of_best(year[26..]) >= 90
  })
}

test "little is lost on trying shops that want just what they're sent" {
  set_time_limit(5m)
  with_server(() => {
    var route = open_route(packs_per_batch: 50, shops: 10, first_guess: 30, has_times: false)
    expect percent_of_best(route.follow(mondays: 52, wanted: 30)) >= 90
  })
}

test "shops that a slow spell left with no batch get their batches back" {
  set_time_limit(5m)
  has_times = each(true, false)
  with_server(() => {
    var route = open_route(packs_per_batch: 50, shops: 10, first_guess: 30, has_times: has_times)
    _ = [route.follow(mondays: 12, wanted: 30), route.follow(mondays: 12, wanted: 2)]
    year = route.follow(mondays: 52, wanted: 30)
    expect most_batches(year[..20]) >= 6
    expect percent_of_best(year[26..]) >= 90
  })
}

test "a shop that a slow spell left with one batch gets the others back" {
  set_time_limit(5m)
  with_server(() => {
    var route = open_route(packs_per_batch: 10, shops: 1, first_guess: 30, has_times: true)
    _ = [route.follow(mondays: 12, wanted: 30), route.follow(mondays: 6, wanted: 5)]
    year = route.follow(mondays: 52, wanted: 30)
    expect year[..20].any(day => day.sent >= 30)
    expect percent_of_best(year[26..]) >= 90
  })
}

test "a shop soon recovers from one bad day on reopening" {
  set_time_limit(5m)
  with_server(() => {
    var route = open_route(packs_per_batch: 1, shops: 1, first_guess: 40, has_times: false)
    _ = route.follow(mondays: 12, wanted: 40)
    route.week += 13
    back = route.follow(mondays: 1, wanted: 0) + route.follow(mondays: 19, wanted: 40)
    expect (back[1..].map(day => day.sent).max() else 0) >= 36
  })
}

test "one huge day is sent again at most once" {
  with_server(() => {
    var route = open_route(packs_per_batch: 1, shops: 1, first_guess: 30, has_times: true)
    _ = route.follow(mondays: 12, wanted: 30)
    day = route.next_monday()
    route.driver.work_on(day, route.shops[0], dropped: 300, returned: 0)
    expect route.follow(mondays: 16, wanted: 30).count(later => later.sent > 45) <= 1
  })
}

test "a first guess that came back mostly stale isn't sent again" {
  with_server(() => {
    var route = open_route(packs_per_batch: 1, shops: 1, first_guess: 100, has_times: true)
    sent = route.follow(mondays: 13, wanted: 30).map(day => day.sent)
    expect sent[0] == 100 and sent[1..].all(packs => packs <= 45)
  })
}
