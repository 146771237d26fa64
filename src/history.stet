// Feeds what the drivers recorded into each shop's forecast, by weekday.
import sql { Row }
import time { Date, TimeOfDay }
import server/db { Tx }
import server/http { Staff }
import ./access
import ./calendar { Workday }
import ./demand { Forecast }
import ./guesses
import ./records { Day, Hours, OlderDay }
import ./units { Packs }

// Enough for a spread of good and bad days, and few enough to follow the seasons.
const weeks_remembered = 12

// Some shops' past days on one weekday.
pub type History { days_by_shop: Map<Int, List<Day>>, older_by_shop: Map<Int, List<OlderDay>> }

// Oldest first.
pub fn History.recent_days(self, shop_id: Int) -> [Day] { @days_by_shop.get(shop_id) else [] }

pub fn History.forecast(self, shop_id: Int, first_guess: Packs) -> Forecast {
  older = @older_by_shop.get(shop_id) else []
  demand.forecast(@recent_days(shop_id), older, first_guess)
}

data PastStop is Row {
  day: Date,
  shop_id: Int,
  dropped: Packs,
  returned: Packs,
  ran_out_at: TimeOfDay?,
  opens: TimeOfDay,
  closes: TimeOfDay,
}

data MarkedDay is Row { day: Date, shop_id: Int }

// A drop whose returns aren't in yet says nothing, and nor does a stop that was missed or a day
// that's marked. A shop that was given no packs counts as sold out at none, so that it isn't
// written off for good.
pub fn before(lead: Staff<Text>, edit tx: Tx, day: Workday, shop_ids: [Int]) -> History {
  days = List.filled_by(weeks_remembered, week => {
    day.plus_days(-7 * (week + 1)) else panic("a workday is long after the first date")
  })

  visits = tx.all<PastStop>("""
    select day, shop_id, coalesce(dropped, 0) as dropped, coalesce(returned, 0) as returned,
      ran_out_at, opens, closes
    from {access.all_stops(lead)}
    where day = any({days}::date[]) and shop_id = any({shop_ids})
      and (returned is not null or coalesce(dropped, planned) = 0)
      and day not in (select day from {access.holidays(lead)} where day = any({days}::date[]))
    order by day
    """)

  // These aren't joined in SQL, since with old statistics Postgres might read them for every visit.
  marked = Set.of(tx.all<MarkedDay>("""
    select day, shop_id from {access.marks(lead)}
    where day = any({days}::date[]) and shop_id = any({shop_ids})
    """))

  var days_by_shop = Map<Int, List<Day>>()
  for visit in visits {
    if marked.has(MarkedDay { day: visit.day, shop_id: visit.shop_id }) { continue }
    hours = Hours { opens: visit.opens, closes: visit.closes }
    observed = records.observe(visit.dropped, visit.returned, visit.ran_out_at, hours)
    days_by_shop.get_or_insert(visit.shop_id, []).push(observed)
  }

  oldest = days[weeks_remembered - 1]
  History { days_by_shop, older_by_shop: older_days(lead, edit tx, oldest, shop_ids) }
}

data Sales is Row { shop_id: Int, sold: Packs, returned: Packs }

// Each shop's last few days with returns on this weekday, however long ago, and the best day on
// which it has sold out since the last of them. They come latest first, and none is marked. The
// conditions have to match the indexes stop_with_returns and stop_sold_out, or a long record is
// slow.
//
// The marks are read once and grouped by shop, with no join. Postgres might otherwise scan them all
// for each shop or each stop, if its statistics say that few shops have any.
fn older_days(
  lead: Staff<Text>,
  edit tx: Tx,
  day: Date,
  shop_ids: [Int],
) -> Map<Int, List<OlderDay>> {
  rows = tx.all<Sales>("""
    with shop_days as (
      select unnest({shop_ids}::bigint[]) as id, null::date as day
      union all
      select shop_id, day from {access.marks(lead)}
      where shop_id = any({shop_ids}) and extract(isodow from day) = {day.weekday()} and day < {day}),
    wanted as (
      select id, array_remove(array_agg(day), null) as marked from shop_days
      group by id order by id)
    select shop_id, dropped - returned as sold, returned
    from wanted, lateral (
      with unmarked as not materialized (
        select shop_id, day, dropped, returned from {access.all_stops(lead)}
        where shop_id = wanted.id and extract(isodow from day) = {day.weekday()} and day < {day}
          and day not in (select unnest(wanted.marked))
          and day not in (
            select day from {access.holidays(lead)} where extract(isodow from day) = {day.weekday()})),
      with_returns as (
        select * from unmarked where returned > 0
        order by day desc limit {guesses.days_to_outgrow_guess})
      select * from with_returns
      union all (
        select * from unmarked
        where returned = 0 and day > (select coalesce(max(day), '-infinity') from with_returns)
        order by dropped desc limit 1)) older
    order by day desc
    """)

  var by_shop = Map<Int, List<OlderDay>>()
  for row in rows {
    older = OlderDay { sold: row.sold, returned: row.returned }
    by_shop.get_or_insert(row.shop_id, []).push(older)
  }

  by_shop
}
