// Fetches the past days that go into each shop's forecast.
//
// A day counts if it's an earlier one on the same weekday, isn't a holiday, and doesn't have that
// shop's own mark. It's recent if it's in the last twelve weeks, and otherwise it's an older day.
import sql { Row }
import time { Date, TimeOfDay }
import server/db { Tx }
import server/http { Staff }
import ./access
import ./calendar { Workday }
import ./demand { Forecast }
import ./guesses
import ./records { Day, Hours, OlderDay }
import ./units { Packs }

// Enough for a spread of good and bad days, and few enough to follow the seasons.
const weeks_remembered = 12

// Some shops' past days on one weekday.
pub type History { recent_by_shop: Map<Int, List<Day>>, older_by_shop: Map<Int, List<OlderDay>> }

// Oldest first.
pub fn History.recent_days(self, shop_id: Int) -> [Day] { @recent_by_shop.get(shop_id) else [] }

pub fn History.forecast(self, shop_id: Int, first_guess: Packs) -> Forecast {
  older = @older_by_shop.get(shop_id) else []
  demand.forecast(@recent_days(shop_id), older, first_guess)
}

pub fn before(lead: Staff<Text>, edit tx: Tx, day: Workday, shop_ids: [Int]) -> History {
  dates = List.filled_by(weeks_remembered, week => {
    day.plus_days(-7 * (week + 1)) else panic("a workday is long after the first date")
  })

  History {
    recent_by_shop: recent_days(lead, edit tx, dates, shop_ids),
    older_by_shop: older_days(lead, edit tx, dates[weeks_remembered - 1], shop_ids),
  }
}

// ## Recent days

// The stops and the marks aren't joined in SQL, since with old statistics Postgres might read all
// of the marks for every stop.
fn recent_days(
  lead: Staff<Text>,
  edit tx: Tx,
  dates: [Date],
  shop_ids: [Int],
) -> Map<Int, List<Day>> {
  marked = marked_days(lead, edit tx, dates, shop_ids)
  ordinary_dates = dates.filter(day => not marked.has(MarkedDay { day, shop_id: none }))

  var by_shop = Map<Int, List<Day>>()
  for stop in finished_stops(lead, edit tx, ordinary_dates, shop_ids) {
    if marked.has(MarkedDay { day: stop.day, shop_id: stop.shop_id }) { continue }
    by_shop.get_or_insert(stop.shop_id, []).push(stop.observed())
  }

  by_shop
}

// A holiday has no shop, since it's marked for them all.
data MarkedDay is Row { day: Date, shop_id: Int? }

fn marked_days(lead: Staff<Text>, edit tx: Tx, dates: [Date], shop_ids: [Int]) -> Set<MarkedDay> {
  Set.of(tx.all<MarkedDay>("""
    select day, shop_id from {access.marks(lead)}
    where day = any({dates}::date[]) and shop_id = any({shop_ids})
    union all
    select day, null from {access.holidays(lead)} where day = any({dates}::date[])
    """))
}

data PastStop is Row {
  day: Date,
  shop_id: Int,
  dropped: Packs,
  returned: Packs,
  ran_out_at: TimeOfDay?,
  opens: TimeOfDay,
  closes: TimeOfDay,
}

fn PastStop.observed(self) -> Day {
  records.observe(@dropped, @returned, @ran_out_at, Hours { opens: @opens, closes: @closes })
}

// Oldest first. A drop whose returns aren't in yet says nothing, and nor does a stop that was
// missed. A shop that was given no packs counts as sold out at none, so that it isn't written off
// for good.
fn finished_stops(
  lead: Staff<Text>,
  edit tx: Tx,
  dates: [Date],
  shop_ids: [Int],
) -> List<PastStop> {
  tx.all<PastStop>("""
    select day, shop_id, coalesce(dropped, 0) as dropped, coalesce(returned, 0) as returned,
      ran_out_at, opens, closes
    from {access.all_stops(lead)}
    where day = any({dates}::date[]) and shop_id = any({shop_ids})
      and (returned is not null or coalesce(dropped, planned) = 0)
    order by day
    """)
}

// ## Older days

data Sales is Row { shop_id: Int, sold: Packs, returned: Packs }

// Of the days before `day`, only those that can change a forecast, latest first. They're each
// shop's last few with returns, and the best on which it has sold out since the last of those.
//
// A record may be years long, so here the marked days are set aside in SQL, ahead of each `limit`.
// `unmarked` isn't materialized, so that the half with returns can use the index stop_with_returns,
// and the other half stop_sold_out. Their conditions have to match those, or all of it is read.
// The shop's own marks are tested before the holidays, which takes less time when both are many.
fn older_days(
  lead: Staff<Text>,
  edit tx: Tx,
  day: Date,
  shop_ids: [Int],
) -> Map<Int, List<OlderDay>> {
  rows = tx.all<Sales>("""
    select shop_id, dropped - returned as sold, returned
    from {marks_by_shop(lead, day, shop_ids)} wanted, lateral (
      with unmarked as not materialized (
        select * from {earlier_stops(lead, day)} past
        where shop_id = wanted.id
          and day not in (select unnest(wanted.marked))
          and day not in (select day from {holidays_on_weekday(lead, day)} holiday)),
      with_returns as (
        select * from unmarked where returned > 0
        order by day desc limit {guesses.days_to_outgrow_guess})
      select * from with_returns
      union all (
        select * from unmarked
        where returned = 0 and day > (select coalesce(max(day), '-infinity') from with_returns)
        order by dropped desc limit 1)) older
    order by day desc
    """)

  var by_shop = Map<Int, List<OlderDay>>()
  for row in rows {
    older = OlderDay { sold: row.sold, returned: row.returned }
    by_shop.get_or_insert(row.shop_id, []).push(older)
  }

  by_shop
}

data ShopMarks is Row { id: Int, marked: List<Date> }

// One row for each shop, with the earlier dates on this weekday that have its own mark.
//
// The marks are read once and grouped by shop, with no join. Postgres might otherwise scan them all
// for each shop or each stop, if its statistics say that few shops have any. The rows with no day
// keep the shops that have none.
fn marks_by_shop(lead: Staff<Text>, day: Date, shop_ids: [Int]) -> sql.Rows<ShopMarks> {
  """
    select id, array_remove(array_agg(day), null) as marked
    from (
      select unnest({shop_ids}::bigint[]) as id, null::date as day
      union all
      select shop_id, day from {access.marks(lead)}
      where shop_id = any({shop_ids}) and extract(isodow from day) = {day.weekday()} and day < {day}
    ) shop_days
    group by id order by id
    """
}

data OlderStop is Row { shop_id: Int, day: Date, dropped: Packs?, returned: Packs? }

// Every shop's stops on the earlier dates of this weekday.
fn earlier_stops(lead: Staff<Text>, day: Date) -> sql.Rows<OlderStop> {
  """
    select shop_id, day, dropped, returned from {access.all_stops(lead)}
    where extract(isodow from day) = {day.weekday()} and day < {day}
    """
}

data HolidayDate is Row { day: Date }

fn holidays_on_weekday(lead: Staff<Text>, day: Date) -> sql.Rows<HolidayDate> {
  "select day from {access.holidays(lead)} where extract(isodow from day) = {day.weekday()}"
}
