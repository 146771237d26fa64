// The dates that a lead has marked as unusual, for every shop or for one.
import format { Flat }
import json { Json }
import sql { Row }
import server/db { Tx }
import server/http { Staff }
import server/verbs { Verbs }
import ./access
import ./calendar { Workday }
import ./occasions { Mark }
import ./shops
import ./units { Percent }

pub fn add_routes(edit router: http.Router<Text>) {
  router.query("GET /days/:day/marks", on)
  router.change("PUT /days/:day/holiday", set_holiday)
  router.change("DELETE /days/:day/holiday", remove_holiday)
  router.change("PUT /days/:day/marks/:shop_id", set_mark)
  router.change("DELETE /days/:day/marks/:shop_id", remove_mark)
}

pub data ShopMark is Json, Row { shop_id: Int, mark: Flat<Mark> }

// All of one date's marks. The shops are in order of their ids.
pub data Marks is Json { holiday_percent: Percent?, shops: List<ShopMark> }

pub fn on(lead: Staff<Text>, edit tx: Tx, day: Workday) -> Marks {
  Marks {
    holiday_percent: tx.one<Percent>(
      "select percent from {access.holidays(lead)} where day = {day}"
    ),
    shops: tx.all<ShopMark>(
      "select * from {access.marks(lead)} where day = {day} order by shop_id"
    ),
  }
}

pub fn Marks.of_shop(self, shop_id: Int) -> Mark? {
  found = try @shops.get(@shops.partition_point(shop => shop.shop_id < shop_id))
  if found.shop_id == shop_id { found.mark.value } else { none }
}

data Holiday is Json { percent: Percent }

fn set_holiday(lead: Staff<Text>, edit tx: Tx, day: Workday, holiday: Holiday) {
  tx.execute("""
    insert into {access.holidays(lead)} (day, percent) values ({day}, {holiday.percent})
    on conflict (day) do update set percent = excluded.percent
    """)
}

fn remove_holiday(lead: Staff<Text>, edit tx: Tx, day: Workday) {
  tx.execute("delete from {access.holidays(lead)} where day = {day}")
}

fn set_mark(lead: Staff<Text>, edit tx: Tx, day: Workday, shop_id: Int, mark: Mark) {
  shops.check_exists(lead, edit tx, shop_id)
  tx.execute("""
    insert into {access.marks(lead)} (day, shop_id, is_closed, ordered, percent)
    values ({day}, {shop_id}, {mark.is_closed}, {mark.order}, {mark.percent})
    on conflict (day, shop_id) do update
      set is_closed = excluded.is_closed, ordered = excluded.ordered, percent = excluded.percent
    """)
}

fn remove_mark(lead: Staff<Text>, edit tx: Tx, day: Workday, shop_id: Int) {
  shops.check_exists(lead, edit tx, shop_id)
  tx.execute("delete from {access.marks(lead)} where day = {day} and shop_id = {shop_id}")
}
