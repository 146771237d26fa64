// Shows the lead a shop's forecast, and the past days that it came from.
import error
import json { Json }
import server/db { Tx }
import server/http { Staff }
import server/verbs { Verbs }
import ./access
import ./calendar { Workday }
import ./history
import ./marks
import ./occasions
import ./shops { Shop }
import ./units { Packs }

pub fn add_routes(edit router: http.Router<Text>) {
  router.query("GET /shops/:id/forecast/:day", show_forecast)
}

type Fraction = Decimal(6)

pub data PastDay { sold: Packs, reach: Packs, is_sold_out: Bool }

// The first chance is that of selling one pack, the next of selling two, and so on.
data Explained is Json { past_days: List<PastDay>, chances: List<Fraction> }

// It's of the shop's own trade, so it goes by the date's percent, and not by an order or a closing.
fn show_forecast(lead: Staff<Text>, edit tx: Tx, id: Int, day: Workday) -> Explained {
  shop = error.found(tx.find<Shop>(access.shops(lead), id))
  record = history.before(lead, edit tx, day, [id])
  marked = marks.on(lead, edit tx, day)
  percent = occasions.percent_for(marked.of_shop(id), marked.holiday_percent)
  forecast = record.forecast(id, shop.details.value.first_guess).at_percent(percent)
  Explained {
    past_days: record.recent_days(id)
      .map(past => PastDay { sold: past.sold, reach: past.reach, is_sold_out: past.is_sold_out() }),
    chances: forecast.chances.map(chance => Fraction.units(chance)),
  }
}
