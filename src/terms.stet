// The factory's prices and batch size. A plan keeps the terms that it was made under.
import error
import server/db { Tx }
import server/http { Staff }
import server/verbs { Verbs }
import ./access
import ./baking { Terms }

pub fn add_routes(edit router: http.Router<Text>) {
  router.read("GET /terms", show_terms)
  router.change("PUT /terms", set_terms)
}

fn show_terms(lead: Staff<Text>) -> Terms {
  error.found(db.one<Terms>("select * from {access.terms(lead)}"))
}

fn set_terms(lead: Staff<Text>, edit tx: Tx, terms: Terms) -> Terms {
  tx.execute("delete from {access.terms(lead)}")
  tx.insert(access.terms(lead), terms)
  terms
}
