// The factory's prices and batch size.
import keys
import server/scenarios
import ./helpers { lead, put_terms, set_terms, usual_keys, with_server }

with scenarios, Keys, keys.KeyChecks = usual_keys()

test "the terms are replaced whole, and have to leave a profit" {
  with_server(() => {
    terms = `{"price":22.00,"cost":14.00,"stale_value":2.00,"packs_per_batch":10,"max_batches":50}`
    expect lead().get("/terms").status() == 404
    set_terms(price: 30)
    put_terms(terms)
    for (good, bad) in [("22.00", "14"), (":2.00", ":15"), ("22.00", "22.001"), (":10", ":0")] {
      expect lead().put("/terms", terms.replace(good, bad)).status() == 400
    }

    expect lead().get("/terms").body == terms
  })
}
