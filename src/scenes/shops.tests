// Adding and changing shops.
import keys
import server/scenarios
import ./helpers { add_driver, add_shop, change_shop, lead, shop_body, usual_keys, with_server }

with scenarios, Keys, keys.KeyChecks = usual_keys()

test "a change to a shop keeps the fields that it leaves out" {
  with_server(() => {
    id = add_shop(add_driver("ana"), first_guess: 20, standing: 5)
    change_shop(id, `{"standing_orders":{"friday":8},"closed_on":["sunday"]}`)

    shop = lead().get("/shops/{id}")
    expect shop.int_at("standing_orders.monday") == 5 and shop.int_at("standing_orders.friday") == 8
    expect shop.text_at("closed_on.0") == "sunday" and shop.int_at("first_guess") == 20
    expect lead().get("/shops").text_at("items.0.name") == "La Esquina"
  })
}

test "a shop that makes no sense is refused" {
  with_server(() => {
    expect lead().post("/shops", shop_body("Nobody's", 99, 20)).status() == 400
    id = add_shop(add_driver("ana"), first_guess: 20, standing: 5)
    for body in [
      `{"closes":"07:00"}`,
      `{"closed_on":["monday"]}`,
      `{"driver_id":99}`,
      `{"first_guess":1001}`,
      `{"standing_orders":{"monday":-1}}`,
    ] {
      expect lead().patch("/shops/{id}", body).status() == 400
    }
  })
}
