// The names of accounts and shops.
import json
import keys
import server/scenarios { Reply }
import ./helpers {
  Driver, add_driver, add_shop, lead, name_body, shop_body, usual_keys, with_server,
}

with scenarios, Keys, keys.KeyChecks = usual_keys()

// Tries the name on a new account, on a new shop and on the shop that there is.
fn give_name(name: Str, driver: Driver, shop: Int) -> List<Reply> {
  [
    lead().post("/accounts", json.object().put("name", name).put("role", "driver").finish()),
    lead().post("/shops", shop_body(name, driver.id, 20)),
    lead().patch("/shops/{shop}", name_body(name)),
  ]
}

fn expect_name_to_be_refused(name: Str) {
  ana = add_driver("ana")
  shop = add_shop(ana, first_guess: 20)
  before = (lead().get("/accounts").body, lead().get("/shops").body)
  for reply in give_name(name, ana, shop) {
    expect reply.status() == 400 and reply.text_at("field") == "name"
  }

  expect (lead().get("/accounts").body, lead().get("/shops").body) == before
}

test "a blank name is refused, as an empty one is" {
  name = each("", "   ", "\t")
  with_server(() => expect_name_to_be_refused(name))
}

// Unicode's white space: controls, the plain and no-break spaces, and those of other widths.
const spaces: [Str] = [
  "\t",
  "\n",
  "\u{b}",
  "\u{c}",
  "\r",
  " ",
  "\u{85}",
  "\u{a0}",
  "\u{1680}",
  "\u{2000}",
  "\u{200a}",
  "\u{2028}",
  "\u{2029}",
  "\u{202f}",
  "\u{205f}",
  "\u{3000}",
]

type Space = Int where 0 <= it < 16

test "any white space is refused as a name, and accepted around a letter" (
  first: Space,
  others: List<Space>,
) {
  blank = spaces[first] + others.first_items(5).map(at => spaces[at]).join("")
  with_server(() => {
    expect_name_to_be_refused(blank)
    replies = give_name("{blank}ñ{blank}", add_driver("beto"), shop: 1)
    expect replies.map(reply => reply.status()) == [201, 201, 204]
  })
}

test "a name keeps the spaces around it" {
  with_server(() => {
    shop = add_shop(add_driver("ana"), first_guess: 20, name: " La Güera ")
    expect lead().get("/shops/{shop}").text_at("name") == " La Güera "
  })
}
