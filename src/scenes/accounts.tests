// Accounts, and the tokens that sign them in.
import json
import keys
import server/scenarios { anonymous }
import ./helpers {
  add_driver, admin_token, lead, packs_body, set_off, tuesday, usual_keys, with_server, with_token,
}

with scenarios, Keys, keys.KeyChecks = usual_keys()

// ## Adding and listing accounts

data Listed { id: Int }
data Page is json.Json { items: List<Listed>, next: Text? }

fn accounts_page(query: Str) -> Page { json.decode<Page>(lead().get("/accounts?{query}").body) }

test "accounts are listed a page at a time, of up to 100" {
  with_server(() => {
    for name in ["ana", "beto", "caro"] { _ = add_driver(name) }
    first = accounts_page("limit=3")
    expect first.items.map(account => account.id) == [1, 2, 3]

    next = first.next else panic("there's a fourth account")
    expect accounts_page("limit=3&after={next}") == Page { items: [Listed { id: 4 }], next: none }
    for (limit, status) in [(100, 200), (0, 400), (101, 400)] {
      expect lead().get("/accounts?limit={limit}").status() == status
    }
  })
}

test "an idempotency key adds an account once, and can't be used for another" {
  with_server(() => {
    retrying = lead().with_header("idempotency-key", "k")
    for _ in 0..2 {
      added = retrying.post("/accounts", `{"name":"ana","role":"driver"}`)
      expect added.status() == 201 and added.int_at("id") == 2
    }

    refused = retrying.post("/accounts", `{"name":"beto","role":"driver"}`)
    expect refused.status() == 409 and refused.text_at("code") == "key_reused"
    expect accounts_page("").items.size == 2
  })
}

// ## Tokens

test "the admin's token signs in a lead, and no other token does" {
  with_server(() => {
    expect lead().get("/me").text_at("role") == "lead"
    expect anonymous().get("/me").status() == 401
    expect with_token("stranger", "a guess").get("/me").status() == 401
  })
}

test "only a lead hands out tokens, and a new token ends the last one" {
  with_server(() => {
    ana = add_driver("ana")
    expect ana.client.get("/me").int_at("id") == ana.id
    expect lead().get("/accounts").text_at("items.1.name") == "ana"
    expect ana.client.post("/accounts/{ana.id}/token", "").status() == 403
    expect lead().post("/accounts/{ana.id}/token", "").status() == 201
    expect ana.client.get("/me").status() == 401
  })
}

test "another lead can do a lead's work, and act on a driver's trip" {
  with_server(() => {
    (ana, first, _) = set_off()
    id = lead().post("/accounts", `{"name":"luz","role":"lead"}`).int_at("id")
    luz = with_token("luz", lead().post("/accounts/{id}/token", "").text_at("token"))
    expect luz.put("/days/{tuesday}/plan", "").status() == 200
    expect luz.put(ana.path("drops/{first}"), packs_body(5)).status() == 204
  })
}

test "a driver whose token is revoked is shut out" {
  with_server(() => {
    ana = add_driver("ana")
    expect lead().delete("/accounts/{ana.id}/token").status() == 204
    expect ana.client.get("/me").status() == 401
  })
}

test "a lead isn't told that the admin's token was revoked or replaced, since it's a setting" {
  with_server(() => {
    expect lead().delete("/accounts/1/token").status() == 409
    expect lead().post("/accounts/1/token", "").text_at("code") == "admin_account"
    expect lead().get("/me").int_at("id") == 1
  })
}

// The admin, a driver and another lead.
type AccountId = Int where 1 <= it <= 3

data TokenChange { account: AccountId, is_replaced: Bool }

data Issued { account: Int, token: Text, is_live: Bool = true }

test "a token works until a lead is told that it has ended, and never after" (
  changes: [TokenChange; 6],
) {
  with_server(() => {
    for body in [`{"name":"ana","role":"driver"}`, `{"name":"luz","role":"lead"}`] {
      expect lead().post("/accounts", body).status() == 201
    }

    var issued: List<Issued> = [Issued { account: 1, token: admin_token }]
    for change in changes {
      path = "/accounts/{change.account}/token"
      reply = if change.is_replaced { lead().post(path, "") } else { lead().delete(path) }
      if reply.status() < 300 {
        for edit earlier in issued {
          if earlier.account == change.account { earlier.is_live = false }
        }

        if change.is_replaced {
          issued.push(Issued { account: change.account, token: reply.text_at("token") })
        }
      } else {
        expect change.account == 1
      }

      for held in issued {
        me = with_token("holder", held.token).get("/me")
        expect if held.is_live { me.int_at("id") == held.account } else { me.status() == 401 }
      }
    }
  })
}
