// The accounts of drivers and production leads.
import json { Json }
import sql { Row }
import server/db
import server/http { SignedIn }
import server/row
import server/verbs { Verbs }
import ./access { Role }

pub fn add_routes(edit router: http.Router<Text>) { router.read("GET /me", show_me) }

data Account is Json, Row { id: Int, name: Text, role: Role }

fn show_me(user: SignedIn<Text>) -> Account {
  row.required(db.one<Account>("select * from {access.own_account(user)}"))
}
