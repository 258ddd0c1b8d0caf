// Head office gives each person or checkout an account, and its token.
import error
import json { Json }
import sql { Row }
import server/auth
import server/db { Page, Tx }
import server/http { Staff }
import server/row
import server/verbs { Verbs }
import ./access { HeadOffice, Role }
import ./inputs { Name, Paging }

pub fn add_routes(edit router: http.Router<Text>) {
  router.read("GET /accounts", list_accounts)
  router.change("POST /accounts", add_account)
  router.change("DELETE /accounts/:id", remove_account)
}

data Account is Json, Row { id: Int, name: Text, role: Role, store_id: Int? }

fn list_accounts(staff: Staff<Text>, paging: Paging) -> Page<Account> {
  db.page<Account>(access.all_accounts(staff), "id", paging.page())
}

data NewAccount is Json { name: Name, role: Role, store_id: Int? }

// The token is shown this once, since only its hash is stored.
fn add_account(office: HeadOffice, edit tx: Tx, new: NewAccount) -> http.Response {
  error.check(
    (new.role is :head_office) == (new.store_id is none),
    "Head office has no store_id, and every other role needs one.",
  )

  if new.store_id is some(id)
      and tx.one<Int>("select id from {office.stores()} where id = {id}") is none {
    fail inputs.unknown_store(id)
  }

  token = auth.new_token()
  added = row.required(tx.execute_one<Account>("""
    insert into {office.accounts()} (name, role, store_id, token_hash)
    values ({new.name}, {new.role}, {new.store_id}, {token.hash}) returning *
    """))
  http.json(201, json.encode(added)).with_token("token", token)
}

fn remove_account(office: HeadOffice, edit tx: Tx, id: Int) {
  tx.must_change("delete from {office.accounts()} where id = {id}")
}
