// Who is calling, and which rows they may reach. A statement takes each table from one of these
// functions, and the library adds the owner's condition, so a handler can't forget it.

import json { Json }
import keys
import sql { Row }
import server/auth
import server/http { Staff }
import server/row_ids { Id }
import server/tables

// ## Callers

// In order of rank, since the library knows a role by its number.
pub type Role = attendant | checkout | manager | head_office

const admin_id: Str = "admin"

pub fn sign_in(request: http.SignInRequest, admin_token: keys.Key) -> auth.SignIn<Text> {
  proof = auth.verify_key("ADMIN_TOKEN", request.bearer(), admin_token) catch e {
    return auth.key_unavailable(e)
  }

  auth.by_proof_lookup(proof, _ => :found(copy admin_id, Int(Role.head_office)))
}

// ## The catalog
// Anyone who is signed in may read it, and only head office may change it.

pub type Categories {}
pub data Category is Json, Row { id: Id<Categories>, name: Text }

Categories is tables.Unowned {
  name = "category"
  Public = Category
}

pub Categories is row_ids.Table {
  Key = Int
  fn column() -> row_ids.Column { Categories.whole().ids_in("id") }
}

pub fn categories() -> sql.Rows<Category> { Categories.readable() }

pub fn editable_categories(staff: Staff<Text>) -> sql.Writable<Categories, sql.Everyone> {
  Categories.whole().for_staff(staff)
}
