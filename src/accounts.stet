// Admins add accounts, and hand out their tokens.
import error
import json { Json }
import sql { Row }
import server/auth
import server/db { Page, Tx }
import server/http { Created }
import server/owned
import server/row
import server/verbs { Verbs }
import ./access { Admin, Role, Viewer }
import ./language { Language }
import ./turns

pub fn add_routes(edit router: http.Router<access.Credential>) {
  router.query("GET /accounts", list_accounts)
  turns.change(edit router, "POST /accounts", add_account)

  // A token is never stored, so a retry can't be sent the same one. It gets a new one.
  turns.change(edit router, "POST /accounts/:id/token", replace_token, key: :ignored)
  turns.change(edit router, "DELETE /accounts/:id/token", revoke_token, key: :ignored)
}

data Account is Json, Row {
  id: Int,
  name: Text,
  role: Role,
  agency_id: Int?,
  languages: List<Language>,
}

fn list_accounts(viewer: Viewer, edit tx: Tx, paging: owned.Wanted<100>) -> Page<Account> {
  tx.page<Account>(viewer.accounts(), "id", paging.page())
}

type Name = Text where 1 <= it.char_count() <= 100

data NewAccount is Json {
  name: Name,
  role: Role,
  agency_id: Int? = none,
  languages: List<Language> = [],
}

data Added is Json, Row { id: Int }

fn add_account(admin: Admin, edit tx: Tx, new: NewAccount) -> Created<Added> {
  if (new.role is :agency) != (new.agency_id is not none) {
    fail error.bad_request("An agency's account has an agency_id, and no other account does.")
  }

  if (new.role is :reviewer) == new.languages.is_empty() {
    fail error.bad_request("A reviewer's account has languages, and no other account does.")
  }

  if new.agency_id is some(id) { _ = error.found(tx.find<Added>(admin.agencies(), id)) }

  Created(row.required(tx.execute_one<Added>("""
    insert into {admin.accounts()} (name, role, agency_id, languages)
    values ({new.name}, {new.role}, {new.agency_id}, {new.languages}::text[]) returning id
    """)))
}

// The account's last token stops working. `must_change` fails with 404 if no row matches.
fn replace_token(admin: Admin, edit tx: Tx, id: Int) -> http.Response {
  refuse_first_admin(id)
  token = auth.new_token()
  tx.must_change("update {admin.accounts()} set token_hash = {token.hash} where id = {id}")
  http.json_with_token(201, "token", token)
}

fn revoke_token(admin: Admin, edit tx: Tx, id: Int) {
  refuse_first_admin(id)
  tx.must_change("update {admin.accounts()} set token_hash = null where id = {id}")
}

// Its token would go on working, whatever we stored.
fn refuse_first_admin(id: Int) {
  if id == access.admin_id { fail error.conflict("That account's token is a setting.") }
}
