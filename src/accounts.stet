// The agency adds accounts, and hands out their tokens.
import error
import json { Json }
import sql { Row }
import server/auth
import server/db { Page, Tx }
import server/http { Created }
import server/row
import server/row_ids { Id }
import server/verbs { Verbs }
import ./access { Accounts, Agency, Bearer, Role }
import ./fields { Name, Paging }
import ./places { Place }

pub fn add_routes(edit router: http.Router<Bearer>) {
  router.query("GET /accounts", list_accounts)
  router.change("POST /accounts", add_account)

  // A reply that has a token is never stored, so a repeat gets 409 `already_done`.
  router.change("POST /accounts/:id/token", replace_token)
  router.change("DELETE /accounts/:id/token", revoke_token)
}

data Account is Json, Row { id: Id<Accounts>, name: Text, role: Role, place_id: Int? }

fn list_accounts(agency: Agency, edit tx: Tx, paging: Paging) -> Page<Account> {
  tx.page<Account>(access.accounts_for_agency(agency), "id", paging.page())
}

data NewAccount is Json { name: Name, role: Role, place_id: Int? }

fn add_account(agency: Agency, edit tx: Tx, new: NewAccount) -> Created<Account> {
  error.check(
    new.role.is_local() == (new.place_id is not none),
    "an officer or a receiver needs a place_id, and nobody else has one",
  )
  if new.place_id is some(place_id) {
    _ = error.check_field("place_id", tx.find<Place>(access.places(), place_id), "isn't a place")
  }

  Created(row.required(tx.execute_one<Account>("""
    insert into {access.accounts_for_agency(agency)} (name, role, place_id)
    values ({new.name}, {new.role}, {new.place_id}) returning *
    """)))
}

fn replace_token(agency: Agency, edit tx: Tx, id: Int) -> http.Response {
  token = auth.new_token()
  set_token(agency, edit tx, id, token.hash)
  http.json_with_token(201, "token", token)
}

fn revoke_token(agency: Agency, edit tx: Tx, id: Int) { set_token(agency, edit tx, id, none) }

// The account's last token stops working.
fn set_token(agency: Agency, edit tx: Tx, id: Int, hash: [u8; 32]?) {
  if id == access.admin_id {
    fail error.conflict("change ADMIN_TOKEN and restart instead", code: "token_is_a_setting")
  }

  tx.must_change(
    "update {access.accounts_for_agency(agency)} set token_hash = {hash} where id = {id}"
  )
}
