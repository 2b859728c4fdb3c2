// Who is calling, and which rows they may reach. A statement takes each table from one of these
// functions, and the library adds the owner's condition, so a handler can't forget it.

import json { Json }
import keys
import sql { Row }
import server/auth
import server/http { MaybeStaff, SignedIn, Staff }
import server/row_ids { Id }
import server/tables

// ## Callers

// In order of rank, since the library knows a role by its number.
pub type Role = donor | receiver | officer | agency
pub Role is Json
pub Role is Row

// Officers and receivers act for one place. Donors and the agency have none.
pub fn Role.is_local(self) -> Bool { self is :officer | :receiver }

// The first migration adds this account, which is the agency's.
const admin_id: Str = "1"

data TokenOwner is Row { id: Int, role: Role }

// The admin's token is a setting. Every other is stored, as its hash.
pub fn sign_in(request: http.SignInRequest, admin_token: keys.Key) -> auth.SignIn<Text> {
  proof = auth.verify_key("ADMIN_TOKEN", request.bearer(), admin_token) catch e {
    return auth.key_unavailable(e)
  }

  if proof is not none {
    return auth.by_proof_lookup(proof, _ => :found(copy admin_id, Int(Role.agency)))
  }

  auth.by_hash(request.bearer(), hash => {
    owner = Accounts.whole().find_by_token<TokenOwner>("token_hash", hash) else return :unknown
    :found("{owner.id}", Int(owner.role))
  })
}

// ## Tables

pub type Accounts {}

Accounts is tables.OfMember {
  name = "account"
  member_column = "id"
}

pub Accounts is row_ids.Table {
  Key = Int
  fn column() -> row_ids.Column { Accounts.whole().ids_in("id") }
}

pub fn accounts_for_agency(agency: Staff<Text>) -> sql.Writable<Accounts, sql.Everyone> {
  Accounts.whole().for_staff(agency)
}

pub type Places {}
Places is tables.Shared { name = "place" }

pub Places is row_ids.Table {
  Key = Int
  fn column() -> row_ids.Column { Places.whole().ids_in("id") }
}

pub fn places() -> sql.Rows<Places> { Places.rows().read_only() }
pub fn places_for_agency(_: Staff<Text>) -> sql.Writable<Places, sql.Everyone> { Places.rows() }

pub type Disasters {}
Disasters is tables.Shared { name = "disaster" }

pub Disasters is row_ids.Table {
  Key = Int
  fn column() -> row_ids.Column { Disasters.whole().ids_in("id") }
}

pub fn disasters() -> sql.Rows<Disasters> { Disasters.rows().read_only() }

pub fn disasters_for_agency(_: Staff<Text>) -> sql.Writable<Disasters, sql.Everyone> {
  Disasters.rows()
}

pub type Items {}
Items is tables.Shared { name = "item" }

pub Items is row_ids.Table {
  fn column() -> row_ids.Column { Items.whole().ids_in("code") }
}

pub fn items() -> sql.Rows<Items> { Items.rows().read_only() }
pub fn items_for_agency(_: Staff<Text>) -> sql.Writable<Items, sql.Everyone> { Items.rows() }

pub type Contents {}
Contents is tables.Shared { name = "content" }

pub fn contents() -> sql.Rows<Contents> { Contents.rows().read_only() }

pub fn contents_for_agency(_: Staff<Text>) -> sql.Writable<Contents, sql.Everyone> {
  Contents.rows()
}
