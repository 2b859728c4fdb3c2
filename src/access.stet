// Who is calling, and which rows they may reach. A statement takes each table from one of these
// functions, so a handler can't forget the rule.

import error
import json { Json }
import keys
import sql { Row }
import server/auth
import server/db { Tx }
import server/http { SignedIn, Staff }
import server/row_ids { Id }
import server/tables
import server/verbs

// ## Callers

// In order of rank, since the library knows a role by its number.
pub type Role = donor | receiver | officer | agency
pub Role is Json
pub Role is Row

// Officers and receivers act for one place. Donors and the agency have none.
pub fn Role.is_local(self) -> Bool { self is :officer | :receiver }

// The first migration adds this account, which ADMIN_TOKEN signs in to.
pub const admin_id = 1

// Who has signed in, and with which stored token. ADMIN_TOKEN isn't stored, so it has no hash.
pub type Bearer { account_id: Int, token_hash: [u8; 32]? }

fn Bearer.account(self) -> Text { "{@account_id}" }

data Profile is Row { id: Int, role: Role, place_id: Int? }

pub fn sign_in(request: http.SignInRequest, admin_token: keys.Key) -> auth.SignIn<Bearer> {
  proof = auth.verify_key("ADMIN_TOKEN", request.bearer(), admin_token) catch e {
    return auth.key_unavailable(e)
  }

  if proof is not none {
    admin = Bearer { account_id: admin_id, token_hash: none }
    return auth.by_proof_lookup_with_id(proof, _ => :found(admin, Int(Role.agency)), Bearer.account)
  }

  auth.by_hash_with_id(request.bearer(), find_bearer, Bearer.account)
}

fn find_bearer(take hash: [u8; 32]) -> auth.LookupResult<Bearer> {
  owner = Accounts.whole().find_by_token<Profile>("token_hash", hash) else return :unknown
  :found(Bearer { account_id: owner.id, token_hash: hash }, Int(owner.role))
}

// A token can be revoked after sign-in, while its call is still arriving or waiting. So it's looked
// up again in the call's transaction, before any table is handed out for writing.
fn Bearer.profile(self, edit tx: Tx) -> Profile {
  var accounts = Accounts.rows()
  if @token_hash is some(hash) { accounts = accounts.where("token_hash = {hash}") }
  tx.find<Profile>(accounts, @account_id) else fail error.new(401, code: "token_revoked")
}

// Anyone who is signed in, with their account as this transaction sees it.
pub check User { pub id: Int, role: Role, place_id: Int? }

pub User is verbs.Caller<Bearer> {
  checks = ["account", "token"]
  fn admit(take by: SignedIn<Bearer>, _given: (), edit tx: Tx) -> User {
    Profile { id, role, place_id } = by.id.profile(edit tx)
    User { id, role, place_id }
  }
}

// The caller of a route that's for the agency alone.
pub check Agency {}

pub Agency is verbs.Caller<Bearer> {
  checks = ["token"]
  fn admit(take by: Staff<Bearer>, _given: (), edit tx: Tx) -> Agency {
    _ = by.id.profile(edit tx)
    Agency {}
  }
}

pub fn User.is_agency(self) -> Bool { @role == :agency }

// The agency may stand in for any place, as when its phones are down.
pub fn User.check_acts_for(self, place_id: Int, role: Role) {
  claim succeeds == (@role == :agency or (@role == role and @place_id == some(place_id)))

  if @role == :agency { return }
  if @role != role or @place_id != some(place_id) {
    fail error.forbidden("only that place's {role} or the agency may do that")
  }
}

// ## Tables

pub type Accounts {}
Accounts is tables.Shared { name = "account" }

pub Accounts is row_ids.Table {
  Key = Int
  fn column() -> row_ids.Column { Accounts.whole().ids_in("id") }
}

pub fn accounts_for_agency(_: Agency) -> sql.Writable<Accounts, sql.Everyone> { Accounts.rows() }

pub type Places {}
Places is tables.Shared { name = "place" }

pub Places is row_ids.Table {
  Key = Int
  fn column() -> row_ids.Column { Places.whole().ids_in("id") }
}

pub fn places() -> sql.Rows<Places> { Places.rows().read_only() }
pub fn places_for_agency(_: Agency) -> sql.Writable<Places, sql.Everyone> { Places.rows() }

pub type Disasters {}
Disasters is tables.Shared { name = "disaster" }

pub Disasters is row_ids.Table {
  Key = Int
  fn column() -> row_ids.Column { Disasters.whole().ids_in("id") }
}

pub fn disasters() -> sql.Rows<Disasters> { Disasters.rows().read_only() }

pub fn disasters_for_agency(_: Agency) -> sql.Writable<Disasters, sql.Everyone> { Disasters.rows() }

pub type Items {}
Items is tables.Shared { name = "item" }

pub Items is row_ids.Table {
  fn column() -> row_ids.Column { Items.whole().ids_in("code") }
}

pub fn items() -> sql.Rows<Items> { Items.rows().read_only() }
pub fn items_for_agency(_: Agency) -> sql.Writable<Items, sql.Everyone> { Items.rows() }

pub type Contents {}
Contents is tables.Shared { name = "content" }

pub fn contents() -> sql.Rows<Contents> { Contents.rows().read_only() }

pub fn contents_for_agency(_: Agency) -> sql.Writable<Contents, sql.Everyone> { Contents.rows() }

pub type Requests {}

Requests is tables.Shared {
  name = "request"
  fixed = ["disaster_id", "place_id"]
}

pub Requests is row_ids.Table {
  Key = Int
  fn column() -> row_ids.Column { Requests.whole().ids_in("id") }
}

pub fn requests() -> sql.Rows<Requests> { Requests.rows().read_only() }
pub fn requests_for_agency(_: Agency) -> sql.Writable<Requests, sql.Everyone> { Requests.rows() }

fn own_requests(user: User) -> sql.Rows<Requests> { requests().where("place_id = {user.place_id}") }

pub fn requests_to_write(user: User) -> sql.Writable<Requests, sql.Everyone> {
  match user.role {
    :agency => Requests.rows()
    :officer => Requests.rows().restrict_to("place_id = {user.place_id}")
    :donor | :receiver => fail error.forbidden()
  }
}

pub type Revisions {}

Revisions is tables.OfParent {
  name = "revision"
  Parent = Requests
  parent_column = "request_id"
  mentions = ["author_id"]
}

pub fn revisions() -> sql.Rows<Revisions> {
  Revisions.under(Requests.rows().as_parents()).readable()
}

pub fn revisions_to_write(user: User, request_id: Id<Requests>) -> sql.Writable<Revisions> {
  Revisions.under(requests_to_write(user).as_parents()).writable().under_parent(request_id)
}

// Lines and overlaps aren't `OfParent`, which would join each read to `request` a second time, by
// its id alone. Postgres may then fetch the rows of all of a request's revisions to find one's.
pub type Lines {}
Lines is tables.Shared { name = "line" }

pub fn lines() -> sql.Rows<Lines> { Lines.rows().read_only() }

pub fn lines_to_write(user: User, request_id: Id<Requests>) -> sql.Writable<Lines, sql.Everyone> {
  own = requests_to_write(user).where("id = {request_id}")
  Lines.rows().restrict_to("request_id = (select id from {own})")
}

pub type Overlaps {}
Overlaps is tables.Shared { name = "overlap" }

pub fn overlaps() -> sql.Rows<Overlaps> { Overlaps.rows().read_only() }

pub fn overlaps_to_write(
  user: User,
  request_id: Id<Requests>,
) -> sql.Writable<Overlaps, sql.Everyone> {
  own = requests_to_write(user).where("id = {request_id}")
  Overlaps.rows().restrict_to("request_id = (select id from {own})")
}

pub type Pledges {}

Pledges is tables.Shared {
  name = "pledge"
  fixed = ["request_id", "donor_id", "line", "item", "quantity", "lapses_at"]
}

pub Pledges is row_ids.Table {
  Key = Int
  fn column() -> row_ids.Column { Pledges.whole().ids_in("id") }
}

fn pledges_of(user: User) -> sql.Writable<Pledges, sql.Everyone> {
  match user.role {
    :agency => Pledges.rows()
    :donor => Pledges.rows().restrict_to("donor_id = {user.id}")
    :officer | :receiver =>
      Pledges.rows().where("request_id in (select id from {own_requests(user)})")
  }
}

// A donor sees their own pledges, and a place's people see those that were made to it.
pub fn visible_pledges(user: User) -> sql.Rows<Pledges> { pledges_of(user).read_only() }

// Everyone's, for the advisory. package.stet lets only filings.stet and its parts call this.
pub fn pledges_to_count() -> sql.Rows<Pledges> { Pledges.rows().read_only() }

pub fn pledges_to_write(user: User) -> sql.Writable<Pledges, sql.Everyone> {
  if user.role.is_local() {
    fail error.forbidden("only a donor or the agency may do that")
  }

  pledges_of(user)
}

pub type Shipments {}

Shipments is tables.OfParent {
  name = "shipment"
  Parent = Pledges
  parent_column = "pledge_id"
  mentions = ["confirmed_by"]
  fixed = ["quantity", "shipped_at"]
}

pub Shipments is row_ids.Table {
  Key = Int
  fn column() -> row_ids.Column { Shipments.whole(Pledges.whole()).ids_in("id") }
}

pub fn visible_shipments(user: User) -> sql.Rows<Shipments> {
  Shipments.under(pledges_of(user).as_parents()).readable()
}

// Everyone's, for a pledge's sums. package.stet lets only pledges.stet call this.
pub fn shipments_to_count() -> sql.Rows<Shipments> {
  Shipments.under(Pledges.rows().as_parents()).readable()
}

pub fn shipments_to_send(user: User, pledge_id: Int) -> sql.Writable<Shipments> {
  Shipments.under(pledges_to_write(user).as_parents()).writable().under_parent(pledge_id)
}

pub fn shipments_to_confirm(user: User) -> sql.Writable<Shipments, sql.Children> {
  match user.role {
    :agency | :receiver => Shipments.under(pledges_of(user).as_parents()).writable()
    :donor | :officer => fail error.forbidden("only a receiver or the agency may do that")
  }
}

pub type Transfers {}

Transfers is tables.Shared {
  name = "transfer"
  fixed = ["from_request_id", "to_request_id", "item", "quantity"]
}

pub Transfers is row_ids.Table {
  Key = Int
  fn column() -> row_ids.Column { Transfers.whole().ids_in("id") }
}

// A place's people see those that are from it or to it. A donor has no place, and so sees none.
pub fn visible_transfers(user: User) -> sql.Rows<Transfers> {
  if user.is_agency() { return Transfers.rows().read_only() }
  Transfers.rows().read_only().where_any([
    "from_request_id in (select id from {own_requests(user)})",
    "to_request_id in (select id from {own_requests(user)})",
  ])
}

// Everyone's, for the advisory. package.stet lets only filings.stet and its parts call this.
pub fn transfers_to_count() -> sql.Rows<Transfers> { Transfers.rows().read_only() }

pub fn transfers_to_send(user: User) -> sql.Writable<Transfers, sql.Everyone> {
  match user.role {
    :agency => Transfers.rows()
    :officer =>
      Transfers.rows().restrict_to("from_request_id in (select id from {own_requests(user)})")
    :donor | :receiver => fail error.forbidden("only an officer or the agency may do that")
  }
}

pub fn transfers_to_confirm(user: User) -> sql.Writable<Transfers, sql.Everyone> {
  match user.role {
    :agency => Transfers.rows()
    :receiver => Transfers.rows().where("to_request_id in (select id from {own_requests(user)})")
    :donor | :officer => fail error.forbidden("only a receiver or the agency may do that")
  }
}
