// A donor ships a pledge, in one part or several, and a receiver confirms what arrived of each.
import error
import json { Json }
import sql { Row }
import server/db { Page, Tx }
import server/http { Created }
import server/row
import server/row_ids { Id }
import server/verbs { Verbs }
import ./access { Bearer, Shipments, User }
import ./budget
import ./catalog { Amount }
import ./database
import ./deliveries { Delivery, Load }
import ./fields { Paging, Quantity }
import ./filings
import ./pledges { Pledge }

pub fn add_routes(edit router: http.Router<Bearer>) {
  router.query("GET /shipments", list_shipments)
  router.change("POST /pledges/:id/shipments", ship)

  // A correction counts all that the place holds.
  router.with(budget.for_a_town, group => group.change("PUT /shipments/:id/delivery", confirm))
}

data Shipment is Json, Row {
  id: Id<Shipments>,
  pledge_id: Int,
  request_id: Int,
  item: Text,
  quantity: Amount,
  shipped_at: Moment,
  delivered: Amount?,  // This and the rest are none while it's in transit.
  confirmed_by: Int?,
  confirmed_at: Moment?,
}

fn visible_to(user: User) -> sql.Rows<Shipment> {
  """
    select shipment.*, pledge.request_id, pledge.item
    from {access.visible_shipments(user)}
    join {access.visible_pledges(user)} on pledge.id = shipment.pledge_id
    """
}

fn find(edit tx: Tx, user: User, id: Int) -> Shipment {
  error.found(tx.find<Shipment>(visible_to(user), id))
}

data Filter is http.Query {
  request_id: Int? = none,
  pledge_id: Int? = none,
  is_confirmed: Bool? = none,
}

fn list_shipments(user: User, edit tx: Tx, filter: Filter, paging: Paging) -> Page<Shipment> {
  var rows = visible_to(user)
  if filter.request_id is some(id) { rows = rows.where("request_id = {id}") }
  if filter.pledge_id is some(id) { rows = rows.where("pledge_id = {id}") }
  if filter.is_confirmed is some(wanted) { rows = rows.where("(delivered is not null) = {wanted}") }
  tx.page<Shipment>(rows, "id", paging.page())
}

data NewShipment is Json { quantity: Quantity }

// A lapsed pledge can't be shipped, since another donor may have taken the need by now.
fn ship(user: User, edit tx: Tx, id: Int, new: NewShipment) -> Created<Shipment> {
  shipments = access.shipments_to_send(user, id)
  pledge = pledges.find(edit tx, user, id)
  (progress, now) = (pledge.progress, time_of_shipping(edit tx, pledge))
  if progress.status(now) != :active {
    fail error.conflict("the pledge is {progress.status(now)}", code: "pledge_closed")
  }

  left = progress.donation(now).pledged
  if new.quantity > left {
    fail error.conflict("the pledge has {left} left to ship", code: "more_than_pledged")
  }

  added =
    tx.execute_one<Int>("insert into {shipments} (quantity) values ({new.quantity}) returning id")
  Created(find(edit tx, user, row.required(added)))
}

// No write lasts this long, since its request is stopped after 30 s.
const longest_transaction = 10m

// The database's `now` is when the transaction began, so a pledge can lapse while it's being
// shipped, and another donor can take its need. Reading the town's pledges makes those two
// transactions conflict, so that one of them runs again and sees the other.
fn time_of_shipping(edit tx: Tx, pledge: Pledge) -> Moment {
  now = database.now(edit tx)
  if now + longest_transaction < pledge.progress.lapses_at { return now }
  max(now, filings.last_pledged_at(edit tx, pledge.request_id) else now)
}

fn confirm(user: User, edit tx: Tx, id: Int, delivery: Delivery) -> Shipment {
  shipments = access.shipments_to_confirm(user)
  shipment = find(edit tx, user, id)
  Shipment { request_id, item, quantity, delivered, .. } = shipment
  Load { request_id, item, quantity, delivered }.check_count(edit tx, user, delivery.quantity)
  if delivered == some(delivery.quantity) { return shipment }

  tx.must_change("""
    update {shipments}
    set delivered = {delivery.quantity}, confirmed_by = {user.id}, confirmed_at = now()
    where id = {id}
    """)
  find(edit tx, user, id)
}
