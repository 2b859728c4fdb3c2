// A place sends goods that it holds to another in the same disaster, whose receiver confirms what
// arrived.
import error
import json { Json }
import sql { Row }
import server/db { Page, Tx }
import server/http { Created }
import server/row
import server/row_ids { Id }
import server/verbs { Verbs }
import ./access { Bearer, Transfers, User }
import ./budget
import ./catalog { Amount, Line }
import ./deliveries { Delivery, Load }
import ./fields { Code, Paging, Quantity }
import ./filings
import ./items
import ./lists
import ./requests { Request }

pub fn add_routes(edit router: http.Router<Bearer>) {
  router.query("GET /transfers", list_transfers)
  router.query("GET /transfers/:id", find)
  router.with(budget.for_a_town, group => {
    group.change("POST /transfers", send)
    group.change("PUT /transfers/:id/delivery", confirm)
    group.change("POST /transfers/:id/cancellation", cancel)
  })
}

type Status = in_transit | confirmed | cancelled
Status is Json
Status is Row

data Transfer is Json, Row {
  id: Id<Transfers>,
  from_request_id: Int,
  to_request_id: Int,
  item: Text,
  quantity: Amount,
  delivered: Amount?,  // It's none until it's confirmed.
  status: Status,
}

fn Transfer.load(self) -> Load {
  Load { request_id: @to_request_id, item: @item, quantity: @quantity, delivered: @delivered }
}

fn find(user: User, edit tx: Tx, id: Int) -> Transfer {
  error.found(tx.find<Transfer>(access.visible_transfers(user), id))
}

data Filter is http.Query { request_id: Int? = none, status: Status? = none }

fn list_transfers(user: User, edit tx: Tx, filter: Filter, paging: Paging) -> Page<Transfer> {
  var rows = access.visible_transfers(user)
  if filter.request_id is some(id) {
    rows = rows.where_any(["from_request_id = {id}", "to_request_id = {id}"])
  }

  if filter.status is some(status) { rows = rows.where("status = {status}") }
  tx.page<Transfer>(rows, "id", paging.page())
}

data NewTransfer is Json {
  from_request_id: Int,
  to_request_id: Int,
  item: Code,
  quantity: Quantity,
}

fn send(user: User, edit tx: Tx, new: NewTransfer) -> Created<Transfer> {
  own = access.transfers_to_send(user)
  sender = named_request(edit tx, "from_request_id", new.from_request_id)
  user.check_acts_for(sender.place_id, :officer)
  destination = named_request(edit tx, "to_request_id", new.to_request_id)
  if destination.id == sender.id or destination.disaster_id != sender.disaster_id {
    fail fields.invalid("to_request_id", "isn't another request in the same disaster")
  }

  known = items.load_catalog(edit tx)
  goods = Line { item: new.item, quantity: new.quantity }
  lists.check_listed(known, new.item, "item")
  lists.check_size(known.count([goods]), "quantity")

  // Both ends are read in the transfer's own transaction. So two transfers can't both take the same
  // goods, or fill the same need.
  if not filings.can_give_up(edit tx, sender.id, goods, known) {
    fail error.conflict("the place doesn't hold that much", code: "more_than_held")
  }

  most = filings.most_to_receive(edit tx, destination, new.item, known)
  if new.quantity > most {
    fail error.conflict("at most {most} more can be sent there", code: "more_than_needed")
  }

  Created(row.required(tx.execute_one<Transfer>("""
    insert into {own} (from_request_id, to_request_id, item, quantity)
    values ({sender.id}, {destination.id}, {new.item}, {new.quantity}) returning *
    """)))
}

fn named_request(edit tx: Tx, field: Str, id: Int) -> Request {
  error.check_field(field, tx.find<Request>(access.requests(), id), "isn't a request")
}

fn place_of(edit tx: Tx, request_id: Int) -> Int {
  row.required(tx.find<Request>(access.requests(), request_id)).place_id
}

fn confirm(user: User, edit tx: Tx, id: Int, delivery: Delivery) -> Transfer {
  before = find(user, edit tx, id)
  user.check_acts_for(place_of(edit tx, before.to_request_id), :receiver)
  if before.status is :cancelled {
    fail error.conflict("the transfer was cancelled", code: "transfer_cancelled")
  }

  before.load().check_count(edit tx, user, delivery.quantity)

  after = Transfer { ..copy before, delivered: delivery.quantity, status: :confirmed }
  tx.save(access.transfers_to_confirm(user), before, after)
  after
}

// Makes it count for nothing, at both ends.
fn cancel(user: User, edit tx: Tx, id: Int) -> Transfer {
  before = find(user, edit tx, id)
  user.check_acts_for(place_of(edit tx, before.from_request_id), :officer)
  if before.status is :cancelled { return before }
  if before.status is :confirmed and not user.is_agency() {
    fail error.conflict(
      "it was confirmed, so only the agency can cancel it",
      code: "already_confirmed",
    )
  }

  before.load().check_not_sent_on(edit tx, 0)

  after = Transfer { ..copy before, status: :cancelled }
  tx.save(access.transfers_to_send(user), before, after)
  after
}
