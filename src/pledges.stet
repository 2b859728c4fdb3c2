// Donors pledge goods against a request's lines, and may withdraw what they haven't shipped.
import error
import json { Json }
import sql { Row }
import server/db { Page, Tx }
import server/http { Created }
import server/row
import server/row_ids { Id }
import server/verbs { Verbs }
import ./access { Bearer, Pledges, User }
import ./budget
import ./catalog { Amount, Catalog, Line }
import ./database
import ./disasters { Disaster }
import ./fields { Code, Paging, Quantity }
import ./filings
import ./items
import ./lists
import ./progress { Progress, Status }
import ./requests { Request }

pub fn add_routes(edit router: http.Router<Bearer>) {
  router.query("GET /pledges", list_pledges)
  router.query("GET /pledges/:id", show_pledge)
  router.with(budget.for_a_town, group => group.change("POST /pledges", add_pledge))
  router.change("POST /pledges/:id/withdrawal", withdraw)
}

// `line` is the code of the line that it was made against, and `item` is what it promises.
pub data Pledge {
  id: Id<Pledges>,
  request_id: Int,
  donor_id: Int,
  line: Text,
  item: Text,
  progress: Progress,
}

pub Pledge is Row

pub fn with_progress(pledges: sql.Rows<Pledges>) -> sql.Rows<Pledge> {
  """
    select pledge.*, sums.* from {pledges} cross join lateral (
      select
        coalesce(sum(shipment.quantity), 0)::bigint as shipped,
        coalesce(sum(shipment.quantity) filter (where shipment.delivered is null), 0)::bigint
          as in_transit,
        coalesce(sum(shipment.delivered), 0)::bigint as delivered
      from {access.shipments_to_count()} where shipment.pledge_id = pledge.id) sums
    """
}

// A shipment, beside what decides how its pledge counts.
pub data Shipped {
  request_id: Int,
  item: Text,
  lapses_at: Moment,
  is_withdrawn: Bool,
  quantity: Amount,
  delivered: Amount?,
}

pub Shipped is Row

pub fn shipments_of(pledges: sql.Rows<Pledges>) -> sql.Rows<Shipped> {
  """
    select request_id, item, lapses_at, is_withdrawn, shipment.quantity, delivered
    from {pledges} join {access.shipments_to_count()} on shipment.pledge_id = pledge.id
    """
}

pub fn find(edit tx: Tx, user: User, id: Int) -> Pledge {
  error.found(tx.find<Pledge>(with_progress(access.visible_pledges(user)), id))
}

// The last five amounts add up to `quantity`.
data Shown is Json {
  id: Id<Pledges>,
  request_id: Int,
  donor_id: Int,
  line: Text,
  item: Text,
  status: Status,
  lapses_at: Moment,
  quantity: Amount,
  delivered: Amount,
  in_transit: Amount,
  pledged: Amount,
  lost: Amount,
  released: Amount,
}

fn Pledge.shown(self, now: Moment) -> Shown {
  Progress { quantity, shipped, lapses_at, .. } = @progress
  donation = @progress.donation(now)
  Shown {
    id: @id,
    request_id: @request_id,
    donor_id: @donor_id,
    line: @line,
    item: @item,
    status: @progress.status(now),
    lapses_at,
    quantity,
    delivered: donation.delivered,
    in_transit: donation.in_transit,
    pledged: donation.pledged,
    lost: shipped - donation.delivered - donation.in_transit,
    released: quantity - shipped - donation.pledged,
  }
}

data Filter is http.Query { request_id: Int? = none }

fn list_pledges(user: User, edit tx: Tx, filter: Filter, paging: Paging) -> Page<Shown> {
  var rows = access.visible_pledges(user)
  if filter.request_id is some(id) { rows = rows.where("request_id = {id}") }
  page = tx.page<Pledge>(with_progress(rows), "id", paging.page())
  now = database.now(edit tx)
  Page { items: page.items.map(pledge => pledge.shown(now)), next: page.next }
}

fn show_pledge(user: User, edit tx: Tx, id: Int) -> Shown {
  find(edit tx, user, id).shown(database.now(edit tx))
}

// The item is the line's own, unless it's given: packs may go against a line of water.
data NewPledge is Json { request_id: Int, line: Code, item: Code?, quantity: Quantity }

fn add_pledge(user: User, edit tx: Tx, new: NewPledge) -> Created<Shown> {
  own = access.pledges_to_write(user)
  found = tx.find<Request>(access.requests(), new.request_id)
  request = error.check_field("request_id", found, "isn't a request")
  if not requests.load_lines(edit tx, request, request.revision)
      .any(line => line.item == new.line) {
    fail error.conflict("the request has no such line now", code: "no_such_line")
  }

  known = items.load_catalog(edit tx)
  item = new.item else new.line
  lists.check_listed(known, item, "item")
  lists.check_size(known.count([Line { item, quantity: new.quantity }]), "quantity")
  parts = known.in_common(item, new.line)
  if parts.is_empty() {
    fail fields.invalid("item", "has nothing that the line asks for")
  }

  // This reads the whole town in the pledge's own transaction. So two donors can't both take the
  // same need, even if one comes to it through the town's request and one through the village's.
  now = database.now(edit tx)
  town = filings.report_around(edit tx, request, known, now)
  most = town.most_by(:pledge, request.place_id, parts)
  if new.quantity > most {
    fail error.conflict("at most {most} more can be pledged there", code: "more_than_open")
  }

  disaster = row.required(tx.find<Disaster>(access.disasters(), request.disaster_id))
  id = row.required(tx.execute_one<Int>("""
    insert into {own} (request_id, donor_id, line, item, quantity, lapses_at)
    values ({request.id}, {user.id}, {new.line}, {item}, {new.quantity},
      {now + 1h * disaster.pledge_hours})
    returning id
    """))
  Created(find(edit tx, user, id).shown(now))
}

// Releases the unshipped part at once. If there's none left to release, nothing changes.
fn withdraw(user: User, edit tx: Tx, id: Int) -> Shown {
  own = access.pledges_to_write(user)
  now = database.now(edit tx)
  if find(edit tx, user, id).progress.status(now) is :active {
    tx.must_change("update {own} set is_withdrawn = true where id = {id}")
  }

  find(edit tx, user, id).shown(now)
}
