// Reads what the places of some towns have filed in one disaster, and what has been sent to them.
//
// Its parts say how many towns to read at a time, and answer the questions of pledges, shipments
// and transfers. They aren't modules of their own, so that package.stet lets just one module read
// everyone's pledges and transfers, and so that no other can load more towns than fit together.
part town_sizes, questions

import sql { Row }
import server/db { Tx }
import server/row
import server/row_ids { Id }
import ./access { Pledges, Requests, Transfers }
import ./catalog { Catalog, Line }
import ./database
import ./disasters { Disaster }
import ./in_force { LineRow, OverlapRow }
import ./overlaps { Overlap }
import ./pledges { Pledge }
import ./progress { Progress }
import ./reconcile { Filing, Transferred, Promised, TownFilings, TownReport }
import ./requests { Request }

// Returns their parts of the advisory, in order of id.
pub fn reports(
  edit tx: Tx,
  disaster_id: Int,
  towns: [TownSize],
  known: Catalog,
  now: Moment,
) -> List<TownReport> {
  proved require fit_together(towns)

  filed = load(edit tx, disaster_id, towns.map(town => town.id), now)
  filed.map(town => reconcile.report(town, known))
}

fn requests_in(disaster_id: Int, town_ids: [Int]) -> sql.Rows<Requests> {
  access.requests().where("disaster_id = {disaster_id} and town_id = any({town_ids})")
}

fn standing_transfers() -> sql.Rows<Transfers> {
  access.transfers_to_count().where("status <> 'cancelled'")
}

data Heading is Row {
  id: Int,
  revision: Int,
  place_id: Int,
  name: Text,
  town_id: Int,
  town_name: Text,
}

data Lot is Row { request_id: Int, item: Text, progress: Progress }

// Nothing limits how many pledges a request has had, so the database adds up those that count
// alike. They're for the same goods, and all or none of them have lapsed or been withdrawn. The
// pledges and their shipments are added up apart, since that's faster than a sum for each pledge.
fn in_lots(made: sql.Rows<Pledges>, now: Moment) -> sql.Rows<Lot> {
  """
    select request_id, item, is_withdrawn, min(lapses_at) as lapses_at,
      sum(quantity)::bigint as quantity, sum(shipped)::bigint as shipped,
      sum(in_transit)::bigint as in_transit, sum(delivered)::bigint as delivered
    from (
      select request_id, item, is_withdrawn, min(lapses_at) as lapses_at, sum(quantity) as quantity,
        0 as shipped, 0 as in_transit, 0 as delivered
      from {made} group by request_id, item, is_withdrawn, lapses_at > {now}
      union all
      select request_id, item, is_withdrawn, min(lapses_at), 0, sum(quantity),
        coalesce(sum(quantity) filter (where delivered is null), 0), coalesce(sum(delivered), 0)
      from {pledges.shipments_of(made)} shipment
      group by request_id, item, is_withdrawn, lapses_at > {now}) parts
    group by request_id, item, is_withdrawn, lapses_at > {now}
    """
}

data TransferredRow is Row { request_id: Int, transferred: Transferred }

// Adds up what each of these requests has sent, and apart from that, what it has been sent.
fn transfer_ends(requests: sql.Rows<Requests>) -> sql.Rows<TransferredRow> {
  """
    select request.id as request_id, item, sum(quantity) as sent, 0 as arriving, 0 as arrived
    from {requests} join {standing_transfers()} on from_request_id = request.id
    group by request.id, item
    union all
    select request.id, item, 0, coalesce(sum(quantity) filter (where delivered is null), 0),
      coalesce(sum(delivered), 0)
    from {requests} join {standing_transfers()} on to_request_id = request.id
    group by request.id, item
    """
}

// Returns the towns in order of id, without any where nothing has been requested.
fn load(edit tx: Tx, disaster_id: Int, town_ids: [Int], now: Moment) -> List<TownFilings> {
  requests = requests_in(disaster_id, town_ids)
  var declared = Map<Int, List<Overlap>>()
  for each in tx.all<OverlapRow>("select * from {in_force.overlaps_of(requests)} overlap") {
    declared.get_or_insert(each.request_id, []).push(each.overlap)
  }

  var towns = load_without_overlaps(edit tx, requests, now)
  for edit town in towns {
    town.overlaps = declared.swap_remove(town.own?.request_id else continue) else []
  }

  towns
}

// The request's town, as if nothing else had been filed there.
fn load_alone(edit tx: Tx, request_id: Id<Requests>) -> TownFilings {
  // Given a plain `id =`, Postgres may fetch the lines by that alone, and so those of every
  // revision.
  requests = access.requests().where("id = any({[request_id]})")
  [town] = load_without_overlaps(edit tx, requests, database.now(edit tx))
    else panic("a request is in one town")
  town
}

fn load_without_overlaps(
  edit tx: Tx,
  requests: sql.Rows<Requests>,
  now: Moment,
) -> List<TownFilings> {
  headings = tx.all<Heading>("""
    select request.id, revision, place_id, own.name, request.town_id, town.name as town_name
    from {requests}
    join (select id, name from {access.places()}) own on own.id = request.place_id
    join (select id, name from {access.places()}) town on town.id = request.town_id
    order by request.town_id, place_id
    """)

  var lines = Map<Int, List<Line>>()
  for each in tx.all<LineRow>("select * from {in_force.lines_of(requests)} line") {
    lines.get_or_insert(each.request_id, []).push(each.line)
  }

  made = access.pledges_to_count().where("request_id = any({headings.map(heading => heading.id)})")
  var promised = Map<Int, List<Promised>>()
  for lot in tx.all<Lot>("select * from {in_lots(made, now)} lot") {
    donation = lot.progress.donation(now)
    promised.get_or_insert(lot.request_id, []).push(Promised { item: lot.item, donation })
  }

  var transferred = Map<Int, List<Transferred>>()
  for each in tx.all<TransferredRow>("""
    select request_id, item, sum(sent)::bigint as sent, sum(arriving)::bigint as arriving,
      sum(arrived)::bigint as arrived
    from {transfer_ends(requests)} ends group by request_id, item
    """) {
    transferred.get_or_insert(each.request_id, []).push(each.transferred)
  }

  var towns = Map<Int, TownFilings>()
  for heading in headings {
    Heading { id, revision, place_id, name, town_id, town_name } = heading
    filing = Filing {
      request_id: id,
      revision,
      place_id,
      name,
      lines: lines.swap_remove(id) else [],
      promised: promised.swap_remove(id) else [],
      transferred: transferred.swap_remove(id) else [],
    }

    edit town = towns.get_or_insert(town_id, TownFilings { town_id, name: town_name })
    if place_id == town_id { town.own = filing } else { town.villages.push(filing) }
  }

  towns.values()
}
