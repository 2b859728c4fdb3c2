// Reads what the places of some towns have filed in one disaster, and what has been sent to them.
import sql { Row }
import server/db { Tx }
import server/row
import server/row_ids { Id }
import ./access { Pledges, Requests, Transfers }
import ./catalog { Catalog, Line }
import ./database
import ./disasters { Disaster }
import ./in_force { LineRow, OverlapRow }
import ./overlaps { Overlap }
import ./pledges { Pledge }
import ./progress { Progress }
import ./reconcile { Filing, Moved, Promised, TownFilings, TownReport }
import ./requests { Request }

// A town has an entry for each place that has filed and for each overlap. It also has one for each
// of the contents of all that a place asks for, has been pledged, has sent or has been sent, and so
// at least one for each row.
pub data TownSize { id: Int, entries: Size }
pub TownSize is Row

// Returns them in order of id. A subquery for each request would read the whole table each time,
// once Postgres has seen that one request has most of its rows. So these are joins.
pub fn sizes(edit tx: Tx, disaster_id: Int, town_ids: [Int]) -> List<TownSize> {
  requests = requests_in(disaster_id, town_ids)
  tx.all<TownSize>("""
    select town_id as id, sum(entries)::bigint as entries from (
      select town_id, count(*) as entries from {requests} group by town_id
      union all
      select town_id, count(*) from {in_force.overlaps_of(requests)} overlap group by town_id
      union all
      select town_id, count(*) * (select count(*) from {access.contents()} where code = goods.item)
      from (
        select town_id, request_id, item from {in_force.lines_of(requests)} line
        union
        select distinct town_id, request.id, item from {requests}
        join {access.pledges_to_count()} on pledge.request_id = request.id
        union
        select distinct town_id, request.id, item from {requests}
        join {standing_transfers()} on from_request_id = request.id
        union
        select distinct town_id, request.id, item from {requests}
        join {standing_transfers()} on to_request_id = request.id) goods
      group by town_id, goods.item) counts
    group by town_id order by town_id
    """)
}

fn requests_in(disaster_id: Int, town_ids: [Int]) -> sql.Rows<Requests> {
  access.requests().where("disaster_id = {disaster_id} and town_id = any({town_ids})")
}

fn standing_transfers() -> sql.Rows<Transfers> {
  access.transfers_to_count().where("status <> 'cancelled'")
}

// Several towns together are never more work than the largest town that README.md allows for.
const max_entries = 200_000

// Whether these towns can be worked out together. A town can't be split, so one alone is always
// tried.
pub spec fn fit_together(towns: [TownSize]) -> Bool {
  towns.size <= 1 or towns.sum(town => town.entries) <= max_entries
}

// How many of the first towns fit together.
pub fn count_that_fit(towns: [TownSize]) -> Size {
  claim result <= towns.size and fit_together(towns[..result])
  claim result == towns.size or not fit_together(towns[..result + 1])

  var entries = 0
  for at, town in towns {
    entries += town.entries
    if at > 0 and entries > max_entries { return at }
  }

  towns.size
}

// What the database goes through one by one to read a town, with the quickest to count first. Most
// are only returned as sums, so they take time without adding entries.
type Record = request | line | pledge | transfer_out | transfer_in | shipment

data InTown is Row { town_id: Int }

// Has a row for each record of this kind that's at one of these requests.
fn Record.at(self, requests: sql.Rows<Requests>) -> sql.Rows<InTown> {
  (made, sent) = (access.pledges_to_count(), access.transfers_to_count())
  match self {
    :request => "select town_id from {requests}"
    :line => "select town_id from {in_force.lines_of(requests)} line"
    :pledge => "select town_id from {requests} join {made} on request_id = request.id"
    :transfer_out => "select town_id from {requests} join {sent} on from_request_id = request.id"
    :transfer_in => "select town_id from {requests} join {sent} on to_request_id = request.id"
    :shipment => """
      select town_id from {requests}
      join {pledges.shipments_of(made)} shipment on request_id = request.id
      """
  }
}

// Returns the sizes of as many of the first towns as can be read while a caller waits. They have to
// fit together by their entries, and also with each kind of record counted as the entries. Towns
// are dropped after each count, since counting all that ten busy ones have would itself be slow.
pub fn first_that_fit(edit tx: Tx, disaster_id: Int, town_ids: [Int]) -> List<TownSize> {
  claim if succeeds { fit_together(result) }

  var kept = copy town_ids
  for record in Record.all {
    if kept.size <= 1 { break }
    counts = tx.all<TownSize>("""
      select town_id as id, count(*) as entries
      from {record.at(requests_in(disaster_id, kept))} record group by town_id order by town_id
      """)
    first_left_out = counts.get(count_that_fit(counts)) else continue
    kept.retain(id => id < first_left_out.id)
  }

  towns = sizes(edit tx, disaster_id, kept)
  towns[..count_that_fit(towns)]
}

// Returns their parts of the advisory, in order of id.
pub fn reports(
  edit tx: Tx,
  disaster_id: Int,
  towns: [TownSize],
  known: Catalog,
  now: Moment,
) -> List<TownReport> {
  proved require fit_together(towns)

  filed = load(edit tx, disaster_id, towns.map(town => town.id), now)
  filed.map(town => reconcile.report(town, known))
}

// The report on the whole town that this request is counted in.
pub fn report_around(edit tx: Tx, request: Request, known: Catalog, now: Moment) -> TownReport {
  [town] = load(edit tx, request.disaster_id, [request.town_id], now)
    else panic("a request is in one town")
  reconcile.report(town, known)
}

// Whether this request's place holds these goods.
pub fn can_give_up(edit tx: Tx, request_id: Id<Requests>, goods: Line, known: Catalog) -> Bool {
  alone = load_alone(edit tx, request_id)
  (alone.own else alone.villages[0]).can_give_up(goods, known)
}

// The most of an item or a pack that may be transferred to this request. What a village can receive
// doesn't depend on the rest of its town, so that isn't read.
pub fn most_to_receive(edit tx: Tx, request: Request, item: Str, known: Catalog) -> Int {
  report = if request.place_id == request.town_id {
    report_around(edit tx, request, known, database.now(edit tx))
  } else {
    reconcile.report(load_alone(edit tx, request.id), known)
  }

  report.most_by(:transfer, request.place_id, known.contents[item])
}

data Heading is Row {
  id: Int,
  revision: Int,
  place_id: Int,
  name: Text,
  town_id: Int,
  town_name: Text,
}

data Lot is Row { request_id: Int, item: Text, progress: Progress }

// Nothing limits how many pledges a request has had, so the database adds up those that count
// alike. They're for the same goods, and all or none of them have lapsed or been withdrawn. The
// pledges and their shipments are added up apart, since that's faster than a sum for each pledge.
fn in_lots(made: sql.Rows<Pledges>, now: Moment) -> sql.Rows<Lot> {
  """
    select request_id, item, is_withdrawn, min(lapses_at) as lapses_at,
      sum(quantity)::bigint as quantity, sum(shipped)::bigint as shipped,
      sum(in_transit)::bigint as in_transit, sum(delivered)::bigint as delivered
    from (
      select request_id, item, is_withdrawn, min(lapses_at) as lapses_at, sum(quantity) as quantity,
        0 as shipped, 0 as in_transit, 0 as delivered
      from {made} group by request_id, item, is_withdrawn, lapses_at > {now}
      union all
      select request_id, item, is_withdrawn, min(lapses_at), 0, sum(quantity),
        coalesce(sum(quantity) filter (where delivered is null), 0), coalesce(sum(delivered), 0)
      from {pledges.shipments_of(made)} shipment
      group by request_id, item, is_withdrawn, lapses_at > {now}) parts
    group by request_id, item, is_withdrawn, lapses_at > {now}
    """
}

data MovedRow is Row { request_id: Int, moved: Moved }

// Adds up what each of these requests has sent, and apart from that, what it has been sent.
fn transfer_ends(requests: sql.Rows<Requests>) -> sql.Rows<MovedRow> {
  """
    select request.id as request_id, item, sum(quantity) as sent, 0 as arriving, 0 as arrived
    from {requests} join {standing_transfers()} on from_request_id = request.id
    group by request.id, item
    union all
    select request.id, item, 0, coalesce(sum(quantity) filter (where delivered is null), 0),
      coalesce(sum(delivered), 0)
    from {requests} join {standing_transfers()} on to_request_id = request.id
    group by request.id, item
    """
}

// Returns the towns in order of id, without any where nothing has been requested.
fn load(edit tx: Tx, disaster_id: Int, town_ids: [Int], now: Moment) -> List<TownFilings> {
  requests = requests_in(disaster_id, town_ids)
  var declared = Map<Int, List<Overlap>>()
  for each in tx.all<OverlapRow>("select * from {in_force.overlaps_of(requests)} overlap") {
    declared.get_or_insert(each.request_id, []).push(each.overlap)
  }

  var towns = load_without_overlaps(edit tx, requests, now)
  for edit town in towns {
    town.overlaps = declared.swap_remove(town.own?.request_id else continue) else []
  }

  towns
}

// The request's town, as if nothing else had been filed there.
fn load_alone(edit tx: Tx, request_id: Id<Requests>) -> TownFilings {
  // Given a plain `id =`, Postgres may fetch the lines by that alone, and so those of every
  // revision.
  requests = access.requests().where("id = any({[request_id]})")
  [town] = load_without_overlaps(edit tx, requests, database.now(edit tx))
    else panic("a request is in one town")
  town
}

fn load_without_overlaps(
  edit tx: Tx,
  requests: sql.Rows<Requests>,
  now: Moment,
) -> List<TownFilings> {
  headings = tx.all<Heading>("""
    select request.id, revision, place_id, own.name, request.town_id, town.name as town_name
    from {requests}
    join (select id, name from {access.places()}) own on own.id = request.place_id
    join (select id, name from {access.places()}) town on town.id = request.town_id
    order by request.town_id, place_id
    """)

  var lines = Map<Int, List<Line>>()
  for each in tx.all<LineRow>("select * from {in_force.lines_of(requests)} line") {
    lines.get_or_insert(each.request_id, []).push(each.line)
  }

  made = access.pledges_to_count().where("request_id = any({headings.map(heading => heading.id)})")
  var promised = Map<Int, List<Promised>>()
  for lot in tx.all<Lot>("select * from {in_lots(made, now)} lot") {
    supply = lot.progress.supply(now)
    promised.get_or_insert(lot.request_id, []).push(Promised { item: lot.item, supply })
  }

  var moved = Map<Int, List<Moved>>()
  for each in tx.all<MovedRow>("""
    select request_id, item, sum(sent)::bigint as sent, sum(arriving)::bigint as arriving,
      sum(arrived)::bigint as arrived
    from {transfer_ends(requests)} ends group by request_id, item
    """) {
    moved.get_or_insert(each.request_id, []).push(each.moved)
  }

  var towns = Map<Int, TownFilings>()
  for heading in headings {
    Heading { id, revision, place_id, name, town_id, town_name } = heading
    filing = Filing {
      request_id: id,
      revision,
      place_id,
      name,
      lines: lines.swap_remove(id) else [],
      promised: promised.swap_remove(id) else [],
      moved: moved.swap_remove(id) else [],
    }

    edit town = towns.get_or_insert(town_id, TownFilings { town_id, name: town_name })
    if place_id == town_id { town.own = filing } else { town.villages.push(filing) }
  }

  towns.values()
}

// When the latest pledge was made to any place in this request's town, if one has been.
pub fn last_pledged_at(edit tx: Tx, request_id: Int) -> Moment? {
  request = row.required(tx.find<Request>(access.requests(), request_id))
  disaster = row.required(tx.find<Disaster>(access.disasters(), request.disaster_id))
  requests = access.requests().where("disaster_id = {disaster.id} and town_id = {request.town_id}")
  lapses_at = try tx.one<Moment>("""
    select lapses_at from {access.pledges_to_count()}
    where request_id in (select request.id from {requests}) order by lapses_at desc limit 1
    """)
  lapses_at - 1h * disaster.pledge_hours
}
