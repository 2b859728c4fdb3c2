// What a pledge, a shipment or a transfer has to know about a place or its town before it's saved.
part of filings

// The report on the whole town that this request is counted in.
pub fn report_around(edit tx: Tx, request: Request, known: Catalog, now: Moment) -> TownReport {
  [town] = load(edit tx, request.disaster_id, [request.town_id], now)
    else panic("a request is in one town")
  reconcile.report(town, known)
}

// Whether this request's place holds these goods.
pub fn can_give_up(edit tx: Tx, request_id: Id<Requests>, goods: Line, known: Catalog) -> Bool {
  alone = load_alone(edit tx, request_id)
  (alone.own else alone.villages[0]).can_give_up(goods, known)
}

// The most of an item or a pack that may be transferred to this request. What a village can receive
// doesn't depend on the rest of its town, so that isn't read.
pub fn most_to_receive(edit tx: Tx, request: Request, item: Str, known: Catalog) -> Int {
  report = if request.place_id == request.town_id {
    report_around(edit tx, request, known, database.now(edit tx))
  } else {
    reconcile.report(load_alone(edit tx, request.id), known)
  }

  report.most_by(:transfer, request.place_id, known.contents[item])
}

// When the latest pledge was made to any place in this request's town, if one has been.
pub fn last_pledged_at(edit tx: Tx, request_id: Int) -> Moment? {
  request = row.required(tx.find<Request>(access.requests(), request_id))
  disaster = row.required(tx.find<Disaster>(access.disasters(), request.disaster_id))
  requests = access.requests().where("disaster_id = {disaster.id} and town_id = {request.town_id}")
  lapses_at = try tx.one<Moment>("""
    select lapses_at from {access.pledges_to_count()}
    where request_id in (select request.id from {requests}) order by lapses_at desc limit 1
    """)
  lapses_at - 1h * disaster.pledge_hours
}
