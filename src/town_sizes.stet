// How large towns are, and so how many go on a page of the advisory or in a batch of the totals.
part of filings

// A town has an entry for each place that has filed and for each overlap. It also has one for each
// of the contents of all that a place asks for, has been pledged, has sent or has been sent, and so
// at least one for each row.
pub data TownSize { id: Int, entries: Size }
pub TownSize is Row

// Returns them in order of id. A subquery for each request would read the whole table each time,
// once Postgres has seen that one request has most of its rows. So these are joins.
pub fn sizes(edit tx: Tx, disaster_id: Int, town_ids: [Int]) -> List<TownSize> {
  requests = requests_in(disaster_id, town_ids)
  tx.all<TownSize>("""
    select town_id as id, sum(entries)::bigint as entries from (
      select town_id, count(*) as entries from {requests} group by town_id
      union all
      select town_id, count(*) from {in_force.overlaps_of(requests)} overlap group by town_id
      union all
      select town_id, count(*) * (select count(*) from {access.contents()} where code = goods.item)
      from (
        select town_id, request_id, item from {in_force.lines_of(requests)} line
        union
        select distinct town_id, request.id, item from {requests}
        join {access.pledges_to_count()} on pledge.request_id = request.id
        union
        select distinct town_id, request.id, item from {requests}
        join {standing_transfers()} on from_request_id = request.id
        union
        select distinct town_id, request.id, item from {requests}
        join {standing_transfers()} on to_request_id = request.id) goods
      group by town_id, goods.item) counts
    group by town_id order by town_id
    """)
}

// Several towns together are never more work than the largest town that README.md allows for. That
// goes for their entries, and for each kind of record.
const max_together = 200_000

// Whether towns with these counts of something can be worked out together. A town can't be split,
// so one alone is always tried.
spec fn are_within_limit(counts: [Size]) -> Bool {
  counts.size <= 1 or counts.sum() <= max_together
}

// How many of the first towns stay within the limit, given each one's count of something.
fn count_within_limit(counts: [Size]) -> Size {
  claim result <= counts.size and are_within_limit(counts[..result])
  claim result == counts.size or not are_within_limit(counts[..result + 1])

  var so_far = 0
  for at, count in counts {
    so_far += count
    if at > 0 and so_far > max_together { return at }
  }

  counts.size
}

pub spec fn fit_together(towns: [TownSize]) -> Bool {
  are_within_limit(towns.map(town => town.entries))
}

// How many of the first towns fit together.
pub fn count_that_fit(towns: [TownSize]) -> Size {
  claim result <= towns.size and fit_together(towns[..result])
  claim result == towns.size or not fit_together(towns[..result + 1])

  count_within_limit(towns.map(town => town.entries))
}

// What the database goes through one by one to read a town, with the quickest to count first. Most
// are only returned as sums, so they take time without adding entries.
type Record = request | line | pledge | transfer_out | transfer_in | shipment

data InTown is Row { town_id: Int }

// Has a row for each record of this kind that's at one of these requests.
fn Record.at(self, requests: sql.Rows<Requests>) -> sql.Rows<InTown> {
  (made, sent) = (access.pledges_to_count(), access.transfers_to_count())
  match self {
    :request => "select town_id from {requests}"
    :line => "select town_id from {in_force.lines_of(requests)} line"
    :pledge => "select town_id from {requests} join {made} on request_id = request.id"
    :transfer_out => "select town_id from {requests} join {sent} on from_request_id = request.id"
    :transfer_in => "select town_id from {requests} join {sent} on to_request_id = request.id"
    :shipment => """
      select town_id from {requests}
      join {pledges.shipments_of(made)} shipment on request_id = request.id
      """
  }
}

data RecordCount is Row { town_id: Int, records: Size }

// Returns the sizes of as many of the first towns as can be read while a caller waits. They have to
// be within the limit for each kind of record, and for their entries. Towns are dropped after each
// count, since counting all that ten busy ones have would itself be slow.
pub fn first_that_fit(edit tx: Tx, disaster_id: Int, town_ids: [Int]) -> List<TownSize> {
  claim if succeeds { fit_together(result) }

  var kept = copy town_ids
  for record in Record.all {
    if kept.size <= 1 { break }
    counts = tx.all<RecordCount>("""
      select town_id, count(*) as records
      from {record.at(requests_in(disaster_id, kept))} record group by town_id order by town_id
      """)
    first_left_out = counts.get(count_within_limit(counts.map(town => town.records))) else continue
    kept.retain(id => id < first_left_out.town_id)
  }

  towns = sizes(edit tx, disaster_id, kept)
  towns[..count_that_fit(towns)]
}
