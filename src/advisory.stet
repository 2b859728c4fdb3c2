// What is still needed, and where. It's worked out afresh for each call, from one snapshot.
import error
import json { Json }
import sql
import server/db { Tx }
import server/http { Anyone, SignedIn }
import server/owned
import server/verbs { Verbs }
import ./access { Bearer }
import ./database
import ./disasters { Disaster }
import ./filings { TownSize }
import ./items
import ./reconcile { Total, TownReport }
import ./sums { Sums }

pub fn add_routes(edit router: http.Router<Bearer>) {
  // These are the longest jobs, and when the server is busy they give way to the officers' writes.
  router.with(http.Options { cpu: 5s, priority: :low }, group => {
    group.query("GET /disasters/:id/advisory", show_advisory)
    group.query("GET /disasters/:id/totals", show_totals)
  })
}

// A page ends sooner if its towns are large.
const towns_per_page = 10

fn towns_in(disaster_id: Int) -> sql.Rows<TownSize> {
  """
    select town_id as id, count(*) as places from {access.requests()}
    where disaster_id = {disaster_id} group by town_id
    """
}

data Filter is http.Query { town_id: Int? = none }
data Advisory is Json { disaster: Disaster, as_of: Moment, towns: List<TownReport>, next: Text? }

fn show_advisory(
  _: Anyone,
  edit tx: Tx,
  id: Int,
  filter: Filter,
  paging: owned.Wanted<towns_per_page>,
) -> Advisory {
  disaster = error.found(tx.find<Disaster>(access.disasters(), id))
  var wanted = towns_in(id)
  if filter.town_id is some(town_id) { wanted = wanted.where("id = {town_id}") }
  known = items.load_catalog(edit tx)
  page = tx.page<TownSize>(wanted, "id", paging.page())
  limit = filings.count_that_fit(page.items, known)

  as_of = database.now(edit tx)
  towns = filings.reports(edit tx, id, page.items[..limit], known, as_of)
  next = if limit == page.items.size {
    page.next
  } else {
    tx.page<TownSize>(wanted, "id", db.PageRequest { ..paging.page(), limit }).next
  }

  Advisory { disaster, as_of, towns, next }
}

data Totals is Json { disaster: Disaster, as_of: Moment, totals: List<Total> }

// This reads the whole disaster, so it isn't open to the public.
fn show_totals(_: SignedIn<Bearer>, edit tx: Tx, id: Int) -> Totals {
  disaster = error.found(tx.find<Disaster>(access.disasters(), id))
  as_of = database.now(edit tx)
  known = items.load_catalog(edit tx)

  towns = tx.all<TownSize>("select * from {towns_in(id)} towns")
  var so_far = Sums(), left = towns[..]
  while not left.is_empty() {
    count = filings.count_that_fit(left, known)
    so_far.add(filings.reports(edit tx, id, left[..count], known, as_of))
    left = left[count..]
  }

  Totals { disaster, as_of, totals: so_far.totals(known) }
}
