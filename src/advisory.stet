// What is still needed, and where. It's worked out afresh for each call, from one snapshot.
import error
import json { Json }
import sql { Row }
import server/db { Tx }
import server/http { Anyone, SignedIn }
import server/owned
import server/verbs { Verbs }
import ./access { Bearer }
import ./budget
import ./database
import ./disasters { Disaster }
import ./filings
import ./items
import ./reconcile { Total, TownReport }
import ./sums { Sums }

pub fn add_routes(edit router: http.Router<Bearer>) {
  // These are the longest jobs, and when the server is busy they give way to the officers' writes.
  router.with(http.Options { ..budget.for_a_town, priority: :low }, group => {
    group.query("GET /disasters/:id/advisory", show_advisory)

    // Nothing limits how many towns there are. With a time limit of its own, which is the longest
    // that a transaction may last, the limit on CPU time is for each batch and not for them all.
    group.with(http.Options { time_limit: 30m }, long => {
      long.query("GET /disasters/:id/totals", show_totals)
    })
  })
}

// A page ends sooner if its towns are large or busy.
const towns_per_page = 10

data TownId is Row { id: Int }

fn towns_in(disaster_id: Int) -> sql.Rows<TownId> {
  "select distinct town_id as id from {access.requests()} where disaster_id = {disaster_id}"
}

data Filter is http.Query { town_id: Int? = none }
data Advisory is Json { disaster: Disaster, as_of: Moment, towns: List<TownReport>, next: Text? }

fn show_advisory(
  _: Anyone,
  edit tx: Tx,
  id: Int,
  filter: Filter,
  paging: owned.Wanted<towns_per_page>,
) -> Advisory {
  disaster = error.found(tx.find<Disaster>(access.disasters(), id))
  var wanted = towns_in(id)
  if filter.town_id is some(town_id) { wanted = wanted.where("id = {town_id}") }
  known = items.load_catalog(edit tx)
  page = tx.page<TownId>(wanted, "id", paging.page())
  sizes = filings.first_that_fit(edit tx, id, page.items.map(town => town.id))
  limit = sizes.size

  as_of = database.now(edit tx)
  towns = filings.reports(edit tx, id, sizes, known, as_of)
  next = if limit == page.items.size {
    page.next
  } else {
    tx.page<TownId>(wanted, "id", db.PageRequest { ..paging.page(), limit }).next
  }

  Advisory { disaster, as_of, towns, next }
}

data Totals is Json { disaster: Disaster, as_of: Moment, totals: List<Total> }

// This reads the whole disaster, so it isn't open to the public.
fn show_totals(_: SignedIn<Bearer>, edit tx: Tx, id: Int) -> Totals {
  disaster = error.found(tx.find<Disaster>(access.disasters(), id))
  as_of = database.now(edit tx)
  known = items.load_catalog(edit tx)

  towns = filings.sizes(edit tx, id, tx.all<Int>("select id from {towns_in(id)} towns"))
  var so_far = Sums(), left = towns[..]
  while not left.is_empty() {
    count = filings.count_that_fit(left)
    so_far.add(filings.reports(edit tx, id, left[..count], known, as_of))
    left = left[count..]
  }

  Totals { disaster, as_of, totals: so_far.totals(known) }
}
