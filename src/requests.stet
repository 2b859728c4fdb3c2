// A place has one request in each disaster, which its officers submit and revise. The request keeps
// its id through every revision, so whatever has been sent for it stays with it.
import error
import json { Json }
import sql { Row }
import server/db { Page, Tx }
import server/http { Created, SignedIn }
import server/row_ids { Id }
import server/verbs { Verbs }
import ./access { Bearer, Requests, User }
import ./catalog { Catalog, Line }
import ./disasters { Disaster }
import ./fields { Paging }
import ./items
import ./lists { NewLine, NewLines }
import ./overlaps { NewOverlap, NewOverlaps, Overlap }
import ./places { Place }

pub fn add_routes(edit router: http.Router<Bearer>) {
  router.read("GET /requests", list_requests)
  router.query("GET /requests/:id", show_request)
  router.query("GET /requests/:id/revisions/:number", show_revision)

  // A review may have 100,000 overlaps, and the longest takes about 125 bytes before it's indented.
  router.with(http.Options { max_body: 20_000_000, cpu: 5s }, group => {
    group.change("POST /requests", submit)
    group.change("POST /requests/:id/revisions", revise)
    group.change("POST /requests/:id/reviews", review)
  })
}

// `town_id` is the town that it's counted with, which for a town's request is the place itself.
// `revision` is the number of the one that's in force.
pub data Request { id: Id<Requests>, disaster_id: Int, place_id: Int, town_id: Int, revision: Int }
pub Request is Json
pub Request is Row

data Filter is http.Query { disaster_id: Int? = none, place_id: Int? = none, town_id: Int? = none }

fn list_requests(_: SignedIn<Bearer>, filter: Filter, paging: Paging) -> Page<Request> {
  var rows = access.requests()
  if filter.disaster_id is some(id) { rows = rows.where("disaster_id = {id}") }
  if filter.place_id is some(id) { rows = rows.where("place_id = {id}") }
  if filter.town_id is some(id) { rows = rows.where("town_id = {id}") }
  db.page<Request>(rows, "id", paging.page())
}

data Signature is Row { author_id: Int, made_at: Moment }

// A request as one of its revisions has it.
data Revision is Json {
  id: Id<Requests>,
  disaster_id: Int,
  place_id: Int,
  revision: Int,
  author_id: Int,
  made_at: Moment,
  lines: List<Line>,
  overlaps: List<Overlap>,
}

Revision is row_ids.Searchable {
  skip lines
  skip overlaps
}

pub fn load_lines(edit tx: Tx, request: Request, number: Int) -> List<Line> {
  tx.all<Line>("""
    select * from {access.lines()}
    where request_id = {request.id} and revision = {number} order by item
    """)
}

fn load_overlaps(edit tx: Tx, request: Request, number: Int) -> List<Overlap> {
  tx.all<Overlap>("""
    select * from {access.overlaps()}
    where request_id = {request.id} and revision = {number} order by village_id, item
    """)
}

fn load_revision(edit tx: Tx, request: Request, number: Int) -> Revision {
  signature = error.found(tx.one<Signature>("""
    select * from {access.revisions()} where request_id = {request.id} and number = {number}
    """))

  Revision {
    id: request.id,
    disaster_id: request.disaster_id,
    place_id: request.place_id,
    revision: number,
    author_id: signature.author_id,
    made_at: signature.made_at,
    lines: load_lines(edit tx, request, number),
    overlaps: load_overlaps(edit tx, request, number),
  }
}

fn show_request(_: SignedIn<Bearer>, edit tx: Tx, id: Int) -> Revision {
  request = error.found(tx.find<Request>(access.requests(), id))
  load_revision(edit tx, request, request.revision)
}

fn show_revision(_: SignedIn<Bearer>, edit tx: Tx, id: Int, number: Int) -> Revision {
  load_revision(edit tx, error.found(tx.find<Request>(access.requests(), id)), number)
}

data NewRequest is Json {
  disaster_id: Int,
  place_id: Int,
  lines: NewLines,
  overlaps: NewOverlaps = [],
}

fn submit(user: User, edit tx: Tx, new: NewRequest) -> Created<Revision> {
  user.check_acts_for(new.place_id, :officer)
  disaster = tx.find<Disaster>(access.disasters(), new.disaster_id)
  _ = error.check_field("disaster_id", disaster, "isn't a disaster")
  found = tx.find<Place>(access.places(), new.place_id)
  place = error.check_field("place_id", found, "isn't a place")

  request = tx.execute_one<Request>("""
    insert into {access.requests_to_write(user)} (disaster_id, place_id, town_id, revision)
    values ({new.disaster_id}, {new.place_id}, {place.town_id else new.place_id}, 1)
    on conflict do nothing returning *
    """)
    else fail error.conflict("that place has a request, so revise it", code: "already_requested")

  Created(check_and_save(edit tx, user, request, new.lines, new.overlaps))
}

data NewRevision is Json { replaces: Int, lines: NewLines, overlaps: NewOverlaps = [] }

fn revise(user: User, edit tx: Tx, id: Int, new: NewRevision) -> Created<Revision> {
  request = begin_revision(edit tx, user, id, new.replaces)
  Created(check_and_save(edit tx, user, request, new.lines, new.overlaps))
}

data Review is Json { replaces: Int, overlaps: NewOverlaps }

// Settles some of a town's overlaps. It's a revision that keeps the lines and the other overlaps.
fn review(user: User, edit tx: Tx, id: Int, new: Review) -> Created<Revision> {
  request = begin_revision(edit tx, user, id, new.replaces)
  known = items.load_catalog(edit tx)
  earlier = load_overlaps(edit tx, request, new.replaces)
  declared = overlaps.reviewed(earlier, new.overlaps, village_ids(edit tx, request), known)
  lines = load_lines(edit tx, request, new.replaces)
  Created(save_revision(edit tx, user, request, lines, declared, known, is_review: true))
}

// Gives the request its next number. The caller says which revision they're replacing, so
// that a list that arrives late can't undo a newer one.
fn begin_revision(edit tx: Tx, user: User, id: Int, replaces: Int) -> Request {
  before = error.found(tx.find<Request>(access.requests(), id))
  user.check_acts_for(before.place_id, :officer)
  if replaces != before.revision {
    fail error.conflict("the request is at revision {before.revision}", code: "stale_revision")
  }

  after = Request { ..before, revision: before.revision + 1 }
  tx.save(access.requests_to_write(user), before, after)
  after
}

fn check_and_save(
  edit tx: Tx,
  user: User,
  request: Request,
  sent_lines: [NewLine],
  sent_overlaps: [NewOverlap],
) -> Revision {
  known = items.load_catalog(edit tx)
  lines = lists.checked_lines(sent_lines, known)
  declared = overlaps.filed(sent_overlaps, village_ids(edit tx, request), known)
  save_revision(edit tx, user, request, lines, declared, known, is_review: false)
}

fn village_ids(edit tx: Tx, request: Request) -> Set<Int> {
  Set.of(tx.all<Int>("select id from {access.places()} where town_id = {request.place_id}"))
}

data LineRow is Row { request_id: Id<Requests>, revision: Int, line: Line }
data OverlapRow is Row { request_id: Id<Requests>, revision: Int, overlap: Overlap }

// Saves the lists of the revision that the request names.
fn save_revision(
  edit tx: Tx,
  user: User,
  request: Request,
  lines: [Line],
  declared: [Overlap],
  known: Catalog,
  is_review: Bool,
) -> Revision {
  overlaps.check_fit(declared, lines, known)

  (request_id, revision) = (request.id, request.revision)
  tx.execute("""
    insert into {access.revisions_to_write(user, request_id)} (number, author_id, is_review)
    values ({revision}, {user.id}, {is_review})
    """)
  _ = tx.insert_all(
    access.lines_to_write(user, request_id),
    lines.map(line => LineRow { request_id, revision, line }),
  )
  _ = tx.insert_all(
    access.overlaps_to_write(user, request_id),
    declared.map(overlap => OverlapRow { request_id, revision, overlap }),
  )
  load_revision(edit tx, request, revision)
}
