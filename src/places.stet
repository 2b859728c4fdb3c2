// The agency lists the towns and the villages of each, and moves a village that's in the wrong one.
import error
import json { Json }
import sql { Row }
import server/db { Page, Tx }
import server/http { Created, SignedIn }
import server/row_ids { Id }
import server/verbs { Verbs }
import ./access { Agency, Bearer, Places }
import ./budget
import ./fields { Name, Paging }
import ./in_force

pub fn add_routes(edit router: http.Router<Bearer>) {
  router.read("GET /places", list_places)

  // These compare a name with those of all of a town's villages.
  router.with(budget.for_a_town, group => {
    group.change("POST /places", add_place)
    group.change("PUT /places/:id/town", move_village)
  })
}

// A place with a `town_id` is a village of that town, and one without is a town.
pub data Place { id: Id<Places>, name: Text, town_id: Int? }
pub Place is Json
pub Place is Row

data Filter is http.Query { town_id: Int? = none }

fn list_places(_: SignedIn<Bearer>, filter: Filter, paging: Paging) -> Page<Place> {
  var rows = access.places()
  if filter.town_id is some(town_id) { rows = rows.where("town_id = {town_id}") }
  db.page<Place>(rows, "id", paging.page())
}

data NewPlace is Json { name: Name, town_id: Int? }

fn add_place(agency: Agency, edit tx: Tx, new: NewPlace) -> Created<Place> {
  if new.town_id is some(town_id) { check_is_town(edit tx, town_id) }
  check_name_is_free(edit tx, new.name, new.town_id)

  Created(
    tx.execute_one<Place>("""
      insert into {access.places_for_agency(agency)} (name, town_id)
      values ({new.name}, {new.town_id})
      on conflict do nothing returning *
      """)
      else fail name_taken()
  )
}

data Move is Json { town_id: Int }

// Whatever else is the village's refers to it or to its requests, and so needs no change.
fn move_village(agency: Agency, edit tx: Tx, id: Int, move: Move) -> Place {
  before = error.found(tx.find<Place>(access.places(), id))
  old_town_id = before.town_id else fail error.bad_request("only a village can be moved")
  check_is_town(edit tx, move.town_id)
  if move.town_id == old_town_id { return before }
  check_name_is_free(edit tx, before.name, move.town_id)
  check_has_no_overlap(edit tx, id, old_town_id)
  check_is_in_no_list(edit tx, id, old_town_id)

  after = Place { ..copy before, town_id: move.town_id }
  tx.save(access.places_for_agency(agency), before, after)
  tx.execute(
    "update {access.requests_for_agency(agency)} set town_id = {move.town_id} where place_id = {id}"
  )
  after
}

// A move files no revision. So a need that the town has included would then be counted in both
// towns, and its request would show an overlap, of any kind, that it couldn't send again.
fn check_has_no_overlap(edit tx: Tx, village_id: Int, town_id: Int) {
  declared = in_force.overlaps_of(access.requests().where("place_id = {town_id}"))
  request_id = tx.one<Int>("""
    select request_id from {declared} overlap
    where village_id = {village_id} order by request_id limit 1
    """)
    else return

  fail error.conflict(
    "its town's request {request_id} has an overlap with it, so revise that without the overlap, and lower its list by what it had included",
    code: "overlap_declared",
  )
}

// A review keeps the town's lines. So a need that has been included since those were sent may still
// be in them, though its overlap was taken back. Each revision since then takes one look-up.
fn check_is_in_no_list(edit tx: Tx, village_id: Int, town_id: Int) {
  request_id = tx.one<Int>("""
    select request.id from {access.requests()}
    cross join lateral (
      select number from {access.revisions()} where request_id = request.id and not is_review
      order by number desc limit 1) sent
    cross join generate_series(sent.number, request.revision) since (number)
    cross join lateral (
      select from {access.overlaps()}
      where request_id = request.id and overlap.revision = since.number
        and village_id = {village_id} and included > 0
      limit 1) found
    where place_id = {town_id} order by request.id limit 1
    """)
    else return

  fail error.conflict(
    "its town's request {request_id} had included some of its need, so revise that, and lower its list by what it had included",
    code: "revision_needed",
  )
}

fn check_is_town(edit tx: Tx, town_id: Int) {
  town = tx.find<Place>(access.places().where("town_id is null"), town_id)
  _ = error.check_field("town_id", town, "isn't a town")
}

// Looks among this town's villages, or else among the towns. The unique index has its own idea of
// case, and may take two names for one where `has_name` doesn't.
fn check_name_is_free(edit tx: Tx, name: Str, town_id: Int?) {
  others = access.places().where("coalesce(town_id, 0) = {town_id else 0}")
  in_index = tx.one<Int>("select id from {others} where lower(name) = lower({name})")
  if in_index is not none or fields.has_name(tx.all<Text>("select name from {others}"), name) {
    fail name_taken()
  }
}

fn name_taken() -> error.Error {
  error.conflict("that place is already listed", code: "name_taken")
}
