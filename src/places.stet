// The agency lists the towns, and the villages of each.
import error
import json { Json }
import sql { Row }
import server/db { Page, Tx }
import server/http { Created, SignedIn }
import server/row_ids { Id }
import server/verbs { Verbs }
import ./access { Agency, Bearer, Places }
import ./fields { Name, Paging }

pub fn add_routes(edit router: http.Router<Bearer>) {
  router.change("POST /places", add_place)
  router.read("GET /places", list_places)
}

// A place with a `town_id` is a village of that town, and one without is a town.
pub data Place { id: Id<Places>, name: Text, town_id: Int? }
pub Place is Json
pub Place is Row

data Filter is http.Query { town_id: Int? = none }

fn list_places(_: SignedIn<Bearer>, filter: Filter, paging: Paging) -> Page<Place> {
  var rows = access.places()
  if filter.town_id is some(town_id) { rows = rows.where("town_id = {town_id}") }
  db.page<Place>(rows, "id", paging.page())
}

data NewPlace is Json { name: Name, town_id: Int? }

fn add_place(agency: Agency, edit tx: Tx, new: NewPlace) -> Created<Place> {
  if new.town_id is some(town_id) {
    town = tx.find<Place>(access.places().where("town_id is null"), town_id)
    _ = error.check_field("town_id", town, "isn't a town")
  }

  listed = tx.all<Text>(
    "select name from {access.places()} where coalesce(town_id, 0) = {new.town_id else 0}"
  )
  if fields.has_name(listed, new.name) { fail name_taken() }

  Created(
    tx.execute_one<Place>("""
      insert into {access.places_for_agency(agency)} (name, town_id)
      values ({new.name}, {new.town_id})
      on conflict do nothing returning *
      """)
      else fail name_taken()
  )
}

fn name_taken() -> error.Error {
  error.conflict("that place is already listed", code: "name_taken")
}
