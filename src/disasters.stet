// The agency opens a disaster, and each has its own requests and its own advisory.
import error
import json { Json }
import sql { Row }
import server/db { Page, Tx }
import server/http { Anyone, Created }
import server/row_ids { Id }
import server/verbs { Verbs }
import ./access { Agency, Bearer, Disasters }
import ./fields { Name, Paging }

pub fn add_routes(edit router: http.Router<Bearer>) {
  router.read("GET /disasters", list_disasters)
  router.change("POST /disasters", add_disaster)
}

// How long a donor has to ship a pledge. It's at most a year.
pub type PledgeHours = Int where 1 <= it <= 366 * 24

pub data Disaster { id: Id<Disasters>, name: Text, pledge_hours: PledgeHours }
pub Disaster is Json
pub Disaster is Row

fn list_disasters(_: Anyone, paging: Paging) -> Page<Disaster> {
  db.page<Disaster>(access.disasters(), "id", paging.page())
}

data NewDisaster is Json { name: Name, pledge_hours: PledgeHours = 72 }

fn add_disaster(agency: Agency, edit tx: Tx, new: NewDisaster) -> Created<Disaster> {
  listed = tx.all<Text>("select name from {access.disasters()}")
  if fields.has_name(listed, new.name) { fail name_taken() }

  Created(
    tx.execute_one<Disaster>("""
      insert into {access.disasters_for_agency(agency)} (name, pledge_hours)
      values ({new.name}, {new.pledge_hours})
      on conflict do nothing returning *
      """)
      else fail name_taken()
  )
}

fn name_taken() -> error.Error {
  error.conflict("that disaster is already listed", code: "name_taken")
}
