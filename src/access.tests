import json
import server/access_test { Customer }
import server/request_search
import server/scenarios
import server/test_db
import ./helpers {
  account_body, agency, includes, make_items, make_place, make_user, send_delivery, send_pledge,
  send_request, send_review, send_revision, send_shipment, with_rows,
}

with scenarios

// The test tells whose a record is by its id, so no two tables may have the same ones.
const ids_apart: Sql = """
  select setval('account_id_seq', 1000), setval('place_id_seq', 2000), setval('request_id_seq', 3000),
    setval('pledge_id_seq', 4000), setval('shipment_id_seq', 5000)
  """

fn with_disaster(scene: fn()) {
  with_rows([ids_apart], () => {
    make_items()
    _ = agency().post("/disasters", `{"name":"Haiyan"}`)
    scene()
  })
}

// A town with its own people and its own donor, part of the way through a delivery.
fn set_up_town(name: Str) -> Customer {
  town = make_place(name)
  village = make_place("{name} village", town)
  (officer, receiver) =
    (make_user(name, "officer", town), make_user("{name} receiver", "receiver", town))
  villager = make_user("{name} villager", "officer", village)
  donor = make_user("{name} donor", "donor")

  overlaps = [includes(village, "water", 20)]
  _ = send_request(villager, village, [("water", 30)])
  id = send_request(officer, town, [("family_pack", 5)], overlaps).int_at("id")
  _ = send_revision(officer, id, 1, [("family_pack", 9)], overlaps)
  _ = send_review(officer, id, 2, overlaps)

  pledge_id = send_pledge(donor, id, "family_pack", 4).int_at("id")
  _ = send_delivery(receiver, send_shipment(donor, pledge_id, 1).int_at("id"), 1)
  _ = send_shipment(donor, pledge_id, 1)
  _ = send_pledge(donor, id, "family_pack", 1)
  for list in ["/places", "/pledges", "/shipments"] {
    next = donor.get("{list}?limit=1").text_at("next")
    expect donor.get("{list}?limit=1&after={next}").status() == 200
  }

  _ = agency().post("/accounts", account_body("{name} clerk", "agency"))
  _ = agency()
    .post("/disasters", json.object().put("name", "{name} storm").put("pledge_hours", 48).finish())
  kit = `"unit":"kit","contents":[{"item":"rice","quantity":1},{"item":"tarp","quantity":2}]}`
  _ = agency().post("/items", "\{\"code\":\"kit_{town}\",\"name\":\"Kit\"," + kit)

  Customer {
    people: [officer, villager, donor, receiver],
    staff: [agency()],
    staff_only: ["/accounts/*", "POST /places", "POST /items", "POST /disasters"],
    never_changes: [
      ([donor, receiver], "select * from request"),
      ([officer], "select * from request where place_id <> {town}"),
      ([villager], "select * from request where place_id <> {village}"),
      ([officer, receiver], "select * from pledge"),
      ([officer, donor], "select * from shipment where delivered is not null"),
    ],
  }
}

// This finds each route by itself, so it covers those that are added later.
test "no town or donor changes another's data, or sees their pledges" {
  set_time_limit(10m)
  access_test.run(with_disaster, set_up_town, read_rows: test_db.rows, except: [
    // Everyone who is signed in reads the places, the catalog and the requests.
    :shared("GET /places"),
    :shared("GET /items"),
    :shared("GET /disasters/*"),
    :shared("GET /requests/*"),
    :shared_input("POST /pledges", "request_id"),
    :shared_input("POST /requests", "disaster_id"),
  ])
}

test "no run of requests gets a 500" (seed: request_search.Seed) {
  set_time_limit(10m)
  request_search.run(with_disaster, seed, set_up_town, requests: 250)
}
