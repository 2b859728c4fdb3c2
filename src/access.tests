import json
import server/access_test { Customer }
import server/request_search
import server/scenarios { anonymous }
import server/test_db
import server/two_worlds
import ./helpers {
  account_body, agency, includes, make_disaster, make_items, make_place, make_user, send_arrival,
  send_delivery, send_move, send_pledge, send_request, send_review, send_revision, send_shipment,
  send_transfer, set_up_palo, with_rows, with_server,
}

with scenarios

// The access test tells whose a record is by its id, so no two tables may have the same ones.
const ids_apart: Sql = """
  select setval('account_id_seq', 1000), setval('place_id_seq', 2000), setval('request_id_seq', 3000),
    setval('pledge_id_seq', 4000), setval('shipment_id_seq', 5000), setval('transfer_id_seq', 6000)
  """

fn set_up_disaster() {
  make_items()
  _ = make_disaster("Haiyan")
}

fn with_ids_apart(scene: fn()) {
  with_rows([ids_apart], () => {
    set_up_disaster()
    scene()
  })
}

fn with_disaster(scene: fn()) {
  with_server(() => {
    set_up_disaster()
    scene()
  })
}

// A town with its own people and its own donor, part of the way through a delivery.
fn set_up_town(name: Str) -> Customer {
  town = make_place(name)
  village = make_place("{name} village", town)
  misplaced = make_place("{name} hamlet", make_place("{name} neighbor"))
  expect send_move(agency(), misplaced, town).status() == 200
  (officer, receiver) =
    (make_user(name, "officer", town), make_user("{name} receiver", "receiver", town))
  villager = make_user("{name} villager", "officer", village)
  donor = make_user("{name} donor", "donor")

  overlaps = [includes(village, "water", 20)]
  village_request = send_request(villager, village, [("water", 30)]).int_at("id")
  id = send_request(officer, town, [("family_pack", 5)], overlaps).int_at("id")
  _ = send_revision(officer, id, 1, [("family_pack", 9)], overlaps)
  _ = send_review(officer, id, 2, overlaps)

  pledge_id = send_pledge(donor, id, "family_pack", 4).int_at("id")
  _ = send_delivery(receiver, send_shipment(donor, pledge_id, 1).int_at("id"), 1)
  _ = send_shipment(donor, pledge_id, 1)
  expect send_transfer(officer, id, village_request, 2).status() == 201
  _ = send_arrival(agency(), send_transfer(officer, id, village_request, 5).int_at("id"), 5)
  _ = send_arrival(receiver, send_transfer(villager, village_request, id, 1).int_at("id"), 1)
  expect send_transfer(villager, village_request, id, 1).status() == 201

  Customer {
    people: [officer, villager, donor, receiver],
    staff: [agency()],
    staff_only: [
      "/accounts/*",
      "POST /places",
      "PUT /places/:id/town",
      "POST /items",
      "POST /disasters",
    ],
    never_changes: [
      ([officer, villager, donor, receiver], "select * from place"),
      ([donor, receiver], "select * from request"),
      ([officer], "select * from request where place_id <> {town}"),
      ([villager], "select * from request where place_id <> {village}"),
      ([officer, receiver], "select * from pledge"),
      ([donor], "select * from transfer"),
      ([officer, villager], "select * from transfer where delivered is not null"),
      ([receiver], "select * from transfer where (to_request_id <> {id} or status = 'cancelled')"),
      ([officer], "select * from transfer where from_request_id <> {id}"),
      ([villager], "select * from transfer where from_request_id <> {village_request}"),
      ([officer, donor], "select * from shipment where delivered is not null"),
    ],
  }
}

// Also sends the inputs that the access test can't make up. They'd only thin out the search.
fn set_up_with_examples(name: Str) -> Customer {
  customer = set_up_town(name)
  donor = customer.people[2]
  request_id = donor.get("/pledges").int_at("items.0.request_id")
  expect send_pledge(donor, request_id, "family_pack", 1).status() == 201
  for list in ["/places", "/pledges", "/shipments"] {
    next = donor.get("{list}?limit=1").text_at("next")
    expect donor.get("{list}?limit=1&after={next}").status() == 200
  }

  officer = customer.people[0]
  next_transfer = officer.get("/transfers?limit=1").text_at("next")
  expect officer.get("/transfers?limit=1&after={next_transfer}").status() == 200

  parts = `[{"item":"rice","quantity":1},{"item":"tarp","quantity":2}]`
  for (path, body) in [
    ("/accounts", account_body("{name} clerk", "agency")),
    ("/disasters", json.object().put("name", "{name} storm").put("pledge_hours", 48).finish()),
    (
      "/items",
      `{"name":"Kit","unit":"kit","code":"kit_` + "{request_id}" + `","contents":` + parts + "}",
    ),
  ] {
    expect agency().post(path, body).status() == 201
  }

  customer
}

// This finds each route by itself, so it covers those that are added later.
test "no town or donor changes another's data, or sees their pledges" {
  set_time_limit(10m)
  access_test.run(with_ids_apart, set_up_with_examples, read_rows: test_db.rows, except: [
    // Everyone who is signed in reads the places, the catalog and the requests.
    :shared("GET /places"),
    :shared("GET /items"),
    :shared("GET /disasters/*"),
    :shared("GET /requests/*"),
    :shared_input("POST /pledges", "request_id"),
    :shared_input("POST /requests", "disaster_id"),
    :shared_input("POST /transfers", "to_request_id"),
  ])
}

test "no run of requests gets a 500" (seed: request_search.Seed) {
  set_time_limit(10m)
  request_search.run(with_disaster, seed, set_up_town, requests: 250)
}

// Everyone sees what a pledge counts for, so the two worlds differ only in who made it.
test "nobody outside a pledge's place can tell which donor made it" {
  set_time_limit(5m)
  two_worlds.run(with_server, worlds => {
    palo = set_up_palo()
    (di, ed, flo) = (make_user("di", "donor"), make_user("ed", "donor"), make_user("flo", "donor"))
    (mayor, neighbor) =
      (make_user("ann", "officer", palo.town), make_user("bo", "receiver", palo.cogon))
    id = send_request(agency(), palo.baras, [("water", 400)]).int_at("id")
    own = send_request(mayor, palo.town, [("water", 500)]).int_at("id")
    pledge_id = worlds
      .secretly_either(
        owner: agency(),
        outsiders: [flo, mayor, neighbor, anonymous()],
        () => send_pledge(di, id, "water", 300),
        () => send_pledge(ed, id, "water", 300),
      )
      .int_at("id")
    shipment_id = send_shipment(agency(), pledge_id, 100).int_at("id")

    for outsider in [flo, neighbor, anonymous(), mayor] {
      _ = send_review(outsider, own, 1, [includes(palo.baras, "water", 300)])
      _ = send_transfer(outsider, own, id, 1)
      _ = send_move(outsider, palo.baras, palo.town)
    }

    // Each of these is refused, and the refusal is about that pledge.
    expect send_pledge(flo, id, "water", 101).status() == 409
    expect send_shipment(flo, pledge_id, 1).status() == 404
    expect send_delivery(neighbor, shipment_id, 1).status() == 404
  })
}
