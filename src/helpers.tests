// Steps that the scenes share. A scene runs the real server beside an empty database, on a
// simulated network and clock.
import json { Json }
import sql
import server/db { Schema }
import server/scenarios { Reply, TestClient, anonymous, as_user }
import server/test_db
import ./database
import ./main

const admin_token: Str = "the-admin-token-for-tests"

pub fn with_server(scene: fn()) { with_rows([], scene) }

// Runs these statements on the database before the server starts.
pub fn with_rows(inserts: [Sql], scene: fn()) {
  test_db.run(
    main.main,
    database.Migrations.steps,
    settings: ["ADMIN_TOKEN={admin_token}"],
    inserts: inserts,
    scene,
  )
}

pub fn with_token(name: Str, token: Str) -> TestClient {
  as_user(name).with_header("authorization", "Bearer {token}")
}

pub fn agency() -> TestClient { with_token("agency", admin_token) }

pub fn place_body(name: Str, town_id: Int? = none) -> Text {
  json.object().put("name", name).put("town_id", town_id).finish()
}

pub fn make_place(name: Str, town_id: Int? = none) -> Int {
  agency().post("/places", place_body(name, town_id)).int_at("id")
}

pub fn account_body(name: Str, role: Str, place_id: Int? = none) -> Text {
  json.object().put("name", name).put("role", role).put("place_id", place_id).finish()
}

// Returns a client who is signed in to a new account.
pub fn make_user(name: Str, role: Str, place_id: Int? = none) -> TestClient {
  id = agency().post("/accounts", account_body(name, role, place_id)).int_at("id")
  with_token(name, agency().post("/accounts/{id}/token", "").text_at("token"))
}

pub fn make_disaster(name: Str) -> Int {
  agency().post("/disasters", json.object().put("name", name).finish()).int_at("id")
}

// Lists water, rice, tarps, and a family pack of 20 liters of water and 6 kg of rice.
pub fn make_items() {
  for body in [
    `{"code":"water","name":"Drinking water","unit":"liter"}`,
    `{"code":"rice","name":"Rice","unit":"kg"}`,
    `{"code":"tarp","name":"Tarpaulin","unit":"sheet"}`,
    `{"code":"family_pack","name":"Family pack","unit":"pack","contents":`
      + `[{"item":"water","quantity":20},{"item":"rice","quantity":6}]}`,
  ] {
    expect agency().post("/items", body).status() == 201
  }
}

// The ids of a town and its two villages.
pub data Palo { town: Int, baras: Int, cogon: Int }

// Also makes the items, and the disaster, whose id is 1.
pub fn set_up_palo() -> Palo {
  make_items()
  expect make_disaster("Haiyan") == 1
  town = make_place("Palo")
  Palo { town, baras: make_place("Baras", town), cogon: make_place("Cogon", town) }
}

data SentLine is Json { item: Text, quantity: Int }

fn lines_of(pairs: [(Str, Int)]) -> List<SentLine> {
  pairs.map(((item, quantity)) => SentLine { item, quantity })
}

// A part that's none is left out.
pub data SentOverlap { village_id: Int, item: Text, included: Int? = none, separate: Int? = none }
pub SentOverlap is Json

pub fn includes(village_id: Int, item: Str, included: Int) -> SentOverlap {
  SentOverlap { village_id, item, included, separate: 0 }
}

pub fn keeps_separate(village_id: Int, item: Str, separate: Int) -> SentOverlap {
  SentOverlap { village_id, item, included: 0, separate }
}

pub fn two_zeros(village_id: Int, item: Str) -> SentOverlap {
  SentOverlap { village_id, item, included: 0, separate: 0 }
}

pub fn just_included(village_id: Int, item: Str, included: Int) -> SentOverlap {
  SentOverlap { village_id, item, included }
}

pub fn just_separate(village_id: Int, item: Str, separate: Int) -> SentOverlap {
  SentOverlap { village_id, item, separate }
}

pub fn neither_part(village_id: Int, item: Str) -> SentOverlap { SentOverlap { village_id, item } }

pub fn send_request(
  client: TestClient,
  place_id: Int,
  lines: [(Str, Int)],
  overlaps: [SentOverlap] = [],
  disaster_id: Int = 1,
) -> Reply {
  body = json.object().put("disaster_id", disaster_id).put("place_id", place_id)
  client.post("/requests", body.put("lines", lines_of(lines)).put("overlaps", overlaps).finish())
}

pub fn send_revision(
  client: TestClient,
  id: Int,
  replaces: Int,
  lines: [(Str, Int)],
  overlaps: [SentOverlap] = [],
) -> Reply {
  body = json.object().put("replaces", replaces).put("lines", lines_of(lines))
  client.post("/requests/{id}/revisions", body.put("overlaps", overlaps).finish())
}

// The ids of the places in a scene that makes them in this order. If it files their requests in the
// same order, those have the same ids.
pub const palo = 1
pub const baras = 2
pub const cogon = 3
pub const tanauan = 4

// Palo asks for 1,000 liters of water with these overlaps, and its village Baras for 400. The town
// of Tanauan hasn't filed.
pub fn with_baras(overlaps: [SentOverlap], scene: fn()) {
  with_server(() => {
    expect set_up_palo().baras == baras and make_place("Tanauan") == tanauan
    expect send_request(agency(), palo, [("water", 1000)], overlaps).int_at("id") == palo
    expect send_request(agency(), baras, [("water", 400)]).int_at("id") == baras
    scene()
  })
}

// A row of the advisory or of its totals. An item that has no row is all zeros.
pub data Figures {
  item: Text,
  requested: Int = 0,
  overlap: Int = 0,
  need: Int = 0,
  delivered: Int = 0,
  unmet: Int = 0,
  in_transit: Int = 0,
  pledged: Int = 0,
  open: Int = 0,
  received: Int = 0,
  surplus: Int = 0,
  transferred_in: Int = 0,
  transferred_out: Int = 0,
  waiting: Int = 0,
  can_pledge: Int = 0,
  can_receive: Int = 0,
  is_doubtful: Bool = false,
}

pub Figures is Json

pub fn figures_for(rows: [Figures], item: Str) -> Figures {
  rows.first_where(row => row.item == item) else Figures { item }
}

pub data ShownPlace { place_id: Int, needs: List<Figures> }
pub data ShownDoubt { village_id: Int, item: Text, reason: Text, at_stake: Int }

pub data ShownTown {
  town_id: Int,
  totals: List<Figures>,
  places: List<ShownPlace>,
  for_review: List<ShownDoubt>,
}

pub ShownTown is Json

// The JSON of the towns on the advisory's first page, which has every figure but not the time.
pub fn published(disaster_id: Int = 1) -> Text {
  anonymous().get("/disasters/{disaster_id}/advisory").json_at("towns")
}

pub fn shown_towns(disaster_id: Int = 1) -> List<ShownTown> {
  json.decode<List<ShownTown>>(published(disaster_id))
}

// The first town of the first disaster.
pub fn shown_town() -> ShownTown { shown_towns()[0] }

pub fn need_at(place_id: Int, item: Str) -> Figures {
  place = shown_towns().flat_map(town => town.places).first_where(each => each.place_id == place_id)
    else panic("it has a request")
  figures_for(place.needs, item)
}

pub fn shown_totals(disaster_id: Int = 1) -> List<Figures> {
  json.decode<List<Figures>>(agency().get("/disasters/{disaster_id}/totals").json_at("totals"))
}

pub fn total_of(item: Str) -> Figures { figures_for(shown_totals(), item) }

// The overlaps in a reply that shows a request.
pub fn overlaps_in(reply: Reply) -> List<SentOverlap> {
  json.decode<List<SentOverlap>>(reply.json_at("overlaps"))
}

data Listed is Json { id: Int }

// The ids on one page of a list.
pub fn ids_in(page: Reply) -> List<Int> {
  json.decode<List<Listed>>(page.json_at("items")).map(each => each.id)
}

pub fn send_review(client: TestClient, id: Int, replaces: Int, overlaps: [SentOverlap]) -> Reply {
  body = json.object().put("replaces", replaces).put("overlaps", overlaps)
  client.post("/requests/{id}/reviews", body.finish())
}

pub fn send_pledge(
  client: TestClient,
  request_id: Int,
  line: Str,
  quantity: Int,
  item: Text? = none,
) -> Reply {
  body = json.object().put("request_id", request_id).put("line", line).put("item", item)
  client.post("/pledges", body.put("quantity", quantity).finish())
}

pub fn send_shipment(client: TestClient, pledge_id: Int, quantity: Int) -> Reply {
  client.post("/pledges/{pledge_id}/shipments", json.object().put("quantity", quantity).finish())
}

pub fn send_delivery(client: TestClient, shipment_id: Int, quantity: Int) -> Reply {
  client.put("/shipments/{shipment_id}/delivery", json.object().put("quantity", quantity).finish())
}

// The agency pledges these goods against a line, ships them all and confirms them.
pub fn donate(request_id: Int, line: Str, quantity: Int, item: Text? = none) {
  pledge_id = send_pledge(agency(), request_id, line, quantity, item).int_at("id")
  shipment_id = send_shipment(agency(), pledge_id, quantity).int_at("id")
  expect send_delivery(agency(), shipment_id, quantity).status() == 200
}

pub fn send_transfer(
  client: TestClient,
  from: Int,
  to: Int,
  quantity: Int,
  item: Str = "water",
) -> Reply {
  body = json.object().put("from_request_id", from).put("to_request_id", to).put("item", item)
  client.post("/transfers", body.put("quantity", quantity).finish())
}

pub fn send_arrival(client: TestClient, transfer_id: Int, quantity: Int) -> Reply {
  client.put("/transfers/{transfer_id}/delivery", json.object().put("quantity", quantity).finish())
}

pub fn send_cancellation(client: TestClient, transfer_id: Int) -> Reply {
  client.post("/transfers/{transfer_id}/cancellation", "")
}

pub fn send_move(client: TestClient, place_id: Int, town_id: Int) -> Reply {
  client.put("/places/{place_id}/town", json.object().put("town_id", town_id).finish())
}
