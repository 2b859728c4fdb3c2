import tasks
import server/scenarios { TestClient, move_clock }
import ./helpers {
  Figures, Palo, agency, make_user, send_pledge, send_request, send_shipment, set_up_palo, total_of,
  with_server,
}

with scenarios

data Pledged { palo: Palo, donor: TestClient, request_id: Int, pledge_id: Int }

// Baras asks for 400 liters of water, and a donor pledges 15 family packs, which hold 300.
fn set_up_pledge() -> Pledged {
  (palo, donor) = (set_up_palo(), make_user("di", "donor"))
  request_id = send_request(agency(), palo.baras, [("water", 400)]).int_at("id")
  pledge_id = send_pledge(donor, request_id, "water", 15, item: "family_pack").int_at("id")
  Pledged { palo, donor, request_id, pledge_id }
}

test "only the unshipped part of a pledge lapses" {
  with_server(() => {
    Pledged { donor, pledge_id, .. } = set_up_pledge()
    expect send_shipment(donor, pledge_id, 4).status() == 201
    expect send_shipment(donor, pledge_id, 1).status() == 201
    expect total_of("water") is Figures { unmet: 400, in_transit: 100, pledged: 200, open: 100, .. }

    move_clock(72h)
    expect total_of("water") is Figures { unmet: 400, in_transit: 100, pledged: 0, open: 300, .. }
    expect send_shipment(donor, pledge_id, 1).text_at("code") == "pledge_closed"
    expect donor.get("/pledges/{pledge_id}").int_at("released") == 10
  })
}

test "a withdrawal keeps what was shipped, and ends the shipping" {
  with_server(() => {
    Pledged { donor, pledge_id, .. } = set_up_pledge()
    _ = send_shipment(donor, pledge_id, 5)
    _ = donor.post("/pledges/{pledge_id}/withdrawal", "")
    expect send_shipment(donor, pledge_id, 1).text_at("code") == "pledge_closed"
    expect total_of("water") is Figures { in_transit: 100, pledged: 0, open: 300, .. }
  })
}

test "no more is shipped than was pledged, even by two calls at once" {
  with_server(() => {
    Pledged { donor, pledge_id, .. } = set_up_pledge()
    expect send_shipment(donor, pledge_id, 16).text_at("code") == "more_than_pledged"
    statuses = simulate(only: [], () => {
      tasks.map_index(2, _ => send_shipment(donor, pledge_id, 10).status())
    })

    expect statuses.sorted() == [201, 409]
    expect send_shipment(donor, pledge_id, 5).status() == 201
    expect donor.get("/pledges/{pledge_id}").text_at("status") == "shipped"
  })
}

test "only its donor ships a pledge, and only its own people see the shipment" {
  with_server(() => {
    Pledged { palo, donor, request_id, pledge_id } = set_up_pledge()
    (other, receiver) = (make_user("ed", "donor"), make_user("rey", "receiver", palo.baras))
    expect send_shipment(other, pledge_id, 1).status() == 404
    expect send_shipment(receiver, pledge_id, 1).status() == 403
    expect send_shipment(donor, pledge_id, 1).text_at("item") == "family_pack"

    expect receiver.get("/shipments?request_id={request_id}").int_at("items.size") == 1
    expect donor.get("/shipments?pledge_id=99").int_at("items.size") == 0
    expect other.get("/shipments").int_at("items.size") == 0
    expect make_user("bo", "receiver", palo.cogon).get("/shipments").int_at("items.size") == 0
  })
}
