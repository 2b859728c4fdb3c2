import tasks
import server/db
import server/scenarios { TestClient, kill, move_clock, start }
import server/test_db
import ./helpers {
  Figures, Palo, agency, includes, make_place, make_user, need_at, send_delivery, send_pledge,
  send_request, send_revision, send_shipment, set_up_palo, total_of, with_baras, with_server,
}

with scenarios

data Pledged { palo: Palo, donor: TestClient, request_id: Int, pledge_id: Int }

// Baras asks for 400 liters of water, and a donor pledges 15 family packs, which hold 300.
fn set_up_pledge() -> Pledged {
  (palo, donor) = (set_up_palo(), make_user("di", "donor"))
  request_id = send_request(agency(), palo.baras, [("water", 400)]).int_at("id")
  pledge_id = send_pledge(donor, request_id, "water", 15, item: "family_pack").int_at("id")
  Pledged { palo, donor, request_id, pledge_id }
}

test "only the unshipped part of a pledge lapses" {
  with_server(() => {
    Pledged { donor, pledge_id, .. } = set_up_pledge()
    expect send_shipment(donor, pledge_id, 4).status() == 201
    expect send_shipment(donor, pledge_id, 1).status() == 201
    expect total_of("water") is Figures { unmet: 400, in_transit: 100, pledged: 200, open: 100, .. }

    move_clock(72h)
    expect total_of("water") is Figures { unmet: 400, in_transit: 100, pledged: 0, open: 300, .. }
    expect send_shipment(donor, pledge_id, 1).text_at("code") == "pledge_closed"
    expect donor.get("/pledges/{pledge_id}").int_at("released") == 10
  })
}

test "a withdrawal keeps what was shipped, and ends the shipping" {
  with_server(() => {
    Pledged { donor, pledge_id, .. } = set_up_pledge()
    _ = send_shipment(donor, pledge_id, 5)
    _ = donor.post("/pledges/{pledge_id}/withdrawal", "")
    expect send_shipment(donor, pledge_id, 1).text_at("code") == "pledge_closed"
    expect total_of("water") is Figures { in_transit: 100, pledged: 0, open: 300, .. }
  })
}

test "a withdrawn pledge accounts for each of its units, and only those that were sent still count" {
  with_baras([], () => {
    donor = make_user("di", "donor")
    id = send_pledge(donor, helpers.baras, "water", 100).int_at("id")
    expect send_delivery(agency(), send_shipment(donor, id, 60).int_at("id"), 45).status() == 200
    expect send_shipment(donor, id, 10).status() == 201

    shown = donor.post("/pledges/{id}/withdrawal", "")
    expect shown.text_at("status") == "withdrawn"
    expect ["delivered", "in_transit", "pledged", "lost", "released"].map(
      name => shown.int_at(name)
    ) == [45, 10, 0, 15, 30]
    expect need_at(helpers.baras, "water")
      is Figures { delivered: 45, in_transit: 10, open: 345, can_pledge: 345, can_receive: 345, .. }
  })
}

test "no more is shipped than was pledged, even by two calls at once" {
  with_server(() => {
    Pledged { donor, pledge_id, .. } = set_up_pledge()
    expect send_shipment(donor, pledge_id, 16).text_at("code") == "more_than_pledged"
    statuses = simulate(only: [], () => {
      tasks.map_index(2, _ => send_shipment(donor, pledge_id, 10).status())
    })

    expect statuses.sorted() == [201, 409]
    expect send_shipment(donor, pledge_id, 5).status() == 201
    expect donor.get("/pledges/{pledge_id}").text_at("status") == "shipped"
  })
}

// In a small table, any two pledges share a page of the index, so their transactions conflict by
// luck. A pledge that's about to lapse usually has days of others after it.
fn add_pledges_elsewhere() {
  id = send_request(agency(), make_place("Tanauan"), [("tarp", 1000)]).int_at("id")
  with db.Pool = db.new_pool(), db.Db = test_db.of_scene() {
    _ = db.execute("""
      insert into pledge (request_id, donor_id, line, item, quantity, lapses_at)
      select {id}, 2, 'tarp', 'tarp', 1, now() + {72h} from generate_series(1, 1000)
      """)
  }
}

// Keeps any shipment from being saved for this long.
fn hold_up_shipments(time: Duration) {
  with db.Pool = db.new_pool(), db.Db = test_db.of_scene() {
    db.transaction_no_retry(tx => {
      tx.execute("lock table shipment in share mode")
      _ = tx.one<Int>("select 1")  // The lock is only sent with a read.
      _ = tasks.sleep(time)
    })
  }
}

test "a pledge that lapses while it's being shipped doesn't share its need with a new one" {
  is_to_town = each(false, true)
  with_server(() => {
    Pledged { palo, donor, request_id, pledge_id } = set_up_pledge()
    other = make_user("ed", "donor")
    add_pledges_elsewhere()
    town_request = send_request(
      agency(),
      palo.town,
      [("water", 400)],
      [includes(palo.baras, "water", 400)],
    ).int_at("id")
    move_clock(72h - 1m)
    expect send_shipment(donor, pledge_id, 5).status() == 201

    // The shipment begins before the pledge lapses, and can't be saved until the next is made.
    statuses = tasks.map_index(3, i => {
      _ = tasks.sleep(500ms * i)
      match i {
        0 => {
          hold_up_shipments(2s)
          none
        }
        1 => some(send_shipment(donor, pledge_id, 10).status())
        else => {
          move_clock(1m)
          some(
            send_pledge(other, if is_to_town { town_request } else { request_id }, "water", 300)
              .status()
          )
        }
      }
    })

    expect statuses == [none, 409, 201]
    expect donor.get("/pledges/{pledge_id}").int_at("released") == 10
  })
}

test "only its donor ships a pledge, and only its own people see the shipment" {
  with_server(() => {
    Pledged { palo, donor, request_id, pledge_id } = set_up_pledge()
    (other, receiver) = (make_user("ed", "donor"), make_user("rey", "receiver", palo.baras))
    expect send_shipment(other, pledge_id, 1).status() == 404
    expect send_shipment(receiver, pledge_id, 1).status() == 403
    expect send_shipment(donor, pledge_id, 1).text_at("item") == "family_pack"

    expect receiver.get("/shipments?request_id={request_id}").int_at("items.size") == 1
    expect donor.get("/shipments?pledge_id=99").int_at("items.size") == 0
    expect other.get("/shipments").int_at("items.size") == 0
    expect make_user("bo", "receiver", palo.cogon).get("/shipments").int_at("items.size") == 0
  })
}

test "only what's confirmed is delivered, once, and a shortfall is open again" {
  with_server(() => {
    Pledged { palo, donor, pledge_id, .. } = set_up_pledge()
    receiver = make_user("rey", "receiver", palo.baras)
    id = send_shipment(donor, pledge_id, 10).int_at("id")
    move_clock(100h)
    expect receiver.get("/shipments?is_confirmed=false").int_at("items.0.id") == id

    expect send_delivery(receiver, id, 11).status() == 400
    expect send_delivery(receiver, id, 8).int_at("delivered") == 8
    expect send_delivery(receiver, id, 8).status() == 200
    expect send_delivery(receiver, id, 9).text_at("code") == "already_confirmed"
    expect receiver.get("/shipments?is_confirmed=false").int_at("items.size") == 0
    expect total_of("water") is Figures { delivered: 160, unmet: 240, in_transit: 0, open: 240, .. }
    expect total_of("rice") is Figures { need: 0, received: 48, surplus: 48, .. }
    expect donor.get("/pledges/{pledge_id}").int_at("lost") == 2

    expect send_delivery(agency(), id, 9).int_at("confirmed_by") == 1
    expect total_of("water").delivered == 180
  })
}

test "equal shipments each count, and each is signed by whoever confirmed it" {
  with_server(() => {
    Pledged { palo, donor, pledge_id, .. } = set_up_pledge()
    receiver = make_user("rey", "receiver", palo.baras)
    ids = List.filled_by(4, _ => send_shipment(donor, pledge_id, 3).int_at("id"))
    for id in ids[..2] {
      expect send_delivery(receiver, id, 3).int_at("confirmed_by") == 3
    }

    expect total_of("water") is Figures { delivered: 120, in_transit: 120, pledged: 60, .. }
  })
}

test "only that place's receiver or the agency confirms a delivery" {
  with_server(() => {
    Pledged { palo, donor, pledge_id, .. } = set_up_pledge()
    id = send_shipment(donor, pledge_id, 10).int_at("id")
    expect send_delivery(donor, id, 10).status() == 403
    expect send_delivery(make_user("ann", "officer", palo.baras), id, 10).status() == 403
    expect send_delivery(make_user("bo", "receiver", palo.cogon), id, 10).status() == 404
    expect send_delivery(make_user("cy", "receiver", palo.town), id, 10).status() == 404
    expect total_of("water").delivered == 0
  })
}

test "when two receivers confirm at once, one count stands" {
  with_server(() => {
    Pledged { palo, donor, pledge_id, .. } = set_up_pledge()
    receivers = ["rey", "ria"].map(name => make_user(name, "receiver", palo.baras))
    id = send_shipment(donor, pledge_id, 10).int_at("id")
    statuses = simulate(only: [], () => {
      tasks.map_index(2, i => send_delivery(receivers[i], id, 9 + i).status())
    })

    expect statuses.sorted() == [200, 409]
    expect total_of("water").delivered == if statuses[0] == 200 { 180 } else { 200 }
  })
}

test "a revised request keeps its deliveries, even across a dropped line and a restart" {
  with_server(() => {
    Pledged { palo, donor, request_id, pledge_id } = set_up_pledge()
    _ = send_delivery(agency(), send_shipment(donor, pledge_id, 15).int_at("id"), 15)

    _ = send_revision(agency(), request_id, 1, [("water", 1000)])
    expect need_at(palo.baras, "water") is Figures { need: 1000, delivered: 300, unmet: 700, .. }
    _ = send_revision(agency(), request_id, 2, [("tarp", 5)])
    expect need_at(palo.baras, "water") is Figures { need: 0, received: 300, surplus: 300, .. }

    kill()
    start([])
    _ = send_revision(agency(), request_id, 3, [("family_pack", 20)])
    expect need_at(palo.baras, "water") is Figures { need: 400, delivered: 300, unmet: 100, .. }
    expect need_at(palo.baras, "rice") is Figures { need: 120, delivered: 90, unmet: 30, .. }
  })
}

test "the database itself refuses to ship or deliver too much" {
  with_server(() => {
    Pledged { donor, pledge_id, .. } = set_up_pledge()
    _ = send_shipment(donor, pledge_id, 10)
    with db.Pool = db.new_pool(), db.Db = test_db.of_scene() {
      expect db.execute(
        "insert into shipment (pledge_id, quantity) values ({pledge_id}, 6)"
      ) fails _
      expect db.execute("insert into shipment (pledge_id, quantity) values ({pledge_id}, 5)") == 1
      for (delivered, is_allowed) in [(11, false), (10, true)] {
        changed = db.execute("""
          update shipment set delivered = {delivered}, confirmed_by = 1, confirmed_at = now()
          where quantity = 10
          """) catch _ {
          0
        }

        expect (changed == 1) == is_allowed
      }
    }
  })
}
