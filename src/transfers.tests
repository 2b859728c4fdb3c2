import tasks
import server/scenarios { TestClient, anonymous, move_clock }
import ./helpers {
  Figures, Palo, agency, baras, cogon, donate, ids_in, includes, make_disaster, make_place,
  make_user, need_at, palo, published, send_arrival, send_cancellation, send_delivery, send_move,
  send_pledge, send_request, send_revision, send_shipment, send_transfer, set_up_palo, tanauan,
  total_of, with_baras, with_server,
}

with scenarios

// Palo's request is revised, and still includes both villages in full.
fn revise_palo(lines: [(Str, Int)]) {
  overlaps = [includes(baras, "water", 400), includes(cogon, "water", 300)]
  expect send_revision(agency(), palo, 1, lines, overlaps).status() == 201
}

fn tanauan_asks(quantity: Int) {
  expect send_request(agency(), tanauan, [("water", quantity)]).int_at("id") == tanauan
}

// Baras asks for 400 liters, and Cogon for 300. Palo asks for 1,000, includes both, and has had
// them from a donor. The scene is given Palo's officer.
fn with_water_at_palo(scene: fn(TestClient)) {
  with_server(() => {
    expect set_up_palo() == Palo { town: palo, baras, cogon } and make_place("Tanauan") == tanauan
    overlaps = [includes(baras, "water", 400), includes(cogon, "water", 300)]
    _ = send_request(agency(), palo, [("water", 1000)], overlaps)
    _ = send_request(agency(), baras, [("water", 400)])
    _ = send_request(agency(), cogon, [("water", 300)])
    donate(palo, "water", 1000)
    scene(make_user("ann", "officer", palo))
  })
}

fn water_at(place_id: Int) -> Figures { need_at(place_id, "water") }

fn check_baras_is_served() {
  expect water_at(baras) is Figures { received: 0, transferred_in: 400, waiting: 0, .. }
  expect total_of("water")
    is Figures { need: 1000, received: 1000, delivered: 1000, waiting: 300, .. }
}

test "goods leave a town at once, and its village waits while they're on the road" {
  with_water_at_palo(mayor => {
    expect water_at(baras) is Figures { waiting: 400, can_receive: 400, .. }
    expect water_at(cogon) is Figures { waiting: 300, can_receive: 300, .. }
    expect total_of("water") is Figures { unmet: 0, waiting: 700, .. }

    sent = send_transfer(mayor, palo, baras, 400)
    expect sent.status() == 201
    expect sent.body
      == `{"id":1,"from_request_id":1,"to_request_id":2,"item":"water",`
        + `"quantity":400,"status":"in_transit"}`
    expect mayor.get("/transfers/1").body == sent.body
    expect water_at(palo) is Figures {
      received: 1000,
      transferred_out: 400,
      delivered: 600,
      in_transit: 400,
      open: 0,
      ..,
    }

    expect water_at(baras).waiting == 400
    expect send_transfer(mayor, palo, baras, 1).text_at("code") == "more_than_needed"

    confirmed = send_arrival(make_user("rey", "receiver", baras), 1, 400)
    expect confirmed.text_at("status") == "confirmed" and confirmed.int_at("delivered") == 400
    check_baras_is_served()
  })
}

test "goods go to another town ahead of its pledges, and may reopen the sender's need" {
  with_water_at_palo(mayor => {
    tanauan_asks(500)
    _ = send_pledge(agency(), tanauan, "water", 100)
    revise_palo([("water", 800)])
    expect water_at(palo).surplus == 200
    expect water_at(tanauan) is Figures { can_receive: 500, can_pledge: 400, .. }

    expect send_transfer(mayor, palo, tanauan, 200).status() == 201
    expect water_at(palo) is Figures { delivered: 800, surplus: 0, .. }
    expect water_at(tanauan) is Figures { in_transit: 200, pledged: 100, open: 200, .. }
    expect send_pledge(agency(), tanauan, "water", 201).status() == 409

    expect send_transfer(mayor, palo, tanauan, 301).text_at("code") == "more_than_needed"
    expect send_transfer(mayor, palo, tanauan, 300).status() == 201
    expect water_at(palo).open == 300
    expect water_at(tanauan) is Figures { in_transit: 500, pledged: 0, .. }
  })
}

test "a transfer is from the sender's officer, to another request in its disaster" {
  with_water_at_palo(mayor => {
    for other in [
      make_user("di", "donor"),
      make_user("rey", "receiver", palo),
      make_user("bo", "officer", baras),
    ] {
      expect send_transfer(other, palo, baras, 100).status() == 403
    }

    _ = make_disaster("Rai")
    elsewhere = send_request(agency(), baras, [("water", 400)], disaster_id: 2).int_at("id")
    for to in [palo, elsewhere, 99] { expect send_transfer(mayor, palo, to, 100).status() == 400 }
    expect send_transfer(mayor, 99, baras, 100).status() == 400
    expect send_transfer(mayor, palo, baras, 100, "tea").status() == 400
    for quantity in [0, 1_000_000_001] {
      expect send_transfer(mayor, palo, baras, quantity).status() == 400
    }

    expect send_transfer(mayor, palo, baras, 50_000_001, "family_pack").status() == 400
    expect send_transfer(mayor, palo, baras, 50_000_000, "family_pack").status() == 409
    expect total_of("water").transferred_out == 0
  })
}

// This runs many times, and loses a different reply each time.
test "a retry doesn't send twice, even if a reply is lost" {
  with_water_at_palo(mayor => {
    keyed = mayor.with_header("idempotency-key", "k")
    _ = simulate(only: [:lost_reply], () => send_transfer(keyed, palo, baras, 100))
    expect send_transfer(keyed, palo, baras, 100).status() == 201
    expect total_of("water").transferred_out == 100
  })
}

test "transfers that are sent at once don't take the same goods, or fill the same need" {
  (asked, refusal) = each((5000, "more_than_held"), (600, "more_than_needed"))
  with_water_at_palo(mayor => {
    tanauan_asks(asked)
    replies = simulate(only: [], () => {
      tasks.map_index(2, _ => send_transfer(mayor, palo, tanauan, min(asked, 1000) / 2 + 1))
    })

    expect replies.map(reply => reply.status()).sorted() == [201, 409]
    expect replies.any(reply => reply.contains(refusal))
  })
}

test "a donor's delivery can't be corrected to less than has been sent on" {
  with_water_at_palo(mayor => {
    _ = send_transfer(mayor, palo, baras, 400)
    _ = send_transfer(mayor, palo, cogon, 300)
    refused = send_delivery(agency(), 1, 699)
    expect refused.status() == 409 and refused.text_at("code") == "already_sent_on"
    expect send_delivery(agency(), 1, 700).status() == 200
    expect water_at(palo) is Figures { delivered: 0, in_transit: 700, open: 300, .. }
  })
}

test "a correction of packs needs each of their contents to be there still" {
  with_water_at_palo(mayor => {
    revise_palo([("water", 1000), ("family_pack", 10)])
    donate(palo, "family_pack", 10)
    _ = send_revision(agency(), baras, 1, [("rice", 100)])
    expect send_transfer(mayor, palo, baras, 49, "rice").status() == 201
    expect send_delivery(agency(), 2, 8).text_at("code") == "already_sent_on"
    expect send_delivery(agency(), 2, 9).status() == 200
  })
}

test "a transfer and a correction that come at once don't both take the same goods" {
  with_water_at_palo(mayor => {
    statuses = simulate(only: [], () => {
      tasks.map_index(2, i => {
        if i == 0 { return send_transfer(mayor, palo, baras, 400).status() }
        send_delivery(agency(), 1, 399).status()
      })
    })

    expect statuses == [201, 409] or statuses == [409, 200]
  })
}

test "a transfer is confirmed once, what didn't arrive is lost, and only the agency corrects it" {
  with_water_at_palo(mayor => {
    receiver = make_user("rey", "receiver", baras)
    _ = send_transfer(mayor, palo, baras, 400)
    move_clock(1000h)
    expect send_arrival(receiver, 1, 450).status() == 400
    expect send_arrival(receiver, 1, 350).status() == 200
    expect water_at(palo) is Figures { delivered: 950, open: 50, .. }
    expect water_at(baras) is Figures { waiting: 50, can_receive: 50, can_pledge: 50, .. }

    expect send_arrival(receiver, 1, 350).status() == 200
    expect send_arrival(receiver, 1, 400).text_at("code") == "already_confirmed"
    expect send_arrival(agency(), 1, 400).status() == 200
    check_baras_is_served()
  })
}

test "packs are made up and opened, and a row stays once its goods have gone" {
  with_water_at_palo(mayor => {
    revise_palo([("water", 1000), ("rice", 150)])
    donate(palo, "rice", 150)
    _ = send_revision(agency(), baras, 1, [("water", 390)])
    for (packs, refusal) in [(26, "more_than_held"), (21, "more_than_needed")] {
      refused = send_transfer(mayor, palo, baras, packs, "family_pack")
      expect refused.status() == 409 and refused.text_at("code") == refusal
    }

    expect send_transfer(mayor, palo, baras, 20, "family_pack").status() == 201
    _ = send_arrival(agency(), 1, 20)
    expect water_at(baras).surplus == 10
    expect need_at(baras, "rice") is Figures { requested: 0, transferred_in: 120, surplus: 120, .. }
    expect water_at(palo).open == 10 and need_at(palo, "rice").open == 120

    _ = send_transfer(make_user("bo", "officer", baras), baras, palo, 120, "rice")
    _ = send_arrival(make_user("rey", "receiver", palo), 2, 120)
    expect need_at(baras, "rice") is Figures { transferred_in: 120, surplus: 0, .. }
    expect total_of("rice")
      is Figures { received: 150, delivered: 150, transferred_in: 240, transferred_out: 240, .. }
  })
}

test "goods for a list that was withdrawn arrive as surplus, and can be sent on from another town" {
  with_baras([], () => {
    donor = make_user("di", "donor")
    id = send_pledge(donor, baras, "water", 400).int_at("id")
    expect send_revision(agency(), baras, 1, []).status() == 201
    refused = send_pledge(donor, baras, "water", 1)
    expect refused.status() == 409 and refused.text_at("code") == "no_such_line"

    expect send_delivery(agency(), send_shipment(donor, id, 400).int_at("id"), 400).status() == 200
    expect water_at(baras) is Figures { need: 0, received: 400, surplus: 400, .. }
    expect total_of("water").unmet == 1000

    expect send_move(agency(), baras, tanauan).status() == 200
    transfer_id = send_transfer(agency(), baras, palo, 400).int_at("id")
    expect send_arrival(agency(), transfer_id, 400).status() == 200
    expect total_of("water")
      is Figures { need: 1000, received: 400, delivered: 400, surplus: 0, unmet: 600, .. }
  })
}

test "only the destination's receivers confirm a transfer" {
  with_water_at_palo(mayor => {
    _ = send_transfer(mayor, palo, baras, 100)
    for other in [mayor, make_user("rey", "receiver", palo), make_user("bo", "officer", baras)] {
      expect send_arrival(other, 1, 100).status() == 403
    }

    for outsider in [make_user("cy", "receiver", cogon), make_user("di", "donor")] {
      expect send_arrival(outsider, 1, 100).status() == 404
    }

    expect total_of("water").transferred_in == 0
  })
}

test "a cancelled transfer counts for nothing, and only the agency cancels a confirmed one" {
  with_water_at_palo(mayor => {
    (at_first, receiver) = (published(), make_user("cy", "receiver", cogon))
    _ = send_transfer(mayor, palo, cogon, 300)
    for _ in 0..2 {
      cancelled = send_cancellation(mayor, 1)
      expect cancelled.status() == 200 and cancelled.text_at("status") == "cancelled"
    }

    expect published() == at_first
    expect send_arrival(receiver, 1, 300).status() == 409

    _ = send_transfer(mayor, palo, cogon, 300)
    expect send_arrival(receiver, 2, 300).status() == 200
    expect send_cancellation(mayor, 2).status() == 409
    for client in [agency(), agency(), mayor] {
      expect send_cancellation(client, 2).status() == 200
    }

    expect send_arrival(agency(), 2, 300).text_at("code") == "transfer_cancelled"
    expect published() == at_first
  })
}

test "a transfer can't be cancelled or corrected to less than has been sent on" {
  with_water_at_palo(mayor => {
    _ = send_transfer(mayor, palo, baras, 400)
    _ = send_transfer(mayor, palo, cogon, 300)
    _ = send_delivery(agency(), 1, 700)
    _ = send_arrival(agency(), 1, 400)
    _ = send_revision(agency(), baras, 1, [])
    expect water_at(baras).surplus == 400
    expect send_transfer(make_user("bo", "officer", baras), baras, palo, 300).status() == 201

    for refused in [send_cancellation(agency(), 1), send_arrival(agency(), 1, 299)] {
      expect refused.status() == 409 and refused.text_at("code") == "already_sent_on"
    }

    expect send_arrival(agency(), 1, 300).status() == 200
    expect water_at(palo) is Figures { in_transit: 600, open: 400, .. }
  })
}

test "only the sender's officers cancel a transfer" {
  with_water_at_palo(mayor => {
    _ = send_transfer(mayor, palo, baras, 100)
    for other in [make_user("rey", "receiver", palo), make_user("bo", "officer", baras)] {
      expect send_cancellation(other, 1).status() == 403
    }

    for outsider in [make_user("cy", "officer", cogon), make_user("di", "donor")] {
      expect send_cancellation(outsider, 1).status() == 404
    }

    expect total_of("water").transferred_out == 100
  })
}

test "when a transfer is cancelled and confirmed at once, one of them stands" {
  with_water_at_palo(mayor => {
    receiver = make_user("rey", "receiver", baras)
    _ = send_transfer(mayor, palo, baras, 400)
    statuses = simulate(only: [], () => {
      tasks.map_index(2, i => {
        if i == 0 { return send_cancellation(mayor, 1).status() }
        send_arrival(receiver, 1, 400).status()
      })
    })

    expect statuses.sorted() == [200, 409]
    expect water_at(baras).waiting == if statuses[0] == 200 { 400 } else { 0 }
  })
}

fn listed_for(client: TestClient, query: Str = "") -> List<Int> {
  ids_in(client.get("/transfers?{query}"))
}

test "a transfer is shown to its two places' people and the agency, and to nobody else" {
  with_water_at_palo(mayor => {
    _ = send_transfer(mayor, palo, baras, 100)
    for insider in [
      agency(),
      mayor,
      make_user("rey", "receiver", palo),
      make_user("bo", "officer", baras),
      make_user("ria", "receiver", baras),
    ] {
      expect insider.get("/transfers/1").status() == 200 and listed_for(insider) == [1]
    }

    for outsider in [
      make_user("cy", "officer", cogon),
      make_user("flo", "receiver", cogon),
      make_user("di", "donor"),
    ] {
      expect outsider.get("/transfers/1").status() == 404
      expect listed_for(outsider) == [] and listed_for(outsider, "request_id={palo}") == []
    }

    expect anonymous().get("/transfers").status() == 401
  })
}

test "the list is paged, and goes by either end and by status" {
  with_water_at_palo(mayor => {
    _ = send_arrival(agency(), send_transfer(mayor, palo, baras, 100).int_at("id"), 100)
    _ = send_cancellation(mayor, send_transfer(mayor, palo, cogon, 100).int_at("id"))
    _ = send_transfer(agency(), baras, cogon, 50)
    _ = send_transfer(mayor, palo, baras, 100)

    expect listed_for(agency(), "request_id={baras}") == [1, 3, 4]
    expect listed_for(mayor) == [1, 2, 4] and listed_for(mayor, "request_id={cogon}") == [2]
    expect Status.all.map(status => listed_for(agency(), "status={status}")) == [[3, 4], [1], [2]]
    expect mayor.get("/transfers?status=lost").status() == 400

    villager = make_user("bo", "officer", baras)
    next = villager.get("/transfers?limit=2").text_at("next")
    expect listed_for(villager, "limit=2") == [1, 3] and listed_for(villager, "after={next}") == [4]
  })
}
