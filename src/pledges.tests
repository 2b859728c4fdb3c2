import tasks
import server/scenarios { move_clock }
import ./helpers {
  Figures, agency, includes, make_user, need_at, send_pledge, send_request, send_revision,
  set_up_palo, total_of, with_baras, with_server,
}

with scenarios

test "a donor pledges against a line that's in force, with goods that fit it" {
  with_server(() => {
    palo = set_up_palo()
    di = make_user("di", "donor")
    id = send_request(agency(), palo.baras, [("water", 400), ("tarp", 9)]).int_at("id")
    expect send_pledge(di, id, "water", 100).text_at("item") == "water"
    expect send_pledge(di, id, "water", 5, item: "family_pack").status() == 201
    expect send_pledge(di, id, "tarp", 5, item: "family_pack").status() == 400
    expect send_pledge(di, id, "tarp", 5, item: "gold").status() == 400
    expect send_pledge(di, id, "tarp", 0).status() == 400
    expect send_pledge(di, 99, "tarp", 5).status() == 400
    expect send_pledge(make_user("ann", "officer", palo.baras), id, "tarp", 5).status() == 403

    _ = send_revision(agency(), id, 1, [("water", 400)])
    expect send_pledge(di, id, "tarp", 5).text_at("code") == "no_such_line"
  })
}

test "a pledge lapses after its disaster's time" {
  with_server(() => {
    di = make_user("di", "donor")
    id = send_request(agency(), set_up_palo().baras, [("water", 400)]).int_at("id")
    path = "/pledges/{send_pledge(di, id, "water", 100).int_at("id")}"

    move_clock(72h - 1m)
    expect di.get(path).text_at("status") == "active" and di.get(path).int_at("pledged") == 100
    move_clock(1m)
    expect di.get(path).text_at("status") == "lapsed" and di.get(path).int_at("released") == 100
    expect di.post("{path}/withdrawal", "").text_at("status") == "lapsed"
  })
}

test "a pledge is seen by its donor, its place and the agency, and withdrawn by its donor" {
  with_server(() => {
    palo = set_up_palo()
    (di, ed) = (make_user("di", "donor"), make_user("ed", "donor"))
    (here, there) =
      (make_user("ann", "officer", palo.baras), make_user("bo", "receiver", palo.cogon))
    id = send_request(here, palo.baras, [("water", 400)]).int_at("id")
    path = "/pledges/{send_pledge(di, id, "water", 100).int_at("id")}"

    for (client, count) in [(di, 1), (here, 1), (agency(), 1), (ed, 0), (there, 0)] {
      expect client.get("/pledges?request_id={id}").int_at("items.size") == count
      expect client.get(path).status() == if count == 1 { 200 } else { 404 }
    }

    expect ed.post("{path}/withdrawal", "").status() == 404
    expect here.post("{path}/withdrawal", "").status() == 403
    expect di.post("{path}/withdrawal", "").text_at("status") == "withdrawn"
    expect di.get(path).int_at("released") == 100
  })
}

test "a pledge leaves the need unmet, and opens it again when it lapses or is withdrawn" {
  with_server(() => {
    baras = set_up_palo().baras
    di = make_user("di", "donor")
    id = send_request(agency(), baras, [("water", 400), ("rice", 100)]).int_at("id")
    _ = send_pledge(di, id, "water", 10, item: "family_pack")
    move_clock(24h)
    later = send_pledge(di, id, "water", 50).int_at("id")
    expect need_at(baras, "water")
      is Figures { delivered: 0, unmet: 400, pledged: 250, open: 150, .. }
    expect total_of("rice") is Figures { delivered: 0, unmet: 100, pledged: 60, open: 40, .. }

    move_clock(48h)
    expect need_at(baras, "water") is Figures { unmet: 400, pledged: 50, open: 350, .. }
    expect total_of("rice") is Figures { unmet: 100, pledged: 0, open: 100, .. }

    _ = di.post("/pledges/{later}/withdrawal", "")
    expect total_of("water").open == 400
  })
}

test "no more is pledged than is open, in whole packs, until a pledge lapses" {
  with_server(() => {
    di = make_user("di", "donor")
    id = send_request(agency(), set_up_palo().baras, [("water", 50), ("rice", 900)]).int_at("id")
    expect send_pledge(di, id, "water", 51).text_at("code") == "more_than_open"
    expect send_pledge(di, id, "water", 4, item: "family_pack").status() == 409
    expect send_pledge(di, id, "water", 3, item: "family_pack").status() == 201
    expect send_pledge(di, id, "water", 1).status() == 409

    move_clock(72h)
    expect send_pledge(di, id, "water", 50).status() == 201
  })
}

test "a pledge is within the limit for all of its contents, and not just its line's" {
  with_server(() => {
    id = send_request(agency(), set_up_palo().baras, [("rice", 1_000_000_000)]).int_at("id")
    expect send_pledge(agency(), id, "rice", 50_000_001, item: "family_pack").status() == 400
    expect send_pledge(agency(), id, "rice", 50_000_000, item: "family_pack").status() == 201
  })
}

test "a line of packs takes pledges until all of its contents are covered" {
  with_server(() => {
    di = make_user("di", "donor")
    id = send_request(agency(), set_up_palo().baras, [("family_pack", 10)]).int_at("id")
    expect send_pledge(di, id, "family_pack", 200, item: "water").status() == 201
    expect send_pledge(di, id, "family_pack", 1, item: "water").status() == 409
    expect send_pledge(di, id, "family_pack", 11).status() == 409
    expect send_pledge(di, id, "family_pack", 10).status() == 201
  })
}

test "when donors go for an included need at once, at the town and the village, one gets it" {
  with_server(() => {
    palo = set_up_palo()
    donors = [make_user("di", "donor"), make_user("ed", "donor"), make_user("flo", "donor")]
    ids = [
      send_request(agency(), palo.baras, [("water", 300)]).int_at("id"),
      send_request(agency(), palo.town, [("water", 300)], [includes(palo.baras, "water", 300)])
        .int_at("id"),
    ]
    expect need_at(palo.baras, "water") is Figures { open: 0, can_pledge: 300, .. }

    statuses = simulate(only: [], () => {
      tasks.map_index(3, i => send_pledge(donors[i], ids[i % 2], "water", 300).status())
    })

    expect statuses.sorted() == [201, 409, 409]
    expect total_of("water") is Figures { need: 300, pledged: 300, open: 0, .. }
  })
}

// This runs many times, and loses a different reply each time.
test "a retry doesn't pledge twice, even if a reply is lost" {
  with_server(() => {
    di = make_user("di", "donor").with_header("idempotency-key", "k")
    id = send_request(agency(), set_up_palo().baras, [("water", 400)]).int_at("id")
    _ = simulate(only: [:lost_reply], () => send_pledge(di, id, "water", 100))
    expect send_pledge(di, id, "water", 100).status() == 201
    expect total_of("water").pledged == 100
  })
}

test "a key is only spent by a pledge that's made, and only for its own donor" {
  with_baras([], () => {
    di = make_user("di", "donor").with_header("idempotency-key", "k")
    ed = make_user("ed", "donor").with_header("idempotency-key", "k")
    refused = send_pledge(di, helpers.baras, "water", 401)
    expect refused.status() == 409 and refused.text_at("code") == "more_than_open"

    first = send_pledge(di, helpers.baras, "water", 100)
    again = send_pledge(di, helpers.baras, "water", 100)
    expect first.status() == 201 and (again.status(), again.body) == (201, first.body)
    changed = send_pledge(di, helpers.baras, "water", 50)
    expect changed.status() == 409 and changed.text_at("code") == "key_reused"

    other = send_pledge(ed, helpers.baras, "water", 100)
    expect other.status() == 201 and other.int_at("id") != first.int_at("id")
    expect total_of("water").pledged == 200
  })
}
