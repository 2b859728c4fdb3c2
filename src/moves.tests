// Moving a village to another town.
import tasks
import server/scenarios { anonymous }
import ./helpers {
  Figures, ShownDoubt, agency, baras, figures_for, ids_in, includes, just_separate, keeps_separate,
  make_disaster, make_items, make_place, make_user, need_at, palo, place_body, published,
  send_arrival, send_delivery, send_move, send_pledge, send_request, send_review, send_revision,
  send_shipment, send_transfer, shown_towns, tanauan, total_of, two_zeros, with_baras, with_server,
}

with scenarios

// It's made where the other scenes have Cogon.
const san_jose = 3

// San Jose is listed as Palo's, and Palo includes just Baras's need.
fn with_wrong_town(scene: fn()) {
  with_server(() => {
    make_items()
    expect make_disaster("Haiyan") == 1
    for (name, town_id, id) in [
      ("Palo", none, palo),
      ("Baras", some(palo), baras),
      ("San Jose", some(palo), san_jose),
      ("Tanauan", none, tanauan),
    ] {
      expect make_place(name, town_id) == id
    }

    _ = send_request(agency(), palo, [("water", 1000)], [includes(baras, "water", 400)])
    for (place, quantity) in [(baras, 400), (san_jose, 200), (tanauan, 500)] {
      expect send_request(agency(), place, [("water", quantity)]).int_at("id") == place
    }

    scene()
  })
}

fn move_san_jose(town_id: Int) {
  expect send_move(agency(), san_jose, town_id).status() == 200
}

// Each town of the advisory, with its total need for water.
fn needs_in(disaster_id: Int = 1) -> List<(Int, Int)> {
  shown_towns(disaster_id).map(town => (town.town_id, figures_for(town.totals, "water").need))
}

test "a village is totaled, doubted and listed in its new town" {
  with_wrong_town(() => {
    doubt = ShownDoubt { village_id: san_jose, item: "water", reason: "undeclared", at_stake: 200 }
    expect needs_in() == [(palo, 1200), (tanauan, 500)] and total_of("water").need == 1700
    expect shown_towns().map(town => town.for_review) == [[doubt], []]

    moved = send_move(agency(), san_jose, tanauan)
    expect moved.status() == 200 and moved.body == `{"id":3,"name":"San Jose","town_id":4}`
    expect needs_in() == [(palo, 1000), (tanauan, 700)] and total_of("water").need == 1700
    expect shown_towns().map(town => town.for_review) == [[], [doubt]]

    expect agency().get("/places?town_id={tanauan}").json_at("items") == "[{moved.body}]"
    expect ids_in(agency().get("/places?town_id={palo}")) == [baras]
    expect ids_in(agency().get("/requests?town_id={tanauan}")) == [san_jose, tanauan]
    expect ids_in(agency().get("/requests?town_id={palo}")) == [palo, baras]
    for id in 1..=4 {
      expect agency().get("/requests/{id}").int_at("revision") == 1
    }
  })
}

test "a village's new town may declare overlaps with it, and its old town may not" {
  with_wrong_town(() => {
    (ann, tom) = (make_user("ann", "officer", palo), make_user("tom", "officer", tanauan))
    said = [includes(san_jose, "water", 200)]
    expect send_review(tom, tanauan, 1, said).status() == 400

    move_san_jose(tanauan)
    expect send_review(tom, tanauan, 1, said).status() == 201
    expect send_review(ann, palo, 1, said).status() == 400
    expect needs_in() == [(palo, 1000), (tanauan, 500)] and total_of("water").need == 1500
    expect need_at(san_jose, "water") is Figures { overlap: 200, waiting: 200, .. }
    expect shown_towns().all(town => town.for_review.is_empty())
  })
}

test "a moved village's people, pledges, shipments and transfers carry on" {
  with_wrong_town(() => {
    (donor, officer) = (make_user("di", "donor"), make_user("jo", "officer", san_jose))
    (rey, bo) = (make_user("rey", "receiver", san_jose), make_user("bo", "receiver", baras))
    pledge_id = send_pledge(donor, san_jose, "water", 150).int_at("id")
    expect send_delivery(rey, send_shipment(donor, pledge_id, 60).int_at("id"), 60).status() == 200
    shipment_id = send_shipment(donor, pledge_id, 40).int_at("id")
    transfer_id = send_transfer(officer, san_jose, baras, 20).int_at("id")
    row = need_at(san_jose, "water")
    expect row is Figures { received: 60, transferred_out: 20, delivered: 40, .. }
    expect row is Figures { in_transit: 40, pledged: 50, open: 70, .. }

    move_san_jose(tanauan)
    expect need_at(san_jose, "water") == row
    expect shown_towns()[1].places.map(place => place.place_id) == [tanauan, san_jose]

    expect send_delivery(rey, shipment_id, 40).status() == 200
    expect send_shipment(donor, pledge_id, 50).status() == 201
    expect send_arrival(bo, transfer_id, 20).status() == 200
    expect need_at(san_jose, "water")
      is Figures { received: 100, delivered: 80, in_transit: 50, pledged: 0, open: 70, .. }
    expect need_at(palo, "water").delivered == 20
    expect total_of("water") is Figures { received: 100, delivered: 100, .. }
    expect send_revision(officer, san_jose, 1, [("water", 300)]).int_at("revision") == 2
  })
}

test "a village moves in every disaster, and moving it back undoes that" {
  with_wrong_town(() => {
    rai = make_disaster("Rai")
    _ = send_request(agency(), san_jose, [("water", 80)], disaster_id: rai)
    at_first = (published(), published(rai))
    expect needs_in(rai) == [(palo, 80)]

    move_san_jose(tanauan)
    expect needs_in(rai) == [(tanauan, 80)]
    move_san_jose(palo)
    expect (published(), published(rai)) == at_first
  })
}

test "a move that's refused, or is to the same town, changes nothing" {
  with_wrong_town(() => {
    at_first = published()
    for (client, place_id, town_id, status) in [
      (anonymous(), san_jose, tanauan, 401),
      (make_user("di", "donor"), san_jose, tanauan, 403),
      (make_user("jo", "officer", san_jose), san_jose, tanauan, 403),
      (make_user("ann", "officer", palo), san_jose, tanauan, 403),
      (make_user("tom", "officer", tanauan), san_jose, tanauan, 403),
      (agency(), 99, tanauan, 404),
      (agency(), palo, tanauan, 400),
      (agency(), palo, palo, 400),
      (agency(), san_jose, baras, 400),
      (agency(), san_jose, san_jose, 400),
      (agency(), san_jose, 99, 400),
      (agency(), san_jose, palo, 200),
    ] {
      expect send_move(client, place_id, town_id).status() == status
      expect published() == at_first
    }

    for body in [`{}`, `{"town_id":null}`, `{"town_id":4,"name":"San Juan"}`] {
      expect agency().put("/places/{san_jose}/town", body).status() == 400
      expect published() == at_first
    }

    _ = make_place("SAN JOSE", tanauan)
    refused = send_move(agency(), san_jose, tanauan)
    expect refused.status() == 409 and refused.text_at("code") == "name_taken"
    expect published() == at_first
      and ids_in(agency().get("/places?town_id={palo}")) == [baras, san_jose]
  })
}

test "a name is taken for a move just when it is for a new village" {
  with_wrong_town(() => {
    for (listed, name) in [
      ("Santo Niño", "Santo Nin\u{303}o"),
      ("Peña", "PEÑA"),
      ("Cañas", "Canas"),
      ("Ilog", "İlog"),
      ("Libertad", "Tanauan"),
    ] {
      _ = make_place(listed, tanauan)
      other_town = make_place("With {listed}")
      _ = make_place(listed, other_town)
      moved = send_move(agency(), make_place(name, palo), tanauan)
      if agency().post("/places", place_body(name, other_town)).status() == 201 {
        expect moved.status() == 200
      } else {
        expect moved.text_at("code") == "name_taken"
      }
    }
  })
}

test "a village takes its name with it" {
  with_wrong_town(() => {
    move_san_jose(tanauan)
    expect agency().post("/places", place_body("san jose", tanauan)).status() == 409
    expect agency().post("/places", place_body("san jose", palo)).status() == 201
    expect send_move(agency(), san_jose, palo).text_at("code") == "name_taken"
  })
}

test "a village can't leave a town that includes its need, until the town takes that back" {
  with_wrong_town(() => {
    at_first = published()
    refused = send_move(agency(), baras, tanauan)
    expect refused.status() == 409 and refused.text_at("code") == "overlap_declared"
    expect send_move(agency(), baras, palo).status() == 200
    expect published() == at_first

    expect send_revision(agency(), palo, 1, [("water", 600)]).status() == 201
    expect send_move(agency(), baras, tanauan).status() == 200
    expect needs_in() == [(palo, 800), (tanauan, 900)] and total_of("water").need == 1700

    // The first revision stays as it was filed, and counts for nothing if the village comes back.
    expect agency().get("/requests/{palo}/revisions/1").int_at("overlaps.0.village_id") == baras
    expect send_move(agency(), baras, palo).status() == 200
    expect need_at(baras, "water").overlap == 0
  })
}

test "any overlap keeps a village in its town, even in a disaster where it hasn't filed" {
  said = each(
    includes(san_jose, "family_pack", 1),
    keeps_separate(san_jose, "water", 5),
    two_zeros(san_jose, "tarp"),
  )

  with_wrong_town(() => {
    rai = make_disaster("Rai")
    id = send_request(agency(), palo, [("family_pack", 9)], [said], rai).int_at("id")
    expect send_move(agency(), san_jose, tanauan).text_at("code") == "overlap_declared"

    expect send_review(agency(), id, 1, [two_zeros(san_jose, said.item)]).status() == 201
    if said.item == "family_pack" {
      expect send_move(agency(), san_jose, tanauan).text_at("code") == "revision_needed"
      expect send_revision(agency(), id, 2, [("family_pack", 8)]).status() == 201
    }

    move_san_jose(tanauan)
  })
}

fn review_baras(replaces: Int, included: Int) {
  said = includes(baras, "water", included)
  expect send_review(agency(), palo, replaces, [said]).status() == 201
}

// Baras can't be moved, and the refusal says which request to lower.
fn check_refused(code: Str, request_id: Int = palo) {
  refused = send_move(agency(), baras, tanauan)
  expect refused.status() == 409 and refused.text_at("code") == code
  expect refused.contains("request {request_id} ") and refused.contains("lower its list")
}

test "a need that a review took back keeps its village in the town, until the town revises" {
  with_baras([includes(baras, "water", 400)], () => {
    expect send_move(agency(), baras, tanauan).text_at("code") == "overlap_declared"
    for replaces in [1, 2] {
      review_baras(replaces, 0)
      check_refused("revision_needed")
      expect needs_in() == [(palo, 1400)] and total_of("water").need == 1400
      expect shown_towns()[0].for_review
        == [ShownDoubt { village_id: baras, item: "water", reason: "undeclared", at_stake: 400 }]
    }

    expect send_move(agency(), baras, palo).status() == 200
    expect send_revision(agency(), palo, 3, [("water", 600)]).status() == 201
    expect send_move(agency(), baras, tanauan).status() == 200
    expect total_of("water").need == 1000 and shown_towns().all(town => town.for_review.is_empty())
  })
}

test "only a revision of the request that included it frees a village, even with the same lines" {
  with_baras([], () => {
    review_baras(1, 400)
    review_baras(2, 0)
    check_refused("revision_needed")

    id = send_request(agency(), palo, [("water", 50)], [], make_disaster("Rai")).int_at("id")
    expect send_revision(agency(), id, 1, [("water", 40)]).status() == 201
    check_refused("revision_needed")

    expect send_revision(agency(), palo, 3, [("water", 1000)]).status() == 201
    expect send_move(agency(), baras, tanauan).status() == 200
  })
}

test "what was only ever separate may be taken back by a review" {
  with_baras([keeps_separate(baras, "water", 400)], () => {
    check_refused("overlap_declared")
    review_baras(1, 0)
    expect send_move(agency(), baras, tanauan).status() == 200
    expect total_of("water").need == 1400
  })
}

test "a revision that's refused doesn't free a village, but one that keeps its need separate can" {
  with_baras([includes(baras, "water", 400)], () => {
    review_baras(1, 0)
    expect send_revision(agency(), palo, 2, [("water", 0)]).status() == 400
    check_refused("revision_needed")

    said = [just_separate(baras, "water", 400)]
    expect send_revision(agency(), palo, 2, [("water", 600)], said).status() == 201
    check_refused("overlap_declared")

    expect send_review(agency(), palo, 3, [just_separate(baras, "water", 0)]).status() == 201
    expect send_move(agency(), baras, tanauan).status() == 200
    expect total_of("water").need == 1000 and shown_towns().all(town => town.for_review.is_empty())
  })
}

test "name_taken comes first, and then overlap_declared, whichever disaster it's in" {
  with_baras([includes(baras, "water", 400)], () => {
    review_baras(1, 0)
    said = [keeps_separate(baras, "water", 5)]
    check_refused(
      "overlap_declared",
      send_request(agency(), palo, [], said, make_disaster("Rai")).int_at("id"),
    )
    _ = make_place("Baras", tanauan)
    expect send_move(agency(), baras, tanauan).text_at("code") == "name_taken"
  })
}

// The towns under which this disaster's advisory shows San Jose.
fn towns_of_san_jose(disaster_id: Int) -> List<Int> {
  shown_towns(disaster_id).flat_map(town => {
    town.places.filter(place => place.place_id == san_jose).map(_ => town.town_id)
  })
}

fn listed_town() -> Int {
  agency().get("/places").int_at("items.{san_jose - 1}.town_id")
}

test "a request that's filed during a move is in the village's new town" {
  with_wrong_town(() => {
    officer = make_user("jo", "officer", san_jose)
    statuses = simulate(only: [], () => {
      rai = make_disaster("Rai")
      tasks.map_index(2, i => match i {
        0 => send_move(agency(), san_jose, tanauan).status()
        else => send_request(officer, san_jose, [("water", 50)], disaster_id: rai).status()
      })
    })

    expect statuses == [200, 201] and listed_town() == tanauan
    for disaster_id in [1, 2] { expect towns_of_san_jose(disaster_id) == [tanauan] }
  })
}

test "when a village is moved as its town includes it, just one of those is done" {
  with_wrong_town(() => {
    statuses = simulate(only: [], () => {
      tasks.map_index(2, i => match i {
        0 => send_move(agency(), san_jose, tanauan).status()
        else => send_review(agency(), palo, 1, [includes(san_jose, "water", 200)]).status()
      })
    })

    expect (statuses, listed_town()) == ([200, 400], tanauan)
      or (statuses, listed_town()) == ([409, 201], palo)
  })
}

test "when a village is moved to two towns at once, it ends up in one" {
  with_wrong_town(() => {
    towns = [tanauan, make_place("Tolosa")]
    statuses = simulate(only: [], () => {
      tasks.map_index(2, i => send_move(agency(), san_jose, towns[i]).status())
    })

    expect statuses == [200, 200] and towns.has(listed_town())
    expect towns_of_san_jose(1) == [listed_town()]
  })
}

test "when three villages of one name come to a town at once, it gets one" {
  with_wrong_town(() => {
    villages = [make_place("Niño", palo), make_place("Nin\u{303}o", make_place("Tolosa"))]
    replies = simulate(only: [], () => {
      tasks.map_index(3, i => match i {
        2 => agency().post("/places", place_body("NIÑO", tanauan))
        else => send_move(agency(), villages[i], tanauan)
      })
    })

    refusals = replies.filter(reply => reply.status() >= 400).map(reply => reply.text_at("code"))
    expect refusals == ["name_taken", "name_taken"]
    expect ids_in(agency().get("/places?town_id={tanauan}")).size == 1
  })
}

test "when a village is moved as its town revises and includes it again, it isn't counted twice" {
  with_baras([includes(baras, "water", 400)], () => {
    review_baras(1, 0)
    statuses = simulate(only: [], () => {
      tasks.map_index(3, i => match i {
        0 => send_move(agency(), baras, tanauan).status()
        1 => send_revision(agency(), palo, 2, [("water", 600)]).status()
        else => send_review(agency(), palo, 2, [includes(baras, "water", 400)]).status()
      })
    })

    expect [[200, 201, 409], [409, 201, 409], [409, 409, 201]].any(each => statuses == each)
    expect total_of("water").need == 1000
  })
}
