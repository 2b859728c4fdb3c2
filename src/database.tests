// No route should be able to break the database's rules, so these send it plain statements.
import sql
import server/db
import server/scenarios { move_clock }
import server/test_db
import ./helpers {
  agency, includes, make_disaster, make_place, send_arrival, send_delivery, send_pledge,
  send_request, send_review, send_revision, send_shipment, send_transfer, set_up_palo, two_zeros,
  with_server,
}

with scenarios

// Sends the statements in one transaction. Returns "saved", or else the rule that they broke.
fn outcome(statements: [Sql]) -> Text {
  with db.Pool = db.new_pool(), db.Db = test_db.of_scene() {
    db.transaction(
      tx => for statement in statements { tx.execute(db.unchecked(statement)) }
    ) catch e {
      return "{e}".trim_prefix("it broke the rule ")
    }
  }

  "saved"
}

// The places are Palo (1), its villages Baras (2) and Cogon (3), and the town of Tanauan (4).
// Palo's request (1) is at revision 2.
fn with_revised_request(scene: fn()) {
  with_server(() => {
    palo = set_up_palo()
    _ = make_place("Tanauan")
    overlaps = [includes(palo.baras, "water", 30)]
    _ = send_request(agency(), palo.town, [("water", 50)], overlaps)
    _ = send_revision(agency(), 1, 1, [("water", 90)], overlaps)
    move_clock(1s)
    scene()
  })
}

const renumber: Sql = "update request set revision = 3"
const file_third: Sql = "insert into revision (request_id, number, author_id) values (1, 3, 1)"

test "a request is at its latest revision, and never goes back" {
  with_revised_request(() => {
    expect outcome([renumber]) == "request_is_at_latest_revision"
    expect outcome([file_third]) == "request_is_at_latest_revision"
    expect outcome(["insert into request values (9, 1, 2, 1, 1)"])
      == "request_is_at_latest_revision"
    expect outcome(["update request set revision = 1"]) == "request_is_at_latest_revision"
    expect outcome([renumber, file_third]) == "saved"
  })
}

test "a request is counted in its own town, and stays with its place" {
  with_revised_request(() => {
    first: Sql = "insert into revision (request_id, number, author_id) values (9, 1, 1)"
    expect outcome(["insert into request values (9, 1, 2, 4, 1)", first])
      == "request_is_in_its_town"
    expect outcome(["insert into request values (9, 1, 2, 2, 1)", first])
      == "request_is_in_its_town"
    expect outcome(["update request set revision = 3, place_id = 4, town_id = 4", file_third])
      == "request_follows_its_village"
    expect outcome(["update request set revision = 3, place_id = 3", file_third])
      == "request_moves_on_or_changes_town"
    expect outcome(["insert into request values (9, 1, 2, 1, 1)", first]) == "saved"
  })
}

test "a revision stays as it was filed, whether or not it's in force" {
  with_revised_request(() => {
    for number in [1, 2] {
      expect outcome(["update revision set made_at = now() where number = {number}"])
        == "revision_is_final"
      expect outcome(["update line set quantity = 99 where revision = {number}"]) == "line_is_final"
      expect outcome(["delete from line where revision = {number}"]) == "line_is_kept"
      expect outcome(["insert into line values (1, {number}, 'rice', 5)"])
        == "line_comes_with_revision"
      expect outcome(["update overlap set included = 1 where revision = {number}"])
        == "overlap_is_final"
      expect outcome(["delete from overlap where revision = {number}"]) == "overlap_is_kept"
      expect outcome(["insert into overlap values (1, {number}, 3, 'water', 1, 0)"])
        == "overlap_comes_with_revision"
    }

    // Nothing refers to an empty revision, so no foreign key keeps it.
    _ = send_revision(agency(), 1, 2, [])
    _ = send_revision(agency(), 1, 3, [])
    expect outcome(["delete from revision where number = 3"]) == "revision_is_kept"
  })
}

// Palo's third revision asks for 2 family packs and 5 more liters of water, so 45 liters in all.
fn declaring(overlaps: Sql) -> Text {
  outcome([
    renumber,
    file_third,
    "insert into line values (1, 3, 'family_pack', 2), (1, 3, 'water', 5)",
    "insert into overlap select 1, 3, *, 1000 from (values {overlaps}) said",
  ])
}

test "a town includes no more than it asks for, once its packs are opened" {
  with_revised_request(() => {
    expect declaring("(2, 'water', 40), (3, 'water', 6)") == "overlaps_fit_request"
    expect declaring("(2, 'rice', 13)") == "overlaps_fit_request"
    expect declaring("(2, 'tarp', 1)") == "overlaps_fit_request"
    expect declaring("(2, 'family_pack', 1)") == "overlaps_fit_request"
    expect declaring("(2, 'water', 40), (3, 'water', 5), (2, 'rice', 12), (2, 'tarp', 0)")
      == "saved"
  })
}

test "an overlap is with one of the town's own villages" {
  with_revised_request(() => {
    for place in [1, 4, make_place("Calogcog", 4)] {
      expect declaring("({place}, 'water', 1)") == "overlaps_are_with_own_villages"
    }
  })
}

test "a request's packs can't change under it, nor can a village that it names leave" {
  with_revised_request(() => {
    expect outcome(["update place set town_id = 4 where id = 2"]) == "village_leaves_no_overlap"
    expect outcome(["update content set quantity = 1 where quantity = 20"]) == "content_is_final"
    expect outcome(["delete from content where quantity = 20"]) == "content_is_kept"
  })
}

test "only a village moves, and only to a town" {
  with_revised_request(() => {
    other = make_place("Tolosa")
    changes: List<Sql> = [
      "town_id = 4 where name = 'Tolosa'",
      "town_id = null where id = 3",
      "town_id = 2 where id = 3",
      "town_id = 3 where id = 3",
    ]

    for change in changes {
      expect outcome(["update place set {change}"]) == "only_villages_move_to_towns"
    }

    expect outcome(["update place set town_id = {other} where id = 3"]) == "saved"
  })
}

test "a village and all of its requests move together, with no revision" {
  with_revised_request(() => {
    _ = make_disaster("Rai")
    for disaster_id in [1, 2] {
      _ = send_request(agency(), 3, [("water", 5)], [], disaster_id)
    }

    village: Sql = "update place set town_id = 4 where id = 3"
    requests: Sql = "update request set town_id = 4 where place_id = 3"

    expect outcome([village]) == "village_takes_its_requests"
    expect outcome([village, "{requests} and disaster_id = 1"]) == "village_takes_its_requests"
    expect outcome([requests]) == "request_follows_its_village"
    expect outcome([
      village,
      "update request set town_id = 4, revision = 2 where place_id = 3",
      "insert into revision select id, 2, 1 from request where place_id = 3",
    ]) == "request_moves_on_or_changes_town"
    expect outcome([village, requests]) == "saved"
  })
}

test "a village can leave once no revision that's in force names it" {
  with_revised_request(() => {
    leave: Sql = "update place set town_id = 4 where id = 2"
    _ = send_revision(agency(), 1, 2, [], [two_zeros(2, "water")])
    expect outcome([leave]) == "village_leaves_no_overlap"
    _ = send_revision(agency(), 1, 3, [])
    expect outcome([leave]) == "saved"
  })
}

test "a village can't leave while its need may be in the lines that a review kept" {
  with_revised_request(() => {
    leave: Sql = "update place set town_id = 4 where id = 2"
    for replaces in [2, 3] {
      _ = send_review(agency(), 1, replaces, [two_zeros(2, "water")])
      expect outcome([leave]) == "village_leaves_no_included_need"
    }

    expect outcome(["update place set town_id = 4 where id = 3"]) == "saved"
    _ = send_revision(agency(), 1, 4, [("water", 60)])
    expect outcome([leave]) == "saved"
  })
}

// Pledges 1 and 2 are to Palo, and Baras has a request (2) too. Of the first pledge, shipment 1 has
// been confirmed, and shipment 2 is in transit.
fn with_shipments(scene: fn()) {
  with_revised_request(() => {
    _ = send_request(agency(), 2, [("water", 30)])
    for _ in 0..2 { expect send_pledge(agency(), 1, "water", 20).status() == 201 }
    for _ in 0..2 { expect send_shipment(agency(), 1, 5).status() == 201 }
    expect send_delivery(agency(), 1, 4).status() == 200
    scene()
  })
}

test "a pledge can be withdrawn, for good, and nothing else about it changes" {
  with_shipments(() => {
    changes: List<Sql> = ["request_id = 2", "item = 'rice'", "quantity = 21", "lapses_at = now()"]
    for change in changes {
      expect outcome(["update pledge set is_withdrawn = true, {change}"])
        == "pledge_is_only_withdrawn"
    }

    expect outcome(["delete from pledge where id = 2"]) == "pledge_is_kept"
    expect outcome(["update pledge set is_withdrawn = true"]) == "saved"
    expect outcome(["update pledge set is_withdrawn = false"]) == "pledge_is_only_withdrawn"
  })
}

test "nothing is shipped under a pledge that has lapsed or been withdrawn" {
  with_shipments(() => {
    ship: Sql = "insert into shipment (pledge_id, quantity) values (1, 1)"
    _ = agency().post("/pledges/2/withdrawal", "")
    expect outcome(["insert into shipment (pledge_id, quantity) values (2, 1)"])
      == "shipment_is_of_open_pledge"
    expect outcome([ship]) == "saved"
    move_clock(72h)
    expect outcome([ship]) == "shipment_is_of_open_pledge"
  })
}

test "a shipment begins in transit, and a delivery is never lost or moved" {
  with_shipments(() => {
    expect outcome(["insert into shipment values (9, 1, 1, now(), 1, 1, now())"])
      == "shipment_is_of_open_pledge"
    changes: List<Sql> = [
      "pledge_id = 2",
      "quantity = 4",
      "delivered = null, confirmed_by = null, confirmed_at = null",
    ]

    for change in changes {
      expect outcome(["update shipment set {change} where id = 1"]) == "shipment_is_only_confirmed"
    }

    expect outcome(["delete from shipment where id = 1"]) == "shipment_is_kept"
  })
}

test "nothing is added to an item or a pack once it's listed" {
  with_revised_request(() => {
    codes: List<Sql> = ["'family_pack'", "'water'"]
    for code in codes {
      expect outcome(["insert into content values ({code}, 'tarp', 1)"])
        == "content_comes_with_item"
    }

    expect outcome(["update item set listed_at = now()"]) == "item_keeps_its_date"
    expect outcome([
      "insert into item values ('kit', 'Kit', 'kit')",
      "insert into content values ('kit', 'tarp', 1)",
    ]) == "saved"
  })
}

test "a shipment can't be dated back to before its pledge lapsed" {
  with_shipments(() => {
    move_clock(72h)
    expect outcome(["insert into shipment values (9, 1, 1, now() - interval '1 day')"])
      == "shipment_is_dated_now"
  })
}

// Palo has had 4 liters. It sent 3 to Baras (transfer 1), which confirmed them and is sending 2
// back (transfer 2).
fn with_transfers(scene: fn()) {
  with_shipments(() => {
    expect send_transfer(agency(), 1, 2, 3).status() == 201
    expect send_arrival(agency(), 1, 3).status() == 200
    expect send_transfer(agency(), 2, 1, 2).status() == 201
    scene()
  })
}

fn sending(values: Sql) -> Text { outcome(["insert into transfer values (9, {values})"]) }

test "a transfer begins in transit, stays between its requests, and is cancelled for good" {
  with_transfers(() => {
    _ = make_disaster("Rai")
    _ = send_request(agency(), 2, [("water", 30)], disaster_id: 2)
    refused: List<Sql> = [
      "1, 1, 'water', 1",
      "1, 3, 'water', 1",
      "1, 2, 'water', 1, 1, 'confirmed'",
    ]
    for values in refused { expect sending(values) == "transfer_is_within_its_disaster" }

    changes: List<Sql> = ["to_request_id = 3", "quantity = 1", "item = 'rice'"]
    for change in changes {
      expect outcome(["update transfer set status = 'cancelled', {change} where id = 2"])
        == "transfer_is_only_settled"
    }

    expect outcome(["update transfer set delivered = 4 where id = 1"]) != "saved"
    expect outcome(["delete from transfer where id = 2"]) == "transfer_is_kept"
    expect outcome(["update transfer set status = 'cancelled' where id = 2"]) == "saved"
    expect outcome(["update transfer set status = 'confirmed', delivered = 2 where id = 2"])
      == "transfer_is_only_settled"
  })
}

test "no place holds less than nothing, once its packs are opened" {
  with_transfers(() => {
    broken = "no_place_holds_less_than_nothing"
    expect sending("1, 2, 'water', 2") == broken
    expect sending("1, 2, 'family_pack', 1") == broken
    expect outcome(["update shipment set delivered = 2 where id = 1"]) == broken
    expect outcome(["update transfer set delivered = 1 where id = 1"]) == broken
    expect outcome(["update transfer set status = 'cancelled' where id = 1"]) == broken

    expect sending("1, 2, 'water', 1") == "saved"
    expect outcome(["update transfer set delivered = 2 where id = 1"]) == "saved"
    expect outcome(["update transfer set status = 'cancelled'"]) == "saved"
    expect outcome(["update shipment set delivered = 0 where id = 1"]) == "saved"
  })
}
