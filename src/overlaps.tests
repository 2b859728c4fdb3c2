import server/scenarios
import ./helpers {
  Palo, SentOverlap, ShownDoubt, agency, includes, just_included, just_separate, keeps_separate,
  make_place, make_user, neither_part, overlaps_in, send_move, send_request, send_review,
  send_revision, set_up_palo, shown_town, total_of, two_zeros, with_baras, with_server,
}

with scenarios

test "a town's overlaps are kept by their contents, until a revision replaces them" {
  with_server(() => {
    palo = set_up_palo()
    sent = send_request(
      agency(),
      palo.town,
      [("family_pack", 50)],
      [includes(palo.baras, "family_pack", 10), keeps_separate(palo.baras, "water", 7)],
    )
    expect sent.json_at("overlaps")
      == `[{"village_id":2,"item":"rice","included":60,"separate":0},`
        + `{"village_id":2,"item":"water","included":200,"separate":7}]`

    id = sent.int_at("id")
    expect send_revision(agency(), id, 1, [("water", 5)]).int_at("overlaps.size") == 0
    expect agency().get("/requests/{id}/revisions/1").int_at("overlaps.size") == 2
  })
}

test "a town can't include more than it asks for" {
  with_server(() => {
    palo = set_up_palo()
    both = [includes(palo.baras, "water", 300), includes(palo.cogon, "water", 101)]
    refused = send_request(agency(), palo.town, [("family_pack", 20)], both)
    expect refused.status() == 400 and refused.text_at("field") == "overlaps.water"

    id = send_request(agency(), palo.town, [("family_pack", 20), ("water", 1)], both).int_at("id")
    expect send_revision(agency(), id, 1, [("water", 400)], both).status() == 400
    expect send_revision(agency(), id, 1, [("rice", 900)], both).status() == 400
  })
}

test "only a town declares overlaps, each once, and with its own villages" {
  with_server(() => {
    palo = set_up_palo()
    elsewhere = make_place("Calogcog", make_place("Tanauan"))
    for (place, village) in [
      (palo.town, elsewhere),
      (palo.town, palo.town),
      (palo.baras, palo.cogon),
      (palo.baras, palo.baras),
    ] {
      refused = send_request(agency(), place, [("water", 9)], [includes(village, "water", 1)])
      expect refused.text_at("field") == "overlaps[0].village_id"
    }

    twice = [includes(palo.baras, "water", 1), includes(palo.baras, "water", 2)]
    expect send_request(agency(), palo.town, [("water", 9)], twice).status() == 400
    unknown = [includes(palo.baras, "gold", 1)]
    expect send_request(agency(), palo.town, [("water", 9)], unknown).status() == 400
  })
}

test "a review settles the doubts that it names, and keeps the rest of the request" {
  with_server(() => {
    palo = set_up_palo()
    _ = send_request(agency(), palo.baras, [("water", 400)])
    _ = send_request(agency(), palo.cogon, [("water", 700)])
    id = send_request(agency(), palo.town, [("water", 1000)]).int_at("id")
    expect shown_town().for_review.size == 2 and total_of("water").need == 2100

    baras = [includes(palo.baras, "water", 400)]
    expect send_review(make_user("ann", "officer", palo.baras), id, 1, baras).status() == 403
    expect send_review(agency(), id, 1, baras).int_at("revision") == 2
    expect shown_town().for_review.size == 1 and total_of("water").need == 1700

    cogon = [keeps_separate(palo.cogon, "water", 700)]
    expect send_review(agency(), id, 2, [includes(palo.cogon, "water", 700)]).status() == 400
    expect send_review(agency(), id, 1, cogon).status() == 409
    expect send_review(agency(), id, 2, cogon).status() == 201
    expect shown_town().for_review.is_empty() and total_of("water").need == 1700

    expect send_review(agency(), id, 3, [two_zeros(palo.baras, "water")]).int_at("overlaps.size")
      == 1
    expect shown_town().for_review.size == 1 and total_of("water").need == 2100
  })
}

// Each `included` and `separate` that the first request shows, in order of village and item.
fn shown_parts() -> List<(Int?, Int?)> {
  overlaps_in(agency().get("/requests/1")).map(each => (each.included, each.separate))
}

test "a review keeps the part that it leaves out, and a revision doesn't" {
  with_server(() => {
    Palo { town, baras, .. } = set_up_palo()
    _ = send_request(agency(), town, [("water", 1000)], [just_included(baras, "water", 300)])
    _ = send_request(agency(), baras, [("water", 400)])
    expect total_of("water").need == 1100 and shown_town().for_review[0].at_stake == 100

    for at, (said, included, need, at_stake) in [
      (just_separate(baras, "water", 100), 300, 1100, 0),
      (just_included(baras, "water", 250), 250, 1150, 50),
      (just_included(baras, "water", 0), 0, 1400, 300),
    ] {
      expect send_review(agency(), 1, at + 1, [neither_part(baras, "water")]).status() == 400
      expect send_review(agency(), 1, at + 1, [said]).status() == 201
      expect shown_parts() == [(some(included), some(100))] and total_of("water").need == need
      expect shown_town().for_review.sum(doubt => doubt.at_stake) == at_stake
    }

    _ = send_revision(agency(), 1, 4, [("water", 1000)], [just_included(baras, "water", 300)])
    expect shown_parts() == [(some(300), some(0))]
  })
}

test "a part is kept unless one of the entries that share its content gives it" {
  with_server(() => {
    Palo { town, baras, .. } = set_up_palo()
    said = [just_included(baras, "water", 300), just_included(baras, "rice", 30)]
    _ = send_request(agency(), town, [("water", 1000), ("rice", 300)], said)
    _ = send_request(agency(), baras, [("water", 400), ("rice", 120)])

    _ = send_review(agency(), 1, 1, [just_separate(baras, "family_pack", 5)])
    expect shown_parts() == [(some(30), some(30)), (some(300), some(100))]

    both = [just_included(baras, "family_pack", 10), just_included(baras, "water", 50)]
    _ = send_review(agency(), 1, 2, both)
    expect shown_parts() == [(some(60), some(30)), (some(250), some(100))]
  })
}

test "a filing may leave out both parts, and nothing may send a null for one" {
  with_server(() => {
    Palo { town, baras, .. } = set_up_palo()
    _ = send_request(agency(), town, [], [neither_part(baras, "water")])
    expect shown_parts() == [(some(0), some(0))]

    overlaps = `"overlaps":[{"village_id":2,"item":"water","included":null,"separate":1}]}`
    expect agency().post("/requests/1/reviews", `{"replaces":1,` + overlaps).status() == 400
    expect agency().post("/requests/1/revisions", `{"replaces":1,"lines":[],` + overlaps).status()
      == 400
  })
}

test "a filing keeps an overlap of two zeros, and any review drops it" {
  with_server(() => {
    Palo { town, baras, .. } = set_up_palo()
    _ = send_request(agency(), baras, [("water", 400)])
    said = [neither_part(baras, "water"), just_included(baras, "rice", 30)]
    filed = send_request(agency(), town, [("water", 1000), ("rice", 300)], said)
    expect overlaps_in(filed) == [includes(baras, "rice", 30), two_zeros(baras, "water")]

    rice = SentOverlap { village_id: baras, item: "rice", included: 30, separate: 10 }
    steps: List<(SentOverlap, List<SentOverlap>)> = [
      (just_separate(baras, "rice", 10), [rice]),
      (just_separate(baras, "water", 0), [rice]),
      (just_included(baras, "family_pack", 0), [keeps_separate(baras, "rice", 10)]),
      (just_separate(baras, "family_pack", 0), []),
    ]

    for at, (entry, left) in steps {
      reply = send_review(agency(), filed.int_at("id"), at + 1, [entry])
      expect reply.status() == 201 and overlaps_in(reply) == left
    }

    refused = send_move(agency(), baras, make_place("Tanauan"))
    expect refused.status() == 409 and refused.text_at("code") == "revision_needed"
  })
}

test "a review that's refused names its first fault, and changes nothing" {
  (palo, baras) = (helpers.palo, helpers.baras)
  with_baras([includes(baras, "water", 300)], () => {
    (gold, neither) = (just_included(baras, "gold", 1), neither_part(baras, "water"))
    stale = send_review(agency(), palo, 2, [gold, neither])
    expect stale.status() == 409 and stale.text_at("code") == "stale_revision"

    faults: List<(List<SentOverlap>, Str)> = [
      ([gold, neither], "overlaps[1]"),
      ([gold], "overlaps[0].item"),
      ([just_included(baras, "water", 1), just_separate(baras, "water", 1)], "overlaps"),
      ([just_included(baras, "water", 1001)], "overlaps.water"),
    ]

    for (said, field) in faults {
      refused = send_review(agency(), palo, 1, said)
      expect refused.status() == 400 and refused.text_at("field") == field
    }

    expect agency().get("/requests/{palo}").int_at("revision") == 1
    expect total_of("water").need == 1100
    expect shown_town().for_review is [ShownDoubt { at_stake: 100, .. }]
  })
}

test "a review keeps the lines of the latest revision" {
  with_server(() => {
    palo = set_up_palo()
    id = send_request(agency(), palo.town, [("water", 1000)]).int_at("id")
    _ = send_revision(agency(), id, 1, [("water", 600)])
    expect send_review(agency(), id, 2, [includes(palo.baras, "water", 601)]).status() == 400
    expect send_review(agency(), id, 2, [includes(palo.baras, "water", 600)]).json_at("lines")
      == `[{"item":"water","quantity":600}]`
  })
}

test "what's left to a village is within the limit once its packs are opened" {
  with_server(() => {
    palo = set_up_palo()
    for (packs, status) in [(50_000_001, 400), (50_000_000, 201)] {
      said = [keeps_separate(palo.baras, "family_pack", packs)]
      expect send_request(agency(), palo.town, [], said).status() == status
    }
  })
}
