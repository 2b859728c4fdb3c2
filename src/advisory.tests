import json { Json }
import server/scenarios { anonymous }
import ./helpers {
  Figures, ShownDoubt, agency, includes, make_disaster, make_place, need_at, send_request,
  send_revision, set_up_palo, shown_town, total_of, with_baras, with_rows, with_server,
}

with scenarios

test "a need that the town includes is counted once in every total" {
  with_server(() => {
    palo = set_up_palo()
    _ = send_request(agency(), palo.baras, [("water", 400)])
    _ = send_request(agency(), palo.cogon, [("water", 50)])
    _ = send_request(agency(), palo.town, [("water", 1000)], [includes(palo.baras, "water", 300)])

    expect need_at(palo.town, "water") is Figures { requested: 1000, need: 1000, .. }
    expect need_at(palo.baras, "water") is Figures { requested: 400, overlap: 300, need: 100, .. }
    expect need_at(palo.cogon, "water") is Figures { requested: 50, overlap: 0, need: 50, .. }
    expect total_of("water") is Figures { requested: 1450, overlap: 300, unmet: 1150, .. }

    shown = anonymous().get("/disasters/1/advisory")
    expect shown.int_at("towns.0.totals.0.unmet") == 1150
    expect shown.text_at("towns.0.totals.0.unit") == "liter"
  })
}

test "packs and loose items overlap by their contents, whichever request comes first" {
  with_server(() => {
    palo = set_up_palo()
    _ = send_request(
      agency(),
      palo.town,
      [("family_pack", 50)],
      [includes(palo.baras, "family_pack", 10)],
    )
    expect total_of("water").need == 1000

    _ = send_request(agency(), palo.baras, [("water", 200), ("rice", 100)])
    expect total_of("water").need == 1000 and total_of("rice").need == 340
  })
}

test "only the latest revision is counted, and only in its own disaster" {
  with_server(() => {
    palo = set_up_palo()
    id = send_request(agency(), palo.baras, [("water", 400), ("tarp", 9)]).int_at("id")
    _ = send_revision(agency(), id, 1, [("water", 250)])
    expect total_of("water").need == 250 and total_of("tarp").need == 0

    _ = make_disaster("Rai")
    expect anonymous().get("/disasters/2/advisory").int_at("towns.size") == 0
    expect agency().get("/disasters/2/totals").int_at("totals.size") == 0
    expect anonymous().get("/disasters/3/advisory").status() == 404
  })
}

test "each row says whose request it's from, and in what unit" {
  with_server(() => {
    palo = set_up_palo()
    _ = send_request(agency(), palo.town, [("tarp", 1)])
    id = send_request(agency(), palo.cogon, []).int_at("id")
    _ = send_revision(agency(), id, 1, [("family_pack", 1)])

    shown = anonymous().get("/disasters/1/advisory")
    place = "towns.0.places.1"
    expect shown.text_at("towns.0.name") == "Palo" and shown.text_at("{place}.name") == "Cogon"
    expect shown.int_at("{place}.request_id") == id and shown.int_at("{place}.revision") == 2
    expect [0, 1].map(at => shown.text_at("{place}.needs.{at}.unit")) == ["kg", "liter"]

    totals = agency().get("/disasters/1/totals")
    expect [0, 1, 2].map(at => totals.text_at("totals.{at}.unit")) == ["kg", "sheet", "liter"]
    expect totals.json_at("totals") == shown.json_at("towns.0.totals")
  })
}

test "the advisory comes a few towns at a time, and the totals cover them all" {
  with_server(() => {
    _ = set_up_palo()
    towns = List.filled_by(12, i => make_place("Town {i}"))
    for town in towns { _ = send_request(agency(), town, [("rice", 5)]) }

    first = anonymous().get("/disasters/1/advisory")
    second = anonymous().get("/disasters/1/advisory?after={first.text_at("next")}")
    expect first.int_at("towns.size") == 10 and second.int_at("towns.size") == 2
    expect second.int_at("towns.1.town_id") == towns[11]
    expect anonymous().get("/disasters/1/advisory?town_id={towns[3]}").text_at("towns.0.name")
      == "Town 3"
    expect total_of("rice").need == 60
  })
}

data PagedTown { town_id: Int }
data ShownPage is Json { towns: List<PagedTown>, next: Text? }

// The ids of the towns on each page of the advisory.
fn paged_towns(query: Str = "") -> List<List<Int>> {
  var pages = List<List<Int>>(), next: Text? = ""
  while next is some(after) {
    reply = anonymous().get("/disasters/1/advisory?after={after}&{query}")
    expect reply.status() == 200
    page = json.decode<ShownPage>(reply.body)
    pages.push(page.towns.map(town => town.town_id))
    next = page.next
  }

  pages
}

test "a reader may ask for up to ten towns at a time, or for one town" {
  with_baras([], () => {
    others = List.filled_by(6, i => make_place("Town {i}"))
    for town in others { _ = send_request(agency(), town, [("water", 10)]) }

    expect paged_towns("limit=3") == [[helpers.palo, 5, 6], [7, 8, 9], [10]]
    expect paged_towns("limit=7") == [[helpers.palo, 5, 6, 7, 8, 9, 10]]
    for limit in [0, 11] {
      expect anonymous().get("/disasters/1/advisory?limit={limit}").status() == 400
    }

    for id in [helpers.baras, helpers.tanauan] { expect paged_towns("town_id={id}") == [[]] }
    expect total_of("water").need == 1460
  })
}

// Towns 1 to 6 have 101, 1, 49, 50, 1 and 100 villages. Each village asks for 40 packs, which hold
// 1,999 contents among them, so 100 villages fit together.
const uneven_towns: Sql = """
  insert into disaster values (1, 'Haiyan', 72);
  insert into item (code, name, unit) select n, n, 'piece' from generate_series(1, 90) n;
  insert into content select n, n, 1 from generate_series(1, 50) n;
  insert into content select pack, n, 1 from generate_series(51, 90) pack, generate_series(1, 50) n
    where (pack, n) <> (90, 50);
  insert into place (name) select n from generate_series(1, 6) n;
  insert into place (name, town_id)
    select generate_series(1, (array[101, 1, 49, 50, 1, 100])[id]), id from place;
  with
    filed as (
      insert into request select id, 1, id, town_id, 1 from place where town_id > 0 returning id),
    signed as (insert into revision (request_id, number, author_id) select id, 1, 1 from filed)
  insert into line select id, 1, pack, 1 from filed, generate_series(51, 90) pack
  """

test "a page ends early where its towns are large, and no town is skipped or repeated" {
  with_rows([uneven_towns], () => {
    expect paged_towns() == [[1], [2, 3, 4], [5], [6]]
    expect total_of("1").need == 302 * 40
  })
}

test "an undeclared overlap is counted in both places, and marked" {
  with_server(() => {
    palo = set_up_palo()
    _ = send_request(agency(), palo.baras, [("water", 400), ("tarp", 9)])
    _ = send_request(agency(), palo.town, [("family_pack", 50)])

    expect total_of("water").need == 1400
    expect shown_town().for_review
      == [ShownDoubt { village_id: palo.baras, item: "water", reason: "undeclared", at_stake: 400 }]
    expect need_at(palo.baras, "water").is_doubtful and need_at(palo.town, "water").is_doubtful
    expect not need_at(palo.baras, "tarp").is_doubtful
      and not need_at(palo.town, "rice").is_doubtful
  })
}

test "a village's revision puts the town's declaration in doubt" {
  with_server(() => {
    palo = set_up_palo()
    id = send_request(agency(), palo.baras, [("water", 300)]).int_at("id")
    _ = send_request(agency(), palo.town, [("water", 1000)], [includes(palo.baras, "water", 300)])
    expect shown_town().for_review.is_empty()

    _ = send_revision(agency(), id, 1, [("water", 450)])
    expect shown_town().for_review is [ShownDoubt { reason: "undeclared", at_stake: 150, .. }]
    expect total_of("water").need == 1150

    _ = send_revision(agency(), id, 2, [])
    expect shown_town().for_review is [ShownDoubt { reason: "outdated", at_stake: 300, .. }]
    expect total_of("water").need == 1000
  })
}
