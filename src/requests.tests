import tasks
import server/scenarios
import ./helpers { agency, make_user, send_request, send_revision, set_up_palo, with_server }

with scenarios

test "an officer submits one request for their place" {
  with_server(() => {
    palo = set_up_palo()
    ann = make_user("ann", "officer", palo.baras)
    id = send_request(ann, palo.baras, [("water", 300), ("family_pack", 5)]).int_at("id")
    expect send_request(ann, palo.baras, [("rice", 1)]).text_at("code") == "already_requested"

    shown = make_user("di", "donor").get("/requests/{id}")
    expect shown.int_at("revision") == 1 and shown.int_at("author_id") == 2
    expect shown.json_at("lines")
      == `[{"item":"family_pack","quantity":5},{"item":"water","quantity":300}]`
    expect ann.get("/requests?disaster_id=1&town_id={palo.town}").int_at("items.0.id") == id
    expect ann.get("/requests?place_id={palo.town}").int_at("items.size") == 0
    expect ann.get("/requests/99").status() == 404
  })
}

test "only a place's officers and the agency ask for it" {
  with_server(() => {
    palo = set_up_palo()
    for other in [
      make_user("town", "officer", palo.town),
      make_user("neighbor", "officer", palo.cogon),
      make_user("receiver", "receiver", palo.baras),
      make_user("donor", "donor"),
    ] {
      expect send_request(other, palo.baras, [("water", 1)]).status() == 403
    }

    expect send_request(agency(), palo.baras, [("water", 1)]).status() == 201
  })
}

test "a list has known items, each once, in sane amounts" {
  with_server(() => {
    town = set_up_palo().town
    expect send_request(agency(), town, [("gold", 1)]).text_at("field") == "lines[0].item"
    expect send_request(agency(), town, [("rice", 1), ("rice", 2)]).status() == 400
    expect send_request(agency(), town, [("rice", 0)]).status() == 400
    expect send_request(agency(), town, [("family_pack", 50_000_001)]).status() == 400
    expect send_request(agency(), 99, [("rice", 1)]).text_at("field") == "place_id"
    expect send_request(agency(), town, [("family_pack", 50_000_000)]).status() == 201
  })
}

test "a revision replaces the whole list, and the earlier one can still be read" {
  with_server(() => {
    palo = set_up_palo()
    ann = make_user("ann", "officer", palo.baras)
    id = send_request(ann, palo.baras, [("water", 300), ("tarp", 5)]).int_at("id")
    expect send_revision(make_user("bo", "officer", palo.town), id, 1, []).status() == 403
    expect send_revision(ann, id, 1, [("gold", 1)]).status() == 400
    expect send_revision(ann, id, 1, [("water", 200)]).int_at("revision") == 2
    for replaces in [1, 3] {
      expect send_revision(ann, id, replaces, [("water", 900)]).text_at("code") == "stale_revision"
    }

    expect ann.get("/requests/{id}").int_at("author_id") == 2

    expect ann.get("/requests/{id}").json_at("lines") == `[{"item":"water","quantity":200}]`
    expect ann.get("/requests/{id}/revisions/1").int_at("lines.size") == 2
    expect ann.get("/requests/{id}/revisions/3").status() == 404
  })
}

test "when two officers submit or revise at once, one is told" {
  with_server(() => {
    town = set_up_palo().town
    officers = [make_user("ann", "officer", town), make_user("bo", "officer", town)]
    first = tasks.map_index(2, i => send_request(officers[i], town, [("rice", i + 1)]).status())
    expect first.sorted() == [201, 409]

    id = agency().get("/requests").int_at("items.0.id")
    next = tasks.map_index(2, i => send_revision(officers[i], id, 1, [("tarp", i + 1)]).status())
    expect next.sorted() == [201, 409]
    expect agency().get("/requests/{id}").int_at("lines.0.quantity")
      == if next[0] == 201 { 1 } else { 2 }
  })
}
