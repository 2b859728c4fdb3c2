import tasks
import server/scenarios { anonymous }
import ./helpers { agency, make_place, place_body, with_server }

with scenarios

test "the agency lists a town and its villages, each once" {
  with_server(() => {
    expect anonymous().post("/places", place_body("Palo")).status() == 401
    (palo, tanauan) = (make_place("Palo"), make_place("Tanauan"))
    expect agency().post("/places", place_body("San Jose", palo)).int_at("town_id") == palo
    expect agency().post("/places", place_body("San Jose", tanauan)).status() == 201
    expect agency().post("/places", place_body("san jose", palo)).status() == 409
    expect agency().post("/places", place_body("PALO")).status() == 409
    expect agency().post("/places", place_body("Palo ")).status() == 400
    expect agency().get("/places").int_at("items.size") == 4
    expect agency().get("/places?town_id={palo}").int_at("items.size") == 1
  })
}

test "a village belongs to a town, and not to a village" {
  with_server(() => {
    village = make_place("Baras", make_place("Palo"))
    expect agency().post("/places", place_body("Purok", village)).status() == 400
    expect agency().post("/places", place_body("Purok", 99)).status() == 400
  })
}

test "a name is the same however its accents were typed, and has no space at its ends" {
  with_server(() => {
    for town_id in [none, some(make_place("Palo"))] {
      expect agency().post("/places", place_body("Santo Niño", town_id)).status() == 201
      for (name, status) in [
        ("Santo Nin\u{303}o", 409),
        ("SANTO NIÑO", 409),
        ("Santo Niño\u{a0}", 400),
        ("\u{a0}", 400),
        ("Santo Nino", 201),
      ] {
        expect agency().post("/places", place_body(name, town_id)).status() == status
      }
    }
  })
}

test "when a name is listed in three spellings at once, one is kept" {
  with_server(() => {
    names = ["Niño", "Nin\u{303}o", "NIÑO"]
    statuses = simulate(only: [], () => {
      tasks.map_index(3, i => agency().post("/places", place_body(names[i])).status())
    })

    expect statuses.sorted() == [201, 409, 409]
  })
}
