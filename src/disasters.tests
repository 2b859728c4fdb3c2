import json
import server/scenarios { anonymous }
import ./helpers { agency, make_user, with_server }

with scenarios

test "the agency opens a disaster, and anyone can find it" {
  with_server(() => {
    expect make_user("di", "donor").post("/disasters", `{"name":"Haiyan"}`).status() == 403
    expect agency().post("/disasters", `{"name":"Haiyan"}`).int_at("pledge_hours") == 72
    expect agency().post("/disasters", `{"name":"haiyan"}`).status() == 409
    expect agency().post("/disasters", `{"name":"Rai","pledge_hours":0}`).status() == 400
    expect agency().post("/disasters", `{"name":"Rai","pledge_hours":24}`).status() == 201
    expect anonymous().get("/disasters").int_at("items.1.pledge_hours") == 24
  })
}

test "a disaster's name is the same however its accents were typed" {
  with_server(() => {
    for (name, status) in [("El Nin\u{303}o", 201), ("EL NIÑO", 409)] {
      expect agency().post("/disasters", json.object().put("name", name).finish()).status()
        == status
    }
  })
}
