import server/scenarios
import ./helpers { agency, make_items, make_user, with_server }

with scenarios

fn post_pack(contents: Str) -> Int {
  body = `{"code":"kit","name":"Kit","unit":"kit","contents":` + contents + "}"
  agency().post("/items", body).status()
}

test "the catalog lists each item and pack with its contents" {
  with_server(() => {
    make_items()
    donor = make_user("di", "donor")
    listed = donor.get("/items")
    expect listed.text_at("items.0.code") == "family_pack"
    expect listed.json_at("items.0.contents")
      == `[{"item":"rice","quantity":6},{"item":"water","quantity":20}]`
    expect listed.json_at("items.1.contents") == `[{"item":"rice","quantity":1}]`

    expect donor.post("/items", `{"code":"soap","name":"Soap","unit":"bar"}`).status() == 403
    expect agency().post("/items", `{"code":"rice","name":"Rice","unit":"sack"}`).status() == 409
    expect agency().post("/items", `{"code":"Rice","name":"Rice","unit":"sack"}`).status() == 400
  })
}

test "a pack holds only plain items, each once" {
  with_server(() => {
    make_items()
    expect post_pack(`[]`) == 400
    expect post_pack(`[{"item":"kit","quantity":1}]`) == 400
    expect post_pack(`[{"item":"family_pack","quantity":1}]`) == 400
    expect post_pack(`[{"item":"rice","quantity":0}]`) == 400
    expect post_pack(`[{"item":"rice","quantity":1},{"item":"rice","quantity":2}]`) == 400
    expect post_pack(`[{"item":"rice","quantity":1}]`) == 201
  })
}
