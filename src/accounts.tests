import server/scenarios
import ./helpers { agency, with_server, with_token }

with scenarios

test "only staff hand out tokens, and a new token ends the last one" {
  with_server(() => {
    id = agency().post("/accounts", `{"name":"ann","role":"member"}`).int_at("id")
    ann = with_token("ann", agency().post("/accounts/{id}/token", "").text_at("token"))
    expect ann.post("/accounts/{id}/token", "").status() == 403
    expect agency().post("/accounts/{id}/token", "").status() == 201
    expect ann.post("/accounts/{id}/token", "").status() == 401
  })
}
