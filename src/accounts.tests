import tasks
import server/scenarios { Reply, TestClient, wait }
import ./helpers { account_body, agency, make_place, make_user, with_server, with_token }

with scenarios

test "only the agency hands out tokens, and a new token ends the last one" {
  with_server(() => {
    ann = make_user("ann", "officer", make_place("Palo"))
    expect ann.post("/accounts/2/token", "").status() == 403
    expect ann.post("/accounts", account_body("bo", "agency")).status() == 403
    expect ann.get("/accounts").status() == 403
    expect agency().get("/accounts").text_at("items.1.role") == "officer"

    again = with_token("ann", agency().post("/accounts/2/token", "").text_at("token"))
    expect ann.get("/places").status() == 401 and again.get("/places").status() == 200
    expect agency().delete("/accounts/2/token").status() == 204
    expect again.get("/places").status() == 401
  })
}

test "officers and receivers have a place, and nobody else does" {
  with_server(() => {
    palo = make_place("Palo")
    for (role, is_local) in [
      ("officer", true),
      ("receiver", true),
      ("donor", false),
      ("agency", false),
    ] {
      placed = agency().post("/accounts", account_body("ann", role, palo))
      placeless = agency().post("/accounts", account_body("ann", role))
      expect (placed.status(), placeless.status()) == if is_local { (201, 400) } else { (400, 201) }
    }

    expect agency().post("/accounts", account_body("ann", "officer", 99)).status() == 400
  })
}

// Makes a call that has been signed in before `meanwhile` runs, and whose body only arrives after.
fn straddling(client: TestClient, call: fn(TestClient) -> Reply, meanwhile: fn()) -> Reply {
  (reply, _) = tasks.all(
    () => call(client.with_slow_body(1s)),
    () => {
      wait(200ms)
      meanwhile()
    },
  )

  reply
}

test "a token that has been revoked can't get itself a new one" {
  with_server(() => {
    reply = straddling(
      make_user("thief", "agency"),
      thief => thief.post("/accounts/2/token", `{    }`),
      () => { expect agency().delete("/accounts/2/token").status() == 204 },
    )
    expect reply.status() == 401
  })
}
