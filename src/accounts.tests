import tasks
import server/db { Schema }
import server/scenarios { Reply, TestClient, move_clock, wait }
import server/test_db
import ./database
import ./main
import ./helpers {
  Palo, account_body, agency, make_place, make_user, send_arrival, send_delivery, send_move,
  send_pledge, send_request, send_shipment, send_transfer, set_up_palo, with_server, with_token,
}

with scenarios

test "only the agency hands out tokens, and a new token ends the last one" {
  with_server(() => {
    ann = make_user("ann", "officer", make_place("Palo"))
    expect ann.post("/accounts/2/token", "").status() == 403
    expect ann.post("/accounts", account_body("bo", "agency")).status() == 403
    expect ann.get("/accounts").status() == 403
    expect agency().get("/accounts").text_at("items.1.role") == "officer"

    again = with_token("ann", agency().post("/accounts/2/token", "").text_at("token"))
    expect ann.get("/places").status() == 401 and again.get("/places").status() == 200
    expect agency().delete("/accounts/2/token").status() == 204
    expect again.get("/places").status() == 401
  })
}

test "officers and receivers have a place, and nobody else does" {
  with_server(() => {
    palo = make_place("Palo")
    for (role, is_local) in [
      ("officer", true),
      ("receiver", true),
      ("donor", false),
      ("agency", false),
    ] {
      placed = agency().post("/accounts", account_body("ann", role, palo))
      placeless = agency().post("/accounts", account_body("ann", role))
      expect (placed.status(), placeless.status()) == if is_local { (201, 400) } else { (400, 201) }
    }

    expect agency().post("/accounts", account_body("ann", "officer", 99)).status() == 400
  })
}

fn ask_for_token(key: Str) -> Reply {
  agency().with_header("idempotency-key", key).post("/accounts/2/token", "")
}

fn status_with(given: Reply) -> Int {
  with_token("ann", given.text_at("token")).get("/places").status()
}

fn is_already_done(reply: Reply) -> Bool {
  reply.status() == 409
    and reply.text_at("code") == "already_done"
    and not reply.body.contains(`"token"`)
}

test "a repeated call for a token neither replaces it nor reopens the account" {
  with_server(() => {
    _ = agency().post("/accounts", account_body("ann", "officer", make_place("Palo")))
    first = ask_for_token("k1")
    expect first.status() == 201
    expect is_already_done(ask_for_token("k1")) and status_with(first) == 200

    expect agency().delete("/accounts/2/token").status() == 204
    move_clock(23h)
    expect is_already_done(ask_for_token("k1")) and status_with(first) == 401
    expect test_db.rows("select id from account where token_hash is not null").is_empty()

    second = ask_for_token("k2")
    expect second.status() == 201 and status_with(second) == 200
  })
}

test "of eight calls at once for a token, with one key, just one gets it" {
  with_server(() => {
    _ = agency().post("/accounts", account_body("ann", "officer", make_place("Palo")))
    replies = simulate(only: [], () => tasks.map_index(8, _ => ask_for_token("k3")))
    expect replies.count(reply => is_already_done(reply)) == 7
    expect replies.any(reply => reply.status() == 201 and status_with(reply) == 200)
  })
}

// Makes a call that has been signed in before `meanwhile` runs, and whose body only arrives after.
fn straddling(client: TestClient, call: fn(TestClient) -> Reply, meanwhile: fn()) -> Reply {
  (reply, _) = tasks.all(
    () => call(client.with_slow_body(1s)),
    () => {
      wait(200ms)
      meanwhile()
    },
  )

  reply
}

test "a token that has been revoked can't get itself a new one" {
  with_server(() => {
    reply = straddling(
      make_user("thief", "agency"),
      thief => thief.post("/accounts/2/token", `{    }`),
      () => { expect agency().delete("/accounts/2/token").status() == 204 },
    )
    expect reply.status() == 401
  })
}

data Write { role: Text, method: Text = "POST", path: Text, body: Text = `{    }` }

// One for each route that saves. Each succeeds after `set_up_shipment`.
const writes: List<Write> = [
  Write { role: "agency", path: "/accounts", body: `{"name":"bo","role":"agency"}` },
  Write { role: "agency", path: "/accounts/3/token" },
  Write { role: "agency", method: "DELETE", path: "/accounts/3/token" },
  Write { role: "agency", path: "/places", body: `{"name":"Tanauan"}` },
  Write { role: "agency", path: "/disasters", body: `{"name":"Rai"}` },
  Write { role: "agency", path: "/items", body: `{"code":"soap","name":"Soap","unit":"bar"}` },
  Write { role: "agency", path: "/requests", body: `{"disaster_id":1,"place_id":2,"lines":[]}` },
  Write { role: "officer", path: "/requests/1/revisions", body: `{"replaces":1,"lines":[]}` },
  Write { role: "officer", path: "/requests/1/reviews", body: `{"replaces":1,"overlaps":[]}` },
  Write { role: "donor", path: "/pledges", body: `{"request_id":1,"line":"water","quantity":1}` },
  Write { role: "donor", path: "/pledges/1/shipments", body: `{"quantity":1}` },
  Write { role: "donor", path: "/pledges/1/withdrawal" },
  Write { role: "receiver", method: "PUT", path: "/shipments/1/delivery", body: `{"quantity":1}` },
  Write {
    role: "officer",
    path: "/transfers",
    body: `{"from_request_id":1,"to_request_id":2,"item":"water","quantity":1}`,
  },
  Write { role: "officer", path: "/transfers/1/cancellation" },
  Write { role: "agency", method: "PUT", path: "/transfers/1/delivery", body: `{"quantity":1}` },
  Write { role: "agency", method: "PUT", path: "/places/3/town", body: `{"town_id":4}` },
]

// Returns account 2, which has this role in a shipment to Palo. Palo is sending Cogon some of an
// earlier one.
fn set_up_shipment(role: Str) -> TestClient {
  Palo { town, cogon, .. } = set_up_palo()
  user = make_user("ann", role, if role is "officer" | "receiver" { town } else { none })
  other = make_user("di", "donor")
  donor = if role == "donor" { user } else { other }
  _ = send_request(agency(), town, [("water", 9)])
  _ = send_pledge(donor, 1, "water", 5)
  for quantity in [1, 3] { expect send_shipment(donor, 1, quantity).status() == 201 }
  _ = send_delivery(agency(), 2, 3)
  _ = send_request(agency(), cogon, [("water", 9)])
  expect send_transfer(agency(), 1, 2, 1).status() == 201 and make_place("Tolosa") == 4
  user
}

type Fate = kept | revoked | replaced

test "a write is only saved if its token still stands when its transaction begins" {
  (write, fate) = (each(writes), each(Fate.all))
  with_server(() => {
    user = set_up_shipment(write.role)
    reply = straddling(
      user,
      slow => slow.call(write.method, write.path, write.body),
      () => {
        match fate {
          :kept => {}
          :revoked => { expect agency().delete("/accounts/2/token").status() == 204 }
          :replaced => {
            expect agency().post("/accounts/2/token", "").status() == 201
          }
        }
      },
    )

    if fate == :kept { expect reply.status() / 100 == 2 } else { expect reply.status() == 401 }
  })
}

test "a write that's repeated within a day with its key is done once, on every route" {
  write = each(writes)
  with_server(() => {
    user = set_up_shipment(write.role).with_header("idempotency-key", "k1")
    before = test_db.read_rows()
    first = user.call(write.method, write.path, write.body)
    expect first.status() / 100 == 2 and test_db.read_rows() != before

    // A repeat mustn't undo what has happened since.
    _ = agency().post("/accounts/3/token", "")
    _ = send_move(agency(), 3, 1)
    _ = send_arrival(agency(), 1, 0)
    move_clock(23h)
    saved = test_db.read_rows()
    again = user.call(write.method, write.path, write.body)
    expect test_db.read_rows() == saved
    expect (again.status(), again.body) == (first.status(), first.body) or is_already_done(again)
  })
}

test "ADMIN_TOKEN is a setting, so a call to revoke it is refused" {
  with_server(() => { expect agency().delete("/accounts/1/token").status() == 409 })
}

test "a token stops working exactly if the call to end it succeeds, for every account" {
  (id, method) = (each(1..=5), each("DELETE", "POST"))
  with_server(() => {
    palo = make_place("Palo")
    holders = [
      agency(),
      make_user("ann", "agency"),
      make_user("bo", "officer", palo),
      make_user("cy", "receiver", palo),
      make_user("di", "donor"),
    ]
    has_ended = agency().call(method, "/accounts/{id}/token", "").status() / 100 == 2
    expect holders[id - 1].get("/places").status() == if has_ended { 401 } else { 200 }
    expect has_ended or id == 1
  })
}

test "an upgrade ends a token that was stored for the admin, and keeps the others" {
  test_db.run(
    main.main,
    database.Migrations.steps[..33],  // Those before admin_has_no_stored_token.
    settings: ["ADMIN_TOKEN=some-other-admin-token"],
    inserts: [
      "update account set token_hash = sha256('admins')",
      "insert into account (name, role, token_hash) values ('ann', 'agency', sha256('anns'))",
    ],
    () => {
      expect with_token("admin", "admins").get("/accounts").status() == 401
      expect with_token("ann", "anns").get("/accounts").status() == 200
    },
  )
}
