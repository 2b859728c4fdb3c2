# Relief Requests Counted Once

An HTTP service for a disaster agency. Villages and towns ask for goods, donors pledge and ship them, and receivers confirm what arrives. The service removes the overlaps that towns declare, counts packs by their contents, releases stale pledges, and publishes what is still needed in each place. It keeps its data in Postgres 14 or later, which any number of copies can share. NOTES.md has the decisions that the brief left open.

## Running it

    stet build
    export ADMIN_TOKEN=$(openssl rand -hex 16)
    kit/bin/with-database tmp/main &

That serves http://127.0.0.1:8080 on a development database. In production, set `DATABASE_URL` and run the program by itself. `HOST` and `PORT` say where it listens, and `HOSTS` lists the names that it answers to. `ADMIN_TOKEN` signs in as the agency.

## An example
The agency can stand in for every role, so this uses its token throughout.

    api() { curl -s "127.0.0.1:8080$1" -H "Authorization: Bearer $ADMIN_TOKEN" "${@:2}"; echo; }

    api /disasters --json '{"name": "Haiyan"}'
    api /places --json '{"name": "Palo"}'
    api /places --json '{"name": "Baras", "town_id": 1}'
    api /items --json '{"code": "water", "name": "Drinking water", "unit": "liter"}'
    api /items --json '{"code": "rice", "name": "Rice", "unit": "kg"}'
    api /items --json '{"code": "family_pack", "name": "Family pack", "unit": "pack",
      "contents": [{"item": "water", "quantity": 20}, {"item": "rice", "quantity": 6}]}'

    # The village asks for 400 liters. Its town asks for 1,000, and says that includes 300 of them.
    api /requests --json '{"disaster_id": 1, "place_id": 2, "lines": [{"item": "water", "quantity": 400}]}'
    api /requests --json '{"disaster_id": 1, "place_id": 1, "lines": [{"item": "water", "quantity": 1000}],
      "overlaps": [{"village_id": 2, "item": "water", "included": 300}]}'

    # 25 packs are pledged to the town, and 10 of them are shipped and arrive.
    api /pledges --json '{"request_id": 2, "line": "water", "item": "family_pack", "quantity": 25}'
    api /pledges/1/shipments --json '{"quantity": 10}'
    api /shipments/1/delivery -X PUT --json '{"quantity": 10}'
    api /disasters/1/advisory

Of water, the `need` is 1,100, with 200 `delivered`, 300 `pledged` and 600 `open`. The town said nothing of the village's other 100 liters, so they're listed in `for_review`. This settles that:

    api /requests/2/reviews --json '{"replaces": 1,
      "overlaps": [{"village_id": 2, "item": "water", "included": 300, "separate": 100}]}'

## Routes
Send a token as `Authorization: Bearer …`. A list takes `limit`, and `after` with the last page's `next`. A write that's repeated with the same `Idempotency-Key` header is only done once, so send one with each pledge and shipment.

| Route | Who, besides the agency | Body or query |
|-|-|-|
| `POST /disasters` | | `name`, `pledge_hours`? |
| `POST /places` | | `name`, and a village's `town_id` |
| `POST /items` | | `code`, `name`, `unit`, and a pack's `contents` |
| `POST /accounts`, `GET /accounts` | | `name`, `role` (`agency`, `officer`, `receiver` or `donor`), and an officer's or receiver's `place_id` |
| `POST` or `DELETE /accounts/:id/token` | | Replaces or revokes its token |
| `POST /requests` | The place's officers | `disaster_id`, `place_id`, `lines`, `overlaps`? |
| `POST /requests/:id/revisions` | The place's officers | `replaces` (the current revision), `lines`, `overlaps`? |
| `POST /requests/:id/reviews` | The town's officers | `replaces`, and just the `overlaps` to change |
| `POST /pledges` | Donors | `request_id`, `line`, `quantity`, and `item` if that isn't the line's own |
| `POST /pledges/:id/shipments` | Its donor | `quantity` |
| `POST /pledges/:id/withdrawal` | Its donor | Releases the unshipped part |
| `PUT /shipments/:id/delivery` | The place's receivers | The `quantity` that arrived |
| `GET /pledges`, `/pledges/:id` | Its donor, and the place's people | `request_id`? |
| `GET /shipments` | The same | `request_id`?, `pledge_id`?, `is_confirmed`? |
| `GET /requests`, `/requests/:id`, `/requests/:id/revisions/:number` | Anyone signed in | `disaster_id`?, `place_id`?, `town_id`? |
| `GET /places`, `/items` | Anyone signed in | `town_id`? for places |
| `GET /disasters/:id/totals` | Anyone signed in | Adds up all of the towns |
| `GET /disasters/:id/advisory` | The public | `town_id`?. It has ten towns to a page |
| `GET /disasters`, `/healthz` | The public | |

## Reading the advisory
Each town has its `totals`, its `places` with a row for each plain item, and the overlaps that are `for_review`.

| Field | Meaning |
|-|-|
| `requested` | What the current list asks for, with its packs opened |
| `overlap` | The part of a village's request that's counted in its town's row |
| `need` | `requested` less `overlap` |
| `delivered`, `unmet` | The parts of `need` that confirmed deliveries have and haven't met |
| `in_transit`, `pledged`, `open` | The parts of `unmet` that are shipped, only promised, and taken by nobody |
| `received`, `surplus` | All that was confirmed at the place, and the delivered goods that meet no need |
| `can_pledge` | How much more the place could use. A village's includes what's open of its overlap, so don't add these up |
| `is_doubtful` | The row is one end of an overlap in `for_review` |

What's sent to a village meets its own part first, and then its overlap, which shows in the town's row.

An overlap is `undeclared` if the village asks for more than the town has called `included` or `separate`, and the town's request has room for it. It's `outdated` if the town includes some, and the village asks for less than the town has spoken for. `at_stake` is how much it might add to the total wrongly.

## What's proved, and what's tested
These are proved for every input whose sums fit in 64 bits. They're about the arithmetic, given the figures that it's handed.
- A town's total for an item counts an included need once. If the town includes no more than it asks for, that total is never below the town's request, or below its villages' together, and one village's surplus never hides another's need.
- In that total, only deliveries reduce what's unmet, and each unit that arrived is counted once, as delivered or as surplus. What's open is what would still be lacking if all that's shipped and pledged arrived.
- In every row and total, `requested` is `overlap` plus `need`, `need` is `delivered` plus `unmet`, and `unmet` is `in_transit` plus `pledged` plus `open`.
- A pledge's unshipped part counts as pledged until the moment that it lapses or is withdrawn, and never as delivered. What was shipped doesn't lapse.
- A list of packs and items counts as exactly its contents.
- An overlap is found doubtful in exactly the two cases above.

The database refuses a second request for a place in one disaster, shipments beyond their pledge, and a delivery beyond its shipment. That a town includes no more than it asks for is checked on every write.

The rest is only tested: reading the right rows and handing them to that arithmetic, that a revision replaces the last and keeps its deliveries, how a total is split among places, the sum across towns, `at_stake`, the limit on a pledge, and who may do what. The tests run the server on Postgres, compare it with a model that lists every unit of need, and race its callers. A script runs two built copies with the largest lists.
