# Relief Requests Counted Once

After a typhoon, a village asks for water, and its town sends a larger request that may include the same need. Adding the two would count that need twice. This HTTP service lets a disaster agency count it once, and publish what each place still lacks.

It works like this:
1. Each town or village files one *request* in a disaster, which is a list of items and quantities. It can send a *revision* later, which replaces the list. A *pack*, such as a family pack, counts as the plain items in it.
2. A town's request can declare an *overlap* with each of its villages, for each item. That says how much of the village's need is `included` in the town's list, and how much is `separate` from it. What's included is counted just once, as the town's.
3. A need that the town has said nothing of is counted in both places, because sending too much is safer than sending too little. It's marked as doubtful if the town's list could include it. The town settles such doubts by a *review*, which changes some of its overlaps and keeps its list.
4. Donors *pledge* goods and ship them, and a place's receivers confirm what arrives. What hasn't been shipped lapses 72 hours after it was pledged, unless the agency gave the disaster other `pledge_hours`.
5. A place can *transfer* goods that it holds to another in the same disaster, as when a town supplies its villages.
6. Anyone can read the *advisory*, which shows what is still needed in each place, and which overlaps are in doubt. It names no donor or officer.

NOTES.md has the rules that must always hold, and the finer ones that aren't here.

## Running it

    stet build
    export ADMIN_TOKEN=$(openssl rand -hex 16)
    kit/bin/with-database tmp/main &

That serves http://127.0.0.1:8080 on a development database, and prints `ready` once it's listening. In production, set `DATABASE_URL` to a database on Postgres 14 or later, which any number of copies can share, and run the program by itself. `HOST` and `PORT` say where it listens, and `HOSTS` lists the names that it answers to. `ADMIN_TOKEN` signs in as the agency.

## An example
Run this in the same shell, on an empty database. The agency can stand in for every role, so this uses its token throughout.

    api() { curl -s "127.0.0.1:8080$1" -H "Authorization: Bearer $ADMIN_TOKEN" "${@:2}"; echo; }

    api /disasters --json '{"name": "Haiyan"}'
    api /places --json '{"name": "Palo"}'
    api /places --json '{"name": "Baras", "town_id": 1}'
    api /items --json '{"code": "water", "name": "Drinking water", "unit": "liter"}'
    api /items --json '{"code": "rice", "name": "Rice", "unit": "kg"}'
    api /items --json '{"code": "family_pack", "name": "Family pack", "unit": "pack",
      "contents": [{"item": "water", "quantity": 20}, {"item": "rice", "quantity": 6}]}'

    # The village asks for 400 liters. Its town asks for 1,000, and says that includes 300 of them.
    api /requests --json '{"disaster_id": 1, "place_id": 2, "lines": [{"item": "water", "quantity": 400}]}'
    api /requests --json '{"disaster_id": 1, "place_id": 1, "lines": [{"item": "water", "quantity": 1000}],
      "overlaps": [{"village_id": 2, "item": "water", "included": 300}]}'

    # 25 packs are pledged to the town, and 10 of them are shipped and arrive.
    api /pledges --json '{"request_id": 2, "line": "water", "item": "family_pack", "quantity": 25}'
    api /pledges/1/shipments --json '{"quantity": 10}'
    api /shipments/1/delivery -X PUT --json '{"quantity": 10}'
    api /disasters/1/advisory

Of water, the `need` is 1,100, with 200 `delivered`, 300 `pledged` and 600 `open`. The town said nothing of the village's other 100 liters, so they're listed in `for_review`. This review says that they're separate from the town's request, which settles the doubt:

    api /requests/2/reviews --json '{"replaces": 1,
      "overlaps": [{"village_id": 2, "item": "water", "separate": 100}]}'

The village is still `waiting` for 300 liters. The town sends on the 200 that it holds, and the village confirms them:

    api /transfers --json '{"from_request_id": 2, "to_request_id": 1, "item": "water", "quantity": 200}'
    api /transfers/1/delivery -X PUT --json '{"quantity": 200}'

## Routes
Send a token as `Authorization: Bearer …`. A field that's marked with ? may be left out. Each list but `/items` takes `limit`, and `after` with the last page's `next`. A write that's repeated within a day with the same `Idempotency-Key` header is only done once, so send one with each pledge, shipment and transfer. A token is never stored, so repeating the call for one gets 409 `already_done`. If its reply was lost, call again with a new key.

| Route | Who, besides the agency | Body or query |
|-|-|-|
| `POST /disasters` | | `name`, `pledge_hours`? |
| `POST /places` | | `name`, and a village's `town_id` |
| `PUT /places/:id/town` | | The `town_id` that a village moves to |
| `POST /items` | | `code`, `name`, `unit`, and a pack's `contents` |
| `POST /accounts`, `GET /accounts` | | `name`, `role` (`agency`, `officer`, `receiver` or `donor`), and an officer's or receiver's `place_id` |
| `POST` or `DELETE /accounts/:id/token` | | Replaces or revokes its token. Account 1 gets 409, since its token is `ADMIN_TOKEN` |
| `POST /requests` | The place's officers | `disaster_id`, `place_id`, `lines`, `overlaps`? |
| `POST /requests/:id/revisions` | The place's officers | `replaces` (the current revision), `lines`, `overlaps`? |
| `POST /requests/:id/reviews` | The town's officers | `replaces`, and just the `overlaps` to change |
| `POST /pledges` | Donors | `request_id`, `line`, `quantity`, and `item` if that isn't the line's own |
| `POST /pledges/:id/shipments` | Its donor | `quantity` |
| `POST /pledges/:id/withdrawal` | Its donor | Releases the unshipped part |
| `PUT /shipments/:id/delivery` | The place's receivers | The `quantity` that arrived |
| `GET /pledges`, `/pledges/:id` | Its donor, and the place's people | `request_id`? |
| `GET /shipments` | The same | `request_id`?, `pledge_id`?, `is_confirmed`? |
| `POST /transfers` | The sending place's officers | `from_request_id`, `to_request_id`, `item`, `quantity` |
| `PUT /transfers/:id/delivery` | The destination's receivers | The `quantity` that arrived |
| `POST /transfers/:id/cancellation` | The sending place's officers, until it's confirmed | Makes it count for nothing |
| `GET /transfers`, `/transfers/:id` | Its two places' people | `request_id`? (either end), `status`? (`in_transit`, `confirmed` or `cancelled`) |
| `GET /requests`, `/requests/:id`, `/requests/:id/revisions/:number` | Anyone signed in | `disaster_id`?, `place_id`?, `town_id`? |
| `GET /places`, `/items` | Anyone signed in | `town_id`? for places |
| `GET /disasters/:id/totals` | Anyone signed in | Adds up all of the towns |
| `GET /disasters/:id/advisory` | The public | `town_id`?. A page has up to ten towns, and fewer if they're large or busy |
| `GET /disasters`, `/healthz` | The public | |

### Revisions and reviews
**A revision gives the whole need since the disaster began, including what has arrived.** A village that asked for 400 and has had 300 still asks for 400. If it revises to the 100 that it lacks, the advisory shows nothing `unmet`, and pledges to it get 409.

An overlap has a `village_id`, an `item` or a pack, and the parts `included` and `separate`. It's kept as plain items, and entries that share a content add up. In a first filing or a revision, a part that's left out is 0. In a review, a part that no entry gives keeps what's in force for that village and plain item, or 0 if there's nothing, and an entry with neither part gets 400. A review that gives 0 for both parts takes an overlap back.

### Moving a village
A village that's moved is its new town's in every disaster, and keeps its people, requests, pledges, shipments and transfers. The move gets 409 for the first of these that applies, in any disaster:
- `name_taken`, if the new town has a village of its name.
- `overlap_declared`, while a request of its old town has an overlap with it.
- `revision_needed`, if such a request has `included` some of it at any time since the town last sent its `lines`, counting that call. A review keeps the lines, so taking the overlap back by one isn't enough.

The last two name the request. Revise it with no overlap for the village, and **lower the town's list by what it had included**, or that need will be counted in both towns. The service can't check this: any such revision frees the village, even one with the same lines. What was only ever `separate` may be taken back by a review with two zeros instead.

## How large a town may be
A town of up to **200,000 each of rows, requests, lines, pledges, shipments and transfers** in a disaster is published, added into the totals and open to pledges and transfers, with any overlaps and doubts that it may have. A row is one place and one plain item that it asks for or has had, from a donor or by a transfer. The rest of the catalog doesn't count. Lines are those of the revisions in force, however many came before, and transfers are those to or from any of its places. A town may have up to **50,000 overlaps**, with its packs opened, which is 50 items for each of 1,000 villages.

Nothing is refused for passing those 200,000, not even a move. A larger town is served too, so long as a call about it takes no more than 3 GiB of memory and 30 s. One of 538,200 rows is tested. Give each copy at least 4 GiB, since a page of 200,000 rows with the longest texts is 370 MB of JSON, and 8 GiB for a town of millions of rows. A transaction may compute for all of its 30 s, so a copy that freezes holds its locks that long.

Pledges to one town take turns, so some of a crowd may get 503. In a town with 199,500 each of pledges, shipments and transfers, one pledge took 0.6 s. When 16 came at once, 5 of them got 503 after about 30 s.

## Reading the advisory
Each town has its `totals`, its `places` with a row for each plain item, and the overlaps that are `for_review`. A place *holds* its `received`, plus `transferred_in`, less `transferred_out`.

| Field | Meaning |
|-|-|
| `requested` | What the current list asks for, with its packs opened |
| `overlap` | The part of a village's request that's counted in its town's row |
| `need` | `requested` less `overlap` |
| `delivered`, `unmet` | The parts of `need` that the goods which are held do and don't meet |
| `in_transit`, `pledged`, `open` | The parts of `unmet` that are on the road from a donor or another place, only promised, and taken by nobody |
| `received`, `surplus` | All that donors have delivered to the place, and the goods that are held and meet no need |
| `transferred_in`, `transferred_out` | What was confirmed at the place by transfers, and all that it has sent, arrived or not |
| `waiting` | A village's `requested` less what it holds, kept between 0 and its `overlap`. A town's own row has 0 |
| `can_pledge` | How much more the place could use, and so may be pledged. A village's includes what's open of its overlap, so don't add these up |
| `can_receive` | How much may be transferred to the place. A village's is `requested` less what it holds and all that's on the road to it, and at least 0. A town's is `unmet` less `in_transit`. Don't add these up either |
| `is_doubtful` | The row is one end of an overlap in `for_review` |

A pledge or a transfer gets 409 if it's for more than `can_pledge` or `can_receive`. For a pack, that's rounded up to a whole one, by whichever content allows the most.

What's sent to a village meets its own part first, and then its overlap, which shows in the town's row.

An overlap is `undeclared` if the village asks for more than the town has called `included` or `separate`, and some of the town's request isn't matched to a need that a village has filed. It's `outdated` if the town includes some, and the village asks for less than the town has spoken for. `at_stake` is how much it might add to the total wrongly.

## What's proved, and what's tested
A rule that's proved holds for every input, and `stet prove` checks that. One that's only tested has been tried on the cases that `stet test` runs.

### Proved
The proofs cover the arithmetic and some of the checks. Reading the database, sorting its rows into places and towns, and each route's use of the proved code are only tested.

The proofs say what a call answers, and not that it answers in time. A call fails if a sum doesn't fit in 64 bits, a code isn't in the catalog, or the database has a place holding less than nothing.

These are proved of a town's part of the advisory (`reconcile.report`), given its places' lists, overlaps, pledges and sums of transfers:
- Each place that has filed is shown, with one row for each item that it asks for or has had. Every number in that row is exactly what the table above describes, with packs counted by their contents, and so is `is_doubtful`.
- In every row and total, `requested` is `overlap` plus `need`, `need` is `delivered` plus `unmet`, and `unmet` is `in_transit` plus `pledged` plus `open`.
- In the town's total, `received` is `delivered` plus `surplus` plus `transferred_out`, less `transferred_in`. For a whole disaster, `transferred_out` less `transferred_in` is what transfers have on the road or have lost, but that's only tested.
- A village whose need its town has `included` is `waiting` until it holds all that it asks for, whatever is on the road.

These also rely on what the database keeps true, that a place has one request and a town includes no more than it asks for (src/proofs/published.stet):
- The places' rows add up to the town's total, in each of its columns.
- That total counts an included need once. It's never below the town's request, or below its villages' together, and one village's surplus never hides another's need.
- Each unit that's held is counted once, as delivered or as surplus, and nothing that's only pledged or on the road is counted as either.
- `for_review` has every overlap that's `undeclared` or `outdated`, and no other, with the right `reason` and `at_stake`. A village that hasn't filed is never listed, whatever its town has declared.

These are proved of the other parts, each by itself:
- Adding towns' reports to a disaster's totals adds exactly their totals, and lists each item once.
- If a town's request includes more of its villages' needs than it has declared, its total `need` is too high by at most the sum of their `at_stake`. That assumes that what it called `separate` really is. It doesn't cover a village that has moved away, whose need may still be in the old town's request, unmarked.
- Several towns are only worked out together if their entries come to at most 200,000, and the check on that takes no fewer than fit. NOTES.md says what an entry is. Counting them is only tested, and so is ending a page by its pledges, shipments and transfers.
- Pledging an item to a place lowers `open` in the town's total by just that much, up to the place's `can_pledge`. It never lowers `unmet`.
- The limit on a pledge is the place's `can_pledge`, and on a transfer its `can_receive`. It's rounded up to a whole pack as described above. Which of a pack's contents count is only tested.
- When a village with none of its need included changes towns, the old town's total falls by just that village's row, and the new town's rises by it. The amounts in the towns' own rows stay as they were, though their doubts may change. That a move changes nothing else is only tested.
- The check on goods that a place sends, or that a correction or a cancellation takes back, passes just when the place holds enough of every item in them.
- A pledge's unshipped part counts as pledged until the moment that it lapses or is withdrawn, and never as delivered. What was shipped doesn't lapse.
- The overlaps of a filing or a revision that's accepted are kept as their contents, with 0 for a part that's left out. A review changes just the figures that it gives, even to zero, and keeps the rest, dropping any overlap that's then two zeros.
- The check on a town's overlaps passes just when there are at most 50,000, and they include no more of any item than the town asks for.
- No route is set to ignore its `Idempotency-Key`. That a repeat changes nothing is only tested, on each route that saves.
- The check on who acts for a place passes just for the agency, and for that place's people in the role that a route asks for. That it takes an officer to file, send or cancel, and a receiver to confirm, is only tested.

### Checked by the database, at each commit
These aren't proved, but Postgres refuses a change that breaks one, whichever route or program makes it. src/database.stet has them. Most look at the change, so they weren't run on rows from before they were added.
- A place has one request in a disaster, which is counted in its own town. It's at its latest revision, and its number only ever goes up by one.
- A revision, its lines and its overlaps stay as they were filed. Nothing is added to them later, changed or removed.
- A town includes no more than it asks for, and only from its own villages. A pack's contents can't be added to, changed or removed.
- Only a village changes towns, and only to a town. All of its requests go with it, at the revisions that they're at, and it leaves behind no overlap in force, nor a need that was included since the town last sent its lines. Where a move races with a filing, that needs both to be serializable, as the server's are.
- A pledge stays with its request, and can only be withdrawn. Shipments stay with their pledge, don't come to more than it, and aren't begun once it has lapsed or been withdrawn.
- A shipment begins in transit. Its delivery is no more than was shipped, and can be corrected but not removed. So no revision can lose one.
- A transfer begins in transit, between two requests of one disaster. It can only be confirmed, for no more than was sent, corrected or cancelled for good.
- No transfer, correction or cancellation leaves a place holding less than nothing. Where two race, that needs both to be serializable, as the server's are.

### Only tested
- The SQL reads the catalog and the revisions in force, and gives each place its own rows, under its own town.
- The SQL adds up each pledge's shipments, and adds together the pledges that count alike, keeping lapsed and withdrawn ones apart. It adds up each transfer at both of its ends, unless that's cancelled.
- The routes call the proved functions with the right values, and save and send what those return. That includes which place and goods each check is about.
- The totals and the advisory's pages have every town once.
- Each row has the right `unit`, the lists are in order, and no doubt is listed twice.
- Valid overlaps aren't refused, including those that a request shows. A review's entry that has neither part is.
- A pledge shows the right `status`, `lost` and `released`.
- The right moves are refused, and a moved village's people, pledges, shipments and transfers carry on.
- Each role may do just what the table of routes says, and only a transfer's own people see it. A revoked token saves nothing, and outsiders can't tell who made a pledge.
- The rules hold when callers race. The tests have two donors for one need, two revisions, two receivers, and a shipment against its pledge's lapse. Transfers race with each other, corrections and cancellations. Moves race with each other, filings, overlaps and new names.
- A town's memory goes by its rows and overlaps, and the largest fits in a call's memory and time.
- Calls about what's in force don't go through earlier revisions. That rests on how Postgres plans them, so the scripts count the rows that it reads.

## Running the checks

    stet prove --thorough
    stet test --thorough --scripts

The tests in src/ run the server on Postgres. One set compares every figure that it publishes with a slow model, which lists each unit of need. Another tries every route as every role.

The scripts in test/ run two built copies on one database, with racing callers and with towns at the limits. Most of them need `psql`. The scripts in slow/ go further, and take too long to run with the others, so each says how to run it by hand. Every script begins by saying what it tries.
