# Reviews

## 2027-01-09, after moves were added
I ran two built copies on one Postgres 15, on 4 cores. I tried odd names, ids, cursors and bodies, other people's pledges, repeated keys, lapsing, a catalog of 220,000 codes, and the edges of overlaps, packs, transfers and moves. Twelve callers then raced for 90 s with revisions, pledges, deliveries, corrections, transfers and moves, while one copy was killed every 6 s. Each pledge, shipment and transfer was saved once, and the totals matched my own sums. I found no wrong figure and no leak. Both bugs are calls that fail although every town is within the limit.

### Bugs
**1. Settling a city's doubts stops pledges, in other towns too.**
- Input: a city has 897 villages, which each ask for 100,000 of each of 50 items. It includes 1,000 of a kit of those items for each, which is 44,850 overlaps. Forty other towns have 25 to 103 villages, with 20 lines and 5 overlaps for each village. The city settles its doubts a village at a time, by 897 calls of `POST /requests/:id/reviews`, each with one entry: `{"village_id": …, "item": "kit", "included": 1000, "separate": 99000}`. Postgres then runs `vacuum analyze`. Sixteen callers each pledge 1 at the same time, to the town of 103 villages, and afterward to the city's places.
- Right answer: every pledge gets 201, about as fast as before the reviews, when all 16 took 0.2 s in the town and 1.8 s in the city. The reviews added no row, line or overlap to what's in force, and nothing in the town changed. Rule 11 says that nothing that has been filed stops a pledge.
- What it did: 11 of the town's 16 got 503 after 30 s, and so did 11 or 12 of the city's, on both tries. A pledge by itself took 1 s, where it had taken 0.01 s in the town and 0.1 s in the city. It's slow long before that: after 200 reviews, one pledge to the town took 1 s. The town's times vary from one `analyze` to the next, and after one of them its 16 all got 201, within 17 s. The city's failed every time.

**2. The advisory times out on ten busy towns that are each within the limit.**
- Input: ten towns have 500 villages each, and every place asks for the same 20 items. Each village has 399 pledges, spread over those items. Each pledge has one confirmed shipment, and one confirmed transfer from the village to its town. That's 199,500 each of pledges, shipments and transfers in a town. I added them by SQL, in random order. Then `GET /disasters/1/advisory`.
- Right answer: 200, by rule 11 and README.md's "How large a town may be". With `limit=1` a page takes 3 s.
- What it did: a lone reader got 504 once, and otherwise waited 25 to 29 s. Two readers at once, one on each copy, both got 504, and so did four. Towns of 900 villages with 222 pledges each failed for two readers too.

### For the owner to decide
These follow README.md and NOTES.md, but could hurt someone. I saw each.
- **A move can leave a need counted twice, and unmarked.** A town asks for 1,000, which includes its village's 400. The move is refused, so the town takes the overlap back by a review with zeros, as README.md suggests. The need is now 1,400, with 400 marked. The village then moves to a town that hasn't filed. The need is still 1,400, and nothing is for review. Should the old town's request stay marked until it's revised?
- **A village can be left waiting where no donor may help.** Its town includes all of its 400, and has received the 1,000 that it asked for. Until the town sends goods on, `unmet` is 0 and a pledge to the village gets 409. Only `waiting` and `can_receive` show its need.
- **A shipment that never arrives blocks its need.** Withdrawing the pledge doesn't free it, and other donors get 409 until a receiver or the agency confirms it as 0. A donor can't take back one that was entered by mistake.
- **Names that look the same can both be listed,** so a place could be counted twice. `San Jose` was accepted again in its town with two spaces, and with a no-break space. `Palo` was accepted again with a zero-width space (U+200B) after it, although NOTES.md rules out "a space of any kind" there.
- **A village that's moved between two pages of the advisory can be on neither,** and nothing tells the reader.

## 2027-01-09, a second look at the same code
I looked where the review above didn't, on Postgres 15 and 4 cores, and didn't try its two bugs again. I found one small bug, and no wrong figure, lost write or leak. I tried:
- Upgrading while six callers pledged, shipped and confirmed, from the builds before transfers and before moves, with moves made beside them. I then cut the database's connections at random, 60 times. All 1,962 pledges and shipments were saved once.
- A shipment held up across its pledge's lapse, while its village moved and another donor took the need.
- 64 callers filing and pledging at once, and a city's pledges, transfers and reviews beside steady writes in 40 other towns.
- 31 random databases seeded by SQL, with up to three disasters, 1,500 towns and 190,000 each of pledges and transfers in a disaster, some with stale statistics. I read and wrote as each role, and no call took 4 s.
- The largest towns with `STET_MEMORY` at the 4 and 8 GiB that README.md gives, 100 public readers of a city at once, slow readers, and a catalog of 6,000 packs. In the largest crowds the server held off some readers, and every pledge got 201.
- Misspelled fields, and keys that are repeated by another account, with a new token or after a refusal.

### Bugs
**1. Repeating the call for a token, with its `Idempotency-Key`, replaces the token again.**
- Input: the agency adds an officer, account 2, and sends `POST /accounts/2/token` with `Idempotency-Key: k1`. The officer signs in with that token. The same call arrives again, as a retry or a delayed first try would. The agency then sends `DELETE /accounts/2/token`, and the call arrives a third time.
- Right answer: the repeats change nothing, so the officer's token works until it's revoked, and the account then stays shut. README.md says that a write that's repeated within a day with the same key is only done once, and neither it nor NOTES.md excepts this route. A comment in src/accounts.stet shows that a new token is meant, so the owner may prefer to change that promise.
- What it did: each repeat got 201 with a new token. After the first, the officer's token got 401. After the second, the revoked account had a working token again, which only that reply showed.

### For the owner to decide
These follow README.md and NOTES.md, but could hurt someone. I saw each.
- **An officer who revises to what's still needed hides that need.** A village asks for 400 and receives 300. It revises to the 100 that it lacks. The advisory then has nothing `unmet`, 200 `surplus` and nothing for review, and a pledge gets 409. NOTES.md says that a revision gives the whole need, but README.md doesn't, and the reply gives no warning. Should a revision to less than has been received be marked?
- **A village that's listed as a town is counted twice for good, and unmarked.** Baras is listed with no `town_id`, and asks for 400. Palo's 1,000 includes that. The two needs come to 1,400, with nothing for review. Palo's overlap gets 400, and so does the move, as the ticket asks.
- **Goods whose shipment is entered late can't be recorded.** A donor sends the 400 that they pledged, but only says so after the pledge has lapsed and another donor has taken the need. The shipment and a new pledge both get 409, for the agency too. The 400 stay `unmet`, unless the other pledge is withdrawn or lapses first.
- **Answering a doubt with just `separate` takes back what was included.** A town includes 300 of a village's 400, and the other 100 are for review. A review sends `"separate": 100` and leaves out `included`. It gets 201, and the need goes from 1,100 to 1,400, with 300 marked.
- **A body that's sent with a withdrawal or a cancellation is ignored.** Withdrawing a pledge of 100 with `{"quantity": 5}` releases all 100, and cancelling a transfer of 5 with `{"quantity": 2}` cancels all 5, for good. Routes that take a body refuse a field that they don't know.
