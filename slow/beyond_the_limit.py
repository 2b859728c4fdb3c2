#!/usr/bin/env python3
"""Towns far past the limit are still served. The gate doesn't run this, which needs psql and 8 GiB. After `stet build`, run:

    DATA=$(mktemp -d) PORT=8090 PROGRAM=tmp/main kit/bin/with-database slow/beyond_the_limit.py
"""
import os
import sys

sys.path.append(os.path.join(os.path.dirname(__file__), "../test"))
from helpers import routes
from helpers.routes import as_lines
from helpers.seeds import add_disaster, add_items, add_town, sql_unchecked
from helpers.servers import call, in_turn, outcomes, send, with_servers
from helpers.steps import add_request, totals

ITEMS = [f"i{n}" for n in range(1000)]
KITS = {f"kit{n}": ITEMS[50 * n : 50 * n + 50] for n in range(20)}
LONG_ITEMS = [f"item_{n:035}" for n in range(50)]
ALIKE = {f"pack_{n:035}": LONG_ITEMS for n in range(200)}


def most_rows_ever_served():
    """5,800,000 rows just fitted in a call's memory before they had the columns for transfers."""
    _, villages = add_town("Rows", 5800)
    disaster, requests = add_disaster("Rows", {village: dict.fromkeys(KITS, 1) for village in villages})
    status, page = send("GET", f"/disasters/{disaster}/advisory")
    assert (status, page.count(b'"can_receive"')) == (200, 5_800_000)
    assert set(totals(disaster).values()) == {5800}
    assert outcomes(in_turn(routes.pledge(requests[villages[0]], "kit0", 1))) == [201]


def longest_to_work_out():
    """600,000 each of lines, pledges and transfers are all of packs, and take over 3 s to open."""
    town, villages = add_town("Packs", 3000)
    disaster, requests = add_disaster("Packs", {village: dict.fromkeys(ALIKE, 1000) for village in villages})
    own = add_request(town, as_lines(dict.fromkeys(ALIKE, 1000)), disaster=disaster)
    lines = f"line join request on request.id = request_id where disaster_id = {disaster} and request_id <> {own}"
    sql_unchecked(["pledge", "shipment", "transfer"], f"""
        insert into pledge (request_id, donor_id, line, item, quantity, lapses_at)
        select request_id, 1, item, item, 30, now() + interval '1 day' from {lines};
        insert into shipment (pledge_id, quantity) select id, 1 from pledge where quantity = 30;
        insert into shipment (pledge_id, quantity, delivered, confirmed_by, confirmed_at)
        select id, 10, 10, 1, now() from pledge where quantity = 30;
        insert into transfer (from_request_id, to_request_id, item, quantity, delivered, status)
        select request_id, {own}, item, 1, 0, 'confirmed' from {lines}
    """)

    assert set(totals(disaster, "transferred_out").values()) == {600_000}
    village, pack = requests[villages[0]], min(ALIKE)
    assert outcomes(in_turn(routes.pledge(village, pack, 1))) == [201]
    call(*routes.transfer(village, own, pack, 1))


def main():
    add_items(ITEMS, KITS, "kg")
    add_items(LONG_ITEMS, ALIKE)
    most_rows_ever_served()
    longest_to_work_out()


with_servers(main)
