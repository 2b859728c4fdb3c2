#!/usr/bin/env python3
"""Two readers page through ten towns, which each have 199,500 pledges, shipments and transfers.
The gate doesn't run this, which needs psql and 2 GB of disk. After `stet build`, run:

    DATA=$(mktemp -d) PORT=8090 PROGRAM=tmp/main kit/bin/with-database slow/ten_busy_towns.py
"""
import os
import sys
from concurrent.futures import ThreadPoolExecutor

sys.path.append(os.path.join(os.path.dirname(__file__), "../test"))
from helpers.seeds import add_disaster, add_items, add_town, sql_unchecked, vacuum_and_analyze
from helpers.servers import call, time_limit, with_servers
from helpers.steps import published

ITEMS = [f"i{n:02}" for n in range(20)]


def main():
    add_items(ITEMS, {})
    towns = [add_town(f"Town {n}", 500) for n in range(10)]
    lists = {place: dict.fromkeys(ITEMS, 1000) for town, villages in towns for place in [town] + villages}
    disaster, _ = add_disaster("Haiyan", lists)
    sql_unchecked(["pledge", "shipment", "transfer"], f"""
        insert into pledge (request_id, donor_id, line, item, quantity, lapses_at)
        select id, 1, item, item, 2, now() + interval '1 day'
        from request, unnest(array{(ITEMS * 20)[:399]}) item where place_id <> town_id order by random();
        insert into shipment (pledge_id, quantity, delivered, confirmed_by, confirmed_at)
        select id, 2, 2, 1, now() from pledge order by random();
        insert into transfer (from_request_id, to_request_id, item, quantity, delivered, status)
        select village.id, town.id, item, 1, 1, 'confirmed'
        from pledge join request village on village.id = request_id join request town on town.place_id = village.town_id
        order by random()
    """)
    vacuum_and_analyze()

    with time_limit(10), ThreadPoolExecutor(2) as pool:
        for shown in pool.map(published, [disaster] * 2):
            assert [town["town_id"] for town in shown] == [town for town, _ in towns]

    # The totals add up all ten towns in one call, so they get longer than a page does.
    with time_limit(20):
        first = call("GET", f"/disasters/{disaster}/totals")["totals"][0]
    expected = {"need": 5_010_000, "received": 200_000, "transferred_in": 100_000, "delivered": 110_000, "surplus": 90_000}
    assert {column: first[column] for column in expected} == expected


with_servers(main)
