#!/usr/bin/env python3
"""Runs the built server on a town of 200,000 pledges, one of which has all of its 200,000 shipments."""
import full_size
from full_size import MOST, call, with_servers
from largest_city import pledge, published, totals
from last_mile import transfer
from seeds import add_disaster, add_items, add_town, sql, sql_unchecked

PARTS = 199_998


def main():
    full_size.seconds_to_answer = 10
    add_items(["water"], {})
    palo, [baras] = add_town("Palo", 1)
    disaster, requests = add_disaster("Haiyan", {place: {"water": MOST} for place in (palo, baras)})
    large = call("POST", "/pledges", {"request_id": requests[palo], "line": "water", "quantity": 1_000_000})["id"]
    sql_unchecked(["pledge", "shipment"], f"""
        insert into pledge (request_id, donor_id, line, item, quantity, lapses_at)
        select {requests[palo]}, 1, 'water', 'water', 1, now() + interval '1 day' from generate_series(1, {PARTS});
        insert into shipment (pledge_id, quantity, delivered, confirmed_by, confirmed_at)
        select {large}, 2, 2, 1, now() from generate_series(1, {PARTS})
    """)

    # Postgres then plans by having seen that every shipment belongs to one pledge.
    sql("analyze pledge, shipment")
    [report] = published(disaster)
    assert report["totals"][0]["delivered"] == 2 * PARTS
    assert pledge(requests[palo], "water", 1) == 201
    call("POST", f"/pledges/{large}/shipments", {"quantity": 1})
    call(*transfer(requests[palo], requests[baras], "water", 1))
    call("PUT", "/shipments/1/delivery", {"quantity": 1})
    assert len(call("GET", "/pledges?limit=500")["items"]) == 500
    assert totals(disaster, "received") == {"water": 2 * PARTS - 1}


with_servers(main)
