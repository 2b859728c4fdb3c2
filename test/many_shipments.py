#!/usr/bin/env python3
"""Runs the built server on a town of 200,000 pledges, one of which has all of its 200,000 shipments."""
from helpers import routes
from helpers.routes import MOST
from helpers.seeds import add_disaster, add_items, add_town, sql, sql_unchecked
from helpers.servers import call, in_turn, outcomes, time_limit, with_servers
from helpers.steps import published, totals

PARTS = 199_998


def main():
    add_items(["water"], {})
    palo, [baras] = add_town("Palo", 1)
    disaster, requests = add_disaster("Haiyan", {place: {"water": MOST} for place in (palo, baras)})
    large = call(*routes.pledge(requests[palo], "water", 1_000_000))["id"]
    sql_unchecked(["pledge", "shipment"], f"""
        insert into pledge (request_id, donor_id, line, item, quantity, lapses_at)
        select {requests[palo]}, 1, 'water', 'water', 1, now() + interval '1 day' from generate_series(1, {PARTS});
        insert into shipment (pledge_id, quantity, delivered, confirmed_by, confirmed_at)
        select {large}, 2, 2, 1, now() from generate_series(1, {PARTS})
    """)

    # Postgres then plans by having seen that every shipment belongs to one pledge.
    sql("analyze pledge, shipment")
    [report] = published(disaster)
    assert report["totals"][0]["delivered"] == 2 * PARTS
    assert outcomes(in_turn(routes.pledge(requests[palo], "water", 1))) == [201]
    call(*routes.shipment(large, 1))
    call(*routes.transfer(requests[palo], requests[baras], "water", 1))
    call(*routes.delivery(1, 1))
    assert len(call("GET", "/pledges?limit=500")["items"]) == 500
    assert totals(disaster, "received") == {"water": 2 * PARTS - 1}


with time_limit(10):
    with_servers(main)
