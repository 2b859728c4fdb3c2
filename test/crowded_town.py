#!/usr/bin/env python3
"""Runs the built server on a town with about 200,000 each of rows, requests, lines, pledges, shipments and transfers."""
from helpers import routes
from helpers.routes import as_lines, includes
from helpers.seeds import add_items, add_town, sql, sql_unchecked
from helpers.servers import call, in_turn, outcomes, with_servers
from helpers.steps import add_request, donate, published, rows_in, totals

KIT = [f"item_{n:035}" for n in range(50)]
VILLAGES = 199_950


def main():
    """Each village asks for one item. It awaits a kit from a donor and one from the town, which make no rows."""
    add_items(KIT, {"kit": KIT})
    town, villages = add_town("Crowded", VILLAGES)
    disaster = call("POST", "/disasters", {"name": "Haiyan"})["id"]
    sql_unchecked(["request", "revision", "line"], f"""
        insert into request select id, {disaster}, id, {town}, 1 from place where town_id = {town};
        insert into revision (request_id, number, author_id) select id, 1, 1 from request;
        insert into line select id, 1, '{KIT[0]}', 100 from request
    """)
    own = add_request(town, as_lines({"kit": 10_000_000}), includes(villages[:50_000], KIT[0], 100), disaster)
    shipment = donate(own, "kit", 1_000_000)
    sql_unchecked(["pledge", "shipment", "transfer"], f"""
        insert into pledge (request_id, donor_id, line, item, quantity, lapses_at)
        select id, 1, '{KIT[0]}', 'kit', 2, now() + interval '1 day' from request where id <> {own};
        insert into shipment (pledge_id, quantity) select id, 1 from pledge where request_id <> {own};
        insert into transfer (from_request_id, to_request_id, item, quantity)
        select {own}, id, 'kit', 1 from request where id <> {own}
    """)

    [report] = published(disaster)
    assert rows_in(report) == 200_000
    assert [total["transferred_out"] for total in report["totals"]] == [VILLAGES] * 50

    # The rest is tried once Postgres has seen that every transfer is from one request.
    sql("analyze request, line, overlap, pledge, shipment, transfer")
    assert totals(disaster, "in_transit") == {**dict.fromkeys(KIT, 0), KIT[0]: 2 * VILLAGES}
    village = villages[0]
    assert outcomes(in_turn(routes.pledge(village, KIT[0], 97))) == [201]
    assert outcomes(in_turn(routes.transfer(own, village, "kit", 99))) == ["more_than_needed"]
    there = call(*routes.transfer(own, village, "kit", 98))["id"]
    call(*routes.arrival(there, 98))
    back = call(*routes.transfer(village, own, "kit", 1))["id"]
    assert outcomes(in_turn(routes.cancellation(there))) == ["already_sent_on"]
    call(*routes.cancellation(back))
    assert [each["id"] for each in call("GET", f"/transfers?request_id={own}&status=cancelled")["items"]] == [back]

    corrections = [routes.delivery(shipment, VILLAGES + n) for n in (97, 98)]
    assert outcomes(in_turn(*corrections)) == ["already_sent_on", 200]


with_servers(main)
