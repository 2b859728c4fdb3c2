#!/usr/bin/env python3
"""Runs two copies of the built server on one database, with long lists and racing callers."""
import json
from concurrent.futures import ThreadPoolExecutor

from helpers import routes
from helpers.routes import MOST
from helpers.servers import at_once, call, send, with_servers
from helpers.steps import add_request, donate, published

ITEMS = [f"item_{n:035}" for n in range(200)]


def largest_lists():
    """A town and 200 villages each ask for 200 items, and the town declares 10,000 overlaps."""
    town = call("POST", "/places", {"name": "Large"})["id"]
    villages = [call(*routes.new_village(f"V{n}", town))["id"] for n in range(200)]
    lines = [{"item": item, "quantity": MOST} for item in ITEMS]
    for village in villages:
        add_request(village, lines)

    share = MOST // 200
    overlaps = [
        {"village_id": village, "item": item, "included": share, "separate": MOST - share}
        for village in villages
        for item in ITEMS[:50]
    ]
    request = add_request(town, lines, overlaps)
    call("POST", f"/requests/{request}/revisions", {"replaces": 1, "lines": lines, "overlaps": overlaps})
    call("POST", f"/requests/{request}/reviews", {"replaces": 2, "overlaps": overlaps})
    assert len(call("GET", f"/requests/{request}")["overlaps"]) == 10_000

    donate(request, ITEMS[0], 10_000, item="pack")

    [report] = call("GET", "/disasters/1/advisory")["towns"]
    assert len(report["for_review"]) == 200 * 150
    assert report["totals"] == call("GET", "/disasters/1/totals")["totals"]
    assert [total["unmet"] for total in report["totals"]] == [199 * MOST] * 50 + [201 * MOST] * 150


def racing_donors():
    """Forty pledges of 10 go to both copies at once, for a need of 100 that two places have listed."""
    town = call("POST", "/places", {"name": "Small"})["id"]
    village = call(*routes.new_village("V", town))["id"]
    lines = [{"item": ITEMS[0], "quantity": 100}]
    overlaps = [{"village_id": village, "item": ITEMS[0], "included": 100}]
    requests = [add_request(village, lines), add_request(town, lines, overlaps)]

    def try_pledge(n):
        return send(*routes.pledge(requests[n % 2], ITEMS[0], 10), copy=n // 2 % 2)[0]

    with ThreadPoolExecutor(16) as pool:
        statuses = sorted(pool.map(try_pledge, range(40)))
    assert statuses == [201] * 10 + [409] * 30, statuses


def winner(replies, status):
    """Returns the one reply that has this status. The others have to be 409."""
    assert sorted(code for code, _ in replies) == [status] + [409] * (len(replies) - 1), replies
    return json.loads(min(replies)[1])


def racing_at_each_step():
    """A hundred times over, four calls race to pledge a need, to ship it, and to confirm it."""
    for n in range(100):
        town = call("POST", "/places", {"name": f"Race {n}"})["id"]
        village = call(*routes.new_village("V", town))["id"]
        lines = [{"item": ITEMS[0], "quantity": 10}]
        overlaps = [{"village_id": village, "item": ITEMS[0], "included": 10}]
        requests = [add_request(village, lines), add_request(town, lines, overlaps)]

        pledge = winner(at_once(*[routes.pledge(request, ITEMS[0], 10) for request in requests * 2]), 201)
        shipment = winner(at_once(*[routes.shipment(pledge["id"], 6)] * 4), 201)["id"]

        place = village if pledge["request_id"] == requests[0] else town
        receiver = call("POST", "/accounts", {"name": "Rey", "role": "receiver", "place_id": place})
        token = call("POST", f"/accounts/{receiver['id']}/token")["token"]
        counts = [routes.delivery(shipment, count) for count in range(4)]
        delivered = winner(at_once(*counts, token=token), 200)["delivered"]

        [total] = call("GET", f"/disasters/1/advisory?town_id={town}")["towns"][0]["totals"]
        assert (total["delivered"], total["pledged"], total["open"]) == (delivered, 4, 6 - delivered)


def many_large_towns():
    """Ten towns have 200 villages each, which all ask for 12 packs that hold 600 items."""
    disaster = call("POST", "/disasters", {"name": "Rai"})["id"]
    for pack in range(12):
        contents = [{"item": f"part_{pack}_{n}", "quantity": 1} for n in range(50)]
        for part in contents:
            call("POST", "/items", {"code": part["item"], "name": "Part", "unit": "piece"})
        call("POST", "/items", {"code": f"kit_{pack}", "name": "Kit", "unit": "kit", "contents": contents})

    lines = [{"item": f"kit_{pack}", "quantity": 1} for pack in range(12)]
    towns = [call("POST", "/places", {"name": f"Town {n}"})["id"] for n in range(10)]
    for town in towns:
        for n in range(200):
            village = call(*routes.new_village(f"V{n}", town))["id"]
            add_request(village, lines, disaster=disaster)

    totals = call("GET", f"/disasters/{disaster}/totals")["totals"]
    assert [total["unmet"] for total in totals] == [2000] * 600

    shown = [(town["town_id"], len(town["places"])) for town in published(disaster)]
    assert shown == [(town, 200) for town in towns]


def main():
    call("POST", "/disasters", {"name": "Haiyan"})
    for item in ITEMS:
        call("POST", "/items", {"code": item, "name": item, "unit": "piece"})
    contents = [{"item": item, "quantity": 100_000} for item in ITEMS[:50]]
    call("POST", "/items", {"code": "pack", "name": "Pack", "unit": "pack", "contents": contents})
    largest_lists()
    racing_donors()
    racing_at_each_step()
    many_large_towns()


with_servers(main)
