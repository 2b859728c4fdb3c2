#!/usr/bin/env python3
"""Runs two copies of the built server, with racing transfers and a city that supplies 897 villages."""
from concurrent.futures import ThreadPoolExecutor

from helpers import routes
from helpers.routes import as_lines, includes
from helpers.seeds import add_disaster, add_items, add_town
from helpers.servers import at_once, call, in_turn, outcomes, time_limit, with_servers
from helpers.steps import add_request, donate, totals

KIT = [f"i{n}" for n in range(50)]


def twenty_at_once(palo, baras, tanauan):
    disaster, requests = add_disaster("Haiyan", {palo: {"water": 1000}, baras: {"water": 400}, tanauan: {"water": 5000}})
    donate(requests[palo], "water", 1000)
    call(*routes.transfer(requests[palo], requests[baras], "water", 100))
    found = outcomes(at_once(*[routes.transfer(requests[palo], requests[tanauan], "water", 100)] * 20))
    assert (found.count(201), found.count("more_than_held")) == (9, 11), found
    assert totals(disaster, "in_transit") == {"water": 1000}


def racing_for_the_same_goods(palo, baras, tanauan):
    """Baras holds 10 from a donor and 10 from Palo. It sends them on as the agency takes them back."""
    for n in range(40):
        disaster, requests = add_disaster(f"Race {n}", {place: {"water": 20} for place in (palo, baras, tanauan)})
        donate(requests[palo], "water", 10)
        shipment = donate(requests[baras], "water", 10)
        brought = call(*routes.transfer(requests[palo], requests[baras], "water", 10))["id"]
        call(*routes.arrival(brought, 10))

        found = outcomes(at_once(
            routes.transfer(requests[baras], requests[tanauan], "water", 10),
            routes.delivery(shipment, 0),
            routes.arrival(brought, 0) if n % 2 else routes.cancellation(brought),
            routes.transfer(requests[baras], requests[palo], "water", 10),
        ))
        assert sum(each in ("more_than_held", "already_sent_on") for each in found) == 2, found
        assert sum(each in (200, 201) for each in found) == 2, found

        [total] = call("GET", f"/disasters/{disaster}/totals")["totals"]
        lost = 10 * (n % 2 and found[2] == 200)
        assert total["received"] == total["delivered"] + total["surplus"] + 10 * found.count(201) + lost


def city_supplies_its_villages():
    manila, villages = add_town("Manila", 897)
    disaster, requests = add_disaster("Kits", {village: {"kit": 100} for village in villages})
    own = add_request(manila, as_lines({"kit": 100_000}), includes(villages, "kit", 100), disaster)
    donate(own, "kit", 100_000)
    assert totals(disaster, "waiting") == dict.fromkeys(KIT, 89_700)

    with ThreadPoolExecutor(8) as pool:
        sent = list(pool.map(lambda village: call(*routes.transfer(own, requests[village], "kit", 100)), villages))
        list(pool.map(lambda each: call(*routes.arrival(each["id"], 100)), sent[1:]))

    for column, figure in {"received": 100_000, "delivered": 99_900, "in_transit": 100, "open": 0, "waiting": 100}.items():
        assert totals(disaster, column) == dict.fromkeys(KIT, figure)
    assert outcomes(in_turn(routes.transfer(requests[villages[1]], own, "kit", 1))) == ["more_than_needed"]


def main():
    add_items(["water"] + KIT, {"kit": KIT})
    palo, [baras] = add_town("Palo", 1)
    tanauan, _ = add_town("Tanauan", 0)
    twenty_at_once(palo, baras, tanauan)
    racing_for_the_same_goods(palo, baras, tanauan)
    city_supplies_its_villages()


with time_limit(10):
    with_servers(main)
