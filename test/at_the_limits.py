#!/usr/bin/env python3
"""Runs the built server on towns that have the most overlaps and the most rows, with the longest texts and numbers.
It ends with a town that has more rows than that."""
from helpers import routes
from helpers.routes import MOST, as_lines, includes
from helpers.seeds import add_disaster, add_items, add_town
from helpers.servers import call, in_turn, outcomes, with_servers
from helpers.steps import add_request, pages, rows_in, totals

ITEMS = [f"item_{n:035}" for n in range(250)]
PACKS = {f"pack_{n}": ITEMS[50 * n : 50 * n + 50] for n in range(5)}
KITS = {f"kit{n}": [f"i{50 * n + k}" for k in range(50)] for n in range(12)}
UNIT = "\x01" * 100  # No character is longer in JSON.


def longest_overlaps():
    """50,000 are sent back as they're shown, and then a review replaces them all with others."""
    town, villages = add_town("Longest", 1000)
    disaster, _ = add_disaster("Longest", {villages[0]: {ITEMS[0]: 1}})

    def overlaps(items, included, separate):
        return [
            {"village_id": village, "item": item, "included": included, "separate": separate}
            for village in villages
            for item in items
        ]

    first = overlaps(ITEMS[:50], MOST // 1000, MOST)
    request = add_request(town, as_lines(dict.fromkeys(ITEMS[:200], MOST)), first, disaster)
    shown = call("GET", f"/requests/{request}")
    body = {"replaces": 1, "lines": shown["lines"], "overlaps": shown["overlaps"]}
    assert call("POST", f"/requests/{request}/revisions", body)["overlaps"] == first

    second = overlaps(ITEMS[50:100], MOST // 1000, MOST)
    body = {"replaces": 2, "overlaps": overlaps(ITEMS[:50], 0, 0) + second}
    assert call("POST", f"/requests/{request}/reviews", body)["overlaps"] == second


def most_rows():
    """Two towns have 200,000 rows and 50,000 overlaps, and each village's row and each overlap is in doubt."""
    towns = [add_town(f"Town {n}", 1000) for n in range(2)]
    lists = {
        village: dict.fromkeys(list(PACKS)[:packs], MOST)
        for _, villages in towns
        for village, packs in zip(villages, [0, 3] + [4] * 998)
    }
    disaster, requests = add_disaster("Most", lists)
    for town, villages in towns:
        add_request(town, as_lines(dict.fromkeys(PACKS, MOST)), includes(villages, "pack_4", MOST // 1000), disaster)

    [[first], [second]] = pages(disaster)
    for town in (first, second):
        assert (rows_in(town), len(town["for_review"])) == (200_000, 199_750 + 50_000)
    assert totals(disaster) == dict(zip(ITEMS, [2000 * MOST] * 150 + [1998 * MOST] * 50 + [2 * MOST] * 50))
    pledges = [routes.pledge(requests[towns[0][1][2]], "pack_0", quantity) for quantity in (MOST, 1)]
    assert outcomes(in_turn(*pledges)) == [201, "more_than_open"]


def larger_town():
    """538,200 rows are beyond the limit, and are served too."""
    _, villages = add_town("Larger", 897)
    disaster, requests = add_disaster("Larger", {village: dict.fromkeys(KITS, 1) for village in villages})
    [[town]] = pages(disaster)
    assert rows_in(town) == 538_200
    assert set(totals(disaster).values()) == {897}
    assert outcomes(in_turn(routes.pledge(requests[villages[0]], "kit0", 1))) == [201]


def main():
    add_items(ITEMS, PACKS, UNIT)
    add_items([item for contents in KITS.values() for item in contents], KITS)
    longest_overlaps()
    most_rows()
    larger_town()


with_servers(main)
