#!/usr/bin/env python3
"""Runs the built server on Manila, which has 897 villages, with a catalog of 3,000 items."""
from full_size import add_request, call, send, with_servers
from seeds import add_disaster, add_items, add_town

ITEMS = [f"i{n}" for n in range(3000)]
KITS = {f"kit{n}": ITEMS[50 * n : 50 * n + 50] for n in range(60)}


def as_lines(quantities):
    return [{"item": item, "quantity": quantity} for item, quantity in quantities.items()]


def pages(disaster):
    """Yields each page's towns."""
    after = ""
    while after is not None:
        page = call("GET", f"/disasters/{disaster}/advisory?after={after}")
        yield page["towns"]
        after = page.get("next")


def published(disaster):
    return [town for page in pages(disaster) for town in page]


def rows_in(town):
    return sum(len(place["needs"]) for place in town["places"])


def totals(disaster, column="need"):
    return {total["item"]: total[column] for total in call("GET", f"/disasters/{disaster}/totals")["totals"]}


def pledge(request, line, quantity):
    return send("POST", "/pledges", {"request_id": request, "line": line, "quantity": quantity})[0]


def one_village_asks_for_everything(manila, villages, palo):
    disaster, requests = add_disaster("Kits", {place: {"water": 100} for place in villages + [palo]})
    lines = as_lines({"water": 100, **dict.fromkeys(KITS, 1)})
    call("POST", f"/requests/{requests[villages[0]]}/revisions", {"replaces": 1, "lines": lines})

    assert [(town["town_id"], rows_in(town)) for town in published(disaster)] == [(manila, 3897), (palo, 1)]
    assert totals(disaster) == {"water": 89_800, **dict.fromkeys(ITEMS, 1)}
    assert [pledge(requests[villages[1]], "water", quantity) for quantity in (100, 1)] == [201, 409]


def each_village_asks_for_its_own(manila, villages):
    lists = {village: {ITEMS[(20 * k + n) % 3000]: 10 for n in range(20)} for k, village in enumerate(villages)}
    disaster, _ = add_disaster("Spread", lists)
    needs = dict(zip(ITEMS, [60] * 2940 + [50] * 60))
    assert totals(disaster) == needs

    add_request(manila, as_lines(dict.fromkeys(KITS, 1000)), disaster=disaster)
    assert totals(disaster) == {item: need + 1000 for item, need in needs.items()}
    [town] = published(disaster)
    assert [(doubt["reason"], doubt["at_stake"]) for doubt in town["for_review"]] == [("undeclared", 10)] * 17_940


def many_small_towns():
    towns = [add_town(f"Town {n}", 30) for n in range(150)]
    lines = dict.fromkeys(ITEMS[:10], 100)
    disaster, _ = add_disaster("Wide", {place: lines for town, villages in towns for place in [town] + villages})
    assert [len(page) for page in pages(disaster)] == [10] * 15
    assert totals(disaster) == dict.fromkeys(lines, 465_000)


def main():
    add_items(["water"] + ITEMS, {**KITS, "family": ITEMS[:12]})
    manila, villages = add_town("Manila", 897)
    palo, _ = add_town("Palo", 0)
    one_village_asks_for_everything(manila, villages, palo)
    each_village_asks_for_its_own(manila, villages)
    many_small_towns()


if __name__ == "__main__":
    with_servers(main)
