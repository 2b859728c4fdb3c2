#!/usr/bin/env python3
"""Runs the built server on Manila, which has 897 villages, with a catalog of 3,000 items."""
import json

from helpers import routes
from helpers.routes import as_lines, includes
from helpers.seeds import add_disaster, add_items, add_town, sql
from helpers.servers import call, in_turn, outcomes, send, time_limit, with_servers
from helpers.steps import add_request, pages, published, rows_in, totals

ITEMS = [f"i{n}" for n in range(3000)]
KITS = {f"kit{n}": ITEMS[50 * n : 50 * n + 50] for n in range(60)}


def one_village_asks_for_everything(manila, villages, palo):
    disaster, requests = add_disaster("Kits", {place: {"water": 100} for place in villages + [palo]})
    lines = as_lines({"water": 100, **dict.fromkeys(KITS, 1)})
    call("POST", f"/requests/{requests[villages[0]]}/revisions", {"replaces": 1, "lines": lines})

    assert [(town["town_id"], rows_in(town)) for town in published(disaster)] == [(manila, 3897), (palo, 1)]
    assert totals(disaster) == {"water": 89_800, **dict.fromkeys(ITEMS, 1)}
    pledges = [routes.pledge(requests[villages[1]], "water", quantity) for quantity in (100, 1)]
    assert outcomes(in_turn(*pledges)) == [201, "more_than_open"]


def each_village_asks_for_its_own(manila, villages):
    lists = {village: {ITEMS[(20 * k + n) % 3000]: 10 for n in range(20)} for k, village in enumerate(villages)}
    disaster, _ = add_disaster("Spread", lists)
    needs = dict(zip(ITEMS, [60] * 2940 + [50] * 60))
    assert totals(disaster) == needs

    add_request(manila, as_lines(dict.fromkeys(KITS, 1000)), disaster=disaster)
    assert totals(disaster) == {item: need + 1000 for item, need in needs.items()}
    [town] = published(disaster)
    assert [(doubt["reason"], doubt["at_stake"]) for doubt in town["for_review"]] == [("undeclared", 10)] * 17_940


def city_includes_packs(manila, villages, pack, contents):
    """Returns the disaster and the city's request."""
    disaster, _ = add_disaster(pack, {village: {pack: 100} for village in villages})
    request = add_request(manila, as_lines({pack: 100_000}), includes(villages, pack, 100), disaster)
    for column, figure in [("requested", 189_700), ("overlap", 89_700), ("need", 100_000)]:
        assert totals(disaster, column) == dict.fromkeys(contents, figure)
    assert published(disaster)[0]["for_review"] == []
    return disaster, request


def city_revises_and_reviews(manila, villages):
    disaster, request = city_includes_packs(manila, villages, "kit0", KITS["kit0"])
    [before] = published(disaster)
    shown = call("GET", f"/requests/{request}")
    assert len(shown["overlaps"]) == 44_850
    body = {"replaces": 1, "lines": shown["lines"], "overlaps": shown["overlaps"]}
    call("POST", f"/requests/{request}/revisions", body)
    before["places"][0]["revision"] = 2
    assert published(disaster) == [before]

    call("POST", f"/requests/{request}/reviews", {"replaces": 2, "overlaps": includes(villages[:1], "kit0", 0)})
    assert totals(disaster) == dict.fromkeys(KITS["kit0"], 100_100)
    doubts = published(disaster)[0]["for_review"]
    assert [(doubt["item"], doubt["reason"], doubt["at_stake"]) for doubt in doubts] == [
        (item, "undeclared", 100) for item in sorted(KITS["kit0"])
    ]


def one_overlap_too_many():
    town, villages = add_town("Thousand", 1000)
    disaster = call("POST", "/disasters", {"name": "Full"})["id"]
    lines, most = as_lines({"kit0": 1000}), includes(villages, "kit0", 1)
    extra = [{"village_id": villages[0], "item": "water", "separate": 1}]

    def check_refused(path, body):
        status, reply = send("POST", path, body)
        assert (status, json.loads(reply).get("field")) == (400, "overlaps"), (status, reply)

    check_refused("/requests", {"disaster_id": disaster, "place_id": town, "lines": lines, "overlaps": most + extra})
    request = add_request(town, lines, most, disaster)
    plain = call("GET", f"/requests/{request}")["overlaps"]
    every_kit = [overlap for kit in KITS for overlap in includes(villages, kit, 1)]
    check_refused(f"/requests/{request}/reviews", {"replaces": 1, "overlaps": extra})
    for overlaps in (most + extra, plain + extra, every_kit):
        check_refused(f"/requests/{request}/revisions", {"replaces": 1, "lines": lines, "overlaps": overlaps})
        check_refused(f"/requests/{request}/reviews", {"replaces": 1, "overlaps": overlaps})
    assert call("GET", f"/requests/{request}")["revision"] == 1

    # Zeros that take nothing back count for nothing, however many they come to.
    zeros = [overlap for kit in KITS for overlap in includes(villages, kit, 0)]
    reviewed = call("POST", f"/requests/{request}/reviews", {"replaces": 1, "overlaps": zeros + extra})
    assert reviewed["overlaps"] == [{**extra[0], "included": 0}]


def many_small_towns():
    towns = [add_town(f"Town {n}", 30) for n in range(150)]
    lines = dict.fromkeys(ITEMS[:10], 100)
    disaster, _ = add_disaster("Wide", {place: lines for town, villages in towns for place in [town] + villages})
    assert [len(page) for page in pages(disaster)] == [10] * 15
    assert totals(disaster) == dict.fromkeys(lines, 465_000)


def main():
    add_items(["water"] + ITEMS, {**KITS, "family": ITEMS[:12]})
    manila, villages = add_town("Manila", 897)
    palo, _ = add_town("Palo", 0)
    one_village_asks_for_everything(manila, villages, palo)
    each_village_asks_for_its_own(manila, villages)
    city_revises_and_reviews(manila, villages)

    # Postgres then plans by having seen that every overlap belongs to one request.
    sql("analyze overlap")
    many_small_towns()
    city_includes_packs(manila, villages, "family", ITEMS[:12])
    one_overlap_too_many()


with time_limit(10):
    with_servers(main)
