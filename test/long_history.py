#!/usr/bin/env python3
"""However often anything was revised, no call about what's in force goes through the earlier revisions."""
import itertools

from helpers import routes
from helpers.routes import as_lines, includes
from helpers.seeds import add_disaster, add_items, add_town, rows_read, sql, sql_unchecked
from helpers.servers import call, in_turn, outcomes, with_servers
from helpers.steps import add_request, donate, published, totals

ITEMS = [f"i{n}" for n in range(10)]
TABLES = ["revision", "line", "overlap"]
EARLIER_ROWS = 100_000


def set_up():
    """Palo includes the need of each of its villages but the last. Returns the disaster, the towns and Palo's villages."""
    sql_unchecked(["request", "pledge", "shipment", "transfer"] + TABLES, "set client_min_messages = error; truncate request cascade")
    [n] = sql("select count(*) from place")
    (palo, villages), (tanauan, others) = add_town(f"Palo {n}", 5), add_town(f"Tanauan {n}", 1)
    disaster, _ = add_disaster(f"Storm {n}", {place: dict.fromkeys(ITEMS, 100) for place in villages + others})
    for town, included in [(palo, villages[:-1]), (tanauan, others)]:
        add_request(town, as_lines(dict.fromkeys(ITEMS, 1000)), includes(included, "kit", 10), disaster)
    return disaster, palo, tanauan, villages


def revise_often(condition):
    """The requests that meet the condition send the same lists again and again."""
    [rows] = sql(f"""
        select count(*) from request join (select request_id from line union all select request_id from overlap) filed
          on request_id = id where {condition}
    """)
    last = EARLIER_ROWS // rows + 1
    again = f"generate_series(2, {last}) n where request_id in (select id from request where {condition})"
    sql_unchecked(["request"] + TABLES, f"""
        insert into revision (request_id, number, author_id) select request_id, n, 1 from revision, {again};
        insert into line select request_id, n, item, quantity from line, {again};
        insert into overlap select request_id, n, village_id, item, included, separate from overlap, {again};
        update request set revision = {last} where {condition}
    """)


def call_each_route(disaster, palo, tanauan, villages):
    own, village = [call("GET", f"/requests?place_id={place}")["items"][0]["id"] for place in (palo, villages[0])]
    for request in (own, village):
        shown = call("GET", f"/requests/{request}")
        call("GET", f"/requests/{request}/revisions/1")
        body = {"replaces": shown["revision"], "overlaps": shown["overlaps"]}
        call("POST", f"/requests/{request}/revisions", {**body, "lines": shown["lines"]})
        call("POST", f"/requests/{request}/reviews", {**body, "replaces": shown["revision"] + 1})
        call(*routes.delivery(donate(request, ITEMS[0], 10), 9))

    for sender, destination in [(own, village), (village, own)]:
        sent = call(*routes.transfer(sender, destination, ITEMS[0], 1))["id"]
        call(*routes.arrival(sent, 1))
        call(*routes.cancellation(sent))

    moves = [routes.move(villages[at], tanauan) for at in (1, -1)]
    assert outcomes(in_turn(*moves)) == ["overlap_declared", 200]
    assert len(published(disaster)) == 2
    assert totals(disaster) == dict.fromkeys(ITEMS, 2550)


def main():
    with_servers(lambda: add_items(ITEMS, {"kit": ITEMS}))
    revisers = ["place_id = {palo}", "place_id = {village}", "place_id = {tanauan}", "true"]
    for reviser, is_seen in itertools.product(revisers, [True, False]):
        world = _, palo, tanauan, villages = with_servers(set_up)

        # Postgres plans by what it last saw, which may be from before the revisions.
        sql("analyze request, revision, line, overlap")
        revise_often(reviser.format(palo=palo, tanauan=tanauan, village=villages[0]))
        if is_seen:
            sql("analyze request, revision, line, overlap")

        rows = rows_read(TABLES, lambda: call_each_route(*world))
        assert rows < EARLIER_ROWS / 10, (reviser, is_seen, rows)


main()
