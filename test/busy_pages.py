#!/usr/bin/env python3
"""A page of the advisory never has more of anything than one town at the limit, and ends no sooner than that needs."""
from helpers.routes import MOST
from helpers.seeds import add_disaster, add_items, add_town, sql_unchecked
from helpers.servers import with_servers
from helpers.steps import pages

# How many each of the first towns has, so that just three fit on a page.
COUNTS = [1, 0, 199_999, 1]

PLEDGES = "insert into pledge (request_id, donor_id, line, item, quantity, lapses_at) select {here}, 1, 'water', 'water'"
SHIPMENTS = "insert into shipment (pledge_id, quantity, delivered, confirmed_by, confirmed_at) select currval('pledge_id_seq')"
TRANSFERS = "insert into transfer (from_request_id, to_request_id, item, quantity, delivered, status) select"
LARGE_PLEDGE = PLEDGES + ", 1000000, now();"

# Each adds `many` of one kind of record at the request `here`. A transfer's other end is in the last town.
KINDS = {
    "pledges": PLEDGES + ", 1, now() from {many}",
    "shipments": LARGE_PLEDGE + SHIPMENTS + ", 1, 1, 1, now() from {many}",
    "cancelled transfers out": TRANSFERS + " {here}, {last}, 'water', 1, null, 'cancelled' from {many}",
    "transfers in": TRANSFERS + " {last}, {here}, 'water', 1, 1, 'confirmed' from {many}",
}


def main():
    add_items(["water"], {})
    towns = [add_town(f"Town {n}", 1) for n in range(15)]
    for kind, statement in KINDS.items():
        disaster, requests = add_disaster(kind, {village: {"water": MOST} for _, [village] in towns})
        *others, last = requests.values()
        statements = [LARGE_PLEDGE.format(here=last) + SHIPMENTS + ", 1000000, 1000000, 1, now()"]
        for here, count in zip(others, COUNTS):
            statements.append(statement.format(here=here, last=last, many=f"generate_series(1, {count})"))
        sql_unchecked(["pledge", "shipment", "transfer"], ";".join(statements))

        shown = [[town["town_id"] for town in page] for page in pages(disaster)]
        assert sum(shown, []) == [town for town, _ in towns], (kind, shown)
        assert [len(page) for page in shown[:2]] == [3, 10], (kind, shown)


with_servers(main)
