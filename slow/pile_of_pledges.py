#!/usr/bin/env python3
"""A request that has had 1,500,000 pledges is still served.
The gate doesn't run this, which needs psql and 400 MB of disk. After `stet build`, run:

    DATA=$(mktemp -d) PORT=8090 PROGRAM=tmp/main kit/bin/with-database slow/pile_of_pledges.py
"""
import os
import sys

sys.path.append(os.path.join(os.path.dirname(__file__), "../test"))
from helpers import routes
from helpers.seeds import sql_unchecked
from helpers.servers import call, with_servers
from helpers.steps import add_request


def pile_of_pledges():
    """A donor has pledged one unit and withdrawn it, one and a half million times."""
    call("POST", "/disasters", {"name": "Haiyan"})
    call("POST", "/items", {"code": "water", "name": "Water", "unit": "liter"})
    town = call("POST", "/places", {"name": "Palo"})["id"]
    request = add_request(town, [{"item": "water", "quantity": 5}])

    sql_unchecked(["pledge"], f"""
        insert into pledge (request_id, donor_id, line, item, quantity, lapses_at, is_withdrawn)
        select {request}, 1, 'water', 'water', 1, now() - n * interval '1 ms', true
        from generate_series(1, 1500000) n
    """)

    call(*routes.pledge(request, "water", 2))
    [report] = call("GET", "/disasters/1/advisory")["towns"]
    assert report["totals"][0]["open"] == 3
    assert call("GET", "/disasters/1/totals")["totals"] == report["totals"]


with_servers(pile_of_pledges)
