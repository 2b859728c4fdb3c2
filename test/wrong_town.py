#!/usr/bin/env python3
"""Runs two copies of the built server, and moves villages while others race, and between the largest towns."""
from concurrent.futures import ThreadPoolExecutor

from helpers import routes
from helpers.routes import as_lines, includes
from helpers.seeds import add_items, add_town, sql, sql_unchecked
from helpers.servers import at_once, call, in_turn, outcomes, send, time_limit, with_servers
from helpers.steps import add_request, published

KIT = [f"i{n}" for n in range(50)]


def shown_under(disaster, village):
    return [town["town_id"] for town in published(disaster) for place in town["places"] if place["place_id"] == village]


def listed_under(towns, village):
    return [town for town in towns for place in call("GET", f"/places?town_id={town}")["items"] if place["id"] == village]


def filing_during_a_move(towns):
    """A village's officer files its first request in a disaster, just as the village is moved."""
    village = call(*routes.new_village("San Jose", towns[0]))["id"]
    officer = call("POST", "/accounts", {"name": "Jo", "role": "officer", "place_id": village})["id"]
    token = call("POST", f"/accounts/{officer}/token")["token"]
    disasters = []
    for n in range(1, 21):
        disasters.append(call("POST", "/disasters", {"name": f"Storm {n}"})["id"])
        filing = routes.filing(village, as_lines({"water": 50}), disaster=disasters[-1])
        with ThreadPoolExecutor(2) as pool:
            moved = pool.submit(send, *routes.move(village, towns[n % 2]))
            filed = pool.submit(send, *filing, copy=1, token=token)

        assert outcomes([moved.result(), filed.result()]) == [200, 201]
        assert listed_under(towns, village) == [towns[n % 2]]
        assert [shown_under(disaster, village) for disaster in disasters] == [[towns[n % 2]]] * n


def declaring_during_a_move(towns):
    """The old town's first request in a disaster includes the village, just as that's moved."""
    for n in range(40):
        village = call(*routes.new_village(f"Declared {n}", towns[0]))["id"]
        disaster = call("POST", "/disasters", {"name": f"Flood {n}"})["id"]
        lines = as_lines({"water": 50})
        add_request(village, lines, disaster=disaster)
        filing = routes.filing(towns[0], lines, includes([village], "water", 50), disaster)

        found = outcomes(at_once(routes.move(village, towns[1]), filing))
        assert (found, shown_under(disaster, village)) in [([200, 400], towns[1:]), (["overlap_declared", 201], towns[:1])]


def listing_during_a_move(towns):
    for n in range(40):
        village = call(*routes.new_village(f"Twin {n}", towns[0]))["id"]
        found = outcomes(at_once(routes.move(village, towns[1]), routes.new_village(f"TWIN {n}", towns[1])))
        assert found in ([200, "name_taken"], ["name_taken", 201]), found


def between_the_largest_towns():
    """A village that's in 1,000 disasters leaves a town with 50,000 overlaps, for one with 200,000 long names."""
    manila, [*included, village] = add_town("Manila", 1001)
    crowded, _ = add_town("Crowded", 0)
    sql(f"insert into place (name, town_id) select repeat('Ñ', 94) || n, {crowded} from generate_series(1, 199998) n")
    disasters = sql("insert into disaster (name, pledge_hours) select n, 72 from generate_series(1, 1000) n returning id")
    sql_unchecked(["request", "revision"], f"""
        insert into request (disaster_id, place_id, town_id, revision) select unnest(array{disasters}), {village}, {manila}, 1;
        insert into revision (request_id, number, author_id) select id, 1, 1 from request where place_id = {village}
    """)
    add_request(manila, as_lines({"kit": 1000}), includes(included, "kit", 1), disasters[0])

    twin = call(*routes.new_village("n\u0303" + "ñ" * 93 + "1", manila))["id"]
    moves = [routes.move(each, crowded) for each in (twin, included[-1], village)]
    with time_limit(30):
        found = outcomes(in_turn(*moves, routes.new_village("Last", crowded)))
    assert found == ["name_taken", "overlap_declared", 200, 201]
    assert sql(f"select distinct town_id from request where place_id = {village}") == [crowded]


def main():
    add_items(["water"] + KIT, {"kit": KIT})
    towns = [add_town(name, 0)[0] for name in ("Palo", "Tanauan")]
    filing_during_a_move(towns)
    declaring_during_a_move(towns)
    listing_during_a_move(towns)
    between_the_largest_towns()


with time_limit(10):
    with_servers(main)
