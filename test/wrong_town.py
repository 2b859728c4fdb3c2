#!/usr/bin/env python3
"""Runs two copies of the built server, and moves villages while others race, and between the largest towns."""
from concurrent.futures import ThreadPoolExecutor

import full_size
from full_size import add_request, at_once, call, send, with_servers
from largest_city import as_lines, includes, published
from last_mile import KIT, outcomes
from seeds import add_items, add_town, sql, sql_unchecked


def move(village, town):
    return "PUT", f"/places/{village}/town", {"town_id": town}


def add_village(name, town):
    return "POST", "/places", {"name": name, "town_id": town}


def shown_under(disaster, village):
    return [town["town_id"] for town in published(disaster) for place in town["places"] if place["place_id"] == village]


def listed_under(towns, village):
    return [town for town in towns for place in call("GET", f"/places?town_id={town}")["items"] if place["id"] == village]


def filing_during_a_move(towns):
    """The ticket's sixth case."""
    village = call(*add_village("San Jose", towns[0]))["id"]
    officer = call("POST", "/accounts", {"name": "Jo", "role": "officer", "place_id": village})["id"]
    token = call("POST", f"/accounts/{officer}/token")["token"]
    disasters = []
    for n in range(1, 21):
        disasters.append(call("POST", "/disasters", {"name": f"Storm {n}"})["id"])
        body = {"disaster_id": disasters[-1], "place_id": village, "lines": as_lines({"water": 50})}
        with ThreadPoolExecutor(2) as pool:
            moved = pool.submit(send, *move(village, towns[n % 2]))
            filed = pool.submit(send, "POST", "/requests", body, copy=1, token=token)

        assert outcomes([moved.result(), filed.result()]) == [200, 201]
        assert listed_under(towns, village) == [towns[n % 2]]
        assert [shown_under(disaster, village) for disaster in disasters] == [[towns[n % 2]]] * n


def declaring_during_a_move(towns):
    """The old town's first request in a disaster includes the village, just as that's moved."""
    for n in range(40):
        village = call(*add_village(f"Declared {n}", towns[0]))["id"]
        disaster = call("POST", "/disasters", {"name": f"Flood {n}"})["id"]
        lines = as_lines({"water": 50})
        add_request(village, lines, disaster=disaster)
        body = {"disaster_id": disaster, "place_id": towns[0], "lines": lines, "overlaps": includes([village], "water", 50)}

        found = outcomes(at_once(move(village, towns[1]), ("POST", "/requests", body)))
        assert (found, shown_under(disaster, village)) in [([200, 400], towns[1:]), (["overlap_declared", 201], towns[:1])]


def listing_during_a_move(towns):
    for n in range(40):
        village = call(*add_village(f"Twin {n}", towns[0]))["id"]
        found = outcomes(at_once(move(village, towns[1]), add_village(f"TWIN {n}", towns[1])))
        assert found in ([200, "name_taken"], ["name_taken", 201]), found


def between_the_largest_towns():
    """A village that's in 1,000 disasters leaves a town with 50,000 overlaps, for one with 200,000 long names."""
    manila, [*included, village] = add_town("Manila", 1001)
    crowded, _ = add_town("Crowded", 0)
    sql(f"insert into place (name, town_id) select repeat('Ñ', 94) || n, {crowded} from generate_series(1, 199998) n")
    disasters = sql("insert into disaster (name, pledge_hours) select n, 72 from generate_series(1, 1000) n returning id")
    sql_unchecked(["request", "revision"], f"""
        insert into request (disaster_id, place_id, town_id, revision) select unnest(array{disasters}), {village}, {manila}, 1;
        insert into revision (request_id, number, author_id) select id, 1, 1 from request where place_id = {village}
    """)
    add_request(manila, as_lines({"kit": 1000}), includes(included, "kit", 1), disasters[0])

    twin = call(*add_village("n\u0303" + "ñ" * 93 + "1", manila))["id"]
    calls = [move(twin, crowded), move(included[-1], crowded), move(village, crowded), add_village("Last", crowded)]
    full_size.seconds_to_answer = 30
    assert outcomes([send(*each) for each in calls]) == ["name_taken", "overlap_declared", 200, 201]
    assert sql(f"select distinct town_id from request where place_id = {village}") == [crowded]


def main():
    full_size.seconds_to_answer = 10
    add_items(["water"] + KIT, {"kit": KIT})
    towns = [add_town(name, 0)[0] for name in ("Palo", "Tanauan")]
    filing_during_a_move(towns)
    declaring_during_a_move(towns)
    listing_during_a_move(towns)
    between_the_largest_towns()


if __name__ == "__main__":
    with_servers(main)
