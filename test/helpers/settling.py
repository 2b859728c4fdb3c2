"""A city settles its doubts a village at a time, beside forty other towns. Two scripts measure that, at different sizes."""
import time

from . import routes
from .routes import as_lines, includes
from .seeds import add_disaster, add_items, add_town, sql, sql_unchecked, vacuum_and_analyze
from .servers import at_once, call, with_servers
from .steps import add_request, published, totals

KIT = [f"i{n:02}" for n in range(50)]
CITY = 1


def requests_of(town):
    return sql(f"select id from request where town_id = {town} order by place_id")


def set_up():
    add_items(KIT, {"kit": KIT})
    _, villages = add_town("City", 897)
    towns = [add_town(f"Town of {size}", size) for size in range(25, 104, 2)]
    lists = {village: dict.fromkeys(KIT, 100_000) for village in villages}
    lists.update({village: dict.fromkeys(KIT[:20], 100_000) for _, own in towns for village in own})
    add_disaster("Haiyan", lists)
    add_request(CITY, as_lines(dict.fromkeys(KIT, 1_000_000)), includes(villages, "kit", 1000))
    for town, own in towns:
        overlaps = [overlap for item in KIT[:5] for overlap in includes(own, item, 1000)]
        add_request(town, as_lines(dict.fromkeys(KIT[:20], 1_000_000)), overlaps)


def settle(count):
    """Review n is of village n + 1, and makes revision n + 1. All but the first and the last are added by SQL."""
    request = requests_of(CITY)[0]

    def review(n):
        overlap = {"village_id": n + 1, "item": "kit", "included": 1000, "separate": 99_000}
        call("POST", f"/requests/{request}/reviews", {"replaces": n, "overlaps": [overlap]})

    review(1)
    sql_unchecked(["request", "revision", "line", "overlap"], f"""
        insert into revision (request_id, number, author_id, is_review) select {request}, generate_series(3, {count}), 1, true;
        insert into line select {request}, n, unnest(array{KIT}), 1000000 from generate_series(3, {count}) n;
        insert into overlap
        select {request}, n, village, unnest(array{KIT}), 1000, case when village <= n then 99000 else 0 end
        from generate_series(3, {count}) n, generate_series(2, 898) village;
        update request set revision = {count} where id = {request}
    """)
    review(count)

    second = call("GET", f"/requests/{request}/revisions/2")["overlaps"]
    assert [overlap["separate"] for overlap in second] == [99_000] * 50 + [0] * 44_800


def pledge_and_read(settled, callers):
    """Returns how long the town's pledges took, the city's, and the advisory."""
    times = []
    [other] = sql("select id from place where name = 'Town of 103'")
    for town in (other, CITY):
        pledges = [routes.pledge(request, KIT[0], 1) for request in requests_of(town)[1 : callers + 1]]
        began = time.monotonic()
        assert [status for status, _ in at_once(*pledges)] == [201] * callers
        times.append(time.monotonic() - began)

    began = time.monotonic()
    doubts = [len(town["for_review"]) for town in published(1)]
    times.append(time.monotonic() - began)
    assert (doubts[0], sum(doubts)) == (44_850 - 50 * settled, 96_050 - 50 * settled)
    assert totals(1)[KIT[0]] == 383_243_000

    # No review names this village, so each one is looked at before it may leave.
    newcomer = call(*routes.new_village(f"After {settled}", CITY))["id"]
    call(*routes.move(newcomer, other))
    return times


def before_and_after(reviews, measure):
    """`measure` is given how many villages have been settled."""
    with_servers(set_up)
    vacuum_and_analyze()
    before = measure(0)
    with_servers(lambda: settle(reviews))
    vacuum_and_analyze()
    return before, measure(reviews)
