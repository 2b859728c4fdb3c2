#!/usr/bin/env python3
"""Runs the built server on a town that's at every limit at once, with the longest texts and numbers."""
from full_size import MOST, add_request, call, with_servers
from largest_city import as_lines
from seeds import add_disaster, add_items, add_town

ITEMS = [f"item_{n:035}" for n in range(300)]
UNIT = "\x01" * 100  # No character is longer in JSON.


def longest_overlaps():
    """50,000 are sent back as they're shown, and then a review replaces them all with others."""
    town, villages = add_town("Longest", 1000)
    disaster, _ = add_disaster("Longest", {villages[0]: {ITEMS[0]: 1}})

    def overlaps(items, included, separate):
        return [
            {"village_id": village, "item": item, "included": included, "separate": separate}
            for village in villages
            for item in items
        ]

    first = overlaps(ITEMS[:50], MOST // 1000, MOST)
    request = add_request(town, as_lines(dict.fromkeys(ITEMS[:200], MOST)), first, disaster)
    shown = call("GET", f"/requests/{request}")
    body = {"replaces": 1, "lines": shown["lines"], "overlaps": shown["overlaps"]}
    assert call("POST", f"/requests/{request}/revisions", body)["overlaps"] == first

    second = overlaps(ITEMS[50:100], MOST // 1000, MOST)
    body = {"replaces": 2, "overlaps": overlaps(ITEMS[:50], 0, 0) + second}
    assert call("POST", f"/requests/{request}/reviews", body)["overlaps"] == second


def main():
    add_items(ITEMS, {}, UNIT)
    longest_overlaps()


with_servers(main)
