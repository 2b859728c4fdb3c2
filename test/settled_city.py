#!/usr/bin/env python3
"""Runs the built server on a city that settles its doubts a village at a time, beside forty other towns."""
from helpers.seeds import rows_read
from helpers.settling import before_and_after, pledge_and_read


def main():
    """Times vary with what else the gate is running, so this counts the rows that are read."""
    before, after = before_and_after(12, lambda settled: rows_read(["line", "overlap"], lambda: pledge_and_read(settled, 1)))
    assert after <= 1.5 * before, (before, after)


main()
