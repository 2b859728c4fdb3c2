#!/usr/bin/env python3
"""A city settles all of its 897 villages, which leaves 40 million overlaps behind. Sixteen callers then pledge at once.
The gate doesn't run this, which needs psql and 7 GB of disk. After `stet build`, run:

    DATA=$(mktemp -d) PORT=8090 PROGRAM=tmp/main kit/bin/with-database slow/wholly_settled_city.py
"""
import os
import sys

sys.path.append(os.path.join(os.path.dirname(__file__), "../test"))
from helpers.servers import time_limit, with_servers
from helpers.settling import before_and_after, pledge_and_read

with time_limit(10):
    before, after = before_and_after(897, lambda settled: with_servers(lambda: pledge_and_read(settled, 16)))
assert all(now < 2 * then + 0.5 for then, now in zip(before, after)), (before, after)
