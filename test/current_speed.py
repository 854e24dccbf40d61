#!/usr/bin/env -S python3 -B
"""Checks that on 100,000 pages, the built program, $PROGRAM, takes about as long over a current search as
over a search of one version, though the range changes with every request."""

import random
from itertools import chain
from statistics import median

from support.made_up import make_pages, some_words
from support.program import pages_file, replies_to

ARTICLES, VERSIONS = 500, 200

rng = random.Random(1)
removals = [
    {"article": f"article-{article}", "version": f"1.{version}.5", "removed": True}
    for article in range(ARTICLES)
    for version in rng.sample(range(VERSIONS), 20)
]

# The two kinds take turns, so a busy machine slows both alike.
requests = []
for number in range(5000):
    request = {"query": " ".join(some_words(rng, rng.randint(1, 5))), "compare": number % 50 == 0}
    one, other = rng.sample(range(VERSIONS), 2)
    requests += [request | {"from": f"1.{one}", "to": f"1.{one}"}, request | {"to": f"1.{other}.5", "current": True}]

with pages_file(chain(removals, make_pages(rng, ARTICLES, VERSIONS))) as file:
    times = [reply["microseconds"] for reply in replies_to("batch", file, requests)]  # This fails after a mismatch.

one_version, current = median(times[0::2]), median(times[1::2])
print(f"The median search of one version took {one_version:.0f} us, and the median current search {current:.0f} us.")
assert len(times) == len(requests) and current < 2 * one_version
