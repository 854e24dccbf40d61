#!/usr/bin/env -S python3 -B
"""Searches a made-up portal with the built program, $PROGRAM, and checks every reply.

This script runs the original ranker itself, so it doesn't rely on the program's own comparison.
To measure another size, run it by hand: large_portal.py ARTICLES VERSIONS
"""

import random
import statistics
import sys
import time

from support.made_up import VOCABULARY, make_pages, some_words
from support.program import pages_file, replies_to
from support.rankers import original_ranker

ARTICLES, VERSIONS = map(int, sys.argv[1:] or (400, 30))
SEARCHES = 100

rng = random.Random(1)


def make_request():
    request = {"query": " ".join(some_words(rng, rng.randint(1, 5))), "top": 10}
    if rng.random() < 0.5:
        first, last = sorted(rng.choices(range(VERSIONS), k=2))
        request |= {"from": f"1.{first}", "to": f"1.{last}"}
    return request


def check(request, reply):
    results = reply["results"]
    expected = ranker.search(request["query"], request["top"], request.get("from"), request.get("to"))
    assert [result["score"] for result in results] == [hit.score for hit in expected], request
    assert len({result["article"] for result in results}) == len(results), request
    assert reply["full_scan"]["verdict"] in ("identical", "ties_differ"), request

    for result in results:
        own_weights = weights[result["article"], result["version"]]
        assert result["score"] == sum(own_weights.get(word, 0) for word in set(request["query"].split()))
        if "from" in request:
            first, shown, last = (int(v[2:]) for v in (request["from"], result["version"], request["to"]))
            assert first <= shown <= last, request


pages = [original_ranker.Page(**page) for page in make_pages(rng, ARTICLES, VERSIONS)]
ordinary = [make_request() for _ in range(SEARCHES)]
extreme = [
    {"query": "w0", "top": 2**63 - 1},
    {"query": " ".join(VOCABULARY[:200]), "top": 10},
    {"query": "nowhere", "top": 10},
]
requests = ordinary + extreme

with pages_file(page._asdict() for page in pages) as file:
    start = time.monotonic()
    replies = replies_to("batch", file, requests)
    seconds = time.monotonic() - start

ranker = original_ranker.Ranker(pages)
weights = {(page.article, page.version): own for page, own in zip(pages, ranker.weights)}
for request, reply in zip(requests, replies, strict=True):
    check(request, reply)

replies = replies[:SEARCHES]
share = statistics.mean(reply["work"]["pages_scored"] for reply in replies) / len(pages)
search_us = statistics.median(reply["microseconds"] for reply in replies)
scan_us = statistics.median(reply["full_scan"]["microseconds"] for reply in replies)
print(f"{len(pages)} pages in {seconds:.1f} s. A search scored {share:.2%} of them on average.")
print(f"The median search took {search_us:.0f} us, and the median full scan {scan_us:.0f} us.")
assert share < 0.1, "too few pages were skipped"
