#!/usr/bin/env python3
"""Checks that no long query holds up the built program, $PROGRAM, since later replies wait for it."""

import json
import os
import random
import subprocess
import sys
import tempfile
import time

sys.dont_write_bytecode = True

from made_up import VOCABULARY, make_pages, some_words

rng = random.Random(1)


def run_batch(file, lines, timeout=None):
    start = time.monotonic()
    command = [os.environ["PROGRAM"], "batch", file.name]
    output = subprocess.check_output(command, input=lines, text=True, timeout=timeout)
    return output, time.monotonic() - start


def slow_requests(pages, requests):
    with tempfile.NamedTemporaryFile("w") as file:
        file.writelines(json.dumps(page) + "\n" for page in pages)
        file.flush()

        # Starting weighs every word of every page, which is more than any search should have to do.
        # It's the measure here so that a slow machine gets longer.
        _, starting = run_batch(file, "")
        for name, request in requests.items():
            output, _ = run_batch(file, json.dumps(request), timeout=60)
            search = json.loads(output)["microseconds"] / 1e6
            if search > starting:
                yield f"{name}: the search took {search:.3f} s, and starting {starting:.3f} s"


def many_words(version_count):
    kinds = {
        "unknown words": VOCABULARY[:300] + [f"x{number}" for number in range(30_000)],
        "common words": VOCABULARY[:3000],
        "rare words": rng.sample(VOCABULARY, 10_000),
        "every word": VOCABULARY,
        "pasted text": some_words(rng, 20_000),
    }
    requests = {}
    for name, words in kinds.items():
        top, newest = rng.choice([1, 10, 2**63 - 1]), rng.randrange(version_count)
        requests[name] = {"query": " ".join(words), "top": top, "to": f"1.{newest}"}
    return requests


accents = {"accents": {"query": "a" + "\u0315" * 20_000 + "\u0316" * 20_000, "compare": False}}
slow = list(slow_requests(make_pages(rng, 3000, 1), accents))
for articles, versions in (3000, 1), (200, 30):
    slow += slow_requests(make_pages(rng, articles, versions), many_words(versions))
assert not slow, "\n".join(slow)
