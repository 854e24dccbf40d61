#!/usr/bin/env -S python3 -B
"""Checks that no long query holds up the built program, $PROGRAM, since later replies wait for it.

Pages have no limit, so their words have to be quick to split at any length.
"""

import random
import sys
import time
import unicodedata
from collections import defaultdict

from support.made_up import VOCABULARY, make_pages, some_words
from support.program import TOO_LONG, pages_file, running, within_limit
from support.rankers import tuned_ranker

rng = random.Random(1)


def seconds_to_split(text):
    start = time.process_time()
    tuned_ranker.split(text)
    return time.process_time() - start


def slow_requests(pages, requests):
    with pages_file(pages) as file:
        start = time.monotonic()
        with running("batch", file, exit_code=2) as ask:
            # Starting weighs every word of every page, which is more than any search should have to
            # do. It's the measure here so that a slow machine gets longer.
            ask({"query": ""})
            starting = time.monotonic() - start
            for name, request in requests.items():
                query = request["query"]
                assert ask(request) == TOO_LONG, name
                search = ask(request | {"query": within_limit(query)})["microseconds"] / 1e6
                if search > starting:
                    yield f"{name}: the search took {search:.3f} s, and starting {starting:.3f} s"
                if (splitting := seconds_to_split(query)) > starting:
                    yield f"{name}: splitting all of it took {splitting:.3f} s, and starting {starting:.3f} s"


def many_words(version_count):
    kinds = {
        "unknown words": VOCABULARY[:300] + [f"x{number}" for number in range(30_000)],
        "common words": VOCABULARY[:3000],
        "rare words": rng.sample(VOCABULARY, 10_000),
        "every word": VOCABULARY,
        "pasted text": some_words(rng, 20_000),
    }
    requests = {}
    for name, words in kinds.items():
        top, newest = rng.choice([1, 10, 2**63 - 1]), rng.randrange(version_count)
        requests[name] = {"query": " ".join(words), "top": top, "to": f"1.{newest}"}
    return requests


def long_words():
    """Returns a query of each kind of character, by its category and where it has accents."""
    kinds = defaultdict(list)
    for character in map(chr, [*range(0xD800), *range(0xE000, sys.maxunicode + 1)]):
        parts = unicodedata.normalize("NFKD", character)
        are_accents = (unicodedata.combining(parts[at]) > 0 for at in (0, -1))
        kinds[unicodedata.category(character), *are_accents].append(character)

    # These two belong in the other order.
    accents = ["\u0315", "\u0316"]
    return {
        f"characters like {characters[0]!a}": {
            "query": "".join(rng.choice(characters) + rng.choice(accents) for _ in range(15_000)),
            "compare": False,
        }
        for characters in kinds.values()
    }


slow = list(slow_requests(make_pages(rng, 3000, 1), long_words()))
for articles, versions in (3000, 1), (600, 30):
    slow += slow_requests(make_pages(rng, articles, versions), many_words(versions))
assert not slow, "\n".join(slow)
