#!/usr/bin/env -S python3 -B
"""Times compared searches by the built program, $PROGRAM, on two large portals that have a long changelog.

Five words have to take well under a second, even the first time, and the longest query about what
`check` takes. This runs for a few minutes, and needs 3 GB.
"""

import random
import sys
import time
from pathlib import Path

sys.path.insert(0, str(Path(__file__).resolve().parent.parent / "test"))

from support.made_up import VOCABULARY, some_words
from support.program import pages_file, running, within_limit

CHANGES = "fixed added removed changed deprecated"
FIVE_WORDS = [CHANGES, " ".join(VOCABULARY[:5])]
LONGEST = within_limit(" ".join(VOCABULARY))

rng = random.Random(1)


def growing(article, words, version_count, more):
    title = " ".join(some_words(rng, 4))
    for version in range(version_count):
        words = words + more()
        yield {"article": article, "version": f"1.{version}", "title": title, "text": " ".join(words)}


def many_articles():
    for number in range(60_000):
        yield from growing(f"article-{number}", some_words(rng, int(20 * 100 ** rng.random())), 1, list)
    yield from growing("changelog", [], 1500, lambda: [CHANGES, *some_words(rng, 5), "\n"])


def growing_articles():
    for number in range(1000):
        size = int(50 * 100 ** rng.random())
        yield from growing(f"article-{number}", some_words(rng, size), 20, lambda: some_words(rng, size // 40))
    yield from growing("changelog", [], 500, lambda: some_words(rng, 100))


def waits(command, file, queries):
    """Returns the seconds that each reply takes, once the program has started."""
    seconds = []
    with running(command, file) as ask:  # This fails after a mismatch.
        for query in ["", *queries]:
            start = time.monotonic()
            ask({"query": query})
            seconds.append(time.monotonic() - start)
    return seconds[1:]


too_slow = []
for portal in many_articles, growing_articles:
    with pages_file(portal()) as file:
        queries = [*FIVE_WORDS, LONGEST]
        searches, checks = waits("batch", file, queries * 2), waits("check", file, queries)

    for query, first, again, check in zip(queries, searches, searches[len(queries) :], checks):
        line = f"{portal.__name__}, {query[:20]}: {first:.2f} s, then {again:.2f} s, and check {check:.2f} s"
        print(line)
        if max(first, again) > (2 * check if query == LONGEST else 1):
            too_slow.append(line)
assert not too_slow, "\n".join(["These were too slow:", *too_slow])
