#!/usr/bin/env -S python3 -B
"""Checks that on no shape of portal is the tuned full scan much slower than the original ranker.

That one takes a step for each word of the query on each page, whatever the pages hold. The tuned one
is timed on words that it hasn't seen. Both are timed by the processor, so other work doesn't count.
"""

import gc
import random
import sys
import time
from itertools import accumulate, product
from types import SimpleNamespace

from support.made_up import VOCABULARY, some_words
from support.rankers import original_ranker, tuned_ranker

SLOWER_AT_MOST = 8
SPARE_SECONDS = 0.005

rng = random.Random(1)
gc.disable()  # A collection would be charged to whichever search it fell in.

# An article is a list of what each of its versions adds to the text.
ARTICLES = {
    "many of mixed lengths": lambda: [[some_words(rng, int(5 * 100 ** rng.random()))] for _ in range(4000)],
    "a few that are very long": lambda: [[some_words(rng, rng.randrange(100_000))] for _ in range(20)],
    "growing": lambda: [[some_words(rng, rng.randrange(1, 80)) for _ in range(15)] for _ in range(200)],
}
CHANGELOGS = {
    "no changelog": lambda: [],
    "a changelog of any words": lambda: [[some_words(rng, 20) for _ in range(300)]],
    "a changelog of its own words": lambda: [[["fixed", "added"] * rng.randint(1, 3) for _ in range(500)]],
}
QUERIES = [["fixed", "added"], VOCABULARY[:5], rng.sample(VOCABULARY[5:100], 5), VOCABULARY[100:400]]


def rankers(articles):
    """Each page is a revision of its own, and each addition a passage."""
    pages, lines, firsts, ends = [], [], [], []
    for number, additions in enumerate(articles):
        own = [" ".join(words) + " " for words in additions]
        lines += own
        firsts += [len(pages)] * len(own)
        ends += range(len(pages) + len(own), len(pages), -1)
        pages += [original_ranker.Page(number, str(at), "", text) for at, text in enumerate(accumulate(own))][::-1]

    laid_out = tuned_ranker.Pages(
        articles=range(len(articles)),
        versions=list(map(str, range(max(map(len, articles))))),
        page_versions=[int(page.version) for page in pages],
        page_revisions=range(len(pages)),
        article_starts=[0, *accumulate(map(len, articles))],
        revision_starts=range(len(pages) + 1),
    )
    passages = tuned_ranker.Passages("\n".join(lines).encode() + b"\n", bytes(len(lines)), firsts, ends)
    return tuned_ranker.Ranker(laid_out, tuned_ranker.Removals([], []), passages), original_ranker.Ranker(pages)


def timed(search, *arguments):
    start = time.process_time()
    found = search(*arguments)
    return found, time.process_time() - start


too_slow = []
for articles, changelog in product(ARTICLES, CHANGELOGS):
    tuned, original = rankers(ARTICLES[articles]() + CHANGELOGS[changelog]())
    for query in map(" ".join, QUERIES):
        request = SimpleNamespace(
            query=query, top=sys.maxsize, oldest=None, newest=None, current=False, after=None, shown=[]
        )
        (hits, _), took = timed(tuned.full_scan, request)
        expected, measure = timed(original.search, query, request.top)
        assert list(hits) == expected, (articles, changelog, query)
        if took > SLOWER_AT_MOST * measure + SPARE_SECONDS:
            too_slow.append(f"{articles}, {changelog}, {query[:20]}: {took:.3f} s against {measure:.3f} s")
assert not too_slow, "\n".join(["These were too slow:", *too_slow])
