#!/usr/bin/env -S python3 -B
"""Compares the built program, $PROGRAM, with plain_ranker.py on small portals that are full of oddities.

Every reply of `batch` and `check` has to be exactly right, apart from its times.
To try more portals, run it by hand: odd_portals.py COUNT
"""

import json
import random
import sys
from collections import Counter, namedtuple
from copy import copy

from support.program import pages_file, replies_to, within_limit
from support.rankers import original_ranker

BLOCK = 16

Removal = namedtuple("Removal", "article version removed", defaults=[True])

# Some of these change when they're normalized, or join with the piece before them.
PIECES = ["fee", "Fee", "card", "e", "\u0301", "\u00e9", "Stra\u00dfe", "\ufb01", "\u2460", "\u00a8", "\u03a3"]
PIECES += ["\u1100", "\u1161", "\u652f\u4ed8", "\U0001d400", "<", "\u0338", "3D", '"', "\\", "\0", "\x7f"]
GAPS = [" "] * 12 + ["", "", "  ", "\n", "\r\n", "\t", "_", "-", "\x1c", "\x85", "\u00a0", "\u2028"]


def some_text(rng, most):
    pieces = (
        rng.choice(PIECES) if rng.random() < 0.3 else f"w{int(300 ** rng.random())}"
        for _ in range(rng.randint(0, most))
    )
    return "".join(piece + rng.choice(GAPS) for piece in pieces)[: rng.choice([None, -1])]


def spell(rng, version):
    return rng.choice(["1.{}"] * 5 + ["v1.{}", "1-0{}", "1.{}.0"]).format(version)


def make_pages(rng, version_count):
    pages = []
    for article in rng.sample(range(1000), rng.choice([0, 1, 3, 20, 600 // version_count])):
        title, text = some_text(rng, 3), some_text(rng, rng.choice([1, 10, 80]))
        chance = rng.choice([0, 0.3, 0.7])
        for version in sorted(rng.sample(range(version_count), rng.randint(1, version_count))):
            if rng.random() < 0.1:
                title = some_text(rng, 3)
            while rng.random() < chance:
                at = rng.randint(0, len(text))
                text = text[:at] + some_text(rng, 3) + text[at + rng.choice([0, 1, 9, 200]) :]
            name = f"{PIECES[article % len(PIECES)]}{article}"
            pages.append(original_ranker.Page(name, spell(rng, version), title, text))

    order = rng.choice([lambda page: 0, lambda page: original_ranker.version_key(page.version), lambda page: rng.random()])
    return sorted(pages, key=order)[:: rng.choice([1, -1])]


def with_removals(rng, pages, version_count):
    """Returns the file's lines. Some removals have a version, or an article, that no page has."""
    lines, chance = list(pages), rng.choice([0, 0.1, 0.5])
    taken = {(page.article, *original_ranker.version_key(page.version)) for page in pages}
    for article in sorted({page.article for page in pages} | {"!", "ghost"}):
        for number in range(version_count + 1):
            version = rng.choice([spell(rng, number), f"1.{number}.5"])
            if rng.random() < chance and (article, *original_ranker.version_key(version)) not in taken:
                lines.insert(rng.randint(0, len(lines)), Removal(article, version))
    return lines


def make_request(rng, version_count):
    query = within_limit(some_text(rng, rng.choice([2, 5, 5, 1500])))
    request = {"query": query, "top": rng.choice([1, 3, 10, 2**63 - 1])}
    for name, version in zip(("from", "to"), sorted(rng.choices(range(version_count + 1), k=2))):
        if rng.random() < 0.5:
            request[name] = spell(rng, version)
    return request


def as_lines(rng, records):
    style = {"ensure_ascii": rng.random() < 0.5, "separators": rng.choice([(", ", ": "), (",", ":")])}
    lines = (json.dumps(record, sort_keys=rng.random() < 0.2, **style) for record in records)
    return (rng.choice(["", "\ufeff"]) + rng.choice(["\n", "\r\n"]).join(lines)).encode()


def highest_weights(ranker):
    """Returns each word's highest weight in each block."""
    blocks = []
    for page, weights in enumerate(ranker.weights):
        if page % BLOCK == 0:
            blocks.append(Counter())
        blocks[-1] |= Counter(weights)
    return blocks


def ends_of(request):
    return original_ranker.version_key(request.get("from", "0")), original_ranker.version_key(request.get("to", "2"))


def last_lines(oldest_first, request):
    """Returns each article's last line. `oldest_first` has each line after its version's key."""
    oldest, newest = ends_of(request)
    return {line.article: line for key, line in oldest_first if oldest <= key <= newest}


def expected_result(page, score, last):
    result = {"article": page.article, "version": page.version, "title": page.title, "score": score}
    if (line := last[page.article]) != page:
        result["removed_in" if isinstance(line, Removal) else "superseded_by"] = line.version
    return result


def competing_pages(pages, ranker, request, last):
    if request.get("current"):
        return {at for at, page in enumerate(pages) if last.get(page.article) == page}
    oldest, newest = ends_of(request)
    return {at for at, version in enumerate(ranker.versions) if oldest <= version <= newest}


def full_ranking(ranker, request, competing):
    """A page that doesn't compete is treated as if it had none of the words."""
    blanked = copy(ranker)
    blanked.weights = [weights if at in competing else {} for at, weights in enumerate(ranker.weights)]
    return blanked.search(request["query"], len(ranker.weights), request.get("from"), request.get("to"))


def past_the_place(ranker, request, hits):
    if "after" not in request:
        return hits
    score, name = request["after"]["score"], request["after"]["article"]
    return [hit for hit in hits if hit.score < score or hit.score == score and ranker.articles[hit.page] > name]


def some_place(rng, ranker, request):
    """Returns a place at or near some matching page, which needn't be its article's best, or compete."""
    words = original_ranker.query_words(request["query"])
    scores = [sum(weights.get(word, 0) for word in words) for weights in ranker.weights]
    score, article = rng.choice([place for place in zip(scores, ranker.articles) if place[0] > 0] or [(1, "a")])
    return {
        "score": rng.choice([score] * 7 + [score + 1, 1, 2**63 - 1]),
        "article": rng.choice([article] * 3 + [article + " ", rng.choice(PIECES)]),
    }


def expected_work(ranker, blocks, request, competing, passed_over, shown):
    """A block is skipped if it has none of the words, or a full list of results beats it."""
    found = [*passed_over, *shown]
    words = original_ranker.query_words(request["query"])
    opened = scored = 0
    for number, highest in enumerate(blocks):
        first, bound = number * BLOCK, sum(highest[word] for word in words)
        ahead = {ranker.articles[hit.page] for hit in found if (hit.score, -hit.page) > (bound, -first)}
        if bound > 0 and len(ahead) < len(passed_over) + request["top"]:
            opened += 1
            own = competing.intersection(range(first, first + BLOCK))
            scored += sum(ranker.articles[page] not in ahead for page in own)
    return {"pages": len(ranker.weights), "pages_scored": scored, "blocks": len(blocks), "blocks_opened": opened}


def expected_reply(pages, ranker, blocks, request, last):
    """`pages` are in the index's order, so a tie goes to the earlier one."""
    top, competing = request["top"], competing_pages(pages, ranker, request, last)
    ranking = full_ranking(ranker, request, competing)
    hits = past_the_place(ranker, request, ranking)
    shown = sorted(hits, key=lambda hit: (-hit.score, hit.page))[:top]
    return {
        "results": [expected_result(pages[page], score, last) for page, score in shown],
        "work": expected_work(ranker, blocks, request, competing, set(ranking) - set(hits), shown),
        "full_scan": {
            "verdict": "identical" if shown == hits[:top] else "ties_differ",
            "scores": [hit.score for hit in shown],
        },
    }


def expected_check(pages, original, request, last, results):
    """`pages` are in the file's order, and `results` are the search's."""
    ranking = full_ranking(original, request, competing_pages(pages, original, request, last))
    hits = past_the_place(original, request, ranking)[: request["top"]]
    are_same = [pages[hit.page][:2] for hit in hits] == [(shown["article"], shown["version"]) for shown in results]
    scores = [hit.score for hit in hits]
    return {"verdict": "identical" if are_same else "ties_differ", "scores": scores, "original_scores": scores}


def check_portal(seed):
    rng = random.Random(seed)
    version_count = rng.choice([1, 3, 20, 60])
    pages = make_pages(rng, version_count)
    requests = [make_request(rng, version_count) for _ in range(40)]
    requests += [make_request(rng, version_count) | {"current": at % 4 > 0} for at in range(24)]
    lines = with_removals(rng, pages, version_count)
    original = original_ranker.Ranker(pages)
    requests += [request | {"after": some_place(rng, original, request)} for request in requests[::3]]
    with pages_file(as_lines(rng, (line._asdict() for line in lines))) as file:
        replies = replies_to("batch", file, as_lines(rng, requests))
        checks = replies_to("check", file, as_lines(rng, requests), exit_code=0 if pages else 2)

    oldest_first = sorted((original_ranker.version_key(line.version), line) for line in lines)
    lasts = [last_lines(oldest_first, request) for request in requests]
    assert len(checks) == (len(requests) if pages else 0), seed
    for request, last, reply, check in zip(requests, lasts, replies, checks):
        assert check == expected_check(pages, original, request, last, reply["results"]), (seed, request, check)

    pages.sort(key=lambda page: original_ranker.version_key(page.version), reverse=True)
    pages.sort(key=lambda page: page.article)
    ranker = original_ranker.Ranker(pages)
    blocks = highest_weights(ranker)
    for request, last, reply in zip(requests, lasts, replies, strict=True):
        del reply["microseconds"], reply["full_scan"]["microseconds"]
        assert reply == expected_reply(pages, ranker, blocks, request, last), (seed, request, reply)


for seed in range(int(sys.argv[1]) if sys.argv[1:] else 80):
    check_portal(seed)
