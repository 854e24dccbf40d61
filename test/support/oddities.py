"""Draws small portals and requests that are full of oddities."""

import json
from collections import namedtuple

from .program import within_limit
from .rankers import original_ranker as original

Removal = namedtuple("Removal", "article version removed", defaults=[True])

# Some of these change when they're normalized, or join with the piece before them.
PIECES = ["fee", "Fee", "card", "e", "\u0301", "\u00e9", "Stra\u00dfe", "\ufb01", "\u2460", "\u00a8", "\u03a3"]
PIECES += ["\u1100", "\u1161", "\u652f\u4ed8", "\U0001d400", "<", "\u0338", "3D", '"', "\\", "\0", "\x7f"]
GAPS = [" "] * 12 + ["", "", "  ", "\n", "\r\n", "\t", "_", "-", "\x1c", "\x85", "\u00a0", "\u2028"]


def some_text(rng, most):
    pieces = (
        rng.choice(PIECES) if rng.random() < 0.3 else f"w{int(300 ** rng.random())}"
        for _ in range(rng.randint(0, most))
    )
    return "".join(piece + rng.choice(GAPS) for piece in pieces)[: rng.choice([None, -1])]


def spell(rng, version):
    return rng.choice(["1.{}"] * 5 + ["v1.{}", "1-0{}", "1.{}.0"]).format(version)


def make_pages(rng, version_count):
    pages = []
    for article in rng.sample(range(1000), rng.choice([0, 1, 3, 20, 600 // version_count])):
        title, text = some_text(rng, 3), some_text(rng, rng.choice([1, 10, 80]))
        chance = rng.choice([0, 0.3, 0.7])
        for version in sorted(rng.sample(range(version_count), rng.randint(1, version_count))):
            if rng.random() < 0.1:
                title = some_text(rng, 3)
            while rng.random() < chance:
                at = rng.randint(0, len(text))
                text = text[:at] + some_text(rng, 3) + text[at + rng.choice([0, 1, 9, 200]) :]
            name = f"{PIECES[article % len(PIECES)]}{article}"
            pages.append(original.Page(name, spell(rng, version), title, text))

    orders = [lambda page: 0, lambda page: original.version_key(page.version), lambda page: rng.random()]
    return sorted(pages, key=rng.choice(orders))[:: rng.choice([1, -1])]


def with_removals(rng, pages, version_count):
    """Returns the file's lines. Some removals have a version, or an article, that no page has."""
    lines, chance = list(pages), rng.choice([0, 0.1, 0.5])
    taken = {(page.article, *original.version_key(page.version)) for page in pages}
    for article in sorted({page.article for page in pages} | {"!", "ghost"}):
        for number in range(version_count + 1):
            version = rng.choice([spell(rng, number), f"1.{number}.5"])
            if rng.random() < chance and (article, *original.version_key(version)) not in taken:
                lines.insert(rng.randint(0, len(lines)), Removal(article, version))
    return lines


def make_request(rng, version_count):
    query = within_limit(some_text(rng, rng.choice([2, 5, 5, 1500])))
    request = {"query": query, "top": rng.choice([1, 3, 10, 2**63 - 1])}
    for name, version in zip(("from", "to"), sorted(rng.choices(range(version_count + 1), k=2))):
        if rng.random() < 0.5:
            request[name] = spell(rng, version)
    return request


def as_lines(rng, records):
    style = {"ensure_ascii": rng.random() < 0.5, "separators": rng.choice([(", ", ": "), (",", ":")])}
    lines = (json.dumps(record, sort_keys=rng.random() < 0.2, **style) for record in records)
    return (rng.choice(["", "\ufeff"]) + rng.choice(["\n", "\r\n"]).join(lines)).encode()


def some_bookmark(rng, ranker, request):
    """Returns a bookmark at or near some matching page, which needn't be its article's best, or compete."""
    words = original.query_words(request["query"])
    scores = [sum(weights.get(word, 0) for word in words) for weights in ranker.weights]
    score, article = rng.choice([pair for pair in zip(scores, ranker.articles) if pair[0] > 0] or [(1, "a")])
    return {
        "score": rng.choice([score] * 7 + [score + 1, 1, 2**63 - 1]),
        "article": rng.choice([article] * 3 + [article + " ", rng.choice(PIECES)]),
    }


def draw_portal(rng):
    """Returns a file's lines, which are pages and removals, and some requests."""
    version_count = rng.choice([1, 3, 20, 60])
    pages = make_pages(rng, version_count)
    requests = [make_request(rng, version_count) for _ in range(40)]
    requests += [make_request(rng, version_count) | {"current": at % 4 > 0} for at in range(24)]
    lines = with_removals(rng, pages, version_count)
    ranker = original.Ranker(pages)
    requests += [request | {"after": some_bookmark(rng, ranker, request)} for request in requests[::3]]
    return lines, requests
