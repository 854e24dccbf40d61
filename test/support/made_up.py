"""Makes up large portals and searches, whose words are as skewed as real text's."""

import itertools

# As in real text, the nth commonest word is used 1/n times as often as the first.
VOCABULARY = [f"w{rank}" for rank in range(30_000)]
FREQUENCIES = list(itertools.accumulate(1 / rank for rank in range(1, len(VOCABULARY) + 1)))


def some_words(rng, count):
    return rng.choices(VOCABULARY, cum_weights=FREQUENCIES, k=count)


def make_pages(rng, article_count, version_count):
    """Each version has every article. A third of them have had a passage rewritten since the last."""
    articles = [
        (" ".join(some_words(rng, 4)), some_words(rng, rng.randint(50, 400))) for _ in range(article_count)
    ]
    for version in range(version_count):
        for number, (title, words) in enumerate(articles):
            if rng.random() < 1 / 3:
                at = rng.randrange(len(words))
                words[at : at + 10] = some_words(rng, rng.randint(5, 15))
            text = " ".join(words)
            yield {"article": f"article-{number}", "version": f"1.{version}", "title": title, "text": text}


def make_requests(rng, count, version_count):
    """All the queries differ. They take turns to have no range, several versions and one version."""
    queries = {}
    while len(queries) < count:
        queries[" ".join(some_words(rng, rng.randint(1, 5)))] = None

    for number, query in enumerate(queries):
        request = {"query": query, "top": 10, "compare": number % 2000 == 0}
        if number % 3 > 0:
            ends = rng.sample(range(version_count), min(3 - number % 3, version_count))
            request |= {"from": f"1.{min(ends)}", "to": f"1.{max(ends)}"}
        yield request
