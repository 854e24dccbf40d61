"""A slow model of what `batch` and `check` reply, apart from the times.

Its scores are the original ranker's on the whole pages. It shares no other code with the program.
"""

from collections import Counter
from copy import copy

from .rankers import original_ranker as original

BLOCK = 16


def is_page(line):
    return isinstance(line, original.Page)


def highest_weights(ranker):
    """Returns each word's highest weight in each block."""
    blocks = []
    for page, weights in enumerate(ranker.weights):
        if page % BLOCK == 0:
            blocks.append(Counter())
        blocks[-1] |= Counter(weights)
    return blocks


def ends_of(request):
    return original.version_key(request.get("from", "0")), original.version_key(request.get("to", "2"))


def expected_result(page, score, last):
    result = {"article": page.article, "version": page.version, "title": page.title, "score": score}
    if (line := last[page.article]) != page:
        result["superseded_by" if is_page(line) else "removed_in"] = line.version
    return result


class Model:
    """A portal whose pages are numbered in the order of `lines`, which decides how the ranker breaks ties."""

    def __init__(self, lines):
        self.pages = list(filter(is_page, lines))
        self.ranker = original.Ranker(self.pages)
        self.oldest_first = sorted((original.version_key(line.version), line) for line in lines)
        self.rankings = {}

    def last_lines(self, request):
        oldest, newest = ends_of(request)
        return {line.article: line for key, line in self.oldest_first if oldest <= key <= newest}

    def competing_pages(self, request):
        if request.get("current"):
            last = self.last_lines(request)
            return {at for at, page in enumerate(self.pages) if last.get(page.article) == page}
        oldest, newest = ends_of(request)
        return {at for at, version in enumerate(self.ranker.versions) if oldest <= version <= newest}

    def full_ranking(self, request):
        """A page that doesn't compete is treated as if it had none of the words."""
        query, oldest, newest, _ = key = tuple(map(request.get, ("query", "from", "to", "current")))
        if key not in self.rankings:  # This is the slow part, and going on asks for it again.
            blanked, competing = copy(self.ranker), self.competing_pages(request)
            blanked.weights = [weights if at in competing else {} for at, weights in enumerate(self.ranker.weights)]
            self.rankings[key] = blanked.search(query, len(self.pages), oldest, newest)
        return self.rankings[key]

    def past_the_bookmark(self, request):
        hits, articles = self.full_ranking(request), self.ranker.articles
        if "after" not in request:
            return hits
        score, name = request["after"]["score"], request["after"]["article"]
        return [hit for hit in hits if hit.score < score or hit.score == score and articles[hit.page] > name]


class CheckModel(Model):
    """The pages are in the file's order."""

    def reply(self, request, results):
        """`results` are the search's."""
        hits = self.past_the_bookmark(request)[: request["top"]]
        shown = [(result["article"], result["version"]) for result in results]
        are_same = [self.pages[hit.page][:2] for hit in hits] == shown
        scores = [hit.score for hit in hits]
        return {"verdict": "identical" if are_same else "ties_differ", "scores": scores, "original_scores": scores}


class BatchModel(Model):
    """The pages are in the index's order, so the search gives a tie to the earlier one."""

    def __init__(self, lines):
        newest_first = sorted(lines, key=lambda line: original.version_key(line.version), reverse=True)
        super().__init__(sorted(newest_first, key=lambda line: line.article))
        self.blocks = highest_weights(self.ranker)

    def work(self, request, passed_over, shown):
        """A block is skipped if it has none of the words, or a full list of results beats it."""
        found, competing, articles = [*passed_over, *shown], self.competing_pages(request), self.ranker.articles
        words = original.query_words(request["query"])
        opened = scored = 0
        for number, highest in enumerate(self.blocks):
            first, bound = number * BLOCK, sum(highest[word] for word in words)
            ahead = {articles[hit.page] for hit in found if (hit.score, -hit.page) > (bound, -first)}
            if bound > 0 and len(ahead) < len(passed_over) + request["top"]:
                opened += 1
                own = competing.intersection(range(first, first + BLOCK))
                scored += sum(articles[page] not in ahead for page in own)
        return {"pages": len(self.pages), "pages_scored": scored, "blocks": len(self.blocks), "blocks_opened": opened}

    def reply(self, request):
        top, last, hits = request["top"], self.last_lines(request), self.past_the_bookmark(request)
        shown = sorted(hits, key=lambda hit: (-hit.score, hit.page))[:top]
        return {
            "results": [expected_result(self.pages[page], score, last) for page, score in shown],
            "work": self.work(request, set(self.full_ranking(request)) - set(hits), shown),
            "full_scan": {
                "verdict": "identical" if shown == hits[:top] else "ties_differ",
                "scores": [hit.score for hit in shown],
            },
        }
