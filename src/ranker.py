"""Answers ranker.stet's ports by calling the tuned ranker and the original one."""

from __future__ import annotations

import struct
import threading
from array import array
from itertools import accumulate, chain, starmap

import plain_ranker as original_ranker
import tuned_ranker
from stet import (
    Hit,
    PackedPages,
    PackedPassages,
    PackedRemovals,
    Scan,
    ScanRequest,
    Vocabulary,
    WeightRows,
    WholePage,
    WholeRemoval,
)


def unpack(numbers: bytes) -> memoryview:
    return memoryview(numbers).cast("I")


def as_scan(hits, left_out) -> Scan:
    return Scan(list(starmap(Hit, hits)), list(starmap(Hit, left_out)))


class TunedRanker:
    def __init__(self, tuned: tuned_ranker.Ranker):
        self.tuned = tuned

        # Python runs one thread at a time, so scans that took turns would only all finish late.
        self.scanning = threading.Lock()

    @staticmethod
    def load(pages: PackedPages, removals: PackedRemovals, passages: PackedPassages) -> TunedRanker:
        return TunedRanker(
            tuned_ranker.Ranker(
                tuned_ranker.Pages(
                    pages.articles,
                    pages.versions,
                    unpack(pages.page_versions),
                    unpack(pages.page_revisions),
                    unpack(pages.article_starts),
                    unpack(pages.revision_starts),
                ),
                tuned_ranker.Removals(unpack(removals.articles), unpack(removals.versions)),
                tuned_ranker.Passages(
                    passages.lines,
                    passages.are_titles,
                    unpack(passages.first_revisions),
                    unpack(passages.end_revisions),
                ),
            )
        )

    def vocabulary(self) -> Vocabulary:
        uses = array("I")
        for own in self.tuned.uses.values():
            uses += own
        return Vocabulary(
            words=list(map(bytes.decode, self.tuned.uses)),
            uses=uses,
            use_starts=array("I", accumulate(map(len, self.tuned.uses.values()), initial=0)),
            length_classes=self.tuned.length_classes,
            class_count=len(self.tuned.dampings),
        )

    def weigh(self, rows: WeightRows) -> list[int]:
        length_classes, weights = unpack(rows.length_classes), []
        for found, count, size in struct.iter_unpack("<3I", rows.headers):
            weights += self.tuned.weigh(found, count, length_classes[len(weights) : len(weights) + size])
        return weights

    @staticmethod
    def query_words(query: str) -> list[str]:
        return tuned_ranker.query_words(query)

    def full_scan(self, request: ScanRequest) -> Scan:
        with self.scanning:
            return as_scan(*self.tuned.full_scan(request))


class OriginalRanker:
    def __init__(self, original: original_ranker.Ranker, removals: list[WholeRemoval]):
        self.original = original
        self.removals = [(removal.article, original_ranker.version_key(removal.version)) for removal in removals]

    @staticmethod
    def load(pages: list[WholePage], removals: list[WholeRemoval]) -> OriginalRanker:
        whole = [original_ranker.Page(page.article, page.version, page.title, page.text) for page in pages]
        return OriginalRanker(original_ranker.Ranker(whole), removals)

    def last_pages(self, newest):
        """Returns the pages that are their articles' last lines up to this version, in the file's order."""
        high = None if newest is None else original_ranker.version_key(newest)
        articles, versions, last = self.original.articles, self.original.versions, {}
        for article, version in chain(zip(articles, versions), self.removals):
            if high is None or version <= high:
                last[article] = max(version, last.get(article, version))
        return [page for page, article in enumerate(articles) if versions[page] == last.get(article)]

    def search_among(self, pages, request, top):
        """Has the ranker's own search score these pages and test their range, each as an article by itself."""
        few = original_ranker.Ranker([])
        few.articles = pages
        few.versions = [self.original.versions[page] for page in pages]
        few.weights = [self.original.weights[page] for page in pages]
        hits = few.search(request.query, top, request.oldest, request.newest)
        return [original_ranker.Hit(pages[at], score) for at, score in hits]

    def full_scan(self, request: ScanRequest) -> Scan:
        # The ranker can't go on from a bookmark, so then it's asked for every article.
        count = request.top if request.after is None else len(self.original.articles)
        others = set(request.shown)
        if request.current:
            pages = self.last_pages(request.newest)
            hits = self.search_among(pages, request, count)
            others.intersection_update(pages)
        else:
            hits = self.original.search(request.query, count, request.oldest, request.newest)

        if request.after is not None:
            articles, bookmark = self.original.articles, (-request.after.score, request.after.article)
            passed_over = {articles[page] for page, score in hits if (-score, articles[page]) <= bookmark}
            hits = [hit for hit in hits if articles[hit.page] not in passed_over][: request.top]
            others = {page for page in others if articles[page] not in passed_over}

        others.difference_update(hit.page for hit in hits)
        return as_scan(hits, self.search_among(list(others), request, len(others)))
