"""Answers ranker.stet's ports by calling the old ranker, as it was tuned and as it was first written."""

from __future__ import annotations

import struct
import threading
from array import array
from itertools import accumulate, starmap

import old_ranker
import plain_ranker
from stet import Hit, OldPages, OldPassages, Scan, WeightRows, WholePage, Words


def unpack(numbers: bytes) -> memoryview:
    return memoryview(numbers).cast("I")


def as_scan(hits, left_out) -> Scan:
    return Scan(list(starmap(Hit, hits)), list(starmap(Hit, left_out)))


class Ranker:
    def __init__(self, old: old_ranker.Ranker):
        self.old = old

        # Python runs one thread at a time, so scans that took turns would only all finish late.
        self.scanning = threading.Lock()

    @staticmethod
    def load(pages: OldPages, passages: OldPassages) -> Ranker:
        return Ranker(
            old_ranker.Ranker(
                old_ranker.Pages(
                    pages.versions,
                    unpack(pages.page_versions),
                    unpack(pages.page_revisions),
                    unpack(pages.article_starts),
                    unpack(pages.revision_starts),
                ),
                old_ranker.Passages(
                    passages.lines,
                    passages.are_titles,
                    unpack(passages.first_revisions),
                    unpack(passages.end_revisions),
                ),
            )
        )

    def words(self) -> Words:
        uses = array("I")
        for own in self.old.uses.values():
            uses += own
        return Words(
            words=list(map(bytes.decode, self.old.uses)),
            uses=uses,
            use_starts=array("I", accumulate(map(len, self.old.uses.values()), initial=0)),
            length_classes=self.old.length_classes,
            class_count=len(self.old.dampings),
        )

    def weigh(self, rows: WeightRows) -> list[int]:
        length_classes, weights = unpack(rows.length_classes), []
        for found, count, size in struct.iter_unpack("<3I", rows.headers):
            weights += self.old.weigh(found, count, length_classes[len(weights) : len(weights) + size])
        return weights

    @staticmethod
    def query_words(query: str) -> list[str]:
        return old_ranker.query_words(query)

    def search(self, query: str, top: int, oldest: str | None, newest: str | None, shown: list[int]) -> Scan:
        with self.scanning:
            return as_scan(*self.old.search(query, top, oldest, newest, shown))


class PlainRanker:
    def __init__(self, plain: plain_ranker.Ranker):
        self.plain = plain

    @staticmethod
    def load(pages: list[WholePage]) -> PlainRanker:
        whole = [plain_ranker.Page(page.article, page.version, page.title, page.text) for page in pages]
        return PlainRanker(plain_ranker.Ranker(whole))

    def search(self, query: str, top: int, oldest: str | None, newest: str | None, shown: list[int]) -> Scan:
        hits = self.plain.search(query, top, oldest, newest)
        others = list(set(shown).difference(hit.page for hit in hits))

        # The ranker's own search scores the others and tests their range, each as an article by itself.
        few = plain_ranker.Ranker([])
        few.articles = others
        few.versions = [self.plain.versions[page] for page in others]
        few.weights = [self.plain.weights[page] for page in others]
        return as_scan(hits, [(others[at], score) for at, score in few.search(query, len(others), oldest, newest)])
