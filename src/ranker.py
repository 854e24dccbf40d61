"""Answers ranker.stet's port by calling the old ranker."""

from __future__ import annotations

import old_ranker
from stet import Hit, OldPage


class Ranker:
    def __init__(self, pages: list[OldPage]):
        self.old = old_ranker.Ranker(pages)

    @staticmethod
    def load(pages: list[OldPage]) -> Ranker:
        return Ranker(pages)

    def weights(self, page: int) -> dict[str, int]:
        return self.old.weights[page]

    @staticmethod
    def query_words(query: str) -> list[str]:
        return old_ranker.query_words(query)

    def search(self, query: str, top: int, oldest: str | None, newest: str | None) -> list[Hit]:
        return [Hit(hit.page, hit.score) for hit in self.old.search(query, top, oldest, newest)]
