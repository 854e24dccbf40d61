"""Answers ranker.stet's port by calling the old ranker."""

from __future__ import annotations

from functools import cached_property

import old_ranker
from stet import Hit, OldPages, OldPassages


def unpack(numbers: bytes) -> memoryview:
    return memoryview(numbers).cast("I")


class Ranker:
    def __init__(self, old: old_ranker.Ranker):
        self.old = old

    @staticmethod
    def load(pages: OldPages, passages: OldPassages) -> Ranker:
        return Ranker(
            old_ranker.Ranker(
                old_ranker.Pages(
                    pages.versions,
                    unpack(pages.page_versions),
                    unpack(pages.page_revisions),
                    unpack(pages.article_starts),
                    unpack(pages.revision_starts),
                ),
                old_ranker.Passages(
                    passages.lines,
                    passages.are_titles,
                    unpack(passages.first_revisions),
                    unpack(passages.end_revisions),
                ),
            )
        )

    @cached_property
    def by_revision(self) -> list[dict[str, int]]:
        old = self.old
        weights = [{} for _ in old.revision_sizes]
        for word, uses in old.uses.items():
            spans = (range(old.first_revisions[use], old.end_revisions[use]) for use in uses)
            counts = old_ranker.Counter(revision for span in spans for revision in span)
            table = old_ranker.WeightTable(old, sum(old.revision_sizes[revision] for revision in counts))
            text = word.decode()
            for revision, count in counts.items():
                weights[revision][text] = table[count][old.length_classes[revision]]
        return weights

    def weights(self, page: int) -> dict[str, int]:
        return self.by_revision[self.old.pages.page_revisions[page]]

    @staticmethod
    def query_words(query: str) -> list[str]:
        return old_ranker.query_words(query)

    def search(self, query: str, top: int, oldest: str | None, newest: str | None) -> list[Hit]:
        return [Hit(hit.page, hit.score) for hit in self.old.search(query, top, oldest, newest)]
