"""The portal's old ranker. It splits text, weighs words, and scores every page for every search."""

import math
import re
import sys
import unicodedata
from collections import Counter, namedtuple

Page = namedtuple("Page", "article version title text")
Hit = namedtuple("Hit", "page score")  # `page` is a position in the list of pages.

WORD = re.compile(r"[^\W_]+")
TITLE_BOOST = 3  # A word in the title counts as this many in the text.

# The weights are BM25's, with its usual constants, in hundredths.
SATURATION = 1.2
LENGTH_PENALTY = 0.75
SCALE = 100


def split(text):
    """Returns the runs of letters and digits in `text`, without their case."""
    return WORD.findall(unicodedata.normalize("NFKC", text).casefold())


def query_words(query):
    """Returns the words of a query. One that's repeated counts once."""
    return list(dict.fromkeys(split(query)))


def version_key(version):
    """Returns a key that puts versions in order: 2.9 is before 2.10, and 2 is the same as 2.0."""
    # Leading zeros are left out, since they count toward int's limit on digits.
    numbers = [int(digits) for digits in re.findall(r"0*([0-9]+)", version)]
    while numbers and numbers[-1] == 0:
        numbers.pop()
    return numbers


def count_words(page):
    # Interning keeps one copy of each word, in place of one for each page that has it.
    return Counter(map(sys.intern, split(page.title) * TITLE_BOOST + split(page.text)))


def weigh(pages):
    """Returns a dict for each page, which gives each of its words a whole weight of 1 or more."""
    weights = [count_words(page) for page in pages]
    pages_with = Counter(word for counts in weights for word in counts)
    if not pages_with:
        return [{} for _ in pages]

    average_length = sum(counts.total() for counts in weights) / len(pages)
    ceiling = {
        word: SCALE * (SATURATION + 1) * math.log(1 + (len(pages) - found + 0.5) / (found + 0.5))
        for word, found in pages_with.items()
    }

    # Each page's weights take the place of its counts, so that both aren't in memory at once.
    for at, counts in enumerate(weights):
        damping = SATURATION * (1 - LENGTH_PENALTY + LENGTH_PENALTY * counts.total() / average_length)
        weights[at] = {
            word: math.ceil(ceiling[word] * count / (count + damping)) for word, count in counts.items()
        }
    return weights


class Ranker:
    def __init__(self, pages):
        self.articles = [page.article for page in pages]
        self.versions = [version_key(page.version) for page in pages]
        self.weights = weigh(pages)

    def search(self, query, top, oldest=None, newest=None):
        """Returns the best page of each of the `top` best articles, within a range of versions.

        The range includes its ends. Of pages that tie, the newer comes first.
        """
        words = query_words(query)
        scores = [sum(weights.get(word, 0) for word in words) for weights in self.weights]

        matches = [page for page, score in enumerate(scores) if score > 0]
        if oldest is not None:
            low = version_key(oldest)
            matches = [page for page in matches if self.versions[page] >= low]
        if newest is not None:
            high = version_key(newest)
            matches = [page for page in matches if self.versions[page] <= high]
        matches.sort(key=lambda page: (scores[page], self.versions[page]), reverse=True)

        best = {}
        for page in matches:
            if len(best) == top:
                break
            best.setdefault(self.articles[page], Hit(page, scores[page]))
        return list(best.values())
