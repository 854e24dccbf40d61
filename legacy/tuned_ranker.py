"""The tuned ranker. It splits text, weighs words, and scores every page for every search.

It's the original ranker, plain_ranker.py, tuned not to repeat its work, and the two have to give the same
answers. It splits a passage once however many versions share it, works out each distinct weight once for the
index, and scores a run of equal versions together.

Pages are numbered article by article, newest version first. A *revision* is a run of pages of one
article that have the same words. A *passage* is some text that's in each of a run of revisions.
"""

import io
import re
import struct
import unicodedata
from array import array
from bisect import bisect_left, bisect_right
from collections import Counter, defaultdict, namedtuple
from functools import lru_cache, partial
from heapq import nlargest
from itertools import accumulate, chain, compress, groupby, pairwise, repeat
from math import ceil, log
from operator import mul, sub

# `articles` has each article's name.
# `versions` has each version as it's written, and `page_versions` a position in it for each page.
# The lists of starts have the first page of each article or revision, and then the number of pages.
Pages = namedtuple("Pages", "articles versions page_versions page_revisions article_starts revision_starts")

# Each removal's article, by its number, and its version, as a position in the pages' `versions`.
Removals = namedtuple("Removals", "articles versions")

# `lines` has a line of UTF-8 for each passage. They're in the order of their first revisions.
Passages = namedtuple("Passages", "lines are_titles first_revisions end_revisions")

# The pages that a search may show. For each article, they run from its first up to but not including its end.
Competing = namedtuple("Competing", "firsts ends")

WORD = re.compile(r"[^\W_]+")
TITLE_BOOST = 3  # A word in the title counts as this many in the text.

# The weights are BM25's, with its usual constants, in hundredths.
SATURATION = 1.2
LENGTH_PENALTY = 0.75
SCALE = 100

COMMON_SHARE = 3  # A word is common if it's used about once in this many revisions.
MANY_USES = 4  # With this many uses for each passage, it's quicker to skip over them than to count them.

# To find where a passage's uses end, `count_by_passage` looks this many times as far ahead as the word's average
# number of uses in a passage. Nearly every passage ends within that. It only affects the speed.
LOOK_AHEAD = 8

# Any long run of accents is within a match. The two kana marks are letters until they're normalized.
MANY_ACCENTS = re.compile(r"[\W\uff9e\uff9f]{32,}")


def decompose(text):
    """Returns a text's NFKD form. `unicodedata` would take quadratic time to put its accents in order."""
    parts = "".join(map(partial(unicodedata.normalize, "NFKD"), text))
    runs = groupby(parts, lambda part: unicodedata.combining(part) > 0)
    return "".join(chain.from_iterable(sorted(run, key=unicodedata.combining) for _, run in runs))


def split(text):
    """Returns the runs of letters and digits in `text`, without their case."""
    text = MANY_ACCENTS.sub(lambda match: decompose(match[0]), text)
    return WORD.findall(unicodedata.normalize("NFKC", text).casefold())


# What `split` makes of each ASCII character, with a space for those that it drops.
ASCII_SPLIT = bytes(ord("".join(split(chr(code))) or " ") for code in range(128)).ljust(256)


def query_words(query):
    """Returns the words of a query. One that's repeated counts once."""
    return list(dict.fromkeys(split(query)))


def version_key(version):
    """Returns a key that puts versions in order: 2.9 is before 2.10, and 2 is the same as 2.0."""
    # Leading zeros are left out, since they count toward int's limit on digits.
    numbers = [int(digits) for digits in re.findall(r"0*([0-9]+)", version)]
    while numbers and numbers[-1] == 0:
        numbers.pop()
    return numbers


def date_versions(versions):
    """Returns the versions' keys in order, and each version's age, which is how many of them are newer."""
    keys = [version_key(version) for version in versions]
    in_order = sorted(keys)
    return in_order, [len(keys) - bisect_right(in_order, key) for key in keys]


def date_pages(pages, ages):
    page_ages = list(map(ages.__getitem__, pages.page_versions))
    for first, end in pairwise(pages.article_starts):
        if page_ages[first:end] != sorted(page_ages[first:end]):
            raise ValueError("an article's versions aren't in order")
    return page_ages


def date_removals(removals, ages, page_ages, article_starts):
    """Returns the age at which each page was removed, if that was before a newer page came."""
    removed_at = {}
    for article, version in zip(*removals):
        first, end = article_starts[article : article + 2]
        page = bisect_right(page_ages, ages[version], first, end)
        if page < end:
            removed_at[page] = max(ages[version], removed_at.get(page, 0))
    return removed_at


def count_words(passages, revision_count):
    """Returns the passage of each use of each word, by its UTF-8, and each revision's length."""
    uses = defaultdict(partial(array, "I"))
    steps = [0] * (revision_count + 1)
    for passage, (line, is_title, first, end) in enumerate(zip(io.BytesIO(passages.lines), *passages[1:])):
        if line.isascii():
            words = line.translate(ASCII_SPLIT).split()
        else:
            words = " ".join(split(line.decode())).encode().split()
        if is_title:
            words *= TITLE_BOOST

        steps[first] += len(words)
        steps[end] -= len(words)
        for word in words:
            uses[word].append(passage)
    return uses, list(accumulate(steps[:-1]))


def count_by_passage(uses, passage_count):
    """Returns pairs of a passage and a count, which add up to a word's uses. Those are in order."""
    if len(uses) < MANY_USES * passage_count:
        return zip(uses, repeat(1))

    # Looking only a little way ahead is quicker, though a long passage then takes several pairs.
    counts, at, size, reach = [], 0, len(uses), LOOK_AHEAD * len(uses) // passage_count
    while at < size:
        passage = uses[at]
        end = bisect_right(uses, passage, at, at + reach if at + reach < size else size)
        counts.append((passage, end - at))
        at = end
    return counts


def find_dampings(lengths, word_count, page_count):
    """Returns BM25's damping for each of these lengths of page. The longer the page, the less a use counts."""
    average_length = word_count / page_count if word_count else 1  # With no words, nothing is ever weighed.
    return [SATURATION * (1 - LENGTH_PENALTY + LENGTH_PENALTY * length / average_length) for length in lengths]


def whole_weights(ceiling, counts, dampings):
    """The weight's formula. Returns a word's weight on each of some pages, from its count and their damping.

    `Ranker.weigh` and `Ranker.add_rare_word` each keep a copy for speed, so change all three together.
    """
    return [ceil(ceiling * count / (count + damping)) if count else 0 for count, damping in zip(counts, dampings)]


def find_common_uses(uses, lengths):
    """Returns how many uses make a word common, from how many revisions the average use is in."""
    if not uses:
        return 0
    revisions_per_use = sum(lengths) / sum(map(len, uses.values()))
    return len(lengths) / COMMON_SHARE / revisions_per_use


def add_up(columns):
    """Returns the sum of each row. A column is added all at once, as one number with 32 bits for each weight."""
    if len(columns) == 1:
        return columns[0].tolist()

    total, widened = 0, array("H", bytes(4 * len(columns[0])))
    for column in columns:
        widened[::2] = column
        total += int.from_bytes(widened, "little")
    return array("I", total.to_bytes(2 * len(widened), "little")).tolist()


def with_zeros(scores, positions):
    """Returns the scores, with 0 at these positions."""
    return [0 if at in positions else score for at, score in enumerate(scores)] if positions else scores


class Ranker:
    def __init__(self, pages, removals, passages):
        self.pages = pages
        self.page_count = len(pages.page_versions)
        self.version_keys, ages = date_versions(pages.versions)
        self.page_ages = date_pages(pages, ages)
        self.removed_at = date_removals(removals, ages, self.page_ages, pages.article_starts)
        self.pages_at = lru_cache(self.find_age)
        self.first_revisions, self.end_revisions = passages.first_revisions, passages.end_revisions
        self.revision_sizes = list(map(sub, pages.revision_starts[1:], pages.revision_starts))
        self.uses, lengths = count_words(passages, len(self.revision_sizes))

        # Revisions of one length share a class, which is a position in `dampings`.
        classes = {length: at for at, length in enumerate(sorted(set(lengths)))}
        self.length_classes = list(map(classes.get, lengths))
        self.dampings = find_dampings(classes, sum(map(mul, lengths, self.revision_sizes)), self.page_count)
        self.revision_dampings = list(map(self.dampings.__getitem__, self.length_classes))

        # A common word keeps its weights once it has been searched for.
        self.common_uses = find_common_uses(self.uses, lengths)
        self.common = {}

    def ceiling(self, found):
        """Returns what a word's weight tends to as its count grows, if it's on `found` pages."""
        return SCALE * (SATURATION + 1) * log(1 + (self.page_count - found + 0.5) / (found + 0.5))

    def weigh(self, found, count, length_classes):
        """Returns the whole weights of a word that's on `found` pages, on some that use it `count` times."""
        # This is `whole_weights` for one count. Starting asks for every distinct weight, and calling that
        # function here takes nearly twice as long.
        dividend, count, dampings = self.ceiling(found) * count, float(count), self.dampings
        return [ceil(dividend / (count + dampings[length])) for length in length_classes]

    def is_common(self, uses):
        if len(uses) >= self.common_uses:
            return True

        # Fewer will do if their passages last for many revisions, as a changelog's do.
        firsts, ends = self.first_revisions, self.end_revisions
        return sum([ends[passage] - firsts[passage] for passage in uses]) >= len(self.revision_sizes) / COMMON_SHARE

    def weigh_every_revision(self, uses):
        steps, firsts, ends = [0] * (len(self.revision_sizes) + 1), self.first_revisions, self.end_revisions
        for passage, count in count_by_passage(uses, len(firsts)):
            steps[firsts[passage]] += count
            steps[ends[passage]] -= count

        counts = list(accumulate(steps))
        found, distinct = sum(compress(self.revision_sizes, counts)), set(counts)

        # A table is only worth making if it's smaller than the list that it's for.
        if len(distinct) * len(self.dampings) < len(counts):
            table = {count: self.weigh(found, count, range(len(self.dampings))) for count in distinct}
            weights = [table[count][length] for count, length in zip(counts, self.length_classes)]
        else:
            weights = whole_weights(self.ceiling(found), counts, self.revision_dampings)
        return array("H", struct.pack(f"{len(weights)}H", *weights))

    def add_rare_word(self, uses, scores):
        firsts, ends, dampings = self.first_revisions, self.end_revisions, self.revision_dampings
        counts = Counter(chain.from_iterable([range(firsts[passage], ends[passage]) for passage in uses]))
        ceiling = self.ceiling(sum(map(self.revision_sizes.__getitem__, counts)))

        # This is `whole_weights`, added in place. Making its lists first takes a fifth longer or more.
        for revision, count in counts.items():
            scores[revision] += ceil(ceiling * count / (count + dampings[revision]))

    def score_every_revision(self, words):
        columns, rare = [], []
        for word in filter(self.uses.__contains__, words):
            if word not in self.common:
                if not self.is_common(self.uses[word]):
                    rare.append(word)
                    continue
                self.common[word] = self.weigh_every_revision(self.uses[word])
            columns.append(self.common[word])

        scores = add_up(columns) if columns else [0] * len(self.revision_sizes)
        for word in rare:
            self.add_rare_word(self.uses[word], scores)
        return scores

    def find_age(self, age):
        """Returns each article's first page that's at least this old, or else the page after it."""
        starts = self.pages.article_starts
        return array("I", map(bisect_left, repeat(self.page_ages), repeat(age), starts, starts[1:]))

    def competing_pages(self, request):
        """Returns each article's pages that are in the range. In a current search, that's just the newest
        of them, and none if it was removed in the range."""
        keys, oldest, newest = self.version_keys, request.oldest, request.newest
        first_age = 0 if newest is None else len(keys) - bisect_right(keys, version_key(newest))
        end_age = len(keys) - (0 if oldest is None else bisect_left(keys, version_key(oldest)))
        firsts, ends = self.pages_at(first_age), self.pages_at(end_age)
        if not request.current:
            return Competing(firsts, ends)

        removed_at = self.removed_at
        current_ends = [
            first + 1 if first < end and removed_at.get(first, -1) < first_age else first
            for first, end in zip(firsts, ends)
        ]
        return Competing(firsts, current_ends)

    def best_scores(self, scores, competing):
        """Returns each article's best score on a page that competes, or 0 if it has none."""
        revisions = self.pages.page_revisions
        return [
            max(scores[revisions[first] : revisions[end - 1] + 1]) if first < end else 0
            for first, end in zip(*competing)
        ]

    def passed_over(self, best, bookmark):
        """Returns the articles whose best scores more than the bookmark, or ties without a later name."""
        if bookmark is None:
            return set()
        names, score, name = self.pages.articles, bookmark.score, bookmark.article
        return {at for at, own in enumerate(best) if own > score or (own == score and names[at] <= name)}

    def best_pages(self, scores, competing, best, top):
        """Returns the score of the best page of each of the `top` best articles, by page and in order.
        A tie goes to the newer page, both within an article and between two."""
        revisions, revision_starts = self.pages.page_revisions, self.pages.revision_starts
        lowest = max(min(nlargest(top, best), default=0), 1)
        hits = [
            (max(first, revision_starts[scores.index(score, revisions[first])]), score)
            for first, score in zip(competing.firsts, best)
            if score >= lowest
        ]
        return dict(sorted(hits, key=lambda hit: (-hit[1], self.page_ages[hit[0]]))[:top])

    def could_be_listed(self, page, competing, passed_over):
        article = bisect_right(self.pages.article_starts, page) - 1
        return competing.firsts[article] <= page < competing.ends[article] and article not in passed_over

    def full_scan(self, request):
        """Answers a ScanRequest from src/ranker.stet. Returns the best pages, and then the other shown pages
        that could have been listed. Each is paired with its score."""
        scores = self.score_every_revision(map(str.encode, query_words(request.query)))
        competing = self.competing_pages(request)
        best = self.best_scores(scores, competing)
        passed_over = self.passed_over(best, request.after)
        listed = self.best_pages(scores, competing, with_zeros(best, passed_over), request.top)
        left_out = [
            (page, scores[self.pages.page_revisions[page]])
            for page in request.shown
            if page not in listed and self.could_be_listed(page, competing, passed_over)
        ]
        return listed.items(), left_out
