#!/usr/bin/env -S python3 -B
"""Tests the original ranker, since everything else is measured against it,
and that the tuned one splits text in the same way."""

import random
import sys
import unicodedata
import unittest

from support.rankers import original_ranker as original
from support.rankers import tuned_ranker as tuned


def page(text, article="a", version="1", title=""):
    return original.Page(article, version, title, text)


class Splitting(unittest.TestCase):
    def test_words_are_runs_of_letters_and_digits(self):
        self.assertEqual(original.split("POST /v1/payment_intents: 3D"), ["post", "v1", "payment", "intents", "3d"])
        self.assertEqual(original.split(" _-! "), [])

    def test_spellings_of_one_word_are_the_same(self):
        self.assertEqual(original.split("Caf\u00e9 CAFE\u0301 Straße"), ["caf\u00e9", "caf\u00e9", "strasse"])

    def test_no_character_reaches_across_a_space_or_a_line_break(self):
        # The proofs that cutting a page keeps its words rest on this.
        characters = list(map(chr, range(sys.maxunicode + 1)))
        alone = [word for character in characters for word in (*original.split(character), "e")]
        for gap in " \n":
            together = original.split("".join(f"{character}{gap}e{gap}" for character in characters))
            self.assertTrue(together == alone, repr(gap))

    def test_a_repeated_query_word_counts_once(self):
        self.assertEqual(original.query_words("card fee Card"), ["card", "fee"])


class TunedSplitting(unittest.TestCase):
    accents = [
        character
        for character in map(chr, range(sys.maxunicode + 1))
        if unicodedata.combining(unicodedata.normalize("NFKD", character)[0])
    ]

    def test_a_run_of_any_accents_is_noticed(self):
        self.assertTrue(tuned.MANY_ACCENTS.fullmatch("".join(self.accents)))

    def test_long_runs_of_accents_leave_the_same_words(self):
        rng = random.Random(1)
        letters = "aE\u00e9\u03b1\u1100\u1161\uff76"
        others = " <\u00a8\u0301\u0323\u0338\u0345\u2122\uff9e"
        for _ in range(2000):
            pool = rng.sample(self.accents, 3) + rng.sample(others, 3)
            runs = ("".join(rng.choices(pool, k=rng.randrange(80))) for _ in range(3))
            text = "".join(rng.choice(letters) + run for run in runs)
            self.assertEqual(tuned.decompose(text), unicodedata.normalize("NFKD", text))
            self.assertEqual(tuned.split(text), original.split(text))


class Weighing(unittest.TestCase):
    def test_weights_worked_out_by_hand(self):
        # With equal lengths and one use, a weight is 100 ln 2 for a word on one of two pages, and
        # 100 ln 1.2 for a word on both, rounded up.
        self.assertEqual(
            original.weigh([page("card fee"), page("card tax")]),
            [{"card": 19, "fee": 70}, {"card": 19, "tax": 70}],
        )

    def test_a_title_counts_three_times(self):
        in_title, in_text = original.weigh([page("", title="fee"), page("fee fee fee")])
        self.assertEqual(in_title, in_text)

    def test_a_long_page_weighs_a_word_less(self):
        short, long, _ = original.weigh([page("fee"), page("fee and much else"), page("tax")])
        self.assertGreater(short["fee"], long["fee"])

    def test_a_word_on_every_page_still_counts(self):
        self.assertEqual(original.weigh([page("the")] * 1000)[0], {"the": 1})

    def test_pages_without_words(self):
        self.assertEqual(original.weigh([]), [])
        self.assertEqual(original.weigh([page("?")]), [{}])


class Searching(unittest.TestCase):
    ranker = original.Ranker(
        [
            page("fee fee", "fees", "2.9"),
            page("fee fee", "fees", "2.10"),
            page("fee tax", "fees", "3"),
            page("fee card", "cards", "1"),
            page("tax tax", "taxes", "3"),
        ]
    )

    def found(self, query, top=10, **versions):
        return [hit.page for hit in self.ranker.search(query, top, **versions)]

    def test_each_article_shows_its_best_version_and_the_newest_of_equals(self):
        self.assertEqual(self.found("fee"), [1, 3])
        self.assertEqual(self.found("fee", top=1), [1])

    def test_a_score_is_the_sum_of_the_weights(self):
        weights = self.ranker.weights[2]
        self.assertIn((2, weights["fee"] + weights["tax"]), self.ranker.search("fee tax", 10))

    def test_the_range_includes_its_ends_and_applies_before_versions_are_merged(self):
        self.assertEqual(self.found("fee", oldest="3.0"), [2])
        self.assertEqual(self.found("fee", oldest="2", newest="2.9"), [0])

    def test_a_page_without_the_words_is_not_a_result(self):
        self.assertEqual(self.found("payout"), [])
        self.assertEqual(self.found(""), [])

    def test_versions_are_compared_as_numbers(self):
        self.assertLess(original.version_key("2024-06-20"), original.version_key("2024-10-01"))
        self.assertEqual(original.version_key("v2"), original.version_key("2.0.0"))


unittest.main()
