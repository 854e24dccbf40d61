#!/usr/bin/env -S python3 -B
"""Plants bugs in the Python of a copy of the built program, $PROGRAM, and checks that each is reported."""

import os
import shutil
import tempfile
from contextlib import contextmanager
from pathlib import Path

from support.program import pages_file, replies_to, run

FEES = [("fees", "1", "Fees", "Card fees"), ("fees", "2", "Fees", "Bank fees"), ("cards", "2", "Card", "No fees")]
CARD_AND_BANK = [("a", "1", "", "card"), ("b", "1", "", "bank")]


@contextmanager
def planted(file_name, right, wrong, pages, removals=()):
    """Gives a copy of the program that has one edit made to a Python file, and a file of these pages."""
    built = Path(os.environ["PROGRAM"])
    with tempfile.TemporaryDirectory() as folder:
        program = shutil.copy(built, folder)
        shutil.copytree(f"{built}.foreign", f"{program}.foreign", symlinks=True)
        [source] = Path(f"{program}.foreign").glob(f"src.ranker.*/**/{file_name}")
        assert source.read_text().count(right) == 1, f"{file_name} no longer has {right}"
        source.write_text(source.read_text().replace(right, wrong))
        shutil.rmtree(source.parent / "__pycache__", ignore_errors=True)

        lines = [dict(zip(("article", "version", "title", "text"), page)) for page in pages]
        lines += [{"article": article, "version": version, "removed": True} for article, version in removals]
        with pages_file(lines) as file:
            yield program, file


def reply_of(program, command, file, request, exit_code=1):
    [reply] = replies_to(command, file, [request], exit_code=exit_code, program=program)
    return reply


def comparison_in(reply):
    """Returns the verdict and the full scan's scores, from a reply of `batch` or `check`."""
    if "full_scan" in reply:
        return reply["full_scan"]["verdict"], reply["full_scan"]["scores"]
    return reply["verdict"], reply["original_scores"]


BEST_CARD = {"query": "card", "top": 1}

# The index and the tuned full scan share this mistake, so only the original can show it.
with planted("tuned_ranker.py", "words *= TITLE_BOOST", "words *= 2", FEES) as (program, file):
    reply = reply_of(program, "check", file, {"query": "card"})
    assert reply == {"verdict": "mismatch", "scores": [65, 48], "original_scores": [74, 48]}, reply

# This leaves the scores right, but on the wrong pages.
words = "list(map(bytes.decode, self.tuned.uses))"
with planted("ranker.py", words, f"{words}[::-1]", CARD_AND_BANK) as (program, file):
    output, _ = run("search", file, "card", "-n", "1", exit_code=1, program=program)
    assert "Full scan: MISMATCH." in output, output

    reply = reply_of(program, "batch", file, BEST_CARD)
    assert reply["full_scan"]["verdict"] == "mismatch", reply

    reply = reply_of(program, "check", file, BEST_CARD)
    assert reply == {"verdict": "mismatch", "scores": [70], "original_scores": [70]}, reply

# With the digits read backward, the full scans take 19 for later than 21, and the search doesn't. So they
# find its page superseded or removed, and mustn't pass it as a tie.
TIED = [("a", "21", "", "card"), ("b", "1", "", "card")]
for file_name, command, pages, removals in [
    ("tuned_ranker.py", "batch", TIED, [("a", "19")]),
    ("plain_ranker.py", "check", TIED, [("a", "19")]),
    # The tuned ranker would refuse to start on these, since it checks the order of an article's pages.
    ("plain_ranker.py", "check", TIED + [("a", "19", "", "bank")], []),
]:
    with planted(file_name, "int(digits)", "int(digits[::-1])", pages, removals) as (program, file):
        reply_of(program, command, file, BEST_CARD, exit_code=0)

        verdict, _ = comparison_in(reply_of(program, command, file, BEST_CARD | {"current": True}))
        assert verdict == "mismatch", (file_name, pages)

# Each full scan goes on by its own scores. Here they're higher than the index's, so it passes over "a" too.
scores = "self.score_every_revision(map(str.encode, query_words(request.query)))"
for file_name, command, right, wrong in [
    ("tuned_ranker.py", "batch", scores, f"[2 * score for score in {scores}]"),
    ("plain_ranker.py", "check", "SCALE = 100", "SCALE = 200"),
]:
    with planted(file_name, right, wrong, CARD_AND_BANK) as (program, file):
        reply = reply_of(program, command, file, {"query": "card", "after": {"score": 100, "article": "a"}})
        assert comparison_in(reply) == ("mismatch", []), reply
