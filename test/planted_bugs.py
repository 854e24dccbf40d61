#!/usr/bin/env python3
"""Plants bugs in the Python of a copy of the built program, $PROGRAM, and checks that each is reported."""

import json
import os
import shutil
import subprocess
import tempfile
from contextlib import contextmanager
from pathlib import Path

FEES = [("fees", "1", "Fees", "Card fees"), ("fees", "2", "Fees", "Bank fees"), ("cards", "2", "Card", "No fees")]
CARD_AND_BANK = [("a", "1", "", "card"), ("b", "1", "", "bank")]


@contextmanager
def planted(file_name, right, wrong, pages, removals=()):
    """Gives a function that runs a command on these pages, with one edit made to a Python file."""
    built = Path(os.environ["PROGRAM"])
    with tempfile.TemporaryDirectory() as folder:
        program = shutil.copy(built, folder)
        shutil.copytree(f"{built}.foreign", f"{program}.foreign", symlinks=True)
        [source] = Path(f"{program}.foreign").glob(f"src.ranker.*/**/{file_name}")
        assert source.read_text().count(right) == 1, f"{file_name} no longer has {right}"
        source.write_text(source.read_text().replace(right, wrong))
        shutil.rmtree(source.parent / "__pycache__", ignore_errors=True)

        file = Path(folder, "pages.jsonl")
        lines = [dict(zip(("article", "version", "title", "text"), page)) for page in pages]
        lines += [{"article": article, "version": version, "removed": True} for article, version in removals]
        file.write_text("".join(json.dumps(line) + "\n" for line in lines))

        def run(command, *arguments, request=""):
            result = subprocess.run([program, command, file, *arguments], input=request, capture_output=True, text=True)
            return result.returncode, result.stdout

        yield run


# The index and the tuned full scan share this mistake, so only the original can show it.
with planted("tuned_ranker.py", "words *= TITLE_BOOST", "words *= 2", FEES) as run:
    code, output = run("check", request='{"query":"card"}')
    assert (code, json.loads(output)) == (1, {"verdict": "mismatch", "scores": [65, 48], "original_scores": [74, 48]})

# This leaves the scores right, but on the wrong pages.
words = "list(map(bytes.decode, self.tuned.uses))"
with planted("ranker.py", words, f"{words}[::-1]", CARD_AND_BANK) as run:
    code, output = run("search", "card", "-n", "1")
    assert code == 1 and "Full scan: MISMATCH." in output, output

    code, output = run("batch", request='{"query":"card","top":1}')
    assert (code, json.loads(output)["full_scan"]["verdict"]) == (1, "mismatch"), output

    code, output = run("check", request='{"query":"card","top":1}')
    assert (code, json.loads(output)) == (1, {"verdict": "mismatch", "scores": [70], "original_scores": [70]})

# With the digits read backward, the full scans take 19 for later than 21, and the search doesn't. So they
# find its page superseded or removed, and mustn't pass it as a tie.
TIED = [("a", "21", "", "card"), ("b", "1", "", "card")]
for file_name, command, pages, removals in [
    ("tuned_ranker.py", "batch", TIED, [("a", "19")]),
    ("plain_ranker.py", "check", TIED, [("a", "19")]),
    # The tuned ranker would refuse to start on these, since it checks the order of an article's pages.
    ("plain_ranker.py", "check", TIED + [("a", "19", "", "bank")], []),
]:
    with planted(file_name, "int(digits)", "int(digits[::-1])", pages, removals) as run:
        code, output = run(command, request='{"query":"card","top":1}')
        assert code == 0, output

        code, output = run(command, request='{"query":"card","top":1,"current":true}')
        assert code == 1 and '"verdict":"mismatch"' in output, output

# Each full scan goes on by its own scores. Here they're higher than the index's, so it passes over "a" too.
scores = "self.score_every_revision(map(str.encode, query_words(request.query)))"
for file_name, command, right, wrong in [
    ("tuned_ranker.py", "batch", scores, f"[2 * score for score in {scores}]"),
    ("plain_ranker.py", "check", "SCALE = 100", "SCALE = 200"),
]:
    with planted(file_name, right, wrong, CARD_AND_BANK) as run:
        code, output = run(command, request='{"query":"card","after":{"score":100,"article":"a"}}')
        assert code == 1 and '"verdict":"mismatch"' in output and 'scores":[]' in output, output
