#!/usr/bin/env python3
"""Plants bugs in the Python of a copy of the built program, $PROGRAM, and checks that each is reported."""

import json
import os
import shutil
import subprocess
import tempfile
from contextlib import contextmanager
from pathlib import Path

FEES = [("fees", "1", "Fees", "Card fees"), ("fees", "2", "Fees", "Bank fees"), ("cards", "2", "Card", "No fees")]
CARD_AND_BANK = [("a", "1", "", "card"), ("b", "1", "", "bank")]


@contextmanager
def planted(file_name, right, wrong, pages):
    """Gives a function that runs a command on these pages, with one edit made to a Python file."""
    built = Path(os.environ["PROGRAM"])
    with tempfile.TemporaryDirectory() as folder:
        program = shutil.copy(built, folder)
        shutil.copytree(f"{built}.foreign", f"{program}.foreign", symlinks=True)
        [source] = Path(f"{program}.foreign").glob(f"src.ranker.*/**/{file_name}")
        assert source.read_text().count(right) == 1, f"{file_name} no longer has {right}"
        source.write_text(source.read_text().replace(right, wrong))
        shutil.rmtree(source.parent / "__pycache__", ignore_errors=True)

        file = Path(folder, "pages.jsonl")
        fields = "article", "version", "title", "text"
        file.write_text("".join(json.dumps(dict(zip(fields, page))) + "\n" for page in pages))

        def run(command, *arguments, request=""):
            result = subprocess.run([program, command, file, *arguments], input=request, capture_output=True, text=True)
            return result.returncode, result.stdout

        yield run


# The index and the tuned full scan share this mistake, so only the original can show it.
with planted("old_ranker.py", "words *= TITLE_BOOST", "words *= 2", FEES) as run:
    code, output = run("check", request='{"query":"card"}')
    assert (code, json.loads(output)) == (1, {"verdict": "mismatch", "scores": [65, 48], "original_scores": [74, 48]})

# This leaves the scores right, but on the wrong pages.
words = "list(map(bytes.decode, self.old.uses))"
with planted("ranker.py", words, f"{words}[::-1]", CARD_AND_BANK) as run:
    code, output = run("search", "card", "-n", "1")
    assert code == 1 and "Full scan: MISMATCH." in output, output

    code, output = run("batch", request='{"query":"card","top":1}')
    assert (code, json.loads(output)["full_scan"]["verdict"]) == (1, "mismatch"), output

    code, output = run("check", request='{"query":"card","top":1}')
    assert (code, json.loads(output)) == (1, {"verdict": "mismatch", "scores": [70], "original_scores": [70]})
