#!/usr/bin/env python3
"""Checks that the built program, $PROGRAM, takes a query just when it's at most 4,096 bytes of UTF-8."""

import json
import os
import subprocess
from itertools import product
from pathlib import Path

LIMIT = 4096
PAGES = Path(__file__).resolve().parent.parent / "sample" / "pages.jsonl"

# These have each size in UTF-8. Some are escaped in JSON, some shrink or grow as they're normalized,
# and the last is the character that stands for a bad byte in an argument.
FILLERS = ["x", " ", "x ", '"', "\x01", "\u00e9", "e\u0301", "\ufdfa", "\U0001d400", "\U0010fee9"]


def query_of(size, filler):
    count, spare = divmod(size - len("refund "), len(filler.encode()))
    return "refund " + filler * count + "x" * spare


def run(*arguments, requests=""):
    return subprocess.run([os.environ["PROGRAM"], *arguments], input=requests, capture_output=True, encoding="utf-8")


def check_search(query, case):
    result = run("search", PAGES, *query.split(" "))
    if len(query.encode()) <= LIMIT:
        assert result.returncode == 0 and "guides/refunds" in result.stdout, (case, result.stderr)
    else:
        assert (result.returncode, result.stdout) == (2, "") and "4096" in result.stderr, (case, result.stderr)


def check_requests(command, queries):
    cases = list(product(queries, [False, True], [False, True]))
    lines = [
        json.dumps({"query": queries[case], "compare": compare}, ensure_ascii=is_escaped)
        for case, compare, is_escaped in cases
    ]
    result = run(command, PAGES, requests="\n".join(lines))
    assert result.returncode == 2, result.stderr
    for (case, _, _), reply in zip(cases, map(json.loads, result.stdout.splitlines()), strict=True):
        if len(queries[case].encode()) <= LIMIT:
            assert "error" not in reply, (case, reply)
        else:
            assert reply == {"error": '"query": must be at most 4096 bytes'}, (case, reply)


queries = {case: query_of(*case) for case in product([LIMIT, LIMIT + 1], FILLERS)}
check_requests("batch", queries)
check_requests("check", queries)
for case, query in queries.items():
    check_search(query, case)
