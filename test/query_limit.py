#!/usr/bin/env -S python3 -B
"""Checks that the built program, $PROGRAM, takes a query just when its UTF-8 is within the limit."""

import json
from itertools import product

from support import PROJECT
from support.program import QUERY_BYTES, TOO_LONG, replies_to, run

PAGES = PROJECT / "sample" / "pages.jsonl"

# These have each size in UTF-8. Some are escaped in JSON, some shrink or grow as they're normalized,
# and the last is the character that stands for a bad byte in an argument.
FILLERS = ["x", " ", "x ", '"', "\x01", "\u00e9", "e\u0301", "\ufdfa", "\U0001d400", "\U0010fee9"]


def query_of(size, filler):
    count, spare = divmod(size - len("refund "), len(filler.encode()))
    return "refund " + filler * count + "x" * spare


def check_search(query, case):
    words = query.split(" ")
    if len(query.encode()) <= QUERY_BYTES:
        output, _ = run("search", PAGES, *words)
        assert "guides/refunds" in output, case
    else:
        output, errors = run("search", PAGES, *words, exit_code=2)
        assert output == "" and str(QUERY_BYTES) in errors, (case, errors)


def check_requests(command, queries):
    cases = list(product(queries, [False, True], [False, True]))
    lines = [
        json.dumps({"query": queries[case], "compare": compare}, ensure_ascii=is_escaped)
        for case, compare, is_escaped in cases
    ]
    replies = replies_to(command, PAGES, "\n".join(lines).encode(), exit_code=2)
    for (case, _, _), reply in zip(cases, replies, strict=True):
        if len(queries[case].encode()) <= QUERY_BYTES:
            assert "error" not in reply, (case, reply)
        else:
            assert reply == TOO_LONG, (case, reply)


queries = {case: query_of(*case) for case in product([QUERY_BYTES, QUERY_BYTES + 1], FILLERS)}
check_requests("batch", queries)
check_requests("check", queries)
for case, query in queries.items():
    check_search(query, case)
