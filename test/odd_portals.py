#!/usr/bin/env -S python3 -B
"""Compares the built program, $PROGRAM, with a slow model on small portals that are full of oddities.

Every reply of `batch` and `check` has to be exactly right, apart from its times.
To try more portals, run it by hand: odd_portals.py COUNT
"""

import random
import sys
from concurrent.futures import ProcessPoolExecutor

from support.model import BatchModel, CheckModel, is_page
from support.oddities import as_lines, draw_portal
from support.program import pages_file, replies_to

PORTALS = 80
AT_ONCE = 4  # One at a time, they'd come close to a script's time limit.


def check_portal(seed):
    rng = random.Random(seed)
    lines, requests = draw_portal(rng)
    has_pages = any(map(is_page, lines))
    with pages_file(as_lines(rng, (line._asdict() for line in lines))) as file:
        replies = replies_to("batch", file, as_lines(rng, requests))
        checks = replies_to("check", file, as_lines(rng, requests), exit_code=0 if has_pages else 2)

    model = BatchModel(lines)
    for request, reply in zip(requests, replies, strict=True):
        del reply["microseconds"], reply["full_scan"]["microseconds"]
        assert reply == model.reply(request), (request, reply)

    model = CheckModel(lines)
    assert len(checks) == (len(requests) if has_pages else 0)
    for request, reply, check in zip(requests, replies, checks):
        assert check == model.reply(request, reply["results"]), (request, check)


if __name__ == "__main__":
    with ProcessPoolExecutor(AT_ONCE) as pool:
        runs = [pool.submit(check_portal, seed) for seed in range(int(sys.argv[1]) if sys.argv[1:] else PORTALS)]
        for seed, run in enumerate(runs):
            if error := run.exception():
                pool.shutdown(cancel_futures=True)
                raise AssertionError(f"the portal with seed {seed} failed") from error
