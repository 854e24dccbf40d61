#!/usr/bin/env -S python3 -B
"""Times one `batch` run: load.py PROGRAM FOLDER [ARTICLES VERSIONS SEARCHES]

The pages and requests are written to FOLDER, unless they're there already, and so are the replies.
"""

import random
import subprocess
import sys
import time
from pathlib import Path

sys.path.insert(0, str(Path(__file__).resolve().parent.parent / "test"))

from support.made_up import make_pages, make_requests
from support.program import encoded

program, folder = sys.argv[1], Path(sys.argv[2])
articles, versions, searches = map(int, sys.argv[3:] or (2000, 50, 200_000))


def write_once(path, records):
    if not path.exists():
        with path.open("wb") as file:
            file.writelines(encoded(records))


def note_peaks(pid, peaks):
    """Notes the most kilobytes that a process and each of its descendants has held, as Linux says."""
    try:
        for line in Path(f"/proc/{pid}/status").read_text().splitlines():
            if line.startswith("VmHWM:"):
                peaks[pid] = int(line.split()[1])
        for child in Path(f"/proc/{pid}/task/{pid}/children").read_text().split():
            note_peaks(child, peaks)
    except (FileNotFoundError, ProcessLookupError):
        pass  # It has just ended.


folder.mkdir(parents=True, exist_ok=True)
pages, requests, replies = (folder / f"{name}.jsonl" for name in ("pages", "requests", "replies"))
write_once(pages, make_pages(random.Random(1), articles, versions))
write_once(requests, make_requests(random.Random(2), searches, versions))

peaks = {}
replies.unlink(missing_ok=True)
with requests.open() as stdin, replies.open("w") as stdout:
    start = time.monotonic()
    process = subprocess.Popen([program, "batch", pages], stdin=stdin, stdout=stdout)
    while process.poll() is None:
        note_peaks(process.pid, peaks)
        time.sleep(0.005)
    seconds = time.monotonic() - start

megabytes = [round(peak / 1024) for peak in peaks.values()]
print(f"{seconds:.2f} s and {sum(megabytes)} MB, in processes of {megabytes} MB")
sys.exit(process.returncode)
