"""Runs the built program, $PROGRAM.

Pages and requests are given as dicts, which are written as a line of JSON each, or else as the exact bytes.
"""

import json
import os
import subprocess
import tempfile
from contextlib import contextmanager

QUERY_BYTES = 4096
TOO_LONG = {"error": f'"query": must be at most {QUERY_BYTES} bytes'}


def within_limit(query):
    """Returns as much of a query as the program takes."""
    return query.encode()[:QUERY_BYTES].decode(errors="ignore")


def encoded(lines):
    return [lines] if isinstance(lines, bytes) else (json.dumps(line).encode() + b"\n" for line in lines)


@contextmanager
def pages_file(lines):
    """Gives the path of a temporary file that has these pages and removals."""
    with tempfile.NamedTemporaryFile(suffix=".jsonl") as file:
        file.writelines(encoded(lines))
        file.flush()
        yield file.name


def run(*arguments, requests=(), exit_code=0, program=None):
    """Runs the program, or a copy of it, and checks its exit code. Returns its standard output and error."""
    command = [program or os.environ["PROGRAM"], *arguments]
    result = subprocess.run(command, input=b"".join(encoded(requests)), capture_output=True)
    output, errors = result.stdout.decode(), result.stderr.decode()
    assert result.returncode == exit_code, f"{arguments[0]} exited with {result.returncode}: {errors}{output[-1000:]}"
    return output, errors


def replies_to(command, file, requests, **options):
    """Runs `batch` or `check` on all the requests at once, with `run`'s options."""
    output, _ = run(command, file, requests=requests, **options)
    return [json.loads(line) for line in output.encode().splitlines()]  # As text, they'd split at U+2028 too.


@contextmanager
def running(command, file, exit_code=0):
    """Starts `batch` or `check`, and gives a function that sends it one request and returns the reply."""
    pipe = subprocess.PIPE
    with subprocess.Popen([os.environ["PROGRAM"], command, file], stdin=pipe, stdout=pipe) as process:

        def ask(request):
            process.stdin.writelines(encoded([request]))
            process.stdin.flush()
            return json.loads(process.stdout.readline())

        yield ask
    assert process.returncode == exit_code, f"{command} exited with {process.returncode}"
