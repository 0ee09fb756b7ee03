"""What the scripts in this folder use to run $PROGRAM."""
import contextlib
import json
import os
import subprocess

PROGRAM = os.environ["PROGRAM"]


def run(*args, lines=()):
    """Runs a command that has to succeed, and returns what it prints."""
    return subprocess.run([PROGRAM, *args], input="\n".join(lines), text=True,
                          stdout=subprocess.PIPE, check=True).stdout


def now(minute, second):
    return f"--now=2024-05-01T09:{minute:02}:{second:02}Z"


def span(trace_id, span_id, parent_id, start=0, duration=10, service="web", **more):
    return json.dumps(dict(trace_id=trace_id, span_id=span_id, parent_id=parent_id, service=service,
                           name="book", start_us=start, duration_us=duration, **more))


@contextlib.contextmanager
def running_ingests(store, count):
    """Gives a pipe to each, which passes on every line at once. They all have to succeed."""
    pipes = dict(stdin=subprocess.PIPE, stdout=subprocess.DEVNULL, text=True, bufsize=1)
    ingests = [subprocess.Popen([PROGRAM, store, "ingest"], **pipes) for _ in range(count)]
    yield [ingest.stdin for ingest in ingests]
    for ingest in ingests:
        ingest.stdin.close()
        assert ingest.wait() == 0
