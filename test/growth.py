#!/usr/bin/env python3
"""Checks that $PROGRAM takes about as long over the same traces, however their spans arrived.

Each time is the least processor time of three runs, so that a busy machine matters little.
"""
import resource
import time

from helpers import now, run, running_ingests, span


def for_each_trace(count, span_id, parent_id, **more):
    line = span("TRACE", span_id, parent_id, **more)
    return (line.replace("TRACE", str(number)) for number in range(count))


def three_runs(*args):
    """Yields each run's seconds and output."""
    for _ in range(3):
        start = resource.getrusage(resource.RUSAGE_CHILDREN)
        output = run(*args)
        end = resource.getrusage(resource.RUSAGE_CHILDREN)
        yield end.ru_utime + end.ru_stime - start.ru_utime - start.ru_stime, output


def run_within(limit, *args):
    for seconds, output in three_runs(*args):
        if seconds < limit:
            return output
    raise AssertionError((args, limit, seconds))


def test_live_store():
    """Each running ingest commits four small batches a second."""
    run("live", "init", "--period=1000000h", "--budget=1GB")
    run("live", "ingest", lines=for_each_trace(300_000, "r", ""))
    before, _ = min(three_runs("live", "status"))

    with running_ingests("live", 12) as pipes:
        for tick in range(125):
            for number, pipe in enumerate(pipes):
                print(span(f"{number}.{tick}", "r", ""), file=pipe)
            time.sleep(0.1)

    assert "waiting  301,500 traces" in run_within(2 * before, "live", "status")


def test_sealed_late_spans():
    """There are four times as many bytes of them as a search has room to hold."""
    count = 500_000
    late = for_each_trace(count, "m", "r", attributes={"note": "x" * 200})
    run("late", "init", "--budget=300MB")
    run("late", "ingest", now(0, 0), lines=for_each_trace(count, "r", ""))
    run("late", "ingest", now(1, 30), lines=late)
    unsealed = {name: min(three_runs("late", name)) for name in ["find", "delays"]}

    run("late", "decide", now(10, 0))
    for name, (before, answer) in unsealed.items():
        assert run_within(3 * before, "late", name) == answer


test_live_store()
test_sealed_late_spans()
