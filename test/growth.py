#!/usr/bin/env python3
"""Checks that $PROGRAM takes about as long over the same traces, however their spans arrived."""
import resource
import time

from helpers import now, run, running_ingests, span


def roots(count):
    return (span(str(number), "r", "") for number in range(count))


def seconds(*args):
    """Returns the least processor time of three runs, so that a busy machine matters little."""
    times = []
    for _ in range(3):
        start = resource.getrusage(resource.RUSAGE_CHILDREN)
        run(*args)
        end = resource.getrusage(resource.RUSAGE_CHILDREN)
        times.append(end.ru_utime + end.ru_stime - start.ru_utime - start.ru_stime)
    return min(times)


def test_live_store():
    """Each running ingest commits four small batches a second."""
    run("live", "init", "--period=1000000h", "--budget=1GB")
    run("live", "ingest", lines=roots(300_000))
    before = seconds("live", "status")

    with running_ingests("live", 12) as pipes:
        for tick in range(125):
            for number, pipe in enumerate(pipes):
                print(span(f"{number}.{tick}", "r", ""), file=pipe)
            time.sleep(0.1)

    assert "waiting  301,500 traces" in run("live", "status")
    after = seconds("live", "status")
    assert after < 2 * before, (before, after)


def test_sealed_late_spans():
    """There are four times as many bytes of them as a search has room to hold."""
    count = 500_000
    late = (span(str(number), "m", "r", attributes={"note": "x" * 200}) for number in range(count))
    run("late", "init", "--budget=300MB")
    run("late", "ingest", now(0, 0), lines=roots(count))
    run("late", "ingest", now(1, 30), lines=late)
    unsealed = {name: (run("late", name), seconds("late", name)) for name in ["find", "delays"]}

    run("late", "decide", now(10, 0))
    for name, (answer, before) in unsealed.items():
        assert run("late", name) == answer
        after = seconds("late", name)
        assert after < 3 * before, (name, before, after)


test_live_store()
test_sealed_late_spans()
