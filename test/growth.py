#!/usr/bin/env python3
"""Checks that $PROGRAM takes about as long over the same traces, however their spans arrived."""
import os
import resource
import subprocess
import time

PROGRAM = os.environ["PROGRAM"]


def run(*args, lines=()):
    return subprocess.run([PROGRAM, *args], input="".join(lines), text=True,
                          stdout=subprocess.PIPE, check=True).stdout


def span(trace_id, span_id="r", more=""):
    return (f'{{"trace_id":"{trace_id}","span_id":"{span_id}","service":"web","name":"book",'
            f'"start_us":0,"duration_us":9{more}}}\n')


def seconds(*args):
    """Returns the least processor time of three runs, so that a busy machine matters little."""
    times = []
    for _ in range(3):
        start = resource.getrusage(resource.RUSAGE_CHILDREN)
        run(*args)
        end = resource.getrusage(resource.RUSAGE_CHILDREN)
        times.append(end.ru_utime + end.ru_stime - start.ru_utime - start.ru_stime)
    return min(times)


def test_live_store():
    """Each running ingest commits four small batches a second."""
    run("live", "init", "--period=1000000h", "--budget=1GB")
    run("live", "ingest", lines=map(span, range(300_000)))
    before = seconds("live", "status")

    pipes = dict(stdin=subprocess.PIPE, stdout=subprocess.DEVNULL, text=True)
    reporters = [subprocess.Popen([PROGRAM, "live", "ingest"], **pipes) for _ in range(12)]
    for tick in range(125):
        for number, reporter in enumerate(reporters):
            print(span(f"{number}.{tick}"), end="", file=reporter.stdin, flush=True)
        time.sleep(0.1)
    for reporter in reporters:
        reporter.stdin.close()
        assert reporter.wait() == 0

    assert "waiting  301,500 traces" in run("live", "status")
    after = seconds("live", "status")
    assert after < 2 * before, (before, after)


def test_sealed_late_spans():
    """There are four times as many bytes of them as a search has room to hold."""
    ids = range(500_000)
    late = ',"parent_id":"r","attributes":{"note":"' + "x" * 200 + '"}'
    run("late", "init", "--budget=300MB")
    run("late", "ingest", "--now=2024-05-01T09:00:00Z", lines=map(span, ids))
    run("late", "ingest", "--now=2024-05-01T09:01:30Z", lines=(span(n, "m", late) for n in ids))
    unsealed = {name: (run("late", name), seconds("late", name)) for name in ["find", "delays"]}

    run("late", "decide", "--now=2024-05-01T09:10:00Z")
    for name, (answer, before) in unsealed.items():
        assert run("late", name) == answer
        after = seconds("late", name)
        assert after < 3 * before, (name, before, after)


test_live_store()
test_sealed_late_spans()
