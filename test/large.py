#!/usr/bin/env python3
"""Runs a busy few minutes of an airline's site, and some outsized traces, through $PROGRAM."""
import json
import os
import random
import subprocess

from helpers import PROGRAM, now, run, running_ingests, span

BUDGET = 2_000_000
MINUTES = 3
BOOKINGS_PER_MINUTE = 10_000

# A booking's calls: service, caller, and start and end as percentages of the request's time.
CALLS = [
    ("web", "", 0, 100), ("session", "web", 1, 5), ("booking", "web", 6, 97),
    ("fares", "booking", 8, 30), ("taxes", "fares", 12, 20), ("seats", "booking", 8, 24),
    ("inventory", "seats", 10, 22), ("payments", "booking", 31, 85), ("fraud", "payments", 33, 45),
    ("bank", "payments", 46, 83), ("tickets", "booking", 86, 93), ("mail", "booking", 93, 96),
]

# These can't report until the bank answers.
HELD_UP = ["web", "booking", "payments", "bank"]


def booking(trace_id, kind, rng):
    unit = rng.randint(3000, 4000) * (10 if kind == "slow" else 1)
    calls = CALLS + ([("vouchers", "payments", 83, 84)] if kind == "rare" else [])
    return [span(trace_id, service, caller, start * unit, (end - start) * unit, service,
                 error="declined" if kind == "failed" and service == "bank" else "")
            for service, caller, start, end in calls]


def test_busy_site():
    rng = random.Random(1)
    kinds = {}
    run("busy", "init", f"--budget={BUDGET}")
    for minute in range(MINUTES):
        lines = []
        for _ in range(BOOKINGS_PER_MINUTE):
            trace_id = f"{rng.getrandbits(128):032x}"
            weights = [200, 100, 30, BOOKINGS_PER_MINUTE]
            [kinds[trace_id]] = rng.choices(["failed", "slow", "rare", "ordinary"], weights)
            lines += booking(trace_id, kinds[trace_id], rng)
        rng.shuffle(lines)
        run("busy", "ingest", now(minute, 5), lines=lines)
    run("busy", "decide", now(MINUTES, 0))

    kept = {}
    for line in run("busy", "list", f"--limit={len(kinds)}").splitlines():
        _, kind, trace_id, _, _, span_count, *_ = line.split()
        assert kind == kinds[trace_id] and int(span_count) == len(CALLS) + (kind == "rare"), line
        kept[trace_id] = kind
    assert all(trace_id in kept for trace_id, kind in kinds.items() if kind != "ordinary")
    for trace_id in rng.sample(sorted(kept), 20):
        assert f"kept as {kept[trace_id]}" in run("busy", "show", trace_id)

    sizes = [entry.stat().st_size for entry in os.scandir("busy/sealed")]
    assert len(sizes) == MINUTES and all(0.9 * BUDGET < size <= BUDGET for size in sizes), sizes
    assert len(os.listdir("busy/segments")) == 1
    run("busy", "check")


def test_outsized_traces():
    count = 100_000
    lines = [span("deep", str(n), str(n - 1) if n else "") for n in range(count)]
    lines += [span("wide", str(n), "0" if n else "") for n in range(count)]
    lines += [span("cycle", str(n), str((n + 1) % count)) for n in range(count)]
    lines += [span("long", "0", "", attributes={"body": "x" * 20_000_000})]
    run("outsized", "init", "--budget=1GB")
    run("outsized", "ingest", now(0, 0), lines=lines)
    run("outsized", "decide", now(2, 0))  # The cycle has no root, so it gets the root wait.
    for trace_id in ["deep", "wide", "cycle"]:
        _, tree, _ = run("outsized", "show", trace_id).split("\n\n")
        assert tree.count("web: book") == count
    assert "x" * 20_000_000 in run("outsized", "show", "long")
    assert run("outsized", "find", "--name=book").count("100,000 spans") == 3
    assert run("outsized", "delays").endswith("     0.040     100.0%          4  web: book\n")


def test_complaints_without_ids():
    """The seats service reports ten minutes late, and says more than a search has room to hold."""
    rng = random.Random(4)
    run("complaints", "init", "--grace=1h")
    requests, locked_out, late = {}, set(), [[] for _ in range(20)]
    for minute in range(10):
        lines = []
        for number in range(1200):
            trace_id = f"{minute}.{number}"
            start, duration = requests[trace_id] = rng.randrange(5000), rng.randrange(200, 900)
            status = 409 if rng.randrange(40) == 0 else 200
            if status == 409:
                locked_out.add(trace_id)
            lines.append(span(trace_id, "web", "", start, duration))
            late[minute + 10].append(span(trace_id, "seats", "web", start, 50, "seats",
                                          attributes=dict(status=status, map="x" * 4000)))
        run("complaints", "ingest", now(minute, 5), lines=lines)
    for minute in range(10, 20):
        run("complaints", "ingest", now(minute, 5), lines=late[minute])

    def ids(*args):
        return [line.split()[2] for line in run("complaints", *args).splitlines()]

    listed = ids("list", "-n", "99999")
    assert sorted(listed) == sorted(requests)
    for conditions, wanted in [([], requests), (["--attr=status=409"], locked_out)]:
        matches = [trace_id for trace_id in listed if trace_id in wanted]
        latest = sorted(matches, key=lambda trace_id: -requests[trace_id][0])
        longest = sorted(matches, key=lambda trace_id: -requests[trace_id][1])
        assert ids("find", *conditions, "-n", "99999") == latest
        assert ids("find", *conditions, "--longest") == longest[:20]

        count, total = len(matches), sum(requests[trace_id][1] for trace_id in matches)
        heading, _, _, *rows = run("complaints", "delays", *conditions).splitlines()
        assert heading == f"{count:,} traces, {total / 1000:.3f} ms in all", heading
        assert rows == [f"{delay / 1000:10.3f} {delay / total:10.1%} {count:10,}  {service}: book"
                        for service, delay in [("web", total - 50 * count), ("seats", 50 * count)]]


def test_hung_bookings_beside_a_too_large_trace():
    """For half an hour, the budget is full, and a worker sends 100 spans a second with one id."""
    rng = random.Random(3)
    run("hung", "init", "--budget=100kB")
    hung, tail, sizes = [], [], []
    for minute in range(30):
        for second in range(5, 60, 10):
            lines = [span("worker", f"{minute}.{second}.{n}", "gone") for n in range(1000)]
            for n in range(50):
                lines += booking(f"{minute}.{second}.{n}", "ordinary", rng)
            if second == 45:
                lines += tail
                tail = []
                if minute < 25:
                    hung.append(f"hung{minute}")
                    for line in booking(hung[-1], "failed", rng):
                        (tail if json.loads(line)["service"] in HELD_UP else lines).append(line)
            run("hung", "ingest", now(minute, second), lines=lines)
        sizes += [entry.stat().st_size for entry in os.scandir("hung/segments")]

    failed = run("hung", "list", "--kind=failed", "--limit=100").splitlines()
    assert [line.split()[2] for line in failed] == hung[::-1], failed
    assert all(f"{len(CALLS)} spans" in line for line in failed), failed

    # The segment stops growing once the first decisions have been forgotten.
    assert max(sizes[20:]) < 1.05 * max(sizes[10:20]), sizes


def test_services_that_report_at_once():
    run("shared", "init", "--quiet=20ms", "--period=100ms", "--grace=1h", "--budget=1GB")
    rng = random.Random(2)
    count = 8_000
    with running_ingests("shared", len(CALLS)) as pipes:
        for number in range(count):
            for pipe, line in zip(pipes, booking(str(number), "failed", rng)):
                print(line, file=pipe)

    run("shared", "decide", "--now=9999-01-01T00:00:00Z")
    listed = run("shared", "list", f"--limit={2 * count}").splitlines()
    assert len(listed) == count and all(f"{len(CALLS)} spans" in line for line in listed)


def test_prune_beside_a_stalled_list():
    """The list has filled its pipe, as under `less`, when the files ahead of it are deleted."""
    run("pruned", "init")
    for minute in range(10):
        lines = [span(f"{minute}.{number}", "web", "") for number in range(10_000)]
        run("pruned", "ingest", now(minute, 0), lines=lines)
    listed = run("pruned", "list", "-n", "999999").splitlines(keepends=True)

    command = [PROGRAM, "pruned", "list", "-n", "999999"]
    with subprocess.Popen(command, stdout=subprocess.PIPE, text=True) as stalled:
        first_line = stalled.stdout.readline()
        assert run("pruned", "prune", "--before=2024-05-01T09:07:00Z") == "pruned 60,000 traces\n"
        assert len(os.listdir("pruned/sealed")) == 3
        assert [first_line, *stalled.stdout] == listed[:30_000] and stalled.wait() == 0
    assert run("pruned", "list", "-n", "999999") == "".join(listed[:30_000])


test_busy_site()
test_outsized_traces()
test_complaints_without_ids()
test_hung_bookings_beside_a_too_large_trace()
test_services_that_report_at_once()
test_prune_beside_a_stalled_list()
