# Reviews

## 2027-01-08, of 51ece9c

This second review looked where the one below didn't: at full budgets, ratings, and an `ingest` that's
left running. It found one more bug, also about speed. The code hasn't changed, so the bug and the
gaps below are still open.

### Bug: with a long period, opening a live store takes minutes

The input is a daily budget, and four services that send 600 small traces a second in all, for half
an hour. Don't run it across midnight UTC, when the period ends.

    cat > feed.py <<'END'
    import sys, time
    name, seconds = sys.argv[1], int(sys.argv[2])
    for tick in range(seconds * 10):
        for n in range(15):
            print('{"trace_id":"%s-%d-%d","span_id":"r","service":"s","name":"n",'
                  '"start_us":1,"duration_us":9}' % (name, tick, n), flush=True)
        time.sleep(0.1)
    END
    traces db init --period 24h --budget 1GB
    for s in a b c d; do python3 feed.py $s 1800 | traces db ingest & done; wait
    time traces db status     # 124 s

It should take about a second. README.md says that opening a store grows with one period's traffic,
and gives 2.8 s for 2.4 million spans. When these same spans were given to one `ingest` all at once,
`status` took 0.9 s.

The answers are right, but the time grows at least fourfold each time that the traffic doubles:

| Fed for | Waiting traces | Segment | `status` |
|-|-|-|-|
| 7.5 minutes | 269,085 | 10 MB | 4 s |
| 15 minutes | 538,035 | 20 MB | 17 s |
| 30 minutes | 1,080,000 | 42 MB | 124 s |

`show`, `prune` and an `ingest` of 150 spans each took about 150 s, run side by side on copies. After
that `prune`, which removed nothing, `status` took 0.6 s. With the default period and the same
traffic, it took at most 0.11 s.

To see it sooner, load those spans without the `sleep`, and then run one feed for 60 seconds. Its
9,000 spans took `status` from 0.9 s to 3.7 s.

### More gaps, for the owner to decide

Each was tried. The first four follow from rules in NOTES.md, and the last isn't named anywhere.

1. **Should a background call get the blame for a request's delay?** A booking of 1 s started a mail
   job of 5 s at 10 ms, and waited for the bank from 20 ms to 990 ms. `delays` gave 99% to the mail,
   and had no row for the bank. Nothing in its output hints at this.
2. **Should restarting `ingest` lose a span?** With 400,000 spans on a busy pipe, one `ingest` was
   stopped by SIGTERM, and another took over the pipe. The line that was half read was lost, in four
   runs out of four, which left a failed trace short of a span. Both exited with 1, and the second
   reported a syntax error on line 1.
3. **Should half an emoji cost a span?** A service that shortens its messages may send
   `"error":"declined \ud83d"`. That line was reported and skipped. Its trace was then rated ordinary,
   and kept without the span that failed.
4. **Should `show` say that a newer trace with that id was dropped, or is waiting?** An id was kept as
   ordinary, and used again after its grace by a failed trace that didn't fit. `show` printed just the
   old success, and exited with 0. It speaks up only while the newer one is too large and waiting.
5. **Should README.md warn against writing to a copy that's made of hard links?** After
   `cp -al db copy` and one more `ingest` into db, a `decide` on the copy in that period succeeded, and
   damaged db's segment. Then db couldn't be opened.

Two smaller things aren't in NOTES.md. Of `--service a --service b`, only the last counts, with no
warning, and the same goes for `--kind`. And a request is also slow if it stands out from earlier
periods alone: after 20 requests of 10 ms, all of the next period's 1,000 of 20 ms were slow.

### What was tried

- 300 random histories of 60 steps with small budgets, against a separate model. They dropped 121,000
  traces and kept 62,000, of all four kinds, and had debt, root waits, 1,611 traces that became too
  large, and prunes. Each `ingest`, `decide` and `prune` gave the model's counts. `list` agreed too, and
  so did the delay, the count and the order of each row of `delays --kind`.
- One slow and one rare trace in each period, as old traffic fades: 150 periods of 1,000 traces, and
  20 of 30,000. Just that many were kept as slow, and as rare.
- `ingest` on a pipe, a socket and a pipe that doesn't block, with lines split around its commits.
  SIGHUP under `nohup`, and SIGTERM while it waited for the lock. Closed and full outputs.
- 1,200 short periods on the real clock. Its memory and open files didn't grow.
- Kills while a file was being sealed, which left no stray files.
- A store that was removed or replaced under a running `ingest`, which then exited with 3 or went on
  with the new store, and damaged nothing. One store inside another, and odd names for folders.
- Ids that look like options or hold escape codes, odd sizes and times on the command line, a byte
  order mark, a repeated key, deep nesting, 500,000 attributes, and a million wrong lines.

## 2027-01-08, of 190b2c3

One bug was found, and it's about speed. No wrong answer, lost data or panic was seen, outside the
gaps that NOTES.md already names.

### Bug: `find` and `delays` take minutes once a period's many late spans are sealed

The input is a store with a raised budget, in which each kept trace gets one late span:

    spans() { seq 500000 | sed "s/.*/{\"trace_id\":\"t&\",\"service\":\"s\",\"name\":\"n\",$1}/"; }
    root='"start_us":1,"duration_us":1000,"span_id":"r"'
    late='"start_us":1,"duration_us":1000,"span_id":"m","parent_id":"r"'
    note='"attributes":{"note":"'$(printf %0200d 0)'"}'
    traces db init --budget 300MB
    spans "$root" | traces db ingest --now 2024-05-01T09:00:00Z
    spans "$late,$note" | traces db ingest --now 2024-05-01T09:01:30Z
    time traces db delays     # 2.3 s
    traces db decide --now 2024-05-01T09:10:00Z
    time traces db delays     # 20 s

It should take seconds, and grow in step with the store. The traces are the same before and after
they're sealed, and README.md gives 83 s for 16 million traces in 13 GB.

The answers are right, but the time grows fourfold each time that the traces double. With spans of
about that size, and a budget of 200MB or 300MB:

| Traces | Store | `check` | `delays` before `decide` | `delays` after it |
|-|-|-|-|-|
| 250,000 | 102 MiB | 0.5 s | 1.4 s | 6 s |
| 500,000 | 205 MiB | 1.2 s | 2.8 s | 25 s |
| 1,000,000 | 410 MiB | 1.5 s | 4.7 s | 88 s |
| 2,000,000 | 821 MiB | 3.0 s | 9.9 s | 334 s |

On the million traces, `find --service bank` took 86 s to say that nothing matches, and
`list -n 100000` took 10 s. The default budget wasn't timed.

### Gaps, for the owner to decide

README.md or NOTES.md names each of these, and each was tried.

1. **Should `prune` work on a full disk?** With writes refused (by a limit on file size), it exited
   with 3 and deleted nothing. Deleting old sealed files by hand to make room leads to the next gap.
2. **Should there be a way to give up a lost sealed file?** With the oldest one deleted, `prune`,
   `list` and `show` went on exiting with 3 after all of its traces were pruned. A nightly job would
   fail every night, and new damage would give the same exit code.
3. **Should `ingest` notice that its segment is damaged?** After one byte was changed behind it, it
   took more spans, said `4 collected` and exited with 0. The store then couldn't be opened.
4. **Should a `--now` far in the future be refused?** One `decide --now 2072-…` on a store that used
   the real clock ended a kept trace's grace, so its next span started a new trace. The trace that
   was waiting was kept with that date, so no nightly `prune` will remove it or its file.
5. **Should `prune` end a grace period?** After a failed trace was pruned within its grace, its late
   span was kept alone, as an ordinary trace with one detached span. The ticket seems to ask for that.
6. **Is it enough to warn about an `ingest` of the earlier program?** Even a `prune` that removes
   nothing stops it, with `head is damaged`, and the rest of its input isn't stored.

An older head, a span that misses its grace behind a lock, and the debt with no cap all behave as
NOTES.md says, and the owner has accepted them. The debt stays when its trace is pruned.

Two smaller things aren't in NOTES.md. If sealed/ is a link to another place, lookups and `prune` are
denied it, and exit with 3. And `prune` leaves a sealed file whose commit failed, even if all of its
traces are pruned. That file isn't part of the store.

### What was tried

- 400 random histories of 60 steps, against a separate model: late and repeated spans, reused ids,
  cycles, and prunes at past, exact and future times. A third began with the program from before
  `prune`. `list`, `show`, `find`, the totals of `delays`, the counts and the files that remain all
  agreed. The budget was never full in these.
- Three `ingest`s, two loops of `prune` and two of lookups at once, for a minute. Each of 837,800
  traces was counted as pruned or still listed, none came back, and no lookup reported damage.
- 400 prunes with a SIGKILL at a random time, which stopped 145. Each removed all of its traces or
  none, and the next one cleared up.
- Sealed files that were cut, lost and put back, a store with no sealed/, and one behind a link.
- `--before` at a trace's exact microsecond, with an offset, in the years 0 and 9999, and misspelled.
  Extreme settings.
- Odd JSON and text, the program's own output and files as input, a line of 200 MB, and a cycle of
  500,000 spans.

### What README.md calls proved

In a scratch copy, `stet prove` still passed with four slips at once: `delays` ignored `--kind`, and
`prune` saved an empty record of what's pruned, retired the files that should stay, and deleted a
file other than the one whose number it was given. The program does none of these, and README.md
is corrected to say what's proved.

The tests catch each of the three slips in `prune`. With the one in `delays`, `stet test --scripts`
passes too, so `delays --kind` needs a test. Run by hand, it gives the right answers.
