# Reviews

## 2027-01-08, of 190b2c3

One bug was found, and it's about speed. No wrong answer, lost data or panic was seen, outside the
gaps that NOTES.md already names.

### Bug: `find` and `delays` take minutes once a period's many late spans are sealed

The input is a store with a raised budget, in which each kept trace gets one late span:

    spans() { seq 500000 | sed "s/.*/{\"trace_id\":\"t&\",\"service\":\"s\",\"name\":\"n\",$1}/"; }
    root='"start_us":1,"duration_us":1000,"span_id":"r"'
    late='"start_us":1,"duration_us":1000,"span_id":"m","parent_id":"r"'
    note='"attributes":{"note":"'$(printf %0200d 0)'"}'
    traces db init --budget 300MB
    spans "$root" | traces db ingest --now 2024-05-01T09:00:00Z
    spans "$late,$note" | traces db ingest --now 2024-05-01T09:01:30Z
    time traces db delays     # 2.3 s
    traces db decide --now 2024-05-01T09:10:00Z
    time traces db delays     # 20 s

It should take seconds, and grow in step with the store. The traces are the same before and after
they're sealed, and README.md gives 83 s for 16 million traces in 13 GB.

The answers are right, but the time grows fourfold each time that the traces double. With spans of
about that size, and a budget of 200MB or 300MB:

| Traces | Store | `check` | `delays` before `decide` | `delays` after it |
|-|-|-|-|-|
| 250,000 | 102 MiB | 0.5 s | 1.4 s | 6 s |
| 500,000 | 205 MiB | 1.2 s | 2.8 s | 25 s |
| 1,000,000 | 410 MiB | 1.5 s | 4.7 s | 88 s |
| 2,000,000 | 821 MiB | 3.0 s | 9.9 s | 334 s |

On the million traces, `find --service bank` took 86 s to say that nothing matches, and
`list -n 100000` took 10 s. The default budget wasn't timed.

### Gaps, for the owner to decide

README.md or NOTES.md names each of these, and each was tried.

1. **Should `prune` work on a full disk?** With writes refused (by a limit on file size), it exited
   with 3 and deleted nothing. Deleting old sealed files by hand to make room leads to the next gap.
2. **Should there be a way to give up a lost sealed file?** With the oldest one deleted, `prune`,
   `list` and `show` went on exiting with 3 after all of its traces were pruned. A nightly job would
   fail every night, and new damage would give the same exit code.
3. **Should `ingest` notice that its segment is damaged?** After one byte was changed behind it, it
   took more spans, said `4 collected` and exited with 0. The store then couldn't be opened.
4. **Should a `--now` far in the future be refused?** One `decide --now 2072-…` on a store that used
   the real clock ended a kept trace's grace, so its next span started a new trace. The trace that
   was waiting was kept with that date, so no nightly `prune` will remove it or its file.
5. **Should `prune` end a grace period?** After a failed trace was pruned within its grace, its late
   span was kept alone, as an ordinary trace with one detached span. The ticket seems to ask for that.
6. **Is it enough to warn about an `ingest` of the earlier program?** Even a `prune` that removes
   nothing stops it, with `head is damaged`, and the rest of its input isn't stored.

An older head, a span that misses its grace behind a lock, and the debt with no cap all behave as
NOTES.md says, and the owner has accepted them. The debt stays when its trace is pruned.

Two smaller things aren't in NOTES.md. If sealed/ is a link to another place, lookups and `prune` are
denied it, and exit with 3. And `prune` leaves a sealed file whose commit failed, even if all of its
traces are pruned. That file isn't part of the store.

### What was tried

- 400 random histories of 60 steps, against a separate model: late and repeated spans, reused ids,
  cycles, and prunes at past, exact and future times. A third began with the program from before
  `prune`. `list`, `show`, `find`, the totals of `delays`, the counts and the files that remain all
  agreed. The budget was never full in these.
- Three `ingest`s, two loops of `prune` and two of lookups at once, for a minute. Each of 837,800
  traces was counted as pruned or still listed, none came back, and no lookup reported damage.
- 400 prunes with a SIGKILL at a random time, which stopped 145. Each removed all of its traces or
  none, and the next one cleared up.
- Sealed files that were cut, lost and put back, a store with no sealed/, and one behind a link.
- `--before` at a trace's exact microsecond, with an offset, in the years 0 and 9999, and misspelled.
  Extreme settings.
- Odd JSON and text, the program's own output and files as input, a line of 200 MB, and a cycle of
  500,000 spans.

### What README.md calls proved

In a scratch copy, `stet prove` still passed with four slips at once: `delays` ignored `--kind`, and
`prune` saved an empty record of what's pruned, retired the files that should stay, and deleted a
file other than the one whose number it was given. The program does none of these, and README.md
is corrected to say what's proved.

The tests catch each of the three slips in `prune`. With the one in `delays`, `stet test --scripts`
passes too, so `delays --kind` needs a test. Run by hand, it gives the right answers.
