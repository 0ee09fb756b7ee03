# Notes

## Open questions about the spec
None.

## Rules that must always hold
1. A trace is kept or dropped as a whole. I never get some of its spans without the rest.
2. A span that arrives within the grace period follows its trace's decision. It never starts a new
   trace, even after a `prune` or a restart.
3. Within a budget period, no other trace takes space that a waiting failed trace could have used.
4. The traces that are kept in a period fit its budget. Only late spans go over, and that's paid back.
5. Once a command has succeeded, no crash or power cut loses its spans or changes its decisions.
6. A lookup shows every span of a kept trace once, and its critical path accounts for all of the
   request's time.
7. A damaged, missing or misplaced file is reported. It never passes for a missing or a shorter trace.
8. A trace with neither a root nor an error is never decided before its root wait has passed.
9. Only a trace that could never be kept loses spans while it waits, and none of it is then kept,
   even after a restart.
10. `find` gives every kept trace that matches, once, up to `-n`, and no other, wherever its spans
    are stored.
11. `delays` covers just the traces that `find` would give with no limit, and its rows add up exactly
    to its total.
12. After a `prune`, a trace that was kept at or after the given time is shown exactly as before. No
    `prune` touches a trace that's kept after it has run.
13. Once `prune` has succeeded, no trace that it removed comes back, even after a crash or a `prune`
    with an earlier time.
14. The time to open a store, or to run `find` or `delays`, grows about in step with what it holds,
    however the spans arrived.

## Other rules
These are the ones that neither SPEC.md nor README.md gives.

### Taking in spans
- A wrong line, including one with an unknown field, is reported and skipped. The rest are stored.
- Of two spans with the same trace id and span id, the first stands, even if they differ.
- `ingest` commits a batch every 250 ms or 4 MiB, and that's when its spans arrive, whatever their own
  start times. So a span that's read in the last 250 ms of its grace period, or while another command
  holds the lock, may miss it.
- At SIGINT, SIGTERM or SIGHUP, `ingest` stores the whole lines that it has read, and exits with 1.

### Deciding
- Only `ingest` and `decide` make decisions. A store's settings can't be changed.
- A new span wakes a quiet trace that hasn't been decided. A trace that never goes quiet keeps waiting.
- Failed traces get space in the order that they went quiet, and ordinary ones by a hash of their id.
- The grace period starts when the decision is made, and includes its last instant. A span that comes
  after it starts a new trace with the same id, which is decided by itself.
- A trace that's too large takes every span as new, even a repeat: the span counts as collected and
  wakes it, and its root or error counts too. The trace is dropped as failed if any span had an error,
  and otherwise as ordinary.

### The clock
- A `--now` that's earlier than the store's last commit is refused.
- Deadlines move back with the clock, but not forward with it. So putting right a clock that was set
  back, after a commit, may end every grace period at once.
- The ninth commit in one segment that sets the clock back starts a new one, and seals nothing.

### Looking up
- On the critical path, a span waits for whichever of its running children ends last. A child that
  outlives its parent counts until the parent ends.
- A span whose parent is missing, or at which a cycle of parents was cut, is shown as detached.
- If a trace is too large, and an earlier one with its id was kept, `show` prints the earlier one, says
  that the id `is too large to keep`, and exits with 1.
- `find` and `delays` judge each kept trace whole, as `show` would print it when they start. So a late
  span can make it match, and a late root can change its request. Traces that share an id are judged
  apart.
- `--request-min` and `--span-min` may be `0s`, and an `--attr` may have an empty key or value.
- `find` compares microseconds, though it prints starts cut to the millisecond. Ties go in `list`'s order.
- Rows of `delays` that tie go by service and then name, in byte order. If the matches took no time at
  all, it prints its headings and no rows. Its counts have commas, as in `1,339 traces`, and its times
  have none.

### Pruning
- `prune` takes each trace whole, with its late spans. If the clock was ever set back, the traces that
  it takes needn't be the last ones that `list` prints.
- A pruned trace isn't counted as dropped, and `show` says that it `isn't in the store`.
- A sealed file that holds any span of a trace that stays keeps all of its bytes. If a crash leaves
  behind a file that was to be deleted, it's no longer part of the store, and the next `prune` deletes
  it.
- `prune` needs to open every sealed file, but may miss damage in one that has nothing to prune. Old
  traces in a file that it can't read are pruned too, but never counted. If the file is put back, they
  stay pruned, and the next `prune` can delete it.
- `prune` doesn't wait for lookups. If it deletes a file that one has yet to read, `show`, `find` and
  `delays` start again. `list` prints as it goes, so it leaves out the pruned traces from there on.

### Damage
- A lookup reports a damaged, missing or misplaced sealed file, answers from the spans that the others
  hold, and exits with 3. It then never says `no trace matches`. Such a head or segment stops every
  command that starts.
- An older head isn't damage. If the files that it covered are still as it knew them, the store is as
  it was then, and later commits write over what came since. Any other mix of files is reported.
- A running `ingest` goes on storing spans after bytes of its segment have changed behind it. Those
  spans can be read only if it lives to write the next period's segment. Nothing else repairs a store.
- `init` refuses a store that has lost its head, unless nothing was ever committed to it.

### Older stores
- In the first format, the store kept no checksums of whole files. A store with such a head or sealed
  file makes every command exit with 3.
- A store that was made before there was a root wait gets the default, and so do its waiting traces.
- An earlier program's `prune` forgot its traces' grace periods, and they can't be brought back.
- A program with an older format reports a store that this one has written to as damaged.
