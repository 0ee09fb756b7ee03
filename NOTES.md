# Notes

## Open questions about the spec
None.

## Rules that must always hold
1. A trace is kept or dropped as a whole. I never get some of its spans without the rest.
2. A span that arrives within the grace period follows its trace's decision. It never starts a new
   trace, even after a `prune` or a restart.
3. Within a budget period, no other trace takes space that a waiting failed trace could have used.
4. The traces that are kept in a period fit its budget. Only late spans go over, and that's paid back.
5. Once a command has succeeded, no crash or power cut loses its spans or changes its decisions.
6. A lookup shows every span of a kept trace once, and its critical path accounts for all of the
   request's time.
7. A damaged, missing or misplaced file is reported. It never passes for a missing or a shorter trace.
8. A trace with neither a root nor an error is never decided before its root wait has passed.
9. Only a trace that could never be kept loses spans while it waits, and none of it is then kept,
   even after a restart.
10. `find` gives every kept trace that matches, once, up to `-n`, and no other, wherever its spans
    are stored.
11. `delays` covers just the traces that `find` would give with no limit, and its rows add up exactly
    to its total.
12. After a `prune`, a trace that was kept at or after the given time is shown exactly as before. No
    `prune` touches a trace that's kept after it has run.
13. Once `prune` has succeeded, no trace that it removed comes back, even after a crash or a `prune`
    with an earlier time.
14. The time to open a store, or to run `find` or `delays`, grows about in step with what it holds,
    however the spans arrived.

## Other rules
- A trace has failed if any of its spans has an `error`. An empty or null `error` or `parent_id` is none.
- An attribute that's a number, `true` or `false` is the string that spells it in the input, and costs
  what that string does. One that's null is left out. A list or an object gets its span refused.
- A request is slow if at most 1 in 20 recent requests with the same root service and name took even
  about two thirds as long. That takes at least 20 of them.
- A path is who called whom, however often. It's rare if at most 1 in 100 recent traces took it.
- "Recent" is roughly the last 10,000 to 20,000 traces that didn't fail, and those of this period.
- A trace that has no root and didn't fail is ordinary.
- A root is a span with no parent. A trace goes quiet the quiet time after its last new span. While it
  has neither a root nor an error, it waits the longer of that and the root wait.
- A failed trace is decided as soon as it's quiet. The others are decided when the period ends, and
  share what the failures left.
- A trace draws on the period in which it goes quiet, and a failed one reserves nothing before then.
  One that doesn't fit is dropped, and doesn't wait for another period.
- Failed traces get space in the order that they went quiet, slow ones longest first, rare ones
  rarest first, and ordinary ones by a hash of their id. One that doesn't fit blocks no smaller one.
- A trace costs its stored spans, its id and 96 bytes. Unused budget isn't saved up.
- A kept trace's late span is kept even if it doesn't fit, and its bytes are owed. The debt is paid
  from what failed traces leave, in that period or later ones, before any other trace gets space.
  It has no cap, so it can mean that only failed traces are kept for hours.
- Only `prune` removes kept traces. It takes each one whole, with its late spans, if it was kept before
  the given time. If the clock was ever set back, those needn't be the last ones that `list` prints.
- `prune` makes no decisions, and gives no bytes back to the budget.
- A pruned trace isn't counted as dropped, and `show` says that it `isn't in the store`.
- A sealed file is deleted once it holds only pruned traces. Any other keeps all of its bytes. If a
  crash leaves such a file behind, it's no longer part of the store, and the next `prune` deletes it.
- `prune` needs to open every sealed file, but may miss damage in one that has nothing to prune.
- Old traces in a sealed file that `prune` can't read are pruned too, but never counted. If the file is
  put back, they stay pruned, and the next `prune` can delete it.
- `prune` doesn't wait for lookups. If it deletes a file that one has yet to read, `show`, `find` and
  `delays` start again. `list` prints as it goes, so it leaves out the pruned traces from there on.
- A span arrives when its batch is committed. So one that's read in the last 250 ms of its grace
  period, or while another command holds the lock, may miss it.
- A span's own start time has no part in quiet, grace or budget periods.
- `ingest` commits every 250 ms or 4 MiB. At SIGINT, SIGTERM or SIGHUP, it stores the whole lines
  that it has read, and exits with 1.
- A new span wakes a quiet trace that hasn't been decided. A trace that never goes quiet keeps waiting.
- When a period ends, a trace that's still waiting and costs more than the whole budget becomes too
  large. Its spans are let go, and memory and files grow only with those of the current period.
- A trace that's too large goes quiet by the usual rules. Each further span counts as collected and
  wakes it, even a repeat, and a root or an error in a repeat counts too.
- It's then dropped, as failed if any span had an error and else as ordinary, and grace runs as usual.
  It has no part in what counts as slow or rare.
- If a trace is too large, and an earlier one with its id was kept, `show` prints the earlier one, says
  that the id `is too large to keep`, and exits with 1.
- The grace period starts when the decision is made, and includes its last instant. A late span
  doesn't extend it, and a late error doesn't change the decision.
- A span that comes after the grace period starts a new trace with the same id, which is decided by
  itself.
- Of two spans with the same trace id and span id, the first stands, even if they differ, unless their
  trace is too large.
- A wrong line, including one with an unknown field, is reported and skipped. The rest are stored.
- If the clock goes back, all deadlines move back with it. If it jumps ahead, that time has passed.
  So putting right a clock that was set back, after a commit, may end every grace period at once.
- The ninth commit in one segment that sets the clock back starts a new one, and seals nothing.
- A `--now` that's earlier than the store's last commit is refused.
- Only `ingest` and `decide` make decisions. A store's settings can't be changed.
- A store that was made before there was a root wait gets the default, and so do its waiting traces.
- An earlier program's `prune` forgot its traces' grace periods, and they can't be brought back.
- Once this program has written to a store, earlier ones can't read it, and report it as damaged.
- On the critical path, a span waits for whichever of its running children ends last. A child that
  outlives its parent counts until the parent ends, even if it was never waited for.
- A span whose parent is missing, or at which a cycle of parents was cut, is shown as detached.
- `find` and `delays` judge each kept trace whole, as `show` would print it when they start. So a late
  span can make it match, and a late root can change its request. Traces that share an id are judged
  apart. Neither command changes the store, or holds all the matches unless `-n` asks for them.
- `--request-min` and `--span-min` may be `0s`, and an `--attr` may have an empty key or value.
- `find` compares microseconds, though it prints starts cut to the millisecond. Ties go in `list`'s order.
- Counts in `delays` have commas, as in `1,339 traces` and in the `traces` column. Times have none.
- `delays` has a row for each service and name whose delay is above zero. Ties go by service and then
  name, in byte order. If the matches took no time at all, it prints its headings and no rows.
- Beside a sealed file that can't be read, `find` and `delays` judge a trace by the spans that `show`
  would still print, and never say `no trace matches`.
- A lookup reports a damaged, missing or misplaced sealed file, prints what the others hold, and exits
  with 3. Such a head or segment stops every command that starts.
- A store with a head or a sealed file from before there were stamps is refused by every command,
  with 3.
- An older head isn't damage. If the files that it covered are still as it knew them, the store is as
  it was then, and later commits write over what came since. Any other mix of files is reported.
- A running `ingest` doesn't read its segment twice, so it misses bytes that change behind it. It
  goes on storing spans, which can be read only if it lives to write the next period's segment.
  Nothing else repairs a store.
- `init` refuses a store that has lost its head, unless nothing was ever committed to it.
