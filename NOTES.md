# Notes

## Open questions about the spec
- **How soon is a quiet trace decided?** If an ordinary trace were kept the moment it went quiet, it
  could take the space that a failure needs later in the same period. So only failed traces are
  decided at once. The others are decided when the period ends, and share what the failures left.
- **What if a late span doesn't fit the budget?** The spec asks for whole traces and for a budget.
  Whole traces win: the span is kept, and its bytes are owed. The debt is paid from what failed
  traces leave, in that period or later ones, before any other trace gets space.
- **What happens to a span that comes after the grace period?** The decision is forgotten by then,
  so the span starts a new trace with the same id, which is decided by itself.
- **How long do kept traces stay?** The spec names no end, so they're never removed.

## Rules that must always hold
1. A trace is kept or dropped as a whole. I never get some of its spans without the rest.
2. A span that arrives within the grace period follows its trace's decision, even after a restart.
3. Within a budget period, no other trace takes space that a waiting failed trace could have used.
4. The traces that are kept in a period fit its budget. Only late spans go over, and that's paid back.
5. Once a command has succeeded, no crash or power cut loses its spans or changes its decisions.
6. A lookup shows every span of a kept trace once, and its critical path accounts for all of the
   request's time.
7. A damaged file is reported. It never passes for a missing or a shorter trace.
