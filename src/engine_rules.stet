// The rules that the engine is proved to keep, and then the terms that they use. Most compare the
// engine before a batch with the engine after it. None of this runs, and it calls none of the
// engine's code, so that one slip can't change both.
part of engine

// A trace that isn't dropped or too large has all the spans that it had, and then each new one,
// once. That holds whether it goes on waiting, is kept now, or had been kept and is within its
// grace period.
spec fn keeps_traces_whole(earlier: Engine, later: Engine, batch: Batch) -> Bool {
  then = max(earlier.clock, batch.at)
  (every id: Text {
    if not later.drops_late_spans(id, batch.at) and not later.is_marked_too_large(id) {
      later.held_spans(id, batch.at)
        == earlier.held_spans(id, then) + batch_news(earlier, later, batch, id).packed
    }
  })
    and every id: Text {
      every span_id: Text {
        if not later.drops_late_spans(id, batch.at) and not later.is_marked_too_large(id) {
          later.has_span(id, span_id, batch.at)
            == (earlier.has_span(id, span_id, then)
              or brings(batch.arrivals, batch.arrivals.size, id, span_id))
        }
      }
    }
}

// No part is removed. One that's new or has changed belongs to a trace that's kept, and a new one
// is marked as late just if its trace had been kept already.
spec fn changes_only_kept_parts(earlier: Engine, later: Engine) -> Bool {
  (every serial, _ in earlier.unsealed { later.unsealed.has(serial) })
    and every serial, part in later.unsealed {
      identical(earlier.unsealed.get(serial), part)
        or (later.in_force(part.trace_id, later.clock) is some(decided)
          and decided.decision() == part.decision
          and part.decision.serial == serial
          and part.is_late
            == if earlier.unsealed.get(serial) is some(was) {
              was.is_late
            } else {
              serial < earlier.next_serial
            })
    }
}

// A trace is marked too large just if it could never be kept, and none of it is kept after that.
spec fn marks_just_the_too_large(earlier: Engine, later: Engine) -> Bool {
  (every id, _ in later.waiting {
    later.is_marked_too_large(id) == earlier.is_too_large_by(id, later.clock)
  })
    and every id, _ in earlier.waiting {
      if earlier.is_too_large_by(id, later.clock) {
        later.is_marked_too_large(id) or later.drops_late_spans(id, later.clock)
      }
    }
}

// Once a period has ended, no waiting trace holds more than the budget, besides the batch's spans.
spec fn bounds_what_waits(earlier: Engine, later: Engine, batch: Batch) -> Bool {
  if earlier.ends_period_by(batch.at) {
    every id, waiting in later.waiting {
      news = batch_news(earlier, later, batch, id)
      waiting.spans.packed.size <= earlier.settings.budget + news.packed.size
    }
  }
}

// Any other decision is about a trace that was waiting, and has all of the set grace ahead of it.
spec fn gives_full_grace(earlier: Engine, later: Engine) -> Bool {
  every id, decided in later.decided {
    was_in_force = earlier.in_force(id, max(earlier.clock, later.clock)) is not none
    if not earlier.decided.has(id) or (later.clock <= decided.grace_end and not was_in_force) {
      earlier.waiting.has(id) and decided.grace_end == later.clock + earlier.settings.grace
    }
  }
}

// A grace period's end moves only if the clock is set back. Until then, no trace waits with its id.
spec fn never_cuts_grace_short(earlier: Engine, later: Engine) -> Bool {
  every id, was in earlier.decided {
    if max(earlier.clock, later.clock) <= was.grace_end {
      later.in_force(id, later.clock) is some(decided)
        and decided.grace_end == earlier.moved(was.grace_end, later.clock)
        and not later.waiting.has(id)
    }
  }
}

// Within its grace period, a kept trace stays kept by the same decision, and no other becomes kept.
spec fn never_changes_a_decision(earlier: Engine, later: Engine) -> Bool {
  every id: Text {
    if earlier.in_force(id, max(earlier.clock, later.clock)) is some(was) {
      later.decided.get(id) is some(decided) and decided.decision() == was.decision()
    }
  }
}

// A failed trace is dropped only if it wouldn't fit even with all of its period's other kinds of
// trace left out. Any other is dropped only if it doesn't fit beside what's kept and what's owed.
spec fn puts_failures_first(earlier: Engine, later: Engine) -> Bool {
  every id, waiting in earlier.waiting {
    period = earlier.period_of(waiting.quiet_at)
    taken = if waiting.spans.has_error {
      0
    } else {
      kept_in(earlier, later, period, false) + earlier.budget.owed
    }

    not later.decided.has(id)
      or later.keeps(id)
      or trace_cost(id, waiting.spans) > left_by_failed(earlier, later, period) - taken
  }
}

// The traces that are kept fit each period's budget, and the count for the open period is right.
// In the first period, the debt comes before any trace that didn't fail.
spec fn fits_the_budget(earlier: Engine, later: Engine) -> Bool {
  (every period: Int {
    kept_in(earlier, later, period, false) <= left_by_failed(earlier, later, period)
  })
    and kept_in(earlier, later, 0, false)
      <= max(left_by_failed(earlier, later, 0) - earlier.budget.owed, 0)
    and earlier.settings.budget - later.budget.spent_on_failed
      == left_by_failed(earlier, later, earlier.period_of(later.period_end))
}

// An undecided trace goes quiet the set time after its last new span.
spec fn waits_for_quiet(earlier: Engine, later: Engine, batch: Batch) -> Bool {
  every id: Text {
    if later.in_force(id, batch.at) is none {
      has_heard(
        earlier.waiting_at(id, batch.at),
        later.waiting.get(id),
        batch_news(earlier, later, batch, id),
        batch.at,
        earlier.settings,
      )
    }
  }
}

// A new span that leaves a trace with neither a root nor an error puts its deadline at least the
// root wait ahead. No trace stops waiting before its deadline.
spec fn waits_for_roots(earlier: Engine, later: Engine, batch: Batch) -> Bool {
  (every id, waiting in later.waiting {
    waiting.spans.has_root
      or waiting.spans.has_error
      or batch_news(earlier, later, batch, id).is_empty
      or waiting.quiet_at >= batch.at + earlier.settings.root_wait
  })
    and every id, was in earlier.waiting {
      later.waiting.has(id) or earlier.moved(was.quiet_at, batch.at) <= batch.at
    }
}

// The open period hasn't ended, and no failed trace is both quiet and waiting.
spec fn Engine.has_nothing_due(self) -> Bool {
  @clock < @period_end and @has_no_failure_due(@clock)
}

// A failed trace is decided just if it's quiet, and any other just if its period has ended. The
// period that's then open is the one that the clock is in.
spec fn decides_on_time(earlier: Engine, later: Engine) -> Bool {
  earlier.is_period_end(later.period_end)
    and later.period_end <= max(earlier.period_end, later.clock + earlier.settings.period)
    and every id, waiting in earlier.waiting {
      later.decided.has(id)
        == if waiting.spans.has_error {
          waiting.quiet_at <= later.clock
        } else {
          earlier.period_of(waiting.quiet_at) < earlier.period_of(later.period_end)
        }
    }
}

spec fn decides_nothing(earlier: Engine, later: Engine) -> Bool {
  later.budget.spent_on_failed == earlier.budget.spent_on_failed
    and later.period_end == earlier.moved(earlier.period_end, later.clock)
    and every id, _ in earlier.waiting { not later.decided.has(id) }
}

// A prune takes the parts of each trace that was kept before its time, which is then no longer kept
// but has the same grace period. It leaves all others as they were.
spec fn forgets_just_earlier_traces(earlier: Engine, later: Engine, before: Moment) -> Bool {
  (every serial: Int {
    if earlier.unsealed.get(serial) is some(part) and part.decision.at < before {
      not later.unsealed.has(serial)
    } else {
      identical(later.unsealed.get(serial), earlier.unsealed.get(serial))
    }
  })
    and every id: Text {
      if earlier.decided.get(id) is some(was)
          and was.decision() is some(kept)
          and kept.at < before {
        later.decided.get(id) is some(decided)
          and decided.fate is :pruned
          and decided.grace_end == was.grace_end
      } else {
        identical(later.decided.get(id), earlier.decided.get(id))
      }
    }
}

// Each kept trace has a serial number of its own, and the part with that number is that trace's.
// The budget's limit is the one in the settings, and a trace that's too large costs more than that.
// Each failed trace has an alarm, and no more than the quiet time left to wait.
spec fn Engine.is_sound(self) -> Bool {
  @budget.limit == @settings.budget
    and misses_no_failure(@alarms.items(), @waiting)
    and (every _, waiting in @waiting {
      if waiting.spans.has_error { waiting.quiet_at <= @clock + @settings.quiet }
    })
    and (every id, waiting in @waiting {
      waiting.spans.too_large_size is none or trace_cost(id, waiting.spans) > @settings.budget
    })
    and (every serial, _ in @unsealed { serial < @next_serial })
    and (every id, decided in @decided {
      if decided.decision() is some(decision) {
        decision.serial < @next_serial
          and (if @unsealed.get(decision.serial) is some(part) {
            part.trace_id == id and part.decision == decision
          })
          and every other_id, other in @decided {
            if other.decision() is some(theirs) and theirs.serial == decision.serial {
              other_id == id
            }
          }
      }
    })
}

// The alarms are in order, and each failed trace has one for when it goes quiet, or sooner.
spec fn misses_no_failure(alarms: [Alarm], all: Map<Text, Waiting>) -> Bool {
  opaque

  is_heap(alarms, rings_before) and every id, waiting in all {
    if waiting.spans.has_error {
      any alarm in alarms { alarm.id == id and alarm.at <= waiting.quiet_at }
    }
  }
}

spec fn rings_before(alarm: Alarm, other: Alarm) -> Bool {
  alarm.at < other.at or (alarm.at == other.at and alarm.id < other.id)
}

// Leaves out the first and last instants that a Moment can hold, each some 18,000 years away.
spec fn is_real(time: Moment) -> Bool { time - 1us < time < time + 1us }

// A failed trace is due as soon as it's quiet.
spec fn Waiting.is_due_as_failed(self, time: Moment) -> Bool {
  @spans.has_error and @quiet_at <= time
}

spec fn Engine.has_no_failure_due(self, time: Moment) -> Bool {
  every _, waiting in @waiting { not waiting.is_due_as_failed(time) }
}

// Returns the decision that a span with this trace id has to follow at this time.
spec fn Engine.in_force(self, id: Text, now: Moment) -> Decided? {
  if @decided.get(id) is some(decided) and now <= decided.grace_end { decided } else { none }
}

spec fn Decided.decision(self) -> Decision? {
  if @fate is :kept(kept) { kept.decision } else { none }
}

spec fn Engine.drops_late_spans(self, id: Text, now: Moment) -> Bool {
  @in_force(id, now) is some(decided) and decided.fate is :dropped | :pruned
}

spec fn Engine.keeps(self, id: Text) -> Bool {
  @decided.get(id) is some(decided) and decided.fate is :kept(_)
}

spec fn Engine.is_marked_too_large(self, id: Text) -> Bool {
  @waiting.get(id) is some(waiting) and waiting.spans.too_large_size is not none
}

// The trace is too large already, or costs more than the whole budget as a period ends.
spec fn Engine.is_too_large_by(self, id: Text, now: Moment) -> Bool {
  waiting = @waiting.get(id) else return false
  @is_marked_too_large(id)
    or (@ends_period_by(now) and cost(id, waiting.spans.packed) > @settings.budget)
}

spec fn Engine.unsealed_bytes(self, serial: Int) -> [u8] {
  if @unsealed.get(serial) is some(part) { part.packed } else { [] }
}

// Returns a trace's spans that aren't sealed yet, whether it's kept or waiting.
spec fn Engine.held_spans(self, id: Text, now: Moment) -> [u8] {
  if @in_force(id, now) is some(decided) {
    if decided.fate is :kept(kept) { @unsealed_bytes(kept.decision.serial) } else { [] }
  } else {
    if @waiting.get(id) is some(waiting) { waiting.spans.packed } else { [] }
  }
}

spec fn Engine.has_span(self, id: Text, span_id: Text, now: Moment) -> Bool {
  if @in_force(id, now) is some(decided) {
    decided.fate is :kept(kept) and kept.span_ids.has(span_id)
  } else {
    @waiting.get(id) is some(waiting) and waiting.spans.ids.has(span_id)
  }
}

// Returns whether this span is among the first `count` arrivals.
spec fn brings(arrivals: [Arrival], count: Int, id: Text, span_id: Text) -> Bool {
  decreases count

  last = arrivals.get(count - 1) else return false
  (last.trace_id == id and last.span.id == span_id) or brings(arrivals, count - 1, id, span_id)
}

// What some arrivals add to one trace.
spec data News { packed: List<u8>, is_empty: Bool, has_error: Bool, has_root: Bool }

// Looks at the first `count` arrivals. Of two spans with the same id, the first stands, unless
// the trace is too large.
spec fn Engine.news(
  self,
  id: Text,
  now: Moment,
  arrivals: [Arrival],
  count: Int,
  is_too_large: Bool,
) -> News {
  decreases count
  claim if result.is_empty { not result.has_error and not result.has_root }

  last = arrivals.get(count - 1)
    else return News { packed: [], is_empty: true, has_error: false, has_root: false }

  earlier = @news(id, now, arrivals, count - 1, is_too_large)
  is_repeat = @has_span(id, last.span.id, now) or brings(arrivals, count - 1, id, last.span.id)
  if last.trace_id != id or (is_repeat and not is_too_large) { return earlier }

  News {
    packed: earlier.packed + bytes.written(last.span),
    is_empty: false,
    has_error: earlier.has_error or last.span.error is not none,
    has_root: earlier.has_root or last.span.parent_id is none,
  }
}

spec fn batch_news(earlier: Engine, later: Engine, batch: Batch, id: Text) -> News {
  then = max(earlier.clock, batch.at)
  earlier.news(id, then, batch.arrivals, batch.arrivals.size, later.is_marked_too_large(id))
}

// A new span starts its trace's wait again, and an error makes it a failed trace. The wait is the
// quiet time, or the root wait if that's longer and the trace has neither a root nor an error.
spec fn has_heard(
  was: Waiting?,
  waiting: Waiting?,
  news: News,
  now: Moment,
  settings: Settings,
) -> Bool {
  if news.is_empty {
    return waiting?.quiet_at == was?.quiet_at
      and waiting?.spans.has_error == was?.spans.has_error
      and waiting?.spans.has_root == was?.spans.has_root
  }

  has_error = news.has_error or (was is some(trace) and trace.spans.has_error)
  has_root = news.has_root or (was is some(trace) and trace.spans.has_root)
  uses_root_wait = not has_root and not has_error and settings.root_wait > settings.quiet
  waiting is some(heard)
    and heard.quiet_at == now + if uses_root_wait { settings.root_wait } else { settings.quiet }
    and heard.spans.has_error == has_error
    and heard.spans.has_root == has_root
}

// Returns where a deadline is once the clock has been set to `now`.
spec fn Engine.moved(self, deadline: Moment, now: Moment) -> Moment {
  if now < @clock { deadline - (@clock - now) } else { deadline }
}

spec fn Engine.ends_period_by(self, now: Moment) -> Bool { @moved(@period_end, now) <= now }

spec fn Engine.waiting_at(self, id: Text, now: Moment) -> Waiting? {
  was = @waiting.get(id) else return none
  Waiting { ..was, quiet_at: @moved(was.quiet_at, now) }
}

spec fn cost(id: Text, packed: [u8]) -> Int { 96 + id.size + packed.size }

spec fn trace_cost(id: Text, spans: Bundle) -> Int {
  cost(id, spans.packed) + (spans.too_large_size else 0)
}

// Numbers the period that a time is in. The current one is 0, and each includes its last instant.
spec fn Engine.period_of(self, time: Moment) -> Int {
  opaque

  claim 0 <= result <= 1 << 60

  max((time.micros() - @period_end.micros()).ceil_div(@settings.period.micros()), 0)
}

spec fn Engine.is_period_end(self, time: Moment) -> Bool {
  opaque

  time.micros() == min(@period_end.micros() + @period_of(time) * @settings.period.micros(), 1 << 59)
}

// Returns the cost of the traces that went quiet in a period and have been kept since: either the
// failed ones, or the others.
spec fn kept_in(earlier: Engine, later: Engine, period: Int, is_failed: Bool) -> Int {
  opaque

  claim result >= 0

  earlier.waiting.entry_list().sum(entry => share(earlier, later, period, is_failed, entry))
}

spec fn share(
  earlier: Engine,
  later: Engine,
  period: Int,
  is_failed: Bool,
  entry: MapEntry<Text, Waiting>,
) -> Int {
  waiting = entry.value
  is_counted =
    earlier.period_of(waiting.quiet_at) == period and waiting.spans.has_error == is_failed
  if is_counted and later.keeps(entry.key) { trace_cost(entry.key, waiting.spans) } else { 0 }
}

// Returns the bytes of a period's budget that its kept failed traces haven't taken.
spec fn left_by_failed(earlier: Engine, later: Engine, period: Int) -> Int {
  spent_before = if period == 0 { earlier.budget.spent_on_failed } else { 0 }
  earlier.settings.budget - spent_before - kept_in(earlier, later, period, true)
}
