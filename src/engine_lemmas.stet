// The lemmas that lead from the claims of the engine's helpers to those of `Engine.run`.
part of engine

proof fn settles_in_turn(first: Engine, second: Engine, third: Engine) {
  claim if first.is_sound() and only_settles(first, second) and only_settles(second, third) {
    only_settles(first, third)
  }
}

proof fn same_news(
  a: Engine,
  a_time: Moment,
  b: Engine,
  id: Text,
  arrivals: [Arrival],
  count: Int,
) {
  require b.is_marked_too_large(id) or every span_id: Text {
    a.has_span(id, span_id, a_time) == b.has_span(id, span_id, b.clock)
  }

  decreases count
  claim a.news(id, a_time, arrivals, count, b.is_marked_too_large(id))
    == b.news(id, b.clock, arrivals, count, b.is_marked_too_large(id))

  if count > 0 { same_news(a, a_time, b, id, arrivals, count - 1) }
}

// The steps of `run` that come before it takes in the batch's spans.
spec fn leads_to(
  earlier: Engine,
  timed: Engine,
  marked: Engine,
  settled: Engine,
  now: Moment,
) -> Bool {
  earlier.is_sound()
    and is_real(now)
    and only_sets_clock(earlier, timed, now)
    and only_marks_too_large(timed, marked)
    and only_settles(marked, settled)
}

// Those steps take nothing from a trace that isn't dropped or too large.
spec fn is_carried(earlier: Engine, settled: Engine, batch: Batch, id: Text) -> Bool {
  then = max(earlier.clock, batch.at)
  if not settled.drops_late_spans(id, batch.at) {
    settled.news(id, batch.at, batch.arrivals, batch.arrivals.size, settled.is_marked_too_large(id))
        == batch_news(earlier, settled, batch, id)
      and if not settled.is_marked_too_large(id) {
        settled.held_spans(id, batch.at) == earlier.held_spans(id, then) and every span_id: Text {
          settled.has_span(id, span_id, batch.at) == earlier.has_span(id, span_id, then)
        }
      }
  }
}

proof fn trace_is_carried(
  earlier: Engine,
  timed: Engine,
  marked: Engine,
  settled: Engine,
  batch: Batch,
  id: Text,
) {
  require leads_to(earlier, timed, marked, settled, batch.at)
  claim is_carried(earlier, settled, batch, id)

  if not settled.drops_late_spans(id, batch.at) {
    same_news(
      earlier,
      max(earlier.clock, batch.at),
      settled,
      id,
      batch.arrivals,
      batch.arrivals.size,
    )
  }
}

proof fn run_keeps_traces(
  earlier: Engine,
  timed: Engine,
  marked: Engine,
  settled: Engine,
  later: Engine,
  batch: Batch,
) {
  require leads_to(earlier, timed, marked, settled, batch.at)
  require has_taken_in(settled, later, batch.arrivals, batch.arrivals.size)
  require if marked.period_end <= batch.at {
    every _, waiting in settled.waiting { waiting.quiet_at > marked.period_end }
  }

  claim keeps_traces_whole(earlier, later, batch)
  claim changes_only_kept_parts(earlier, later)
  claim marks_just_the_too_large(earlier, later)
  claim bounds_what_waits(earlier, later, batch)
  claim never_cuts_grace_short(earlier, later)
  claim never_changes_a_decision(earlier, later)
  claim gives_full_grace(earlier, later)
  claim waits_for_quiet(earlier, later, batch)

  prove every id: Text {
    later.drops_late_spans(id, batch.at) == settled.drops_late_spans(id, batch.at)
  }

  prove every id: Text { is_carried(earlier, settled, batch, id) } by {
    trace_is_carried(earlier, timed, marked, settled, batch, id)
  }
}

proof fn one_more_is_settled(start: Engine, earlier: Engine, later: Engine, id: Text) {
  require start.waiting.has(id) and not earlier.keeps(id)
  require every other: Text { other == id or later.keeps(other) == earlier.keeps(other) }
  claim kept_cost(start, later)
    == kept_cost(start, earlier) + if later.keeps(id) { start.waiting_cost(id) } else { 0 }
}

proof fn period_is_reached(start: Engine, time: Moment, period: Int) {
  require period >= 0
  claim (start.period_of(time) <= period)
    == (time.micros() <= start.period_end.micros() + period * start.settings.period.micros())
}

proof fn end_splits_periods(start: Engine, end: Moment, time: Moment) {
  require start.is_period_end(end)
  claim (time <= end) == (start.period_of(time) <= start.period_of(end))
}

spec fn has_distinct_keys(entries: [MapEntry<Text, Waiting>]) -> Bool {
  every j in 0..entries.size {
    every i in 0..j { entries[i].key != entries[j].key }
  }
}

// A sum is the same over any subset that has all of its nonzero terms, in whatever order.
proof fn sum_of_subset(
  some_of: [MapEntry<Text, Waiting>],
  all: [MapEntry<Text, Waiting>],
  term: fn(MapEntry<Text, Waiting>) -> Int,
) {
  require has_distinct_keys(some_of) and has_distinct_keys(all)
  require every entry in some_of {
    any other in all { identical(other, entry) }
  }

  require every entry in all {
    term(entry) == 0 or any other in some_of { other.key == entry.key }
  }

  decreases all.size
  claim some_of.sum(term) == all.sum(term)

  if all.last() is some(last) {
    if some_of.find_where(entry => entry.key == last.key) is some(at) {
      sum_of_subset(some_of.without(at), all[..all.size - 1], term)
    } else {
      sum_of_subset(some_of, all[..all.size - 1], term)
    }
  }
}

// A class is the failed traces of one period, or its other traces.
spec fn settles_one_class(
  start: Engine,
  earlier: Engine,
  later: Engine,
  period: Int,
  is_failed: Bool,
) -> Bool {
  start.is_sound()
    and only_settles(start, earlier)
    and only_settles(earlier, later)
    and every id, waiting in earlier.waiting {
      later.waiting.has(id)
        or (start.period_of(waiting.quiet_at) == period and waiting.spans.has_error == is_failed)
    }
}

proof fn same_shares(start: Engine, earlier: Engine, later: Engine, period: Int, is_failed: Bool) {
  require every id, waiting in start.waiting {
    if start.period_of(waiting.quiet_at) == period and waiting.spans.has_error == is_failed {
      later.keeps(id) == earlier.keeps(id)
    }
  }

  claim kept_in(start, later, period, is_failed) == kept_in(start, earlier, period, is_failed)
}

proof fn adds_to_one_class(
  start: Engine,
  earlier: Engine,
  later: Engine,
  period: Int,
  is_failed: Bool,
) {
  require settles_one_class(start, earlier, later, period, is_failed)
  claim kept_in(start, later, period, is_failed)
    == kept_in(start, earlier, period, is_failed) + kept_cost(earlier, later)
  claim every other: Int {
    kept_in(start, later, other, not is_failed) == kept_in(start, earlier, other, not is_failed)
  }

  claim every other: Int {
    other == period
      or kept_in(start, later, other, is_failed) == kept_in(start, earlier, other, is_failed)
  }

  prove every other: Int {
    kept_in(start, later, other, not is_failed) == kept_in(start, earlier, other, not is_failed)
  } by {
    same_shares(start, earlier, later, other, not is_failed)
  }

  prove every other: Int {
    if other != period {
      kept_in(start, later, other, is_failed) == kept_in(start, earlier, other, is_failed)
    }
  } by {
    same_shares(start, earlier, later, other, is_failed)
  }

  entries = start.waiting.entry_list()
  sum_of_subset(
    earlier.waiting.entry_list(),
    entries,
    entry => share(start, later, period, is_failed, entry)
      - share(start, earlier, period, is_failed, entry),
  )
  prove kept_cost(earlier, later) == earlier.waiting.entry_list().sum(
    entry => share(start, later, period, is_failed, entry)
      - share(start, earlier, period, is_failed, entry)
  )
}

// This holds between the steps of `decide_due`.
spec fn is_on_course(start: Engine, engine: Engine) -> Bool {
  open = start.period_of(engine.period_end)
  start.is_sound()
    and only_settles(start, engine)
    and fits_the_budget(start, engine)
    and puts_failures_first(start, engine)
    and start.is_period_end(engine.period_end)
    and engine.period_end <= max(start.period_end, start.clock + start.settings.period)
    and engine.budget.owed <= start.budget.owed
    and (open > 0 or engine.budget.owed == start.budget.owed)
    and every id, waiting in start.waiting {
      period = start.period_of(waiting.quiet_at)
      if engine.waiting.has(id) {
        period >= open
      } else {
        waiting.quiet_at <= start.clock
          and (period < open or (period == open and waiting.spans.has_error))
      }
    }
}

proof fn starts_on_course(start: Engine) {
  require start.is_sound()
  claim is_on_course(start, start)
}

proof fn failed_keep_course(start: Engine, earlier: Engine, later: Engine, until: Moment) {
  require is_on_course(start, earlier) and until <= min(earlier.period_end, earlier.clock)
  require only_settles(earlier, later)
    and charges_as_failed(earlier, later)
    and later.period_end == earlier.period_end
  require every id, waiting in earlier.waiting {
    later.waiting.has(id) or waiting.is_due_as_failed(until)
  }

  claim is_on_course(start, later)

  open = start.period_of(earlier.period_end)
  prove every time: Moment {
    (time <= earlier.period_end) == (start.period_of(time) <= open)
  } by {
    end_splits_periods(start, earlier.period_end, time)
  }

  settles_in_turn(start, earlier, later)
  adds_to_one_class(start, earlier, later, open, true)
  prove kept_in(start, earlier, open, false) == 0
  prove fits_the_budget(start, later)
  prove puts_failures_first(start, later)
}

spec fn opens_later_period(start: Engine, closed: Engine, later: Engine) -> Bool {
  start.is_period_end(later.period_end)
    and later.period_end <= closed.clock + start.settings.period
    and later.budget.owed <= closed.budget.owed
    and start.period_of(later.period_end) > start.period_of(closed.period_end)
    and every _, waiting in closed.waiting {
      start.period_of(waiting.quiet_at) >= start.period_of(later.period_end)
    }
}

proof fn skipping_misses_nothing(start: Engine, closed: Engine, later: Engine, idle: Int) {
  require start.is_period_end(closed.period_end) and closed.settings == start.settings
  require closed.period_end <= closed.clock and is_real(closed.clock)
  require every _, waiting in closed.waiting { waiting.quiet_at > closed.period_end }
  require skips_periods(closed, later, idle)
  claim opens_later_period(start, closed, later)

  last_idle = start.period_of(closed.period_end) + idle
  period_is_reached(start, later.period_end, last_idle + 1)
}

proof fn closing_keeps_course(start: Engine, earlier: Engine, closed: Engine, later: Engine) {
  require is_on_course(start, earlier)
    and earlier.period_end <= earlier.clock
    and is_real(start.clock)
  require earlier.has_no_failure_due(earlier.period_end)
  require only_settles(earlier, closed) and spends_the_rest(earlier, closed)
  require every id, waiting in earlier.waiting {
    closed.waiting.has(id) == (waiting.quiet_at > earlier.period_end)
  }

  require only_settles(closed, later)
    and identical(later.waiting, closed.waiting)
    and later.budget.spent_on_failed == 0
  require any idle: Int { skips_periods(closed, later, idle) }
  claim is_on_course(start, later)

  open = start.period_of(earlier.period_end)
  prove every time: Moment {
    (time <= earlier.period_end) == (start.period_of(time) <= open)
  } by {
    end_splits_periods(start, earlier.period_end, time)
  }

  prove every idle: Int {
    if skips_periods(closed, later, idle) { opens_later_period(start, closed, later) }
  } by {
    skipping_misses_nothing(start, closed, later, idle)
  }

  prove opens_later_period(start, closed, later)
  settles_in_turn(start, earlier, closed)
  settles_in_turn(start, closed, later)
  prove kept_in(start, earlier, open, false) == 0
  prove kept_in(start, earlier, start.period_of(later.period_end), true) == 0
  adds_to_one_class(start, earlier, closed, open, false)
  same_traces_cost_the_same(start, closed, later)
  prove fits_the_budget(start, later)
  prove puts_failures_first(start, later)
}

proof fn same_traces_cost_the_same(start: Engine, earlier: Engine, later: Engine) {
  require every id, _ in start.waiting { later.keeps(id) == earlier.keeps(id) }
  claim every period: Int {
    kept_in(start, later, period, true) == kept_in(start, earlier, period, true)
      and kept_in(start, later, period, false) == kept_in(start, earlier, period, false)
  }
}

proof fn ends_on_time(start: Engine, later: Engine) {
  require is_on_course(start, later) and later.has_nothing_due()
  claim decides_on_time(start, later)
}

// Moving the clock forward, marking traces too large and taking in spans have no part in what's
// decided.
proof fn run_spends_fairly(
  earlier: Engine,
  timed: Engine,
  marked: Engine,
  settled: Engine,
  later: Engine,
) {
  require identical(timed, Engine { ..earlier, clock: later.clock })
    and only_marks_too_large(timed, marked)
  require only_settles(marked, settled) and only_adds_spans(settled, later)
  require fits_the_budget(marked, settled)
    and puts_failures_first(marked, settled)
    and decides_on_time(marked, settled)
  claim fits_the_budget(earlier, later)
  claim puts_failures_first(earlier, later)
  claim decides_on_time(earlier, later)

  prove every time: Moment { earlier.period_of(time) == marked.period_of(time) }
  prove every id, _ in earlier.waiting {
    later.keeps(id) == settled.keeps(id) and later.decided.has(id) == settled.decided.has(id)
  }

  prove every period: Int {
    kept_in(earlier, later, period, true) == kept_in(marked, settled, period, true)
  } by {
    marking_keeps_shares(earlier, later, marked, settled, period, true)
  }

  prove every period: Int {
    kept_in(earlier, later, period, false) == kept_in(marked, settled, period, false)
  } by {
    marking_keeps_shares(earlier, later, marked, settled, period, false)
  }
}

proof fn marking_keeps_shares(
  earlier: Engine,
  later: Engine,
  marked: Engine,
  settled: Engine,
  period: Int,
  is_failed: Bool,
) {
  require marked.waiting.keys() == earlier.waiting.keys()
  require every id, was in earlier.waiting {
    marked.waiting.get(id) is some(waiting)
      and trace_cost(id, waiting.spans) == trace_cost(id, was.spans)
      and marked.period_of(waiting.quiet_at) == earlier.period_of(was.quiet_at)
      and waiting.spans.has_error == was.spans.has_error
      and later.keeps(id) == settled.keeps(id)
  }

  claim kept_in(earlier, later, period, is_failed) == kept_in(marked, settled, period, is_failed)

  before =
    earlier.waiting.entry_list().map(entry => share(earlier, later, period, is_failed, entry))
  after = marked.waiting.entry_list().map(entry => share(marked, settled, period, is_failed, entry))

  prove before == after
}
