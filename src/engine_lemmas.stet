// The steps that lead from the claims of the engine's helpers to those of `Engine.run`.
part of engine

proof fn settles_in_turn(first: Engine, second: Engine, third: Engine) {
  claim if first.is_sound() and only_settles(first, second) and only_settles(second, third) {
    only_settles(first, third)
  }
}

proof fn same_news(
  a: Engine,
  a_time: Moment,
  b: Engine,
  id: Text,
  arrivals: [Arrival],
  count: Int,
) {
  require every span_id: Text {
    a.has_span(id, span_id, a_time) == b.has_span(id, span_id, b.clock)
  }

  decreases count
  claim a.news(id, a_time, arrivals, count) == b.news(id, b.clock, arrivals, count)

  if count > 0 { same_news(a, a_time, b, id, arrivals, count - 1) }
}

// Setting the clock and making decisions take nothing from a trace that isn't dropped.
spec fn is_carried(earlier: Engine, settled: Engine, batch: Batch, id: Text) -> Bool {
  then = max(earlier.clock, batch.at)
  if not settled.is_dropped(id, batch.at) {
    settled.held_spans(id, batch.at) == earlier.held_spans(id, then)
      and settled.news(id, batch.at, batch.arrivals, batch.arrivals.size)
        == earlier.news(id, then, batch.arrivals, batch.arrivals.size)
      and every span_id: Text {
        settled.has_span(id, span_id, batch.at) == earlier.has_span(id, span_id, then)
      }
  }
}

proof fn trace_is_carried(earlier: Engine, timed: Engine, settled: Engine, batch: Batch, id: Text) {
  require earlier.is_sound() and is_real(batch.at)
  require only_sets_clock(earlier, timed, batch.at) and only_settles(timed, settled)
  claim is_carried(earlier, settled, batch, id)

  if not settled.is_dropped(id, batch.at) {
    same_news(
      earlier,
      max(earlier.clock, batch.at),
      settled,
      id,
      batch.arrivals,
      batch.arrivals.size,
    )
  }
}

proof fn run_keeps_traces(
  earlier: Engine,
  timed: Engine,
  settled: Engine,
  later: Engine,
  batch: Batch,
) {
  require earlier.is_sound() and is_real(batch.at)
  require only_sets_clock(earlier, timed, batch.at) and only_settles(timed, settled)
  require has_taken_in(settled, later, batch.arrivals, batch.arrivals.size)
  claim keeps_traces_whole(earlier, later, batch)
  claim changes_only_kept_parts(earlier, later)
  claim upholds_decisions(earlier, later)
  claim gives_full_grace(earlier, later)
  claim waits_for_quiet(earlier, later, batch)

  then = max(earlier.clock, batch.at)
  prove every id: Text {
    later.is_dropped(id, batch.at) == settled.is_dropped(id, batch.at)
  }

  prove every id: Text { is_carried(earlier, settled, batch, id) } by {
    trace_is_carried(earlier, timed, settled, batch, id)
  }
}

proof fn one_more_is_settled(start: Engine, earlier: Engine, later: Engine, id: Text) {
  require start.waiting.has(id) and not earlier.keeps(id)
  require every other: Text { other == id or later.keeps(other) == earlier.keeps(other) }
  claim kept_cost(start, later)
    == kept_cost(start, earlier) + if later.keeps(id) { start.waiting_cost(id) } else { 0 }

  entries = start.waiting.entry_list()
  if entries.find_where(entry => entry.key == id) is some(at) {
    sum_differs_at(
      entries,
      at,
      entry => if later.keeps(entry.key) { cost(entry.key, entry.value.spans.packed) } else { 0 },
      entry => if earlier.keeps(entry.key) { cost(entry.key, entry.value.spans.packed) } else { 0 },
    )
  }
}
