// What each of the engine's helpers is claimed to do.
part of engine

// The same decisions are in force, though a kept trace may have gained spans.
spec fn makes_and_changes_no_decision(earlier: Engine, later: Engine) -> Bool {
  every id: Text {
    if earlier.in_force(id, earlier.clock) is some(was) {
      later.decided.get(id) is some(decided)
        and decided.grace_end == was.grace_end
        and decided.decision() == was.decision()
    } else {
      not later.decided.has(id) or identical(later.decided.get(id), earlier.decided.get(id))
    }
  }
}

spec fn Engine.unsealed_cost(self) -> Int {
  @unsealed.values().sum(part => cost(part.trace_id, part.packed))
}

// Nothing has changed but traces' spans, and the debt for them.
spec fn only_adds_spans(earlier: Engine, later: Engine) -> Bool {
  later.settings == earlier.settings
    and later.clock == earlier.clock
    and later.period_end == earlier.period_end
    and later.next_serial == earlier.next_serial
    and later.budget.limit == earlier.budget.limit
    and later.budget.spent_on_failed == earlier.budget.spent_on_failed
    and later.budget.owed - earlier.budget.owed == later.unsealed_cost() - earlier.unsealed_cost()
    and later.is_sound()
    and makes_and_changes_no_decision(earlier, later)
    and (every id: Text {
      later.is_marked_too_large(id) == earlier.is_marked_too_large(id)
    })
    and changes_only_kept_parts(earlier, later)
}

// Each trace that isn't dropped or too large has gained just its new spans from the first `count`
// arrivals.
spec fn has_taken_in(earlier: Engine, later: Engine, arrivals: [Arrival], count: Int) -> Bool {
  now = earlier.clock
  only_adds_spans(earlier, later)
    and (every id: Text {
      if not earlier.drops_late_spans(id, now) and not earlier.is_marked_too_large(id) {
        later.held_spans(id, now)
          == earlier.held_spans(id, now) + earlier.news(id, now, arrivals, count, false).packed
      }
    })
    and (every id: Text {
      every span_id: Text {
        if not earlier.drops_late_spans(id, now) and not earlier.is_marked_too_large(id) {
          later.has_span(id, span_id, now)
            == (earlier.has_span(id, span_id, now) or brings(arrivals, count, id, span_id))
        }
      }
    })
    and every id: Text {
      if earlier.in_force(id, now) is none {
        has_heard(
          earlier.waiting.get(id),
          later.waiting.get(id),
          earlier.news(id, now, arrivals, count, earlier.is_marked_too_large(id)),
          now,
          earlier.settings,
        )
      }
    }
}

// A trace in its grace period is just as it was, down to its spans. Others may have been decided.
spec fn leaves_decided_traces_alone(
  earlier: Map<Text, Decided>,
  later: Map<Text, Decided>,
  now: Moment,
) -> Bool {
  every id, decided in earlier {
    if now <= decided.grace_end { identical(later.get(id), decided) }
  }
}

// The trace has just been decided, with a full grace period. If it's kept, so are all of its spans.
spec fn Engine.has_settled(self, id: Text, waiting: Waiting, first_serial: Int) -> Bool {
  decided = @decided.get(id) else return false
  decided.grace_end == @clock + @settings.grace
    and if decided.fate is :kept(kept) {
      decision = kept.decision
      first_serial <= decision.serial < @next_serial
        and decision.at == @clock
        and trace_cost(id, waiting.spans) <= @budget.limit
        and identical(kept.span_ids, waiting.spans.ids)
        and @unsealed.get(decision.serial) is some(part)
        and part.packed == waiting.spans.packed
    }
}

// Some waiting traces have been settled, and decisions that had run out may have been forgotten.
// Nothing else has happened to any trace.
spec fn only_settles(earlier: Engine, later: Engine) -> Bool {
  later.settings == earlier.settings
    and later.clock == earlier.clock
    and later.budget.limit == earlier.budget.limit
    and later.next_serial >= earlier.next_serial
    and later.is_sound()
    and (every id, waiting in later.waiting { identical(earlier.waiting.get(id), waiting) })
    and (every id, waiting in earlier.waiting {
      later.waiting.has(id) or later.has_settled(id, waiting, earlier.next_serial)
    })
    and leaves_decided_traces_alone(earlier.decided, later.decided, earlier.clock)
    and (every id, decided in later.decided {
      earlier.waiting.has(id) or identical(earlier.decided.get(id), decided)
    })
    and (every serial: Int {
      if serial < earlier.next_serial {
        identical(later.unsealed.get(serial), earlier.unsealed.get(serial))
      }
    })
    and changes_only_kept_parts(earlier, later)
}

spec fn only_sets_clock(earlier: Engine, later: Engine, now: Moment) -> Bool {
  later.settings == earlier.settings
    and later.clock == now
    and later.period_end == earlier.moved(earlier.period_end, now)
    and later.budget == earlier.budget
    and later.next_serial == earlier.next_serial
    and later.is_sound()
    and identical(later.unsealed, earlier.unsealed)
    and (every id, _ in later.waiting { earlier.waiting.has(id) })
    and (every id, _ in later.decided { earlier.decided.has(id) })
    and (every id, was in earlier.waiting {
      identical(later.waiting.get(id), Waiting {
        ..was,
        quiet_at: earlier.moved(was.quiet_at, now),
      })
    })
    and every id, was in earlier.decided {
      identical(later.decided.get(id), Decided {
        ..was,
        grace_end: earlier.moved(was.grace_end, now),
      })
    }
}

// A trace that's too large and waits beyond the period has lost its spans. Any other is as it was.
spec fn is_marked_if_too_large(earlier: Engine, id: Text, was: Waiting, waiting: Waiting) -> Bool {
  is_over = earlier.period_end <= earlier.clock and earlier.period_end < was.quiet_at
  if not is_over or trace_cost(id, was.spans) <= earlier.settings.budget {
    return identical(waiting, was)
  }

  waiting.spans.too_large_size == was.spans.packed.size + (was.spans.too_large_size else 0)
    and waiting.quiet_at == was.quiet_at
    and waiting.spans.has_error == was.spans.has_error
    and waiting.spans.has_root == was.spans.has_root
}

spec fn only_marks_too_large(earlier: Engine, later: Engine) -> Bool {
  identical(later, Engine { ..earlier, waiting: later.waiting })
    and later.is_sound()
    and later.waiting.keys() == earlier.waiting.keys()
    and every id, was in earlier.waiting {
      later.waiting.get(id) is some(waiting) and is_marked_if_too_large(earlier, id, was, waiting)
    }
}

spec fn Engine.waiting_cost(self, id: Text) -> Int {
  if @waiting.get(id) is some(waiting) { trace_cost(id, waiting.spans) } else { 0 }
}

spec fn outranks(one: Rating, other: Rating) -> Bool {
  if one.kind == other.kind { return one.priority > other.priority }
  (one.kind is :slow and other.kind is :rare) or other.kind is :ordinary
}

spec fn is_ranked(ranked: [(Text, Rating)]) -> Bool {
  every later in 0..ranked.size {
    every earlier in 0..later { not outranks(ranked[later].1, ranked[earlier].1) }
  }
}

// Returns the bytes that the first `count` traces take, if each one that fits is kept.
spec fn space_taken(engine: Engine, ranked: [(Text, Rating)], count: Int) -> Int {
  decreases count

  last = ranked.get(count - 1) else return 0
  taken = space_taken(engine, ranked, count - 1)
  wanted = taken + engine.waiting_cost(last.0)
  if wanted <= engine.budget.room() { wanted } else { taken }
}

spec fn has_shared_out(
  earlier: Engine,
  later: Engine,
  ranked: [(Text, Rating)],
  count: Int,
) -> Bool {
  every at, entry in ranked {
    if at < count {
      later.decided.has(entry.0)
        and later.keeps(entry.0)
          == (space_taken(earlier, ranked, at) + earlier.waiting_cost(entry.0)
            <= earlier.budget.room())
    }
  }
}

// Returns the cost of the traces that were waiting earlier, and have been kept since.
spec fn kept_cost(earlier: Engine, later: Engine) -> Int {
  claim result >= 0

  earlier.waiting.entry_list()
    .sum(entry => if later.keeps(entry.key) { trace_cost(entry.key, entry.value.spans) } else { 0 })
}

// Each trace that has been dropped since is larger than this.
spec fn drops_only_over(earlier: Engine, later: Engine, room: Int) -> Bool {
  every id, waiting in earlier.waiting {
    later.waiting.has(id) or later.keeps(id) or trace_cost(id, waiting.spans) > room
  }
}

// The budget has been charged for just the traces that were kept, and has no room for the others.
spec fn charges_as_failed(earlier: Engine, later: Engine) -> Bool {
  later.budget.spent_on_failed == earlier.budget.spent_on_failed + kept_cost(earlier, later)
    and later.budget.owed == earlier.budget.owed
    and drops_only_over(earlier, later, later.budget.limit - later.budget.spent_on_failed)
}

// What the failed traces left has paid the debt, and then gone to traces until no more would fit.
spec fn spends_the_rest(earlier: Engine, later: Engine) -> Bool {
  was = earlier.budget
  kept_cost(earlier, later) <= was.room()
    and drops_only_over(earlier, later, was.room() - kept_cost(earlier, later))
    and later.budget.owed == max(was.owed - (was.limit - was.spent_on_failed), 0)
    and later.budget.spent_on_failed == 0
    and later.period_end == earlier.period_end
}

// The next period has opened, after this many that are over, and in which no trace went quiet.
spec fn skips_periods(earlier: Engine, later: Engine, idle: Int) -> Bool {
  length = earlier.settings.period.micros()
  start = earlier.period_end.micros() + idle * length
  idle >= 0
    and later.period_end.micros() == min(start + length, 1 << 59)
    and later.budget.owed == max(earlier.budget.owed - idle * earlier.budget.limit, 0)
    and (idle == 0
      or (start < earlier.clock.micros()
        and every _, waiting in earlier.waiting { start < waiting.quiet_at.micros() }))
}
