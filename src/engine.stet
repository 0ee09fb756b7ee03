// Decides which traces are kept. It uses no files and no clock, so the same batches always lead to
// the same decisions, and a restart only has to run them again.
import bytes { Bytes }
import xxh
import ./baseline { Baseline, Kind, Rating }
import ./budget { Budget }
import ./cutoffs { Cutoff }
import ./span { Arrival }
import ./traces { Bundle, Decision, Part, part_cost }
import ./tree

part engine_lemmas, engine_rules, engine_steps, engine_upgrade

pub type Interval = Duration where it > 0s, "has to be more than zero"

pub const default_root_wait = 2m

pub data Settings {
  quiet: Interval,
  root_wait: Interval = default_root_wait,
  grace: Interval,
  period: Interval,
  budget: Size,
}

// Returns how long a trace has to get no new span before it's quiet. A root is reported last, so
// until there's one, or an error, silence may only mean that the request hangs.
fn Settings.wait_for(self, spans: Bundle) -> Interval {
  if spans.has_root or spans.has_error { @quiet } else { max(@quiet, @root_wait) }
}

// Spans that arrived together. A batch without any only lets time pass.
pub data Batch { at: Moment, arrivals: List<Arrival> = [] }

pub Batch is Bytes

// What became of a span, or of a trace.
pub type Outcome = collected | duplicate | late_kept | late_dropped | kept(Kind) | dropped(Kind)
pub type Tally = Map<Outcome, Int>

pub data Waiting { spans: Bundle, quiet_at: Moment }

// A time to look at a failed trace. If it has been woken since, its alarm is set again.
data Alarm { at: Moment, id: Text }

fn is_sooner(alarm: Alarm, other: Alarm) -> Bool {
  (alarm.at, alarm.id[..]) < (other.at, other.id[..])
}

// A decision that late spans have to follow.
pub data Decided { grace_end: Moment, fate: Fate }

// Only a kept trace takes late spans. It's boxed because most traces are dropped.
pub type Fate = kept(Box<Kept>) | dropped | pruned
pub data Kept { decision: Decision, span_ids: Set<Text> }

// This is how a checkpoint has always held a decision.
pub data SavedDecided { grace_end: Moment, kept: Box<Kept>?, is_pruned: Bool = false }

pub Decided is StandIn {
  fn stand_in(self) -> SavedDecided {
    kept = if @fate is :kept(trace) { trace } else { none }
    SavedDecided { grace_end: @grace_end, kept, is_pruned: @fate is :pruned }
  }

  fn from_stand_in(take saved: SavedDecided) -> Decided? {
    SavedDecided { grace_end, kept, is_pruned } = take saved
    if take kept is some(trace) { return Decided { grace_end, fate: :kept(trace) } }
    Decided { grace_end, fate: if is_pruned { :pruned } else { :dropped } }
  }
}

// `unsealed` has the parts that aren't in a sealed file yet, by their serial numbers.
// `alarms` lets a batch find the failed traces that are due, without looking at all that wait.
pub type Engine {
  pub readonly settings: Settings,
  pub readonly clock: Moment,
  pub readonly period_end: Moment,
  pub readonly budget: Budget,
  pub readonly waiting: Map<Text, Waiting> = Map(),
  pub readonly decided: Map<Text, Decided> = Map(),
  pub readonly unsealed: Map<Int, Part> = Map(),
  pub readonly totals: Tally = Map(),
  next_serial: Int = 0,
  baseline: Baseline,
  alarms: Heap<Alarm> = Heap(),
}
  // A trace can't be decided a second time while the first decision is remembered.
  claim every id, _ in @waiting { not @decided.has(id) }
  // A new engine is sound, and stays so. As a plain claim, this would be tested at each restart.
  claim every method {
    if (old self).is_sound() { @is_sound() }
  }
  // Whatever is done to it, a span within its trace's grace period never starts a new trace.
  claim every pub method {
    if (old self).is_sound() and is_real(@clock) { never_cuts_grace_short(old self, self) }
  }

pub Engine is Bytes {
  is_saved = true
  version = 3
  fn upgrade(take old: EngineV2) -> Engine { old.upgraded() }
}

// A checkpoint or a batch loses nothing by being written as bytes.
pub proof fn reads_back(engine: Engine, batch: Batch) {
  claim if bytes.encode(engine) returns saved { bytes.spells(saved, engine) }
  claim if bytes.encode(batch) returns saved { bytes.spells(saved, batch) }
  claim bytes.is_lossless<Engine>() and bytes.is_lossless<Batch>()
}

// Those claims stop at a stand-in, so this one covers the rest of the way.
pub proof fn decided_reads_back(decided: Decided) {
  claim identical(Decided.from_stand_in(decided.stand_in()), decided)
}

// The clock stays at the epoch until the first batch sets it.
pub fn Engine.new(settings: Settings) -> Engine {
  claim result.is_sound() and result.has_nothing_due() and result.settings == settings

  Engine {
    settings,
    clock: Moment.epoch(),
    period_end: Moment.epoch() + settings.period,
    budget: Budget(settings.budget),
    baseline: Baseline(),
  }
}

// Makes the decisions that are due by the batch's time, and then takes in its spans.
pub fn Engine.run(edit self, batch: Batch) -> Tally {
  spec is_covered = (old self).is_sound() and is_real(batch.at)
  claim if is_covered { @settings == old @settings and @clock == batch.at }

  // A trace is kept or dropped as a whole.
  claim if is_covered { keeps_traces_whole(old self, self, batch) }
  claim if is_covered { changes_only_kept_parts(old self, self) }

  // No waiting trace grows without end, and only one that could never be kept loses spans.
  claim if is_covered { marks_just_the_too_large(old self, self) }
  claim if is_covered { bounds_what_waits(old self, self, batch) }

  // A decision lasts for the grace period in the settings.
  claim if is_covered { gives_full_grace(old self, self) }
  claim if is_covered { never_cuts_grace_short(old self, self) }
  claim if is_covered { never_changes_a_decision(old self, self) }

  // Failed traces get space first, and what's kept fits each period's budget.
  spec is_forward = batch.at >= old @clock
  claim if is_covered and is_forward { puts_failures_first(old self, self) }
  claim if is_covered and is_forward { fits_the_budget(old self, self) }

  // A trace is decided when it's due, and no sooner. Setting the clock back decides nothing.
  claim if is_covered { waits_for_quiet(old self, self, batch) }
  claim if is_covered { @has_nothing_due() }
  claim if is_covered and is_forward { decides_on_time(old self, self) }
  claim if is_covered and not is_forward and (old self).has_nothing_due() {
    decides_nothing(old self, self)
  }

  // A request that may still be running isn't decided before its root wait has passed.
  claim if is_covered { waits_for_roots(old self, self, batch) }

  var tally: Tally = Map()
  @set_clock(batch.at)
  spec timed = self
  @mark_too_large()
  spec marked = self
  @decide_due(edit tally)
  spec settled = self
  @accept_all(batch.arrivals, edit tally)
  add_tally(edit @totals, tally)
  proof if is_covered {
    run_keeps_traces(old self, timed, marked, settled, self, batch)
  }

  proof if is_covered and is_forward { run_spends_fairly(old self, timed, marked, settled, self) }

  tally
}

// Returns whether an empty batch at this time would do more than move the clock forward.
//
// It looks at every waiting trace, since an alarm may be early, and setting one again outside a
// batch would leave this engine unlike its replay. Only an idle ingest asks, so no replay pays.
pub fn Engine.is_due(self, now: Moment) -> Bool {
  claim result == (now < @clock or not Engine { ..self, clock: now }.has_nothing_due())

  now < @clock
    or now >= @period_end
    or @waiting.any((_, waiting) => waiting.spans.has_error and waiting.quiet_at <= now)
}

pub fn add_tally(edit total: Tally, more: Tally) {
  for outcome, count in more { total.get_or_insert(outcome, 0) += count }
}

// Hands over the kept parts, for a sealed file.
pub fn Engine.take_unsealed(edit self) -> List<Part> {
  claim result == (old @unsealed).values() and @unsealed.is_empty()
  claim identical(self, Engine { ..old self, unsealed: @unsealed })

  replace(edit @unsealed, Map()).values()
}

// Removes the traces that were kept before this time, so that their late spans are dropped too.
// Returns what stands for them in sealed files.
pub fn Engine.prune(edit self, before: Moment) -> Cutoff {
  claim result.before == before and result.next_serial == @next_serial
  claim forgets_just_earlier_traces(old self, self, before)

  // It decides nothing. Waiting traces, the clock, the budget and the totals stay as they were.
  claim identical(self, Engine { ..old self, unsealed: @unsealed, decided: @decided })

  @unsealed.retain((_, part) => part.decision.at >= before)
  for _, edit decided in @decided {
    if decided.fate is :kept(kept) and kept.decision.at < before { decided.fate = :pruned }
  }

  Cutoff { before, next_serial: @next_serial }
}

pub fn Engine.is_in_grace(self, id: Str) -> Bool {
  @decided.get(id) is some(decided) and @clock <= decided.grace_end
}

pub fn Engine.is_too_large(self, id: Str) -> Bool {
  @waiting.get(id) is some(waiting) and waiting.spans.is_too_large()
}

fn Engine.accept_all(edit self, arrivals: [Arrival], edit tally: Tally) {
  claim if (old self).is_sound() { has_taken_in(old self, self, arrivals, arrivals.size) }

  for at, arrival in arrivals {
    invariant if (old self).is_sound() { has_taken_in(old self, self, arrivals, at) }

    tally.increment(@accept(arrival))
  }
}

fn Engine.accept(edit self, arrival: Arrival) -> Outcome {
  // Within the grace period, a span is stored if its trace was kept, and only then.
  claim if (old @decided).get(arrival.trace_id) is some(decided) and @clock <= decided.grace_end {
    identical(@waiting, old @waiting)
      and if decided.fate is :kept(kept) and not kept.span_ids.has(arrival.span.id) {
        @unsealed_bytes(kept.decision.serial)
          == (old self).unsealed_bytes(kept.decision.serial) + bytes.encode(arrival.span)
      } else {
        identical(@unsealed, old @unsealed)
      }
  }

  // Otherwise it waits with the rest of its trace.
  claim if not (old self).is_in_grace(arrival.trace_id) {
    @waiting.get(arrival.trace_id) is some(waiting)
      and (waiting.spans.ids.has(arrival.span.id)
        or (old self).is_marked_too_large(arrival.trace_id))
  }

  // The trace's earlier spans are left alone, and so is every other trace.
  claim if (old self).is_sound() { has_taken_in(old self, self, [arrival], 1) }

  if @is_in_grace(arrival.trace_id) { @follow_decision(arrival) } else { @collect(arrival) }
}

fn Engine.follow_decision(edit self, arrival: Arrival) -> Outcome {
  id = arrival.trace_id
  edit decided = @decided.get(id) else panic("a trace in its grace period has been decided")
  :kept(kept) = edit decided.fate else return :late_dropped
  if not kept.span_ids.add(arrival.span.id) { return :duplicate }

  decision = kept.decision
  packed = bytes.encode(arrival.span)
  if edit @unsealed.get(decision.serial) is some(part) {
    @budget.owe(packed.size)
    part.packed.extend(packed)
  } else {
    @budget.owe(part_cost(id, packed.size))
    @unsealed[decision.serial] = Part { trace_id: id, decision, is_late: true, packed }
  }

  :late_kept
}

fn Engine.collect(edit self, arrival: Arrival) -> Outcome {
  @decided.swap_remove(arrival.trace_id)  // Any decision about this id has run out.
  edit waiting =
    @waiting.get_or_insert(arrival.trace_id, Waiting { spans: Bundle(), quiet_at: @clock })

  had_failed = waiting.spans.has_error
  if not waiting.spans.add(arrival.span) { return :duplicate }
  waiting.quiet_at = @clock + @settings.wait_for(waiting.spans)

  // A trace gets its alarm with its first error. Later spans can only make that alarm early.
  if waiting.spans.has_error and not had_failed {
    @alarms.push(Alarm { at: waiting.quiet_at, id: arrival.trace_id }, is_sooner)
  }

  :collected
}

// If the period is over, marks each trace that waits beyond it and costs more than the whole
// budget. Such a trace loses its spans but keeps their cost, so it never fits.
fn Engine.mark_too_large(edit self) {
  claim if (old self).is_sound() { only_marks_too_large(old self, self) }

  if @clock < @period_end { return }

  for id, edit waiting in @waiting {
    invariant every other, was in old @waiting {
      @waiting.get(other) is some(trace)
        and if _rest.has(other) {
          identical(trace, was)
        } else {
          is_marked_if_too_large(old self, other, was, trace)
        }
    }

    if waiting.quiet_at > @period_end and part_cost(id, waiting.spans.size()) > @settings.budget {
      waiting.spans.mark_too_large()
    }
  }
}

// A trace draws on the period in which it went quiet, even if nothing was running at the time.
fn Engine.decide_due(edit self, edit tally: Tally) {
  spec is_covered = (old self).is_sound() and is_real(old @clock)
  claim leaves_decided_traces_alone(old @decided, @decided, @clock)
  claim if (old self).is_sound() { only_settles(old self, self) }

  // Until the period ends, only failed traces are decided.
  claim if @clock < old @period_end {
    every id, waiting in old @waiting { waiting.spans.has_error or @waiting.has(id) }
  }

  claim if is_covered {
    fits_the_budget(old self, self) and puts_failures_first(old self, self)
  }

  claim if is_covered { decides_on_time(old self, self) }
  claim if is_covered {
    every id, waiting in old @waiting { waiting.quiet_at <= @clock or @waiting.has(id) }
  }

  claim if old @period_end <= @clock and is_covered {
    every _, waiting in @waiting { waiting.quiet_at > old @period_end }
  }

  claim if (old self).is_sound() { @has_nothing_due() }
  claim if (old self).has_nothing_due() { decides_nothing(old self, self) }

  proof if is_covered { starts_on_course(self) }
  now = @clock
  while @period_end <= now {
    invariant @clock == now and leaves_decided_traces_alone(old @decided, @decided, now)
    invariant if (old self).is_sound() { only_settles(old self, self) }
    invariant if now < old @period_end {
      @period_end == old @period_end and identical(@waiting, old @waiting)
    }

    // The budget's rules hold for every period so far, and nothing waits from one that has ended.
    invariant if is_covered { is_on_course(old self, self) }

    @end_period(edit tally, proof_only(old self))
  }

  spec ended = self
  @decide_failed(now, edit tally)
  proof if is_covered { failed_keep_course(old self, ended, self, now) }
  proof if is_covered { ends_on_time(old self, self) }
}

// `start` is the engine as it was before any of this batch's decisions.
fn Engine.end_period(edit self, edit tally: Tally, start: ProofOnly<Engine>) {
  proved require @period_end <= @clock
  spec is_covered = is_on_course(start, old self) and is_real(old @clock)
  claim if is_covered { is_on_course(start, self) }
  claim leaves_decided_traces_alone(old @decided, @decided, @clock)
  claim if (old self).is_sound() { only_settles(old self, self) }

  @decide_failed(@period_end, edit tally)
  spec after_failed = self
  proof if is_covered { failed_keep_course(start, old self, self, @period_end) }
  @close_period(edit tally)
  spec closed = self
  proof settles_in_turn(old self, after_failed, closed)
  @open_next_period()
  @forget_old_decisions()
  proof if is_covered { closing_keeps_course(start, after_failed, closed, self) }
}

fn Engine.forget_old_decisions(edit self) {
  claim leaves_decided_traces_alone(old @decided, @decided, @clock)
  claim if (old self).is_sound() { only_settles(old self, self) }

  now = @clock
  @decided.retain((_, decided) => now <= decided.grace_end)
}

// When the clock is set back, every deadline moves with it. Otherwise a clock that had once been
// years ahead would stop all decisions until that date came.
fn Engine.set_clock(edit self, now: Moment) {
  claim if (old self).is_sound() { only_sets_clock(old self, self, now) }
  claim if now >= old @clock { identical(self, Engine { ..old self, clock: now }) }

  step = replace(edit @clock, now) - now
  if step <= 0s { return }

  @period_end -= step
  for _, edit waiting in @waiting { waiting.quiet_at -= step }
  for _, edit decided in @decided { decided.grace_end -= step }
  @alarms = alarms_for(@waiting)
}

fn alarms_for(all: Map<Text, Waiting>) -> Heap<Alarm> {
  claim misses_no_failure(result.items(), all)

  var alarms = Heap<Alarm>()
  for id, waiting in all {
    if waiting.spans.has_error { alarms.push(Alarm { at: waiting.quiet_at, id }, is_sooner) }
  }

  alarms
}

// Decides the failed traces that were quiet by then, in the order that they went quiet.
fn Engine.decide_failed(edit self, until: Moment, edit tally: Tally) {
  claim if (old self).is_sound() { @has_no_failure_due(until) }
  claim every id, waiting in old @waiting { waiting.spans.has_error or @waiting.has(id) }
  claim @period_end == old @period_end
  claim leaves_decided_traces_alone(old @decided, @decided, @clock)
  claim if (old self).is_sound() { only_settles(old self, self) }
  claim every id, waiting in old @waiting { waiting.quiet_at <= until or @waiting.has(id) }
  claim charges_as_failed(old self, self)

  while @next_due_failed(until) is some(id) {
    invariant every other, waiting in @waiting { identical((old @waiting).get(other), waiting) }
    invariant if (old self).is_sound() { only_settles(old self, self) }
    invariant every other, waiting in old @waiting {
      waiting.is_due_as_failed(until) or @waiting.has(other)
    }

    invariant charges_as_failed(old self, self)

    spec undecided = self
    is_kept = @budget.admit_failed(part_cost(id, @spans_of(id).size()))
    tally.increment(@settle(id, :failed, is_kept))
    proof one_more_is_settled(old self, undecided, self, id)
  }
}

// Returns the failed trace that went quiet first, if any had by then.
fn Engine.next_due_failed(edit self, until: Moment) -> Text? {
  claim identical(self, Engine { ..old self, alarms: @alarms })
  claim if result is some(id) {
    @waiting.get(id) is some(trace) and trace.is_due_as_failed(until)
  }

  claim if result is none and (old self).is_sound() { @has_no_failure_due(until) }

  while @alarms.peek() is some(alarm) and alarm.at <= until {
    invariant if (old self).is_sound() { misses_no_failure(@alarms.items(), @waiting) }

    id = alarm.id
    if @waiting.get(id) is some(waiting) and waiting.spans.has_error {
      if waiting.quiet_at <= alarm.at { return id }
      @alarms.replace_first(Alarm { at: waiting.quiet_at, id }, is_sooner)
    } else {
      @alarms.pop(is_sooner)  // Its trace has been decided.
    }
  }

  none
}

// Decides the rest of the period's traces, the most interesting first.
fn Engine.close_period(edit self, edit tally: Tally) {
  // No other trace gets space while one of the period's failed traces is still waiting.
  proved require not @is_sound() or @has_no_failure_due(@period_end)

  claim leaves_decided_traces_alone(old @decided, @decided, @clock)
  claim if (old self).is_sound() { only_settles(old self, self) }
  claim every id, waiting in old @waiting { @waiting.has(id) == (waiting.quiet_at > @period_end) }
  claim spends_the_rest(old self, self)

  var due = List<Text>()
  for id, waiting in @waiting {
    if waiting.quiet_at <= @period_end { due.push(id) }
  }

  prove every id, waiting in @waiting { due.has(id) == (waiting.quiet_at <= @period_end) }
  profiles = due.map(id => profile_of(@spans_of(id)))
  ratings = @baseline.rate(profiles)
  @share_out(rank(due, ratings), edit tally)
}

// A trace that's too large has no profile, so it's ordinary and has no part in other ratings.
fn profile_of(spans: Bundle) -> baseline.Profile? {
  if spans.is_too_large() { return none }
  baseline.profile(tree.assemble(traces.unpack(spans.packed)))
}

// Ties go by a hash of the id, so that the ordinary traces that are kept are a fair sample of the
// whole period.
fn rank(ids: [Text], ratings: [Rating]) -> List<(Text, Rating)> {
  require ids.size == ratings.size
  claim is_ranked(result)
  claim every at, id in ids { result.has((id, ratings[at])) }
  claim every entry in result { ids.has(entry.0) }

  var ranked = List.filled_by(ids.size, at => (ids[at], ratings[at]))
  ranked.sort_by(((id, rating)) => (Int(rating.kind), -rating.priority, xxh.xxh64(id)))
  ranked
}

fn Engine.share_out(edit self, ranked: [(Text, Rating)], edit tally: Tally) {
  proved require is_ranked(ranked)
  claim leaves_decided_traces_alone(old @decided, @decided, @clock)
  claim if (old self).is_sound() { only_settles(old self, self) }

  // A trace is kept just if it fits beside those that were kept ahead of it.
  claim has_shared_out(old self, self, ranked, ranked.size)
  claim every id, _ in old @waiting { @waiting.has(id) or ranked.any(entry => entry.0 == id) }
  claim every entry in ranked { not @waiting.has(entry.0) }
  claim spends_the_rest(old self, self)

  sizes = ranked.map(((id, _)) => part_cost(id, @spans_of(id).size()))
  is_kept = @budget.close(sizes)
  spec closed = @budget
  prove every at, entry in ranked { sizes[at] == (old self).waiting_cost(entry.0) }
  for at, (id, rating) in ranked {
    invariant if (old self).is_sound() { only_settles(old self, self) }
    invariant has_shared_out(old self, self, ranked, at)
    invariant space_taken(old self, ranked, at) == budget.total_kept(sizes, is_kept, at)
    invariant every other, waiting in @waiting { identical((old @waiting).get(other), waiting) }
    invariant every other, _ in old @waiting {
      @waiting.has(other) or ranked.any(entry => entry.0 == other)
    }

    invariant kept_cost(old self, self) == space_taken(old self, ranked, at) <= (old @budget).room()
    invariant drops_only_over(old self, self, (old @budget).room() - kept_cost(old self, self))
    invariant @budget == closed and @period_end == old @period_end

    prove not is_kept[at] or sizes[at] <= (old @budget).room()
    spec undecided = self
    tally.increment(@settle(id, rating.kind, is_kept[at]))
    proof one_more_is_settled(old self, undecided, self, id)
  }
}

// Skips the periods in which nothing goes quiet, however many there are.
fn Engine.open_next_period(edit self) {
  claim any idle: Int { skips_periods(old self, self, idle) }
  claim if (old self).is_sound() { only_settles(old self, self) }

  var next_event = @clock
  for _, waiting in @waiting { next_event = min(next_event, waiting.quiet_at) }
  idle_periods = max((next_event - @period_end - 1us) / @settings.period, 0)
  @budget.pass_idle(idle_periods)
  @period_end += @settings.period * (idle_periods + 1)
  prove skips_periods(old self, self, idle_periods)
}

fn Engine.spans_of(self, id: Str) -> read Bundle {
  waiting = @waiting.get(id) else panic("only a waiting trace is decided")
  waiting.spans
}

// This is the only way that a trace stops waiting.
fn Engine.settle(edit self, id: Str, kind: Kind, is_kept: Bool) -> Outcome {
  proved require not is_kept or @waiting_cost(id) <= @budget.limit

  // All that the trace has collected is kept, or none of it is.
  claim not @waiting.has(id)
  claim every other: Text {
    if other != id {
      identical(@waiting.get(other), (old @waiting).get(other))
        and identical(@decided.get(other), (old @decided).get(other))
    }
  }

  claim @budget == old @budget and @period_end == old @period_end
  claim leaves_decided_traces_alone(old @decided, @decided, @clock)
  claim if (old self).is_sound() { only_settles(old self, self) }
  claim @decided.get(id) is some(decided) and (decided.fate is :kept(_)) == is_kept
  claim if is_kept {
    (old @waiting).get(id) is some(waiting)
      and @unsealed_bytes(old @next_serial) == waiting.spans.packed
  } else {
    identical(@unsealed, old @unsealed)
  }

  waiting = @waiting.swap_remove(id) else panic("only a waiting trace is decided")
  grace_end = @clock + @settings.grace
  if not is_kept {
    @decided[id] = Decided { grace_end, fate: :dropped }
    return :dropped(kind)
  }

  decision = Decision { serial: @next_serial, kind, at: @clock }
  @next_serial += 1
  kept = Kept { decision, span_ids: waiting.spans.ids }
  @decided[id] = Decided { grace_end, fate: :kept(Box.of(kept)) }
  @unsealed[decision.serial] = Part {
    trace_id: id,
    decision,
    is_late: false,
    packed: waiting.spans.packed,
  }

  :kept(kind)
}
