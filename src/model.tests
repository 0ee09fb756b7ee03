// Compares the engine and the store with a plain model, which lives through every second, has no
// files and never restarts.
import bytes
import io
import random
import system { FakeDisk }
import xxh
import ./baseline { Kind }
import ./conditions { Attribute, Conditions }
import ./delay_totals { DelayTotals }
import ./engine { Batch, Engine, Settings }
import ./lookup { Query }
import ./samples { timed }
import ./span { Arrival, Span }
import ./store { Store }
import ./traces

with Fs, Disk, FileInfo, FileControl = FakeDisk.new()

type Seconds = Int where 1 <= it <= 12
type Room = Int where 0 <= it <= 8
data Rules { quiet: Seconds, root_wait: Seconds, grace: Seconds, period: Seconds, room: Room }

fn Rules.budget(self) -> Size { @room * 70 }

fn Rules.settings(self) -> Settings {
  Settings {
    quiet: @quiet * 1s,
    root_wait: @root_wait * 1s,
    grace: @grace * 1s,
    period: @period * 1s,
    budget: @budget(),
  }
}

// Among traces of one kind, a lower `rank` gets space first. `is_sealed` is true if all of a kept
// trace's spans are in sealed files. A pruned trace is neither kept nor dropped.
data Trace {
  id: Text,
  spans: List<Span>,
  heard: Int,
  decided: Int? = none,
  kind: Kind = :failed,
  rank: Int = 0,
  is_kept: Bool = false,
  is_pruned: Bool = false,
  is_sealed: Bool = false,
  is_too_large: Bool = false,
}

// `path` lists who called whom.
data Request { name: Text, duration: Int, path: List<Text> }

// No run is long enough for old requests to fade from `history`. For each sealed file, `sealed`
// has the times at which the traces in it were kept.
data Model {
  rules: Rules,
  now: Int = 0,
  spent: Int = 0,
  owed: Int = 0,
  traces: List<Trace> = [],
  history: List<Request> = [],
  collected: Int = 0,
  late_dropped: Int = 0,
  sealed: List<List<Int>> = [],
}

fn cost(trace: Trace) -> Int {
  96 + trace.id.size + trace.spans.sum(span => bytes.encode(span).size)
}

fn Trace.has_failed(self) -> Bool { @spans.any(span => span.error is not none) }

fn Trace.is_quiet(self, rules: Rules, second: Int) -> Bool {
  is_over = @has_failed() or @spans.any(span => span.parent_id is none)
  silence = second - @heard
  silence >= rules.quiet and (is_over or silence >= rules.root_wait)
}

fn request_of(trace: Trace) -> Request? {
  roots = trace.spans.filter(span => span.parent_id is none)
  root = try roots.min_by(span => (-span.duration, copy span.id))
  path = trace.spans.map(span => {
    caller = trace.spans.first_where(other => other.id == span.parent_id)
    "{caller?.name else ""} > {span.name}"
  })

  Request { name: root.name, duration: root.duration, path: path.sorted() }
}

// The tests' durations are round numbers in binary, so "about two thirds" is exact.
fn is_slow(request: Request, history: [Request]) -> Bool {
  alike = history.count(other => other.name == request.name)
  as_long = history.count(
    other => other.name == request.name and other.duration * 3 >= request.duration * 2
  )
  alike >= 20 and as_long * 20 <= alike
}

// Gives a kind and a rank to each waiting trace that's quiet by this second.
fn Model.rate(edit self, second: Int) {
  earlier_count = @history.size
  var due = List<(Size, Request)>()
  for at, edit trace in @traces {
    if trace.decided is not none or not trace.is_quiet(@rules, second) { continue }
    trace.kind = :ordinary
    if trace.is_too_large { continue }
    request = request_of(trace) else continue
    @history.push(request)
    due.push((at, request))
  }

  for (at, request) in due {
    edit trace = @traces[at]
    same_path = @history.count(other => other.path == request.path)
    if is_slow(request, @history[..earlier_count]) or is_slow(request, @history) {
      (trace.kind, trace.rank) = (:slow, -request.duration)
    } else if same_path * 100 <= @history.size {
      (trace.kind, trace.rank) = (:rare, same_path)
    }
  }
}

// Decides the traces that `is_due` picks, in the order of `key`.
fn Model.decide<K: Ordered>(edit self, is_due: fn(Trace) -> Bool, key: fn(Trace) -> K) {
  var due = List<Size>()
  for at, trace in @traces {
    if trace.decided is none and is_due(trace) { due.push(at) }
  }

  due.sort_by(at => key(@traces[at]))
  for at in due {
    edit trace = @traces[at]
    trace.decided = @now
    trace.is_kept = not trace.is_too_large and @spent + cost(trace) <= @rules.budget()
    if trace.is_kept { @spent += cost(trace) }
  }
}

fn Model.wait(edit self, seconds: Int) {
  rules = @rules
  @now += seconds
  for second in @now - seconds + 1..=@now {
    @decide(trace => trace.is_quiet(rules, second) and trace.has_failed(), trace => copy trace.id)
    if second % rules.period != 0 { continue }

    repaid = min(@owed, rules.budget() - @spent)
    @owed -= repaid
    @spent += repaid
    @rate(second)
    @decide(
      trace => trace.is_quiet(rules, second),
      trace => (Int(trace.kind), trace.rank, xxh.xxh64(trace.id)),
    )
    @spent = 0
    for edit trace in @traces {
      if trace.decided is none and cost(trace) > rules.budget() { trace.is_too_large = true }
    }
  }
}

fn Model.receive(edit self, id: Str, span: Span) {
  for edit trace in @traces {
    if trace.id != id or (trace.decided is some(at) and @now > at + @rules.grace) { continue }
    if trace.decided is not none and not trace.is_kept {
      @late_dropped += 1
      return
    }

    if not trace.is_too_large and trace.spans.any(other => other.id == span.id) { return }
    if trace.decided is none { @collected += 1 }
    trace.spans.push(span)
    trace.heard = @now
    if trace.is_kept { @owed += bytes.encode(span).size }
    if trace.is_sealed { @owed += 96 + id.size }
    trace.is_sealed = false
    return
  }

  @traces.push(Trace { id, spans: [span], heard: @now })
  @collected += 1
}

fn Model.seal(edit self) {
  unsealed = @traces.filter(trace => trace.is_kept and not trace.is_sealed)
  if not unsealed.is_empty() { @sealed.push(unsealed.filter_map(trace => trace.decided)) }
  for edit trace in @traces { trace.is_sealed = trace.is_kept }
}

// Returns how many traces are removed.
fn Model.prune(edit self, before: Int) -> Int {
  count = @traces.count(trace => trace.is_kept)
  for edit trace in @traces {
    if trace.is_kept and trace.decided is some(at) and at < before {
      (trace.is_kept, trace.is_pruned) = (false, true)
    }
  }

  for edit times in @sealed { times.retain(at => at >= before) }
  @sealed.retain(times => not times.is_empty())
  count - @traces.count(trace => trace.is_kept)
}

fn Model.expect_same_state(self, real: Engine) {
  waiting = @traces.filter(trace => trace.decided is none)
  expect real.waiting.map((id, trace) => (copy id, trace.spans.ids.size)).sorted()
    == waiting
      .map(trace => (copy trace.id, if trace.is_too_large { 0 } else { trace.spans.size }))
      .sorted()
  expect real.budget.owed == @owed
  expect (real.totals.get(:collected) else 0) == @collected
  expect (real.totals.get(:late_dropped) else 0) == @late_dropped

  dropped =
    @traces.filter(trace => trace.decided is not none and not trace.is_kept and not trace.is_pruned)
  for kind in Kind.all {
    expect (real.totals.get(:dropped(kind)) else 0) == dropped.count(trace => trace.kind == kind)
  }
}

// There are so few ids that spans are often late or repeated.
fn random_arrival(edit rng: random.Rng) -> Arrival {
  trace_id = "t{rng.below(6)}"
  var span = timed("{rng.below(5)}", none, 0, 10)
  if rng.below(2) == 0 { span.parent_id = "gone" }
  if rng.below(4) == 0 { span.error = "no" }
  Arrival { trace_id, span }
}

fn random_pause(edit rng: random.Rng) -> Int {
  if rng.below(10) == 0 { rng.below(40) } else { rng.below(3) }
}

fn describe(id: Str, kind: Kind, decided: Int?, spans: [Span]) -> Text {
  "{id} as {kind.name} at {decided else -1}: {spans.map(span => span.id)}"
}

test "the engine keeps what the model keeps, however often it restarts" (rules: Rules, seed: u64) {
  var rng = random.new(seed), model = Model { rules }
  var real = Engine(rules.settings())
  for _ in 0..60 {
    model.wait(random_pause(edit rng))
    arrival = random_arrival(edit rng)
    model.receive(arrival.trace_id, arrival.span)
    _ = real.run(Batch { at: Moment.from_seconds(model.now), arrivals: [arrival] })

    if rng.below(3) == 0 {
      real = bytes.try_decode<Engine>(bytes.encode(real)) else panic("an engine reads back")
    }

    expected = model.traces
      .filter(trace => trace.is_kept)
      .map(trace => { describe(trace.id, trace.kind, trace.decided, trace.spans) })
    kept = real.unsealed.map((_, part) => {
      describe(
        part.trace_id,
        part.decision.kind,
        part.decision.at.seconds(),
        traces.unpack(part.packed),
      )
    })

    expect kept.sorted() == expected.sorted()
    model.expect_same_state(real)
  }
}

// A model, and two writers of one store that has been sent the same spans.
type Trial { model: Model, writers: List<Store> }

fn Trial.new(rules: Rules) -> Trial {
  store.create("db", rules.settings())
  Trial { model: Model { rules }, writers: [store.open("db"), store.open("db")] }
}

// A restart may rely on the store's files alone, since a copy needn't keep an empty folder.
fn restart() -> Store {
  for entry in io.list("db") {
    if entry.stat.kind is :folder { _ = io.remove_folder_if_empty("db/{entry.name}") }
  }

  store.open("db")
}

// Lets some seconds pass, and then has either writer commit the spans, perhaps after a restart.
fn Trial.send(edit self, edit rng: random.Rng, pause: Int, arrivals: [Arrival]) {
  period = @model.rules.period
  ends_period = (@model.now + pause) / period > @model.now / period
  @model.wait(pause)
  for arrival in arrivals { @model.receive(arrival.trace_id, arrival.span) }
  if ends_period { @model.seal() }

  edit writer = @writers[rng.below(2)]
  if rng.below(3) == 0 { writer = restart() }
  _ = writer.commit(arrivals, Moment.from_seconds(@model.now))
  @model.expect_same_state(writer.engine)
}

// Expects that a new reader finds just the model's kept traces: all of them, or those with an id.
fn Trial.look_up(self, trace_id: Str?) {
  expected = @model.traces
    .filter(trace => trace.is_kept and (trace_id is none or trace_id == trace.id))
    .map(
      trace => describe(
        trace.id,
        trace.kind,
        trace.decided,
        trace.spans.sorted_by(span => copy span.id),
      )
    )

  var found = List<Text>()
  findings = lookup.search(store.open("db"), Query { trace_id }, trace => {
    spans = trace.tree.nodes.map(node => node.span).sorted_by(span => copy span.id)
    found.push(describe(trace.id, trace.decision.kind, trace.decision.at.seconds(), spans))
  })

  expect found.sorted() == expected.sorted() and findings.problems == []
}

test "lookups find what the model keeps, through sealing, restarts and a second writer" (
  rules: Rules,
  seed: u64,
) {
  var rng = random.new(seed), trial = Trial(rules)
  for _ in 0..30 {
    pause = random_pause(edit rng)
    arrivals = List.filled_by(rng.below(4), _ => random_arrival(edit rng))
    trial.send(edit rng, pause, arrivals)
    trial.look_up(arrivals.first()?.trace_id)
  }

  expect lookup.find_damage(store.open("db")) == []
}

fn Trial.prune(edit self, before: Int) {
  count = @model.prune(before)
  expect store.prune("db", Moment.from_seconds(before)) == store.Pruned { count }

  opened = store.open("db")
  @model.expect_same_state(opened.engine)
  expect opened.sealed_count() == @model.sealed.size
  expect Fs.files.count((name, _) => name.ends_with(".traces")) == @model.sealed.size
}

test "prunes at any times leave the model's traces, and just the files that hold them" (
  rules: Rules,
  seed: u64,
) {
  var rng = random.new(seed), trial = Trial(rules)
  for _ in 0..40 {
    pause = random_pause(edit rng)
    arrivals = List.filled_by(rng.below(4), _ => random_arrival(edit rng))
    trial.send(edit rng, pause, arrivals)
    if rng.below(4) == 0 { trial.prune(trial.model.now + 10 - rng.below(40)) }
    trial.look_up(none)
  }
}

// Returns a booking's spans. A few bookings are slow, make an unusual call, fail or lack a root.
fn random_booking(edit rng: random.Rng, trace_id: Str) -> List<Arrival> {
  duration = if rng.below(50) == 0 { 64 * (8 + rng.below(8)) } else { 8 + rng.below(4) }
  var spans: List<Span> = [timed("book", none, 0, duration)]
  if rng.below(20) == 0 { spans.push(timed("extra{rng.below(6)}", "book", 0, 1)) }
  if rng.below(100) == 0 { spans[0].error = "no" }
  if rng.below(100) == 0 { spans[0].parent_id = "gone" }
  spans.map(span => Arrival { trace_id, span })
}

test "slow, rare and ordinary traces compete for space as they do in the model" (
  rules: Rules,
  seed: u64,
) {
  var rng = random.new(seed), trial = Trial(rules), delayed = List<Arrival>()
  for round in 0..6 {
    var arrivals = replace(edit delayed, [])
    for number in 0..50 {
      for arrival in random_booking(edit rng, "{round}.{number}") {
        if rng.below(10) == 0 { delayed.push(arrival) } else { arrivals.push(arrival) }
      }
    }

    pause = rng.below(12)
    trial.send(edit rng, pause, arrivals)
  }

  trial.send(edit rng, max(rules.quiet, rules.root_wait) + rules.period, delayed)
  trial.look_up(none)
}

fn either(edit rng: random.Rng) -> Text {
  if rng.below(2) == 0 { "a" } else { "ab" }
}

// A span's parent has a lower number, so it may be missing, but there are no cycles.
fn varied_arrival(edit rng: random.Rng) -> Arrival {
  number = rng.below(5)
  start = rng.below(6)
  var span = timed("{number}", none, start, start + rng.below(8))
  if number > 0 and rng.below(4) > 0 { span.parent_id = "{rng.below(number)}" }
  span.service = either(edit rng)
  span.name = either(edit rng)
  if rng.below(3) == 0 { span.error = either(edit rng) }
  for _ in 0..rng.below(4) { span.attributes.put(either(edit rng), either(edit rng)) }
  Arrival { trace_id: "t{rng.below(4)}", span }
}

fn random_conditions(edit rng: random.Rng) -> Conditions {
  var wanted = Conditions {}
  for _ in 0..rng.below(4) {
    match rng.below(8) {
      0 => wanted.kind = if rng.below(2) == 0 { Kind.failed } else { Kind.ordinary }
      1 => {
        since = Moment.epoch() + rng.below(5) * 1us
        wanted = Conditions { ..wanted, since, until: since + (1 + rng.below(4)) * 1us }
      }
      2 => wanted.request_min = rng.below(8) * 1us
      3 => wanted.service = either(edit rng)
      4 => wanted.name = either(edit rng)
      5 => wanted.error = ["", "a", "b"][rng.below(3)]
      6 => wanted.attributes.push(Attribute { key: either(edit rng), value: either(edit rng) })
      else => wanted.span_min = rng.below(8) * 1us
    }
  }

  wanted
}

// The longest root, or else the longest span whose parent is missing.
fn Trace.first_shown(self) -> Span {
  tops = @spans.filter(span => not @spans.any(other => other.id == span.parent_id))
  tops.min_by(span => (span.parent_id is not none, -span.duration, span.start, copy span.id))
    else panic("there are no cycles")
}

fn Trace.meets(self, wanted: Conditions) -> Bool {
  var spans = @spans.filter(span => span.duration * 1us >= (wanted.span_min else 0s))
  if wanted.service is some(service) { spans.retain(span => span.service == service) }
  if wanted.name is some(name) { spans.retain(span => span.name == name) }
  if wanted.error is some(text) {
    spans.retain(span => span.error is some(error) and error.contains(text))
  }

  for attribute in wanted.attributes {
    spans.retain(span => span.attributes.any((key, value) => Attribute { key, value } == attribute))
  }

  request = @first_shown()
  start = Moment.epoch() + request.start * 1us
  not spans.is_empty()
    and (wanted.kind else @kind) == @kind
    and (wanted.since else start) <= start < (wanted.until else (start + 1us))
    and request.duration * 1us >= (wanted.request_min else 0s)
}

// Returns the call that the request was waiting for in each of its microseconds.
fn Trace.waits(self) -> List<Text> {
  request = @first_shown()
  List.filled_by(request.duration, elapsed => {
    moment = request.start + elapsed
    running = @spans.filter(span => span.start <= moment < span.start + span.duration)
    var waited = copy request
    loop {
      children = running.filter(span => span.parent_id == waited.id)
      waited =
        children.min_by(span => (-span.start - span.duration, span.start, copy span.id)) else break
    }

    "{waited.service} {waited.name}"
  })
}

// Expects that a new reader finds just the model's matches, and gets the same sums from them.
fn Trial.search(self, wanted: Conditions, late_room: Size) {
  var found = List<Text>(), totals = DelayTotals()
  findings = lookup.search(store.open("db"), Query { conditions: wanted }, trace => {
    found.push("{trace.id} at {trace.decision.at.seconds()}: {trace.tree.nodes.size}")
    totals.add(trace.tree)
  }, late_room)

  matches = @model.traces.filter(trace => trace.is_kept and trace.meets(wanted))
  expect found.sorted()
    == matches.map(trace => "{trace.id} at {trace.decided else -1}: {trace.spans.size}").sorted()
  expect findings == lookup.Findings { count: matches.size }

  waits = matches.map(trace => trace.waits())
  all = waits.flat_map(calls => copy calls)
  rows = Set.of(all).map(call => {
    (-i128(all.count(other => other == call)), copy call, waits.count(calls => calls.has(call)))
  })

  expect totals.traces == matches.size and totals.micros == all.size
  expect rows.sorted() == totals.rows().map(((call, delay)) => {
    (-delay.micros, "{call.service} {call.name}", Int(delay.traces))
  })
}

test "conditions pick the model's matches, whose delays add up as the model's do" (
  rules: Rules,
  seed: u64,
) {
  var rng = random.new(seed), trial = Trial(rules)
  for _ in 0..30 {
    pause = random_pause(edit rng)
    arrivals = List.filled_by(rng.below(5), _ => varied_arrival(edit rng))
    trial.send(edit rng, pause, arrivals)
    wanted = random_conditions(edit rng)
    trial.search(wanted, late_room: [0, 50, 10_000][rng.below(3)])
  }
}
