// Compares the engine with a plain model, which lives through every second and never restarts.
import bytes
import random
import xxh
import ./engine { Batch, Engine, Settings }
import ./samples { timed }
import ./span { Arrival, Span }
import ./traces

type Seconds = Int where 1 <= it <= 12
type Room = Int where 0 <= it <= 8
data Rules { quiet: Seconds, grace: Seconds, period: Seconds, room: Room }

fn Rules.budget(self) -> Size { @room * 70 }

data Trace { id: Text, spans: List<Span>, heard: Int, decided: Int? = none, is_kept: Bool = false }
data Model { rules: Rules, now: Int = 0, spent: Int = 0, owed: Int = 0, traces: List<Trace> = [] }

fn cost(trace: Trace) -> Int {
  96 + trace.id.size + trace.spans.sum(span => bytes.encode(span).size)
}

// Decides the traces that `is_due` picks, in the order of `key`.
fn Model.decide<K: Ordered>(edit self, is_due: fn(Trace) -> Bool, key: fn(Trace) -> K) {
  var due = List<Size>()
  for at, trace in @traces {
    if trace.decided is none and is_due(trace) { due.push(at) }
  }

  due.sort_by(at => key(@traces[at]))
  for at in due {
    edit trace = @traces[at]
    trace.decided = @now
    trace.is_kept = @spent + cost(trace) <= @rules.budget()
    if trace.is_kept { @spent += cost(trace) }
  }
}

fn Model.wait(edit self, seconds: Int) {
  rules = @rules
  @now += seconds
  for second in @now - seconds + 1..=@now {
    @decide(
      trace => trace.heard + rules.quiet <= second and trace.spans.any(span => span.error == "no"),
      trace => copy trace.id,
    )
    if second % rules.period != 0 { continue }

    repaid = min(@owed, rules.budget() - @spent)
    @owed -= repaid
    @spent += repaid
    @decide(trace => trace.heard + rules.quiet <= second, trace => xxh.xxh64(trace.id))
    @spent = 0
  }
}

fn Model.receive(edit self, id: Str, span: Span) {
  for edit trace in @traces {
    if trace.id != id or (trace.decided is some(at) and @now > at + @rules.grace) { continue }
    if trace.spans.any(other => other.id == span.id) { return }
    trace.spans.push(span)
    trace.heard = @now
    if trace.is_kept { @owed += bytes.encode(span).size }
    return
  }

  @traces.push(Trace { id, spans: [span], heard: @now })
}

fn describe(id: Str, decided: Int?, spans: [Span]) -> Text {
  "{id} at {decided else -1}: {spans.map(span => span.id)}"
}

test "the engine keeps what the model keeps, however often it restarts" (rules: Rules, seed: u64) {
  var rng = random.new(seed), model = Model { rules }
  var real = Engine(Settings {
    quiet: rules.quiet * 1s,
    grace: rules.grace * 1s,
    period: rules.period * 1s,
    budget: rules.budget(),
  })

  for _ in 0..60 {
    model.wait(if rng.below(10) == 0 { rng.below(40) } else { rng.below(3) })
    trace_id = "t{rng.below(6)}"
    var span = timed("{rng.below(5)}", none, 0, 10)
    if rng.below(4) == 0 { span.error = "no" }
    model.receive(trace_id, span)
    _ = real.run(Batch {
      at: Moment.from_seconds(model.now),
      arrivals: [Arrival { trace_id, span }],
    })

    if rng.below(3) == 0 {
      real = bytes.try_decode<Engine>(bytes.encode(real)) else panic("an engine reads back")
    }

    expected = model.traces
      .filter(trace => trace.is_kept)
      .map(trace => { describe(trace.id, trace.decided, trace.spans) })
    kept = real.unsealed.map((_, part) => {
      describe(part.trace_id, part.decision.at.seconds(), traces.unpack(part.packed))
    })

    expect kept.sorted() == expected.sorted()
    expect real.waiting.size == model.traces.count(trace => trace.decided is none)
    expect real.budget.owed == model.owed
  }
}
