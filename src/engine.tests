import ./samples { failing, fine, rootless }

// Each trace of one span costs between 120 and 150 bytes.
fn with_room_for(count: Size) -> Engine {
  Engine(Settings { quiet: 10s, grace: 100s, period: 60s, budget: 150 * count })
}

fn Engine.at(edit self, seconds: Int, take arrivals: List<Arrival> = []) {
  _ = @run(Batch { at: Moment.from_seconds(seconds), arrivals })
}

// Lists the unsealed parts, each with the ids of its spans.
fn Engine.kept(self) -> Text {
  @unsealed
    .map((_, part) => {
      "{part.trace_id}:{traces.unpack(part.packed).map(span => span.id).join("")}"
    })
    .join(" ")
}

fn Engine.kept_as(self, kind: Kind) -> Text {
  @unsealed.values().filter(part => part.decision.kind == kind).map(part => part.trace_id).join(" ")
}

fn crowd(size: Size) -> List<Arrival> { List.filled_by(size, number => fine("{number}")) }

test "a failed trace is kept as soon as it goes quiet" {
  var engine = with_room_for(2)
  engine.at(0, [failing("t", "b")])
  engine.at(9, [fine("t")])
  engine.at(18)
  expect engine.kept() == ""
  engine.at(19)
  expect engine.kept() == "t:ba" and engine.waiting.is_empty()
}

test "failed traces are decided in the order that they went quiet, whichever failed first" {
  var engine = with_room_for(4)
  engine.at(0, [failing("a"), fine("c")])
  engine.at(1, [failing("d"), failing("c", "b")])
  engine.at(2, [fine("a", "b")])
  engine.at(each(12, 60))
  expect engine.kept() == "c:ab d:a a:ab"
}

test "a span that's sent again isn't stored again, and doesn't keep its trace awake" {
  var engine = with_room_for(2)
  engine.at(0, [failing("t")])
  engine.at(9, [failing("t")])
  engine.at(10)
  expect engine.kept() == "t:a" and engine.totals.get(:duplicate) == 1
}

test "an ordinary trace is kept when its period ends" {
  var engine = with_room_for(2)
  engine.at(50, [fine("t")])
  engine.at(51, [fine("u")])
  engine.at(59)
  expect engine.kept() == ""
  engine.at(60)
  expect engine.kept() == "t:a"
}

test "an early ordinary trace doesn't take the space of a later failure" {
  var engine = with_room_for(1)
  engine.at(0, [fine("o")])
  engine.at(50, [failing("f")])
  engine.at(each(60, 1_000_000_000))
  expect engine.kept() == "f:a" and engine.totals.get(:dropped(:ordinary)) == 1
}

test "a quiet trace that's still waiting can turn out to have failed" {
  var engine = with_room_for(2)
  engine.at(0, [fine("t")])
  engine.at(30, [failing("t", "b")])
  engine.at(40)
  expect engine.kept() == "t:ab"
}

test "a trace with neither a root nor an error waits for the longer time after its last new span" {
  (quiet, root_wait) = each((10s, 120s), (120s, 10s))
  var engine = Engine(Settings { quiet, root_wait, grace: 100s, period: 1s, budget: 1000 })
  engine.at(0, [rootless(fine("t"))])
  engine.at(100, [rootless(fine("t", "b"))])
  engine.at(110, [fine("t"), failing("t", "b")])  // These are repeats, so they don't count.
  engine.at(219)
  expect engine.kept() == ""
  engine.at(220)
  expect engine.kept() == "t:ab" and engine.kept_as(:ordinary) == "t"
}

test "a root or an error cuts the wait to the quiet time, for later spans too" {
  var engine = with_room_for(2)
  engine.at(0, [rootless(fine("t"))])
  engine.at(45, [each(fine("t", "b"), rootless(failing("t", "b")))])
  engine.at(50, [rootless(fine("t", "c"))])
  engine.at(59)
  expect engine.kept() == ""
  engine.at(60)
  expect engine.kept() == "t:abc"
}

test "a request that hangs and then succeeds is rated slow" {
  var engine = with_room_for(2)
  engine.at(45, crowd(200) + [rootless(fine("t", "b"))])
  engine.at(105, [fine("t", micros: 60_000_000)])
  engine.at(120)
  expect engine.kept_as(:slow) == "t"
}

test "after a long stop, each trace draws on the period in which it went quiet" {
  var engine = with_room_for(1)
  engine.at(45, [failing("z")])
  engine.at(46, [failing("y")])
  engine.at(51, [failing("x")])
  engine.at(1_000_000_000)
  expect engine.kept() == "z:a x:a" and engine.period_end == Moment.from_seconds(1_000_000_020)
}

test "space goes to failed, slow, rare and then ordinary traces" {
  room = each(1..=3)
  var engine = with_room_for(room)
  engine.at(0, crowd(200) + [fine("r", "b"), fine("s", micros: 900), failing("f")])
  engine.at(60)
  expect engine.kept() == ["f:a", "s:a", "r:b"][..room].join(" ")
}

// Each order of the ids is tried, so that their hashes can't be what puts them in order.
const orders: List<Text> = ["x y z", "x z y", "y x z", "y z x", "z x y", "z y x"]

test "slow traces get space longest first" {
  room = each(1..=3)
  ids = each(orders).words().list()
  var engine = with_room_for(room)
  engine.at(0, crowd(200) + [fine(ids[1], micros: 800), fine(ids[2], micros: 700)])
  engine.at(1, [fine(ids[0], micros: 900)])
  engine.at(60)
  expect engine.kept_as(:slow) == ids[..room].join(" ")
}

test "rare traces get space rarest first" {
  ids = each(orders).words().list()
  var engine = with_room_for(1)
  engine.at(0, crowd(300) + [fine(ids[1], "twice"), fine(ids[0], "once"), fine(ids[2], "twice")])
  engine.at(60)
  expect engine.kept_as(:rare) == ids[0] and engine.totals.get(:dropped(:rare)) == 2
}

fn too_large(id: Str) -> List<Arrival> { List.filled_by(20, number => fine(id, "{number}")) }

test "a trace is too large only if it costs more than the whole budget when a period ends" {
  exact = part_cost("t", bytes.encode(fine("t").span).size)
  budget = each(exact - 1, exact)
  var engine = Engine(Settings { quiet: 10s, grace: 100s, period: 60s, budget })
  engine.at(55, [fine("t")])
  engine.at(59)
  expect not engine.spans_of("t").is_too_large()
  engine.at(60)
  expect engine.spans_of("t").is_too_large() == (budget < exact)
  engine.at(120)
  expect engine.kept() == if budget < exact { "" } else { "t:a" }
}

test "a trace that's too large is woken even by a repeat, and its tail is never kept" {
  var engine = with_room_for(2)
  engine.at(55, too_large("t"))
  for seconds in 60..=175 by 5 { engine.at(seconds, [fine("t", "0")]) }
  engine.at(239)
  expect engine.waiting.has("t") and engine.totals.get(:collected) == 44
  engine.at(240, [failing("t", "late")])
  engine.at(1000)
  expect engine.kept() == "" and engine.totals.get(:dropped(:ordinary)) == 1
  expect engine.totals.get(:late_dropped) == 1
}

test "a trace that's too large is dropped as failed, whenever its error came" {
  is_early = each(false, true)
  var engine = with_room_for(2)
  engine.at(55, too_large("t") + [if is_early { failing("t") } else { fine("t") }])
  engine.at(60, [if is_early { fine("t") } else { failing("t") }])
  engine.at(69)
  expect engine.waiting.has("t")
  engine.at(70)
  expect engine.totals.get(:dropped(:failed)) == 1 and engine.budget.spent_on_failed == 0
}

test "a trace that's too large has no part in what's slow or rare" {
  var engine = with_room_for(2), without = with_room_for(2)
  engine.at(55, crowd(200) + too_large("t") + [fine("t", micros: 900)])
  without.at(55, crowd(200))
  engine.at(1000)
  without.at(1000)
  expect bytes.encode(engine.baseline) == bytes.encode(without.baseline)
  expect engine.totals.get(:dropped(:ordinary)) == 199
}

test "a trace that's over the budget, but is decided as its period ends, is rated as usual" {
  var engine = with_room_for(2)
  engine.at(50, crowd(200) + too_large("t") + [fine("t", micros: 900)])
  engine.at(60)
  expect engine.totals.get(:dropped(:slow)) == 1
}

test "a late span joins its kept trace, even if the budget is full" {
  var engine = with_room_for(1)
  engine.at(0, [failing("t")])
  engine.at(20, [fine("t", "b"), fine("t", "a"), fine("t", "b"), fine("t", "c")])
  expect engine.kept() == "t:abc" and engine.budget.spent_on_failed + engine.budget.owed > 150
}

test "a decision holds until the grace period ends, and then the id starts again" {
  var engine = with_room_for(1)
  engine.at(0, [fine("d")])
  engine.at(50, [failing("k")])
  engine.at(60)
  expect engine.take_unsealed().size == 1

  engine.at(160, [fine("k", "b"), failing("d", "b")])
  expect engine.kept() == "k:b" and engine.waiting.is_empty()
  engine.at(161, [fine("k", "c"), failing("d", "c")])
  expect engine.kept() == "k:b" and engine.waiting.keys() == ["k", "d"]
}

test "old decisions are forgotten" {
  var engine = with_room_for(1)
  engine.at(0, [failing("t"), failing("u")])
  engine.at(10)
  expect engine.decided.size == 2
  engine.at(120)
  expect engine.decided.is_empty()
}

test "setting the clock back neither shortens nor lengthens a wait" {
  far = 60_000_000_000
  var engine = with_room_for(3)
  engine.at(far, [failing("k")])
  engine.at(far + 10, [failing("w")])
  engine.at(0)
  engine.at(9)
  expect engine.kept() == "k:a"
  engine.at(10)
  expect engine.kept() == "k:a w:a" and engine.period_end == Moment.from_seconds(50)
  engine.at(100)
  expect engine.is_in_grace("k")
  engine.at(101)
  expect not engine.is_in_grace("k")
}

test "a pruned trace's id starts a new trace only after its grace, as any other's does" {
  var engine = with_room_for(2)
  engine.at(0, [failing("old"), fine("dropped")])
  engine.at(10, [failing("new")])
  engine.at(60, [fine("waiting")])
  _ = engine.prune(Moment.from_seconds(60))
  expect engine.kept() == "new:a"

  engine.at(61, [fine("old"), fine("new", "b"), fine("dropped", "b")])
  expect engine.kept() == "new:ab" and engine.waiting.keys() == ["waiting"]
  engine.at(111, [fine("old")])
  expect engine.waiting.keys() == ["waiting", "old"]
  _ = engine.prune(Moment.from_seconds(9999))
  expect engine.kept() == "" and engine.waiting.size == 2
  expect engine.decided.keys().sorted() == ["dropped", "new"]
}
