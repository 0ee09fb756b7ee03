import ./samples { Small, timed }

fn requests(count: Size, duration: Micros, operation: u64 = 1, path: u64 = 1) -> List<Profile?> {
  List<Profile?>.filled(count, Profile { operation, path, duration })
}

// Rates a period's traces, and returns the kind of the last.
fn Baseline.last_kind(edit self, profiles: [Profile?]) -> Kind {
  @rate(profiles)[profiles.size - 1].kind
}

fn kind_in_first_period(profiles: [Profile?]) -> Kind {
  var baseline = Baseline()
  baseline.last_kind(profiles)
}

test "a request is slow if it takes half as long again as nineteen in twenty" {
  expect kind_in_first_period(requests(19, 1024) + requests(1, 1537)) == :slow
  expect kind_in_first_period(requests(19, 1024) + requests(1, 1536)) == :ordinary
  expect kind_in_first_period(requests(18, 1024) + requests(1, 9000)) == :ordinary
  expect kind_in_first_period(requests(37, 1024) + requests(2, 9000)) == :ordinary
}

test "a request is compared only with its own operation" {
  expect kind_in_first_period(requests(500, 10) + requests(20, 9000, operation: 2)) == :ordinary
}

test "a general slowdown is slow at first, and then becomes usual" {
  var baseline = Baseline()
  expect baseline.last_kind(requests(50, 1000)) == :ordinary
  expect baseline.last_kind(requests(50, 5000)) == :slow
  expect baseline.last_kind(requests(50, 5000)) == :ordinary
}

test "a path is rare if one trace in a hundred takes it" {
  expect kind_in_first_period(requests(99, 10) + requests(1, 10, path: 2)) == :rare
  expect kind_in_first_period(requests(98, 10) + requests(1, 10, path: 2)) == :ordinary
  expect kind_in_first_period(requests(99, 10) + requests(1, 90, path: 2)) == :slow
}

test "the slower or rarer of two traces has the higher priority" {
  var baseline = Baseline()
  odd = requests(1, 900) + requests(1, 500) + requests(1, 10, path: 2) + requests(2, 10, path: 3)
  ratings = baseline.rate(odd + requests(300, 10))
  expect ratings[..4].map(rating => rating.kind) == [:slow, :slow, :rare, :rare]
  expect ratings[0].priority > ratings[1].priority and ratings[2].priority > ratings[3].priority
}

test "a trace without its root is ordinary" {
  fragment = profile(tree.assemble([timed("sql", "gone", 0, 9000)]))
  expect kind_in_first_period(requests(200, 10) + [fragment]) == :ordinary
}

test "old traffic fades, so names that never repeat don't pile up" {
  var baseline = Baseline()
  _ = baseline.rate(requests(1, 10, operation: 2, path: 2) + requests(remembered_traces, 10))
  expect baseline.paths.keys() == [1] and baseline.durations.keys() == [1]
  expect baseline.trace_count() == remembered_traces / 2
}

test "a slow request stands out after fading, though the usual ones were spread thinly" {
  var baseline = Baseline(), usual = requests(remembered_traces, 10)
  for duration in 0..16 { usual += requests(3, duration, operation: 2) }
  _ = baseline.rate(usual)
  expect baseline.last_kind(requests(1, 9000, operation: 2)) == :slow
}

test "a path stays rare after fading, though most other paths were taken only once" {
  var baseline = Baseline(), others = requests(4000, 10)
  for path in 3..16_003 { others += requests(1, 10, path: u64(path)) }
  expect baseline.last_kind(others + requests(60, 10, path: 2)) == :rare
  expect baseline.last_kind(requests(1, 10, path: 2)) == :rare
}

fn Baseline.count_as_long(self, duration: Int) -> Int {
  counts = @durations.get(1) else return 0
  counts.map((other, count) => if Int(other) >= duration { count } else { 0 }).sum()
}

fn is_half(part: Int, whole: Int) -> Bool { (2 * part - whole).abs() <= 1 }

data Request { duration: Small, path: Small }

test "fading leaves half of every number that a rating depends on" (seen: List<Request>) {
  var baseline = Baseline()
  _ = baseline.rate(seen.flat_map(one => requests(1, one.duration, path: u64(one.path))))
  baseline.fade()

  expect is_half(baseline.trace_count(), seen.size)
  for one in seen {
    as_long = seen.count(other => other.duration >= one.duration)
    alike = seen.count(other => other.path == one.path)
    expect is_half(baseline.count_as_long(one.duration), as_long)
    expect is_half(baseline.paths.get(u64(one.path)) else 0, alike)
  }
}

fn path_of(calls: [Span]) -> u64? {
  profile(tree.assemble([timed("book", none, 0, 9)] + calls))?.path
}

test "a path is who called whom, however often and in whatever order" {
  seat = timed("seat", "book", 1, 2)
  pay = timed("pay", "book", 3, 4)
  expect path_of([seat, pay]) == path_of([Span { ..seat, start: 7 }, pay, Span { ..pay, id: "2" }])
  expect path_of([seat, pay]) != path_of([seat])
  expect path_of([seat, pay]) != path_of([seat, Span { ..pay, parent_id: "seat" }])
  expect path_of([seat, pay]) != path_of([seat, Span { ..pay, service: "vouchers" }])
}
