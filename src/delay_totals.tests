import ./samples { timed }
import ./span { Micros, Span }

fn rows_of(traces: [List<Span>]) -> List<Text> {
  var totals = DelayTotals()
  for spans in traces { totals.add(tree.assemble(spans)) }
  totals.rows().map(((call, delay)) => "{call.service}/{call.name} {delay.micros} {delay.traces}")
}

fn lone(service: Str, name: Str, micros: Micros) -> List<Span> {
  [Span { ..timed(name, none, 0, micros), service }]
}

test "a call counts each trace that it delayed once, and none that it delayed by nothing" {
  retried: List<Span> = [
    timed("book", none, 0, 10),
    timed("hold", "book", 0, 4),
    Span { ..timed("retry", "book", 4, 10), name: "hold" },
    timed("overtaken", "book", 5, 6),
  ]
  expect rows_of([retried]) == ["web/hold 10 1"]
  expect rows_of([retried, lone("web", "book", 3), lone("web", "hold", 0), retried])
    == ["web/hold 20 2", "web/book 3 1"]
}

test "ties go by service and then name, in byte order, and calls that print alike stay apart" {
  calls = [("é", "a"), ("a: b", "c"), ("a-", "a"), ("a", "b: c"), ("a", "Z"), ("B", "z")]
  expect rows_of(calls.map(((service, name)) => lone(service, name, 1)))
    == ["B/z 1 1", "a/Z 1 1", "a/b: c 1 1", "a-/a 1 1", "a: b/c 1 1", "é/a 1 1"]
}
