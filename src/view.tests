import ./samples { timed }
import ./span { Span }
import ./traces { Decision }

fn drawn(take spans: List<Span>) -> Text {
  decision = Decision { serial: 0, kind: :failed, at: Moment.epoch() }
  trace_text(Trace { id: "t", decision, tree: tree.assemble(spans) })
}

test "a trace is drawn as its tree and its critical path" {
  spans = [
    Span { ..timed("book", none, 1000, 11_000), attributes: Map.of_pairs([("flight", "BA117")]) },
    timed("seat", "book", 2000, 4000),
    timed("pay", "book", 2000, 10_000),
    Span { ..timed("bank", "pay", 2500, 9750), error: "declined" },
    timed("audit", "gone", 950, 1000),
  ]
  expect drawn(spans) == """
    trace t: 5 spans, kept as failed at 1970-01-01T00:00:00.000Z

      start ms    took ms    call (* is on the critical path)
         0.000     10.000  * web: book  flight=BA117
         1.000      8.000  *   web: pay
         1.500      7.250  *     web: bank  ERROR: declined
         1.000      2.000      web: seat
        -0.050      0.050    web: audit  (detached from gone)

      delay ms      share    critical path
         2.000      20.0%    web: book
         0.750       7.5%      web: pay
         7.250      72.5%        web: bank

    """
}

test "a span's text can't control the terminal" {
  odd = "a{Char(27)}[2J\nb"
  text =
    drawn([Span { ..timed(odd, odd, 0, 0), error: odd, attributes: Map.of_pairs([(odd, odd)]) }])
  expect not text.has(27) and text.lines().size == 7
}

test "a long chain of calls stops being indented" {
  text = drawn(List.filled_by(500, depth => timed("{depth}", "{depth - 1}", 0, 9)))
  expect text.contains("(499) web: 499") and text.lines().all(line => line.size < 100)
}

fn summed(span: Span, times: Int) -> List<Text> {
  var totals = DelayTotals()
  for _ in 0..times { totals.add(tree.assemble([span])) }
  delays_text(totals).lines().map(line => "{line}")
}

test "delays are printed exactly, far beyond 64 bits" {
  expect summed(timed("book", none, 0, 253_402_300_799_999_999), 100_001) == [
    "100,001 traces, 25340483482300799899.999 ms in all",
    "",
    "  delay ms      share     traces  call",
    "25340483482300799899.999     100.0%    100,001  web: book",
  ]
}

test "requests that took no time have a total, and no rows" {
  expect summed(timed("book", none, 5, 5), 1)
    == ["1 trace, 0.000 ms in all", "", "  delay ms      share     traces  call"]
}

test "a call's name in the delays can't control the terminal" {
  lines = summed(timed("a{Char(27)}[2J\nb", none, 0, 1), 1)
  expect lines.size == 4 and not lines[3].has(27)
}
