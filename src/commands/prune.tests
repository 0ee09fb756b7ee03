// What prune removes, and what becomes of a pruned trace's late spans.
import server/scenarios { run_command, start_command, wait }
import ../main {
  found, given_twice, keep_three_traces, listed, nine, not_shown, now, output_of, pruning, roomy,
  seal_late_spans, sealed_files, send, span_line, status_but_files, summary, tight, with_store,
}

test "prune removes what was kept before a time, and not what waits or is kept then"
    with scenarios {
  first = [
    span_line("b1", "r", none, "web POST /bookings", nine + 1s, 1200ms),
    span_line("b1", "a", "r", "bank authorize", nine + 1125ms, 1s, error: "timed out"),
    span_line("s1", "r", none, "web GET /flights", nine + 2s, 300ms),
  ]
  second = span_line("s2", "r", none, "web GET /flights", nine + 59s, 400ms)
  third = span_line("b1", "r", none, "web POST /bookings", nine + 598s, 700ms)

  with_store(roomy, () => {
    expect output_of("ingest --now 2024-05-01T09:00:10Z", first.join("")) == summary(3)
    expect output_of("ingest --now 2024-05-01T09:01:00Z", second)
      == summary(1, kept_failed: 1, kept_ordinary: 1)
    expect output_of("ingest --now 2024-05-01T09:10:00Z", third) == summary(1, kept_ordinary: 1)
    expect output_of("prune --before 2024-05-01T09:10:00Z") == "pruned 2 traces\n"
    expect run_command("db show s1") == not_shown("s1 isn't in the store")
    expect output_of("decide --now 2024-05-01T09:11:00Z") == summary(0, kept_ordinary: 1)
    expect output_of("list") == """
      2024-05-01T09:11:00.000Z  ordinary  b1    700.000 ms    1 span   web: POST /bookings
      2024-05-01T09:10:00.000Z  ordinary  s2    400.000 ms    1 span   web: GET /flights

      """
  })
}

test "each trace is pruned once, sealed or not, and nothing else changes" with scenarios {
  with_store(tight, () => {
    keep_three_traces()
    send(131, [span_line("d", "book", error: "declined")])
    (state, shown) = (status_but_files(), output_of("show b"))
    expect output_of(pruning(120)) == "pruned 1 trace\n" and output_of("show b") == shown
    expect found("") == "c b" and output_of("delays").starts_with("2 traces")
    expect output_of(pruning(120)) == "pruned 0 traces\n"
    expect output_of(pruning(9999)) == "pruned 2 traces\n"
    expect output_of(pruning(0)) == "pruned 0 traces\n" and listed() == ""
    expect status_but_files() == state and output_of("check") == "no damage found\n"
  })
}

test "a time in the future spares what's kept later, even with a pruned id" with scenarios {
  with_store(roomy, () => {
    keep_three_traces()
    expect output_of(pruning(9999)) == "pruned 3 traces\n"
    expect output_of("ingest {now(361)}", span_line("a", "book")) == summary(1)
    send(420, [])
    expect output_of(pruning(420)) == "pruned 0 traces\n" and listed() == "a"
    expect output_of("show a").starts_with("trace a: 1 span, kept as ordinary")
  })
}

test "a sealed file is deleted once it holds no span of a trace that stays" with scenarios {
  with_store(roomy, () => {
    seal_late_spans()
    shown = output_of("show b")
    expect output_of(pruning(61)) == "pruned 1 trace\n" and sealed_files() == [1, 3, 4]
    expect output_of("show b") == shown and output_of("check") == "no damage found\n"
    expect output_of(pruning(121)) == "pruned 1 trace\n" and sealed_files() == [4]
    expect output_of(pruning(301)) == "pruned 1 trace\n" and sealed_files() == []

    send(301, [span_line("d", "book")])
    send(360, [])
    expect sealed_files() == [5] and listed() == "d"
  })
}

test "a late span of a pruned trace isn't kept as a trace of its own" with scenarios {
  with_store(roomy, () => {
    send(0, [span_line("t", "a", error: "gave up"), span_line("t", "b", "a")])
    send(10, [])
    expect output_of(pruning(11)) == "pruned 1 trace\n"
    send(20, [span_line("t", "c", "a", error: "timed out")])
    send(30, [])
    expect run_command("db show t") == not_shown("t isn't in the store")
  })
}

test "to the last instant of its grace, a pruned trace's spans are dropped at no cost"
    with scenarios {
  with_store(roomy, () => {
    root = span_line("t", "a", error: "gave up")
    send(0, [root])
    send(10, [])
    if each(false, true) { send(60, []) }
    expect output_of(pruning(11)) == "pruned 1 trace\n"
    expect output_of(pruning(11)) == "pruned 0 traces\n"
    send(310, [root, span_line("t", "c", "a"), span_line("t", "c", "a")])
    state = status_but_files()
    expect state[2] == "budget   10.0 MB, 0 B spent on failed traces, 0 B owed"
    expect state[3] == "waiting  0 traces, 0 failed"
    expect state[4..].join("\n") == summary(1, late_dropped: 3, kept_failed: 1).trim()
    expect output_of("ingest --now 1970-01-01T00:05:10.000001Z", root) == summary(1)
  })
}

test "a pruned booking stays gone, and one with half an emoji is kept as failed" with scenarios {
  book = "web POST /bookings"
  root = span_line("b1", "r", none, book, nine - 2s, 1200ms, error: "gave up")
  price = span_line("b1", "b", "r", "fares price", nine - 1990ms, 140ms)
  late = span_line("b1", "c", "r", "bank authorize", nine - 1800ms, 900ms, error: "timed out")
  note = `{"note":"\ude00 thanks \ud83d\ude00"}`
  second = [
    span_line("b2", "r", none, book, nine + 8s, 1s, attributes: note),
    span_line("b2", "b", "r", "bank authorize", nine + 8100ms, 750ms, error: `declined \ud83d`),
    span_line("s1", "r", none, "web GET /flights", nine + 9s, 300ms),
  ]

  with_store(roomy, () => {
    expect output_of("ingest --now 2024-05-01T09:00:00Z", root + price) == summary(2)
    expect output_of("ingest --now 2024-05-01T09:00:10Z", second.join(""))
      == summary(3, kept_failed: 1)
    expect run_command("db prune --before 2024-05-01T09:00:00Z --before 2024-05-01T09:00:11Z")
      == given_twice("--before")
    expect output_of("prune --before 2024-05-01T09:00:11Z") == "pruned 1 trace\n"
    expect output_of("ingest --now 2024-05-01T09:05:10Z", late + root)
      == summary(0, late_dropped: 2, kept_failed: 1, kept_ordinary: 1)

    expect output_of("show b2") == """
      trace b2: 2 spans, kept as failed at 2024-05-01T09:05:10.000Z

        start ms    took ms    call (* is on the critical path)
           0.000   1000.000  * web: POST /bookings  note=\u{fffd} thanks 😀
         100.000    750.000  *   bank: authorize  ERROR: declined \u{fffd}

        delay ms      share    critical path
         250.000      25.0%    web: POST /bookings
         750.000      75.0%      bank: authorize

      """

    expect output_of("delays --kind failed") == """
      1 trace, 1000.000 ms in all

        delay ms      share     traces  call
         750.000      75.0%          1  bank: authorize
         250.000      25.0%          1  web: POST /bookings

      """
  })
}

test "a running ingest doesn't seal a pruned trace, or keep its late spans" with scenarios {
  with_store(roomy, () => {
    process = start_command("db ingest")
    process.type_text(span_line("t", "book", error: "declined"))
    wait(each(11s, 71s))
    expect output_of("prune --before 9999-01-01T00:00:00Z") == "pruned 1 trace\n"
    process.type_text(span_line("t", "pay"))
    wait(5m)
    expect listed() == ""
    process.type_text(span_line("t", "mail"))
    wait(2m)
    expect listed() == "t" and output_of("show t").starts_with("trace t: 1 span, kept as ordinary")

    process.close_input()
    expect process.wait_for_exit(1s) == 0
  })
}
