// Which traces are kept, and when.
import server/scenarios { run_command }
import ../main {
  nine, not_shown, now, output_of, refusal, send, span_line, summary, tight, with_store,
}

test "late spans follow both kinds of decision after a restart" with scenarios {
  with_store(tight, () => {
    send(1, [span_line("dull", "book")])
    send(45, [span_line("bad", "book", error: "declined")])
    expect output_of("decide {now(60)}") == summary(0, kept_failed: 1, dropped_ordinary: 1)

    send(360, [span_line("dull", "mail"), span_line("bad", "mail"), span_line("bad", "book")])
    send(361, [span_line("new", "book", error: "declined")])
    expect output_of("status") == """
      timing   quiet 10s, root wait 120s, grace 300s, period 60s
      clock    1970-01-01T00:06:01.000Z, in a period that ends at 1970-01-01T00:07:00.000Z
      budget   200 B, 0 B spent on failed traces, 137 B owed
      waiting  1 trace, 1 failed
      files    2 sealed, and a segment of 330 B
      spans    3 collected, 1 late and kept, 1 late and dropped, 1 repeated
      kept     1 failed, 0 slow, 0 rare, 0 ordinary
      dropped  0 failed, 0 slow, 0 rare, 1 ordinary

      """
  })
}

test "a request that hangs and then fails is kept, though the budget was full" with scenarios {
  with_store("--budget 300", () => {
    send(45, [span_line("hung", "price", "book"), span_line("other", "book", error: "declined")])
    send(46, [span_line("another", "book", error: "declined")])
    send(105, [span_line("hung", "bank", "book", error: "timed out"), span_line("hung", "book")])
    send(115, [])
    expect output_of("show hung").starts_with("trace hung: 3 spans, kept as failed")
  })
}

test "a hung, a rootless and a too large trace are each decided in their own time" with scenarios {
  body = `{"body":"` + "x".repeat(500) + `"}`
  worker = span_line("worker", "a", "r", "mailer send", nine + 44s, 5ms, attributes: body)
  early = [
    span_line("hung", "a", "r", "fares price", nine + 44s, 200ms, attributes: `null`),
    span_line("lone", "a", "r", "cache get", nine + 44s, 3ms),
    worker,
    span_line("typo", "r", none, "web GET /", nine + 44s, 1ms, error: "x").replace("error", "eror"),
  ]
  late = [
    span_line("hung", "b", "r", "bank authorize", nine + 44_200ms, 60s, error: "timed out"),
    span_line("hung", "r", none, "web POST /bookings", nine + 44s, 60_200ms),
    worker,
  ]

  with_store("--budget 500 --root-wait 90s", () => {
    first = run_command("db ingest --now 2024-05-01T09:00:45Z", input: early.join(""))
    expect first.exit_code == 1 and first.stdout == summary(3)
    expect first.stderr.contains("line 4: eror")
    expect output_of("ingest --now 2024-05-01T09:01:45Z", late.join("")) == summary(3)
    expect run_command("db show worker") == not_shown("worker is too large to keep")
    expect output_of("decide --now 2024-05-01T09:02:00Z") == summary(0, kept_failed: 1)
    expect output_of("show hung") == """
      trace hung: 3 spans, kept as failed at 2024-05-01T09:02:00.000Z

        start ms    took ms    call (* is on the critical path)
           0.000  60200.000  * web: POST /bookings
           0.000    200.000  *   fares: price
         200.000  60000.000  *   bank: authorize  ERROR: timed out

        delay ms      share    critical path
           0.000       0.0%    web: POST /bookings
         200.000       0.3%      fares: price
       60000.000      99.7%      bank: authorize

      """

    expect output_of("decide --now 2024-05-01T09:03:00Z") == summary(0, kept_ordinary: 1)
    expect output_of("decide --now 2024-05-01T09:04:00Z") == summary(0, dropped_ordinary: 1)
  })
}

test "under a full budget, a failed, a slow and a rare trace are kept, and no other"
    with scenarios {
  search = "web GET /flights"
  usual = List.filled_by(98, at => {
    span_line("s{at + 1}", "r", none, search, nine + (at + 1) * 1ms, 100ms)
  })

  unusual = [
    span_line("long", "r", none, search, nine + 1s, 900ms),
    span_line("odd", "r", none, search, nine + 2s, 100ms),
    span_line("odd", "a", "r", "vouchers check", nine + 2010ms, 40ms),
    span_line("b1", "m", "gone", "mail send", nine + 2950ms, 1500ms),
    span_line("b1", "a", "r", "bank authorize", nine + 3100ms, 750ms, error: "declined"),
    span_line("b1", "r", none, "web POST /bookings", nine + 3s, 1s),
    span_line("b1", "a", "r", "bank authorize", nine + 3100ms, 5ms),  // The first "a" stands.
  ]

  with_store("--budget 700", () => {
    expect output_of("ingest --now 2024-05-01T09:00:05Z", usual.join("") + unusual.join(""))
      == summary(104, repeated: 1)
    expect output_of("decide --now 2024-05-01T09:01:00Z")
      == summary(0, kept_failed: 1, kept_slow: 1, kept_rare: 1, dropped_ordinary: 98)
    expect output_of("list --kind rare")
      == "2024-05-01T09:01:00.000Z  rare      odd    100.000 ms    2 spans  web: GET /flights\n"
    expect output_of("show b1") == """
      trace b1: 3 spans, kept as failed at 2024-05-01T09:01:00.000Z

        start ms    took ms    call (* is on the critical path)
           0.000   1000.000  * web: POST /bookings
         100.000    750.000  *   bank: authorize  ERROR: declined
         -50.000   1500.000    mail: send  (detached from gone)

        delay ms      share    critical path
         250.000      25.0%    web: POST /bookings
         750.000      75.0%      bank: authorize

      """

    expect run_command("db show s1") == not_shown("s1 was dropped")
    expect run_command("db decide --now 2024-05-01T09:00:59Z")
      == refusal("the store has already reached 2024-05-01T09:01:00.000Z")
    expect output_of("status") == """
      timing   quiet 10s, root wait 120s, grace 300s, period 60s
      clock    2024-05-01T09:01:00.000Z, in a period that ends at 2024-05-01T09:02:00.000Z
      budget   700 B, 0 B spent on failed traces, 0 B owed
      waiting  0 traces, 0 failed
      files    1 sealed, and a segment of 2.4 kB
      spans    104 collected, 0 late and kept, 0 late and dropped, 1 repeated
      kept     1 failed, 1 slow, 1 rare, 0 ordinary
      dropped  0 failed, 0 slow, 0 rare, 98 ordinary

      """
  })
}
